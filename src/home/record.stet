// The record of the library, and the captions that are all that's left if it's lost.
part of home

const record_file = ".portfolio/library.json"
const recovery_file = "captions (before recovery).csv"

pub fn Home.load(self) -> Library {
  saved = @folder.read(record_file) catch io.Error { reason: :missing, .. } { return Library.new() }
  var library = json.decode_saved<Library>(saved) catch e {
    fail damaged_record("is damaged, or from a newer version: {e}")
  }

  if not library.is_consistent() {
    fail damaged_record("is damaged: an album names an unknown id")
  }

  library.repair()
  library
}

fn damaged_record(detail: Str) -> Unusable {
  Unusable {
    reason: "{record_file} {detail}. You can delete it. The next run will then keep captions.csv "
      + "as \"{recovery_file}\", and recognize the pictures that are on the service. Removed "
      + "pictures and earlier versions will stay in pictures/, but no longer be shown or checked.",
  }
}

// Without a record, only captions.csv has the captions of removed pictures, so call this before the
// first save. Returns the table's new name, if it had to be kept.
pub fn Home.set_captions_aside(self) -> Text? {
  claim before io.Folder.rename_new(_, from, _, _, _) { from == "captions.csv" }

  // There was a record, or no table, or else the table has been moved.
  claim if succeeds {
    (any io.Folder.exists(_, path) returned true { path == ".portfolio/library.json" })
      or (any io.Folder.stat(_, path) returned found {
        path == "captions.csv" and found?.kind != :file
      })
      or any io.Folder.rename_new(_, from, to, _, _) returned _ {
        from == "captions.csv" and result == to
      }
  }

  path = Summary.captions.path
  if @folder.exists(record_file) or @folder.stat(path)?.kind != :file { return none }

  // Moving it takes no room, and a run that's stopped leaves neither half a copy nor a second one.
  var taken = Names.of(@folder.list_names())
  loop {
    name = taken.reserve(names.for_picture(recovery_file))
    @folder.rename_new(path, name) catch io.Error { reason: :exists, .. } { continue }
    return name
  }
}

pub fn Home.save(self, library: Library) { @folder.save(record_file, json.encode(library)) }
