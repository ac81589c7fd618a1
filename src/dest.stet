// The folder that an export is written to.
import io
import ./home { Home, Unusable }
import ./original { Original }

const own_folder = ".portfolio-export"

// Each file is written here, and moved once it's whole.
const draft_file = ".portfolio-export/draft"

// The folder is locked for as long as this is kept.
pub type Dest { folder: io.Folder, lock: io.Lock }

pub fn check_apart(path: Path, home_path: Path) {
  if io.is_within(path, home_path) or io.is_within(home_path, path) {
    fail Unusable { reason: "the export and the local copy can't be inside each other" }
  }
}

pub fn open(path: Path) -> Dest {
  folder = io.Folder.open_or_create(path)
  lock = folder.lock(wait: 0s) catch io.Error { reason: :busy, .. } {
    fail Unusable { reason: "another run is using {folder.name}" }
  }

  if not folder.list_names().is_empty() { fail Unusable { reason: "{folder.name} isn't empty" } }
  folder.make_folders(own_folder)
  Dest { folder, lock }
}

pub fn Dest.make_folder(self, path: Str) { @folder.make_folders(path, durable: false) }

pub fn Dest.sync(self, folders: [Text]) { @folder.sync_all(folders) }

// Copies a file from pictures/. Returns false, and leaves nothing, unless the copy is `original`.
pub fn Dest.put_picture(self, path: Str, original: Original, from: Home, source: Str) -> Bool {
  @put(path, original, add => from.read_picture(source, add))
}

pub fn Dest.put_text(self, path: Str, text: Str) {
  if not @put(path, Original.of_text(text), add => add(text)) { fail @folder.error(path, :changed) }
}

fn Dest.put(
  self,
  path: Str,
  original: Original,
  fill: fn(fn([u8]) fails io.Error) fails io.Error,
) -> Bool {
  draft = @folder.create_new(draft_file, replacing: none)
  found = {
    fill(bytes => draft.add(bytes))
    draft.sync()
    home.examine(@folder, draft_file)
  } catch e {
    @folder.remove(draft_file)
    fail e
  }

  draft.close()
  if found != original {
    @folder.remove(draft_file)
    return false
  }

  @folder.rename_new(draft_file, path, durable: false)
  true
}
