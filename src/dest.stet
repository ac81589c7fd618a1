// The folder that an export is written to. A file is entered in its manifest before it's put in
// place, so wherever an export is stopped, the next can tell the program's files from hers.
import io
import json
import unicode
import ./catalog { Id }
import ./hashing
import ./home { Home, Unusable }
import ./layout
import ./manifest { AlbumFolder, Manifest, Written }
import ./names { Names }
import ./original { Original }

const own_folder = ".portfolio-export"
const manifest_file = ".portfolio-export/manifest.json"

// Each file is written here, and moved once it's whole.
const draft_file = ".portfolio-export/draft"

// The folder is locked for as long as this is kept.
pub type Dest {
  folder: io.Folder,
  lock: io.Lock,
  pub readonly manifest: Manifest,
  pub readonly intact: Map<Text, Written> = Map(),  // the files that are here as they were written
}

pub fn check_apart(path: Path, home_path: Path) {
  if io.is_within(path, home_path) or io.is_within(home_path, path) {
    fail Unusable { reason: "the export and the local copy can't be inside each other" }
  }
}

// The folder has to be missing, empty, or an export of `album`.
pub fn open(path: Path, album: Id?) -> Dest {
  folder = io.Folder.open_or_create(path)
  lock = folder.lock(wait: 0s) catch io.Error { reason: :busy, .. } {
    fail Unusable { reason: "another run is using {folder.name}" }
  }

  manifest = load(folder) else Manifest { album, files: Map(), albums: Map() }
  if manifest.album != album {
    other = if manifest.album is some(id) { "the album with id {id}" } else { "the whole library" }
    fail Unusable { reason: "{folder.name} is an export of {other}" }
  }

  folder.make_folders(own_folder)
  folder.remove(draft_file)
  Dest { folder, lock, manifest }
}

// The result is none if no export has got as far as saving a manifest here.
fn load(folder: io.Folder) -> Manifest? {
  if not folder.exists(manifest_file) {
    if folder.list_names().all(name => name == own_folder) { return none }
    fail Unusable { reason: "{folder.name} isn't empty, and isn't an export" }
  }

  saved = folder.read(manifest_file)
  json.decode_saved<Manifest>(saved) catch e {
    fail Unusable {
      reason: "{folder.name_of(manifest_file)} is damaged, or from a newer version: {e}",
    }
  }
}

// Finds which of the manifest's files are intact, and forgets what's gone. Returns the paths of all
// else in the export's folders, which is hers.
pub fn Dest.survey(edit self) -> List<Text> {
  claim if succeeds {
    every path, written in @intact {
      (old @intact).has(path) or (old @manifest).files.get(path) == written
    }
  }

  claim @holds_only_delivered(old self)

  // Some disks change how an accent is written.
  spellings =
    Map.of(@manifest.files.keys() + @manifest.albums.keys(), path => (unicode.nfc(path), path))
  var here = Manifest { ..@manifest, files: Map(), albums: Map() }
  var hers = List<Text>(), waiting: List<Text> = [""]
  while waiting.pop() is some(folder) {
    for name in @folder.list_names(folder) {
      listed = layout.join(folder, name)
      path = spellings.get(unicode.nfc(listed)) else listed
      if @manifest.albums.get(path) is some(album) and @folder.stat(path)?.kind == :folder {
        here.albums[path] = album
        waiting.push(path)
      } else if @manifest.files.get(path) is some(written) {
        here.files[path] = written  // She may yet undo an edit, or make it readable again.
        if @has_bytes(path, written.original) { @intact[path] = written } else { hers.push(path) }
      } else if path != own_folder {
        hers.push(path)
      }
    }
  }

  @manifest = here
  hers
}

// A file that can't be read doesn't count.
fn Dest.has_bytes(self, path: Str, original: Original) -> Bool {
  (hashing.examine(@folder, path) == original) catch _ { false }
}

pub fn Dest.holds(self, path: Str, original: Original) -> Bool {
  @intact.get(path)?.original == original
}

// ## The manifest

pub fn Dest.enter_file(edit self, path: Str, written: Written) { @manifest.files[path] = written }

pub fn Dest.enter_album(edit self, path: Str, album: AlbumFolder) { @manifest.albums[path] = album }

// For a file that was entered, and then couldn't be written.
pub fn Dest.strike_out(edit self, path: Str) { _ = @manifest.files.swap_remove(path) }

// A file that came back after a power cut would count as hers, so removals reach the disk first.
pub fn Dest.save(self) {
  @sync()
  @folder.save(manifest_file, json.encode(@manifest))
}

pub fn Dest.sync(self) { @folder.sync_all(@manifest.albums.keys() + ["", own_folder]) }

// ## Writing and removing

pub fn Dest.make_folder(self, path: Str) { @folder.make_folders(path, durable: false) }

// Copies a file from pictures/, and returns its path. That's none, and nothing is left, unless the
// copy has the right bytes.
pub fn Dest.put_picture(edit self, path: Str, written: Written, from: Home, source: Str) -> Text? {
  @put(path, written, add => from.read_picture(source, add))
}

pub fn Dest.put_text(edit self, path: Str, written: Written, text: Str) {
  _ = @put(path, written, add => add(text)) else fail @folder.error(path, :changed)
}

fn Dest.put(
  edit self,
  planned: Str,
  written: Written,
  fill: fn(fn([u8]) fails io.Error) fails io.Error,
) -> Text? {
  // What's moved is the file that was just read back, and found to have the right size and
  // checksum.
  claim before io.Folder.rename_new(_, from, _, _, _) {
    last hashing.examine(_, from) returned found
      and found == written.original
      and io.File.sync returned _
  }

  claim if succeeds and result is some(path) {
    last io.Folder.rename_new(_, _, to, _, _) returned _ and to == path
  }

  draft = @folder.create_new(draft_file, replacing: none)
  found = {
    fill(bytes => draft.add(bytes))
    draft.sync()
    hashing.examine(@folder, draft_file)
  } catch e {
    @folder.remove(draft_file)
    fail e
  }

  draft.close()
  if found != written.original {
    @folder.remove(draft_file)
    return none
  }

  path = @move_into_place(draft_file, planned, written)
  if path != planned { @strike_out(planned) }
  @intact[path] = written
  path
}

// Moves a file out of the hidden folder, and returns its path. That has a number if she has taken
// the name in the meantime.
fn Dest.move_into_place(edit self, from: Str, planned: Str, written: Written) -> Text {
  (folder, name) = layout.split(planned)
  var path = copy planned
  loop {
    @folder.rename_new(from, path, durable: false) catch io.Error { reason: :exists, .. } {
      var taken = Names.of(@folder.list_names(folder) + [name])
      path = layout.join(folder, taken.reserve(names.for_picture(written.wanted)))
      @enter_file(path, written)
      @save()
      continue
    }

    return path
  }
}

// Does nothing unless it's an intact file. She may edit it at any moment, so it's moved out of her
// way and then checked again.
pub fn Dest.remove_file(edit self, path: Str) {
  // What's deleted was just read, and found to have the bytes that an export wrote at `path`.
  claim before io.Folder.remove(_, removed, _) {
    last hashing.examine(_, removed) returned found and (old self).holds(path, found)
  }

  written = @intact.swap_remove(path) else return
  aside = aside_path(path)
  @folder.rename_new(path, aside, durable: false) catch io.Error { reason: :missing, .. } {
    return @strike_out(path)
  }

  found = hashing.examine(@folder, aside) catch e {
    _ = @move_into_place(aside, path, written)
    fail e
  }

  if found == written.original {
    @folder.remove(aside, durable: false)
    @strike_out(path)
  } else {
    _ = @move_into_place(aside, path, written)
  }
}

fn aside_path(path: Str) -> Text { "{own_folder}/{Original.of_text(path).sha256}" }

// Undoes the moves of an export that was stopped in `remove_file`.
pub fn Dest.put_back(edit self) {
  here = Set.of(@folder.list_names(own_folder).map(name => layout.join(own_folder, name)))
  for path, written in @manifest.files.filter((path, _) => here.has(aside_path(path))) {
    folder = layout.split(path).0
    if not folder.is_empty() { @make_folder(folder) }
    _ = @move_into_place(aside_path(path), path, written)
  }
}

// Does nothing unless it's empty.
pub fn Dest.remove_folder(edit self, path: Str) {
  if @folder.remove_folder_if_empty(path, durable: false) { _ = @manifest.albums.swap_remove(path) }
}

// The file was read and found to have those bytes, or else was put in place with them.
pub spec fn was_delivered(path: Str, original: Original) -> Bool {
  (any hashing.examine(_, examined) returned found { examined == path and found == original })
    or any Dest.put(_, _, written, _) returned placed {
      placed == path and written.original == original
    }
}

pub spec fn Dest.holds_only_delivered(self, earlier: Dest) -> Bool {
  every path, written in @intact {
    earlier.holds(path, written.original) or was_delivered(path, written.original)
  }
}
