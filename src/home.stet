// The folder that holds the local copy. No other module uses its files.
import codec
import io
import json
import sha256
import unicode
import ./catalog { Id }
import ./library { Library, SavedFile }
import ./names { Names, SafeName }
import ./original { Original }
import ./stamps
import ./hashing

const record_file = ".portfolio/library.json"
const parts_folder = ".portfolio/parts"
const aside_prefix = ".portfolio/pruning "  // and then the name that the file had in pictures/
const recovery_file = "captions (before recovery).csv"

// A note is a small file among the parts, which says something about a picture's file until the
// record does.
type Note = saved | owner | damaged

// The files at the top of the copy, which every run rewrites.
pub table Summary | path: Str {
  front_page      | "index.html"
  report          | "report.txt"
  captions        | "captions.csv"
}

// The folder is locked for as long as this is kept.
pub type Home {
  folder: io.Folder,
  lock: io.Lock,
  picture_names: Names,
  earlier_notes: Set<Text> = Set(),
  pub readonly has_lost_record: Bool = false,
}

// Why the folder can't be used.
pub data Unusable { reason: Text }

pub fn open(path: Path) -> Home { locked(io.Folder.open_or_create(path)) }

// Like `open`, for a folder that has to have a record already.
pub fn open_recorded(path: Path) -> Home {
  found = locked(io.Folder.open_to_edit(path))
  if not found.folder.exists(record_file) {
    fail Unusable { reason: "there's no record of a library in {found.folder.name}" }
  }

  found
}

fn locked(take folder: io.Folder) -> Home {
  lock = folder.lock(wait: 0s) catch io.Error { reason: :busy, .. } {
    fail Unusable { reason: "another run is using the folder" }
  }

  Home { folder, lock, picture_names: Names.of([]) }
}

// Call this just before the first write. Once .portfolio/ is there, the summaries' names are the
// program's.
pub fn Home.move_in(edit self) {
  if not @folder.exists(".portfolio") {
    for summary in Summary.all {
      if @folder.exists(summary.path) {
        fail Unusable {
          reason: "the folder has its own {summary.path}, which would be overwritten",
        }
      }
    }
  }

  @folder.make_folders(parts_folder)
  @folder.make_folders("albums")
  @folder.make_folders("pictures")
  @picture_names = Names.of(@folder.list_names("pictures"))
  @earlier_notes = Set.of(@note_paths())

  // No summary is written until there's a record.
  @has_lost_record =
    not @folder.exists(record_file) and Summary.all.any(summary => @folder.exists(summary.path))
}

pub fn Home.load(self) -> Library {
  saved = @folder.read(record_file) catch io.Error { reason: :missing, .. } { return Library.new() }
  var library = json.decode_saved<Library>(saved) catch e {
    fail damaged_record("is damaged, or from a newer version: {e}")
  }

  if not library.is_consistent() {
    fail damaged_record("is damaged: an album names an unknown id")
  }

  library.fill_in_numbers()
  library.fill_in_moves()
  library.mark_her_edits()
  library
}

fn damaged_record(detail: Str) -> Unusable {
  Unusable {
    reason: "{record_file} {detail}. You can delete it. The next run will then keep captions.csv "
      + "as \"{recovery_file}\", and recognize the pictures that are on the service. Removed "
      + "pictures and earlier versions will stay in pictures/, but no longer be shown or checked.",
  }
}

// Without a record, only captions.csv has the captions of removed pictures, so call this before the
// first save. Returns the table's new name, if it had to be kept.
pub fn Home.set_captions_aside(self) -> Text? {
  claim before io.Folder.rename_new(_, from, _, _, _) { from == "captions.csv" }

  // There was a record, or no table, or else the table has been moved.
  claim if succeeds {
    (any io.Folder.exists(_, path) returned true { path == ".portfolio/library.json" })
      or (any io.Folder.stat(_, path) returned found {
        path == "captions.csv" and found?.kind != :file
      })
      or any io.Folder.rename_new(_, from, to, _, _) returned _ {
        from == "captions.csv" and result == to
      }
  }

  path = Summary.captions.path
  if @folder.exists(record_file) or @folder.stat(path)?.kind != :file { return none }

  // Moving it takes no room, and a run that's stopped leaves neither half a copy nor a second one.
  var taken = Names.of(@folder.list_names())
  loop {
    name = taken.reserve(names.for_picture(recovery_file))
    @folder.rename_new(path, name) catch io.Error { reason: :exists, .. } { continue }
    return name
  }
}

pub fn Home.save(self, library: Library) { @folder.save(record_file, json.encode(library)) }

// ## Unfinished downloads

// The first `size` bytes of one original. Its file is named for that original's checksum, so each
// version of a picture has a part of its own.
pub type Part { file: io.File, pub readonly original: Original, pub readonly size: Size }

fn part_path(original: Original) -> Text { "{parts_folder}/{original.sha256}" }

pub fn Home.has_whole_part(self, original: Original) -> Bool {
  @folder.stat(part_path(original))?.size == original.size
}

// Carries on from whatever an earlier run left.
pub fn Home.open_part(self, original: Original) -> Part {
  path = part_path(original)

  // A whole part may be from a run whose sync failed, and that was stopped before it could remove
  // it. Its bytes then read back well, but only a new copy of them is sure to reach the disk. If
  // there's no room for one, the download starts again, as it does if a part may not be opened.
  if @has_whole_part(original) {
    @folder.save_with(path, add => @folder.open(path).read_with(add)) catch io.Error(e) {
      if e.reason is not :full | :denied { fail e }
      @folder.remove(path)
    }
  }

  file = @folder.open_to_write(path, durable: false) catch io.Error { reason: :denied, .. } {
    @folder.remove(path)
    @folder.open_to_write(path, durable: false)
  }

  size = file.size()
  Part { file, original, size }
}

pub fn Part.is_full(self) -> Bool { @size >= @original.size }

pub fn Part.add(edit self, bytes: [u8]) {
  @file.write_at(@size, bytes)
  @size += bytes.size
}

// Removes the parts that no run will finish, as their pictures were replaced or removed.
pub fn Home.remove_stale_parts(self, library: Library) {
  wanted = library.wanted_checksums()
  for part in @folder.list(parts_folder) {
    if part.stat.kind is not :file or is_note(part.name) { continue }
    if part.stat.size == 0 or not wanted.has(part.name) {
      @folder.remove("{parts_folder}/{part.name}", durable: false)
    }
  }
}

// ## Pictures

// The size of each file in pictures/, by name. It's none for one that can't even be looked up.
pub fn Home.picture_sizes(self) -> Map<Text, Int?> {
  var sizes = Map<Text, Int?>()
  for name in @folder.list_names("pictures") {
    found = @folder.stat("pictures/{name}") catch _ {
      sizes[name] = none
      continue
    }

    if found is some(stat) and stat.kind is :file { sizes[name] = stat.size }
  }

  sizes
}

// No download is given one of these names, so that she can put their files back.
pub fn Home.hold_picture_names(edit self, held: [Text]) { @picture_names.hold(held) }

pub fn Home.sync_picture_names(self) { @folder.sync("pictures") }

pub fn Home.sync_pictures(self, files: [Text]) {
  if files.is_empty() { return }
  @folder.sync_all(files.map(name => "pictures/{name}") + ["pictures"])
}

// The result is none if the file can't be read.
pub fn Home.examine_picture(self, name: Str) -> Original? {
  hashing.examine(@folder, "pictures/{name}") catch _ { none }
}

// Passes on as much of the file as can be read, so the caller has to check what it got.
pub fn Home.read_picture(self, name: Str, add: fn([u8]) fails io.Error) {
  file = @folder.open("pictures/{name}") catch _ { return }
  var at: Size = 0
  while (file.next_at(edit at) catch _ { none }) is some(bytes) { add(bytes) }
}

fn note_path(note: Note, name: Str) -> Text {
  "{parts_folder}/{codec.hex(sha256.sha256(name))}.{note.name}"
}

fn is_note(name: Str) -> Bool { Note.all.any(note => name.ends_with(".{note.name}")) }

fn Home.note_paths(self) -> List<Text> {
  @folder.list_names(parts_folder).filter(is_note).map(name => "{parts_folder}/{name}")
}

// It only vouches for those bytes under that name. Some disks change how an accent is written.
fn saved_note_path(file: SavedFile) -> Text {
  note_path(:saved, "{file.original.sha256} {unicode.nfc(file.name)}")
}

// The note's name says it all, so one that's already here will do, even if it may not be opened.
fn Home.note_saving(self, file: SavedFile) {
  note = @folder.open_to_write(saved_note_path(file)) catch io.Error { reason: :denied, .. } {
    return
  }

  note.close()
}

// Whether a download saved this file, and was stopped before it had recorded that.
pub fn Home.has_noted_saving(self, file: SavedFile) -> Bool {
  if not @earlier_notes.has(saved_note_path(file)) { return false }

  // A whole part was never moved, unless a power cut has left it with both names.
  part = @folder.stat(part_path(file.original)) else return true
  part.size != file.original.size or @folder.stat("pictures/{file.name}")?.inode == part.inode
}

// Call this before pruning a file, so that no note is left to vouch for one that she puts back.
pub fn Home.remove_saved_note(self, file: SavedFile) {
  path = saved_note_path(file)
  if @earlier_notes.has(path) { @folder.remove(path) }
}

// A checksum can't say which twin a file is for.
pub fn Home.noted_owner(self, name: Str) -> Text? {
  note = @folder.read(note_path(:owner, name)) catch io.Error { reason: :missing | :denied, .. } {
    return none
  }

  note.into_text()
}

// Reading every picture can take hours, so a run may well be stopped before it saves what it found.
pub fn Home.note_damage(self, name: Str) {
  if not @has_noted_damage(name) { @folder.save(note_path(:damaged, name), "") }
}

// Like `note_damage`, for a run that hasn't moved in and won't save the record.
pub fn Home.leave_damage_note(self, name: Str) {
  @folder.make_folders(parts_folder)
  @note_damage(name)
}

pub fn Home.has_noted_damage(self, name: Str) -> Bool {
  not @earlier_notes.is_empty() and @earlier_notes.has(note_path(:damaged, name))
}

// The record has to be saved first.
pub fn Home.remove_notes(self) {
  for path in @note_paths() { @folder.remove(path, durable: false) }
}

// Moves a part into pictures/, under a name that's free. If its bytes aren't the original's, it's
// thrown away, and the result is none. `twin` is the picture's id, if another may share its bytes.
pub fn Home.keep(edit self, take part: Part, wanted: SafeName, twin: Id?) -> SavedFile? {
  // What's moved is the file that was just read, and found to have the original's size and
  // checksum.
  claim before io.Folder.rename_new(_, from, _, _, _) {
    last hashing.examine(_, from) returned found and found == (old part).original
  }

  claim if succeeds and result is some(saved) { saved.original == (old part).original }
  claim if succeeds and result is some(saved) {
    last io.Folder.rename_new(_, _, to, _, _) returned _ and to == "pictures/{saved.name}"
  }

  Part { file, original, .. } = take part
  path = part_path(original)
  found = hashing.examine(@folder, path)
  if found != original {
    @folder.remove(path)
    return none
  }

  // After a failed sync, the bytes would read back well next time without being on the disk.
  file.sync() catch e {
    @folder.remove(path)
    fail e
  }

  file.close()
  @folder.sync(parts_folder)  // If a note outlasted its part, that would seem to have been moved.
  loop {
    // The name may have been taken since the folder was listed.
    saved = SavedFile { name: @picture_names.reserve(wanted), original }
    if twin is some(id) { @folder.save(note_path(:owner, saved.name), id) }
    @note_saving(saved)
    to = "pictures/{saved.name}"
    @folder.rename_new(path, to, durable: false) catch io.Error { reason: :exists, .. } {
      @folder.remove(saved_note_path(saved))
      continue
    }

    @sync_picture_names()
    return saved
  }
}

// ## Pruning

pub type Deletion = deleted | absent | changed

// She may edit the file at any moment, so it's moved out of her way and then checked again.
pub fn Home.delete_picture(edit self, file: SavedFile) -> Deletion {
  // What's deleted was just read, and found to be the version that the file was saved as.
  claim before io.Folder.remove(_, removed, _) {
    last hashing.examine(_, removed) returned found and found == file.original
  }

  claim before io.Folder.rename_new(_, from, _, _, _) {
    from == "pictures/{file.name}" or from == ".portfolio/pruning {file.name}"
  }

  aside = "{aside_prefix}{file.name}"
  @folder.rename_new("pictures/{file.name}", aside, durable: false) catch io.Error(e) {
    if e.reason is :missing { return :absent }
    fail e
  }

  {
    if hashing.examine(@folder, aside) == file.original {
      @folder.remove(aside, durable: false)
      return :deleted
    }
  } catch e {
    @move_back(file.name)
    fail e
  }

  @move_back(file.name)
  :changed
}

// Undoes the move of a run that was stopped in `delete_picture`.
pub fn Home.put_back(edit self) {
  for name in @folder.list_names(".portfolio") {
    path = ".portfolio/{name}"
    @move_back(path.strip_prefix(aside_prefix) else continue)
  }
}

// The file gets a number if its name has been taken in the meantime.
fn Home.move_back(edit self, had: Str) {
  var name = copy had
  loop {
    @folder.rename_new(
      "{aside_prefix}{had}",
      "pictures/{name}",
    ) catch io.Error { reason: :exists, .. } {
      name = @picture_names.reserve(names.for_picture(had))
      continue
    }

    return
  }
}

// A file that came back after a power cut would count as hers, once the record had let it go.
pub fn Home.sync_deletions(self) { @folder.sync_all(["pictures", ".portfolio"]) }

// ## Indexes and summaries

// The names in albums/: the pages that this program wrote, and whatever else is there, including
// all that can't be read.
pub data AlbumFiles { pages: List<Text> = [], others: List<Text> = [] }

pub fn Home.list_albums(self) -> AlbumFiles {
  var files = AlbumFiles {}
  for name in @folder.list_names("albums") {
    is_page = @is_stamped(name) catch _ { false }
    if is_page { files.pages.push(name) } else { files.others.push(name) }
  }

  files
}

fn Home.is_stamped(self, name: Str) -> Bool {
  if @folder.stat("albums/{name}")?.kind != :file { return false }
  file = @folder.open("albums/{name}")
  stamps.openings_of(name).any(opening => file.read_exact(0, opening.size) == copy opening.bytes)
}

// Most pages are the same from run to run, and reading one is much quicker than saving it.
pub fn Home.save_page(self, name: Str, page: Str) {
  (path, text) = ("albums/{name}", stamps.for_page(name) + page)
  if (@folder.read(path) catch _ { [] }) != text.bytes { @folder.save(path, text) }
}

pub fn Home.remove_page(self, name: Str) { @folder.remove("albums/{name}") }

pub fn Home.save_summary(self, summary: Summary, text: Str) {
  saved = @folder.read(summary.path) catch e {
    if e.reason is :denied { @folder.remove(summary.path) }  // A save would be denied too.
    []
  }

  if saved != text.bytes { @folder.save(summary.path, text) }
}

// A file that already looks right may be from a run that was stopped before it had synced its name.
pub fn Home.sync_pages_and_summaries(self) {
  @folder.sync("albums")
  @folder.sync("")
}
