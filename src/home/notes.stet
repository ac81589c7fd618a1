// A note is a small file among the parts, which says something about a picture's file until the
// record does. So what a run has learned isn't lost if it's stopped, or doesn't save the record.
// `earlier_notes` are those that were there at `prepare`. An export never calls that, and sees
// none.
part of home

type Note = saved | owner | damaged

fn note_path(note: Note, name: Str) -> Text {
  "{parts_folder}/{codec.hex(sha256.sha256(name))}.{note.name}"
}

fn is_note(name: Str) -> Bool { Note.all.any(note => name.ends_with(".{note.name}")) }

fn Home.note_paths(self) -> List<Text> {
  @folder.list_names(parts_folder).filter(is_note).map(name => "{parts_folder}/{name}")
}

// The record has to be saved first.
pub fn Home.remove_notes(self) {
  for path in @note_paths() { @folder.remove(path, durable: false) }
}

// ## Saved: a download wrote this file

// It only vouches for those bytes under that name. Some disks change how an accent is written.
fn saved_note_path(file: SavedFile) -> Text {
  note_path(:saved, "{file.original.sha256} {unicode.nfc(file.name)}")
}

// The note's name says it all, so one that's already here will do, even if it may not be opened.
fn Home.note_saving(self, file: SavedFile) {
  note = @folder.open_to_write(saved_note_path(file)) catch io.Error { reason: :denied, .. } {
    return
  }

  note.close()
}

// Whether a download saved this file, and was stopped before it had recorded that.
pub fn Home.earlier_run_noted_saving(self, file: SavedFile) -> Bool {
  if not @earlier_notes.has(saved_note_path(file)) { return false }

  // A whole part was never moved, unless a power cut has left it with both names.
  part = @folder.stat(part_path(file.original)) else return true
  part.size != file.original.size or @folder.stat("pictures/{file.name}")?.inode == part.inode
}

// Call this before pruning a file, so that no note is left to vouch for one that she puts back.
pub fn Home.remove_saved_note(self, file: SavedFile) {
  path = saved_note_path(file)
  if @earlier_notes.has(path) { @folder.remove(path) }
}

// ## Owner: which picture a download wrote it for

// A checksum can't say which twin a file is for.
fn Home.note_owner(self, name: Str, id: Id) { @folder.save(note_path(:owner, name), id) }

pub fn Home.noted_owner(self, name: Str) -> Text? {
  note = @folder.read(note_path(:owner, name)) catch io.Error { reason: :missing | :denied, .. } {
    return none
  }

  note.into_text()
}

// ## Damaged: it's no longer as it was saved

// Reading every picture can take hours, so a run may well be stopped before it saves what it found.
pub fn Home.note_damage(self, name: Str) {
  if not @is_prepared { @folder.make_folders(parts_folder) }
  if not @earlier_run_noted_damage(name) { @folder.save(note_path(:damaged, name), "") }
}

pub fn Home.earlier_run_noted_damage(self, name: Str) -> Bool {
  not @earlier_notes.is_empty() and @earlier_notes.has(note_path(:damaged, name))
}
