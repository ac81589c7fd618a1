// The folder that holds the local copy. No other module uses its files. This file opens and locks
// it, and each part looks after one kind of thing in it.
part home/record, home/parts, home/pictures, home/notes, home/deletions, home/published

import codec
import io
import json
import sha256
import unicode
import ./catalog { Id }
import ./hashing
import ./library { Library, SavedFile }
import ./names { Names, SafeName }
import ./original { Original }
import ./stamps

// The folder is locked for as long as this is kept.
pub type Home {
  folder: io.Folder,
  lock: io.Lock,
  picture_names: Names,
  is_prepared: Bool = false,
  earlier_notes: Set<Text> = Set(),  // the paths of the notes that earlier runs left
  pub readonly has_lost_record: Bool = false,
}

// Why the folder can't be used.
pub data Unusable { reason: Text }

pub fn open(path: Path) -> Home { locked(io.Folder.open_or_create(path)) }

// Like `open`, for a folder that has to have a record already.
pub fn open_recorded(path: Path) -> Home {
  found = locked(io.Folder.open_to_edit(path))
  if not found.folder.exists(record_file) {
    fail Unusable { reason: "there's no record of a library in {found.folder.name}" }
  }

  found
}

fn locked(take folder: io.Folder) -> Home {
  lock = folder.lock(wait: 0s) catch io.Error { reason: :busy, .. } {
    fail Unusable { reason: "another run is using the folder" }
  }

  Home { folder, lock, picture_names: Names.of([]) }
}

// Makes the folders, and sees what's in them. A download or a pruning calls this just before its
// first write, since once .portfolio/ is there, the summaries' names are the program's.
pub fn Home.prepare(edit self) {
  if not @folder.exists(".portfolio") {
    for summary in Summary.all {
      if @folder.exists(summary.path) {
        fail Unusable {
          reason: "the folder has its own {summary.path}, which would be overwritten",
        }
      }
    }
  }

  @folder.make_folders(parts_folder)
  @folder.make_folders("albums")
  @folder.make_folders("pictures")
  @picture_names = Names.of(@folder.list_names("pictures"))
  @earlier_notes = Set.of(@note_paths())
  @is_prepared = true

  // No summary is written until there's a record.
  @has_lost_record =
    not @folder.exists(record_file) and Summary.all.any(summary => @folder.exists(summary.path))
}
