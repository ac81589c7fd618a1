// Brings the record into line with what's really in pictures/.
import ./catalog { Id }
import ./home { Home }
import ./library { Library, SavedFile }
import ./original { Original }

// Stops counting on files that have been deleted or changed, so that they're downloaded again. The
// files themselves are left alone. Unless `verify` is set, only a change of size is noticed.
pub fn forget_lost_files(folder: Home, edit library: Library, verify: Bool) {
  sizes = folder.picture_sizes()
  var lost = List<(Id, Text)>()
  for id, picture in library.pictures {
    for file in picture.files {
      is_intact = sizes.get(file.name) == file.original.size
        and (not verify or folder.examine_picture(file.name) == file.original)
      if not is_intact { lost.push((id, file.name)) }
    }
  }

  for (id, name) in lost { library.forget_file(id, name) }
}

// Recognizes originals that are here but not in the record, by their checksums. That's how a file
// is found again if it was renamed, or if its run was stopped before it had saved the record.
pub fn adopt_found_files(folder: Home, edit library: Library) {
  var recorded = Set<Text>(), sought_sizes = Set<Int>(), sought = Map<Original, Deque<Id>>()
  for id, picture in library.pictures {
    for file in picture.files { recorded.add(file.name) }
    if picture.file() is none {
      sought_sizes.add(picture.original.size)
      sought.get_or_insert(picture.original, Deque()).push_back(id)
    }
  }

  for name, size in folder.picture_sizes() {
    if recorded.has(name) or not sought_sizes.has(size) { continue }
    original = folder.examine_picture(name)
    edit ids = sought.get(original) else continue
    library.add_file(ids.pop_front() else continue, SavedFile { name, original })
  }

  folder.sync_picture_names()  // That run may have been stopped before it had done this, too.
}
