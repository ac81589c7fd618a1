// Brings the record into line with what's really in pictures/.
import ./catalog { Id }
import ./home { Home }
import ./library { Library, SavedFile }

// Stops counting on files that have been deleted or changed, so that they're downloaded again. The
// files themselves are left alone. Unless `verify` is set, only a change of size is noticed.
// Returns the pictures that have lost one.
pub fn forget_lost_files(folder: Home, edit library: Library, verify: Bool) -> Set<Id> {
  sizes = folder.picture_sizes()
  var lost = List<(Id, Text)>()
  for id, picture in library.pictures {
    for file in picture.files {
      is_intact = sizes.get(file.name) == file.original.size
        and (not verify or folder.examine_picture(file.name) == file.original)
      if not is_intact { lost.push((id, file.name)) }
    }
  }

  for (id, name) in lost { library.forget_file(id, name) }
  Set.of(lost.map(((id, _)) => id))
}

// Recognizes originals that are here but not in the record, by their checksums. That's how a file
// is found again if it was renamed, or if its run was stopped before it had saved the record.
pub fn adopt_found_files(folder: Home, edit library: Library, lost: Set<Id> = Set()) {
  var recorded = Set<Text>(), sought = library.sought()
  for _, picture in library.pictures {
    for file in picture.files { recorded.add(file.name) }
  }

  sought_sizes = Set.of(sought.map((original, _) => Int(original.size)))
  for name, size in folder.picture_sizes() {
    if recorded.has(name) or not sought_sizes.has(size) { continue }
    original = folder.examine_picture(name)
    edit ids = sought.get(original) else continue
    if ids.is_empty() { continue }

    // Among twins, it's for the one that it was downloaded for, or else one that has just lost its
    // file.
    owner = if ids.size > 1 { folder.noted_owner(name) } else { none }
    at = ids.find_where(id => id == owner) else ids.find_where(id => lost.has(id)) else 0
    library.add_file(ids.remove(at), SavedFile { name, original })
  }

  folder.sync_picture_names()  // That run may have been stopped before it had done this, too.
}
