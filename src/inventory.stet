// Brings the record into line with what's really in pictures/.
import ./catalog { Id, Listing }
import ./home { Home }
import ./library { Library, Picture, SavedFile }
import ./names
import ./original { Original }
import ./rules

// The record as it stands today, from the one that was loaded, the disk and the listing.
pub fn take_stock(
  edit folder: Home,
  take loaded: Library,
  listing: Listing,
  verify: Bool,
) -> Library {
  claim if succeeds { rules.keeps(old loaded, result, listing) }
  claim if succeeds { result.remembers_all_in(old loaded) }
  claim if succeeds { result.wants_all_in(listing) }
  claim if succeeds { result.has_gaps_of(listing) }

  // Files are sought both as the versions that the last run wanted, and as those listed now.
  var library = loaded
  just_lost = find_lost_files(folder, edit library, verify)
  sizes = folder.picture_sizes()
  adopt_found_files(folder, edit library, sizes, just_lost)
  prove rules.keeps(old loaded, library, Listing {})
  sought = library.sought()
  library.merge(listing)
  adopt_found_files(folder, edit library, sizes)
  prove rules.keeps(old loaded, library, listing)
  library.classify_losses(sizes)
  prove rules.keeps(old loaded, library, listing)
  folder.hold_picture_names(library.names_to_restore())
  keep_last_copies(edit folder, edit library, sought)
  library
}

// Stops counting on files that have been deleted, changed or made unreadable, so that they're
// downloaded again or reported. The files themselves are left alone. Unless `verify` is set, a file
// of the right size is only read if a stopped run found it damaged. Returns the pictures that have
// lost one.
fn find_lost_files(folder: Home, edit library: Library, verify: Bool) -> Set<Id> {
  claim rules.keeps(old library, library, Listing {})
  claim library.remembers_all_in(old library)

  sizes = folder.picture_sizes()
  var lost = List<(Id, SavedFile)>()
  for id, picture in library.pictures {
    invariant every entry in lost { rules.was_found_lost(entry.1) }

    for file in picture.files {
      if sizes.get(file.name) is not some(size) or size != file.original.size {
        lost.push((id, file))
      } else if (verify or folder.earlier_run_noted_damage(file.name))
          and folder.examine_picture(file.name) != file.original {
        folder.note_damage(file.name)
        lost.push((id, file))
      }
    }
  }

  for (id, file) in lost {
    invariant rules.keeps(old library, library, Listing {})
    invariant library.remembers_all_in(old library)

    library.lose_file(id, file)
  }

  Set.of(lost.map(((id, _)) => id))
}

// Recognizes originals that are here but not in the record, by their checksums. That's how a file
// is found again if it was renamed or restored, or if its run was stopped before it had saved the
// record.
fn adopt_found_files(
  folder: Home,
  edit library: Library,
  sizes: Map<Text, Int?>,
  just_lost: Set<Id> = Set(),
) {
  claim library.builds_on(old library)

  recorded = library.file_names()
  var sought = library.sought()
  sought_sizes = Set.of(sought.map((original, _) => Int(original.size)))
  for name, size in sizes {
    invariant library.builds_on(old library)

    if recorded.has(name) or not sought_sizes.has(size else continue) { continue }
    original = folder.examine_picture(name) else continue
    edit ids = sought.get(original) else continue
    if ids.is_empty() { continue }

    // Among twins, it's for the one that it was downloaded for, or else one that had it under this
    // name, has just lost a file, or has ever had it.
    file = SavedFile { name, original }
    owner = if ids.size > 1 { folder.noted_owner(name) } else { none }
    at = ids.find_where(id => id == owner)
      else ids.find_where(id => library.pictures[id].lost.any(lost => lost.file.is_same_as(file)))
      else ids.find_where(id => just_lost.has(id))
      else ids.find_where(
        id => library.pictures[id].lost.any(lost => lost.file.original == original)
      )
      else 0
    id = ids.remove(at)
    library.add_file(id, SavedFile { ..file, is_hers: is_hers(folder, library.pictures[id], file) })
  }

  folder.sync_picture_names()  // That run may have been stopped before it had done this, too.
}

// The service having a file's bytes doesn't show who wrote it, and nor does its name. That only
// decides when there's nothing else to go by.
fn is_hers(folder: Home, picture: Picture, file: SavedFile) -> Bool {
  if folder.earlier_run_noted_saving(file) { return false }
  if folder.has_lost_record {
    return not names.for_picture(picture.name).may_become(file.name)
  }

  not picture.is_restored(file)
}

// A download may have been whole when its run stopped. If that version has since left the service,
// this is the only copy of it. `sought` is what that run's record lacked.
fn keep_last_copies(edit folder: Home, edit library: Library, sought: Map<Original, List<Id>>) {
  claim library.builds_on(old library)
  claim wants_the_same(old library, library)

  wanted = library.wanted_checksums()
  for original, ids in sought {
    invariant library.builds_on(old library)
    invariant wants_the_same(old library, library)

    if wanted.has(original.sha256) or not folder.has_whole_part(original) { continue }
    id = ids[0]
    part = folder.open_part(original)
    file = folder.keep(part, library.pictures[id].file_name_for(original), id) else continue
    library.add_file(id, file)
  }
}

spec fn wants_the_same(was: Library, now: Library) -> Bool {
  every id, earlier in was.pictures {
    now.pictures.get(id) is some(later)
      and later.original == earlier.original
      and later.is_removed == earlier.is_removed
  }
}
