// The terms in which a download's modules claim the rules of NOTES.md. They speak of what a run has
// read from the catalog and saved in the folder, so no function can meet them with values of its
// own. export.stet and prune.stet each end with their own terms.
import ./catalog { Catalog, Id, Listing }
import ./home { Home }
import ./library { Library, SavedFile }
import ./links
import ./original { Original }

// The record has a file for this version of the picture.
pub spec fn holds(record: Library, id: Id, version: Original) -> Bool {
  record.pictures.get(id) is some(picture) and picture.files.any(file => file.original == version)
}

// The listing left out no album or entry, and the record has a file for each picture in it. That
// file holds the version that was listed, or one that the picture's link has named since.
pub spec fn is_whole(record: Library, listing: Listing) -> Bool {
  listing.gaps.unlisted.is_empty()
    and listing.gaps.garbled.is_empty()
    and every id, entry in listing.pictures {
      if entry is some(listed) {
        record.pictures.get(id) is some(picture)
          and (picture.original == listed.original or links.was_linked(id, picture.original))
          and picture.files.any(file => file.original == picture.original)
      }
    }
}

// The record doesn't say that the last version of any removed picture has been changed.
pub spec fn is_undamaged(record: Library) -> Bool {
  every _, picture in record.pictures {
    every lost in picture.lost {
      not (picture.is_removed and lost.file.original == picture.original and lost.loss is :changed)
    }
  }
}

// If it has no good file at all for a picture, it knows of no damaged one.
pub spec fn hides_no_loss(record: Library) -> Bool {
  every _, picture in record.pictures {
    picture.files.size > 0 or every lost in picture.lost { lost.loss is :absent }
  }
}

// The record that this run saved last is whole, by this run's listing, and undamaged.
pub spec fn has_saved_whole_copy() -> Bool {
  last Catalog.list returned listing
    and last Home.save(_, record) returned _
    and is_whole(record, listing)
    and is_undamaged(record)
    and hides_no_loss(record)
}

// The disk was found to lack this file, or to have other bytes under its name, or unreadable ones.
pub spec fn was_found_lost(file: SavedFile) -> Bool {
  (any Home.picture_sizes returned sizes {
    sizes.get(file.name) is not some(size) or size != file.original.size
  })
    or any Home.examine_picture(_, name) returned found {
      name == file.name and found != file.original
    }
}

// `record` has every picture that `loaded` had, with each of its files that the disk still has. One
// whose entry wasn't read has kept its caption.
pub spec fn keeps(loaded: Library, record: Library, listing: Listing) -> Bool {
  every id, was in loaded.pictures {
    record.pictures.get(id) is some(now)
      and (listing.describes(id) or now.caption == was.caption)
      and every file in was.files { now.files.has(file) or was_found_lost(file) }
  }
}
