// Deletes the pictures' earlier versions from the local copy.
import io
import ./catalog { Id }
import ./home { Home }
import ./last_copy { has_latest }
import ./library { Library, Picture, SavedFile }
import ./publish
import ./report { warn }
import ./sources { Sources, was_found }

// The file of one of a picture's earlier versions, and whether one of hers has the same bytes.
data Earlier { id: Id, file: SavedFile, has_copy: Bool = false }

// Returns whether no earlier version is left.
pub fn run(home_path: Path) -> Bool {
  // A file only leaves pictures/ by way of `delete_picture`, and only comes back by `rename_new`,
  // which replaces nothing.
  claim never uses files except [
    files.read,
    io.Folder.open_to_edit,
    io.Folder.lock,
    io.Folder.make_folders,
    io.Folder.sync,
    io.Folder.sync_all,
    io.Folder.save,
    io.Folder.remove,
    io.Folder.rename_new,
  ]

  claim never uses io.Folder.rename_new except [Home.delete_picture, Home.put_back]
  claim never uses io.Folder.remove except [
    Home.delete_picture,
    Home.remove_saved_note,
    publish.save_pages,
  ]

  // Outside .portfolio/, only the pages are replaced or removed.
  claim before io.Folder.save(_, path, _, _, _) {
    path.starts_with(".portfolio/")
      or path == "index.html"
      or (path.starts_with("albums/")
        and last Home.list_albums returned files
        and not files.others.any(name => path == "albums/{name}"))
  }

  claim before io.Folder.remove(_, path, _) {
    path.starts_with(".portfolio/pruning ")
      or path.starts_with(".portfolio/parts/")
      or path == "index.html"
      or (last Home.list_albums returned files and files.pages.any(name => path == "albums/{name}"))
  }

  claim before Home.delete_picture(_, file) {
    last Home.load returned loaded and any id, _ in loaded.pictures { may_prune(loaded, id, file) }
  }

  claim before Home.save(_, record) {
    last Home.load returned loaded and keeps_latest(loaded, record)
  }

  // The record only lets go of a file that's gone.
  claim before Library.prune(_, _, file) { was_gone(file) }
  claim if succeeds and result { has_saved_only_latest() }

  var folder = home.open_recorded(home_path)
  var library = folder.load()
  folder.prepare()
  folder.put_back()

  var sources = Sources(folder, library)
  (gone, intact) = look_over(edit sources, library)
  prunable =
    without_last_copies(folder, edit sources, intact.sorted_by(earlier => earlier.file.name))

  for earlier in gone + prunable { folder.remove_saved_note(earlier.file) }

  spec as_loaded = library
  prove every earlier in prunable { may_prune(as_loaded, earlier.id, earlier.file) }
  for earlier in gone {
    invariant keeps_latest(as_loaded, library)

    library.prune(earlier.id, earlier.file)
  }

  leaving = save_intent(folder, edit library, prunable)
  prove every earlier in leaving { may_prune(as_loaded, earlier.id, earlier.file) }
  prove keeps_latest(as_loaded, library)
  prove are_all_earlier(leaving, library)
  count = delete_all(edit folder, edit library, leaving)
  folder.sync_deletions()
  folder.save(library)
  publish.save_pages(folder, library)
  Console.print("Pruned {count}.")
  library.pictures.all((_, picture) => picture.earlier_versions().is_empty())
}

// The earlier versions that are gone already, and those that are as they were saved.
fn look_over(edit sources: Sources, library: Library) -> (List<Earlier>, List<Earlier>) {
  claim sources.trusts_only_found(old sources)
  claim identical(sources.library, (old sources).library)
  claim if succeeds {
    every earlier in result.0 {
      is_earlier(library, earlier.id, earlier.file) and was_gone(earlier.file)
    }
  }

  claim if succeeds {
    every earlier in result.1 {
      is_earlier(library, earlier.id, earlier.file) and not earlier.file.is_hers
    }
  }

  var gone = List<Earlier>(), intact = List<Earlier>()
  for id, picture in library.pictures {
    for file in picture.earlier_versions() {
      if sources.is_name_reused(picture, file) and last_copy.is_damaged_last_copy(picture, file) {
        warn("an earlier version stays, since pictures/{file.name} is changed")
        continue
      }

      match sources.check_earlier(picture, file) {
        :gone => gone.push(Earlier { id, file })
        :intact(has_copy) => intact.push(Earlier { id, file, has_copy })
        :stays(why) => warn("an earlier version stays, since {why}")
      }
    }
  }

  (gone, intact)
}

// Those that aren't any picture's last good copy.
fn without_last_copies(folder: Home, edit sources: Sources, intact: [Earlier]) -> List<Earlier> {
  claim if succeeds {
    every earlier in result { intact.has(earlier) and has_latest(old sources, earlier.id) }
  }

  var prunable = List<Earlier>(), substitutes = List<Text>()
  for earlier in intact {
    invariant sources.trusts_only_found(old sources)
    invariant identical(sources.library, (old sources).library)
    invariant every chosen in prunable { intact.has(chosen) and has_latest(old sources, chosen.id) }

    match last_copy.judge_earlier(edit sources, earlier.id, earlier.file) {
      :can_go(names) => {
        substitutes += names
        prunable.push(earlier)
      }
      :last_copy(why) => warn("pictures/{earlier.file.name} stays, since {why}")
    }
  }

  folder.sync_pictures(substitutes)
  prunable
}

// If the run is stopped, what it has deleted then isn't missed, and her copy of it isn't taken for
// the same file renamed. Returns those that may go ahead, which on a full disk is all with no copy.
fn save_intent(folder: Home, edit library: Library, prunable: List<Earlier>) -> List<Earlier> {
  claim keeps_latest(old library, library)
  claim before Home.save(_, record) { keeps_latest(old library, record) }
  claim if succeeds {
    every earlier in result { prunable.has(earlier) }
  }

  if prunable.is_empty() { return [] }
  for earlier in prunable {
    invariant every id, was in (old library).pictures {
      library.pictures.get(id) is some(now)
        and identical(now, Picture { ..was, pruned: now.pruned })
    }

    library.mark_pruned(earlier.id, earlier.file.original)
  }

  folder.save(library) catch io.Error { reason: :full, .. } {
    for earlier in prunable.filter(earlier => earlier.has_copy) {
      warn("pictures/{earlier.file.name} stays for the next run, since the disk was full")
    }

    return prunable.filter(earlier => not earlier.has_copy)
  }

  prunable
}

// Returns how many files it deleted.
fn delete_all(edit folder: Home, edit library: Library, prunable: [Earlier]) -> Int {
  claim if are_all_earlier(prunable, old library) { keeps_latest(old library, library) }

  var count = 0
  for earlier in prunable {
    invariant if are_all_earlier(prunable, old library) { keeps_latest(old library, library) }

    name = earlier.file.name
    deletion = folder.delete_picture(earlier.file) catch e {
      warn("pictures/{name} stays, since it couldn't be deleted: {e.unquoted()}")
      continue
    }

    match deletion {
      :deleted => {
        Console.print("Deleted pictures/{name}")
        count += 1
      }
      :absent => {}
      :changed => {
        warn("an earlier version stays, since pictures/{name} is changed")
        folder.note_damage(name)
        continue
      }
    }

    library.prune(earlier.id, earlier.file)
  }

  count
}

// ## Terms for the claims

// The record names that file for a version of the picture, and not for its latest.
spec fn is_earlier(library: Library, id: Id, file: SavedFile) -> Bool {
  library.pictures.get(id) is some(picture)
    and file.original != picture.original
    and (picture.files.has(file) or picture.lost.any(lost => lost.file == file))
}

// A download named it too, and a file in pictures/ has been read and found to be the latest
// version.
spec fn may_prune(library: Library, id: Id, file: SavedFile) -> Bool {
  is_earlier(library, id, file)
    and not file.is_hers
    and library.pictures.get(id) is some(picture)
    and was_found(picture.original)
}

spec fn are_all_earlier(files: [Earlier], library: Library) -> Bool {
  every earlier in files {
    library.pictures.get(earlier.id)?.original != earlier.file.original
  }
}

spec fn was_gone(file: SavedFile) -> Bool {
  (any Sources.check_earlier(_, _, checked) returned :gone { checked == file })
    or any Home.delete_picture(_, deleted) returned deletion {
      deleted == file and deletion is not :changed
    }
}

// Each picture has the same caption, latest version and numbers, and all it knew of that version.
spec fn keeps_latest(loaded: Library, record: Library) -> Bool {
  every id, was in loaded.pictures {
    record.pictures.get(id) is some(now)
      and now.caption == was.caption
      and now.original == was.original
      and identical(now.numbers, was.numbers)
      and (every file in was.files { file.original != was.original or now.files.has(file) })
      and every lost in was.lost { lost.file.original != was.original or now.lost.has(lost) }
  }
}

// The record that was saved last has no earlier version, whether here or lost.
pub spec fn has_saved_only_latest() -> Bool {
  last Home.save(_, record) returned _ and every _, picture in record.pictures {
    (every file in picture.files { file.original == picture.original })
      and every lost in picture.lost { lost.file.original == picture.original }
  }
}
