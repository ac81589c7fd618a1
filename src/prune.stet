// Deletes the pictures' earlier versions from the local copy.
import io
import ./catalog { Id }
import ./home { Home }
import ./library { Library, SavedFile }
import ./original { Original }
import ./publish
import ./report { warn }
import ./sources { Sources }

// The file of one of a picture's earlier versions, and whether one of hers has the same bytes.
data Earlier { id: Id, file: SavedFile, has_copy: Bool = false }

// Returns whether no earlier version is left.
pub fn run(path: Path) -> Bool {
  var folder = home.open_recorded(path)
  var library = folder.load()
  folder.move_in()
  folder.put_back()

  var sources = Sources(folder, library)
  (gone, intact) = look_over(edit sources, library)
  spare = find_spare(folder, edit sources, library, intact.sorted_by(earlier => earlier.file.name))

  for earlier in gone { library.prune(earlier.id, earlier.file) }
  leaving = save_intent(folder, edit library, spare)
  count = delete_all(edit folder, edit library, leaving)
  folder.sync_deletions()
  folder.save(library)
  publish.save_pages(folder, library)
  Console.print("Pruned {count}.")
  library.pictures.all((_, picture) => picture.earlier_versions().is_empty())
}

// The earlier versions that are gone already, and those that are as they were saved.
fn look_over(edit sources: Sources, library: Library) -> (List<Earlier>, List<Earlier>) {
  var gone = List<Earlier>(), intact = List<Earlier>()
  for id, picture in library.pictures {
    for file in picture.earlier_versions() {
      match sources.check_earlier(picture, file) {
        :gone => gone.push(Earlier { id, file })
        :intact(has_copy) => intact.push(Earlier { id, file, has_copy })
        :stays(why) => warn("an earlier version stays, since {why}")
      }
    }
  }

  (gone, intact)
}

// Those that can go without taking the last of a picture with them.
fn find_spare(
  folder: Home,
  edit sources: Sources,
  library: Library,
  intact: [Earlier],
) -> List<Earlier> {
  var by_latest = Map<Original, List<Id>>()
  for id, picture in library.pictures { by_latest.get_or_insert(picture.original, []).push(id) }

  var spare = List<Earlier>(), latest_files = List<Text>()
  for earlier in intact {
    // One picture's earlier version may have the same bytes as another's latest.
    ids = [earlier.id] + (by_latest.get(earlier.file.original) else [])
    found = find_latest(edit sources, library, ids, earlier.file.name) catch Needed(needed) {
      warn("pictures/{earlier.file.name} stays, since {needed.why}")
      continue
    }

    latest_files += found
    spare.push(earlier)
  }

  folder.sync_pictures(latest_files)  // She may only just have restored one.
  spare
}

data Needed { why: Text }

// The files that hold these pictures' latest versions, none of which may be `leaving`.
fn find_latest(edit sources: Sources, library: Library, ids: [Id], leaving: Str) -> List<Text> {
  var files = List<Text>()
  for id in ids {
    picture = library.pictures[id]
    latest = "the latest version of {picture.name} (id {id})"
    match sources.find(id, picture.original) {
      :intact(name) if name == leaving => fail Needed { why: "it's also {latest}" }
      :intact(name) => files.push(name)
      :lost(why) => fail Needed { why: "{latest} isn't here intact: {why}" }
    }
  }

  files
}

// If the run is stopped, what it has deleted then isn't missed, and her copy of it isn't taken for
// the same file renamed. Returns those that may go ahead, which on a full disk is all with no copy.
fn save_intent(folder: Home, edit library: Library, spare: List<Earlier>) -> List<Earlier> {
  if spare.is_empty() { return [] }
  for earlier in spare { library.mark_pruned(earlier.id, earlier.file.original) }
  folder.save(library) catch io.Error { reason: :full, .. } {
    for earlier in spare.filter(earlier => earlier.has_copy) {
      warn("pictures/{earlier.file.name} stays for the next run, since the disk was full")
    }

    return spare.filter(earlier => not earlier.has_copy)
  }

  spare
}

// Returns how many files it deleted.
fn delete_all(edit folder: Home, edit library: Library, spare: [Earlier]) -> Int {
  var count = 0
  for earlier in spare {
    name = earlier.file.name
    deletion = folder.delete_picture(earlier.file) catch e {
      warn("pictures/{name} stays, since it couldn't be deleted: {e.unquoted()}")
      continue
    }

    match deletion {
      :deleted => {
        Console.print("Deleted pictures/{name}")
        count += 1
      }
      :absent => {}
      :changed => {
        warn("an earlier version stays, since pictures/{name} is changed")
        folder.note_damage(name)
        continue
      }
    }

    library.prune(earlier.id, earlier.file)
  }

  count
}
