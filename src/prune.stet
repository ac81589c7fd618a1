// Deletes the pictures' earlier versions from the local copy.
import ./catalog { Id }
import ./home { Home }
import ./library { Library, SavedFile }
import ./publish
import ./report { warn }
import ./sources { Sources }

// The file of one of a picture's earlier versions.
data Earlier { id: Id, file: SavedFile }

// Returns whether no earlier version is left.
pub fn run(path: Path) -> Bool {
  var folder = home.open_recorded(path)
  var library = folder.load()
  folder.move_in()

  var sources = Sources(folder, library)
  (gone, intact) = look_over(edit sources, library)
  for earlier in gone { library.prune(earlier.id, earlier.file) }

  count = delete_all(folder, edit library, intact.sorted_by(earlier => earlier.file.name))
  folder.save(library)
  publish.save_pages(folder, library)
  Console.print("Pruned {count}.")
  library.pictures.all((_, picture) => picture.earlier_versions().is_empty())
}

// The earlier versions that are gone already, and those that are as they were saved.
fn look_over(edit sources: Sources, library: Library) -> (List<Earlier>, List<Earlier>) {
  var gone = List<Earlier>(), intact = List<Earlier>()
  for id, picture in library.pictures {
    for file in picture.earlier_versions() {
      match sources.check_earlier(picture, file) {
        :gone => gone.push(Earlier { id, file })
        :intact => intact.push(Earlier { id, file })
        :stays(why) => warn("an earlier version stays, since {why}")
      }
    }
  }

  (gone, intact)
}

// Returns how many files it deleted.
fn delete_all(folder: Home, edit library: Library, spare: [Earlier]) -> Int {
  var count = 0
  for earlier in spare {
    name = earlier.file.name
    folder.delete_picture(earlier.file) catch e {
      warn("pictures/{name} stays, since it couldn't be deleted: {e.unquoted()}")
      continue
    }

    Console.print("Deleted pictures/{name}")
    library.prune(earlier.id, earlier.file)
    count += 1
  }

  count
}
