// Works out an export's folders, and the name of each file in them.
import ./catalog { Id }
import ./library { Library }
import ./names { Names }
import ./selection { Selection }

// One folder of an export. Paths start at DEST, whose own is empty.
pub data Folder {
  path: Text,
  album: Id?,  // none for the top level
  captions: Text,
  slots: List<Slot>,
}

// A picture's place in a folder.
pub data Slot { picture: Id, path: Text }

// A folder that's still to be laid out, and the albums on the way to it, including its own.
data Pending { path: Text, route: List<Id> }

pub fn join(folder: Str, name: Str) -> Text {
  if folder.is_empty() { copy name } else { "{folder}/{name}" }
}

// The folder that a path is in, and its name there.
pub fn split(path: Str) -> (Str, Str) {
  if path.cut_last('/') is (folder, some(name)) { (folder, name) } else { ("", path) }
}

// Each folder comes before those inside it, which are in their album's order.
pub fn plan(library: Library, selection: Selection) -> List<Folder> {
  route: List<Id> = if selection.album is some(id) { [id] } else { [] }
  var folders = List<Folder>(), waiting: List<Pending> = [Pending { path: "", route }]
  while waiting.pop() is some(next) {
    (folder, children) = lay_out(library, selection, next)
    folders.push(folder)
    waiting += children.reversed()
  }

  folders
}

fn lay_out(library: Library, selection: Selection, here: Pending) -> (Folder, List<Pending>) {
  album = here.route.last()
  contents = selection.contents_of(library, library.album(album))
  var taken = Names.of([])
  captions = join(here.path, taken.reserve(names.for_picture("captions.csv")))

  var slots = List<Slot>()
  for at, id in contents.pictures {
    name = names.for_picture(library.pictures[id].name)
    wanted = name.with_position(at + 1, contents.pictures.size)
    slots.push(Slot { picture: id, path: join(here.path, taken.reserve(wanted)) })
  }

  var children = List<Pending>()
  for id in Set.of(contents.albums) {
    if here.route.has(id) { continue }
    name = taken.reserve(names.for_folder(library.albums[id].title))
    children.push(Pending { path: join(here.path, name), route: here.route + [id] })
  }

  (Folder { path: here.path, album, captions, slots }, children)
}
