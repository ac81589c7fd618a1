// Works out an export's folders, and the name of each file in them.
import ./catalog { Id }
import ./library { Library }
import ./manifest { AlbumFolder, Written }
import ./names { Names, SafeName }
import ./original { Original }
import ./selection { Selection }

pub const captions_name = "captions.csv"

// One folder of an export. Paths start at DEST, whose own is empty.
pub data Folder {
  path: Text,
  wanted: Text,  // the name that it would have if that were free
  album: Id?,    // none for the top level
  captions: Text,
  slots: List<Slot>,
}

// A picture's place in a folder.
pub data Slot { picture: Id, original: Original, wanted: Text, path: Text }

// What's in DEST already, by path.
pub data Found {
  intact: Map<Text, Written> = Map(),
  albums: Map<Text, AlbumFolder> = Map(),
  staying: List<Text> = [],  // what may be neither replaced nor removed
}

// The same for one folder, by name. A folder inside it is staying if anything below that is.
data Shelf {
  intact: Map<(Text, Original), List<Text>> = Map(),  // by the name that was wanted, and the bytes
  albums: Map<AlbumFolder, Text> = Map(),
  staying: Set<Text> = Set(),
}

// A folder that's still to be laid out, and the albums on the way to it, including its own.
data Pending { path: Text, wanted: Text, route: List<Id> }

pub fn join(folder: Str, name: Str) -> Text {
  if folder.is_empty() { copy name } else { "{folder}/{name}" }
}

// The folder that a path is in, and its name there.
pub fn split(path: Str) -> (Str, Str) {
  if path.cut_last('/') is (folder, some(name)) { (folder, name) } else { ("", path) }
}

pub fn Slot.written(self) -> Written {
  Written { wanted: @wanted, original: @original, picture: @picture }
}

// Each folder comes before those inside it, which are in their album's order.
pub fn plan(library: Library, selection: Selection, found: Found) -> List<Folder> {
  claim omits_nothing(result, library, selection)

  var shelves = shelves_in(found), folders = List<Folder>()
  route: List<Id> = if selection.album is some(id) { [id] } else { [] }
  var waiting: List<Pending> = [Pending { path: "", wanted: "", route }]
  while waiting.pop() is some(next) {
    invariant if folders.is_empty() {
      waiting.size == 1 and waiting[0].route.last() == selection.album
    } else {
      folders[0].album == selection.album
    }

    invariant every folder in folders { is_filled(folder, library, selection) }
    invariant every folder in folders {
      every id in albums_in(folder, library, selection) {
        has_folder(folders, id) or waiting.any(pending => pending.route.last() == id)
      }
    }

    invariant every pending in waiting {
      every id in pending.route { pending.route.last() == id or has_folder(folders, id) }
    }

    (folder, children) =
      lay_out(library, selection, next, shelves.swap_remove(next.path) else Shelf {})
    folders.push(folder)
    waiting += children.reversed()
  }

  folders
}

fn shelves_in(found: Found) -> Map<Text, Shelf> {
  var shelves = Map<Text, Shelf>()
  for path, written in found.intact {
    (folder, name) = split(path)
    edit shelf = shelves.get_or_insert(folder, Shelf {})
    shelf.intact.get_or_insert((written.wanted, written.original), []).push(name)
  }

  for path, album in found.albums {
    (folder, name) = split(path)
    shelves.get_or_insert(folder, Shelf {}).albums[album] = name
  }

  for path in found.staying {
    var rest = path[..]
    while not rest.is_empty() {
      (folder, name) = split(rest)
      shelves.get_or_insert(folder, Shelf {}).staying.add(name)
      rest = folder
    }
  }

  shelves
}

fn lay_out(
  library: Library,
  selection: Selection,
  here: Pending,
  shelf: Shelf,
) -> (Folder, List<Pending>) {
  claim result.0.album == here.route.last() and is_filled(result.0, library, selection)
  claim every id in albums_in(result.0, library, selection) {
    here.route.has(id) or result.1.any(child => child.route.last() == id)
  }

  claim every child in result.1 {
    child.route.last() is some(last)
      and every id in child.route { id == last or here.route.has(id) }
  }

  album = here.route.last()
  contents = selection.contents_of(library, album)
  inside = Set.of(contents.albums.filter(id => not here.route.has(id)))
    .keys()
    .map(id => AlbumFolder { wanted: names.for_folder(library.albums[id].title).text(), album: id })
  prove every id in contents.albums { here.route.has(id) or inside.any(child => child.album == id) }

  // An album keeps the folder that it has.
  var taken = Names.of(shelf.staying.keys() + inside.filter_map(child => shelf.albums.get(child)))
  captions = join(here.path, taken.reserve(names.for_picture(captions_name)))

  var slots = List<Slot>()
  for at, id in contents.pictures {
    picture = library.pictures[id]
    wanted = names.for_picture(picture.name).with_position(at + 1, contents.pictures.size)
    path = join(here.path, shelf.name_for(wanted, picture.original, edit taken))
    slots.push(Slot { picture: id, original: picture.original, wanted: wanted.text(), path })
  }

  var children = List<Pending>()
  for at, child in inside {
    invariant children.size == at
      and every done in 0..at { children[done].route.last() == inside[done].album }

    name = shelf.albums.get(child)
      else taken.reserve(names.for_folder(library.albums[child.album].title))
    children.push(Pending {
      path: join(here.path, name),
      wanted: child.wanted,
      route: here.route + [child.album],
    })
  }

  (Folder { path: here.path, wanted: here.wanted, album, captions, slots }, children)
}

// A file that's already right keeps its name. If that has a number, it only does so while the plain
// name is taken, or the file has to stay anyway.
fn Shelf.name_for(self, wanted: SafeName, original: Original, edit taken: Names) -> Text {
  plain = wanted.text()
  copies = @intact.get((plain, original)) else return taken.reserve(wanted)
  name = copies.first_where(name => name == plain)
    else copies.first_where(name => taken.has(plain) or @staying.has(name))
    else return taken.reserve(wanted)
  taken.hold([name])
  name
}

// ## Terms for the claims

// The chosen album comes first, no folder lacks a picture, and each album that's in one has a
// folder.
pub spec fn omits_nothing(folders: [Folder], library: Library, selection: Selection) -> Bool {
  folders.size > 0 and folders[0].album == selection.album and every folder in folders {
    is_filled(folder, library, selection)
      and every id in albums_in(folder, library, selection) { has_folder(folders, id) }
  }
}

// It has its album's pictures, in order and in their latest versions.
spec fn is_filled(folder: Folder, library: Library, selection: Selection) -> Bool {
  pictures = selection.contents_of(library, folder.album).pictures
  folder.slots.size == pictures.size and every at, slot in folder.slots {
    slot.picture == pictures[at] and library.pictures.get(slot.picture)?.original == slot.original
  }
}

spec fn albums_in(folder: Folder, library: Library, selection: Selection) -> [Id] {
  selection.contents_of(library, folder.album).albums
}

spec fn has_folder(folders: [Folder], id: Id) -> Bool { folders.any(folder => folder.album == id) }

pub spec fn Folder.has_same_pictures(self, other: Folder) -> Bool {
  @album == other.album and @slots.size == other.slots.size and every at, slot in @slots {
    slot.picture == other.slots[at].picture and slot.original == other.slots[at].original
  }
}
