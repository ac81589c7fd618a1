// Which part of the library an export takes.
import ./catalog { Contents, Id }
import ./library { Album, Library }

// `album` is none for the whole library.
pub data Selection { album: Id?, with_removed: Bool }

// No album has that name, or several do. It holds the message for the user.
pub data Unclear { message: Text }

// `name` is an album's id, or else its exact title.
pub fn choose(library: Library, name: Text?, with_removed: Bool) -> Selection {
  wanted = name else return Selection { album: none, with_removed }
  counted = library.albums.keys().filter(id => with_removed or not library.albums[id].is_removed)
  if counted.any(id => id == wanted) { return Selection { album: wanted, with_removed } }

  matches = counted.filter(id => library.albums[id].title == wanted)
  if matches is [album] { return Selection { album, with_removed } }
  if matches.is_empty() {
    hint = if with_removed { "" } else { ". Removed albums only count with --removed" }
    fail Unclear { message: "no album has the id or title \"{wanted}\"{hint}" }
  }

  parents = parents_by_album(library, counted)
  places = matches.map(id => "id {id}, in {(parents.get(id) else []).join(" and ")}")
  fail Unclear {
    message: "several albums are called \"{wanted}\", so give one's id: {places.join("; ")}",
  }
}

// Which of the top level and `albums` show each album on their pages.
fn parents_by_album(library: Library, albums: [Id]) -> Map<Id, List<Text>> {
  var parents = Map<Id, List<Text>>()
  for id in Set.of(shown_albums(library.top)) { parents[id] = ["the top level"] }
  for parent in albums {
    album = library.albums[parent]
    for id in Set.of(shown_albums(album)) {
      if id != parent {
        parents.get_or_insert(id, []).push("{album.title} (id {parent})")
      }
    }
  }

  parents
}

fn shown_albums(album: Album) -> List<Id> { album.contents.albums + album.former.albums }

// What the album's folder holds, in the order of its page. One album's export leaves out what has
// moved elsewhere, but for the pictures of a removed album that she named.
pub fn Selection.contents_of(self, library: Library, id: Id?) -> Contents {
  album = library.album(id)
  shown = @part_of_page(library, album)
  if @album is none { return shown }
  own = shown.without(album.moved)
  if id == @album and album.is_removed { Contents { ..own, pictures: shown.pictures } } else { own }
}

fn Selection.part_of_page(self, library: Library, album: Album) -> Contents {
  if not @with_removed { return album.contents }
  unseen = library.former_part(album, is_removed: false)
  removed = library.former_part(album, is_removed: true)
  Contents {
    albums: album.contents.albums + unseen.albums + removed.albums,
    pictures: album.contents.pictures + unseen.pictures + removed.pictures,
  }
}
