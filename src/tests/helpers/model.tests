// A library that changes from day to day, and a plain model of what its copy should then hold. It's
// written from SPEC.md and NOTES.md, and calls none of the program's code.
import ./fake_service { FakeAlbum, FakePicture, Field, Flaw }

// ## The library on the service

// With so few, the changes often meet the same picture, album, name or contents.
pub type PictureId = p | q | r | s
pub type AlbumId = a | b | c
pub type Place = top | a | b | c
pub type Word = dawn | dusk | noon
pub type Few = Int where 0 <= it <= 2

pub type Change =
  | add_picture(PictureId, to: Place)  // It stays wherever else it is.
  | move_picture(PictureId, to: Place)
  | remove_picture(PictureId)
  | replace_picture(PictureId, bytes: Word)
  | describe_picture(PictureId, name: Word, caption: Word)
  | withhold_or_release(PictureId)
  | add_album(AlbumId, to: Place)  // That may be itself, or an album inside it.
  | move_album(AlbumId, to: Place)
  | remove_album(AlbumId)
  | rename_album(AlbumId, title: Word)
  | reorder(Place)
  | fail_to_list(AlbumId)  // for the rest of the day
  | garble(Place, entry: Few, loses_id: Bool)  // for the rest of the day
  | hang_after(files: Few)  // The day's run is killed when it asks for the next file.

// The album with the id "top" is the top level. What can't be reached from it isn't listed.
pub data World {
  albums: Map<Text, FakeAlbum>,
  pictures: Map<Text, FakePicture>,
  broken_albums: Set<Text> = Set(),
  files_until_hang: Int? = none,
}

pub fn World.new() -> World {
  World {
    albums: Map.of_pairs([
      ("top", FakeAlbum { title: "Library", albums: ["a", "b"], pictures: ["p"] }),
      ("a", FakeAlbum { title: "dawn", albums: ["c"], pictures: ["q"] }),
      ("b", FakeAlbum { title: "B" }),
      ("c", FakeAlbum { title: "C", pictures: ["r", "q", "s"] }),
    ]),
    pictures: Map.of_pairs([
      ("p", FakePicture { name: "dawn.jpg", bytes: "dawn", caption: "First light" }),
      ("q", FakePicture { name: "q.raw", bytes: "dusk", caption: "Last light" }),
      ("r", FakePicture { name: "r.jpg", bytes: "noon" }),
      ("s", FakePicture { name: "s.jpg", bytes: "night", quirk: :preview_only }),
    ]),
  }
}

pub fn World.start_day(edit self, changes: [Change]) {
  @broken_albums.clear()
  for place in Place.all { @albums[place.name].flaws.clear() }
  @files_until_hang = none
  for change in changes { @apply(change) }
}

fn World.apply(edit self, change: Change) {
  match change {
    :add_picture(id, to) => {
      @albums[to.name].pictures.push_unique(id.name)
      if @pictures[id.name].quirk is :gone { @pictures[id.name].quirk = :usual }
    }
    :move_picture(id, to) => {
      @take_out(id.name)
      @apply(:add_picture(id, to))
    }
    :remove_picture(id) => {
      @take_out(id.name)
      @pictures[id.name].quirk = :gone
    }
    :replace_picture(id, bytes) => @pictures[id.name].bytes = bytes.name
    :describe_picture(id, name, caption) => {
      @pictures[id.name].name = "{name}.jpg"
      @pictures[id.name].caption = "<{id}> at {caption}, \"again\""
    }
    :withhold_or_release(id) => {
      edit quirk = @pictures[id.name].quirk
      if quirk is :usual { quirk = :preview_only } else if quirk is :preview_only { quirk = :usual }
    }
    :add_album(id, to) => @albums[to.name].albums.push_unique(id.name)
    :move_album(id, to) => {
      @take_out(id.name)
      @apply(:add_album(id, to))
    }
    :remove_album(id) => @take_out(id.name)
    :rename_album(id, title) => @albums[id.name].title = title.name
    :reorder(place) => {
      @albums[place.name].albums.reverse()
      @albums[place.name].pictures.reverse()
    }
    :fail_to_list(id) => @broken_albums.add(id.name)
    :garble(place, entry, loses_id) => {
      id = @entries_in(place.name).get(entry) else return
      field: Field = if loses_id { :id } else if @albums.has(id) { :title } else { :name }
      @albums[place.name].flaws[id] = Flaw { field, value: none }
    }
    :hang_after(files) => @files_until_hang = files
  }
}

fn World.take_out(edit self, id: Str) {
  for place in Place.all {
    @albums[place.name].albums.retain(other => other != id)
    @albums[place.name].pictures.retain(other => other != id)
  }
}

fn World.entries_in(self, album: Str) -> List<Text> {
  @albums[album].albums + @albums[album].pictures
}

// The ids that can be read in the album's entries.
fn World.named_in(self, album: Str) -> List<Text> {
  @entries_in(album).filter(id => @albums[album].flaws.get(id)?.field != :id)
}

// Adds the ids of this album, and of all the albums and pictures that a listing finds below it.
fn World.find_from(self, album: Str, edit found: Set<Text>) {
  if found.has(album) { return }
  found.add(album)
  if @broken_albums.has(album) { return }
  named = @named_in(album)
  found.extend(named.filter(id => @pictures.has(id)))
  for inner in named.filter(id => @albums.has(id)) { @find_from(inner, edit found) }
}

// ## What the copy should hold

// Its lists have the ids of both albums and pictures.
pub data ModelAlbum {
  title: Text = "Untitled",
  listed: List<Text> = [],  // when it could last be listed
  former: List<Text> = [],
  is_removed: Bool = false,
  moved: Set<Text> = Set(),  // what has been found elsewhere since it was last listed here
}

pub data ModelPicture {
  name: Text = "",
  caption: Text = "",
  latest: Text = "",       // the bytes of its latest version
  saved: List<Text> = [],  // the bytes of each version that has been downloaded
  is_removed: Bool = false,
}

pub data Model {
  albums: Map<Text, ModelAlbum> = Map(),
  pictures: Map<Text, ModelPicture> = Map(),
  unlisted: List<Text> = [],
  garbled: List<(Text, Text)> = [],  // the album and the id of each entry that can't be read
}

pub fn ModelPicture.is_here(self) -> Bool { @saved.has(@latest) }

pub fn Model.missing(self) -> List<Text> {
  @pictures.keys().filter(id => not @pictures[id].is_removed and not @pictures[id].is_here())
}

// Whether a listing of every album has shown that this album or picture isn't on the service.
pub fn Model.has_left(self, id: Str) -> Bool {
  if @albums.get(id) is some(album) { album.is_removed } else { @pictures[id].is_removed }
}

fn Model.has_seen_all(self) -> Bool { @unlisted.is_empty() and @garbled.is_empty() }

pub fn Model.is_complete(self) -> Bool { @missing().is_empty() and @has_seen_all() }

pub fn Model.list(edit self, world: World) {
  var found = Set<Text>()
  world.find_from("top", edit found)
  @unlisted = found.keys().filter(id => world.broken_albums.has(id))

  opened = found.keys().filter(id => world.albums.has(id) and not @unlisted.has(id))
  entries = opened.flat_map(album => world.entries_in(album).map(id => (copy album, copy id)))
  @garbled = entries.filter(((album, id)) => world.albums[album].flaws.has(id))

  // Without an entry that can be read, the copy keeps what it knew of an album or a picture.
  for id in found {
    is_described = id == "top" or entries.any(entry => entry.1 == id and not @garbled.has(entry))
    if world.albums.get(id) is some(online) {
      edit album = @albums.get_or_insert(id, ModelAlbum {})
      if is_described { album.title = online.title }
    } else if is_described {
      online = world.pictures[id]
      edit picture = @pictures.get_or_insert(id, ModelPicture {})
      (picture.name, picture.caption, picture.latest) = (online.name, online.caption, online.bytes)
    }
  }

  var arrivals = Set<Text>()
  for id in opened {
    listed = world.named_in(id).filter(inner => @albums.has(inner) or @pictures.has(inner))
    edit album = @albums[id]
    arrivals.extend(listed.filter(inner => not album.listed.has(inner)))
    album.former += album.listed
    album.listed = listed
    album.moved.retain(inner => not listed.has(inner))
  }

  // Nothing that was found is shown as gone. Nothing else is newly called removed either, if it
  // could be in an album that wasn't listed, or behind an entry that can't be read.
  has_seen_all = @has_seen_all()
  for id in @albums.keys() {
    edit album = @albums[id]
    album.former.retain(item => not found.has(item))
    album.is_removed = not found.has(id) and (album.is_removed or has_seen_all)
  }

  for id in @pictures.keys() {
    edit picture = @pictures[id]
    picture.is_removed = not found.has(id) and (picture.is_removed or has_seen_all)
  }

  // An album that only couldn't be listed may still share what was elsewhere all along.
  in_place = @albums_below("top", [])
  for id in @albums.keys().filter(id => not opened.has(id)) {
    edit album = @albums[id]
    elsewhere = if in_place.has(id) { arrivals } else { found }
    album.moved.extend(album.listed.filter(inner => elsewhere.has(inner)))
  }
}

// The album, and all that the last listings lead to from it. `route` is the way to it.
fn Model.albums_below(self, id: Str, route: List<Text>) -> List<Text> {
  if route.has(id) or not @albums.has(id) or @has_left(id) { return [] }
  @albums[id].listed.flat_map(inner => @albums_below(inner, route + [id])) + [id]
}

// Each folder of an album's export with --removed, as the titles that lead to it, and the name and
// caption in each of its rows.
pub fn Model.export_of(self, id: Str, route: List<Text> = []) -> List<Text> {
  album = @albums[id]
  held = album.listed
    + album.former.filter(inner => not @has_left(inner))
    + album.former.filter(inner => @has_left(inner))
  keeps_pictures = route.is_empty() and album.is_removed
  rows = held
    .filter(inner => @pictures.has(inner) and (keeps_pictures or not album.moved.has(inner)))
    .map(inner => "{@pictures[inner].name},{@pictures[inner].caption}")

  way = route + [id]
  inside =
    held.filter(inner => @albums.has(inner) and not way.has(inner) and not album.moved.has(inner))
  path = way[1..].map(step => "{@albums[step].title}/").join("")
  Set.of(inside).keys().flat_map(inner => @export_of(inner, way)) + ["{path}: {rows.join("; ")}"]
}

// The ids of the pictures that a run downloads, and whether it's then killed.
pub data Downloads { ids: List<Text> = [], is_killed: Bool = false }

pub fn Model.download(edit self, world: World) -> Downloads {
  var ids = List<Text>()
  for id in @missing() {
    online = world.pictures[id]
    if online.quirk is not :usual { continue }

    // If it wasn't in today's listing, its link may name a newer version.
    edit picture = @pictures[id]
    picture.latest = online.bytes
    if picture.is_here() { continue }
    if ids.size == world.files_until_hang { return Downloads { ids, is_killed: true } }
    picture.saved.push(online.bytes)
    ids.push(id)
  }

  Downloads { ids }
}
