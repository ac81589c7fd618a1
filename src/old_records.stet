// Reads and repairs the records of earlier releases, so that no other code has to know of them.
part of library

// ## What they left out

// Call this on each record that's loaded, once it's known to be consistent.
pub fn Library.repair(edit self) {
  // It gives no picture a file, though it may mark one as hers.
  claim every id, now in @pictures {
    every file in now.files {
      (old @pictures).get(id) is some(was) and was.files.any(had => had.is_same_as(file))
    }
  }

  @fill_in_moves()
  for id in @pictures.keys() {
    edit picture = @pictures[id]
    picture.fill_in_numbers()
    picture.mark_her_edits()
  }
}

// Earlier releases didn't record the versions' numbers.
fn Picture.fill_in_numbers(edit self) {
  for file in copy @files { @note_number(file) }
}

// Earlier releases took a file that she had edited and uploaded for a download's. It gives itself
// away by having the name of the version that she edited.
fn Picture.mark_her_edits(edit self) {
  @files = @files.map(file => SavedFile {
    ..file,
    is_hers: file.is_hers or @lost.any(lost => lost.file.name == file.name),
  })
}

// Earlier releases didn't record what had moved. Whatever is in a second album may have. An empty
// `moved` could also mean that nothing has, so `knows_moves` tells their records from later ones.
fn Library.fill_in_moves(edit self) {
  if @knows_moves { return }
  var seen = Ids {}, shared = Ids {}
  for album in @albums.values() + [@top] {
    for contents in [album.contents, album.former] {
      shared.add_all(contents.among(seen))
      seen.add_all(contents)
    }
  }

  in_place = @albums_in_place()
  for id in @albums.keys() {
    if not in_place.has(id) { @albums[id].note_moved(shared) }
  }

  @knows_moves = true
}

// ## Version 1, in which each album had its gaps as sentences

data LibraryV1 {
  top: AlbumV1 = AlbumV1 {},
  albums: Map<Id, AlbumV1> = Map(),
  pictures: Map<Id, Picture> = Map(),
  knows_moves: Bool = false,
}

pub LibraryV1 is Json

data AlbumV1 {
  title: Text = "",
  contents: Contents = Contents {},
  former: Contents = Contents {},
  moved: Ids = Ids {},
  is_removed: Bool = false,
  gaps: List<Text> = [],
}

fn from_version_1(take saved: LibraryV1) -> Library {
  var albums = Map<Id, Album>(), gaps = Gaps {}
  add_old_gaps(edit gaps, none, saved.top.gaps)
  for id, album in saved.albums {
    add_old_gaps(edit gaps, id, album.gaps)
    albums[id] = album.without_gaps()
  }

  top = saved.top.without_gaps()
  Library { top, albums, pictures: take saved.pictures, gaps, knows_moves: saved.knows_moves }
}

fn AlbumV1.without_gaps(self) -> Album {
  Album {
    title: @title,
    contents: @contents,
    former: @former,
    moved: @moved,
    is_removed: @is_removed,
  }
}

// Those releases only wrote these two sentences, so leave them as they are if a message is
// reworded.
fn add_old_gaps(edit gaps: Gaps, album: Id?, sentences: [Text]) {
  for sentence in sentences {
    if album is some(id) and sentence.strip_prefix("couldn't list it: ") is some(why) {
      gaps.unlisted[id] = why
    } else {
      description = sentence.trim_prefix("couldn't read the entry for its ")
      gaps.garbled.push(Garbled { album, description })
    }
  }
}
