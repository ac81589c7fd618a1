// What the local copy knows of the library. It's saved between runs, and nothing ever leaves it
// because the service has stopped listing it.
import json { Json }
import ./catalog { Contents, Id, Listing }
import ./names { SafeName }
import ./original { Original }

// A file in pictures/, and the original that it was found to be.
pub data SavedFile { name: Text, original: Original }

pub data Picture {
  name: Text,
  caption: Text,
  original: Original,           // the latest version that the catalog has named
  files: List<SavedFile> = [],  // the versions that are here, including replaced ones
  is_removed: Bool = false,
  outages: Size = 0,  // how many runs have given up on it because a server was down
}

pub data Album {
  title: Text = "",
  contents: Contents = Contents {},
  former: Contents = Contents {},  // what it once held, and no listed album has now
  is_removed: Bool = false,
}

pub type Library {
  pub readonly top: Album = Album {},
  pub readonly albums: Map<Id, Album> = Map(),
  pub readonly pictures: Map<Id, Picture> = Map(),
}
  // Only `add_file` gives a picture a file.
  claim every method except [add_file] {
    every id, now in @pictures {
      every file in now.files { (old @pictures).get(id) is some(was) and was.files.has(file) }
    }
  }

pub Library is Json { is_saved = true }

pub fn Library.new() -> Library { Library {} }

// The file that holds the picture's latest version, if that's here.
pub fn Picture.file(self) -> Text? {
  (try @files.first_where(file => file.original == @original)).name
}

pub fn Picture.needs_download(self) -> Bool { not @is_removed and @file() is none }

pub fn Picture.next_file_name(self) -> SafeName {
  names.for_picture(@name).with_version(@files.size + 1)
}

// The checksums of the versions that are still to be downloaded.
pub fn Library.wanted_checksums(self) -> Set<Text> {
  var wanted = Set<Text>()
  for _, picture in @pictures {
    if picture.needs_download() { wanted.add(picture.original.sha256) }
  }

  wanted
}

// The pictures whose latest versions aren't here, by those versions. Pictures with the same bytes
// are twins, and share an entry.
pub fn Library.sought(self) -> Map<Original, List<Id>> {
  var sought = Map<Original, List<Id>>()
  for id, picture in @pictures {
    if picture.file() is none { sought.get_or_insert(picture.original, []).push(id) }
  }

  sought
}

// It has every picture that `earlier` had, with the same caption and all the same files.
pub spec fn Library.builds_on(self, earlier: Library) -> Bool {
  every id, was in earlier.pictures {
    @pictures.get(id) is some(now)
      and now.caption == was.caption
      and every file in was.files { now.files.has(file) }
  }
}

// Whatever is listed is wanted, in the version that's listed.
pub spec fn Library.wants_all_in(self, listing: Listing) -> Bool {
  every id, entry in listing.pictures {
    if entry is some(listed) {
      @pictures.get(id) is some(now) and not now.is_removed and now.original == listed.original
    }
  }
}

// Whether all that the albums name is in the record, as it is unless the saved file was damaged.
pub fn Library.is_consistent(self) -> Bool {
  @knows_all_in(@top) and @albums.all((_, album) => @knows_all_in(album))
}

fn Library.knows_all_in(self, album: Album) -> Bool {
  (album.contents.albums + album.former.albums).all(id => @albums.has(id))
    and (album.contents.pictures + album.former.pictures).all(id => @pictures.has(id))
}

// Takes in what the catalog lists today.
pub fn Library.merge(edit self, listing: Listing) {
  // No picture or file is forgotten, and a picture that isn't listed keeps its caption.
  claim every id, was in old @pictures {
    @pictures.get(id) is some(now)
      and now.files == was.files
      and (listing.describes(id) or now.caption == was.caption)
  }

  claim @wants_all_in(listing)

  @merge_pictures(listing)
  @top.relist(known_part(listing.top, @pictures), listing)
  for id, title in listing.titles {
    edit album = @albums.get_or_insert(id, Album { title: "Untitled" })
    if title is some(readable) { album.title = readable }
    album.is_removed = false
    if listing.contents.get(id) is some(contents) {
      album.relist(known_part(contents, @pictures), listing)
    }
  }

  // An album that was removed, or couldn't be listed, may also have lost something that's now back.
  for id in @albums.keys() { @albums[id].unmark_listed(listing) }

  // What wasn't seen may be in an album that couldn't be listed, or an entry that can't be read.
  if listing.is_full() {
    for id in @albums.keys() { @albums[id].is_removed = not listing.titles.has(id) }
    for id in @pictures.keys() { @pictures[id].is_removed = not listing.pictures.has(id) }
  }
}

fn Library.merge_pictures(edit self, listing: Listing) {
  claim every id, was in old @pictures {
    @pictures.get(id) is some(now)
      and now.files == was.files
      and (listing.describes(id) or now.caption == was.caption)
  }

  claim @wants_all_in(listing)

  for id, entry in listing.pictures {
    if entry is some(listed) {
      caption = listed.caption else ""
      fresh = Picture { name: listed.name, caption, original: listed.original }
      edit picture = @pictures.get_or_insert(id, fresh)
      picture.name = listed.name
      picture.caption = caption
      picture.original = listed.original
    }

    if edit @pictures.get(id) is some(named) { named.is_removed = false }
  }
}

// There's nothing to show for a picture whose entry has never been read.
fn known_part(contents: Contents, pictures: Map<Id, Picture>) -> Contents {
  Contents { ..contents, pictures: contents.pictures.filter(id => pictures.has(id)) }
}

// What has moved to another album is only shown there. What has left the service stays here.
fn Album.relist(edit self, contents: Contents, listing: Listing) {
  @former.albums += @contents.albums
  @former.pictures += @contents.pictures
  @contents = contents
  @unmark_listed(listing)
}

fn Album.unmark_listed(edit self, listing: Listing) {
  @former.albums.retain(id => not listing.titles.has(id))
  @former.pictures.retain(id => not listing.pictures.has(id))
}

// Records that a file has been found to hold this version of the picture.
pub fn Library.add_file(edit self, id: Id, file: SavedFile) { @pictures[id].files.push(file) }

// Records that a file is no longer on the disk as it was saved.
pub fn Library.forget_file(edit self, id: Id, lost: SavedFile) {
  @pictures[id].files.retain(file => file != lost)
}

pub fn Library.count_outage(edit self, id: Id) {
  claim every each_id, was in old @pictures {
    @pictures.get(each_id) is some(now) and now == Picture { ..was, outages: now.outages }
  }

  @pictures[id].outages += 1
}

// Records that a link named a newer version than the listing did.
pub fn Library.replace_original(edit self, id: Id, original: Original) {
  @pictures[id].original = original
}
