// What the local copy knows of the library. It's saved between runs, and nothing ever leaves it
// because the service has stopped listing it.
part old_records

import json { Json }
import ./catalog { Contents, Id, Ids, Listing }
import ./gaps { Gaps, Garbled }
import ./names { SafeName }
import ./original { Checksum, Original }

// A file in pictures/, and the original that it was found to be. It's hers if it was recognized
// there, and isn't known to be one that a download saved.
pub data SavedFile { name: Text, original: Original, is_hers: Bool = false }

pub fn SavedFile.is_same_as(self, other: SavedFile) -> Bool {
  @name == other.name and @original == other.original
}

// A file that's no longer as it was saved. It's remembered until that version is here again.
pub data LostFile { file: SavedFile, loss: Loss }
pub type Loss = absent | changed

pub data Picture {
  name: Text,
  caption: Text,
  original: Original,           // the latest version that the catalog has named
  files: List<SavedFile> = [],  // the versions that are here, including replaced ones
  lost: List<LostFile> = [],
  pruned: List<Original> = [],           // the versions that pruning has deleted, or set out to
  numbers: Map<Checksum, Size> = Map(),  // of each version that has ever been here
  is_removed: Bool = false,
  outages: Size = 0,  // how many runs have given up on it because a server was down
}

pub data Album {
  title: Text = "",
  contents: Contents = Contents {},
  former: Contents = Contents {},  // what it once held, and no listed album has now

  // What's in `contents` or `former`, but has been found elsewhere since it was last listed here.
  // The pages still show it, and an export of one album leaves it out.
  moved: Ids = Ids {},
  is_removed: Bool = false,
}

pub type Library {
  pub readonly top: Album = Album {},
  pub readonly albums: Map<Id, Album> = Map(),
  pub readonly pictures: Map<Id, Picture> = Map(),
  pub readonly gaps: Gaps = Gaps {},  // in the last download's listing
  knows_moves: Bool = false,          // false if the record is from before `Album.moved` was kept
}
  // Only `add_file` gives a picture a file.
  claim every method except [add_file, repair] {
    every id, now in @pictures {
      every file in now.files { (old @pictures).get(id) is some(was) and was.files.has(file) }
    }
  }

pub Library is Json {
  is_saved = true
  version = 2
  fn upgrade(take old: LibraryV1) -> Library { from_version_1(old) }
}

pub fn Library.new() -> Library { Library { knows_moves: true } }

// The file that holds the picture's latest version, if that's here.
pub fn Picture.latest_file(self) -> read SavedFile? {
  @files.first_where(file => file.original == @original)
}

pub fn Picture.needs_download(self) -> Bool { not @is_removed and @latest_file() is none }

// Its latest version's file. For a removed picture without that, it's the highest-numbered one.
pub fn Picture.best_file(self) -> SavedFile? {
  if @latest_file() is some(latest) { return latest }
  if @is_removed { @earlier_files().last() } else { none }
}

pub fn Picture.is_damaged(self) -> Bool { @lost.any(lost => @needs_restoring(lost)) }

// Whether it has left the service, and this is a changed file that no other makes up for.
pub fn Picture.needs_restoring(self, lost: LostFile) -> Bool {
  @is_removed and lost.loss is :changed and (lost.file.original == @original or @files.is_empty())
}

// The files of the other versions that are here, oldest first.
pub fn Picture.earlier_files(self) -> List<SavedFile> {
  @files.filter(file => file.original != @original).sorted_by(file => @number_of(file.original))
}

// The files of all the other versions, whether they're here or lost.
pub fn Picture.earlier_versions(self) -> List<SavedFile> {
  (@files + @lost.map(lost => lost.file)).filter(file => file.original != @original)
}

// A version that the service has gone back to is wanted again.
pub fn Picture.is_pruned(self, version: Original) -> Bool {
  version != @original and @pruned.has(version)
}

pub fn Picture.file_name_for(self, version: Original) -> SafeName {
  names.for_picture(@name).with_version(@number_of(version))
}

// Whether it's a download's file that was lost, and is back as it was before it could be pruned.
pub fn Picture.is_restored(self, file: SavedFile) -> Bool {
  not @pruned.has(file.original) and @lost.any(lost => {
    lost.file.original == file.original
      and names.is_alike(lost.file.name, file.name)
      and not lost.file.is_hers
  })
}

// A version keeps its number, and a new one's follows the highest.
fn Picture.number_of(self, version: Original) -> Size {
  @numbers.get(version.sha256) else (@numbers.values().max() else 0) + 1
}

// A file may have been saved under a record that's since been lost, so its name has the last word.
fn Picture.note_number(edit self, file: SavedFile) {
  if @numbers.has(file.original.sha256) { return }
  @numbers[file.original.sha256] = match names.for_picture(@name).version_in(file.name) {
    some(number) => number
    none => @number_of(file.original)
  }
}

// The top level has no id.
pub fn Library.album(self, id: Id?) -> read Album {
  if id is some(known) { @albums[known] } else { @top }
}

// What the album once held, and is known to have left the service, or else isn't known to have.
pub fn Library.former_part(self, album: Album, is_removed: Bool) -> Contents {
  Contents {
    albums: album.former.albums.filter(id => @albums[id].is_removed == is_removed),
    pictures: album.former.pictures.filter(id => @pictures[id].is_removed == is_removed),
  }
}

// The checksums of the versions that are still to be downloaded.
pub fn Library.wanted_checksums(self) -> Set<Text> {
  var wanted = Set<Text>()
  for _, picture in @pictures {
    if picture.needs_download() { wanted.add(picture.original.sha256) }
  }

  wanted
}

// The pictures whose latest or lost versions aren't here, by those versions. Pictures with the same
// bytes are twins, and share an entry.
pub fn Library.sought(self) -> Map<Original, List<Id>> {
  var sought = Map<Original, List<Id>>()
  for id, picture in @pictures {
    if picture.latest_file() is none { sought.get_or_insert(picture.original, []).push(id) }
    for lost in picture.lost {
      version = lost.file.original
      is_wanted = not picture.is_pruned(version) or picture.files.is_empty()
      if version != picture.original and is_wanted { sought.get_or_insert(version, []).push(id) }
    }
  }

  sought
}

// For each version, the pictures that have it as their latest, or have ever had it here.
pub fn Library.owners(self) -> Map<Original, Set<Id>> {
  claim @is_indexed_by(result)

  var owners = Map<Original, Set<Id>>()
  for id, picture in @pictures {
    for version in picture.earlier_versions().map(file => file.original) + picture.pruned {
      owners.get_or_insert(version, Set()).add(id)
    }
  }

  for id, picture in @pictures {
    invariant every done, had in @pictures {
      _rest.has(done) or (owners.get(had.original) is some(ids) and ids.has(done))
    }

    owners.get_or_insert(picture.original, Set()).add(id)
  }

  owners
}

pub spec fn Library.is_indexed_by(self, owners: Map<Original, Set<Id>>) -> Bool {
  every id, picture in @pictures { owners.get(picture.original) is some(ids) and ids.has(id) }
}

// The names of the files that are as they were saved.
pub fn Library.file_names(self) -> Set<Text> {
  var file_names = Set<Text>()
  for _, picture in @pictures {
    for file in picture.files { file_names.add(file.name) }
  }

  file_names
}

// The names of the lost files that won't be downloaded again.
pub fn Library.names_to_restore(self) -> List<Text> {
  var to_restore = List<Text>()
  for _, picture in @pictures {
    for lost in picture.lost {
      if picture.is_removed or lost.file.original != picture.original {
        to_restore.push(lost.file.name)
      }
    }
  }

  to_restore
}

// It has every picture that `earlier` had, with the same caption and all the same files.
pub spec fn Library.builds_on(self, earlier: Library) -> Bool {
  @remembers_all_in(earlier) and every id, was in earlier.pictures {
    @pictures.get(id) is some(now)
      and now.caption == was.caption
      and every file in was.files { now.files.has(file) }
  }
}

// No version that has ever been here is forgotten.
pub spec fn Library.remembers_all_in(self, earlier: Library) -> Bool {
  every id, was in earlier.pictures {
    @pictures.get(id) is some(now) and every version: Original {
      if was.remembers(version) { now.remembers(version) }
    }
  }
}

// It has a file for this version, or knows that it has lost one.
pub spec fn Picture.remembers(self, version: Original) -> Bool {
  @files.any(file => file.original == version) or @lost.any(lost => lost.file.original == version)
}

// Whatever is listed is wanted, in the version that's listed.
pub spec fn Library.wants_all_in(self, listing: Listing) -> Bool {
  every id, entry in listing.pictures {
    if entry is some(listed) {
      @pictures.get(id) is some(now) and not now.is_removed and now.original == listed.original
    }
  }
}

// It knows of just the albums that this listing couldn't list, and the entries it couldn't read.
pub spec fn Library.has_gaps_of(self, listing: Listing) -> Bool {
  identical(@gaps.unlisted, listing.gaps.unlisted)
    and identical(@gaps.garbled, listing.gaps.garbled)
}

// Whether all that the albums name is in the record, as it is unless the saved file was damaged.
pub fn Library.is_consistent(self) -> Bool {
  @knows_all_in(@top) and @albums.all((_, album) => @knows_all_in(album))
}

fn Library.knows_all_in(self, album: Album) -> Bool {
  (album.contents.albums + album.former.albums).all(id => @albums.has(id))
    and (album.contents.pictures + album.former.pictures).all(id => @pictures.has(id))
}

// Takes in what the catalog lists today.
pub fn Library.merge(edit self, listing: Listing) {
  // No picture or file is forgotten, and a picture that isn't listed keeps its caption.
  claim every id, was in old @pictures {
    @pictures.get(id) is some(now)
      and now.files == was.files
      and now.lost == was.lost
      and (listing.describes(id) or now.caption == was.caption)
  }

  claim @wants_all_in(listing)
  claim @has_gaps_of(listing)

  // Nothing is newly called removed if it could be in an album or an entry that wasn't read.
  claim if not listing.gaps.unlisted.is_empty() or not listing.gaps.garbled.is_empty() {
    every id, now in @pictures {
      if now.is_removed { (old @pictures).get(id) is some(was) and was.is_removed }
    }
  }

  arrivals = @arrivals_in(listing)
  @merge_pictures(listing)
  @top.relist(known_part(listing.top, @pictures), listing)
  for id, title in listing.titles {
    edit album = @albums.get_or_insert(id, Album { title: "Untitled" })
    if title is some(readable) { album.title = readable }
    album.is_removed = false
    if listing.contents.get(id) is some(contents) {
      album.relist(known_part(contents, @pictures), listing)
    }
  }

  // An album that was removed, or couldn't be listed, may also have lost something that's now back.
  for id in @albums.keys() { @albums[id].unmark_listed(listing) }

  // What wasn't seen may be in an album that couldn't be listed, or an entry that can't be read.
  if listing.gaps.is_empty() {
    for id in @albums.keys() { @albums[id].is_removed = not listing.titles.has(id) }
    for id in @pictures.keys() { @pictures[id].is_removed = not listing.pictures.has(id) }
  }

  @note_moves(listing, arrivals)
  @note_gaps(listing)
}

// What's listed in an album, or at the top level, that didn't have it last time.
fn Library.arrivals_in(self, listing: Listing) -> Ids {
  var arrivals = Ids.of(listing.top.without(Ids.of(@top.contents)))
  for id, contents in listing.contents {
    arrivals.add_all(contents.without(Ids.of(@albums.get(id)?.contents else Contents {})))
  }

  arrivals
}

// An album that wasn't read keeps its last listing, though some of that is now elsewhere. If it
// only couldn't be listed, it may well still share what was elsewhere all along.
fn Library.note_moves(edit self, listing: Listing, arrivals: Ids) {
  found = Ids { albums: Set.of(listing.titles.keys()), pictures: Set.of(listing.pictures.keys()) }
  in_place = @albums_in_place()
  for id in @albums.keys() {
    if listing.contents.has(id) { continue }
    if in_place.has(id) { @albums[id].note_moved(arrivals) } else { @albums[id].note_moved(found) }
  }
}

fn Album.note_moved(edit self, elsewhere: Ids) { @moved.add_all(@contents.among(elsewhere)) }

// Those that the last listings lead to from the top level. The rest are removed, or went missing.
fn Library.albums_in_place(self) -> Set<Id> {
  var reached = Set<Id>(), waiting = copy @top.contents.albums
  while waiting.pop() is some(id) {
    if reached.has(id) or @albums[id].is_removed { continue }
    reached.add(id)
    waiting += @albums[id].contents.albums
  }

  reached
}

fn Library.note_gaps(edit self, listing: Listing) {
  unreached = @albums.keys().filter(id => not @albums[id].is_removed and not listing.titles.has(id))
  @gaps = Gaps { ..listing.gaps, unreached: Set.of(unreached) }
}

fn Library.merge_pictures(edit self, listing: Listing) {
  claim every id, was in old @pictures {
    @pictures.get(id) is some(now)
      and now.files == was.files
      and now.lost == was.lost
      and (listing.describes(id) or now.caption == was.caption)
  }

  claim @wants_all_in(listing)

  for id, entry in listing.pictures {
    if entry is some(listed) {
      caption = listed.caption else ""
      fresh = Picture { name: listed.name, caption, original: listed.original }
      edit picture = @pictures.get_or_insert(id, fresh)
      picture.name = listed.name
      picture.caption = caption
      picture.original = listed.original
    }

    if edit @pictures.get(id) is some(named) { named.is_removed = false }
  }
}

// There's nothing to show for a picture whose entry has never been read.
fn known_part(contents: Contents, pictures: Map<Id, Picture>) -> Contents {
  Contents { ..contents, pictures: contents.pictures.filter(id => pictures.has(id)) }
}

// What has moved to another album is only shown there. What has left the service stays here.
fn Album.relist(edit self, contents: Contents, listing: Listing) {
  @former.albums += @contents.albums
  @former.pictures += @contents.pictures
  @contents = contents
  for id in contents.albums { _ = @moved.albums.swap_remove(id) }
  for id in contents.pictures { _ = @moved.pictures.swap_remove(id) }
  @unmark_listed(listing)
}

fn Album.unmark_listed(edit self, listing: Listing) {
  @former.albums.retain(id => not listing.titles.has(id))
  @former.pictures.retain(id => not listing.pictures.has(id))
}

// Records that a file has been found to hold this version of the picture.
pub fn Library.add_file(edit self, id: Id, file: SavedFile) {
  edit picture = @pictures[id]
  picture.files.push(file)
  picture.note_number(file)
  picture.lost.retain(lost => lost.file.original != file.original)
  picture.pruned.retain(version => version != file.original)
}

// Records that an earlier version is no longer wanted, though its file may still be here.
pub fn Library.mark_pruned(edit self, id: Id, version: Original) {
  claim every each_id, was in old @pictures {
    @pictures.get(each_id) is some(now) and identical(now, Picture { ..was, pruned: now.pruned })
  }

  @pictures[id].pruned.push_unique(version)
}

// Records that an earlier version's file is gone for good. The version keeps its number.
pub fn Library.prune(edit self, id: Id, file: SavedFile) {
  edit picture = @pictures[id]
  picture.files.retain(other => other != file)
  picture.lost.retain(lost => lost.file != file)
  @mark_pruned(id, file.original)
}

// Records that a file is no longer on the disk as it was saved. `classify_losses` says how.
pub fn Library.lose_file(edit self, id: Id, file: SavedFile) {
  edit picture = @pictures[id]
  picture.files.retain(other => other != file)
  picture.lost.push(LostFile { file, loss: :changed })
}

// A lost file is absent if its name isn't among `sizes`, and stays so if another original takes it.
pub fn Library.classify_losses(edit self, sizes: Map<Text, Int?>) {
  claim @builds_on(old self)

  in_use = @file_names()
  for id in @pictures.keys() {
    invariant @builds_on(old self)

    edit picture = @pictures[id]
    picture.lost = picture.lost.map(lost => {
      name = lost.file.name
      loss: Loss = if not sizes.has(name) {
        :absent
      } else if in_use.has(name) {
        lost.loss
      } else {
        :changed
      }

      LostFile { file: lost.file, loss }
    })
  }
}

pub fn Library.count_outage(edit self, id: Id) {
  claim every each_id, was in old @pictures {
    @pictures.get(each_id) is some(now) and now == Picture { ..was, outages: now.outages }
  }

  @pictures[id].outages += 1
}

// Records that a link named a newer version than the listing did.
pub fn Library.replace_original(edit self, id: Id, original: Original) {
  @pictures[id].original = original
}
