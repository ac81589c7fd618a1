// Unfinished downloads, and how a finished one gets into pictures/.
part of home

const parts_folder = ".portfolio/parts"

// The first `size` bytes of one original. Its file is named for that original's checksum, so each
// version of a picture has a part of its own.
pub type Part { file: io.File, pub readonly original: Original, pub readonly size: Size }

fn part_path(original: Original) -> Text { "{parts_folder}/{original.sha256}" }

pub fn Home.has_whole_part(self, original: Original) -> Bool {
  @folder.stat(part_path(original))?.size == original.size
}

// Carries on from whatever an earlier run left.
pub fn Home.open_part(self, original: Original) -> Part {
  path = part_path(original)

  // A whole part may be from a run whose sync failed, and that was stopped before it could remove
  // it. Its bytes then read back well, but only a new copy of them is sure to reach the disk. If
  // there's no room for one, the download starts again, as it does if a part may not be opened.
  if @has_whole_part(original) {
    @folder.save_with(path, add => @folder.open(path).read_with(add)) catch io.Error(e) {
      if e.reason is not :full | :denied { fail e }
      @folder.remove(path)
    }
  }

  file = @folder.open_to_write(path, durable: false) catch io.Error { reason: :denied, .. } {
    @folder.remove(path)
    @folder.open_to_write(path, durable: false)
  }

  size = file.size()
  Part { file, original, size }
}

pub fn Part.is_full(self) -> Bool { @size >= @original.size }

pub fn Part.add(edit self, bytes: [u8]) {
  @file.write_at(@size, bytes)
  @size += bytes.size
}

// Moves a part into pictures/, under a name that's free. If its bytes aren't the original's, it's
// thrown away, and the result is none. `twin` is the picture's id, if another may share its bytes.
pub fn Home.keep(edit self, take part: Part, wanted: SafeName, twin: Id?) -> SavedFile? {
  // What's moved is the file that was just read, and found to have the original's size and
  // checksum.
  claim before io.Folder.rename_new(_, from, _, _, _) {
    last hashing.examine(_, from) returned found and found == (old part).original
  }

  claim if succeeds and result is some(saved) { saved.original == (old part).original }
  claim if succeeds and result is some(saved) {
    last io.Folder.rename_new(_, _, to, _, _) returned _ and to == "pictures/{saved.name}"
  }

  Part { file, original, .. } = take part
  path = part_path(original)
  found = hashing.examine(@folder, path)
  if found != original {
    @folder.remove(path)
    return none
  }

  // After a failed sync, the bytes would read back well next time without being on the disk.
  file.sync() catch e {
    @folder.remove(path)
    fail e
  }

  file.close()
  @folder.sync(parts_folder)  // If a note outlasted its part, that would seem to have been moved.
  loop {
    // The name may have been taken since the folder was listed.
    saved = SavedFile { name: @picture_names.reserve(wanted), original }
    if twin is some(id) { @note_owner(saved.name, id) }
    @note_saving(saved)
    to = "pictures/{saved.name}"
    @folder.rename_new(path, to, durable: false) catch io.Error { reason: :exists, .. } {
      @folder.remove(saved_note_path(saved))
      continue
    }

    @sync_picture_names()
    return saved
  }
}

// Removes the parts that no run will finish, as their pictures were replaced or removed.
pub fn Home.remove_stale_parts(self, library: Library) {
  wanted = library.wanted_checksums()
  for part in @folder.list(parts_folder) {
    if part.stat.kind is not :file or is_note(part.name) { continue }
    if part.stat.size == 0 or not wanted.has(part.name) {
      @folder.remove("{parts_folder}/{part.name}", durable: false)
    }
  }
}
