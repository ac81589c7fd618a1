// How pruning deletes a file from pictures/.
part of home

const aside_prefix = ".portfolio/pruning "  // and then the name that the file had in pictures/

pub type Deletion = deleted | absent | changed

// She may edit the file at any moment, so it's moved out of her way and then checked again.
pub fn Home.delete_picture(edit self, file: SavedFile) -> Deletion {
  // What's deleted was just read, and found to be the version that the file was saved as.
  claim before io.Folder.remove(_, removed, _) {
    last hashing.examine(_, removed) returned found and found == file.original
  }

  claim before io.Folder.rename_new(_, from, _, _, _) {
    from == "pictures/{file.name}" or from == ".portfolio/pruning {file.name}"
  }

  aside = "{aside_prefix}{file.name}"
  @folder.rename_new("pictures/{file.name}", aside, durable: false) catch io.Error(e) {
    if e.reason is :missing { return :absent }
    fail e
  }

  {
    if hashing.examine(@folder, aside) == file.original {
      @folder.remove(aside, durable: false)
      return :deleted
    }
  } catch e {
    @move_back(file.name)
    fail e
  }

  @move_back(file.name)
  :changed
}

// Undoes the move of a run that was stopped in `delete_picture`.
pub fn Home.put_back(edit self) {
  for name in @folder.list_names(".portfolio") {
    path = ".portfolio/{name}"
    @move_back(path.strip_prefix(aside_prefix) else continue)
  }
}

// The file gets a number if its name has been taken in the meantime.
fn Home.move_back(edit self, had: Str) {
  var name = copy had
  loop {
    @folder.rename_new(
      "{aside_prefix}{had}",
      "pictures/{name}",
    ) catch io.Error { reason: :exists, .. } {
      name = @picture_names.reserve(names.for_picture(had))
      continue
    }

    return
  }
}

// A file that came back after a power cut would count as hers, once the record had let it go.
pub fn Home.sync_deletions(self) { @folder.sync_all(["pictures", ".portfolio"]) }
