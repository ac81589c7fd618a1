// Reading and syncing the files in pictures/.
part of home

// The size of each file in pictures/, by name. It's none for one that can't even be looked up.
pub fn Home.picture_sizes(self) -> Map<Text, Int?> {
  var sizes = Map<Text, Int?>()
  for name in @folder.list_names("pictures") {
    found = @folder.stat("pictures/{name}") catch _ {
      sizes[name] = none
      continue
    }

    if found is some(stat) and stat.kind is :file { sizes[name] = stat.size }
  }

  sizes
}

// No download is given one of these names, so that she can put their files back.
pub fn Home.hold_picture_names(edit self, held: [Text]) { @picture_names.hold(held) }

pub fn Home.sync_picture_names(self) { @folder.sync("pictures") }

pub fn Home.sync_pictures(self, files: [Text]) {
  if files.is_empty() { return }
  @folder.sync_all(files.map(name => "pictures/{name}") + ["pictures"])
}

// The result is none if the file can't be read.
pub fn Home.examine_picture(self, name: Str) -> Original? {
  hashing.examine(@folder, "pictures/{name}") catch _ { none }
}

// Passes on as much of the file as can be read, so the caller has to check what it got.
pub fn Home.read_picture(self, name: Str, add: fn([u8]) fails io.Error) {
  file = @folder.open("pictures/{name}") catch _ { return }
  var at: Size = 0
  while (file.next_at(edit at) catch _ { none }) is some(bytes) { add(bytes) }
}
