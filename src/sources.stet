// Finds the file in pictures/ that really holds a version of a picture, and notes any damage.
import io
import ./catalog { Id }
import ./home { Home }
import ./library { Library, Loss, Picture, SavedFile }
import ./original { Original }

pub type Source = intact(name: Text) | lost(why: Text)

// What has become of an earlier version's file.
pub type Fate = intact(has_copy: Bool) | gone | stays(why: Text)

// It remembers its answers, so that a picture in several albums is only checked once.
pub type Sources {
  folder: read Home,
  pub readonly library: read Library,
  sizes: Map<Text, Int?>,
  recorded: Set<Text>,
  owners: Map<Original, Set<Id>>,
  // the files that aren't in the record and haven't been read, by size
  strays: Map<Int, List<Text>>,
  recognized: Map<Original, Text> = Map(),  // those that have been read
  answers: Map<(Id, Original), Source> = Map(),
}
  claim @library.is_indexed_by(@owners)

pub fn Sources.new(folder: Home, library: Library) -> Sources {
  claim if succeeds { identical(result.library, library) }
  claim if succeeds {
    every version: Original { not result.trusts(version) }
  }

  sizes = folder.picture_sizes() catch io.Error { reason: :missing, .. } { Map() }
  recorded = library.file_names()
  var strays = Map<Int, List<Text>>()
  for name, size in sizes {
    if not recorded.has(name) { strays.get_or_insert(size else continue, []).push(name) }
  }

  Sources { folder, library, sizes, recorded, owners: library.owners(), strays }
}

pub fn Sources.find(edit self, id: Id, version: Original) -> Source {
  claim @trusts_only_found(old self)
  claim if succeeds and result is :intact(_) { (old self).trusts(version) or was_found(version) }

  if @answers.get((id, version)) is some(known) { return known }
  var source = @check_recorded(id, version)
  if source is :lost(_) and @recognize(version) is some(name) { source = :intact(name) }
  @answers[(id, version)] = source
  source
}

// The pictures that have had these bytes, or that the service says have them now.
pub fn Sources.owners_of(self, version: Original) -> List<Id> {
  claim every id, picture in @library.pictures {
    if picture.original == version { result.has(id) }
  }

  @owners.get(version)?.keys() else []
}

// For a file that was found intact, but whose copy wasn't. Returns the reason to give.
pub fn Sources.give_up_on(edit self, id: Id, version: Original, name: Str) -> Text {
  why = @note(name, "changed, or couldn't be read, as it was copied")
  @answers[(id, version)] = :lost(why)
  why
}

// Whether the file is lost, and another of the record's is here under its name.
pub fn Sources.is_name_reused(self, picture: Picture, file: SavedFile) -> Bool {
  not picture.files.has(file) and @recorded.has(file.name) and @sizes.has(file.name)
}

// What's on the disk for one of the picture's earlier versions.
pub fn Sources.check_earlier(edit self, picture: Picture, file: SavedFile) -> Fate {
  claim @trusts_only_found(old self)
  claim if succeeds and result is :intact(_) { not file.is_hers }

  if @sizes.has(file.name) and not @is_name_reused(picture, file) {
    found = @folder.examine_picture(file.name) else return :stays(@note(file.name, "can't be read"))
    if found == file.original {
      if file.is_hers { return hers(file.name) }
      return :intact(@recognize(found) is not none)
    }

    if found != picture.original { return :stays(@note(file.name, "is changed")) }
    @recognized[found] = file.name  // She has moved the latest over it.
  }

  if picture.is_pruned(file.original) { return :gone }
  if @recognize(file.original) is some(name) { hers(name) } else { :gone }
}

// There's no telling a renamed file from a copy that she has made to keep.
fn hers(name: Str) -> Fate {
  :stays("pictures/{name} is a file that you edited, renamed or added")
}

fn Sources.check_recorded(self, id: Id, version: Original) -> Source {
  picture = @library.pictures.get(id) else return :lost("the record no longer has it")
  file = picture.files.first_where(file => file.original == version) else {
    lost = picture.lost.first_where(lost => lost.file.original == version)
      else return :lost("it hasn't been downloaded")
    loss: Loss = if @sizes.has(lost.file.name) { :changed } else { :absent }
    return :lost("pictures/{lost.file.name} is {loss}")
  }

  if not @sizes.has(file.name) { return :lost(@note(file.name, "is absent")) }
  match @folder.examine_picture(file.name) {
    some(found) if found == version => :intact(file.name)
    some(_) => :lost(@note(file.name, "is changed"))
    none => :lost(@note(file.name, "can't be read"))
  }
}

// Notes the damage for the next download, and returns the reason to give. The local copy may be on
// a disk that's read-only or failing, and its other pictures are still wanted.
fn Sources.note(self, name: Str, state: Str) -> Text {
  why = "pictures/{name} {state}"
  @folder.note_damage(name) catch io.Error(e) {
    if e.reason is :full { fail e }
    return "{why}, and that can't be noted: {e.unquoted()}"
  }

  why
}

// A file may have been renamed or restored, or saved by a download that was then stopped.
fn Sources.recognize(edit self, version: Original) -> Text? {
  claim every found, _ in @recognized { (old @recognized).has(found) or was_found(found) }
  claim result is none or @recognized.has(version)

  for name in @strays.swap_remove(version.size) else [] {
    @recognized[@folder.examine_picture(name) else continue] = name
  }

  @recognized.get(version)
}

// A file in pictures/ was read, and found to be that version.
pub spec fn was_found(version: Original) -> Bool {
  any Home.examine_picture(_, _) returned found { found == version }
}

// It may call that version intact without reading it again.
pub spec fn Sources.trusts(self, version: Original) -> Bool {
  @recognized.has(version)
    or any key, source in @answers { key.1 == version and source is :intact(_) }
}

pub spec fn Sources.trusts_only_found(self, earlier: Sources) -> Bool {
  every version: Original {
    if @trusts(version) { earlier.trusts(version) or was_found(version) }
  }
}
