// Finds the file in pictures/ that really holds a version of a picture, and notes any damage.
import io
import ./catalog { Id }
import ./home { Home }
import ./library { Library, Loss, LostFile, Picture, SavedFile }
import ./original { Original }

pub type Source = intact(name: Text) | lost(why: Text)

// Whether an exported picture can go, and which files in pictures/ that relies on.
pub type Cover = spare(names: List<Text>) | last_copy(why: Text)

// What has become of an earlier version's file.
pub type Fate = intact(has_copy: Bool) | gone | stays(why: Text)

// It remembers its answers, so that a picture in several albums is only checked once.
pub type Sources {
  folder: read Home,
  pub readonly library: read Library,
  sizes: Map<Text, Int?>,
  recorded: Set<Text>,
  owners: Map<Original, Set<Id>>,
  // the files that aren't in the record and haven't been read, by size
  strays: Map<Int, List<Text>>,
  recognized: Map<Original, Text> = Map(),  // those that have been read
  answers: Map<(Id, Original), Source> = Map(),
}
  claim @library.is_indexed_by(@owners)

pub fn Sources.new(folder: Home, library: Library) -> Sources {
  claim if succeeds { identical(result.library, library) }
  claim if succeeds {
    every version: Original { not result.trusts(version) }
  }

  sizes = folder.picture_sizes() catch io.Error { reason: :missing, .. } { Map() }
  recorded = library.file_names()
  var strays = Map<Int, List<Text>>()
  for name, size in sizes {
    if not recorded.has(name) { strays.get_or_insert(size else continue, []).push(name) }
  }

  Sources { folder, library, sizes, recorded, owners: library.owners(), strays }
}

pub fn Sources.find(edit self, id: Id, version: Original) -> Source {
  claim @trusts_only_found(old self)
  claim if succeeds and result is :intact(_) { (old self).trusts(version) or was_found(version) }

  if @answers.get((id, version)) is some(known) { return known }
  var source = @check_recorded(id, version)
  if source is :lost(_) and @recognize(version) is some(name) { source = :intact(name) }
  @answers[(id, version)] = source
  source
}

// The pictures that have had these bytes, or that the service says have them now.
pub fn Sources.owners_of(self, version: Original) -> List<Id> {
  claim every id, picture in @library.pictures {
    if picture.original == version { result.has(id) }
  }

  @owners.get(version)?.keys() else []
}

// A file is a copy of every picture that has had its bytes, whichever it was exported for. So it's
// only spare if those bytes are here, or if none of those pictures needs them.
pub fn Sources.judge_export(edit self, id: Id, version: Original) -> Cover {
  claim @trusts_only_found(old self)
  claim identical(@library, old @library)
  claim if succeeds and result is :spare(_) { (old self).has_covered(id, version) }

  own = match @find_cover(id, version) {
    :intact(name) => name
    :lost(why) => return :last_copy(why)
  }

  if @library.pictures.get(id)?.is_pruned(version) != true { return :spare([own]) }

  var names: List<Text> = [own], need: Text? = none
  owners = @owners_of(version)
  for at, other in owners {
    invariant @trusts_only_found(old self) and identical(@library, old @library)
    invariant need is not none
      or every done in owners[..at] { @library.pictures.get(done)?.original != version }

    picture = @library.pictures[other]
    match @find_cover(other, version) {
      :intact(name) if picture.is_pruned(version) => names.push(name)
      :intact(name) => return :spare([name])
      :lost(why) => need = "it's also {picture.name} (id {other}), and {why}"
    }
  }

  if need is some(why) { :last_copy(why) } else { :spare(names) }
}

// The file that lets this picture do without another copy of that version. She no longer wants a
// pruned version, so any other of the picture will do.
pub fn Sources.find_cover(edit self, id: Id, version: Original) -> Source {
  claim @trusts_only_found(old self)
  claim identical(@library, old @library)
  claim if succeeds and result is :intact(_) {
    any cover: Original {
      covers(@library, id, version, cover) and ((old self).trusts(cover) or was_found(cover))
    }
  }

  picture = @library.pictures.get(id) else return @find(id, version)
  if not picture.is_pruned(version) { return @find(id, version) }

  latest = @find(id, picture.original)
  :lost(why) = latest else return latest
  for file in picture.earlier_files() {
    if @find(id, file.original) is :intact(name) { return :intact(name) }
  }

  :lost("it was pruned, and the latest version is missing: {why}")
}

// For a file that was found intact, but whose copy wasn't. Returns the reason to give.
pub fn Sources.give_up_on(edit self, id: Id, version: Original, name: Str) -> Text {
  why = @note(name, "changed, or couldn't be read, as it was copied")
  @answers[(id, version)] = :lost(why)
  why
}

pub fn Sources.check_earlier(edit self, picture: Picture, file: SavedFile) -> Fate {
  claim @trusts_only_found(old self)
  claim if succeeds and result is :intact(_) { not file.is_hers }

  is_reused = not picture.files.has(file) and @recorded.has(file.name)

  // If the record let go of a picture's only copy, she'd no longer be told that it's damaged.
  is_only_copy = picture.files.is_empty() and picture.lost.has(LostFile { file, loss: :changed })
  if @sizes.has(file.name) and is_reused and is_only_copy {
    return :stays("pictures/{file.name} is changed")
  }

  if @sizes.has(file.name) and not is_reused {
    found = @folder.examine_picture(file.name) else return :stays(@note(file.name, "can't be read"))
    if found == file.original {
      if file.is_hers { return hers(file.name) }
      return :intact(@recognize(found) is not none)
    }

    if found != picture.original { return :stays(@note(file.name, "is changed")) }
    @recognized[found] = file.name  // She has moved the latest over it.
  }

  if picture.is_pruned(file.original) { return :gone }
  if @recognize(file.original) is some(name) { hers(name) } else { :gone }
}

// There's no telling a renamed file from a copy that she has made to keep.
fn hers(name: Str) -> Fate {
  :stays("pictures/{name} is a file that you edited, renamed or added")
}

fn Sources.check_recorded(self, id: Id, version: Original) -> Source {
  picture = @library.pictures.get(id) else return :lost("the record no longer has it")
  file = picture.files.first_where(file => file.original == version) else {
    lost = picture.lost.first_where(lost => lost.file.original == version)
      else return :lost("it hasn't been downloaded")
    loss: Loss = if @sizes.has(lost.file.name) { :changed } else { :absent }
    return :lost("pictures/{lost.file.name} is {loss}")
  }

  if not @sizes.has(file.name) { return :lost(@note(file.name, "is absent")) }
  match @folder.examine_picture(file.name) {
    some(found) if found == version => :intact(file.name)
    some(_) => :lost(@note(file.name, "is changed"))
    none => :lost(@note(file.name, "can't be read"))
  }
}

// Notes the damage for the next download, and returns the reason to give. The local copy may be on
// a disk that's read-only or failing, and its other pictures are still wanted.
fn Sources.note(self, name: Str, state: Str) -> Text {
  why = "pictures/{name} {state}"
  @folder.note_damage(name) catch io.Error(e) {
    if e.reason is :full { fail e }
    return "{why}, and that can't be noted: {e.unquoted()}"
  }

  why
}

// A file may have been renamed or restored, or saved by a download that was then stopped.
fn Sources.recognize(edit self, version: Original) -> Text? {
  claim every found, _ in @recognized { (old @recognized).has(found) or was_found(found) }
  claim result is none or @recognized.has(version)

  for name in @strays.swap_remove(version.size) else [] {
    @recognized[@folder.examine_picture(name) else continue] = name
  }

  @recognized.get(version)
}

// A file in pictures/ was read, and found to be that version.
pub spec fn was_found(version: Original) -> Bool {
  any Home.examine_picture(_, _) returned found { found == version }
}

// It's that version, or else that one is pruned and it's one of the same picture's others.
pub spec fn covers(library: Library, id: Id, version: Original, cover: Original) -> Bool {
  cover == version
    or (library.pictures.get(id) is some(picture)
      and version != picture.original
      and picture.pruned.has(version)
      and (cover == picture.original or picture.files.any(file => file.original == cover)))
}

// The picture has a cover for that version, which is the version itself if that's any picture's
// latest.
pub spec fn Sources.has_covered(self, id: Id, version: Original) -> Bool {
  (any cover: Original {
    covers(@library, id, version, cover) and (@trusts(cover) or was_found(cover))
  })
    and every _, picture in @library.pictures {
      if picture.original == version { @trusts(version) or was_found(version) }
    }
}

// It may call that version intact without reading it again.
pub spec fn Sources.trusts(self, version: Original) -> Bool {
  @recognized.has(version)
    or any key, source in @answers { key.1 == version and source is :intact(_) }
}

pub spec fn Sources.trusts_only_found(self, earlier: Sources) -> Bool {
  every version: Original {
    if @trusts(version) { earlier.trusts(version) or was_found(version) }
  }
}
