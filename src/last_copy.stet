// Is this file a picture's last good copy? An export asks before it removes a file from DEST, and
// pruning before it deletes an earlier version from pictures/.
//
// A file is a copy of every picture that has had its bytes. It can only go if each of those has a
// substitute for it, which is a file in pictures/ that has been read and found intact. The two jobs
// differ in what will do as one:
//
//                        An export                         Pruning
//   The file's picture   the same bytes, or any version    its latest version
//                        if this one was pruned
//   Another picture      the same, but once the bytes      its latest version, or else
//                        are found, no other is asked      what would do for an export
//
// That's because an export should leave the local copy with every version that she still wants,
// while pruning is how she says that she only wants the latest. And since pruning's file is in
// pictures/ itself, it has to see that it doesn't take the file for its own substitute.
import ./catalog { Id }
import ./library { Library, LostFile, Picture, SavedFile }
import ./original { Original }
import ./sources { Source, Sources, was_found }

// The substitutes are names in pictures/. Sync them before the file goes, since she may only just
// have restored one.
pub type Verdict = can_go(substitutes: List<Text>) | last_copy(why: Text)

// ## An export's rule

// Judges a file in DEST that was exported as that version of the picture.
pub fn judge_exported(edit sources: Sources, id: Id, version: Original) -> Verdict {
  claim sources.trusts_only_found(old sources)
  claim identical(sources.library, (old sources).library)
  claim if succeeds and result is :can_go(_) { export_may_remove(old sources, id, version) }

  own = match find_substitute(edit sources, id, version) {
    :intact(name) => name
    :lost(why) => return :last_copy(why)
  }

  // Unless the version was pruned, that file has the same bytes, and so will do for every picture.
  if sources.library.pictures.get(id)?.is_pruned(version) != true { return :can_go([own]) }

  var substitutes: List<Text> = [own], need: Text? = none
  owners = sources.owners_of(version)
  for at, other in owners {
    invariant sources.trusts_only_found(old sources)
    invariant identical(sources.library, (old sources).library)
    invariant need is not none
      or every done in owners[..at] { sources.library.pictures.get(done)?.original != version }

    picture = sources.library.pictures[other]
    match find_substitute(edit sources, other, version) {
      :intact(name) if picture.is_pruned(version) => substitutes.push(name)
      :intact(name) => return :can_go([name])
      :lost(why) => need = "it's also {picture.name} (id {other}), and {why}"
    }
  }

  if need is some(why) { :last_copy(why) } else { :can_go(substitutes) }
}

// The picture's file of that version. She no longer wants a pruned one, so then any other will do.
fn find_substitute(edit sources: Sources, id: Id, version: Original) -> Source {
  claim sources.trusts_only_found(old sources)
  claim identical(sources.library, (old sources).library)
  claim if succeeds and result is :intact(_) { has_substitute(old sources, id, version) }

  picture = sources.library.pictures.get(id) else return sources.find(id, version)
  if not picture.is_pruned(version) { return sources.find(id, version) }

  latest = sources.find(id, picture.original)
  :lost(why) = latest else return latest
  for file in picture.earlier_files() {
    if sources.find(id, file.original) is :intact(name) { return :intact(name) }
  }

  :lost("it was pruned, and the latest version is missing: {why}")
}

// ## Pruning's rule

// Judges the intact file of one of the picture's earlier versions.
pub fn judge_earlier(edit sources: Sources, id: Id, file: SavedFile) -> Verdict {
  claim sources.trusts_only_found(old sources)
  claim identical(sources.library, (old sources).library)
  claim if succeeds and result is :can_go(_) { has_latest(old sources, id) }
  claim if succeeds and result is :can_go(_) {
    every owner in (old sources).owners_of(file.original) {
      sources.library.pictures.get(owner)?.original != file.original
        or has_latest(old sources, owner)
    }
  }

  own = match find_latest_besides(edit sources, id, file) {
    :intact(name) => name
    :lost(why) => return :last_copy(why)
  }

  var substitutes: List<Text> = [own]
  owners = sources.owners_of(file.original)
  for at, other in owners {
    invariant sources.trusts_only_found(old sources)
    invariant identical(sources.library, (old sources).library)
    invariant every done in owners[..at] {
      sources.library.pictures.get(done)?.original != file.original or has_latest(old sources, done)
    }

    if other == id { continue }
    match find_substitute_besides(edit sources, other, file) {
      :intact(name) => substitutes.push(name)
      :lost(why) => return :last_copy(why)
    }
  }

  :can_go(substitutes)
}

// The picture's latest version, in any file but this one.
fn find_latest_besides(edit sources: Sources, id: Id, file: SavedFile) -> Source {
  claim sources.trusts_only_found(old sources)
  claim identical(sources.library, (old sources).library)
  claim if succeeds and result is :intact(_) { has_latest(old sources, id) }

  picture = sources.library.pictures[id]
  latest = "the latest version of {picture.name} (id {id})"
  match sources.find(id, picture.original) {
    :intact(name) if name == file.name => :lost("it's also {latest}")
    :intact(name) => :intact(name)
    :lost(why) => :lost("{latest} isn't here intact: {why}")
  }
}

// For another picture that has had the file's bytes. Its latest version comes first, and if that's
// lost, it may have a substitute of its own for an earlier one.
fn find_substitute_besides(edit sources: Sources, other: Id, file: SavedFile) -> Source {
  claim sources.trusts_only_found(old sources)
  claim identical(sources.library, (old sources).library)
  claim if succeeds and result is :intact(_) {
    sources.library.pictures.get(other)?.original != file.original or has_latest(old sources, other)
  }

  latest = sources.library.pictures[other].original
  if latest != file.original
      and sources.find(other, latest) is :lost(_)
      and find_substitute(edit sources, other, file.original) is :intact(name)
      and name != file.name {
    return :intact(name)
  }

  find_latest_besides(edit sources, other, file)
}

// Whether the picture has no good copy left, and this file of it is known to be changed. If pruning
// took that out of the record, she'd no longer be told of the damage.
pub fn is_damaged_last_copy(picture: Picture, file: SavedFile) -> Bool {
  picture.files.is_empty() and picture.lost.has(LostFile { file, loss: :changed })
}

// ## Terms for the claims
// `known` is what had been read before the call, which may be trusted without reading it again.

// `other` is that version, or else that one is pruned and it's one of the same picture's others.
pub spec fn is_substitute(library: Library, id: Id, version: Original, other: Original) -> Bool {
  other == version
    or (library.pictures.get(id) is some(picture)
      and version != picture.original
      and picture.pruned.has(version)
      and (other == picture.original or picture.files.any(file => file.original == other)))
}

spec fn has_substitute(known: Sources, id: Id, version: Original) -> Bool {
  any other: Original {
    is_substitute(known.library, id, version, other) and (known.trusts(other) or was_found(other))
  }
}

// The picture has a substitute, which is the version itself if that's any picture's latest.
pub spec fn export_may_remove(known: Sources, id: Id, version: Original) -> Bool {
  has_substitute(known, id, version) and every _, picture in known.library.pictures {
    if picture.original == version { known.trusts(version) or was_found(version) }
  }
}

pub spec fn has_latest(known: Sources, id: Id) -> Bool {
  known.library.pictures.get(id) is some(picture)
    and (known.trusts(picture.original) or was_found(picture.original))
}
