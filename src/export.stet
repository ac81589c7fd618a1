// Copies the albums from the local copy into real folders.
import io
import ./captions
import ./catalog { Id }
import ./dest { Dest }
import ./home { Home }
import ./last_copy
import ./layout { Folder, Found, Slot }
import ./library { Library }
import ./manifest { AlbumFolder, Written }
import ./original { Original }
import ./problem { Problem }
import ./report { warn }
import ./selection
import ./sources { Sources, was_found }

// Returns whether the export is complete.
pub fn run(home_path: Path, dest_path: Path, album: Text?, with_removed: Bool) -> Bool {
  // The local copy is only read, but for notes of damage. `Dest` can only reach its own folder.
  claim never uses files except [
    files.read,
    io.Folder.open_to_edit,
    io.Folder.lock,
    io.Folder.sync_all,
    Home.note_damage,
    dest.open,
    Dest.make_folder,
    Dest.put,
    Dest.put_back,
    Dest.remove_file,
    Dest.remove_folder,
    Dest.save,
  ]

  // Outside the two hidden folders, nothing is written to, replaced or deleted. Files only come and
  // go by `rename_new`, which replaces nothing.
  claim never uses files except [
    files.read,
    io.Folder.open_or_create,
    io.Folder.open_to_edit,
    io.Folder.lock,
    io.Folder.make_folders,
    io.Folder.sync_all,
    io.Folder.save,
    io.Folder.create_new,
    io.Folder.rename_new,
    io.Folder.remove,
    io.Folder.remove_folder_if_empty,
    io.File.add,
    io.File.sync,
    io.File.close,
  ]

  claim before io.Folder.save(_, path, _, _, _) {
    path == ".portfolio-export/manifest.json" or path.starts_with(".portfolio/parts/")
  }

  claim before io.Folder.create_new(_, path, _, _, _) { path == ".portfolio-export/draft" }
  claim before io.Folder.remove(_, path, _) { path.starts_with(".portfolio-export/") }

  // What's put in place as a picture is its latest version.
  claim before Dest.put_picture(_, _, written, _, _) {
    last Home.load returned library and is_latest(written, library)
  }

  // An exported picture is only removed once the local copy has been found to have it, or
  // another version of it if that one is pruned.
  claim before Dest.remove_file(out, path) {
    last Home.load returned library and was_substitute_found(library, out, path)
  }

  // If it's any picture's latest version, the local copy has been found to have those very bytes.
  claim before Dest.remove_file(out, path) {
    last Home.load returned library and takes_no_latest(library, out, path)
  }

  claim if succeeds and result { has_delivered_all() }

  dest.check_apart(dest_path, home_path)
  local = home.open_recorded(home_path)
  library = local.load()
  chosen = selection.choose(library, album, with_removed)
  var sources = Sources(local, library)
  var out = dest.open(dest_path, chosen.album)

  spec opened = out
  prove opened.intact.is_empty()
  out.put_back()
  hers = out.survey()
  prove out.holds_only_delivered(opened)
  last_copies = find_last_copies(edit sources, out)
  found = Found { intact: out.intact, albums: out.manifest.albums, staying: hers + last_copies }

  var plan = layout.plan(library, chosen, found)
  prove identical(sources.library, library)
  prove every version: Original {
    if sources.trusts(version) { was_found(version) }
  }

  remove_leftovers(local, edit sources, edit out, plan)
  prove out.holds_only_delivered(opened)
  make_folders(edit out, plan)
  prove out.holds_only_delivered(opened)
  count = copy_pictures(local, edit sources, edit out, edit plan)
  prove out.holds_only_delivered(opened)
  write_captions(library, edit out, plan)
  prove out.holds_only_delivered(opened)
  prove layout.omits_nothing(plan, library, chosen)
  prove every path, written in out.intact { dest.was_delivered(path, written.original) }

  gaps = library.gaps.by_album()
  for folder in plan {
    for gap in gaps.get(folder.album) else [] {
      warn("{name_of(folder, library)} may lack something, since the last download {gap}")
    }
  }

  is_complete = is_whole(plan, gaps, out)
  verdict = if is_complete { "complete" } else { "incomplete" }
  Console.print("Exported {count}. The export is {verdict}.")
  is_complete
}

fn is_whole(plan: [Folder], gaps: Map<Id?, List<Text>>, out: Dest) -> Bool {
  plan.all(folder => {
    not gaps.has(folder.album) and folder.slots.all(slot => out.holds(slot.path, slot.original))
  })
}

// The exported pictures that the local copy no longer has intact.
fn find_last_copies(edit sources: Sources, out: Dest) -> List<Text> {
  claim sources.trusts_only_found(old sources)
  claim identical(sources.library, (old sources).library)

  var last_copies = List<Text>()
  for path, written in out.intact {
    id = written.picture else continue
    if last_copy.judge_exported(edit sources, id, written.original) is :last_copy(why) {
      warn("{path} stays, since the local copy no longer has it intact: {why}")
      last_copies.push(path)
    }
  }

  last_copies
}

// This comes before any copying, so that the names and the room are free.
fn remove_leftovers(local: Home, edit sources: Sources, edit out: Dest, plan: [Folder]) {
  claim before Dest.remove_file(from, path) {
    if from.intact.get(path) is some(written) { may_remove(old sources, written) }
  }

  claim out.holds_only_delivered(old out)

  var needed = Set<Text>()
  for folder in plan {
    needed.add(folder.captions)
    for slot in folder.slots {
      if out.holds(slot.path, slot.original) { needed.add(slot.path) }
    }
  }

  var leftovers = List<Text>(), substitutes = List<Text>()
  for path, written in out.intact {
    invariant sources.trusts_only_found(old sources)
    invariant identical(sources.library, (old sources).library)
    invariant every leftover in leftovers {
      if out.intact.get(leftover) is some(file) { may_remove(old sources, file) }
    }

    if needed.has(path) { continue }
    if written.picture is some(id) {
      :can_go(names) = last_copy.judge_exported(edit sources, id, written.original) else continue
      substitutes += names
    }

    leftovers.push(path)
  }

  local.sync_pictures(substitutes)
  for path in leftovers {
    invariant every kept, written in out.intact { (old out).intact.get(kept) == written }

    out.remove_file(path)
  }

  // In this order, a folder comes after those inside it.
  planned = Set.of(plan.map(folder => folder.path))
  for path in out.manifest.albums.keys().sorted().reversed() {
    if not planned.has(path) { out.remove_folder(path) }
  }
}

// First enters the folders in the manifest, with the pictures that will go in them.
fn make_folders(edit out: Dest, plan: [Folder]) {
  for folder in plan {
    for slot in folder.slots { out.enter_file(slot.path, slot.written()) }
    if folder.album is some(album) and not folder.path.is_empty() {
      out.enter_album(folder.path, AlbumFolder { wanted: folder.wanted, album })
    }
  }

  out.save()
  for folder in plan[1..] { out.make_folder(folder.path) }
}

// Returns how many it put in place. A slot's path changes if she has taken it in the meantime.
fn copy_pictures(local: Home, edit sources: Sources, edit out: Dest, edit plan: [Folder]) -> Int {
  claim out.holds_only_delivered(old out)
  claim plan.size == (old plan).size
    and every at, folder in plan { folder.has_same_pictures((old plan)[at]) }

  var count = 0
  for edit folder in plan {
    for edit slot in folder.slots {
      if out.holds(slot.path, slot.original) { continue }
      slot.path = copy_picture(local, edit sources, edit out, slot) catch Missing(missing) {
        warn("{slot.path} is missing: {missing.why}")
        out.strike_out(slot.path)
        continue
      }

      Console.print("Wrote {slot.path}")
      count += 1
    }
  }

  count
}

data Missing { why: Text }

fn copy_picture(local: Home, edit sources: Sources, edit out: Dest, slot: Slot) -> Text {
  name = match sources.find(slot.picture, slot.original) {
    :intact(name) => name
    :lost(why) => fail Missing { why }
  }

  path = out.put_picture(slot.path, slot.written(), local, name) catch io.Error(e) {
    if e.reason is :too_large { fail Missing { why: Problem.too_large.explanation() } }
    fail e
  }

  path else fail Missing { why: sources.give_up_on(slot.picture, slot.original, name) }
}

// The tables come last, since they say which pictures are missing, and have to be in the manifest
// before they're written.
fn write_captions(library: Library, edit out: Dest, plan: [Folder]) {
  claim out.holds_only_delivered(old out)

  var tables = List<(Text, Written, Text)>()
  for folder in plan {
    text = captions.table_for_export(folder.slots.map(slot => {
      file: Text? = if out.holds(slot.path, slot.original) {
        layout.split(slot.path).1
      } else {
        none
      }

      (library.pictures[slot.picture], file)
    }))

    written = Written {
      wanted: layout.captions_name,
      original: Original.of_text(text),
      picture: none,
    }

    if out.holds(folder.captions, written.original) { continue }
    if out.intact.get(folder.captions)?.picture is none { out.remove_file(folder.captions) }
    out.enter_file(folder.captions, written)
    tables.push((folder.captions, written, text))
  }

  out.save()
  for (path, written, text) in tables { out.put_text(path, written, text) }
  out.sync()
}

fn name_of(folder: Folder, library: Library) -> Text {
  id = folder.album else return "the top level"
  if folder.path.is_empty() { library.albums[id].title } else { folder.path }
}

// ## Terms for the claims

spec fn is_latest(written: Written, library: Library) -> Bool {
  written.picture is some(id) and library.pictures.get(id)?.original == written.original
}

spec fn was_substitute_found(library: Library, out: Dest, path: Str) -> Bool {
  if out.intact.get(path) is some(written) and written.picture is some(id) {
    any other: Original {
      last_copy.is_substitute(library, id, written.original, other) and was_found(other)
    }
  }
}

spec fn takes_no_latest(library: Library, out: Dest, path: Str) -> Bool {
  if out.intact.get(path) is some(written) and written.picture is not none {
    every _, picture in library.pictures {
      if picture.original == written.original { was_found(written.original) }
    }
  }
}

// Both of those, for a step that's given what has been found so far.
spec fn may_remove(known: Sources, written: Written) -> Bool {
  if written.picture is some(id) { last_copy.export_may_remove(known, id, written.original) }
}

// The plan left out no album or picture, and the last download saw all that's in its albums. Each
// of its pictures was found in place, or put there.
pub spec fn has_delivered_all() -> Bool {
  last Home.load returned library
    and last selection.choose returned chosen
    and any is_whole(plan, _, _) returned true {
      layout.omits_nothing(plan, library, chosen) and every folder in plan {
        not library.gaps.has_any_in(folder.album)
          and every slot in folder.slots { dest.was_delivered(slot.path, slot.original) }
      }
    }
}
