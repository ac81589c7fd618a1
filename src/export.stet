// Copies the albums from the local copy into real folders.
import io
import printf
import ./captions
import ./dest { Dest }
import ./home { Home }
import ./layout { Folder, Slot }
import ./library { Library, Picture }
import ./original { Original }
import ./problem { Problem }
import ./selection
import ./sources { Sources }

// Returns whether the export is complete.
pub fn run(home_path: Path, dest_path: Path, album: Text?, with_removed: Bool) -> Bool {
  // The local copy is only read, but for notes of damage. `Dest` can only reach its own folder.
  claim never uses files except [
    files.read,
    io.Folder.open_to_edit,
    io.Folder.lock,
    Home.leave_damage_note,
    dest.open,
    Dest.make_folder,
    Dest.put,
    Dest.sync,
  ]

  dest.check_apart(dest_path, home_path)
  local = home.open_recorded(home_path)
  library = local.load()
  chosen = selection.choose(library, album, with_removed)
  var sources = Sources(local, library)
  out = dest.open(dest_path)
  plan = layout.plan(library, chosen)

  var count = 0, is_complete = true
  for folder in plan {
    if not folder.path.is_empty() { out.make_folder(folder.path) }
    for gap in library.album(folder.album).gaps {
      warn("{name_of(folder, library)} may lack something, since the last download {gap}")
      is_complete = false
    }

    var rows = List<(Picture, Text?)>()
    for slot in folder.slots {
      picture = library.pictures[slot.picture]
      if copy_picture(local, edit sources, out, slot, picture.original) is some(why) {
        warn("{slot.path} is missing: {why}")
        is_complete = false
        rows.push((picture, none))
      } else {
        Console.print("Wrote {slot.path}")
        count += 1
        rows.push((picture, layout.split(slot.path).1))
      }
    }

    out.put_text(folder.captions, captions.table_for_export(rows))
  }

  out.sync(plan.map(folder => folder.path))
  verdict = if is_complete { "complete" } else { "incomplete" }
  Console.print("Exported {count}. The export is {verdict}.")
  is_complete
}

// Returns why the picture is missing, if it is.
fn copy_picture(
  local: Home,
  edit sources: Sources,
  out: Dest,
  slot: Slot,
  original: Original,
) -> Text? {
  name = match sources.find(slot.picture, original) {
    :intact(name) => name
    :lost(why) => return why
  }

  is_whole = out.put_picture(
    slot.path, original, local, name,
  ) catch io.Error { reason: :too_large, .. } {
    return Problem.too_large.explanation()
  }

  if is_whole { none } else { sources.give_up_on(slot.picture, original, name) }
}

fn name_of(folder: Folder, library: Library) -> Text {
  id = folder.album else return "the top level"
  if folder.path.is_empty() { library.albums[id].title } else { folder.path }
}

fn warn(message: Str) {
  io.print_error("portfolio: {printf.replace_control_chars(message)}")
}
