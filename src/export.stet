// Copies the albums from the local copy into real folders.
import io
import printf
import ./captions
import ./dest { Dest }
import ./home { Home }
import ./layout { Slot }
import ./library { Library, Picture }

// Returns whether the export is complete.
pub fn run(home_path: Path, dest_path: Path) -> Bool {
  // The local copy is only read. `Dest` can only reach its own folder.
  claim never uses files except [
    files.read,
    io.Folder.open_to_edit,
    io.Folder.lock,
    dest.open,
    Dest.make_folder,
    Dest.put,
    Dest.sync,
  ]

  dest.check_apart(dest_path, home_path)
  source = home.open_recorded(home_path)
  library = source.load()
  out = dest.open(dest_path)
  plan = layout.plan(library)

  var count = 0, is_complete = true
  for folder in plan {
    if not folder.path.is_empty() { out.make_folder(folder.path) }
    var rows = List<(Picture, Text?)>()
    for slot in folder.slots {
      picture = library.pictures[slot.picture]
      if copy_picture(source, library, out, slot) {
        Console.print("Wrote {slot.path}")
        count += 1
        rows.push((picture, layout.split(slot.path).1))
      } else {
        warn("{slot.path} is missing")
        is_complete = false
        rows.push((picture, none))
      }
    }

    out.put_text(folder.captions, captions.table_for_export(rows))
  }

  out.sync(plan.map(folder => folder.path))
  Console.print(
    "Exported {count}. The export is {if is_complete { "complete" } else { "incomplete" }}."
  )
  is_complete
}

fn copy_picture(source: Home, library: Library, out: Dest, slot: Slot) -> Bool {
  picture = library.pictures[slot.picture]
  out.put_picture(slot.path, picture.original, source, picture.file() else return false)
}

fn warn(message: Str) {
  io.print_error("portfolio: {printf.replace_control_chars(message)}")
}
