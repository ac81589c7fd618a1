// Says what's missing from the copy, and why.
import io
import printf
import ./catalog { Id }
import ./gaps { Garbled }
import ./library { Library, LostFile, Picture }
import ./problem { Problem }
import ./rules

// The pictures that are on the service, as far as is known, and whose originals aren't here.
fn missing(library: Library) -> List<Id> {
  library.pictures.keys().filter(id => library.pictures[id].needs_download())
}

pub fn is_complete(library: Library) -> Bool {
  claim result
    == (library.gaps.unlisted.is_empty()
      and library.gaps.garbled.is_empty()
      and every _, picture in library.pictures {
        if picture.is_removed {
          every lost in picture.lost {
            lost.loss is :absent
              or (lost.file.original != picture.original and picture.files.size > 0)
          }
        } else {
          picture.files.any(file => file.original == picture.original)
        }
      })

  claim if result { rules.hides_no_loss(library) }

  library.gaps.is_empty()
    and not library.pictures.any((_, picture) => picture.needs_download() or picture.is_damaged())
}

pub fn verdict(library: Library) -> Text {
  claim (result == "The copy is complete.") == is_complete(library)

  if is_complete(library) { return "The copy is complete." }

  var faults = List<Text>()
  count = missing(library).size
  if count > 0 {
    faults.push(count.with_noun("picture is missing", "pictures are missing"))
  }

  damaged = library.pictures.count((_, picture) => picture.is_damaged())
  if damaged > 0 {
    faults.push(damaged.with_noun("removed picture is damaged", "removed pictures are damaged"))
  }

  gaps = library.gaps
  if not gaps.unlisted.is_empty() {
    faults.push("{gaps.unlisted.size.with_noun("album", "albums")} couldn't be listed")
  }

  if not gaps.garbled.is_empty() {
    faults.push("{gaps.garbled.size.with_noun("entry", "entries")} can't be read")
  }

  "The copy is incomplete: {faults.join(", and ")}."
}

// A picture with no file is missing whether or not `problems` says why.
pub fn text(library: Library, problems: Map<Id, Problem>, now: Moment) -> Text {
  places = albums_by_picture(library)
  missing_lines = missing(library).map(id => {
    problem = problems.get(id) else Problem.not_tried
    albums = if places.get(id) is some(titles) { ", in {titles.join(", ")}" } else { "" }
    "{library.pictures[id].name} (id {id}{albums}): {problem.explanation()}"
  })

  unlisted_lines =
    library.gaps.unlisted.map((id, why) => "{library.albums[id].title} (id {id}): {why}")
  garbled_lines = library.gaps.garbled.map(entry => garbled_line(library, entry))

  var kept = List<Text>(), lacking = List<Text>(), lost_lines = List<Text>()
  for id, picture in library.pictures {
    for lost in picture.lost {
      // A pruning may have been stopped before it had taken the file out of the record.
      if lost.loss is :absent and picture.is_pruned(lost.file.original) { continue }
      lost_lines.push(lost_line(id, picture, lost))
    }

    if not picture.is_removed { continue }
    for file in picture.files { kept.push("pictures/{file.name}") }
    if picture.latest_file() is none { lacking.push("{picture.name} (id {id})") }
  }

  "{verdict(library)}\nChecked at {now}.\n"
    + section("Missing pictures", missing_lines)
    + section("Albums that couldn't be listed, and are shown as they last were", unlisted_lines)
    + section("Entries in the catalog that can't be read", garbled_lines)
    + section("Files that aren't as they were saved", lost_lines)
    + section("Removed from the service, and its last version isn't here", lacking)
    + section("Removed from the service, and kept here", kept)
}

fn garbled_line(library: Library, entry: Garbled) -> Text {
  place = if entry.album is some(id) {
    "{library.albums[id].title} (id {id})"
  } else {
    "The top level"
  }

  "{place}, {entry.description}"
}

fn lost_line(id: Id, picture: Picture, lost: LostFile) -> Text {
  start = "pictures/{lost.file.name} is {lost.loss} (id {id}"
  advice = if picture.needs_restoring(lost) {
    ": restore it, or take it out of pictures/"
  } else {
    ""
  }

  if lost.file.original != picture.original { return "{start}, an earlier version){advice}" }
  if not picture.is_removed { return "{start}, not yet downloaded again)" }
  "{start}, removed from the service){advice}"
}

fn albums_by_picture(library: Library) -> Map<Id, List<Text>> {
  var titles = Map<Id, List<Text>>()
  for _, album in library.albums {
    if album.is_removed { continue }
    for id in album.contents.pictures { titles.get_or_insert(id, []).push(album.title) }
  }

  titles
}

fn section(heading: Str, lines: [Text]) -> Text {
  if lines.is_empty() { return "" }
  "\n{heading}:\n" + lines.map(line => "  {printf.replace_control_chars(line)}\n").join("")
}

// For an export or a pruning, which writes no report.
pub fn warn(message: Str) {
  io.print_error("portfolio: {printf.replace_control_chars(message)}")
}
