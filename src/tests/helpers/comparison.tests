// Compares the copy on the disk with the model of it.
import server/scenarios { Peers }
import ./fake_service { Service, hash }
import ./model { Model, World }
import ./runs { run_until_hang }
import ./visitor {
  Row, Shelf, caption_rows, files_in, page_at, read_report, saved_pictures, text_of,
}

with scenarios, Peers = Service.sample()

// Has the service offer that library, downloads it, and checks the run and the copy.
pub fn expect_run_like_model(world: World, edit model: Model) {
  Peers.put_library(world.albums, world.pictures, world.broken_albums)
  earlier = saved_pictures()
  run = run_until_hang(world.files_until_hang)
  model.list(world)
  downloads = model.download(world)
  expect Peers.take_file_requests() == downloads.ids
  expect earlier.all(file => saved_pictures().has(file))
  expect (run is none) == downloads.is_killed

  finished = run else return
  expect finished.exit_code == if model.is_complete() { 0 } else { 1 }
  expect finished.stdout.ends_with("Downloaded {downloads.ids.size}. {verdict(model)}\n")
  expect_copy_to_match(model, world)
}

// A page that the run couldn't read counts as hers, so a run with faults may leave one behind.
pub fn expect_copy_to_match(model: Model, world: World, had_faults: Bool = false) {
  rows = Map.of(caption_rows(), row => (row.id, row))
  expect_captions(model, rows)
  tour = tour_pages(model, rows, had_faults)
  expect_report(model, world, tour)
}

fn expect_captions(model: Model, rows: Map<Text, Row>) {
  expect caption_rows().map(row => row.id).sorted() == model.pictures.keys().sorted()
  for id, picture in model.pictures {
    row = rows[id]
    expect row.name == picture.name and row.caption == picture.caption
    expect row.on_service == if picture.is_removed { "no" } else { "yes" }
    best: Text? = if picture.is_here() {
      picture.latest
    } else if picture.is_removed {
      picture.saved.last()
    } else {
      none
    }

    if best is some(bytes) {
      expect row.path is some(path) and text_of(path) == bytes
      expect row.sha256 == hash(bytes)
    } else {
      expect row.path is none and row.sha256.is_empty()
    }
  }
}

// What has been reached so far by following links from index.html.
data Tour {
  pages: Map<Text, Text> = Map(),  // each album's page
  files: Map<Text, Text> = Map(),  // whose each file is
}

fn tour_pages(model: Model, rows: Map<Text, Row>, had_faults: Bool) -> Tour {
  var tour = Tour {}
  tour.visit("top", "index.html", model, rows)

  // Each album has one page of its own, and every file that was ever saved can be reached.
  expect tour.pages.size == model.albums.size
  reached = tour.pages.values().sorted()
  pages = paths_in("albums").filter(path => reached.has(path) or not had_faults)
  expect reached == pages + ["index.html"]
  expect tour.files.keys().sorted() == paths_in("pictures")
  expect tour.files.size == model.pictures.values().sum(picture => picture.saved.size)
  tour
}

fn paths_in(folder: Str) -> List<Text> { files_in(folder).map(name => "{folder}/{name}") }

fn Tour.visit(edit self, id: Str, path: Str, model: Model, rows: Map<Text, Row>) {
  if @pages.get(id) is some(known) {
    expect path == known
    return
  }

  @pages[id] = path
  (page, album) = (page_at(path), model.albums[id])
  expect page.title == album.title and page.is_removed == album.is_removed
  if page.unseen_heading is some(heading) {
    expect heading
      == if model.garbled.is_empty() {
        "Removed, or moved to an album that couldn't be listed"
      } else {
        "Not found in the catalog, which has entries that can't be read"
      }
  }

  @look_over(page.current, album.listed, model, rows)
  @look_over(page.unseen, album.former.filter(item => not model.has_left(item)), model, rows)
  @look_over(page.former, album.former.filter(item => model.has_left(item)), model, rows)
}

fn Tour.look_over(edit self, shelf: Shelf, ids: [Text], model: Model, rows: Map<Text, Row>) {
  pictures = ids.filter(id => model.pictures.has(id))
  expect shelf.pictures.size == pictures.size
  for at, id in pictures {
    (tile, picture) = (shelf.pictures[at], model.pictures[id])
    expect tile.name == picture.name and tile.caption == picture.caption
    expect tile.path == if picture.is_here() { rows[id].path } else { none }
    expect tile.earlier_versions.map(path => text_of(path))
      == picture.saved.filter(bytes => bytes != picture.latest)
    for path in tile.paths() { expect @files.get_or_insert(path, id) == id }
  }

  albums = ids.filter(id => model.albums.has(id))
  expect shelf.albums.map(link => link.title) == albums.map(id => model.albums[id].title)
  expect shelf.albums.map(link => link.counts) == albums.map(id => counts_in(id, model))
  for at, id in albums { @visit(id, shelf.albums[at].path, model, rows) }
}

fn counts_in(album: Str, model: Model) -> Text {
  listed = model.albums[album].listed
  albums = listed.count(id => model.albums.has(id))
  pictures = (listed.size - albums).with_noun("picture", "pictures")
  if albums == 0 { pictures } else { "{pictures}, {albums.with_noun("album", "albums")}" }
}

fn expect_report(model: Model, world: World, tour: Tour) {
  var sections = Map<Text, List<Text>>()
  for id in model.missing() {
    homes = model.albums.filter_map((home, album) => {
      if home != "top" and not album.is_removed and album.listed.has(id) {
        album.title
      } else {
        none
      }
    })

    place = if homes.is_empty() { "" } else { ", in {homes.sorted().join(", ")}" }
    reason = if world.pictures[id].quirk is :gone {
      "it was removed from the service before it could be downloaded"
    } else {
      "the service only offers a reduced preview"
    }

    sections.get_or_insert("Missing pictures:", [])
      .push("{model.pictures[id].name} (id {id}{place}): {reason}")
  }

  for id in model.unlisted {
    sections.get_or_insert("Albums that couldn't be listed, and are shown as they last were:", [])
      .push("{model.albums[id].title} (id {id}): the peer responded with 500")
  }

  for (album, id) in model.garbled {
    sections.get_or_insert("Entries in the catalog that can't be read:", [])
      .push(garbled_line(album, id, model, world))
  }

  for id, picture in model.pictures {
    if not picture.is_removed or picture.is_here() { continue }
    sections.get_or_insert("Removed from the service, and its last version isn't here:", [])
      .push("{picture.name} (id {id})")
  }

  for path, id in tour.files {
    if not model.pictures[id].is_removed { continue }
    sections.get_or_insert("Removed from the service, and kept here:", []).push(path)
  }

  report = read_report()
  expect report.verdict == verdict(model)
  expect report.sections.keys() == sections.keys()
  for heading, lines in sections {
    expect report.sections[heading].map(line => with_albums_sorted(line)).sorted() == lines.sorted()
  }
}

fn garbled_line(album: Str, id: Str, model: Model, world: World) -> Text {
  online = world.albums[album]
  place = if album == "top" { "The top level" } else { "{model.albums[album].title} (id {album})" }
  (kind, ids) = if world.albums.has(id) {
    ("album", online.albums)
  } else {
    ("picture", online.pictures)
  }

  at = ids.find(id) else panic("an entry isn't in its album")
  field = online.flaws[id].field
  named = if field is :id { "" } else { " (id {id})" }
  "{place}, {kind} {at + 1}{named}: \"{field}\": is needed"
}

fn verdict(model: Model) -> Text {
  if model.is_complete() { return "The copy is complete." }
  gaps = [
    (model.missing().size, "picture is missing", "pictures are missing"),
    (model.unlisted.size, "album couldn't be listed", "albums couldn't be listed"),
    (model.garbled.size, "entry can't be read", "entries can't be read"),
  ]
  phrases = gaps.filter(gap => gap.0 > 0).map(((count, one, many)) => count.with_noun(one, many))
  "The copy is incomplete: {phrases.join(", and ")}."
}

// No rule gives the order of a missing picture's albums.
fn with_albums_sorted(line: Str) -> Text {
  (picture, some(rest)) = line.cut_text(", in ") else return copy line
  (titles, some(reason)) = rest.cut(')') else panic("a line of the report is garbled")
  "{picture}, in {titles.split_text(", ").list().sorted().join(", ")}){reason}"
}
