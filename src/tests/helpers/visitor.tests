// Reads the copy as its owner would, from its pages, captions.csv and report.txt. It calls none of
// the program's code, and never looks in .portfolio/.
import csv
import html
import server/scenarios { main_host, read_file }

// Paths are from the top of the copy.
pub data AlbumLink { title: Text, path: Text, counts: Text }
pub data Tile { name: Text, caption: Text, path: Text?, earlier_versions: List<Text> = [] }
pub data Shelf { albums: List<AlbumLink> = [], pictures: List<Tile> = [] }

pub data Page {
  title: Text,
  is_removed: Bool,
  current: Shelf,
  unseen_heading: Text?,
  unseen: Shelf,
  former: Shelf,
}

pub data Row { path: Text?, name: Text, caption: Text, on_service: Text, id: Text, sha256: Text }

// The first line, and the lines under each heading.
pub data Report { verdict: Text, sections: Map<Text, List<Text>> = Map() }

// The names of the files in one of the copy's folders, in order.
pub fn files_in(folder: Str) -> List<Text> {
  paths = main_host().edit_disk(disk => disk.files.keys())
  paths.sorted().filter_map(path => copy try path.cut_text("home/{folder}/").1)
}

pub fn text_of(path: Str) -> Text { read_file("home/{path}") else panic("a file is missing") }

// Each file in pictures/, as "name: contents".
pub fn saved_pictures() -> List<Text> {
  files_in("pictures").map(name => "{name}: {text_of("pictures/{name}")}")
}

pub fn Tile.paths(self) -> List<Text> {
  if @path is some(latest) { @earlier_versions + [latest] } else { @earlier_versions }
}

pub fn page_at(path: Str) -> Page {
  source = text_of(path)
  navigation = between(source, "<nav>", "</nav>").replace("\"", "'")
  expect links_in(navigation, path) == ["index.html", "report.txt"]

  (rest, former) = after(source, "</h1>").cut_text("<h2>No longer on the service</h2>")
  (current, unseen) = rest.cut_text("<h2>")
  Page {
    title: html.unescape(between(source, "<h1>", "</h1>")),
    is_removed: current.contains("This album is no longer on the service."),
    current: shelf_in(current, path),
    unseen_heading: unseen.map(part => html.unescape(part.cut_text("</h2>").0)),
    unseen: if unseen is some(part) { shelf_in(part, path) } else { Shelf {} },
    former: if former is some(part) { shelf_in(part, path) } else { Shelf {} },
  }
}

fn shelf_in(source: Str, page: Str) -> Shelf {
  albums = all_between(between(source, "<ul>", "</ul>"), "<li>", "</li>")
  pictures = all_between(between(source, "<ol>", "</ol>"), "<li>", "</li>")
  Shelf {
    albums: albums.map(item => AlbumLink {
      title: html.unescape(between(item, "'>", "</a>")),
      path: links_in(item, page)[0],
      counts: between(item, "<small>", "</small>"),
    }),
    pictures: pictures.map(item => tile_in(item, page)),
  }
}

fn tile_in(item: Str, page: Str) -> Tile {
  // What's shown is the file that it leads to.
  expect all_between(item, "src='", "'").all(shown => shown == between(item, "href='", "'"))

  small_print = between(item, "<small>", "</small>")
  Tile {
    name: html.unescape(small_print.cut_text(" · <a ").0),
    caption: html.unescape(between(item, "<p>", "</p>")),
    path: links_in(item.cut_text("<p>").0, page).first(),
    earlier_versions: links_in(small_print, page),
  }
}

// Where each link leads, from the page at that path.
fn links_in(source: Str, page: Str) -> List<Text> {
  all_between(source, "href='", "'").map(href => {
    var path = page.split('/').map(name => copy name)
    _ = path.pop()
    for step in html.unescape(href).split('/') {
      expect not step.has('#') and not step.has('?')
      match step {
        "." => {}
        ".." => expect path.pop() is not none
        else => path.push(copy step.percent_decode() else panic("a link is garbled"))
      }
    }

    path.join("/")
  })
}

pub fn caption_rows() -> List<Row> {
  rows = csv.rows(text_of("captions.csv").trim_prefix("\u{feff}"), ',')
  expect rows[0] == ["file", "name", "caption", "on_service", "id", "sha256"]
  rows[1..].map(row => {
    cells = row.map(cell => csv.unescape_formula(cell))
    [file, name, caption, on_service, id, sha256] = cells else panic("a row has the wrong cells")
    Row { path: if file.is_empty() { none } else { file }, name, caption, on_service, id, sha256 }
  })
}

pub fn row_of(id: Str) -> Row {
  caption_rows().first_where(row => row.id == id) else panic("a picture has no row")
}

pub fn read_report() -> Report {
  source = text_of("report.txt")
  paragraphs = source.split_text("\n\n").map(paragraph => paragraph.lines())
  var report = Report { verdict: paragraphs[0][0] }
  for lines in paragraphs[1..] {
    report.sections[lines[0]] = lines[1..].map(line => copy line.trim())
  }

  report
}

// The report, without the line that has its time.
pub fn report_lines() -> List<Text> {
  text_of("report.txt")
    .lines()
    .filter(line => not line.starts_with("Checked at 2027"))
    .map(line => copy line)
}

pub fn lost_files() -> List<Text> {
  read_report().sections.get("Files that aren't as they were saved:") else []
}

fn after(source: Str, mark: Str) -> Str { source.cut_text(mark).1 else panic("a page lacks a tag") }

fn between(source: Str, start: Str, end: Str) -> Text { copy after(source, start).cut_text(end).0 }

fn all_between(source: Str, start: Str, end: Str) -> List<Text> {
  source.split_text(start).list()[1..].map(rest => copy rest.cut_text(end).0)
}
