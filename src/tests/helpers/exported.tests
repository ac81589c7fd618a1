// Reads an export as the person who's handed it would. It calls none of the program's code.
import csv
import io
import server/scenarios { main_host, read_file }

// The text of every file below a folder, hidden or not, by its path there.
pub fn files_below(folder: Str) -> Map<Text, Text> {
  var files = Map<Text, Text>()
  for path in main_host().edit_disk(disk => disk.files.keys()).sorted() {
    files[path.strip_prefix("{folder}/") else continue] = read_file(path) else panic("a file went")
  }

  files
}

// All the files in out/, but for the program's hidden folder.
pub fn visible_files() -> Map<Text, Text> {
  files_below("out").filter((path, _) => not path.starts_with(".portfolio-export/"))
}

// Each of them that isn't a table, as "path: contents".
pub fn exported() -> List<Text> {
  visible_files()
    .filter((path, _) => not path.ends_with(".csv"))
    .map((path, text) => "{path}: {text}")
}

pub fn tables() -> List<Text> {
  visible_files().keys().filter(path => path.ends_with(".csv"))
}

pub fn has_folder(path: Str) -> Bool { main_host().edit_disk(disk => disk.is_folder(path)) }

// The rows below a table's header, each as its cells with commas between them.
pub fn rows_in(path: Str) -> List<Text> {
  text = read_file("out/{path}") else panic("a table is missing")
  rows = csv.rows(text.strip_prefix("\u{feff}") else panic("a table has no byte-order mark"), ',')
  expect rows[0] == ["position", "file", "name", "caption"]
  rows[1..].map(row => row.join(","))
}

// The paths of the folders below one, but for hidden ones.
pub fn folders_below(folder: Path) -> List<Text> {
  entries = io.walk(folder, enter: _ => true).filter(entry => entry.stat.kind is :folder)
  entries.map(entry => entry.name).filter(path => not path.starts_with("."))
}
