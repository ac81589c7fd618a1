// A small library that changes between exports, while she works in the export's folder, and what
// each export has to do about it. It's written from README.md and NOTES.md, and calls none of the
// program's code.
import server/scenarios { CommandResult, remove_file, run_command, write_file }
import ./exported { folders_below, rows_in, visible_files }
import ./old_record { OldContents, OldAlbum, OldPicture, OldRecord, saved_picture }

pub type AlbumId = a | b | c
pub type PictureId = p | q | r
pub type Word = dawn | dusk

// One of some files or folders, counting round and round.
pub type Pick = Int where 0 <= it <= 30

// An album that's none is the top level.
pub type Event =
  | add_or_take_out(PictureId, AlbumId?)
  | nest_or_take_out(AlbumId, AlbumId?)
  | reverse(AlbumId?)
  | rename_album(AlbumId, Word)
  | rename_picture(PictureId, Word)
  | replace(PictureId, Word)
  | damage_or_restore(Pick)
  | edit_file(Pick)
  | delete_file(Pick)
  | add_file(folder: Pick, position: Pick, Word)

// Each album starts with a cover that's its alone, and by which its folder is found.
data Album { title: Text, albums: List<Text>, pictures: List<Text> }

// The bytes of each version that it has had, with the latest last.
data Picture { name: Text, versions: List<Text> }

pub data ExportModel {
  albums: Map<Text, Album>,
  pictures: Map<Text, Picture>,
  damaged: Set<Text> = Set(),                      // the versions that the local copy has lost
  folders: Map<(Text, Text, Text), Text> = Map(),  // last time, by parent folder, id and title
}

// One export, with the files that were there before and after it, and what it has to account for.
data Check {
  before: Map<Text, Text>,
  after: Map<Text, Text>,
  belonging: Set<Text> = Set(),
  folders: Map<(Text, Text, Text), Text> = Map(),
  written: List<Text> = [],
  missing: Int = 0,
}

const hers = "her own"

pub fn ExportModel.new() -> ExportModel {
  albums: Map<Text, Album> = Map.of_pairs([
    ("top", Album { title: "", albums: ["a", "b"], pictures: ["p"] }),
    ("a", Album { title: "dawn", albums: ["c"], pictures: ["p", "q", "r"] }),
    ("b", Album { title: "dawn", albums: [], pictures: ["q"] }),
    ("c", Album { title: "dusk", albums: [], pictures: ["r", "p"] }),
  ])

  var pictures = Map<Text, Picture>()
  for id in ["p", "q", "r"] {
    pictures[id] = Picture { name: "dawn", versions: ["{id} dawn"] }
  }

  for id, _ in albums {
    pictures[id] = Picture { name: "cover", versions: ["cover {id}"] }
  }

  ExportModel { albums, pictures }
}

fn key_of(album: AlbumId?) -> Text {
  if album is some(id) { copy id.name } else { "top" }
}

fn toggle(edit ids: List<Text>, id: Str) {
  if ids.any(other => other == id) { ids.retain(other => other != id) } else { ids.insert(0, id) }
}

fn picked(choices: [Text], pick: Pick) -> Text? {
  if choices.is_empty() { none } else { choices[pick % choices.size] }
}

pub fn ExportModel.apply(edit self, event: Event) {
  match event {
    :add_or_take_out(id, album) => toggle(edit @albums[key_of(album)].pictures, id.name)
    :nest_or_take_out(id, album) => toggle(edit @albums[key_of(album)].albums, id.name)
    :reverse(album) => {
      @albums[key_of(album)].albums.reverse()
      @albums[key_of(album)].pictures.reverse()
    }
    :rename_album(id, word) => @albums[id.name].title = word.name
    :rename_picture(id, word) => @pictures[id.name].name = word.name
    :replace(id, word) => {
      @pictures[id.name].versions.retain(bytes => bytes != "{id} {word}")
      @pictures[id.name].versions.push("{id} {word}")
    }
    :damage_or_restore(pick) => {
      versions = PictureId.all.flat_map(id => @pictures[id.name].versions)
      bytes = picked(versions, pick) else return
      if @damaged.has(bytes) { _ = @damaged.swap_remove(bytes) } else { @damaged.add(bytes) }
    }
    :edit_file(pick) => write_file("out/{picked(visible_files().keys(), pick) else return}", hers)
    :delete_file(pick) => remove_file("out/{picked(visible_files().keys(), pick) else return}")
    :add_file(folder, position, word) => {
      place = picked(folders_below("out"), folder) else return
      write_file("out/{place}/00{position % 3 + 2} {word}.jpg", hers)
    }
  }
}

fn ExportModel.save_copy(self) {
  var albums = Map<Text, OldAlbum>(), pictures = Map<Text, OldPicture>()
  for id, album in @albums {
    contents = OldContents { albums: album.albums, pictures: [id] + album.pictures }
    albums[id] = OldAlbum { title: album.title, contents }
  }

  for id, picture in @pictures {
    versions = picture.versions.map(bytes => (bytes[..], bytes[..]))
    pictures[id] = saved_picture("{picture.name}.jpg", "of {id}", versions)
  }

  for bytes in @damaged { write_file("copy/pictures/{bytes}", "??????") }
  top = albums.swap_remove("top") else panic("there's no top level")
  OldRecord { top, albums, pictures }.save()
}

// Her files, and the last good copies.
fn ExportModel.has_to_stay(self, bytes: Str) -> Bool { bytes == hers or @damaged.has(bytes) }

pub fn ExportModel.expect_export(edit self) {
  @save_copy()
  before = visible_files()
  run = run_command("--export out copy")
  var check = Check { before, after: visible_files() }
  @expect_folder("", ["top"], edit check)
  @folders = check.folders

  staying = before.filter((_, bytes) => @has_to_stay(bytes))
  expect check.after.filter((path, _) => not check.belonging.has(path))
    == staying.filter((path, _) => not check.belonging.has(path))
  expect staying.all((path, bytes) => check.after.get(path) == bytes)
  expect folders_below("out")
    .all(folder => check.after.any((path, _) => path.starts_with("{folder}/")))
  expect_output(run, check, last_copies: staying.filter((_, bytes) => bytes != hers).keys())
}

fn expect_output(run: CommandResult, check: Check, last_copies: [Text]) {
  verdict = if check.missing == 0 { "complete" } else { "incomplete" }
  expect run.exit_code == min(check.missing, 1)
  expect run.stdout
    == check.written.map(path => "Wrote {path}\n").join("")
      + "Exported {check.written.size}. The export is {verdict}.\n"
  expect run.stderr.lines().size == check.missing + last_copies.size
  expect last_copies.all(path => run.stderr.contains(": {path} stays"))
}

// `folder` is empty, or ends in a slash.
fn ExportModel.expect_folder(self, folder: Str, route: List<Text>, edit check: Check) {
  id = route[route.size - 1]
  table_path = check.table_in(folder) else panic("a folder has no table")
  check.belonging.add(table_path)
  expect table_path == "{folder}captions.csv" or check.before.get("{folder}captions.csv") == hers

  (rows, pictures) = (rows_in(table_path), [id] + @albums[id].pictures)
  expect rows.size == pictures.size
  for at, picture in pictures { @expect_row(folder, rows[at], at + 1, picture, edit check) }

  for child in @albums[id].albums.filter(child => not route.has(child)) {
    title = @albums[child].title
    [path] = folders_below("out").map(path => "{path}/").filter(path => {
      path.strip_prefix("{folder}{title}")?.count("/") == 1
        and check.table_in(path) is some(found)
        and rows_in(found)[0].ends_with(",of {child}")
    }) else panic("an album has no folder, or several")

    key = (copy folder, child, title)
    expect path == (@folders.get(key) else path)
    check.folders[key] = path
    @expect_folder(path, route + [child], edit check)
  }
}

fn Check.table_in(self, folder: Str) -> Text? {
  @after.keys().first_where(path => path.starts_with("{folder}captions") and @after[path] != hers)
}

fn ExportModel.expect_row(self, folder: Str, row: Str, position: Int, id: Str, edit check: Check) {
  picture = @pictures[id]
  bytes = picture.versions[picture.versions.size - 1]
  file = row.split(',').list()[1]
  expect row == "{position},{file},{picture.name}.jpg,of {id}"

  stem = "{folder}00{position} {picture.name}"
  was_right = check.before.any((path, had) => path.starts_with(stem) and had == bytes)
  expect file.is_empty() == (@damaged.has(bytes) and not was_right)
  if file.is_empty() {
    check.missing += 1
    return
  }

  path = "{folder}{file}"
  is_taken = check.before.get("{stem}.jpg") is some(had) and had != bytes and @has_to_stay(had)
  expect check.after.get(path) == bytes and path.starts_with(stem)
  if not @damaged.has(bytes) { expect (path != "{stem}.jpg") == is_taken }
  check.belonging.add(path)
  if check.before.get(path) != bytes { check.written.push(path) }
}
