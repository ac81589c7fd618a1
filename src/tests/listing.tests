// How a download lists the library, and what it does about entries that can't be read.
import server/scenarios { Behavior, Peers, checkpoint, set_peer_behavior }
import ./helpers/fake_service { FakeAlbum, Field, Flaw, Service }
import ./helpers/runs { copy_home, with_service }
import ./helpers/scenes { wedding_tile, with_wedding }
import ./helpers/visitor {
  Tile, caption_rows, files_in, page_at, read_report, report_lines, saved_pictures, text_of,
}

with scenarios, Peers = Service.sample()

// ## Listing

test "nested albums are listed to their last page" {
  with_service(() => {
    run = copy_home()
    expect run.exit_code == 0 and run.stdout.starts_with("Found 4 pictures in 3 albums.\n")
  })
}

test "an album inside itself is listed once" {
  with_service(() => {
    Peers.put_album("best", FakeAlbum { title: "Best", albums: ["best", "travel"] })
    since = checkpoint()
    expect copy_home().exit_code == 0
    expect since.outgoing_calls("GET /albums/best").size == 1
    expect since.outgoing_calls("GET /albums/travel").size == 1
  })
}

test "an album that can't be listed doesn't hide the others" {
  with_service(() => {
    Peers.break_album("best")
    run = copy_home()
    expect run.exit_code == 1 and run.stdout.starts_with("Found 4 pictures in 3 albums.\n")
  })
}

test "a catalog that's down, endless or garbled stops the run" {
  with_service(() => {
    behavior = each(
      Behavior { response: :status(503) },
      Behavior { body: `{"albums": [], "pictures": [], "next": "0"}` },
      Behavior { body: "\{\}" },
    )
    set_peer_behavior("catalog", behavior)
    run = copy_home()
    expect run.exit_code == 3 and run.stderr.contains("can't list the library")
  })
}

// ## Entries that can't be read

test "a null caption counts as left out, in an album or at the top level" {
  with_wedding(() => {
    Peers.upload(5, "top")
    Peers.garble("w", "p2", Flaw { field: :caption, value: "null" })
    Peers.garble("top", "p5", Flaw { field: :caption, value: "null" })
    expect copy_home().exit_code == 0 and files_in("pictures").size == 6
    expect caption_rows().filter(row => row.caption.is_empty()).map(row => row.id) == ["p5", "p2"]
  })
}

test "a malformed checksum only holds back its own picture, until it's put right" {
  with_wedding(() => {
    Peers.garble("w", "p2", Flaw { field: :sha256, value: `"xyz"` })
    expect copy_home().exit_code == 1 and Peers.take_file_requests() == ["p0", "p1", "p3", "p4"]
    expect report_lines().join("\n") == """
      The copy is incomplete: 1 entry can't be read.

      Entries in the catalog that can't be read:
        Wedding (id w), picture 3 (id p2): "original.sha256": must be a checksum of 64 hex digits in lower case
      """

    Peers.mend("w")
    expect copy_home().exit_code == 0 and Peers.file_requests == ["p2"]
    expect page_at("albums/Wedding.html").current.pictures == List.filled_by(5, wedding_tile)
  })
}

test "while an entry has no id, new pictures are downloaded and none is called removed" {
  with_wedding(() => {
    expect copy_home().exit_code == 0
    Peers.garble("w", "p1", Flaw { field: :id, value: none })
    Peers.remove("p3")
    Peers.upload(5, "w")
    expect copy_home().exit_code == 1 and saved_pictures().has("IMG_5.jpg: picture 5")
    expect report_lines().join("\n") == """
      The copy is incomplete: 1 entry can't be read.

      Entries in the catalog that can't be read:
        Wedding (id w), picture 2: "id": is needed
      """

    expect caption_rows().map(row => row.on_service) == List.filled(6, "yes")
    expect page_at("albums/Wedding.html").unseen.pictures == [wedding_tile(1), wedding_tile(3)]
  })
}

test "an album whose title can't be read still has its pictures downloaded" {
  with_wedding(() => {
    Peers.garble("top", "w", Flaw { field: :title, value: "null" })
    expect copy_home().exit_code == 1 and files_in("pictures").size == 5
    expect files_in("albums") == ["Untitled.html"]
    expect text_of("report.txt").contains(`The top level, album 1 (id w): "title"`)
  })
}

// No field of an entry may hold any of these.
table Oddity | value: Text? {
  left_out   | none
  null       | "null"
  negative   | "-1"
  huge       | "1e999"
  flag       | "true"
  list       | `[["w"]]`
  repeats    | `{"id": "w", "id": "w"}`
}

test "whatever is wrong with an entry, the others come home, and what was saved can be reached" (
  entry: Entry,
  field: Field,
  oddity: Oddity,
  was_saved: Bool,
) {
  with_wedding(() => {
    Peers.upload(5, "top")
    if was_saved { expect copy_home().exit_code == 0 }
    Peers.upload(6, "top")
    Peers.garble(entry.album, entry.name, Flaw { field, value: oddity.value })
    exit_code = copy_home().exit_code

    has_id = field is not :whole_entry | :id
    is_garbled = match field {
      :whole_entry | :id => true
      :title => entry is :w
      :caption => entry is not :w and oddity is not :left_out | :null
      :name | :original | :size | :sha256 => entry is not :w
    }

    expect exit_code == if is_garbled { 1 } else { 0 }
    lines = read_report().sections.values().flat_map(lines => lines)
    expect lines.size == if is_garbled { 1 } else { 0 }
    expect lines.all(line => line.contains("(id {entry}):") == has_id)

    is_held_back = is_garbled and not was_saved and not (entry is :w and has_id)
    numbers = [0, 1, 2, 3, 4, 5, 6].filter(number => not (is_held_back and entry.holds(number)))
    expect tiles_from("index.html").filter_map(tile => tile.path).sorted()
      == numbers.map(number => "pictures/IMG_{number}.jpg")
    expect caption_rows().all(row => row.on_service == "yes")
  })
}

table Entry | album: Str {
  w         | "top"
  p5        | "top"
  p0        | "w"
  p4        | "w"
}

fn Entry.holds(self, number: Int) -> Bool {
  if self is :w { number < 5 } else { @name == "p{number}" }
}

// The pictures on that page and the pages below it, but for those that are shown as removed.
fn tiles_from(path: Str) -> List<Tile> {
  page = page_at(path)
  below = (page.current.albums + page.unseen.albums).flat_map(album => tiles_from(album.path))
  page.current.pictures + page.unseen.pictures + below
}
