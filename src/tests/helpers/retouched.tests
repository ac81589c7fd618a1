// A copy that has earlier versions to prune, and what pruning should make of it.
import server/scenarios { CommandResult, Peers, run_command, write_file }
import ./fake_service { Service }
import ./runs { copy_home, without_settings }
import ./visitor { lost_files, page_at, text_of }

with scenarios, Peers = Service.sample()

// Gives these pictures new bytes on the service, and downloads them.
pub fn retouch(versions: [(Str, Str)]) {
  for (id, bytes) in versions { Peers.replace(id, bytes) }
  expect copy_home().exit_code == 0
}

// Wedding has IMG_0 to IMG_3, each downloaded in its first version.
pub fn with_first_versions(scene: fn()) {
  without_settings(() => {
    Peers.hold_wedding()
    Peers.remove("p4")
    retouch([("p0", "zero"), ("p1", "one"), ("p2", "two"), ("p3", "three")])
    scene()
  })
}

// IMG_0 is replaced twice, IMG_2 is replaced and removed, and IMG_3 is replaced and goes back. She
// adds a file that looks like a version of IMG_1.
pub fn retouch_twice() {
  retouch([("p0", "zero, brighter"), ("p2", "two, cropped"), ("p3", "three, in black and white")])
  Peers.remove("p2")
  retouch([("p0", "zero, final"), ("p3", "three")])
  write_file("home/pictures/IMG_1 (version 2).jpg", "my own edit of one")
  _ = Peers.take_file_requests()
}

pub fn with_retouched(scene: fn()) {
  with_first_versions(() => {
    retouch_twice()
    scene()
  })
}

pub const earlier_names: List<Text> = [
  "IMG_0 (version 2).jpg",
  "IMG_0.jpg",
  "IMG_2.jpg",
  "IMG_3 (version 2).jpg",
]

pub const pruned_pictures: List<Text> = [
  "IMG_0 (version 3).jpg: zero, final",
  "IMG_1 (version 2).jpg: my own edit of one",
  "IMG_1.jpg: one",
  "IMG_2 (version 2).jpg: two, cropped",
  "IMG_3.jpg: three",
]

pub fn output_for(deleted: [Text]) -> Text {
  deleted.map(name => "Deleted pictures/{name}\n").join("") + "Pruned {deleted.size}.\n"
}

pub fn earlier_names_but(left: [Text]) -> List<Text> {
  earlier_names.filter(name => not left.has(name))
}

// A page that a fault kept from being read counts as hers, so this follows the link to the album's.
pub fn offered_versions() -> List<Text> {
  page = page_at(page_at("index.html").current.albums[0].path)
  (page.current.pictures + page.former.pictures).flat_map(tile => tile.earlier_versions)
}

// The next download has nothing to fetch, and its report doesn't mention an earlier version.
pub fn expect_all_forgotten() {
  expect offered_versions().is_empty()
  expect copy_home().exit_code == 0 and Peers.take_file_requests().is_empty()
  expect lost_files().is_empty() and offered_versions().is_empty()
  expect not earlier_names.any(name => text_of("report.txt").contains("pictures/{name}"))
}

pub fn export_wedding() -> CommandResult { run_command("--export out --album Wedding home") }

// The bytes of a version in a drawn history. With so few, different files often have the same.
pub type Take = one | uno | eins
