// The starting points that the tests of several subjects share.
import server/scenarios { Peers, read_file }
import ./fake_service { FakeAlbum, FakePicture, Service }
import ./runs { copy_home, with_service }
import ./visitor { Tile }

with scenarios, Peers = Service.sample()

pub const record_path = "home/.portfolio/library.json"

// What `saved_pictures` gives once the service's sample library has been downloaded.
pub const sample_pictures: List<Text> = [
  "aurora.jpg: northern lights",
  "cat.jpg: a cat",
  "geyser.jpg: a geyser",
  "puffin.jpg: a puffin",
]

// ## A wedding

pub fn with_wedding(scene: fn()) {
  with_service(() => {
    Peers.hold_wedding()
    scene()
  })
}

// How the page shows that picture of the wedding, if its file is as it was saved.
pub fn wedding_tile(number: Int) -> Tile {
  Tile { name: "IMG_{number}.jpg", caption: "cap {number}", path: "pictures/IMG_{number}.jpg" }
}

// The second picture of the wedding was saved, and has since left the service.
pub fn with_removed_picture(scene: fn()) {
  with_wedding(() => {
    expect copy_home().exit_code == 0
    Peers.remove("p1")
    expect copy_home().exit_code == 0
    scene()
  })
}

// ## One large picture

pub const large_size = 300_000

// No two pieces of this are alike, in it or in another version.
pub fn large_bytes(version: Str) -> Text {
  List.filled_by(large_size / 1000, line => "{version} {line}".pad_end(1000)).join("")
}

// The library is just one picture, which takes longer to download than a link lasts.
pub fn with_large_picture(scene: fn()) {
  with_service(() => {
    Peers.put_album("top", FakeAlbum { title: "", pictures: ["large"] })
    Peers.put_picture("large", FakePicture { name: "large.tif", bytes: large_bytes("v1") })
    Peers.set_speed(3000)
    scene()
  })
}

pub fn has_large(file: Str, version: Str) -> Bool {
  read_file("home/pictures/{file}") == large_bytes(version)
}
