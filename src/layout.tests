import ./catalog { Contents, ListedPicture, Listing }
import ./original { Original }

// Each album is an id, a title, and the ids of its albums. The first is the top level, and each has
// the picture "a?.jpg".
fn paths_for(albums: [(Id, Text, List<Id>)]) -> List<Text> {
  var listing = Listing { top: Contents { albums: albums[0].2, pictures: ["p"] } }
  original = Original { size: 1, sha256: "1".repeat(64) }
  listing.pictures["p"] = ListedPicture { id: "p", name: "a?.jpg", caption: none, original }
  for (id, title, inside) in albums[1..] {
    listing.titles[id] = title
    listing.contents[id] = Contents { albums: inside, pictures: ["p"] }
  }

  var library = Library.new()
  library.merge(listing)
  folders = plan(library, Selection { album: none, with_removed: false }, Found {})
  for folder in folders {
    expect folder.captions == join(folder.path, "captions.csv")
    expect folder.slots.map(slot => slot.path) == [join(folder.path, "001 a_.jpg")]
  }

  folders[1..].map(folder => folder.path)
}

test "an album in several others is in each of them once, but never inside itself" {
  paths = paths_for([("top", "", ["a", "b", "a"]), ("a", "A", ["a", "b"]), ("b", "B", ["a"])])
  expect paths == ["A", "A/B", "B", "B/A"]
}

test "an album's title is made safe, and gives way to the files and albums before it" {
  titles: List<Text> = ["../up", "v1.2", "V1.2", "Captions.csv", "001 a_.jpg", ".hidden", ""]
  albums = titles.map(title => (Id("id {title}"), title, List<Id>()))
  expect paths_for([(Id("top"), Text(""), albums.map(album => album.0))] + albums)
    == ["_up", "v1.2", "V1.2 (2)", "Captions.csv (2)", "001 a_.jpg (2)", "hidden", "untitled"]
}
