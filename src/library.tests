import ./catalog { ListedPicture }

fn version(digit: Str) -> Original { Original { size: 1, sha256: digit.repeat(64) } }

// A listing with these albums at the top level, each with these pictures.
fn listing_of(albums: [(Str, List<Id>)], original: Original = version("1")) -> Listing {
  var listing = Listing {}
  for (album, pictures) in albums {
    listing.top.albums.push(album)
    listing.titles[album] = album
    listing.contents[album] = Contents { pictures }
    for id in pictures {
      listing.pictures[id] = ListedPicture { id, name: id, caption: "of {id}", original }
    }
  }

  listing
}

// Album "a" holds "p", which has been downloaded, and "q", which hasn't.
fn sample() -> Library {
  var library = Library.new()
  library.merge(listing_of([("a", ["p", "q"])]))
  library.add_file("p", SavedFile { name: "p.jpg", original: version("1") })
  library
}

test "a removed picture stays in its album until it comes back" {
  var library = sample()
  for _ in 0..2 { library.merge(listing_of([("a", ["q"])])) }
  expect library.pictures["p"].is_removed and library.pictures["p"].latest_file()?.name == "p.jpg"
  expect library.pictures["p"].caption == "of p"
  expect library.albums["a"].former.pictures == ["p"]

  library.merge(listing_of([("a", ["p", "q"])]))
  expect library == sample()
}

test "a removed album stays, and a moved picture is only in its new album" {
  var library = sample()
  library.merge(listing_of([("a", ["p"]), ("b", ["q"])]))
  expect library.albums["a"].former.pictures.is_empty()

  library.merge(listing_of([("b", ["q"])]))
  expect library.top.former.albums == ["a"] and library.albums["a"].is_removed
  expect library.albums["a"].contents.pictures == ["p"]
}

test "an album that can't be listed is left as it was, with a gap until it can be" {
  var library = sample(), listing = listing_of([("a", [])])
  listing.contents.clear()
  listing.gaps.unlisted["a"] = "it's broken"
  library.merge(listing)
  var expected = sample()
  expected.gaps.unlisted["a"] = "it's broken"
  expect library == expected
  expect library.gaps.by_album().values() == [["couldn't list it: it's broken"]]

  library.merge(listing_of([("a", ["p", "q"])]))
  expect library == sample()
}

test "an entry that can't be read is a gap in its own album, and in any that wasn't reached" {
  var library = sample(), listing = listing_of([("b", []), ("c", [])])
  listing.gaps.garbled = [
    Garbled { album: none, description: "album 1: no id" },
    Garbled { album: "b", description: "picture 2: no id" },
  ]
  library.merge(listing)
  gaps = library.gaps.by_album()
  expect gaps[none] == ["couldn't read the entry for its album 1: no id"]
  expect gaps["b"] == ["couldn't read the entry for its picture 2: no id"]
  expect gaps["a"].size == 1 and not gaps.has("c")

  library.merge(listing_of([("b", [])]))
  expect library.gaps == Gaps {}
}

test "a replaced picture needs downloading, unless that version is already here" {
  var library = sample()
  library.merge(listing_of([("a", ["p"])], version("2")))
  expect library.pictures["p"].needs_download() and library.pictures["p"].files.size == 1

  library.merge(listing_of([("a", ["p"])], version("1")))
  expect not library.pictures["p"].needs_download()
}
