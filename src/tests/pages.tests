// The pages that a download writes, and the files of hers that they mustn't overwrite.
import server/scenarios {
  PeerResponse, Peers, read_file, remove_file, run_command, set_peer, start_command, wait,
  write_file,
}
import ./helpers/fake_service { FakeAlbum, FakePicture, Service, hash }
import ./helpers/runs { copy_home, with_service }
import ./helpers/scenes { sample_pictures }
import ./helpers/visitor { Tile, caption_rows, files_in, page_at, saved_pictures, text_of }

with scenarios, Peers = Service.sample()

// Where a page's links lead, and its second headings, in order. The navigation is left out.
fn outline(page: Str) -> List<Text> {
  html = text_of(page)
  body = html.cut_text("</nav>").1 else panic("a page has no navigation")
  body.split('<').filter_map(tag => {
    if tag.strip_prefix("h2>") is some(heading) { return copy heading }
    copy (try tag.cut_text("href='").1).cut('\'').0
  })
}

test "the indexes keep the albums' nesting and order" {
  with_service(() => {
    expect copy_home().exit_code == 0
    expect outline("index.html")
      == ["./albums/Travel.html", "./albums/Best.html", "./pictures/cat.jpg"]
    expect outline("albums/Travel.html") == ["./../albums/Iceland.html"]
    expect outline("albums/Best.html") == ["./../pictures/puffin.jpg"]
    expect outline("albums/Iceland.html")
      == ["./../pictures/puffin.jpg", "./../pictures/geyser.jpg", "./../pictures/aurora.jpg"]
    expect text_of("albums/Best.html").contains("Lunch time")
  })
}

test "a renamed and reordered album gets a new page, with nothing downloaded" {
  with_service(() => {
    expect copy_home().exit_code == 0
    Peers.put_album("iceland", FakeAlbum {
      title: "North",
      pictures: ["aurora", "puffin", "geyser"],
    })

    expect copy_home().stdout.contains("Downloaded 0")
    expect files_in("albums") == ["Best.html", "North.html", "Travel.html"]
    expect outline("albums/Travel.html") == ["./../albums/North.html"]
    expect outline("albums/North.html")
      == ["./../pictures/aurora.jpg", "./../pictures/puffin.jpg", "./../pictures/geyser.jpg"]
  })
}

test "removed pictures and albums stay in the copy and its indexes" {
  with_service(() => {
    expect copy_home().exit_code == 0
    Peers.put_album("top", FakeAlbum { title: "", albums: ["travel"] })
    Peers.put_album("iceland", FakeAlbum { title: "Iceland", pictures: ["aurora"] })
    expect copy_home().exit_code == 0 and saved_pictures() == sample_pictures

    gone = "No longer on the service"
    expect outline("index.html")
      == ["./albums/Travel.html", gone, "./albums/Best.html", "./pictures/cat.jpg"]
    expect outline("albums/Iceland.html")
      == ["./../pictures/aurora.jpg", gone, "./../pictures/puffin.jpg", "./../pictures/geyser.jpg"]
    expect text_of("albums/Best.html").contains("Lunch time")
  })
}

test "a picture that moved into an album that can't be listed isn't said to have left" {
  with_service(() => {
    expect copy_home().exit_code == 0
    Peers.put_album("top", FakeAlbum { title: "", albums: ["travel", "best"] })
    Peers.put_album("best", FakeAlbum { title: "Best", pictures: ["cat"] })
    Peers.break_album("best")
    expect copy_home().exit_code == 1 and outline("index.html").has("./pictures/cat.jpg")
    expect not outline("index.html").has("No longer on the service")
  })
}

test "an earlier version is never shown as the picture" {
  with_service(() => {
    expect copy_home().exit_code == 0
    Peers.put_picture("puffin", FakePicture {
      name: "puffin.jpg",
      bytes: "new",
      quirk: :preview_only,
    })

    expect copy_home().exit_code == 1
    page = text_of("albums/Best.html")
    expect page.contains("Missing")
      and page.contains("earlier version")
      and not page.contains("<img")
  })
}

test "pages overwrite neither each other nor her own files" {
  with_service(() => {
    expect copy_home().exit_code == 0
    her_copy = text_of("albums/Best.html")
    write_file("home/albums/Trips.html", her_copy)
    Peers.put_album("travel", FakeAlbum { title: "Trips", albums: ["iceland"] })
    Peers.put_album("best", FakeAlbum { title: "trips", pictures: ["puffin"] })
    expect copy_home().exit_code == 0
    expect files_in("albums") == ["Iceland.html", "Trips (2).html", "Trips.html", "trips (3).html"]
    expect text_of("albums/Trips.html") == her_copy
  })
}

test "her copy of a page is kept, even if its name differs only in case" {
  with_service(() => {
    expect copy_home().exit_code == 0
    hers = text_of("albums/Best.html") + "her notes"
    write_file("home/albums/best.html", hers)
    expect copy_home().exit_code == 0 and read_file("home/albums/best.html") == hers
  })
}

// These names are as close to a page's as they can be, without looking the same.
test "no copy that she makes of a page is touched, whatever its album is called next" {
  with_service(() => {
    Peers.put_album("best", FakeAlbum { title: "Été", pictures: ["puffin"] })
    expect copy_home().exit_code == 0
    name = each("été.html", "ÉTÉ.html", "Été.HTML", " Été.html", "Été.html ", "Ete.html", "Été")
    hers = text_of("albums/Été.html") + "her notes"
    write_file("home/albums/{name}", hers)

    Peers.put_album("best", FakeAlbum { title: each("Été", "été", "Hiver"), pictures: ["puffin"] })
    expect copy_home().exit_code == 0 and read_file("home/albums/{name}") == hers
    expect files_in("albums").size == 4
  })
}

test "a page is still the program's if an earlier release wrote it, or the disk respelled it" {
  with_service(() => {
    Peers.put_album("best", FakeAlbum { title: "Été", pictures: ["puffin"] })
    expect copy_home().exit_code == 0
    page = text_of("albums/Été.html")
    remove_file("home/albums/Été.html")
    if each(true, false) {
      first_line = "<!-- portfolio rewrites this page. {hash("été.html").first_bytes(16)} -->"
      write_file("home/albums/Été.html", "{first_line}\n<!doctype html>")
    } else {
      write_file("home/albums/E\u{301}te\u{301}.html", page)
    }

    expect copy_home().exit_code == 0 and text_of("albums/Été.html") == page
    expect files_in("albums").size == 3
  })
}

test "a folder that has its own index.html, captions.csv or report.txt is refused" {
  with_service(() => {
    name = each("index.html", "captions.csv", "report.txt")
    write_file("home/{name}", "her own")
    for _ in 0..2 {
      expect copy_home().exit_code == 3 and text_of(name) == "her own"
    }
  })
}

test "a first run whose token is refused doesn't let the next overwrite her index.html" {
  with_service(() => {
    expect run_command("CATALOG_TOKEN=wrong home").exit_code == 3
    write_file("home/index.html", "her own")
    expect copy_home().exit_code == 3 and text_of("index.html") == "her own"
  })
}

test "her index.html, captions.csv or report.txt is safe until a run has listed the library" {
  with_service(() => {
    name = each("index.html", "captions.csv", "report.txt")
    set_peer("catalog", each(PeerResponse.slow(2s), :status(503), :stall))
    first = start_command("home")
    wait(1s)
    write_file("home/{name}", "her own")
    if each(true, false) { first.signal(:kill) } else { expect first.wait_for_exit(10m) == 3 }

    set_peer("catalog", :ok)
    expect copy_home().exit_code == 3 and text_of(name) == "her own"
  })
}

test "names and captions can't break a page" {
  with_service(() => {
    Peers.put_picture("cat", FakePicture {
      name: "#1 100%'.jpg",
      bytes: "a cat",
      caption: "<script>",
    })

    expect copy_home().exit_code == 0
    expect outline("index.html").last() == "./pictures/%231%20100%25%27.jpg"
    expect text_of("index.html").contains("&lt;script&gt;")
  })
}

test "whatever a picture and its album are called, links lead to it, with its caption" (
  title: Text,
  name: Text,
  caption: Text,
) {
  with_service(() => {
    Peers.put_album("top", FakeAlbum { title: "", albums: ["best"] })
    Peers.put_album("best", FakeAlbum { title, pictures: ["cat"] })
    Peers.put_picture("cat", FakePicture { name, bytes: "a cat", caption })
    expect copy_home().exit_code == 0

    album = page_at(page_at("index.html").current.albums[0].path)
    expect album.title == if title.is_blank() { "Untitled" } else { title }

    path = "pictures/{files_in("pictures")[0]}"
    expect album.current.pictures == [Tile { name, caption, path }] and text_of(path) == "a cat"
    row = caption_rows()[0]
    expect row.path == path and row.name == name and row.caption == caption
  })
}
