// Downloads that are killed, lose power or meet a failing disk or network.
import tasks
import server/scenarios {
  Peers, checkpoint, power_loss, read_file, remove_file, start_command, wait, write_file,
}
import ./helpers/fake_service { FakeAlbum, FakePicture, Service, hash }
import ./helpers/runs { copy_home, run_until_hang, with_service }
import ./helpers/scenes {
  has_large, large_bytes, sample_pictures, with_large_picture, with_removed_picture, with_wedding,
}
import ./helpers/visitor { Tile, caption_rows, files_in, page_at, row_of, saved_pictures, text_of }

with scenarios, Peers = Service.sample()

test "whatever fails, only originals are saved, and the next run finishes without repeats" {
  with_service(() => {
    _ = simulate(() => copy_home())
    saved = saved_pictures()
    expect saved.all(file => sample_pictures.has(file))

    since = checkpoint()
    expect copy_home().exit_code == 0
    for file in saved {
      expect since.outgoing_calls("GET /{file.cut('.').0}").is_empty()
    }

    power_loss()
    expect saved_pictures() == sample_pictures
  })
}

test "whatever fails in a later run, nothing that was saved is lost" {
  with_service(() => {
    expect copy_home().exit_code == 0
    Peers.replace("cat", "a CAT")
    Peers.put_album("iceland", FakeAlbum { title: "Ísland", pictures: ["aurora"] })
    _ = simulate(() => copy_home())
    expect sample_pictures.all(file => saved_pictures().has(file))

    expect copy_home().exit_code == 0
    expect saved_pictures() == (sample_pictures + ["cat (version 2).jpg: a CAT"]).sorted()
  })
}

test "whatever fails while a large original is replaced, each saved file is one whole version" {
  set_time_limit(120s)
  with_large_picture(() => {
    _ = simulate(
      () => tasks.all(
        () => copy_home(),
        () => {
          wait(30s)
          Peers.replace("large", large_bytes("v2"))
        },
      )
    )
    expect copy_home().exit_code == 0
    expect files_in("pictures") == ["large.tif"] and has_large("large.tif", "v2")
  })
}

test "a version that only a link named is found after a kill, even if it's then removed" {
  with_service(() => {
    Peers.set_quirk("puffin", :preview_only)
    Peers.set_quirk("geyser", :preview_only)
    expect copy_home().exit_code == 1

    Peers.break_album("best")
    Peers.break_album("iceland")
    Peers.put_picture("puffin", FakePicture { name: "puffin.jpg", bytes: "a PUFFIN" })
    Peers.set_quirk("geyser", :usual)
    expect run_until_hang(1) is none and saved_pictures().has("puffin.jpg: a PUFFIN")

    Peers.put_album("top", FakeAlbum { title: "" })
    expect copy_home().exit_code == 0
    expect page_at("albums/Best.html").current.pictures
      == [Tile { name: "puffin.jpg", caption: "Lunch time", path: "pictures/puffin.jpg" }]
  })
}

test "a long run saves its record as it goes" {
  with_service(() => {
    Peers.fill(count: 10, size: 1000)
    Peers.set_speed(100)
    run = start_command("home")
    wait(5s)
    at_first = text_of(".portfolio/library.json")
    wait(80s)
    expect run.exit_code() is none and text_of(".portfolio/library.json") != at_first
    expect run.wait_for_exit(1m) == 0
  })
}

// The cat only has a preview, and the puffin has the same bytes.
fn with_twins(scene: fn()) {
  with_service(() => {
    Peers.set_quirk("cat", :preview_only)
    Peers.replace("puffin", "a cat")
    scene()
  })
}

test "a file that's found again isn't given to another picture with the same bytes" {
  with_twins(() => {
    if each(true, false) {
      expect run_until_hang(1) is none
    } else {
      expect copy_home().exit_code == 1
      remove_file("home/pictures/puffin.jpg")
      write_file("home/pictures/Lunch.jpg", "a cat")
    }

    expect copy_home().exit_code == 1
    expect Peers.file_requests == ["puffin", "geyser", "aurora"]
    expect caption_rows().filter(row => row.path is none).map(row => row.id) == ["cat"]
    expect files_in(".portfolio/parts").is_empty()
  })
}

test "a restored or renamed file goes back to the twin that had it" {
  with_wedding(() => {
    Peers.replace("p3", "picture 1")
    expect copy_home().exit_code == 0
    Peers.remove("p1")
    Peers.remove("p3")
    remove_file("home/pictures/IMG_1.jpg")
    is_away = each(false, true)
    if not is_away { expect copy_home().exit_code == 0 }
    remove_file("home/pictures/IMG_3.jpg")
    if is_away { expect copy_home().exit_code == 0 }

    path = if is_away { "pictures/IMG_3.jpg" } else { "pictures/Rings.jpg" }
    write_file("home/{path}", "picture 1")
    expect copy_home().exit_code == 0 and row_of("p3").path == path and row_of("p1").path is none
  })
}

test "a download isn't taken for another picture's lost version after a kill" {
  with_removed_picture(() => {
    Peers.replace("p0", "second")
    expect copy_home().exit_code == 0
    remove_file("home/pictures/IMG_0.jpg")
    for number in [5, 6] { Peers.upload(number, "w") }
    Peers.replace("p5", "picture 0")
    expect run_until_hang(1) is none
    expect copy_home().stdout.contains("Downloaded 1") and row_of("p5").path == "pictures/IMG_5.jpg"
  })
}

test "a part whose sync failed just before a kill is saved for good by the next run" {
  with_service(() => {
    Peers.put_album("top", FakeAlbum { title: "", pictures: ["cat"] })
    faults = "error(Disk.sync_yielding, 18, failed(other)), crash(FileControl.remove_in, 1), "
      + "late_power_loss(after_failed_sync, 1)"
    _ = simulate(replay: faults, () => copy_home())
    expect read_file("home/.portfolio/parts/{hash("a cat")}") == "a cat"

    expect copy_home().exit_code == 0 and Peers.file_requests == ["cat"]
    power_loss()
    expect saved_pictures() == ["cat.jpg: a cat"]
  })
}

test "a download that was whole when its run stopped is kept, though its picture is removed" {
  with_service(() => {
    Peers.set_quirk("cat", :status(503))
    expect copy_home().exit_code == 1
    write_file("home/.portfolio/parts/{hash("a cat")}", "a cat")
    Peers.put_album("top", FakeAlbum { title: "" })
    expect copy_home().exit_code == 0 and saved_pictures() == sample_pictures
  })
}

test "whatever fails, an original that has all arrived is kept after it leaves the service" {
  with_service(() => {
    Peers.put_album("top", FakeAlbum { title: "", pictures: ["cat"] })
    is_replaced = each(false, true)
    _ = simulate(() => copy_home())
    has_arrived = read_file("home/.portfolio/parts/{hash("a cat")}") == "a cat"
      or saved_pictures().has("cat.jpg: a cat")

    Peers.replace("cat", "a CAT")
    if not is_replaced { Peers.put_album("top", FakeAlbum { title: "" }) }
    expect copy_home().exit_code == 0
    power_loss()

    page = page_at("index.html")
    shown = (page.current.pictures + page.former.pictures).flat_map(tile => tile.paths())
    expect shown.count(path => text_of(path) == "a cat") == if has_arrived { 1 } else { 0 }
    expect shown.size == files_in("pictures").size
  })
}

test "whatever fails, a saved picture whose twin is missing isn't downloaded again" {
  with_twins(() => {
    Peers.put_album("top", FakeAlbum { title: "", pictures: ["cat", "puffin"] })
    _ = simulate(() => copy_home())
    is_saved = not saved_pictures().is_empty()
    has_whole_part = read_file("home/.portfolio/parts/{hash("a cat")}") == "a cat"
    _ = Peers.take_file_requests()
    run = copy_home()
    expect Peers.file_requests.size == if is_saved { 0 } else { 1 }

    // A download that wasn't saved is known by its checksum alone, so it's the cat's original too.
    if has_whole_part {
      expect run.exit_code == 0 and saved_pictures() == ["cat.jpg: a cat", "puffin.jpg: a cat"]
    } else {
      expect run.exit_code == 1 and saved_pictures() == ["puffin.jpg: a cat"]
    }
  })
}
