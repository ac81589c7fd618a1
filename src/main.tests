// These tests run the real main against the fake service, on a simulated disk, network and clock.
import tasks
import server/scenarios {
  CommandResult, Peers, checkpoint, power_loss, read_file, remove_file, run_command, write_file,
}
import ./tests/helpers/comparison { expect_run_like_model }
import ./tests/helpers/exported { exported, files_below, folders_below, rows_in }
import ./tests/helpers/fake_service { FakeAlbum, FakePicture, Flaw, Service }
import ./tests/helpers/model as library_model { AlbumId, Model, Place, World }
import ./tests/helpers/runs { copy_home, with_service }
import ./tests/helpers/scenes { record_path, with_removed_picture, with_wedding }
import ./tests/helpers/visitor { lost_files, page_at, row_of, text_of }

with scenarios, Peers = Service.sample()

test "a token that's refused or empty is reported" {
  with_service(() => {
    refused = run_command("CATALOG_TOKEN=wrong home")
    expect refused.exit_code == 3 and refused.stderr.contains("401")
    empty = run_command("CATALOG_TOKEN= home")
    expect empty.exit_code == 2 and empty.stderr.contains("CATALOG_TOKEN")
  })
}

test "a missing folder or file server is a mistake in the command" {
  with_service(() => {
    expect run_command("").exit_code == 2
    run = run_command("FILES_URL= home")
    expect run.exit_code == 2 and run.stderr.contains("FILES_URL")
  })
}

// ## Exports after downloads

fn export_home() -> CommandResult { run_command("--export out home") }

test "an export is incomplete if the last download couldn't list an album, or read an entry" {
  with_service(() => {
    expect copy_home().exit_code == 0
    is_unlisted = each(false, true)
    if is_unlisted {
      Peers.break_album("best")
    } else {
      Peers.garble("top", "cat", Flaw { field: :name, value: "null" })
    }

    expect copy_home().exit_code == 1
    since = checkpoint()
    run = export_home()
    expect run.exit_code == 1 and run.stdout.ends_with("Exported 5. The export is incomplete.\n")
    expect since.outgoing_calls("GET").is_empty() and run.stderr.lines().size == 1
    expect run.stderr.starts_with(
      if is_unlisted {
        "portfolio: Best may lack something, since the last download couldn't list it: "
      } else {
        "portfolio: the top level may lack something, since the last download couldn't read the entry for its picture 1 (id cat): "
      }
    )
  })
}

test "an album's export is only held to its own listing, which its parent's failure prevents" {
  with_service(() => {
    expect copy_home().exit_code == 0
    Peers.break_album("travel")
    expect copy_home().exit_code == 1
    expect run_command("--export best --album Best home").exit_code == 0
    run = run_command("--export out --album Iceland home")
    expect run.exit_code == 1 and run.stderr.starts_with("portfolio: Iceland may lack something")
  })
}

test "damage that an export finds in a removed picture is reported by every later download" {
  with_wedding(() => {
    expect copy_home().exit_code == 0 and export_home().exit_code == 0
    Peers.remove("p2")
    expect copy_home().exit_code == 0
    write_file("home/pictures/IMG_2.jpg", "??cture 2")
    expect export_home().exit_code == 0 and read_file("out/Wedding/003 IMG_2.jpg") == "picture 2"
    for _ in 0..2 {
      expect copy_home().exit_code == 1
      expect lost_files()[0].starts_with("pictures/IMG_2.jpg is changed")
    }

    expect export_home().stderr.contains("003 IMG_2.jpg stays")
  })
}

test "a file that the record has as lost is missing from an export until it's restored" {
  with_removed_picture(() => {
    remove_file("home/pictures/IMG_1.jpg")
    expect copy_home().exit_code == 0
    command = "--export out --removed home"
    expect run_command(command).stderr.ends_with("is missing: pictures/IMG_1.jpg is absent\n")
    write_file("home/pictures/IMG_1.jpg", "??cture 1")
    expect run_command(command).stderr.ends_with("is missing: pictures/IMG_1.jpg is changed\n")
    write_file("home/pictures/IMG_1.jpg", "picture 1")
    expect run_command(command).exit_code == 0
    expect read_file("out/Wedding/005 IMG_1.jpg") == "picture 1"
  })
}

test "an export and a download that start together take turns, or say that the folder is busy" {
  with_wedding(() => {
    expect copy_home().exit_code == 0
    Peers.upload(5, "w")
    (download, exporting) =
      simulate(only: [], () => tasks.all(() => copy_home(), () => export_home()))
    runs = [download, exporting]
    expect runs.any(run => run.exit_code == 0)
    expect runs.all(
      run => run.exit_code == 0 or (run.exit_code == 3 and run.stderr.contains("another run"))
    )
  })
}

test "a picture that an export found damaged is downloaded again, as after --verify" {
  with_wedding(() => {
    expect copy_home().exit_code == 0
    write_file("home/pictures/IMG_1.jpg", "??cture 1")
    expect export_home().exit_code == 1
    power_loss()
    expect copy_home().exit_code == 0 and row_of("p1").path == "pictures/IMG_1 (2).jpg"
  })
}

// ## An album's export, after things have moved

// Wedding had Drafts, which had IMG_1, IMG_4 and Keepers. She has since moved IMG_1 and Keepers to
// Private, and deleted Drafts. The scene makes the download that finds this.
fn with_deleted_drafts(scene: fn()) {
  with_wedding(() => {
    Peers.put_album("top", FakeAlbum { title: "", albums: ["w", "private"] })
    Peers.put_album("w", FakeAlbum { title: "Wedding", albums: ["drafts"], pictures: ["p0"] })
    Peers.put_album("drafts", FakeAlbum {
      title: "Drafts",
      albums: ["kept"],
      pictures: ["p1", "p4"],
    })

    Peers.put_album("kept", FakeAlbum { title: "Keepers", pictures: ["p2"] })
    Peers.put_album("private", FakeAlbum { title: "Private" })
    expect copy_home().exit_code == 0

    Peers.put_album("w", FakeAlbum { title: "Wedding", pictures: ["p0"] })
    Peers.put_album("private", FakeAlbum { title: "Private", albums: ["kept"], pictures: ["p1"] })
    Peers.put_album("kept", FakeAlbum { title: "Other client", pictures: ["p2", "p3"] })
    Peers.put_picture("p1", FakePicture {
      name: "IMG_1.jpg",
      bytes: "picture 1",
      caption: "private note",
    })

    scene()
  })
}

fn export_with_removed(album: Str) -> CommandResult {
  run_command("--export out --album {album} --removed home")
}

fn expect_only_weddings_own() {
  expect exported() == ["001 IMG_0.jpg: picture 0", "Drafts/001 IMG_4.jpg: picture 4"]
  expect rows_in("Drafts/captions.csv") == ["1,001 IMG_4.jpg,IMG_4.jpg,cap 4"]
  expect folders_below("out") == ["Drafts"]
  for word in ["IMG_1", "IMG_2", "IMG_3", "p1", "kept", "Other client", "private note"] {
    expect files_below("out").all((path, text) => not (path + text).contains(word))
  }
}

test "a removed album leaves out what was found elsewhere, even if that has since been removed" {
  with_deleted_drafts(() => {
    expect copy_home().exit_code == 0
    if each(false, true) {
      Peers.put_album("private", FakeAlbum { title: "Private" })
      expect copy_home().exit_code == 0
    }

    stdout =
      "Wrote 001 IMG_0.jpg\nWrote Drafts/001 IMG_4.jpg\nExported 2. The export is complete.\n"
    expect export_with_removed("Wedding") == CommandResult { stdout }
    expect_only_weddings_own()
  })
}

test "a later export takes back what has been found elsewhere" {
  with_deleted_drafts(() => {
    expect export_with_removed("Wedding").exit_code == 0 and exported().size == 4
    expect copy_home().exit_code == 0
    stdout = "Wrote Drafts/001 IMG_4.jpg\nExported 1. The export is complete.\n"
    expect export_with_removed("Wedding") == CommandResult { stdout }
    expect_only_weddings_own()
  })
}

test "a removed album that she names keeps its own pictures, but not an album that has moved" {
  with_deleted_drafts(() => {
    expect copy_home().exit_code == 0 and export_with_removed("Drafts").exit_code == 0
    expect exported() == ["001 IMG_1.jpg: picture 1", "002 IMG_4.jpg: picture 4"]
    expect folders_below("out").is_empty()
  })
}

test "the pages and the whole library's export still have all that a removed album held" {
  with_deleted_drafts(() => {
    expect copy_home().exit_code == 0
    drafts = page_at("albums/Drafts.html").current
    expect drafts.pictures.size == 2 and drafts.albums.size == 1
    stdout = """
      Wrote Wedding/001 IMG_0.jpg
      Wrote Wedding/Drafts/001 IMG_1.jpg
      Wrote Wedding/Drafts/002 IMG_4.jpg
      Wrote Wedding/Drafts/Other client/001 IMG_2.jpg
      Wrote Wedding/Drafts/Other client/002 IMG_3.jpg
      Wrote Private/001 IMG_1.jpg
      Wrote Private/Other client/001 IMG_2.jpg
      Wrote Private/Other client/002 IMG_3.jpg
      Exported 8. The export is complete.

      """
    expect run_command("--export out --removed home") == CommandResult { stdout }
  })
}

test "while a listing has gaps, what went missing is added, but not what was found elsewhere" {
  with_deleted_drafts(() => {
    Peers.put_album("top", FakeAlbum { title: "", albums: ["w", "private", "broken"] })
    Peers.put_album("broken", FakeAlbum { title: "Broken" })
    Peers.break_album("broken")
    expect copy_home().exit_code == 1 and export_with_removed("Wedding").exit_code == 1
    expect_only_weddings_own()
  })
}

test "what an earlier release found elsewhere is still left out once it has been removed" {
  with_deleted_drafts(() => {
    expect copy_home().exit_code == 0
    saved = text_of(".portfolio/library.json").replace(`,"knows_moves":true`, "")
    pieces = saved.split_text(`,"moved":`).list()
    write_file(record_path, pieces[0] + pieces[1..].filter_map(piece => piece.cut('}').1).join(""))
    Peers.put_album("private", FakeAlbum { title: "Private" })
    expect copy_home().exit_code == 0 and export_with_removed("Wedding").exit_code == 0
    expect_only_weddings_own()
  })
}

test "an album that can't be listed keeps what it shared, but not what has turned up elsewhere" {
  with_service(() => {
    expect copy_home().exit_code == 0
    Peers.put_album("best", FakeAlbum { title: "Best", pictures: ["puffin", "geyser"] })
    Peers.break_album(each("travel", "iceland"))
    expect copy_home().exit_code == 1
    expect run_command("--export out --album Iceland home").exit_code == 1
    expect exported() == ["001 puffin.jpg: a puffin", "002 aurora.jpg: northern lights"]
  })
}

// Only these changes bear on what's in an album's export.
type Move =
  | picture(library_model.PictureId, to: Place?, stays: Bool)
  | album(AlbumId, to: Place?, stays: Bool)
  | fail_to_list(AlbumId)

fn Move.change(self) -> library_model.Change {
  match self {
    :picture(id, none, _) => :remove_picture(id)
    :picture(id, some(to), stays) => if stays {
      :add_picture(id, to)
    } else {
      :move_picture(id, to)
    }
    :album(id, none, _) => :remove_album(id)
    :album(id, some(to), stays) => if stays { :add_album(id, to) } else { :move_album(id, to) }
    :fail_to_list(id) => :fail_to_list(id)
  }
}

// Each folder of the export in out/`album`, in the form of `Model.export_of`.
fn folders_exported(album: Str) -> List<Text> {
  files_below("out/{album}").keys().filter_map(path => {
    folder = try path.strip_suffix("captions.csv")
    rows = rows_in("{album}/{path}").map(row => copy row.split(',').list()[2..].join(","))
    "{folder}: {rows.join("; ")}"
  })
}

test "whatever moves, and whatever is removed, each album's export has just what the model's does" (
  days: [[Move; 3]; 5],
) {
  set_time_limit(120s)
  with_service(() => {
    var world = World.new(), model = Model {}
    expect_run_like_model(world, edit model)
    for moves in days {
      world.start_day(moves.map(move => move.change()))
      expect_run_like_model(world, edit model)
      for id in AlbumId.all {
        expect run_command("--export out/{id} --album {id} --removed home").exit_code is 0 | 1
        expect folders_exported(id.name).sorted() == model.export_of(id.name).sorted()
      }
    }
  })
}
