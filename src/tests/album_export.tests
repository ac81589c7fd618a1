// What one album's export leaves out, after pictures and albums have moved.
import server/scenarios { CommandResult, Peers, run_command, write_file }
import ./helpers/comparison { expect_run_like_model }
import ./helpers/exported { exported, files_below, folders_below, rows_in }
import ./helpers/fake_service { FakeAlbum, FakePicture, Service }
import ./helpers/model as library_model { AlbumId, Model, Place, World }
import ./helpers/runs { copy_home, with_service }
import ./helpers/scenes { record_path, with_wedding }
import ./helpers/visitor { page_at, text_of }

with scenarios, Peers = Service.sample()

// Wedding had Drafts, which had IMG_1, IMG_4 and Keepers. She has since moved IMG_1 and Keepers to
// Private, and deleted Drafts. The scene makes the download that finds this.
fn with_deleted_drafts(scene: fn()) {
  with_wedding(() => {
    Peers.put_album("top", FakeAlbum { title: "", albums: ["w", "private"] })
    Peers.put_album("w", FakeAlbum { title: "Wedding", albums: ["drafts"], pictures: ["p0"] })
    Peers.put_album("drafts", FakeAlbum {
      title: "Drafts",
      albums: ["kept"],
      pictures: ["p1", "p4"],
    })

    Peers.put_album("kept", FakeAlbum { title: "Keepers", pictures: ["p2"] })
    Peers.put_album("private", FakeAlbum { title: "Private" })
    expect copy_home().exit_code == 0

    Peers.put_album("w", FakeAlbum { title: "Wedding", pictures: ["p0"] })
    Peers.put_album("private", FakeAlbum { title: "Private", albums: ["kept"], pictures: ["p1"] })
    Peers.put_album("kept", FakeAlbum { title: "Other client", pictures: ["p2", "p3"] })
    Peers.put_picture("p1", FakePicture {
      name: "IMG_1.jpg",
      bytes: "picture 1",
      caption: "private note",
    })

    scene()
  })
}

fn export_with_removed(album: Str) -> CommandResult {
  run_command("--export out --album {album} --removed home")
}

fn expect_only_weddings_own() {
  expect exported() == ["001 IMG_0.jpg: picture 0", "Drafts/001 IMG_4.jpg: picture 4"]
  expect rows_in("Drafts/captions.csv") == ["1,001 IMG_4.jpg,IMG_4.jpg,cap 4"]
  expect folders_below("out") == ["Drafts"]
  for word in ["IMG_1", "IMG_2", "IMG_3", "p1", "kept", "Other client", "private note"] {
    expect files_below("out").all((path, text) => not (path + text).contains(word))
  }
}

test "a removed album leaves out what was found elsewhere, even if that has since been removed" {
  with_deleted_drafts(() => {
    expect copy_home().exit_code == 0
    if each(false, true) {
      Peers.put_album("private", FakeAlbum { title: "Private" })
      expect copy_home().exit_code == 0
    }

    stdout =
      "Wrote 001 IMG_0.jpg\nWrote Drafts/001 IMG_4.jpg\nExported 2. The export is complete.\n"
    expect export_with_removed("Wedding") == CommandResult { stdout }
    expect_only_weddings_own()
  })
}

test "a later export takes back what has been found elsewhere" {
  with_deleted_drafts(() => {
    expect export_with_removed("Wedding").exit_code == 0 and exported().size == 4
    expect copy_home().exit_code == 0
    stdout = "Wrote Drafts/001 IMG_4.jpg\nExported 1. The export is complete.\n"
    expect export_with_removed("Wedding") == CommandResult { stdout }
    expect_only_weddings_own()
  })
}

test "a removed album that she names keeps its own pictures, but not an album that has moved" {
  with_deleted_drafts(() => {
    expect copy_home().exit_code == 0 and export_with_removed("Drafts").exit_code == 0
    expect exported() == ["001 IMG_1.jpg: picture 1", "002 IMG_4.jpg: picture 4"]
    expect folders_below("out").is_empty()
  })
}

test "the pages and the whole library's export still have all that a removed album held" {
  with_deleted_drafts(() => {
    expect copy_home().exit_code == 0
    drafts = page_at("albums/Drafts.html").current
    expect drafts.pictures.size == 2 and drafts.albums.size == 1
    stdout = """
      Wrote Wedding/001 IMG_0.jpg
      Wrote Wedding/Drafts/001 IMG_1.jpg
      Wrote Wedding/Drafts/002 IMG_4.jpg
      Wrote Wedding/Drafts/Other client/001 IMG_2.jpg
      Wrote Wedding/Drafts/Other client/002 IMG_3.jpg
      Wrote Private/001 IMG_1.jpg
      Wrote Private/Other client/001 IMG_2.jpg
      Wrote Private/Other client/002 IMG_3.jpg
      Exported 8. The export is complete.

      """
    expect run_command("--export out --removed home") == CommandResult { stdout }
  })
}

test "while a listing has gaps, what went missing is added, but not what was found elsewhere" {
  with_deleted_drafts(() => {
    Peers.put_album("top", FakeAlbum { title: "", albums: ["w", "private", "broken"] })
    Peers.put_album("broken", FakeAlbum { title: "Broken" })
    Peers.break_album("broken")
    expect copy_home().exit_code == 1 and export_with_removed("Wedding").exit_code == 1
    expect_only_weddings_own()
  })
}

test "what an earlier release found elsewhere is still left out once it has been removed" {
  with_deleted_drafts(() => {
    expect copy_home().exit_code == 0

    // That release's record had no version or `moved`, and ended before the gaps.
    today = text_of(".portfolio/library.json")
    saved = today.replace(`"stet_version":2,`, "").cut_text(`,"gaps":`).0 + "\}"
    pieces = saved.split_text(`,"moved":`).list()
    write_file(record_path, pieces[0] + pieces[1..].filter_map(piece => piece.cut('}').1).join(""))
    Peers.put_album("private", FakeAlbum { title: "Private" })
    expect copy_home().exit_code == 0 and export_with_removed("Wedding").exit_code == 0
    expect_only_weddings_own()
  })
}

test "an album that can't be listed keeps what it shared, but not what has turned up elsewhere" {
  with_service(() => {
    expect copy_home().exit_code == 0
    Peers.put_album("best", FakeAlbum { title: "Best", pictures: ["puffin", "geyser"] })
    Peers.break_album(each("travel", "iceland"))
    expect copy_home().exit_code == 1
    expect run_command("--export out --album Iceland home").exit_code == 1
    expect exported() == ["001 puffin.jpg: a puffin", "002 aurora.jpg: northern lights"]
  })
}

// Only these changes bear on what's in an album's export.
type Move =
  | picture(library_model.PictureId, to: Place?, stays: Bool)
  | album(AlbumId, to: Place?, stays: Bool)
  | fail_to_list(AlbumId)

fn Move.change(self) -> library_model.Change {
  match self {
    :picture(id, none, _) => :remove_picture(id)
    :picture(id, some(to), stays) => if stays {
      :add_picture(id, to)
    } else {
      :move_picture(id, to)
    }
    :album(id, none, _) => :remove_album(id)
    :album(id, some(to), stays) => if stays { :add_album(id, to) } else { :move_album(id, to) }
    :fail_to_list(id) => :fail_to_list(id)
  }
}

// Each folder of the export in out/`album`, in the form of `Model.export_of`.
fn folders_exported(album: Str) -> List<Text> {
  files_below("out/{album}").keys().filter_map(path => {
    folder = try path.strip_suffix("captions.csv")
    rows = rows_in("{album}/{path}").map(row => copy row.split(',').list()[2..].join(","))
    "{folder}: {rows.join("; ")}"
  })
}

test "whatever moves, and whatever is removed, each album's export has just what the model's does" (
  days: [[Move; 3]; 5],
) {
  set_time_limit(120s)
  with_service(() => {
    var world = World.new(), model = Model {}
    expect_run_like_model(world, edit model)
    for moves in days {
      world.start_day(moves.map(move => move.change()))
      expect_run_like_model(world, edit model)
      for id in AlbumId.all {
        expect run_command("--export out/{id} --album {id} --removed home").exit_code is 0 | 1
        expect folders_exported(id.name).sorted() == model.export_of(id.name).sorted()
      }
    }
  })
}
