// These tests run the real main against the fake service, on a simulated disk, network and clock.
import file_details
import json
import sim { Sim }
import tasks
import server/scenarios {
  CommandResult, Peers, checkpoint, power_loss, read_file, remove_file, run_command, write_file,
}
import ./tests/helpers/comparison { expect_run_like_model }
import ./tests/helpers/exported { exported, files_below, folders_below, rows_in }
import ./tests/helpers/fake_service { FakeAlbum, FakePicture, Flaw, Service, hash }
import ./tests/helpers/files_model { Event, FilesModel }
import ./tests/helpers/model as library_model { AlbumId, Few, Model, Place, World }
import ./tests/helpers/runs { copy_home, verify_home, with_service }
import ./tests/helpers/scenes { record_path, wedding_tile, with_removed_picture, with_wedding }
import ./tests/helpers/visitor {
  Tile, files_in, lost_files, page_at, report_lines, row_of, saved_pictures, text_of,
}

with scenarios, Peers = Service.sample()

test "a token that's refused or empty is reported" {
  with_service(() => {
    refused = run_command("CATALOG_TOKEN=wrong home")
    expect refused.exit_code == 3 and refused.stderr.contains("401")
    empty = run_command("CATALOG_TOKEN= home")
    expect empty.exit_code == 2 and empty.stderr.contains("CATALOG_TOKEN")
  })
}

test "a missing folder or file server is a mistake in the command" {
  with_service(() => {
    expect run_command("").exit_code == 2
    run = run_command("FILES_URL= home")
    expect run.exit_code == 2 and run.stderr.contains("FILES_URL")
  })
}

// ## Changes on the disk

test "a picture that was deleted or edited is downloaded again, and the edit is kept" {
  with_service(() => {
    expect copy_home().exit_code == 0
    remove_file("home/pictures/geyser.jpg")
    write_file("home/pictures/cat.jpg", "cropped")
    expect copy_home().exit_code == 0
    expect text_of("pictures/geyser.jpg") == "a geyser"
    expect text_of("pictures/cat.jpg") == "cropped" and text_of("pictures/cat (2).jpg") == "a cat"
  })
}

test "--verify notices damage that leaves the size alone" {
  with_service(() => {
    expect copy_home().exit_code == 0
    write_file("home/pictures/cat.jpg", "a cow")
    expect run_command("--verify home").stdout.contains("Downloaded 1")
    expect text_of("pictures/cat (2).jpg") == "a cat"
  })
}

test "nothing is downloaded again after a file is renamed or the record is lost" {
  with_service(() => {
    expect copy_home().exit_code == 0
    remove_file("home/pictures/cat.jpg")
    write_file("home/pictures/Tibbles.jpg", "a cat")
    if each(false, true) { write_file("home/pictures/Tibbles copy.jpg", "a cat") }
    if each(false, true) { remove_file("home/.portfolio/library.json") }
    run = copy_home()
    expect run.exit_code == 0 and run.stdout.contains("Downloaded 0") and Peers.bytes_sent == 36
  })
}

// ## Files that can't be downloaded again

test "a removed picture's damaged file makes the copy incomplete until it's restored" {
  with_removed_picture(() => {
    write_file("home/pictures/IMG_1.jpg", "??cture 1")
    for command in ["--verify home", "home"] {
      expect run_command(command).exit_code == 1 and row_of("p1").path is none
      expect report_lines().join("\n") == """
        The copy is incomplete: 1 removed picture is damaged.

        Files that aren't as they were saved:
          pictures/IMG_1.jpg is changed (id p1, removed from the service): restore it, or take it out of pictures/

        Removed from the service, and its last version isn't here:
          IMG_1.jpg (id p1)
        """
    }

    write_file("home/pictures/IMG_1.jpg", "picture 1")
    expect verify_home().exit_code == 0 and lost_files().is_empty()
    expect page_at("albums/Wedding.html").former.pictures == [wedding_tile(1)]
    expect row_of("p1").path == "pictures/IMG_1.jpg"
  })
}

// IMG_0 was replaced, but only a preview was on offer, and then it left the service.
fn with_only_earlier_version(scene: fn()) {
  with_wedding(() => {
    expect copy_home().exit_code == 0
    Peers.replace("p0", "withheld")
    Peers.set_quirk("p0", :preview_only)
    expect copy_home().exit_code == 1
    Peers.remove("p0")
    expect copy_home().exit_code == 0
    scene()
  })
}

test "a removed picture's row gives an earlier version if its last isn't here, but no export does" {
  with_only_earlier_version(() => {
    row = "pictures/IMG_0.jpg,IMG_0.jpg,cap 0,no,p0,{hash("picture 0")}"
    expect text_of("captions.csv").lines().has(row)
    expect run_command("--export out --removed home").exit_code == 1
    expect rows_in("Wedding/captions.csv")[4] == "5,,IMG_0.jpg,cap 0"
  })
}

test "damage to a removed picture's only version makes the copy incomplete until it's dealt with" {
  with_only_earlier_version(() => {
    write_file("home/pictures/IMG_0.jpg", "??cture 0")
    for command in ["--verify home", "home"] {
      run = run_command(command)
      expect run.exit_code == 1 and row_of("p0").path is none and row_of("p0").sha256 == ""
      expect run.stdout.ends_with(
        "Downloaded 0. The copy is incomplete: 1 removed picture is damaged.\n"
      )
      expect lost_files() == [
        "pictures/IMG_0.jpg is changed (id p0, an earlier version): restore it, or take it out of pictures/",
      ]
      expect run_command("--prune home").exit_code == 1
    }

    is_restored = each(false, true)
    remove_file("home/pictures/IMG_0.jpg")
    if is_restored { write_file("home/pictures/IMG_0.jpg", "picture 0") }
    expect verify_home().exit_code == 0 and (row_of("p0").path is not none) == is_restored
  })
}

test "pruning doesn't forget that another picture's file was moved over a picture's only version" {
  with_only_earlier_version(() => {
    remove_file("home/pictures/IMG_2.jpg")
    write_file("home/pictures/IMG_0.jpg", "picture 2")
    expect verify_home().exit_code == 1 and run_command("--prune home").exit_code == 1
    expect copy_home().exit_code == 1
  })
}

test "a picture's only version can be restored, though a pruning once set out to delete it" {
  with_wedding(() => {
    expect copy_home().exit_code == 0
    Peers.replace("p0", "second")
    expect copy_home().exit_code == 0
    file_details.chmod("home/pictures", 0x16d)
    expect run_command("--prune home").exit_code == 1
    file_details.chmod("home/pictures", 0x1ed)

    Peers.remove("p0")
    remove_file("home/pictures/IMG_0 (version 2).jpg")
    write_file("home/pictures/IMG_0.jpg", "bad")
    expect copy_home().exit_code == 1
    write_file("home/pictures/IMG_0.jpg", "picture 0")
    expect copy_home().exit_code == 0 and row_of("p0").path == "pictures/IMG_0.jpg"
  })
}

// It's killed as it reads the last picture.
test "damage that --verify found is reported by the next run, though it was stopped" {
  with_removed_picture(() => {
    write_file("home/pictures/IMG_1.jpg", "??cture 1")
    expect simulate(replay: "crash(Disk.read_at_yielding, 9)", () => verify_home()).exit_code == 137
    expect copy_home().exit_code == 1 and lost_files().size == 1
    expect files_in(".portfolio/parts").is_empty()
  })
}

test "whatever stops --verify once it's past a damaged file, the next run reports that file" {
  set_time_limit(120s)
  with_removed_picture(() => {
    // A read of this many bytes shows that the run has got to the next picture.
    Peers.replace("p2", "x".repeat(77))
    expect copy_home().exit_code == 0
    write_file("home/pictures/IMG_1.jpg", "??cture 1")
    power_loss()

    earlier = Disk.read_at_yielding.calls.size
    _ = simulate(() => verify_home())
    is_past = Disk.read_at_yielding.calls[earlier..].any(call => call.result is some(:ok(77)))
    expect is_past or Sim.has_faults()
    if is_past { expect copy_home().exit_code == 1 and lost_files().size == 1 }

    write_file("home/pictures/IMG_1.jpg", "picture 1")
    expect copy_home().exit_code == 0
  })
}

test "once the damaged file is deleted, it's only reported, and its caption stays" {
  with_removed_picture(() => {
    write_file("home/pictures/IMG_1.jpg", "??cture 1")
    expect verify_home().exit_code == 1
    remove_file("home/pictures/IMG_1.jpg")
    expect copy_home().exit_code == 0
    expect lost_files() == ["pictures/IMG_1.jpg is absent (id p1, removed from the service)"]
    expect page_at("albums/Wedding.html").former.pictures
      == [Tile { ..wedding_tile(1), path: none }]
    expect row_of("p1").caption == "cap 1"
  })
}

test "a removed picture's file counts as changed if another picture's is moved over it" {
  with_removed_picture(() => {
    remove_file("home/pictures/IMG_2.jpg")
    write_file("home/pictures/IMG_1.jpg", "picture 2")
    expect verify_home().exit_code == 1 and copy_home().exit_code == 1
    expect lost_files()[0].starts_with("pictures/IMG_1.jpg is changed")
  })
}

test "an earlier version that's away for a run comes back to its page" {
  with_wedding(() => {
    expect copy_home().exit_code == 0
    Peers.replace("p0", "second")
    expect copy_home().exit_code == 0
    remove_file("home/pictures/IMG_0.jpg")
    expect copy_home().exit_code == 0
    expect lost_files() == ["pictures/IMG_0.jpg is absent (id p0, an earlier version)"]

    write_file("home/pictures/IMG_0.jpg", "picture 0")
    expect copy_home().exit_code == 0 and lost_files().is_empty()
    expect page_at("albums/Wedding.html").current.pictures[0].paths()
      == ["pictures/IMG_0.jpg", "pictures/IMG_0 (version 2).jpg"]
  })
}

test "a new version's number follows the highest, though an earlier version is away" {
  with_wedding(() => {
    expect copy_home().exit_code == 0
    Peers.replace("p0", "second")
    expect copy_home().exit_code == 0
    remove_file("home/pictures/IMG_0.jpg")
    expect copy_home().exit_code == 0
    expect lost_files() == ["pictures/IMG_0.jpg is absent (id p0, an earlier version)"]

    Peers.replace("p0", "third")
    expect copy_home().exit_code == 0 and row_of("p0").path == "pictures/IMG_0 (version 3).jpg"
    write_file("home/pictures/IMG_0.jpg", "picture 0")
    expect copy_home().exit_code == 0 and lost_files().is_empty()
    expect page_at("albums/Wedding.html").current.pictures[0].paths()
      == ["IMG_0", "IMG_0 (version 2)", "IMG_0 (version 3)"].map(stem => "pictures/{stem}.jpg")
  })
}

// The files that an earlier release recorded for a picture, and the name of its next version.
table OldRecord | files: List<Text>                                      | next: Str {
  whole         | ["IMG_0.jpg", "IMG_0 (version 2).jpg"]                 | "IMG_0 (version 3).jpg"
  with_a_gap    | ["IMG_0 (version 3).jpg"]                              | "IMG_0 (version 4).jpg"
  repeated      | ["IMG_0 (version 2).jpg", "IMG_0 (version 2) (2).jpg"] | "IMG_0 (version 3).jpg"
  renamed       | ["Rings.jpg", "Vows.jpg"]                              | "IMG_0 (version 3).jpg"
}

test "the numbers carry on from an earlier release's record" {
  with_wedding(() => {
    case = each(OldRecord.all)
    for name in case.files { write_file("home/pictures/{name}", name) }
    originals = case.files.map(
      name => json.object().put("size", name.size).put("sha256", hash(name)).finish()
    )
    files = List.filled_by(
      case.files.size,
      at => json.object().put("name", case.files[at]).raw("original", originals[at]).finish(),
    )
    picture = json.object()
      .put("name", "IMG_0.jpg")
      .put("caption", "")
      .raw("original", originals[0])
      .raw_list("files", files)
    write_file(
      record_path,
      json.object().object("pictures", json.object().object("p0", picture)).finish(),
    )

    expect copy_home().exit_code == 0 and row_of("p0").path == "pictures/{case.next}"
    expect page_at("albums/Wedding.html").current.pictures[0].earlier_versions
      == case.files.map(name => "pictures/{name}")
  })
}

test "the numbers carry on after the record is lost, whatever the picture is called" {
  with_wedding(() => {
    stem = each("IMG_0", "Draft (version 7)", "Draft (2)")
    for number in 1..=3 {
      Peers.put_picture("p0", FakePicture { name: "{stem}.jpg", bytes: "take {number}" })
      label = if number == 1 { "" } else { " (version {number})" }
      expect copy_home().exit_code == 0 and row_of("p0").path == "pictures/{stem}{label}.jpg"
      remove_file(record_path)
      expect copy_home().exit_code == 0
    }
  })
}

test "an absent file's name is kept for it, so restoring it overwrites nothing" {
  with_removed_picture(() => {
    remove_file("home/pictures/IMG_1.jpg")
    Peers.upload(5, "w")
    Peers.put_picture("p5", FakePicture { name: "IMG_1.jpg", bytes: "picture 5" })
    expect copy_home().exit_code == 0 and row_of("p5").path == "pictures/IMG_1 (2).jpg"
  })
}

data Visit { events: [Event; 3], verify: Bool }

test "whatever she does to the files, each run reports and offers them as the model does" (
  visits: [Visit; 8],
) {
  set_time_limit(120s)
  with_service(() => {
    var model = FilesModel.new()
    expect_run_like_files_model(edit model, verify: false)
    for visit in visits {
      for event in visit.events { model.apply(event) }
      expect_run_like_files_model(edit model, visit.verify)
    }
  })
}

// The model doesn't follow the notes of damage that a pruning leaves, so a --verify comes next.
test "whatever she does to the files, each pruning deletes and leaves them as the model does" (
  visits: [(files_model.PictureId, library_model.Word, [Event; 2], Bool); 8],
) {
  set_time_limit(120s)
  with_service(() => {
    var model = FilesModel.new()
    expect_run_like_files_model(edit model, verify: false)
    for (id, word, events, prunes) in visits {
      model.apply(:replace(id, word))
      for event in events { model.apply(event) }
      if prunes {
        before = files_model.on_disk()
        model.expect_pruning(before, run_command("--prune home"))
      }

      expect_run_like_files_model(edit model, verify: prunes)
    }
  })
}

fn expect_run_like_files_model(edit model: FilesModel, verify: Bool) {
  top = FakeAlbum { title: "", pictures: model.listed() }
  Peers.put_library(Map.of_pairs([("top", top)]), model.pictures, Set())
  before = files_model.on_disk()
  run = if verify { verify_home() } else { copy_home() }
  model.expect_run(before, verify, run.exit_code)
}

// ## Against a model

type Slot = a | b | c  // With so few, the changes often meet the same picture, name or contents.
type Change = upload(id: Slot, name: Slot, bytes: Slot) | remove(Slot) | withhold(Slot) | run
type Changes = List<Change> where it.size <= 12

// The model is the set of versions that were ever on offer during a run.
test "after any changes, the copy has each version that a run could get, once" (changes: Changes) {
  with_service(() => {
    var online = Map<Slot, Slot>(), withheld = Set<Slot>(), model = Set<(Slot, Slot)>()
    for change in changes + [Change.run] {
      match change {
        :upload(id, name, bytes) => {
          online[id] = bytes
          _ = withheld.swap_remove(id)
          Peers.put_picture(id.name, FakePicture { name: "{name}.jpg", bytes: bytes.name })
        }
        :remove(id) => _ = online.swap_remove(id)
        :withhold(id) => if online.has(id) {
          withheld.add(id)
          Peers.set_quirk(id.name, :preview_only)
        }
        :run => {
          ids = online.keys().map(id => copy id.name)
          Peers.put_album("best", FakeAlbum { title: "Best", pictures: ids.reversed() })
          Peers.put_album("top", FakeAlbum { title: "", albums: ["best"], pictures: ids })
          for id, bytes in online {
            if not withheld.has(id) { model.add((id, bytes)) }
          }

          earlier = saved_pictures()
          is_whole = online.all((id, bytes) => model.has((id, bytes)))
          expect copy_home().exit_code == if is_whole { 0 } else { 1 }
          expect earlier.all(file => saved_pictures().has(file))
          expect files_in("pictures").map(name => text_of("pictures/{name}")).sorted()
            == model.map(version => copy version.1.name).sorted()
          expect Peers.bytes_sent == model.size
        }
      }
    }
  })
}

type Day = List<library_model.Change> where it.size <= 4
type Days = List<Day> where it.size <= 6

// Runs the program on the first day's library, again after each day's changes, and once more.
fn expect_like_model(days: [List<library_model.Change>], first_killed_after: Few? = none) {
  with_service(() => {
    var world = World { ..World.new(), files_until_hang: first_killed_after }, model = Model {}
    expect_run_like_model(world, edit model)
    for changes in days + [[]] {
      world.start_day(changes)
      expect_run_like_model(world, edit model)
    }
  })
}

test "as albums and pictures change, the pages, captions and report follow the model" (
  days: Days,
  first_killed_after: Few?,
) {
  expect_like_model(days, first_killed_after)
}

// Drawn lists are mostly short, and some mistakes take many changes to show.
test "they also follow the model through a busy week" (week: [[library_model.Change; 10]; 7]) {
  set_time_limit(120s)
  expect_like_model(week.map(day => copy day[..]))
}

test "a picture that comes back isn't still shown as gone in a removed or unlisted album" {
  neglect = each(library_model.Change.remove_album(:c), :fail_to_list(:c))
  expect_like_model([[:remove_picture(:r)], [neglect, :add_picture(:r, :top)]])
}

test "whatever fails on a day of changes, only a whole copy is called complete, and it's finished" {
  set_time_limit(120s)
  with_service(() => {
    var world = World.new(), model = Model {}
    expect_run_like_model(world, edit model)
    world.start_day([
      :rename_album(:a, :dusk),
      :move_album(:c, :b),
      :remove_picture(:r),
      :replace_picture(:q, :noon),
      :withhold_or_release(:s),
    ])
    Peers.put_library(world.albums, world.pictures, world.broken_albums)
    model.list(world)
    _ = model.download(world)

    // The day before's report said that a picture was missing.
    run = simulate(() => copy_home())
    if run.exit_code == 0 { power_loss() }
    if run.exit_code == 0 or report_lines()[0] == "The copy is complete." {
      comparison.expect_copy_to_match(model, world, had_faults: Sim.has_faults())
    }

    expect copy_home().exit_code == 0
    power_loss()
    comparison.expect_copy_to_match(model, world)
  })
}

test "a picture whose link makes it another's twin keeps its file after a kill" {
  expect_like_model(
    [
      [:withhold_or_release(:p), :hang_after(1)],
      [:replace_picture(:r, :dawn), :withhold_or_release(:s), :fail_to_list(:c), :hang_after(1)],
    ],
    first_killed_after: 0,
  )
}

// ## Exports after downloads

fn export_home() -> CommandResult { run_command("--export out home") }

test "an export is incomplete if the last download couldn't list an album, or read an entry" {
  with_service(() => {
    expect copy_home().exit_code == 0
    is_unlisted = each(false, true)
    if is_unlisted {
      Peers.break_album("best")
    } else {
      Peers.garble("top", "cat", Flaw { field: :name, value: "null" })
    }

    expect copy_home().exit_code == 1
    since = checkpoint()
    run = export_home()
    expect run.exit_code == 1 and run.stdout.ends_with("Exported 5. The export is incomplete.\n")
    expect since.outgoing_calls("GET").is_empty() and run.stderr.lines().size == 1
    expect run.stderr.starts_with(
      if is_unlisted {
        "portfolio: Best may lack something, since the last download couldn't list it: "
      } else {
        "portfolio: the top level may lack something, since the last download couldn't read the entry for its picture 1 (id cat): "
      }
    )
  })
}

test "an album's export is only held to its own listing, which its parent's failure prevents" {
  with_service(() => {
    expect copy_home().exit_code == 0
    Peers.break_album("travel")
    expect copy_home().exit_code == 1
    expect run_command("--export best --album Best home").exit_code == 0
    run = run_command("--export out --album Iceland home")
    expect run.exit_code == 1 and run.stderr.starts_with("portfolio: Iceland may lack something")
  })
}

test "damage that an export finds in a removed picture is reported by every later download" {
  with_wedding(() => {
    expect copy_home().exit_code == 0 and export_home().exit_code == 0
    Peers.remove("p2")
    expect copy_home().exit_code == 0
    write_file("home/pictures/IMG_2.jpg", "??cture 2")
    expect export_home().exit_code == 0 and read_file("out/Wedding/003 IMG_2.jpg") == "picture 2"
    for _ in 0..2 {
      expect copy_home().exit_code == 1
      expect lost_files()[0].starts_with("pictures/IMG_2.jpg is changed")
    }

    expect export_home().stderr.contains("003 IMG_2.jpg stays")
  })
}

test "a file that the record has as lost is missing from an export until it's restored" {
  with_removed_picture(() => {
    remove_file("home/pictures/IMG_1.jpg")
    expect copy_home().exit_code == 0
    command = "--export out --removed home"
    expect run_command(command).stderr.ends_with("is missing: pictures/IMG_1.jpg is absent\n")
    write_file("home/pictures/IMG_1.jpg", "??cture 1")
    expect run_command(command).stderr.ends_with("is missing: pictures/IMG_1.jpg is changed\n")
    write_file("home/pictures/IMG_1.jpg", "picture 1")
    expect run_command(command).exit_code == 0
    expect read_file("out/Wedding/005 IMG_1.jpg") == "picture 1"
  })
}

test "an export and a download that start together take turns, or say that the folder is busy" {
  with_wedding(() => {
    expect copy_home().exit_code == 0
    Peers.upload(5, "w")
    (download, exporting) =
      simulate(only: [], () => tasks.all(() => copy_home(), () => export_home()))
    runs = [download, exporting]
    expect runs.any(run => run.exit_code == 0)
    expect runs.all(
      run => run.exit_code == 0 or (run.exit_code == 3 and run.stderr.contains("another run"))
    )
  })
}

test "a picture that an export found damaged is downloaded again, as after --verify" {
  with_wedding(() => {
    expect copy_home().exit_code == 0
    write_file("home/pictures/IMG_1.jpg", "??cture 1")
    expect export_home().exit_code == 1
    power_loss()
    expect copy_home().exit_code == 0 and row_of("p1").path == "pictures/IMG_1 (2).jpg"
  })
}

// ## An album's export, after things have moved

// Wedding had Drafts, which had IMG_1, IMG_4 and Keepers. She has since moved IMG_1 and Keepers to
// Private, and deleted Drafts. The scene makes the download that finds this.
fn with_deleted_drafts(scene: fn()) {
  with_wedding(() => {
    Peers.put_album("top", FakeAlbum { title: "", albums: ["w", "private"] })
    Peers.put_album("w", FakeAlbum { title: "Wedding", albums: ["drafts"], pictures: ["p0"] })
    Peers.put_album("drafts", FakeAlbum {
      title: "Drafts",
      albums: ["kept"],
      pictures: ["p1", "p4"],
    })

    Peers.put_album("kept", FakeAlbum { title: "Keepers", pictures: ["p2"] })
    Peers.put_album("private", FakeAlbum { title: "Private" })
    expect copy_home().exit_code == 0

    Peers.put_album("w", FakeAlbum { title: "Wedding", pictures: ["p0"] })
    Peers.put_album("private", FakeAlbum { title: "Private", albums: ["kept"], pictures: ["p1"] })
    Peers.put_album("kept", FakeAlbum { title: "Other client", pictures: ["p2", "p3"] })
    Peers.put_picture("p1", FakePicture {
      name: "IMG_1.jpg",
      bytes: "picture 1",
      caption: "private note",
    })

    scene()
  })
}

fn export_with_removed(album: Str) -> CommandResult {
  run_command("--export out --album {album} --removed home")
}

fn expect_only_weddings_own() {
  expect exported() == ["001 IMG_0.jpg: picture 0", "Drafts/001 IMG_4.jpg: picture 4"]
  expect rows_in("Drafts/captions.csv") == ["1,001 IMG_4.jpg,IMG_4.jpg,cap 4"]
  expect folders_below("out") == ["Drafts"]
  for word in ["IMG_1", "IMG_2", "IMG_3", "p1", "kept", "Other client", "private note"] {
    expect files_below("out").all((path, text) => not (path + text).contains(word))
  }
}

test "a removed album leaves out what was found elsewhere, even if that has since been removed" {
  with_deleted_drafts(() => {
    expect copy_home().exit_code == 0
    if each(false, true) {
      Peers.put_album("private", FakeAlbum { title: "Private" })
      expect copy_home().exit_code == 0
    }

    stdout =
      "Wrote 001 IMG_0.jpg\nWrote Drafts/001 IMG_4.jpg\nExported 2. The export is complete.\n"
    expect export_with_removed("Wedding") == CommandResult { stdout }
    expect_only_weddings_own()
  })
}

test "a later export takes back what has been found elsewhere" {
  with_deleted_drafts(() => {
    expect export_with_removed("Wedding").exit_code == 0 and exported().size == 4
    expect copy_home().exit_code == 0
    stdout = "Wrote Drafts/001 IMG_4.jpg\nExported 1. The export is complete.\n"
    expect export_with_removed("Wedding") == CommandResult { stdout }
    expect_only_weddings_own()
  })
}

test "a removed album that she names keeps its own pictures, but not an album that has moved" {
  with_deleted_drafts(() => {
    expect copy_home().exit_code == 0 and export_with_removed("Drafts").exit_code == 0
    expect exported() == ["001 IMG_1.jpg: picture 1", "002 IMG_4.jpg: picture 4"]
    expect folders_below("out").is_empty()
  })
}

test "the pages and the whole library's export still have all that a removed album held" {
  with_deleted_drafts(() => {
    expect copy_home().exit_code == 0
    drafts = page_at("albums/Drafts.html").current
    expect drafts.pictures.size == 2 and drafts.albums.size == 1
    stdout = """
      Wrote Wedding/001 IMG_0.jpg
      Wrote Wedding/Drafts/001 IMG_1.jpg
      Wrote Wedding/Drafts/002 IMG_4.jpg
      Wrote Wedding/Drafts/Other client/001 IMG_2.jpg
      Wrote Wedding/Drafts/Other client/002 IMG_3.jpg
      Wrote Private/001 IMG_1.jpg
      Wrote Private/Other client/001 IMG_2.jpg
      Wrote Private/Other client/002 IMG_3.jpg
      Exported 8. The export is complete.

      """
    expect run_command("--export out --removed home") == CommandResult { stdout }
  })
}

test "while a listing has gaps, what went missing is added, but not what was found elsewhere" {
  with_deleted_drafts(() => {
    Peers.put_album("top", FakeAlbum { title: "", albums: ["w", "private", "broken"] })
    Peers.put_album("broken", FakeAlbum { title: "Broken" })
    Peers.break_album("broken")
    expect copy_home().exit_code == 1 and export_with_removed("Wedding").exit_code == 1
    expect_only_weddings_own()
  })
}

test "what an earlier release found elsewhere is still left out once it has been removed" {
  with_deleted_drafts(() => {
    expect copy_home().exit_code == 0
    saved = text_of(".portfolio/library.json").replace(`,"knows_moves":true`, "")
    pieces = saved.split_text(`,"moved":`).list()
    write_file(record_path, pieces[0] + pieces[1..].filter_map(piece => piece.cut('}').1).join(""))
    Peers.put_album("private", FakeAlbum { title: "Private" })
    expect copy_home().exit_code == 0 and export_with_removed("Wedding").exit_code == 0
    expect_only_weddings_own()
  })
}

test "an album that can't be listed keeps what it shared, but not what has turned up elsewhere" {
  with_service(() => {
    expect copy_home().exit_code == 0
    Peers.put_album("best", FakeAlbum { title: "Best", pictures: ["puffin", "geyser"] })
    Peers.break_album(each("travel", "iceland"))
    expect copy_home().exit_code == 1
    expect run_command("--export out --album Iceland home").exit_code == 1
    expect exported() == ["001 puffin.jpg: a puffin", "002 aurora.jpg: northern lights"]
  })
}

// Only these changes bear on what's in an album's export.
type Move =
  | picture(library_model.PictureId, to: Place?, stays: Bool)
  | album(AlbumId, to: Place?, stays: Bool)
  | fail_to_list(AlbumId)

fn Move.change(self) -> library_model.Change {
  match self {
    :picture(id, none, _) => :remove_picture(id)
    :picture(id, some(to), stays) => if stays {
      :add_picture(id, to)
    } else {
      :move_picture(id, to)
    }
    :album(id, none, _) => :remove_album(id)
    :album(id, some(to), stays) => if stays { :add_album(id, to) } else { :move_album(id, to) }
    :fail_to_list(id) => :fail_to_list(id)
  }
}

// Each folder of the export in out/`album`, in the form of `Model.export_of`.
fn folders_exported(album: Str) -> List<Text> {
  files_below("out/{album}").keys().filter_map(path => {
    folder = try path.strip_suffix("captions.csv")
    rows = rows_in("{album}/{path}").map(row => copy row.split(',').list()[2..].join(","))
    "{folder}: {rows.join("; ")}"
  })
}

test "whatever moves, and whatever is removed, each album's export has just what the model's does" (
  days: [[Move; 3]; 5],
) {
  set_time_limit(120s)
  with_service(() => {
    var world = World.new(), model = Model {}
    expect_run_like_model(world, edit model)
    for moves in days {
      world.start_day(moves.map(move => move.change()))
      expect_run_like_model(world, edit model)
      for id in AlbumId.all {
        expect run_command("--export out/{id} --album {id} --removed home").exit_code is 0 | 1
        expect folders_exported(id.name).sorted() == model.export_of(id.name).sorted()
      }
    }
  })
}
