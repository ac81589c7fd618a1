// These tests run the real main against the fake service, on a simulated disk, network and clock.
import file_details
import json
import sim { Sim }
import system
import tasks
import server/scenarios {
  CommandResult, Peers, checkpoint, main_host, power_loss, read_file, remove_file, run_command,
  set_peer, start_command, wait, write_file,
}
import ./tests/helpers/comparison { expect_run_like_model }
import ./tests/helpers/exported { exported, files_below, folders_below, rows_in }
import ./tests/helpers/fake_service { FakeAlbum, FakePicture, Flaw, Service, hash }
import ./tests/helpers/files_model { Event, FilesModel }
import ./tests/helpers/model as library_model { AlbumId, Few, Model, Place, World }
import ./tests/helpers/runs { copy_home, run_until_hang, verify_home, with_service }
import ./tests/helpers/scenes {
  has_large, large_bytes, large_size, record_path, sample_pictures, wedding_tile,
  with_large_picture, with_removed_picture, with_wedding,
}
import ./tests/helpers/visitor {
  Tile, caption_rows, files_in, lost_files, page_at, report_lines, row_of, saved_pictures, text_of,
}

with scenarios, Peers = Service.sample()

test "a token that's refused or empty is reported" {
  with_service(() => {
    refused = run_command("CATALOG_TOKEN=wrong home")
    expect refused.exit_code == 3 and refused.stderr.contains("401")
    empty = run_command("CATALOG_TOKEN= home")
    expect empty.exit_code == 2 and empty.stderr.contains("CATALOG_TOKEN")
  })
}

test "a missing folder or file server is a mistake in the command" {
  with_service(() => {
    expect run_command("").exit_code == 2
    run = run_command("FILES_URL= home")
    expect run.exit_code == 2 and run.stderr.contains("FILES_URL")
  })
}

// ## The folder

test "a damaged record is reported, and not overwritten" {
  with_service(() => {
    expect copy_home().exit_code == 0
    damaged = each("\{", `{"top": {"contents": {"pictures": ["unknown"]}}}`)
    write_file("home/.portfolio/library.json", damaged)
    run = copy_home()
    expect run.exit_code == 3 and run.stderr.contains("library.json is damaged")
    expect read_file("home/.portfolio/library.json") == damaged
  })
}

test "of several runs at once, one does the work and the others say that it's busy" {
  with_service(() => {
    set_peer("catalog", :slow(1s))
    runs = simulate(only: [], () => tasks.map_index(3, _ => copy_home()))
    expect runs.count(run => run.exit_code == 0) == 1
    expect runs.count(run => run.exit_code == 3 and run.stderr.contains("another run")) == 2
  })
}

// A network disk may make one in every folder.
test "someone else's folder among the parts doesn't stop a run" {
  with_service(() => {
    write_file("home/.portfolio/parts/@eaDir/thumbnail", "small")
    expect copy_home().exit_code == 0
  })
}

test "wherever someone else puts a folder, it's left alone and the copy is made" {
  with_service(() => {
    if each(false, true) { expect copy_home().exit_code == 0 }
    place = each(
      "@eaDir",
      ".portfolio/@eaDir",
      ".portfolio/parts/@eaDir",
      "albums/@eaDir",
      "albums/Trips.html",
      "pictures/@eaDir",
      "pictures/cat (version 2).jpg",
    )
    write_file("home/{place}/thumbnail", "a CAT")
    Peers.replace("cat", "a CAT")
    Peers.put_album("travel", FakeAlbum { title: "Trips", albums: ["iceland"] })
    expect copy_home().exit_code == 0 and text_of("{place}/thumbnail") == "a CAT"
  })
}

// ## Changes on the disk

test "a picture that was deleted or edited is downloaded again, and the edit is kept" {
  with_service(() => {
    expect copy_home().exit_code == 0
    remove_file("home/pictures/geyser.jpg")
    write_file("home/pictures/cat.jpg", "cropped")
    expect copy_home().exit_code == 0
    expect text_of("pictures/geyser.jpg") == "a geyser"
    expect text_of("pictures/cat.jpg") == "cropped" and text_of("pictures/cat (2).jpg") == "a cat"
  })
}

test "--verify notices damage that leaves the size alone" {
  with_service(() => {
    expect copy_home().exit_code == 0
    write_file("home/pictures/cat.jpg", "a cow")
    expect run_command("--verify home").stdout.contains("Downloaded 1")
    expect text_of("pictures/cat (2).jpg") == "a cat"
  })
}

test "nothing is downloaded again after a file is renamed or the record is lost" {
  with_service(() => {
    expect copy_home().exit_code == 0
    remove_file("home/pictures/cat.jpg")
    write_file("home/pictures/Tibbles.jpg", "a cat")
    if each(false, true) { write_file("home/pictures/Tibbles copy.jpg", "a cat") }
    if each(false, true) { remove_file("home/.portfolio/library.json") }
    run = copy_home()
    expect run.exit_code == 0 and run.stdout.contains("Downloaded 0") and Peers.bytes_sent == 36
  })
}

// ## Losing the record

const first_recovery = "captions (before recovery).csv"

// The tables that runs have set aside.
fn recoveries() -> List<Text> {
  paths = main_host().edit_disk(disk => disk.files.keys())
  names = paths.sorted().filter_map(path => copy try path.cut_text("home/").1)
  names.filter(name => name.starts_with("captions ("))
}

test "when a damaged record is deleted, the next run keeps the old captions" {
  with_removed_picture(() => {
    captions = text_of("captions.csv")
    write_file(record_path, text_of(".portfolio/library.json")[..40])
    stopped = copy_home()
    expect stopped.exit_code == 3 and stopped.stderr.contains("You can delete it")
    expect stopped.stderr.contains(first_recovery) and recoveries().is_empty()

    remove_file(record_path)
    run = copy_home()
    expect run.exit_code == 0 and run.stdout.contains("Downloaded 0")
    expect text_of(first_recovery) == captions and captions.contains("cap 1")
    expect run.stdout.contains(first_recovery)
    expect copy_home().exit_code == 0 and recoveries() == [first_recovery]

    remove_file(record_path)
    second = "captions (before recovery) (2).csv"
    expect copy_home().stdout.contains(second) and recoveries() == [second, first_recovery]
    expect text_of(first_recovery) == captions
  })
}

test "whatever fails after the record is lost, the old captions are kept, once and unchanged" {
  set_time_limit(120s)
  with_removed_picture(() => {
    captions = text_of("captions.csv")
    write_file("home/Captions (before recovery).csv", "her own")
    remove_file(record_path)
    power_loss()
    _ = simulate(() => copy_home())
    expect (recoveries() + ["captions.csv"]).any(name => read_file("home/{name}") == captions)

    expect copy_home().exit_code == 0
    power_loss()
    expect recoveries().map(name => text_of(name)) == [captions]
    expect text_of("Captions (before recovery).csv") == "her own"
  })
}

test "the old captions are kept even if they can't be read" {
  with_removed_picture(() => {
    captions = text_of("captions.csv")
    file_details.chmod("home/captions.csv", 0)
    remove_file(record_path)
    expect copy_home().exit_code == 0 and text_of(first_recovery) == captions
  })
}

type Mishap = remove_picture | lose_record | damage_record | run | run_refused | run_killed
type History = List<Mishap> where it.size <= 10

test "however often the record is lost, no caption is, and no table that was set aside changes" (
  history: History,
) {
  with_wedding(() => {
    expect copy_home().exit_code == 0
    var kept = Map<Text, Text>()
    for at, mishap in history + [Mishap.lose_record, :run] {
      match mishap {
        :remove_picture => Peers.remove("p{at % 5}")
        :lose_record => if read_file(record_path) is not none { remove_file(record_path) }
        :damage_record => write_file(record_path, "\{")
        :run => _ = copy_home()
        :run_refused => _ = run_command("CATALOG_TOKEN=wrong home")
        :run_killed => {
          Peers.upload(5 + at, "w")
          _ = run_until_hang(0)
        }
      }

      for name in recoveries() { _ = kept.get_or_insert(name, text_of(name)) }
      expect kept.all((name, captions) => text_of(name) == captions)
      tables = kept.values() + [text_of("captions.csv")]
      for number in 0..5 {
        expect tables.any(captions => captions.contains(",cap {number},"))
      }
    }
  })
}

// ## Files that can't be downloaded again

test "a removed picture's damaged file makes the copy incomplete until it's restored" {
  with_removed_picture(() => {
    write_file("home/pictures/IMG_1.jpg", "??cture 1")
    for command in ["--verify home", "home"] {
      expect run_command(command).exit_code == 1 and row_of("p1").path is none
      expect report_lines().join("\n") == """
        The copy is incomplete: 1 removed picture is damaged.

        Files that aren't as they were saved:
          pictures/IMG_1.jpg is changed (id p1, removed from the service): restore it, or take it out of pictures/

        Removed from the service, and its last version isn't here:
          IMG_1.jpg (id p1)
        """
    }

    write_file("home/pictures/IMG_1.jpg", "picture 1")
    expect verify_home().exit_code == 0 and lost_files().is_empty()
    expect page_at("albums/Wedding.html").former.pictures == [wedding_tile(1)]
    expect row_of("p1").path == "pictures/IMG_1.jpg"
  })
}

// IMG_0 was replaced, but only a preview was on offer, and then it left the service.
fn with_only_earlier_version(scene: fn()) {
  with_wedding(() => {
    expect copy_home().exit_code == 0
    Peers.replace("p0", "withheld")
    Peers.set_quirk("p0", :preview_only)
    expect copy_home().exit_code == 1
    Peers.remove("p0")
    expect copy_home().exit_code == 0
    scene()
  })
}

test "a removed picture's row gives an earlier version if its last isn't here, but no export does" {
  with_only_earlier_version(() => {
    row = "pictures/IMG_0.jpg,IMG_0.jpg,cap 0,no,p0,{hash("picture 0")}"
    expect text_of("captions.csv").lines().has(row)
    expect run_command("--export out --removed home").exit_code == 1
    expect rows_in("Wedding/captions.csv")[4] == "5,,IMG_0.jpg,cap 0"
  })
}

test "damage to a removed picture's only version makes the copy incomplete until it's dealt with" {
  with_only_earlier_version(() => {
    write_file("home/pictures/IMG_0.jpg", "??cture 0")
    for command in ["--verify home", "home"] {
      run = run_command(command)
      expect run.exit_code == 1 and row_of("p0").path is none and row_of("p0").sha256 == ""
      expect run.stdout.ends_with(
        "Downloaded 0. The copy is incomplete: 1 removed picture is damaged.\n"
      )
      expect lost_files() == [
        "pictures/IMG_0.jpg is changed (id p0, an earlier version): restore it, or take it out of pictures/",
      ]
      expect run_command("--prune home").exit_code == 1
    }

    is_restored = each(false, true)
    remove_file("home/pictures/IMG_0.jpg")
    if is_restored { write_file("home/pictures/IMG_0.jpg", "picture 0") }
    expect verify_home().exit_code == 0 and (row_of("p0").path is not none) == is_restored
  })
}

test "pruning doesn't forget that another picture's file was moved over a picture's only version" {
  with_only_earlier_version(() => {
    remove_file("home/pictures/IMG_2.jpg")
    write_file("home/pictures/IMG_0.jpg", "picture 2")
    expect verify_home().exit_code == 1 and run_command("--prune home").exit_code == 1
    expect copy_home().exit_code == 1
  })
}

test "a picture's only version can be restored, though a pruning once set out to delete it" {
  with_wedding(() => {
    expect copy_home().exit_code == 0
    Peers.replace("p0", "second")
    expect copy_home().exit_code == 0
    file_details.chmod("home/pictures", 0x16d)
    expect run_command("--prune home").exit_code == 1
    file_details.chmod("home/pictures", 0x1ed)

    Peers.remove("p0")
    remove_file("home/pictures/IMG_0 (version 2).jpg")
    write_file("home/pictures/IMG_0.jpg", "bad")
    expect copy_home().exit_code == 1
    write_file("home/pictures/IMG_0.jpg", "picture 0")
    expect copy_home().exit_code == 0 and row_of("p0").path == "pictures/IMG_0.jpg"
  })
}

// It's killed as it reads the last picture.
test "damage that --verify found is reported by the next run, though it was stopped" {
  with_removed_picture(() => {
    write_file("home/pictures/IMG_1.jpg", "??cture 1")
    expect simulate(replay: "crash(Disk.read_at_yielding, 9)", () => verify_home()).exit_code == 137
    expect copy_home().exit_code == 1 and lost_files().size == 1
    expect files_in(".portfolio/parts").is_empty()
  })
}

test "whatever stops --verify once it's past a damaged file, the next run reports that file" {
  set_time_limit(120s)
  with_removed_picture(() => {
    // A read of this many bytes shows that the run has got to the next picture.
    Peers.replace("p2", "x".repeat(77))
    expect copy_home().exit_code == 0
    write_file("home/pictures/IMG_1.jpg", "??cture 1")
    power_loss()

    earlier = Disk.read_at_yielding.calls.size
    _ = simulate(() => verify_home())
    is_past = Disk.read_at_yielding.calls[earlier..].any(call => call.result is some(:ok(77)))
    expect is_past or Sim.has_faults()
    if is_past { expect copy_home().exit_code == 1 and lost_files().size == 1 }

    write_file("home/pictures/IMG_1.jpg", "picture 1")
    expect copy_home().exit_code == 0
  })
}

test "once the damaged file is deleted, it's only reported, and its caption stays" {
  with_removed_picture(() => {
    write_file("home/pictures/IMG_1.jpg", "??cture 1")
    expect verify_home().exit_code == 1
    remove_file("home/pictures/IMG_1.jpg")
    expect copy_home().exit_code == 0
    expect lost_files() == ["pictures/IMG_1.jpg is absent (id p1, removed from the service)"]
    expect page_at("albums/Wedding.html").former.pictures
      == [Tile { ..wedding_tile(1), path: none }]
    expect row_of("p1").caption == "cap 1"
  })
}

test "a removed picture's file counts as changed if another picture's is moved over it" {
  with_removed_picture(() => {
    remove_file("home/pictures/IMG_2.jpg")
    write_file("home/pictures/IMG_1.jpg", "picture 2")
    expect verify_home().exit_code == 1 and copy_home().exit_code == 1
    expect lost_files()[0].starts_with("pictures/IMG_1.jpg is changed")
  })
}

test "an earlier version that's away for a run comes back to its page" {
  with_wedding(() => {
    expect copy_home().exit_code == 0
    Peers.replace("p0", "second")
    expect copy_home().exit_code == 0
    remove_file("home/pictures/IMG_0.jpg")
    expect copy_home().exit_code == 0
    expect lost_files() == ["pictures/IMG_0.jpg is absent (id p0, an earlier version)"]

    write_file("home/pictures/IMG_0.jpg", "picture 0")
    expect copy_home().exit_code == 0 and lost_files().is_empty()
    expect page_at("albums/Wedding.html").current.pictures[0].paths()
      == ["pictures/IMG_0.jpg", "pictures/IMG_0 (version 2).jpg"]
  })
}

test "a new version's number follows the highest, though an earlier version is away" {
  with_wedding(() => {
    expect copy_home().exit_code == 0
    Peers.replace("p0", "second")
    expect copy_home().exit_code == 0
    remove_file("home/pictures/IMG_0.jpg")
    expect copy_home().exit_code == 0
    expect lost_files() == ["pictures/IMG_0.jpg is absent (id p0, an earlier version)"]

    Peers.replace("p0", "third")
    expect copy_home().exit_code == 0 and row_of("p0").path == "pictures/IMG_0 (version 3).jpg"
    write_file("home/pictures/IMG_0.jpg", "picture 0")
    expect copy_home().exit_code == 0 and lost_files().is_empty()
    expect page_at("albums/Wedding.html").current.pictures[0].paths()
      == ["IMG_0", "IMG_0 (version 2)", "IMG_0 (version 3)"].map(stem => "pictures/{stem}.jpg")
  })
}

// The files that an earlier release recorded for a picture, and the name of its next version.
table OldRecord | files: List<Text>                                      | next: Str {
  whole         | ["IMG_0.jpg", "IMG_0 (version 2).jpg"]                 | "IMG_0 (version 3).jpg"
  with_a_gap    | ["IMG_0 (version 3).jpg"]                              | "IMG_0 (version 4).jpg"
  repeated      | ["IMG_0 (version 2).jpg", "IMG_0 (version 2) (2).jpg"] | "IMG_0 (version 3).jpg"
  renamed       | ["Rings.jpg", "Vows.jpg"]                              | "IMG_0 (version 3).jpg"
}

test "the numbers carry on from an earlier release's record" {
  with_wedding(() => {
    case = each(OldRecord.all)
    for name in case.files { write_file("home/pictures/{name}", name) }
    originals = case.files.map(
      name => json.object().put("size", name.size).put("sha256", hash(name)).finish()
    )
    files = List.filled_by(
      case.files.size,
      at => json.object().put("name", case.files[at]).raw("original", originals[at]).finish(),
    )
    picture = json.object()
      .put("name", "IMG_0.jpg")
      .put("caption", "")
      .raw("original", originals[0])
      .raw_list("files", files)
    write_file(
      record_path,
      json.object().object("pictures", json.object().object("p0", picture)).finish(),
    )

    expect copy_home().exit_code == 0 and row_of("p0").path == "pictures/{case.next}"
    expect page_at("albums/Wedding.html").current.pictures[0].earlier_versions
      == case.files.map(name => "pictures/{name}")
  })
}

test "the numbers carry on after the record is lost, whatever the picture is called" {
  with_wedding(() => {
    stem = each("IMG_0", "Draft (version 7)", "Draft (2)")
    for number in 1..=3 {
      Peers.put_picture("p0", FakePicture { name: "{stem}.jpg", bytes: "take {number}" })
      label = if number == 1 { "" } else { " (version {number})" }
      expect copy_home().exit_code == 0 and row_of("p0").path == "pictures/{stem}{label}.jpg"
      remove_file(record_path)
      expect copy_home().exit_code == 0
    }
  })
}

test "an absent file's name is kept for it, so restoring it overwrites nothing" {
  with_removed_picture(() => {
    remove_file("home/pictures/IMG_1.jpg")
    Peers.upload(5, "w")
    Peers.put_picture("p5", FakePicture { name: "IMG_1.jpg", bytes: "picture 5" })
    expect copy_home().exit_code == 0 and row_of("p5").path == "pictures/IMG_1 (2).jpg"
  })
}

data Visit { events: [Event; 3], verify: Bool }

test "whatever she does to the files, each run reports and offers them as the model does" (
  visits: [Visit; 8],
) {
  set_time_limit(120s)
  with_service(() => {
    var model = FilesModel.new()
    expect_run_like_files_model(edit model, verify: false)
    for visit in visits {
      for event in visit.events { model.apply(event) }
      expect_run_like_files_model(edit model, visit.verify)
    }
  })
}

// The model doesn't follow the notes of damage that a pruning leaves, so a --verify comes next.
test "whatever she does to the files, each pruning deletes and leaves them as the model does" (
  visits: [(files_model.PictureId, library_model.Word, [Event; 2], Bool); 8],
) {
  set_time_limit(120s)
  with_service(() => {
    var model = FilesModel.new()
    expect_run_like_files_model(edit model, verify: false)
    for (id, word, events, prunes) in visits {
      model.apply(:replace(id, word))
      for event in events { model.apply(event) }
      if prunes {
        before = files_model.on_disk()
        model.expect_pruning(before, run_command("--prune home"))
      }

      expect_run_like_files_model(edit model, verify: prunes)
    }
  })
}

fn expect_run_like_files_model(edit model: FilesModel, verify: Bool) {
  top = FakeAlbum { title: "", pictures: model.listed() }
  Peers.put_library(Map.of_pairs([("top", top)]), model.pictures, Set())
  before = files_model.on_disk()
  run = if verify { verify_home() } else { copy_home() }
  model.expect_run(before, verify, run.exit_code)
}

// ## Files that can't be read

test "an unreadable picture is downloaded again, and an unreadable file of hers is left alone" {
  with_wedding(() => {
    expect copy_home().exit_code == 0
    write_file("home/albums/notes.txt", "her own")
    file_details.chmod("home/pictures/IMG_0.jpg", 0)
    file_details.chmod("home/albums/notes.txt", 0)
    Peers.upload(5, "w")
    expect verify_home().exit_code == 0 and text_of("albums/notes.txt") == "her own"
    for name in ["IMG_0", "IMG_0 (2)"] { expect text_of("pictures/{name}.jpg") == "picture 0" }
    expect row_of("p0").path == "pictures/IMG_0 (2).jpg" and row_of("p5").path is not none
  })
}

// A removed picture, an earlier version, files of hers and a stopped run's leavings are all there,
// and a new picture is waiting.
fn with_every_kind_of_file(scene: fn()) {
  with_removed_picture(() => {
    Peers.replace("p0", "second")
    expect copy_home().exit_code == 0
    write_file("home/pictures/hers.jpg", "her photo")
    write_file("home/albums/notes.txt", "her own")
    write_file("home/.portfolio/parts/{hash("picture 5")}", each("pict", "picture 5"))
    Peers.upload(5, "w")
    scene()
  })
}

test "whichever file but the record can't be read, the new picture comes home" {
  with_every_kind_of_file(() => {
    paths = main_host().edit_disk(disk => disk.files.keys()).sorted()
    path = each(paths.filter(path => path != record_path))
    (before, verify) = (read_file(path), each(false, true))
    is_hers = path.starts_with("home/pictures/") or path.starts_with("home/albums/")

    // On a failing disk, even looking a name up may fail.
    is_hidden = is_hers and each(false, true)
    if is_hidden {
      main_host().edit_disk(disk => disk.denied.push(path))
    } else {
      file_details.chmod(system.any_path(path), 0)
    }

    run = if verify { verify_home() } else { copy_home() }
    is_damaged = path == "home/pictures/IMG_1.jpg" and (verify or is_hidden)
    expect run.exit_code == if is_damaged { 1 } else { 0 }
    expect row_of("p5").path is some(saved) and text_of(saved) == "picture 5"
    if is_hers { expect read_file(path) == before }
  })
}

test "a stopped run's note that has lost its permissions doesn't stop its picture being saved again" {
  with_wedding(() => {
    expect run_until_hang(1) is none
    remove_file("home/pictures/IMG_0.jpg")
    for name in files_in(".portfolio/parts") {
      file_details.chmod("home/.portfolio/parts/{name}", 0)
    }

    expect copy_home().exit_code == 0 and row_of("p0").path == "pictures/IMG_0.jpg"
  })
}

// ## A small disk

fn leave_free(bytes: Int) {
  main_host().edit_disk(disk => { disk.free_bytes = bytes })
}

fn leave_part(version: Str, size: Int) {
  write_file("home/.portfolio/parts/{hash(large_bytes(version))}", large_bytes(version)[..size])
}

test "a part of a replaced version doesn't keep the disk full for good" {
  with_large_picture(() => {
    leave_part("v0", 200_000)
    leave_free(200_000)
    _ = copy_home()
    expect copy_home().exit_code == 0 and has_large("large.tif", "v1")
  })
}

test "a whole part that an earlier run left doesn't need twice its room" {
  with_large_picture(() => {
    leave_part("v1", large_size)
    leave_free(100_000)
    expect copy_home().exit_code == 0 and has_large("large.tif", "v1")
  })
}

// The first run may find the disk full, but then it has to make room.
test "whatever parts are left, a disk with room for the copy gets it within two runs" {
  with_large_picture(() => {
    (stale, wanted) = (each(0, 100_000, large_size - 1), each(0, 100_000, large_size))
    leave_part("v0", stale)
    leave_part("v1", wanted)
    leave_free(max(large_size + 20_000 - stale - wanted, 0))
    _ = copy_home()
    expect copy_home().exit_code == 0 and has_large("large.tif", "v1")
    if wanted < large_size { expect Peers.range_starts.all(start => start >= wanted) }
  })
}

// On a FAT32 disk, it's 4 GB.
fn limit_files_to(bytes: Int) {
  main_host().edit_disk(disk => { disk.max_file_size = bytes })
}

test "a file that's too large for the disk doesn't hold up the others" {
  with_service(() => {
    Peers.replace("cat", large_bytes("v1"))
    limit_files_to(100_000)
    expect copy_home().exit_code == 1 and saved_pictures().size == 3
  })
}

type NearLimit = Int where 19_998 <= it <= 20_002
type NearLimits = List<NearLimit> where it.size <= 7

test "all that the disk can hold is saved, and the rest is reported until it can" (
  sizes: NearLimits,
) {
  with_service(() => {
    Peers.fill(count: sizes.size, size: 2)
    for at, size in sizes { Peers.replace("p{at}", "p{at}".pad_end(size)) }
    limit_files_to(20_000)
    expect copy_home().exit_code == if sizes.all(size => size <= 20_000) { 0 } else { 1 }
    for at, size in sizes {
      expect files_in("pictures").has("p{at}.jpg") == (size <= 20_000)
      expect text_of("report.txt").contains("(id p{at}): it's too large") == (size > 20_000)
    }

    limit_files_to(30_000)
    expect copy_home().exit_code == 0 and files_in("pictures").size == sizes.size
  })
}

// ## Crashes and faults

test "whatever fails, only originals are saved, and the next run finishes without repeats" {
  with_service(() => {
    _ = simulate(() => copy_home())
    saved = saved_pictures()
    expect saved.all(file => sample_pictures.has(file))

    since = checkpoint()
    expect copy_home().exit_code == 0
    for file in saved {
      expect since.outgoing_calls("GET /{file.cut('.').0}").is_empty()
    }

    power_loss()
    expect saved_pictures() == sample_pictures
  })
}

test "whatever fails in a later run, nothing that was saved is lost" {
  with_service(() => {
    expect copy_home().exit_code == 0
    Peers.replace("cat", "a CAT")
    Peers.put_album("iceland", FakeAlbum { title: "Ísland", pictures: ["aurora"] })
    _ = simulate(() => copy_home())
    expect sample_pictures.all(file => saved_pictures().has(file))

    expect copy_home().exit_code == 0
    expect saved_pictures() == (sample_pictures + ["cat (version 2).jpg: a CAT"]).sorted()
  })
}

test "whatever fails while a large original is replaced, each saved file is one whole version" {
  set_time_limit(120s)
  with_large_picture(() => {
    _ = simulate(
      () => tasks.all(
        () => copy_home(),
        () => {
          wait(30s)
          Peers.replace("large", large_bytes("v2"))
        },
      )
    )
    expect copy_home().exit_code == 0
    expect files_in("pictures") == ["large.tif"] and has_large("large.tif", "v2")
  })
}

test "a version that only a link named is found after a kill, even if it's then removed" {
  with_service(() => {
    Peers.set_quirk("puffin", :preview_only)
    Peers.set_quirk("geyser", :preview_only)
    expect copy_home().exit_code == 1

    Peers.break_album("best")
    Peers.break_album("iceland")
    Peers.put_picture("puffin", FakePicture { name: "puffin.jpg", bytes: "a PUFFIN" })
    Peers.set_quirk("geyser", :usual)
    expect run_until_hang(1) is none and saved_pictures().has("puffin.jpg: a PUFFIN")

    Peers.put_album("top", FakeAlbum { title: "" })
    expect copy_home().exit_code == 0
    expect page_at("albums/Best.html").current.pictures
      == [Tile { name: "puffin.jpg", caption: "Lunch time", path: "pictures/puffin.jpg" }]
  })
}

test "a long run saves its record as it goes" {
  with_service(() => {
    Peers.fill(count: 10, size: 1000)
    Peers.set_speed(100)
    run = start_command("home")
    wait(5s)
    at_first = text_of(".portfolio/library.json")
    wait(80s)
    expect run.exit_code() is none and text_of(".portfolio/library.json") != at_first
    expect run.wait_for_exit(1m) == 0
  })
}

// The cat only has a preview, and the puffin has the same bytes.
fn with_twins(scene: fn()) {
  with_service(() => {
    Peers.set_quirk("cat", :preview_only)
    Peers.replace("puffin", "a cat")
    scene()
  })
}

test "a file that's found again isn't given to another picture with the same bytes" {
  with_twins(() => {
    if each(true, false) {
      expect run_until_hang(1) is none
    } else {
      expect copy_home().exit_code == 1
      remove_file("home/pictures/puffin.jpg")
      write_file("home/pictures/Lunch.jpg", "a cat")
    }

    expect copy_home().exit_code == 1
    expect Peers.file_requests == ["puffin", "geyser", "aurora"]
    expect caption_rows().filter(row => row.path is none).map(row => row.id) == ["cat"]
    expect files_in(".portfolio/parts").is_empty()
  })
}

test "a restored or renamed file goes back to the twin that had it" {
  with_wedding(() => {
    Peers.replace("p3", "picture 1")
    expect copy_home().exit_code == 0
    Peers.remove("p1")
    Peers.remove("p3")
    remove_file("home/pictures/IMG_1.jpg")
    is_away = each(false, true)
    if not is_away { expect copy_home().exit_code == 0 }
    remove_file("home/pictures/IMG_3.jpg")
    if is_away { expect copy_home().exit_code == 0 }

    path = if is_away { "pictures/IMG_3.jpg" } else { "pictures/Rings.jpg" }
    write_file("home/{path}", "picture 1")
    expect copy_home().exit_code == 0 and row_of("p3").path == path and row_of("p1").path is none
  })
}

test "a download isn't taken for another picture's lost version after a kill" {
  with_removed_picture(() => {
    Peers.replace("p0", "second")
    expect copy_home().exit_code == 0
    remove_file("home/pictures/IMG_0.jpg")
    for number in [5, 6] { Peers.upload(number, "w") }
    Peers.replace("p5", "picture 0")
    expect run_until_hang(1) is none
    expect copy_home().stdout.contains("Downloaded 1") and row_of("p5").path == "pictures/IMG_5.jpg"
  })
}

test "a part whose sync failed just before a kill is saved for good by the next run" {
  with_service(() => {
    Peers.put_album("top", FakeAlbum { title: "", pictures: ["cat"] })
    faults = "error(Disk.sync_yielding, 18, failed(other)), crash(FileControl.remove_in, 1), "
      + "late_power_loss(after_failed_sync, 1)"
    _ = simulate(replay: faults, () => copy_home())
    expect read_file("home/.portfolio/parts/{hash("a cat")}") == "a cat"

    expect copy_home().exit_code == 0 and Peers.file_requests == ["cat"]
    power_loss()
    expect saved_pictures() == ["cat.jpg: a cat"]
  })
}

test "a download that was whole when its run stopped is kept, though its picture is removed" {
  with_service(() => {
    Peers.set_quirk("cat", :status(503))
    expect copy_home().exit_code == 1
    write_file("home/.portfolio/parts/{hash("a cat")}", "a cat")
    Peers.put_album("top", FakeAlbum { title: "" })
    expect copy_home().exit_code == 0 and saved_pictures() == sample_pictures
  })
}

test "whatever fails, an original that has all arrived is kept after it leaves the service" {
  with_service(() => {
    Peers.put_album("top", FakeAlbum { title: "", pictures: ["cat"] })
    is_replaced = each(false, true)
    _ = simulate(() => copy_home())
    has_arrived = read_file("home/.portfolio/parts/{hash("a cat")}") == "a cat"
      or saved_pictures().has("cat.jpg: a cat")

    Peers.replace("cat", "a CAT")
    if not is_replaced { Peers.put_album("top", FakeAlbum { title: "" }) }
    expect copy_home().exit_code == 0
    power_loss()

    page = page_at("index.html")
    shown = (page.current.pictures + page.former.pictures).flat_map(tile => tile.paths())
    expect shown.count(path => text_of(path) == "a cat") == if has_arrived { 1 } else { 0 }
    expect shown.size == files_in("pictures").size
  })
}

test "whatever fails, a saved picture whose twin is missing isn't downloaded again" {
  with_twins(() => {
    Peers.put_album("top", FakeAlbum { title: "", pictures: ["cat", "puffin"] })
    _ = simulate(() => copy_home())
    is_saved = not saved_pictures().is_empty()
    has_whole_part = read_file("home/.portfolio/parts/{hash("a cat")}") == "a cat"
    _ = Peers.take_file_requests()
    run = copy_home()
    expect Peers.file_requests.size == if is_saved { 0 } else { 1 }

    // A download that wasn't saved is known by its checksum alone, so it's the cat's original too.
    if has_whole_part {
      expect run.exit_code == 0 and saved_pictures() == ["cat.jpg: a cat", "puffin.jpg: a cat"]
    } else {
      expect run.exit_code == 1 and saved_pictures() == ["puffin.jpg: a cat"]
    }
  })
}

// ## Against a model

type Slot = a | b | c  // With so few, the changes often meet the same picture, name or contents.
type Change = upload(id: Slot, name: Slot, bytes: Slot) | remove(Slot) | withhold(Slot) | run
type Changes = List<Change> where it.size <= 12

// The model is the set of versions that were ever on offer during a run.
test "after any changes, the copy has each version that a run could get, once" (changes: Changes) {
  with_service(() => {
    var online = Map<Slot, Slot>(), withheld = Set<Slot>(), model = Set<(Slot, Slot)>()
    for change in changes + [Change.run] {
      match change {
        :upload(id, name, bytes) => {
          online[id] = bytes
          _ = withheld.swap_remove(id)
          Peers.put_picture(id.name, FakePicture { name: "{name}.jpg", bytes: bytes.name })
        }
        :remove(id) => _ = online.swap_remove(id)
        :withhold(id) => if online.has(id) {
          withheld.add(id)
          Peers.set_quirk(id.name, :preview_only)
        }
        :run => {
          ids = online.keys().map(id => copy id.name)
          Peers.put_album("best", FakeAlbum { title: "Best", pictures: ids.reversed() })
          Peers.put_album("top", FakeAlbum { title: "", albums: ["best"], pictures: ids })
          for id, bytes in online {
            if not withheld.has(id) { model.add((id, bytes)) }
          }

          earlier = saved_pictures()
          is_whole = online.all((id, bytes) => model.has((id, bytes)))
          expect copy_home().exit_code == if is_whole { 0 } else { 1 }
          expect earlier.all(file => saved_pictures().has(file))
          expect files_in("pictures").map(name => text_of("pictures/{name}")).sorted()
            == model.map(version => copy version.1.name).sorted()
          expect Peers.bytes_sent == model.size
        }
      }
    }
  })
}

type Day = List<library_model.Change> where it.size <= 4
type Days = List<Day> where it.size <= 6

// Runs the program on the first day's library, again after each day's changes, and once more.
fn expect_like_model(days: [List<library_model.Change>], first_killed_after: Few? = none) {
  with_service(() => {
    var world = World { ..World.new(), files_until_hang: first_killed_after }, model = Model {}
    expect_run_like_model(world, edit model)
    for changes in days + [[]] {
      world.start_day(changes)
      expect_run_like_model(world, edit model)
    }
  })
}

test "as albums and pictures change, the pages, captions and report follow the model" (
  days: Days,
  first_killed_after: Few?,
) {
  expect_like_model(days, first_killed_after)
}

// Drawn lists are mostly short, and some mistakes take many changes to show.
test "they also follow the model through a busy week" (week: [[library_model.Change; 10]; 7]) {
  set_time_limit(120s)
  expect_like_model(week.map(day => copy day[..]))
}

test "a picture that comes back isn't still shown as gone in a removed or unlisted album" {
  neglect = each(library_model.Change.remove_album(:c), :fail_to_list(:c))
  expect_like_model([[:remove_picture(:r)], [neglect, :add_picture(:r, :top)]])
}

test "whatever fails on a day of changes, only a whole copy is called complete, and it's finished" {
  set_time_limit(120s)
  with_service(() => {
    var world = World.new(), model = Model {}
    expect_run_like_model(world, edit model)
    world.start_day([
      :rename_album(:a, :dusk),
      :move_album(:c, :b),
      :remove_picture(:r),
      :replace_picture(:q, :noon),
      :withhold_or_release(:s),
    ])
    Peers.put_library(world.albums, world.pictures, world.broken_albums)
    model.list(world)
    _ = model.download(world)

    // The day before's report said that a picture was missing.
    run = simulate(() => copy_home())
    if run.exit_code == 0 { power_loss() }
    if run.exit_code == 0 or report_lines()[0] == "The copy is complete." {
      comparison.expect_copy_to_match(model, world, had_faults: Sim.has_faults())
    }

    expect copy_home().exit_code == 0
    power_loss()
    comparison.expect_copy_to_match(model, world)
  })
}

test "a picture whose link makes it another's twin keeps its file after a kill" {
  expect_like_model(
    [
      [:withhold_or_release(:p), :hang_after(1)],
      [:replace_picture(:r, :dawn), :withhold_or_release(:s), :fail_to_list(:c), :hang_after(1)],
    ],
    first_killed_after: 0,
  )
}

// ## Exports after downloads

fn export_home() -> CommandResult { run_command("--export out home") }

test "an export is incomplete if the last download couldn't list an album, or read an entry" {
  with_service(() => {
    expect copy_home().exit_code == 0
    is_unlisted = each(false, true)
    if is_unlisted {
      Peers.break_album("best")
    } else {
      Peers.garble("top", "cat", Flaw { field: :name, value: "null" })
    }

    expect copy_home().exit_code == 1
    since = checkpoint()
    run = export_home()
    expect run.exit_code == 1 and run.stdout.ends_with("Exported 5. The export is incomplete.\n")
    expect since.outgoing_calls("GET").is_empty() and run.stderr.lines().size == 1
    expect run.stderr.starts_with(
      if is_unlisted {
        "portfolio: Best may lack something, since the last download couldn't list it: "
      } else {
        "portfolio: the top level may lack something, since the last download couldn't read the entry for its picture 1 (id cat): "
      }
    )
  })
}

test "an album's export is only held to its own listing, which its parent's failure prevents" {
  with_service(() => {
    expect copy_home().exit_code == 0
    Peers.break_album("travel")
    expect copy_home().exit_code == 1
    expect run_command("--export best --album Best home").exit_code == 0
    run = run_command("--export out --album Iceland home")
    expect run.exit_code == 1 and run.stderr.starts_with("portfolio: Iceland may lack something")
  })
}

test "damage that an export finds in a removed picture is reported by every later download" {
  with_wedding(() => {
    expect copy_home().exit_code == 0 and export_home().exit_code == 0
    Peers.remove("p2")
    expect copy_home().exit_code == 0
    write_file("home/pictures/IMG_2.jpg", "??cture 2")
    expect export_home().exit_code == 0 and read_file("out/Wedding/003 IMG_2.jpg") == "picture 2"
    for _ in 0..2 {
      expect copy_home().exit_code == 1
      expect lost_files()[0].starts_with("pictures/IMG_2.jpg is changed")
    }

    expect export_home().stderr.contains("003 IMG_2.jpg stays")
  })
}

test "a file that the record has as lost is missing from an export until it's restored" {
  with_removed_picture(() => {
    remove_file("home/pictures/IMG_1.jpg")
    expect copy_home().exit_code == 0
    command = "--export out --removed home"
    expect run_command(command).stderr.ends_with("is missing: pictures/IMG_1.jpg is absent\n")
    write_file("home/pictures/IMG_1.jpg", "??cture 1")
    expect run_command(command).stderr.ends_with("is missing: pictures/IMG_1.jpg is changed\n")
    write_file("home/pictures/IMG_1.jpg", "picture 1")
    expect run_command(command).exit_code == 0
    expect read_file("out/Wedding/005 IMG_1.jpg") == "picture 1"
  })
}

test "an export and a download that start together take turns, or say that the folder is busy" {
  with_wedding(() => {
    expect copy_home().exit_code == 0
    Peers.upload(5, "w")
    (download, exporting) =
      simulate(only: [], () => tasks.all(() => copy_home(), () => export_home()))
    runs = [download, exporting]
    expect runs.any(run => run.exit_code == 0)
    expect runs.all(
      run => run.exit_code == 0 or (run.exit_code == 3 and run.stderr.contains("another run"))
    )
  })
}

test "a picture that an export found damaged is downloaded again, as after --verify" {
  with_wedding(() => {
    expect copy_home().exit_code == 0
    write_file("home/pictures/IMG_1.jpg", "??cture 1")
    expect export_home().exit_code == 1
    power_loss()
    expect copy_home().exit_code == 0 and row_of("p1").path == "pictures/IMG_1 (2).jpg"
  })
}

// ## An album's export, after things have moved

// Wedding had Drafts, which had IMG_1, IMG_4 and Keepers. She has since moved IMG_1 and Keepers to
// Private, and deleted Drafts. The scene makes the download that finds this.
fn with_deleted_drafts(scene: fn()) {
  with_wedding(() => {
    Peers.put_album("top", FakeAlbum { title: "", albums: ["w", "private"] })
    Peers.put_album("w", FakeAlbum { title: "Wedding", albums: ["drafts"], pictures: ["p0"] })
    Peers.put_album("drafts", FakeAlbum {
      title: "Drafts",
      albums: ["kept"],
      pictures: ["p1", "p4"],
    })

    Peers.put_album("kept", FakeAlbum { title: "Keepers", pictures: ["p2"] })
    Peers.put_album("private", FakeAlbum { title: "Private" })
    expect copy_home().exit_code == 0

    Peers.put_album("w", FakeAlbum { title: "Wedding", pictures: ["p0"] })
    Peers.put_album("private", FakeAlbum { title: "Private", albums: ["kept"], pictures: ["p1"] })
    Peers.put_album("kept", FakeAlbum { title: "Other client", pictures: ["p2", "p3"] })
    Peers.put_picture("p1", FakePicture {
      name: "IMG_1.jpg",
      bytes: "picture 1",
      caption: "private note",
    })

    scene()
  })
}

fn export_with_removed(album: Str) -> CommandResult {
  run_command("--export out --album {album} --removed home")
}

fn expect_only_weddings_own() {
  expect exported() == ["001 IMG_0.jpg: picture 0", "Drafts/001 IMG_4.jpg: picture 4"]
  expect rows_in("Drafts/captions.csv") == ["1,001 IMG_4.jpg,IMG_4.jpg,cap 4"]
  expect folders_below("out") == ["Drafts"]
  for word in ["IMG_1", "IMG_2", "IMG_3", "p1", "kept", "Other client", "private note"] {
    expect files_below("out").all((path, text) => not (path + text).contains(word))
  }
}

test "a removed album leaves out what was found elsewhere, even if that has since been removed" {
  with_deleted_drafts(() => {
    expect copy_home().exit_code == 0
    if each(false, true) {
      Peers.put_album("private", FakeAlbum { title: "Private" })
      expect copy_home().exit_code == 0
    }

    stdout =
      "Wrote 001 IMG_0.jpg\nWrote Drafts/001 IMG_4.jpg\nExported 2. The export is complete.\n"
    expect export_with_removed("Wedding") == CommandResult { stdout }
    expect_only_weddings_own()
  })
}

test "a later export takes back what has been found elsewhere" {
  with_deleted_drafts(() => {
    expect export_with_removed("Wedding").exit_code == 0 and exported().size == 4
    expect copy_home().exit_code == 0
    stdout = "Wrote Drafts/001 IMG_4.jpg\nExported 1. The export is complete.\n"
    expect export_with_removed("Wedding") == CommandResult { stdout }
    expect_only_weddings_own()
  })
}

test "a removed album that she names keeps its own pictures, but not an album that has moved" {
  with_deleted_drafts(() => {
    expect copy_home().exit_code == 0 and export_with_removed("Drafts").exit_code == 0
    expect exported() == ["001 IMG_1.jpg: picture 1", "002 IMG_4.jpg: picture 4"]
    expect folders_below("out").is_empty()
  })
}

test "the pages and the whole library's export still have all that a removed album held" {
  with_deleted_drafts(() => {
    expect copy_home().exit_code == 0
    drafts = page_at("albums/Drafts.html").current
    expect drafts.pictures.size == 2 and drafts.albums.size == 1
    stdout = """
      Wrote Wedding/001 IMG_0.jpg
      Wrote Wedding/Drafts/001 IMG_1.jpg
      Wrote Wedding/Drafts/002 IMG_4.jpg
      Wrote Wedding/Drafts/Other client/001 IMG_2.jpg
      Wrote Wedding/Drafts/Other client/002 IMG_3.jpg
      Wrote Private/001 IMG_1.jpg
      Wrote Private/Other client/001 IMG_2.jpg
      Wrote Private/Other client/002 IMG_3.jpg
      Exported 8. The export is complete.

      """
    expect run_command("--export out --removed home") == CommandResult { stdout }
  })
}

test "while a listing has gaps, what went missing is added, but not what was found elsewhere" {
  with_deleted_drafts(() => {
    Peers.put_album("top", FakeAlbum { title: "", albums: ["w", "private", "broken"] })
    Peers.put_album("broken", FakeAlbum { title: "Broken" })
    Peers.break_album("broken")
    expect copy_home().exit_code == 1 and export_with_removed("Wedding").exit_code == 1
    expect_only_weddings_own()
  })
}

test "what an earlier release found elsewhere is still left out once it has been removed" {
  with_deleted_drafts(() => {
    expect copy_home().exit_code == 0
    saved = text_of(".portfolio/library.json").replace(`,"knows_moves":true`, "")
    pieces = saved.split_text(`,"moved":`).list()
    write_file(record_path, pieces[0] + pieces[1..].filter_map(piece => piece.cut('}').1).join(""))
    Peers.put_album("private", FakeAlbum { title: "Private" })
    expect copy_home().exit_code == 0 and export_with_removed("Wedding").exit_code == 0
    expect_only_weddings_own()
  })
}

test "an album that can't be listed keeps what it shared, but not what has turned up elsewhere" {
  with_service(() => {
    expect copy_home().exit_code == 0
    Peers.put_album("best", FakeAlbum { title: "Best", pictures: ["puffin", "geyser"] })
    Peers.break_album(each("travel", "iceland"))
    expect copy_home().exit_code == 1
    expect run_command("--export out --album Iceland home").exit_code == 1
    expect exported() == ["001 puffin.jpg: a puffin", "002 aurora.jpg: northern lights"]
  })
}

// Only these changes bear on what's in an album's export.
type Move =
  | picture(library_model.PictureId, to: Place?, stays: Bool)
  | album(AlbumId, to: Place?, stays: Bool)
  | fail_to_list(AlbumId)

fn Move.change(self) -> library_model.Change {
  match self {
    :picture(id, none, _) => :remove_picture(id)
    :picture(id, some(to), stays) => if stays {
      :add_picture(id, to)
    } else {
      :move_picture(id, to)
    }
    :album(id, none, _) => :remove_album(id)
    :album(id, some(to), stays) => if stays { :add_album(id, to) } else { :move_album(id, to) }
    :fail_to_list(id) => :fail_to_list(id)
  }
}

// Each folder of the export in out/`album`, in the form of `Model.export_of`.
fn folders_exported(album: Str) -> List<Text> {
  files_below("out/{album}").keys().filter_map(path => {
    folder = try path.strip_suffix("captions.csv")
    rows = rows_in("{album}/{path}").map(row => copy row.split(',').list()[2..].join(","))
    "{folder}: {rows.join("; ")}"
  })
}

test "whatever moves, and whatever is removed, each album's export has just what the model's does" (
  days: [[Move; 3]; 5],
) {
  set_time_limit(120s)
  with_service(() => {
    var world = World.new(), model = Model {}
    expect_run_like_model(world, edit model)
    for moves in days {
      world.start_day(moves.map(move => move.change()))
      expect_run_like_model(world, edit model)
      for id in AlbumId.all {
        expect run_command("--export out/{id} --album {id} --removed home").exit_code is 0 | 1
        expect folders_exported(id.name).sorted() == model.export_of(id.name).sorted()
      }
    }
  })
}
