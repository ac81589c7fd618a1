// What a download makes of saved files that have been deleted, damaged, renamed or restored.
import file_details
import sim { Sim }
import server/scenarios { Peers, power_loss, remove_file, run_command, write_file }
import ./helpers/exported { rows_in }
import ./helpers/fake_service { FakePicture, Service, hash }
import ./helpers/permissions { read_only_folder, usual_folder }
import ./helpers/runs { copy_home, verify_home, with_service }
import ./helpers/scenes { wedding_tile, with_removed_picture, with_wedding }
import ./helpers/visitor { Tile, files_in, lost_files, page_at, report_lines, row_of, text_of }

with scenarios, Peers = Service.sample()

// ## Changes on the disk

test "a picture that was deleted or edited is downloaded again, and the edit is kept" {
  with_service(() => {
    expect copy_home().exit_code == 0
    remove_file("home/pictures/geyser.jpg")
    write_file("home/pictures/cat.jpg", "cropped")
    expect copy_home().exit_code == 0
    expect text_of("pictures/geyser.jpg") == "a geyser"
    expect text_of("pictures/cat.jpg") == "cropped" and text_of("pictures/cat (2).jpg") == "a cat"
  })
}

test "--verify notices damage that leaves the size alone" {
  with_service(() => {
    expect copy_home().exit_code == 0
    write_file("home/pictures/cat.jpg", "a cow")
    expect run_command("--verify home").stdout.contains("Downloaded 1")
    expect text_of("pictures/cat (2).jpg") == "a cat"
  })
}

test "nothing is downloaded again after a file is renamed or the record is lost" {
  with_service(() => {
    expect copy_home().exit_code == 0
    remove_file("home/pictures/cat.jpg")
    write_file("home/pictures/Tibbles.jpg", "a cat")
    if each(false, true) { write_file("home/pictures/Tibbles copy.jpg", "a cat") }
    if each(false, true) { remove_file("home/.portfolio/library.json") }
    run = copy_home()
    expect run.exit_code == 0 and run.stdout.contains("Downloaded 0") and Peers.bytes_sent == 36
  })
}

// ## Files that can't be downloaded again

test "a removed picture's damaged file makes the copy incomplete until it's restored" {
  with_removed_picture(() => {
    write_file("home/pictures/IMG_1.jpg", "??cture 1")
    for command in ["--verify home", "home"] {
      expect run_command(command).exit_code == 1 and row_of("p1").path is none
      expect report_lines().join("\n") == """
        The copy is incomplete: 1 removed picture is damaged.

        Files that aren't as they were saved:
          pictures/IMG_1.jpg is changed (id p1, removed from the service): restore it, or take it out of pictures/

        Removed from the service, and its last version isn't here:
          IMG_1.jpg (id p1)
        """
    }

    write_file("home/pictures/IMG_1.jpg", "picture 1")
    expect verify_home().exit_code == 0 and lost_files().is_empty()
    expect page_at("albums/Wedding.html").former.pictures == [wedding_tile(1)]
    expect row_of("p1").path == "pictures/IMG_1.jpg"
  })
}

// IMG_0 was replaced, but only a preview was on offer, and then it left the service.
fn with_only_earlier_version(scene: fn()) {
  with_wedding(() => {
    expect copy_home().exit_code == 0
    Peers.replace("p0", "withheld")
    Peers.set_quirk("p0", :preview_only)
    expect copy_home().exit_code == 1
    Peers.remove("p0")
    expect copy_home().exit_code == 0
    scene()
  })
}

test "a removed picture's row gives an earlier version if its last isn't here, but no export does" {
  with_only_earlier_version(() => {
    row = "pictures/IMG_0.jpg,IMG_0.jpg,cap 0,no,p0,{hash("picture 0")}"
    expect text_of("captions.csv").lines().has(row)
    expect run_command("--export out --removed home").exit_code == 1
    expect rows_in("Wedding/captions.csv")[4] == "5,,IMG_0.jpg,cap 0"
  })
}

test "damage to a removed picture's only version makes the copy incomplete until it's dealt with" {
  with_only_earlier_version(() => {
    write_file("home/pictures/IMG_0.jpg", "??cture 0")
    for command in ["--verify home", "home"] {
      run = run_command(command)
      expect run.exit_code == 1 and row_of("p0").path is none and row_of("p0").sha256 == ""
      expect run.stdout.ends_with(
        "Downloaded 0. The copy is incomplete: 1 removed picture is damaged.\n"
      )
      expect lost_files() == [
        "pictures/IMG_0.jpg is changed (id p0, an earlier version): restore it, or take it out of pictures/",
      ]
      expect run_command("--prune home").exit_code == 1
    }

    is_restored = each(false, true)
    remove_file("home/pictures/IMG_0.jpg")
    if is_restored { write_file("home/pictures/IMG_0.jpg", "picture 0") }
    expect verify_home().exit_code == 0 and (row_of("p0").path is not none) == is_restored
  })
}

test "pruning doesn't forget that another picture's file was moved over a picture's only version" {
  with_only_earlier_version(() => {
    remove_file("home/pictures/IMG_2.jpg")
    write_file("home/pictures/IMG_0.jpg", "picture 2")
    expect verify_home().exit_code == 1 and run_command("--prune home").exit_code == 1
    expect copy_home().exit_code == 1
  })
}

test "a picture's only version can be restored, though a pruning once set out to delete it" {
  with_wedding(() => {
    expect copy_home().exit_code == 0
    Peers.replace("p0", "second")
    expect copy_home().exit_code == 0
    file_details.chmod("home/pictures", read_only_folder)
    expect run_command("--prune home").exit_code == 1
    file_details.chmod("home/pictures", usual_folder)

    Peers.remove("p0")
    remove_file("home/pictures/IMG_0 (version 2).jpg")
    write_file("home/pictures/IMG_0.jpg", "bad")
    expect copy_home().exit_code == 1
    write_file("home/pictures/IMG_0.jpg", "picture 0")
    expect copy_home().exit_code == 0 and row_of("p0").path == "pictures/IMG_0.jpg"
  })
}

// It's killed as it reads the last picture.
test "damage that --verify found is reported by the next run, though it was stopped" {
  with_removed_picture(() => {
    write_file("home/pictures/IMG_1.jpg", "??cture 1")
    expect simulate(replay: "crash(Disk.read_at_yielding, 9)", () => verify_home()).exit_code == 137
    expect copy_home().exit_code == 1 and lost_files().size == 1
    expect files_in(".portfolio/parts").is_empty()
  })
}

test "whatever stops --verify once it's past a damaged file, the next run reports that file" {
  set_time_limit(120s)
  with_removed_picture(() => {
    // A read of this many bytes shows that the run has got to the next picture.
    Peers.replace("p2", "x".repeat(77))
    expect copy_home().exit_code == 0
    write_file("home/pictures/IMG_1.jpg", "??cture 1")
    power_loss()

    earlier = Disk.read_at_yielding.calls.size
    _ = simulate(() => verify_home())
    is_past = Disk.read_at_yielding.calls[earlier..].any(call => call.result is some(:ok(77)))
    expect is_past or Sim.has_faults()
    if is_past { expect copy_home().exit_code == 1 and lost_files().size == 1 }

    write_file("home/pictures/IMG_1.jpg", "picture 1")
    expect copy_home().exit_code == 0
  })
}

test "once the damaged file is deleted, it's only reported, and its caption stays" {
  with_removed_picture(() => {
    write_file("home/pictures/IMG_1.jpg", "??cture 1")
    expect verify_home().exit_code == 1
    remove_file("home/pictures/IMG_1.jpg")
    expect copy_home().exit_code == 0
    expect lost_files() == ["pictures/IMG_1.jpg is absent (id p1, removed from the service)"]
    expect page_at("albums/Wedding.html").former.pictures
      == [Tile { ..wedding_tile(1), path: none }]
    expect row_of("p1").caption == "cap 1"
  })
}

test "a removed picture's file counts as changed if another picture's is moved over it" {
  with_removed_picture(() => {
    remove_file("home/pictures/IMG_2.jpg")
    write_file("home/pictures/IMG_1.jpg", "picture 2")
    expect verify_home().exit_code == 1 and copy_home().exit_code == 1
    expect lost_files()[0].starts_with("pictures/IMG_1.jpg is changed")
  })
}

test "an earlier version that's away for a run comes back to its page" {
  with_wedding(() => {
    expect copy_home().exit_code == 0
    Peers.replace("p0", "second")
    expect copy_home().exit_code == 0
    remove_file("home/pictures/IMG_0.jpg")
    expect copy_home().exit_code == 0
    expect lost_files() == ["pictures/IMG_0.jpg is absent (id p0, an earlier version)"]

    write_file("home/pictures/IMG_0.jpg", "picture 0")
    expect copy_home().exit_code == 0 and lost_files().is_empty()
    expect page_at("albums/Wedding.html").current.pictures[0].paths()
      == ["pictures/IMG_0.jpg", "pictures/IMG_0 (version 2).jpg"]
  })
}

test "an absent file's name is kept for it, so restoring it overwrites nothing" {
  with_removed_picture(() => {
    remove_file("home/pictures/IMG_1.jpg")
    Peers.upload(5, "w")
    Peers.put_picture("p5", FakePicture { name: "IMG_1.jpg", bytes: "picture 5" })
    expect copy_home().exit_code == 0 and row_of("p5").path == "pictures/IMG_1 (2).jpg"
  })
}
