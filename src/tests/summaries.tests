// What a download says in report.txt and captions.csv.
import csv
import tasks
import server/scenarios {
  CommandResult, Peers, remove_file, set_disk_fault, set_peer, start_command, wait, write_file,
}
import ./helpers/fake_service { FakeAlbum, FakePicture, Service, hash }
import ./helpers/runs { copy_home, with_service }
import ./helpers/scenes { sample_pictures }
import ./helpers/visitor { report_lines, saved_pictures, text_of }

with scenarios, Peers = Service.sample()

// ## The report

test "a complete copy says so" {
  with_service(() => {
    expect copy_home() == CommandResult {
      stdout: """
        Found 4 pictures in 3 albums.
        Saved cat.jpg (3 to go)
        Saved puffin.jpg (2 to go)
        Saved geyser.jpg (1 to go)
        Saved aurora.jpg (0 to go)
        Downloaded 4. The copy is complete.

        """,
    }

    expect report_lines() == ["The copy is complete."]
  })
}

test "the report names what's missing, where it belongs and why" {
  with_service(() => {
    Peers.set_quirk("puffin", :preview_only)
    Peers.set_quirk("geyser", :gone)
    expect copy_home().exit_code == 1
    Peers.put_album("iceland", FakeAlbum { title: "Iceland", pictures: ["puffin"] })
    expect copy_home().exit_code == 1
    Peers.break_album("best")
    expect copy_home().exit_code == 1

    expect report_lines().join("\n") == """
      The copy is incomplete: 1 picture is missing, and 1 album couldn't be listed.

      Missing pictures:
        puffin.jpg (id puffin, in Best, Iceland): the service only offers a reduced preview

      Albums that couldn't be listed, and are shown as they last were:
        Best (id best): the peer responded with 500

      Removed from the service, and its last version isn't here:
        geyser.jpg (id geyser)

      Removed from the service, and kept here:
        pictures/aurora.jpg
      """
  })
}

test "a run that's killed leaves no report that calls the copy complete" {
  with_service(() => {
    expect copy_home().exit_code == 0
    Peers.replace("cat", "a CAT")
    set_peer("files", :stall)
    run = start_command("home")
    wait(5s)
    run.signal(:kill)
    expect report_lines().has("  cat.jpg (id cat): the run ended before it was downloaded")
  })
}

test "a run that can't write its pages leaves no report that calls the copy complete" {
  with_service(() => {
    set_peer("files", :slow(2s))
    run = start_command("home")
    wait(1s)
    remove_file("home/index.html")
    write_file("home/index.html/in the way", "")
    expect run.wait_for_exit(1m) == 3 and report_lines()[0] != "The copy is complete."
  })
}

test "a full disk stops the run and says so" {
  with_service(() => {
    set_peer("files", :slow(2s))
    (run, _) = tasks.all(
      () => copy_home(),
      () => {
        wait(3s)
        set_disk_fault(:full)
      },
    )
    expect run.exit_code == 3 and run.stderr.contains("full")
    expect report_lines()[0].contains("incomplete")

    set_disk_fault(:ok)
    expect copy_home().exit_code == 0 and saved_pictures() == sample_pictures
  })
}

// ## Captions

test "captions follow the service, and outlast their pictures' removal" {
  with_service(() => {
    Peers.set_quirk("geyser", :preview_only)
    expect copy_home().exit_code == 1
    caption = "Tibbles, \"the boss\"\nÍsafjörður"
    Peers.put_picture("cat", FakePicture { name: "=boss.jpg", bytes: "a cat", caption })
    Peers.put_album("top", FakeAlbum { title: "", pictures: ["cat"] })
    expect copy_home().stdout.contains("Downloaded 0")

    rows = csv.rows(text_of("captions.csv").trim_prefix("\u{feff}"), ',')
    expect rows.size == 5 and rows[0] == ["file", "name", "caption", "on_service", "id", "sha256"]
    expect rows[1] == ["pictures/cat.jpg", "'=boss.jpg", caption, "yes", "cat", hash("a cat")]
    expect rows[2][..4] == ["pictures/puffin.jpg", "puffin.jpg", "Lunch time", "no"]
    expect rows[3] == ["", "geyser.jpg", "", "no", "geyser", ""]
  })
}
