// What an export learns from the last download, and what the next download learns from it.
import tasks
import server/scenarios {
  Peers, checkpoint, power_loss, read_file, remove_file, run_command, write_file,
}
import ./helpers/fake_service { Flaw, Service }
import ./helpers/runs { copy_home, export_home, with_service }
import ./helpers/scenes { with_removed_picture, with_wedding }
import ./helpers/visitor { lost_files, row_of }

with scenarios, Peers = Service.sample()

test "an export is incomplete if the last download couldn't list an album, or read an entry" {
  with_service(() => {
    expect copy_home().exit_code == 0
    is_unlisted = each(false, true)
    if is_unlisted {
      Peers.break_album("best")
    } else {
      Peers.garble("top", "cat", Flaw { field: :name, value: "null" })
    }

    expect copy_home().exit_code == 1
    since = checkpoint()
    run = export_home()
    expect run.exit_code == 1 and run.stdout.ends_with("Exported 5. The export is incomplete.\n")
    expect since.outgoing_calls("GET").is_empty() and run.stderr.lines().size == 1
    expect run.stderr.starts_with(
      if is_unlisted {
        "portfolio: Best may lack something, since the last download couldn't list it: "
      } else {
        "portfolio: the top level may lack something, since the last download couldn't read the entry for its picture 1 (id cat): "
      }
    )
  })
}

test "an album's export is only held to its own listing, which its parent's failure prevents" {
  with_service(() => {
    expect copy_home().exit_code == 0
    Peers.break_album("travel")
    expect copy_home().exit_code == 1
    expect run_command("--export best --album Best home").exit_code == 0
    run = run_command("--export out --album Iceland home")
    expect run.exit_code == 1 and run.stderr.starts_with("portfolio: Iceland may lack something")
  })
}

test "damage that an export finds in a removed picture is reported by every later download" {
  with_wedding(() => {
    expect copy_home().exit_code == 0 and export_home().exit_code == 0
    Peers.remove("p2")
    expect copy_home().exit_code == 0
    write_file("home/pictures/IMG_2.jpg", "??cture 2")
    expect export_home().exit_code == 0 and read_file("out/Wedding/003 IMG_2.jpg") == "picture 2"
    for _ in 0..2 {
      expect copy_home().exit_code == 1
      expect lost_files()[0].starts_with("pictures/IMG_2.jpg is changed")
    }

    expect export_home().stderr.contains("003 IMG_2.jpg stays")
  })
}

test "a file that the record has as lost is missing from an export until it's restored" {
  with_removed_picture(() => {
    remove_file("home/pictures/IMG_1.jpg")
    expect copy_home().exit_code == 0
    command = "--export out --removed home"
    expect run_command(command).stderr.ends_with("is missing: pictures/IMG_1.jpg is absent\n")
    write_file("home/pictures/IMG_1.jpg", "??cture 1")
    expect run_command(command).stderr.ends_with("is missing: pictures/IMG_1.jpg is changed\n")
    write_file("home/pictures/IMG_1.jpg", "picture 1")
    expect run_command(command).exit_code == 0
    expect read_file("out/Wedding/005 IMG_1.jpg") == "picture 1"
  })
}

test "an export and a download that start together take turns, or say that the folder is busy" {
  with_wedding(() => {
    expect copy_home().exit_code == 0
    Peers.upload(5, "w")
    (download, exporting) =
      simulate(only: [], () => tasks.all(() => copy_home(), () => export_home()))
    runs = [download, exporting]
    expect runs.any(run => run.exit_code == 0)
    expect runs.all(
      run => run.exit_code == 0 or (run.exit_code == 3 and run.stderr.contains("another run"))
    )
  })
}

test "a picture that an export found damaged is downloaded again, as after --verify" {
  with_wedding(() => {
    expect copy_home().exit_code == 0
    write_file("home/pictures/IMG_1.jpg", "??cture 1")
    expect export_home().exit_code == 1
    power_loss()
    expect copy_home().exit_code == 0 and row_of("p1").path == "pictures/IMG_1 (2).jpg"
  })
}
