// What pruning deletes and leaves, also when it's stopped, raced or refused.
import file_details
import io
import tasks
import server/scenarios {
  CommandResult, Peers, main_host, power_loss, remove_file, start_command, wait_for, write_file,
}
import ./helpers/exported { exported, files_below }
import ./helpers/fake_service { FakeAlbum, Flaw, Service }
import ./helpers/permissions { no_access, read_only_folder }
import ./helpers/retouched {
  earlier_names, earlier_names_but, expect_all_forgotten, export_wedding, offered_versions,
  output_for, pruned_pictures, retouch, retouch_twice, with_first_versions, with_retouched,
}
import ./helpers/runs { copy_home, expect_refusal, prune_home, run_while_she }
import ./helpers/visitor { files_in, lost_files, page_at, saved_pictures, text_of }

with scenarios, Peers = Service.sample()

// ## Pruning

test "earlier versions are deleted, and leave the pages at once and the report later" {
  with_retouched(() => {
    summaries = ["captions.csv", "report.txt"].map(path => (path, text_of(path)))
    stdout = """
      Deleted pictures/IMG_0 (version 2).jpg
      Deleted pictures/IMG_0.jpg
      Deleted pictures/IMG_2.jpg
      Deleted pictures/IMG_3 (version 2).jpg
      Pruned 4.

      """
    expect prune_home() == CommandResult { stdout } and saved_pictures() == pruned_pictures
    expect page_at("albums/Wedding.html").former.pictures.map(tile => tile.paths())
      == [["pictures/IMG_2 (version 2).jpg"]]
    expect summaries.all(((path, text)) => text_of(path) == text)

    expect prune_home() == CommandResult { stdout: "Pruned 0.\n" }
    expect saved_pictures() == pruned_pictures
    expect_all_forgotten()
  })
}

test "later versions are numbered as before, and one that comes back is downloaded again" {
  with_retouched(() => {
    expect prune_home().exit_code == 0
    retouch([("p3", "three, again"), ("p0", "zero, brighter")])
    expect text_of("pictures/IMG_3 (version 3).jpg") == "three, again"
    expect text_of("pictures/IMG_0 (version 2).jpg") == "zero, brighter"

    // It's no longer pruned, so it's missed if it goes.
    retouch([("p0", "zero, final")])
    remove_file("home/pictures/IMG_0 (version 2).jpg")
    expect copy_home().exit_code == 0
    expect lost_files() == ["pictures/IMG_0 (version 2).jpg is absent (id p0, an earlier version)"]
  })
}

test "versions that she has deleted count as pruned, but aren't printed or counted" {
  with_retouched(() => {
    remove_file("home/pictures/IMG_0.jpg")
    expect copy_home().exit_code == 0 and lost_files().size == 1
    remove_file("home/pictures/IMG_2.jpg")
    deleted: List<Text> = ["IMG_0 (version 2).jpg", "IMG_3 (version 2).jpg"]
    expect prune_home() == CommandResult { stdout: output_for(deleted) }
    expect_all_forgotten()
  })
}

test "a version is gone if she has moved the latest over it, which stays" {
  with_retouched(() => {
    io.rename("home/pictures/IMG_0 (version 3).jpg", "home/pictures/IMG_0.jpg")
    if each(false, true) { expect copy_home().exit_code == 0 }
    expect prune_home() == CommandResult { stdout: output_for(earlier_names_but(["IMG_0.jpg"])) }
    expect saved_pictures() == ["IMG_0.jpg: zero, final"] + pruned_pictures[1..]
    expect copy_home().exit_code == 0 and lost_files().is_empty()
    expect Peers.take_file_requests().is_empty()
  })
}

test "a version that she puts back is pruned, unless it already has been" {
  with_retouched(() => {
    remove_file("home/pictures/IMG_0.jpg")
    expect copy_home().exit_code == 0
    write_file("home/pictures/IMG_0.jpg", "zero")
    expect prune_home() == CommandResult { stdout: output_for(earlier_names) }

    write_file("home/pictures/IMG_0.jpg", "zero")
    expect_all_forgotten()
    expect prune_home() == CommandResult { stdout: "Pruned 0.\n" }
  })
}

test "the pages keep the heading that the last download gave to what it couldn't find" {
  with_retouched(() => {
    Peers.remove("p1")
    if each(false, true) {
      Peers.garble("w", "p0", Flaw { field: :name, value: none })
    } else {
      Peers.put_album("top", FakeAlbum { title: "", albums: ["w", "best"] })
      Peers.put_album("best", FakeAlbum { title: "Best" })
      Peers.break_album("best")
    }

    expect copy_home().exit_code == 1
    heading = page_at("albums/Wedding.html").unseen_heading
    expect heading is not none and prune_home().exit_code == 0
    expect page_at("albums/Wedding.html").unseen_heading == heading
  })
}

// ## What's left

test "a version that's edited or unreadable stays, and the rest go on" {
  with_retouched(() => {
    state = each("is changed", "can't be read")
    if state == "is changed" {
      write_file("home/pictures/IMG_0.jpg", each("ZERO", "zero, by hand", ""))
    } else {
      file_details.chmod("home/pictures/IMG_0.jpg", no_access)
    }

    bytes = text_of("pictures/IMG_0.jpg")
    stderr = "portfolio: an earlier version stays, since pictures/IMG_0.jpg {state}\n"
    stdout = output_for(earlier_names_but(["IMG_0.jpg"]))
    expect prune_home() == CommandResult { exit_code: 1, stdout, stderr }
    expect copy_home().exit_code == 0
    expect lost_files() == ["pictures/IMG_0.jpg is changed (id p0, an earlier version)"]
    expect prune_home() == CommandResult { exit_code: 1, stdout: "Pruned 0.\n", stderr }
    expect text_of("pictures/IMG_0.jpg") == bytes
  })
}

test "a version that can't be deleted stays on its page" {
  with_retouched(() => {
    file_details.chmod("home/pictures", read_only_folder)
    run = prune_home()
    expect run.exit_code == 1 and run.stdout == "Pruned 0.\n"
    expect earlier_names.all(name => run.stderr.contains("pictures/{name} stays"))
    expect offered_versions().size == 4 and files_in("pictures").size == 9
  })
}

// ## Crashes and faults

const her_files: List<Text> = ["A keeper.jpg: zero", "IMG_2.jpg: TWO"]

test "whatever stops a pruning, her files and the latest versions stay, and the next finishes" {
  set_time_limit(120s)
  with_retouched(() => {
    write_file("home/pictures/A keeper.jpg", "zero")
    write_file("home/pictures/IMG_2.jpg", "TWO")
    power_loss()
    staying = (her_files + pruned_pictures).sorted()

    run = simulate(() => prune_home())
    expect run.exit_code != 0
    if each(false, true) { power_loss() }
    expect staying.all(file => saved_pictures().has(file))
    if each(false, true) { expect copy_home().exit_code == 0 }

    left = earlier_names_but(["IMG_2.jpg"]).filter(name => {
      files_in("pictures").has(name) or files_in(".portfolio").has("pruning {name}")
    })

    stderr = "portfolio: an earlier version stays, since pictures/IMG_2.jpg is changed\n"
    expect prune_home() == CommandResult { exit_code: 1, stdout: output_for(left), stderr }
    power_loss()
    expect saved_pictures() == staying

    remove_file("home/pictures/IMG_2.jpg")
    expect prune_home() == CommandResult { stdout: "Pruned 0.\n" }
    expect_all_forgotten()
  })
}

test "whatever fails, a pruning that exits with 0 has finished for good" {
  set_time_limit(120s)
  with_retouched(() => {
    power_loss()
    run = simulate(() => prune_home())
    if run.exit_code != 0 { expect prune_home().exit_code == 0 }
    power_loss()
    expect saved_pictures() == pruned_pictures
    expect not files_in(".portfolio").any(name => name.starts_with("pruning"))
    expect_all_forgotten()
  })
}

test "what a stopped pruning has deleted isn't missed by a download or an export" {
  with_first_versions(() => {
    expect export_wedding().exit_code == 0
    retouch_twice()
    run = start_command("--prune home")
    wait_for(1m, () => not files_in("pictures").has("IMG_2.jpg"))
    run.signal(:kill)

    expect export_wedding().stderr == "" and exported()[0] == "001 IMG_0.jpg: zero, final"
    expect copy_home().exit_code == 0 and lost_files().is_empty()
  })
}

test "pruning makes room on a disk that's full" {
  with_retouched(() => {
    retouch([("p1", "x".repeat(50_000))])
    retouch([("p1", "one")])
    has_copy = each(false, true)
    if has_copy { write_file("home/pictures/keeper.jpg", "zero") }
    main_host().edit_disk(disk => { disk.free_bytes = 0 })
    if has_copy {
      run = prune_home()
      expect run.exit_code == 1 and run.stderr.contains("IMG_0.jpg stays for the next run")
    }

    expect prune_home().exit_code == 0
    expect saved_pictures().filter(file => file != "keeper.jpg: zero") == pruned_pictures
  })
}

// ## Races

const max_operations = 300

test "a file that she edits at any point in a pruning isn't deleted" {
  set_time_limit(120s)
  with_retouched(() => {
    run = run_while_she(
      "--prune home",
      max_operations,
      () => write_file("home/pictures/IMG_0.jpg", "ZERO"),
    )
    expect saved_pictures().filter(file => file != "IMG_0.jpg: ZERO") == pruned_pictures
    expect text_of("pictures/IMG_0.jpg") == "ZERO"
    is_left = run.stderr.contains("IMG_0.jpg is changed")
    expect run.exit_code == if is_left { 1 } else { 0 }
    expect run.stdout
      == output_for(if is_left { earlier_names_but(["IMG_0.jpg"]) } else { earlier_names })
  })
}

test "a file that she deletes at any point in a pruning counts as pruned" {
  set_time_limit(120s)
  with_retouched(() => {
    run = run_while_she("--prune home", max_operations, () => io.remove("home/pictures/IMG_0.jpg"))

    // If it went just as it was to be read, it couldn't be.
    if run.stderr.contains("can't be read") {
      expect prune_home().exit_code == 0
    } else {
      expect run.exit_code == 0
    }

    expect saved_pictures() == pruned_pictures
    expect_all_forgotten()
  })
}

test "a file that a stopped pruning was about to delete is put back, and judged again" {
  with_retouched(() => {
    aside = "home/.portfolio/pruning IMG_0.jpg"
    io.rename("home/pictures/IMG_0.jpg", "home/.portfolio/pruning IMG_0.jpg")
    if each(false, true) { expect copy_home().exit_code == 0 }
    if each(false, true) {
      expect prune_home() == CommandResult { stdout: output_for(earlier_names) }
    } else {
      write_file(aside, "ZERO")
      is_taken = each(false, true)
      if is_taken { write_file("home/pictures/IMG_0.jpg", "her own") }
      expect prune_home().exit_code == 1
      expect saved_pictures().filter(file => not pruned_pictures.has(file)).join(", ")
        == if is_taken { "IMG_0 (2).jpg: ZERO, IMG_0.jpg: her own" } else { "IMG_0.jpg: ZERO" }
    }

    expect files_below("home/.portfolio").keys().all(name => not name.starts_with("pruning"))
  })
}

test "prunings, a download and an export that start together take turns, or say that it's busy" {
  with_retouched(() => {
    runs = simulate(only: [], () => tasks.map_index(4, at => match at {
      0 => copy_home()
      1 => export_wedding()
      else => prune_home()
    }))

    expect runs.any(run => run.exit_code == 0)
    expect runs.all(
      run => run.exit_code == 0 or (run.exit_code == 3 and run.stderr.contains("another run"))
    )
    expect (runs + [prune_home()]).sum(run => run.stdout.count("Deleted")) == 4
    expect saved_pictures() == pruned_pictures
  })
}

// ## Refusals

test "--prune goes with no other option" {
  with_retouched(() => {
    for options in [
      "--verify",
      "--export out",
      "--album w",
      "--removed",
      "--export out --removed",
    ] {
      expect_refusal("--prune {options} home", 2, "--prune doesn't go with")
    }
  })
}

test "nothing is pruned in a folder that's in use, or has no usable record" {
  with_retouched(() => {
    {
      _lock = io.lock("home/")
      expect_refusal("--prune home", 3, "another run")
    }

    expect_refusal("--prune elsewhere", 3, "elsewhere")
    write_file("home/.portfolio/library.json", "\{")
    expect_refusal("--prune home", 3, "is damaged")
    io.remove_tree("home/.portfolio")
    expect_refusal("--prune home", 3, "no record")
  })
}
