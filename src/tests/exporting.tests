// Exports from a local copy that's written by hand in copy/, with no settings and no service.
import file_details
import io
import tasks
import server/scenarios {
  CommandResult, main_host, power_loss, read_file, remove_file, run_command, write_file,
}
import /src/main
import ./helpers/export_model { Event, ExportModel }
import ./helpers/exported { exported, files_below, has_folder, rows_in, tables, visible_files }
import ./helpers/fake_service { hash }
import ./helpers/old_record { OldAlbum, OldContents, OldRecord, saved_picture }
import ./helpers/permissions { no_access, read_only_folder }
import ./helpers/runs { expect_refusal, run_while_she }

with scenarios

// Two of its albums have the same title, one is inside itself, and one has been removed.
fn with_copy(scene: fn(edit OldRecord)) {
  scenarios.run(main.main, autostart: false, () => {
    retouched = [("IMG_0 (2).jpg", "four"), ("IMG_0 (version 2).jpg", "four, retouched")]
    var record = OldRecord {
      top: OldAlbum {
        title: "",
        contents: OldContents { albums: ["c", "b"], pictures: ["t"] },
        former: OldContents { albums: ["o"] },
      },
      albums: Map.of_pairs([
        ("c", OldAlbum { title: "Clients", contents: OldContents { albums: ["w1", "w2"] } }),
        (
          "b",
          OldAlbum {
            title: "Best: 2026",
            contents: OldContents { albums: ["b"], pictures: ["p0"] },
          },
        ),
        (
          "o",
          OldAlbum { title: "Old", contents: OldContents { pictures: ["p5"] }, is_removed: true },
        ),
        (
          "w1",
          OldAlbum {
            title: "Wedding",
            contents: OldContents { pictures: ["p2", "p0", "p1"] },
            former: OldContents { pictures: ["p3"] },
          },
        ),
        ("w2", OldAlbum { title: "Wedding", contents: OldContents { pictures: ["p4"] } }),
      ]),
      pictures: Map.of_pairs([
        ("t", saved_picture("me.jpg", "Self-portrait", [("me.jpg", "me")])),
        ("p0", saved_picture("IMG_0.jpg", "cap 0", [("IMG_0.jpg", "zero")])),
        ("p5", saved_picture("old.jpg", "cap 5", [("old.jpg", "five")])),
        ("p2", saved_picture("IMG_2.jpg", "cap 2", [("IMG_2.jpg", "two")])),
        ("p3", saved_picture("IMG_3.jpg", "cap 3", [("IMG_3.jpg", "three")])),
        ("p1", saved_picture("IMG_1.jpg", "=cap 1", [("IMG_1.jpg", "one")])),
        ("p4", saved_picture("IMG_0.jpg", "cap 4", retouched)),
      ]),
    }

    for id in ["p3", "p5"] { record.pictures[id].is_removed = true }
    record.save()
    scene(edit record)
  })
}

fn export_all() -> CommandResult { run_command("--export out copy") }

const whole_export: List<Text> = [
  "001 me.jpg: me",
  "Best_ 2026/001 IMG_0.jpg: zero",
  "Clients/Wedding (2)/001 IMG_0.jpg: four, retouched",
  "Clients/Wedding/001 IMG_2.jpg: two",
  "Clients/Wedding/002 IMG_0.jpg: zero",
  "Clients/Wedding/003 IMG_1.jpg: one",
]

// ## A first export

test "each album becomes a folder, with its pictures in order and their captions" {
  with_copy((edit _) => {
    before = files_below("copy")
    stdout = """
      Wrote 001 me.jpg
      Wrote Clients/Wedding/001 IMG_2.jpg
      Wrote Clients/Wedding/002 IMG_0.jpg
      Wrote Clients/Wedding/003 IMG_1.jpg
      Wrote Clients/Wedding (2)/001 IMG_0.jpg
      Wrote Best_ 2026/001 IMG_0.jpg
      Exported 6. The export is complete.

      """
    expect export_all() == CommandResult { stdout }
    expect exported() == whole_export and tables().size == 5
    expect rows_in("Clients/Wedding/captions.csv") == [
      "1,001 IMG_2.jpg,IMG_2.jpg,cap 2",
      "2,002 IMG_0.jpg,IMG_0.jpg,cap 0",
      "3,003 IMG_1.jpg,IMG_1.jpg,'=cap 1",
    ]
    expect rows_in("Clients/captions.csv").is_empty()
    expect files_below("copy") == before and not has_folder("copy/.portfolio/parts")
  })
}

test "nothing is written without a usable record" {
  with_copy((edit _) => {
    expect_refusal("--export out elsewhere", 3, "elsewhere")
    write_file("copy/.portfolio/library.json", "\{")
    expect_refusal("--export out copy", 3, "is damaged")
    remove_file("copy/.portfolio/library.json")
    expect_refusal("--export out copy", 3, "no record")
  })
}

test "nothing is written if either folder is inside the other, however it's spelled" {
  with_copy((edit _) => {
    file_details.make_symlink("copy/pictures", "shortcut")
    for path in ["copy", "copy/out", "./copy/../copy/out", "shortcut/out", "."] {
      expect_refusal("--export {path} copy", 3, "inside each other")
    }
  })
}

test "nothing is written if either folder is in use" {
  with_copy((edit _) => {
    io.make_folders("out")
    _lock = if each(false, true) { io.lock("out/") } else { io.lock("copy/") }
    expect_refusal("--export out copy", 3, "another run")
  })
}

test "a folder that has anything of hers is refused" {
  with_copy((edit _) => {
    write_file(each("out/.hidden", "out/Clients/notes.txt", "out"), "her own")
    expect_refusal("--export out copy", 3, "out")
  })
}

test "--verify doesn't go with --export, and the export's options need it" {
  with_copy((edit _) => {
    expect_refusal("--verify --export out copy", 2, "--verify doesn't go with --export")
    for option in ["--album w1", "--removed"] {
      expect_refusal("{option} copy", 2, "need --export")
    }
  })
}

// ## One album, and what's removed

test "a title that several albums have is refused, with their ids and parents" {
  with_copy((edit record) => {
    command = "--export out --album Wedding copy"
    expect_refusal(command, 2, "id w1, in Clients (id c); id w2, in Clients (id c)\n")

    record.top.contents.albums.push("w2")
    record.save()
    expect_refusal(command, 2, "id w2, in the top level and Clients (id c)\n")
  })
}

test "a name is an id before it's a title, and has to be exact" {
  with_copy((edit record) => {
    for name in ["clients", "Client", "W1"] {
      expect_refusal("--export out --album {name} copy", 2, "no album")
    }

    record.albums["c"].title = "b"
    record.save()
    expect run_command("--export out --album b copy").exit_code == 0
    expect exported() == ["001 IMG_0.jpg: zero"] and tables() == ["captions.csv"]
  })
}

test "a removed album only counts with --removed" {
  with_copy((edit record) => {
    for name in ["o", "Old"] {
      expect_refusal("--export out --album {name} copy", 2, "no album")
    }

    expect run_command("--export out --album Old --removed copy").exit_code == 0
    expect exported() == ["001 old.jpg: five"]

    record.albums["o"].title = "Clients"
    record.save()
    expect_refusal("--export other --album Clients --removed copy", 2, "several albums")
    expect run_command("--export other --album Clients copy").exit_code == 0
  })
}

test "an album's export has its removed pictures last, and reveals nothing else" {
  with_copy((edit _) => {
    stdout = """
      Wrote 001 IMG_2.jpg
      Wrote 002 IMG_0.jpg
      Wrote 003 IMG_1.jpg
      Wrote 004 IMG_3.jpg
      Exported 4. The export is complete.

      """
    expect run_command("--export out --album w1 --removed copy") == CommandResult { stdout }
    for word in ["w2", "Best", "Old", "me.jpg", "Clients", "copy"] {
      expect files_below("out").all((path, text) => not (path + text).contains(word))
    }
  })
}

test "with --removed, what's unaccounted for comes before what's removed, as on the page" {
  with_copy((edit record) => {
    record.albums["w1"].contents.pictures = ["p0"]
    record.albums["w1"].former.pictures = ["p3", "p2", "p5", "p1"]
    record.save()
    expect run_command("--export out --removed copy").exit_code == 0
    expect rows_in("Clients/Wedding/captions.csv").map(row => copy row.split(',').list()[2])
      == ["IMG_0.jpg", "IMG_2.jpg", "IMG_1.jpg", "IMG_3.jpg", "old.jpg"]
    expect exported().has("Old/001 old.jpg: five")
  })
}

test "with an earlier release's record, a removed album leaves out whatever another album has" {
  with_copy((edit record) => {
    record.top.former.albums.clear()
    record.albums["w2"].former.albums = ["o"]
    record.albums["o"].contents = OldContents { albums: ["b"], pictures: ["p0", "p3", "p5"] }
    record.save()
    expect run_command("--export out --album w2 --removed copy").exit_code == 0
    expect exported() == ["001 IMG_0.jpg: four, retouched", "Old/001 old.jpg: five"]
    expect tables().size == 2
  })
}

// ## What's missing

// The files of the local copy, but for the notes of damage.
fn copy_without_notes() -> Map<Text, Text> {
  files_below("copy").filter((path, _) => not path.ends_with(".damaged"))
}

fn notes() -> Int { files_below("copy").size - copy_without_notes().size }

test "a picture that's absent, changed or unreadable keeps its row, and the rest go on" {
  with_copy((edit _) => {
    state = each("is absent", "is changed", "can't be read")
    match state {
      "is absent" => remove_file("copy/pictures/IMG_0.jpg")
      "is changed" => write_file("copy/pictures/IMG_0.jpg", each("zer0", "zero!", ""))
      else => file_details.chmod("copy/pictures/IMG_0.jpg", no_access)
    }

    before = files_below("copy")
    run = export_all()
    expect run.exit_code == 1 and run.stdout.ends_with("Exported 4. The export is incomplete.\n")
    expect run.stderr.lines() == [
      "portfolio: Clients/Wedding/002 IMG_0.jpg is missing: pictures/IMG_0.jpg {state}",
      "portfolio: Best_ 2026/001 IMG_0.jpg is missing: pictures/IMG_0.jpg {state}",
    ]
    expect exported() == whole_export.filter(file => not file.ends_with("zero"))
    expect rows_in("Clients/Wedding/captions.csv")[1] == "2,,IMG_0.jpg,cap 0"
    expect copy_without_notes() == before and notes() == 1
  })
}

test "a changed picture and one that only has its earlier version are both named" {
  with_copy((edit _) => {
    write_file("copy/pictures/IMG_0.jpg", "zer0")
    remove_file("copy/pictures/IMG_0 (version 2).jpg")
    stdout = """
      Wrote Wedding/001 IMG_2.jpg
      Wrote Wedding/003 IMG_1.jpg
      Exported 2. The export is incomplete.

      """
    stderr = """
      portfolio: Wedding/002 IMG_0.jpg is missing: pictures/IMG_0.jpg is changed
      portfolio: Wedding (2)/001 IMG_0.jpg is missing: pictures/IMG_0 (version 2).jpg is absent

      """
    expect run_command("--export out --album Clients copy")
      == CommandResult { exit_code: 1, stdout, stderr }
    expect rows_in("Wedding/captions.csv")[1] == "2,,IMG_0.jpg,cap 0"
    expect rows_in("Wedding (2)/captions.csv") == ["1,,IMG_0.jpg,cap 4"]
  })
}

test "a picture that hasn't been downloaded is missing, and its earlier version isn't used" {
  with_copy((edit record) => {
    _ = record.pictures["p4"].files.pop()
    record.save()
    remove_file("copy/pictures/IMG_0 (version 2).jpg")
    run = export_all()
    expect run.exit_code == 1 and run.stderr.contains("it hasn't been downloaded")
    expect rows_in("Clients/Wedding (2)/captions.csv") == ["1,,IMG_0.jpg,cap 4"]
    expect exported().size == 5 and notes() == 0
  })
}

test "a picture that's renamed, or that a stopped download didn't record, is recognized" {
  with_copy((edit record) => {
    record.pictures["p1"].files.clear()
    record.save()
    io.rename("copy/pictures/IMG_2.jpg", "copy/pictures/favorite.jpg")
    expect export_all().exit_code == 0 and exported() == whole_export
  })
}

test "without pictures/, every picture is missing" {
  with_copy((edit _) => {
    io.remove_tree("copy/pictures")
    run = export_all()
    expect run.exit_code == 1 and run.stderr.lines().size == 6 and tables().size == 5
  })
}

test "damage in a read-only copy doesn't hold back the other pictures" {
  with_copy((edit _) => {
    write_file("copy/pictures/me.jpg", "ME")
    file_details.chmod("copy/.portfolio", read_only_folder)
    run = export_all()
    expect run.exit_code == 1 and run.stderr.contains("can't be noted")
    expect exported() == whole_export[1..]
  })
}

test "a picture that's too large for the disk is missing, but a full disk stops the export" {
  with_copy((edit record) => {
    record.pictures["t"] = saved_picture("me.jpg", "", [("me.jpg", "x".repeat(50_000))])
    record.save()
    if each(false, true) {
      main_host().edit_disk(disk => { disk.max_file_size = 20_000 })
      run = export_all()
      expect run.exit_code == 1 and run.stderr.contains("too large")
      expect exported() == whole_export[1..]
    } else {
      main_host().edit_disk(disk => { disk.free_bytes = 20_000 })
      expect export_all().exit_code == 3 and exported().is_empty()
    }

    expect notes() == 0 and files_below("out").all((_, text) => not text.contains("xxx"))
  })
}

// ## Exporting again

fn expect_export(stdout: [Str]) {
  expect export_all() == CommandResult { stdout: stdout.join("\n") + "\n" }
}

// She edits one exported picture, and adds a file of her own. The next export works around both.
fn edit_the_export() {
  expect export_all().exit_code == 0
  write_file("out/Clients/Wedding/002 IMG_0.jpg", "ZERO")
  write_file("out/Clients/Wedding/notes.txt", "Print 002 large")
  expect_export(["Wrote Clients/Wedding/002 IMG_0 (2).jpg", "Exported 1. The export is complete."])
}

const her_files: List<Text> = [
  "Clients/Wedding/002 IMG_0.jpg: ZERO",
  "Clients/Wedding/notes.txt: Print 002 large",
]

test "what's already right is left, and what she has deleted is written again" {
  with_copy((edit _) => {
    expect export_all().exit_code == 0
    before = files_below("out")
    stats =
      before.keys().filter(path => not path.starts_with(".")).map(path => (path, stat_of(path)))
    expect_export(["Exported 0. The export is complete."])
    expect stats.all(((path, stat)) => stat_of(path) == stat)

    io.remove_tree("out/Best_ 2026")
    remove_file("out/Clients/captions.csv")
    expect_export(["Wrote Best_ 2026/001 IMG_0.jpg", "Exported 1. The export is complete."])
    expect visible_files() == before.filter((path, _) => not path.starts_with("."))
  })
}

fn stat_of(path: Str) -> io.Stat? { io.Folder.open_to_read("out").stat(path) }

test "files that she has edited or added stay, and their names are taken" {
  with_copy((edit _) => {
    edit_the_export()
    expect her_files.all(file => exported().has(file))
    expect rows_in("Clients/Wedding/captions.csv")[1] == "2,002 IMG_0 (2).jpg,IMG_0.jpg,cap 0"
    expect_export(["Exported 0. The export is complete."])
  })
}

test "a table that she has edited stays, and the export's gets a number" {
  with_copy((edit _) => {
    expect export_all().exit_code == 0
    write_file("out/captions.csv", "her own")
    for _ in 0..2 { expect_export(["Exported 0. The export is complete."]) }
    expect visible_files()["captions.csv"] == "her own" and tables().size == 6
    expect rows_in("captions (2).csv") == ["1,001 me.jpg,me.jpg,Self-portrait"]
  })
}

test "a link that she puts in place of a file or a folder isn't followed" {
  with_copy((edit _) => {
    expect export_all().exit_code == 0
    io.rename("out/Best_ 2026", "moved")
    file_details.make_symlink("../moved", "out/Best_ 2026")
    remove_file("out/001 me.jpg")
    file_details.make_symlink("../copy/pictures/me.jpg", "out/001 me.jpg")
    expect_export([
      "Wrote 001 me (2).jpg",
      "Wrote Best_ 2026 (2)/001 IMG_0.jpg",
      "Exported 2. The export is complete.",
    ])
    expect files_below("moved").size == 2
  })
}

test "an album keeps its folder when its namesake moves past it or leaves" {
  with_copy((edit record) => {
    expect export_all().exit_code == 0
    record.albums["c"].contents.albums = if each(false, true) { ["w2", "w1"] } else { ["w2"] }
    record.save()
    expect_export(["Exported 0. The export is complete."])
    expect exported().has("Clients/Wedding (2)/001 IMG_0.jpg: four, retouched")
  })
}

test "a file is still the export's if the disk has respelled its accent" {
  with_copy((edit record) => {
    record.pictures["t"].name = "\u{e9}.jpg"
    record.save()
    expect export_all().exit_code == 0

    // Such a disk lists one spelling, and opens the file by either.
    write_file("out/001 e\u{301}.jpg", "me")
    expect_export(["Exported 0. The export is complete."])
  })
}

test "an export of something else is refused, and so is one with no usable manifest" {
  with_copy((edit _) => {
    edit_the_export()
    expect_refusal("--export out --album w1 copy", 3, "an export of the whole library")
    expect run_command("--export one --album w1 copy").exit_code == 0
    for options in ["", "--album w2 "] {
      expect_refusal("--export one {options}copy", 3, "an export of the album with id w1")
    }

    write_file("out/.portfolio-export/manifest.json", "\{\}")
    expect_refusal("--export out copy", 3, "is damaged")
    remove_file("out/.portfolio-export/manifest.json")
    expect_refusal("--export out copy", 3, "isn't an export")
  })
}

// ## What no longer belongs

fn reorder_and_rename(edit record: OldRecord) {
  record.albums["w1"].contents.pictures = ["p1", "p0", "p2"]
  record.albums["b"].title = "Prints"
  record.save()
}

const reordered_export: List<Text> = [
  "001 me.jpg: me",
  "Clients/Wedding (2)/001 IMG_0.jpg: four, retouched",
  "Clients/Wedding/001 IMG_1.jpg: one",
  "Clients/Wedding/002 IMG_0 (2).jpg: zero",
  "Clients/Wedding/002 IMG_0.jpg: ZERO",
  "Clients/Wedding/003 IMG_2.jpg: two",
  "Clients/Wedding/notes.txt: Print 002 large",
  "Prints/001 IMG_0.jpg: zero",
]

test "what no longer belongs is removed, but for a picture that the local copy has lost" {
  with_copy((edit record) => {
    edit_the_export()
    reorder_and_rename(edit record)
    expect_export([
      "Wrote Clients/Wedding/001 IMG_1.jpg",
      "Wrote Clients/Wedding/003 IMG_2.jpg",
      "Wrote Prints/001 IMG_0.jpg",
      "Exported 3. The export is complete.",
    ])
    expect exported() == reordered_export and not has_folder("out/Best_ 2026")

    record.albums["w1"].contents.pictures = ["p1", "p0"]
    record.albums["w1"].former.pictures = ["p3", "p2"]
    record.pictures["p2"].is_removed = true
    record.save()
    write_file("copy/pictures/IMG_2.jpg", "tw0")
    for _ in 0..2 {
      expect export_all() == CommandResult {
        stdout: "Exported 0. The export is complete.\n",
        stderr: "portfolio: Clients/Wedding/003 IMG_2.jpg stays, since the local copy no longer has "
          + "it intact: pictures/IMG_2.jpg is changed\n",
      }
    }

    expect exported() == reordered_export and rows_in("Clients/Wedding/captions.csv").size == 2
    expect_refusal("--export out --album w1 copy", 3, "an export of the whole library")

    write_file("copy/pictures/IMG_2.jpg", "two")
    expect_export(["Exported 0. The export is complete."])
    expect exported() == reordered_export.filter(file => not file.ends_with("two"))
  })
}

test "a file that's already right isn't missing, though the local copy has lost it" {
  with_copy((edit _) => {
    edit_the_export()
    remove_file("out/Clients/Wedding/002 IMG_0.jpg")
    write_file("copy/pictures/IMG_0.jpg", "zer0")
    run = export_all()
    expect run.exit_code == 0 and run.stderr.lines().size == 2 and notes() == 1
    expect rows_in("Clients/Wedding/captions.csv")[1] == "2,002 IMG_0 (2).jpg,IMG_0.jpg,cap 0"

    write_file("copy/pictures/IMG_0.jpg", "zero")
    expect_export(["Wrote Clients/Wedding/002 IMG_0.jpg", "Exported 1. The export is complete."])
    expect exported() == whole_export + [her_files[1]]
  })
}

test "a new version takes the earlier one's place, unless that's its last good copy" {
  with_copy((edit record) => {
    expect export_all().exit_code == 0
    record.pictures["t"] = saved_picture("me.jpg", "", [("me.jpg", "me"), ("me 2.jpg", "new")])
    record.save()
    is_last = each(false, true)
    if is_last { remove_file("copy/pictures/me.jpg") }
    expect export_all().exit_code == 0
    expect exported().filter(file => file.starts_with("001")).join(", ")
      == if is_last { "001 me (2).jpg: new, 001 me.jpg: me" } else { "001 me.jpg: new" }
  })
}

test "an album's old folder goes to a new namesake, unless she has put something in it" {
  with_copy((edit record) => {
    expect export_all().exit_code == 0
    record.albums["again"] = record.albums["b"]
    record.albums["again"].contents.albums.clear()
    record.top.contents.albums = ["c", "again"]
    record.save()
    if each(false, true) {
      return expect_export(["Exported 0. The export is complete."])
    }

    write_file("out/Best_ 2026/notes.txt", "her own")
    expect_export(["Wrote Best_ 2026 (2)/001 IMG_0.jpg", "Exported 1. The export is complete."])
    expect files_below("out/Best_ 2026").keys() == ["notes.txt"]

    record.top.contents.albums = ["c", "b"]
    record.save()
    expect_export(["Wrote Best_ 2026/001 IMG_0.jpg", "Exported 1. The export is complete."])
  })
}

test "a name that only changes case is changed, whether or not the disk ignores case" {
  with_copy((edit record) => {
    ignores_case = each(false, true)
    main_host().edit_disk(disk => { disk.ignores_case = ignores_case })
    expect export_all().exit_code == 0
    record.pictures["t"].name = "ME.jpg"
    record.albums["c"].title = "CLIENTS"
    record.save()
    expect export_all().exit_code == 0
    expect exported()
      == whole_export.map(file => file.replace("me.jpg", "ME.jpg").replace("Clients", "CLIENTS"))
  })
}

test "an album's export keeps no trace of what has moved out of it" {
  with_copy((edit record) => {
    expect run_command("--export out --album c --removed copy").exit_code == 0
    record.albums["c"].contents.albums = ["w1"]
    record.top.contents.albums.push("w2")
    record.save()
    expect run_command("--export out --album c copy").exit_code == 0
    for word in ["w2", "p4", "Wedding (2)", "p3", "IMG_3"] {
      expect files_below("out").all((path, text) => not (path + text).contains(word))
    }
  })
}

test "a restored picture is safely on the disk before its last other copy is removed" {
  with_copy((edit record) => {
    expect export_all().exit_code == 0
    record.top.contents.pictures.clear()
    record.save()
    io.remove("copy/pictures/me.jpg")
    io.save("copy/pictures/me.jpg", "me", durable: false)
    expect export_all().exit_code == 0
    power_loss()
    expect exported() == whole_export[1..] and files_below("copy/pictures").get("me.jpg") == "me"
  })
}

// ## Crashes, faults and races

// Under faults, a file may get a number, since one that couldn't be read counts as hers.
fn is_among(file: Str, expected: [Text]) -> Bool {
  expected.any(
    other => other.replace(" (2).", ".") == file.replace(" (2).", ".").replace(" (3).", ".")
  )
}

// Once the library is empty, the next export has to remove all that any earlier one wrote.
fn expect_only_these_outlast(edit record: OldRecord, staying: [Text]) {
  record.top.contents = OldContents {}
  record.save()
  expect export_all().exit_code == 0
  expect exported() == staying and tables() == ["captions.csv"]
  expect files_below("out/.portfolio-export").keys() == ["manifest.json"]
}

test "whatever stops a first export, only whole originals are in place, and the next finishes" {
  set_time_limit(120s)
  with_copy((edit record) => {
    power_loss()
    run = simulate(() => export_all())
    if run.exit_code == 0 or each(false, true) { power_loss() }
    expect exported().all(file => whole_export.has(file))
    if run.exit_code == 0 { expect exported() == whole_export and tables().size == 5 }

    count = 6 - exported().size
    expect export_all().stdout.ends_with("Exported {count}. The export is complete.\n")
    power_loss()
    expect exported() == whole_export and tables().size == 5
    expect_only_these_outlast(edit record, [])
    expect not has_folder("out/Clients") and not has_folder("out/Best_ 2026")
  })
}

test "whatever stops a later export, her files and a last good copy stay, and the next finishes" {
  set_time_limit(120s)
  with_copy((edit record) => {
    edit_the_export()
    earlier = exported()
    record.top.contents.pictures.clear()
    reorder_and_rename(edit record)
    write_file("copy/pictures/me.jpg", "ME")
    staying = [whole_export[0]] + her_files
    power_loss()

    run = simulate(() => export_all())
    if run.exit_code == 0 { power_loss() }
    expect staying.all(file => exported().has(file))
    expect exported().all(file => is_among(file, earlier + reordered_export))
    if run.exit_code == 0 {
      expect reordered_export.all(file => exported().any(found => is_among(found, [file])))
    }

    expect export_all().exit_code == 0
    power_loss()
    expect exported() == reordered_export and tables().size == 5
    expect rows_in("Clients/Wedding/captions.csv")[0] == "1,001 IMG_1.jpg,IMG_1.jpg,'=cap 1"
    expect_only_these_outlast(edit record, staying)
  })
}

test "of several exports at once, to one folder or from one, only one runs at a time" {
  with_copy((edit _) => {
    for path, text in files_below("copy") { write_file("twin/{path}", text) }
    commands = ["--export out copy", "--export out twin", "--export other copy"]
    runs = simulate(only: [], () => tasks.map_index(3, at => run_command(commands[at])))
    expect runs.all(
      run => run.exit_code == 0 or (run.exit_code == 3 and run.stderr.contains("another run"))
    )

    written = runs[..2].sum(run => run.stdout.count("Wrote"))
    expect runs.any(run => run.exit_code == 0) and written == exported().size
    if runs[..2].any(run => run.exit_code == 0) { expect exported() == whole_export }
  })
}

const export_album = "--export out --album w1 copy"
const max_operations = 400

fn with_reordered_album(scene: fn()) {
  with_copy((edit record) => {
    expect run_command(export_album).exit_code == 0
    record.albums["w1"].contents.pictures = ["p3"]
    record.save()
    scene()
  })
}

test "a file that she adds during an export isn't overwritten, and the picture gets a number" {
  with_reordered_album(() => {
    run = run_while_she(
      export_album,
      max_operations,
      () => if read_file("out/001 IMG_3.jpg") is none { write_file("out/001 IMG_3.jpg", "hers") },
    )

    expect run.exit_code == 0
    name = if read_file("out/001 IMG_3.jpg") == "hers" {
      "001 IMG_3 (2).jpg"
    } else {
      "001 IMG_3.jpg"
    }

    expect read_file("out/{name}") == "three" and run.stdout.starts_with("Wrote {name}\n")
    expect rows_in("captions.csv") == ["1,{name},IMG_3.jpg,cap 3"]
    expect run_command(export_album).stdout.starts_with("Exported 0.")
  })
}

test "a picture that's damaged during an export is either whole there, or missing" {
  with_reordered_album(() => {
    run = run_while_she(
      export_album,
      max_operations,
      () => write_file("copy/pictures/IMG_3.jpg", "THREE"),
    )
    expect run.exit_code is 0 | 1 and notes() == run.exit_code
    expect exported().join("") == if run.exit_code == 0 { "001 IMG_3.jpg: three" } else { "" }
  })
}

test "a file that she edits at any point in an export isn't removed" {
  with_reordered_album(() => {
    run = run_while_she(export_album, max_operations, () => write_file("out/002 IMG_0.jpg", "ZERO"))
    expect run.exit_code == 0 and exported() == ["001 IMG_3.jpg: three", "002 IMG_0.jpg: ZERO"]
  })
}

test "a file that a stopped export was about to remove is put back, in case it's needed" {
  with_reordered_album(() => {
    io.rename("out/002 IMG_0.jpg", "out/.portfolio-export/{hash("002 IMG_0.jpg")}")
    is_edited = each(false, true)
    write_file(
      if is_edited {
        "out/.portfolio-export/{hash("002 IMG_0.jpg")}"
      } else {
        "copy/pictures/IMG_0.jpg"
      },
      "ZERO",
    )
    expect run_command(export_album).exit_code == 0
    expect exported()
      == ["001 IMG_3.jpg: three", "002 IMG_0.jpg: {if is_edited { "ZERO" } else { "zero" }}"]
  })
}

// ## Drawn histories

test "whatever she and the service do between exports, each one follows the model" (
  days: [[Event; 4]; 6],
) {
  set_time_limit(120s)
  scenarios.run(main.main, autostart: false, () => {
    var model = ExportModel.new()
    model.expect_export()
    for events in days {
      for event in events { model.apply(event) }
      model.expect_export()
    }
  })
}
