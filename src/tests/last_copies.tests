// Neither pruning nor an export takes a picture's last good copy.
import file_details
import io
import server/scenarios { CommandResult, Peers, power_loss, remove_file, write_file }
import ./helpers/exported { exported, files_below, rows_in }
import ./helpers/fake_service { FakeAlbum, Service }
import ./helpers/permissions { no_access }
import ./helpers/retouched {
  Take, earlier_names, earlier_names_but, export_wedding, offered_versions, output_for,
  pruned_pictures, retouch, retouch_twice, with_first_versions, with_retouched,
}
import ./helpers/runs { copy_home, prune_home, verify_home }
import ./helpers/visitor { files_in, lost_files, saved_pictures, text_of }

with scenarios, Peers = Service.sample()

// ## A picture's last good copy

test "a removed picture keeps its earlier version while its latest isn't intact" {
  with_retouched(() => {
    latest = "pictures/IMG_2 (version 2).jpg"
    state = each("is absent", "is changed", "can't be read")
    match state {
      "is absent" => remove_file("home/{latest}")
      "is changed" => write_file("home/{latest}", "two, CROPPED")
      else => file_details.chmod("home/pictures/IMG_2 (version 2).jpg", no_access)
    }

    expect prune_home() == CommandResult {
      exit_code: 1,
      stdout: output_for(earlier_names_but(["IMG_2.jpg"])),
      stderr: "portfolio: pictures/IMG_2.jpg stays, since the latest version of IMG_2.jpg (id p2) "
        + "isn't here intact: {latest} {state}\n",
    }

    expect text_of("pictures/IMG_2.jpg") == "two" and offered_versions() == ["pictures/IMG_2.jpg"]

    // The damage isn't forgotten.
    expect copy_home().exit_code == if state == "is absent" { 0 } else { 1 }
    expect lost_files().size == 1 and lost_files()[0].starts_with(latest)

    write_file("home/pictures/restored.jpg", "two, cropped")
    expect prune_home() == CommandResult { stdout: output_for(["IMG_2.jpg"]) }
  })
}

test "a picture whose latest version was never downloaded keeps the one that was" {
  with_retouched(() => {
    Peers.replace("p1", "one, withheld")
    Peers.set_quirk("p1", :preview_only)
    expect copy_home().exit_code == 1
    if each(false, true) {
      Peers.remove("p1")
      expect copy_home().exit_code == 0
    }

    run = prune_home()
    expect run.exit_code == 1 and run.stdout == output_for(earlier_names)
    expect run.stderr.starts_with("portfolio: pictures/IMG_1.jpg stays")
    expect saved_pictures() == pruned_pictures
  })
}

test "an earlier version stays if it's the only file with another picture's latest bytes" {
  with_retouched(() => {
    retouch([("p1", "zero")])
    twin = "home/pictures/IMG_1 (version 2) (2).jpg"
    remove_file(twin)
    is_restored = each(false, true)
    if is_restored {  // The file then passes for either picture's, so IMG_1.jpg can go at once.
      remove_file("home/pictures/IMG_0.jpg")
      Peers.set_quirk("p1", :preview_only)
      expect copy_home().exit_code == 1
      write_file("home/pictures/IMG_0.jpg", "zero")
    }

    expect prune_home().exit_code == 1 and text_of("pictures/IMG_0.jpg") == "zero"
    write_file(twin, "zero")
    stdout = output_for(if is_restored { ["IMG_0.jpg"] } else { ["IMG_0.jpg", "IMG_1.jpg"] })
    expect prune_home() == CommandResult { stdout }
  })
}

test "a restored latest version is safely on the disk before an earlier one is deleted" {
  with_retouched(() => {
    io.remove("home/pictures/IMG_2 (version 2).jpg")
    io.save("home/pictures/IMG_2 (version 2).jpg", "two, cropped", durable: false)
    expect prune_home().exit_code == 0
    power_loss()
    expect saved_pictures() == pruned_pictures
  })
}

// ## Exports after pruning

const first_export: List<Text> = [
  "001 IMG_0.jpg: zero",
  "002 IMG_1.jpg: one",
  "003 IMG_2.jpg: two",
  "004 IMG_3.jpg: three",
]

// The first versions were exported, and those that have since been replaced are pruned.
fn with_export_then_pruning(scene: fn()) {
  with_first_versions(() => {
    stdout = """
      Wrote 001 IMG_0.jpg
      Wrote 002 IMG_1.jpg
      Wrote 003 IMG_2.jpg
      Wrote 004 IMG_3.jpg
      Exported 4. The export is complete.

      """
    expect export_wedding() == CommandResult { stdout } and exported() == first_export
    retouch_twice()
    if each(false, true) { remove_file("home/pictures/IMG_0.jpg") }
    expect prune_home().exit_code == 0
    scene()
  })
}

test "a later export replaces a pruned version, as it does any earlier one" {
  with_export_then_pruning(() => {
    stdout = "Wrote 001 IMG_0.jpg\nWrote 003 IMG_3.jpg\nExported 2. The export is complete.\n"
    expect export_wedding() == CommandResult { stdout }
    expect exported()
      == ["001 IMG_0.jpg: zero, final", "002 IMG_1.jpg: one", "003 IMG_3.jpg: three"]
  })
}

test "an export keeps a pruned version while that's the picture's last good copy" {
  with_export_then_pruning(() => {
    write_file("home/pictures/IMG_0 (version 3).jpg", "zero, FINAL")
    remove_file("home/pictures/IMG_2 (version 2).jpg")
    run = export_wedding()
    expect run.exit_code == 1 and first_export[..3].all(file => exported().has(file))
    expect ["001 IMG_0.jpg", "003 IMG_2.jpg"].all(path => run.stderr.contains("{path} stays"))
  })
}

test "an export removes a pruned version if a later one is here, though the latest isn't" {
  with_export_then_pruning(() => {
    Peers.replace("p0", "zero, withheld")
    Peers.set_quirk("p0", :preview_only)
    expect copy_home().exit_code == 1 and export_wedding().exit_code == 1
    expect exported() == ["002 IMG_1.jpg: one", "003 IMG_3.jpg: three"]
  })
}

test "an export keeps a pruned version that the service has gone back to" {
  with_export_then_pruning(() => {
    Peers.replace("p0", "zero")
    Peers.set_quirk("p0", :preview_only)
    Peers.put_album("w", FakeAlbum { title: "Wedding", pictures: ["p1", "p0"] })
    expect copy_home().exit_code == 1 and export_wedding().exit_code == 1
    expect exported() == ["001 IMG_0.jpg: zero", "001 IMG_1.jpg: one"]
  })
}

// ## Another picture's last good copy

// IMG_0 was exported as "zero", and has been replaced. IMG_5 was downloaded with those bytes.
fn with_twin_of_earlier(scene: fn()) {
  with_first_versions(() => {
    expect export_wedding().exit_code == 0
    Peers.upload(5, "w")
    retouch([("p5", "zero"), ("p0", "zero, final")])
    scene()
  })
}

test "an export keeps a pruned version that's the last good copy of another picture" {
  with_twin_of_earlier(() => {
    expect prune_home().exit_code == 0
    Peers.remove("p5")
    expect copy_home().exit_code == 0
    write_file("home/pictures/IMG_5.jpg", "ZERO")
    if each(false, true) { expect verify_home().exit_code == 1 }

    run = export_wedding()
    expect run.exit_code == 0 and run.stderr.starts_with("portfolio: 001 IMG_0.jpg stays")
    expect run.stdout == "Wrote 001 IMG_0 (2).jpg\nExported 1. The export is complete.\n"
    expect exported() == ["001 IMG_0 (2).jpg: zero, final"] + first_export
    expect rows_in("captions.csv")[0] == "1,001 IMG_0 (2).jpg,IMG_0.jpg,cap 0"

    write_file("home/pictures/IMG_5.jpg", "zero")
    expect export_wedding().stderr == ""
    expect exported() == ["001 IMG_0.jpg: zero, final"] + first_export[1..]
  })
}

test "pruning keeps a file that's all that's left of another picture, as its earlier version" {
  with_twin_of_earlier(() => {
    Peers.replace("p5", "five, withheld")
    Peers.set_quirk("p5", :preview_only)
    expect copy_home().exit_code == 1
    write_file("home/pictures/IMG_5.jpg", "ZERO")
    run = prune_home()
    expect run.stdout == "Pruned 0.\n" and run.stderr.contains("pictures/IMG_0.jpg stays")
    expect text_of("pictures/IMG_0.jpg") == "zero"
  })
}

type Twin = p0 | p1
type Upset = replace(Twin, Take, is_withheld: Bool) | remove(Twin) | damage(Pick) | export | prune
type Pick = Int where 0 <= it <= 5

// The bytes of every picture in the copy and the export.
fn bytes_anywhere() -> Set<Text> {
  Set.of(files_below("home/pictures").values() + files_below("out").values())
}

test "whichever pictures share their bytes, neither an export nor pruning takes the last of one" (
  upsets: [Upset; 14],
) {
  set_time_limit(120s)
  with_first_versions(() => {
    retouch([("p0", "one"), ("p1", "uno")])
    expect export_wedding().exit_code == 0
    retouch([("p0", "uno"), ("p1", "one")])

    var latest = Map.of_pairs([(Twin.p0, copy "uno"), (Twin.p1, copy "one")])
    var saved = Map.of_pairs([
      (Twin.p0, Set.of<Text>(["zero", "one", "uno"])),
      (Twin.p1, Set.of<Text>(["one", "uno"])),
    ])
    for upset in upsets {
      before = bytes_anywhere()
      match upset {
        :replace(id, version, is_withheld) => {
          if Peers.pictures[id.name].quirk is :gone { continue }
          Peers.replace(id.name, version.name)
          Peers.set_quirk(id.name, if is_withheld { :preview_only } else { :usual })
          _ = copy_home()
          latest[id] = version.name
          if not is_withheld { saved[id].add(version.name) }
        }
        :remove(id) => {
          Peers.remove(id.name)
          _ = copy_home()
        }
        :damage(pick) => {
          names = files_in("pictures")
          write_file("home/pictures/{names[pick % names.size]}", "bad")
        }
        :export => expect export_wedding().exit_code is 0 | 1
        :prune => expect prune_home().exit_code is 0 | 1
      }

      if upset is :damage(_) { continue }
      after = bytes_anywhere()
      for id, versions in saved {
        if before.has(latest[id]) { expect after.has(latest[id]) }
        if before.has_any(versions) { expect after.has_any(versions) or after.has(latest[id]) }
      }
    }
  })
}
