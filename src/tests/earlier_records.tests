// The copies that earlier releases wrote still open, and are exported and pruned as they were.
import io
import server/scenarios { CommandResult, read_file, run_command }
import /src/main
import ./helpers/exported { exported, files_below, rows_in }
import ./helpers/fake_service { hash }
import ./helpers/old_record { OldAlbum, OldContents, OldLoss, OldRecord, Version, saved_picture }

with scenarios

// The record's top level has Wedding and Private. IMG_0 and IMG_1 are in the first, and IMG_2 in
// the second. The scene changes the record, and saves it.
fn with_two_albums(scene: fn(edit OldRecord)) {
  scenarios.run(main.main, autostart: false, () => {
    var record = OldRecord {
      top: OldAlbum { title: "", contents: OldContents { albums: ["w", "p"] } },
      albums: Map.of_pairs([
        (
          "w",
          OldAlbum { title: "Wedding", contents: OldContents { pictures: ["IMG_0", "IMG_1"] } },
        ),
        ("p", OldAlbum { title: "Private", contents: OldContents { pictures: ["IMG_2"] } }),
      ]),
      pictures: Map(),
      knows_moves: true,
    }

    for at, bytes in ["zero", "one", "two"] {
      put_picture(edit record, at, [("IMG_{at}.jpg", bytes)])
    }

    scene(edit record)
  })
}

fn put_picture(edit record: OldRecord, number: Int, versions: [(Str, Str)]) {
  id = "IMG_{number}"
  record.pictures[id] = saved_picture("{id}.jpg", "cap {id}", versions)
}

fn prune_copy() -> CommandResult { run_command("--prune copy") }

fn export_wedding_with_removed() -> CommandResult {
  run_command("--export out --album Wedding --removed copy")
}

// ## Gaps in the listing

test "an album that an earlier release couldn't list makes an export incomplete" {
  with_two_albums((edit record) => {
    gap = each(
      "couldn't list it: the peer refused it: 404",
      "couldn't list it: it wasn't in the part of the catalog that could be read",
    )
    record.albums["p"].gaps = [gap]
    record.save()
    if each(false, true) { expect prune_copy().exit_code == 0 }
    stdout = """
      Wrote Wedding/001 IMG_0.jpg
      Wrote Wedding/002 IMG_1.jpg
      Wrote Private/001 IMG_2.jpg
      Exported 3. The export is incomplete.

      """
    stderr = "portfolio: Private may lack something, since the last download {gap}\n"
    expect run_command("--export out copy") == CommandResult { exit_code: 1, stdout, stderr }
  })
}

test "an entry that an earlier release couldn't read keeps its heading, and its gap, after pruning" {
  with_two_albums((edit record) => {
    gap = `couldn't read the entry for its picture 2: "id": is null`
    record.albums["w"].gaps = [gap]
    record.albums["w"].contents.pictures = ["IMG_0"]
    record.albums["w"].former.pictures = ["IMG_1"]
    put_picture(edit record, 0, [("IMG_0.jpg", "zero"), ("IMG_0 (version 2).jpg", "zero, final")])
    record.save()
    expect prune_copy() == CommandResult { stdout: "Deleted pictures/IMG_0.jpg\nPruned 1.\n" }
    heading = "<h2>Not found in the catalog, which has entries that can't be read</h2>"
    expect files_below("copy/albums")["Wedding.html"].cut_text(heading).1?.contains("IMG_1") == true

    expect export_wedding_with_removed() == CommandResult {
      exit_code: 1,
      stdout: "Wrote 001 IMG_0.jpg\nWrote 002 IMG_1.jpg\nExported 2. The export is incomplete.\n",
      stderr: "portfolio: Wedding may lack something, since the last download {gap}\n",
    }
  })
}

// ## Files

test "her uploaded retouch stays, though the release that recognized it didn't mark it as hers" {
  with_two_albums((edit record) => {
    put_picture(edit record, 0, [
      ("IMG_0.jpg", "one"),
      ("IMG_0.jpg", "my retouch"),
      ("IMG_0 (version 3).jpg", "three"),
    ])
    edited = record.pictures["IMG_0"].files.remove(0)
    record.pictures["IMG_0"].lost = [OldLoss { file: edited, loss: "changed" }]
    record.knows_moves = none
    record.save()
    run = prune_copy()
    expect run.exit_code == 1 and run.stdout == "Pruned 0.\n"
    expect run.stderr.contains("pictures/IMG_0.jpg is a file that you edited, renamed or added")
    expect read_file("copy/pictures/IMG_0.jpg") == "my retouch"
  })
}

test "a file that an earlier release's stopped pruning left in .portfolio/ ends up deleted" {
  with_two_albums((edit record) => {
    put_picture(edit record, 0, [("IMG_0.jpg", "first"), ("IMG_0 (version 2).jpg", "second")])
    record.save()
    io.rename("copy/pictures/IMG_0.jpg", "copy/.portfolio/pruning IMG_0.jpg")
    expect prune_copy() == CommandResult { stdout: "Deleted pictures/IMG_0.jpg\nPruned 1.\n" }
    expect not files_below("copy").values().has("first")
  })
}

test "a removed picture's only version stays, and isn't exported if it's an earlier one" {
  with_two_albums((edit record) => {
    record.albums["w"].contents.pictures = ["IMG_1"]
    record.albums["w"].former.pictures = ["IMG_0"]
    record.pictures["IMG_0"].original = Version { size: 8, sha256: hash("withheld") }
    record.pictures["IMG_0"].is_removed = true
    record.save()
    pruning = prune_copy()
    expect pruning.exit_code == 1 and pruning.stdout == "Pruned 0.\n"
    expect pruning.stderr.contains("pictures/IMG_0.jpg stays")
    expect read_file("copy/pictures/IMG_0.jpg") == "zero"

    run = run_command("--export out --removed copy")
    expect run.exit_code == 1 and run.stderr.contains("Wedding/002 IMG_0.jpg is missing")
    expect exported() == ["Private/001 IMG_2.jpg: two", "Wedding/001 IMG_1.jpg: one"]
    expect rows_in("Wedding/captions.csv")[1] == "2,,IMG_0.jpg,cap IMG_0"
  })
}

// ## Moves

test "what an earlier release saw move out of an album is left out, and nothing else is" {
  with_two_albums((edit record) => {
    moved = OldContents { albums: ["k"], pictures: ["IMG_1"] }
    put_picture(edit record, 4, [("IMG_4.jpg", "four")])
    record.albums["w"].contents.pictures = ["IMG_0"]
    record.albums["w"].former.albums = ["d"]
    record.albums["p"] = OldAlbum { title: "Private", former: moved }
    record.albums["d"] = OldAlbum {
      title: "Drafts",
      contents: OldContents { albums: ["k"], pictures: ["IMG_1", "IMG_4"] },
      is_removed: true,
      moved,
    }

    record.albums["k"] = OldAlbum {
      title: "Other client",
      contents: OldContents { pictures: ["IMG_2"] },
      is_removed: true,
    }

    // Private may have lost IMG_4 when Drafts did, so that's no sign of a move.
    if each(false, true) { record.albums["p"].former.pictures.push("IMG_4") }
    for id in ["IMG_1", "IMG_2", "IMG_4"] { record.pictures[id].is_removed = true }
    record.save()
    stdout =
      "Wrote 001 IMG_0.jpg\nWrote Drafts/001 IMG_4.jpg\nExported 2. The export is complete.\n"
    expect export_wedding_with_removed() == CommandResult { stdout }
    for word in ["IMG_1", "IMG_2", "Other client"] {
      expect files_below("out").all((path, text) => not (path + text).contains(word))
    }
  })
}
