// These tests run the real main on a simulated disk. Only its downloads are given any settings.
import file_details
import io
import tasks
import server/scenarios {
  CommandResult, Peers, main_host, power_loss, remove_file, run_command, start_command, wait_for,
  write_file,
}
import ./tests/helpers/exported { exported, files_below, rows_in }
import ./tests/helpers/fake_service { Flaw, Service }
import ./tests/helpers/runs {
  copy_home, expect_refusal, run_until_hang, run_while_she, verify_home, without_settings,
}
import ./tests/helpers/visitor { files_in, lost_files, page_at, saved_pictures, text_of }

with scenarios, Peers = Service.sample()

fn prune_home() -> CommandResult { run_command("--prune home") }

// Gives these pictures new bytes on the service, and downloads them.
fn retouch(versions: [(Str, Str)]) {
  for (id, bytes) in versions { Peers.replace(id, bytes) }
  expect copy_home().exit_code == 0
}

// The copy of the ticket's first case.
fn with_first_versions(scene: fn()) {
  without_settings(() => {
    Peers.hold_wedding()
    Peers.remove("p4")
    retouch([("p0", "zero"), ("p1", "one"), ("p2", "two"), ("p3", "three")])
    scene()
  })
}

// Takes that copy on to the one of the later cases.
fn retouch_twice() {
  retouch([("p0", "zero, brighter"), ("p2", "two, cropped"), ("p3", "three, in black and white")])
  Peers.remove("p2")
  retouch([("p0", "zero, final"), ("p3", "three")])
  write_file("home/pictures/IMG_1 (version 2).jpg", "my own edit of one")
  _ = Peers.take_file_requests()
}

fn with_retouched(scene: fn()) {
  with_first_versions(() => {
    retouch_twice()
    scene()
  })
}

const earlier_names: List<Text> = [
  "IMG_0 (version 2).jpg",
  "IMG_0.jpg",
  "IMG_2.jpg",
  "IMG_3 (version 2).jpg",
]

const pruned_pictures: List<Text> = [
  "IMG_0 (version 3).jpg: zero, final",
  "IMG_1 (version 2).jpg: my own edit of one",
  "IMG_1.jpg: one",
  "IMG_2 (version 2).jpg: two, cropped",
  "IMG_3.jpg: three",
]

fn output_for(deleted: [Text]) -> Text {
  deleted.map(name => "Deleted pictures/{name}\n").join("") + "Pruned {deleted.size}.\n"
}

fn earlier_names_but(left: [Text]) -> List<Text> {
  earlier_names.filter(name => not left.has(name))
}

// A page that a fault kept from being read counts as hers, so this follows the link to the album's.
fn offered_versions() -> List<Text> {
  page = page_at(page_at("index.html").current.albums[0].path)
  (page.current.pictures + page.former.pictures).flat_map(tile => tile.earlier_versions)
}

// The next download has nothing to fetch, and its report doesn't mention an earlier version.
fn expect_all_forgotten() {
  expect offered_versions().is_empty()
  expect copy_home().exit_code == 0 and Peers.take_file_requests().is_empty()
  expect lost_files().is_empty() and offered_versions().is_empty()
  expect not earlier_names.any(name => text_of("report.txt").contains("pictures/{name}"))
}

// ## Pruning

test "earlier versions are deleted, and leave the pages at once and the report later" {
  with_retouched(() => {
    summaries = ["captions.csv", "report.txt"].map(path => (path, text_of(path)))
    stdout = """
      Deleted pictures/IMG_0 (version 2).jpg
      Deleted pictures/IMG_0.jpg
      Deleted pictures/IMG_2.jpg
      Deleted pictures/IMG_3 (version 2).jpg
      Pruned 4.

      """
    expect prune_home() == CommandResult { stdout } and saved_pictures() == pruned_pictures
    expect page_at("albums/Wedding.html").former.pictures.map(tile => tile.paths())
      == [["pictures/IMG_2 (version 2).jpg"]]
    expect summaries.all(((path, text)) => text_of(path) == text)

    expect prune_home() == CommandResult { stdout: "Pruned 0.\n" }
    expect saved_pictures() == pruned_pictures
    expect_all_forgotten()
  })
}

test "later versions are numbered as before, and one that comes back is downloaded again" {
  with_retouched(() => {
    expect prune_home().exit_code == 0
    retouch([("p3", "three, again"), ("p0", "zero, brighter")])
    expect text_of("pictures/IMG_3 (version 3).jpg") == "three, again"
    expect text_of("pictures/IMG_0 (version 2).jpg") == "zero, brighter"

    // It's no longer pruned, so it's missed if it goes.
    retouch([("p0", "zero, final")])
    remove_file("home/pictures/IMG_0 (version 2).jpg")
    expect copy_home().exit_code == 0
    expect lost_files() == ["pictures/IMG_0 (version 2).jpg is absent (id p0, an earlier version)"]
  })
}

test "versions that she has deleted count as pruned, but aren't printed or counted" {
  with_retouched(() => {
    remove_file("home/pictures/IMG_0.jpg")
    expect copy_home().exit_code == 0 and lost_files().size == 1
    remove_file("home/pictures/IMG_2.jpg")
    deleted: List<Text> = ["IMG_0 (version 2).jpg", "IMG_3 (version 2).jpg"]
    expect prune_home() == CommandResult { stdout: output_for(deleted) }
    expect_all_forgotten()
  })
}

test "a version is gone if she has moved the latest over it, which stays" {
  with_retouched(() => {
    io.rename("home/pictures/IMG_0 (version 3).jpg", "home/pictures/IMG_0.jpg")
    if each(false, true) { expect copy_home().exit_code == 0 }
    expect prune_home() == CommandResult { stdout: output_for(earlier_names_but(["IMG_0.jpg"])) }
    expect saved_pictures() == ["IMG_0.jpg: zero, final"] + pruned_pictures[1..]
    expect copy_home().exit_code == 0 and lost_files().is_empty()
    expect Peers.take_file_requests().is_empty()
  })
}

test "a version that she puts back is pruned, unless it already has been" {
  with_retouched(() => {
    remove_file("home/pictures/IMG_0.jpg")
    expect copy_home().exit_code == 0
    write_file("home/pictures/IMG_0.jpg", "zero")
    expect prune_home() == CommandResult { stdout: output_for(earlier_names) }

    write_file("home/pictures/IMG_0.jpg", "zero")
    expect_all_forgotten()
    expect prune_home() == CommandResult { stdout: "Pruned 0.\n" }
  })
}

test "the pages keep the heading that the last download gave to what it couldn't find" {
  with_retouched(() => {
    Peers.remove("p1")
    if each(false, true) {
      Peers.garble("w", "p0", Flaw { field: :name, value: none })
    } else {
      Peers.put_album("top", fake_service.FakeAlbum { title: "", albums: ["w", "best"] })
      Peers.put_album("best", fake_service.FakeAlbum { title: "Best" })
      Peers.break_album("best")
    }

    expect copy_home().exit_code == 1
    heading = page_at("albums/Wedding.html").unseen_heading
    expect heading is not none and prune_home().exit_code == 0
    expect page_at("albums/Wedding.html").unseen_heading == heading
  })
}

// ## What's left

test "a version that's edited or unreadable stays, and the rest go on" {
  with_retouched(() => {
    state = each("is changed", "can't be read")
    if state == "is changed" {
      write_file("home/pictures/IMG_0.jpg", each("ZERO", "zero, by hand", ""))
    } else {
      file_details.chmod("home/pictures/IMG_0.jpg", 0)
    }

    bytes = text_of("pictures/IMG_0.jpg")
    stderr = "portfolio: an earlier version stays, since pictures/IMG_0.jpg {state}\n"
    stdout = output_for(earlier_names_but(["IMG_0.jpg"]))
    expect prune_home() == CommandResult { exit_code: 1, stdout, stderr }
    expect copy_home().exit_code == 0
    expect lost_files() == ["pictures/IMG_0.jpg is changed (id p0, an earlier version)"]
    expect prune_home() == CommandResult { exit_code: 1, stdout: "Pruned 0.\n", stderr }
    expect text_of("pictures/IMG_0.jpg") == bytes
  })
}

test "a version that can't be deleted stays on its page" {
  with_retouched(() => {
    file_details.chmod("home/pictures", 0x16d)
    run = prune_home()
    expect run.exit_code == 1 and run.stdout == "Pruned 0.\n"
    expect earlier_names.all(name => run.stderr.contains("pictures/{name} stays"))
    expect offered_versions().size == 4 and files_in("pictures").size == 9
  })
}

// ## Files that she named

test "her copy of an earlier version isn't deleted along with it, or later" {
  with_retouched(() => {
    write_file("home/pictures/A keeper.jpg", "zero")
    expect prune_home() == CommandResult { stdout: output_for(earlier_names) }
    expect_all_forgotten()
    expect prune_home() == CommandResult { stdout: "Pruned 0.\n" }
    expect saved_pictures() == ["A keeper.jpg: zero"] + pruned_pictures
  })
}

test "a version that's under her name for it stays, whether or not a download has recognized it" {
  with_retouched(() => {
    name = each("Keeper.jpg", "IMG_0 (2).jpg")
    io.rename("home/pictures/IMG_0.jpg", "home/pictures/{name}")
    if each(false, true) { expect copy_home().exit_code == 0 }
    expect prune_home() == CommandResult {
      exit_code: 1,
      stdout: output_for(earlier_names_but(["IMG_0.jpg"])),
      stderr: "portfolio: an earlier version stays, since pictures/{name} is a file that you "
        + "edited, renamed or added\n",
    }

    // It's still hers after it has been away.
    for (from, to) in [("pictures/{name}", "away"), ("away", "pictures/{name}")] {
      write_file("home/{to}", "zero")
      remove_file("home/{from}")
      expect copy_home().exit_code == 0
    }

    expect prune_home().exit_code == 1 and text_of("pictures/{name}") == "zero"
    remove_file("home/pictures/{name}")
    expect prune_home() == CommandResult { stdout: "Pruned 0.\n" }
  })
}

test "the copy that she made before editing a version stays, though it took that version's place" {
  with_retouched(() => {
    write_file("home/pictures/Untouched.jpg", "zero")
    write_file("home/pictures/IMG_0.jpg", "zero, by hand")
    expect copy_home().exit_code == 0 and offered_versions().has("pictures/Untouched.jpg")
    expect prune_home().stdout == output_for(earlier_names_but(["IMG_0.jpg"]))
  })
}

test "a file that she added before its download stays, but one that a download saved doesn't" {
  with_first_versions(() => {
    write_file("home/pictures/From my camera.jpg", "one, raw")
    remove_file("home/.portfolio/library.json")
    retouch([("p1", "one, raw")])
    retouch([("p0", "zero, brighter"), ("p1", "one, final")])
    run = prune_home()
    expect run.exit_code == 1 and run.stdout == output_for(["IMG_0.jpg"])
    expect run.stderr.contains("From my camera.jpg")
  })
}

test "a picture that's renamed on the service is pruned as any other" {
  with_retouched(() => {
    Peers.put_picture("p0", fake_service.FakePicture { name: "Rings.jpg", bytes: "zero, final" })
    expect copy_home().exit_code == 0
    expect prune_home() == CommandResult { stdout: output_for(earlier_names) }
  })
}

// ## Files of hers that the service has too

// Expects a pruning to delete those files, and to leave that one as hers.
fn expect_hers_left(name: Str, deleted: [Text] = []) {
  bytes = text_of("pictures/{name}")
  expect prune_home() == CommandResult {
    exit_code: 1,
    stdout: output_for(deleted),
    stderr: "portfolio: an earlier version stays, since pictures/{name} is a file that you "
      + "edited, renamed or added\n",
  }

  expect text_of("pictures/{name}") == bytes
}

test "a file that she edited stays, though she uploaded it as the picture's replacement" {
  with_first_versions(() => {
    write_file("home/pictures/IMG_0.jpg", "my retouch")
    retouch([("p0", "my retouch")])
    retouch([("p0", "zero, final")])
    for _ in 0..2 { expect_hers_left("IMG_0.jpg") }
  })
}

test "a file that she added stays, though it has the name that a download would have given it" {
  with_first_versions(() => {
    write_file("home/pictures/IMG_1 (version 2).jpg", "my own edit")
    retouch([("p1", "my own edit")])
    retouch([("p1", "one")])
    expect_hers_left("IMG_1 (version 2).jpg")
  })
}

test "a pruned version that she puts back stays, though the service goes back to it for a while" {
  with_first_versions(() => {
    retouch([("p0", "zero, final")])
    expect prune_home() == CommandResult { stdout: output_for(["IMG_0.jpg"]) }
    write_file("home/pictures/IMG_0.jpg", "zero")
    retouch([("p0", "zero")])
    retouch([("p0", "zero, final")])
    expect_hers_left("IMG_0.jpg")
  })
}

test "a file that a killed download saved is pruned, whatever name it got" {
  with_first_versions(() => {
    is_edited = each(false, true)
    name: Text = if is_edited { "IMG_2 (2).jpg" } else { "IMG_2.jpg" }
    remove_file("home/pictures/IMG_2.jpg")
    if is_edited { write_file("home/pictures/IMG_2.jpg", "my crop") }
    Peers.upload(5, "w")
    expect run_until_hang(1) is none and text_of("pictures/{name}") == "two"
    expect copy_home().exit_code == 0
    retouch([("p2", "two, final")])
    expect prune_home() == CommandResult { stdout: output_for([name]) }
  })
}

test "a pruned file that she puts back is hers, though no download has ended since it was saved" {
  with_first_versions(() => {
    Peers.upload(5, "w")
    for bytes in ["zero, brighter", "zero"] {
      Peers.replace("p0", bytes)
      expect run_until_hang(if bytes == "zero" { 0 } else { 1 }) is none
    }

    name = "IMG_0 (version 2).jpg"
    expect prune_home() == CommandResult { stdout: output_for([name]) }
    write_file("home/pictures/{name}", "zero, brighter")
    retouch([("p0", "zero, brighter")])
    retouch([("p0", "zero")])
    expect_hers_left(name)
  })
}

test "a file that's there before the first download is hers, but a lost record leaves it to the name" {
  with_first_versions(() => {
    remove_file("home/.portfolio/library.json")
    is_first = each(false, true)
    if is_first {
      for name in ["index.html", "captions.csv", "report.txt"] { remove_file("home/{name}") }
    }

    expect copy_home().exit_code == 0
    retouch([("p0", "zero, final")])
    if is_first { return expect_hers_left("IMG_0.jpg") }
    expect prune_home() == CommandResult { stdout: output_for(["IMG_0.jpg"]) }
  })
}

test "a file that she edited and uploaded stays, though an earlier release didn't mark it as hers" {
  with_first_versions(() => {
    write_file("home/pictures/IMG_0.jpg", "my retouch")
    retouch([("p0", "my retouch")])
    retouch([("p0", "zero, final")])
    unmarked = text_of(".portfolio/library.json").replace(`"is_hers":true`, `"is_hers":false`)
    write_file("home/.portfolio/library.json", unmarked)
    for _ in 0..2 { expect_hers_left("IMG_0.jpg") }
  })
}

// With so few names and contents, her files often look just like a download's.
type Take = one | uno | eins
type Step = replace(Take) | write(Label, Take, uploads: Bool) | download | kill_download | prune

table Label | file: Str {
  first     | "IMG_1.jpg"
  numbered  | "IMG_1 (2).jpg"
  second    | "IMG_1 (version 2).jpg"
  third     | "IMG_1 (version 3).jpg"
}

// Who wrote each file in pictures/, by its name and bytes.
data Authors { hers: Set<(Text, Text)> = Set(), downloads: Set<(Text, Text)> = Set() }

fn pictures_here() -> Set<(Text, Text)> {
  Set.of(files_below("home/pictures").map((name, bytes) => (copy name, copy bytes)))
}

fn Authors.take_step(edit self, step: Step) {
  before = pictures_here()
  match step {
    :replace(version) => Peers.replace("p1", version.name)
    :write(label, version, uploads) => {
      file = (copy label.file, copy version.name)
      write_file("home/pictures/{file.0}", file.1)
      if uploads { Peers.replace("p1", file.1) }

      // To put a download's file back as it was is to restore it, until it has been pruned.
      @hers.retain(other => other.0 != file.0)
      if not @downloads.has(file) { @hers.add(file) }
    }
    :download => expect copy_home().exit_code == 0
    :kill_download => {
      Peers.upload(5 + Peers.pictures.size, "w")
      _ = run_until_hang(1)
    }
    :prune => expect prune_home().exit_code is 0 | 1
  }

  if step is not :write(_, _, _) { @downloads.add_all(pictures_here().difference(before)) }
  if step is :prune {
    @downloads = @downloads.difference(before.difference(pictures_here()))
  }

  expect pictures_here().has_all(@hers)
}

test "whatever she writes and uploads, pruning deletes the downloads' files and none of hers" (
  steps: [Step; 12],
) {
  set_time_limit(120s)
  with_first_versions(() => {
    var authors = Authors { downloads: pictures_here() }, her_bytes = Set<Text>()
    for step in steps {
      authors.take_step(step)
      if step is :write(_, version, _) { her_bytes.add(version.name) }
    }

    retouch([("p1", "final")])
    authors.take_step(:prune)
    expect pictures_here()
      .all(((_, bytes)) => her_bytes.has(bytes) or Take.from_name(bytes) is none)
  })
}

test "whatever stops a download, a file that she then adds under its name is never pruned" {
  set_time_limit(120s)
  with_first_versions(() => {
    name = "IMG_1 (version 2).jpg"
    Peers.replace("p1", "my own edit")
    power_loss()
    _ = simulate(() => copy_home())
    is_hers = not files_in("pictures").has(name)
    if is_hers { write_file("home/pictures/{name}", "my own edit") }

    expect copy_home().exit_code == 0
    retouch([("p1", "one")])
    expect prune_home().exit_code == if is_hers { 1 } else { 0 }
    expect files_in("pictures").has(name) == is_hers
  })
}

// ## A picture's last good copy

test "a removed picture keeps its earlier version while its latest isn't intact" {
  with_retouched(() => {
    latest = "pictures/IMG_2 (version 2).jpg"
    state = each("is absent", "is changed", "can't be read")
    match state {
      "is absent" => remove_file("home/{latest}")
      "is changed" => write_file("home/{latest}", "two, CROPPED")
      else => file_details.chmod("home/pictures/IMG_2 (version 2).jpg", 0)
    }

    expect prune_home() == CommandResult {
      exit_code: 1,
      stdout: output_for(earlier_names_but(["IMG_2.jpg"])),
      stderr: "portfolio: pictures/IMG_2.jpg stays, since the latest version of IMG_2.jpg (id p2) "
        + "isn't here intact: {latest} {state}\n",
    }

    expect text_of("pictures/IMG_2.jpg") == "two" and offered_versions() == ["pictures/IMG_2.jpg"]

    // The damage isn't forgotten.
    expect copy_home().exit_code == if state == "is absent" { 0 } else { 1 }
    expect lost_files().size == 1 and lost_files()[0].starts_with(latest)

    write_file("home/pictures/restored.jpg", "two, cropped")
    expect prune_home() == CommandResult { stdout: output_for(["IMG_2.jpg"]) }
  })
}

test "a picture whose latest version was never downloaded keeps the one that was" {
  with_retouched(() => {
    Peers.replace("p1", "one, withheld")
    Peers.set_quirk("p1", :preview_only)
    expect copy_home().exit_code == 1
    if each(false, true) {
      Peers.remove("p1")
      expect copy_home().exit_code == 0
    }

    run = prune_home()
    expect run.exit_code == 1 and run.stdout == output_for(earlier_names)
    expect run.stderr.starts_with("portfolio: pictures/IMG_1.jpg stays")
    expect saved_pictures() == pruned_pictures
  })
}

test "an earlier version stays if it's the only file with another picture's latest bytes" {
  with_retouched(() => {
    retouch([("p1", "zero")])
    twin = "home/pictures/IMG_1 (version 2) (2).jpg"
    remove_file(twin)
    is_restored = each(false, true)
    if is_restored {  // The file then passes for either picture's, so IMG_1.jpg can go at once.
      remove_file("home/pictures/IMG_0.jpg")
      Peers.set_quirk("p1", :preview_only)
      expect copy_home().exit_code == 1
      write_file("home/pictures/IMG_0.jpg", "zero")
    }

    expect prune_home().exit_code == 1 and text_of("pictures/IMG_0.jpg") == "zero"
    write_file(twin, "zero")
    stdout = output_for(if is_restored { ["IMG_0.jpg"] } else { ["IMG_0.jpg", "IMG_1.jpg"] })
    expect prune_home() == CommandResult { stdout }
  })
}

test "a restored latest version is safely on the disk before an earlier one is deleted" {
  with_retouched(() => {
    io.remove("home/pictures/IMG_2 (version 2).jpg")
    io.save("home/pictures/IMG_2 (version 2).jpg", "two, cropped", durable: false)
    expect prune_home().exit_code == 0
    power_loss()
    expect saved_pictures() == pruned_pictures
  })
}

// ## Exports after pruning

fn export_wedding() -> CommandResult { run_command("--export out --album Wedding home") }

const first_export: List<Text> = [
  "001 IMG_0.jpg: zero",
  "002 IMG_1.jpg: one",
  "003 IMG_2.jpg: two",
  "004 IMG_3.jpg: three",
]

// The ticket's first two cases.
fn with_export_then_pruning(scene: fn()) {
  with_first_versions(() => {
    stdout = """
      Wrote 001 IMG_0.jpg
      Wrote 002 IMG_1.jpg
      Wrote 003 IMG_2.jpg
      Wrote 004 IMG_3.jpg
      Exported 4. The export is complete.

      """
    expect export_wedding() == CommandResult { stdout } and exported() == first_export
    retouch_twice()
    if each(false, true) { remove_file("home/pictures/IMG_0.jpg") }
    expect prune_home().exit_code == 0
    scene()
  })
}

test "a later export replaces a pruned version, as it does any earlier one" {
  with_export_then_pruning(() => {
    stdout = "Wrote 001 IMG_0.jpg\nWrote 003 IMG_3.jpg\nExported 2. The export is complete.\n"
    expect export_wedding() == CommandResult { stdout }
    expect exported()
      == ["001 IMG_0.jpg: zero, final", "002 IMG_1.jpg: one", "003 IMG_3.jpg: three"]
  })
}

test "an export keeps a pruned version while that's the picture's last good copy" {
  with_export_then_pruning(() => {
    write_file("home/pictures/IMG_0 (version 3).jpg", "zero, FINAL")
    remove_file("home/pictures/IMG_2 (version 2).jpg")
    run = export_wedding()
    expect run.exit_code == 1 and first_export[..3].all(file => exported().has(file))
    expect ["001 IMG_0.jpg", "003 IMG_2.jpg"].all(path => run.stderr.contains("{path} stays"))
  })
}

test "an export removes a pruned version if a later one is here, though the latest isn't" {
  with_export_then_pruning(() => {
    Peers.replace("p0", "zero, withheld")
    Peers.set_quirk("p0", :preview_only)
    expect copy_home().exit_code == 1 and export_wedding().exit_code == 1
    expect exported() == ["002 IMG_1.jpg: one", "003 IMG_3.jpg: three"]
  })
}

test "an export keeps a pruned version that the service has gone back to" {
  with_export_then_pruning(() => {
    Peers.replace("p0", "zero")
    Peers.set_quirk("p0", :preview_only)
    Peers.put_album("w", fake_service.FakeAlbum { title: "Wedding", pictures: ["p1", "p0"] })
    expect copy_home().exit_code == 1 and export_wedding().exit_code == 1
    expect exported() == ["001 IMG_0.jpg: zero", "001 IMG_1.jpg: one"]
  })
}

// ## Another picture's last good copy

// IMG_0 was exported as "zero", and has been replaced. IMG_5 was downloaded with those bytes.
fn with_twin_of_earlier(scene: fn()) {
  with_first_versions(() => {
    expect export_wedding().exit_code == 0
    Peers.upload(5, "w")
    retouch([("p5", "zero"), ("p0", "zero, final")])
    scene()
  })
}

test "an export keeps a pruned version that's the last good copy of another picture" {
  with_twin_of_earlier(() => {
    expect prune_home().exit_code == 0
    Peers.remove("p5")
    expect copy_home().exit_code == 0
    write_file("home/pictures/IMG_5.jpg", "ZERO")
    if each(false, true) { expect verify_home().exit_code == 1 }

    run = export_wedding()
    expect run.exit_code == 0 and run.stderr.starts_with("portfolio: 001 IMG_0.jpg stays")
    expect run.stdout == "Wrote 001 IMG_0 (2).jpg\nExported 1. The export is complete.\n"
    expect exported() == ["001 IMG_0 (2).jpg: zero, final"] + first_export
    expect rows_in("captions.csv")[0] == "1,001 IMG_0 (2).jpg,IMG_0.jpg,cap 0"

    write_file("home/pictures/IMG_5.jpg", "zero")
    expect export_wedding().stderr == ""
    expect exported() == ["001 IMG_0.jpg: zero, final"] + first_export[1..]
  })
}

test "pruning keeps a file that's all that's left of another picture, as its earlier version" {
  with_twin_of_earlier(() => {
    Peers.replace("p5", "five, withheld")
    Peers.set_quirk("p5", :preview_only)
    expect copy_home().exit_code == 1
    write_file("home/pictures/IMG_5.jpg", "ZERO")
    run = prune_home()
    expect run.stdout == "Pruned 0.\n" and run.stderr.contains("pictures/IMG_0.jpg stays")
    expect text_of("pictures/IMG_0.jpg") == "zero"
  })
}

type Twin = p0 | p1
type Upset = replace(Twin, Take, is_withheld: Bool) | remove(Twin) | damage(Pick) | export | prune
type Pick = Int where 0 <= it <= 5

// The bytes of every picture in the copy and the export.
fn bytes_anywhere() -> Set<Text> {
  Set.of(files_below("home/pictures").values() + files_below("out").values())
}

test "whichever pictures share their bytes, neither an export nor pruning takes the last of one" (
  upsets: [Upset; 14],
) {
  set_time_limit(120s)
  with_first_versions(() => {
    retouch([("p0", "one"), ("p1", "uno")])
    expect export_wedding().exit_code == 0
    retouch([("p0", "uno"), ("p1", "one")])

    var latest = Map.of_pairs([(Twin.p0, copy "uno"), (Twin.p1, copy "one")])
    var saved = Map.of_pairs([
      (Twin.p0, Set.of<Text>(["zero", "one", "uno"])),
      (Twin.p1, Set.of<Text>(["one", "uno"])),
    ])
    for upset in upsets {
      before = bytes_anywhere()
      match upset {
        :replace(id, version, is_withheld) => {
          if Peers.pictures[id.name].quirk is :gone { continue }
          Peers.replace(id.name, version.name)
          Peers.set_quirk(id.name, if is_withheld { :preview_only } else { :usual })
          _ = copy_home()
          latest[id] = version.name
          if not is_withheld { saved[id].add(version.name) }
        }
        :remove(id) => {
          Peers.remove(id.name)
          _ = copy_home()
        }
        :damage(pick) => {
          names = files_in("pictures")
          write_file("home/pictures/{names[pick % names.size]}", "bad")
        }
        :export => expect export_wedding().exit_code is 0 | 1
        :prune => expect prune_home().exit_code is 0 | 1
      }

      if upset is :damage(_) { continue }
      after = bytes_anywhere()
      for id, versions in saved {
        if before.has(latest[id]) { expect after.has(latest[id]) }
        if before.has_any(versions) { expect after.has_any(versions) or after.has(latest[id]) }
      }
    }
  })
}

// ## Crashes and faults

const her_files: List<Text> = ["A keeper.jpg: zero", "IMG_2.jpg: TWO"]

test "whatever stops a pruning, her files and the latest versions stay, and the next finishes" {
  set_time_limit(120s)
  with_retouched(() => {
    write_file("home/pictures/A keeper.jpg", "zero")
    write_file("home/pictures/IMG_2.jpg", "TWO")
    power_loss()
    staying = (her_files + pruned_pictures).sorted()

    run = simulate(() => prune_home())
    expect run.exit_code != 0
    if each(false, true) { power_loss() }
    expect staying.all(file => saved_pictures().has(file))
    if each(false, true) { expect copy_home().exit_code == 0 }

    left = earlier_names_but(["IMG_2.jpg"]).filter(name => {
      files_in("pictures").has(name) or files_in(".portfolio").has("pruning {name}")
    })

    stderr = "portfolio: an earlier version stays, since pictures/IMG_2.jpg is changed\n"
    expect prune_home() == CommandResult { exit_code: 1, stdout: output_for(left), stderr }
    power_loss()
    expect saved_pictures() == staying

    remove_file("home/pictures/IMG_2.jpg")
    expect prune_home() == CommandResult { stdout: "Pruned 0.\n" }
    expect_all_forgotten()
  })
}

test "whatever fails, a pruning that exits with 0 has finished for good" {
  set_time_limit(120s)
  with_retouched(() => {
    power_loss()
    run = simulate(() => prune_home())
    if run.exit_code != 0 { expect prune_home().exit_code == 0 }
    power_loss()
    expect saved_pictures() == pruned_pictures
    expect not files_in(".portfolio").any(name => name.starts_with("pruning"))
    expect_all_forgotten()
  })
}

test "what a stopped pruning has deleted isn't missed by a download or an export" {
  with_first_versions(() => {
    expect export_wedding().exit_code == 0
    retouch_twice()
    run = start_command("--prune home")
    wait_for(1m, () => not files_in("pictures").has("IMG_2.jpg"))
    run.signal(:kill)

    expect export_wedding().stderr == "" and exported()[0] == "001 IMG_0.jpg: zero, final"
    expect copy_home().exit_code == 0 and lost_files().is_empty()
  })
}

test "pruning makes room on a disk that's full" {
  with_retouched(() => {
    retouch([("p1", "x".repeat(50_000))])
    retouch([("p1", "one")])
    has_copy = each(false, true)
    if has_copy { write_file("home/pictures/keeper.jpg", "zero") }
    main_host().edit_disk(disk => { disk.free_bytes = 0 })
    if has_copy {
      run = prune_home()
      expect run.exit_code == 1 and run.stderr.contains("IMG_0.jpg stays for the next run")
    }

    expect prune_home().exit_code == 0
    expect saved_pictures().filter(file => file != "keeper.jpg: zero") == pruned_pictures
  })
}

// ## Races

const max_operations = 300

test "a file that she edits at any point in a pruning isn't deleted" {
  set_time_limit(120s)
  with_retouched(() => {
    run = run_while_she(
      "--prune home",
      max_operations,
      () => write_file("home/pictures/IMG_0.jpg", "ZERO"),
    )
    expect saved_pictures().filter(file => file != "IMG_0.jpg: ZERO") == pruned_pictures
    expect text_of("pictures/IMG_0.jpg") == "ZERO"
    is_left = run.stderr.contains("IMG_0.jpg is changed")
    expect run.exit_code == if is_left { 1 } else { 0 }
    expect run.stdout
      == output_for(if is_left { earlier_names_but(["IMG_0.jpg"]) } else { earlier_names })
  })
}

test "a file that she deletes at any point in a pruning counts as pruned" {
  set_time_limit(120s)
  with_retouched(() => {
    run = run_while_she("--prune home", max_operations, () => io.remove("home/pictures/IMG_0.jpg"))

    // If it went just as it was to be read, it couldn't be.
    if run.stderr.contains("can't be read") {
      expect prune_home().exit_code == 0
    } else {
      expect run.exit_code == 0
    }

    expect saved_pictures() == pruned_pictures
    expect_all_forgotten()
  })
}

test "a file that a stopped pruning was about to delete is put back, and judged again" {
  with_retouched(() => {
    aside = "home/.portfolio/pruning IMG_0.jpg"
    io.rename("home/pictures/IMG_0.jpg", "home/.portfolio/pruning IMG_0.jpg")
    if each(false, true) { expect copy_home().exit_code == 0 }
    if each(false, true) {
      expect prune_home() == CommandResult { stdout: output_for(earlier_names) }
    } else {
      write_file(aside, "ZERO")
      is_taken = each(false, true)
      if is_taken { write_file("home/pictures/IMG_0.jpg", "her own") }
      expect prune_home().exit_code == 1
      expect saved_pictures().filter(file => not pruned_pictures.has(file)).join(", ")
        == if is_taken { "IMG_0 (2).jpg: ZERO, IMG_0.jpg: her own" } else { "IMG_0.jpg: ZERO" }
    }

    expect files_below("home/.portfolio").keys().all(name => not name.starts_with("pruning"))
  })
}

test "prunings, a download and an export that start together take turns, or say that it's busy" {
  with_retouched(() => {
    runs = simulate(only: [], () => tasks.map_index(4, at => match at {
      0 => copy_home()
      1 => export_wedding()
      else => prune_home()
    }))

    expect runs.any(run => run.exit_code == 0)
    expect runs.all(
      run => run.exit_code == 0 or (run.exit_code == 3 and run.stderr.contains("another run"))
    )
    expect (runs + [prune_home()]).sum(run => run.stdout.count("Deleted")) == 4
    expect saved_pictures() == pruned_pictures
  })
}

// ## Refusals

test "--prune goes with no other option" {
  with_retouched(() => {
    for options in [
      "--verify",
      "--export out",
      "--album w",
      "--removed",
      "--export out --removed",
    ] {
      expect_refusal("--prune {options} home", 2, "--prune doesn't go with")
    }
  })
}

test "nothing is pruned in a folder that's in use, or has no usable record" {
  with_retouched(() => {
    {
      _lock = io.lock("home/")
      expect_refusal("--prune home", 3, "another run")
    }

    expect_refusal("--prune elsewhere", 3, "elsewhere")
    write_file("home/.portfolio/library.json", "\{")
    expect_refusal("--prune home", 3, "is damaged")
    io.remove_tree("home/.portfolio")
    expect_refusal("--prune home", 3, "no record")
  })
}
