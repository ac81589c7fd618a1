// Pruning never deletes a file that she edited, renamed or added.
import io
import server/scenarios { CommandResult, Peers, power_loss, remove_file, write_file }
import ./helpers/exported { files_below }
import ./helpers/fake_service { FakePicture, Service }
import ./helpers/retouched {
  Take, earlier_names, earlier_names_but, expect_all_forgotten, offered_versions, output_for,
  pruned_pictures, retouch, with_first_versions, with_retouched,
}
import ./helpers/runs { copy_home, prune_home, run_until_hang }
import ./helpers/visitor { files_in, saved_pictures, text_of }

with scenarios, Peers = Service.sample()

// ## Files that she named

test "her copy of an earlier version isn't deleted along with it, or later" {
  with_retouched(() => {
    write_file("home/pictures/A keeper.jpg", "zero")
    expect prune_home() == CommandResult { stdout: output_for(earlier_names) }
    expect_all_forgotten()
    expect prune_home() == CommandResult { stdout: "Pruned 0.\n" }
    expect saved_pictures() == ["A keeper.jpg: zero"] + pruned_pictures
  })
}

test "a version that's under her name for it stays, whether or not a download has recognized it" {
  with_retouched(() => {
    name = each("Keeper.jpg", "IMG_0 (2).jpg")
    io.rename("home/pictures/IMG_0.jpg", "home/pictures/{name}")
    if each(false, true) { expect copy_home().exit_code == 0 }
    expect prune_home() == CommandResult {
      exit_code: 1,
      stdout: output_for(earlier_names_but(["IMG_0.jpg"])),
      stderr: "portfolio: an earlier version stays, since pictures/{name} is a file that you "
        + "edited, renamed or added\n",
    }

    // It's still hers after it has been away.
    for (from, to) in [("pictures/{name}", "away"), ("away", "pictures/{name}")] {
      write_file("home/{to}", "zero")
      remove_file("home/{from}")
      expect copy_home().exit_code == 0
    }

    expect prune_home().exit_code == 1 and text_of("pictures/{name}") == "zero"
    remove_file("home/pictures/{name}")
    expect prune_home() == CommandResult { stdout: "Pruned 0.\n" }
  })
}

test "the copy that she made before editing a version stays, though it took that version's place" {
  with_retouched(() => {
    write_file("home/pictures/Untouched.jpg", "zero")
    write_file("home/pictures/IMG_0.jpg", "zero, by hand")
    expect copy_home().exit_code == 0 and offered_versions().has("pictures/Untouched.jpg")
    expect prune_home().stdout == output_for(earlier_names_but(["IMG_0.jpg"]))
  })
}

test "a file that she added before its download stays, but one that a download saved doesn't" {
  with_first_versions(() => {
    write_file("home/pictures/From my camera.jpg", "one, raw")
    remove_file("home/.portfolio/library.json")
    retouch([("p1", "one, raw")])
    retouch([("p0", "zero, brighter"), ("p1", "one, final")])
    run = prune_home()
    expect run.exit_code == 1 and run.stdout == output_for(["IMG_0.jpg"])
    expect run.stderr.contains("From my camera.jpg")
  })
}

test "a picture that's renamed on the service is pruned as any other" {
  with_retouched(() => {
    Peers.put_picture("p0", FakePicture { name: "Rings.jpg", bytes: "zero, final" })
    expect copy_home().exit_code == 0
    expect prune_home() == CommandResult { stdout: output_for(earlier_names) }
  })
}

// ## Files of hers that the service has too

// Expects a pruning to delete those files, and to leave that one as hers.
fn expect_hers_left(name: Str, deleted: [Text] = []) {
  bytes = text_of("pictures/{name}")
  expect prune_home() == CommandResult {
    exit_code: 1,
    stdout: output_for(deleted),
    stderr: "portfolio: an earlier version stays, since pictures/{name} is a file that you "
      + "edited, renamed or added\n",
  }

  expect text_of("pictures/{name}") == bytes
}

test "a file that she edited stays, though she uploaded it as the picture's replacement" {
  with_first_versions(() => {
    write_file("home/pictures/IMG_0.jpg", "my retouch")
    retouch([("p0", "my retouch")])
    retouch([("p0", "zero, final")])
    for _ in 0..2 { expect_hers_left("IMG_0.jpg") }
  })
}

test "a file that she added stays, though it has the name that a download would have given it" {
  with_first_versions(() => {
    write_file("home/pictures/IMG_1 (version 2).jpg", "my own edit")
    retouch([("p1", "my own edit")])
    retouch([("p1", "one")])
    expect_hers_left("IMG_1 (version 2).jpg")
  })
}

test "a pruned version that she puts back stays, though the service goes back to it for a while" {
  with_first_versions(() => {
    retouch([("p0", "zero, final")])
    expect prune_home() == CommandResult { stdout: output_for(["IMG_0.jpg"]) }
    write_file("home/pictures/IMG_0.jpg", "zero")
    retouch([("p0", "zero")])
    retouch([("p0", "zero, final")])
    expect_hers_left("IMG_0.jpg")
  })
}

test "a file that a killed download saved is pruned, whatever name it got" {
  with_first_versions(() => {
    is_edited = each(false, true)
    name: Text = if is_edited { "IMG_2 (2).jpg" } else { "IMG_2.jpg" }
    remove_file("home/pictures/IMG_2.jpg")
    if is_edited { write_file("home/pictures/IMG_2.jpg", "my crop") }
    Peers.upload(5, "w")
    expect run_until_hang(1) is none and text_of("pictures/{name}") == "two"
    expect copy_home().exit_code == 0
    retouch([("p2", "two, final")])
    expect prune_home() == CommandResult { stdout: output_for([name]) }
  })
}

test "a pruned file that she puts back is hers, though no download has ended since it was saved" {
  with_first_versions(() => {
    Peers.upload(5, "w")
    for bytes in ["zero, brighter", "zero"] {
      Peers.replace("p0", bytes)
      expect run_until_hang(if bytes == "zero" { 0 } else { 1 }) is none
    }

    name = "IMG_0 (version 2).jpg"
    expect prune_home() == CommandResult { stdout: output_for([name]) }
    write_file("home/pictures/{name}", "zero, brighter")
    retouch([("p0", "zero, brighter")])
    retouch([("p0", "zero")])
    expect_hers_left(name)
  })
}

test "a file that's there before the first download is hers, but a lost record leaves it to the name" {
  with_first_versions(() => {
    remove_file("home/.portfolio/library.json")
    is_first = each(false, true)
    if is_first {
      for name in ["index.html", "captions.csv", "report.txt"] { remove_file("home/{name}") }
    }

    expect copy_home().exit_code == 0
    retouch([("p0", "zero, final")])
    if is_first { return expect_hers_left("IMG_0.jpg") }
    expect prune_home() == CommandResult { stdout: output_for(["IMG_0.jpg"]) }
  })
}

test "a file that she edited and uploaded stays, though an earlier release didn't mark it as hers" {
  with_first_versions(() => {
    write_file("home/pictures/IMG_0.jpg", "my retouch")
    retouch([("p0", "my retouch")])
    retouch([("p0", "zero, final")])
    unmarked = text_of(".portfolio/library.json").replace(`"is_hers":true`, `"is_hers":false`)
    write_file("home/.portfolio/library.json", unmarked)
    for _ in 0..2 { expect_hers_left("IMG_0.jpg") }
  })
}

// With so few names and contents, her files often look just like a download's.
type Step = replace(Take) | write(Label, Take, uploads: Bool) | download | kill_download | prune

table Label | file: Str {
  first     | "IMG_1.jpg"
  numbered  | "IMG_1 (2).jpg"
  second    | "IMG_1 (version 2).jpg"
  third     | "IMG_1 (version 3).jpg"
}

// Who wrote each file in pictures/, by its name and bytes.
data Authors { hers: Set<(Text, Text)> = Set(), downloads: Set<(Text, Text)> = Set() }

fn pictures_here() -> Set<(Text, Text)> {
  Set.of(files_below("home/pictures").map((name, bytes) => (copy name, copy bytes)))
}

fn Authors.take_step(edit self, step: Step) {
  before = pictures_here()
  match step {
    :replace(version) => Peers.replace("p1", version.name)
    :write(label, version, uploads) => {
      file = (copy label.file, copy version.name)
      write_file("home/pictures/{file.0}", file.1)
      if uploads { Peers.replace("p1", file.1) }

      // To put a download's file back as it was is to restore it, until it has been pruned.
      @hers.retain(other => other.0 != file.0)
      if not @downloads.has(file) { @hers.add(file) }
    }
    :download => expect copy_home().exit_code == 0
    :kill_download => {
      Peers.upload(5 + Peers.pictures.size, "w")
      _ = run_until_hang(1)
    }
    :prune => expect prune_home().exit_code is 0 | 1
  }

  if step is not :write(_, _, _) { @downloads.add_all(pictures_here().difference(before)) }
  if step is :prune {
    @downloads = @downloads.difference(before.difference(pictures_here()))
  }

  expect pictures_here().has_all(@hers)
}

test "whatever she writes and uploads, pruning deletes the downloads' files and none of hers" (
  steps: [Step; 12],
) {
  set_time_limit(120s)
  with_first_versions(() => {
    var authors = Authors { downloads: pictures_here() }, her_bytes = Set<Text>()
    for step in steps {
      authors.take_step(step)
      if step is :write(_, version, _) { her_bytes.add(version.name) }
    }

    retouch([("p1", "final")])
    authors.take_step(:prune)
    expect pictures_here()
      .all(((_, bytes)) => her_bytes.has(bytes) or Take.from_name(bytes) is none)
  })
}

test "whatever stops a download, a file that she then adds under its name is never pruned" {
  set_time_limit(120s)
  with_first_versions(() => {
    name = "IMG_1 (version 2).jpg"
    Peers.replace("p1", "my own edit")
    power_loss()
    _ = simulate(() => copy_home())
    is_hers = not files_in("pictures").has(name)
    if is_hers { write_file("home/pictures/{name}", "my own edit") }

    expect copy_home().exit_code == 0
    retouch([("p1", "one")])
    expect prune_home().exit_code == if is_hers { 1 } else { 0 }
    expect files_in("pictures").has(name) == is_hers
  })
}
