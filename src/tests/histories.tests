// Drawn histories of the service and of the files, each compared with a plain model.
import sim { Sim }
import server/scenarios { Peers, power_loss, run_command }
import ./helpers/comparison { expect_run_like_model }
import ./helpers/fake_service { FakeAlbum, FakePicture, Service }
import ./helpers/files_model { Event, FilesModel }
import ./helpers/model as library_model { Few, Model, World }
import ./helpers/runs { copy_home, verify_home, with_service }
import ./helpers/visitor { files_in, report_lines, saved_pictures, text_of }

with scenarios, Peers = Service.sample()

// ## Changes on the service

type Slot = a | b | c  // With so few, the changes often meet the same picture, name or contents.
type Change = upload(id: Slot, name: Slot, bytes: Slot) | remove(Slot) | withhold(Slot) | run
type Changes = List<Change> where it.size <= 12

// The model is the set of versions that were ever on offer during a run.
test "after any changes, the copy has each version that a run could get, once" (changes: Changes) {
  with_service(() => {
    var online = Map<Slot, Slot>(), withheld = Set<Slot>(), model = Set<(Slot, Slot)>()
    for change in changes + [Change.run] {
      match change {
        :upload(id, name, bytes) => {
          online[id] = bytes
          _ = withheld.swap_remove(id)
          Peers.put_picture(id.name, FakePicture { name: "{name}.jpg", bytes: bytes.name })
        }
        :remove(id) => _ = online.swap_remove(id)
        :withhold(id) => if online.has(id) {
          withheld.add(id)
          Peers.set_quirk(id.name, :preview_only)
        }
        :run => {
          ids = online.keys().map(id => copy id.name)
          Peers.put_album("best", FakeAlbum { title: "Best", pictures: ids.reversed() })
          Peers.put_album("top", FakeAlbum { title: "", albums: ["best"], pictures: ids })
          for id, bytes in online {
            if not withheld.has(id) { model.add((id, bytes)) }
          }

          earlier = saved_pictures()
          is_whole = online.all((id, bytes) => model.has((id, bytes)))
          expect copy_home().exit_code == if is_whole { 0 } else { 1 }
          expect earlier.all(file => saved_pictures().has(file))
          expect files_in("pictures").map(name => text_of("pictures/{name}")).sorted()
            == model.map(version => copy version.1.name).sorted()
          expect Peers.bytes_sent == model.size
        }
      }
    }
  })
}

type Day = List<library_model.Change> where it.size <= 4
type Days = List<Day> where it.size <= 6

// Runs the program on the first day's library, again after each day's changes, and once more.
fn expect_like_model(days: [List<library_model.Change>], first_killed_after: Few? = none) {
  with_service(() => {
    var world = World { ..World.new(), files_until_hang: first_killed_after }, model = Model {}
    expect_run_like_model(world, edit model)
    for changes in days + [[]] {
      world.start_day(changes)
      expect_run_like_model(world, edit model)
    }
  })
}

test "as albums and pictures change, the pages, captions and report follow the model" (
  days: Days,
  first_killed_after: Few?,
) {
  expect_like_model(days, first_killed_after)
}

// Drawn lists are mostly short, and some mistakes take many changes to show.
test "they also follow the model through a busy week" (week: [[library_model.Change; 10]; 7]) {
  set_time_limit(120s)
  expect_like_model(week.map(day => copy day[..]))
}

test "a picture that comes back isn't still shown as gone in a removed or unlisted album" {
  neglect = each(library_model.Change.remove_album(:c), :fail_to_list(:c))
  expect_like_model([[:remove_picture(:r)], [neglect, :add_picture(:r, :top)]])
}

test "whatever fails on a day of changes, only a whole copy is called complete, and it's finished" {
  set_time_limit(120s)
  with_service(() => {
    var world = World.new(), model = Model {}
    expect_run_like_model(world, edit model)
    world.start_day([
      :rename_album(:a, :dusk),
      :move_album(:c, :b),
      :remove_picture(:r),
      :replace_picture(:q, :noon),
      :withhold_or_release(:s),
    ])
    Peers.put_library(world.albums, world.pictures, world.broken_albums)
    model.list(world)
    _ = model.download(world)

    // The day before's report said that a picture was missing.
    run = simulate(() => copy_home())
    if run.exit_code == 0 { power_loss() }
    if run.exit_code == 0 or report_lines()[0] == "The copy is complete." {
      comparison.expect_copy_to_match(model, world, had_faults: Sim.has_faults())
    }

    expect copy_home().exit_code == 0
    power_loss()
    comparison.expect_copy_to_match(model, world)
  })
}

test "a picture whose link makes it another's twin keeps its file after a kill" {
  expect_like_model(
    [
      [:withhold_or_release(:p), :hang_after(1)],
      [:replace_picture(:r, :dawn), :withhold_or_release(:s), :fail_to_list(:c), :hang_after(1)],
    ],
    first_killed_after: 0,
  )
}

// ## Changes to the files

data Visit { events: [Event; 3], verify: Bool }

test "whatever she does to the files, each run reports and offers them as the model does" (
  visits: [Visit; 8],
) {
  set_time_limit(120s)
  with_service(() => {
    var model = FilesModel.new()
    expect_run_like_files_model(edit model, verify: false)
    for visit in visits {
      for event in visit.events { model.apply(event) }
      expect_run_like_files_model(edit model, visit.verify)
    }
  })
}

// The model doesn't follow the notes of damage that a pruning leaves, so a --verify comes next.
test "whatever she does to the files, each pruning deletes and leaves them as the model does" (
  visits: [(files_model.PictureId, library_model.Word, [Event; 2], Bool); 8],
) {
  set_time_limit(120s)
  with_service(() => {
    var model = FilesModel.new()
    expect_run_like_files_model(edit model, verify: false)
    for (id, word, events, prunes) in visits {
      model.apply(:replace(id, word))
      for event in events { model.apply(event) }
      if prunes {
        before = files_model.on_disk()
        model.expect_pruning(before, run_command("--prune home"))
      }

      expect_run_like_files_model(edit model, verify: prunes)
    }
  })
}

fn expect_run_like_files_model(edit model: FilesModel, verify: Bool) {
  top = FakeAlbum { title: "", pictures: model.listed() }
  Peers.put_library(Map.of_pairs([("top", top)]), model.pictures, Set())
  before = files_model.on_disk()
  run = if verify { verify_home() } else { copy_home() }
  model.expect_run(before, verify, run.exit_code)
}
