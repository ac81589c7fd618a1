// What becomes of the captions when the record is lost.
import file_details
import server/scenarios {
  Peers, main_host, power_loss, read_file, remove_file, run_command, write_file,
}
import ./helpers/fake_service { Service }
import ./helpers/permissions { no_access }
import ./helpers/runs { copy_home, run_until_hang }
import ./helpers/scenes { record_path, with_removed_picture, with_wedding }
import ./helpers/visitor { text_of }

with scenarios, Peers = Service.sample()

const first_recovery = "captions (before recovery).csv"

// The tables that runs have set aside.
fn recoveries() -> List<Text> {
  paths = main_host().edit_disk(disk => disk.files.keys())
  names = paths.sorted().filter_map(path => copy try path.cut_text("home/").1)
  names.filter(name => name.starts_with("captions ("))
}

test "when a damaged record is deleted, the next run keeps the old captions" {
  with_removed_picture(() => {
    captions = text_of("captions.csv")
    write_file(record_path, text_of(".portfolio/library.json")[..40])
    stopped = copy_home()
    expect stopped.exit_code == 3 and stopped.stderr.contains("You can delete it")
    expect stopped.stderr.contains(first_recovery) and recoveries().is_empty()

    remove_file(record_path)
    run = copy_home()
    expect run.exit_code == 0 and run.stdout.contains("Downloaded 0")
    expect text_of(first_recovery) == captions and captions.contains("cap 1")
    expect run.stdout.contains(first_recovery)
    expect copy_home().exit_code == 0 and recoveries() == [first_recovery]

    remove_file(record_path)
    second = "captions (before recovery) (2).csv"
    expect copy_home().stdout.contains(second) and recoveries() == [second, first_recovery]
    expect text_of(first_recovery) == captions
  })
}

test "whatever fails after the record is lost, the old captions are kept, once and unchanged" {
  set_time_limit(120s)
  with_removed_picture(() => {
    captions = text_of("captions.csv")
    write_file("home/Captions (before recovery).csv", "her own")
    remove_file(record_path)
    power_loss()
    _ = simulate(() => copy_home())
    expect (recoveries() + ["captions.csv"]).any(name => read_file("home/{name}") == captions)

    expect copy_home().exit_code == 0
    power_loss()
    expect recoveries().map(name => text_of(name)) == [captions]
    expect text_of("Captions (before recovery).csv") == "her own"
  })
}

test "the old captions are kept even if they can't be read" {
  with_removed_picture(() => {
    captions = text_of("captions.csv")
    file_details.chmod("home/captions.csv", no_access)
    remove_file(record_path)
    expect copy_home().exit_code == 0 and text_of(first_recovery) == captions
  })
}

type Mishap = remove_picture | lose_record | damage_record | run | run_refused | run_killed
type History = List<Mishap> where it.size <= 10

test "however often the record is lost, no caption is, and no table that was set aside changes" (
  history: History,
) {
  with_wedding(() => {
    expect copy_home().exit_code == 0
    var kept = Map<Text, Text>()
    for at, mishap in history + [Mishap.lose_record, :run] {
      match mishap {
        :remove_picture => Peers.remove("p{at % 5}")
        :lose_record => if read_file(record_path) is not none { remove_file(record_path) }
        :damage_record => write_file(record_path, "\{")
        :run => _ = copy_home()
        :run_refused => _ = run_command("CATALOG_TOKEN=wrong home")
        :run_killed => {
          Peers.upload(5 + at, "w")
          _ = run_until_hang(0)
        }
      }

      for name in recoveries() { _ = kept.get_or_insert(name, text_of(name)) }
      expect kept.all((name, captions) => text_of(name) == captions)
      tables = kept.values() + [text_of("captions.csv")]
      for number in 0..5 {
        expect tables.any(captions => captions.contains(",cap {number},"))
      }
    }
  })
}
