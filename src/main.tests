// These tests run the real main against the fake service, on a simulated disk, network and clock.
import tasks
import server/scenarios {
  Behavior, CommandResult, Peers, checkpoint, peer_address, read_file, run_command, set_peer,
  set_peer_behavior, write_file,
}
import ./fake_service { FakeAlbum, Service }

with scenarios, Peers = Service.sample()

fn with_service(scene: fn()) {
  variables: [Str] = ["CATALOG_URL={peer_address("catalog")}", "CATALOG_TOKEN=test-token"]
  scenarios.run(main, autostart: false, settings: variables, scene)
}

fn copy_home() -> CommandResult { run_command("home") }

// ## Listing

test "nested albums are listed to their last page" {
  with_service(() => {
    expect copy_home() == CommandResult { stdout: "Found 4 pictures in 3 albums.\n" }
  })
}

test "an album inside itself is listed once" {
  with_service(() => {
    Peers.put_album("best", FakeAlbum { title: "Best", albums: ["best", "travel"] })
    since = checkpoint()
    expect copy_home().exit_code == 0
    expect since.outgoing_calls("GET /albums/best").size == 1
    expect since.outgoing_calls("GET /albums/travel").size == 1
  })
}

test "an album that can't be listed doesn't hide the others" {
  with_service(() => {
    Peers.break_album("best")
    run = copy_home()
    expect run.exit_code == 1 and run.stdout.starts_with("Found 4 pictures in 3 albums.\n")
  })
}

test "a catalog that's down, endless or garbled stops the run" {
  with_service(() => {
    behavior = each(
      Behavior { response: :status(503) },
      Behavior { body: `{"albums": [], "pictures": [], "next": "0"}` },
      Behavior { body: "\{\}" },
    )
    set_peer_behavior("catalog", behavior)
    run = copy_home()
    expect run.exit_code == 3 and run.stderr.contains("can't list the library")
  })
}

test "a token that's refused or empty is reported" {
  with_service(() => {
    refused = run_command("CATALOG_TOKEN=wrong home")
    expect refused.exit_code == 3 and refused.stderr.contains("401")
    empty = run_command("CATALOG_TOKEN= home")
    expect empty.exit_code == 2 and empty.stderr.contains("CATALOG_TOKEN")
  })
}

// ## The folder

test "a damaged record is reported, and not overwritten" {
  with_service(() => {
    expect copy_home().exit_code == 0
    write_file("home/.portfolio/library.json", "\{")
    run = copy_home()
    expect run.exit_code == 3 and run.stderr.contains("library.json is damaged")
    expect read_file("home/.portfolio/library.json") == "\{"
  })
}

test "of several runs at once, one does the work and the others say that it's busy" {
  with_service(() => {
    set_peer("catalog", :slow(1s))
    runs = simulate(only: [], () => tasks.map_index(3, _ => copy_home()))
    expect runs.count(run => run.exit_code == 0) == 1
    expect runs.count(run => run.exit_code == 3 and run.stderr.contains("another run")) == 2
  })
}
