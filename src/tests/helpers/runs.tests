// Runs the real main on a simulated disk, network and clock. A download's copy is in home/.
import sim
import server/scenarios {
  CommandResult, Peers, main_host, peer_address, run_command, start_command, wait_for,
}
import /src/main
import ./fake_service { Service }

with scenarios, Peers = Service.sample()

fn service_settings() -> List<Text> {
  [
    "CATALOG_URL={peer_address("catalog")}",
    "CATALOG_TOKEN=test-token",
    "FILES_URL={peer_address("files")}",
  ]
}

// Every command in the scene is given the settings of the fake service.
pub fn with_service(scene: fn()) {
  Peers.set_files_url(peer_address("files"))
  settings = service_settings()
  scenarios.run(main.main, autostart: false, settings: settings.map(line => line[..]), scene)
}

// Only a `download_command` is given any settings, which shows that the others need none.
pub fn without_settings(scene: fn()) {
  Peers.set_files_url(peer_address("files"))
  scenarios.run(main.main, autostart: false, scene)
}

pub fn download_command() -> Text { "{service_settings().join(" ")} home" }

pub fn copy_home() -> CommandResult { run_command(download_command()) }

pub fn verify_home() -> CommandResult { run_command("{download_command()} --verify") }

pub fn export_home() -> CommandResult { run_command("--export out home") }

pub fn prune_home() -> CommandResult { run_command("--prune home") }

// The file server hangs after sending that many files. If the download asks for another, it's
// killed, and the result is none.
pub fn run_until_hang(files: Int?) -> CommandResult? {
  Peers.hang_after(files)
  run = start_command(download_command())
  wait_for(5m, () => Peers.has_hung or run.exit_code() is not none)
  Peers.hang_after(none)
  exit_code = run.exit_code() else {
    run.signal(:kill)
    return none
  }

  CommandResult { exit_code, stdout: run.stdout(), stderr: run.stderr() }
}

// Runs the command, and has her act before one of its file operations, each in turn.
pub fn run_while_she(command: Str, max_operations: Int, act: concurrent fn()) -> CommandResult {
  operation = each(1..=max_operations)
  (run, acted) = sim.pause_at_file_operation(operation, 1m, () => run_command(command), _ => act())
  if operation == max_operations { expect acted is none }  // So no operation was left out.
  if acted is none { act() }
  run
}

// Expects the command to exit with that code and message, and to change nothing.
pub fn expect_refusal(command: Str, exit_code: Int, message: Str) {
  disk_now = main_host().edit_disk(disk => (disk.files, disk.folders))
  run = run_command(command)
  expect run.exit_code == exit_code and run.stdout == "" and run.stderr.contains(message)
  expect main_host().edit_disk(disk => (disk.files, disk.folders)) == disk_now
}
