// The command line and the settings. tests/ has the tests of downloads, exports and pruning.
import server/scenarios { Peers, run_command }
import ./tests/helpers/fake_service { Service }
import ./tests/helpers/runs { with_service }

with scenarios, Peers = Service.sample()

test "a token that's refused or empty is reported" {
  with_service(() => {
    refused = run_command("CATALOG_TOKEN=wrong home")
    expect refused.exit_code == 3 and refused.stderr.contains("401")
    empty = run_command("CATALOG_TOKEN= home")
    expect empty.exit_code == 2 and empty.stderr.contains("CATALOG_TOKEN")
  })
}

test "a missing folder or file server is a mistake in the command" {
  with_service(() => {
    expect run_command("").exit_code == 2
    run = run_command("FILES_URL= home")
    expect run.exit_code == 2 and run.stderr.contains("FILES_URL")
  })
}
