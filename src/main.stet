// portfolio
//
// Copies a photographer's library from a sharing service. CATALOG_URL says where its catalog is,
// and CATALOG_TOKEN is her token.
import cli
import io
import system
import ./catalog

// Copies your whole library from the sharing service.
data Options is cli.Cli {}

// The ways that a run can end early. Each one holds the message for the user.
type Failure = bad_setting(Text) | stopped(Text)

fn run() -> u8 {
  service = catalog.from_settings() catch e { fail Failure.bad_setting("{e}") }
  listing = service.list() catch e {
    fail Failure.stopped("can't list the library: {e.operator_message()}")
  }

  pictures = listing.pictures.size.with_noun("picture", "pictures")
  Console.print("Found {pictures} in {listing.titles.size.with_noun("album", "albums")}.")
  if listing.unlisted.is_empty() { 0 } else { 1 }
}

fn main() -> u8 {
  _ = cli.read<Options>("portfolio") catch e { return cli.report(e) }
  run() catch failure {
    match failure {
      :bad_setting(message) => io.report(2, "portfolio: {system.unquoted_line(message)}")
      :stopped(message) => io.report(3, "portfolio: {system.unquoted_line(message)}")
    }
  }
}
