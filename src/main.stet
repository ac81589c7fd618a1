// portfolio [--verify] FOLDER
// portfolio --export DEST [--album NAME] [--removed] FOLDER
// portfolio --prune FOLDER
//
// Copies a photographer's library from a sharing service. CATALOG_URL says where its catalog is,
// CATALOG_TOKEN is her token, and FILES_URL says where the files are. Exporting and pruning need
// none of those, since they only use the copy.
import cli
import io
import system
import ./catalog { Catalog }
import ./download
import ./export
import ./file_server { FileServer }
import ./home
import ./library { Library }
import ./prune
import ./report
import ./rules
import ./selection

// A download, an export and a pruning each have their own claims about what they do to files.
claim never uses files except [download.run, export.run, prune.run]

// These are the only calls to the servers.
claim never uses network except [Catalog.list, Catalog.links, FileServer.receive]

// Only a download does these, so its claims about them hold for the whole program.
claim never uses network except [download.run]
claim never uses Library.add_file except [download.run]
claim never uses report.verdict except [download.run]

// Copies your whole library from the sharing service into FOLDER, or brings that copy up to date.
data Options {
  folder: cli.File,
  verify: Bool,       // also read every saved picture, and download any that has changed
  export: cli.File?,  // download nothing, and copy the albums from FOLDER into real folders in DEST
  album: Text?,       // export only the album with this id or title
  removed: Bool,      // also export what has left the service
  prune: Bool,        // download nothing, and delete the pictures' earlier versions from FOLDER
}
  where not prune or (export is none and album is none and not verify and not removed),
    "--prune doesn't go with any other option",
    export is none or not verify, "--verify doesn't go with --export",
    export is not none or (album is none and not removed), "--album and --removed need --export"

Options is cli.Cli {
  folder as "FOLDER", export as "--export DEST", album as "--album NAME"
}

fn main() -> u8 {
  claim download.run.calls.size <= 1
  claim if result == 0 { has_finished_one_job() }

  options = cli.read<Options>("portfolio") catch e { return cli.report(e) }
  is_complete = run_job(options) catch e {
    return match e {
      download.BadSetting(setting) => stop(2, setting.message)
      selection.Unclear(album) => stop(2, album.message)
      download.NoListing(listing) => stop(3, "can't list the library: {listing.reason}")
      home.Unusable(folder) => stop(3, folder.reason)
      io.Error(disk) => stop(3, disk.unquoted())
    }
  }

  if is_complete { 0 } else { 1 }
}

// Returns whether the job is complete.
fn run_job(options: Options) -> Bool {
  claim if succeeds and result { has_finished_one_job() }

  folder = options.folder.path()
  if options.prune {
    prune.run(folder)
  } else if options.export is some(to) {
    export.run(folder, to.path(), options.album, options.removed)
  } else {
    download.run(folder, options.verify)
  }
}

fn stop(exit_code: u8, message: Str) -> u8 {
  io.report(exit_code, "portfolio: {system.unquoted_line(message)}")
}

spec fn has_finished_one_job() -> Bool {
  rules.has_saved_whole_copy()
    or (not download.run called and not prune.run called and export.has_delivered_all())
    or (not download.run called and not export.run called and prune.has_saved_only_latest())
}
