// portfolio [--verify] FOLDER
// portfolio --export DEST [--album NAME] [--removed] FOLDER
// portfolio --prune FOLDER
//
// Copies a photographer's library from a sharing service. CATALOG_URL says where its catalog is,
// CATALOG_TOKEN is her token, and FILES_URL says where the files are. Exporting and pruning need
// none of those, since they only use the copy.
import cli
import io
import system
import ./catalog
import ./download { Downloader }
import ./export
import ./file_server { FileServer }
import ./home
import ./inventory
import ./library { Library }
import ./prune
import ./publish
import ./report { Troubles }
import ./rules
import ./selection

// A download, an export and a pruning each have their own claims about what they do to files.
claim never uses files except [run, export.run, prune.run]

// Bytes only reach a download by way of `receive`, which checks their version. `open_part` only
// copies those that are there.
claim never uses io.Folder.save_with except [home.Home.open_part]
claim never uses io.File.write_at except [home.Part.add]
claim never uses home.Part.add except [FileServer.receive]

// A file only enters the record as the version that it was just read and found to be.
claim before Library.add_file(_, _, file) {
  (last home.Home.keep returned kept and kept == file)
    or (last home.Home.examine_picture(_, name) returned found
      and name == file.name
      and found == file.original)
}

// The file server is only asked for a picture by way of `fetch_all`, which downloads none that it
// has, and none twice. That's called once, with the record that was just saved.
claim never uses FileServer.open except [Downloader.fetch_version]
claim never uses Downloader.fetch_version except [Downloader.fetch_all]
claim never uses network except [catalog.Catalog.list, catalog.Catalog.links, FileServer.receive]

claim before Downloader.fetch_all(_, _, record) {
  not Downloader.fetch_all called
    and last home.Home.save(_, saved) returned _
    and identical(record, saved)
}

// The report and the last line of output judge the record that was just saved, and know of every
// album that wasn't listed, and every entry that wasn't read.
claim before report.verdict(record, troubles) {
  last catalog.Catalog.list returned listing
    and identical(troubles.unlisted, listing.unlisted)
    and identical(troubles.garbled, listing.garbled)
    and last home.Home.save(_, saved) returned _
    and identical(record, saved)
}

// Copies your whole library from the sharing service into FOLDER, or brings that copy up to date.
data Options {
  folder: cli.File,
  verify: Bool,       // also read every saved picture, and download any that has changed
  export: cli.File?,  // download nothing, and copy the albums from FOLDER into real folders in DEST
  album: Text?,       // export only the album with this id or title
  removed: Bool,      // also export what has left the service
  prune: Bool,        // download nothing, and delete the pictures' earlier versions from FOLDER
}
  where not prune or (export is none and album is none and not verify and not removed),
    "--prune doesn't go with any other option",
    export is none or not verify, "--verify doesn't go with --export",
    export is not none or (album is none and not removed), "--album and --removed need --export"

Options is cli.Cli {
  folder as "FOLDER", export as "--export DEST", album as "--album NAME"
}

// The ways that a run can end early. Each one holds the message for the user.
type Failure = bad_setting(Text) | stopped(Text)

fn run(options: Options) -> u8 {
  // Nothing in pictures/ is ever written to, replaced, moved or removed. A file only gets there by
  // `rename_new`, which replaces nothing, and only moves a download or captions.csv.
  claim never uses files except [
    files.read,
    io.Folder.open_or_create,
    io.Folder.lock,
    io.Folder.make_folders,
    io.Folder.sync,
    io.Folder.save,
    io.Folder.save_with,
    io.Folder.remove,
    io.Folder.rename_new,
    io.Folder.open_to_write,
    io.File.write_at,
    io.File.sync,
    io.File.close,
  ]

  claim never uses io.Folder.rename_new except [home.Home.keep, home.Home.set_captions_aside]

  claim before io.Folder.rename_new(_, path, _, _, _) {
    path.starts_with(".portfolio/parts/") or path == "captions.csv"
  }

  claim before io.Folder.open_to_write(_, path, _, _, _) { path.starts_with(".portfolio/parts/") }
  claim before io.Folder.save_with(_, path, _, _, _) { path.starts_with(".portfolio/parts/") }

  // Only the program's own files are replaced or removed. In albums/, those are its pages.
  claim before io.Folder.save(_, path, _, _, _) {
    path.starts_with(".portfolio/")
      or path is "index.html" | "captions.csv" | "report.txt"
      or (path.starts_with("albums/")
        and last home.Home.list_albums returned files
        and not files.others.any(name => path == "albums/{name}"))
  }

  claim before io.Folder.remove(_, path, _) {
    path.starts_with(".portfolio/parts/")
      or path is "index.html" | "captions.csv" | "report.txt"
      or (last home.Home.list_albums returned files
        and files.pages.any(name => path == "albums/{name}"))
  }

  // Those paths all start at the top of the copy, since no other folder is opened.
  claim never uses io.Folder.open_or_create except [home.open]
  claim before io.Folder.open_or_create(_) { not io.Folder.open_or_create called }
  claim never uses io.Folder.open_to_read
  claim never uses io.Folder.open_to_edit except [io.Folder.open_or_create]
  claim never uses io.Folder.subfolder
  claim never uses io.Folder.with_parent

  // Nothing is put in the folder until the library has been listed, so a run that fails before that
  // leaves no sign that the folder's files are the program's.
  claim before io.Folder.make_folders(_, _, _, _) { catalog.Catalog.list returned _ }

  // `take_stock` keeps all that was loaded, but for files that the disk has lost, and nothing is
  // dropped after that. So a removed picture keeps its caption, and a saved one isn't wanted again.
  claim before inventory.take_stock(_, record, listing, _) {
    last home.Home.load returned loaded
      and identical(record, loaded)
      and last catalog.Catalog.list returned listed
      and identical(listing, listed)
  }

  claim before home.Home.save(_, record) {
    last inventory.take_stock returned stock and record.builds_on(stock)
  }

  // If there was no record, the old captions are set aside before a new one hides that, and before
  // they're rewritten.
  claim before home.Home.save(_, _) { home.Home.set_captions_aside returned _ }
  claim before home.Home.save_summary(_, _, _) { home.Home.set_captions_aside returned _ }

  // `save_all` claims that a report of a complete copy comes after the pages, and nothing else
  // writes a report.
  claim never uses home.Home.save_summary except [publish.save_all]

  var service = catalog.from_settings() catch e { fail Failure.bad_setting("{e}") }
  server = file_server.from_settings() catch e { fail Failure.bad_setting("{e}") }
  copy_library(edit service, server, options) catch e {
    match e {
      Failure(failure) => fail failure
      home.Unusable(unusable) => fail Failure.stopped(unusable.reason)
      io.Error(disk) => fail Failure.stopped(disk.unquoted())
    }
  }
}

fn copy_library(edit service: catalog.Catalog, server: FileServer, options: Options) -> u8 {
  claim if succeeds and result == 0 { rules.has_saved_whole_copy() }

  var folder = home.open(options.folder.path())
  loaded = folder.load()
  listing = service.list() catch e {
    fail Failure.stopped("can't list the library: {e.operator_message()}")
  }

  folder.move_in()
  var library = inventory.take_stock(edit folder, loaded, listing, options.verify)
  if folder.set_captions_aside() is some(name) {
    Console.print("There's no record of the library, so the old captions are kept in {name}")
  }

  pictures = listing.pictures.size.with_noun("picture", "pictures")
  Console.print("Found {pictures} in {listing.titles.size.with_noun("album", "albums")}.")

  var troubles = Troubles { unlisted: listing.unlisted, garbled: listing.garbled }
  var downloader = Downloader(service, server)
  {
    // If the downloads are cut short, no earlier run's report is left to call the copy complete.
    publish.save_all(folder, library, troubles)
    troubles.problems = downloader.fetch_all(edit folder, edit library)
    publish.save_all(folder, library, troubles)
  } catch io.Error(e) {
    // Parts aren't cleared sooner, since a link may name a version that the listing didn't.
    if e.reason is :full { folder.remove_stale_parts(library) }
    fail e
  }

  folder.remove_stale_parts(library)
  folder.remove_notes()

  Console.print("Downloaded {downloader.downloaded}. {report.verdict(library, troubles)}")
  if report.is_complete(library, troubles) { return 0 }
  io.report(1, "portfolio: report.txt in the folder says what's missing, and why")
}

fn run_export(options: Options, to: Path) -> u8 {
  is_complete = export.run(options.folder.path(), to, options.album, options.removed) catch e {
    match e {
      selection.Unclear(unclear) => fail Failure.bad_setting(unclear.message)
      home.Unusable(unusable) => fail Failure.stopped(unusable.reason)
      io.Error(disk) => fail Failure.stopped(disk.unquoted())
    }
  }

  if is_complete { 0 } else { 1 }
}

fn run_prune(options: Options) -> u8 {
  is_finished = prune.run(options.folder.path()) catch e {
    match e {
      home.Unusable(unusable) => fail Failure.stopped(unusable.reason)
      io.Error(disk) => fail Failure.stopped(disk.unquoted())
    }
  }

  if is_finished { 0 } else { 1 }
}

fn main() -> u8 {
  claim if result == 0 {
    rules.has_saved_whole_copy()
      or (not run called and not prune.run called and export.has_delivered_all())
      or (not run called and not export.run called and prune.has_saved_only_latest())
  }

  options = cli.read<Options>("portfolio") catch e { return cli.report(e) }
  {
    if options.prune {
      run_prune(options)
    } else if options.export is some(to) {
      run_export(options, to.path())
    } else {
      run(options)
    }
  } catch failure {
    match failure {
      :bad_setting(message) => io.report(2, "portfolio: {system.unquoted_line(message)}")
      :stopped(message) => io.report(3, "portfolio: {system.unquoted_line(message)}")
    }
  }
}
