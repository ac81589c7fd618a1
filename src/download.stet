// Copies the library from the service into the local copy, or brings that copy up to date.
import io
import ./catalog { Catalog }
import ./downloader { Downloader }
import ./file_server { FileServer }
import ./home { Home }
import ./inventory
import ./library { Library }
import ./publish
import ./report
import ./rules

// A setting is missing or wrong.
pub data BadSetting { message: Text }

// Why not even the library's top level could be listed.
pub data NoListing { reason: Text }

// Returns whether the copy is complete. With `verify`, every saved picture is read as well.
pub fn run(home_path: Path, verify: Bool) -> Bool {
  // Nothing in pictures/ is ever written to, replaced, moved or removed. A file only gets there by
  // `rename_new`, which replaces nothing, and only moves a download or captions.csv.
  claim never uses files except [
    files.read,
    io.Folder.open_or_create,
    io.Folder.lock,
    io.Folder.make_folders,
    io.Folder.sync,
    io.Folder.save,
    io.Folder.save_with,
    io.Folder.remove,
    io.Folder.rename_new,
    io.Folder.open_to_write,
    io.File.write_at,
    io.File.sync,
    io.File.close,
  ]

  claim never uses io.Folder.rename_new except [Home.keep, Home.set_captions_aside]

  claim before io.Folder.rename_new(_, path, _, _, _) {
    path.starts_with(".portfolio/parts/") or path == "captions.csv"
  }

  claim before io.Folder.open_to_write(_, path, _, _, _) { path.starts_with(".portfolio/parts/") }
  claim before io.Folder.save_with(_, path, _, _, _) { path.starts_with(".portfolio/parts/") }

  // Only the program's own files are replaced or removed. In albums/, those are its pages.
  claim before io.Folder.save(_, path, _, _, _) {
    path.starts_with(".portfolio/")
      or path is "index.html" | "captions.csv" | "report.txt"
      or (path.starts_with("albums/")
        and last Home.list_albums returned files
        and not files.others.any(name => path == "albums/{name}"))
  }

  claim before io.Folder.remove(_, path, _) {
    path.starts_with(".portfolio/parts/")
      or path is "index.html" | "captions.csv" | "report.txt"
      or (last Home.list_albums returned files and files.pages.any(name => path == "albums/{name}"))
  }

  // Those paths all start at the top of the copy, since no other folder is opened.
  claim never uses io.Folder.open_or_create except [home.open]
  claim before io.Folder.open_or_create(_) { not io.Folder.open_or_create called }
  claim never uses io.Folder.open_to_read
  claim never uses io.Folder.open_to_edit except [io.Folder.open_or_create]
  claim never uses io.Folder.subfolder
  claim never uses io.Folder.with_parent

  // Nothing is put in the folder until the library has been listed, so a run that fails before that
  // leaves no sign that the folder's files are the program's.
  claim before io.Folder.make_folders(_, _, _, _) { Catalog.list returned _ }

  // `take_stock` keeps all that was loaded, but for files that the disk has lost, and nothing is
  // dropped after that. So a removed picture keeps its caption, and a saved one isn't wanted again.
  claim before inventory.take_stock(_, record, listing, _) {
    last Home.load returned loaded
      and identical(record, loaded)
      and last Catalog.list returned listed
      and identical(listing, listed)
  }

  claim before Home.save(_, record) {
    last inventory.take_stock returned stock and record.builds_on(stock)
  }

  // If there was no record, the old captions are set aside before a new one hides that, and before
  // they're rewritten.
  claim before Home.save(_, _) { Home.set_captions_aside returned _ }
  claim before Home.save_summary(_, _, _) { Home.set_captions_aside returned _ }

  // `save_all` claims that a report of a complete copy comes after the pages, and nothing else
  // writes a report.
  claim never uses Home.save_summary except [publish.save_all]

  // Bytes only reach a download by way of `receive`, which checks their version. `open_part` only
  // copies those that are there.
  claim never uses io.Folder.save_with except [Home.open_part]
  claim never uses io.File.write_at except [home.Part.add]
  claim never uses home.Part.add except [FileServer.receive]

  // A file only enters the record as the version that it was just read and found to be.
  claim before Library.add_file(_, _, file) {
    (last Home.keep returned kept and kept == file)
      or (last Home.examine_picture(_, name) returned found
        and name == file.name
        and found == file.original)
  }

  // The file server is only asked for a picture by way of `fetch_all`, which downloads none that it
  // has, and none twice. That's called once, with the record that was just saved.
  claim never uses FileServer.open except [Downloader.fetch_version]
  claim never uses Downloader.fetch_version except [Downloader.fetch_all]

  claim before Downloader.fetch_all(_, _, record) {
    not Downloader.fetch_all called
      and last Home.save(_, saved) returned _
      and identical(record, saved)
  }

  // The report and the last line of output judge the record that was just saved, and know of every
  // album that wasn't listed, and every entry that wasn't read.
  claim before report.verdict(record) {
    last Catalog.list returned listing
      and record.has_gaps_of(listing)
      and last Home.save(_, saved) returned _
      and identical(record, saved)
  }

  var service = catalog.from_settings() catch e { fail BadSetting { message: "{e}" } }
  server = file_server.from_settings() catch e { fail BadSetting { message: "{e}" } }
  copy_library(edit service, server, home_path, verify)
}

fn copy_library(edit service: Catalog, server: FileServer, home_path: Path, verify: Bool) -> Bool {
  claim if succeeds and result { rules.has_saved_whole_copy() }

  var folder = home.open(home_path)
  loaded = folder.load()
  listing = service.list() catch e { fail NoListing { reason: e.operator_message() } }

  folder.prepare()
  var library = inventory.take_stock(edit folder, loaded, listing, verify)
  if folder.set_captions_aside() is some(name) {
    Console.print("There's no record of the library, so the old captions are kept in {name}")
  }

  pictures = listing.pictures.size.with_noun("picture", "pictures")
  Console.print("Found {pictures} in {listing.titles.size.with_noun("album", "albums")}.")

  var downloader = Downloader(service, server)
  {
    // If the downloads are cut short, no earlier run's report is left to call the copy complete.
    publish.save_all(folder, library, problems: Map())
    problems = downloader.fetch_all(edit folder, edit library)
    publish.save_all(folder, library, problems)
  } catch io.Error(e) {
    // Parts aren't cleared sooner, since a link may name a version that the listing didn't.
    if e.reason is :full { folder.remove_stale_parts(library) }
    fail e
  }

  prove library.has_gaps_of(listing)
  prove if report.is_complete(library) { rules.is_whole(library, listing) }
  folder.remove_stale_parts(library)
  folder.remove_notes()

  Console.print("Downloaded {downloader.downloaded}. {report.verdict(library)}")
  if report.is_complete(library) { return true }
  Log.line("portfolio: report.txt in the folder says what's missing, and why")
  false
}
