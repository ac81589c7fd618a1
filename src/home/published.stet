// The files that every run rewrites: the pages in albums/, and the summaries at the top.
part of home

// The files at the top of the copy, which every run rewrites.
pub table Summary | path: Str {
  front_page      | "index.html"
  report          | "report.txt"
  captions        | "captions.csv"
}

// The names in albums/: the pages that this program wrote, and whatever else is there, including
// all that can't be read.
pub data AlbumFiles { pages: List<Text> = [], others: List<Text> = [] }

pub fn Home.list_albums(self) -> AlbumFiles {
  var files = AlbumFiles {}
  for name in @folder.list_names("albums") {
    is_page = @is_stamped(name) catch _ { false }
    if is_page { files.pages.push(name) } else { files.others.push(name) }
  }

  files
}

fn Home.is_stamped(self, name: Str) -> Bool {
  if @folder.stat("albums/{name}")?.kind != :file { return false }
  file = @folder.open("albums/{name}")
  stamps.openings_of(name).any(opening => file.read_exact(0, opening.size) == copy opening.bytes)
}

// Most pages are the same from run to run, and reading one is much quicker than saving it.
pub fn Home.save_page(self, name: Str, page: Str) {
  (path, text) = ("albums/{name}", stamps.for_page(name) + page)
  if (@folder.read(path) catch _ { [] }) != text.bytes { @folder.save(path, text) }
}

pub fn Home.remove_page(self, name: Str) { @folder.remove("albums/{name}") }

pub fn Home.save_summary(self, summary: Summary, text: Str) {
  saved = @folder.read(summary.path) catch e {
    if e.reason is :denied { @folder.remove(summary.path) }  // A save would be denied too.
    []
  }

  if saved != text.bytes { @folder.save(summary.path, text) }
}

// A file that already looks right may be from a run that was stopped before it had synced its name.
pub fn Home.sync_pages_and_summaries(self) {
  @folder.sync("albums")
  @folder.sync("")
}
