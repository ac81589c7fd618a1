// Downloads the originals that aren't here yet, one after another.
import backoff { Backoff }
import tasks
import ./catalog { Catalog, Id }
import ./file_server { FileServer }
import ./home { Home, Part }
import ./library { Library, Picture, SavedFile }
import ./links { Links, Wanted }
import ./original { Original }
import ./pace { Meter }
import ./problem { Problem }
import ./rules

const save_interval = 1m        // A later run has to read any picture that the saved record lacks.
const max_outages_in_a_row = 5  // pictures, before the run stops
const max_starts = 3            // of one picture, in one run

// These count the requests in a row that get a download no further.
const max_refusals = 3
const max_failures = 6

pub type Downloader {
  links: Links,
  server: FileServer,
  meter: Meter,
  twins: Set<Original> = Set(),  // the versions that several pictures lack
  pub readonly downloaded: Size = 0,
}

pub fn Downloader.new(catalog: Catalog, server: FileServer) -> Downloader {
  Downloader { links: Links(catalog), server, meter: Meter() }
}

// One picture's problem doesn't stop the others, but a lasting outage or a failure of the disk
// does.
pub fn Downloader.fetch_all(
  edit self,
  edit folder: Home,
  edit library: Library,
) -> Map<Id, Problem> {
  claim follows_links(old library, library)
  claim library.builds_on(old library)
  claim before Home.save(_, record) { record.builds_on(old library) }

  // A download only starts for a version that the record lacks, and for a picture that hasn't been
  // downloaded already.
  claim before Downloader.fetch_version(_, queue, picture, _) {
    not rules.holds(old library, queue[0].id, picture.original) and not was_downloaded(queue[0].id)
  }

  var problems = Map<Id, Problem>(), outages_in_a_row = 0, saved_at = Clock.monotonic()
  queue = queue_of(library)
  @twins = twins_in(library)
  for at, wanted in queue {
    invariant only_fills_gaps(old library, library)
    invariant knows_downloads(library)
    invariant library.builds_on(old library)

    if outages_in_a_row == max_outages_in_a_row { break }

    // A server's Retry-After outlasts the picture that it was sent for.
    if outages_in_a_row > 0 { _ = tasks.sleep(problems[queue[at - 1].id].rest()) }
    if Clock.monotonic() - saved_at >= save_interval {
      folder.save(library)
      folder.remove_notes()  // There's one for each picture, and some disks limit a folder's files.
      saved_at = Clock.monotonic()
    }

    @fetch(queue[at..], edit folder, edit library) catch Problem(problem) {
      if problem.is_outage() { library.count_outage(wanted.id) }
      outages_in_a_row = if problem.is_outage() { outages_in_a_row + 1 } else { 0 }
      problems[wanted.id] = problem
      continue
    }

    outages_in_a_row = 0
  }

  problems
}

// Pictures that have met outages go last. Otherwise a few that always make a server fail could stop
// every run before it reached the rest.
fn queue_of(library: Library) -> List<Wanted> {
  waiting = library.pictures.filter_map((id, picture) => {
    if picture.needs_download() { Wanted { id, size: picture.original.size } } else { none }
  })

  waiting.sorted_by(wanted => library.pictures[wanted.id].outages)
}

fn twins_in(library: Library) -> Set<Original> {
  Set.of(library.sought().filter((_, ids) => ids.size > 1).keys())
}

// Downloads the first picture in `queue`.
fn Downloader.fetch(edit self, queue: [Wanted], edit folder: Home, edit library: Library) {
  claim follows_links(old library, library)
  claim only_fills_gaps(old library, library)
  claim knows_downloads(library)
  claim library.builds_on(old library)
  claim before Home.save(_, record) { record.builds_on(old library) }
  claim before Downloader.fetch_version(_, asked, picture, _) {
    asked == queue
      and (old library).pictures[queue[0].id].needs_download()
      and not rules.holds(old library, queue[0].id, picture.original)
      and not Downloader.fetch_version returned _
  }

  id = queue[0].id
  var starts = 0
  while library.pictures[id].needs_download() {
    invariant follows_links(old library, library)
    invariant only_fills_gaps(old library, library)
    invariant knows_downloads(library)
    invariant library.builds_on(old library)
    invariant every Downloader.fetch_version(_, asked, _, _) returned _ { asked == queue }

    starts += 1
    file = @fetch_version(queue, library.pictures[id], edit folder) catch Problem(problem) {
      if problem is :replaced(original) {
        library.replace_original(id, original)
        folder.save(library)  // If this run is stopped, the next has to know which file to seek.
        @twins = twins_in(library)
      }

      if problem.remedy() is not :start_over or starts == max_starts { fail problem }
      continue
    }

    Console.print("Saved {file.name} ({(queue.size - 1).with_commas()} to go)")
    library.add_file(id, file)
    @downloaded += 1
  }
}

fn Downloader.fetch_version(
  edit self,
  queue: [Wanted],
  picture: Picture,
  edit folder: Home,
) -> SavedFile {
  // Every request uses a link that was fetched for this picture, and that names this version. None
  // comes after the download has been kept.
  claim before FileServer.open(_, link, _) {
    link.original == picture.original
      and last Links.first_of(_, asked, _) returned given
      and asked == queue
      and given == link
      and not Home.keep called
  }

  claim if succeeds { result.original == picture.original }
  claim if fails Problem(:replaced(version)) { links.was_linked(queue[0].id, version) }

  var part = folder.open_part(picture.original)
  @fill(queue, edit part)
  twin: Id? = if @twins.has(picture.original) { queue[0].id } else { none }
  folder.keep(part, picture.file_name_for(picture.original), twin)
    else fail Problem.not_the_original
}

// Keeps going for as long as it gets further, however often the transfer breaks.
fn Downloader.fill(edit self, queue: [Wanted], edit part: Part) {
  claim if fails Problem(:replaced(version)) { links.was_linked(queue[0].id, version) }

  var pause = Backoff.new(max_attempts: max_failures, first_delay: 2s, max_delay: 1m)
  var refusals = 0
  while not part.is_full() {
    had = part.size
    setback = @fetch_piece(queue, edit part)
    if part.size > had {
      refusals = 0
      pause.reset()
    }

    problem = setback else continue
    match problem.remedy() {
      :new_link => {
        refusals += 1
        if refusals == max_refusals { fail problem }
        @links.discard()
      }
      :wait(at_least) => if not pause.wait(at_least) { fail problem }
      :start_over | :give_up => fail problem
    }
  }
}

// Returns what went wrong with the transfer, if anything. It may have got further even so.
fn Downloader.fetch_piece(edit self, queue: [Wanted], edit part: Part) -> Problem? {
  claim if fails Problem(:replaced(version)) { links.was_linked(queue[0].id, version) }
  claim if succeeds { result is not some(:replaced(_)) }

  link = @links.first_of(queue, @meter)
  if link.original != part.original { fail Problem.replaced(link.original) }

  (had, started) = (part.size, Clock.monotonic())
  var setback: Problem? = none
  @server.receive(link, @meter.piece_bytes(@links.lifetime()), edit part) catch Problem(problem) {
    setback = problem
  }

  if part.size > had { @meter.record(part.size - had, Clock.monotonic() - started) }
  setback
}

// ## Terms for the claims

// A picture's latest version has only changed if one of its links named another.
spec fn follows_links(was: Library, now: Library) -> Bool {
  every id, earlier in was.pictures {
    now.pictures.get(id) is some(later)
      and (later.original == earlier.original or links.was_linked(id, later.original))
  }
}

spec fn was_downloaded(id: Id) -> Bool {
  any Downloader.fetch_version(_, queue, _, _) returned _ { queue.size > 0 and queue[0].id == id }
}

// Whatever has been downloaded is no longer wanted.
spec fn knows_downloads(record: Library) -> Bool {
  every Downloader.fetch_version(_, queue, _, _) returned _ {
    queue.size > 0
      and record.pictures.get(queue[0].id) is some(picture)
      and not picture.needs_download()
  }
}

// No file has been forgotten, and no picture that wasn't wanted has changed.
spec fn only_fills_gaps(was: Library, now: Library) -> Bool {
  every id, earlier in was.pictures {
    now.pictures.get(id) is some(later)
      and later.files.starts_with(earlier.files)
      and (earlier.needs_download() or later == earlier)
  }
}
