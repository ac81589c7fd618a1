// Downloads the originals that aren't here yet, one after another.
import ./catalog { Catalog, Id }
import ./file_server { FileServer }
import ./home { Home, Part }
import ./library { Library }
import ./links { Links, Wanted }
import ./names
import ./pace { Meter }
import ./problem { Problem }

pub type Downloader { links: Links, server: FileServer, meter: Meter }

pub data Outcome { downloaded: Size = 0, problems: Map<Id, Problem> = Map() }

pub fn Downloader.new(catalog: Catalog, server: FileServer) -> Downloader {
  Downloader { links: Links(catalog), server, meter: Meter() }
}

// One picture's problem doesn't stop the others, but a failure of the disk does.
pub fn Downloader.fetch_all(edit self, edit folder: Home, edit library: Library) -> Outcome {
  var outcome = Outcome {}
  queue = queue_of(library)
  for at, wanted in queue {
    @fetch(queue[at..], edit folder, edit library) catch Problem(problem) {
      outcome.problems[wanted.id] = problem
      continue
    }

    outcome.downloaded += 1
  }

  outcome
}

fn queue_of(library: Library) -> List<Wanted> {
  library.pictures.filter_map((id, picture) => {
    if picture.needs_download() { Wanted { id, size: picture.original.size } } else { none }
  })
}

// Downloads the first picture in `queue`.
fn Downloader.fetch(edit self, queue: [Wanted], edit folder: Home, edit library: Library) {
  id = queue[0].id
  var part = folder.open_part(library.pictures[id].original)
  while not part.is_full() { @fetch_piece(queue, edit part) }

  name = names.for_picture(library.pictures[id].name)
  file = folder.keep(part, name) else fail Problem.not_the_original
  library.add_file(id, file)
}

fn Downloader.fetch_piece(edit self, queue: [Wanted], edit part: Part) {
  link = @links.first_of(queue, @meter)
  if link.original != part.original { fail Problem.other_version }

  (had, started) = (part.size, Clock.monotonic())
  @server.receive(link, @meter.piece_bytes(@links.lifetime()), edit part)
  @meter.record(part.size - had, Clock.monotonic() - started)
}
