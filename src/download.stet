// Downloads the originals that aren't here yet, one after another.
import ./catalog { Catalog, Id, Link }
import ./file_server { FileServer }
import ./home { Home }
import ./library { Library }
import ./names
import ./problem { Problem }

pub type Downloader { catalog: Catalog, server: FileServer }

pub data Outcome { downloaded: Size = 0, problems: Map<Id, Problem> = Map() }

pub fn Downloader.new(catalog: Catalog, server: FileServer) -> Downloader {
  Downloader { catalog, server }
}

// One picture's problem doesn't stop the others, but a failure of the disk does.
pub fn Downloader.fetch_all(edit self, edit folder: Home, edit library: Library) -> Outcome {
  var outcome = Outcome {}
  queue = library.pictures.keys().filter(id => library.pictures[id].needs_download())
  for id in queue {
    @fetch(id, edit folder, edit library) catch Problem(problem) {
      outcome.problems[id] = problem
      continue
    }

    outcome.downloaded += 1
  }

  outcome
}

fn Downloader.fetch(edit self, id: Id, edit folder: Home, edit library: Library) {
  link = @link_for(id)
  var part = folder.open_part(library.pictures[id].original)
  @server.receive(link, edit part)

  name = names.for_picture(library.pictures[id].name)
  file = folder.keep(part, name) else fail Problem.not_the_original
  library.add_file(id, file)
}

fn Downloader.link_for(self, id: Id) -> Link {
  batch = @catalog.links([id]) catch e {
    fail Problem.unavailable("can't get a link: {e.operator_message()}")
  }

  offer = batch.links.get(id) else fail Problem.no_link
  match offer {
    :original(link) => link
    :preview => fail Problem.preview_only
    :gone => fail Problem.gone
  }
}
