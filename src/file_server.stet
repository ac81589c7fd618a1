// The server that holds the files. It never gets the catalog's token.
import error
import net
import settings
import system
import web
import ./catalog { Link }
import ./home { Part }
import ./problem { Problem }

pub type FileServer { address: Url }

pub fn from_settings() -> FileServer {
  FileServer {
    address: settings.url("FILES_URL") else fail error.bad_request("FILES_URL isn't set"),
  }
}

// Writes the file to the part as it arrives.
pub fn FileServer.receive(self, link: Link, edit part: Part) {
  var call = @open(link)
  part.clear()

  var bytes = List<u8>()
  while (call.next(edit bytes) catch e { fail problem_of(e) }) {
    if bytes.size > part.original.size - part.size { fail Problem.not_the_original }
    part.add(bytes)
  }
}

fn FileServer.open(self, link: Link) -> web.Call {
  request = web.Request { timeout: 30s, max_body: system.no_limit }
  web.open(
    request,
    forever,
    it => web.send_listed([@address], web.full_url(link.url), it),
  ) catch e {
    match e {
      net.NotAllowed(_) => fail Problem.foreign_link
      web.SendResult(result) => fail problem_of(result)
    }
  }
}

fn problem_of(result: web.SendResult) -> Problem {
  if result is :response(response) and response.status < 500 and response.status is not 408 | 429 {
    return :refused(response.status)
  }

  :unavailable("the file server failed: {result.describe()}")
}
