// The server that holds the files. It never gets the catalog's token.
import error
import io
import net
import settings
import system
import web
import ./catalog { Link }
import ./home { Part }
import ./pace { max_retry_after }
import ./pieces { Head }
import ./problem { Problem }

pub type FileServer { address: Url }

pub fn from_settings() -> FileServer {
  FileServer {
    address: settings.url("FILES_URL") else fail error.bad_request("FILES_URL isn't set"),
  }
}

// Asks for up to `max_bytes` more, and writes them to the part as they arrive. If the transfer
// breaks off, the part keeps what came.
pub fn FileServer.receive(self, link: Link, max_bytes: Size, edit part: Part) {
  require link.original == part.original and not part.is_full()
  proved require link.original == part.original

  // Nothing is written unless the response has the ETag of this part's version.
  claim before Part.add(_, _) {
    any FileServer.open(_, _, _) returned call { call.response.header("etag") == link.etag }
  }

  claim part.size >= old part.size  // Whatever the response is, the download loses no ground.
  claim FileServer.open.calls.size <= 1

  last = min(part.size + max_bytes, part.original.size) - 1
  var call = @open(link, "bytes={part.size}-{last}")
  span = pieces.place(head_of(call.response), link, part.size)

  // If the server sends the whole file, the bytes that are already here are passed over.
  var at = span.start, bytes = List<u8>()
  while (call.next(edit bytes) catch e { fail problem_of(e) }) {
    if bytes.size > span.end - at { fail Problem.not_the_original }
    known = part.size - at
    if bytes.size > known {
      part.add(bytes[known..]) catch io.Error { reason: :too_large, .. } { fail Problem.too_large }
    }

    at += bytes.size
  }

  if part.size < span.end { fail Problem.files_down("its response was cut short", 0s) }
}

fn head_of(response: web.Response) -> Head {
  Head {
    status: response.status,
    etag: response.header("etag"),
    content_range: response.header("content-range"),
    content_length: response.content_length(),
  }
}

fn FileServer.open(self, link: Link, range: Str) -> web.Call {
  request = web.Request {
    headers: [("range", range), ("if-range", link.etag)],
    timeout: 30s,
    max_body: system.no_limit,
  }

  web.open(
    request,
    forever,
    it => web.send_listed([@address], web.full_url(link.url), it),
  ) catch e {
    match e {
      net.NotAllowed(_) => fail Problem.foreign_link
      web.SendResult(result) => fail problem_of(result)
    }
  }
}

fn problem_of(result: web.SendResult) -> Problem {
  if result is :invalid(_) { return :unreadable_link }  // Its ETag can't be put in a request.
  :response(response) = result else return :files_down(result.describe(), 0s)
  if response.status < 500 and response.status is not 408 | 429 { return :refused(response.status) }
  :files_down(result.describe(), response.retry_after(Clock.now(), max_retry_after) else 0s)
}
