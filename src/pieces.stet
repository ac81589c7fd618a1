// Decides from a response's headers whether its body may be written to an unfinished download.
import ./catalog { Link }
import ./problem { Problem }

// What the file server said about the body that follows.
pub data Head { status: u16, etag: Str?, content_range: Str? = none, content_length: Int? = none }

// The bytes of a file from `start`, up to but not including `end`.
pub data Span { start: Size, end: Size }

data ContentRange { first: Size, last: Size, total: Size }

// Where the body goes, when `have` bytes are already here. A server that ignores ranges sends the
// whole file, so the span may start at 0 instead.
pub fn place(head: Head, link: Link, have: Size) -> Span {
  claim if succeeds { head.etag == link.etag and result.end <= link.original.size }
  claim if succeeds {
    (result.start == have and result.end > have)
      or (result.start == 0 and result.end == link.original.size)
  }

  if head.etag != link.etag { fail Problem.other_version }
  size = link.original.size
  if head.status == 200 {
    if head.content_length is some(length) and length != size { fail Problem.not_the_original }
    return Span { start: 0, end: size }
  }

  if head.status != 206 { fail Problem.refused(head.status) }
  range = parse_range(head.content_range) else fail Problem.wrong_piece
  if range.total != size { fail Problem.not_the_original }
  if not (have == range.first <= range.last < size) { fail Problem.wrong_piece }
  Span { start: have, end: range.last + 1 }
}

// Reads a header such as "bytes 0-99/1000".
fn parse_range(header: Str?) -> ContentRange? {
  (first, some(rest)) = (try header?.strip_prefix("bytes ")).cut('-') else return none
  (last, some(total)) = rest.cut('/') else return none
  ContentRange {
    first: try parse_size(first),
    last: try parse_size(last),
    total: try parse_size(total),
  }
}

fn parse_size(digits: Str) -> Size? { Size.of(try digits.parse_digits(10)) }
