import ./original { Original }

// Places a response for a file of 100 bytes, of which 40 are here.
fn placed(head: Head) -> Span {
  original = Original { size: 100, sha256: "0".repeat(64) }
  place(head, Link { url: "", etag: "v1", original }, 40)
}

fn piece(range: Str?) -> Span {
  placed(Head { status: 206, etag: "v1", content_range: range })
}

test "a piece goes where the download left off" {
  expect piece("bytes 40-99/100") == Span { start: 40, end: 100 }
  expect piece("bytes 40-40/100") == Span { start: 40, end: 41 }
}

test "a whole file starts again" {
  expect placed(Head { status: 200, etag: "v1", content_length: each(100, none) })
    == Span { start: 0, end: 100 }
}

test "a piece from elsewhere in the file, or a garbled one, is refused" {
  range = each(
    "bytes 0-99/100",
    "bytes 41-99/100",
    "bytes 40-39/100",
    "bytes 40-100/100",
    "bytes 40-99/*",
    "bytes 40-99999999999999999999/100",
    "",
  )
  expect piece(range) fails :wrong_piece
  expect piece(none) fails :wrong_piece
}

test "another version, or a file of another size, is refused" {
  expect placed(Head {
    status: 206,
    etag: "v2",
    content_range: "bytes 40-99/100",
  }) fails :other_version

  expect placed(Head { status: 200, etag: none }) fails :other_version
  expect placed(Head { status: 200, etag: "v1", content_length: 50 }) fails :not_the_original
  expect piece("bytes 40-49/50") fails :not_the_original
  expect placed(Head { status: 204, etag: "v1" }) fails :refused(204)
}
