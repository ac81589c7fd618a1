fn file_name(name: Str) -> Text {
  var names = Names.of([])
  names.reserve(for_picture(name))
}

test file_name {
  "IMG_0001.jpg"     => "IMG_0001.jpg"
  "Ísland 2026.CR3"  => "Ísland 2026.CR3"
  "../../etc/passwd" => "_.._etc_passwd"
  "a\\b: c?\n.jpg"   => "a_b_ c__.jpg"
  ".jpg"             => "untitled.jpg"
  ".."               => "untitled"
  ""                 => "untitled"
  "Nul.tar.gz"       => "_Nul.tar.gz"
  "COM1.jpg"         => "_COM1.jpg"
  "comb.jpg"         => "comb.jpg"
}

expect file_name("é".repeat(500) + ".jpg") == "é".repeat(90) + ".jpg"

test "a clashing name gets a number that's free" {
  var names = Names.of(["café.jpg", "Café (2).jpg"])
  expect names.reserve(for_picture("CAFÉ.JPG")) == "CAFÉ (3).JPG"
  expect names.reserve(for_picture("cafe\u{301}.jpg")) == "cafe\u{301} (4).jpg"
  expect names.reserve(for_picture("café (4).jpg")) == "café (4) (2).jpg"
  expect names.reserve(for_page("café")) == "café.html"
}

fn name_at(position: Size, last: Size) -> Text {
  var names = Names.of([])
  names.reserve(for_picture("a.jpg").with_position(position, last))
}

test name_at {
  1, 1       => "001 a.jpg"
  999, 999   => "999 a.jpg"
  1, 1000    => "0001 a.jpg"
  1000, 1000 => "1000 a.jpg"
}

test "any name becomes one visible file in its folder" (name: Text) {
  file = file_name(name)
  expect 1 <= file.size <= 200
  expect not file.starts_with(".") and not file.ends_with(".") and not file.ends_with(" ")
  expect not file.bytes.any(byte => byte < 32 or "/\\:*?\"<>|".bytes.has(byte))
}

test "every name that a download may give is known for one" (name: Text, version: u8) {
  wanted = for_picture(name)
  var taken = Names.of([])
  for _ in 0..3 {
    expect wanted.may_become(taken.reserve(wanted.with_version(version)))
  }
}

expect [
  "IMG copy.jpg",
  "IMG (copy).jpg",
  "IMG (version 2) b.jpg",
  "IMG.png",
  "img.jpg",
  "I.jpg",
].all(file => not for_picture("IMG.jpg").may_become(file))
