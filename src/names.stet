// Turns the service's names into file names that are safe on any disk, and never clash.
import unicode

// File systems allow 255 bytes, so these leave room for a number and a version.
const max_stem_bytes = 180
const max_extension_bytes = 16

// A name that's safe to use as a file's. The extension is empty, or starts with its dot.
pub type SafeName { stem: Text, extension: Text }

// Keeps the extension that `name` has, however much else has to be cut.
pub fn for_picture(name: Str) -> SafeName {
  if name.cut_last('.') is (stem, some(extension)) and is_extension(extension) {
    return SafeName { stem: safe_stem(stem), extension: ".{extension}" }
  }

  SafeName { stem: safe_stem(name), extension: "" }
}

pub fn SafeName.text(self) -> Text { "{@stem}{@extension}" }

// The name for a picture's later version, as in "IMG_1 (version 2).jpg".
pub fn SafeName.with_version(self, version: Int) -> SafeName {
  if version == 1 { self } else { SafeName { ..self, stem: "{@stem} (version {version})" } }
}

// The number that `with_version` put in a file's name. The picture's own name may look like one.
pub fn SafeName.version_in(self, file: Str) -> u32? {
  label = try file.trim_prefix(@stem).split_text(" (version ").list()[1..].last()
  u32.of(try label.cut(')').0.parse_digits(10))
}

// Whether `with_version` and `Names.reserve` could make a file's name from this one.
pub fn SafeName.may_become(self, file: Str) -> Bool {
  wanted = @with_version(@version_in(file) else 1)
  number = file.strip_prefix("{wanted.stem} (")?.strip_suffix("){wanted.extension}")
  is_alike(file, wanted.text()) or number?.parse_digits(10) is not none
}

// Some disks change how an accent is written.
pub fn is_alike(name: Str, other: Str) -> Bool { unicode.nfc(name) == unicode.nfc(other) }

pub fn for_page(title: Str) -> SafeName { SafeName { stem: safe_stem(title), extension: ".html" } }

pub fn for_folder(title: Str) -> SafeName { SafeName { stem: safe_stem(title), extension: "" } }

// As in "007 IMG_1.jpg". The positions up to `last` all have as many digits, so they sort in order.
pub fn SafeName.with_position(self, position: Size, last: Size) -> SafeName {
  SafeName { ..self, stem: "{position.zero_pad(max(3, "{last}".size))} {@stem}" }
}

fn is_extension(text: Str) -> Bool {
  1 <= text.size <= max_extension_bytes and text.bytes.all(b => b.is_letter() or b.is_digit())
}

fn safe_stem(name: Str) -> Text {
  var plain = ""
  for c in name.chars {
    is_reserved = c is '/' | '\\' | ':' | '*' | '?' | '"' | '<' | '>' | '|'
    plain.push_char(if is_reserved or Int(c) < 32 or c.is_unsafe_to_print() { '_' } else { c })
  }

  // A dot at the start would hide the file, and Windows drops dots and spaces from the end.
  stem = plain.trim_chars(edges).first_bytes(max_stem_bytes).trim_chars(edges)
  if stem.is_empty() { return "untitled" }
  if is_device(stem) { "_{stem}" } else { copy stem }
}

const edges = ascii_set(". ")

// Windows takes these names for devices, whatever their extension.
fn is_device(stem: Str) -> Bool {
  word = stem.cut('.').0.trim().lower_ascii()
  is_port = word.size == 4 and (word.starts_with("com") or word.starts_with("lpt"))
  ["con", "prn", "aux", "nul"].has(word) or (is_port and word[3].is_digit())
}

// The names that are in use in one folder. Names that differ only in case, or in how an accent is
// written, count as the same, since they're one file on many disks.
pub type Names {
  keys: Set<Text> = Set(),
  clashes: Map<Text, Size> = Map(),  // so that many files with one name don't each count from 2
}

pub spec fn is_same(name: Str, other: Str) -> Bool {
  unicode.name_key(name) == unicode.name_key(other)
}

pub fn Names.of(in_use: [Text]) -> Names {
  claim every name in in_use { result.has(name) }

  Names { keys: Set.of(in_use.map(name => unicode.name_key(name))) }
}

pub fn Names.has(self, name: Str) -> Bool { @keys.has(unicode.name_key(name)) }

pub fn Names.hold(edit self, held: [Text]) { @keys.add_all(Names.of(held).keys) }

// Returns `wanted` if it's free, or else the same with a number, as in "IMG_1 (2).jpg".
pub fn Names.reserve(edit self, wanted: SafeName) -> Text {
  claim not (old self).has(result) and @has(result)
  claim every key in old @keys { @keys.has(key) }

  var name = wanted.text()
  wanted_key = unicode.name_key(name)
  while @has(name) {
    edit clashes = @clashes.get_or_insert(wanted_key, 0)
    clashes += 1
    name = "{wanted.stem} ({clashes + 1}){wanted.extension}"
  }

  @keys.add(unicode.name_key(name))
  name
}
