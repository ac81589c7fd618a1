// An album's page starts with a stamp, which is made from the page's name. So a copy that someone
// has saved under another name isn't taken for the program's own.
import codec
import sha256
import unicode

// Some disks change how an accent is written.
pub fn for_page(name: Str) -> Text { "{first_line(name)}<!-- {digest(unicode.nfc(name))} -->\n" }

// How a page of that name starts, if any release wrote it. Earlier ones only wrote the first line.
pub fn openings_of(name: Str) -> List<Text> { [for_page(name), "{first_line(name)}<!doctype"] }

// This line ignores case.
fn first_line(name: Str) -> Text {
  "<!-- portfolio rewrites this page. {digest(unicode.name_key(name))} -->\n"
}

fn digest(name: Str) -> Text { copy codec.hex(sha256.sha256(name)).first_bytes(16) }
