// How one version of a picture is told from every other, and from a preview.
import codec
import json { Json }
import sha256

// A SHA-256 hash, in lower-case hex.
pub type Checksum = Text where is_checksum(it), "must be a checksum of 64 hex digits in lower case"

// One version of a picture's full-size file, as the catalog describes it.
pub data Original is Json { size: Size, sha256: Checksum }

pub fn Original.of_text(text: Str) -> Original {
  Original { size: text.size, sha256: codec.hex(sha256.sha256(text)) }
}

fn is_checksum(text: Str) -> Bool {
  text.size == 64 and text.bytes.all(digit => digit is '0'..='9' | 'a'..='f')
}
