// Writes a local copy in copy/, with a record as an earlier release wrote it. The optional fields
// came with later releases, and are left out of the record unless they're given.
import json
import server/scenarios { write_file }
import ./fake_service { hash }

pub data OldRecord is json.Json {
  top: OldAlbum,
  albums: Map<Text, OldAlbum>,
  pictures: Map<Text, OldPicture>,
  knows_moves: Bool? = none,
}

pub data OldAlbum {
  title: Text,
  contents: OldContents = OldContents {},
  former: OldContents = OldContents {},
  is_removed: Bool = false,
  gaps: List<Text>? = none,
  moved: OldContents? = none,
}

pub data OldContents { albums: List<Text> = [], pictures: List<Text> = [] }
pub data OldFile { name: Text, original: Version }
pub data OldLoss { file: OldFile, loss: Text }
pub data Version { size: Int, sha256: Text }

pub data OldPicture {
  name: Text,
  caption: Text,
  original: Version,
  files: List<OldFile>,
  lost: List<OldLoss> = [],
  numbers: Map<Text, Int>,
  is_removed: Bool = false,
  outages: Int = 0,
}

// Saves each version's file, from its name and bytes. The last is the latest.
pub fn saved_picture(name: Str, caption: Str, versions: [(Str, Str)]) -> OldPicture {
  var files = List<OldFile>(), numbers = Map<Text, Int>()
  for at, (file, bytes) in versions {
    write_file("copy/pictures/{file}", bytes)
    files.push(OldFile { name: file, original: Version { size: bytes.size, sha256: hash(bytes) } })
    numbers[hash(bytes)] = at + 1
  }

  OldPicture { name, caption, original: files[files.size - 1].original, files, numbers }
}

pub fn OldRecord.save(self) {
  write_file("copy/.portfolio/library.json", json.encode(self))
}
