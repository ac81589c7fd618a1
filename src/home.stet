// The folder that holds the local copy. No other module uses files.
import io
import json
import ./library { Library }

const record_file = ".portfolio/library.json"

// The folder is locked for as long as this is kept.
pub type Home { folder: io.Folder, lock: io.Lock }

// Why the folder can't be used.
pub data Unusable { reason: Text }

pub fn open(path: Path) -> Home {
  folder = io.Folder.open_or_create(path)
  lock = folder.lock(wait: 0s) catch io.Error { reason: :busy, .. } {
    fail Unusable { reason: "another run is using the folder" }
  }

  folder.make_folders(".portfolio")
  Home { folder, lock }
}

pub fn Home.load(self) -> Library {
  saved = @folder.read(record_file) catch io.Error { reason: :missing, .. } { return Library.new() }
  json.decode_saved<Library>(saved) catch e {
    fail Unusable { reason: "{record_file} is damaged, or from a newer version: {e}" }
  }
}

pub fn Home.save(self, library: Library) { @folder.save(record_file, json.encode(library)) }
