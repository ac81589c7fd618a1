// Reads a file to find which original it is, for both the local copy and an export.
import codec
import io
import sha256
import ./original { Original }

// The size and checksum of what's on the disk.
pub fn examine(folder: io.Folder, path: Str) -> Original uses files.read {
  var hash = sha256.Sha256.new(), size = 0
  folder.open(path).read_with(bytes => {
    hash.add(bytes)
    size += bytes.size
  })

  Original { size, sha256: codec.hex(hash.digest()) }
}
