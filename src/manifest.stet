// What exports have written in a folder, or were about to. It's handed over with that folder, so it
// names nothing that isn't there.
import json { Json }
import ./catalog { Id }
import ./original { Original }

// `album` is none for the whole library. The keys are paths in the export.
pub data Manifest { album: Id?, files: Map<Text, Written>, albums: Map<Text, AlbumFolder> }

// `wanted` is the name that it would have had if that were free. A table of captions has no
// picture.
pub data Written { wanted: Text, original: Original, picture: Id? }
pub data AlbumFolder { wanted: Text, album: Id }

pub Manifest is Json { is_saved = true }
