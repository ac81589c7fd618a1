// What a listing couldn't see. The record keeps the last download's gaps, and the report, the pages
// and exports all take them from there.
import ./catalog { Id }

pub data Gaps {
  unlisted: Map<Id, Text> = Map(),  // why each of these albums couldn't be listed
  garbled: List<Garbled> = [],

  // The record's albums that those two kept the listing from reaching.
  unreached: Set<Id> = Set(),
}

// An entry that can't be read. `album` is none at the top level, and `description` tells her which
// entry it is and what's wrong with it.
pub data Garbled { album: Id?, description: Text }

// Whether every album was listed, and every entry read. If not, what the listing doesn't name may
// still be on the service.
pub fn Gaps.is_empty(self) -> Bool { @unlisted.is_empty() and @garbled.is_empty() }

// What the download couldn't do in each album that has a gap, in words for her.
pub fn Gaps.by_album(self) -> Map<Id?, List<Text>> {
  claim every album: Id? {
    if @has_any_in(album) { result.has(album) }
  }

  var failures = Map<Id?, List<Text>>()
  for id, why in @unlisted {
    invariant every done, _ in @unlisted { _rest.has(done) or failures.has(done) }

    failures[id] = ["couldn't list it: {why}"]
  }

  for id in @unreached {
    invariant every done, _ in @unlisted { failures.has(done) }
    invariant every done in @unreached { _rest.has(done) or failures.has(done) }

    failures[id] = ["couldn't list it: it wasn't in the part of the catalog that could be read"]
  }

  for at, entry in @garbled {
    invariant every done, _ in @unlisted { failures.has(done) }
    invariant every done in @unreached { failures.has(done) }
    invariant every done in @garbled[..at] { failures.has(done.album) }

    failure = "couldn't read the entry for its {entry.description}"
    failures.get_or_insert(entry.album, []).push(failure)
  }

  failures
}

pub spec fn Gaps.has_any_in(self, album: Id?) -> Bool {
  (album is some(id) and (@unlisted.has(id) or @unreached.has(id)))
    or @garbled.any(entry => entry.album == album)
}
