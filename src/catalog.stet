// The catalog server, which lists the albums and issues download links. API.md has its protocol.
import error
import json { Json, RawJson }
import tasks
import web
import ./gaps { Gaps, Garbled }
import ./original { Original }
import ./pace { max_lockout, max_retry_after }

// The program is locked out while all that it gets is 429s that don't say when to come back.
pub type Catalog {
  api: web.Client,
  locked_out_since: MonotonicTime? = none,
  pub readonly asked_at: MonotonicTime,  // when its latest request was sent
}

pub type Id = Text where not it.is_empty(), "can't be empty"

pub data ListedPicture is Json { id: Id, name: Text, caption: Text?, original: Original }

// The ids of what an album holds, or the top level, in the photographer's order.
pub data Contents { albums: List<Id> = [], pictures: List<Id> = [] }

// Some albums and pictures, in no order.
pub data Ids { albums: Set<Id> = Set(), pictures: Set<Id> = Set() }

pub fn Ids.of(contents: Contents) -> Ids {
  Ids { albums: Set.of(contents.albums), pictures: Set.of(contents.pictures) }
}

pub fn Ids.add_all(edit self, contents: Contents) {
  @albums.extend(contents.albums)
  @pictures.extend(contents.pictures)
}

pub fn Contents.among(self, ids: Ids) -> Contents {
  Contents {
    albums: @albums.filter(id => ids.albums.has(id)),
    pictures: @pictures.filter(id => ids.pictures.has(id)),
  }
}

pub fn Contents.without(self, ids: Ids) -> Contents {
  Contents {
    albums: @albums.filter(id => not ids.albums.has(id)),
    pictures: @pictures.filter(id => not ids.pictures.has(id)),
  }
}

// The whole library. `contents` or else `gaps.unlisted` has an entry for each album in `titles`. A
// title or a picture is none if only its id could be read.
pub data Listing {
  top: Contents = Contents {},
  titles: Map<Id, Text?> = Map(),
  contents: Map<Id, Contents> = Map(),
  pictures: Map<Id, ListedPicture?> = Map(),
  gaps: Gaps = Gaps {},
}

pub spec fn Listing.describes(self, picture: Id) -> Bool { @pictures.get(picture) is some(some(_)) }

// A link to one version of a picture, which the file server calls `etag`.
pub data Link { url: Text, etag: Text, original: Original }
pub type Offer = original(Link) | preview | gone
pub Offer is Json { tag = :member("kind") }

pub type Positive = Int where it >= 1

// Each link is an Offer, which is read by itself, so that one can't spoil the batch.
pub data Batch is Json {
  lifetime_seconds: Positive,
  max_batch: Positive,
  links: Map<Text, RawJson>,
}

data ListedAlbum is Json { id: Id, title: Text }
data Named is Json { id: Id }

// Each entry is read by itself, so that one can't spoil the page.
data RawPage is Json { albums: List<RawJson>, pictures: List<RawJson>, next: Text? }
data Page { albums: List<Entry<ListedAlbum>>, pictures: List<Entry<ListedPicture>>, next: Text? }
type Entry<T> = readable(T) | garbled(Flaw)
data Flaw { id: Id?, reason: Text }

// `place` is the entry's number among the album's albums or its pictures, as in "picture 2".
fn Flaw.found_at(self, album: Id?, place: Str) -> Garbled {
  named = if @id is some(id) { " (id {id})" } else { "" }
  Garbled { album, description: "{place}{named}: {@reason}" }
}

pub fn from_settings() -> Catalog {
  api = web.from_env(url: "CATALOG_URL", bearer: "CATALOG_TOKEN")
  Catalog { api: web.Client { ..api, timeout: 30s }, asked_at: Clock.monotonic() }
}

// Each call has five tries of its own, whatever became of earlier calls.
fn Catalog.call(
  edit self,
  path: Url,
  method: Str = "GET",
  body: web.Body = :empty,
) -> web.Response {
  request = web.Request {
    method,
    body,
    effect: :reads,
    headers: [("accept", "application/json")],
    decompress: true,
    truncate_body: true,          // A busy server's status counts, even if its body breaks off.
    allow_close_delimited: true,  // JSON that's cut off doesn't parse.
  }

  retry = web.Retry {
    max_attempts: 5,
    statuses: [u16(429)] + List.filled_by(100, offset => u16(500 + offset)),
    first_delay: 1s,
    max_delay: 30s,
    time_limit: 10m,
    retry_truncated: true,
  }

  result =
    web.with_retries(request, retry, () => @wait_out_lockout(path, request) else :canceled(none))
  if @is_down() {
    fail error.new(503, "the catalog has only answered with 429 for {max_lockout}")
  }

  response = result.require_success(request)
  if response.truncated { fail error.new(502, "the response was too large") }
  response
}

// Sends the request until it gets anything but a 429 that asks for no wait. The result is none if
// it gives up. Once it has, each later call only asks once, until the catalog is back.
fn Catalog.wait_out_lockout(edit self, path: Url, request: web.Request) -> web.SendResult? {
  loop {
    if @locked_out_since is some(since) {
      pause = pace.lockout_pause(Clock.monotonic() - since)
      if tasks.sleep(pause) is not :woke { return none }
    }

    @asked_at = Clock.monotonic()
    result = @api.send(path, request)
    if not is_lockout(result) {
      if result.status() is not none { @locked_out_since = none }
      return result
    }

    @locked_out_since = @locked_out_since else Clock.monotonic()
    if @is_down() { return none }
  }
}

fn is_lockout(result: web.SendResult) -> Bool {
  result is :response(response)
    and response.status == 429
    and (response.retry_after(Clock.now()) else 0s) == 0s
}

fn Catalog.is_down(self) -> Bool {
  @locked_out_since is some(since) and @asked_at - since >= max_lockout
}

// How long to leave the catalog alone, once a call has failed.
pub fn rest_after(failure: error.Error) -> Duration { min(failure.wait(), max_retry_after) }

// The result is none if the catalog gave an answer that can't be read.
pub fn Catalog.links(edit self, pictures: [Id]) -> Batch? {
  response = @call("/links", "POST", :json(json.object().put("pictures", pictures).finish()))
  response.parse_json<Batch>() catch _ { none }
}

// Lists each album once, even if it's in several others or inside itself. One album's failure
// doesn't hide the rest, so this only fails if the top level can't be listed.
pub fn Catalog.list(edit self) -> Listing {
  // The top level has been read, and each album that's named has been either read or reported.
  claim if succeeds { was_read(none) }
  claim if succeeds {
    every id, _ in result.titles { was_read(id) or result.gaps.unlisted.has(id) }
  }

  // Nothing that the catalog named is left out.
  claim if succeeds {
    every Catalog.pages(_, _) returned pages { pages.all(page => result.has_all_on(page)) }
  }

  var listing = Listing {}, waiting = Deque<Id>()
  listing.top = listing.add(none, @pages(none), edit waiting)
  while waiting.pop_front() is some(id) {
    invariant every album, _ in listing.titles {
      was_read(album) or listing.gaps.unlisted.has(album) or waiting.has(album)
    }

    pages = @pages(id) catch e {
      _ = tasks.sleep(rest_after(e))
      _ = @page(none, none)  // If the catalog is down, don't wait for it at every album in turn.
      listing.gaps.unlisted[id] = e.operator_message()
      continue
    }

    contents = listing.add(id, pages, edit waiting)
    listing.contents[id] = contents
  }

  listing
}

spec fn was_read(album: Id?) -> Bool {
  any Catalog.pages(_, asked) returned _ { asked == album }
}

spec fn Listing.has_all_on(self, page: Page) -> Bool {
  page.albums.all(entry => @has_album(entry)) and page.pictures.all(entry => @has_picture(entry))
}

spec fn Listing.has_album(self, entry: Entry<ListedAlbum>) -> Bool {
  match entry {
    :readable(album) => @titles.has(album.id)
    :garbled(flaw) => not @gaps.garbled.is_empty() and (flaw.id is not some(id) or @titles.has(id))
  }
}

spec fn Listing.has_picture(self, entry: Entry<ListedPicture>) -> Bool {
  match entry {
    :readable(picture) => @describes(picture.id)
    :garbled(_) => not @gaps.garbled.is_empty()
  }
}

spec fn Listing.includes(self, earlier: Listing) -> Bool {
  @gaps.garbled.size >= earlier.gaps.garbled.size
    and (every id, _ in earlier.titles { @titles.has(id) })
    and every id, picture in earlier.pictures { picture is none or @describes(id) }
}

// Records what one album's pages name, and queues the albums that haven't been seen before.
fn Listing.add(edit self, album: Id?, pages: [Page], edit waiting: Deque<Id>) -> Contents {
  claim pages.all(page => @has_all_on(page))
  claim @includes(old self)
  claim every id, _ in @titles { (old @titles).has(id) or waiting.has(id) }
  claim every id: Id {
    if (old waiting).has(id) { waiting.has(id) }
  }

  albums = @add_albums(album, pages.flat_map(page => page.albums), edit waiting)
  pictures = @add_pictures(album, pages.flat_map(page => page.pictures))
  Contents { albums, pictures }
}

// An album whose id can be read is listed, so that a bad title doesn't hold back its pictures.
fn Listing.add_albums(
  edit self,
  album: Id?,
  entries: [Entry<ListedAlbum>],
  edit waiting: Deque<Id>,
) -> List<Id> {
  claim entries.all(entry => @has_album(entry)) and @includes(old self)
  claim every id, _ in @titles { (old @titles).has(id) or waiting.has(id) }
  claim every id: Id {
    if (old waiting).has(id) { waiting.has(id) }
  }

  var ids = List<Id>()
  for at, entry in entries {
    (id, title): (Id, Text?) = match entry {
      :readable(listed) => (listed.id, listed.title)
      :garbled(flaw) => {
        @gaps.garbled.push(flaw.found_at(album, "album {at + 1}"))
        (flaw.id else continue, none)
      }
    }

    if not @titles.has(id) { waiting.push_back(id) }
    if title is not none or not @titles.has(id) { @titles[id] = title }
    ids.push(id)
  }

  ids
}

fn Listing.add_pictures(edit self, album: Id?, entries: [Entry<ListedPicture>]) -> List<Id> {
  claim entries.all(entry => @has_picture(entry)) and @includes(old self)

  var ids = List<Id>()
  for at, entry in entries {
    match entry {
      :readable(listed) => {
        @pictures[listed.id] = listed
        ids.push(listed.id)
      }
      :garbled(flaw) => {
        @gaps.garbled.push(flaw.found_at(album, "picture {at + 1}"))
        id = flaw.id else continue
        if not @pictures.has(id) { @pictures[id] = none }
        ids.push(id)
      }
    }
  }

  ids
}

// Every page of an album, or of the top level if `album` is none.
fn Catalog.pages(edit self, album: Id?) -> List<Page> {
  claim if succeeds {
    result.size == Catalog.page.calls.size and result.last() is some(end) and end.next is none
  }

  var pages = List<Page>(), cursors = Set<Text>(), cursor: Text? = none
  loop {
    page = @page(album, cursor)
    cursor = page.next
    pages.push(page)
    next = cursor else return pages
    if cursors.has(next) {
      fail error.new(502, "the catalog's pages go round in a circle")
    }

    cursors.add(next)
  }
}

fn Catalog.page(edit self, album: Id?, cursor: Text?) -> Page {
  response = match (album, cursor) {
    (none, none) => @call("/library")
    (none, some(at)) => @call("/library?cursor={at}")
    (some(id), none) => @call("/albums/{id}")
    (some(id), some(at)) => @call("/albums/{id}?cursor={at}")
  }

  raw = response.parse_json<RawPage>()
  Page {
    albums: raw.albums.map(entry => read_entry<ListedAlbum>(entry)),
    pictures: raw.pictures.map(entry => read_entry<ListedPicture>(entry)),
    next: raw.next,
  }
}

fn read_entry<T: Json + Owned>(raw: RawJson) -> Entry<T> {
  listed = raw.decode<T>() catch e {
    return :garbled(Flaw { id: json.try_decode<Named>(raw.text())?.id, reason: "{e}" })
  }

  :readable(listed)
}
