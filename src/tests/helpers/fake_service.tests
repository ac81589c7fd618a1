// A fake of the sharing service, written from API.md. It calls none of the program's code.
import codec
import json
import sha256
import server/scenarios { FakeResponse, PeerRequest, Peers }

// How the service treats one picture. `sends` has it send other bytes as if they were the original.
pub type Quirk =
  | usual
  | preview_only
  | gone
  | no_link
  | fails_batch
  | ignores_ranges
  | cut_after(Int)
  | ignores_ranges_and_cuts
  | linked_to(Text)
  | offered_as(json: Text)
  | sends(Text)
  | sends_with_no_length(Text)
  | other_etag
  | wrong_piece
  | replaced_before_each_request
  | status(Int)

pub data FakePicture { name: Text, bytes: Text, caption: Text = "", quirk: Quirk = :usual }

// An entry has this JSON in place of one of its fields, or lacks the field if that's none.
pub data Flaw { field: Field, value: Text? }
pub type Field = whole_entry | id | title | name | caption | original | size | sha256

pub data FakeAlbum {
  title: Text,
  albums: List<Text> = [],
  pictures: List<Text> = [],
  flaws: Map<Text, Flaw> = Map(),  // in its entries for these albums and pictures
}

// How the file server treats one request, whichever picture it's for.
pub data Transfer { ignores_range: Bool = false, cut_after: Size? = none }

// The service is too busy for that many calls of one kind, once it has answered `after` of them.
// The kind is "library", "albums", "links" or "files".
pub data Rush {
  kind: Text,
  calls: Int,
  after: Int = 0,
  status: Int = 429,
  retry_after: Int? = none,
}

// The catalog answers that many listing calls a minute, and that many for links. The rest get a 429
// with no Retry-After.
pub data Quota { listings: Int = 1000, links: Int = 1000 }

// After that many calls, the catalog answers all with a 429 and no Retry-After, for that long.
pub data Lockout { after: Int, lasts: Duration, refusals: List<Moment> = [] }

// The album with the id "top" is the top level.
pub shared data Service {
  albums: Map<Text, FakeAlbum> = Map(),
  pictures: Map<Text, FakePicture> = Map(),
  broken_albums: Set<Text> = Set(),
  files_url: Text = "",
  lifetime_seconds: Int = 60,
  max_batch: Int = 5,
  bytes_per_second: Int = 1_000_000,
  bytes_sent: Int = 0,
  file_requests: List<Text> = [],  // the picture that each one was for
  range_starts: List<Int> = [],
  batches: List<Int> = [],         // how many links each batch asked for
  transfers: List<Transfer> = [],  // for the next requests, in turn
  rush: Rush? = none,
  quota: Quota? = none,
  answered: Map<(Bool, Int), Int> = Map(),  // by whether they were for links, and the minute
  lockout: Lockout? = none,
  hiccups: List<Int?> = [],               // the statuses that the catalog's next calls fail with
  resting_until: Map<Text, Int> = Map(),  // when each server's Retry-After ends, in milliseconds
  early_calls: Int = 0,
  files_until_hang: Int? = none,
  has_hung: Bool = false,
  expired_uses: Int = 0,
  revoked_before: Int = 0,  // links that expire before this time, in milliseconds, don't work
}

const page_size = 2

// Travel holds Iceland, and the puffin is in both Iceland and Best.
pub fn Service.sample() -> Service {
  Service {
    albums: Map.of_pairs([
      ("top", FakeAlbum { title: "", albums: ["travel", "best"], pictures: ["cat"] }),
      ("travel", FakeAlbum { title: "Travel", albums: ["iceland"] }),
      ("iceland", FakeAlbum { title: "Iceland", pictures: ["puffin", "geyser", "aurora"] }),
      ("best", FakeAlbum { title: "Best", pictures: ["puffin"] }),
    ]),
    pictures: Map.of_pairs([
      ("cat", FakePicture { name: "cat.jpg", bytes: "a cat" }),
      ("puffin", FakePicture { name: "puffin.jpg", bytes: "a puffin", caption: "Lunch time" }),
      ("geyser", FakePicture { name: "geyser.jpg", bytes: "a geyser" }),
      ("aurora", FakePicture { name: "aurora.jpg", bytes: "northern lights" }),
    ]),
  }
}

// The library is one album, Wedding, with the pictures p0 to p4.
pub fn Service.hold_wedding(edit self) {
  @albums = Map.of_pairs([
    ("top", FakeAlbum { title: "", albums: ["w"] }),
    ("w", FakeAlbum { title: "Wedding" }),
  ])
  for number in 0..5 { @upload(number, "w") }
}

pub fn Service.upload(edit self, number: Int, album: Str) {
  @albums[album].pictures.push("p{number}")
  @pictures["p{number}"] = FakePicture {
    name: "IMG_{number}.jpg",
    bytes: "picture {number}",
    caption: "cap {number}",
  }
}

pub fn Service.remove(edit self, id: Str) {
  for album in @albums.keys() { @albums[album].pictures.retain(other => other != id) }
  @pictures[id].quirk = :gone
}

pub fn Service.garble(edit self, album: Str, id: Str, flaw: Flaw) {
  @albums[album].flaws[id] = flaw
}

pub fn Service.mend(edit self, album: Str) { @albums[album].flaws.clear() }

pub Service is Peers {
  fn respond(edit self, request: PeerRequest) -> FakeResponse {
    if @busy_response(request) is some(response) { return response }
    if request.peer == "files" { return @file(request) }
    if @refusal(request) is some(status) { return FakeResponse { status } }
    if request.header("authorization") != "Bearer test-token" {
      return FakeResponse { status: 401 }
    }

    match request.route {
      ["GET", "library"] => @page("top", request)
      ["GET", "albums", id] => @page(id, request)
      ["POST", "links"] => @links(request)
      else => FakeResponse { status: 404 }
    }
  }
}

pub fn Service.put_album(edit self, id: Str, album: FakeAlbum) { @albums[id] = album }
pub fn Service.put_picture(edit self, id: Str, picture: FakePicture) { @pictures[id] = picture }
pub fn Service.replace(edit self, id: Str, bytes: Str) { @pictures[id].bytes = bytes }
pub fn Service.break_album(edit self, id: Str) { @broken_albums.add(id) }
pub fn Service.set_quirk(edit self, id: Str, quirk: Quirk) { @pictures[id].quirk = quirk }

pub fn Service.hang_after(edit self, files: Int?) {
  (@files_until_hang, @has_hung) = (files, false)
}

pub fn Service.set_files_url(edit self, url: Str) { @files_url = url }
pub fn Service.set_speed(edit self, bytes_per_second: Int) { @bytes_per_second = bytes_per_second }

pub fn Service.plan_transfers(edit self, transfers: List<Transfer>) { @transfers = transfers }
pub fn Service.set_rush(edit self, rush: Rush) { @rush = rush }
pub fn Service.set_quota(edit self, quota: Quota) { @quota = quota }
pub fn Service.set_lockout(edit self, lockout: Lockout) { @lockout = lockout }
pub fn Service.plan_hiccups(edit self, hiccups: List<Int?>) { @hiccups = hiccups }
pub fn Service.take_file_requests(edit self) -> List<Text> { replace(edit @file_requests, []) }

pub fn Service.put_library(
  edit self,
  albums: Map<Text, FakeAlbum>,
  pictures: Map<Text, FakePicture>,
  broken_albums: Set<Text>,
) {
  (@albums, @pictures, @broken_albums) = (albums, pictures, broken_albums)
}

pub fn Service.revoke_links(edit self, now_ms: Int) {
  @revoked_before = now_ms + @lifetime_seconds * 1000
}

// Replaces the library with `count` pictures of that size, at the top level.
pub fn Service.fill(edit self, count: Int, size: Int) {
  ids = List.filled_by(count, index => "p{index}")
  @albums["top"] = FakeAlbum { title: "", pictures: ids }
  for id in ids {
    @pictures[id] = FakePicture { name: "{id}.jpg", bytes: id.pad_end(size) }
  }
}

// Replaces the library with `count` albums of one picture each.
pub fn Service.fill_albums(edit self, count: Int) {
  @albums["top"] = FakeAlbum { title: "", albums: List.filled_by(count, index => "a{index}") }
  for index in 0..count {
    @albums["a{index}"] = FakeAlbum { title: "Album {index}" }
    @upload(index, "a{index}")
  }
}

fn Service.busy_response(edit self, request: PeerRequest) -> FakeResponse? {
  if request.at.ms() < (@resting_until.get(request.peer) else 0) { @early_calls += 1 }
  edit rush = @rush else return none
  if rush.kind != (if request.peer == "files" { "files" } else { request.route[1] }) { return none }
  rush.after -= 1
  if rush.after >= 0 or rush.calls == 0 { return none }

  rush.calls -= 1
  status = rush.status
  seconds = rush.retry_after else return FakeResponse { status }
  @resting_until[request.peer] = request.at.ms() + seconds * 1000
  FakeResponse { status, headers: [("retry-after", "{seconds}")] }
}

// ## The catalog server

fn Service.refusal(edit self, request: PeerRequest) -> Int? {
  if not @hiccups.is_empty() and @hiccups.remove(0) is some(status) { return status }
  if edit @lockout is some(lockout) {
    lockout.after -= 1
    if lockout.after < 0
        and request.at < (lockout.refusals.first() else request.at) + lockout.lasts {
      lockout.refusals.push(request.at)
      return 429
    }
  }

  quota = try @quota
  is_for_links = request.route[1] == "links"
  edit answered = @answered.get_or_insert((is_for_links, request.at.ms() / 60_000), 0)
  if answered == (if is_for_links { quota.links } else { quota.listings }) { return 429 }
  answered += 1
  none
}

fn Service.page(self, id: Str, request: PeerRequest) -> FakeResponse {
  if @broken_albums.has(id) { return FakeResponse { status: 500 } }
  album = @albums.get(id) else return FakeResponse { status: 404 }
  start = (request.query.get("cursor") else "0").to_int() else panic("a cursor that wasn't issued")
  end = min(start + page_size, album.pictures.size)

  children = if start == 0 { album.albums } else { List<Text>() }
  pictures = album.pictures[start..end]
  var page = json.object()
    .raw_list("albums", children.map(child => @album_json(child, album.flaws.get(child))))
    .raw_list("pictures", pictures.map(picture => @picture_json(picture, album.flaws.get(picture))))
  if end < album.pictures.size { page = page.put("next", "{end}") }
  FakeResponse { body: page.finish() }
}

fn Service.album_json(self, id: Str, flaw: Flaw?) -> Text {
  entry_json([(Field.id, json.quote(id)), (:title, json.quote(@albums[id].title))], flaw)
}

fn Service.picture_json(self, id: Str, flaw: Flaw?) -> Text {
  picture = @pictures[id]
  fields = [
    (Field.id, json.quote(id)),
    (Field.name, json.quote(picture.name)),
    (Field.caption, json.quote(picture.caption)),
    (Field.original, original_json(picture, flaw)),
  ]
  entry_json(fields, flaw)
}

fn original_json(picture: FakePicture, flaw: Flaw? = none) -> Text {
  fields = [(Field.size, "{picture.bytes.size}"), (Field.sha256, json.quote(hash(picture.bytes)))]
  object_json(fields, flaw)
}

fn entry_json(fields: [(Field, Text)], flaw: Flaw?) -> Text {
  if flaw is some(Flaw { field: :whole_entry, value }) { return value else "\{\}" }
  object_json(fields, flaw)
}

fn object_json(fields: [(Field, Text)], flaw: Flaw?) -> Text {
  var object = json.object()
  for (field, usual) in fields {
    value: Text? = if flaw?.field == field { flaw?.value } else { usual }
    if value is some(sent) { object = object.raw(field.name, sent) }
  }

  object.finish()
}

data LinkRequest is json.Json { pictures: List<Text> }

fn Service.links(edit self, request: PeerRequest) -> FakeResponse {
  asked = json.try_decode<LinkRequest>(request.body) else panic("a malformed request for links")
  expect 1 <= asked.pictures.size <= @max_batch
  @batches.push(asked.pictures.size)
  if asked.pictures.any(id => @pictures.get(id)?.quirk == :fails_batch) {
    return FakeResponse { status: 400 }
  }

  // An offer may not even be JSON.
  links = asked.pictures.filter_map(id => "{json.quote(id)}: {try @offer_json(id, request.at)}")
  terms = "\"lifetime_seconds\": {@lifetime_seconds}, \"max_batch\": {@max_batch}"
  FakeResponse { body: "\{{terms}, \"links\": \{{links.join(", ")}\}\}" }
}

fn Service.offer_json(self, id: Str, now: Moment) -> Text? {
  picture = @pictures.get(id) else return `{"kind": "gone"}`
  url = match picture.quirk {
    :preview_only => return `{"kind": "preview", "url": "https://previews.example/small.jpg"}`
    :gone => return `{"kind": "gone"}`
    :no_link => return none
    :offered_as(offer) => return offer
    :linked_to(elsewhere) => elsewhere
    else => "{@files_url}/{id}?expires={now.ms() + @lifetime_seconds * 1000}"
  }

  json.object()
    .put("kind", "original")
    .put("url", url)
    .put("etag", etag(picture))
    .raw("original", original_json(picture))
    .finish()
}

// ## The file server

fn Service.file(edit self, request: PeerRequest) -> FakeResponse {
  expect request.header("authorization") is none  // The token is only for the catalog.
  expires = (request.query.get("expires") else "").to_int() else panic("a link that wasn't issued")
  if request.at.ms() >= expires or expires < @revoked_before {
    @expired_uses += 1
    return FakeResponse { status: 403 }
  }

  if @files_until_hang is some(files) {
    @has_hung = files == 0
    if @has_hung { return FakeResponse { status: 503, delay_ms: 60_000 } }
    @files_until_hang = files - 1
  }

  @file_requests.push(request.route[1])
  (first, last) = range_of(request) else panic("a malformed range")
  @range_starts.push(first)
  if edit @pictures.get(request.route[1]) is some(unsettled)
      and unsettled.quirk is :replaced_before_each_request {
    unsettled.bytes += "!"
  }

  picture = @pictures.get(request.route[1]) else return FakeResponse { status: 404 }
  if picture.quirk is :status(status) { return FakeResponse { status } }
  if picture.quirk is :sends_with_no_length(other) {
    return FakeResponse {
      headers: [("etag", etag(picture)), ("transfer-encoding", "chunked")],
      body: "{other.size.hex(1)}\r\n{other}\r\n0\r\n\r\n",
    }
  }

  bytes = if picture.quirk is :sends(other) { other } else { picture.bytes }

  transfer = if @transfers.is_empty() { Transfer {} } else { @transfers.remove(0) }
  var response = FakeResponse { headers: [("etag", etag(picture))], body: bytes }
  if request.header("if-range") == etag(picture)
      and not transfer.ignores_range
      and picture.quirk is not :ignores_ranges | :ignores_ranges_and_cuts {
    if first >= bytes.size { return FakeResponse { status: 416 } }
    end = min(last + 1, bytes.size)
    response.status = 206
    response.headers.push(("content-range", "bytes {first}-{end - 1}/{bytes.size}"))
    response.body = bytes[first..end]
  }

  if picture.quirk is :other_etag { response.headers[0].1 = "\"other\"" }
  if picture.quirk is :wrong_piece {
    response.headers[1].1 = "bytes 1-{bytes.size - 1}/{bytes.size}"
    response.body = bytes[1..]
  }

  limit = match picture.quirk {
    :cut_after(size) => size
    :ignores_ranges_and_cuts => bytes.size / 2
    else => transfer.cut_after else bytes.size
  }

  if response.body.size > limit {
    response.headers.push(("content-length", "{response.body.size}"))
    response.body.truncate(limit)
  }

  @bytes_sent += response.body.size
  response.delay_ms = response.body.size * 1000 / @bytes_per_second
  response
}

fn range_of(request: PeerRequest) -> (Int, Int)? {
  header = try request.header("range")
  (first, last) = (try header.strip_prefix("bytes=")).cut('-')
  (try first.to_int(), try last?.to_int())
}

fn etag(picture: FakePicture) -> Text { "\"{hash(picture.bytes).first_bytes(8)}\"" }

pub fn hash(bytes: Str) -> Text { codec.hex(sha256.sha256(bytes)) }
