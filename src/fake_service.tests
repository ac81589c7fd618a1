// A fake of the sharing service, written from API.md. It calls none of the program's code.
import codec
import json
import sha256
import server/scenarios { FakeResponse, PeerRequest, Peers }

pub data FakePicture { name: Text, bytes: Text, caption: Text = "" }
pub data FakeAlbum { title: Text, albums: List<Text> = [], pictures: List<Text> = [] }

// The album with the id "top" is the top level.
pub shared data Service {
  albums: Map<Text, FakeAlbum> = Map(),
  pictures: Map<Text, FakePicture> = Map(),
  broken_albums: Set<Text> = Set(),
}

const page_size = 2

// Travel holds Iceland, and the puffin is in both Iceland and Best.
pub fn Service.sample() -> Service {
  Service {
    albums: Map.of_pairs([
      ("top", FakeAlbum { title: "", albums: ["travel", "best"], pictures: ["cat"] }),
      ("travel", FakeAlbum { title: "Travel", albums: ["iceland"] }),
      ("iceland", FakeAlbum { title: "Iceland", pictures: ["puffin", "geyser", "aurora"] }),
      ("best", FakeAlbum { title: "Best", pictures: ["puffin"] }),
    ]),
    pictures: Map.of_pairs([
      ("cat", FakePicture { name: "cat.jpg", bytes: "a cat" }),
      ("puffin", FakePicture { name: "puffin.jpg", bytes: "a puffin", caption: "Lunch time" }),
      ("geyser", FakePicture { name: "geyser.jpg", bytes: "a geyser" }),
      ("aurora", FakePicture { name: "aurora.jpg", bytes: "northern lights" }),
    ]),
  }
}

pub Service is Peers {
  fn respond(edit self, request: PeerRequest) -> FakeResponse {
    if request.header("authorization") != "Bearer test-token" {
      return FakeResponse { status: 401 }
    }

    match request.route {
      ["GET", "library"] => @page("top", request)
      ["GET", "albums", id] => @page(id, request)
      else => FakeResponse { status: 404 }
    }
  }
}

pub fn Service.put_album(edit self, id: Str, album: FakeAlbum) { @albums[id] = album }
pub fn Service.put_picture(edit self, id: Str, picture: FakePicture) { @pictures[id] = picture }
pub fn Service.break_album(edit self, id: Str) { @broken_albums.add(id) }

// ## The catalog server

fn Service.page(self, id: Str, request: PeerRequest) -> FakeResponse {
  if @broken_albums.has(id) { return FakeResponse { status: 500 } }
  album = @albums.get(id) else return FakeResponse { status: 404 }
  start = (request.query.get("cursor") else "0").to_int() else panic("a cursor that wasn't issued")
  end = min(start + page_size, album.pictures.size)

  children = if start == 0 { album.albums } else { List<Text>() }
  var page = json.object()
    .raw_list("albums", children.map(child => @album_json(child)))
    .raw_list("pictures", album.pictures[start..end].map(picture => @picture_json(picture)))
  if end < album.pictures.size { page = page.put("next", "{end}") }
  FakeResponse { body: page.finish() }
}

fn Service.album_json(self, id: Str) -> Text {
  json.object().put("id", id).put("title", @albums[id].title).finish()
}

fn Service.picture_json(self, id: Str) -> Text {
  picture = @pictures[id]
  json.object()
    .put("id", id)
    .put("name", picture.name)
    .put("caption", picture.caption)
    .object(
      "original",
      json.object().put("size", picture.bytes.size).put("sha256", hash(picture.bytes)),
    )
    .finish()
}

pub fn hash(bytes: Str) -> Text { codec.hex(sha256.sha256(bytes)) }
