# The service's protocol
There are two servers. Bodies are JSON, and fields that aren't named here are ignored.

## The catalog server
Every call has `Authorization: Bearer TOKEN`. A 401 means that the token is refused.

### `GET /library` and `GET /albums/ID`
One page of the top level, or of an album. Both lists are in the photographer's order.

```json
{
  "albums": [{"id": "a7", "title": "Iceland"}],
  "pictures": [
    {
      "id": "p1",
      "name": "IMG_0001.jpg",
      "caption": "First light",
      "original": {"size": 5, "sha256": "2cf24dba5fb0a30e26e83b2ac5b9e29e1b161e5c1fa7425e73043362938b9824"}
    }
  ],
  "next": "c2"
}
```
- If `next` is there, the same call with `?cursor=NEXT` gives the next page.
- `albums` and `pictures` are required, even if they're empty. `caption` may be left out, or null.
- An id isn't empty, and stays the same when its album or picture is renamed, moved or replaced.
- A picture or an album may be in several albums.
- `original` describes the full-size file, never a preview. `sha256` is in lower case.

### `POST /links`
Asks for a batch of download links, with a body such as `{"pictures": ["p1", "p2", "p3"]}`. It
changes nothing, so it may be repeated.

```json
{
  "lifetime_seconds": 60,
  "max_batch": 10,
  "links": {
    "p1": {
      "kind": "original",
      "url": "https://files.example/p1?signature=abc",
      "etag": "\"v1\"",
      "original": {"size": 5, "sha256": "2cf24dba5fb0a30e26e83b2ac5b9e29e1b161e5c1fa7425e73043362938b9824"}
    },
    "p2": {"kind": "preview"},
    "p3": {"kind": "gone"}
  }
}
```
- The links work for `lifetime_seconds`, and a batch may ask for up to `max_batch` of them. Both are
  at least 1. The catalog may answer only the first few pictures of a batch.
- `original` is the version that the link is for, which may be newer than the one that was listed.
  `etag` is the file server's ETag for that version.
- `preview` means that only a reduced copy is on offer, and `gone` that the picture was removed.

## The file server
`GET` a link's `url`, with no token, and with `Range` and `If-Range`.
- It responds with a 206 and a `Content-Range`, or with a 200 and the whole file. Both have the `ETag`
  of the version that's being sent.
- Once a link has expired, it responds with a 401, 403 or 410, and may cut off a transfer that's
  under way.

Either server may respond with a 429 or a 5xx when it's busy, with or without `Retry-After`.
