"""A small sharing service on the loopback address, which follows API.md.

    python3 demo/service.py

serves a sample library for ten minutes, on ports 8701 and 8702. The scripts in test/ import it.
"""
import hashlib
import hmac
import json
import struct
import threading
import time
import zlib
from http.server import BaseHTTPRequestHandler, ThreadingHTTPServer
from urllib.parse import parse_qs, quote, unquote, urlsplit

TOKEN = "demo"
PAGE_SIZE = 200


class Picture:
    """Its file is `block` repeated, so a large one takes no memory."""

    def __init__(self, name, block, repeats=1, caption="", preview_only=False):
        self.name, self.block, self.caption, self.preview_only = name, block, caption, preview_only
        self.size = len(block) * repeats
        digest = hashlib.sha256()
        for _ in range(repeats):
            digest.update(block)
        self.original = {"size": self.size, "sha256": digest.hexdigest()}
        self.etag = f'"{digest.hexdigest()[:16]}"'


class Service:
    """`albums` maps an id to (title, album ids, picture ids). The top level's id is "top"."""

    def __init__(self, albums, pictures, lifetime=30, max_batch=20, ports=(0, 0)):
        self.albums, self.pictures = albums, pictures
        self.lifetime, self.max_batch = lifetime, max_batch
        self.bytes_per_second = None
        self.bytes_sent = self.batches = 0
        self.catalog_url = self.listen(ports[0], CatalogHandler)
        self.files_url = self.listen(ports[1], FileHandler)

    def listen(self, port, handler):
        server = ThreadingHTTPServer(("127.0.0.1", port), handler)
        server.service = self
        threading.Thread(target=server.serve_forever, daemon=True).start()
        return f"http://127.0.0.1:{server.server_port}"

    def settings(self):
        return {"CATALOG_URL": self.catalog_url, "CATALOG_TOKEN": TOKEN, "FILES_URL": self.files_url}

    def page(self, album, start):
        _, children, ids = self.albums[album]
        page = {
            "albums": [{"id": id, "title": self.albums[id][0]} for id in children if start == 0],
            "pictures": [self.listed(id) for id in ids[start : start + PAGE_SIZE]],
        }
        if start + PAGE_SIZE < len(ids):
            page["next"] = str(start + PAGE_SIZE)
        return page

    def listed(self, id):
        picture = self.pictures[id]
        return {"id": id, "name": picture.name, "caption": picture.caption, "original": picture.original}

    def offer(self, id):
        picture = self.pictures.get(id)
        if picture is None or picture.preview_only:
            return {"kind": "preview" if picture else "gone"}
        path = f"/{quote(id, safe='')}?expires={time.time() + self.lifetime}"
        url = f"{self.files_url}{path}&signature={sign(path)}"
        return {"kind": "original", "url": url, "etag": picture.etag, "original": picture.original}


def sign(path):
    return hmac.new(b"demo", path.encode(), "sha256").hexdigest()


class Handler(BaseHTTPRequestHandler):
    protocol_version = "HTTP/1.1"
    disable_nagle_algorithm = True

    def handle(self):
        try:
            super().handle()
        except ConnectionError:
            pass  # The client was stopped.

    def log_message(self, *_):
        pass

    def reply(self, status, value=None):
        body = json.dumps(value).encode()
        self.send_response(status)
        self.send_header("Content-Type", "application/json")
        self.send_header("Content-Length", str(len(body)))
        self.end_headers()
        self.wfile.write(body)


class CatalogHandler(Handler):
    def do_GET(self):
        service, url = self.server.service, urlsplit(self.path)
        album = "top" if url.path == "/library" else unquote(url.path.removeprefix("/albums/"))
        if self.headers["Authorization"] != f"Bearer {TOKEN}":
            return self.reply(401)
        if album not in service.albums:
            return self.reply(404)
        self.reply(200, service.page(album, int(parse_qs(url.query).get("cursor", [0])[0])))

    def do_POST(self):
        service = self.server.service
        ids = json.loads(self.rfile.read(int(self.headers["Content-Length"])))["pictures"]
        if self.headers["Authorization"] != f"Bearer {TOKEN}":
            return self.reply(401)
        service.batches += 1
        links = {id: service.offer(id) for id in ids[: service.max_batch]}
        self.reply(200, {"lifetime_seconds": service.lifetime, "max_batch": service.max_batch, "links": links})


class FileHandler(Handler):
    def do_GET(self):
        service = self.server.service
        path, _, signature = self.path.partition("&signature=")
        id, _, expires = path[1:].partition("?expires=")
        if signature != sign(path) or time.time() >= float(expires):
            return self.reply(403)

        picture = service.pictures[unquote(id)]
        at, end = 0, picture.size
        if self.headers["Range"] and self.headers["If-Range"] == picture.etag:
            first, last = self.headers["Range"].removeprefix("bytes=").split("-")
            at, end = int(first), min(int(last) + 1, end)
            self.send_response(206)
            self.send_header("Content-Range", f"bytes {at}-{end - 1}/{picture.size}")
        else:
            self.send_response(200)
        self.send_header("ETag", picture.etag)
        self.send_header("Content-Length", str(end - at))
        self.end_headers()

        while at < end and time.time() < float(expires):
            chunk = picture.block[at % len(picture.block) :][: end - at]
            self.wfile.write(chunk)
            at += len(chunk)
            service.bytes_sent += len(chunk)
            if service.bytes_per_second:
                time.sleep(len(chunk) / service.bytes_per_second)
        self.close_connection = at < end  # An expired link's transfer is cut off.


def gradient(top, bottom, width=600, height=400):
    """A PNG that fades from one color to another."""

    def chunk(kind, data):
        return struct.pack(">I", len(data)) + kind + data + struct.pack(">I", zlib.crc32(kind + data))

    colors = (bytes(a + (b - a) * y // height for a, b in zip(top, bottom)) for y in range(height))
    pixels = zlib.compress(b"".join(b"\0" + color * width for color in colors))
    header = struct.pack(">IIBBBBB", width, height, 8, 2, 0, 0, 0)
    return b"\x89PNG\r\n\x1a\n" + chunk(b"IHDR", header) + chunk(b"IDAT", pixels) + chunk(b"IEND", b"")


if __name__ == "__main__":
    albums = {
        "top": ("", ["travel", "best"], []),
        "travel": ("Travel", ["iceland"], []),
        "iceland": ("Iceland", [], ["dawn", "aurora", "raw", "puffin"]),
        "best": ("Best of 2026", [], ["aurora"]),
    }
    pictures = {
        "dawn": Picture("IMG_1.png", gradient((40, 60, 130), (250, 160, 90)), caption="First light"),
        "aurora": Picture("IMG_1.png", gradient((5, 10, 40), (60, 220, 150)), caption="Aurora over Vík"),
        "raw": Picture("glacier.dng", b"ice" * 20_000, repeats=500, caption="The glacier, raw"),
        "puffin": Picture("puffin.jpg", b"puffin", caption="Lunch time", preview_only=True),
    }
    service = Service(albums, pictures, ports=(8701, 8702))
    print(" ".join(f"{name}={value}" for name, value in service.settings().items()), flush=True)
    time.sleep(600)
