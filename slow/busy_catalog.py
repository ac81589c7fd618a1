#!/usr/bin/env python3
"""Runs the built program, $PROGRAM, against catalogs that work, but not every time.

It takes about two minutes of real waiting. Run it in an empty folder.
"""
import itertools
import os
import subprocess
import sys
import time
from concurrent.futures import ThreadPoolExecutor
from pathlib import Path

sys.dont_write_bytecode = True
sys.path.insert(0, str(Path(__file__).resolve().parent.parent / "demo"))
from service import CatalogHandler, Picture, Service

ALBUMS = 120


def download(folder, refusal):
    """`refusal` is given each listing call's number and time, and returns a status to fail it with."""
    pictures = {f"p{n}": Picture(f"IMG_{n}.jpg", f"picture {n}".encode()) for n in range(ALBUMS)}
    albums = {f"a{n}": (f"Album {n}", [], [f"p{n}"]) for n in range(ALBUMS)}
    albums["top"] = ("", list(albums), [])
    calls, started = itertools.count(), time.monotonic()

    class BusyCatalog(CatalogHandler):
        def do_GET(self):
            status = refusal(next(calls), time.monotonic() - started)
            self.reply(status) if status else super().do_GET()

    service = Service(albums, pictures)
    service.catalog_url = service.listen(0, BusyCatalog)
    run = subprocess.run([os.environ["PROGRAM"], folder], env=service.settings(), capture_output=True, timeout=300)
    print(f"{folder}: exit {run.returncode} after {time.monotonic() - started:.0f} s")
    return run.returncode


with ThreadPoolExecutor() as pool:
    limited = pool.submit(download, "limited", lambda call, seconds: call >= 100 and seconds < 60 and 429)
    flaky = pool.submit(download, "flaky", lambda call, _: call % 2 == 1 and 503)
    down = pool.submit(download, "down", lambda call, _: call >= 100 and 429)
assert (limited.result(), flaky.result(), down.result()) == (0, 0, 3)
