#!/usr/bin/env python3
"""Runs the built program, $PROGRAM, against the demo service on real sockets and a real disk.

To try other sizes by hand, pass the number of pictures and the large file's size in megabytes.
"""
import csv
import hashlib
import os
import random
import subprocess
import sys
import time
from pathlib import Path

sys.dont_write_bytecode = True
sys.path.insert(0, str(Path(__file__).resolve().parent.parent / "demo"))
from service import Picture, Service


def start(service, *arguments):
    command = [os.environ["PROGRAM"], *arguments]
    return subprocess.Popen(command, env=os.environ | service.settings(), stdout=subprocess.PIPE, text=True)


def finish(service, *arguments):
    started = time.monotonic()
    run = start(service, *arguments)
    last_line = run.communicate()[0].splitlines()[-1]
    assert run.returncode == 0, last_line
    print(f"{' '.join(arguments)}: {last_line} ({time.monotonic() - started:.1f} s)")


def sha256_of(path):
    digest = hashlib.sha256()
    with open(path, "rb") as file:
        while block := file.read(1 << 20):
            digest.update(block)
    return digest.hexdigest()


def check_copy(service, folder):
    """Every picture has a file of its own, with its own bytes, and there are no others."""
    with open(f"{folder}/captions.csv", encoding="utf-8-sig", newline="") as table:
        rows = list(csv.DictReader(table))
    assert len(rows) == len(service.pictures) == len(os.listdir(f"{folder}/pictures"))
    for row in rows:
        picture = service.pictures[row["id"]]
        assert sha256_of(f"{folder}/{row['file']}") == picture.original["sha256"] and row["caption"] == picture.caption


def export(folder, expected):
    """It's given no settings."""
    started = time.monotonic()
    command = [os.environ["PROGRAM"], "--export", f"{folder} out", folder]
    last_line = subprocess.run(command, env={}, stdout=subprocess.PIPE, text=True, check=True).stdout.splitlines()[-1]
    assert last_line == f"Exported {expected}. The export is complete.", last_line
    print(f"--export {folder}: {last_line} ({time.monotonic() - started:.1f} s)")


def check_export(service, folder, ids):
    """The folder's files are its table and those pictures, which sort in that order."""
    with open(f"{folder}/captions.csv", encoding="utf-8-sig", newline="") as table:
        files = [row["file"] for row in csv.DictReader(table)]
    assert files + ["captions.csv"] == sorted(entry.name for entry in os.scandir(folder) if entry.is_file())
    assert [sha256_of(f"{folder}/{file}") for file in files] == [service.pictures[id].original["sha256"] for id in ids]


def retouch_and_prune(service, folder):
    """Replaces every picture, and clears out the versions that it had. Pruning is given no settings."""
    earlier = sorted(os.listdir(f"{folder}/pictures"), key=str.encode)
    for id, picture in service.pictures.items():
        repeats = picture.size // len(picture.block)
        service.pictures[id] = Picture(picture.name, picture.block[::-1], repeats, picture.caption)
    finish(service, folder)

    started = time.monotonic()
    command = [os.environ["PROGRAM"], "--prune", folder]
    lines = subprocess.run(command, env={}, stdout=subprocess.PIPE, text=True, check=True).stdout.splitlines()
    assert lines == [f"Deleted pictures/{name}" for name in earlier] + [f"Pruned {len(earlier)}."]
    print(f"--prune {folder}: {lines[-1]} ({time.monotonic() - started:.1f} s)")
    check_copy(service, folder)


def many_pictures(count):
    """A hundred names are shared among all the pictures, and each picture is in two albums."""
    pictures = {
        f"p/{n}": Picture(f"IMG_{n % 100}.jpg", f"picture {n}".encode(), 100, f"Número {n}")
        for n in range(count)
    }
    ids = list(pictures)
    albums = {f"a{n}": ("Trip", [], ids[n : n + 100]) for n in range(0, count, 100)}
    albums["top"] = ("", list(albums), ids)
    service = Service(albums, pictures)
    for _ in range(2):
        finish(service, "many")
        assert service.bytes_sent == sum(picture.size for picture in pictures.values())
    assert service.batches < count / 10
    check_copy(service, "many")

    export("many", 2 * count)
    export("many", 0)
    ids.append(ids.pop(0))  # So each picture at the top level has a new position.
    finish(service, "many")
    export("many", count)
    check_export(service, "many out", ids)
    check_export(service, "many out/Trip (2)", albums["a100"][2])

    retouch_and_prune(service, "many")
    export("many", 2 * count)
    check_export(service, "many out", ids)


def large_picture(megabytes):
    """It outlasts its links, and the first run is killed halfway."""
    picture = Picture("panorama.tif", random.Random(1).randbytes(100_003), megabytes * 10)
    service = Service({"top": ("", [], ["large"])}, {"large": picture}, lifetime=1)
    service.bytes_per_second = picture.size / 4

    first = start(service, "large")
    while service.bytes_sent < picture.size / 2:
        assert first.poll() is None
        time.sleep(0.01)
    first.kill()
    first.wait()
    assert os.listdir("large/pictures") == []

    finish(service, "large")
    assert service.batches > 2 and service.bytes_sent < picture.size * 1.25
    finish(service, "--verify", "large")
    check_copy(service, "large")

    export("large", 1)
    export("large", 0)
    check_export(service, "large out", ["large"])

    service.bytes_per_second = None
    retouch_and_prune(service, "large")


count, megabytes = map(int, sys.argv[1:] or (2000, 200))
many_pictures(count)
large_picture(megabytes)
