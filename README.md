# Whole Portfolio, Safely Home
`portfolio FOLDER` downloads a photographer's whole library from a sharing service. It asks for the
service's short-lived links just in time, in batches sized from the measured speed, and renews them
midway through large files. Stop it whenever you like. The next run carries on, and also picks up
replaced originals and renamed albums. API.md has the service's protocol.

## Running it
Build it with `stet build`, which writes tmp/main. To try it on the demo service, which needs Python
and stops by itself after ten minutes:

    python3 demo/service.py &
    sleep 1
    export CATALOG_URL=http://127.0.0.1:8701 CATALOG_TOKEN=demo FILES_URL=http://127.0.0.1:8702
    tmp/main tmp/photos

One of the demo's pictures only has a preview, so that run reports it as missing. Add `--verify` to
also read every saved picture, and download again any that has changed on the disk.

| Setting | What it is |
|-|-|
| `CATALOG_URL` | The catalog server. It has to be https, unless it's on this machine |
| `CATALOG_TOKEN` | Your token, which is sent only to the catalog |
| `FILES_URL` | The file server. A link that isn't at or below this address isn't followed |

| In FOLDER | What it holds |
|-|-|
| index.html, albums/ | A page for the library and for each album, with its albums, pictures and captions in order |
| pictures/ | Each original, once |
| captions.csv | Each picture's file, name, caption and checksum |
| report.txt | What's missing and why, and what has been removed from the service |
| .portfolio/ | The record of the library, and unfinished downloads |

It exits with 0 if the copy is complete, 1 if something is missing, 2 for a wrong option or setting,
and 3 if it couldn't list the library or use the folder.

## What's proved
- The program never writes to, replaces, moves or removes a file in pictures/.
- A download is only moved into pictures/ after it has been read back, and found to have the size and
  SHA-256 that it was meant to have. That check runs on every download. That those come from the
  catalog's entry for the right picture, and that the reading is right, are only tested.
- A file only enters the record as the version that it has just been read and found to be, whether
  it was downloaded or found in pictures/.
- No bytes are added to a download unless their response had the ETag that the link named. That link
  names the same version as the download. That the bytes are written in the right place is only
  tested, and checked by the reading back.
- The file server is never asked for a version that the record had when the downloads began, nor for
  a picture that this run has already saved, however many albums it's in. Every request uses a link
  that was looked up for that picture. That a broken transfer resumes without repeating bytes, and
  that the lookup finds the right link, are only tested.
- Every record that a run saves has each picture of the one that it loaded, and one that's no longer
  listed keeps its caption. A saved file is only forgotten if it was found to be missing or changed,
  so a later run doesn't download it again. Every listed picture is wanted, in the listed version.
  That a saved record loads as it was, and that a file which a stopped run didn't record is found
  again, are only tested.
- `main` only returns 0 if this run's listing has no album that couldn't be listed, and the record
  that this run saved last has a file for every picture in that listing. The file is recorded as the
  version that was listed, or one that the picture's link has named since. That the record matches
  the disk is only tested.
- A listing has read the top level, and has every album and picture that was named in an album that
  it read. Each of those albums was read too, as far as a page with no `next`, or else is marked as
  unlisted. Asking for the right page, and parsing it, are only tested.
- "The copy is complete." is only worked out from the record that was just saved, and from this
  listing's unlisted albums.
- A name that's handed out differs from those already handed out or found in its folder.
- No two albums get the same name for their pages, and no page replaces a file in albums/ that was
  found to be someone else's. Only the program's own pages are removed. Telling the two apart is
  only tested.
- A batch is the most pictures that fit its budget, out of those that the catalog allows, and at
  least one. Working out the budget from the speed is only tested.

## What's only tested
Resuming, renewing links, retries, safe file names, the pages, the
captions and the report. The tests run the whole program against a fake service, compare it with a
model, and add kills, power cuts, disk errors and network faults. test/run.py runs the built program
against the demo service. It has never met a real service.

By hand, on the loopback address, 50,000 small pictures took 70 s, and a second run 1.3 s. A 5 GB
file was killed halfway, and resumed.
