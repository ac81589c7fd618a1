# Whole Portfolio, Safely Home
This command gives a photographer a local copy of everything that she has on a sharing service. It
downloads each original once, and writes pages and a table of captions that keep her albums in order.
It can then export those albums as real folders, and prune the versions that she has replaced. A
picture that leaves the service stays in the copy.

## Try it
This downloads a small library from a demo service, and exports one album. Run it from the project's
top. The demo needs Python, and stops by itself after ten minutes.

    stet build
    python3 demo/service.py > /dev/null &
    sleep 1
    export CATALOG_URL=http://127.0.0.1:8701 CATALOG_TOKEN=demo FILES_URL=http://127.0.0.1:8702
    tmp/main tmp/photos
    tmp/main --export tmp/best --album "Best of 2026" tmp/photos

The demo only offers a preview of one picture, so the download reports that one as missing, and exits
with 1. The last two commands print this:

    Found 4 pictures in 3 albums.
    Saved IMG_1.png (3 to go)
    Saved IMG_1 (2).png (2 to go)
    Saved glacier.dng (1 to go)
    Downloaded 3. The copy is incomplete: 1 picture is missing.
    portfolio: report.txt in the folder says what's missing, and why
    Wrote 001 IMG_1.png
    Exported 1. The export is complete.

Open tmp/photos/index.html to browse the copy. The exported picture is in tmp/best.

## Downloading
    tmp/main [--verify] FOLDER

This makes the copy in FOLDER, or brings it up to date. It asks for the service's short-lived links
just in time, and renews them midway through large files. You can stop it whenever you like, and the
next run carries on, though a power cut may restart the one download that was under way. A replaced
original is kept, and its new version is saved beside it.

With `--verify`, it also reads every saved picture, and downloads again any that has changed on the
disk or can't be read.

| Setting | What it is |
|-|-|
| `CATALOG_URL` | This is the catalog server. It has to be https, unless it's on this machine. |
| `CATALOG_TOKEN` | This is your token, which is sent only to the catalog. |
| `FILES_URL` | This is the file server. A link that isn't at or below this address isn't followed. |

| In FOLDER | What it's for |
|-|-|
| index.html, albums/ | The library and each album have a page, with their albums, pictures and captions in order. |
| pictures/ | Each original is here once. |
| captions.csv | Each picture has a row with its file, name, caption and checksum. |
| report.txt | It says what's missing and why, which files are absent or changed, and what has left the service. |
| .portfolio/ | It holds unfinished downloads and the *record*, which is the program's list of albums, pictures and files. |

| Exit code | When |
|-|-|
| 0 | The copy is complete. |
| 1 | Something is missing, an entry in the catalog can't be read, or a removed picture is damaged. |
| 2 | An option or a setting is wrong. |
| 3 | It couldn't list the library, or use the folder. |

## Exporting albums
    tmp/main --export DEST [--album NAME] [--removed] FOLDER

This copies the albums from FOLDER into real folders, and needs no settings or servers. DEST stands
for the top level, or for the album with that id or exact title. Each folder has its pictures' latest
versions, named as in `001 IMG_0.jpg`, and a captions.csv. An album that's in several others is copied
into each. `--removed` adds what has left the service or gone missing, as each album's page shows it.

Every picture is checked against its checksum. One that's missing, changed or unreadable keeps its
row, with no file, and standard error says why.

Run it again to bring DEST up to date. It removes what it wrote that no longer belongs, but keeps the
files that you added or edited, and any picture that FOLDER no longer has intact. It keeps track of
what it wrote in DEST/.portfolio-export/, so leave that there if you'll export to the folder again.

An export of one album reveals nothing else of your library, with two exceptions:
- A removed album that you name keeps all its own pictures, with their latest captions.
- **While a listing has gaps, `--removed` still adds what went missing.** That may have been moved to
  a private album that couldn't be listed, and the export can still exit with 0. So before you hand
  one over, see that report.txt names no unlisted album or unreadable entry.

| Exit code | When |
|-|-|
| 0 | The export is complete. |
| 1 | A picture is missing, or the last download couldn't list one of these albums or read an entry in one. |
| 2 | The options don't go together, or no album has that name, or several do. |
| 3 | FOLDER has no usable record, either folder is in use or inside the other, DEST holds anything but an export of the same album, or a disk is full or fails. |

## Pruning earlier versions
    tmp/main --prune FOLDER

This deletes from pictures/ every version but the one that the service named last, for removed
pictures too, and needs no settings or servers. It prints each file that it deletes. The pages stop
offering those at once, and captions.csv and report.txt are left until the next download.

It leaves an earlier version, and says why on standard error, if you've edited, renamed or added it,
if it can't be read or deleted, if the picture's latest version isn't here intact, or if it's another
picture's last good copy. It still prunes the rest. Delete that file yourself if you want it gone, and
prune again.

**Where the program can't know who wrote a file, its name decides.** That's so after the record has
been lost, and for files that an earlier release recognized. One that has a version's bytes, under a
name that a download might have given it, is then pruned. The oldest releases didn't record renames
either, so a version that they recognized under your name for it is pruned too.

| Exit code | When |
|-|-|
| 0 | No earlier version is left. |
| 1 | It had to leave one. |
| 2 | It was given another option. |
| 3 | FOLDER has no usable record or is in use, and nothing was changed. Or else the disk failed, or the record or a page couldn't be saved. |

## Known limits
- If you rename a picture's latest version over its earlier one, an export may miss it, and it may be
  downloaded again.
- Later runs are slow if many pictures only have previews. Downloads are also slow if links last about
  a second and the file server is slow to respond.
- After the record is lost, pictures with the same bytes can swap files, and pruning doesn't know the
  earlier versions.
- If you prune while pictures/ is moved away, the earlier versions are forgotten.
- A download needs `--verify` to notice damage that leaves a file's size the same. A damaged file that
  you rename counts as absent.
- A caption that isn't valid JSON makes its whole album fail.

## What's proved, and what's only tested
The numbers are those of the rules in NOTES.md. The proofs are about the record, and about what a run
asks of the servers and the disk. They all rely on two things that are only tested: that files are
read and hashed correctly, and that the record loads as it was saved. It's also only tested that a
run gets its work done, since a program that did nothing would meet the proofs too.

- **A picture is downloaded once (1).** It's proved that a run never asks for a picture in a version
  that the record already has for it, or again once it has saved it. Finding the files that a stopped
  run didn't record is only tested.
- **Only whole originals are kept (2).** It's proved that bytes are only added to a download if they
  came with its link's ETag. It's also proved that every download and every exported picture is read
  back, and checked against its size and checksum, before it's put in place. That an exported picture
  is the right one for its name is only tested.
- **Nothing is overwritten (3).** It's proved that a download never changes or removes a file in
  pictures/, and only replaces files that it takes for its own. Telling its pages from your files, and
  making names safe for any disk, are only tested.
- **Removed pictures stay (4).** It's proved that no download or pruning drops a picture from the
  record, or changes a removed one's caption, and that captions.csv is set aside before a lost record
  is replaced. That the pages and captions.csv show those pictures is only tested.
- **Nothing incomplete is called complete (5).** It's proved that a download only exits with 0 if its
  listing has no gaps, and the record has a file for every picture in it. It's proved that an export
  only exits with 0 if the record has no gap in its albums, and each of their pictures was found in
  place or put there. Reading the catalog's entries, working out what an exported album holds, and
  the report's details are only tested.
- **Damage isn't forgotten (8).** It's proved that a download keeps every lost file's version in the
  record, and never exits with 0 while that says that a removed picture is damaged. Noticing the
  damage, and naming it in the report, are only tested.
- **Exports and pruning destroy nothing that's needed (9).** It's proved that an export only deletes a
  file that has the bytes on record for it, and a picture only after reading a good copy in pictures/.
  For a pruned version that's no picture's latest, that copy may be another version. It's proved that
  pruning only deletes an earlier version that isn't marked as yours, and only after reading the
  latest. Knowing which files are yours, and keeping an earlier version that's another picture's last
  good copy, are only tested.

The other three rules are only tested. They're about stopping and resuming (6), going on past a bad
entry, link or file (7), and an album's export revealing nothing else (10). Renewing links, retries
and reading the records of earlier releases are only tested too. The tests run the whole program
against a fake service, with kills, power cuts, disk errors and network faults, and compare drawn
histories with plain models. The program has never met a real service.

`stet prove` checks the proofs, and with `--list-claims` shows them all, including the smaller ones.
`stet test --scripts` runs the tests, including test/run.py, which tries the built program on the demo
service. slow/busy_catalog.py takes two minutes, and is run by hand.

## Where things are
src/main.stet is the command line, and the three jobs start in download.stet, export.stet and
prune.stet, each with its claims. The record is in library.stet. The local copy's files are handled by
home.stet and its parts, and an export's by dest.stet. src/tests/ has a file of tests for each subject.
API.md has the service's protocol, and NOTES.md has the finer rules.
