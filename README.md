# Whole Portfolio, Safely Home
`portfolio FOLDER` downloads a photographer's whole library from a sharing service. It asks for the
service's short-lived links just in time, in batches sized from the measured speed, and renews them
midway through large files. Stop it whenever you like. The next run carries on, and also picks up
replaced originals and renamed albums. A power cut may restart the one download that was under way.
If the catalog limits its calls, the run waits, and only gives up after two minutes of 429s that don't
say when to come back. API.md has the service's protocol.

## Running it
Build it with `stet build`, which writes tmp/main. To try it on the demo service, which needs Python
and stops by itself after ten minutes:

    python3 demo/service.py &
    sleep 1
    export CATALOG_URL=http://127.0.0.1:8701 CATALOG_TOKEN=demo FILES_URL=http://127.0.0.1:8702
    tmp/main tmp/photos

One of the demo's pictures only has a preview, so that run reports it as missing. Add `--verify` to
also read every saved picture, and download again any that has changed on the disk or can't be read.
If the service no longer has it, every report names its file until you restore it.

| Setting | What it is |
|-|-|
| `CATALOG_URL` | The catalog server. It has to be https, unless it's on this machine |
| `CATALOG_TOKEN` | Your token, which is sent only to the catalog |
| `FILES_URL` | The file server. A link that isn't at or below this address isn't followed |

| In FOLDER | What it holds |
|-|-|
| index.html, albums/ | A page for the library and for each album, with its albums, pictures and captions in order |
| pictures/ | Each original, once |
| captions.csv | Each picture's file, name, caption and checksum. If a removed picture's last version isn't here, the file is the highest-numbered version that is |
| captions (before recovery).csv | The captions as they were, if the record was ever lost |
| report.txt | What's missing and why, which files are absent or changed, and what has been removed from the service |
| .portfolio/ | The record of the library, and unfinished downloads |

It exits with 0 if the copy is complete, and 1 if something is missing, an entry in the catalog can't
be read, or a removed picture is damaged. That's when its last version's file is changed, or any of
its files is and none is intact. It exits with 2 for a wrong option or setting, and 3 if it couldn't
list the library or use the folder.

## Exporting albums
    tmp/main --export DEST [--album NAME] [--removed] FOLDER

This copies the albums from FOLDER into real folders, and needs no settings or servers. DEST stands
for the top level, or for the album with that id or exact title. Each folder has its pictures' latest
versions, named as in `001 IMG_0.jpg`, and a captions.csv. `--removed` adds what each album's page
shows under its later headings. An album in several others is copied into each.

With `--album`, a removed album leaves out whatever a download has since found elsewhere on the
service, even if that was removed later. The export reveals nothing else of your library, with two
exceptions:
- A removed album that you name keeps all its own pictures, with their latest captions.
- **While a listing has gaps, `--removed` still adds what went missing.** That may have been moved to
  a private album that couldn't be listed, and the export can still exit with 0. So before you hand
  one over, see that report.txt names no unlisted album or unreadable entry.

Every picture is checked against its checksum. One that's missing, changed or unreadable keeps its
row, with no file, and standard error says why. The next download knows of that damage, as it would
after `--verify`.

Run it again to bring DEST up to date, also after a stop or a power cut. It removes what it wrote
that no longer belongs, but keeps files that you added or edited, and any picture that FOLDER no
longer has intact, whichever picture the file was exported for. A pruned version is removed too,
unless FOLDER has no version of its picture intact. An album keeps its folder while its title and
parent are the same. DEST/.portfolio-export/ records what the exports wrote, so leave it there if
you'll export to that folder again.

| Exit code | When |
|-|-|
| 0 | The export is complete |
| 1 | A picture is missing, or the last download couldn't list one of these albums or read an entry in one |
| 2 | The options don't go together, or no album has that name, or several do |
| 3 | FOLDER has no usable record, either folder is in use or inside the other, DEST holds anything but an export of the same album, or a disk is full or fails |

## Pruning earlier versions
    tmp/main --prune FOLDER

This deletes from pictures/ every version but the one that the service named last, for removed
pictures too, and needs no settings or servers. It prints each file that it deletes. The pages stop
offering those at once, and report.txt is left until the next download. Versions that you've deleted
by hand count as pruned, so reports stop listing them. The other files keep their names, and a pruned
version is downloaded again if the service goes back to it. After a stop, just run it again.

It leaves an earlier version, and says why on standard error, if you've edited, renamed or added it,
if it can't be read or deleted, if the picture's latest version isn't here intact, or if it's another
picture's last good copy. Delete that file yourself if you want it gone, and prune again.

A file that you edited or added stays yours, whatever its name, even once the service has the same
bytes. **But where the program can't know who wrote a file, its name decides.** That's so after the
record has been lost, and for files that an earlier release recognized. One that has a version's
bytes, under a name that a download might have given it, is then pruned. The oldest releases didn't
record renames either, so a version that they recognized under your name for it is pruned too.

| Exit code | When |
|-|-|
| 0 | No earlier version is left |
| 1 | It had to leave one |
| 2 | It was given another option |
| 3 | FOLDER has no usable record or is in use, and nothing was changed. Or else the disk failed, or the record or a page couldn't be saved |

## What's proved
The numbers are those of the rules in NOTES.md. The proofs are about the *record*, which is the
program's list of pictures and their files, and about what a run asks of the servers and the disk.
Three things that they all rely on are only tested: that files are read and hashed correctly, that
the record loads as it was saved, and that a run gets its work done. A program that never downloaded,
exported or deleted anything would meet the proofs too.

### Downloads
**Each picture is downloaded once (1).**
- A picture is never requested in a version that the record had for it when the downloads began, or
  again once this run has saved it, however many albums it's in.
- The record only stops counting on a saved file if it was found to be absent, changed or unreadable.
- No response from the file server makes an unfinished download shorter.
- Only tested: that a file which a stopped run didn't record is found again, and that a broken
  transfer asks only for the bytes that it lacks.

**Versions aren't joined, and only originals are kept (2, 3).**
- No bytes are added to a download unless their response had the ETag that the link named. That link
  was looked up for this picture, and names the version that's being downloaded.
- A download is only moved into pictures/ after it has been read back, and found to have the size and
  SHA-256 that it was meant to have. That check runs on every download.
- A file only enters the record as the version that it was read and found to be.
- Only tested: that the lookup finds the right link, that bytes are written at the right place, and
  that a whole download which an earlier run left is copied unchanged.

**Nothing is overwritten (4).**
- A download never writes to, replaces, moves or removes a file in pictures/. Outside albums/ and
  .portfolio/, it only replaces or removes index.html, captions.csv and report.txt, and only moves
  captions.csv. So it never changes a file such as `captions (before recovery).csv`.
- A name that's handed out differs from those already handed out or found in its folder, so no two
  albums are given the same page.
- In albums/, no file that was found to be someone else's is replaced, and only those found to be the
  program's pages are removed.
- Only tested: telling those two apart, refusing a folder that has its own index.html, captions.csv
  or report.txt, and that names are safe on any disk.

**Removed pictures stay (5, 9).**
- Every record that a run saves has each picture of the one that it loaded, and a picture that's no
  longer listed keeps its caption.
- Taking in a listing that has an unlisted album or an unreadable entry marks no picture as removed.
- No record or captions.csv is saved until the run has found that there's a record, found that
  there's no captions.csv, or moved that table to a free name.
- Only tested: that the pages and captions.csv show a removed picture, that the move outlasts a kill
  or a power cut, and that a whole download which a stopped run left is saved even after its picture
  has been removed.

**A damaged file isn't forgotten (10).**
- Every record that a run saves still knows each version that the loaded one had a file for, or had
  lost. It either has a file for that version, or lists it as lost.
- A download never exits with 0 if the record that it saved last says that a removed picture's last
  version is changed, or has a changed file and no good one for any picture.
- Only tested: noticing the damage, telling absent from changed, that a stopped `--verify` passes on
  what it found, and that the report names the file.

**An incomplete copy isn't called complete (6).**
- A download only exits with 0 if this run's listing has no album that couldn't be listed and no entry that
  couldn't be read, and the record that this run saved last has a file for every picture in that
  listing. The file is recorded as the version that was listed, or one that the picture's link has
  named since.
- A listing has read the top level, and has every album and picture whose entry could be read, in each
  album that it read. If any entry couldn't be, it has at least one to report. Each album whose id
  could be read was read too, as far as a page with no `next`, or is marked as unlisted.
- The verdict is always worked out from the record that was saved last, and this listing's unlisted
  albums and unreadable entries. It's "The copy is complete." just when there are none of those, the
  record has the latest version of every picture that isn't marked as removed, and it doesn't say
  that a removed one is damaged.
- When that's the verdict, report.txt is only written after the steps that write captions.csv and the
  pages have succeeded.
- Only tested: asking for the right page and reading each entry in it, that the record
  matches the disk, that the verdict is what's printed, and the rest of the report.

**Batches.** A batch of links is for as many of the next pictures as fit a budget of bytes, and for at
least one. Working out that budget from the speed, and keeping to the catalog's limit, are only tested.

### Exports
**An export only puts whole originals in place (11).**
- A picture is written in the hidden folder, and only moved into place after it has been synced, read
  back, and found to have the size and SHA-256 of a picture's latest version in the record. That check
  runs on every copy.
- Only tested: that this holds through a kill or a power cut, and that it's the right picture for its
  name.

**An export destroys nothing of yours, and no last good copy (12).**
- Outside the two hidden folders, it never writes to, replaces or deletes a file. It only makes
  folders, removes empty ones, and moves files to names that are free.
- To remove a file, it moves it into its hidden folder. It only deletes it there if it then reads as
  the bytes that the export has on record for that path.
- It only removes a picture after it has read a file in pictures/ with that size and checksum. For a
  pruned version, another version of the same picture will do.
- If the file is the latest version of any picture in the record, only a file with those very bytes
  will do.
- Only tested: that a pruned version stays if it's all that's left of another picture that had it as
  an earlier version, that the export's record has only what exports wrote, that any other file is
  moved back, even after a stop, and that nothing changes in FOLDER but the notes of damage.

**An incomplete export isn't called complete (13).**
- An export only exits with 0 if it planned a folder for the chosen album and for each album below it,
  with all of that album's pictures in order. Each of those was read at its path and found to be the
  latest version, or was put there. And the record has no gap in the listing of any of those albums.
- Only tested: that a download records those gaps, choosing the album, looking up what each album
  holds with or without `--removed` and what has moved out of it, that an album has a folder in each
  of its parents, and that a picture isn't removed after it was found.

### Pruning
**Pruning deletes no latest version, and nothing of yours (14).**
- It only deletes a file from pictures/ if the record has it as an earlier version of a picture, and
  doesn't mark it as yours. It has first read a file there with the size and checksum of that
  picture's latest version.
- It moves the file into .portfolio/, and only deletes it there if it then reads as that earlier
  version. That check runs on every file.
- Outside .portfolio/, it only replaces or removes the pages, and never captions.csv or report.txt.
- The record keeps each picture's caption, its version numbers, and all that it knew of the latest
  version's file.
- It only exits with 0 if no earlier version is left in the record. It only drops one from the record
  after deleting it, or judging it to be gone. Files that the record doesn't know aren't covered, so
  if the record was ever lost, earlier versions may be left in pictures/.
- Only tested: judging that a file is gone, that an edited file is moved back, that the latest
  version's file is safely on the disk first, that a file stays if it's another picture's last good
  copy, and that the record marks the files that are yours, within the limit given above.

## What's only tested
All of rules 7 and 15, about stopping and resuming, that the other pictures come home despite a bad
entry, link or file (8), and that an album's export reveals nothing else (16). Also the versions'
numbers, renewing links, retries and waiting out 429s, small disks, that the token and links don't
leak, and all that's in the pages, captions.csv and report.txt.
- The tests run the whole program against a fake service, and add kills, power cuts, disk errors and
  network faults. The large file's simulation tries about a quarter of its single faults.
- Drawn days add, move, replace, withhold and remove pictures, nest, move, rename, reorder, remove and
  fail to list albums, garble entries, and kill runs. After each run that ends, the test follows every
  link from index.html, and compares the pages, captions.csv, report.txt and the downloads with a
  plain model. That library has three albums and four pictures.
- A second model has two pictures, whose files are damaged, made unreadable, taken out and restored
  while the service replaces, withholds and removes them. Unreadable files are only tried on the
  simulated disk.
- For exports, also the names, the captions, the output, the refusals, and that damage reaches the
  next download. Each album's export is compared with the first model, as things move and are
  removed. A first and a later export are tried with each single fault, and a file is added, edited
  or damaged before each of an export's file operations. A model with three albums and three pictures
  follows drawn changes to the library, damage in FOLDER, and edits in DEST.
- For pruning, also the output, the refusals, the pages, and what later downloads and exports make of
  it. It's tried with each single fault, on a full disk, and with a file edited or deleted before each
  of its file operations. The second model follows it through drawn histories. In others, you write
  and upload files under the program's names, or two pictures trade the same bytes.
- test/run.py runs the built program against the demo service. It has never met a real service.
  slow/busy_catalog.py, which takes two minutes and is run by hand, has the catalog limit or fail its
  calls.

By hand, on the loopback address, 50,000 small pictures took about a minute, and a second run 1.2 s.
A 5 GB file was killed halfway, and resumed.
Exporting those pictures, each in two albums, took 19 s, and 2 s when nothing had changed. A 3 GB file
took 10 s. Pruning 50,000 earlier versions took 7 s, and one of 3 GB took 9 s.
