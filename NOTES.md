# Notes

## Rules that must always hold
1. A picture that's in several of my albums is downloaded once, and not again on a later run.
2. Pieces of different versions of a picture are never joined.
3. A reduced preview, or anything else that isn't my original, never passes as the original.
4. Clashing names never overwrite each other, or a file that I put there.
5. A picture that's removed from the service stays in my copy, with its caption.
6. If anything is missing, I'm told what and why. A run never calls an incomplete copy complete.
7. I can stop a run at any moment, or lose power, and the next run carries on from there.
8. One bad entry, or unreadable link or file, never keeps another picture from coming home.
9. A removed picture's caption outlasts the loss of the record, wherever a run is stopped.
10. Once a run finds my only copy of a picture damaged, I'm told until I've dealt with it.
11. Wherever an export is stopped, each picture that it has put in place is my whole original.
12. An export never destroys a file that I added or edited, or the last good copy of a picture.
13. An export never calls itself complete while a picture is missing from it.
14. Pruning never deletes a picture's latest version or last good copy, or a file that I added or
    edited.
15. Wherever pruning is stopped, running it again finishes the job.
16. An album's export reveals nothing else of my library, but for README.md's exceptions.

## Other rules
- A preview is never saved. Its picture is reported as missing, and asked for again on the next run.
- A replaced original is kept under the name that it had, and the new one is saved beside it.
- A picture is known by its id. The same bytes uploaded twice are two pictures, with two files. A
  download that a run didn't get to save is finished for whichever of them comes first.
- A file keeps the name that it was first given, even if its picture is renamed on the service. The
  pages and captions.csv show the new name.
- A name that's taken, ignoring case, gets a number, as in `IMG_1 (2).jpg`. A replaced original's
  new version is `IMG_1 (version 2).jpg`. Characters that some disks refuse become `_`, and a name is
  cut to 180 bytes before its extension.
- A new version's number follows the highest that its picture has had here, and a version that's
  downloaded again keeps its number. Without a record of the numbers, they're read from the names.
- A saved picture that's deleted or changes size is downloaded again, and the changed file is left
  alone. One that's renamed or put back in pictures/, under any name, is recognized by its checksum.
  If its new name isn't UTF-8, the links to it don't work.
- Until a lost file's version is here again or is pruned, every report names it as absent or changed,
  and the pages and captions.csv don't offer it.
- A changed file of a removed picture's last version makes the copy incomplete, and so does any
  changed file of one that has no version here intact. Other changed or absent files of removed
  pictures and earlier versions are only reported. No download is given their names.
- A damaged file is known by its name. If I rename it within pictures/, it counts as absent.
- If --verify is stopped, the next run reads again any file that it had found damaged.
- A picture's file that can't be read counts as changed, though a plain run doesn't read it.
  Any other unreadable file in pictures/ or albums/ counts as mine, even one of the album pages.
- An unreadable index.html, captions.csv or report.txt is rewritten, and an unfinished download that
  has lost its permissions starts again. An unreadable record or folder stops the run, and so does a
  disk error in .portfolio/.
- The album pages are all directly in albums/, and their links give the nesting. A renamed album's
  old page is removed. Other files in albums/ are left alone.
- Every run rewrites the pages, captions.csv and report.txt, so edits to them are lost. A folder that
  has its own index.html, captions.csv or report.txt, and no .portfolio/, is refused. Nothing is put
  in a folder until the library has been listed.
- In captions.csv, a `'` is put before whatever a spreadsheet could run as a formula, even partway
  through a cell or a file's name.
- A removed picture or album moves to the end of its album's page, under "No longer on the service".
  If it comes back anywhere, it leaves that list on every page.
  If it was never downloaded, the report says so, but that doesn't make the copy incomplete.
- An album that can't be listed keeps its last listing, and nothing is reported as removed in that
  run. Until it can be listed, whatever goes missing from other albums is shown there under
  "Removed, or moved to an album that couldn't be listed".
- A picture's or album's entry that can't be read is reported alone, and makes the copy incomplete.
  Nothing is newly called removed in that run, and whatever goes missing from an album is shown there
  under "Not found in the catalog, which has entries that can't be read".
- If such an entry's id can be read, it counts as on the service, and keeps its place and its last
  details. An album's pictures are then still downloaded, and a new album is called "Untitled". With
  no id, what the copy had for it goes under that heading, unless another album lists it.
- A catalog page that's wholly unreadable, or over 16 MB, fails its album, or at the top level
  the run.
- If the catalog can't be reached while the library is being listed, the run stops, and the last
  run's report stays. A report gives its own time, and only calls the copy complete once the pages
  and captions.csv are written.
- Pictures are downloaded one at a time. One is left for the next run after three refused links or six
  failed requests in a row that get it no further, or after three starts that end in a replacement or
  the wrong bytes. Retry-After is obeyed for up to ten minutes, and also holds back the next picture
  or album.
- Each call to the catalog has five tries of its own. A 429 that asks for no wait doesn't use one up.
  It's tried again after pauses of 1 to 15 s, and once the catalog has answered nothing else for two
  minutes, it counts as down, and later calls only ask once.
- A picture whose link can't be read is reported as missing. If a whole batch can't be, its first
  picture is asked for alone. Neither counts as a server being down.
- A run stops downloading once five pictures in a row have failed because a server is down. The next
  run tries those last.
- A download that was whole when its run stopped is copied afresh, which briefly takes twice its room.
  It's saved even if it has since left the service. If there isn't room, it's thrown away, and
  downloaded again if it can be.
- A full disk stops the run. It then clears the unfinished downloads of replaced and removed
  pictures, so the next run may have room.
- A file that's too large for the kind of disk, as 4 GB is for FAT32, is reported as missing. What
  did fit is kept, so it resumes if the folder is moved to another disk.
- Only one run can use a folder at a time. A second exits with 3 at once.
- A damaged .portfolio/library.json stops the run, which says that it can be deleted. The next run
  then recognizes the saved pictures again. The files of removed pictures and earlier versions stay,
  but leave the pages, captions.csv and the report. Any damage to them is then forgotten.
- A run that finds captions.csv and .portfolio/, but no record, renames that table to
  `captions (before recovery).csv` before it saves a record, and prints the name. A taken name gets a
  number. No run changes or removes such a file.

## Other rules for exports
- A picture's name is made safe as in pictures/, and its position is then put before it. In each
  folder, captions.csv gets its name first, then the pictures, and then the albums.
- A picture that an album lists twice has two positions. An album that it lists twice has one folder.
- An album also counts as not listed if the last download never reached it, as when its parent
  couldn't be listed. A download that stops before it saves the record doesn't count as the last one,
  and a record from an earlier release counts as fully listed.
- With --removed, a removed picture that was never downloaded makes the export incomplete.
- With --album, an export leaves out what it can't be sure has stayed, until that's listed there
  again. An album that went missing during a gap in the listing leaves out what's found elsewhere, as
  a removed one does. One that only couldn't be listed leaves out what has newly turned up in another
  album. In a record from before moves were recorded, a removed album leaves out all that another
  album has.
- Rule 12 comes before rule 16: what has moved elsewhere stays in DEST if it's a last good copy, or
  I've edited it.
- A picture that's renamed or put back in pictures/ is recognized by its checksum. Another picture's
  file never stands in for it, even with the same bytes.
- An export copies only from FOLDER. If FOLDER has lost a picture that gets a new position, name or
  folder, its old file stays, but its new row has no file, and the export is incomplete.
- A pruned version is removed from DEST like any earlier one, unless FOLDER has no version of that
  picture intact. It's then the last good copy. It also stays if it would have, had it been exported
  for another picture that has had the same bytes, unless FOLDER has those bytes intact.
- A picture that's too large for DEST's kind of disk is missing, and the rest go on.
- Every export reads each of its pictures in FOLDER, even if DEST has it. Damage is noted in
  .portfolio/, and reaches the report with the next download. If the note can't be written, as in
  a read-only FOLDER, the export says so and goes on, unless the disk is full.
- A file in DEST is the export's if it has the path and the bytes that an export wrote, or was about
  to write when it was stopped. Any other is mine, as is a link or a file that can't be read. So if I
  edit a captions.csv, the export's becomes `captions (2).csv`.
- A file is removed by way of the hidden folder. If the export is stopped just then, the next one
  puts it back first.
- A file that got a number goes back to its plain name once that's free, unless it's a last good copy.
- A renamed or moved album gets a new folder, and so do the albums in it. If the old one still holds
  a file of mine or a last good copy, it stays, and no other album is given it.
- DEST's hidden folder is .portfolio-export/. If its manifest.json is lost or damaged, DEST no longer
  counts as an export. A folder of the export's that can't be read or changed stops it with 3.
- --removed may differ from one export to the next. Without it, what it added no longer belongs.

## Other rules for pruning
- An earlier version is any but the one that the service named last, even if it has gone back to an
  older one, or has removed the picture.
- A pruned version keeps its number, and is downloaded again if the service goes back to it. Its name
  is free for any download. If I put it back in pictures/, it's a file that I added.
- An earlier version that I've deleted counts as pruned, without being printed or counted. So does
  one whose name now belongs to its picture's latest version, or to another file in the record,
  unless it's reported as changed and its picture has no other file.
- A file that a download recognizes is mine, unless a stopped download saved it, or it's a download's
  file that I've put back under its name before it was pruned. So a renamed file is mine too.
- Only the first run to save a record after it's lost goes by the names. Whatever a later one
  recognizes is mine.
- A picture's earlier versions stay while its latest isn't here intact, even if it was on the service
  at the last download.
- Pruning reads each earlier version, and its picture's latest. Damage is noted as by an export.
- An earlier version also stays if another picture has had the same bytes, and has neither those nor
  its latest version here intact. If that picture's were pruned, any other version of it will do.
- Pruning rewrites the pages, but leaves captions.csv and report.txt.
- A file is deleted by way of .portfolio/. If pruning is stopped just then, the next pruning puts it
  back first, with a number if its name has been taken.
- A file that can't be deleted is left, and the rest go on. If the record or a page can't be saved,
  pruning stops with 3. On a full disk it deletes first, to make room, but leaves for its next run
  any version that I have a copy of in pictures/.
