# Notes

## Rules that must always hold
1. A picture that's in several of my albums is downloaded once, and not again on a later run.
2. Only my whole original ever passes as the original, in my copy or an export, wherever a run is
   stopped. A reduced preview never does, and pieces of different versions are never joined.
3. Clashing names never overwrite each other, or a file that I put there.
4. A picture that's removed from the service stays in my copy, with its caption. That caption outlasts
   the loss of the record, wherever a run is stopped.
5. If anything is missing, I'm told what and why. No run calls an incomplete copy or export complete.
6. I can stop a download, an export or a pruning at any moment, or lose power, and running it again
   carries on from there and finishes the job.
7. One bad entry, or unreadable link or file, never keeps another picture from coming home.
8. Once a run finds my only copy of a picture damaged, I'm told until I've dealt with it.
9. Neither an export nor pruning destroys a file that I added or edited, or a picture's last good
   copy. Pruning never deletes a picture's latest version.
10. An album's export reveals nothing else of my library, but for README.md's exceptions. Rule 9 comes
    first, so what has moved elsewhere stays in DEST if it's a last good copy, or I've edited it.

## Other rules

### Pictures and their names
- A picture that only has a preview is asked for again on the next run.
- A picture is known by its id. The same bytes uploaded twice are two pictures, with two files. A
  download that a run didn't get to save is finished for whichever of them comes first.
- A file keeps the name that it was first given, even if its picture is renamed or replaced on the
  service. The pages and captions.csv show the new name.
- A name that's taken, ignoring case, gets a number, as in `IMG_1 (2).jpg`. Characters that some disks
  refuse become `_`, and a name is cut to 180 bytes before its extension.
- A new version is named as in `IMG_1 (version 2).jpg`. Its number follows the highest that its
  picture has had here, and a version keeps its number if it's pruned or downloaded again. Without a
  record of the numbers, they're read from the names.

### Lost and damaged files
- A saved picture that's deleted or changes size is downloaded again, and the changed file is left
  alone. A file that can't be read counts as changed, though a plain run doesn't read it.
- A download or an export recognizes a picture that's renamed or put back in pictures/ by its
  checksum. If its new name isn't UTF-8, the links to it don't work.
- Until a lost file's version is here again or is pruned, every report names it as absent or changed,
  and the pages and captions.csv don't offer it. If it won't be downloaded again, no download is given
  its name.
- A removed picture is damaged if its last version's file is changed, or if any of its files is and
  none is intact. Other lost files of removed pictures and earlier versions are only reported.
- If a removed picture's last version isn't here, captions.csv gives the highest-numbered one that is.
- Damage that an export, a pruning or a stopped --verify finds is noted in .portfolio/, and the next
  download reads that file again. If an export or a pruning can't write the note, as in a read-only
  FOLDER, it says so and goes on, unless the disk is full.

### The folder
- Only one run can use a folder at a time. A second exits with 3 at once.
- Nothing is put in a folder until the library has been listed. One that has its own index.html,
  captions.csv or report.txt, and no .portfolio/, is refused.
- Every download rewrites the pages, captions.csv and report.txt, so edits to them are lost.
- The album pages are all directly in albums/, and their links give the nesting. A renamed album's
  old page is removed. Other files in albums/ are left alone.
- An unreadable file in albums/ counts as mine, even one of the pages, and so does one in pictures/
  that isn't a picture's. An unreadable index.html, captions.csv or report.txt is rewritten, and an
  unfinished download that has lost its permissions starts again. An unreadable record or folder stops
  the run, and so does a disk error in .portfolio/.
- In captions.csv, a `'` is put before whatever a spreadsheet could run as a formula, even partway
  through a cell or a file's name.
- A report gives its own time, and only calls the copy complete once the pages and captions.csv are
  written.
- A download that was whole when its run stopped is copied afresh, which briefly takes twice its room.
  It's saved even if it has since left the service. If there isn't room, it's thrown away, and
  downloaded again if it can be.
- A full disk stops a download. It then clears the unfinished downloads of replaced and removed
  pictures, so the next run may have room.
- A picture that's too large for the kind of disk, as 4 GB is for FAT32, is missing from the copy or
  the export, and the rest go on. A download keeps what did fit, and resumes it on another disk.
- A damaged .portfolio/library.json stops the run, which says that it can be deleted. The next run
  then recognizes the saved pictures again. The files of removed pictures and earlier versions stay,
  but leave the pages, captions.csv and the report. Any damage to them is then forgotten.
- A download that finds captions.csv and .portfolio/, but no record, renames that table to
  `captions (before recovery).csv` before it saves a record, and prints the name. A taken name gets a
  number. No run changes or removes such a file.

### Removals, and gaps in a listing
- A removed picture or album moves to the end of its album's page, under "No longer on the service".
  If it comes back anywhere, it leaves that list on every page. If it was never downloaded, the report
  says so, but that only makes an export with --removed incomplete, and not the copy.
- A listing has a gap if an album can't be listed, or an entry can't be read. Nothing is newly called
  removed in that run. Whatever goes missing from an album is shown there under "Not found in the
  catalog, which has entries that can't be read" if there's such an entry, and otherwise under
  "Removed, or moved to an album that couldn't be listed".
- An album that can't be listed keeps its last listing. A catalog page that's wholly unreadable, or
  over 16 MB, fails its album, or at the top level the run.
- An entry that can't be read is reported alone. If its id can be read, it counts as on the service,
  and keeps its place and its last details. An album's pictures are then still downloaded, and a new
  album is called "Untitled". With no id, what the copy had for it has gone missing, unless another
  album lists it.

### Failing servers
- If the catalog can't be reached while the library is being listed, the run stops, and the last
  run's report stays.
- Pictures are downloaded one at a time. One is left for the next run after three refused links or six
  failed requests in a row that get it no further, or after three starts that end in a replacement or
  the wrong bytes. Retry-After is obeyed for up to ten minutes, and also holds back the next picture
  or album.
- Each call to the catalog has five tries of its own. A 429 that asks for no wait doesn't use one up.
  It's tried again after pauses of 1 to 15 s, and once the catalog has answered nothing else for two
  minutes, it counts as down, and later calls only ask once.
- A picture whose link can't be read is reported as missing. If a whole batch can't be, its first
  picture is asked for alone. Neither counts as a server being down.
- A run stops downloading once five pictures in a row have failed because a server is down. The next
  run tries those last.

### Exports
- A picture's name is made safe as in pictures/, and its position is then put before it. In each
  folder, captions.csv gets its name first, then the pictures, and then the albums. A file that got a
  number goes back to its plain name once that's free, unless it's a last good copy.
- A picture that an album lists twice has two positions. An album that it lists twice has one folder.
- An album keeps its folder while its title and parent are the same. Otherwise it gets a new one, and
  so do the albums in it. If the old one still holds a file of mine or a last good copy, it stays, and
  no other album is given it.
- An album also counts as not listed if the last download never reached it, as when its parent
  couldn't be listed. A download that stops before it saves the record doesn't count as the last one,
  and a record from before exports counts as fully listed.
- With --album, an export leaves out what it can't be sure has stayed, until that's listed there
  again. An album that was removed, or went missing during a gap, leaves out whatever a download has
  since found elsewhere, even if that was removed later. One that only couldn't be listed leaves out
  what has newly turned up in another album. In a record from before moves were recorded, a removed
  album leaves out all that another album has.
- --removed may differ from one export to the next. Without it, what it added no longer belongs.
- An export reads each of its pictures in FOLDER, even if DEST has it, and copies only from there.
  Another picture's file is never copied in its place, even with the same bytes. If FOLDER has lost a
  picture that gets a new position, name or folder, its old file stays, but its new row has no file,
  and the export is incomplete.
- A pruned version is removed from DEST like any earlier one, unless FOLDER has no version of that
  picture intact. It also stays if it would have, had it been exported for another picture that has
  had the same bytes, unless FOLDER has those bytes intact.
- A file in DEST is the export's if it has the path and the bytes that an export wrote, or was about
  to write when it was stopped. Any other is mine, as is a link or a file that can't be read. So if I
  edit a captions.csv, the export's becomes `captions (2).csv`.
- If DEST/.portfolio-export/manifest.json is lost or damaged, DEST no longer counts as an export. A
  folder of the export's that can't be read or changed stops it with 3.
- An export removes a file by way of .portfolio-export/, and pruning by way of .portfolio/. If either
  is stopped just then, its next run puts the file back first, with a number if its name is taken.

### Pruning
- The version that the service named last is the latest, even if it's an older one that it has gone
  back to.
- A pruned version is downloaded again if the service goes back to it, and its name is free for any
  download. If I put it back in pictures/, it's a file that I added.
- An earlier version that I've deleted counts as pruned, without being printed or counted. So does
  one whose name now belongs to its picture's latest version, or to another file in the record,
  unless it's reported as changed and its picture has no other file.
- A file that a download recognizes is mine, whatever its name, and even once the service has the same
  bytes. That's unless a stopped download saved it, or it's a download's file that I've put back under
  its name before it was pruned. After the record is lost, only the first run to save one goes by the
  names.
- Pruning reads each earlier version, and its picture's latest. The earlier one stays if another
  picture has had the same bytes, and has neither those nor its latest version here intact. If that
  picture's were pruned, any other version of it will do.
- On a full disk, pruning deletes first, to make room, but leaves for its next run any version that I
  have a copy of in pictures/.
