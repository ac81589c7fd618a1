# Reviews

## 2027-01-09, after --prune was added
I ran the built program against variations of demo/service.py, on a real disk. I tried odd names, ids
and JSON, album cycles, empty files, pictures with the same bytes, links, a cut record, a replacement
during a transfer, and runs at the same time. I killed 40 prunings and 20 exports at random moments,
and each was finished by running it again. With 20,000 pictures in 5,000 albums, no run took over
20 s. I didn't try full disks, power cuts, unreadable files or a disk that ignores case.

Below, the pictures are in one album, Wedding, and a file's bytes are in quotes.

### Bugs, worst first
**1. Pruning deletes a file that she edited or added, once she has uploaded it.**
- Input: download IMG_0.jpg as "one". Edit pictures/IMG_0.jpg to "my retouch", upload that as the
  picture's replacement, and download. The service then replaces it with "three". Download, and prune.
- Right: IMG_0.jpg stays, standard error names it, and the exit code is 1. Pruning never deletes "a
  file that I added or edited" (the ticket, and rule 14). No download wrote those bytes, the second
  one reported that file as changed, and the service no longer has them.
- Seen: `Deleted pictures/IMG_0.jpg`, `Pruned 1.`, and exit 0. Her retouch is nowhere.
- The same happens to a file that she adds under a name like the program's, such as the ticket's
  `IMG_1 (version 2).jpg`: upload it, download, go back to the first version, download, and prune.
  NOTES.md's line on which files count as added allows this, but rule 14 doesn't.
- It also happens to a pruned IMG_0.jpg that she puts back, which NOTES.md calls a file that she
  added, if downloads then see the service go back to that version and leave it again.

**2. An export deletes a picture's last good copy, if that's also another picture's pruned version.**
- Input: download A.jpg as "one", and export. She uploads "one" again as B.jpg, and replaces A with
  "two!". Download, and prune. B leaves the service. Download. Change pictures/B.jpg to "bad", and run
  `--verify`, which exits with 1 and tells her to restore it. Export to the same DEST.
- Right: `Wedding/001 A.jpg` stays, since it's the only file anywhere with B's original (rule 12). It
  does stay if she deleted pictures/A.jpg by hand and didn't prune. Pruning itself keeps a file that's
  the only one with another picture's latest bytes.
- Seen: that file now holds "two!", with exit 0 and nothing on standard error. B is lost. With
  `--removed`, the export reports B as missing in the same run that deletes its bytes.

**3. A later download asks for the links of preview-only pictures one at a time.**
- Input: 2,000 pictures of a few bytes each, of which all but the first only have previews.
  `max_batch` is 100, and `POST /links` takes 0.1 s. Download twice.
- Right: the second run takes about as long as the first, since it has less to do.
- Seen: the first made 21 calls for links, and took 2 s. The second made 1,999, and took 202 s.

**4. After a stopped download, pruning refuses the program's own file, and says that it's hers.**
- Input: download IMG_0.jpg as "one", and edit the file to "my crop". Add a slow picture to the
  service. Download, and kill the run once it prints `Saved IMG_0 (2).jpg`. Download again. The service
  replaces the picture with "two". Download, and prune.
- Right: `IMG_0 (2).jpg` is deleted, with exit 0. A download saved it, she never touched it, and a
  stop shouldn't change the outcome (rule 7).
- Seen: "pictures/IMG_0 (2).jpg is a file that you renamed or added", and exit 1, on every pruning.

**5. A download crawls if the file server takes over a fifth of a link's life to respond.**
- Input: one 25 MB picture, `lifetime_seconds` of 1, and 0.25 s before each response from a file
  server that's otherwise fast. API.md allows that, though few services would have such short links.
- Right: a few seconds, since the whole file arrives within one link's life.
- Seen: 382 requests, and 96 s. It took 4.6 s with links of 2 s, and 0.8 s with links of 60 s.

### Known gaps that could hurt, for the owner to decide
I saw each of these, and each follows from NOTES.md.
- If pictures/ has been moved away, pruning takes every earlier version as deleted by hand, and exits
  with 0. Once she moves it back, those files are off the pages and can never be pruned.
- After the record is lost and rebuilt, pruning prints `Pruned 0.` and exits with 0, though all the
  earlier versions are still in pictures/.
- With a record that doesn't say who named a file, as from an earlier release, pruning deletes a
  version that she renamed to `keep.jpg`. I made that record by taking the new fields out of one.
- If a removed picture's file is damaged but keeps its size, a plain download calls the copy complete.
  So it does after `--verify` has found the damage, if she renames the file within pictures/.
- One caption with a byte that isn't UTF-8, or with a raw tab, keeps its whole album from coming home.
  The report names the album, but not the picture.
