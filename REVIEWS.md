# Reviews
Bugs 1, 2, 4, 6, 7 and 8 have since been fixed, as have the second review's first and third gaps.

## 2027-01-09, after --prune was added
I ran the built program against variations of demo/service.py, on a real disk. I tried odd names, ids
and JSON, album cycles, empty files, pictures with the same bytes, links, a cut record, a replacement
during a transfer, and runs at the same time. I killed 40 prunings and 20 exports at random moments,
and each was finished by running it again. With 20,000 pictures in 5,000 albums, no run took over
20 s. I didn't try full disks, power cuts, unreadable files or a disk that ignores case.

Below, the pictures are in one album, Wedding, and a file's bytes are in quotes.

### Bugs, worst first
**1. Pruning deletes a file that she edited or added, once she has uploaded it.**
- Input: download IMG_0.jpg as "one". Edit pictures/IMG_0.jpg to "my retouch", upload that as the
  picture's replacement, and download. The service then replaces it with "three". Download, and prune.
- Right: IMG_0.jpg stays, standard error names it, and the exit code is 1. Pruning never deletes "a
  file that I added or edited" (the ticket, and rule 14). No download wrote those bytes, the second
  one reported that file as changed, and the service no longer has them.
- Seen: `Deleted pictures/IMG_0.jpg`, `Pruned 1.`, and exit 0. Her retouch is nowhere.
- The same happens to a file that she adds under a name like the program's, such as the ticket's
  `IMG_1 (version 2).jpg`: upload it, download, go back to the first version, download, and prune.
  NOTES.md's line on which files count as added allows this, but rule 14 doesn't.
- It also happens to a pruned IMG_0.jpg that she puts back, which NOTES.md calls a file that she
  added, if downloads then see the service go back to that version and leave it again.

**2. An export deletes a picture's last good copy, if that's also another picture's pruned version.**
- Input: download A.jpg as "one", and export. She uploads "one" again as B.jpg, and replaces A with
  "two!". Download, and prune. B leaves the service. Download. Change pictures/B.jpg to "bad", and run
  `--verify`, which exits with 1 and tells her to restore it. Export to the same DEST.
- Right: `Wedding/001 A.jpg` stays, since it's the only file anywhere with B's original (rule 12). It
  does stay if she deleted pictures/A.jpg by hand and didn't prune. Pruning itself keeps a file that's
  the only one with another picture's latest bytes.
- Seen: that file now holds "two!", with exit 0 and nothing on standard error. B is lost. With
  `--removed`, the export reports B as missing in the same run that deletes its bytes.

**3. A later download asks for the links of preview-only pictures one at a time.**
- Input: 2,000 pictures of a few bytes each, of which all but the first only have previews.
  `max_batch` is 100, and `POST /links` takes 0.1 s. Download twice.
- Right: the second run takes about as long as the first, since it has less to do.
- Seen: the first made 21 calls for links, and took 2 s. The second made 1,999, and took 202 s.

**4. After a stopped download, pruning refuses the program's own file, and says that it's hers.**
- Input: download IMG_0.jpg as "one", and edit the file to "my crop". Add a slow picture to the
  service. Download, and kill the run once it prints `Saved IMG_0 (2).jpg`. Download again. The service
  replaces the picture with "two". Download, and prune.
- Right: `IMG_0 (2).jpg` is deleted, with exit 0. A download saved it, she never touched it, and a
  stop shouldn't change the outcome (rule 7).
- Seen: "pictures/IMG_0 (2).jpg is a file that you renamed or added", and exit 1, on every pruning.

**5. A download crawls if the file server takes over a fifth of a link's life to respond.**
- Input: one 25 MB picture, `lifetime_seconds` of 1, and 0.25 s before each response from a file
  server that's otherwise fast. API.md allows that, though few services would have such short links.
- Right: a few seconds, since the whole file arrives within one link's life.
- Seen: 382 requests, and 96 s. It took 4.6 s with links of 2 s, and 0.8 s with links of 60 s.

### Known gaps that could hurt, for the owner to decide
I saw each of these, and each follows from NOTES.md.
- If pictures/ has been moved away, pruning takes every earlier version as deleted by hand, and exits
  with 0. Once she moves it back, those files are off the pages and can never be pruned.
- After the record is lost and rebuilt, pruning prints `Pruned 0.` and exits with 0, though all the
  earlier versions are still in pictures/.
- With a record that doesn't say who named a file, as from an earlier release, pruning deletes a
  version that she renamed to `keep.jpg`. I made that record by taking the new fields out of one.
- If a removed picture's file is damaged but keeps its size, a plain download calls the copy complete.
  So it does after `--verify` has found the damage, if she renames the file within pictures/.
- One caption with a byte that isn't UTF-8, or with a raw tab, keeps its whole album from coming home.
  The report names the album, but not the picture.

## 2027-01-09, a second review of the same code
I looked where the review above didn't, with the built program on a real disk. These held up:
- 13 kinds of unreadable or read-only files and folders, a limit of 64 open files, and Ctrl-C.
- A kill, or one "disk full" error injected by strace, at each call that opens, writes, syncs, moves
  or removes a file, in a later download, an export and a pruning. The next run finished all 1,028.
- Odd arguments, one copy or export inside another, names that aren't UTF-8, odd links, huge link
  lifetimes, a slow server that ignores ranges, and 1,000 pictures replaced during a run.

I didn't try a disk that stays full, power cuts, or a disk that ignores case. The bugs' numbers carry
on from those above, since README.md refers to them.

### Bugs, worst first
**6. An album's export with `--removed` hands over pictures from the rest of her library.**
- Input: Wedding has the album Drafts, which has IMG_1 and the album Keepers. Download. She moves
  IMG_1 and Keepers to another album, Private, and deletes Drafts. She then renames Keepers to "Other
  client", uploads IMG_3 to it, and gives IMG_1 the caption "private note". Download, and run
  `--export out --album Wedding --removed`.
- Right: `out` has nothing of "Other client" or IMG_3. With `--album`, DEST "reveals nothing of the
  rest of my library" (the exports' ticket, in 1ee7a8c). That album is still on the service, outside
  Wedding, and IMG_3 was never in Wedding. It's left out if it was moved straight from Wedding.
- Seen: `Wrote Drafts/Other client/002 IMG_3.jpg`, and the rest of that album. Drafts/captions.csv
  has "private note". It exits with 0, and standard error is empty.

**7. A catalog that limits calls per minute, with no Retry-After, can keep every picture from coming home.**
- Input: 120 albums of one picture each. The catalog answers 100 listing calls a minute, and the rest
  with a plain 429, as API.md allows. Download three times, a minute apart.
- Right: the run waits until the minute is over, or later runs get further (rule 7).
- Seen: each run exits with 3 after 20 to 24 s, with "can't list the library: the peer is busy: 429".
  The folder stays empty, so running it again never helps.
- Also, if every second listing call gets a plain 503, 10 of those albums are reported as unlisted,
  with exit 1, though one more try would have listed each.

**8. After waiting out a 429 for links, a download uses only one link of each batch.**
- Input: 10 pictures of a few bytes each, `lifetime_seconds` of 30, and `max_batch` of 100. The catalog
  allows one `POST /links` every 30 s, and answers earlier ones with a 429 and an exact Retry-After.
- Right: about 30 s. The second batch can have all nine remaining links, good for 30 s from then.
- Seen: 10 batches, and 270 s. With 60 s for both, 5 pictures took 240 s, which is a picture a minute.
  With 8 s links, 20 pictures took 152 s at one call in 8 s, and 5 s at one call in 5 s.

**9. A latest version that she renames over its earlier one isn't recognized.**
- Input: download IMG_0.jpg as "one", and then its replacement, "two". She tidies up by renaming
  `IMG_0 (version 2).jpg` to IMG_0.jpg. Export, and download.
- Right: the export is complete, and nothing is downloaded. NOTES.md says that a picture that's renamed
  in pictures/, "under any name", is recognized by its checksum. Both go right if she pruned first.
- Seen: the export exits with 1, since "pictures/IMG_0 (version 2).jpg is absent". It does so whatever
  the versions' sizes. If those are the same, as here, the download fetches "two" again (rule 1), and
  the page offers IMG_0.jpg, which holds "two", as the earlier version.
- If the picture has left the service, its page says "Missing", and the report says that its last
  version isn't here, until she runs `--verify`.

**10. After the record is lost, two pictures with the same bytes can swap files.**
- Input: Z.jpg and then A.jpg, both "same". Download, delete the record, and download. The service
  replaces Z. Download, and prune.
- Right: each picture has the file of its own name again, and pictures/Z.jpg is pruned, with exit 0.
- Seen: captions.csv gives pictures/A.jpg for Z, and pictures/Z.jpg for A. Pruning exits with 1, since
  "pictures/A.jpg is a file that you renamed or added". She never touched it.

### Known gaps that could hurt, for the owner to decide
I saw each of these, and each follows from NOTES.md.
- If a picture leaves the service before its replacement was downloaded, its earlier version is her
  only copy. When `--verify` finds that damaged, it prints "The copy is complete." and exits with 0.
  Only report.txt names the file, as "an earlier version".
- If she moves a picture from Wedding to a private album that the next download can't list, Wedding's
  export with `--removed` includes it, and exits with 0 and no warning.
- Five pictures in a row whose entries in `POST /links` can't be read count as an outage. Of 30
  pictures, 22 good ones were left for the next run, which did fetch them.
