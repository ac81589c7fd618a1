# Notes

## Open questions
- **Which service is it?** SPEC.md names none and gives no protocol, so API.md defines one. It takes
  it that the catalog gives each original's size and SHA-256. Without a checksum from the service,
  rules 2 and 3 would rest on the file server's word alone.
- **Should a preview be saved when no original is offered?** It isn't. The picture is reported as
  missing, and asked for again on the next run.
- **Should a replaced original be kept?** It is, under the name that it had, and the new one is
  saved beside it. So the copy only ever grows.

## Rules that must always hold
1. A picture that's in several of my albums is downloaded once, and not again on a later run.
2. Pieces of different versions of a picture are never joined.
3. A reduced preview, or anything else that isn't my original, never passes as the original.
4. Clashing names never overwrite each other, or a file that I put there.
5. A picture that's removed from the service stays in my copy, with its caption.
6. If anything is missing, I'm told what and why. A run never calls an incomplete copy complete.
7. I can stop a run at any moment, or lose power, and the next run carries on from there.
