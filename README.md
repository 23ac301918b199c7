# Safe to Wipe the Card

`safe-to-wipe` pairs the listings of your memory cards with a listing of your backup, through
renames and culling, and says which cards can be reused. It only reads listings, and changes nothing.

    stet build -o tmp/safe-to-wipe
    cd example
    ../tmp/safe-to-wipe card-a.csv card-b.csv --backup backup.csv --rejects rejects.csv

prints

    card-a.csv: SAFE TO WIPE
      2 exposures, 2 originals: 1 backed up, 1 rejected, 0 at risk

    card-b.csv: DO NOT WIPE
      3 exposures, 3 originals: 1 backed up, 0 rejected, 2 at risk
      Missing originals:
        DCIM/100CANON/IMG_0001.CR3 (its preview is backed up as smith/003.JPG)
      Truncated uploads:
        DCIM/100CANON/IMG_0002.CR3 -> smith/004.CR3 (8,388,608 of 24,877,012 bytes)
      Edits newer than their backups:
        DCIM/100CANON/IMG_0003.xmp -> smith/005.xmp

    Can be reused: card-a.csv
    Keep for now:  card-b.csv

A third verdict, `SAVE THE EDITS FIRST`, means that the originals are safe but an editing file would
be lost. `--pairs` also shows what each original was renamed to, and which were rejected.

The exit code is 0 if every card can be wiped, 1 if any can't, 2 for a bad listing or command line,
and 3 if the report couldn't be written.

## Listings
Cards, the backup and the rejects are all listed the same way: as CSV in UTF-8, with a header and a
row for each file. Other columns are ignored, and a blank or `-` means unknown.

| Column | Needed | What it holds |
|-|-|-|
| `path` | yes | The file's path. Its extension says what kind of file it is. |
| `size` | yes | Its size in bytes. |
| `checksum` | yes | Its checksum in hex. Use the same algorithm in every listing. |
| `camera` | no | What tells your bodies apart, such as the serial number. |
| `captured` | no | `2026-06-20 14:30:05.12`, or EXIF's `2026:06:20 14:30:05.12`. The fraction and a zone are optional. |
| `shot` | no | The shutter count, which tells a burst's frames apart if there's no fraction. |
| `modified` | no | When the file was last changed (not when it was uploaded), in the same form. |

- **To reject a file,** list it in a file that you pass with `--rejects`, which can be repeated.
  List the folder that you move rejects to, or copy their rows from the card's listing, into one
  file for each card. Rejecting all of an exposure's originals lets go of its edits too, unless the
  backup has an earlier version of one.
- **Rejecting a raw file also lets go of its picture, unless the picture's upload went wrong.** With
  no raw file left, that picture is an original at risk. A smaller export looks the same as a
  truncated upload, so if the export is all that you want, reject the picture to let it go.
- **An edit with no image beside it in the backup** counts for every edit that has the same bytes,
  such as all those that only give five stars. That lets edits have their own folder. It doesn't
  count for an edit that has a version beside its photo's backup.
- **An edit with no image beside it among the rejects** gives up a card's edit with the same bytes
  only if it has that edit's file name, or no other edit on that card has those bytes. So reject it
  under the name that it has on the card.
- **A rejected edit doesn't say which folder or card it came from.** Rejecting `100/1.xmp` alone
  also gives up a `101/1.XMP` with the same bytes, on any card. It gives up another card's `7.xmp`
  too, if that's the only edit there with those bytes.
- **A checksum that read nothing is unknown,** and matches no file. That's one of all zeros, or the
  MD5, SHA-1 or SHA-256 of no bytes on a file that isn't empty.
- **Give `camera` and `captured` if you can.** Without them a JPEG isn't known to be a preview, so
  it needs a backup of its own, and a truncated upload is usually reported as missing. A rejected
  raw file's picture holds no card if its upload is too damaged to be paired with it.
- **A verdict is only as good as the listings.** A file that a card's listing leaves out isn't
  checked, and a listing that's cut off after a whole row can be cleared. So list the whole card
  after its last use, and see that the listing finished.

NOTES.md has the finer rules.

## What's proved and what's tested
Proved, for any listings:
- **Reading.** A listing that's accepted gives one file for each row, with that row's path, size,
  whole checksum, capture details and time. A file's kind is the one that its name calls for.
  The checksum of no bytes is set aside as unknown exactly when the file isn't empty.
- **Originals.** A card is held for its originals exactly when one has no file of the same size and
  checksum in the backup or among the rejects, and the audit names each one. For a raw file, a JPEG
  or another picture never counts. A preview is such an original exactly when its raw files are all
  rejected, it's neither backed up nor rejected, and the rules in NOTES.md give it a bad upload.
- **Exposures.** Two images are grouped only if they share a folder, a name, a camera and a capture
  time.
- **Bad uploads.** An original that's at risk, and has a checksum, is paired with a bad upload
  exactly when the rules in NOTES.md give one. That takes its checksum, or capture details that
  agree, and the upload is called truncated exactly when it's smaller. A good backup of a file on
  any card is never taken for another's bad upload, unless it's empty or they share a checksum.
- **Edits.** The audit names exactly the edits that aren't saved or given up, by the rules in
  NOTES.md. A card isn't cleared if an edit is newer than all of its versions, unless its bytes are
  among the rejects, or in a file that's named after a backup of its photo.
- **Edits beside an original at risk.** Less is proved of these, and their card is held anyway. One
  is named unless a copy of it is in the backup or the rejects, or the backup has a later file of
  its type that's no smaller, even another photo's. If its original is paired with a bad upload, and
  each such upload has earlier versions and nothing else in the edit's place, it's named as newer
  unless its bytes are among the rejects.
- **The verdict.** A card is cleared exactly when it has more than housekeeping on it, and no
  original or edit would be lost.
- **The report** has each card's verdict, and a line that starts with the path of each original and
  edit at risk.
- **The command** judges each card by its own listing, and by the backup and rejects that you named.
  It makes no report if a listing is refused, or if a card's own file is given as its backup or
  rejects. Apart from `--help`, it exits with 0 only after printing a whole report that clears
  every card. It never changes or deletes a file.

Where the proofs stop:
- They don't say that a run finishes, or has enough memory.
- They take the extensions and the checksums of no bytes in src/terms.stet as right. Those are a
  second copy of the code's, so a slip in either is caught, but one that's in both isn't.
- They rely on Stet's own libraries for CSV, times, files and the command line.

Only tested:
- That a good listing is accepted, and what's said about a bad one.
- Reading the options.
- The hints about a missing original, and the list of truncated previews.
- The rest of the report: its headings, counts and details, the names in its last two lines, and
  the step that joins its lines and replaces control characters.

The tests include generated weddings whose truth is known, and a backup of 270,000 files. By hand, a
backup of 2.7 million files took about 10 seconds and 2.2 GB.

Enforced as it runs: it can read only the files on its command line.

The claims' terms are in src/terms.stet, src/edit_terms.stet, src/upload_terms.stet and
src/rows.stet.
