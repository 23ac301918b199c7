# Safe to Wipe the Card

`safe-to-wipe` pairs the listings of your memory cards with a listing of your backup, through
renames and culling, and says which cards can be reused. It only reads listings, and changes nothing.

    stet build -o tmp/safe-to-wipe
    cd example
    ../tmp/safe-to-wipe card-a.csv card-b.csv --backup backup.csv --rejects rejects.csv

prints

    card-a.csv: SAFE TO WIPE
      2 exposures, 2 originals: 1 backed up, 1 rejected, 0 at risk

    card-b.csv: DO NOT WIPE
      3 exposures, 3 originals: 1 backed up, 0 rejected, 2 at risk
      Missing originals:
        DCIM/100CANON/IMG_0001.CR3 (its preview is backed up as smith/003.JPG)
      Truncated uploads:
        DCIM/100CANON/IMG_0002.CR3 -> smith/004.CR3 (8,388,608 of 24,877,012 bytes)
      Edits newer than their backups:
        DCIM/100CANON/IMG_0003.xmp -> smith/005.xmp

    Can be reused: card-a.csv
    Keep for now:  card-b.csv

A third verdict, `SAVE THE EDITS FIRST`, means that the originals are safe but an editing file would
be lost. `--pairs` also shows what each original was renamed to, and which were rejected.

The exit code is 0 if every card can be wiped, 1 if any can't, 2 for a bad listing or command line,
and 3 if the report couldn't be written.

## Listings
Cards, the backup and the rejects are all listed the same way: as CSV in UTF-8, with a header and a
row for each file. Other columns are ignored, and a blank or `-` means unknown.

| Column | Needed | What it holds |
|-|-|-|
| `path` | yes | The file's path. Its extension says what kind of file it is. |
| `size` | yes | Its size in bytes. |
| `checksum` | yes | Its checksum in hex. Use the same algorithm in every listing. |
| `camera` | no | What tells your bodies apart, such as the serial number. |
| `captured` | no | `2026-06-20 14:30:05.12`, or EXIF's `2026:06:20 14:30:05.12`. The fraction and a zone are optional. |
| `shot` | no | The shutter count, which tells a burst's frames apart if there's no fraction. |
| `modified` | no | When the file was last changed (not when it was uploaded), in the same form. |

- **To reject a file,** list it in a file that you pass with `--rejects`, which can be repeated.
  List the folder that you move rejects to, or copy their rows from the card's listing. Rejecting a
  raw file also lets go of its preview. Rejecting all of an exposure's originals lets go of its
  edits too, unless the backup has an earlier version of one.
- **Give `camera` and `captured` if you can.** Without them a JPEG isn't known to be a preview, so
  it needs a backup of its own, and a truncated upload is usually reported as missing.
- **A verdict is only as good as the listings.** A file that a card's listing leaves out isn't
  checked, so list the whole card, after its last use.

NOTES.md has the finer rules.

## What's proved and what's tested
Proved, for any listings once they've been read:
- A card is cleared only if each original has a file of the same size and checksum in the backup or
  among the rejects. For a raw file, that file is never a JPEG or another picture.
- A card is held for its originals exactly when one has no such file, and the audit names each one.
- Two images are grouped as one exposure only if they share a folder, a name, a camera and a capture
  time.

Only tested: reading the listings, telling a file's kind from its name, telling a truncated upload
from a missing one, finding the edits at risk, the report's text and the exit codes. The tests include
generated weddings whose truth is known, and a backup of 270,000 files. By hand, a backup of 2.7
million files took 9 seconds and 2 GB.

Enforced as it runs: it can read only the files on its command line, and can write none.
