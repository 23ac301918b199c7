# Reviews

## 2027-01-08, at 9871558
Two bugs, each of which clears a card that should be held. Nothing cleared a card whose raw file
or video of a known kind was listed, and had no copy in the backup or the rejects.

Tried on the built program, with no fault found: Sony's folders and their lookalikes; odd names and
very deep paths; broken CSV; pipes, links and overlapping folders; files that are cut short, grown,
removed or swapped for a link before they're fully read; a full output disk; all three checksums
against coreutils; 30,000 photos with damaged headers; and 10,000 exposures against a backup of
885,000 files (2 seconds). The photos were made up, and none came from a camera. Files without read
permission weren't tried.

### Bug 1: a second JPEG of the same frame clears a card whose picture's upload is truncated
card.csv:

    path,size,checksum,camera,captured,shot
    DCIM/1.CR3,9000,a1,A,2026-06-20 14:30:05.12,4711
    DCIM/1.JPG,4000,b1,A,2026-06-20 14:30:05.12,4711

slot2.csv, the camera's other card, which takes small JPEGs:

    path,size,checksum,camera,captured,shot
    DCIM/1.JPG,1500,c1,A,2026-06-20 14:30:05.12,4711

backup.csv:

    path,size,checksum,camera,captured,shot
    smith/001.JPG,2000,dd,A,2026-06-20 14:30:05.12,4711
    smith/002.JPG,1500,c1,A,2026-06-20 14:30:05.12,4711

rejects.csv:

    path,size,checksum,camera,captured,shot
    1.CR3,9000,a1,A,2026-06-20 14:30:05.12,4711

Run `safe-to-wipe card.csv slot2.csv --backup backup.csv --rejects rejects.csv`.

**Right answer:** `card.csv: DO NOT WIPE`, with `DCIM/1.JPG -> smith/001.JPG (2,000 of 4,000 bytes)`,
and exit code 1, by rule 9 in NOTES.md. The upload's fraction and shot number fit "no other frame on
the cards", since there's only frame 4711. The program does say this if slot2.csv is left out.

**What it did:** `SAFE TO WIPE` for both cards and exit code 0, with no word of the truncated upload.
Wiping loses the only whole full-size picture.

The same happens with one card, if the small JPEG is on it as `DCIM/2.JPG`, like a copy that was
resized in the camera. It even happens with `PRIVATE/M4ROOT/THMBNL/1.JPG`, which is housekeeping.
Folders give the same verdicts as listings.

### Bug 2: a copy elsewhere hides a JPEG's newer edit, once its raw file is backed up beside it
card.csv, the JPEG card of a camera with two slots:

    path,size,checksum,modified
    DCIM/1.JPG,4000,b1,
    DCIM/1.xmp,500,e5,2026-06-22 10:00:00

backup.csv, where `old/077.xmp` is another photo's leftover with the same rating:

    path,size,checksum,modified
    smith/001.JPG,4000,b1,
    smith/001.xmp,500,e1,2026-06-21 10:00:00
    smith/001.CR3,9000,a1,
    old/077.xmp,500,e5,2025-01-01 10:00:00

Run `safe-to-wipe card.csv --backup backup.csv`.

**Right answer:** `SAVE THE EDITS FIRST`, naming `DCIM/1.xmp`, and exit code 1. Rule 8 says that a copy
elsewhere never hides an edit that's newer than the one beside its photo's backup. A finer rule gives
`001.xmp` to the raw file, but rule 8 is among those that must always hold. The program does say this
if the row for `001.CR3` is left out.

**What it did:** `SAFE TO WIPE` and exit code 0. Restoring the photo brings back the old edit.

### For the owner to decide
Each of these gave `SAFE TO WIPE`. Most follow from a gap that README.md or NOTES.md names.

What's on the card or in the backup:
- **Changes during a run go unseen.** A video was added to the card while the backup was being read,
  which can take hours. In another run, the only copy was deleted after it was read. Rule 10 holds
  only for the files that were there at the start, and nothing tells the user so.
- **Unknown extensions below a card's `Private` need no backup,** even raw files, videos and sound.
  `.ORI`, `.DCR`, `.NEV`, `.R3D`, `.VOB`, `.jpe`, `.ogg`, `.zip` and `.pdf` were all passed over.
- **Part of a card can be cleared:** its `DCIM` alone with a video in `PRIVATE`, a folder whose
  videos are behind a symbolic link, or a listing that's cut off after a row.
- **A card can vouch for itself,** by a hard link or by its own listing, as in
  `--list card > c.csv` and then `card --backup c.csv`.
- **Some trash still counts:** a NAS's `#recycle`, a trash folder that's given as `--backup`, and
  the backup's `.Trashes` when the `--rejects` folder is or contains the backup (despite rule 12).

A picture that was kept when its raw file was rejected:
- **It's lost without a word** if it was never uploaded, its upload is empty, or its only copy is in
  the trash. So is one with a truncated upload that's renamed or called `1.JPG.partial`, if it has
  no shot number and its fraction of a second is missing or `.00`.
- **Rejects inside the backup turn rule 9 off.** With `--backup bk --rejects bk/culled`, the raw file
  counts as backed up, so the truncated picture is listed but holds no card.

A picture whose raw file is backed up:
- **It needs no backup,** even if it was retouched on the card, or the camera wrote only the first
  300 bytes of the raw file.

Edits:
- **Edits in a subfolder have no versions.** A newer `NKSC_PARAM/1.NEF.nksc`, as Nikon's software
  keeps them, was "saved" by `2.NEF.nksc` with the same bytes, though its own backup was older.
- **A damaged upload saves an edit** if it's later and no smaller. One of all zero bytes did.
- **Rejecting one card's `1.xmp`** also gave up another card's `7.xmp` with the same bytes.
- **A newer edit is let go** if its raw file is rejected and its preview's checksum is blank.

One gap errs on the safe side: a Sony listing whose paths start with `./` is still held for its
indexes, despite rule 13.
