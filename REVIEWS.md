# Reviews
Each review describes the program as it was then. Bugs 5, 7 and 8 are still open, and the rest are
fixed.

## 2027-01-08, at 9871558
Two bugs, each of which clears a card that should be held. Nothing cleared a card whose raw file
or video of a known kind was listed, and had no copy in the backup or the rejects.

Tried on the built program, with no fault found: Sony's folders and their lookalikes; odd names and
very deep paths; broken CSV; pipes, links and overlapping folders; files that are cut short, grown,
removed or swapped for a link before they're fully read; a full output disk; all three checksums
against coreutils; 30,000 photos with damaged headers; and 10,000 exposures against a backup of
885,000 files (2 seconds). The photos were made up, and none came from a camera. Files without read
permission weren't tried.

### Bug 1: a second JPEG of the same frame clears a card whose picture's upload is truncated
card.csv:

    path,size,checksum,camera,captured,shot
    DCIM/1.CR3,9000,a1,A,2026-06-20 14:30:05.12,4711
    DCIM/1.JPG,4000,b1,A,2026-06-20 14:30:05.12,4711

slot2.csv, the camera's other card, which takes small JPEGs:

    path,size,checksum,camera,captured,shot
    DCIM/1.JPG,1500,c1,A,2026-06-20 14:30:05.12,4711

backup.csv:

    path,size,checksum,camera,captured,shot
    smith/001.JPG,2000,dd,A,2026-06-20 14:30:05.12,4711
    smith/002.JPG,1500,c1,A,2026-06-20 14:30:05.12,4711

rejects.csv:

    path,size,checksum,camera,captured,shot
    1.CR3,9000,a1,A,2026-06-20 14:30:05.12,4711

Run `safe-to-wipe card.csv slot2.csv --backup backup.csv --rejects rejects.csv`.

**Right answer:** `card.csv: DO NOT WIPE`, with `DCIM/1.JPG -> smith/001.JPG (2,000 of 4,000 bytes)`,
and exit code 1, by rule 9 in NOTES.md. The upload's fraction and shot number fit "no other frame on
the cards", since there's only frame 4711. The program does say this if slot2.csv is left out.

**What it did:** `SAFE TO WIPE` for both cards and exit code 0, with no word of the truncated upload.
Wiping loses the only whole full-size picture.

The same happens with one card, if the small JPEG is on it as `DCIM/2.JPG`, like a copy that was
resized in the camera. It even happens with `PRIVATE/M4ROOT/THMBNL/1.JPG`, which is housekeeping.
Folders give the same verdicts as listings.

### Bug 2: a copy elsewhere hides a JPEG's newer edit, once its raw file is backed up beside it
card.csv, the JPEG card of a camera with two slots:

    path,size,checksum,modified
    DCIM/1.JPG,4000,b1,
    DCIM/1.xmp,500,e5,2026-06-22 10:00:00

backup.csv, where `old/077.xmp` is another photo's leftover with the same rating:

    path,size,checksum,modified
    smith/001.JPG,4000,b1,
    smith/001.xmp,500,e1,2026-06-21 10:00:00
    smith/001.CR3,9000,a1,
    old/077.xmp,500,e5,2025-01-01 10:00:00

Run `safe-to-wipe card.csv --backup backup.csv`.

**Right answer:** `SAVE THE EDITS FIRST`, naming `DCIM/1.xmp`, and exit code 1. Rule 8 says that a copy
elsewhere never hides an edit that's newer than the one beside its photo's backup. A finer rule gives
`001.xmp` to the raw file, but rule 8 is among those that must always hold. The program does say this
if the row for `001.CR3` is left out.

**What it did:** `SAFE TO WIPE` and exit code 0. Restoring the photo brings back the old edit.

### For the owner to decide
Each of these gave `SAFE TO WIPE`. Most follow from a gap that README.md or NOTES.md names.

What's on the card or in the backup:
- **Changes during a run go unseen.** A video was added to the card while the backup was being read,
  which can take hours. In another run, the only copy was deleted after it was read. Rule 10 holds
  only for the files that were there at the start, and nothing tells the user so.
- **Unknown extensions below a card's `Private` need no backup,** even raw files, videos and sound.
  `.ORI`, `.DCR`, `.NEV`, `.R3D`, `.VOB`, `.jpe`, `.ogg`, `.zip` and `.pdf` were all passed over.
- **Part of a card can be cleared:** its `DCIM` alone with a video in `PRIVATE`, a folder whose
  videos are behind a symbolic link, or a listing that's cut off after a row.
- **A card can vouch for itself,** by a hard link or by its own listing, as in
  `--list card > c.csv` and then `card --backup c.csv`.
- **Some trash still counts:** a NAS's `#recycle`, a trash folder that's given as `--backup`, and
  the backup's `.Trashes` when the `--rejects` folder is or contains the backup (despite rule 12).

A picture that was kept when its raw file was rejected:
- **It's lost without a word** if it was never uploaded, its upload is empty, or its only copy is in
  the trash. So is one with a truncated upload that's renamed or called `1.JPG.partial`, if it has
  no shot number and its fraction of a second is missing or `.00`.
- **Rejects inside the backup turn rule 9 off.** With `--backup bk --rejects bk/culled`, the raw file
  counts as backed up, so the truncated picture is listed but holds no card.

A picture whose raw file is backed up:
- **It needs no backup,** even if it was retouched on the card, or the camera wrote only the first
  300 bytes of the raw file.

Edits:
- **Edits in a subfolder have no versions.** A newer `NKSC_PARAM/1.NEF.nksc`, as Nikon's software
  keeps them, was "saved" by `2.NEF.nksc` with the same bytes, though its own backup was older.
- **A damaged upload saves an edit** if it's later and no smaller. One of all zero bytes did.
- **Rejecting one card's `1.xmp`** also gave up another card's `7.xmp` with the same bytes.
- **A newer edit is let go** if its raw file is rejected and its preview's checksum is blank.

One gap errs on the safe side: a Sony listing whose paths start with `./` is still held for its
indexes, despite rule 13.

## 2027-01-08, a second review, at 1eb9d02
Six more bugs, worst first and numbered on from those above. Bugs 3 to 6 clear a card that should be
held. None loses a raw file or a video.

Tried on the built program, with no fault found: making each open, stat, read and write fail in
turn, as denied, missing or a disk error (1,014 runs); odd EXIF values and file times; mistaken
command lines; a closed output; and 500 cards, bursts of 120 frames a second and a backup of 365
snapshots (each under 4 seconds). In 6,000 random small shoots, reversing the rows changed no
verdict, though bugs 7 and 8 showed up. Still no photo came from a real camera.

Every listing below has the header `path,size,checksum,camera,captured,modified`. Run each case as
`safe-to-wipe card*.csv --backup backup.csv`, with `--rejects rejects.csv` if it has one.

### Bug 3: another camera's edit passes for a later version, since the file numbers repeat
Both cards were copied into one folder, so camera B's `IMG_1.xmp` overwrote camera A's.

    card-a.csv   IMG_1.CR3,9000,a1,A,2026-06-20 14:30:05.12,
                 IMG_1.xmp,500,e1,,,2026-06-21 10:00:00
    card-b.csv   IMG_1.CR2,8000,a2,B,2026-06-20 16:00:00.30,
                 IMG_1.xmp,500,e2,,,2026-06-22 10:00:00
    backup.csv   smith/IMG_1.CR3,9000,a1,A,2026-06-20 14:30:05.12,
                 smith/IMG_1.xmp,500,e2,,,2026-06-22 10:00:00
    rejects.csv  IMG_1.CR2,8000,a2,B,2026-06-20 16:00:00.30,

**Right answer:** `card-a.csv: SAVE THE EDITS FIRST`, naming `IMG_1.xmp`. That edit has no copy
anywhere. NOTES.md lets a later version save an edit, but the backup's file has the size, checksum
and time of card B's edit of another photo. SPEC.md says that a shared filename never merges two
exposures.

**What it did:** `SAFE TO WIPE` for both cards, and exit code 0. Wiping loses A's edit. If B's photo
is instead an `IMG_1.JPG` that's backed up in the same folder, the verdicts are the wrong way round:
A is cleared, and B, whose edit did arrive, is held as having "no backup".

### Bug 4: a burst frame at `.00` hides the truncated pictures of the others in its second
    card.csv     1.CR3,9000,a1,A,2026-06-20 14:30:05.00,
                 1.JPG,4000,b1,A,2026-06-20 14:30:05.00,
                 2.CR3,9000,a2,A,2026-06-20 14:30:05.50,
                 2.JPG,4000,b2,A,2026-06-20 14:30:05.50,
    backup.csv   smith/001.CR3,9000,a1,A,2026-06-20 14:30:05.00,
                 smith/001.JPG,4000,b1,A,2026-06-20 14:30:05.00,
                 smith/002.JPG,2000,dd,A,2026-06-20 14:30:05.50,
    rejects.csv  2.CR3,9000,a2,A,2026-06-20 14:30:05.50,

**Right answer:** `DO NOT WIPE`, with `2.JPG -> smith/002.JPG (2,000 of 4,000 bytes)`, by rule 9. The
upload's fraction, `.50`, is that of no other frame. The program does say this if `.00` is changed to
`.01`. The first review's gap was a picture whose own fraction is `.00`. Here it's another frame's,
and that one is wholly backed up.

**What it did:** `SAFE TO WIPE` and exit code 0, with no word of the upload. Wiping loses the only
whole picture. Folders whose EXIF has these fractions give the same answer.

### Bug 5: an unfinished upload is missed if its name has `.jpeg` in place of `.jpg`
    card.csv     1.CR3,9000,a1,A,2026-06-20 14:30:05.12,
                 1.JPG,4000,b1,A,2026-06-20 14:30:05.12,
    backup.csv   smith/001.jpeg.partial,2000,dd,A,2026-06-20 14:30:05.12,
    rejects.csv  1.CR3,9000,a1,A,2026-06-20 14:30:05.12,

**Right answer:** `DO NOT WIPE`, naming the truncated upload, by rule 9. The program does say this
for both `001.jpeg` and `001.jpg.partial`.

**What it did:** `SAFE TO WIPE` and exit code 0, which loses the only whole picture. It does the same
for a temporary name like rsync's, `.001.jpeg.Ab12Cd`, and for a card's `1.jpeg` as `1.jpeg.partial`.

### Bug 6: a copy elsewhere hides a newer edit whose capture time has a zone
    card.csv     1.CR3,9000,a1,A,2026-06-20 14:30:05.12,
                 1.xmp,500,e5,A,2026-06-20 14:30:05.12+02:00,2026-06-22 10:00:00
    backup.csv   smith/001.CR3,9000,a1,A,2026-06-20 14:30:05.12,
                 smith/001.xmp,500,e1,A,2026-06-20 14:30:05.12+02:00,2026-06-21 10:00:00
                 old/077.xmp,500,e5,A,2026-06-20 14:30:05.12+02:00,2026-06-22 10:00:00

**Right answer:** `SAVE THE EDITS FIRST`, naming `1.xmp`. NOTES.md says that the zone makes the edit
loose, and that rule 8 holds for a loose edit too. The program does say this without the zones.

**What it did:** `SAFE TO WIPE` and exit code 0. Restoring the photo brings back the old edit. A zone
on `001.xmp` alone is enough.

### Bug 7: a card is held though all of its files are backed up or rejected
A culled photo goes to the rejects with its edit, and its voice memo stays behind to be backed up.

    card.csv     1.JPG,4000,b1,A,2026-06-20 14:30:05.12,
                 1.WAV,700,c1,,,
                 1.xmp,500,e1,,,
    backup.csv   smith/1.WAV,700,c1,,,
    rejects.csv  1.JPG,4000,b1,A,2026-06-20 14:30:05.12,
                 1.xmp,500,e1,,,

**Right answer:** `SAFE TO WIPE`, by rule 4. None of its exceptions applies, as the edit is rejected
beside its own photo, which has no backup.

**What it did:** `SAVE THE EDITS FIRST`, with `1.xmp (no backup)`, and exit code 1.

### Bug 8: a larger export hides a truncated upload, if it's listed first
    card.csv     1.JPG,4000,b1,A,2026-06-20 14:30:05.12,
    backup.csv   exports/001.jpg,7000,ee,A,2026-06-20 14:30:05.12,
                 smith/001.JPG,2000,dd,A,2026-06-20 14:30:05.12,

**Right answer:** `1.JPG -> smith/001.JPG (2,000 of 4,000 bytes)`, since SPEC.md has truncated uploads
listed. The program does say this if the backup's two rows are swapped.

**What it did:** it held the card, but named only the export, as "larger than the original". The
broken file in the backup goes unmentioned.

### For the owner to decide
Each of these gave `SAFE TO WIPE`:
- **A kept JPEG's own edit is let go with its raw file.** `1.CR3` was rejected and `1.JPG` backed up.
  `1.JPG.xmp` had no copy anywhere, and wasn't named.
- **Any file time is believed.** An old edit in the backup replaced the card's when it was dated 2096,
  and when the card's was dated 1970 or 1980, as by a clock that was never set.
- **Mixing a card's folder with another tool's listing can turn rule 9 off.** The truncated picture
  is missed if the listing adds a zone to `captured`, or has the model as `camera`.
- **So can an upload's temporary name,** such as `001.tmp` or `001.JPG~`, though its details match.
- **A damaged card whose files are all empty counts as backed up** by any empty file, such as
  `.nomedia`. Nothing says that the photos have no bytes.

These err on the safe side:
- **Sony's indexes still hold a card if `M4ROOT` and `SONY` are at its top,** and not below `PRIVATE`.
  So do Nikon's `NC_FLLST.DAT` and Windows' `desktop.ini`.
- **One unreadable system folder refuses a whole drive,** such as `lost+found` in the backup, or
  `.Trashes` for `--list`.
- **A stopped camera clock is slow.** 3,000 missing photos that shared one second with 50,000 in the
  backup took 18 seconds.
