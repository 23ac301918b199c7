# Safe to Wipe the Card

`safe-to-wipe` tells a photographer which memory cards can be reused. It pairs the files on your
cards with those in your backup by their contents, so it doesn't matter that you renamed them or
discarded some on purpose. It only reads, and changes nothing. Read [Limits](#limits) before you
wipe a card on its word.

## The words it uses
- An **exposure** is one press of the shutter, such as `IMG_1.CR3` with `IMG_1.JPG`. Those share a
  folder, a name and their **capture details**, which are the camera and the time.
- An **original** is a file that can't be made again: a raw file, a video, a picture (JPEG or HEIF)
  with no raw file, or a file of any format that the program doesn't know.
- A **preview** is a picture that has a raw file in its exposure. It normally needs no backup.
- An **edit** is a file in which an editing program keeps your work on a photo, such as `IMG_1.xmp`.
  An earlier or later state of it in the backup is a **version**.
- A **reject** is a file that you discarded on purpose, so it needs no backup. A **kept picture** is
  a preview whose raw files you rejected, without rejecting the picture.
- A **bad upload** is a file's copy in the backup that's truncated, differs or can't be verified.
- **Housekeeping** is what a camera or a computer keeps for itself: `*.CTG`, `*.DSC`, `._*`,
  `.DS_Store`, `Thumbs.db` and [Sony's indexes](#sony-cards). It needs no backup.
- A **listing** is a CSV file with a row for each file in a folder.

## Checking your cards
Build the program, and try it on the listings in example/:

    stet build -o tmp/safe-to-wipe
    cd example
    ../tmp/safe-to-wipe card-a.csv card-b.csv --backup backup.csv --rejects rejects.csv

It prints this report:

    card-a.csv: SAFE TO WIPE
      2 exposures, 2 originals: 1 backed up, 1 rejected, 0 at risk

    card-b.csv: DO NOT WIPE
      3 exposures, 3 originals: 1 backed up, 0 rejected, 2 at risk
      Missing originals:
        DCIM/100CANON/IMG_0001.CR3 (its preview is backed up as smith/003.JPG)
      Truncated uploads:
        DCIM/100CANON/IMG_0002.CR3 -> smith/004.CR3 (8,388,608 of 24,877,012 bytes)
      Edits newer than their backups:
        DCIM/100CANON/IMG_0003.xmp -> smith/005.xmp

    Can be reused: card-a.csv
    Keep for now:  card-b.csv

The first card is *cleared*, and the second is *held*. A third verdict, `SAVE THE EDITS FIRST`,
holds a card whose originals are safe but which has an edit that would be lost. A card that's empty,
or has only housekeeping, is held too, since it may not have been mounted. `--pairs` also shows what
each original was renamed to, and which were rejected.

For your own work, go back to the project's folder. Give the top folder of each of the shoot's
cards, the backup, and the folder that you move rejects to, as in:

    tmp/safe-to-wipe /Volumes/EOS_DIGITAL --backup /Volumes/Drive --rejects ~/culled

Any of them may be a listing in place of a folder. So before you delete your rejects or take a drive
offsite, keep its listing:

    tmp/safe-to-wipe --list /Volumes/Drive > drive.csv
    tmp/safe-to-wipe /Volumes/EOS_DIGITAL --backup drive.csv

The exit code is 0 if every card can be wiped, 1 if any can't, 2 for a refused folder, listing or
command line, and 3 if the report couldn't be written. `--list` exits with 0, 2 or 3.

### Rejecting files
You can repeat `--rejects`. Give it a folder of rejects or that folder's listing, or copy the
rejects' rows from the card's listing, into one file for each card. A reject is known by its size
and checksum, since its name comes round again on the next shoot.

- Rejecting all of an exposure's originals lets go of its edits too, unless the backup has an
  earlier version of one.
- Rejecting a raw file also lets go of its picture, unless the picture has a bad upload. That kept
  picture is then counted and listed as an original at risk.
- To give up an edit and keep its photo, put the edit among the rejects with no photo beside it,
  under the name that it has on the card. Another name will do only if no other edit on that card
  has the same bytes.

## Limits
The numbered rules are those in NOTES.md that must always hold. Each still stands, and the known
exceptions are marked here.

### Limits that can clear a card with your work on it
These concern the card and the backup:
- **Only what you give is checked.** A card can be cleared by its `DCIM` folder alone while a video
  lies elsewhere, by a folder whose videos are behind a symbolic link, or by a listing that's cut
  off after a whole row. That's an exception to rule 1. Give the card's top folder, list it after
  its last use, and see that the listing finished.
- **Changes during a run go unseen,** and a run can take hours. A file that's added to the card
  meanwhile can be missed, and a backup that's deleted after it was read still counts. That's an
  exception to rules 1 and 11.
- **A card can pass for its own backup,** through a hard link or a listing, which doesn't say where
  it came from. That's an exception to rule 1. Don't check a card against its own listing, list a
  card along with its backup, or check its listing against a folder that has the card in it.
- **Some trash still counts,** since only the path below the backup's folder says what's trash. A
  trash folder that you give as `--backup` is a backup. If the `--rejects` folder is or contains the
  backup, the files in the backup's trash count as rejected. Both are exceptions to rule 13.
- **An empty file is backed up by any other empty file,** such as `.nomedia`. So a damaged card
  whose photos are all empty can be cleared, and nothing says that they have no bytes.
- **A preview needs no backup if its raw file has one,** even if you retouched the preview on the
  card, or the camera wrote only the first few bytes of the raw file.
- **Your own file can pass for a Sony index** if it has an index's extension, as `PRIVATE/notes.xml`
  does.

These concern a kept picture, which holds its card only if a bad upload is paired with it:
- **It's lost without a word if it was never uploaded,** or its only copy is in the trash. So is one
  whose upload is empty or has no capture details, or is renamed (even to `1.JPG.partial`) when the
  picture has no shot number and its fraction of a second is missing or `.00`.
- **An unfinished upload is missed if its name has `.jpeg` before its end,** as `001.jpeg.partial`
  and `.001.jpeg.Ab12Cd` do, though `001.jpg.partial` is found. So is one with a temporary name such
  as `001.tmp` or `001.JPG~`. These are exceptions to rule 4.
- **Another tool's listing can hide the upload.** If the card is a folder, that happens when the
  listing adds a zone to `captured`, or has the model as `camera`. That's an exception to rule 4.
- **Rejects inside the backup count as backed up.** With `--backup drive --rejects drive/culled`, a
  truncated picture is listed but holds no card. That's an exception to rule 4.

These concern edits:
- **Any file time is believed.** An old edit in the backup passes for a later version if it's dated
  2096, if the card's is dated 1980 by a clock that was never set, or if it has the time when it was
  copied. That's an exception to rule 9. Keep files' times, as `cp -p` and `rsync -t` do.
- **A damaged upload can save an edit,** if it's later and no smaller, even if it's all zero bytes.
- **One camera's `IMG_1.xmp` can overwrite the other's** if both cards went into one folder. That
  looks like a later version unless both cards are in the same run, so give all of a shoot's cards
  together. Rule 6 holds only for the cards that you give.
- **An edit with no photo beside it in the backup counts for every edit with the same bytes,** such
  as all those that only give five stars. It doesn't count for an edit that has a version beside its
  photo's backup.
- **Edits in a folder of their own have no versions.** So a newer `NKSC_PARAM/1.NEF.nksc`, as
  Nikon's software keeps them, is taken as saved if `2.NEF.nksc` in the backup has the same bytes,
  though its own backup is older. That's an exception to rule 9.
- **A rejected edit doesn't say which folder or card it came from.** Rejecting `100/1.xmp` alone
  also gives up a `101/1.XMP` with the same bytes, on any card. It gives up another card's `7.xmp`
  too, if that's the only edit there with those bytes.
- **A kept picture's own edit is let go with the raw file.** If you reject `1.CR3` and back up
  `1.JPG`, a `1.JPG.xmp` that was never backed up isn't named.
- **A kept picture's backup isn't found if its checksum on the card is blank or all zeros.** The
  exposure's edit is then let go, even if it's newer than the one beside that backup. That's an
  exception to rule 9.

### Limits that hold a card, or leave something out of the report
- **A photo with a voice memo can hold its card.** If you reject the photo with its edit and back up
  the memo, the edit is said to have "no backup". That's an exception to rule 7. Reject the edit
  with no photo beside it to let it go.
- **A smaller export of a kept picture looks like a truncated upload.** So can another frame's
  upload: one that has the picture's fraction of a second or shot number counts, even if it fits
  another picture too. Reject the picture to let it go.
- **Some of a camera's or a computer's own files need a backup.** Sony's indexes do if the listed
  paths start with `./`, or if `M4ROOT` and `SONY` are at the card's top and not below `PRIVATE`.
  That's an exception to rule 8. So do Nikon's `NC_FLLST.DAT` and Windows' `desktop.ini`.
- **Without capture details, a picture needs a backup of its own,** since it isn't known to be a
  preview, and a truncated upload is usually reported as missing. So give `camera` and `captured` in
  a listing if you can. In a folder, HEIC, ORF and RW2 files and videos never have them.
- **A larger export can hide a truncated upload,** if it's listed first. The card is held, but the
  report names only the export, as "larger than the original", and not the broken file.
- **An edit beside an original at risk may go unnamed,** which is an exception to rule 9. Its card
  is held anyway, so run again once the original is safe.
- **One unreadable folder refuses a whole drive,** even a system folder such as `lost+found` in the
  backup, or `.Trashes` for `--list`.
- **A stopped camera clock makes a run slow.** 3,000 missing photos that shared one second with
  50,000 in the backup took about 7 seconds.

## What it reads

### Folders
A folder is judged as the listing that `--list` prints for it. Every file at any depth is read to
its end, hidden or not.

- Capture details are read from JPEG, CR3, RAF and TIFF-based files (CR2, NEF, ARW, DNG), which are
  known by their contents. The camera is the body's serial number, or else its model.
- `--checksum` chooses `md5`, `sha1` or `sha256` (the default) for every folder. Choose the one that
  your listings have. With a folder, a listing that has only another kind is refused.
- Symbolic links, pipes, sockets and devices are left out. So are folders named `.fseventsd`,
  `.Spotlight-V100` or `System Volume Information` at the top.
- The run is refused if a file or folder can't be read, a name isn't UTF-8, or a file changes size
  as it's read. It's also refused if a card is given as the backup or the rejects too, or its folder
  contains or lies inside one of theirs.

### Listings
Cards, the backup and the rejects are all listed the same way: as CSV in UTF-8, with a header and a
row for each file. Other columns are ignored, and a blank or `-` means unknown.

| Column | Needed | What it holds |
|-|-|-|
| `path` | yes | The file's path. Its extension says what kind of file it is. |
| `size` | yes | Its size in bytes. |
| `checksum` | yes | Its checksum in hex. Use the same algorithm in every listing. |
| `camera` | no | What tells your bodies apart, such as the serial number. |
| `captured` | no | `2026-06-20 14:30:05.12`, or EXIF's `2026:06:20 14:30:05.12`. The fraction and a zone are optional. |
| `shot` | no | The shutter count, which tells a burst's frames apart if there's no fraction. |
| `modified` | no | When the file was last changed (not when it was uploaded), in the same form. |

An unknown checksum matches no file. A checksum that read nothing is unknown too. That's one of all
zeros, or the MD5, SHA-1 or SHA-256 of no bytes on a file that isn't empty.

### The backup's trash
A copy in the backup's trash is no backup, in a folder or a listing. The trash is all that lies
below `.Trash`, `.Trashes`, `.Trash-` plus digits, `$RECYCLE.BIN`, `#recycle`, `@Recycle` or
`.recycle`, at any depth and in any case. On a card, among the rejects and for `--list`, those are
ordinary folders.

### Sony cards
On a card, these files are housekeeping if their listed path begins with `AVF_INFO/` or `PRIVATE/`,
in any case and with either slash:
- The camera's indexes and databases: BDM, BIM, BIN, BNP, CPI, DAT, IND, INP, INT, MPL, PPN, SMI,
  TDT, THM, TID and XML.
- Thumbnails, which are the JPEG and HEIF files below a folder named `THMBNL`.
- LOG files, but only below `PRIVATE/SONY`.

They aren't counted or reported, but they're still read, and `--list` prints them. All the other
files in the two folders are judged as they would be anywhere. So your videos need a backup or a
rejection, and so do the proxies in `M4ROOT/SUB` and any unknown format, even with no extension. In
the backup and among the rejects, the two folders are ordinary ones.

## What's proved and what's tested
These are proved, for any folders and listings. The proofs go by what the listings say, and by the
finer rules in NOTES.md, so they allow all of the limits above.
- **Reading.** A listing that's accepted gives one file for each row outside the backup's trash,
  with that row's path, size, whole checksum, capture details and time. A file's kind is the one
  that its name calls for. The checksum of no bytes is set aside as unknown exactly when the file
  isn't empty.
- **Folders.** Every file that the system finds in a folder, at any depth, has a row, unless it's of
  a kind that's left out. Every byte of it is read and counted in its size, if the file doesn't
  change meanwhile. A folder is judged by those rows, and `--list` exits with 0 only after printing
  them all. Working out the checksum from the bytes is only tested.
- **Trash.** No file whose listed path is in the trash counts as a backup.
- **Sony cards.** Exactly the files that are described above, going by their extensions, are set
  aside as Sony's housekeeping, and the points below are about the rest of the card. Every known
  kind of index in the two folders is set aside, and a card that has neither folder is judged whole.
  A card isn't cleared while a raw file, a video or an unknown format, in any folder, is neither
  rejected nor backed up outside the trash.
- **Originals.** A card is held for its originals exactly when one has no file of the same size and
  checksum in the backup or among the rejects, and each one is named. For a raw file, a JPEG or
  another picture never counts. A preview holds its card exactly when its raw files are all
  rejected, it's neither backed up nor rejected, and it's paired with a bad upload. No other file on
  the cards hides that upload, unless it's that file's good backup.
- **Exposures.** Two originals or previews are grouped only if they share a folder, a name, a camera
  and a capture time.
- **Bad uploads.** An original that's at risk, and has a checksum, is paired with a bad upload
  exactly when the rules in NOTES.md give one. That takes its checksum, or capture details that
  agree, and the upload is called truncated exactly when it's smaller. A good backup of a file on
  any card is never taken for another's bad upload, unless it's empty or they share a checksum.
- **Edits.** Exactly the edits that aren't saved or given up, by the rules in NOTES.md, are named.
  If the backup has only older versions of an edit, its card is held, unless the edit's bytes are
  among the rejects, or in a file that's named after its photo's backup. A version has to lie beside
  that backup and be named after it. An older one counts even if a raw file shares its name, or only
  its capture time has a zone. Another photo's edit on one of the cards never passes for a later
  version.
- **Edits beside an original at risk.** Their card is held anyway, and less is proved. One may go
  unnamed if its raw file is rejected, its bytes are anywhere in the backup or the rejects, or the
  backup has any later file of its type that's no smaller and isn't another photo's edit on the
  cards.
- **The verdict.** A card is cleared exactly when it has more than housekeeping on it, and no
  original or edit would be lost.
- **The report** has each card's verdict, and a line that starts with the path of each original and
  edit at risk.
- **The command** judges each card by its own listing, and by the backup and rejects that you named.
  It makes no report if a listing is refused, a folder's files couldn't be found or read, or the
  same file or folder is given both as a card and as the backup or rejects. Apart from `--help` and
  `--list`, it exits with 0 only after printing a whole report that clears every card. It never
  changes or deletes a file.

The proofs don't say that a run finishes, or has enough memory. They take the extensions, the names
of Sony's folders and the trash, and the checksums of no bytes in src/terms.stet as right. They rely
on Stet's own libraries for CSV, times, SHA-256, files and the command line. The claims' terms are
in src/terms.stet, src/rows.stet and the files in src/ whose names end in `_terms.stet`.

These are only tested:
- That a good listing is accepted, and what's said about a bad one.
- Reading the options, and the refusal that mentions `--checksum`.
- That a card's folder which contains or lies inside the backup or the rejects is refused, and that
  links aren't followed.
- A folder's paths, their order, its files' times, and that the chosen algorithm is the one used.
- That a file's MD5, SHA-1 or SHA-256 is right. They're compared with other programs' answers.
- Capture details. Those tests use small files that are built to each format's layout, and then cut
  off or damaged at every byte. None came from a real camera.
- The hints about a missing original, and the list of truncated previews.
- The rest of the report: its headings, counts and details, the names in its last two lines, and
  the step that joins its lines and replaces control characters.

As it runs, the program is allowed to read only the files and folders on its command line.

The tests include generated weddings whose truth is known, and a backup of 270,000 files. By hand, a
backup of 2.7 million files took about 6 seconds and 2.3 GB, and a folder of 300,000 small files
4 seconds and 300 MB. An 8 GiB video took 14 MB, and 7 seconds (about 20 with MD5 or SHA-1)
with no wait for a disk.

To run the proofs and the tests, use `stet prove --thorough` and `stet test --thorough --scripts`.
They leave out slow/video.sh, which lists a video of over 4 GiB.
