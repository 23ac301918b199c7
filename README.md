# Safe to Wipe the Card

`safe-to-wipe` pairs the files on your memory cards with those in your backup, through renames and
culling, and says which cards can be reused. It only reads, and changes nothing.

    stet build -o tmp/safe-to-wipe
    tmp/safe-to-wipe /Volumes/EOS_DIGITAL --backup /Volumes/Drive --rejects ~/culled

Give as many cards as you like. Before you delete your rejects or take a drive offsite, keep its
listing. A card, the backup or the rejects may be a folder or a listing, in any mix.

    tmp/safe-to-wipe --list /Volumes/Drive > drive.csv
    tmp/safe-to-wipe /Volumes/EOS_DIGITAL --backup drive.csv

To see a report, try the listings in example/:

    cd example
    ../tmp/safe-to-wipe card-a.csv card-b.csv --backup backup.csv --rejects rejects.csv

prints

    card-a.csv: SAFE TO WIPE
      2 exposures, 2 originals: 1 backed up, 1 rejected, 0 at risk

    card-b.csv: DO NOT WIPE
      3 exposures, 3 originals: 1 backed up, 0 rejected, 2 at risk
      Missing originals:
        DCIM/100CANON/IMG_0001.CR3 (its preview is backed up as smith/003.JPG)
      Truncated uploads:
        DCIM/100CANON/IMG_0002.CR3 -> smith/004.CR3 (8,388,608 of 24,877,012 bytes)
      Edits newer than their backups:
        DCIM/100CANON/IMG_0003.xmp -> smith/005.xmp

    Can be reused: card-a.csv
    Keep for now:  card-b.csv

A third verdict, `SAVE THE EDITS FIRST`, means that the originals are safe but an editing file would
be lost. `--pairs` also shows what each original was renamed to, and which were rejected.

The exit code is 0 if every card can be wiped, 1 if any can't, 2 for a refused folder, listing or
command line, and 3 if the report couldn't be written. `--list` exits with 0, 2 or 3.

## Folders
A folder is judged as the listing that `--list` prints for it. Every file at any depth is read to
its end, hidden or not.

- **Give the card's top folder,** and not just `DCIM`. Videos are often kept elsewhere, and whatever
  is outside the folder isn't checked.
- **Keep files' times when you copy them,** as with `cp -p` or `rsync -t`. Otherwise a copy has the
  time when it was made, and an old edit in the backup can pass for a later one.
- **Only JPEG, CR3, RAF and TIFF-based files (CR2, NEF, ARW, DNG) have capture details.** They're
  known by their contents. `camera` is the body's serial number, or else its model. Others, such as
  HEIC, ORF, RW2 and videos, are paired by size and checksum alone, so a HEIC is never a preview.
- **`--checksum`** chooses `md5`, `sha1` or `sha256` (the default) for every folder. Choose the one
  that your listings have. With a folder, a listing that has only another kind is refused.
- **Left out** are symbolic links, pipes, sockets and devices. So are folders named `.fseventsd`,
  `.Spotlight-V100` or `System Volume Information` at the top.
- **The backup's trash is no backup,** in a folder or a listing. That's all that is below `.Trash`,
  `.Trashes`, `.Trash-` plus digits, `$RECYCLE.BIN`, `#recycle`, `@Recycle` or `.recycle`, at any
  depth and in any case. On a card, among the rejects and for `--list`, those are ordinary folders.
- **The run is refused** if a file or folder can't be read, a name isn't UTF-8, or a file changes
  size as it's read. So is a card's folder that is, contains or lies inside a backup or rejects
  folder. A listing doesn't say where it came from, so don't list a card along with its backup, or
  check a card's listing against a folder that has the card in it.

## Sony cards
A Sony card needs no backup for these files, at any depth below `AVF_INFO` and `PRIVATE`:
- The camera's indexes and databases: BDM, BIM, BIN, BNP, CPI, DAT, IND, INP, INT, MPL, PPN, SMI,
  TDT, THM, TID and XML.
- Thumbnails, which are the JPEG and HEIF files below a folder named `THMBNL`.
- LOG files, but only below `PRIVATE/SONY`.

They're housekeeping, so aren't counted or reported, and a card with nothing else on it isn't
cleared. They're still read, and `--list` prints them.

**Your videos still need a backup,** though Sony records them below `PRIVATE`. All the other files
in the two folders are judged as they would be anywhere. That includes the proxies in `M4ROOT/SUB`,
and any unknown format, even with no extension.

The listed path has to begin with `AVF_INFO/` or `PRIVATE/`, in any case and with either slash, so
list the card from its top. In the backup and among the rejects, those are ordinary folders.

## Listings
Cards, the backup and the rejects are all listed the same way: as CSV in UTF-8, with a header and a
row for each file. Other columns are ignored, and a blank or `-` means unknown.

| Column | Needed | What it holds |
|-|-|-|
| `path` | yes | The file's path. Its extension says what kind of file it is. |
| `size` | yes | Its size in bytes. |
| `checksum` | yes | Its checksum in hex. Use the same algorithm in every listing. |
| `camera` | no | What tells your bodies apart, such as the serial number. |
| `captured` | no | `2026-06-20 14:30:05.12`, or EXIF's `2026:06:20 14:30:05.12`. The fraction and a zone are optional. |
| `shot` | no | The shutter count, which tells a burst's frames apart if there's no fraction. |
| `modified` | no | When the file was last changed (not when it was uploaded), in the same form. |

- **To reject a file,** list it in a file that you pass with `--rejects`, which can be repeated.
  List the folder that you move rejects to, or copy their rows from the card's listing, into one
  file for each card. Rejecting all of an exposure's originals lets go of its edits too, unless the
  backup has an earlier version of one.
- **Rejecting a raw file also lets go of its picture, unless the picture's upload went wrong.** With
  no raw file left, that picture is an original at risk. A smaller export looks the same as a
  truncated upload, so if the export is all that you want, reject the picture to let it go.
- **That can hold a card for another frame's upload.** Listings can't always say whose upload it is,
  so one that has the picture's fraction of a second or shot number counts, even if it fits another
  picture too. Rejecting the picture lets it go.
- **Give all of a shoot's cards together.** If they went into one folder, one camera's `IMG_1.xmp`
  can overwrite the other's. That's caught only if both cards are given together, since otherwise it
  looks like a later version.
- **An edit with no image beside it in the backup** counts for every edit that has the same bytes,
  such as all those that only give five stars. That lets edits have their own folder. It doesn't
  count for an edit that has a version beside its photo's backup.
- **An edit with no image beside it among the rejects** gives up a card's edit with the same bytes
  only if it has that edit's file name, or no other edit on that card has those bytes. So reject it
  under the name that it has on the card.
- **A rejected edit doesn't say which folder or card it came from.** Rejecting `100/1.xmp` alone
  also gives up a `101/1.XMP` with the same bytes, on any card. It gives up another card's `7.xmp`
  too, if that's the only edit there with those bytes.
- **A checksum that read nothing is unknown,** and matches no file. That's one of all zeros, or the
  MD5, SHA-1 or SHA-256 of no bytes on a file that isn't empty.
- **Give `camera` and `captured` if you can.** Without them a JPEG isn't known to be a preview, so
  it needs a backup of its own, and a truncated upload is usually reported as missing. A rejected
  raw file's picture holds no card if its upload is too damaged to be paired with it.
- **A verdict is only as good as the listings.** A file that a card's listing leaves out isn't
  checked, and a listing that's cut off after a whole row can be cleared. So list the whole card
  after its last use, and see that the listing finished.

NOTES.md has the finer rules.

## What's proved and what's tested
Proved, for any folders and listings:
- **Reading.** A listing that's accepted gives one file for each row outside the backup's trash,
  with that row's path, size, whole checksum, capture details and time. A file's kind is the one
  that its name calls for. The checksum of no bytes is set aside as unknown exactly when the file
  isn't empty.
- **Folders.** Every file that the system finds in a folder, at any depth, has a row, unless it's of
  a kind that's left out. Every byte of it is read and counted in its size, if the file doesn't
  change meanwhile. A folder is judged by those rows, and `--list` exits with 0 only after printing
  them all. Working out the checksum from the bytes is only tested.
- **Trash.** No file whose listed path is in the trash counts as a backup.
- **Sony cards.** Exactly the files that are described above, going by their extensions, are set
  aside as Sony's housekeeping, and the points below are about the rest of the card. Every known
  kind of index in the two folders is set aside, and a card that has neither folder is judged whole.
  A card isn't cleared while a raw file, a video or an unknown format, in any folder, is neither
  rejected nor backed up outside the trash.
- **Originals.** A card is held for its originals exactly when one has no file of the same size and
  checksum in the backup or among the rejects, and each one is named. For a raw file, a JPEG or
  another picture never counts. A preview holds its card exactly when its raw files are all
  rejected, it's neither backed up nor rejected, and it's paired with a bad upload. No other file on
  the cards hides that upload, unless it's that file's good backup.
- **Exposures.** Two images are grouped only if they share a folder, a name, a camera and a capture
  time.
- **Bad uploads.** An original that's at risk, and has a checksum, is paired with a bad upload
  exactly when the rules in NOTES.md give one. That takes its checksum, or capture details that
  agree, and the upload is called truncated exactly when it's smaller. A good backup of a file on
  any card is never taken for another's bad upload, unless it's empty or they share a checksum.
- **Edits.** Exactly the edits that aren't saved or given up, by the finer rules in NOTES.md, are
  named. If the backup has only older versions of an edit, its card is held, unless the edit's bytes
  are among the rejects, or in a file that's named after its photo's backup. A version has to lie
  beside that backup and be named after it, so an edit in a folder of its own has none. An older
  one counts even if a raw file shares its name, or only its capture time has a zone. Another
  photo's edit on one of the cards never passes for a later version.
- **Edits beside an original at risk.** Their card is held anyway, and less is proved. One may go
  unnamed if its raw file is rejected, its bytes are anywhere in the backup or the rejects, or the
  backup has any later file of its type that's no smaller and isn't another photo's edit on the
  cards. So run again once the original is safe.
- **The verdict.** A card is cleared exactly when it has more than housekeeping on it, and no
  original or edit would be lost.
- **The report** has each card's verdict, and a line that starts with the path of each original and
  edit at risk.
- **The command** judges each card by its own listing, and by the backup and rejects that you named.
  It makes no report if a listing is refused, a folder's files couldn't be found or read, or the
  same file or folder is given both as a card and as the backup or rejects. Apart from `--help` and
  `--list`, it exits with 0 only after printing a whole report that clears every card. It never
  changes or deletes a file.

Where the proofs stop:
- They allow one known bug that can clear a card, which is bug 5 in REVIEWS.md. A picture's
  unfinished upload is missed if its name has `.jpeg` before its end, as in `001.jpeg.partial`.
- They don't cover changes during a run. A file that's added to the card meanwhile can be missed.
- They don't say that the backup is a separate copy. A card's folder passes against its own listing.
- They don't say that a run finishes, or has enough memory.
- They take the extensions, the names of Sony's folders and the trash, and the checksums of no bytes
  in src/terms.stet as right. A file of your own that has an index's extension, such as
  `PRIVATE/notes.xml`, is taken for the camera's.
- They rely on Stet's own libraries for CSV, times, SHA-256, files and the command line.

Only tested:
- That a good listing is accepted, and what's said about a bad one.
- Reading the options, and the refusal that mentions `--checksum`.
- That a card's folder which contains or lies inside the backup or the rejects is refused, and that
  links aren't followed.
- A folder's paths, their order, its files' times, and that the chosen algorithm is the one used.
- That a file's MD5, SHA-1 or SHA-256 is right. They're compared with other programs' answers.
- Capture details. Those tests use small files that are built to each format's layout, and then cut
  off or damaged at every byte. None came from a real camera.
- The hints about a missing original, and the list of truncated previews.
- The rest of the report: its headings, counts and details, the names in its last two lines, and
  the step that joins its lines and replaces control characters.

The tests include generated weddings whose truth is known, and a backup of 270,000 files. By hand, a
backup of 2.7 million files took about 11 seconds and 2.3 GB, and a folder of 300,000 small files
4 seconds and 300 MB. An 8 GiB video took 14 MB, and 7 seconds (about 20 with MD5 or SHA-1)
with no wait for a disk. slow/video.sh lists a video of over 4 GiB.

Enforced as it runs: it can read only the files and folders on its command line.

The claims' terms are in src/terms.stet, src/edit_terms.stet, src/upload_terms.stet and
src/rows.stet.
