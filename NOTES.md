# Notes
README.md says what an original, a preview, a kept picture, an edit and a reject are.

## Rules that must always hold
README.md's "Limits" gives the known exceptions, by these numbers.

### Originals
1. I'm never told to wipe a card that holds an original which I haven't rejected, and which has no
   backup of the same size and checksum. That includes a file of an unknown format, in any folder.
2. A preview never stands in for my raw file, in the backup or among the rejects.
3. Two of my exposures are never taken for one just because they share a filename or a second.
4. A card is never cleared while I've rejected an exposure's raw files, but not its picture, and
   that picture's only upload is known to be bad. No other file on my cards hides that upload,
   unless the upload is that file's good backup.

### Edits
5. A copy elsewhere in the backup never hides an edit that's newer than the one beside its photo's
   backup.
6. Another photo's edit on my cards never passes for a later version of mine.

### Verdicts
7. A card whose files are all backed up or rejected is cleared, however I renamed them. The
   exception is an edit whose copy may be another's. That's a copy which lies only beside another
   photo, or is out of place when the backup has a version of the edit, or is rejected alone under
   another name when a second edit on the card has its bytes.
8. A Sony card is never held just because the camera's index files have no backup.
9. Every original at risk is named, and so is every edit that's newer than its backup.

### Folders and listings
10. A listing that can't be understood clears no card.
11. A card's folder is never cleared, and no listing is printed, unless every file in it was read to
    its end, apart from those that README.md says are left out.
12. A card's own file never passes for its backup or its rejection through a symbolic link or
    overlapping folders.
13. A copy in the backup's trash never clears a card.
14. The command never changes or deletes a file.

## Other rules

### Kinds of file
- src/files.stet lists the extensions of raw files, pictures and edits. An *image* is any original
  or preview, even a video or a voice memo.
- Files are grouped and paired without regard to ASCII case or the kind of slash in their names.
- A picture beside an empty raw file is an original, and is paired like one.
- The row of a Sony card's housekeeping still has to be valid, and its checksum still says which
  kind the listing has.

### Backups and rejects
- A known size and checksum are believed, even of a backup that's named `x.CR3.partial`, or one that
  a second row lists in another case with another size.
- A file that's both backed up and rejected counts as backed up.

### Bad uploads
- A bad upload is paired with its original by the checksum. Otherwise it needs the same format,
  camera and second, and also one of these: the same name, the name of the backup of another of the
  exposure's images, or a fraction of a second or a shot number that fits no other frame on the
  cards. With less than that, the original is missing, and a smaller upload may be named as
  "perhaps truncated".
- A good backup of any file on the cards is never paired by its capture details with another file.
- A kept picture is paired more readily, as README.md says, but an upload that the rule above pairs
  with it is the one named. That upload may be truncated, different or unverified. If the picture
  has no checksum on the card, only an upload of another size counts. The exposure's edits are
  judged as if the picture were still a preview.
- Any other truncated preview is listed, but holds no card.

### Which image an edit belongs to
- An edit belongs to the image that it's named after, and to the raw file if there's a choice.
- It's *loose* if that gives no exposure or several, as for a photo with a voice memo, or if their
  capture details disagree, even just by one having a zone. A loose edit belongs to no image. One
  that's named after no image is an *orphan*.
- An edit among the rejects belongs only to an image in the same listing, since file numbers repeat.

### An edit's versions
- An edit in the backup is *in place* if it's named after the backup of my edit's image, in the way
  that my edit is named after that image. So `x.xmp`, `x.CR3.xmp`, `x.MOV.xmp` and `x.pp3` never
  stand for each other. Once an exposure is rejected, any image that my edit is named after will do.
- An edit in place is a *version* of mine if it belongs to that backup. If it doesn't, it may be
  another photo's, so it's a version only in these cases:

  | The edit in place | It's a version if |
  |-|-|
  | is loose, and shared with another exposure | it isn't later than mine |
  | belongs to a raw file that shares its name | it's older than mine, and not if the times can't be ordered |
  | differs from the backup by a zone on just one capture time, and not by camera or shot number | it's older than mine |

- A later file is no version if it has the size and checksum of a different edit on any card, unless
  every edit with those bytes belongs to the same image as mine, by its size and checksum. Empty
  images are never the same.
- A loose edit on a card has no versions.
- A time with a zone is never compared with one that has none.

### When an edit is safe
The first of these that applies decides. An edit that's held with no version has "no backup".
- **It's given up** if it's among the rejects alone, as README.md says. A second edit on the card
  with its bytes makes the name necessary even if that one is backed up, and the name may be in any
  folder. If it's there with its image, it's given up only if that image has no backup, and never
  if it's an orphan on the card.
- **An exact copy in place saves it,** even if a raw file shares that copy's name, or its capture
  time has a zone.
- **If it has versions,** it's saved by one that's later and no smaller, though the two may have
  been changed separately. A smaller one could be a truncated upload. Otherwise it's held.
- **It's held by rule 5** if it's loose, and newer than an edit in place for an image that it could
  be of. The same goes for any edit and the images that only a zone parts from it, unless one of
  those has an exact copy in place.
- **It's let go** if all of its exposure's originals are rejected.
- **A copy elsewhere saves it,** if that's an orphan, or lies beside the backup of its image or of
  an original of its exposure. If none of those has a backup, or the edit is an orphan on the card,
  a copy anywhere will do. Otherwise it's held.

A preview that's listed with the checksum of no bytes changes the last two. A file in the backup
with the same size and checksum is no backup, but the preview isn't taken to have none. So the edit
isn't let go if a version beside that file wouldn't save it, and a copy beside another photo doesn't
count.

### Listings
- One bad row, or a path that's listed twice, stops the run with no verdicts.
- A bad or repeated row in the backup's trash doesn't stop the run. One that isn't valid CSV still
  does, as its path can't be trusted.
- Two rows whose paths differ only in case or slashes are two files, since a backup can hold both.
- A listing's cells lose the spaces around them. So a folder is refused, as its listing would be, if
  that leaves a path blank or `-`, or makes two the same. `--list` still prints it.
- The report shows control characters in a name as U+FFFD.

### Folders
- A folder is left out only if its name is spelled exactly, with the same capitals. A file with such
  a name is listed. The name of something that's left out needn't be UTF-8.
- A file that disappears while its folder is being read is refused as unreadable.
- A file's time is blank if it's outside the years 0 to 9999.

### Capture details in a folder's files
- An EXIF value is damaged if it isn't printable UTF-8, or is longer than the 65,535 bytes that a
  JPEG could hold. A time has to be a real one, and a fraction that isn't all digits is dropped.
- A detail that isn't in the EXIF directory is taken from the file's main one, where DNG may put it.
- If the serial number is cut off or damaged, but the model survives, `camera` is the model. Such an
  upload seems to be another camera's, so its original is reported as missing, and not as truncated.
