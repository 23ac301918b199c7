# Notes

## Open questions about the spec
- **Should an edit that shares a raw file's name be a JPEG's version when the times can't be
  ordered?** The ticket covers an older one, a later one and an exact copy. One with the same time,
  or none, is still no version, so a copy elsewhere can save the card's edit.

## Rules that must always hold
1. I'm never told to wipe a card that holds an original which I haven't rejected, and which has no
   backup of the same size and checksum.
2. A preview never stands in for my raw file, in the backup or among the rejects.
3. Two of my exposures are never taken for one just because they share a filename or a second.
4. A card whose files are all backed up or rejected is cleared, however I renamed them. The
   exception is an edit whose copy may be another's. That's a copy which lies only beside another
   photo, or is out of place when the backup has a version of the edit, or is rejected alone under
   another name when a second edit on the card has its bytes.
5. Every original at risk is named, and so is every edit that's newer than its backup.
6. A listing that can't be understood clears no card.
7. The command never changes or deletes a file.
8. A copy elsewhere in the backup never hides an edit that's newer than the one beside its photo's
   backup.
9. A card is never cleared while I've rejected an exposure's raw files, but not its picture, and
   that picture's only upload is known to be bad.
10. A card's folder is never cleared, and no listing is printed, unless every file in it was read to
    its end, apart from those that README.md says are left out.
11. A card's own file never passes for its backup or its rejection through a symbolic link or
    overlapping folders.
12. A copy in the backup's trash never clears a card.
13. A Sony card is never held just because the camera's index files have no backup.
14. Sony's housekeeping changes no answer in a run whose cards have neither `AVF_INFO` nor `PRIVATE`.
15. No card is cleared while a file of an unknown format on it, in any folder, is neither rejected
    nor backed up outside the trash.
16. No other file on my cards hides the bad upload of a picture whose raw files I rejected, unless
    the upload is that file's good backup.
17. Another photo's edit on my cards never passes for a later version of mine.

## Other rules
- An original is anything that isn't known to be a preview, an editing file or housekeeping. That
  takes in videos, unknown formats and JPEGs that have no raw file.
- A file is rejected by its size and checksum. A name isn't enough: it changes in the rename, and
  comes round again on the next shoot.
- A card listing that's empty, or has only housekeeping, isn't cleared. A card that wasn't mounted
  gives the same listing.
- A card listing that's cut off after a whole row is judged by the rows that are there.
- Housekeeping is `*.CTG`, `*.DSC`, `._*`, `.DS_Store` and `Thumbs.db`. It needs no backup.
  src/files.stet lists the extensions of raw files, pictures and editing files.
- On a card, a file whose listed path begins with `AVF_INFO/` or `PRIVATE/` is housekeeping too,
  if it's one of the indexes, logs or thumbnails that README.md sets out. Its row still has to be
  valid, and its checksum still says which kind the listing has.
- Videos, sound, photos and editing files in those two folders are judged like any others. That
  takes in the proxy videos in `PRIVATE/M4ROOT/SUB`, since one may be all that's left of its clip.
  Reject them to let them go.
- Files are grouped and paired without regard to ASCII case or the kind of slash in their names.
- A picture is a preview only beside a raw file that isn't empty, with the same folder, name and
  capture details. A preview needs no backup, even if it was retouched on the card.
- When all of an exposure's raw files are rejected, a preview that's neither backed up nor rejected,
  and is paired with an upload that's truncated, different or unverified, is counted and listed as
  an original at risk. If it has no checksum on the card, only an upload of another size counts. The
  exposure's edits are judged as if it were still a preview. Any other truncated preview is listed,
  but holds no card.
- An unknown checksum matches nothing, and one of all zeros is unknown. So is the MD5, SHA-1 or
  SHA-256 of no bytes, on a file that isn't empty.
- A file in the backup that shares a preview's size and checksum of no bytes is no backup, but the
  preview isn't taken to have none. So a copy of its edit beside another photo doesn't count, and a
  rejected exposure's edit isn't let go if a version beside that file wouldn't save it. The edit is
  listed as having "no backup".
- A preview's blank or all-zero checksum doesn't protect its edit in that way. With the raw file
  rejected, the preview's backup isn't found, and a newer edit is let go.
- Any other size and checksum are believed, even of a backup that's named `x.CR3.partial`, or one
  that a second row lists in another case with another size.
- A file that's both backed up and rejected counts as backed up.
- A bad upload is paired with its original by the checksum. Otherwise it needs the same format,
  camera and second, and also one of these: the same name, the name of the preview's backup, or a
  fraction of a second or a shot number that fits no other frame on the cards. With less than that,
  the original is missing, and a smaller upload may be named as "perhaps truncated".
- For a preview whose raw files are all rejected, a fraction of a second or a shot number is enough,
  whatever else the upload fits. If another upload is paired with it by the rule above, that's the
  one named. A picture whose raw file is empty is an original, and is paired like one.
- A good backup of any file on the cards is never paired by its capture details with another file.
- An edit that isn't saved or given up holds its card, with a verdict that says the originals are
  safe.
- An editing file belongs to the image that it's named after, and to the raw file if there's a
  choice. It's loose if that gives no exposure or several, or if their capture details disagree,
  even just by one having a zone.
- Once the backup has a version of an edit, a copy saves it only if it lies beside a backup of the
  same image, and is named after it in the same way.
- With no version, an edit is saved by any copy beside its original's backup, or by an orphan copy,
  which is one that's named after no image. A copy that's only beside another photo doesn't count.
- A later version that's no smaller also saves an edit, though the two may have been changed
  separately. A smaller one could be a truncated upload, so doesn't.
- A later file is no version if it has the size and checksum of a different edit on any card, unless
  both edits belong to the same image, by its size and checksum. A loose edit belongs to no image,
  and empty images are never the same. If several edits have those bytes, each has to be of that
  image.
- A loose edit on a card has no versions. One in the backup may be another photo's, so it can be an
  earlier version, but never a later one.
- An older edit that's named in the same way after my image's backup is a version, even if a raw
  file shares that name, and an exact copy in that place saves my edit. With such a raw file, any
  other edit there may be its own, so is no version.
- Rule 8 holds for a loose edit too, such as that of a photo with a voice memo. If it's newer than
  one that's named in the same way after the backup of an image that it could be of, only a copy
  that's named like that saves it. A leftover copy elsewhere doesn't, and the card is held.
- Rule 8 holds as well when an edit's capture time has a zone and its image's has none, or the other
  way round, unless their cameras or shot numbers differ. In the backup, such an edit can be an
  older version or a copy in place. On a card, it's held as having "no backup" if it's newer than
  the edit beside that image's backup, and has no copy in place.
- A loose edit that differs from its backup holds the card as having "no backup". So does an orphan
  on the card that's among the rejects with its image.
- A version of an edit belongs to the backup of the same image, and is named after it in the same
  way. So `x.xmp`, `x.CR3.xmp`, `x.MOV.xmp` and `x.pp3` never replace each other. Once an exposure
  is rejected, its edit can have versions beside the backup of any image that it's named after.
- An edit that's an orphan on the card, or whose image has no backup, is saved by a copy anywhere in
  the backup.
- Rejecting a raw file gives up its edit if the edit is rejected with it, or if the exposure has no
  other original that's kept and the backup has no version of the edit.
- To give up an edit and keep its original, list just the edit among the rejects. If it's listed
  there with its image, it's given up only if that image has no backup.
- An orphan among the rejects gives up an edit with its bytes only if it has that edit's file name,
  in any folder, or no other edit on that card has those bytes, even one that's backed up.
- An edit among the rejects belongs only to an image in the same listing, since file numbers repeat.
- A time with a zone is never compared with one that has none.
- One bad row, or a path that's listed twice, stops the run with no verdicts. So does giving the
  same file as a card and as the backup or the rejects.
- A bad or repeated row in the backup's trash doesn't stop the run. One that isn't valid CSV still
  does, as its path can't be trusted.
- Two rows whose paths differ only in case or slashes are two files, since a backup can hold both.
- Control characters in a name are shown as U+FFFD.
- Only the listed path says what's trash, and not where the backup's folder itself lies. A trash
  folder that's given as `--rejects` is a folder of rejects.
- A folder is left out only if its name is spelled exactly, with the same capitals. A file with such
  a name is listed. The name of something that's left out needn't be UTF-8.
- A hard link is a file of its own, even if it's to a card's file.
- A listing's cells lose the spaces around them, and `-` is unknown. So a folder is refused, as its
  listing would be, if that leaves a path blank or makes two the same. `--list` still prints it.
- A file that disappears while its folder is being read is refused as unreadable.
- A file's time is blank if it's outside the years 0 to 9999.
- An EXIF value is damaged if it isn't printable UTF-8, or is longer than the 65,535 bytes that a
  JPEG could hold. A time has to be a real one, and a fraction that isn't all digits is dropped.
- A detail that isn't in the EXIF directory is taken from the file's main one, where DNG may put it.
- If the serial number is cut off or damaged, but the model survives, `camera` is the model. Such an
  upload seems to be another camera's, so its original is reported as missing, and not as truncated.
