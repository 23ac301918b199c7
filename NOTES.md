# Notes

## Open questions about the spec
- **Does an edit that's newer than its backup hold a card?** The spec only asks for it to be listed,
  but wiping would lose it. So the card isn't cleared, and gets a verdict of its own, which says
  that the originals are safe.
- **Is an edit backed up if its bytes are only beside another photo?** No, since many edits have the
  same bytes. So renaming an edit after another exposure holds the card, in spite of rule 4.
- **Does rejecting a raw file give up its edits?** Only if the exposure has no other original that's
  kept, or the edit is rejected with it. An edit that's newer than the one beside its kept picture's
  backup is still named, and holds the card.
- **How is a file explicitly rejected?** By a listing of the rejects, matched by size and checksum.
  A name isn't enough: it changes in the rename, and comes round again on the next shoot.
- **What's an original, besides a raw file?** Anything that isn't known to be a preview, an editing
  file or housekeeping. That takes in videos, unknown formats and JPEGs that have no raw file.
- **Is an empty card listing cleared?** No, and nor is one that has only housekeeping. A card that
  wasn't mounted gives the same listing.
- **Should one orphan edit vouch for every edit with its bytes?** It does, even for one that's newer
  than the edit beside its photo's backup. So a leftover `old.xmp` in the backup, or one edit that's
  rejected alone, can clear a card of other five-star ratings. The alternative is to count only
  copies beside the photo, and then edits couldn't be kept in their own folder or rejected alone.
- **Is `1.xmp` saved by an `x.JPG.xmp` of the same exposure with the same bytes?** Yes, even if
  `x.xmp` is older. The alternative is to ask for a copy that's named in the same way.
- **Does a later edit in the backup replace the card's?** Yes, if it's no smaller, though the two
  may have been changed separately. The alternative is to hold the card whenever they differ.
- **Is a preview ever worth a card?** No, even if it was retouched on the card, or if its raw file is
  rejected and its own upload is truncated, so that no whole image is left. The alternative is to
  hold the card when a preview's upload differs from it.
- **What if a card's listing was cut short?** If it ends with a whole row, the card is judged by the
  rows that are there, and can be cleared. A count of files in the listing would catch that.
- **Are a size and a checksum always to be believed?** Yes, even the checksum of no bytes on a file
  that isn't empty, a backup that's named `x.CR3.partial`, or one that a second row lists in another
  case with another size. The alternative is to call those unverified.
- **Should these edits hold a card as having "no backup"?** They do: a loose edit that differs from
  its backup, and an orphan on the card that's among the rejects with its image. An edit is loose
  even if its capture time differs from its image's only by having a zone. Letting them go would
  mean guessing which photo they belong to.

## Rules that must always hold
1. I'm never told to wipe a card that holds an original which I haven't rejected, and which has no
   backup of the same size and checksum.
2. A preview never stands in for my raw file, in the backup or among the rejects.
3. Two of my exposures are never taken for one just because they share a filename or a second.
4. A card whose files are all backed up or rejected is cleared, however I renamed them.
5. Every original at risk is named, and so is every edit that's newer than its backup.
6. A listing that can't be understood clears no card.
7. The command never changes or deletes a file.

## Other rules
- Housekeeping is `*.CTG`, `*.DSC`, `._*`, `.DS_Store` and `Thumbs.db`. It needs no backup.
  src/files.stet lists the extensions of raw files, pictures and editing files.
- Files are grouped and paired without regard to ASCII case or the kind of slash in their names.
- A picture is a preview only beside a raw file that isn't empty, with the same folder, name and
  capture details. A preview needs no backup, and a truncated one is listed but holds no card.
- An unknown checksum matches nothing, and one of all zeros is unknown.
- A file that's both backed up and rejected counts as backed up.
- A bad upload is paired with its original by the checksum. Otherwise it needs the same format,
  camera and second, and also one of these: the same name, the name of the preview's backup, or a
  fraction of a second or a shot number that fits no other frame on the cards. With less than that,
  the original is missing, and a smaller upload may be named as "perhaps truncated".
- A good backup of any file on the cards is never paired by its capture details with another file.
- An editing file belongs to the image that it's named after, and to the raw file if there's a
  choice. It's loose if that gives no exposure or several, or if their capture details disagree.
- An edit is saved by a copy beside its original's backup, or by an orphan copy, which is one that's
  named after no image. A later version that's no smaller also saves it. A smaller one could be a
  truncated upload, so doesn't.
- A loose edit on a card has no versions. One in the backup may be another photo's, so it can be an
  earlier version, but never a later one.
- A version of an edit belongs to the backup of the same image, and is named after it in the same
  way. So `x.xmp`, `x.CR3.xmp`, `x.MOV.xmp` and `x.pp3` never replace each other. Once an exposure
  is rejected, its edit can have versions beside the backup of any image that it's named after.
- An edit that's an orphan on the card, or whose image has no backup, is saved by a copy anywhere in
  the backup.
- To give up an edit and keep its original, list just the edit among the rejects. If it's listed
  there with its image, it's given up only if that image has no backup.
- An edit among the rejects belongs only to an image in the same listing, since file numbers repeat.
- A time with a zone is never compared with one that has none.
- One bad row, or a path that's listed twice, stops the run with no verdicts. So does giving the
  same file as a card and as the backup or the rejects.
- Two rows whose paths differ only in case or slashes are two files, since a backup can hold both.
- Control characters in a name are shown as U+FFFD.
