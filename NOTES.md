# Notes

## Open questions about the spec
- **Does an edit that's newer than its backup hold a card?** The spec only asks for it to be listed,
  but wiping would lose it. So the card isn't cleared, and gets a verdict of its own, which says
  that the originals are safe.
- **How is a file explicitly rejected?** By a listing of the rejects, matched by size and checksum.
  A name isn't enough: it changes in the rename, and comes round again on the next shoot.
- **What's an original, besides a raw file?** Anything that isn't known to be a preview, an editing
  file or housekeeping. That takes in videos, unknown formats and JPEGs that have no raw file.
- **Is an empty card listing cleared?** No. A card that wasn't mounted gives the same listing.

## Rules that must always hold
1. I'm never told to wipe a card that holds an original which I haven't rejected, and which has no
   backup of the same size and checksum.
2. A preview never stands in for my raw file, in the backup or among the rejects.
3. Two of my exposures are never taken for one just because they share a filename or a second.
4. A card whose files are all backed up or rejected is cleared, however I renamed them.
5. Every original at risk is named, and so is every edit that's newer than its backup.
6. A listing that can't be understood clears no card.
7. The command never changes or deletes a file.
