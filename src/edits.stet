// Finds the editing files whose work would be lost with the card.
import ./copies { Copies }
import ./exposures
import ./files { File }

// All but the first hold the backup's latest version of the edit.
pub type Worry =
  | no_backup
  | newer(File)
  | maybe_truncated(File)
  | unordered(File)  // The two differ, and their times don't say which came first.

pub data UnsavedEdit { file: File, worry: Worry }

// Two photos can have editing files with the same bytes. So a copy that belongs to another
// exposure doesn't count, whether it's in the backup or among the rejects.
pub type SavedEdits {
  by_image_path: Map<Text, List<File>>,
  loose_in_backup: Copies,
  loose_in_rejects: Copies,
}

pub fn SavedEdits.new(backup: [File], rejects: [File]) -> SavedEdits {
  grouping = exposures.group(backup)
  var by_image_path = Map<Text, List<File>>()
  for exposure in grouping.exposures {
    if exposure.edits.is_empty() { continue }
    for image in exposure.originals + exposure.previews {
      by_image_path[image.path] = exposure.edits
    }
  }

  SavedEdits {
    by_image_path,
    loose_in_backup: Copies.new(grouping.loose_edits),
    loose_in_rejects: Copies.new(exposures.group(rejects).loose_edits),
  }
}

// `homes` are the files in the backup that the edit's exposure was uploaded as.
pub fn SavedEdits.unsaved(self, file: File, homes: [File], backup: Copies) -> UnsavedEdit? {
  if @loose_in_backup.has(file) { return none }
  if @loose_in_rejects.has(file) { return none }

  // With no exposure to look beside, the bytes are all that there is to save.
  if homes.is_empty() and backup.has(file) { return none }

  versions = homes.flat_map(home => @versions_beside(home, file))
  UnsavedEdit { file, worry: try worry_about(file, versions) }
}

// One exposure may have IMG_1.CR3.xmp, IMG_1.JPG.xmp and IMG_1.pp3, and none replaces another.
fn SavedEdits.versions_beside(self, home: File, file: File) -> List<File> {
  beside = @by_image_path.get(home.path) else return []
  beside.filter(other => {
    is_copy(other, file)
      or (other.extension == file.extension and other.named_format() == file.named_format())
  })
}

fn is_copy(other: File, file: File) -> Bool {
  file.checksum is not none and other.checksum == file.checksum and other.size == file.size
}

fn worry_about(file: File, versions: [File]) -> Worry? {
  // An edit that's later than all of its versions, and has the bytes of none, is never let go.
  claim if every version in versions {
    version.checksum != file.checksum and is_later(file, version)
  } {
    result is some(:newer(_) | :no_backup)
  }

  if versions.any(version => is_copy(version, file) or replaces(version, file)) { return none }
  var latest = versions.first() else return :no_backup
  for version in versions {
    if is_later(version, latest) { latest = version }
  }

  if is_later(file, latest) { return :newer(latest) }
  if latest.size < file.size { :maybe_truncated(latest) } else { :unordered(latest) }
}

// An interrupted upload is often dated when it stopped, so a smaller file isn't trusted.
fn replaces(version: File, file: File) -> Bool {
  is_later(version, file) and version.size >= file.size
}

fn is_later(a: File, b: File) -> Bool {
  a.modified is some(first) and b.modified is some(second) and first.is_after(second)
}
