// Finds the editing files whose work would be lost with the card.
import ./copies { Copies }
import ./exposures { Exposure }
import ./files { File }

// All but the first hold the backup's latest version of the edit.
pub type Worry =
  | no_backup
  | newer(File)
  | maybe_truncated(File)
  | unordered(File)  // The two differ, and their times don't say which came first.

pub data UnsavedEdit { file: File, worry: Worry }

// The editing files of the backup, or of the rejects. Two photos can have editing files with the
// same bytes, so they're looked up by the image that they lie beside.
pub type SavedEdits { by_image: Map<File, Frozen<Exposure>>, loose: Copies }

pub fn SavedEdits.new(listed: [File]) -> SavedEdits {
  grouping = exposures.group(listed)
  var by_image = Map<File, Frozen<Exposure>>()
  for exposure in grouping.exposures {
    if exposure.edits.is_empty() { continue }
    shared_exposure = Frozen.of(exposure)
    for image in exposure.originals + exposure.previews { by_image[image] = shared_exposure }
  }

  SavedEdits { by_image, loose: Copies.new(grouping.loose_edits) }
}

pub fn SavedEdits.has_loose_copy(self, file: File) -> Bool { @loose.has(file) }

pub fn SavedEdits.has_copy_beside(self, home: File, file: File) -> Bool {
  exposure = @by_image.get(home) else return false
  exposure.edits.any(other => is_copy(other, file))
}

// `file` is an edit of `subject`, which was uploaded as `home`. One exposure may have IMG_1.xmp,
// IMG_1.CR3.xmp, IMG_1.MOV.xmp and IMG_1.pp3, and none is a version of another.
pub fn SavedEdits.versions_of(self, file: File, subject: File, home: File) -> List<File> {
  exposure = @by_image.get(home) else return []
  exposure.edits.filter(other => {
    other.extension == file.extension
      and (other.base == home.base) == (file.base == subject.base)
      and exposure.subjects_of(other).has(home)
  })
}

fn is_copy(other: File, file: File) -> Bool {
  file.checksum is not none and other.checksum == file.checksum and other.size == file.size
}

pub fn worry_about(file: File, versions: [File]) -> Worry? {
  // An edit that's later than all of its versions is never let go.
  claim if every version in versions { is_later(file, version) } {
    result is some(:newer(_) | :no_backup)
  }

  if versions.any(version => replaces(version, file)) { return none }
  var latest = versions.first() else return :no_backup
  for version in versions {
    if is_later(version, latest) { latest = version }
  }

  if is_later(file, latest) { return :newer(latest) }
  if latest.size < file.size { :maybe_truncated(latest) } else { :unordered(latest) }
}

// An interrupted upload is often dated when it stopped, so a smaller file isn't trusted.
fn replaces(version: File, file: File) -> Bool {
  is_later(version, file) and version.size >= file.size
}

fn is_later(a: File, b: File) -> Bool {
  a.modified is some(first) and b.modified is some(second) and first.is_after(second)
}
