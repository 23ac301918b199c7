// Compares an edit with its versions in the backup, and says why its work would be lost.
import ./edit_terms
import ./files { File, is_later }

// All but the first hold the backup's latest version of the edit.
pub type Worry =
  | no_backup
  | newer(File)
  | maybe_truncated(File)
  | unordered(File)  // The two differ, and their times don't say which came first.

pub data UnsavedEdit { file: File, worry: Worry }

// Returns none if one of the versions saves the edit.
pub fn compare(file: File, versions: [File]) -> Worry? {
  // An edit that's later than all of its versions is never let go.
  claim if every version in versions { is_later(file, version) } {
    result is some(:newer(_) | :no_backup)
  }

  claim edit_terms.follows_from(result, file, versions)

  if versions.any(version => replaces(version, file)) { return none }
  var latest = versions.first() else return :no_backup
  for version in versions {
    if is_later(version, latest) { latest = version }
  }

  if is_later(file, latest) { return :newer(latest) }
  if latest.size < file.size { :maybe_truncated(latest) } else { :unordered(latest) }
}

// An interrupted upload is often dated when it stopped, so a smaller file isn't trusted.
pub fn replaces(version: File, file: File) -> Bool {
  is_later(version, file) and version.size >= file.size
}
