// Knows the folders in which systems keep deleted files. A copy there is no backup.
import ./terms

// Whether the path leads through a trash folder. One that ends in a slash is a folder's own.
pub fn holds(path: Str) -> Bool {
  claim result == terms.is_in_trash(path)

  var start = 0
  for end, byte in path.bytes {
    invariant 0 <= start <= end and (start == 0 or path.bytes[start - 1] is '/' | '\\')
    invariant every at in start..end { path.bytes[at] is not '/' | '\\' }

    if byte is not '/' | '\\' { continue }
    if is_trash_name(path.bytes[start..end].lower_ascii()) { return true }
    start = end + 1
  }

  false
}

fn is_trash_name(name: [u8]) -> Bool {
  claim result == terms.names_trash(name)

  if name.strip_prefix(".trash-") is some(user) {
    return user != "" and user.all(byte => byte.is_digit())
  }

  name == ".trash"
    or name == ".trashes"
    or name == "$recycle.bin"
    or name == "#recycle"
    or name == "@recycle"
    or name == ".recycle"
}
