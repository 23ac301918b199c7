// Knows the folders in which systems keep deleted files. A copy there is no backup.
import ./files
import ./terms

// Whether the path leads through a trash folder. One that ends in a slash is a folder's own.
pub fn holds(path: Str) -> Bool {
  claim result == terms.is_in_trash(path)

  (folders, some(_)) = files.normalized(path).cut_last('/') else return false
  folders.split('/').any(is_trash_name)
}

fn is_trash_name(name: Str) -> Bool {
  claim result == terms.names_trash(name)

  if name.strip_prefix(".trash-") is some(user) {
    return user != "" and user.bytes.all(byte => byte.is_digit())
  }

  name is ".trash" | ".trashes" | "$recycle.bin"
}
