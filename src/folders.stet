// Makes a folder's listing, by finding its files and reading each one to its end.
import csv
import io
import system { FileKind, FileTime, Stat }
import time
import ./checksums { Algorithm, Checksum }
import ./exif { Span }
import ./formats
import ./trash

const piece_size = 1 << 18

// `name` is how the system spells the path, which differs only for a few private-use characters.
pub data Found { name: Text, path: Text }

// What's below a folder. The files are sorted by path.
pub data Tree { files: List<Found>, folders: Set<Identity> }

// This is the same for a folder however it's reached, as by other capitals or a second mount.
pub data Identity { device: Int, inode: Int }

pub fn Tree.overlaps(self, other: Tree) -> Bool { @folders.has_any(other.folders) }

// This doesn't use `io.walk`, which passes over an entry that a damaged card can't look up.
pub fn walk(folder: Path, is_backup: Bool = false) -> Tree fails io.Error {
  top = io.Folder.open_to_read(folder)
  var found = List<Found>(), entered = Set<Identity>(), waiting: List<Text> = [""]
  while waiting.pop() is some(parent) {
    Stat { device, inode, .. } = stat_of(top, parent)
    entered.add(Identity { device, inode })
    for child in top.list_names(parent) {
      name = if parent == "" { child } else { "{parent}/{child}" }
      kind = stat_of(top, name).kind
      if is_left_out(name, kind, is_backup) { continue }

      path =
        system.raw_name_bytes(name).into_text() else fail top.error("{name} (its name)", :not_utf8)
      if kind is :folder { waiting.push(name) } else { found.push(Found { name, path }) }
    }
  }

  found.sort_by(file => file.path[..])
  Tree { files: found, folders: entered }
}

fn stat_of(top: io.Folder, name: Str) -> Stat fails io.Error {
  top.stat(name) else fail top.error(name, :missing)
}

fn is_left_out(name: Str, kind: FileKind, is_backup: Bool) -> Bool {
  match kind {
    :link | :pipe | :socket | :char_device | :block_device => true
    :folder => name is ".fseventsd" | ".Spotlight-V100" | "System Volume Information"
      or (is_backup and trash.holds("{name}/"))
    :file | :unknown => false
  }
}

// `tree` is what `walk` found in the folder.
pub fn listing_of(folder: Path, tree: Tree, algorithm: Algorithm) -> Text fails io.Error {
  top = io.Folder.open_to_read(folder)
  var writer = csv.Writer.for_programs(',', line_ending: :lf)
  writer.write_row(["path", "size", "checksum", "camera", "captured", "shot", "modified"])
  for found in tree.files { writer.write_row(row_of(top, found, algorithm)) }

  writer.take_text()
}

fn row_of(top: io.Folder, found: Found, algorithm: Algorithm) -> List<Text> fails io.Error {
  file = top.open(found.name)
  size = file.size()
  modified = utc_text(file.stat().modified) else ""
  details = formats.details_of(size, span => bytes_at(span, file))
  checksum = checksum_of(file, size, algorithm).hex()
  [found.path, "{size}", checksum, details.camera else "", details.captured else "", "", modified]
}

// The span was inside the file when that was opened.
fn bytes_at(span: Span, file: io.File) -> List<u8> fails io.Error {
  file.read_exact(span.start, span.size) else fail file.error(:changed)
}

// Fails unless the file has `size` bytes, both as it's read and afterwards.
fn checksum_of(file: io.File, size: Size, algorithm: Algorithm) -> Checksum fails io.Error {
  var checksum = Checksum.new(algorithm), at = 0
  var piece = List.filled(size.clamp(1, piece_size), u8(0))

  // A file that keeps growing would never end, so stop once it's past its size.
  while at <= size {
    count = file.read_at(at, edit piece)
    if count == 0 { break }
    checksum.add(piece[..count])
    at += count
  }

  if at != size or file.size() != size { fail file.error(:changed) }
  checksum
}

// Returns none for a year that doesn't fit in four digits.
fn utc_text(modified: FileTime) -> Text? {
  if not (time.min_millis / 1000 <= modified.seconds <= time.max_millis / 1000) { return none }
  stamp = time.format(Moment.from_seconds(modified.seconds))
  "{stamp[..10]} {stamp[11..19]}Z"
}
