// Makes a folder's listing, by finding its files and reading each one to its end.
import csv
import io
import system { FileKind, FileTime, Stat }
import time
import ./checksums { Algorithm, Checksum }
import ./exif { Span }
import ./formats
import ./terms
import ./trash

const piece_size = 1 << 18

// `name` is how the system spells the path, which differs only for a few private-use characters.
pub data Found { name: Text, path: Text }

// What's below a folder. The files are sorted by path.
pub data Tree { files: List<Found>, folders: Set<Identity> }

// This is the same for a folder however it's reached, as by other capitals or a second mount.
pub data Identity { device: Int, inode: Int }

pub fn Tree.overlaps(self, other: Tree) -> Bool { @folders.has_any(other.folders) }

pub fn walk(folder: Path, is_backup: Bool = false) -> Tree fails io.Error {
  // The top folder is entered, and so is each one in a folder that was. No file in them is lost.
  claim if succeeds { entries_in never failed and was_entered("", is_backup) }
  claim if succeeds {
    every entries_in(_, _, _) returned entries {
      (every file in entries.files { result.files.has(file) })
        and every name in entries.folders { was_entered(name, is_backup) }
    }
  }

  top = io.Folder.open_to_read(folder)
  var found = List<Found>(), entered = Set<Identity>(), waiting: List<Text> = [""]
  while waiting.pop() is some(parent) {
    invariant entries_in never failed and (waiting.has("") or was_entered("", is_backup))
    invariant every entries_in(_, _, _) returned entries {
      (every file in entries.files { found.has(file) })
        and every name in entries.folders { waiting.has(name) or was_entered(name, is_backup) }
    }

    Stat { device, inode, .. } = stat_of(top, parent)
    entered.add(Identity { device, inode })
    entries = entries_in(top, parent, is_backup)
    found.extend(entries.files)
    waiting.extend(entries.folders)
  }

  found.sort_by(file => file.path[..])
  Tree { files: found, folders: entered }
}

spec fn was_entered(name: Str, is_backup: Bool) -> Bool {
  any entries_in(_, parent, skips_trash) returned _ { parent == name and skips_trash == is_backup }
}

data Entries { files: List<Found>, folders: List<Text> }

// This doesn't use `list` or `walk` of io, which pass over a name that a damaged card can't look
// up.
fn entries_in(top: io.Folder, parent: Str, is_backup: Bool) -> Entries fails io.Error {
  // Every name in the folder is looked up, and is kept unless it's to be left out.
  claim if succeeds {
    any io.Folder.list_names(_, listed) returned children {
      listed == parent and every child in children {
        any stat_of(_, name) returned stat {
          name == joined(parent, child) and result.accounts_for(name, stat.kind, is_backup)
        }
      }
    }
  }

  var entries = Entries { files: [], folders: [] }
  children = top.list_names(parent)
  for index, child in children {
    invariant every earlier in children[..index] {
      any stat_of(_, name) returned stat {
        name == joined(parent, earlier) and entries.accounts_for(name, stat.kind, is_backup)
      }
    }

    name = joined(parent, child)
    kind = stat_of(top, name).kind
    if is_left_out(name, kind, is_backup) { continue }

    path =
      system.raw_name_bytes(name).into_text() else fail top.error("{name} (its name)", :not_utf8)
    if kind is :folder {
      entries.folders.push(name)
    } else {
      entries.files.push(Found { name, path })
    }
  }

  entries
}

spec fn Entries.accounts_for(self, name: Text, kind: FileKind, is_backup: Bool) -> Bool {
  terms.is_left_out(name, kind, is_backup)
    or if kind is :folder {
      @folders.has(name)
    } else {
      any file in @files { file.name == name }
    }
}

fn joined(parent: Str, child: Str) -> Text {
  if parent == "" { child } else { "{parent}/{child}" }
}

fn stat_of(top: io.Folder, name: Str) -> Stat fails io.Error {
  top.stat(name) else fail top.error(name, :missing)
}

fn is_left_out(name: Str, kind: FileKind, is_backup: Bool) -> Bool {
  match kind {
    :link | :pipe | :socket | :char_device | :block_device => true
    :folder => name is ".fseventsd" | ".Spotlight-V100" | "System Volume Information"
      or (is_backup and trash.holds("{name}/"))
    :file | :unknown => false
  }
}

// `tree` is what `walk` found in the folder.
pub fn listing_of(folder: Path, tree: Tree, algorithm: Algorithm) -> Text fails io.Error {
  // Below its header, the listing has the row that was read for each file, and no other.
  claim if succeeds {
    lines = csv.table_of(result, ',')
    lines.size == tree.files.size + 1 and every index, file in tree.files {
      any row_of(_, found, used) returned row {
        found == file
          and used == algorithm
          and lines[index + 1].size == row.size
          and every column, cell in row { lines[index + 1][column] == cell.bytes }
      }
    }
  }

  top = io.Folder.open_to_read(folder)
  var rows: List<List<Text>> = [
    ["path", "size", "checksum", "camera", "captured", "shot", "modified"],
  ]
  for done, found in tree.files {
    invariant every index in 0..done {
      any row_of(_, file, used) returned row {
        file == tree.files[index] and used == algorithm and row == rows[index + 1]
      }
    }

    rows.push(row_of(top, found, algorithm))
  }

  text = csv_of(rows)
  proof csv.written_table_reads_back(text, rows, ',', false)
  text
}

fn csv_of(rows: [List<Text>]) -> Text {
  proved require every row in rows { row.size > 0 }
  claim csv.is_written_table(result, rows, ',', false)

  var writer = csv.Writer.for_programs(',', line_ending: :lf)
  for index, row in rows {
    spec earlier = writer.pending_text()
    writer.write_row(row)
    proof csv.written_table_grows(writer.pending_text(), earlier, rows, index, writer)
  }

  writer.take_text()
}

fn row_of(top: io.Folder, found: Found, algorithm: Algorithm) -> List<Text> fails io.Error {
  claim if succeeds {
    result.size == 7
      and result[0] == found.path
      and any checksum_of(file, size, used) returned checksum {
        (any io.Folder.open(_, name) returned opened {
          name == found.name and opened.name == file.name
        })
          and used == algorithm
          and result[1] == "{size}"
          and result[2] == checksum.hex()
      }
  }

  file = top.open(found.name)
  size = file.size()
  modified = utc_text(file.stat().modified) else ""
  details = formats.details_of(size, span => bytes_at(span, file))
  checksum = checksum_of(file, size, algorithm).hex()
  [found.path, "{size}", checksum, details.camera else "", details.captured else "", "", modified]
}

// The span was inside the file when that was opened.
fn bytes_at(span: Span, file: io.File) -> List<u8> fails io.Error {
  file.read_exact(span.start, span.size) else fail file.error(:changed)
}

// Fails unless the file has `size` bytes, both as it's read and afterwards.
fn checksum_of(file: io.File, size: Size, algorithm: Algorithm) -> Checksum fails io.Error {
  // The checksum is of the whole file, and the size is its size.
  claim never uses files except [files.read]
  claim if succeeds { io.File.read_at never failed and result.added.size == size }
  claim every contents: List<u8> {
    if succeeds and io.holds(file.name, contents) { result.added == contents }
  }

  var checksum = Checksum.new(algorithm), at = 0
  var piece = List.filled(size.clamp(1, piece_size), u8(0))

  // A file that keeps growing would never end, so stop once it's past its size.
  while at <= size {
    invariant checksum.added.size == at
    invariant every contents: List<u8> {
      if io.holds(file.name, contents) { at <= contents.size and checksum.added == contents[..at] }
    }

    count = file.read_at(at, edit piece)
    if count == 0 { break }
    checksum.add(piece[..count])
    at += count
  }

  if at != size or file.size() != size { fail file.error(:changed) }
  checksum
}

// Returns none for a year that doesn't fit in four digits.
fn utc_text(modified: FileTime) -> Text? {
  if not (time.min_millis / 1000 <= modified.seconds <= time.max_millis / 1000) { return none }
  stamp = time.format(Moment.from_seconds(modified.seconds))
  "{stamp[..10]} {stamp[11..19]}Z"
}
