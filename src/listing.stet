// Reads a listing: CSV with a header, and a row for each file.
import csv
import ./capture { Capture, Stamp }
import ./files { File }
import ./rows { Row }
import ./terms
import ./trash

pub data InvalidListing { line: Int, reason: Text }

// Fails at the first mistake, since a row that was skipped could be an original with no backup.
// Only the backup's trash is skipped, whatever its other cells hold.
pub fn parse(text: Str, is_backup: Bool = false) -> List<File> fails InvalidListing {
  claim if succeeds {
    rows.is_listing_of(text, is_backup, result) and has_no_path_twice(result)
  }

  claim if succeeds and is_backup { terms.has_no_trash(result) }

  read_rows(text, is_backup) catch csv.ParseError(e) {
    fail InvalidListing { line: e.line, reason: "{e.kind.message()}" }
  }
}

fn read_rows(text: Str, is_backup: Bool) -> List<File> {
  claim if succeeds {
    rows.is_listing_of(text, is_backup, result) and has_no_path_twice(result)
  }

  claim if succeeds and is_backup { terms.has_no_trash(result) }

  var reader = csv.named_reader(text, ',')
  reader.rename_columns(name => name.trim().lower_ascii())
  for column in ["path", "size", "checksum"] {
    if not reader.names.has(column) { fail invalid(reader, "there's no {column} column") }
  }

  spec lines = csv.table_of(csv.without_bom(text, true), ',')
  prove lines.size > 0 and lines[1..] == csv.table_of(reader.remaining(), ',')
  prove cells_of(reader).headings == rows.headings_of(lines[0])
  var listed = List<File>(), line_of = Map<Text, Int>()
  spec var done = 1
  while reader.next() {
    invariant reader.separator_byte() == ',' and not reader.is_exact()
    invariant 1 <= done <= lines.size
    invariant cells_of(reader).headings == rows.headings_of(lines[0])
    invariant lines[done..] == csv.table_of(reader.remaining(), ',')
    invariant rows.are_rows_of(rows.headings_of(lines[0]), lines[1..done], is_backup, listed)
    invariant if is_backup { terms.has_no_trash(listed) }
    invariant has_no_path_twice(listed) and every file in listed { line_of.has(file.path) }

    prove cells_of(reader).cells == lines[done]
    spec done += 1
    if is_backup and cell(reader, "path") is some(path) and trash.holds(path) { continue }
    file = read_file(reader)

    // One of the two rows would be stale, and could vouch for a backup that's been overwritten.
    if line_of.put(file.path, reader.line) is some(earlier) {
      fail invalid(reader, "{file.path} is already listed on line {earlier}")
    }

    listed.push(file)
  }

  listed
}

fn read_file(row: csv.Reader) -> File {
  claim if succeeds { cells_of(row).describes(result) }

  path = cell(row, "path") else fail invalid(row, "the path is blank")
  size = read_size(row) else fail invalid(row, "the size isn't a whole number of bytes")
  files.new(path, size, read_checksum(row), read_capture(row), read_time(row, "modified"))
}

fn read_size(row: csv.Reader) -> Size? {
  claim if result is some(size) { cells_of(row).gives_size(size) }

  Size.of(try (try cell(row, "size")).to_u64())
}

// Raw files often have the same size, so a placeholder such as ERROR or 0 must never match itself.
fn read_checksum(row: csv.Reader) -> Text? {
  claim if succeeds { cells_of(row).gives_checksum(result) }

  digits = try cell(row, "checksum")
  if digits.bytes.any(digit => digit.to_digit(16) is none) {
    fail invalid(row, "the checksum isn't hexadecimal (leave it blank if it's unknown)")
  }

  if digits.bytes.all(digit => digit == '0') { none } else { digits.lower_ascii() }
}

fn read_capture(row: csv.Reader) -> Capture? {
  claim if succeeds { cells_of(row).gives_capture(result) }

  taken = try read_time(row, "captured")
  Capture { camera: try cell(row, "camera"), taken, shot: cell(row, "shot") }
}

fn read_time(row: csv.Reader, column: Str) -> Stamp? {
  claim if succeeds { cells_of(row).gives_time(column, result) }

  text = try cell(row, column)
  if text == "0000:00:00 00:00:00" { return none }  // A camera whose clock was never set.
  Stamp.parse(text) else fail invalid(row, "{column} isn't a time such as 2026-06-20 14:30:05")
}

// Returns none if the column is absent, or the cell is blank or holds exiftool's dash.
fn cell(row: csv.Reader, column: Str) -> Str? {
  from row
  claim (result else "").bytes == cells_of(row).cell(column) and result != ""

  text = (try row.get(column)).trim()
  if text == "" or text == "-" { none } else { text }
}

fn invalid(row: csv.Reader, reason: Str) -> InvalidListing {
  InvalidListing { line: row.line, reason }
}

spec fn cells_of(row: csv.Reader) -> Row {
  Row { headings: row.names.map(name => name.bytes), cells: row.row.map(text => text.bytes) }
}

pub spec fn has_no_path_twice(listed: [File]) -> Bool {
  every later in 0..listed.size {
    every earlier in 0..later { listed[earlier].path != listed[later].path }
  }
}
