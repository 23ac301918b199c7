// Short ways for tests to write listings.
import ./files { File }
import ./listing

// Each row is `path size checksum camera captured modified`, and may stop after the checksum.
// `captured` is the seconds past 14:30, `modified` is a day in July, and a dash is a blank.
pub fn csv_of(rows: [Str]) -> Text {
  var text = "path,size,checksum,camera,captured,modified\n"
  for row in rows {
    var cells = row.words().map(word => "{word}")
    cells.grow_to(6, "-")
    if cells[4] != "-" { cells[4] = "2026-06-20 14:30:{cells[4]}" }
    if cells[5] != "-" { cells[5] = "2026-07-{cells[5]} 12:00:00" }
    text.add("{cells.join(",")}\n")
  }

  text
}

pub fn listed(rows: [Str]) -> List<File> { listing.parse(csv_of(rows)) }

pub fn paths(some_files: [File]) -> Text { some_files.map(file => file.path).join(" ") }

// The MD5, SHA-1 and SHA-256 of no bytes.
pub const empty_checksums: List<Text> = [
  "d41d8cd98f00b204e9800998ecf8427e",
  "da39a3ee5e6b4b0d3255bfef95601890afd80709",
  "e3b0c44298fc1c149afbf4c8996fb92427ae41e4649b934ca495991b7852b855",
]
