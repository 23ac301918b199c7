// Short ways for tests to write listings, and to audit them.
import ./audit { Audit, Evidence }
import ./files { File }
import ./listing

// Each row is `path size checksum camera captured modified shot`, and may stop after the checksum.
// A dash is a blank, and %20 is a space in a path. `captured` is the seconds past 14:30 on the day
// of the wedding, 2026-06-20.
pub fn csv_of(rows: [Str]) -> Text {
  var text = "path,size,checksum,camera,captured,modified,shot\n"
  for row in rows {
    var cells = row.words().map(word => "{word}")
    cells.grow_to(7, "-")
    cells[0] = cells[0].replace("%20", " ")
    if cells[4] != "-" { cells[4] = "2026-06-20 14:30:{cells[4]}" }
    cells[5] = modified_cell(cells[5])
    text.add("{cells.join(",")}\n")
  }

  text
}

// A day such as 21 or 21Z stands for noon on that day in July. Anything else is written as it is.
fn modified_cell(word: Str) -> Text {
  if word.size is 2 | 3 { "2026-07-{word[..2]} 12:00:00{word[2..]}" } else { word }
}

pub fn listed(rows: [Str]) -> List<File> { listing.parse(csv_of(rows)) }

// Returns the audit of `card`, in a run that may have a second card.
pub fn audited(card: [Str], backup: [Str], rejects: [Str] = [], second_card: [Str] = []) -> Audit {
  Evidence.new([listed(card), listed(second_card)], listed(backup), [listed(rejects)]).audit(0)
}

pub fn paths(some_files: [File]) -> Text { some_files.map(file => file.path).join(" ") }

// The MD5, SHA-1 and SHA-256 of no bytes.
pub const empty_checksums: List<Text> = [
  "d41d8cd98f00b204e9800998ecf8427e",
  "da39a3ee5e6b4b0d3255bfef95601890afd80709",
  "e3b0c44298fc1c149afbf4c8996fb92427ae41e4649b934ca495991b7852b855",
]
