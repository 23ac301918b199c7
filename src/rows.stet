// What the rows of a listing say, for claims. This shares nothing with the code that reads them.
import csv
import time
import ./capture { Capture, Stamp }
import ./files { File }
import ./terms

// A row's cells, with the headings of their columns in lower case and without spaces around them.
pub spec data Row { headings: List<List<u8>>, cells: List<List<u8>> }

// Whether `listed` has a file for each row below the header that counts, in order, and no others.
pub spec fn is_listing_of(text: Str, is_backup: Bool, listed: [File]) -> Bool {
  opaque
  lines = csv.table_of(csv.without_bom(text, true), ',')
  lines.size > 0 and are_rows_of(headings_of(lines[0]), lines[1..], is_backup, listed)
}

pub spec fn are_rows_of(
  headings: List<List<u8>>,
  lines: [List<List<u8>>],
  is_backup: Bool,
  listed: [File],
) -> Bool {
  counted = lines.filter(cells => Row { headings, cells }.counts(is_backup))
  counted.size == listed.size
    and every index, file in listed { Row { headings, cells: counted[index] }.describes(file) }
}

// Every row counts, apart from those in the backup's trash.
pub spec fn Row.counts(self, is_backup: Bool) -> Bool {
  not (is_backup and terms.is_in_trash(@cell("path")))
}

pub spec fn headings_of(header: [List<u8>]) -> List<List<u8>> {
  header.map(name => name.trim().lower_ascii())
}

pub spec fn Row.describes(self, file: File) -> Bool {
  opaque
  @cell("path") == file.path.bytes
    and @gives_size(file.size)
    and @gives_checksum(file.checksum else file.void_checksum)
    and @gives_capture(file.capture)
    and @gives_time("modified", file.modified)
}

// This is empty if the value is unknown.
pub spec fn Row.cell(self, heading: [u8]) -> [u8] {
  opaque
  index = @headings.find_where(other => other == heading) else return []
  text = (@cells.get(index) else []).trim()
  if text == "-" { [] } else { text }
}

pub spec fn Row.gives_size(self, size: Int) -> Bool {
  digits = @cell("size")
  digits != "" and digits.all(digit => '0' <= digit <= '9') and size == value_of_digits(digits, 10)
}

// Every digit is kept, however many there are.
pub spec fn Row.gives_checksum(self, checksum: Text?) -> Bool {
  digits = @cell("checksum")
  digits.all(digit => digit is '0'..='9' | 'a'..='f' | 'A'..='F')
    and (checksum is none) == digits.all(digit => digit == '0')
    and if checksum is some(known) { known.bytes == digits.lower_ascii() }
}

pub spec fn Row.gives_capture(self, details: Capture?) -> Bool {
  some(known) = details else return @cell("camera") == "" or @has_no_time("captured")
  known.camera != ""
    and known.camera.bytes == @cell("camera")
    and (known.shot?.bytes else "") == @cell("shot")
    and known.shot != ""
    and spells(@cell("captured"), known.taken)
}

pub spec fn Row.gives_time(self, heading: [u8], stamp: Stamp?) -> Bool {
  (stamp is none) == @has_no_time(heading)
    and if stamp is some(known) { spells(@cell(heading), known) }
}

spec fn Row.has_no_time(self, heading: [u8]) -> Bool {
  @cell(heading) == "" or @cell(heading) == "0000:00:00 00:00:00"
}

// A time is RFC 3339's, except that its date may have colons, and its zone may be left out.
pub spec fn spells(text: [u8], stamp: Stamp) -> Bool {
  opaque
  if text.size < 10 { return false }
  standard = text[..10].replace(":", "-") + text[10..]
  stamp.has_zone == time.is_valid_timestamp(standard)
    and time.parsed_timestamp(if stamp.has_zone { standard } else { standard + "Z" })
      is some((second, nanosecond, _))
    and stamp.second == second
    and stamp.nanosecond == nanosecond
}
