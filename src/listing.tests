import codec
import tasks
import ./samples { empty_checksums }

const header = "path,size,checksum,camera,captured,shot,modified\n"
const full_row = "\"a, b.CR3\",30,AB12,R5,2026:06:20 14:30:05.25,71,2026-06-21T09:00:00Z\n"

fn mistake(text: Str) -> Text {
  _ = parse(text) catch e { return "{e.line}: {e.reason}" }
  "none"
}

test "every column is read" {
  taken = try Stamp.parse("2026-06-20 14:30:05.25")
  capture = Capture { camera: "R5", taken, shot: "71" }
  expect parse(header + full_row)
    == [files.new("a, b.CR3", 30, "ab12", capture, Stamp.parse("2026-06-21T09:00:00Z"))]
}

test "columns come in any order and case, and only three are needed" {
  expect parse("\u{feff}Checksum, Size ,lens,PATH\r\nab, 30 ,50mm,a.CR3\r\n\r\n")
    == [files.new("a.CR3", 30, "ab")]
}

test "a checksum keeps all of its digits, and a size all of its bits" {
  digits = "0{"aB".repeat(each(3, 15, 31, 63, 255))}{each("0", "1")}"
  file = parse("path,size,checksum\na.MOV,4294967297,{digits}\n")[0]
  expect file.checksum == digits.lower_ascii() and file.size == 4_294_967_297
}

// A backup may tell capitals from small letters, and then holds both files.
test "paths that are spelled differently are two files" {
  expect parse("path,size,checksum\na.JPG,9,ab\na.jpg,4,cd\n").size == 2
}

data Written { name: Text, size: Size, digest: List<u8> }

// The claims say what an accepted listing means, and this that a good one is accepted.
test "a listing that another program wrote is read back" (written: List<Written>, is_crlf: Bool) {
  var writer = csv.Writer.for_programs(',', line_ending: if is_crlf { :crlf } else { :lf })
  var expected = List<File>()
  writer.write_row(["checksum", "note", "path", "size"])
  for index, file in written {
    path = "{index}/{file.name}.CR3"
    checksum = "{codec.hex(file.digest)}01"
    writer.write_row([checksum.upper_ascii(), file.name, path, "{file.size}"])
    expected.push(files.new(path, file.size, checksum))
  }

  expect parse(writer.take_text()) == expected
}

test "a placeholder is no checksum and no time" {
  row = "a.CR3,30,{each("", "-", "0", "00000000")},R5,{each("", "-", "0000:00:00 00:00:00")},,\n"
  expect parse(header + row) == [files.new("a.CR3", 30, none)]
}

test "the checksum of no bytes is unknown, in either case, unless the file is empty" {
  digits = each(empty_checksums)
  written = if each(true, false) { digits.upper_ascii() } else { digits }
  listed = parse("path,size,checksum\na,1,{written}\nb,0,{written}\nc,1,{written}0\n")
  expect listed.map(file => file.checksum else "unknown") == ["unknown", digits, "{digits}0"]
}

test "a time without a camera isn't a capture" {
  expect parse(header + "a.CR3,30,ab,,2026-06-20 14:30:05,,\n")[0].capture is none
}

test "a mistake is refused, with its line" {
  expect mistake("") == "1: there's no path column"
  expect mistake("path,size\n") == "1: there's no checksum column"
  expect mistake(header + ",30,ab,,,,") == "2: the path is blank"
  expect mistake(header + "a,{each("", "-1", "3 MB", "18446744073709551616")},ab,,,,")
    == "2: the size isn't a whole number of bytes"
  expect mistake(header + "a,30,ERROR,,,,")
    == "2: the checksum isn't hexadecimal (leave it blank if it's unknown)"
  expect mistake(header + "a,30,ab,,noon,,")
    == "2: captured isn't a time such as 2026-06-20 14:30:05"
  expect mistake(header + "a,30,ab,,,,noon")
    == "2: modified isn't a time such as 2026-06-20 14:30:05"
  expect mistake("path,size,checksum, Size\n").starts_with("1: ")
  expect mistake(header + "a,30,ab,,,,\na,9,cd,,,,") == "3: a is already listed on line 2"
  expect mistake(header + full_row + "b.CR3,3").starts_with("3: ")
}

test "a damaged listing is read or refused, and never hangs" (position: u16, new_byte: u8?) {
  var input = (header + full_row).into_bytes()
  index = Int(position) % input.size
  if new_byte is some(byte) { input[index] = byte } else { input.truncate(index) }
  _ = tasks.isolated(
    limits: tasks.Limits { cpu: :total(1s), memory: 1 << 28 },
    () => mistake(input.utf8_lossy()),
  )
}

test "the backup's trash is absent, even if its rows are bad or repeated" {
  text = "path,size,checksum\n.Trash/a,1,ab\nb,2,cd\n.Trash/a,1,ab\nw\\.trashes\\c,?,ERROR\n"
  expect parse(text, is_backup: true) == [files.new("b", 2, "cd")]
  expect mistake(text) == "4: .Trash/a is already listed on line 2"
}

test "a row that's cut off in the backup's trash is still refused" {
  expect parse(
    "path,size,checksum\n\".Trash/a,1,ab\nb,2,cd\n",
    is_backup: true,
  ) fails InvalidListing { .. }
}
