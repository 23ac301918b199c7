import ./photos { Field, fraction, model, serial, taken, tiff, usual_details, usual_tiff }

fn details_of(file: [u8]) -> Details {
  tags_in(Span { start: 0, size: file.size }, span => photos.bytes_at(span, file)).details()
}

test "the details are read in either byte order" {
  expect details_of(usual_tiff(each(true, false))) == usual_details()
}

test "the camera is the model if there's no usable serial number" {
  unusable = each(
    taken(),
    serial(""),
    serial("      "),
    serial("30\n01"),
    Field { ..serial(), value: [0x33, 0xff, 0] },
    Field { ..serial(), value_type: 3 },
    serial("1".repeat(max_text_size)),
  )
  expect details_of(tiff([model()], [unusable])).camera == "EOS R6"
}

test "padding is dropped, whether the value is in its entry or not" {
  digits = each("7", "123", "1234", "0012345")
  padded = each("{digits}", " {digits}  \0", "{digits}\0\0\0", "{digits}\0junk")
  expect details_of(tiff([], [Field { ..serial(), value: copy padded.bytes }])).camera == digits
}

test "a fraction keeps its digits, and is dropped if it has anything else" {
  (written, expected) = each(
    ("050", ".050"),
    ("00", ".00"),
    ("7  ", ".7"),
    ("123456789012", ".123456789012"),
    ("", ""),
    ("  ", ""),
    ("2x", ""),
  )
  captured = details_of(tiff([], [taken(), fraction(written)])).captured
  expect captured == "2026-06-20 14:30:05{expected}" and Stamp.parse(try captured) is not none
}

test "a time that isn't a real one is blank" {
  written = each(
    "0000:00:00 00:00:00",
    "    :  :     :  :  ",
    "2026:02:30 14:30:05",
    "2026:06:20 24:30:05",
    "2026:06:20 14:30",
    "2026:06:20 14:30:0é",
    "2026:06:2é 14:30:5",
  )
  expect details_of(tiff([], [taken(written), fraction(), serial()]))
    == Details { camera: "3001234" }
}

test "a time in the first directory counts, unless the EXIF directory has one" {
  early = taken("2020:01:01 00:00:00")
  expect details_of(tiff([early])).captured == "2020-01-01 00:00:00"
  expect details_of(tiff([early], [taken()])).captured == "2026-06-20 14:30:05"
}

test "a truncated file keeps just the details that are whole" {
  file = usual_tiff(each(true, false))
  size = each(0..file.size)
  details = details_of(file[..size])
  expect details.camera == if file[..size].contains("EOS R6  \0") { some("EOS R6") } else { none }
  expect details.captured
    == if file[..size].contains("14:30:05\0") { usual_details().captured } else { none }
}
