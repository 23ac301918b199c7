fn stamp(text: Str) -> Stamp { Stamp.parse(text) else panic("not a time") }

fn at(seconds: Str, shot: Text? = none, camera: Str = "A") -> Capture {
  Capture { camera, taken: stamp("2026-06-20 14:30:{seconds}"), shot }
}

test "a time is read in ISO's form or in EXIF's" {
  expect stamp("1970-01-01T00:01:05") == Stamp { second: 65, nanosecond: 0, has_zone: false }
  expect stamp("1970:01:01 02:01:05.25+02:00")
    == Stamp { second: 65, nanosecond: 250_000_000, has_zone: true }
}

test "a text that's in neither ISO's form nor EXIF's, or has no such day, isn't a time" {
  text = each("", "2026-06-20", "2026-02-30 10:00:00", "20/06/2026 14:30:05", "2026-06-2é 1")
  expect Stamp.parse(text) is none
}

test "times are compared across zones, but never with a time that has no zone" {
  expect stamp("2026-06-20T13:00:00Z").is_after(stamp("2026-06-20T14:00:00+02:00"))
  expect stamp("9999-12-31 23:59:59.5").is_after(stamp("9999-12-31 23:59:59.25"))
  expect not stamp("2026-06-20 14:00:00").is_after(stamp("2026-06-20 14:00:00"))
  expect not stamp("2026-06-20T15:00:00Z").is_after(stamp("2026-06-20 14:00:00"))
  expect not stamp("2026-06-20 15:00:00").is_after(stamp("2026-06-20T14:00:00Z"))
}

test "a fraction of a second or a shot number tells the frames of a burst apart" {
  expect at("05.25").compare(at("05.250")) == :same_frame
  expect at("05", "71").compare(at("05.25", "71")) == :same_frame
  expect at("05.25").compare(at("05.50")) == :different
  expect at("05.25", "71").compare(at("05.25", "72")) == :different
}

test "with no fraction or shot number to compare, two files only share a second" {
  expect at("05").compare(at("05")) == :same_second
  expect at("05.000").compare(at("05.000")) == :same_second
  expect at("05", "71").compare(at("05.25")) == :same_second
}

test "another camera, second or kind of clock is another frame" {
  expect at("05.25").compare(at("05.25", camera: "B")) == :different
  expect at("05.25").compare(at("06.25")) == :different
  expect at("05.25").compare(at("05.25Z")) == :different
}
