// Builds small photo files for tests.
import codec
import ./exif { Details, Span }

pub data Field { tag: u16, value: List<u8>, value_type: u16 = 2 }

pub fn text_field(tag: u16, text: Str) -> Field { Field { tag, value: concat([text, "\0"]) } }

pub fn model(text: Str = "EOS R6  ") -> Field { text_field(0x0110, text) }
pub fn taken(text: Str = "2026:06:20 14:30:05") -> Field { text_field(0x9003, text) }
pub fn fraction(text: Str = "25") -> Field { text_field(0x9291, text) }
pub fn serial(text: Str = "3001234") -> Field { text_field(0xa431, text) }

// What the four default fields say.
pub fn usual_details() -> Details {
  Details { camera: "3001234", captured: "2026-06-20 14:30:05.25" }
}

pub fn number(value: Int, size: Size, is_big_endian: Bool = true) -> List<u8> {
  bytes = List.filled_by(size, index => u8.wrap(value >> (8 * index)))
  if is_big_endian { bytes.reversed() } else { bytes }
}

// Each directory is followed by its long values.
fn directory(fields: [Field], start: Int, is_big_endian: Bool) -> List<u8> {
  var entries = number(fields.size, 2, is_big_endian), values = List<u8>()
  for field in fields {
    entries += number(field.tag, 2, is_big_endian) + number(field.value_type, 2, is_big_endian)
    entries += number(if field.value_type == 4 { 1 } else { field.value.size }, 4, is_big_endian)
    if field.value.size <= 4 {
      entries += field.value + List.filled(4 - field.value.size, u8(0))
    } else {
      entries += number(start + 6 + 12 * fields.size + values.size, 4, is_big_endian)
      values += field.value
    }
  }

  entries + number(0, 4) + values
}

// With no `exif_fields`, it has just one directory.
pub fn tiff(fields: [Field], exif_fields: [Field] = [], is_big_endian: Bool = false) -> List<u8> {
  header = concat([if is_big_endian { "MM\0*" } else { "II*\0" }, number(8, 4, is_big_endian)])
  if exif_fields.is_empty() { return header + directory(fields, 8, is_big_endian) }

  start = 8 + directory(fields, 8, is_big_endian).size + 12
  pointer = Field { tag: 0x8769, value: number(start, 4, is_big_endian), value_type: 4 }
  header
    + directory(fields + [pointer], 8, is_big_endian)
    + directory(exif_fields, start, is_big_endian)
}

pub fn usual_tiff(is_big_endian: Bool = false) -> List<u8> {
  tiff([model()], [taken(), fraction(), serial()], is_big_endian)
}

// The first 256 bytes of a Nikon raw file, whose details are the usual ones. It's laid out by hand,
// and not by `tiff`, so that its values come in another order than their entries, with gaps.
pub fn truncated_nef() -> List<u8> {
  (exif_at, serial_at, model_at, taken_at) = (38, 96, 194, 226)
  (text, long) = (2, 4)
  var file = concat(["MM\0*", number(8, 4)])

  // The main directory has the model, and says where the EXIF directory is.
  file += number(2, 2) + entry(0x0110, text, 10, model_at) + entry(0x8769, long, 1, exif_at)

  // That has a width, the time, a fraction of 25 with a stray byte after it, and the serial number.
  file.grow_to(exif_at, 0)
  file += number(4, 2) + entry(0x0100, long, 1, 194) + entry(0x9003, text, 20, taken_at)
  file += entry(0x9291, text, 3, 0x323500c2) + entry(0xa431, text, 8, serial_at)

  values = [(serial_at, "3001234"), (model_at, "NIKON Z 8"), (taken_at, "2026:06:20 14:30:05")]
  for (at, value) in values {
    file.grow_to(at, 0)
    file.extend(value)
  }

  file.grow_to(256, 0)
  file
}

// A big-endian directory's entry. `value` is an offset if the value is over four bytes long.
fn entry(tag: Int, value_type: Int, count: Int, value: Int) -> List<u8> {
  number(tag, 2) + number(value_type, 2) + number(count, 4) + number(value, 4)
}

// This panics if a reader asks for bytes that the file doesn't have.
pub fn bytes_at(span: Span, file: [u8]) -> List<u8> {
  copy file[span.start..span.start + span.size]
}

pub fn segment(marker: u8, contents: [u8]) -> List<u8> {
  concat([[0xff, marker], number(contents.size + 2, 2), contents])
}

// `before` is the segments that come before the EXIF.
pub fn jpeg(exif_bytes: [u8], before: [u8] = []) -> List<u8> {
  app1 = segment(0xe1, concat(["Exif\0\0", exif_bytes]))
  concat([[0xff, 0xd8], before, app1, segment(0xda, "scan"), "pixels", [0xff, 0xd9]])
}

pub fn raf(preview: [u8]) -> List<u8> {
  header = concat(["FUJIFILMCCD-RAW 0201FF129502", List.filled(56, u8(0))])
  concat([header, number(100, 4), number(preview.size, 4), "a header", preview, "sensor data"])
}

pub fn iso_box(name: Str, contents: [u8], is_long: Bool = false) -> List<u8> {
  if is_long {
    return concat([number(1, 4), name, number(contents.size + 16, 8), contents])
  }

  concat([number(contents.size + 8, 4), name, contents])
}

pub fn cr3(fields: [Field], exif_fields: [Field], has_long_sizes: Bool = false) -> List<u8> {
  canon = concat([
    codec.from_hex("85c0b687820f11e08111f4ce462b6a48") else panic("that's hex"),
    iso_box("CNCV", "CanonCR3_001"),
    iso_box("CMT1", tiff(fields), has_long_sizes),
    iso_box("CMT2", tiff(exif_fields)),
  ])
  other = iso_box("uuid", concat(["another's 16 ids", iso_box("CMT2", tiff([serial("wrong")]))]))
  concat([
    iso_box("ftyp", "crx \0\0\0\0crx isom"),
    iso_box("moov", other + iso_box("uuid", canon, has_long_sizes), has_long_sizes),
    iso_box("mdat", "sensor data"),
  ])
}

pub type Format = tiff | jpeg | raf | cr3

// Its details are the usual ones.
pub fn sample(format: Format) -> List<u8> {
  match format {
    :tiff => usual_tiff() + "sensor data".bytes
    :jpeg => jpeg(usual_tiff(is_big_endian: true))
    :raf => raf(jpeg(usual_tiff()))
    :cr3 => cr3([model()], [taken(), fraction(), serial()])
  }
}
