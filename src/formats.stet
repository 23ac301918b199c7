// Finds the EXIF in a JPEG, CR3, RAF or TIFF-based file, which it knows by the first bytes.
import ./exif { Details, Span, Tags }

// `load` returns the bytes of a span, and is only asked for those inside the file.
pub fn details_of<E>(size: Size, load: fn(Span) -> List<u8> fails E) -> Details fails E {
  file = Span { start: 0, size }
  head = load(file.part(0, raf_header_size))
  tags = if head.starts_with(jpeg_start) {
    jpeg_tags(file, load)
  } else if head.starts_with("FUJIFILMCCD-RAW") {
    if raf_jpeg(file, head) is some(jpeg) { jpeg_tags(jpeg, load) } else { Tags {} }
  } else if head.slice(4, 12) == "ftypcrx ".bytes {
    cr3_tags(file, load) else Tags {}
  } else {
    exif.tags_in(file, load)
  }

  tags.details()
}

const jpeg_start: [u8; 2] = [0xff, 0xd8]
const marker_prefix: u8 = 0xff
const exif_label = "Exif\0\0"
const jpeg_lookahead = 512

// A JPEG is a series of segments, each with a marker and a size. EXIF is in one marked APP1.
fn jpeg_tags<E>(jpeg: Span, load: fn(Span) -> List<u8> fails E) -> Tags fails E {
  if not load(jpeg.part(0, 2)).starts_with(jpeg_start) { return Tags {} }

  var rest = jpeg.after(2)
  loop {
    decreases rest.size

    head = load(rest.part(0, jpeg_lookahead))
    if head.size < 2 or head[0] != marker_prefix { return Tags {} }

    match head[1] {
      // Padding.
      0xff => rest = rest.after((head.find_where(byte => byte != 0xff) else head.size) - 1)
      0x01 | 0xd0..=0xd7 => rest = rest.after(2)  // These have no size.
      0x00 | 0xd8..=0xda => return Tags {}        // The image starts or ends here, or it's damaged.
      else => {
        size = Int(head.be16(2) else return Tags {})
        if size < 2 { return Tags {} }
        if head[1] == 0xe1 and size >= 2 + exif_label.size and head[4..].starts_with(exif_label) {
          return exif.tags_in(rest.part(4, size - 2).after(exif_label.size), load)
        }

        rest = rest.after(2 + size)
      }
    }
  }
}

const raf_header_size = 92

// A RAF's header ends with the offset and the size of a JPEG, which has its EXIF.
fn raf_jpeg(file: Span, header: [u8]) -> Span? {
  file.part(try header.be32(84), try header.be32(88))
}

const canon_uuid: [u8; 16] = [
  0x85, 0xc0, 0xb6, 0x87, 0x82, 0x0f, 0x11, 0xe0, 0x81, 0x11, 0xf4, 0xce, 0x46, 0x2b, 0x6a, 0x48,
]

// A CR3 is made of nested boxes. CMT1 has the first directory, and CMT2 the EXIF directory.
fn cr3_tags<E>(file: Span, load: fn(Span) -> List<u8> fails E) -> Tags? fails E {
  movie = try find_box(file, "moov", [], load)
  canon = try find_box(movie, "uuid", canon_uuid, load)
  var tags = Tags {}
  for name in ["CMT2", "CMT1"] {
    if find_box(canon, name, [], load) is some(tiff) {
      tags = tags.or_else(exif.tags_in(tiff, load))
    }
  }

  tags
}

// Returns what follows `uuid` in the first box that has this name and starts with it.
fn find_box<E>(boxes: Span, name: Str, uuid: [u8], load: fn(Span) -> List<u8> fails E) -> Span?
    fails E {
  var rest = boxes
  loop {
    decreases rest.size

    head = load(rest.part(0, 16))
    (header_size, size): (Size, Size) = match try head.be32(0) {
      0 => (8, rest.size)  // It runs to the end.
      1 => (16, try Size.of(try head.be64(8)))
      short_size => (8, short_size)
    }

    if size < header_size { return none }
    contents = rest.part(0, size).after(header_size)
    if head.slice(4, 8) == name.bytes and load(contents.part(0, uuid.size)) == uuid {
      return contents.after(uuid.size)
    }

    rest = rest.after(size)
  }
}
