import ./capture { Stamp }
import ./photos { Format, jpeg, model, sample, segment, taken, usual_details, usual_tiff }

fn details_in(file: [u8]) -> Details { details_of(file.size, span => photos.bytes_at(span, file)) }

test "each format gives its details" {
  expect details_in(sample(each(Format.all))) == usual_details()
}

test "a JPEG's EXIF is found after other segments and padding" {
  before: List<u8> = each(
    segment(0xe0, "JFIF\0"),
    segment(0xe1, "http://ns.adobe.com/xap/1.0/\0"),
    segment(0xe1, ""),
    segment(0xe2, jpeg(photos.tiff([model("a thumbnail's")]))),
    segment(0xe2, List.filled(65_533, u8(0))),
    List.filled(each(1, jpeg_lookahead - 1, jpeg_lookahead, 2000), u8(0xff)),
  )
  expect details_in(jpeg(usual_tiff(), before)) == usual_details()
}

test "a JPEG's image data is never taken for EXIF" {
  expect details_in(jpeg(usual_tiff(), before: segment(0xda, ""))) == Details {}

  // The serial number's offset leads past the end of the segment.
  whole = usual_tiff()
  expect details_in(jpeg(whole[..whole.size - 8])).camera == "EOS R6"
}

test "a CR3's boxes may have long sizes" {
  expect details_in(photos.cr3([model()], [taken()], has_long_sizes: true))
    == Details { camera: "EOS R6", captured: "2026-06-20 14:30:05" }
}

test "an unknown format has no details, even if there's EXIF in it" {
  start = each("", "raw one\n", "\0\0\0\u{10}ftypisom\0\0\0\0", "RIFF")
  expect details_in(concat([start, "x", sample(each(Format.all))])) == Details {}
}

test "a truncated file has its details as soon as their last byte is there, and never wrong ones" {
  file = sample(each(Format.all))
  for size in 0..=file.size {
    kept = file[..size]
    details = details_in(kept)
    camera: Text? = if kept.contains("3001234\0") {
      "3001234"
    } else if kept.contains("EOS R6  \0") {
      "EOS R6"
    } else {
      none
    }

    expect details.camera == camera
    expect details.captured
      == if kept.contains("14:30:05\0") { usual_details().captured } else { none }
  }
}

fn expect_listable(details: Details) {
  if details.captured is some(text) { expect Stamp.parse(text) is not none }
  if details.camera is some(text) { expect text != "" and text == text.trim() }
}

test "no damaged byte stops the reading, or gives a cell that a listing would refuse" {
  file = sample(each(Format.all))
  for index in 0..file.size {
    for byte in [0, 1, 2, 8, 0x7f, 0xff] {
      var damaged = copy file
      damaged[index] = u8(byte)
      expect_listable(details_in(damaged))
    }
  }
}

test "no wider damage stops the reading, or gives a cell that a listing would refuse" (
  format: Format,
  changes: List<(u16, u8)>,
  tail: List<u8>,
) {
  var file = sample(format) + tail
  for (position, byte) in changes {
    index = Int(position) % file.size
    file[index] = byte
  }

  expect_listable(details_in(file))
}
