// Reads capture details from EXIF, which is laid out as a TIFF file. Whatever is cut off or damaged
// is left out, and only a read that fails is a failure.
import ./capture { Stamp }

// Both are written as a listing has them.
pub data Details { camera: Text? = none, captured: Text? = none }

// A stretch of a file. The functions here are given `load`, which returns the bytes of one.
pub data Span { start: Size, size: Size }

// Returns as much as there is of the `size` bytes at `offset`.
pub fn Span.part(self, offset: Size, size: Size) -> Span {
  claim @start <= result.start and result.start + result.size <= @start + @size
  claim result.size <= size

  skipped = min(offset, @size)
  Span { start: @start + skipped, size: min(size, @size - skipped) }
}

pub fn Span.after(self, offset: Size) -> Span { @part(offset, @size) }

// The tags that matter, without their padding.
pub data Tags {
  model: Text? = none,
  serial: Text? = none,
  taken: Text? = none,
  fraction: Text? = none,
}

// Fills in the missing tags from `other`.
pub fn Tags.or_else(self, other: Tags) -> Tags {
  Tags {
    model: @model else other.model,
    serial: @serial else other.serial,
    taken: @taken else other.taken,
    fraction: @fraction else other.fraction,
  }
}

pub fn Tags.details(self) -> Details {
  Details { camera: @serial else @model, captured: @captured() }
}

fn Tags.captured(self) -> Text? {
  taken = try @taken
  if taken.size != 19 or taken.get(10) != ' ' or Stamp.parse(taken) is none { return none }

  second = taken[..10].replace(":", "-") + taken[10..]
  if @fraction is some(digits) and digits.bytes.all(digit => digit.is_digit()) {
    "{second}.{digits}"
  } else {
    second
  }
}

const header_size = 8
const entry_size = 12
const max_text_size = 65_535  // A JPEG has no room for more, so a larger size is damage.

const model_tag = 0x0110
const exif_directory_tag = 0x8769
const date_time_original_tag = 0x9003
const sub_sec_time_original_tag = 0x9291
const body_serial_number_tag = 0xa431

data Tiff { span: Span, is_big_endian: Bool }

// `value` is where an entry of four bytes or fewer has its value, and a longer one has its offset.
data Entry { tag: Size, value_type: Size, count: Size, value: Size, span: Span }

// Returns no tags unless `span` starts with a TIFF header.
pub fn tags_in<E>(span: Span, load: fn(Span) -> List<u8> fails E) -> Tags fails E {
  header = load(span.part(0, header_size))
  is_big_endian = header.starts_with("MM\0*")
  if header.size < header_size or not (is_big_endian or header.starts_with("II*\0")) {
    return Tags {}
  }

  tiff = Tiff { span, is_big_endian }
  first = tiff.entries_at(tiff.number(header[4..]), load)
  tags = tiff.tags_of(first, load)
  pointer = first.first_where(entry => entry.is_exif_pointer()) else return tags
  tiff.tags_of(tiff.entries_at(pointer.value, load), load).or_else(tags)
}

// Its type is LONG or IFD.
fn Entry.is_exif_pointer(self) -> Bool {
  @tag == exif_directory_tag and @value_type is 4 | 13 and @count == 1
}

// Its type is ASCII or UTF-8.
fn Entry.is_text(self) -> Bool { @value_type is 2 | 129 and @count <= max_text_size }

// Reads two bytes, or four.
fn Tiff.number(self, bytes: [u8]) -> Size {
  require bytes.size <= 4

  var number = 0
  for byte in if @is_big_endian { copy bytes } else { bytes.reversed() } {
    number = number * 256 + byte
  }

  number
}

// Returns the whole entries of a directory, which may be cut off.
fn Tiff.entries_at<E>(self, offset: Size, load: fn(Span) -> List<u8> fails E) -> List<Entry>
    fails E {
  count = load(@span.part(offset, 2))
  if offset < header_size or count.size < 2 { return [] }

  directory = @span.part(offset + 2, @number(count) * entry_size)
  bytes = load(directory)
  List.filled_by(bytes.size / entry_size, index => {
    at = index * entry_size
    Entry {
      tag: @number(bytes[at..at + 2]),
      value_type: @number(bytes[at + 2..at + 4]),
      count: @number(bytes[at + 4..at + 8]),
      value: @number(bytes[at + 8..at + 12]),
      span: directory.part(at + 8, 4),
    }
  })
}

fn Tiff.tags_of<E>(self, entries: [Entry], load: fn(Span) -> List<u8> fails E) -> Tags fails E {
  Tags {
    model: @text_of(model_tag, entries, load),
    serial: @text_of(body_serial_number_tag, entries, load),
    taken: @text_of(date_time_original_tag, entries, load),
    fraction: @text_of(sub_sec_time_original_tag, entries, load),
  }
}

fn Tiff.text_of<E>(self, tag: Int, entries: [Entry], load: fn(Span) -> List<u8> fails E) -> Text?
    fails E {
  entry = try entries.first_where(entry => entry.tag == tag and entry.is_text())
  is_inline = entry.count <= 4
  if not is_inline and entry.value < header_size { return none }

  // The start of a serial number could be another body's, so a value has to be whole.
  span = if is_inline {
    entry.span.part(0, entry.count)
  } else {
    @span.part(entry.value, entry.count)
  }

  if span.size < entry.count { return none }

  bytes = load(span)
  text = try bytes.cut(0).0.trim().utf8()
  if text == "" or text.chars.any(char => char.is_unsafe_to_print()) { none } else { text }
}
