// Times as listings write them, and what the capture details of two files say about each other.
import time
import ./rows

// A time without a zone is some clock's reading, which can't be compared with one that has a zone.
pub data Stamp { second: Int, nanosecond: Int, has_zone: Bool }

// Reads 2026-06-20T14:30:05, or EXIF's 2026:06:20 14:30:05. A fraction and a zone may follow.
pub fn Stamp.parse(text: Str) -> Stamp? {
  claim if result is some(stamp) { rows.spells(text, stamp) }

  date = try text.slice(0, 10)
  standard = date.replace(":", "-") + text[10..]
  zoned = parse_rfc_3339(standard)
  (second, nanosecond) = (try (zoned else parse_rfc_3339("{standard}Z"))).to_parts()
  Stamp { second, nanosecond, has_zone: zoned is not none }
}

fn parse_rfc_3339(text: Str) -> time.Timestamp? {
  time.Timestamp.parse(text) catch _ { none }
}

// Returns false if the two can't be compared.
pub fn Stamp.is_after(self, other: Stamp) -> Bool {
  @has_zone == other.has_zone and (@second, @nanosecond) > (other.second, other.nanosecond)
}

// `shot` is anything that numbers the camera's frames for good, such as its shutter count.
pub data Capture { camera: Text, taken: Stamp, shot: Text? = none }

// `same_second` means that the details agree, but could be those of two frames of a burst.
pub type Likeness = different | same_second | same_frame

// Whether the two may be of one frame, though a zone on just one keeps their times from being
// compared.
pub fn Capture.is_parted_by_zone(self, other: Capture) -> Bool {
  @taken.has_zone != other.taken.has_zone
    and @camera == other.camera
    and (@shot is none or other.shot is none or @shot == other.shot)
}

pub fn Capture.compare(self, other: Capture) -> Likeness {
  // A shared second is never enough to make two files the same frame.
  claim if result is :same_frame {
    @camera == other.camera
      and @taken.second == other.taken.second
      and ((@shot is not none and @shot == other.shot)
        or (@taken.nanosecond != 0 and @taken.nanosecond == other.taken.nanosecond))
  }

  // Tools pad a whole second with .000, so a fraction of zero is taken as unknown.
  have_fractions = @taken.nanosecond != 0 and other.taken.nanosecond != 0
  have_shots = @shot is not none and other.shot is not none
  if @camera != other.camera
      or @taken.second != other.taken.second
      or @taken.has_zone != other.taken.has_zone
      or (have_fractions and @taken.nanosecond != other.taken.nanosecond)
      or (have_shots and @shot != other.shot) {
    return :different
  }

  if have_fractions or have_shots { :same_frame } else { :same_second }
}
