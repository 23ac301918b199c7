// The spec's terms, for claims. They share nothing with the code that's judged by them.
import ./files { File }

// Two files are of one exposure if they share a folder, a name, a camera and a capture time.
pub spec fn are_one_exposure(a: File, b: File) -> Bool {
  a.base == b.base and a.capture is not none and a.capture == b.capture
}

pub spec fn is_original(file: File, listed: [File]) -> Bool {
  match file.kind {
    :raw | :other => true
    :picture => not any raw in listed {
      raw.kind is :raw and raw.size > 0 and are_one_exposure(file, raw)
    }
    :edit_file | :housekeeping => false
  }
}

// Whether `listed` has a file with this one's size and checksum. For a raw file, a picture won't
// do.
pub spec fn has_match(file: File, listed: [File]) -> Bool {
  file.checksum is not none and any other in listed {
    other.size == file.size
      and other.checksum == file.checksum
      and not (file.kind is :raw and other.kind is :picture)
  }
}

pub spec fn is_at_risk(file: File, card: [File], backup: [File], rejects: [File]) -> Bool {
  is_original(file, card) and not has_match(file, backup) and not has_match(file, rejects)
}
