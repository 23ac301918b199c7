// The terms for claims about editing files. They share nothing with the code that's judged by them.
import ./files { File }
import ./terms

pub spec fn is_image(file: File) -> Bool { file.kind is not :edit_file | :housekeeping }

pub spec fn are_together(a: File, b: File) -> Bool { a == b or terms.are_one_exposure(a, b) }

// Whether the edit has the image's name, and no capture details that say it's of another frame.
pub spec fn is_named_after(edit_file: File, image: File) -> Bool {
  opaque
  (edit_file.base == image.base or edit_file.base.bytes == terms.plain_path(image.path))
    and not are_other_frames(edit_file, image)
}

pub spec fn are_other_frames(one: File, other: File) -> Bool {
  (some(a), some(b)) = (one.capture, other.capture) else return false
  (a.camera, a.taken.second, a.taken.has_zone) != (b.camera, b.taken.second, b.taken.has_zone)
    or (a.taken.nanosecond != 0
      and b.taken.nanosecond != 0
      and a.taken.nanosecond != b.taken.nanosecond)
    or (a.shot is not none and b.shot is not none and a.shot != b.shot)
}

// An edit could be of any image that it's named after, but of a raw file if there's a choice.
pub spec fn could_be_of(edit_file: File, image: File, listed: [File]) -> Bool {
  opaque
  listed.has(image)
    and is_image(image)
    and is_named_after(edit_file, image)
    and (image.kind is :raw
      or not any raw in listed { raw.kind is :raw and is_named_after(edit_file, raw) })
}

// Whether the edit is tied to this image's exposure, and could be of no other.
pub spec fn lies_beside(edit_file: File, image: File, listed: [File]) -> Bool {
  opaque
  listed.has(edit_file)
    and edit_file.kind is :edit_file
    and listed.has(image)
    and is_image(image)
    and (any owner in listed { could_be_of(edit_file, owner, listed) })
    and every owner in listed {
      if could_be_of(edit_file, owner, listed) { are_together(owner, image) }
    }
}

pub spec fn is_edit_of(edit_file: File, image: File, listed: [File]) -> Bool {
  lies_beside(edit_file, image, listed) and could_be_of(edit_file, image, listed)
}

pub spec fn is_loose(edit_file: File, listed: [File]) -> Bool {
  listed.has(edit_file)
    and edit_file.kind is :edit_file
    and not any image in listed { lies_beside(edit_file, image, listed) }
}
