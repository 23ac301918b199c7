// The spec's terms, for claims. They share nothing with the code that's judged by them.
import system { FileKind }
import ./files { File, Kind }

// A path in lower case, with forward slashes.
pub spec fn plain_path(path: Str) -> [u8] { path.lower_ascii().replace("\\", "/") }

pub spec fn name_in(path: Str) -> [u8] {
  plain = plain_path(path)
  plain.cut_last('/').1 else plain
}

pub spec fn extension_in(path: Str) -> [u8] { name_in(path).cut_last('.').1 else "" }

pub spec fn format_in(path: Str) -> [u8] {
  opaque
  extension = extension_in(path)
  if extension == "jpeg" { "jpg" } else if extension == "tiff" { "tif" } else { extension }
}

// Whether `base` is the whole path, apart from the extension.
pub spec fn is_base_of(base: Str, path: Str) -> Bool {
  opaque
  plain_path(path)
    == if name_in(path).has('.') { base.bytes + "." + extension_in(path) } else { base.bytes }
}

pub spec fn kind_by_name(path: Str) -> Kind {
  opaque
  name = name_in(path)
  if name.starts_with("._") or name == ".ds_store" or name == "thumbs.db" { return :housekeeping }
  match extension_in(path) {
    "ctg" | "dsc" => :housekeeping
    "aae" | "acr" | "cos" | "dop" | "dr4" | "nksc" | "on1" | "pp3" | "xmp" => :edit_file
    "heic" | "heif" | "hif" | "jpeg" | "jpg" => :picture
    "cr2" | "cr3" | "crw" | "nef" | "nrw" | "arw" | "sr2" | "srf" | "raf" => :raw
    "orf" | "rw2" | "raw" | "rwl" | "pef" | "srw" | "x3f" | "mrw" | "erf" => :raw
    "3fr" | "fff" | "iiq" | "mef" | "mos" | "gpr" | "dng" => :raw
    else => :other
  }
}

// Whether a card's file is one that a Sony camera keeps for itself.
pub spec fn is_sony_housekeeping(file: File) -> Bool {
  opaque
  is_in_sony_folder(file)
    and (file.kind is :housekeeping
      or is_index(file)
      or is_sony_log(file)
      or (file.kind is :picture and plain_path(file.path).contains("/thmbnl/")))
}

pub spec fn is_in_sony_folder(file: File) -> Bool {
  path = plain_path(file.path)
  path.starts_with("avf_info/") or path.starts_with("private/")
}

pub spec fn is_index(file: File) -> Bool {
  opaque
  file.kind is :other and match file.extension {
    "bnp" | "inp" | "int" | "ind" | "bin" | "dat" | "xml" => true
    "bdm" | "cpi" | "mpl" | "tdt" | "tid" | "bim" | "ppn" | "smi" | "thm" => true
    else => false
  }
}

pub spec fn is_sony_log(file: File) -> Bool {
  file.kind is :other
    and file.extension == "log"
    and plain_path(file.path).starts_with("private/sony/")
}

// Whether its name alone makes it an original: it's a raw file, a video or an unknown format, and
// isn't one of Sony's indexes or logs. A picture never is, since that depends on what's beside it.
pub spec fn is_original_by_name(file: File) -> Bool {
  file.kind is :raw | :other
    and not (is_in_sony_folder(file) and is_index(file))
    and not is_sony_log(file)
}

// The files of a card that its verdict is about.
pub spec fn judged_files(card: [File]) -> [File] {
  card.filter(file => not is_sony_housekeeping(file))
}

// Whether it's the MD5, SHA-1 or SHA-256 of no bytes, though the file has some.
pub spec fn is_void(checksum: Text?, size: Int) -> Bool {
  opaque
  size > 0
    and (checksum == "d41d8cd98f00b204e9800998ecf8427e"
      or checksum == "da39a3ee5e6b4b0d3255bfef95601890afd80709"
      or checksum == "e3b0c44298fc1c149afbf4c8996fb92427ae41e4649b934ca495991b7852b855")
}

// Whether a listing has known checksums, but none with this many digits.
pub spec fn has_only_other_checksums(listed: [File], digit_count: Int) -> Bool {
  (any file in listed { file.checksum is not none }) and every file in listed {
    if file.checksum is some(digits) { digits.size != digit_count }
  }
}

// Whether any folder on the way to the file is a trash folder.
pub spec fn is_in_trash(path: [u8]) -> Bool {
  opaque
  any end in 0..path.size {
    any start in 0..=end {
      is_folder_at(path, start, end) and names_trash(path[start..end].lower_ascii())
    }
  }
}

// Whether that part of the path is a whole name, with a slash of either kind after it.
pub spec fn is_folder_at(path: [u8], start: Int, end: Int) -> Bool {
  0 <= start <= end < path.size
    and (start == 0 or path[start - 1] is '/' | '\\')
    and path[end] is '/' | '\\'
    and every at in start..end { path[at] is not '/' | '\\' }
}

// Whether something with this path below a folder needn't be read.
pub spec fn is_left_out(path: [u8], kind: FileKind, is_backup: Bool) -> Bool {
  if kind is not :folder { return kind is not :file | :unknown }
  path == ".fseventsd"
    or path == ".Spotlight-V100"
    or path == "System Volume Information"
    or (is_backup and is_in_trash(path + "/"))
}

pub spec fn has_no_trash(listed: [File]) -> Bool {
  every file in listed { not is_in_trash(file.path) }
}

pub spec fn names_trash(name: [u8]) -> Bool {
  opaque
  name == ".trash"
    or name == ".trashes"
    or name == "$recycle.bin"
    or name == "#recycle"
    or name == "@recycle"
    or name == ".recycle"
    or (name.size > 7
      and name[..7] == ".trash-"
      and every digit in name[7..] { '0' <= digit <= '9' })
}

// Two files are of one exposure if they share a folder, a name, a camera and a capture time.
pub spec fn are_one_exposure(a: File, b: File) -> Bool {
  a.base == b.base and a.capture is not none and a.capture == b.capture
}

pub spec fn are_together(a: File, b: File) -> Bool { a == b or are_one_exposure(a, b) }

// Whether both have capture details, and those disagree.
pub spec fn are_other_frames(one: File, other: File) -> Bool {
  (some(a), some(b)) = (one.capture, other.capture) else return false
  (a.camera, a.taken.second, a.taken.has_zone) != (b.camera, b.taken.second, b.taken.has_zone)
    or (a.taken.nanosecond != 0
      and b.taken.nanosecond != 0
      and a.taken.nanosecond != b.taken.nanosecond)
    or (a.shot is not none and b.shot is not none and a.shot != b.shot)
}

// An image is any original or preview, even a video or a voice memo.
pub spec fn is_image(file: File) -> Bool { file.kind is not :edit_file | :housekeeping }

pub spec fn is_original(file: File, listed: [File]) -> Bool {
  match file.kind {
    :raw | :other => true
    :picture => not any raw in listed {
      raw.kind is :raw and raw.size > 0 and are_one_exposure(file, raw)
    }
    :edit_file | :housekeeping => false
  }
}

// Whether `listed` has a file with this one's size and checksum. For a raw file, a picture won't
// do.
pub spec fn has_match(file: File, listed: [File]) -> Bool {
  file.checksum is not none and any other in listed {
    other.size == file.size
      and other.checksum == file.checksum
      and not (file.kind is :raw and other.kind is :picture)
  }
}

pub spec fn is_at_risk(file: File, card: [File], backup: [File], rejects: [File]) -> Bool {
  is_original(file, card) and not has_match(file, backup) and not has_match(file, rejects)
}

pub spec fn is_copy(other: File, file: File) -> Bool {
  file.checksum is not none and other.checksum == file.checksum and other.size == file.size
}

pub spec fn is_later(one: File, other: File) -> Bool {
  (some(a), some(b)) = (one.modified, other.modified) else return false
  a.has_zone == b.has_zone
    and (a.second > b.second or (a.second == b.second and a.nanosecond > b.nanosecond))
}

// An image's home is a whole copy of it in the backup or the rejects, which shows where it went and
// what it's called there. Empty files are all alike, so they have none.
pub spec fn is_home_of(home: File, image: File, listed: [File]) -> Bool {
  listed.has(home)
    and image.size > 0
    and is_copy(home, image)
    and not (image.kind is :raw and home.kind is :picture)
}

// A void preview is one that was listed with the checksum of no bytes, so it has no known home.
pub spec fn is_void_preview(file: File, listed: [File]) -> Bool {
  opaque
  listed.has(file)
    and is_image(file)
    and not is_original(file, listed)
    and file.void_checksum is not none
}

// A lookalike has such an image's size, and the same checksum of no bytes. It may be its home.
pub spec fn is_lookalike(other: File, image: File, listed: [File]) -> Bool {
  listed.has(other)
    and image.void_checksum is not none
    and other.void_checksum == image.void_checksum
    and other.size == image.size
}
