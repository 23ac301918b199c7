// A listed file, what its name says about it, and how it compares with another.
import ./capture { Capture, Likeness, Stamp }
import ./terms

// A `picture` is a preview if it has a raw file, and otherwise an original. `other` is a video or
// an unknown format, and is always an original.
pub type Kind = raw | picture | edit_file | housekeeping | other

pub type Entry {
  pub readonly path: Text,
  pub readonly base: Text,       // The path in lower case, with no extension.
  pub readonly extension: Text,  // In lower case.
  pub readonly kind: Kind,
  pub readonly size: Size,
  pub readonly checksum: Text?,       // In lower-case hex.
  pub readonly void_checksum: Text?,  // What was listed, if that's the checksum of no bytes.
  pub readonly capture: Capture?,
  pub readonly modified: Stamp?,
}
  // Every claim about kinds and names rests on these, so no file can be made without them.
  claim @kind == terms.kind_by_name(@path)
  claim terms.is_base_of(@base, @path)
  claim @extension == terms.format_in(@path)
  // However a file is made, it can't be matched by a checksum that read nothing.
  claim not terms.is_void(@checksum, @size)
  claim @void_checksum is none or (terms.is_void(@void_checksum, @size) and @checksum is none)

// Exposures, indexes and findings all share one copy of each entry.
pub type File = Frozen<Entry>

pub fn new(
  path: Str,
  size: Size,
  take checksum: Text?,
  take capture: Capture? = none,
  modified: Stamp? = none,
) -> File {
  claim result.path == path and result.size == size
  claim (result.checksum else result.void_checksum) == old checksum
  claim result.capture == old capture and result.modified == modified

  lower = normalized(path)
  name = last_name(lower)
  (stem, suffix) = name.cut_last('.')
  extension = suffix else ""
  is_void = size > 0 and checksum is some(digits) and is_of_no_bytes(digits)
  void_checksum = if is_void { checksum.take() } else { none }
  Frozen.of(Entry {
    path,
    base: lower[..lower.size - name.size + stem.size],
    extension: usual_spelling(extension),
    kind: if is_system_file(name) { :housekeeping } else { kind_of(extension) },
    size,
    checksum,
    void_checksum,
    capture,
    modified,
  })
}

// Cards don't tell capitals from small letters, and Windows lists them with backslashes.
pub fn normalized(path: Str) -> Text { path.lower_ascii().replace("\\", "/") }

// Returns the file's name in lower case, with no folder.
pub fn Entry.name(self) -> Text {
  claim result.bytes == terms.name_in(@path)

  last_name(normalized(@path))
}

// Returns the file's name in lower case, with no folder or extension.
pub fn Entry.stem(self) -> Str { last_name(@base) }

// An unknown checksum matches nothing.
pub fn is_copy(other: File, file: File) -> Bool {
  file.checksum is not none and other.checksum == file.checksum and other.size == file.size
}

// Returns false if their times of last change can't be compared.
pub fn is_later(a: File, b: File) -> Bool {
  a.modified is some(first) and b.modified is some(second) and first.is_after(second)
}

// Returns none unless both files have capture details.
pub fn likeness(a: File, b: File) -> Likeness? { (try a.capture).compare(try b.capture) }

fn last_name(path: Str) -> Str { path.cut_last('/').1 else path }

table is_of_no_bytes(checksum: Str) -> Bool {
  "d41d8cd98f00b204e9800998ecf8427e"         => true                          // MD5
  "da39a3ee5e6b4b0d3255bfef95601890afd80709" => true                          // SHA-1
  "e3b0c44298fc1c149afbf4c8996fb92427ae41e4649b934ca495991b7852b855" => true  // SHA-256
  else                                       => false
}

table usual_spelling(extension: Str) -> Str {
  "jpeg" => "jpg"
  "tiff" => "tif"
  else   => extension
}

table kind_of(extension: Str) -> Kind {
  "3fr" or "arw" or "cr2" or "cr3" or "crw" or "dng" or "erf" or "fff" or "gpr" => :raw
  "iiq" or "mef" or "mos" or "mrw" or "nef" or "nrw" or "orf" or "pef" or "raf" => :raw
  "raw" or "rw2" or "rwl" or "sr2" or "srf" or "srw" or "x3f" => :raw
  "jpg" or "jpeg" or "heic" or "heif" or "hif" => :picture
  "xmp" or "aae" or "acr" or "cos" or "dop" or "dr4" or "nksc" or "on1" or "pp3" => :edit_file
  "ctg" or "dsc"                               => :housekeeping  // Canon's and Nikon's catalogs of the card.
  else                                         => :other
}

// These never hold a card, so keep to names that can't be a photographer's own work.
fn is_system_file(name: Str) -> Bool {
  name.starts_with("._") or name == ".ds_store" or name == "thumbs.db"
}
