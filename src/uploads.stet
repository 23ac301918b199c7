// Works out what went wrong with an image that has no backup.
import ./copies { Copies }
import ./exposures { Exposure }
import ./files { File }
import ./terms
import ./upload_terms { Pairing }

pub type Trouble =
  | missing(Hints)
  | truncated(File)
  | differs(File)
  | unverified(File?)  // A checksum is unknown: this upload's, or with none, the card's.

// Returns the file in the backup that the original is known to have been uploaded as.
pub fn Trouble.upload(self) -> File? {
  match self {
    :truncated(file) | :differs(file) | :unverified(some(file)) => file
    :missing(_) | :unverified(none) => none
  }
}

// `suspect` is a smaller upload that may be the original, or may be another frame.
pub data Hints { preview: File?, suspect: File? }

// A camera, and a second on its clock.
type Second = (Text, Int)

// A stray is a file in the backup that's a copy of nothing on the cards, so may be a bad upload.
pub type Uploads {
  pub readonly backup: ProofOnly<List<File>>,
  pub readonly card_files: ProofOnly<List<File>>,
  strays_by_second: Map<Second?, List<File>>,
  strays_by_base: Map<Text, List<File>>,
  card_files_by_second: Map<Second?, List<File>>,
}
  claim every second: Second? {
    every file: File {
      (@strays_by_second.get(second) is some(found) and found.has(file))
        == (@pairing().is_stray(file) and second_of(file) == second)
    }
  }
  claim every _, found in @strays_by_base {
    every file in found { @pairing().is_stray(file) }
  }
  claim every second: Second? {
    every file: File {
      (@card_files_by_second.get(second) is some(found) and found.has(file))
        == (@card_files.has(file) and second_of(file) == second)
    }
  }

pub spec fn Uploads.pairing(self) -> Pairing {
  Pairing { backup: @backup, card_files: @card_files }
}

pub spec fn Uploads.is_surely_upload(self, upload: File, file: File, exposure: Exposure) -> Bool {
  @pairing().is_surely_upload(upload, file, is_home_name(upload.base, exposure, @backup))
}

pub spec fn Uploads.may_be_upload(self, upload: File, file: File, exposure: Exposure) -> Bool {
  @pairing().may_be_upload(upload, file, is_home_name(upload.base, exposure, @backup))
}

// Whether one of the exposure's images was backed up under this name.
pub spec fn is_home_name(base: Text, exposure: Exposure, backup: [File]) -> Bool {
  opaque
  any image in exposure.previews + exposure.originals {
    any home in backup { terms.is_home_of(home, image, backup) and home.base == base }
  }
}

pub fn Uploads.new(backup: [File], card_files: [File]) -> Uploads {
  claim result.backup == backup and result.card_files == card_files

  // An empty file is a copy of every other, which says nothing about where it came from.
  known =
    Set.of(card_files.filter(file => file.size > 0 and file.checksum is not none).map(contents))
  strays = backup.filter(file => not known.has(contents(file)))
  prove every file: File {
    strays.has(file) == Pairing { backup, card_files }.is_stray(file)
  }

  Uploads {
    backup: proof_only(backup),
    card_files: proof_only(card_files),
    strays_by_second: strays.group_by(second_of),
    strays_by_base: strays.group_by(file => file.base),
    card_files_by_second: card_files.group_by(second_of),
  }
}

fn contents(file: File) -> (Size, Text?) { (file.size, file.checksum) }

fn second_of(file: File) -> Second? {
  file.capture.map(details => (details.camera, details.taken.second))
}

fn in_second_of(file: File, index: Map<Second?, List<File>>) -> [File] {
  from index

  second = second_of(file) else return []
  if index.get(second) is some(found) { found } else { [] }
}

// `file` belongs to the exposure, and has no copy in the backup.
pub fn Uploads.trouble_with(self, file: File, exposure: Exposure, backup: Copies) -> Trouble {
  proved require backup.listed == @backup

  // An upload is named only if the strict rule pairs it with the file, and is found whenever it
  // does.
  claim if result.upload() is some(upload) {
    @backup.has(upload) and @is_surely_upload(upload, file, exposure)
  }

  claim if result.upload() is none and file.checksum is not none {
    every upload: File { not @is_surely_upload(upload, file, exposure) }
  }

  claim result.is_fair_to(file)

  if file.checksum is none { return :unverified(none) }
  leads = @leads_for(file, exposure, backup)
  if @sure_upload(leads, file) is some(upload) { return fault_of(upload, file) }
  :missing(Hints {
    preview: backup.homes_of(exposure.previews).first(),
    suspect: leads.strays.first_where(stray => stray.size < file.size),
  })
}

// The same for a preview whose raw files are all rejected, but returns none if it has no bad
// upload. Listings can't always say whose upload it is, and a doubt mustn't cost a frame its only
// picture. So a fraction of a second or a shot number is enough here, whatever else the upload
// fits.
pub fn Uploads.trouble_with_kept(
  self,
  picture: File,
  exposure: Exposure,
  backup: Copies,
) -> Trouble? {
  proved require backup.listed == @backup
  claim (result is not none) == any upload in @backup {
    @may_be_upload(upload, picture, exposure)
      and (picture.checksum is not none or upload.size != picture.size)
  }

  claim if result is some(trouble) {
    trouble.is_fair_to(picture)
      and if trouble.upload() is some(upload) {
        @backup.has(upload) and @may_be_upload(upload, picture, exposure)
      } else {
        picture.checksum is none
      }
  }

  leads = @leads_for(picture, exposure, backup)
  possible = leads.strays.first_where(stray => shares_fraction_or_shot(stray, picture))
  if picture.checksum is none {
    has_upload = possible is not none or @sure_upload(leads, picture) is not none
    return if has_upload { :unverified(none) } else { none }
  }

  // An upload that's known to be the picture's own is the one named.
  fault_of(try (@sure_upload(leads, picture) else possible), picture)
}

// A bad upload has the file's checksum, or capture details that agree with the file's. It's called
// truncated exactly when it's smaller.
pub spec fn Trouble.is_fair_to(self, file: File) -> Bool {
  upload = @upload() else return true
  has_checksum = file.checksum is not none and upload.checksum == file.checksum
  has_details = upload.capture is not none
    and file.capture is not none
    and not terms.are_other_frames(upload, file)
  (has_checksum or has_details) and (self is :truncated(_)) == (upload.size < file.size)
}

// What the backup has that could be a file's bad upload. A file with its checksum settles that, so
// the strays are only looked for if there's none.
data Leads { same_checksum: File? = none, strays: List<File> = [], home_names: List<Text> = [] }

fn Uploads.leads_for(self, file: File, exposure: Exposure, backup: Copies) -> Leads {
  // Some services list the checksum that was announced, and the size that arrived.
  same_checksum = backup.first_of_any_size(file)
  if same_checksum is not none { return Leads { same_checksum } }
  home_names = home_names_of(exposure, backup)
  Leads { strays: @strays_like(file, home_names), home_names }
}

fn Uploads.sure_upload(self, leads: Leads, file: File) -> File? {
  leads.same_checksum
    else leads.strays.first_where(stray => @is_surely_same_frame(stray, file, leads.home_names))
}

fn shares_fraction_or_shot(stray: File, file: File) -> Bool {
  claim result == upload_terms.shares_fraction_or_shot(stray, file)

  files.likeness(stray, file) == :same_frame
}

// Returns the names under which the exposure's files were backed up.
fn home_names_of(exposure: Exposure, backup: Copies) -> List<Text> {
  claim every base: Text {
    result.has(base) == is_home_name(base, exposure, backup.listed)
  }

  backup.homes_of(exposure.previews + exposure.originals).map(found => found.base)
}

// Returns the strays of the file's format that have its second or one of these names, unless their
// capture details are another frame's.
fn Uploads.strays_like(self, file: File, home_names: [Text]) -> List<File> {
  claim every stray in result {
    @pairing().is_stray(stray)
      and upload_terms.has_format_of(stray, file)
      and (file.checksum is not none or stray.size != file.size)
  }

  claim every stray: File {
    if @pairing().is_stray(stray)
        and upload_terms.has_format_of(stray, file)
        and (file.checksum is not none or stray.size != file.size)
        and (@pairing().is_surely_same_frame(stray, file, home_names.has(stray.base))
          or upload_terms.shares_fraction_or_shot(stray, file)) {
      result.has(stray)
    }
  }

  beside = home_names.flat_map(base => @strays_by_base.get(base) else [])
  beside.filter(stray => is_like(stray, file))
    + in_second_of(file, @strays_by_second).filter(stray => is_like(stray, file))
}

// If the file has no checksum, only another size shows that its upload is bad.
fn is_like(stray: File, file: File) -> Bool {
  (file.checksum is not none or stray.size != file.size)
    and has_format_of(stray, file)
    and files.likeness(stray, file) != :different
}

// An unfinished upload may still have a name such as IMG_1.CR3.partial.
fn has_format_of(stray: File, file: File) -> Bool {
  claim result == upload_terms.has_format_of(stray, file)

  stray.extension == file.extension
    or (stray.kind is :other and stray.stem().split('.').has(file.extension))
}

fn Uploads.is_surely_same_frame(self, stray: File, file: File, home_names: [Text]) -> Bool {
  // A name isn't enough to pair two files, and neither is a second.
  claim if result {
    stray.capture is some(a)
      and file.capture is some(b)
      and a.camera == b.camera
      and a.taken.second == b.taken.second
      and (a.compare(b) is :same_frame or stray.stem() == file.stem() or home_names.has(stray.base))
  }

  claim result == @pairing().is_surely_same_frame(stray, file, home_names.has(stray.base))

  likeness = files.likeness(stray, file) else return false
  is_named_alike = stray.stem() == file.stem() or home_names.has(stray.base)
  match likeness {
    :different => false
    :same_second => is_named_alike
    :same_frame => is_named_alike or not @fits_another(stray, file)
  }
}

// A fast burst can repeat a fraction of a second, and some cameras always write the same one.
fn Uploads.fits_another(self, stray: File, file: File) -> Bool {
  claim if file.capture is not none and second_of(stray) == second_of(file) {
    result == @pairing().fits_another(stray, file)
  }

  in_second_of(file, @card_files_by_second).any(other => {
    other.extension == file.extension
      and (other.checksum != file.checksum or (file.checksum is none and other.size != file.size))
      and files.likeness(stray, other) != :different
  })
}

fn fault_of(upload: File, file: File) -> Trouble {
  if upload.size < file.size { return :truncated(upload) }
  if upload.size == file.size and upload.checksum is none { return :unverified(upload) }
  :differs(upload)
}
