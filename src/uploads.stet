// Works out what went wrong with an image that has no backup.
import ./copies { Copies }
import ./exposures { Exposure }
import ./files { File }
import ./terms
import ./upload_terms { Pairing }

pub type Trouble =
  | missing(Hints)
  | truncated(File)
  | differs(File)
  | unverified(File?)  // A checksum is unknown: this upload's, or with none, the card's.

// Returns the file in the backup that the original is known to have been uploaded as.
pub fn Trouble.upload(self) -> File? {
  match self {
    :truncated(file) | :differs(file) | :unverified(some(file)) => file
    :missing(_) | :unverified(none) => none
  }
}

// `suspect` is a smaller upload that may be the original, or may be another frame.
pub data Hints { preview: File?, suspect: File? }

// A camera, and a second on its clock.
type Second = (Text, Int)

// A stray is a file in the backup that's a copy of nothing on the cards, so may be a bad upload.
pub type Uploads {
  pub readonly backup: ProofOnly<List<File>>,
  pub readonly card_files: ProofOnly<List<File>>,
  strays_by_second: Map<Second?, List<File>>,
  strays_by_base: Map<Text, List<File>>,
  card_files_by_second: Map<Second?, List<File>>,
}
  claim every second: Second? {
    every file: File {
      (@strays_by_second.get(second) is some(found) and found.has(file))
        == (@pairing().is_stray(file) and second_of(file) == second)
    }
  }
  claim every _, found in @strays_by_base {
    every file in found { @pairing().is_stray(file) }
  }
  claim every second: Second? {
    every file: File {
      (@card_files_by_second.get(second) is some(found) and found.has(file))
        == (@card_files.has(file) and second_of(file) == second)
    }
  }

pub spec fn Uploads.pairing(self) -> Pairing {
  Pairing { backup: @backup, card_files: @card_files }
}

pub spec fn Uploads.pairs(self, upload: File, file: File, exposure: Exposure) -> Bool {
  @pairing().pairs(upload, file, is_home_name(upload.base, exposure, @backup))
}

// Whether one of the exposure's images was backed up under this name.
pub spec fn is_home_name(base: Text, exposure: Exposure, backup: [File]) -> Bool {
  opaque
  any image in exposure.previews + exposure.originals {
    any home in backup { terms.is_home_of(home, image, backup) and home.base == base }
  }
}

pub fn Uploads.new(backup: [File], card_files: [File]) -> Uploads {
  claim result.backup == backup and result.card_files == card_files

  // An empty file is a copy of every other, which says nothing about where it came from.
  known =
    Set.of(card_files.filter(file => file.size > 0 and file.checksum is not none).map(contents))
  strays = backup.filter(file => not known.has(contents(file)))
  prove every file: File {
    strays.has(file) == Pairing { backup, card_files }.is_stray(file)
  }

  Uploads {
    backup: proof_only(backup),
    card_files: proof_only(card_files),
    strays_by_second: strays.group_by(second_of),
    strays_by_base: strays.group_by(file => file.base),
    card_files_by_second: card_files.group_by(second_of),
  }
}

fn contents(file: File) -> (Size, Text?) { (file.size, file.checksum) }

fn second_of(file: File) -> Second? {
  file.capture.map(details => (details.camera, details.taken.second))
}

fn in_second_of(file: File, index: Map<Second?, List<File>>) -> [File] {
  from index

  second = second_of(file) else return []
  if index.get(second) is some(found) { found } else { [] }
}

// `file` belongs to the exposure, and has no copy in the backup. `outlives_raws` says whether it's
// a preview whose raw files are all rejected.
pub fn Uploads.trouble_with(
  self,
  file: File,
  exposure: Exposure,
  backup: Copies,
  outlives_raws: Bool,
) -> Trouble {
  proved require backup.listed == @backup

  // An upload is named only if the rules pair it with the file, and is found whenever they do.
  claim if result.upload() is some(upload) {
    @backup.has(upload)
      and (@pairs(upload, file, exposure) or (outlives_raws and @pairing().fits(upload, file)))
  }

  claim if result.upload() is none and file.checksum is not none {
    every upload: File {
      not @pairs(upload, file, exposure) and not (outlives_raws and @pairing().fits(upload, file))
    }
  }

  // A bad upload has the original's checksum, or capture details that agree with the original's.
  claim if result.upload() is some(upload) {
    (file.checksum is not none and upload.checksum == file.checksum)
      or (upload.capture is not none
        and file.capture is not none
        and not terms.are_other_frames(upload, file))
  }

  // It's called truncated exactly when it's smaller.
  claim if result.upload() is some(upload) {
    (result is :truncated(_)) == (upload.size < file.size)
  }

  if file.checksum is none { return :unverified(none) }

  // Some services list the checksum that was announced, and the size that arrived.
  if backup.first_of_any_size(file) is some(upload) { return fault_of(upload, file) }

  home_names = home_names_of(exposure, backup)
  candidates = @candidates_for(file, home_names)
  if candidates.first_where(stray => @is_upload_of(stray, file, home_names)) is some(upload) {
    return fault_of(upload, file)
  }

  // This comes second, so that an upload which is known to be the picture's own is the one named.
  if outlives_raws and candidates.first_where(stray => is_same_frame(stray, file)) is some(upload) {
    return fault_of(upload, file)
  }

  :missing(Hints {
    preview: backup.homes_of(exposure.previews).first(),
    suspect: candidates.first_where(stray => stray.size < file.size),
  })
}

// `file` is a preview that outlives its raw files, and has no copy in the backup. If it has no
// checksum, only another size shows that its upload is bad.
pub fn Uploads.has_bad_upload(self, file: File, exposure: Exposure, backup: Copies) -> Bool {
  proved require backup.listed == @backup
  claim result == any upload in @backup {
    (@pairs(upload, file, exposure) or @pairing().fits(upload, file))
      and (file.checksum is not none or upload.size != file.size)
  }

  if backup.first_of_any_size(file) is not none { return true }
  home_names = home_names_of(exposure, backup)
  @candidates_for(file, home_names).any(stray => {
    (file.checksum is not none or stray.size != file.size)
      and (is_same_frame(stray, file) or @is_upload_of(stray, file, home_names))
  })
}

// Listings can't always say whose upload it is, and a doubt mustn't cost a frame its only picture.
// So for a preview that outlives its raw files, this is enough, whatever else the stray fits.
fn is_same_frame(stray: File, file: File) -> Bool {
  claim result == upload_terms.is_same_frame(stray, file)

  files.likeness(stray, file) == :same_frame
}

// Returns the names under which the exposure's files were backed up.
fn home_names_of(exposure: Exposure, backup: Copies) -> List<Text> {
  claim every base: Text {
    result.has(base) == is_home_name(base, exposure, backup.listed)
  }

  backup.homes_of(exposure.previews + exposure.originals).map(found => found.base)
}

fn Uploads.candidates_for(self, file: File, home_names: [Text]) -> List<File> {
  claim every stray in result {
    @pairing().is_stray(stray) and upload_terms.has_format_of(stray, file)
  }

  claim every stray: File {
    if @pairing().is_stray(stray)
        and upload_terms.has_format_of(stray, file)
        and @pairing().is_frame(stray, file, home_names.has(stray.base)) {
      result.has(stray)
    }
  }

  claim every stray: File {
    if @pairing().fits(stray, file) { result.has(stray) }
  }

  beside = home_names.flat_map(base => @strays_by_base.get(base) else [])
  (beside + in_second_of(file, @strays_by_second)).filter(stray => {
    has_format_of(stray, file) and files.likeness(stray, file) != :different
  })
}

// An unfinished upload may still have a name such as IMG_1.CR3.partial.
fn has_format_of(stray: File, file: File) -> Bool {
  claim result == upload_terms.has_format_of(stray, file)

  stray.extension == file.extension
    or (stray.kind is :other and stray.stem().split('.').has(file.extension))
}

fn Uploads.is_upload_of(self, stray: File, file: File, home_names: [Text]) -> Bool {
  // A name isn't enough to pair two files, and neither is a second.
  claim if result {
    stray.capture is some(a)
      and file.capture is some(b)
      and a.camera == b.camera
      and a.taken.second == b.taken.second
      and (a.compare(b) is :same_frame or stray.stem() == file.stem() or home_names.has(stray.base))
  }

  claim result == @pairing().is_frame(stray, file, home_names.has(stray.base))

  likeness = files.likeness(stray, file) else return false
  is_named_alike = stray.stem() == file.stem() or home_names.has(stray.base)
  match likeness {
    :different => false
    :same_second => is_named_alike
    :same_frame => is_named_alike or not @fits_another(stray, file)
  }
}

// A fast burst can repeat a fraction of a second, and some cameras always write the same one.
fn Uploads.fits_another(self, stray: File, file: File) -> Bool {
  claim if file.capture is not none and second_of(stray) == second_of(file) {
    result == @pairing().fits_another(stray, file)
  }

  in_second_of(file, @card_files_by_second).any(other => {
    other.extension == file.extension
      and (other.checksum != file.checksum or (file.checksum is none and other.size != file.size))
      and files.likeness(stray, other) != :different
  })
}

fn fault_of(upload: File, file: File) -> Trouble {
  if upload.size < file.size { return :truncated(upload) }
  if upload.size == file.size and upload.checksum is none { return :unverified(upload) }
  :differs(upload)
}
