// The terms for claims about bad uploads. They share nothing with the code that's judged by them.
import ./files { File }
import ./terms { are_other_frames, is_copy }

// `card_files` are those of every card in the run.
pub spec data Pairing { backup: List<File>, card_files: List<File> }

// The strict rule for whether `upload` is what became of `file`, which has no backup. `is_beside`
// says whether it has the name under which another file of the same exposure was backed up.
pub spec fn Pairing.is_surely_upload(self, upload: File, file: File, is_beside: Bool) -> Bool {
  opaque
  (@backup.has(upload) and has_checksum_of(upload, file))
    or (@is_stray(upload)
      and has_format_of(upload, file)
      and @is_surely_same_frame(upload, file, is_beside))
}

// The looser rule, for a picture whose raw files are all rejected. A fraction of a second or a shot
// number is then enough, whatever else the upload fits.
pub spec fn Pairing.may_be_upload(self, upload: File, file: File, is_beside: Bool) -> Bool {
  opaque
  @is_surely_upload(upload, file, is_beside)
    or (@is_stray(upload) and has_format_of(upload, file) and shares_fraction_or_shot(upload, file))
}

pub spec fn has_checksum_of(upload: File, file: File) -> Bool {
  file.checksum is not none
    and upload.checksum == file.checksum
    and not (file.kind is :raw and upload.kind is :picture)
}

// A stray is a file in the backup that's a good backup of nothing on any card.
pub spec fn Pairing.is_stray(self, upload: File) -> Bool {
  opaque
  @backup.has(upload) and not any file in @card_files { file.size > 0 and is_copy(upload, file) }
}

pub spec fn has_format_of(upload: File, file: File) -> Bool {
  opaque
  upload.extension == file.extension
    or (upload.kind is :other and stem_of(upload).bytes.parts('.').has(file.extension.bytes))
}

// The capture details have to agree, and either a name or their fitting nothing else confirms them.
pub spec fn Pairing.is_surely_same_frame(self, upload: File, file: File, is_beside: Bool) -> Bool {
  opaque
  upload.capture is not none
    and file.capture is not none
    and not are_other_frames(upload, file)
    and (is_beside
      or stem_of(upload) == stem_of(file)
      or (shares_fraction_or_shot(upload, file) and not @fits_another(upload, file)))
}

// This isn't enough to be sure, since a burst or a second card can have another such file.
pub spec fn shares_fraction_or_shot(upload: File, file: File) -> Bool {
  (some(a), some(b)) = (upload.capture, file.capture) else return false
  is_exact = (a.taken.nanosecond != 0 and b.taken.nanosecond != 0)
    or (a.shot is not none and b.shot is not none)
  is_exact and not are_other_frames(upload, file)
}

pub spec fn Pairing.fits_another(self, upload: File, file: File) -> Bool {
  opaque
  any other in @card_files {
    other.extension == file.extension
      and (other.checksum != file.checksum or (file.checksum is none and other.size != file.size))
      and other.capture is not none
      and not are_other_frames(upload, other)
  }
}

spec fn stem_of(file: File) -> Str { file.base.cut_last('/').1 else file.base }
