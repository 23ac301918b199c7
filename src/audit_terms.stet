// The terms for claims about a card's verdict and its originals. They share nothing with the code
// that's judged by them.
part audit_edit_terms

import ./edit_terms {
  any_has_copy_beside, is_version_beside, could_be_of, has_copy_beside, has_copy_in_place,
  has_earlier_version, has_named_orphan_copy, has_only_earlier_versions, has_orphan_copy, has_twin,
  is_anothers, is_edit_of, is_loose, is_named_after, is_named_alike, is_namesake, is_parted_by_zone,
  is_unlike, lies_beside, may_be_named_after,
}
import ./edit_versions { UnsavedEdit, Worry }
import ./files { File }
import ./terms {
  are_together, is_copy, is_image, is_later, is_lookalike, is_home_of, is_void_preview,
}
import ./upload_terms { Pairing }

// `cards` are all of the cards in the run, as they're judged, and `card_files` are all of their
// files, even Sony's housekeeping.
pub spec data Listings {
  card: List<File>,
  cards: List<List<File>>,
  card_files: List<File>,
  backup: List<File>,
  rejects: List<List<File>>,
}

pub spec fn Listings.rejected(self) -> List<File> { @rejects.flat_map(listed => listed) }

pub spec fn Listings.can_be_wiped(self) -> Bool {
  (any file in @card { file.kind is not :housekeeping })
    and (every file in @card { not @is_at_risk(file) })
    and every file in @card { file.kind is not :edit_file or @is_saved(file) }
}

pub spec fn Listings.is_at_risk(self, image: File) -> Bool {
  terms.is_at_risk(image, @card, @backup, @rejected()) or @is_stranded(image)
}

pub spec fn Listings.is_rejected(self, image: File) -> Bool {
  terms.has_match(image, @rejected()) and not terms.has_match(image, @backup)
}

// Whether it's a preview whose raw files are all rejected.
pub spec fn Listings.outlives_raws(self, image: File) -> Bool {
  opaque
  image.kind is :picture and not terms.is_original(image, @card) and every raw in @card {
    if raw.kind is :raw and terms.are_one_exposure(raw, image) { @is_rejected(raw) }
  }
}

// A preview is stranded if it was kept in place of its raw files, and its upload went wrong.
pub spec fn Listings.is_stranded(self, image: File) -> Bool {
  opaque
  @outlives_raws(image)
    and not terms.has_match(image, @backup)
    and not terms.has_match(image, @rejected())
    and any upload in @backup {
      @is_upload_of(upload, image) and (image.checksum is not none or upload.size != image.size)
    }
}

// Whether such a preview would have a bad upload if the cards had no other files, and that upload
// is a good backup of none of them.
pub spec fn Listings.is_stranded_alone(self, image: File) -> Bool {
  opaque
  @outlives_raws(image)
    and not terms.has_match(image, @backup)
    and not terms.has_match(image, @rejected())
    and any upload in @backup {
      Pairing { backup: @backup, card_files: [] }.is_surely_upload(upload, image, false)
        and (image.checksum is not none or upload.size != image.size)
        and not any other in @card_files { other.size > 0 and is_copy(upload, other) }
    }
}

// Whether `upload` is what became of an image on the card that has no backup.
pub spec fn Listings.is_upload_of(self, upload: File, image: File) -> Bool {
  opaque
  is_beside = any other in @card {
    is_image(other) and are_together(other, image) and any home in @backup {
      is_home_of(home, other, @backup) and home.base == upload.base
    }
  }

  pairing = Pairing { backup: @backup, card_files: @card_files }
  if @outlives_raws(image) {
    pairing.may_be_upload(upload, image, is_beside)
  } else {
    pairing.is_surely_upload(upload, image, is_beside)
  }
}
