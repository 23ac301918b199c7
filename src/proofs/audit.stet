// Why judging an image within its exposure gives what the terms say of the whole listings.
part of audit

spec fn names(originals: [Original], file: File) -> Bool {
  any original in originals { original.file == file }
}

spec fn has_only_rejected_raws(evidence: Evidence, exposure: Exposure) -> Bool {
  every raw in exposure.originals {
    raw.kind is not :raw
      or (terms.has_match(raw, evidence.rejects.listed)
        and not terms.has_match(raw, evidence.backup.listed))
  }
}

spec fn is_upload_of(evidence: Evidence, upload: File, image: File, exposure: Exposure) -> Bool {
  if exposure.previews.has(image) and has_only_rejected_raws(evidence, exposure) {
    evidence.uploads.may_be_upload(upload, image, exposure)
  } else {
    evidence.uploads.is_surely_upload(upload, image, exposure)
  }
}

spec fn is_stranded(evidence: Evidence, preview: File, exposure: Exposure) -> Bool {
  opaque
  has_only_rejected_raws(evidence, exposure)
    and not terms.has_match(preview, evidence.backup.listed)
    and not terms.has_match(preview, evidence.rejects.listed)
    and any upload in evidence.backup.listed {
      evidence.uploads.may_be_upload(upload, preview, exposure)
        and (preview.checksum is not none or upload.size != preview.size)
    }
}

proof fn sees_uploads(evidence: Evidence, exposure: Exposure, card: [File]) {
  require exposure.is_whole_in(card)
  claim every image: File {
    every upload: File {
      if exposure.has(image) {
        is_upload_of(evidence, upload, image, exposure)
          == evidence.with_card(card).is_upload_of(upload, image)
      }
    }
  }

  sees_rejected_raws(evidence, exposure, card)
}

proof fn sees_raw_files(exposure: Exposure, preview: File, card: [File]) {
  require exposure.is_whole_in(card), exposure.previews.has(preview)
  claim preview.kind is :picture and not terms.is_original(preview, card)
  claim every raw: File {
    if raw.kind is :raw {
      exposure.originals.has(raw) == (card.has(raw) and terms.are_one_exposure(raw, preview))
    }
  }
}

proof fn sees_rejected_raws(evidence: Evidence, exposure: Exposure, card: [File]) {
  require exposure.is_whole_in(card)
  claim every image in exposure.originals {
    not exposure.previews.has(image) and not evidence.with_card(card).outlives_raws(image)
  }

  claim every preview in exposure.previews {
    has_only_rejected_raws(evidence, exposure) == evidence.with_card(card).outlives_raws(preview)
  } by {
    sees_raw_files(exposure, preview, card)
  }
}

proof fn sees_stranded(evidence: Evidence, exposure: Exposure, card: [File]) {
  require exposure.is_whole_in(card)
  claim every preview in exposure.previews {
    is_stranded(evidence, preview, exposure) == evidence.with_card(card).is_stranded(preview)
  }

  sees_rejected_raws(evidence, exposure, card)
  sees_uploads(evidence, exposure, card)
}

proof fn blames_no_backup(listings: Listings, originals: [Original]) {
  require every original in originals { original.is_paired_rightly(listings) }
  claim every original in originals { original.blames_no_backup_of(listings.card_files) }
}

proof fn hides_no_upload(listings: Listings) {
  claim every image in listings.card {
    if listings.is_stranded_alone(image) { listings.is_stranded(image) }
  }
}
