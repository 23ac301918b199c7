// Why judging an image within its exposure gives what the terms say of the whole listings.
part of audit

spec fn names(originals: [Original], file: File) -> Bool {
  any original in originals { original.file == file }
}

proof fn sees_uploads(evidence: Evidence, exposure: Exposure, card: [File]) {
  require exposure.is_whole_in(card)
  claim every image: File {
    every upload: File {
      if exposure.has(image) {
        evidence.uploads.pairs(upload, image, exposure)
          == evidence.with_card(card).is_upload_of(upload, image)
      }
    }
  }
}

proof fn blames_no_backup(listings: Listings, originals: [Original]) {
  require every original in originals { original.is_paired_rightly(listings) }
  claim every original in originals { original.blames_no_backup_of(listings.card_files) }
}
