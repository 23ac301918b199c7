// Why judging an edit by its facts gives what audit_edit_terms.stet says of the whole listings.
part of audit

spec fn is_tied(file: File, card: [File]) -> Bool {
  card.has(file) and file.kind is :edit_file and not edit_terms.is_loose(file, card)
}

// Whether these are the images beside whose backups the edit can have versions.
spec fn are_images_of(listings: Listings, file: File, images: [File]) -> Bool {
  every image: File {
    images.has(image)
      == (could_be_of(file, image, listings.card) or listings.may_be_kept_with(file, image))
  }
}

spec fn is_copied_in_place(file: File, subjects: [File], backup: [File]) -> Bool {
  opaque
  any subject in subjects {
    any home in backup {
      is_home_of(home, subject, backup)
        and edit_terms.has_copy_in_place(home, file, subject, backup)
    }
  }
}

spec fn is_version_on(subject: File, version: File, file: File, backup: [File]) -> Bool {
  opaque
  any home in backup {
    is_home_of(home, subject, backup)
      and edit_terms.is_version_beside(version, home, file, subject, backup)
  }
}

spec fn are_versions(versions: [File], file: File, subjects: [File], backup: [File]) -> Bool {
  opaque
  every version: File {
    versions.has(version)
      == any subject in subjects { is_version_on(subject, version, file, backup) }
  }
}

// Whether these are the edit's versions, unless an original beside it is at risk.
spec fn are_versions_of(listings: Listings, file: File, versions: [File]) -> Bool {
  listings.is_beside_risk(file) or every version: File {
    versions.has(version) == (listings.backup.has(version) and listings.is_version(version, file))
  }
}

// Whether the image is an original of the edit's exposure that's neither backed up nor rejected.
spec fn is_at_risk(evidence: Evidence, own: CardEdit, image: File) -> Bool {
  own.exposure is some(exposure)
    and exposure.originals.has(image)
    and not terms.has_match(image, evidence.backup.listed)
    and not terms.has_match(image, evidence.rejects.listed)
}

// Whether the image has only bad uploads, each beside earlier versions of the edit.
spec fn is_behind(evidence: Evidence, own: CardEdit, image: File) -> Bool {
  opaque
  exposure = own.exposure else return false
  backup = evidence.backup.listed
  is_at_risk(evidence, own, image)
    and image.checksum is not none
    and (any upload in backup { evidence.uploads.is_surely_upload(upload, image, exposure) })
    and every upload in backup {
      if evidence.uploads.is_surely_upload(upload, image, exposure) {
        edit_terms.has_only_earlier_versions(upload, own.file, image, backup)
      }
    }
}

proof fn sees_exposure(evidence: Evidence, own: CardEdit) {
  spec listings = evidence.with_card(own.card)

  claim every image: File {
    (own.exposure is some(exposure) and exposure.originals.has(image))
      == (own.card.has(image) and listings.is_original_beside(image, own.file))
  }

  claim listings.is_beside_risk(own.file)
    or every image: File { not is_at_risk(evidence, own, image) }
  claim if own.exposure is none { not listings.is_beside_risk(own.file) }

  // An exposure's images all have the same capture details, so no zone parts one from its edit.
  claim every image in own.across_zones { not is_at_risk(evidence, own, image) }

  if own.exposure is some(exposure) { exposures.knows_images(exposure, own.file, own.card) }
}

proof fn sees_images(evidence: Evidence, own: CardEdit, images: [File]) {
  spec listings = evidence.with_card(own.card)

  require are_images_of(listings, own.file, images)

  claim listings.is_beside_risk(own.file)
    or every image in images { not is_at_risk(evidence, own, image) }

  claim is_copied_in_place(own.file, images, listings.backup)
    == listings.is_copied_in_place(own.file)
  claim if listings.is_beside_risk(own.file) and listings.is_newer_than_uploads(own.file) {
    not images.is_empty() and every image in images { is_behind(evidence, own, image) }
  }

  sees_exposure(evidence, own)
  prove every image in images { own.card.has(image) }
  if own.exposure is some(exposure) and listings.is_newer_than_uploads(own.file) {
    sees_uploads(evidence, exposure, own.card)
    prove every image: File {
      could_be_of(own.file, image, own.card) == is_edit_of(own.file, image, own.card)
    }

    prove any image in own.card { is_edit_of(own.file, image, own.card) }
    prove every image in images { is_edit_of(own.file, image, own.card) }
    prove every image in images { exposure.originals.has(image) }
    prove every image in images {
      every upload: File {
        evidence.uploads.is_surely_upload(upload, image, exposure)
          == listings.is_upload_of(upload, image)
      }
    }
  }
}

proof fn sees_versions(
  listings: Listings,
  file: File,
  images: [File],
  found: [File],
  versions: [File],
) {
  require is_tied(file, listings.card), are_images_of(listings, file, images)
  require listings.is_beside_risk(file) or are_versions(found, file, images, listings.backup)
  require every version: File {
    versions.has(version) == (found.has(version) and not listings.is_anothers(version, file))
  }

  claim are_versions_of(listings, file, versions)
  claim if not found.is_empty() and every version in found { terms.is_later(file, version) } {
    not versions.is_empty()
  }

  claim listings.is_beside_risk(file) or listings.has_version(file) != versions.is_empty()

  prove every image: File {
    could_be_of(file, image, listings.card) == is_edit_of(file, image, listings.card)
  }

  prove every image in images { listings.card.has(image) }

  if not listings.is_beside_risk(file) {
    prove every version in versions { listings.backup.has(version) }
    prove every version in versions { listings.is_version(version, file) }
    prove every version in listings.backup {
      if listings.is_version(version, file) { versions.has(version) }
    }
  }
}

// `relatives` are the edit's images and its exposure's originals.
proof fn sees_homes(listings: Listings, file: File, relatives: [File], homes: [File]) {
  require every image: File {
    relatives.has(image)
      == (listings.card.has(image)
        and (could_be_of(file, image, listings.card)
          or listings.may_be_kept_with(file, image)
          or listings.is_original_beside(image, file)))
  }

  require listings.is_beside_risk(file) or every home in homes {
    any image in relatives { is_home_of(home, image, listings.backup) }
  }

  require listings.is_beside_risk(file) or every image in relatives {
    every home: File {
      if is_home_of(home, image, listings.backup) { homes.has(home) }
    }
  }

  claim listings.is_beside_risk(file) or every home: File {
    homes.has(home) == (listings.backup.has(home) and listings.is_home_for(home, file))
  }

  claim homes.is_empty() or homes.has(homes[0])

  prove every image in relatives { listings.card.has(image) }
}

proof fn sees_lookalikes(listings: Listings, file: File, previews: [File], lookalikes: [File]) {
  require every image: File {
    previews.has(image)
      == ((could_be_of(file, image, listings.card) or listings.may_be_kept_with(file, image))
        and terms.is_void_preview(image, listings.card))
  }

  require every home: File {
    lookalikes.has(home)
      == any preview in previews { terms.is_lookalike(home, preview, listings.backup) }
  }

  claim every home: File { lookalikes.has(home) == listings.may_be_home_for(home, file) }
  claim lookalikes.is_empty() or lookalikes.has(lookalikes[0])

  prove every preview in previews { listings.card.has(preview) }
}

proof fn stale_is_unsaved(listings: Listings, file: File) {
  require file.kind is :edit_file, listings.has_stale_backup(file)
  claim not listings.is_saved(file)

  prove not listings.is_given_up(file)
  prove not listings.is_copied_in_place(file)
}

proof fn old_work_is_unsaved(listings: Listings, file: File) {
  require listings.card.has(file), file.kind is :edit_file, listings.would_restore_old_work(file)
  claim not listings.is_saved(file)

  prove not listings.is_given_up(file)
  prove not listings.is_copied_in_place(file)
  prove every version in listings.backup {
    if listings.is_version(version, file) { not terms.is_later(version, file) }
  }

  prove any image in listings.card {
    (could_be_of(file, image, listings.card) or edit_terms.is_parted_by_zone(file, image))
      and edit_terms.has_earlier_version(file, image, listings.backup)
  }

  prove every image in listings.card {
    if is_edit_of(file, image, listings.card)
        and edit_terms.has_earlier_version(file, image, listings.backup) {
      listings.has_version(file)
    }
  }

  prove listings.has_version(file)
    or listings.is_loose_and_later(file)
    or listings.is_stale_across_zones(file)
}

proof fn verdict_is_right(listings: Listings, named: [UnsavedEdit]) {
  require listings.has_unsaved(named)
  claim every file in listings.card {
    if file.kind is :edit_file and not listings.could_be_saved(file) {
      any unsaved in named { unsaved.file == file }
    }
  }

  claim if every file in listings.card {
    not terms.is_at_risk(file, listings.card, listings.backup, listings.rejected())
  } {
    named.is_empty()
      == every file in listings.card { file.kind is not :edit_file or listings.is_saved(file) }
  }

  claim every file in listings.card {
    if file.kind is :edit_file and listings.has_stale_backup(file) { not listings.is_saved(file) }
  } by {
    stale_is_unsaved(listings, file)
  }

  claim every file in listings.card {
    if file.kind is :edit_file and listings.would_restore_old_work(file) {
      not listings.is_saved(file)
    }
  } by {
    old_work_is_unsaved(listings, file)
  }
}
