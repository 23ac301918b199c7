// Why judging an edit within its exposure gives what edit_terms.stet says of the whole listings.
part of audit

spec fn has_no_risk(exposure: Exposure, listings: Listings) -> Bool {
  every file in exposure.originals {
    terms.has_match(file, listings.backup) or terms.has_match(file, listings.rejected())
  }
}

spec fn are_homes_of(homes: [File], images: [File], listed: [File]) -> Bool {
  opaque
  every home: File {
    homes.has(home) == any image in images { is_home_of(home, image, listed) }
  }
}

spec fn is_version_on(subject: File, version: File, file: File, backup: [File]) -> Bool {
  opaque
  any home in backup {
    is_home_of(home, subject, backup)
      and edit_terms.is_version_beside(version, home, file, subject, backup)
  }
}

spec fn are_versions(versions: [File], file: File, subjects: [File], backup: [File]) -> Bool {
  opaque
  every version: File {
    versions.has(version)
      == any subject in subjects { is_version_on(subject, version, file, backup) }
  }
}

spec fn may_be_home(home: File, images: [File], backup: [File]) -> Bool {
  any image in images { terms.is_lookalike(home, image, backup) }
}

spec fn is_copied_anywhere(file: File, images: [File], backup: [File]) -> Bool {
  opaque
  if not any home in backup { may_be_home(home, images, backup) } {
    return terms.has_match(file, backup)
  }

  any home in backup {
    may_be_home(home, images, backup) and edit_terms.has_copy_beside(home, file, backup)
  }
}

spec fn is_copied(file: File, images: [File], homes: [File], listings: Listings) -> Bool {
  (homes.is_empty() and is_copied_anywhere(file, images, listings.backup))
    or edit_terms.has_orphan_copy(file, listings.backup)
    or any home in homes { edit_terms.has_copy_beside(home, file, listings.backup) }
}

spec fn is_copied_in_place(file: File, subjects: [File], backup: [File]) -> Bool {
  opaque
  any subject in subjects {
    any home in backup {
      is_home_of(home, subject, backup)
        and edit_terms.has_copy_in_place(home, file, subject, backup)
    }
  }
}

spec fn is_stale(file: File, subjects: [File], backup: [File]) -> Bool {
  not is_copied_in_place(file, subjects, backup)
    and any subject in subjects { edit_terms.has_earlier_version(file, subject, backup) }
}

spec fn is_rejected_with(subjects: [File], file: File, listings: Listings) -> Bool {
  (every subject in subjects { listings.is_rejected(subject) }) and any subject in subjects {
    any home in listings.rejected() {
      is_home_of(home, subject, listings.rejected())
        and edit_terms.any_has_copy_beside(home, file, listings.rejects)
    }
  }
}

// Whether the subject has only bad uploads, each beside earlier versions of the edit.
spec fn is_behind(evidence: Evidence, subject: File, file: File, exposure: Exposure) -> Bool {
  opaque
  has_bad_upload(evidence, subject, exposure) and every upload in evidence.backup.listed {
    if evidence.uploads.is_surely_upload(upload, subject, exposure) {
      edit_terms.has_only_earlier_versions(upload, file, subject, evidence.backup.listed)
    }
  }
}

spec fn has_bad_upload(evidence: Evidence, image: File, exposure: Exposure) -> Bool {
  opaque
  exposure.originals.has(image)
    and not exposure.previews.has(image)
    and image.checksum is not none
    and not terms.has_match(image, evidence.backup.listed)
    and not terms.has_match(image, evidence.rejects.listed)
    and any upload in evidence.backup.listed {
      evidence.uploads.is_surely_upload(upload, image, exposure)
    }
}

spec fn is_tied(file: File, card: [File]) -> Bool {
  card.has(file) and file.kind is :edit_file and not edit_terms.is_loose(file, card)
}

// Whether the edit is on the card, and these are its exposure's originals.
spec fn is_view_of(listings: Listings, file: File, exposure: Exposure) -> Bool {
  is_tied(file, listings.card)
    and (every image in exposure.originals {
      listings.card.has(image) and listings.is_original_beside(image, file)
    })
    and (every image in listings.card {
      if listings.is_original_beside(image, file) { exposure.originals.has(image) }
    })
}

// Whether these are the images beside whose backups the edit can have versions.
spec fn are_images_of(listings: Listings, file: File, images: [File]) -> Bool {
  every image: File {
    images.has(image)
      == (could_be_of(file, image, listings.card) or listings.may_be_kept_with(file, image))
  }
}

spec fn are_void_previews_of(listings: Listings, file: File, previews: [File]) -> Bool {
  every image: File {
    previews.has(image)
      == ((could_be_of(file, image, listings.card) or listings.may_be_kept_with(file, image))
        and terms.is_void_preview(image, listings.card))
  }
}

proof fn sees_exposure(listings: Listings, file: File, exposure: Exposure) {
  require exposure.is_whole_in(listings.card), exposure.edits.has(file)
  claim is_view_of(listings, file, exposure)
  claim listings.is_beside_risk(file) or has_no_risk(exposure, listings)
  claim listings.is_culled(file)
    == every image in exposure.originals { listings.is_rejected(image) }

  exposures.knows_images(exposure, file, listings.card)
}

proof fn sees_bad_uploads(
  evidence: Evidence,
  card: [File],
  file: File,
  exposure: Exposure,
  images: [File],
) {
  spec listings = evidence.with_card(card)

  require exposure.is_whole_in(card)
  require is_view_of(listings, file, exposure), are_images_of(listings, file, images)

  claim if listings.is_newer_than_uploads(file) {
    not images.is_empty()
      and every subject in images { is_behind(evidence, subject, file, exposure) }
  }

  sees_uploads(evidence, exposure, card)
  sees_rejected_raws(evidence, exposure, card)
  prove every image: File {
    could_be_of(file, image, card) == is_edit_of(file, image, card)
  }

  prove any image in card { is_edit_of(file, image, card) }
  if listings.is_newer_than_uploads(file) {
    prove not listings.is_culled(file)
    prove every subject in images { card.has(subject) and is_edit_of(file, subject, card) }
    prove every subject in images { exposure.originals.has(subject) }
    prove every subject in images {
      every upload: File {
        evidence.uploads.is_surely_upload(upload, subject, exposure)
          == listings.is_upload_of(upload, subject)
      }
    }
  }
}

// Whether these are the edit's versions, unless an original beside it is at risk.
spec fn are_versions_of(listings: Listings, file: File, versions: [File]) -> Bool {
  listings.is_beside_risk(file) or every version: File {
    versions.has(version) == (listings.backup.has(version) and listings.is_version(version, file))
  }
}

proof fn sees_versions(
  listings: Listings,
  file: File,
  images: [File],
  found: [File],
  versions: [File],
) {
  require is_tied(file, listings.card), are_images_of(listings, file, images)
  require listings.is_beside_risk(file) or are_versions(found, file, images, listings.backup)
  require every version: File {
    versions.has(version) == (found.has(version) and not listings.is_anothers(version, file))
  }

  claim are_versions_of(listings, file, versions)
  claim if not found.is_empty() and every version in found { terms.is_later(file, version) } {
    not versions.is_empty()
  }

  claim listings.is_beside_risk(file) or listings.has_version(file) != versions.is_empty()

  prove every image: File {
    could_be_of(file, image, listings.card) == is_edit_of(file, image, listings.card)
  }

  prove every image in images { listings.card.has(image) }

  if not listings.is_beside_risk(file) {
    prove every version in versions { listings.backup.has(version) }
    prove every version in versions { listings.is_version(version, file) }
    prove every version in listings.backup {
      if listings.is_version(version, file) { versions.has(version) }
    }
  }
}

proof fn sees_lookalikes(listings: Listings, file: File, previews: [File]) {
  require file.kind is :edit_file, are_void_previews_of(listings, file, previews)
  claim is_copied_anywhere(file, previews, listings.backup) == listings.is_copied_anywhere(file)
  claim if listings.is_copied_anywhere(file) { terms.has_match(file, listings.backup) }

  prove every image in previews { listings.card.has(image) }
}

proof fn copied_rightly(
  listings: Listings,
  file: File,
  exposure: Exposure,
  images: [File],
  previews: [File],
  homes: [File],
) {
  require is_view_of(listings, file, exposure), are_images_of(listings, file, images)
  require listings.is_beside_risk(file)
    or are_homes_of(homes, exposure.originals + images, listings.backup)
  require are_void_previews_of(listings, file, previews)
  require not listings.is_given_up(file)
  require listings.is_beside_risk(file)
    or not (listings.has_version(file) or listings.is_copied_in_place(file))
  require not listings.is_newer_than_uploads(file)

  spec is_let_go = listings.is_culled(file)
    and not any image in previews { listings.differs_beside_lookalike(file, image) }

  claim if not listings.is_stale_across_zones(file)
      and (is_let_go or is_copied(file, previews, homes, listings)) {
    listings.calls_for(none, file)
  } else {
    listings.calls_for(:no_backup, file)
  }

  sees_lookalikes(listings, file, previews)
  prove if listings.is_culled(file) { is_let_go != listings.may_have_version(file) }
  if not listings.is_beside_risk(file) {
    prove every home in homes {
      listings.backup.has(home) and listings.is_home_for(home, file)
    }

    prove every home in listings.backup {
      if listings.is_home_for(home, file) { homes.has(home) }
    }

    prove is_copied(file, previews, homes, listings) == listings.is_copied(file)
  }
}

proof fn rejected_rightly(listings: Listings, file: File, subjects: [File]) {
  require listings.card.has(file), file.kind is :edit_file
  require every image: File {
    subjects.has(image) == could_be_of(file, image, listings.card)
  }

  claim is_rejected_with(subjects, file, listings) == listings.is_rejected_with_image(file)
  claim if listings.is_given_up(file) { listings.calls_for(none, file) }

  prove if listings.is_given_up(file) { terms.has_match(file, listings.rejected()) }
}

proof fn sees_places(listings: Listings, file: File, images: [File]) {
  require are_images_of(listings, file, images)
  claim is_copied_in_place(file, images, listings.backup) == listings.is_copied_in_place(file)

  prove every image in images { listings.card.has(image) }
}

proof fn compared_rightly(listings: Listings, file: File, versions: [File], worry: Worry?) {
  require is_tied(file, listings.card), not listings.is_given_up(file), not versions.is_empty()
  require every version in versions {
    listings.backup.has(version)
      and version.extension == file.extension
      and not listings.is_anothers(version, file)
  }

  require are_versions_of(listings, file, versions)
  require listings.is_beside_risk(file) or not listings.is_copied_in_place(file)
  require if listings.is_newer_than_uploads(file) {
    every version in versions { terms.is_later(file, version) }
  }

  require edit_terms.follows_from(worry, file, versions)
  claim listings.calls_for(worry, file)

  prove versions.has(versions[0])
}

proof fn loose_rightly(
  listings: Listings,
  file: File,
  subjects: [File],
  previews: [File],
  homes: [File],
) {
  require edit_terms.is_loose(file, listings.card), are_homes_of(homes, subjects, listings.backup)
  require every image: File {
    subjects.has(image) == could_be_of(file, image, listings.card)
  }

  require are_void_previews_of(listings, file, previews)
  require not listings.is_given_up(file)
  claim if is_copied_in_place(file, subjects, listings.backup)
      or (is_copied(file, previews, homes, listings)
        and not is_stale(file, subjects, listings.backup)
        and not listings.is_stale_across_zones(file)) {
    listings.calls_for(none, file)
  } else {
    listings.calls_for(:no_backup, file)
  }

  sees_lookalikes(listings, file, previews)
  prove every subject in subjects { listings.card.has(subject) }
  prove is_copied_in_place(file, subjects, listings.backup) == listings.is_copied_in_place(file)
  prove is_stale(file, subjects, listings.backup)
    == (listings.is_loose_and_later(file) and not listings.is_copied_in_place(file))
  prove every home in homes {
    listings.backup.has(home) and listings.is_home_for(home, file)
  }

  prove every home in listings.backup {
    if listings.is_home_for(home, file) { homes.has(home) }
  }

  prove homes.is_empty() or homes.has(homes[0])
  prove is_copied(file, previews, homes, listings) == listings.is_copied(file)
}

proof fn stale_is_unsaved(listings: Listings, file: File) {
  require file.kind is :edit_file, listings.has_stale_backup(file)
  claim not listings.is_saved(file)

  prove not listings.is_given_up(file)
  prove not listings.is_copied_in_place(file)
}

proof fn old_work_is_unsaved(listings: Listings, file: File) {
  require listings.card.has(file), file.kind is :edit_file, listings.would_restore_old_work(file)
  claim not listings.is_saved(file)

  prove not listings.is_given_up(file)
  prove not listings.is_copied_in_place(file)
  prove every version in listings.backup {
    if listings.is_version(version, file) { not terms.is_later(version, file) }
  }

  prove any image in listings.card {
    (could_be_of(file, image, listings.card) or edit_terms.is_parted_by_zone(file, image))
      and edit_terms.has_earlier_version(file, image, listings.backup)
  }

  prove every image in listings.card {
    if is_edit_of(file, image, listings.card)
        and edit_terms.has_earlier_version(file, image, listings.backup) {
      listings.has_version(file)
    }
  }

  prove listings.has_version(file)
    or listings.is_loose_and_later(file)
    or listings.is_stale_across_zones(file)
}

proof fn verdict_is_right(listings: Listings, named: [UnsavedEdit]) {
  require listings.has_unsaved(named)
  claim every file in listings.card {
    if file.kind is :edit_file and not listings.could_be_saved(file) {
      any unsaved in named { unsaved.file == file }
    }
  }

  claim if every file in listings.card {
    not terms.is_at_risk(file, listings.card, listings.backup, listings.rejected())
  } {
    named.is_empty()
      == every file in listings.card { file.kind is not :edit_file or listings.is_saved(file) }
  }

  claim every file in listings.card {
    if file.kind is :edit_file and listings.has_stale_backup(file) { not listings.is_saved(file) }
  } by {
    stale_is_unsaved(listings, file)
  }

  claim every file in listings.card {
    if file.kind is :edit_file and listings.would_restore_old_work(file) {
      not listings.is_saved(file)
    }
  } by {
    old_work_is_unsaved(listings, file)
  }
}
