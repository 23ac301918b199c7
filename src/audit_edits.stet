// Decides which of a card's edits would be lost with it. `worry_about` asks its questions in order,
// and the functions below it answer them in the same order. `own` is the edit that's being judged.
part of audit

fn Evidence.unsaved_edits(self, card: Card) -> List<UnsavedEdit> {
  claim @with_card(card.listed).has_unsaved(result)

  card.edits.filter_map(own => UnsavedEdit { file: own.file, worry: try @worry_about(own) })
}

// Returns none if the edit is saved, or isn't wanted.
fn Evidence.worry_about(self, own: CardEdit) -> Worry? {
  claim @with_card(own.card).calls_for(result, own.file)

  if @is_given_up(own) { return none }

  // A rejected raw file's edit may have been backed up with its picture.
  is_culled = @is_culled(own)
  images = if is_culled { own.namesakes } else { own.subjects }
  proof sees_images(self, own, images)
  if @is_saved_in_place(own, images) { return none }

  // Many edits have the same bytes, so a copy anywhere else can't outweigh the photo's own version,
  // or even an older edit that may be its version.
  versions = @versions_of(own, images)
  if not versions.is_empty() { return edit_versions.compare(own.file, versions) }
  if @may_be_stale(own) { return :no_backup }

  // A rejected exposure takes with it the edits that were never backed up.
  if is_culled and not @may_have_version(own) { return none }
  if @has_copy_elsewhere(own, images) { none } else { :no_backup }
}

fn Evidence.is_given_up(self, own: CardEdit) -> Bool {
  claim result == @with_card(own.card).is_given_up(own.file)
  claim if result { terms.has_match(own.file, @rejects.listed) }

  @is_rejected_alone(own) or @is_rejected_with_image(own)
}

// The bytes say which edit was rejected only if no other on the card has them.
fn Evidence.is_rejected_alone(self, own: CardEdit) -> Bool {
  claim result == @with_card(own.card).is_rejected_alone(own.file)

  if own.has_twin {
    @rejected_edits.has_named_orphan_copy(own.file)
  } else {
    @rejected_edits.has_orphan_copy(own.file)
  }
}

fn Evidence.is_rejected_with_image(self, own: CardEdit) -> Bool {
  claim result == @with_card(own.card).is_rejected_with_image(own.file)

  prove every subject in own.subjects { own.card.has(subject) }
  own.subjects.all(subject => @is_rejected(subject))
    and @rejects.homes_of(own.subjects).any(home => @rejected_edits.has_copy_beside(home, own.file))
}

// Whether all of the originals of the edit's exposure are rejected.
fn Evidence.is_culled(self, own: CardEdit) -> Bool {
  claim result == @with_card(own.card).is_culled(own.file)

  proof sees_exposure(self, own)
  own.exposure is some(exposure) and exposure.originals.all(original => @is_rejected(original))
}

// Whether an upload of one of the images has an exact copy of the edit beside it, named alike.
fn Evidence.is_saved_in_place(self, own: CardEdit, images: [File]) -> Bool {
  claim if result { terms.has_match(own.file, @backup.listed) }
  claim if every image in images { not is_at_risk(self, own, image) } {
    result == is_copied_in_place(own.file, images, @backup.listed)
  }

  claim if every image in images { is_behind(self, own, image) } { not result }

  images.any(image => {
    @uploads_of(own, image).any(upload => @backup_edits.has_copy_in_place(upload, own.file, image))
  })
}

// Returns the image's good backups. An original at risk has none, so its edits are looked for
// beside its bad upload.
fn Evidence.uploads_of(self, own: CardEdit, image: File) -> List<File> {
  claim if not is_at_risk(self, own, image) {
    every home: File { result.has(home) == is_home_of(home, image, @backup.listed) }
  }

  claim if is_behind(self, own, image) {
    not result.is_empty() and every upload in result {
      edit_terms.has_only_earlier_versions(upload, own.file, image, @backup.listed)
    }
  }

  homes = @backup.homes_of([image])
  exposure = own.exposure else return homes
  if not homes.is_empty() or not exposure.originals.has(image) { return homes }
  :at_risk(trouble) = @fate_of(image, exposure) else return []
  if trouble.upload() is some(upload) { [upload] } else { [] }
}

fn Evidence.versions_of(self, own: CardEdit, images: [File]) -> List<File> {
  spec listings = @with_card(own.card)

  proved require are_images_of(listings, own.file, images)
  claim every version in result {
    @backup.listed.has(version)
      and version.extension == own.file.extension
      and not listings.is_anothers(version, own.file)
  }

  claim are_versions_of(listings, own.file, result)
  claim if listings.is_beside_risk(own.file) and listings.is_newer_than_uploads(own.file) {
    not result.is_empty() and every version in result { terms.is_later(own.file, version) }
  }

  proof sees_images(self, own, images)

  // It isn't known which image a loose edit is of, so nothing can replace it.
  if own.exposure is none { return [] }
  found = images.flat_map(image => @versions_for(own, image))
  versions = found.filter(version => not @cards.is_anothers(version, own))
  proof sees_versions(listings, own.file, images, found, versions)
  versions
}

// Returns the versions that the edit has if it's this image's. An edit of the preview or the video
// says nothing about the work done on the raw file.
fn Evidence.versions_for(self, own: CardEdit, image: File) -> List<File> {
  claim every version in result {
    @backup.listed.has(version) and version.extension == own.file.extension
  }

  claim if not is_at_risk(self, own, image) {
    every version: File {
      result.has(version) == is_version_on(image, version, own.file, @backup.listed)
    }
  }

  claim if is_behind(self, own, image) {
    not result.is_empty() and every version in result { terms.is_later(own.file, version) }
  }

  uploads = @uploads_of(own, image)
  versions = uploads.flat_map(upload => @backup_edits.versions_beside(upload, own.file, image))
  prove every version in versions {
    any upload in uploads {
      edit_terms.is_version_beside(version, upload, own.file, image, @backup.listed)
    }
  }

  prove every upload in uploads {
    every version: File {
      if edit_terms.is_version_beside(version, upload, own.file, image, @backup.listed) {
        versions.has(version)
      }
    }
  }

  versions
}

// Whether the edit is newer than the backup's edit of an image that it can't be tied to, but may be
// of. Those are a loose edit's subjects, and the images that only a zone parts from any edit.
fn Evidence.may_be_stale(self, own: CardEdit) -> Bool {
  spec listings = @with_card(own.card)

  claim result
    == (listings.is_loose_and_later(own.file) or listings.is_stale_across_zones(own.file))

  proof sees_exposure(self, own)
  prove every image in own.subjects { own.card.has(image) }
  prove every image in own.across_zones { own.card.has(image) }
  if own.exposure is none and own.subjects.any(image => @has_earlier_version(own, image)) {
    return true
  }

  own.across_zones.any(image => @has_earlier_version(own, image))
    and not @is_saved_in_place(own, own.across_zones)
}

fn Evidence.has_earlier_version(self, own: CardEdit, image: File) -> Bool {
  claim if not is_at_risk(self, own, image) {
    result == edit_terms.has_earlier_version(own.file, image, @backup.listed)
  }

  @versions_for(own, image).any(version => files.is_later(own.file, version))
}

// A void preview's backup can't be found, but may be one of its lookalikes. If the edit beside one
// wouldn't save this edit, then this one may have changed since it was backed up.
fn Evidence.may_have_version(self, own: CardEdit) -> Bool {
  spec listings = @with_card(own.card)

  claim if listings.is_culled(own.file) { result == listings.may_have_version(own.file) }

  own.void_previews.any(preview => @differs_beside_lookalike(own, preview))
}

fn Evidence.differs_beside_lookalike(self, own: CardEdit, preview: File) -> Bool {
  claim result == @with_card(own.card).differs_beside_lookalike(own.file, preview)

  homes = @lookalikes.of(preview)
  versions = homes.flat_map(home => @backup_edits.versions_unlike(home, own.file, preview))
  prove every version: File {
    versions.has(version) == any home in homes {
      edit_terms.is_unlike(version, home, own.file, preview, @backup.listed)
    }
  }

  prove every version in versions { @backup.listed.has(version) }
  versions.any(version => not @cards.is_anothers(version, own))
}

// A copy counts if it lies beside no image, or beside an upload of one of the edit's images or of
// its exposure's originals. One beside another photo counts only if none of those was uploaded.
fn Evidence.has_copy_elsewhere(self, own: CardEdit, images: [File]) -> Bool {
  spec listings = @with_card(own.card)

  proved require are_images_of(listings, own.file, images)
  claim if result { terms.has_match(own.file, @backup.listed) }
  claim listings.is_beside_risk(own.file) or result == listings.is_copied(own.file)

  if @backup_edits.index.has_orphan_copy(own.file) { return true }
  relatives = (own.exposure?.originals else []) + images
  uploads = relatives.flat_map(image => @uploads_of(own, image))
  proof sees_exposure(self, own)
  proof sees_homes(listings, own.file, relatives, uploads)
  if uploads.is_empty() {
    @has_copy_anywhere(own, images)
  } else {
    @has_copy_beside_any(own, uploads)
  }
}

// With no upload to look beside, the bytes are all that there is to save. But a void preview may
// have been uploaded as one of its lookalikes, so if it has any, the copy has to lie beside one.
fn Evidence.has_copy_anywhere(self, own: CardEdit, images: [File]) -> Bool {
  spec listings = @with_card(own.card)

  proved require are_images_of(listings, own.file, images)
  claim if result { terms.has_match(own.file, @backup.listed) }
  claim result == listings.is_copied_anywhere(own.file)

  if not @backup.has(own.file) { return false }
  previews = own.void_previews.filter(preview => images.has(preview))
  lookalikes = previews.flat_map(preview => @lookalikes.of(preview))
  proof sees_lookalikes(listings, own.file, previews, lookalikes)
  lookalikes.is_empty() or @has_copy_beside_any(own, lookalikes)
}

fn Evidence.has_copy_beside_any(self, own: CardEdit, homes: [File]) -> Bool {
  claim result == any home in homes { edit_terms.has_copy_beside(home, own.file, @backup.listed) }

  homes.any(home => @backup_edits.index.has_copy_beside(home, own.file))
}
