// Decides which of a card's editing files would be lost with it.
part of audit

fn Evidence.unsaved_edits(self, card: Card) -> List<UnsavedEdit> {
  claim @with_card(card.listed).has_unsaved(result)

  card.edits.filter_map(own => {
    worry = if own.exposure is some(exposure) {
      @worry_about(own, exposure)
    } else {
      @worry_about_loose(own)
    }

    UnsavedEdit { file: own.file, worry: try worry }
  })
}

// It isn't known which image this is an edit of, so no other version can replace it.
fn Evidence.worry_about_loose(self, own: CardEdit) -> Worry? {
  proved require edit_terms.is_loose(own.file, own.card)
  claim @with_card(own.card).calls_for(result, own.file)

  if @is_given_up(own) { return none }
  subjects = own.subjects
  homes = @backup.homes_of(subjects)
  void_previews = subjects.filter(image => own.void_previews.has(image))
  proof loose_rightly(@with_card(own.card), own.file, subjects, void_previews, homes)
  if @is_copied_in_place(own.file, subjects) { return none }
  if subjects.any(subject => @has_earlier_version(own.file, subject)) { return :no_backup }
  if @is_stale_across_zones(own) { return :no_backup }
  if @has_copy(own.file, void_previews, homes) { none } else { :no_backup }
}

// A zone keeps the edit from being tied to these images, but it may still be newer than their own.
fn Evidence.is_stale_across_zones(self, own: CardEdit) -> Bool {
  claim result == @with_card(own.card).is_stale_across_zones(own.file)

  images = own.across_zones
  prove every image in images { own.card.has(image) }
  images.any(image => @has_earlier_version(own.file, image))
    and not @is_copied_in_place(own.file, images)
}

// Whether one of the images has a good backup, with a copy of the edit in place beside it.
fn Evidence.is_copied_in_place(self, file: File, subjects: [File]) -> Bool {
  claim result == is_copied_in_place(file, subjects, @backup.listed)

  subjects.any(subject => {
    homes = @backup.homes_of([subject])
    prove every home: File { homes.has(home) == is_home_of(home, subject, @backup.listed) }
    homes.any(home => @backup_edits.has_copy_in_place(home, file, subject))
  })
}

fn Evidence.has_earlier_version(self, file: File, subject: File) -> Bool {
  claim result == edit_terms.has_earlier_version(file, subject, @backup.listed)

  homes = @backup.homes_of([subject])
  prove are_homes_of(homes, [subject], @backup.listed)
  @versions_beside(homes, file, subject).any(version => files.is_later(file, version))
}

fn Evidence.worry_about(self, own: CardEdit, exposure: Exposure) -> Worry? {
  proved require exposure.is_whole_in(own.card), exposure.edits.has(own.file)
  claim @with_card(own.card).calls_for(result, own.file)

  spec listings = @with_card(own.card)
  proof sees_exposure(listings, own.file, exposure)
  if @is_given_up(own) { return none }
  is_culled = exposure.originals.all(original => @is_rejected(original))

  // A rejected raw own.file's edit may have been backed up with its picture.
  images = if is_culled { own.namesakes } else { own.subjects }
  proof sees_bad_uploads(self, own.card, own.file, exposure, images)
  proof sees_places(listings, own.file, images)
  if @has_copy_in_place(own.file, images, exposure) { return none }

  found = @versions_of(own.file, images, exposure)
  versions = found.filter(version => not @cards.is_anothers(version, own))
  proof sees_versions(listings, own.file, images, found, versions)

  // A rejected exposure takes its edits with it, unless one has been backed up before.
  if versions.is_empty() {
    homes = @uploads_of(exposure.originals + images[..], exposure)
    void_previews = images.filter(image => own.void_previews.has(image))
    proof copied_rightly(listings, own.file, exposure, images, void_previews, homes)
    if @is_stale_across_zones(own) { return :no_backup }
    is_let_go = is_culled and not void_previews.any(image => @differs_beside_lookalike(own, image))
    return if is_let_go or @has_copy(own.file, void_previews, homes) { none } else { :no_backup }
  }

  // Many edits have the same bytes, so a copy anywhere else can't outweigh the photo's own version.
  worry = edit_versions.compare(own.file, versions)
  proof compared_rightly(listings, own.file, versions, worry)
  worry
}

// Returns the files in the backup that these images were uploaded as, even if the upload went
// wrong.
fn Evidence.uploads_of(self, images: [File], exposure: Exposure) -> List<File> {
  claim if has_no_risk(exposure, @with_card([])) { are_homes_of(result, images, @backup.listed) }
  claim if images is [image] and has_bad_upload(self, image, exposure) {
    not result.is_empty() and every home in result {
      @backup.listed.has(home) and @uploads.is_surely_upload(home, image, exposure)
    }
  }

  bad_uploads = images.filter(image => exposure.originals.has(image)).filter_map(original => {
    if @fate_of(original, exposure) is :at_risk(trouble) { trouble.upload() } else { none }
  })

  @backup.homes_of(images) + bad_uploads
}

// An edit of the preview or the video says nothing about the work done on the raw file.
fn Evidence.versions_of(self, file: File, subjects: [File], exposure: Exposure) -> List<File> {
  claim every version in result {
    @backup.listed.has(version) and version.extension == file.extension
  }

  claim if has_no_risk(exposure, @with_card([])) {
    are_versions(result, file, subjects, @backup.listed)
  }

  claim if every subject in subjects { is_behind(self, subject, file, exposure) } {
    result.is_empty() == subjects.is_empty()
      and every version in result { terms.is_later(file, version) }
  }

  subjects.flat_map(subject => @versions_beside(@uploads_of([subject], exposure), file, subject))
}

fn Evidence.versions_beside(self, homes: [File], file: File, subject: File) -> List<File> {
  claim every version in result {
    @backup.listed.has(version) and version.extension == file.extension
  }

  claim if are_homes_of(homes, [subject], @backup.listed) {
    every version: File {
      result.has(version) == is_version_on(subject, version, file, @backup.listed)
    }
  }

  claim if every home in homes {
    edit_terms.has_only_earlier_versions(home, file, subject, @backup.listed)
  } {
    result.is_empty() == homes.is_empty()
      and every version in result { terms.is_later(file, version) }
  }

  versions = homes.flat_map(home => @backup_edits.versions_beside(home, file, subject))
  prove every version in versions {
    any home in homes {
      edit_terms.is_version_beside(version, home, file, subject, @backup.listed)
    }
  }

  prove every home in homes {
    every version: File {
      if edit_terms.is_version_beside(version, home, file, subject, @backup.listed) {
        versions.has(version)
      }
    }
  }

  prove if are_homes_of(homes, [subject], @backup.listed) {
    every home: File { homes.has(home) == is_home_of(home, subject, @backup.listed) }
  }

  versions
}

fn Evidence.has_copy_in_place(self, file: File, subjects: [File], exposure: Exposure) -> Bool {
  claim if result {
    any other in @backup.listed { terms.is_copy(other, file) }
  }

  claim if has_no_risk(exposure, @with_card([])) {
    result == is_copied_in_place(file, subjects, @backup.listed)
  }

  claim if every subject in subjects { is_behind(self, subject, file, exposure) } { not result }

  subjects.any(subject => {
    homes = @uploads_of([subject], exposure)
    prove if has_no_risk(exposure, @with_card([])) {
      every home: File { homes.has(home) == is_home_of(home, subject, @backup.listed) }
    }

    homes.any(home => @backup_edits.has_copy_in_place(home, file, subject))
  })
}

fn Evidence.has_copy(self, edit_file: File, void_previews: [File], homes: [File]) -> Bool {
  claim if edit_file.kind is :edit_file {
    result == is_copied(edit_file, void_previews, homes, @with_card([]))
  }

  @backup_edits.index.has_orphan_copy(edit_file)
    or homes.any(home => @backup_edits.index.has_copy_beside(home, edit_file))
    or (homes.is_empty() and @has_copy_anywhere(edit_file, void_previews))
}

// With no exposure or lookalike to look beside, the bytes are all that there is to save.
fn Evidence.has_copy_anywhere(self, edit_file: File, void_previews: [File]) -> Bool {
  claim if edit_file.kind is :edit_file {
    result == is_copied_anywhere(edit_file, void_previews, @backup.listed)
  }

  if not @backup.has(edit_file) { return false }
  homes = void_previews.flat_map(image => @lookalikes.of(image))
  prove every home: File {
    homes.has(home) == may_be_home(home, void_previews, @backup.listed)
  }

  prove homes.is_empty() or homes.has(homes[0])
  homes.is_empty() or homes.any(home => @backup_edits.index.has_copy_beside(home, edit_file))
}

// If that lookalike is the preview's backup, then the edit has changed since it was backed up.
fn Evidence.differs_beside_lookalike(self, own: CardEdit, image: File) -> Bool {
  claim result == @with_card(own.card).differs_beside_lookalike(own.file, image)

  homes = @lookalikes.of(image)
  versions = homes.flat_map(home => @backup_edits.versions_unlike(home, own.file, image))
  prove every version: File {
    versions.has(version) == any home in homes {
      edit_terms.is_unlike(version, home, own.file, image, @backup.listed)
    }
  }

  prove every version in versions { @backup.listed.has(version) }
  versions.any(version => not @cards.is_anothers(version, own))
}

fn Evidence.is_given_up(self, own: CardEdit) -> Bool {
  claim result == @with_card(own.card).is_given_up(own.file)
  claim if result { @with_card(own.card).calls_for(none, own.file) }

  subjects = own.subjects
  proof rejected_rightly(@with_card(own.card), own.file, subjects)
  @is_rejected_alone(own) or @is_rejected_with(subjects, own.file)
}

// The bytes say which edit was rejected only if no other on the card has them.
fn Evidence.is_rejected_alone(self, own: CardEdit) -> Bool {
  claim if own.file.kind is :edit_file {
    result == @with_card(own.card).is_rejected_alone(own.file)
  }

  if own.has_twin {
    @rejected_edits.has_named_orphan_copy(own.file)
  } else {
    @rejected_edits.has_orphan_copy(own.file)
  }
}

fn Evidence.is_rejected_with(self, subjects: [File], edit_file: File) -> Bool {
  claim result == is_rejected_with(subjects, edit_file, @with_card([]))

  subjects.all(subject => @is_rejected(subject))
    and @rejects.homes_of(subjects).any(home => @rejected_edits.has_copy_beside(home, edit_file))
}

fn Evidence.is_rejected(self, file: File) -> Bool { @rejects.has(file) and not @backup.has(file) }
