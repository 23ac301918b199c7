// Decides which of a card's editing files would be lost with it.
part of audit

// A void preview is one that was listed with the checksum of no bytes.
type CardIndex {
  listed: ProofOnly<List<File>>,
  namesakes: read Namesakes,
  copies: Copies,
  void_previews: Set<File>,
}
  claim @namesakes.listed == @listed and @copies.listed == @listed
  claim every file: File {
    @void_previews.has(file) == terms.is_void_preview(file, @listed)
  }

fn CardIndex.new(card: [File], grouping: Grouping) -> CardIndex {
  proved require grouping.ties_edits_of(card), grouping.namesakes.listed == card
  claim result.listed == card

  previews = grouping.exposures.flat_map(exposure => exposure.previews)
  prove every file in previews {
    card.has(file) and terms.is_image(file) and not terms.is_original(file, card)
  }

  prove every file in card {
    if terms.is_image(file) and not terms.is_original(file, card) { previews.has(file) }
  }

  CardIndex {
    listed: proof_only(card),
    namesakes: grouping.namesakes,
    copies: Copies.new(card),
    void_previews: Set.of(previews.filter(file => file.void_checksum is not none)),
  }
}

fn CardIndex.void_previews_among(self, images: [File]) -> List<File> {
  claim every file: File {
    result.has(file) == (images.has(file) and terms.is_void_preview(file, @listed))
  }

  images.filter(image => @void_previews.has(image))
}

fn Evidence.unsaved_edits(self, grouping: Grouping, card: CardIndex) -> List<UnsavedEdit> {
  proved require grouping.ties_edits_of(card.listed)
  claim @with_card(card.listed).has_unsaved(result)

  spec listings = @with_card(card.listed)
  tied = grouping.exposures.flat_map(exposure => @unsaved_edits_of(exposure, card))
  loose = @unsaved_loose_edits(grouping.loose_edits, card)
  proof none_is_missed(listings, grouping, tied, loose)
  tied + loose
}

fn Evidence.unsaved_loose_edits(self, loose: [File], card: CardIndex) -> List<UnsavedEdit> {
  proved require every file in loose { edit_terms.is_loose(file, card.listed) }
  claim every unsaved in result { @with_card(card.listed).is_unsaved(unsaved) }
  claim every file in loose { is_settled(file, result, @with_card(card.listed)) }

  loose.filter_map(file => UnsavedEdit { file, worry: try @worry_about_loose(file, card) })
}

// It isn't known which image this is an edit of, so no other version can replace it.
fn Evidence.worry_about_loose(self, file: File, card: CardIndex) -> Worry? {
  proved require edit_terms.is_loose(file, card.listed)
  claim @with_card(card.listed).calls_for(result, file)

  if @is_given_up(file, card) { return none }
  subjects = card.namesakes.subjects_of(file)
  homes = @backup.homes_of(subjects)
  void_previews = card.void_previews_among(subjects)
  proof loose_rightly(@with_card(card.listed), file, subjects, void_previews, homes)
  if @is_copied_in_place(file, subjects) { return none }
  if subjects.any(subject => @has_earlier_version(file, subject)) { return :no_backup }
  if @is_stale_across_zones(file, card) { return :no_backup }
  if @has_copy(file, void_previews, homes) { none } else { :no_backup }
}

// A zone keeps the edit from being tied to these images, but it may still be newer than their own.
fn Evidence.is_stale_across_zones(self, file: File, card: CardIndex) -> Bool {
  proved require card.namesakes.has_edit(file)
  claim result == @with_card(card.listed).is_stale_across_zones(file)

  images = card.namesakes.across_zones(file)
  prove every image in images { card.listed.has(image) }
  images.any(image => @has_earlier_version(file, image)) and not @is_copied_in_place(file, images)
}

// Whether one of the images has a good backup, with a copy of the edit in place beside it.
fn Evidence.is_copied_in_place(self, file: File, subjects: [File]) -> Bool {
  claim result == is_copied_in_place(file, subjects, @backup.listed)

  subjects.any(subject => {
    homes = @backup.homes_of([subject])
    prove every home: File { homes.has(home) == is_home_of(home, subject, @backup.listed) }
    homes.any(home => @backup_edits.has_copy_in_place(home, file, subject))
  })
}

fn Evidence.has_earlier_version(self, file: File, subject: File) -> Bool {
  claim result == edit_terms.has_earlier_version(file, subject, @backup.listed)

  homes = @backup.homes_of([subject])
  prove are_homes_of(homes, [subject], @backup.listed)
  @versions_beside(homes, file, subject).any(version => files.is_later(file, version))
}

fn Evidence.unsaved_edits_of(self, exposure: Exposure, card: CardIndex) -> List<UnsavedEdit> {
  proved require exposure.is_whole_in(card.listed)
  claim every unsaved in result { @with_card(card.listed).is_unsaved(unsaved) }
  claim every file in exposure.edits { is_settled(file, result, @with_card(card.listed)) }

  exposure.edits.filter_map(file => UnsavedEdit {
    file,
    worry: try @worry_about(file, exposure, card),
  })
}

fn Evidence.worry_about(self, file: File, exposure: Exposure, card: CardIndex) -> Worry? {
  proved require exposure.is_whole_in(card.listed), exposure.edits.has(file)
  claim card.namesakes.has_edit(file)
  claim @with_card(card.listed).calls_for(result, file)

  spec listings = @with_card(card.listed)
  proof sees_exposure(listings, file, exposure)
  if @is_given_up(file, card) { return none }
  is_culled = exposure.originals.all(original => @is_rejected(original))

  // A rejected raw file's edit may have been backed up with its picture.
  images = if is_culled { card.namesakes.of(file) } else { card.namesakes.subjects_of(file) }
  proof sees_bad_uploads(self, card.listed, file, exposure, images)
  proof sees_places(listings, file, images)
  if @has_copy_in_place(file, images, exposure) { return none }

  found = @versions_of(file, images, exposure)
  versions = found.filter(version => not @card_edits.is_anothers(version, file, card.namesakes))
  proof sees_versions(listings, file, images, found, versions)

  // A rejected exposure takes its edits with it, unless one has been backed up before.
  if versions.is_empty() {
    homes = @uploads_of(exposure.originals + images[..], exposure)
    void_previews = card.void_previews_among(images)
    proof copied_rightly(listings, file, exposure, images, void_previews, homes)
    if @is_stale_across_zones(file, card) { return :no_backup }
    is_let_go =
      is_culled and not void_previews.any(image => @differs_beside_lookalike(file, image, card))
    return if is_let_go or @has_copy(file, void_previews, homes) { none } else { :no_backup }
  }

  // Many edits have the same bytes, so a copy anywhere else can't outweigh the photo's own version.
  worry = edit_versions.compare(file, versions)
  proof compared_rightly(listings, file, versions, worry)
  worry
}

// Returns the files in the backup that these images were uploaded as, even if the upload went
// wrong.
fn Evidence.uploads_of(self, images: [File], exposure: Exposure) -> List<File> {
  claim if has_no_risk(exposure, @with_card([])) { are_homes_of(result, images, @backup.listed) }
  claim if images is [image] and has_bad_upload(self, image, exposure) {
    not result.is_empty() and every home in result {
      @backup.listed.has(home) and @uploads.is_surely_upload(home, image, exposure)
    }
  }

  bad_uploads = images.filter(image => exposure.originals.has(image)).filter_map(original => {
    if @fate_of(original, exposure) is :at_risk(trouble) { trouble.upload() } else { none }
  })

  @backup.homes_of(images) + bad_uploads
}

// An edit of the preview or the video says nothing about the work done on the raw file.
fn Evidence.versions_of(self, file: File, subjects: [File], exposure: Exposure) -> List<File> {
  claim every version in result {
    @backup.listed.has(version) and version.extension == file.extension
  }

  claim if has_no_risk(exposure, @with_card([])) {
    are_versions(result, file, subjects, @backup.listed)
  }

  claim if every subject in subjects { is_behind(self, subject, file, exposure) } {
    result.is_empty() == subjects.is_empty()
      and every version in result { terms.is_later(file, version) }
  }

  subjects.flat_map(subject => @versions_beside(@uploads_of([subject], exposure), file, subject))
}

fn Evidence.versions_beside(self, homes: [File], file: File, subject: File) -> List<File> {
  claim every version in result {
    @backup.listed.has(version) and version.extension == file.extension
  }

  claim if are_homes_of(homes, [subject], @backup.listed) {
    every version: File {
      result.has(version) == is_version_on(subject, version, file, @backup.listed)
    }
  }

  claim if every home in homes {
    edit_terms.has_only_earlier_versions(home, file, subject, @backup.listed)
  } {
    result.is_empty() == homes.is_empty()
      and every version in result { terms.is_later(file, version) }
  }

  versions = homes.flat_map(home => @backup_edits.versions_beside(home, file, subject))
  prove every version in versions {
    any home in homes {
      edit_terms.is_version_beside(version, home, file, subject, @backup.listed)
    }
  }

  prove every home in homes {
    every version: File {
      if edit_terms.is_version_beside(version, home, file, subject, @backup.listed) {
        versions.has(version)
      }
    }
  }

  prove if are_homes_of(homes, [subject], @backup.listed) {
    every home: File { homes.has(home) == is_home_of(home, subject, @backup.listed) }
  }

  versions
}

fn Evidence.has_copy_in_place(self, file: File, subjects: [File], exposure: Exposure) -> Bool {
  claim if result {
    any other in @backup.listed { terms.is_copy(other, file) }
  }

  claim if has_no_risk(exposure, @with_card([])) {
    result == is_copied_in_place(file, subjects, @backup.listed)
  }

  claim if every subject in subjects { is_behind(self, subject, file, exposure) } { not result }

  subjects.any(subject => {
    homes = @uploads_of([subject], exposure)
    prove if has_no_risk(exposure, @with_card([])) {
      every home: File { homes.has(home) == is_home_of(home, subject, @backup.listed) }
    }

    homes.any(home => @backup_edits.has_copy_in_place(home, file, subject))
  })
}

fn Evidence.has_copy(self, edit_file: File, void_previews: [File], homes: [File]) -> Bool {
  claim if edit_file.kind is :edit_file {
    result == is_copied(edit_file, void_previews, homes, @with_card([]))
  }

  @backup_edits.index.has_orphan_copy(edit_file)
    or homes.any(home => @backup_edits.index.has_copy_beside(home, edit_file))
    or (homes.is_empty() and @has_copy_anywhere(edit_file, void_previews))
}

// With no exposure or lookalike to look beside, the bytes are all that there is to save.
fn Evidence.has_copy_anywhere(self, edit_file: File, void_previews: [File]) -> Bool {
  claim if edit_file.kind is :edit_file {
    result == is_copied_anywhere(edit_file, void_previews, @backup.listed)
  }

  if not @backup.has(edit_file) { return false }
  homes = void_previews.flat_map(image => @lookalikes.of(image))
  prove every home: File {
    homes.has(home) == may_be_home(home, void_previews, @backup.listed)
  }

  prove homes.is_empty() or homes.has(homes[0])
  homes.is_empty() or homes.any(home => @backup_edits.index.has_copy_beside(home, edit_file))
}

// If that lookalike is the preview's backup, then the edit has changed since it was backed up.
fn Evidence.differs_beside_lookalike(self, file: File, image: File, card: CardIndex) -> Bool {
  proved require card.namesakes.has_edit(file)
  claim result == @with_card(card.listed).differs_beside_lookalike(file, image)

  homes = @lookalikes.of(image)
  versions = homes.flat_map(home => @backup_edits.versions_unlike(home, file, image))
  prove every version: File {
    versions.has(version) == any home in homes {
      edit_terms.is_unlike(version, home, file, image, @backup.listed)
    }
  }

  prove every version in versions { @backup.listed.has(version) }
  versions.any(version => not @card_edits.is_anothers(version, file, card.namesakes))
}

fn Evidence.is_given_up(self, file: File, card: CardIndex) -> Bool {
  proved require card.namesakes.has_edit(file)
  claim result == @with_card(card.listed).is_given_up(file)
  claim if result { @with_card(card.listed).calls_for(none, file) }

  subjects = card.namesakes.subjects_of(file)
  proof rejected_rightly(@with_card(card.listed), file, subjects)
  @is_rejected_alone(file, card) or @is_rejected_with(subjects, file)
}

// The bytes say which edit was rejected only if no other on the card has them.
fn Evidence.is_rejected_alone(self, file: File, card: CardIndex) -> Bool {
  claim if file.kind is :edit_file { result == @with_card(card.listed).is_rejected_alone(file) }

  if card.copies.has_twin(file) {
    @rejected_edits.has_named_orphan_copy(file)
  } else {
    @rejected_edits.has_orphan_copy(file)
  }
}

fn Evidence.is_rejected_with(self, subjects: [File], edit_file: File) -> Bool {
  claim result == is_rejected_with(subjects, edit_file, @with_card([]))

  subjects.all(subject => @is_rejected(subject))
    and @rejects.homes_of(subjects).any(home => @rejected_edits.has_copy_beside(home, edit_file))
}

fn Evidence.is_rejected(self, file: File) -> Bool { @rejects.has(file) and not @backup.has(file) }
