// The terms for claims about which of a card's edits would be lost with it. In each, `file` is an
// edit on the card. edit_terms.stet says what a subject and a home are.
part of audit_terms

// Whether wiping the card loses nothing of the edit that's wanted, by the rules in NOTES.md.
pub spec fn Listings.is_saved(self, file: File) -> Bool {
  opaque
  if @is_given_up(file) or @is_copied_in_place(file) { return true }
  if @is_loose_and_later(file) { return false }
  if not @has_version(file) {
    return not @is_stale_across_zones(file)
      and (@is_copied(file) or (@is_culled(file) and not @may_have_version(file)))
  }

  any version in @backup {
    @is_version(version, file) and is_later(version, file) and version.size >= file.size
  }
}

pub spec fn Listings.is_given_up(self, file: File) -> Bool {
  @is_rejected_alone(file) or @is_rejected_with_image(file)
}

// The bytes say which edit was rejected only if no other on the card has them.
pub spec fn Listings.is_rejected_alone(self, file: File) -> Bool {
  opaque
  any listed in @rejects {
    if has_twin(file, @card) {
      has_named_orphan_copy(file, listed)
    } else {
      has_orphan_copy(file, listed)
    }
  }
}

pub spec fn Listings.is_rejected_with_image(self, file: File) -> Bool {
  opaque
  (every image in @card {
    if could_be_of(file, image, @card) { @is_rejected(image) }
  })
    and any image in @card {
      could_be_of(file, image, @card) and any home in @rejected() {
        is_home_of(home, image, @rejected()) and any_has_copy_beside(home, file, @rejects)
      }
    }
}

pub spec fn Listings.is_copied_in_place(self, file: File) -> Bool {
  opaque
  any subject in @card {
    (could_be_of(file, subject, @card) or @may_be_kept_with(file, subject))
      and any home in @backup {
        is_home_of(home, subject, @backup) and has_copy_in_place(home, file, subject, @backup)
      }
  }
}

// Whether it's a loose edit that would have an earlier version, if it were tied to one of its
// images.
pub spec fn Listings.is_loose_and_later(self, file: File) -> Bool {
  is_loose(file, @card) and any subject in @card {
    could_be_of(file, subject, @card) and has_earlier_version(file, subject, @backup)
  }
}

// Whether the images that only a zone parts from the edit were backed up with an earlier one, and
// none with a copy in place.
pub spec fn Listings.is_stale_across_zones(self, file: File) -> Bool {
  opaque
  (any image in @card {
    is_parted_by_zone(file, image) and has_earlier_version(file, image, @backup)
  })
    and not any image in @card {
      is_parted_by_zone(file, image) and any home in @backup {
        is_home_of(home, image, @backup) and has_copy_in_place(home, file, image, @backup)
      }
    }
}

pub spec fn Listings.has_version(self, file: File) -> Bool {
  any version in @backup { @is_version(version, file) }
}

// Whether `version` is the same edit of the same image, as it is in the backup.
pub spec fn Listings.is_version(self, version: File, file: File) -> Bool {
  opaque
  not @is_anothers(version, file) and any subject in @card {
    (is_edit_of(file, subject, @card) or @may_be_kept_with(file, subject)) and any home in @backup {
      is_home_of(home, subject, @backup)
        and is_version_beside(version, home, file, subject, @backup)
    }
  }
}

pub spec fn Listings.is_anothers(self, later: File, file: File) -> Bool {
  is_anothers(later, file, @card, @cards)
}

// A copy that lies beside another exposure doesn't count, unless this one's can't be found.
pub spec fn Listings.is_copied(self, file: File) -> Bool {
  opaque
  has_orphan_copy(file, @backup)
    or (any home in @backup {
      @is_home_for(home, file) and has_copy_beside(home, file, @backup)
    })
    or (@is_copied_anywhere(file) and not any home in @backup { @is_home_for(home, file) })
}

// Whether it's the home of an image that the edit may be kept with, or of its exposure's original.
pub spec fn Listings.is_home_for(self, home: File, file: File) -> Bool {
  opaque
  any image in @card {
    (could_be_of(file, image, @card)
        or @may_be_kept_with(file, image)
        or @is_original_beside(image, file))
      and is_home_of(home, image, @backup)
  }
}

// For an edit whose images have no home. If one may have, the copy has to lie beside that.
pub spec fn Listings.is_copied_anywhere(self, file: File) -> Bool {
  opaque
  if not any home in @backup { @may_be_home_for(home, file) } {
    return terms.has_match(file, @backup)
  }

  any home in @backup {
    @may_be_home_for(home, file) and has_copy_beside(home, file, @backup)
  }
}

pub spec fn Listings.may_be_home_for(self, home: File, file: File) -> Bool {
  opaque
  any image in @card {
    (could_be_of(file, image, @card) or @may_be_kept_with(file, image))
      and is_void_preview(image, @card)
      and is_lookalike(home, image, @backup)
  }
}

// Whether a rejected exposure's edit would have a version that doesn't save it, if a lookalike is
// its preview's home.
pub spec fn Listings.may_have_version(self, file: File) -> Bool {
  opaque
  any image in @card {
    @may_be_kept_with(file, image)
      and is_void_preview(image, @card)
      and @differs_beside_lookalike(file, image)
  }
}

pub spec fn Listings.differs_beside_lookalike(self, file: File, image: File) -> Bool {
  opaque
  any home in @backup {
    is_lookalike(home, image, @backup) and any version in @backup {
      is_unlike(version, home, file, image, @backup) and not @is_anothers(version, file)
    }
  }
}

// Whether the edit has an exposure, and all of that exposure's originals are rejected.
pub spec fn Listings.is_culled(self, file: File) -> Bool {
  opaque
  not is_loose(file, @card) and every image in @card {
    if @is_original_beside(image, file) { @is_rejected(image) }
  }
}

// Once its exposure is rejected, an edit may have been kept with any image that it's named after.
pub spec fn Listings.may_be_kept_with(self, file: File, image: File) -> Bool {
  @is_culled(file) and is_namesake(image, file, @card)
}

pub spec fn Listings.is_original_beside(self, image: File, file: File) -> Bool {
  lies_beside(file, image, @card) and terms.is_original(image, @card)
}

// Whether each of the card's edits is either rightly in `named`, or rightly left out.
pub spec fn Listings.has_unsaved(self, named: [UnsavedEdit]) -> Bool {
  opaque
  (every unsaved in named { @is_unsaved(unsaved) }) and every file in @card {
    file.kind is not :edit_file
      or @calls_for(none, file)
      or any unsaved in named { unsaved.file == file }
  }
}

pub spec fn Listings.is_unsaved(self, unsaved: UnsavedEdit) -> Bool {
  @card.has(unsaved.file)
    and unsaved.file.kind is :edit_file
    and @calls_for(unsaved.worry, unsaved.file)
}

// Whether that's the right worry about the edit, where none means that it's saved. Less is asked of
// an edit beside an original at risk.
pub spec fn Listings.calls_for(self, worry: Worry?, file: File) -> Bool {
  opaque
  if worry is none and not @could_be_saved(file) { return false }
  if @is_beside_risk(file) {
    return worry is some(:newer(_)) or not @is_newer_than_uploads(file)
  }

  (worry is none) == @is_saved(file) and match worry {
    none => true
    some(:no_backup) => not @has_version(file)
    some(:newer(version)) => @is_version(version, file) and is_later(file, version)
    some(:maybe_truncated(version) | :unordered(version)) =>
      @is_version(version, file) and not is_later(file, version)
  }
}

// The edit may then be compared with a bad upload's, and these terms don't say which upload that
// is.
pub spec fn Listings.is_beside_risk(self, file: File) -> Bool {
  opaque
  any image in @card {
    lies_beside(file, image, @card) and terms.is_at_risk(image, @card, @backup, @rejected())
  }
}

// Whether the edit is wanted, and its image has only bad uploads, each beside earlier versions.
pub spec fn Listings.is_newer_than_uploads(self, file: File) -> Bool {
  opaque
  not terms.has_match(file, @rejected()) and every subject in @card {
    if is_edit_of(file, subject, @card) {
      terms.is_at_risk(subject, @card, @backup, @rejected())
        and subject.checksum is not none
        and (any upload in @backup { @is_upload_of(upload, subject) })
        and every upload in @backup {
          if @is_upload_of(upload, subject) {
            has_only_earlier_versions(upload, file, subject, @backup)
          }
        }
    }
  }
}

// Without one of these, wiping the card loses work, however the files are paired.
pub spec fn Listings.could_be_saved(self, file: File) -> Bool {
  opaque
  terms.has_match(file, @backup)
    or terms.has_match(file, @rejected())
    or (@is_culled(file) and not @has_version(file))
    or any other in @backup {
      other.extension == file.extension
        and is_later(other, file)
        and other.size >= file.size
        and not @is_anothers(other, file)
    }
}

// Whether the edit is wanted, is later than what its photo's backup has, and has no copy that's
// named after such a backup. Restoring the photo would then bring back old work.
pub spec fn Listings.has_stale_backup(self, file: File) -> Bool {
  opaque
  (@has_version(file) or @is_loose_and_later(file))
    and not terms.has_match(file, @rejected())
    and (every version in @backup { not @is_version(version, file) or is_later(file, version) })
    and not any image in @card {
      is_named_after(file, image) and any home in @backup {
        is_copy(home, image)
          and any other in @backup { may_be_named_after(other, home) and is_copy(other, file) }
      }
    }
}

// The same harm, told by names and times alone, whichever image the backup's edits belong to.
pub spec fn Listings.would_restore_old_work(self, file: File) -> Bool {
  opaque
  not terms.has_match(file, @rejected())
    and (any image in @card {
      (could_be_of(file, image, @card) or is_parted_by_zone(file, image)) and any home in @backup {
        is_image(home) and is_home_of(home, image, @backup) and any other in @backup {
          other.kind is :edit_file
            and may_be_named_after(other, home)
            and is_named_alike(other, home, file, image)
            and is_later(file, other)
        }
      }
    })
    and not any image in @card {
      may_be_named_after(file, image) and any home in @backup {
        is_copy(home, image) and any other in @backup {
          may_be_named_after(other, home) and (is_copy(other, file) or is_later(other, file))
        }
      }
    }
}
