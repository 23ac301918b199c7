// The terms for claims about editing files. They share nothing with the code that's judged by them.
import ./edits { UnsavedEdit, Worry }
import ./files { File }
import ./terms
import ./upload_terms { Pairing }

pub spec fn is_image(file: File) -> Bool { file.kind is not :edit_file | :housekeeping }

pub spec fn are_together(a: File, b: File) -> Bool { a == b or terms.are_one_exposure(a, b) }

// Whether the edit has the image's name, and no capture details that say it's of another frame.
pub spec fn is_named_after(edit_file: File, image: File) -> Bool {
  opaque
  has_name_of(edit_file, image) and not are_other_frames(edit_file, image)
}

spec fn has_name_of(edit_file: File, image: File) -> Bool {
  edit_file.base == image.base or edit_file.base.bytes == terms.plain_path(image.path)
}

// Whether the edit has the image's name, and just one of their capture times has a zone. Those
// can't be compared, so unless the camera or the shot number differs, it may be the image's edit.
pub spec fn is_parted_by_zone(edit_file: File, image: File) -> Bool {
  opaque
  (some(a), some(b)) = (edit_file.capture, image.capture) else return false
  is_image(image)
    and has_name_of(edit_file, image)
    and a.taken.has_zone != b.taken.has_zone
    and a.camera == b.camera
    and (a.shot is none or b.shot is none or a.shot == b.shot)
}

pub spec fn may_be_named_after(edit_file: File, image: File) -> Bool {
  is_named_after(edit_file, image) or is_parted_by_zone(edit_file, image)
}

pub spec fn are_other_frames(one: File, other: File) -> Bool {
  (some(a), some(b)) = (one.capture, other.capture) else return false
  (a.camera, a.taken.second, a.taken.has_zone) != (b.camera, b.taken.second, b.taken.has_zone)
    or (a.taken.nanosecond != 0
      and b.taken.nanosecond != 0
      and a.taken.nanosecond != b.taken.nanosecond)
    or (a.shot is not none and b.shot is not none and a.shot != b.shot)
}

// An edit could be of any image that it's named after, but of a raw file if there's a choice.
pub spec fn could_be_of(edit_file: File, image: File, listed: [File]) -> Bool {
  opaque
  listed.has(image)
    and is_image(image)
    and is_named_after(edit_file, image)
    and (image.kind is :raw
      or not any raw in listed { raw.kind is :raw and is_named_after(edit_file, raw) })
}

// Whether the edit is tied to this image's exposure, and could be of no other.
pub spec fn lies_beside(edit_file: File, image: File, listed: [File]) -> Bool {
  opaque
  listed.has(edit_file)
    and edit_file.kind is :edit_file
    and listed.has(image)
    and is_image(image)
    and (any owner in listed { could_be_of(edit_file, owner, listed) })
    and every owner in listed {
      if could_be_of(edit_file, owner, listed) { are_together(owner, image) }
    }
}

pub spec fn is_edit_of(edit_file: File, image: File, listed: [File]) -> Bool {
  lies_beside(edit_file, image, listed) and could_be_of(edit_file, image, listed)
}

pub spec fn is_loose(edit_file: File, listed: [File]) -> Bool {
  listed.has(edit_file)
    and edit_file.kind is :edit_file
    and not any image in listed { lies_beside(edit_file, image, listed) }
}

pub spec fn is_namesake(image: File, edit_file: File, listed: [File]) -> Bool {
  listed.has(image) and is_image(image) and is_named_after(edit_file, image)
}

// Only an orphan could be any photo's edit. Any other loose edit is of one of its namesakes.
pub spec fn is_orphan(edit_file: File, listed: [File]) -> Bool {
  is_loose(edit_file, listed) and not any image in listed { is_namesake(image, edit_file, listed) }
}

pub spec fn is_copy(other: File, file: File) -> Bool {
  file.checksum is not none and other.checksum == file.checksum and other.size == file.size
}

pub spec fn is_later(one: File, other: File) -> Bool {
  (some(a), some(b)) = (one.modified, other.modified) else return false
  a.has_zone == b.has_zone
    and (a.second > b.second or (a.second == b.second and a.nanosecond > b.nanosecond))
}

// Whether `home` shows where the image went. Empty files are all alike, so they show nothing.
pub spec fn is_trace(home: File, image: File, listed: [File]) -> Bool {
  listed.has(home)
    and image.size > 0
    and is_copy(home, image)
    and not (image.kind is :raw and home.kind is :picture)
}

pub spec fn is_void_preview(file: File, listed: [File]) -> Bool {
  opaque
  listed.has(file)
    and is_image(file)
    and not terms.is_original(file, listed)
    and file.void_checksum is not none
}

pub spec fn is_lookalike(other: File, image: File, listed: [File]) -> Bool {
  listed.has(other)
    and image.void_checksum is not none
    and other.void_checksum == image.void_checksum
    and other.size == image.size
}

pub spec fn has_orphan_copy(file: File, listed: [File]) -> Bool {
  opaque
  any other in listed { is_copy(other, file) and is_orphan(other, listed) }
}

pub spec fn has_named_orphan_copy(file: File, listed: [File]) -> Bool {
  opaque
  any other in listed {
    is_copy(other, file)
      and is_orphan(other, listed)
      and terms.name_in(other.path) == terms.name_in(file.path)
  }
}

pub spec fn has_twin(edit_file: File, listed: [File]) -> Bool {
  opaque
  any other in listed {
    other != edit_file and other.kind is :edit_file and is_copy(other, edit_file)
  }
}

// Whether the edit is loose because this image isn't the only one that has its name.
pub spec fn is_shared_by(edit_file: File, image: File, listed: [File]) -> Bool {
  opaque
  is_loose(edit_file, listed) and is_namesake(image, edit_file, listed)
}

pub spec fn has_copy_beside(home: File, file: File, listed: [File]) -> Bool {
  opaque
  any other in listed {
    is_copy(other, file) and (lies_beside(other, home, listed) or is_shared_by(other, home, listed))
  }
}

// File numbers repeat, so a name in one listing says nothing about another's files.
pub spec fn any_has_copy_beside(home: File, file: File, listings: [List<File>]) -> Bool {
  opaque
  any listed in listings { has_copy_beside(home, file, listed) }
}

// Whether `version` is to `home` what `file` is to `subject`. A shared edit may be another
// photo's, so it can show that `file` is newer, but can't replace it. So may one whose name a raw
// file shares.
pub spec fn corresponds(
  version: File,
  home: File,
  file: File,
  subject: File,
  backup: [File],
) -> Bool {
  opaque
  (is_edit_of(version, home, backup)
      or (is_shared_by(version, home, backup) and not is_later(version, file))
      or (is_in_place(version, home, file, subject, backup) and is_later(file, version)))
    and is_named_alike(version, home, file, subject)
}

pub spec fn is_named_alike(other: File, home: File, file: File, subject: File) -> Bool {
  other.extension == file.extension and (other.base == home.base) == (file.base == subject.base)
}

// Whether an edit is named after `home` as `file` is after `subject`, whatever shares that name.
pub spec fn is_in_place(
  other: File,
  home: File,
  file: File,
  subject: File,
  backup: [File],
) -> Bool {
  opaque
  backup.has(other)
    and other.kind is :edit_file
    and backup.has(home)
    and is_image(home)
    and may_be_named_after(other, home)
    and is_named_alike(other, home, file, subject)
}

pub spec fn has_copy_in_place(home: File, file: File, subject: File, backup: [File]) -> Bool {
  opaque
  any other in backup {
    is_copy(other, file) and is_in_place(other, home, file, subject, backup)
  }
}

pub spec fn has_earlier_version(file: File, subject: File, backup: [File]) -> Bool {
  opaque
  any home in backup {
    is_trace(home, subject, backup) and any version in backup {
      corresponds(version, home, file, subject, backup) and is_later(file, version)
    }
  }
}

pub spec fn has_only_earlier_versions(
  home: File,
  file: File,
  subject: File,
  backup: [File],
) -> Bool {
  opaque
  (any version in backup { corresponds(version, home, file, subject, backup) })
    and (every version in backup {
      if corresponds(version, home, file, subject, backup) { is_later(file, version) }
    })
    and not has_copy_in_place(home, file, subject, backup)
}

// Whether it's a version of the edit beside `home` that wouldn't save it.
pub spec fn is_unlike(
  version: File,
  home: File,
  file: File,
  subject: File,
  backup: [File],
) -> Bool {
  opaque
  backup.has(version)
    and corresponds(version, home, file, subject, backup)
    and not is_copy(version, file)
    and not (is_later(version, file) and version.size >= file.size)
}

// Whether two edits, each on its own card, are of the same image, by its size and checksum.
pub spec fn are_of_one_image(one: File, card: [File], other: File, other_card: [File]) -> Bool {
  opaque
  any image in card {
    is_edit_of(one, image, card)
      and image.size > 0
      and any twin in other_card { is_edit_of(other, twin, other_card) and is_copy(twin, image) }
  }
}

// Whether a file is later than an edit on `card`, and has the bytes of a different edit on one of
// `cards`, which isn't known to be of the same image.
pub spec fn is_anothers(later: File, file: File, card: [File], cards: [List<File>]) -> Bool {
  opaque
  is_later(later, file) and not is_copy(later, file) and any other_card in cards {
    any other in other_card {
      other.kind is :edit_file
        and is_copy(other, later)
        and not are_of_one_image(file, card, other, other_card)
    }
  }
}

// Whether this is the worry about an edit that has no copy, and has these versions in the backup.
pub spec fn follows_from(worry: Worry?, file: File, versions: [File]) -> Bool {
  (worry is none)
      == (any version in versions { is_later(version, file) and version.size >= file.size })
    and match worry {
      none => true
      some(:no_backup) => versions.is_empty()
      some(:newer(version)) => versions.has(version) and is_later(file, version)
      some(:maybe_truncated(version) | :unordered(version)) =>
        versions.has(version) and not is_later(file, version)
    }
}

// `cards` are all of the cards in the run, as they're judged, and `card_files` are all of their
// files, even Sony's housekeeping. A method's `file` is an editing file on `card`.
pub spec data Listings {
  card: List<File>,
  cards: List<List<File>>,
  card_files: List<File>,
  backup: List<File>,
  rejects: List<List<File>>,
}

pub spec fn Listings.rejected(self) -> List<File> { @rejects.flat_map(listed => listed) }

pub spec fn Listings.can_be_wiped(self) -> Bool {
  (any file in @card { file.kind is not :housekeeping })
    and (every file in @card { not @is_at_risk(file) })
    and every file in @card { file.kind is not :edit_file or @is_saved(file) }
}

pub spec fn Listings.is_at_risk(self, image: File) -> Bool {
  terms.is_at_risk(image, @card, @backup, @rejected()) or @is_stranded(image)
}

// Whether it's a preview whose raw files are all rejected.
pub spec fn Listings.outlives_raws(self, image: File) -> Bool {
  opaque
  image.kind is :picture and not terms.is_original(image, @card) and every raw in @card {
    if raw.kind is :raw and terms.are_one_exposure(raw, image) { @is_rejected(raw) }
  }
}

// Whether it's a preview that was kept in place of its raw files, and whose upload went wrong.
pub spec fn Listings.is_stranded(self, image: File) -> Bool {
  opaque
  @outlives_raws(image)
    and not terms.has_match(image, @backup)
    and not terms.has_match(image, @rejected())
    and any upload in @backup {
      @is_upload_of(upload, image) and (image.checksum is not none or upload.size != image.size)
    }
}

// Whether such a preview would have a bad upload if the cards had no other files, and that upload
// is a good backup of none of them.
pub spec fn Listings.is_stranded_alone(self, image: File) -> Bool {
  opaque
  @outlives_raws(image)
    and not terms.has_match(image, @backup)
    and not terms.has_match(image, @rejected())
    and any upload in @backup {
      Pairing { backup: @backup, card_files: [] }.pairs(upload, image, false)
        and (image.checksum is not none or upload.size != image.size)
        and not any other in @card_files { other.size > 0 and is_copy(upload, other) }
    }
}

// Whether each of the card's edits is either rightly in `named`, or rightly left out.
pub spec fn Listings.has_unsaved(self, named: [UnsavedEdit]) -> Bool {
  opaque
  (every unsaved in named { @is_unsaved(unsaved) }) and every file in @card {
    file.kind is not :edit_file
      or @calls_for(none, file)
      or any unsaved in named { unsaved.file == file }
  }
}

pub spec fn Listings.is_unsaved(self, unsaved: UnsavedEdit) -> Bool {
  @card.has(unsaved.file)
    and unsaved.file.kind is :edit_file
    and @calls_for(unsaved.worry, unsaved.file)
}

pub spec fn Listings.calls_for(self, worry: Worry?, file: File) -> Bool {
  opaque
  if worry is none and not @could_be_saved(file) { return false }
  if @is_beside_risk(file) {
    return worry is some(:newer(_)) or not @is_newer_than_uploads(file)
  }

  (worry is none) == @is_saved(file) and match worry {
    none => true
    some(:no_backup) => not @has_version(file)
    some(:newer(version)) => @is_version(version, file) and is_later(file, version)
    some(:maybe_truncated(version) | :unordered(version)) =>
      @is_version(version, file) and not is_later(file, version)
  }
}

// Without one of these, wiping the card loses work, however the files are paired.
pub spec fn Listings.could_be_saved(self, file: File) -> Bool {
  opaque
  terms.has_match(file, @backup)
    or terms.has_match(file, @rejected())
    or (@is_culled(file) and not @has_version(file))
    or any other in @backup {
      other.extension == file.extension
        and is_later(other, file)
        and other.size >= file.size
        and not @is_anothers(other, file)
    }
}

pub spec fn Listings.is_anothers(self, later: File, file: File) -> Bool {
  is_anothers(later, file, @card, @cards)
}

pub spec fn Listings.is_saved(self, file: File) -> Bool {
  opaque
  if @is_given_up(file) or @is_copied_in_place(file) { return true }
  if @is_loose_and_later(file) { return false }
  if not @has_version(file) {
    return not @is_stale_across_zones(file)
      and (@is_copied(file) or (@is_culled(file) and not @may_have_version(file)))
  }

  any version in @backup {
    @is_version(version, file) and is_later(version, file) and version.size >= file.size
  }
}

// Whether it's a loose edit that would have an earlier version, if it were tied to one of its
// images.
pub spec fn Listings.is_loose_and_later(self, file: File) -> Bool {
  is_loose(file, @card) and any subject in @card {
    could_be_of(file, subject, @card) and has_earlier_version(file, subject, @backup)
  }
}

// Whether the images that only a zone parts from the edit were backed up with an earlier one, and
// none with a copy in place.
pub spec fn Listings.is_stale_across_zones(self, file: File) -> Bool {
  opaque
  (any image in @card {
    is_parted_by_zone(file, image) and has_earlier_version(file, image, @backup)
  })
    and not any image in @card {
      is_parted_by_zone(file, image) and any home in @backup {
        is_trace(home, image, @backup) and has_copy_in_place(home, file, image, @backup)
      }
    }
}

pub spec fn Listings.is_copied_in_place(self, file: File) -> Bool {
  opaque
  any subject in @card {
    (could_be_of(file, subject, @card) or @is_heir(subject, file)) and any home in @backup {
      is_trace(home, subject, @backup) and has_copy_in_place(home, file, subject, @backup)
    }
  }
}

// Whether the edit is wanted, is later than what its photo's backup has, and has no copy that's
// named after such a backup. Restoring the photo would then bring back old work.
pub spec fn Listings.has_stale_backup(self, file: File) -> Bool {
  opaque
  (@has_version(file) or @is_loose_and_later(file))
    and not terms.has_match(file, @rejected())
    and (every version in @backup { not @is_version(version, file) or is_later(file, version) })
    and not any image in @card {
      is_named_after(file, image) and any home in @backup {
        is_copy(home, image)
          and any other in @backup { may_be_named_after(other, home) and is_copy(other, file) }
      }
    }
}

// The same harm, told by names and times alone, whichever image the backup's edits belong to.
pub spec fn Listings.would_restore_old_work(self, file: File) -> Bool {
  opaque
  not terms.has_match(file, @rejected())
    and (any image in @card {
      (could_be_of(file, image, @card) or is_parted_by_zone(file, image)) and any home in @backup {
        is_image(home) and is_trace(home, image, @backup) and any other in @backup {
          other.kind is :edit_file
            and may_be_named_after(other, home)
            and is_named_alike(other, home, file, image)
            and is_later(file, other)
        }
      }
    })
    and not any image in @card {
      may_be_named_after(file, image) and any home in @backup {
        is_copy(home, image) and any other in @backup {
          may_be_named_after(other, home) and (is_copy(other, file) or is_later(other, file))
        }
      }
    }
}

// Whether `version` is the same edit of the same image, as it is in the backup.
pub spec fn Listings.is_version(self, version: File, file: File) -> Bool {
  opaque
  not @is_anothers(version, file) and any subject in @card {
    (is_edit_of(file, subject, @card) or @is_heir(subject, file)) and any home in @backup {
      is_trace(home, subject, @backup) and corresponds(version, home, file, subject, @backup)
    }
  }
}

pub spec fn Listings.has_version(self, file: File) -> Bool {
  any version in @backup { @is_version(version, file) }
}

// A copy that lies beside another exposure doesn't count, unless this one's can't be found.
pub spec fn Listings.is_copied(self, file: File) -> Bool {
  opaque
  has_orphan_copy(file, @backup)
    or (any home in @backup {
      @is_home(home, file) and has_copy_beside(home, file, @backup)
    })
    or (@is_copied_anywhere(file) and not any home in @backup { @is_home(home, file) })
}

pub spec fn Listings.is_copied_anywhere(self, file: File) -> Bool {
  opaque
  if not any home in @backup { @may_be_home(home, file) } { return terms.has_match(file, @backup) }
  any home in @backup {
    @may_be_home(home, file) and has_copy_beside(home, file, @backup)
  }
}

pub spec fn Listings.may_be_home(self, home: File, file: File) -> Bool {
  opaque
  any image in @card {
    (could_be_of(file, image, @card) or @is_heir(image, file))
      and is_void_preview(image, @card)
      and is_lookalike(home, image, @backup)
  }
}

pub spec fn Listings.may_have_version(self, file: File) -> Bool {
  opaque
  any image in @card {
    @is_heir(image, file)
      and is_void_preview(image, @card)
      and @differs_beside_lookalike(file, image)
  }
}

pub spec fn Listings.differs_beside_lookalike(self, file: File, image: File) -> Bool {
  opaque
  any home in @backup {
    is_lookalike(home, image, @backup) and any version in @backup {
      is_unlike(version, home, file, image, @backup) and not @is_anothers(version, file)
    }
  }
}

// Whether `home` is the backup of the edit's image or heir, or of an original of its exposure.
pub spec fn Listings.is_home(self, home: File, file: File) -> Bool {
  opaque
  any image in @card {
    (could_be_of(file, image, @card) or @is_heir(image, file) or @is_original_beside(image, file))
      and is_trace(home, image, @backup)
  }
}

pub spec fn Listings.is_given_up(self, file: File) -> Bool {
  @is_rejected_alone(file) or @is_rejected_with_image(file)
}

// The bytes say which edit was rejected only if no other on the card has them.
pub spec fn Listings.is_rejected_alone(self, file: File) -> Bool {
  opaque
  any listed in @rejects {
    if has_twin(file, @card) {
      has_named_orphan_copy(file, listed)
    } else {
      has_orphan_copy(file, listed)
    }
  }
}

pub spec fn Listings.is_rejected_with_image(self, file: File) -> Bool {
  opaque
  (every image in @card {
    if could_be_of(file, image, @card) { @is_rejected(image) }
  })
    and any image in @card {
      could_be_of(file, image, @card) and any home in @rejected() {
        is_trace(home, image, @rejected()) and any_has_copy_beside(home, file, @rejects)
      }
    }
}

// Whether the edit has an exposure, and all of that exposure's originals are rejected.
pub spec fn Listings.is_culled(self, file: File) -> Bool {
  opaque
  not is_loose(file, @card) and every image in @card {
    if @is_original_beside(image, file) { @is_rejected(image) }
  }
}

// Once its exposure is rejected, an edit may have been kept with any image that it's named after.
pub spec fn Listings.is_heir(self, image: File, file: File) -> Bool {
  @is_culled(file) and is_namesake(image, file, @card)
}

// The edit may then be compared with a bad upload's, and these terms don't say which upload that
// is.
pub spec fn Listings.is_beside_risk(self, file: File) -> Bool {
  opaque
  any image in @card {
    lies_beside(file, image, @card) and terms.is_at_risk(image, @card, @backup, @rejected())
  }
}

pub spec fn Listings.is_original_beside(self, image: File, file: File) -> Bool {
  lies_beside(file, image, @card) and terms.is_original(image, @card)
}

pub spec fn Listings.is_rejected(self, image: File) -> Bool {
  terms.has_match(image, @rejected()) and not terms.has_match(image, @backup)
}

// Whether `upload` is what became of an image on the card that has no backup.
pub spec fn Listings.is_upload_of(self, upload: File, image: File) -> Bool {
  opaque
  is_beside = any other in @card {
    is_image(other)
      and are_together(other, image)
      and any home in @backup { is_trace(home, other, @backup) and home.base == upload.base }
  }

  pairing = Pairing { backup: @backup, card_files: @card_files }
  pairing.pairs(upload, image, is_beside) or (@outlives_raws(image) and pairing.fits(upload, image))
}

// Whether the edit is wanted, and its image has only bad uploads, each beside earlier versions.
pub spec fn Listings.is_newer_than_uploads(self, file: File) -> Bool {
  opaque
  not terms.has_match(file, @rejected()) and every subject in @card {
    if is_edit_of(file, subject, @card) {
      terms.is_at_risk(subject, @card, @backup, @rejected())
        and subject.checksum is not none
        and (any upload in @backup { @is_upload_of(upload, subject) })
        and every upload in @backup {
          if @is_upload_of(upload, subject) {
            has_only_earlier_versions(upload, file, subject, @backup)
          }
        }
    }
  }
}
