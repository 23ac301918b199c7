// The terms for claims about which image an edit belongs to, and about its copies and versions in a
// listing. They share nothing with the code that's judged by them.
//
// The same parameters recur. `file` is an edit on a card, `subject` is an image on the card that
// it may be an edit of, and `home` is that image's copy in the backup or the rejects. So if 1.CR3
// was backed up as x.CR3, then 1.xmp has the subject 1.CR3, whose home is x.CR3, and x.xmp is "in
// place" beside that home.
import ./edit_versions { Worry }
import ./files { File }
import ./terms { are_other_frames, are_together, is_copy, is_image, is_later, is_home_of }

// Whether the edit has the image's name, and no capture details that say it's of another frame.
pub spec fn is_named_after(edit_file: File, image: File) -> Bool {
  opaque
  has_name_of(edit_file, image) and not are_other_frames(edit_file, image)
}

spec fn has_name_of(edit_file: File, image: File) -> Bool {
  edit_file.base == image.base or edit_file.base.bytes == terms.plain_path(image.path)
}

// Whether the edit has the image's name, and just one of their capture times has a zone. Those
// can't be compared, so unless the camera or the shot number differs, it may be the image's edit.
pub spec fn is_parted_by_zone(edit_file: File, image: File) -> Bool {
  opaque
  (some(a), some(b)) = (edit_file.capture, image.capture) else return false
  is_image(image)
    and has_name_of(edit_file, image)
    and a.taken.has_zone != b.taken.has_zone
    and a.camera == b.camera
    and (a.shot is none or b.shot is none or a.shot == b.shot)
}

pub spec fn may_be_named_after(edit_file: File, image: File) -> Bool {
  is_named_after(edit_file, image) or is_parted_by_zone(edit_file, image)
}

// An edit could be of any image that it's named after, but of a raw file if there's a choice.
pub spec fn could_be_of(edit_file: File, image: File, listed: [File]) -> Bool {
  opaque
  listed.has(image)
    and is_image(image)
    and is_named_after(edit_file, image)
    and (image.kind is :raw
      or not any raw in listed { raw.kind is :raw and is_named_after(edit_file, raw) })
}

// Whether the edit is tied to this image's exposure, and could be of no other.
pub spec fn lies_beside(edit_file: File, image: File, listed: [File]) -> Bool {
  opaque
  listed.has(edit_file)
    and edit_file.kind is :edit_file
    and listed.has(image)
    and is_image(image)
    and (any owner in listed { could_be_of(edit_file, owner, listed) })
    and every owner in listed {
      if could_be_of(edit_file, owner, listed) { are_together(owner, image) }
    }
}

pub spec fn is_edit_of(edit_file: File, image: File, listed: [File]) -> Bool {
  lies_beside(edit_file, image, listed) and could_be_of(edit_file, image, listed)
}

// A loose edit is tied to no exposure, since it could be of none or of several.
pub spec fn is_loose(edit_file: File, listed: [File]) -> Bool {
  listed.has(edit_file)
    and edit_file.kind is :edit_file
    and not any image in listed { lies_beside(edit_file, image, listed) }
}

// An edit's namesakes are the images that it's named after, even those that a raw file outranks.
pub spec fn is_namesake(image: File, edit_file: File, listed: [File]) -> Bool {
  listed.has(image) and is_image(image) and is_named_after(edit_file, image)
}

// Only an orphan could be any photo's edit. Any other loose edit is of one of its namesakes.
pub spec fn is_orphan(edit_file: File, listed: [File]) -> Bool {
  is_loose(edit_file, listed) and not any image in listed { is_namesake(image, edit_file, listed) }
}

pub spec fn has_orphan_copy(file: File, listed: [File]) -> Bool {
  opaque
  any other in listed { is_copy(other, file) and is_orphan(other, listed) }
}

pub spec fn has_named_orphan_copy(file: File, listed: [File]) -> Bool {
  opaque
  any other in listed {
    is_copy(other, file)
      and is_orphan(other, listed)
      and terms.name_in(other.path) == terms.name_in(file.path)
  }
}

// A twin is another edit in the same listing that has the same bytes.
pub spec fn has_twin(edit_file: File, listed: [File]) -> Bool {
  opaque
  any other in listed {
    other != edit_file and other.kind is :edit_file and is_copy(other, edit_file)
  }
}

// Whether the edit is loose because this image isn't the only one that has its name.
pub spec fn is_shared_by(edit_file: File, image: File, listed: [File]) -> Bool {
  opaque
  is_loose(edit_file, listed) and is_namesake(image, edit_file, listed)
}

pub spec fn has_copy_beside(home: File, file: File, listed: [File]) -> Bool {
  opaque
  any other in listed {
    is_copy(other, file) and (lies_beside(other, home, listed) or is_shared_by(other, home, listed))
  }
}

// File numbers repeat, so a name in one listing says nothing about another's files.
pub spec fn any_has_copy_beside(home: File, file: File, listings: [List<File>]) -> Bool {
  opaque
  any listed in listings { has_copy_beside(home, file, listed) }
}

// Whether `version` is to `home` what `file` is to `subject`. A shared edit may be another
// photo's, so it can show that `file` is newer, but can't replace it. So may one whose name a raw
// file shares.
pub spec fn is_version_beside(
  version: File,
  home: File,
  file: File,
  subject: File,
  backup: [File],
) -> Bool {
  opaque
  (is_edit_of(version, home, backup)
      or (is_shared_by(version, home, backup) and not is_later(version, file))
      or (is_in_place(version, home, file, subject, backup) and is_later(file, version)))
    and is_named_alike(version, home, file, subject)
}

// Whether both edits leave out their image's extension or both keep it, and they're of one format.
pub spec fn is_named_alike(other: File, home: File, file: File, subject: File) -> Bool {
  other.extension == file.extension and (other.base == home.base) == (file.base == subject.base)
}

// Whether an edit is named after `home` as `file` is after `subject`, whatever shares that name.
pub spec fn is_in_place(
  other: File,
  home: File,
  file: File,
  subject: File,
  backup: [File],
) -> Bool {
  opaque
  backup.has(other)
    and other.kind is :edit_file
    and backup.has(home)
    and is_image(home)
    and may_be_named_after(other, home)
    and is_named_alike(other, home, file, subject)
}

pub spec fn has_copy_in_place(home: File, file: File, subject: File, backup: [File]) -> Bool {
  opaque
  any other in backup {
    is_copy(other, file) and is_in_place(other, home, file, subject, backup)
  }
}

pub spec fn has_earlier_version(file: File, subject: File, backup: [File]) -> Bool {
  opaque
  any home in backup {
    is_home_of(home, subject, backup) and any version in backup {
      is_version_beside(version, home, file, subject, backup) and is_later(file, version)
    }
  }
}

pub spec fn has_only_earlier_versions(
  home: File,
  file: File,
  subject: File,
  backup: [File],
) -> Bool {
  opaque
  (any version in backup { is_version_beside(version, home, file, subject, backup) })
    and (every version in backup {
      if is_version_beside(version, home, file, subject, backup) { is_later(file, version) }
    })
    and not has_copy_in_place(home, file, subject, backup)
}

// Whether it's a version of the edit beside `home` that wouldn't save it.
pub spec fn is_unlike(
  version: File,
  home: File,
  file: File,
  subject: File,
  backup: [File],
) -> Bool {
  opaque
  backup.has(version)
    and is_version_beside(version, home, file, subject, backup)
    and not is_copy(version, file)
    and not (is_later(version, file) and version.size >= file.size)
}

// Whether two edits, each on its own card, are of the same image, by its size and checksum.
pub spec fn are_of_one_image(one: File, card: [File], other: File, other_card: [File]) -> Bool {
  opaque
  any image in card {
    is_edit_of(one, image, card)
      and image.size > 0
      and any twin in other_card { is_edit_of(other, twin, other_card) and is_copy(twin, image) }
  }
}

// Whether a file is later than an edit on `card`, and has the bytes of a different edit on one of
// `cards`, which isn't known to be of the same image.
pub spec fn is_anothers(later: File, file: File, card: [File], cards: [List<File>]) -> Bool {
  opaque
  is_later(later, file) and not is_copy(later, file) and any other_card in cards {
    any other in other_card {
      other.kind is :edit_file
        and is_copy(other, later)
        and not are_of_one_image(file, card, other, other_card)
    }
  }
}

// Whether this is the worry about an edit that has no copy, and has these versions in the backup.
pub spec fn follows_from(worry: Worry?, file: File, versions: [File]) -> Bool {
  (worry is none)
      == (any version in versions { is_later(version, file) and version.size >= file.size })
    and match worry {
      none => true
      some(:no_backup) => versions.is_empty()
      some(:newer(version)) => versions.has(version) and is_later(file, version)
      some(:maybe_truncated(version) | :unordered(version)) =>
        versions.has(version) and not is_later(file, version)
    }
}
