// Finds the editing files whose work would be lost with the card.
import ./edit_terms { lies_beside }
import ./edit_versions { replaces }
import ./exposures { Exposure, Namesakes }
import ./files { File, is_copy, is_later }
import ./loose_edits { LooseEdits }
import ./terms

// The editing files of the backup, or of the rejects. Two photos can have editing files with the
// same bytes, so they're looked up by the image that they lie beside.
pub type SavedEdits {
  pub readonly listed: ProofOnly<List<File>>,
  by_image: Map<File, Frozen<Exposure>>,
  by_base: Map<Text, List<File>>,
  loose: LooseEdits,
  namesakes: Namesakes,
}
  claim is_index_of(@listed, @by_image)
    and are_by_base(@listed, @by_base)
    and @loose.listed == @listed
    and @namesakes.listed == @listed

spec fn is_index_of(listed: [File], by_image: Map<File, Frozen<Exposure>>) -> Bool {
  opaque
  (every image, exposure in by_image { exposure.is_whole_in(listed) and exposure.has(image) })
    and (every image in listed {
      every file in listed {
        if lies_beside(file, image, listed) { by_image.has(image) }
      }
    })
}

spec fn are_by_base(listed: [File], by_base: Map<Text, List<File>>) -> Bool {
  opaque
  every base: Text {
    every file: File {
      (by_base.get(base) is some(found) and found.has(file))
        == (listed.has(file) and file.kind is :edit_file and file.base == base)
    }
  }
}

pub fn SavedEdits.new(listed: [File]) -> SavedEdits {
  claim result.listed == listed

  grouping = exposures.group(listed)
  var by_image = Map<File, Frozen<Exposure>>()
  for index, exposure in grouping.exposures {
    invariant every done in grouping.exposures[..index] {
      done.edits.is_empty() or every image in done.originals + done.previews { by_image.has(image) }
    }

    if exposure.edits.is_empty() { continue }
    shared_exposure = Frozen.of(exposure)
    for image in exposure.originals + exposure.previews { by_image[image] = shared_exposure }
  }

  prove every file in listed {
    every image in listed {
      if lies_beside(file, image, listed) { by_image.has(image) }
    }
  } by {
    exposures.holds_edit(grouping, file, listed)
  }

  SavedEdits {
    listed: proof_only(listed),
    by_image,
    by_base: edits_by_base(listed),
    loose: LooseEdits.new(grouping.loose_edits, grouping.namesakes),
    namesakes: grouping.namesakes,
  }
}

fn edits_by_base(listed: [File]) -> Map<Text, List<File>> {
  claim are_by_base(listed, result)

  listed.filter(file => file.kind is :edit_file).group_by(file => file.base)
}

pub fn SavedEdits.has_orphan_copy(self, file: File) -> Bool {
  claim if file.kind is :edit_file { result == edit_terms.has_orphan_copy(file, @listed) }

  @loose.has_orphan_copy(file)
}

pub fn SavedEdits.has_copy_beside(self, home: File, file: File) -> Bool {
  claim result == edit_terms.has_copy_beside(home, file, @listed)

  @edits_beside(home).any(other => is_copy(other, file))
}

// `file` is an edit of `subject`, which was uploaded as `home`. One exposure may have IMG_1.xmp,
// IMG_1.CR3.xmp, IMG_1.MOV.xmp and IMG_1.pp3, and none is a version of another.
pub fn SavedEdits.versions_of(self, file: File, subject: File, home: File) -> List<File> {
  claim every version: File {
    result.has(version) == edit_terms.is_version_beside(version, home, file, subject, @listed)
  }

  not_later = @loose.shared_by(home).filter(other => not is_later(other, file))
  own = (@edits_of(home) + not_later).filter(other => is_named_alike(other, home, file, subject))

  // Even if it's a raw file's, an older edit is the one that restoring `home` would bring back.
  own + @edits_in_place(home, file, subject).filter(other => is_later(file, other))
}

// Returns those versions that wouldn't save the edit.
pub fn SavedEdits.versions_unlike(self, file: File, subject: File, home: File) -> List<File> {
  claim every version: File {
    result.has(version) == edit_terms.is_unlike(version, home, file, subject, @listed)
  }

  versions = @versions_of(file, subject, home)
  prove every version in versions { @listed.has(version) }
  versions.filter(version => not is_copy(version, file) and not replaces(version, file))
}

pub fn SavedEdits.has_copy_in_place(self, home: File, file: File, subject: File) -> Bool {
  claim result == edit_terms.has_copy_in_place(home, file, subject, @listed)

  @edits_in_place(home, file, subject).any(other => is_copy(other, file))
}

// Returns the edits that are named after `home`, in the way that `file` is named after `subject`.
fn SavedEdits.edits_in_place(self, home: File, file: File, subject: File) -> List<File> {
  claim every other: File {
    result.has(other) == edit_terms.is_in_place(other, home, file, subject, @listed)
  }

  base = if file.base == subject.base { home.base } else { files.normalized(home.path) }
  prove every other: File {
    if edit_terms.is_in_place(other, home, file, subject, @listed) { other.base == base }
  }

  found = @by_base.get(base) else return []
  found.filter(
    other => is_named_alike(other, home, file, subject)
      and (@namesakes.of(other).has(home) or @namesakes.across_zones(other).has(home))
  )
}

fn is_named_alike(other: File, home: File, file: File, subject: File) -> Bool {
  other.extension == file.extension and (other.base == home.base) == (file.base == subject.base)
}

fn SavedEdits.edits_beside(self, image: File) -> List<File> {
  claim every file: File {
    result.has(file)
      == (lies_beside(file, image, @listed) or edit_terms.is_shared_by(file, image, @listed))
  }

  (@exposure_of(image)?.edits else []) + @loose.shared_by(image)
}

fn SavedEdits.edits_of(self, image: File) -> List<File> {
  claim every file: File {
    result.has(file) == edit_terms.is_edit_of(file, image, @listed)
  }

  exposure = @exposure_of(image) else return []
  exposure.edits.filter(file => @namesakes.subjects_of(file).has(image))
}

// Returns none if the image has no edits beside it.
fn SavedEdits.exposure_of(self, image: File) -> Frozen<Exposure>? {
  claim if result is some(exposure) { exposure.is_whole_in(@listed) }
  claim every file: File {
    lies_beside(file, image, @listed) == (result is some(exposure) and exposure.edits.has(file))
  }

  @by_image.get(image)
}

// Two cards' rejects can have the same paths, so each listing's edits are tied to its own images.
pub type RejectedEdits {
  pub readonly listings: ProofOnly<List<List<File>>>,
  by_listing: List<SavedEdits>,
  orphans_by_name: Map<Text, List<File>>,
}
  claim @by_listing.size == @listings.size
  claim every index, saved in @by_listing { saved.listed == @listings[index] }
  claim are_orphans_by_name(@orphans_by_name, @listings)

spec fn are_orphans_by_name(by_name: Map<Text, List<File>>, listings: [List<File>]) -> Bool {
  opaque
  every name: Text {
    every file: File {
      (by_name.get(name) is some(found) and found.has(file))
        == (name.bytes == terms.name_in(file.path)
          and any listed in listings { edit_terms.is_orphan(file, listed) })
    }
  }
}

pub fn RejectedEdits.new(listings: [List<File>]) -> RejectedEdits {
  claim result.listings == listings

  by_listing = listings.map(listed => SavedEdits.new(listed))
  orphans = by_listing.flat_map(saved => saved.loose.orphan_files())
  prove every file: File {
    orphans.has(file) == any listed in listings { edit_terms.is_orphan(file, listed) }
  }

  orphans_by_name = orphans.group_by(file => file.name())
  prove every file in orphans {
    orphans_by_name.get(file.name()) is some(found) and found.has(file)
  }

  prove every name, found in orphans_by_name {
    every file in found { orphans.has(file) and name.bytes == terms.name_in(file.path) }
  }

  RejectedEdits { listings: proof_only(listings), by_listing, orphans_by_name }
}

pub fn RejectedEdits.has_orphan_copy(self, file: File) -> Bool {
  claim if file.kind is :edit_file {
    result == any listed in @listings { edit_terms.has_orphan_copy(file, listed) }
  }

  @by_listing.any(saved => saved.has_orphan_copy(file))
}

pub fn RejectedEdits.has_named_orphan_copy(self, file: File) -> Bool {
  claim result == any listed in @listings { edit_terms.has_named_orphan_copy(file, listed) }

  @orphans_by_name.get(file.name()) is some(found) and found.any(other => is_copy(other, file))
}

pub fn RejectedEdits.has_copy_beside(self, home: File, file: File) -> Bool {
  claim result == edit_terms.any_has_copy_beside(home, file, @listings)

  @by_listing.any(saved => saved.has_copy_beside(home, file))
}
