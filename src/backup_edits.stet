// Finds an edit's versions in the backup, and its copies in place.
//
// The edits beside an image's backup are found in three ways, since each question risks another
// mistake:
// - `index.has_copy_beside` takes any edit of the image's exposure. It only asks for an exact copy,
//   which has the work whoever it belongs to.
// - `edits_belonging_to` takes just the image's own. Only those may be later versions, since
//   another image's later edit would clear a card whose work it doesn't have.
// - `edits_in_place` goes by names alone. It finds what restoring the image would bring back, even
//   if a raw file or a zone keeps that from being the image's own.
import ./edit_index { EditIndex }
import ./edit_terms
import ./edit_versions { replaces }
import ./exposures { Namesakes }
import ./files { File, is_copy, is_later }

pub type BackupEdits {
  pub readonly listed: ProofOnly<List<File>>,
  pub readonly index: EditIndex,
  by_base: Map<Text, List<File>>,
  namesakes: Namesakes,
}
  claim @index.listed == @listed and are_by_base(@listed, @by_base) and @namesakes.listed == @listed

spec fn are_by_base(listed: [File], by_base: Map<Text, List<File>>) -> Bool {
  opaque
  every base: Text {
    every file: File {
      (by_base.get(base) is some(found) and found.has(file))
        == (listed.has(file) and file.kind is :edit_file and file.base == base)
    }
  }
}

pub fn BackupEdits.new(listed: [File]) -> BackupEdits {
  claim result.listed == listed

  grouping = exposures.group(listed)
  BackupEdits {
    listed: proof_only(listed),
    index: EditIndex.new(grouping),
    by_base: edits_by_base(listed),
    namesakes: grouping.namesakes,
  }
}

fn edits_by_base(listed: [File]) -> Map<Text, List<File>> {
  claim are_by_base(listed, result)

  listed.filter(file => file.kind is :edit_file).group_by(file => file.base)
}

// `file` is an edit of `subject`, which was uploaded as `home`. One exposure may have IMG_1.xmp,
// IMG_1.CR3.xmp, IMG_1.MOV.xmp and IMG_1.pp3, and none is a version of another.
pub fn BackupEdits.versions_beside(self, home: File, file: File, subject: File) -> List<File> {
  claim every version: File {
    result.has(version) == edit_terms.is_version_beside(version, home, file, subject, @listed)
  }

  // A shared edit may be another photo's, so it can't be a later version.
  not_later = @index.loose.shared_by(home).filter(other => not is_later(other, file))
  own = (@edits_belonging_to(home) + not_later).filter(
    other => is_named_alike(other, home, file, subject)
  )

  // Even if it's a raw file's, an older edit is the one that restoring `home` would bring back.
  own + @edits_in_place(home, file, subject).filter(other => is_later(file, other))
}

// Returns those versions that wouldn't save the edit.
pub fn BackupEdits.versions_unlike(self, home: File, file: File, subject: File) -> List<File> {
  claim every version: File {
    result.has(version) == edit_terms.is_unlike(version, home, file, subject, @listed)
  }

  versions = @versions_beside(home, file, subject)
  prove every version in versions { @listed.has(version) }
  versions.filter(version => not is_copy(version, file) and not replaces(version, file))
}

pub fn BackupEdits.has_copy_in_place(self, home: File, file: File, subject: File) -> Bool {
  claim result == edit_terms.has_copy_in_place(home, file, subject, @listed)

  @edits_in_place(home, file, subject).any(other => is_copy(other, file))
}

fn BackupEdits.edits_belonging_to(self, image: File) -> List<File> {
  claim every file: File {
    result.has(file) == edit_terms.is_edit_of(file, image, @listed)
  }

  @index.edits_of_exposure(image).filter(file => @namesakes.subjects_of(file).has(image))
}

// Returns the edits that are named after `home`, in the way that `file` is named after `subject`.
fn BackupEdits.edits_in_place(self, home: File, file: File, subject: File) -> List<File> {
  claim every other: File {
    result.has(other) == edit_terms.is_in_place(other, home, file, subject, @listed)
  }

  base = if file.base == subject.base { home.base } else { files.normalized(home.path) }
  prove every other: File {
    if edit_terms.is_in_place(other, home, file, subject, @listed) { other.base == base }
  }

  found = @by_base.get(base) else return []
  found.filter(
    other => is_named_alike(other, home, file, subject)
      and (@namesakes.of(other).has(home) or @namesakes.across_zones(other).has(home))
  )
}

fn is_named_alike(other: File, home: File, file: File, subject: File) -> Bool {
  other.extension == file.extension and (other.base == home.base) == (file.base == subject.base)
}
