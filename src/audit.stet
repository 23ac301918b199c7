// Decides what has become of each original on a card, and whether the card can be wiped.
import ./copies { Copies }
import ./edits { SavedEdits, UnsavedEdit, Worry }
import ./exposures { Exposure }
import ./files { File }
import ./terms
import ./uploads { Trouble, Uploads }

pub type Verdict = safe | edits_at_risk | originals_at_risk | nothing_listed
pub type Fate = backed_up(File) | rejected | at_risk(Trouble)
pub data Original { file: File, fate: Fate }

// These are worth knowing about, but hold no card, since the raw file can make another.
pub data TruncatedPreview { file: File, upload: File }

pub data Audit {
  verdict: Verdict,
  exposure_count: Int,
  originals: List<Original>,
  edits: List<UnsavedEdit>,
  truncated_previews: List<TruncatedPreview>,
}

// The backup and the rejects, indexed once for all of the cards.
pub type Evidence {
  backup: Copies,
  rejects: Copies,
  uploads: Uploads,
  backup_edits: SavedEdits,
  rejected_edits: SavedEdits,
}

pub fn Evidence.new(
  take backup: List<File>,
  take rejects: List<File>,
  card_files: [File],
) -> Evidence {
  claim result.backup.listed == old backup and result.rejects.listed == old rejects

  Evidence {
    uploads: Uploads.new(backup, card_files),
    backup_edits: SavedEdits.new(backup),
    rejected_edits: SavedEdits.new(rejects),
    backup: Copies.new(backup),
    rejects: Copies.new(rejects),
  }
}

pub fn Evidence.audit(self, card: [File]) -> Audit {
  // No original is lost by wiping a card that's cleared.
  claim if result.verdict is :safe {
    every file in card {
      not terms.is_at_risk(file, card, @backup.listed, @rejects.listed)
    }
  }

  // Every raw file on such a card is matched by something that isn't a preview.
  claim if result.verdict is :safe {
    every raw in card {
      raw.kind is not :raw or any other in @backup.listed + @rejects.listed {
        other.kind is not :picture and other.size == raw.size and other.checksum == raw.checksum
      }
    }
  }

  // The card is held for its originals exactly when one is at risk, and each of those is named.
  claim (result.verdict is :originals_at_risk) == any file in card {
    terms.is_at_risk(file, card, @backup.listed, @rejects.listed)
  }

  claim every file in card {
    if terms.is_at_risk(file, card, @backup.listed, @rejects.listed) {
      any original in result.originals { original.file == file and original.fate is :at_risk(_) }
    }
  }

  // Nothing else holds a card, apart from a listing with no work in it, or an edit that's named.
  claim (result.verdict is :nothing_listed) == every file in card { file.kind is :housekeeping }
  claim if result.verdict is :safe | :edits_at_risk {
    result.verdict == if result.edits.is_empty() { :safe } else { :edits_at_risk }
  }

  grouping = exposures.group(card)
  originals = grouping.exposures.flat_map(exposure => @fates_of(exposure))
  unsaved = grouping.exposures.flat_map(exposure => @unsaved_edits_of(exposure))
    + grouping.loose_edits
      .filter(file => not @has_copy(file, []))
      .map(file => UnsavedEdit { file, worry: :no_backup })
  Audit {
    verdict: verdict_on(card, originals, unsaved),
    exposure_count: grouping.exposures.size,
    originals,
    edits: unsaved,
    truncated_previews: grouping.exposures.flat_map(exposure => @truncated_previews_of(exposure)),
  }
}

fn verdict_on(card: [File], originals: [Original], unsaved: [UnsavedEdit]) -> Verdict {
  // The folder where a card should have been mounted is empty, or has only a .DS_Store.
  if card.all(file => file.kind is :housekeeping) { return :nothing_listed }
  if originals.any(original => original.fate is :at_risk(_)) { return :originals_at_risk }
  if unsaved.is_empty() { :safe } else { :edits_at_risk }
}

fn Evidence.fates_of(self, exposure: Exposure) -> List<Original> {
  exposure.originals.map(file => Original { file, fate: @fate_of(file, exposure) })
}

fn Evidence.fate_of(self, file: File, exposure: Exposure) -> Fate {
  claim (result is :at_risk(_))
    == not (terms.has_match(file, @backup.listed) or terms.has_match(file, @rejects.listed))

  if @backup.first_of(file) is some(found) { return :backed_up(found) }
  if @rejects.has(file) { return :rejected }
  :at_risk(@uploads.trouble_with(file, exposure, @backup))
}

fn Evidence.unsaved_edits_of(self, exposure: Exposure) -> List<UnsavedEdit> {
  exposure.edits.filter_map(file => UnsavedEdit { file, worry: try @worry_about(file, exposure) })
}

fn Evidence.worry_about(self, file: File, exposure: Exposure) -> Worry? {
  subjects = exposure.subjects_of(file)
  homes = (exposure.originals + subjects).flat_map(image => @homes_of(image, exposure))
  if @has_copy(file, homes) or @is_rejected_with(subjects, file) { return none }

  // An edit of the preview or the video says nothing about the work done on the raw file.
  versions = subjects.flat_map(subject => {
    @homes_of(subject, exposure).flat_map(home => @backup_edits.versions_of(file, subject, home))
  })

  // A rejected exposure takes its edits with it, unless one has been backed up before.
  is_culled = exposure.originals.all(original => @is_rejected(original))
  if is_culled and versions.is_empty() { none } else { edits.worry_about(file, versions) }
}

fn Evidence.is_rejected(self, file: File) -> Bool { @rejects.has(file) and not @backup.has(file) }

fn Evidence.is_rejected_with(self, subjects: [File], edit_file: File) -> Bool {
  subjects.all(subject => @is_rejected(subject))
    and @rejects.traces_of(subjects).any(home => @rejected_edits.has_copy_beside(home, edit_file))
}

// Returns the files in the backup that an image was uploaded as, even if the upload went wrong.
fn Evidence.homes_of(self, image: File, exposure: Exposure) -> List<File> {
  if exposure.originals.has(image) and @fate_of(image, exposure) is :at_risk(trouble) {
    return if trouble.upload() is some(upload) { [upload] } else { [] }
  }

  @backup.traces_of([image])
}

fn Evidence.has_copy(self, edit_file: File, homes: [File]) -> Bool {
  // With no exposure to look beside, the bytes are all that there is to save.
  (homes.is_empty() and @backup.has(edit_file))
    or @backup_edits.has_loose_copy(edit_file)
    or @rejected_edits.has_loose_copy(edit_file)
    or homes.any(home => @backup_edits.has_copy_beside(home, edit_file))
}

fn Evidence.truncated_previews_of(self, exposure: Exposure) -> List<TruncatedPreview> {
  exposure.previews.filter_map(file => {
    :at_risk(:truncated(upload)) = @fate_of(file, exposure) else return none
    TruncatedPreview { file, upload }
  })
}
