// Decides what has become of each original on a card, and whether the card can be wiped.
part audit_edits, proofs/audit, proofs/audit_edits

import ./audit_terms { Listings }
import ./backup_edits { BackupEdits }
import ./card_edits { CardEdit }
import ./cards { Card, Cards }
import ./copies { Copies }
import ./edit_terms { could_be_of, is_edit_of, lies_beside }
import ./edit_versions { UnsavedEdit, Worry }
import ./exposures { Exposure }
import ./files { File }
import ./lookalikes { Lookalikes }
import ./rejected_edits { RejectedEdits }
import ./terms { is_home_of }
import ./uploads { Trouble, Uploads }

pub type Verdict = safe | edits_at_risk | originals_at_risk | nothing_listed
pub type Fate = backed_up(File) | rejected | at_risk(Trouble)
pub data Original { file: File, fate: Fate }

// These are worth knowing about, but hold no card, since the raw file can make another.
pub data TruncatedPreview { file: File, upload: File }

pub data Audit {
  verdict: Verdict,
  exposure_count: Int,
  originals: List<Original>,
  edits: List<UnsavedEdit>,
  truncated_previews: List<TruncatedPreview>,
}

// The cards, the backup and the rejects, each indexed once for the whole run.
pub type Evidence {
  pub readonly cards: Cards,
  backup: Copies,
  rejects: Copies,
  uploads: Uploads,
  lookalikes: Lookalikes,
  backup_edits: BackupEdits,
  rejected_edits: RejectedEdits,
}
  claim @backup_edits.listed == @backup.listed and @uploads.backup == @backup.listed
  claim @lookalikes.listed == @backup.listed
  claim @rejected_edits.listings.flat_map(listed => listed) == @rejects.listed

// The listings that were indexed, as the claims about one card see them.
pub spec fn Evidence.with_card(self, card: [File]) -> Listings {
  Listings {
    card,
    cards: @cards.listings,
    card_files: @uploads.card_files,
    backup: @backup.listed,
    rejects: @rejected_edits.listings,
  }
}

pub fn Evidence.new(
  cards: [List<File>],
  take backup: List<File>,
  rejects: [List<File>],
) -> Evidence {
  claim result.backup.listed == old backup and result.rejected_edits.listings == rejects
  claim result.cards.listings == cards.map(card => terms.judged_files(card))
    and result.uploads.card_files == cards.flat_map(card => card)

  Evidence {
    cards: Cards.new(cards),
    // This takes in housekeeping, so that a thumbnail's backup isn't taken for a bad upload.
    uploads: Uploads.new(backup, cards.flat_map(card => card)),
    lookalikes: Lookalikes.new(backup),
    backup_edits: BackupEdits.new(backup),
    rejected_edits: RejectedEdits.new(rejects),
    backup: Copies.new(backup),
    rejects: Copies.new(rejects.flat_map(listed => listed)),
  }
}

// `index` is the card's place among those that were given to `new`.
pub fn Evidence.audit(self, index: Size) -> Audit {
  proved require index < @cards.listings.size
  spec card = @cards.listings[index]

  // No original is lost by wiping a card that's cleared.
  claim if result.verdict is :safe {
    every file in card { not @with_card(card).is_at_risk(file) }
  }

  // Every raw file on such a card is matched by something that isn't a preview.
  claim if result.verdict is :safe {
    every raw in card {
      raw.kind is not :raw or any other in @backup.listed + @rejects.listed {
        other.kind is not :picture and other.size == raw.size and other.checksum == raw.checksum
      }
    }
  }

  // The card is held for its originals exactly when one is at risk, and each of those is named.
  claim (result.verdict is :originals_at_risk)
    == any file in card { @with_card(card).is_at_risk(file) }

  claim every file in card {
    if @with_card(card).is_at_risk(file) {
      any original in result.originals { original.file == file and original.fate is :at_risk(_) }
    }
  }

  // No other file on the cards hides the bad upload of a picture whose raw files are rejected.
  claim every file in card {
    if @with_card(card).is_stranded_alone(file) {
      result.verdict is :originals_at_risk and any original in result.originals {
        original.file == file and original.fate is :at_risk(_)
      }
    }
  }

  // A good backup of a file on any card is never blamed on a file with another checksum.
  claim every original in result.originals { original.blames_no_backup_of(@uploads.card_files) }

  // Nothing else holds a card, apart from a listing with no work in it, or an edit that's named.
  claim (result.verdict is :nothing_listed) == every file in card { file.kind is :housekeeping }
  claim if result.verdict is :safe | :edits_at_risk {
    result.verdict == if result.edits.is_empty() { :safe } else { :edits_at_risk }
  }

  // Every edit that isn't saved is named, with the right reason, and no other is.
  claim @with_card(card).has_unsaved(result.edits)

  // However the files were paired, an edit goes unnamed only if its work is elsewhere or unwanted.
  // Another photo's edit on the cards never passes for its work.
  claim every file in card {
    if file.kind is :edit_file and not @with_card(card).could_be_saved(file) {
      any unsaved in result.edits { unsaved.file == file }
    }
  }

  // No copy elsewhere in the backup clears a card whose edit is newer than all of its versions.
  // This goes by the rules for versions. So unlike the next claim, it covers a rejected raw file's
  // edit that was kept with its picture, and it holds even if a later file that's no version lies
  // beside the photo's backup.
  claim if result.verdict is :safe {
    every file in card {
      file.kind is not :edit_file or not @with_card(card).has_stale_backup(file)
    }
  }

  // Nor does one if an older edit is named after the photo's backup, and no later one is. This goes
  // by names and times alone. So unlike the last claim, it would catch a gap in the rules for
  // versions, and it covers an edit that a zone parts from its image on the card.
  claim if result.verdict is :safe {
    every file in card {
      file.kind is not :edit_file or not @with_card(card).would_restore_old_work(file)
    }
  }

  // A card is cleared exactly when it has work on it, and none of that would be lost.
  claim (result.verdict is :safe) == @with_card(card).can_be_wiped()
  claim result.is_true_to(@with_card(card))

  indexed = @cards.all[index]
  originals = @fates_of(indexed)
  unsaved = @unsaved_edits(indexed)
  proof blames_no_backup(@with_card(card), originals)
  proof hides_no_upload(@with_card(card))
  proof verdict_is_right(@with_card(card), unsaved)
  Audit {
    verdict: verdict_on(indexed.listed, originals, unsaved),
    exposure_count: indexed.exposures.size,
    originals,
    edits: unsaved,
    truncated_previews: indexed.exposures.flat_map(exposure => @truncated_previews_of(exposure)),
  }
}

// What the command relies on: the verdict, the pairing, and that all which is at risk is named.
pub spec fn Audit.is_true_to(self, listings: Listings) -> Bool {
  opaque
  (@verdict is :safe) == listings.can_be_wiped()
    and listings.has_unsaved(@edits)
    and (every original in @originals { original.is_paired_rightly(listings) })
    and every file in listings.card {
      if listings.is_at_risk(file) {
        @verdict is :originals_at_risk
          and any original in @originals { original.file == file and original.fate is :at_risk(_) }
      }
    }
}

// Whether an original that's at risk is shown with a bad upload exactly when it has one.
spec fn Original.is_paired_rightly(self, listings: Listings) -> Bool {
  opaque
  :at_risk(trouble) = @fate else return true
  if trouble.upload() is some(upload) { return listings.is_upload_of(upload, @file) }
  @file.checksum is none
    or not any upload in listings.backup { listings.is_upload_of(upload, @file) }
}

pub spec fn Original.blames_no_backup_of(self, card_files: [File]) -> Bool {
  opaque
  :at_risk(trouble) = @fate else return true
  upload = trouble.upload() else return true
  every other in card_files {
    if other.size > 0 and terms.is_copy(upload, other) { other.checksum == @file.checksum }
  }
}

fn verdict_on(card: [File], originals: [Original], unsaved: [UnsavedEdit]) -> Verdict {
  // The folder where a card should have been mounted is empty, or has only a .DS_Store.
  if card.all(file => file.kind is :housekeeping) { return :nothing_listed }
  if originals.any(original => original.fate is :at_risk(_)) { return :originals_at_risk }
  if unsaved.is_empty() { :safe } else { :edits_at_risk }
}

fn Evidence.fates_of(self, card: Card) -> List<Original> {
  spec listings = @with_card(card.listed)

  claim every original in result { original.is_paired_rightly(listings) }
  claim every original in result {
    card.listed.has(original.file)
      and (original.fate is :at_risk(_)) == listings.is_at_risk(original.file)
  }

  claim every file in card.listed {
    if terms.is_original(file, card.listed) or listings.is_stranded(file) { names(result, file) }
  }

  originals = card.exposures.flat_map(exposure => @originals_of(exposure, card))
  prove every exposure in card.exposures {
    every file in exposure.originals { names(originals, file) }
  }

  prove every exposure in card.exposures {
    every file in exposure.previews {
      if listings.is_stranded(file) { names(originals, file) }
    }
  }

  originals
}

fn Evidence.originals_of(self, exposure: Exposure, card: Card) -> List<Original> {
  proved require exposure.is_whole_in(card.listed)
  claim every original in result { original.is_paired_rightly(@with_card(card.listed)) }
  claim every original in result {
    card.listed.has(original.file)
      and (original.fate is :at_risk(_)) == @with_card(card.listed).is_at_risk(original.file)
  }

  claim every file in exposure.originals { names(result, file) }
  claim every file in exposure.previews {
    if @with_card(card.listed).is_stranded(file) { names(result, file) }
  }

  proof sees_uploads(self, exposure, card.listed)
  proof sees_stranded(self, exposure, card.listed)
  originals = exposure.originals.map(file => Original { file, fate: @fate_of(file, exposure) })
  stranded = exposure.previews.filter_map(file => Original {
    file,
    fate: :at_risk(try @trouble_if_stranded(file, exposure)),
  })

  originals + stranded
}

// Once the raw files are rejected, nothing can make another preview if its upload went wrong.
fn Evidence.trouble_if_stranded(self, preview: File, exposure: Exposure) -> Trouble? {
  claim (result is not none) == is_stranded(self, preview, exposure)

  if not @has_only_rejected_raws(exposure) or @backup.has(preview) or @rejects.has(preview) {
    return none
  }

  @uploads.trouble_with_kept(preview, exposure, @backup)
}

fn Evidence.has_only_rejected_raws(self, exposure: Exposure) -> Bool {
  claim result == has_only_rejected_raws(self, exposure)

  exposure.originals.all(original => original.kind is not :raw or @is_rejected(original))
}

fn Evidence.fate_of(self, file: File, exposure: Exposure) -> Fate {
  claim (result is :at_risk(_))
    == not (terms.has_match(file, @backup.listed) or terms.has_match(file, @rejects.listed))

  claim (result is :backed_up(_)) == terms.has_match(file, @backup.listed)
  claim if result is :backed_up(found) { @backup.listed.has(found) and terms.is_copy(found, file) }

  if @backup.first_of(file) is some(found) { return :backed_up(found) }
  if @rejects.has(file) { return :rejected }
  :at_risk(@uploads.trouble_with(file, exposure, @backup))
}

fn Evidence.is_rejected(self, file: File) -> Bool { @rejects.has(file) and not @backup.has(file) }

fn Evidence.truncated_previews_of(self, exposure: Exposure) -> List<TruncatedPreview> {
  // With no raw file left, a truncated preview is among the originals at risk.
  if @has_only_rejected_raws(exposure) { return [] }
  exposure.previews.filter_map(file => {
    :at_risk(:truncated(upload)) = @fate_of(file, exposure) else return none
    TruncatedPreview { file, upload }
  })
}
