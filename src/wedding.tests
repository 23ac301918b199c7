// Makes up a wedding in which the truth about every exposure is known, writes the listings that it
// would leave, and checks that the audit finds that truth again.
import ./audit { Verdict }
import ./samples { audited }

// With so few values, most exposures share a file number or a second with another.
type Few = Int where 1 <= it <= 2
type Format = raw | raw_and_preview | picture
type Outcome = uploaded | culled | forgotten | cut_short | corrupted
type Editing = untouched | uploaded | forgotten | changed_on_card | changed_in_backup

data Shot {
  camera: Few,
  number: Few,
  second: Few,
  format: Format,
  outcome: Outcome,
  preview_outcome: Outcome,
  editing: Editing,
}

data Wedding {
  card: List<Text> = [],
  backup: List<Text> = [],
  rejects: List<Text> = [],
  findings: List<Text> = [],
  truncated_previews: List<Text> = [],
}

fn Wedding.add(edit self, index: Int, shot: Shot) {
  name = "{index}/IMG_{shot.number}"
  renamed = "smith-{index}"
  capture = "C{shot.camera} 0{shot.second}.{index.zero_pad(6)}1"
  extension = if shot.format is :picture { "JPG" } else { "CR3" }
  original = "{name}.{extension}"
  upload = "{renamed}.{extension}"
  @add_image(original, upload, "a{index} {capture}", shot.outcome)
  @findings.push(finding(original, upload, shot.outcome))

  if shot.format is :raw_and_preview {
    (preview, preview_upload) = ("{name}.JPG", "{renamed}.JPG")
    @add_image(preview, preview_upload, "b{index} {capture}", shot.preview_outcome)
    if shot.leaves_only_a_bad_preview() {
      @findings.push(finding(preview, preview_upload, shot.preview_outcome))
    } else if shot.preview_outcome is :cut_short {
      @truncated_previews.push(preview)
    }
  }

  if shot.editing is not :untouched { @add_edit(shot, "{name}.xmp", "{renamed}.xmp") }
}

fn Shot.leaves_only_a_bad_preview(self) -> Bool {
  @format is :raw_and_preview
    and @outcome is :culled
    and @preview_outcome is :cut_short | :corrupted
}

// `details` are the checksum, and then the capture details.
fn Wedding.add_image(edit self, name: Str, upload: Str, details: Str, outcome: Outcome) {
  @card.push("{name} 30 {details}")
  match outcome {
    :uploaded => @backup.push("{upload} 30 {details}")
    :culled => @rejects.push("{upload} 30 {details.cut(' ').0}")
    :cut_short => @backup.push("{upload} 12 f{details}")
    :corrupted => @backup.push("{upload} 30 f{details}")
    :forgotten => {}
  }
}

fn finding(original: Str, upload: Str, outcome: Outcome) -> Text {
  match outcome {
    :uploaded => "{original} backed up {upload}"
    :culled => "{original} rejected"
    :cut_short => "{original} truncated {upload}"
    :corrupted => "{original} differs {upload}"
    :forgotten => "{original} missing"
  }
}

// Every edit on the card has the same bytes, as when each photo is given five stars.
fn Wedding.add_edit(edit self, shot: Shot, name: Str, renamed: Str) {
  if shot.outcome is :forgotten { return }
  @card.push("{name} 5 e1 - - 10")
  if shot.outcome is :culled {
    @rejects.push("{renamed} 5 e1 - - 10")
    return
  }

  match shot.editing {
    :uploaded => @backup.push("{renamed} 5 e1 - - 10")
    :changed_in_backup => @backup.push("{renamed} 6 e2 - - 11")
    :changed_on_card => {
      @backup.push("{renamed} 6 e3 - - 09")
      @findings.push("{name} newer {renamed}")
    }
    :forgotten | :untouched => @findings.push("{name} no backup")
  }
}

fn true_verdict(shots: [Shot]) -> Verdict {
  kept = shots.filter(shot => shot.outcome is not :culled)
  if shots.is_empty() { return :nothing_listed }
  if kept.any(shot => shot.outcome is not :uploaded) { return :originals_at_risk }
  if shots.any(shot => shot.leaves_only_a_bad_preview()) { return :originals_at_risk }
  if kept.any(shot => shot.editing is :forgotten | :changed_on_card) { return :edits_at_risk }
  :safe
}

fn findings_of(checked: audit.Audit) -> List<Text> {
  originals = checked.originals.map(
    original => original.file.path + match original.fate {
      :backed_up(found) => " backed up {found.path}"
      :rejected => " rejected"
      :at_risk(:truncated(upload)) => " truncated {upload.path}"
      :at_risk(:differs(upload)) => " differs {upload.path}"
      :at_risk(:missing(_)) => " missing"
      :at_risk(:unverified(_)) => " unverified"
    }
  )

  originals + checked.edits.map(
    unsaved => unsaved.file.path + match unsaved.worry {
      :newer(version) => " newer {version.path}"
      :no_backup => " no backup"
      :maybe_truncated(_) | :unordered(_) => " in doubt"
    }
  )
}

fn in_order(rows: [Text], is_reversed: Bool) -> List<Str> {
  var ordered = rows.map(row => row[..])
  if is_reversed { ordered.reverse() }
  ordered
}

test "the audit finds what really happened to each exposure" (
  shots: List<Shot>,
  is_reversed: Bool,
) {
  var wedding = Wedding {}
  for index, shot in shots { wedding.add(index, shot) }
  card = in_order(wedding.card, is_reversed)
  backup = in_order(wedding.backup, not is_reversed)
  checked = audited(card, backup, in_order(wedding.rejects, false))

  expect checked.verdict == true_verdict(shots)
  expect checked.exposure_count == shots.size
  expect findings_of(checked).sorted() == wedding.findings.sorted()
  expect checked.truncated_previews.map(preview => preview.file.path).sorted()
    == wedding.truncated_previews.sorted()
}
