import ./samples { audited, empty_checksums }

fn verdict(card: [Str], backup: [Str], rejects: [Str] = []) -> Verdict {
  audited(card, backup, rejects).verdict
}

const raw = "1.CR3 30 a1 A 05"
const preview = "1.JPG 9 b1 A 05"

test "a renamed backup clears a card, which needn't have its previews backed up" {
  audit = audited([raw, preview, "M.CTG 1 cc"], ["smith/001.cr3 30 A1"])
  expect audit.verdict == :safe and audit.exposure_count == 1
  expect audit.originals is [Original { fate: :backed_up(found), .. }]
    and found.path == "smith/001.cr3"
}

test "a backup needs both the size and the checksum, whatever its name and capture" {
  other = each("1.CR3 29 a1 A 05", "1.CR3 30 a2 A 05", "1.CR3 30 - A 05")
  expect verdict([raw], [other]) == :originals_at_risk
}

test "two unknown checksums don't match" {
  unknown = "1.CR3 30 - A 05"
  expect verdict([unknown], [unknown], [unknown]) == :originals_at_risk
}

test "the checksum of no bytes neither backs up nor rejects anything" {
  unread = each(empty_checksums)
  original = "1.CR3 30 {unread}"
  expect verdict([original], [original], [original]) == :originals_at_risk
  xmp = "1.xmp 5 {unread}"
  expect verdict([raw, xmp], [raw, xmp], [xmp]) == :edits_at_risk
  expect verdict([raw, "1.JPG 9 {unread} A 05"], ["1.JPG 4 {unread} A 05"], [raw])
    == :originals_at_risk
}

test "a preview stands in for its raw file neither as a backup nor as a reject" {
  stand_in = each(preview, "1.JPG 30 a1 A 05")
  expect verdict([raw, preview], [stand_in], [stand_in]) == :originals_at_risk
}

test "no maker's raw file is cleared by its preview, or passes for another's preview" {
  formats = "3FR ARW CR2 CR3 CRW DNG ERF FFF GPR IIQ MEF MOS MRW NEF NRW ORF PEF RAF RAW RW2 RWL "
    + "SR2 SRF SRW X3F"
  for format in formats.words() {
    other_raw = "1.{format} 40 a2 A 05"
    expect verdict([other_raw, preview], [preview, "x.JPG 40 a2"]) == :originals_at_risk
    expect verdict([other_raw, preview], [other_raw]) == :safe
    if format != "CR3" {
      expect verdict([raw, other_raw], [raw]) == :originals_at_risk
    }
  }
}

test "every kind of picture can be a preview, and every kind of edit needs saving" {
  for format in "JPG JPEG HEIC HEIF HIF".words() {
    expect verdict([raw, "1.{format} 9 b1 A 05"], [raw]) == :safe
  }

  for format in "XMP AAE ACR COS DOP DR4 NKSC ON1 PP3".words() {
    expect verdict([raw, "1.{format} 5 e1"], [raw]) == :edits_at_risk
  }
}

test "a video, a voice memo or a scan beside a raw file is neither a preview nor housekeeping" {
  for format in "MOV MP4 MXF CRM MTS WAV TIF TIFF PNG PSD".words() {
    expect verdict([raw, "1.{format} 90 c1 A 05"], [raw]) == :originals_at_risk
  }
}

test "a reject is known by its contents, and not by its file number" {
  expect verdict([raw, preview], [], ["bin/x.CR3 30 a1"]) == :safe
  expect verdict([raw], [], ["1.CR3 30 a2 A 05"]) == :originals_at_risk
}

test "a video, an unknown file or a picture with no raw file needs a backup" {
  original = each("2.MP4 90 c1", "2.XYZ 90 c1", "2.JPG 90 c1 A 05")
  expect verdict([raw, original], [raw]) == :originals_at_risk
  expect verdict([raw, original], [raw, original]) == :safe
}

test "a listing that's empty, or has only housekeeping, isn't cleared" {
  expect verdict([], [raw]) == :nothing_listed
  expect verdict([".DS_Store 6 dd"], [raw]) == :nothing_listed
}

test "a preview's backup is listed as truncated only if it's smaller" {
  size = each(8, 9, 10)
  found = audited([raw, preview], [raw, "1.JPG {size} ff A 05"]).truncated_previews
  expect found.size == if size < 9 { 1 } else { 0 }
}

test "a failed upload doesn't matter if another worked, or the file is rejected" {
  cut_short = "1.CR3 12 ff A 05"
  expect verdict([raw], [cut_short, "x.CR3 30 a1"]) == :safe
  expect verdict([raw], [cut_short], [raw]) == :safe
}

test "any kind of bad upload puts a rejected raw file's picture at risk" {
  upload =
    each("1.JPG 4 ff A 05", "1.JPG 9 ff A 05", "1.JPG 10 ff A 05", "1.JPG 9 - A 05", "x.JPG 0 b1")
  audit = audited([raw, preview], [upload], [raw])
  expect audit.verdict == :originals_at_risk and audit.truncated_previews.is_empty()
  expect audit.originals is [Original { fate: :rejected, .. }, Original { fate: :at_risk(_), .. }]

  expect verdict([raw, preview], [upload], [raw, preview]) == :safe
  expect verdict([raw, preview], [upload, each(raw, "y.JPG 9 b1")], [raw]) == :safe
}

test "only a raw file that's kept spares a picture whose upload is bad" {
  cut_short = "1.JPG 4 ff A 05"
  second_raw = "1.DNG 40 a2 A 05"
  expect verdict([raw, second_raw, preview], [second_raw, cut_short], [raw]) == :safe
  expect audited([raw, second_raw, preview], [cut_short], [raw]).originals.size == 2
  expect verdict([raw, second_raw, preview], [cut_short], [raw, second_raw]) == :originals_at_risk

  other = each("1.MOV 90 c1 A 05", "1.HEIC 8 b2 A 05")
  expect verdict([raw, other, preview], [other, cut_short], [raw]) == :originals_at_risk
}

test "if a picture has no checksum, only another size shows that its upload is bad" {
  card = [raw, "1.JPG 9 - A 05"]
  checksum = each("ff", "-")
  expect verdict(card, ["1.JPG {each(4, 10)} {checksum} A 05"], [raw]) == :originals_at_risk
  expect verdict(card, ["1.JPG 9 {checksum} A 05"], [raw]) == :safe
  expect verdict(card, [], [raw]) == :safe
}

test "an upload that only shares a picture's second doesn't put it at risk" {
  expect verdict([raw, preview], ["x.JPG 4 ff A 05"], [raw]) == :safe
}

// The camera gave both frames the same fraction of a second.
const burst_raws: List<Str> = ["1.CR3 30 a1 A 05.5", "2.CR3 30 a2 A 05.5"]
const burst_pictures: List<Str> = ["1.JPG 9 b1 A 05.5", "2.JPG 7 b2 A 05.5"]

fn bad_uploads(audit: Audit) -> Text {
  audit.originals
    .filter_map(original => {
      :at_risk(trouble) = original.fate else return none
      "{original.file.path} -> {trouble.upload()?.path else "none"}"
    })
    .join(", ")
}

test "another frame's good backup doesn't put a picture at risk" {
  card = burst_raws + ["1.JPG 9 {each("b1", "-")} A 05.5", burst_pictures[1]]
  expect verdict(card, ["y.JPG 7 b2 A 05.5"], burst_raws) == :safe
}

test "an unverified upload of another size puts a picture at risk, though it may be another's" {
  card = burst_raws + ["1.JPG 9 - A 05.5", "2.JPG 7 - A 05.5"]
  expect bad_uploads(audited(card, ["y.JPG 7 - A 05.5"], burst_raws)) == "1.JPG -> none"
}

test "an upload that fits two pictures holds each whose raw file is rejected, until it is too" {
  card = burst_raws + burst_pictures
  cut_short = "x.JPG 4 ff A 05.5"
  expect bad_uploads(audited(card, [cut_short], burst_raws)) == "1.JPG -> x.JPG, 2.JPG -> x.JPG"
  expect verdict(card, [cut_short], card) == :safe

  one_kept = audited(card, [cut_short, burst_raws[0]], [burst_raws[1]])
  expect bad_uploads(one_kept) == "2.JPG -> x.JPG" and one_kept.truncated_previews.is_empty()
  expect bad_uploads(audited(burst_pictures, [cut_short])) == "1.JPG -> none, 2.JPG -> none"
}

test "a picture is shown with the upload that kept its name, though another fits it too" {
  backup = ["1.JPG 4 f1 A 05.5", "2.JPG 4 f2 A 05.5"]
  expect bad_uploads(audited(burst_raws + burst_pictures, backup, burst_raws))
    == "1.JPG -> 1.JPG, 2.JPG -> 2.JPG"
}
