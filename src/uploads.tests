import ./samples { listed }

// Describes the trouble with the first file on the card.
fn trouble(card_rows: [Str], backup_rows: [Str]) -> Text {
  card = listed(card_rows)
  backup = listed(backup_rows)
  exposure = exposures.group(card).exposures[0]
  uploads = Uploads.new(backup, card)
  match uploads.trouble_with(card[0], exposure, Copies.new(backup)) {
    :missing(hints) => "missing {hints.preview?.path else "-"} {hints.suspect?.path else "-"}"
    :truncated(upload) => "truncated {upload.path}"
    :differs(upload) => "differs {upload.path}"
    :unverified(upload) => "unverified {upload?.path else "-"}"
  }
}

const exact = "1.CR3 30 a1 A 05.25"
const raw = "1.CR3 30 a1 A 05"
const preview = "1.JPG 9 b1 A 05"

test "a renamed upload of the same frame is truncated, different or unverified" {
  expect trouble([exact], ["x.CR3 29 ff A 05.25"]) == "truncated x.CR3"
  expect trouble([exact], ["x.CR3.7f.partial 12 - A 05.25"]) == "truncated x.CR3.7f.partial"
  expect trouble([exact], ["x.CR3 {each(30, 31)} ff A 05.25"]) == "differs x.CR3"
  expect trouble([exact], ["x.CR3 30 - A 05.25"]) == "unverified x.CR3"
  expect trouble(["1.CR3 30 -"], []) == "unverified -"
}

test "an upload with the checksum and too few bytes is truncated" {
  expect trouble([raw], ["x.CR3 12 a1"]) == "truncated x.CR3"
}

test "a preview or an export is never taken for a truncated raw file" {
  expect trouble([exact], ["1.JPG 12 {each("a1", "ff")} A 05.25"]) == "missing - -"
  expect trouble([raw, preview], ["x.JPG 9 b1 A 05"]) == "missing x.JPG -"
}

test "a name alone pairs nothing" {
  other = each("B 05.25", "A 05.5", "A 06.25", "- -")
  expect trouble([exact], ["1.CR3 12 ff {other}"]) == "missing - -"
}

test "a second alone gives only a suspect" {
  expect trouble([raw], ["x.CR3 12 ff A 05"]) == "missing - x.CR3"
  expect trouble([raw], ["x.CR3 31 ff A 05"]) == "missing - -"
}

test "a second pairs an upload that kept its name, or lies beside the preview's backup" {
  expect trouble([raw], ["new/1.CR3 12 ff A 05"]) == "truncated new/1.CR3"
  expect trouble([raw, preview], ["x.CR3 12 ff A 05", "x.JPG 9 b1"]) == "truncated x.CR3"
}

test "an upload that's too short to have capture details is suspected by where it lies" {
  expect trouble([raw, preview, "9.CR3 0 e3"], ["x.CR3 0 e3", "x.JPG 9 b1"])
    == "missing x.JPG x.CR3"
}

test "the good backup of another frame of the burst isn't blamed" {
  expect trouble([raw, "2.CR3 28 a2 A 05"], ["1.CR3 28 a2 A 05"]) == "missing - -"
}

test "an upload that fits two frames is paired with neither" {
  expect trouble([exact, "2.CR3 30 a2 A 05.25"], ["x.CR3 12 ff A 05.25"]) == "missing - x.CR3"
}

test "a preview, or the same frame on a second card, isn't another frame that an upload could fit" {
  other = each("1.JPG 9 b1 A 05.25", "slot-2/1.CR3 30 a1 A 05.25")
  expect trouble([exact, other], ["x.CR3 12 ff A 05.25"]) == "truncated x.CR3"
}

test "an upload that fits two frames is paired with the one whose name it kept" {
  expect trouble([exact, "2.CR3 30 a2 A 05.25"], ["1.CR3 12 ff A 05.25"]) == "truncated 1.CR3"
}

test "an upload is found beside the backup of another original of its exposure" {
  expect trouble([raw, "1.MOV 90 c1 A 05"], ["x.CR3 12 ff A 05", "x.MOV 90 c1"])
    == "truncated x.CR3"
}

test "an export or an edit that's named after the raw file isn't an unfinished upload" {
  expect trouble([exact], ["1.CR3.{each("jpg", "xmp")} 12 ff A 05.25"]) == "missing - -"
}

test "only a smaller upload is suspected, and only one of the same size is unverified" {
  expect trouble([raw], ["x.CR3 30 ff A 05"]) == "missing - -"
  expect trouble([exact], ["x.CR3 31 - A 05.25"]) == "differs x.CR3"
}
