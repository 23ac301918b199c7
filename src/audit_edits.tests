import ./samples { audited, empty_checksums }

fn worries(card: [Str], backup: [Str], rejects: [Str] = [], second_card: [Str] = []) -> Text {
  audited(card, backup, rejects, second_card).edits
    .map(unsaved => match unsaved.worry {
      :no_backup => "no backup"
      :newer(version) => "newer than {version.path}"
      :maybe_truncated(version) => "larger than {version.path}"
      :unordered(version) => "unlike {version.path}"
    })
    .join(", ")
}

const raw = "1.CR3 30 a1 A 05.5"
const preview = "1.JPG 9 b1 A 05.5"
const video = "1.MOV 90 c1 A 05.5"
const xmp = "1.xmp 5 e1 - - 10"
const raw_copy = "x.CR3 30 a1"

test "an edit is saved by a copy of any age, or by a later version that's no smaller" {
  saved = each("x.xmp 5 e1 - - 01", "x.CR3.xmp 5 e1", "edits/z.xmp 5 e1", "x.xmp 5 e2 - - 11")
  expect worries([raw, xmp], [raw_copy, saved]) == ""
}

test "an edit is compared with the latest version beside its renamed original" {
  twice = [raw_copy, "x.xmp 9 e2 - - 08", "y.CR3 30 a1", "y.xmp 9 e3 - - 09"]
  expect worries([raw, xmp], twice) == "newer than y.xmp"
  expect worries([raw, xmp], ["x.CR3 12 ff A 05.5", "x.xmp 9 e2 - - 09"]) == "newer than x.xmp"
}

test "a version isn't trusted if it's smaller, or isn't known to be later" {
  expect worries([raw, xmp], [raw_copy, "x.xmp 4 e2 - - {each("10", "11", "-")}"])
    == "larger than x.xmp"
  expect worries([raw, xmp], [raw_copy, "x.xmp 5 e2 - - {each("10", "-")}"]) == "unlike x.xmp"
}

test "another exposure's edit doesn't count, even with the same name or bytes" {
  other = ["1.CR3 30 a2", each("1.xmp 5 e2 - - 11", xmp)]
  expect worries([raw, xmp], [raw_copy] + other) == "no backup"
  expect worries([raw, xmp], [raw_copy], other) == "no backup"
}

test "an edit of the preview, or another program's, doesn't replace the raw file's" {
  later = each("x.JPG.xmp 9 e2 - - 11", "x.pp3 9 e2 - - 11", "web/x.xmp 9 e2 - - 11")
  backup = ["x.CR3 30 a1 A 05.5", "x.JPG 9 b1 A 05.5", "web/x.JPG 9 b1", later]
  expect worries([raw, preview, xmp], backup) == "no backup"
}

test "a later edit of the exposure's video or scan doesn't replace the raw file's" {
  backup = ["x.CR3 30 a1 A 05.5", "x.xmp 5 e2 - - 09"]
  elsewhere = ["clips/y.MOV 90 c1", "clips/y.xmp 6 e3 - - 11"]
  alongside = ["x.TIF 99 d1 A 05.5", "x.TIF.xmp 6 e3 - - 11"]
  expect worries([raw, video, xmp], backup[..] + elsewhere) == "newer than x.xmp"
  expect worries([raw, xmp], backup[..] + alongside) == "newer than x.xmp"
}

test "a later edit of the raw file doesn't replace the video's or the picture's" {
  backup = ["x.CR3 30 a1 A 05.5", "x.MOV 90 c1 A 05.5", "x.JPG 9 b1 A 05.5", "x.xmp 6 e3 - - 11"]
  expect worries([raw, video, "1.MOV.xmp 5 e1 - - 10"], backup) == "no backup"
  expect worries([preview, xmp], backup) == "no backup"
}

test "an edit is named after its image in two ways, which are different programs'" {
  expect worries([raw, xmp], [raw_copy, "x.CR3.xmp 6 e2 - - 11"]) == "no backup"
  expect worries([raw, "1.CR3.xmp 5 e1 - - 10"], [raw_copy, "x.xmp 6 e2 - - 11"]) == "no backup"
  expect worries([raw, "1.CR3.xmp 5 e1 - - 10"], [raw_copy, "x.CR3.xmp 6 e2 - - 11"]) == ""
}

test "rejecting an exposure's video doesn't let go of its raw file's edit" {
  expect worries([raw, video, xmp], [raw_copy, "x.xmp 5 e2 - - 09"], [video]) == "newer than x.xmp"
}

test "an edit that names the preview is found beside the preview's backup" {
  card = [raw, preview, "1.JPG.xmp 5 e1 - - 10"]
  expect worries(card, [raw_copy, "y.jpg 9 b1", "y.jpg.xmp 5 e2 - - 09"]) == "newer than y.jpg.xmp"
}

test "an edit is rejected with its exposure, or by itself" {
  expect worries([raw, xmp], [], [raw]) == ""
  expect worries([raw, xmp], [raw_copy], [xmp]) == ""
}

test "an edit is rejected with its image, though the rest of the exposure is kept" {
  preview_xmp = "1.JPG.xmp 5 e1 - - 10"
  expect worries([raw, preview, preview_xmp], [raw_copy], [preview, preview_xmp]) == ""
  expect worries([raw, video, xmp], [video], [raw, xmp]) == ""
  expect worries([raw, video, xmp], [video], [raw]) == "no backup"
}

test "an edit that went into the rejects with another file still holds its kept image's card" {
  backup = [raw_copy, "x.xmp 5 e2 - - 09"]
  expect worries([raw, video, xmp], backup, [each(video, raw), "bin/y.MOV 90 c1", xmp])
    == "newer than x.xmp"
  second_raw = "1.DNG 40 a2 A 05.5"
  expect worries([raw, second_raw, xmp], backup, [second_raw, xmp]) == "newer than x.xmp"
}

test "rejecting a raw file doesn't hide that its kept preview's edit is newer than its backup" {
  card = [raw, preview, "1.JPG.xmp 5 e1 - - 10", xmp]
  expect worries(card, ["y.JPG 9 b1", "y.JPG.xmp 5 e2 - - 09"], [raw]) == "newer than y.JPG.xmp"
  expect worries(card, ["y.JPG 9 b1"], [raw]) == ""
}

test "a rejected raw file's edit is compared with the one that was backed up with its picture" {
  card = [each(raw, "1.CR3 30 a1"), preview, xmp]
  kept = "y.JPG 9 b1"
  earlier = "y.xmp 5 e2 - - 09"
  expect worries(card, [kept, earlier], [raw]) == "newer than y.xmp"
  expect worries(card, [kept, each("y.xmp 5 e1", "y.xmp 6 e2 - - 11")], [raw]) == ""
  expect worries(card, [kept, earlier], [raw, xmp]) == ""
  expect worries(card, [kept], [raw]) == ""
}

test "an edit beside a file that only resembles the preview doesn't replace the preview's" {
  card = [raw, preview, "1.JPG.xmp 5 e1 - - 10"]
  expect worries(card, [raw_copy, "y.JPG 9 b2 A 05.5", "y.JPG.xmp 6 e2 - - 11"]) == "no backup"
}

test "a loose edit needs a copy, which may be anywhere" {
  expect worries([xmp], [raw_copy, "x.xmp 5 e1"]) == ""
  expect worries([xmp], ["1.xmp 5 e2 - - 11"]) == "no backup"
}

// With no capture details, each pair is two exposures, and the edit could be of either.
test "another photo's edit doesn't count, though two files have its name" {
  other = each(["z.CR3 30 a9", "z.DNG 31 a8"], ["z.JPG 9 b9", "z.PSD 99 d9"])[..] + ["z.xmp 5 e1"]
  backup = [raw_copy, "x.xmp 5 e2 - - 09"]
  expect worries([raw, xmp], backup[..] + other) == "newer than x.xmp"
  expect worries([raw, xmp], backup, other) == "newer than x.xmp"
}

test "the edit of a photo with a voice memo needs a copy of its own" {
  card = [preview, "1.WAV 7 d1", xmp]
  images = ["x.JPG 9 b1", "{each("x", "memos/y")}.WAV 7 d1"]
  other = ["z.CR3 30 a9", "z.xmp 5 e1"]
  expect worries(card, images[..] + other) == "no backup"
  expect worries(card, images[..] + ["x.xmp 5 e1"]) == ""
  expect worries(card, [], card) == ""
}

test "an edit's backup is found if a second file has its name, but can't then replace it" {
  earlier = "x.xmp 5 e2 - - 09"
  expect worries([raw, preview, xmp], ["x.JPG 9 b1", "x.PSD 99 d1", earlier], [raw])
    == "newer than x.xmp"
  expect worries([raw, xmp], [raw_copy, "x.DNG 31 a8", earlier]) == "newer than x.xmp"

  // The other camera's edit may have overwritten it.
  expect worries([raw, xmp], [raw_copy, "x.NEF 31 a8", "x.xmp 6 e2 - - 11"]) == "no backup"
}

test "once an edit has a version, only a copy that's named after its own image saves it" {
  backup = ["x.CR3 30 a1 A 05.5", "x.JPG 9 b1 A 05.5", "v.MOV 90 c1"]
  other = "{each("old.xmp", "x.JPG.xmp", "x.pp3", "x.CR3.pp3", "v.xmp", "v.MOV.xmp")} 5 e1"
  suffix = each("xmp", "CR3.xmp")
  card = [raw, preview, video, "1.{suffix} 5 e1 - - 10"]
  expect worries(card, backup[..] + [other]) == ""
  expect worries(card, backup[..] + [other, "x.{suffix} 5 e2 - - 09"]) == "newer than x.{suffix}"
  expect worries(card, backup[..] + [other, "x.{suffix} 5 e2"]) == "unlike x.{suffix}"
  expect worries(card, backup[..] + [other, "x.{suffix} 5 e2 - - 11"]) == ""
}

test "a copy beside a second backup saves an edit, whatever its age and whoever shares its name" {
  neighbor = "{each("y", "z")}.DNG 31 a8"
  saved = "y.xmp 5 e1 - - {each("01", "11", "-")}"
  expect worries([raw, xmp], [raw_copy, "x.xmp 5 e2 - - 09", "y.CR3 30 a1", neighbor, saved]) == ""
}

test "an edit that's rejected alone is given up, though it has a version" {
  expect worries([raw, xmp], [raw_copy, "x.xmp 5 e2 - - 09"], [xmp]) == ""
}

test "an edit that's rejected alone needs its name, if the card has another with its bytes" {
  card = [raw, xmp, "2.CR3 30 a2", each("2.xmp 5 e1", "2.pp3 5 e1")]
  backup = [raw_copy, "x.xmp 5 e2 - - 09", "y.CR3 30 a2"]
  expect worries(card, backup, ["{each("1.xmp", "bin/1.XMP", `bin\1.xmp`)} 5 e1"]) == "no backup"
  expect worries(card, backup, ["{each("z.xmp", "1.pp3", "1.CR3.xmp", "11.xmp")} 5 e1"])
    == "newer than x.xmp, no backup"

  // One file has to have both the name and the bytes.
  expect worries(card, backup, ["z.xmp 5 e1", "1.xmp {each("5 e9", "6 e1")}"])
    == "newer than x.xmp, no backup"
}

test "a rejected edit needs its name if a loose or backed-up edit has its size and checksum" {
  renamed = ["z.xmp 5 e1"]
  expect worries([xmp, "2.xmp 5 e1"], [], renamed) == "no backup, no backup"
  starred = ["2.CR3 30 a2", "2.xmp 5 e1"]
  expect worries(starred[..] + [raw, xmp], starred[..] + [raw_copy], renamed) == "no backup"
  other = each("2.xmp 6 e1", "2.txt 5 e1", "._1.xmp 5 e1")
  expect worries([raw, xmp, other], [raw_copy, other], renamed) == ""
}

test "a rejected edit gives up each edit that has both its name and its bytes" {
  expect worries(["100/1.xmp 5 e1", "101/1.xmp 5 e1"], [], ["100/1.xmp 5 e1"]) == ""
  expect worries(["1.xmp 5 -"], [], ["1.xmp 5 -"]) == "no backup"
}

test "a picture that's at risk for its bad upload doesn't change how edits are judged" {
  card = [raw, preview, xmp, "1.JPG.xmp 5 e3 - - 10"]
  cut_short = "x.JPG 4 ff A 05.5"
  expect worries(card, [cut_short], [raw]) == ""
  expect worries(card, [cut_short, "x.xmp 5 e2 - - 09", "x.JPG.xmp 5 e2 - - 09"], [raw]) == ""
}

test "a newer edit is named whatever went wrong with its original's upload" {
  upload = "x.CR3 {each("0 a1", "12 a1", "31 a1", "0 ff A 05.5", "30 ff A 05.5", "30 - A 05.5")}"
  elsewhere = each("old.xmp 5 e1", "z.xmp 5 e1", "x.CR3.xmp 5 e1", "z.xmp 5 e9")
  expect worries([raw, xmp], [upload, "x.xmp 5 e2 - - 09", "z.CR3 30 a9", elsewhere])
    == "newer than x.xmp"
  expect worries([raw, xmp], [upload, "x.xmp 5 e1 - - 09"]) == ""
}

test "a picture whose checksum read nothing doesn't let its edit go with the rejected raw file" {
  unread = "9 {each(empty_checksums)}"
  card = [raw, "1.JPG {unread} A 05.5", xmp]
  lookalike = "y.JPG {unread}"
  earlier = "y.xmp 5 e2 - - 09"
  expect worries(card, [lookalike, earlier], [raw]) == "no backup"
  expect worries(card, [lookalike, earlier, "z.CR3 30 a9", "z.xmp 5 e1"], [raw]) == "no backup"
  expect worries(card, [lookalike, earlier], [raw, xmp]) == ""
  expect worries(card, [lookalike], [raw]) == ""
  expect worries(card, [lookalike, each("y.xmp 5 e1", "y.xmp 5 e2 - - 11")], [raw]) == ""
}

test "a picture whose checksum read nothing has no backup that can save its edit" {
  unread = "9 {each(empty_checksums)}"
  picture = "1.JPG {unread} A 05.5"
  picture_xmp = "1.JPG.xmp 5 e1 - - 10"
  lookalike = "y.JPG {unread}"
  saved = each("y.JPG.xmp 5 e1", "y.JPG.xmp 5 e2 - - 11")
  expect worries([raw, picture, picture_xmp], [raw_copy, lookalike, saved]) == "no backup"

  // Nor is the picture known to have no backup, which would let another photo's edit count.
  spare = "1.JPG.bak 8 d1"
  backup = [raw_copy, lookalike, "z.CR3 30 a9", "z.xmp 5 e1"]
  expect worries([raw, picture, spare, picture_xmp], backup, [spare]) == "no backup"
}

test "an original whose checksum read nothing has its edit judged as with any unknown checksum" {
  unread = "9 {each("0", empty_checksums[0][..])}"
  expect worries(["1.JPG {unread}", xmp], ["y.JPG {unread}", "z.CR3 30 a9", "z.xmp 5 e1"]) == ""
}

test "a copy elsewhere doesn't hide the newer edit of a photo with a voice memo" {
  card = [preview, "1.WAV 7 d1", xmp]
  memo = "{each("x", "memos/y")}.WAV 7 d1"
  elsewhere = each("old.xmp 5 e1", "x.JPG.xmp 5 e1")
  backup: [Str] = ["x.JPG 9 b1", memo, elsewhere]
  earlier = "x.xmp 5 e2 - - 09"
  expect worries(card, backup + [earlier]) == "no backup"
  expect worries(card, backup + [earlier, "album/z.JPG 9 b1", "album/z.xmp 5 e1"]) == ""
  expect worries(card, backup + [earlier], [xmp]) == ""
  expect worries(card, backup) == ""
  expect worries(card, backup + [each("x.xmp 5 e1 - - 09", "x.xmp 5 e2 - - 11", "x.xmp 5 e2")])
    == ""
}

const later_xmp = "1.xmp 5 e2 - - 11"
const later_copy = "x.xmp 5 e2 - - 11"

test "a later file is no version if it's another photo's edit, on this card or another" {
  other: [Str] = ["101/1.CR3 30 a2", "101/1.xmp 5 e2"]
  backup = [raw_copy, later_copy, "y.CR3 30 a2", "y.xmp 5 e2"]
  expect worries([raw, xmp], backup, second_card: other) == "no backup"
  expect worries(other + [raw, xmp], backup) == "no backup"
}

test "a later file is a version only if every card's edit with its bytes is of the same image" {
  backup = [raw_copy, later_copy]
  expect worries([raw, xmp], backup, second_card: ["a/7.CR3 30 a1", "a/7.xmp 5 e2"]) == ""

  others: List<List<Str>> = [
    [later_xmp],
    [preview, later_xmp],
    ["1.CR3 31 a1 A 05.5", later_xmp],
    ["1.CR3 30 - A 05.5", later_xmp],
    [raw, "1.NEF 31 a8", later_xmp],
    [raw, later_xmp, "2.CR3 30 a2", "2.xmp 5 e2"],
  ]
  for other in others {
    expect worries([raw, xmp], backup, second_card: other) == "no backup"
  }
}

test "two empty files aren't known to be the same image" {
  empty = "1.DNG 0 ee A 05.5"
  other = ["1.CR3 30 a2 A 05.5", empty, later_xmp]
  expect worries([raw, empty, xmp], [raw_copy, empty, later_copy], second_card: other)
    == "no backup"
}

test "a later file is another photo's only if an edit has both its size and its checksum" {
  other = ["1.CR3 30 a2", each("1.xmp 6 e2", "1.xmp 5 e3", "1.xmp 5 -", "1.txt 5 e2")]
  later = "x.xmp 5 {each("e2", "-")} - - 11"
  expect worries([raw, xmp], [raw_copy, later], second_card: other) == ""
}

test "a copy or an earlier version counts, though another photo's edit has its bytes" {
  other = ["1.CR3 30 a2", "1.xmp 5 e1", "2.CR3 30 a3", "2.xmp 5 e2"]
  expect worries([raw, xmp], [raw_copy, "x.xmp 5 e1 - - 11"], [], other) == ""
  expect worries([raw, xmp], [raw_copy, "x.xmp 5 e2 - - 09"], [], other) == "newer than x.xmp"
  expect worries([raw, xmp], [raw_copy, "x.xmp 5 e2"], [], other) == "unlike x.xmp"
}

test "with another photo's edit set aside, an edit is judged by the rest of the backup" {
  other = ["1.CR3 30 a2", later_xmp]
  backup: [Str] = [raw_copy, later_copy, "y.CR3 30 a1"]
  expect worries([raw, xmp], backup + ["y.xmp 5 e3 - - 09"], [], other) == "newer than y.xmp"
  expect worries([raw, xmp], backup + [each("y.xmp 5 e3 - - 11", "z.xmp 5 e1")], [], other) == ""
}

test "another photo's edit isn't a version beside a bad upload or a lookalike either" {
  other = ["1.CR3 30 a2", later_xmp, "2.CR3 30 a3", "2.xmp 4 e3"]
  expect worries([raw, xmp], ["x.CR3 12 ff A 05.5", later_copy], [], other) == "no backup"

  unread = "9 {empty_checksums[0]}"
  card = [raw, "1.JPG {unread} A 05.5", xmp]
  backup = ["y.JPG {unread}", "y.xmp 4 e3 - - 11"]
  expect worries(card, backup, [raw]) == "no backup"
  expect worries(card, backup, [raw], other) == ""
}

// With capture details, the backup's JPEG is the raw file's preview. Without, it's another
// exposure.
fn jpeg_and_raw_copies() -> List<Str> {
  each(["x.JPG 9 b1", "x.CR3 30 a9"], ["x.JPG 9 b1 A 05.5", "x.CR3 30 a9 A 05.5"])
}

test "an older edit is a version, though a raw file shares its name" {
  backup = jpeg_and_raw_copies()
    + ["x.xmp 5 e2 - - 09", each("old.xmp 5 e1", "x.JPG.xmp 5 e1", "z.xmp 5 e9")]
  expect worries([preview, xmp], backup) == "newer than x.xmp"
  expect worries([raw, preview, xmp], backup, [raw]) == "newer than x.xmp"
  expect worries([preview, "1.WAV 7 d1", xmp], backup) == "no backup"
  expect worries([preview, xmp], backup + ["y.JPG 9 b1", "y.xmp 5 e3 - - 11"]) == ""
}

test "a copy in place saves an edit at any age, though a raw file shares its name" {
  backup = jpeg_and_raw_copies() + ["x.xmp 5 e1 - - {each("09", "11", "-")}"]
  card = [preview, each("1.WAV 7 d1", "2.WAV 7 d1"), xmp]
  expect worries(card, backup) == ""
  expect worries(card, backup + ["y.JPG 9 b1", "y.xmp 5 e2 - - 09"]) == ""
}

test "an edit that shares a raw file's name is no version of a JPEG's unless it's older" {
  backup = jpeg_and_raw_copies() + ["x.xmp 5 e2 - - {each("10", "11", "-")}"]
  expect worries([preview, xmp], backup) == "no backup"
  expect worries([preview, xmp], backup + ["old.xmp 5 e1"]) == ""
}

test "an older edit is no version if it's named in another way, or is of another frame" {
  (name, older) = each(
    ("1.JPG.xmp", "x.xmp 5 e2 - - 09"),
    ("1.xmp", "x.pp3 5 e2 - - 09"),
    ("1.xmp", "x.xmp 5 e2 B 07 09"),
  )
  backup = ["x.JPG 9 b1 A 05.5", "x.CR3 30 a9", older]
  expect worries([preview, "{name} 5 e1 - - 10"], backup) == "no backup"
}

// Editing programs add a zone to the capture time, which the camera wrote without one.
const zoned = "A 05.5+02:00"

test "a zone on an edit's capture time doesn't let a copy elsewhere hide that it's newer" {
  backup: [Str] = ["x.CR3 30 a1 A 05.5", "old.xmp 5 e1 {zoned} 10"]
  earlier = "x.xmp 5 e2 {each(zoned, "- -")} 09"
  expect worries([raw, "1.xmp 5 e1 {zoned} 10"], backup + [earlier]) == "no backup"
  expect worries([raw, xmp], backup + ["x.xmp 5 e2 {zoned} 09"]) == "newer than x.xmp"
}

test "a copy elsewhere doesn't hide a newer edit that a zone leaves to the photo's voice memo" {
  card = [raw, "1.WAV 7 d1", "1.xmp 5 e1 {zoned} 10"]
  backup: [Str] = [raw_copy, "memos/y.WAV 7 d1", "old.xmp 5 e1"]
  expect worries(card, backup) == ""
  expect worries(card, backup + ["x.xmp 5 e2 - - 09"]) == "no backup"
}

test "an edit with a zone is saved by a copy in place, whatever a second backup has" {
  card = [raw, each(xmp, "1.xmp 5 e1 {zoned} 10"[..])]
  backup = [
    "x.CR3 30 a1 A 05.5",
    "x.xmp 5 e2 {zoned} 09",
    "y.CR3 30 a1 A 05.5",
    "y.xmp 5 e1 {zoned}",
  ]
  expect worries(card, backup) == ""
}

test "an edit with a zone is no version if it's another camera's, or isn't older" {
  other = "x.xmp 5 e2 {each("B 05.5+02:00 09", "A 05.5+02:00 11", zoned)}"
  backup: [Str] = ["x.CR3 30 a1 A 05.5", other]
  expect worries([raw, xmp], backup) == "no backup"
  expect worries([raw, xmp], backup + ["old.xmp 5 e1"]) == ""
}
