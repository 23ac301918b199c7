import ./samples { listed, paths }

// Shows each exposure as originals|previews|edits, and then any loose edits.
fn grouped(rows: [Str]) -> Text {
  grouping = group(listed(rows))
  var parts = grouping.exposures.map(exposure => {
    "{paths(exposure.originals)}|{paths(exposure.previews)}|{paths(exposure.edits)}"
  })

  if not grouping.loose_edits.is_empty() { parts.push("loose {paths(grouping.loose_edits)}") }
  parts.join(", ")
}

test "a raw file, its preview and its edit are one exposure, in any order" {
  expect grouped(["1.xmp 2 e1", "1.JPG 9 b1 A 05", "M.CTG 1 cc", "1.CR3 30 a1 A 05"])
    == "1.CR3|1.JPG|1.xmp"
}

test "a repeated file number doesn't merge exposures" {
  expect grouped(["100/1.CR3 30 a1 A 05", "101/1.JPG 9 b1 A 05"]) == "100/1.CR3||, 101/1.JPG||"
  expect grouped(["1.CR3 30 a1 A 05", "1.JPG 9 b1 {each("B 05", "A 06", "A 05.5", "- -")}"])
    == "1.CR3||, 1.JPG||"
  expect grouped(["1.CR3 30 a1", "1.JPG 9 b1"]) == "1.CR3||, 1.JPG||"
}

test "a shared second doesn't merge exposures" {
  expect grouped(["1.CR3 30 a1 A 05", "2.CR3 30 a2 A 05", "3.JPG 9 b3 A 05"])
    == "1.CR3||, 2.CR3||, 3.JPG||"
}

test "a video, and the picture beside an empty raw file, are originals" {
  expect grouped(["1.CR3 30 a1 A 05", "1.MOV 90 c1 A 05"]) == "1.CR3 1.MOV||"
  expect grouped(["1.CR3 0 a1 A 05", "1.JPG 9 b1 A 05"]) == "1.CR3 1.JPG||"
}

test "an edit goes with the file that it names, or else with the raw file" {
  expect grouped(["1.CR3 30 a1", "1.JPEG 9 b1", "1.xmp 2 e1", "1.jpeg.xmp 2 e2"])
    == "1.CR3||1.xmp, 1.JPEG||1.jpeg.xmp"
}

test "an edit is loose if it has no image, has two, or is of another frame" {
  expect grouped(["a/1.CR3 30 a1", "b/1.xmp 2 e1"]) == "a/1.CR3||, loose b/1.xmp"
  expect grouped(["1.CR3 30 a1", "1.NEF 30 a2", "1.xmp 2 e1"]) == "1.CR3||, 1.NEF||, loose 1.xmp"
  expect grouped(["1.CR3 30 a1 A 05", "1.xmp 2 e1 B 05"]) == "1.CR3||, loose 1.xmp"
}
