// Tries the path in each case, and with each kind of slash.
fn is_let_go(path: Str) -> Bool {
  spelled = each("{path}", path.lower_ascii(), path.upper_ascii()).replace("/", each("/", "\\"))
  without_housekeeping([files.new(spelled, 1, none)]).is_empty()
}

test "the camera's indexes, databases and thumbnails are housekeeping" {
  expect is_let_go(
    each(
      "Avf_Info/AVIN0001.BNP",
      "Private/SONY/SONYCARD.IND",
      "PRIVATE/DATABASE/DATABASE.BIN",
      "PRIVATE/M4ROOT/THMBNL/C0001T01.JPG",
      "PRIVATE/XDROOT/Thmbnl/C0001T01.JPG",
      "PRIVATE/AVCHD/BDMV/CLIPINF/00000.CPI",
    )
  )
}

test "an unknown format is kept at any depth, even with no extension" {
  below =
    each("a/b.mp4/c", "CLIPINF", "M4ROOT/CLIP", "XDROOT/Clip/a", "AVCHD/BDMV/STREAM", "a/THMBNL")
  folder = each("AVF_INFO", "PRIVATE", "PRIVATE/SONY", "PRIVATE/{below}")
  expect not is_let_go("{folder}/{each("A.XYZ", "A", "MP4", "LOG", "A.LOG.zip")}")
}

test "a log is housekeeping only below PRIVATE/SONY" {
  expect is_let_go("PRIVATE/SONY/{each("", "GPS/", "a/CLIP/b/")}1.LOG")
  folder = each("AVF_INFO", "AVF_INFO/SONY", "PRIVATE", "PRIVATE/SONY2", "PRIVATE/a/SONY", "SONY")
  expect not is_let_go("{folder}/1.LOG")
}

test "an index is housekeeping even among the videos" {
  expect is_let_go("PRIVATE/M4ROOT/CLIP/{each("C0001M01.XML", "C0001R01.BIM", "._C0001.MP4")}")
}

test "videos, sound, raw files and edits are kept wherever they lie" {
  folder = each("AVF_INFO", "PRIVATE", "PRIVATE/M4ROOT/SUB", "PRIVATE/M4ROOT/THMBNL")
  expect not is_let_go(
    "{folder}/1.{each("MP4", "MTS", "MXF", "MOV", "RSV", "WAV", "ARW", "tiff", "xmp")}"
  )
}

test "a picture is a thumbnail only in the thumbnails' folder" {
  expect not is_let_go("PRIVATE/{each("1.JPG", "M4ROOT/1.HIF", "THMBNL.JPG", "THMBNL2/1.JPG")}")
  expect not is_let_go("DCIM/THMBNL/1.JPG")
}

test "the path has to begin with the folder's whole name" {
  folder = each("AVF_INFO", "PRIVATE")
  expect not is_let_go("{folder}{each("", ".BIN", "2/A.BIN", ".old/A.BIN")}")
  expect not is_let_go("{each("DCIM/", "./", "/", "E:/", "MY")}{folder}/A.BIN")
}
