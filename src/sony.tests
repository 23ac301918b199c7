// Tries the path in each case, and with each kind of slash.
fn is_let_go(path: Str) -> Bool {
  spelled = each("{path}", path.lower_ascii(), path.upper_ascii()).replace("/", each("/", "\\"))
  without_housekeeping([files.new(spelled, 1, none)]).is_empty()
}

test "the camera's indexes, databases and thumbnails are housekeeping" {
  expect is_let_go(
    each(
      "Avf_Info/AVIN0001.BNP",
      "Private/SONY/SONYCARD.IND",
      "PRIVATE/DATABASE/DATABASE.BIN",
      "PRIVATE/M4ROOT/THMBNL/C0001T01.JPG",
      "PRIVATE/XDROOT/Thmbnl/C0001T01.JPG",
      "PRIVATE/AVCHD/BDMV/CLIPINF/00000.CPI",
    )
  )
}

test "an unknown format is housekeeping at any depth, unless it lies among the videos" {
  name = each("A.XYZ", "A", "MP4")
  expect is_let_go("{each("AVF_INFO", "PRIVATE", "PRIVATE/a/b.mp4/c", "PRIVATE/CLIPINF")}/{name}")
  expect not is_let_go("PRIVATE/{each("M4ROOT/CLIP", "XDROOT/Clip/a", "AVCHD/BDMV/STREAM")}/{name}")
}

test "an index is housekeeping even among the videos" {
  expect is_let_go("PRIVATE/M4ROOT/CLIP/{each("C0001M01.XML", "C0001R01.BIM", "._C0001.MP4")}")
}

test "videos, sound, raw files and edits are kept wherever they lie" {
  folder = each("AVF_INFO", "PRIVATE", "PRIVATE/M4ROOT/SUB", "PRIVATE/M4ROOT/THMBNL")
  expect not is_let_go(
    "{folder}/1.{each("MP4", "MTS", "MXF", "MOV", "RSV", "WAV", "ARW", "tiff", "xmp")}"
  )
}

test "a picture is a thumbnail only in the thumbnails' folder" {
  expect not is_let_go("PRIVATE/{each("1.JPG", "M4ROOT/1.HIF", "THMBNL.JPG", "THMBNL2/1.JPG")}")
  expect not is_let_go("DCIM/THMBNL/1.JPG")
}

test "the path has to begin with the folder's whole name" {
  folder = each("AVF_INFO", "PRIVATE")
  expect not is_let_go("{folder}{each("", ".BIN", "2/A.BIN", ".old/A.BIN")}")
  expect not is_let_go("{each("DCIM/", "./", "/", "E:/", "MY")}{folder}/A.BIN")
}
