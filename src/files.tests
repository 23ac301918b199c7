fn named(path: Str) -> File { new(path, 1, none) }

test "a file's kind comes from its extension, in either case" {
  expect named(each("DCIM/100CANON/IMG_0001.CR3", "a.nef", "a.jpg.ARW")).kind == :raw
  expect named(each("a.JPG", "a.CR3.jpeg", "a.HIF")).kind == :picture
  expect named(each("a.xmp", "a.CR3.XMP")).kind == :edit_file
}

test "housekeeping is known by name, and anything unknown is kept" {
  expect named(each("DCIM/CANONMSC/M0100.CTG", "DCIM/.DS_Store", "a/._b.CR3")).kind == :housekeeping
  expect named(each("a.MP4", "a.cr9", "cr3", "a.xmp/b", "._a/b.mov")).kind == :other
}

test "a name that only resembles housekeeping is kept" {
  expect named(each("_DSC0001.ARW", "DSC.NEF", ".a.CR3", "a._b.CR3", "ctg/a.RAF")).kind == :raw
  expect named(each("my thumbs.db", "DSC", "a.ctg.mov")).kind == :other
  expect named(each("NIKON001.DSC", "a\\Thumbs.db")).kind == :housekeeping
}

test "a path is split the same way with either kind of slash" {
  file = named(each("DCIM/v1.2/IMG_1.JPEG", "DCIM\\v1.2\\IMG_1.JPG"))
  expect (file.base, file.stem(), file.extension) == ("dcim/v1.2/img_1", "img_1", "jpg")
  expect named("v1.2/Zoë").base == "v1.2/zoë"
}
