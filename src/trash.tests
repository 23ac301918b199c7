test "a trash folder is known at any depth, in any case and with either slash" {
  name = each(
    ".Trash",
    ".TRASHES",
    ".trash-0",
    ".Trash-1000",
    "$RECYCLE.BIN",
    "$Recycle.Bin",
    "#recycle",
    "#Recycle",
    "@Recycle",
    "@RECYCLE",
    ".recycle",
    ".Recycle",
  )
  expect holds("{each("", "/", "a/b/", "E:\\")}{name}{each("/", "/x.CR3", "\\501\\x.CR3")}")
}

test "a name that only looks like the trash's is an ordinary folder" {
  name =
    each("Trash", ".Trash the dress", ".Trash-", ".Trash-1a", ".Trash1", "a.Trash", "RECYCLE.BIN")
  expect not holds("w/{name}/x.CR3")
}

test "a folder that only looks like a NAS's trash is ordinary, and so is a file with its name" {
  expect not holds("w/{each("recycle", "#recycled", "a@Recycle", ".recycle.old")}/x.CR3")
  expect not holds("w/{each("#recycle", "@Recycle", ".recycle")}")
}

expect not holds(".Trash") and not holds("w/.Trashes") and not holds("")
