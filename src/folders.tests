import codec
import file_details
import sha256
import system { FakeDisk }
import ./photos

with Fs, Disk, FileInfo, FileControl = FakeDisk.new()

fn write(path: Str, contents: [u8] = "x") { Fs.write_file("top/{path}", contents) }

fn listing() -> Text { listing_of("top", walk("top"), :sha256) }

fn paths() -> List<Text> { walk("top").files.map(file => file.path) }

test "every file is found, hidden or not, and they're sorted by the bytes of the whole path" {
  expected: List<Text> = [
    ".a/.b",
    "B",
    "a b",
    "a.x",
    "a/b/c",
    "a0",
    "é",
    "\u{10fe80}",
    "\u{10ffff}",
  ]
  for path in expected.reversed() { write(system.decode_file_name(path)) }
  io.make_folders("top/empty")
  expect paths() == expected and listing().lines().size == expected.size + 1
}

test "links and pipes are left out" {
  write("a/file")
  Fs.write_file("elsewhere/file", "x")
  file_details.make_symlink("a/file", "top/to-file")
  file_details.make_symlink("a", "top/to-folder")
  file_details.make_symlink("../elsewhere", "top/outside")
  file_details.make_symlink("nothing", "top/broken")
  file_details.make_pipe("top/a/pipe", 0o600)
  expect paths() == ["a/file"]
}

test "the system's folders are left out only at the top, even if they're unreadable" {
  name = each(".fseventsd", ".Spotlight-V100", "System Volume Information")
  write("{name}/file")
  write("a/{name}/file")
  write("{name}2/file")
  file_details.chmod("top/{name}", 0)
  expect paths() == ["{name}2/file", "a/{name}/file"]
}

test "the trash is left out only of the backup, even if it's unreadable or badly named" {
  name =
    each(".Trash", ".trashes", ".Trash-1000", "$Recycle.Bin", "#recycle", "@Recycle", ".recycle")
  folder = "{each("", "a/b/")}{name}"
  write("{folder}/501/file")
  write("z/.Trash")
  expect paths() == ["{folder}/501/file", "z/.Trash"]

  write("{folder}/{system.decode_file_name([0xff])}")
  file_details.chmod(system.any_path("top/{folder}"), 0)
  expect walk("top", is_backup: true).files.map(file => file.path) == ["z/.Trash"]
}

test "trees overlap if they have a folder in common, however it was reached" {
  write("a/b/file")
  write("c/file")
  file_details.make_symlink("top/a/b", "link")
  expect walk("link").overlaps(walk("top")) and walk("top").overlaps(walk("top/a"))
  expect walk("top/c").overlaps(walk("top/c")) and not walk("top/a").overlaps(walk("top/c"))
}

test "a file that's named like a system folder is listed" {
  write(".fseventsd")
  expect paths() == [".fseventsd"]
}

test "a file or a folder that can't be read is refused" {
  write("a/file")
  write("b")
  name = each("top", "top/a", "top/a/file")
  file_details.chmod(system.any_path(name), 0)
  expect listing() fails io.Error { reason: :denied, .. }
}

test "a file that's gone by the time it's read is refused" {
  write("a")
  tree = walk("top")
  io.remove("top/a")
  expect listing_of("top", tree, :md5) fails io.Error { reason: :missing, .. }
}

test "a name that isn't UTF-8 is refused" {
  write(system.decode_file_name([0x61, 0xff]) + each("", "/file"))
  expect walk("top") fails io.Error { reason: :not_utf8, .. }
}

test "the checksum is of every byte, wherever the last piece ends" {
  size = each(0, 1, piece_size - 1, piece_size, piece_size + 1, 2 * piece_size)
  contents = List.filled_by(size, index => u8(index % 251))
  write("a", contents)
  expect listing().contains("\na,{size},{codec.hex(sha256.sha256(contents))},")
}

test "a file that has grown or shrunk since it was opened is refused" {
  write("a", "12345")
  file = io.open("top/a")
  expect checksum_of(file, each(0, 4, 6), :md5) fails io.Error { reason: :changed, .. }
  expect bytes_at(Span { start: 4, size: 2 }, file) fails io.Error { reason: :changed, .. }
}

test "a photo's details are listed, whatever it's called" {
  write(each("1.NEF", "1.txt", "1"), photos.sample(each(photos.Format.all)))
  expect listing().contains(",3001234,2026-06-20 14:30:05.25,,")
}

expect utc_text(FileTime.from_seconds(1_781_965_805, 999_999_999)) == "2026-06-20 14:30:05Z"
expect utc_text(FileTime.from_nanos(-1)) == "1969-12-31 23:59:59Z"
expect utc_text(FileTime.from_seconds(253_402_300_799)) == "9999-12-31 23:59:59Z"
expect utc_text(FileTime.from_seconds(253_402_300_800)) is none
expect utc_text(FileTime.from_seconds(Int.min_value())) is none

test "however the disk fails, the listing is whole or there's none" {
  write("a/1.CR3", photos.sample(:cr3))
  write("b/2.JPG", photos.sample(:jpeg))
  whole = listing()
  simulate(() => {
    text = listing() catch _ { return }
    expect text == whole
  })
}

test "a read that fails is refused, and isn't taken for the file's end or for damaged EXIF" {
  write("a", photos.sample(:jpeg))
  Disk.read_at.answer_next(:failed(:other))
  expect listing() fails io.Error { reason: :other, .. }
}
