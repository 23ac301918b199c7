// Which of a Sony card's files are the camera's own, and which need a backup.
import server/scenarios { CommandResult, run_command, write_file }
import ../listing
import ../samples
import ./machine { on_machine, refusal, write_listing }

test "a Sony card is cleared without a backup of the camera's own files" with scenarios {
  stdout = """
    card: SAFE TO WIPE
      2 exposures, 2 originals: 1 backed up, 1 rejected, 0 at risk
      Backed up:
        DCIM/100MSDCF/DSC00001.ARW -> smith/001.ARW
      Rejected:
        DCIM/100MSDCF/DSC00002.ARW

    Can be reused: card
    Keep for now:  none

    """
  on_machine(() => {
    write_file("card/AVF_INFO/AVIN0001.BNP", "index 0\n")
    write_file("card/AVF_INFO/AVIN0001.INP", "index 1\n")
    write_file("card/AVF_INFO/AVIN0001.INT", "index 2\n")
    write_file("card/AVF_INFO/PRV00001.BIN", "index 3\n")
    write_file("card/PRIVATE/SONY/SONYCARD.IND", "index 4\n")
    write_file("card/PRIVATE/DATABASE/DATABASE.BIN", "index 5\n")
    write_file("card/PRIVATE/M4ROOT/MEDIAPRO.XML", "index 6\n")
    write_file("card/PRIVATE/M4ROOT/STATUS.BIN", "index 7\n")
    write_file("card/PRIVATE/M4ROOT/THMBNL/C0001T01.JPG", "thumbnail\n")
    write_file("card/DCIM/100MSDCF/DSC00001.ARW", "raw one\n")
    write_file("card/DCIM/100MSDCF/DSC00002.ARW", "raw two\n")
    write_file("drive/smith/001.ARW", "raw one\n")
    write_file("culled/002.ARW", "raw two\n")
    expect run_command("card --backup drive --rejects culled --pairs") == CommandResult { stdout }
  })
}

test "a missing photo is all that's named on a Sony card, however its listing is spelled"
    with scenarios {
  stdout = """
    card.csv: DO NOT WIPE
      2 exposures, 2 originals: 1 backed up, 0 rejected, 1 at risk
      Missing originals:
        DCIM\\100MSDCF\\DSC00002.ARW

    Can be reused: none
    Keep for now:  card.csv

    """
  on_machine(() => {
    write_listing("card.csv", [
      "avf_info\\avin0001.bnp 4096 0cc175b9c0f1b6a831c399e269772661",
      "Private\\M4ROOT\\MEDIAPRO.XML 312 92eb5ffee6ae2fec3ad71c777531578f",
      "private/SONY/SONYCARD.IND 0 -",
      "DCIM\\100MSDCF\\DSC00001.ARW 36000000 c4ca4238a0b923820dcc509a6f75849b",
      "DCIM\\100MSDCF\\DSC00002.ARW 36000000 c81e728d9d4c2f636f067f89cc14862c",
    ])
    write_listing("cloud.csv", ["smith/001.ARW 36000000 c4ca4238a0b923820dcc509a6f75849b"])
    expect run_command("card.csv --backup cloud.csv") == CommandResult { exit_code: 1, stdout }
  })
}

test "a card with only Sony's housekeeping isn't cleared" with scenarios {
  stdout = """
    card: DO NOT WIPE (no photos are listed: was the card mounted?)
      0 exposures, 0 originals: 0 backed up, 0 rejected, 0 at risk

    Can be reused: none
    Keep for now:  card

    """
  on_machine(() => {
    write_file("card/AVF_INFO/AVIN0001.BNP", "index 0\n")
    write_file("card/AVF_INFO/AVIN0001.INP", "index 1\n")
    write_file("card/AVF_INFO/AVIN0001.INT", "index 2\n")
    write_file("card/AVF_INFO/PRV00001.BIN", "index 3\n")
    write_file("card/PRIVATE/SONY/SONYCARD.IND", "index 4\n")
    write_file("card/PRIVATE/DATABASE/DATABASE.BIN", "index 5\n")
    write_file("card/PRIVATE/M4ROOT/MEDIAPRO.XML", "index 6\n")
    write_file("card/PRIVATE/M4ROOT/STATUS.BIN", "index 7\n")
    write_file("card/.DS_Store", "view\n")
    write_file("drive/smith/001.ARW", "raw one\n")
    expect run_command("card --backup drive") == CommandResult { exit_code: 1, stdout }
  })
}

test "Sony's housekeeping isn't reported even if the backup has it, whole or in part"
    with scenarios {
  stdout = """
    sony: SAFE TO WIPE
      1 exposure, 1 original: 1 backed up, 0 rejected, 0 at risk
      Backed up:
        DCIM/100MSDCF/DSC00001.ARW -> DCIM/100MSDCF/DSC00001.ARW

    canon: SAFE TO WIPE
      1 exposure, 1 original: 1 backed up, 0 rejected, 0 at risk
      Backed up:
        DCIM/100CANON/IMG_0001.CR3 -> smith/002.CR3

    Can be reused: sony, canon
    Keep for now:  none

    """
  on_machine(() => {
    write_file("sony/AVF_INFO/AVIN0001.BNP", "index\n")
    write_file("sony/PRIVATE/DATABASE/DATABASE.BIN", "database, since grown\n")
    write_file("sony/DCIM/100MSDCF/DSC00001.ARW", "raw one\n")
    write_file("canon/DCIM/100CANON/IMG_0001.CR3", "raw two\n")
    write_file("canon/DCIM/CANONMSC/M0100.CTG", "catalog\n")
    write_file("drive/AVF_INFO/AVIN0001.BNP", "index\n")
    write_file("drive/PRIVATE/DATABASE/DATABASE.BIN", "database")
    write_file("drive/DCIM/100MSDCF/DSC00001.ARW", "raw one\n")
    write_file("drive/smith/002.CR3", "raw two\n")
    expect run_command("sony canon --backup drive --pairs") == CommandResult { stdout }
  })
}

test "--list prints Sony's housekeeping" with scenarios {
  on_machine(() => {
    write_file("card/AVF_INFO/A.BNP", "index\n")
    write_file("card/PRIVATE/SONY/B.IND", "")
    expect samples.paths(listing.parse(run_command("--list card").stdout))
      == "AVF_INFO/A.BNP PRIVATE/SONY/B.IND"
  })
}

test "a bad row for Sony's housekeeping still stops the run" with scenarios {
  on_machine(() => {
    write_listing("backup", ["smith-1.CR3 30 a1 A 05"])
    write_listing("a", ["1.CR3 30 a1", "AVF_INFO/A.BNP ? b1"])
    expect run_command("a --backup backup")
      == refusal("a: line 3: the size isn't a whole number of bytes")
  })
}

test "a thumbnail's backup isn't taken for a photo's truncated upload" with scenarios {
  on_machine(() => {
    write_listing("card", ["DCIM/1.JPG 9 a1 A 05", "PRIVATE/M4ROOT/THMBNL/1.JPG 2 b1 A 05"])
    write_listing("cloud", ["1.JPG 2 b1 A 05"])
    expect run_command("card --backup cloud").stdout
      .contains("Missing originals:\n    DCIM/1.JPG\n")
  })
}

test "Sony's housekeeping doesn't part a video from its edit on a second card" with scenarios {
  clip = "PRIVATE/M4ROOT/CLIP/C0001"
  on_machine(() => {
    write_listing("a", ["{clip}.MP4 90 a1", "{clip}.xmp 4 e1 - - 01"])
    write_listing("b", ["{clip}.MP4 90 a1", "{clip}.XML 2 b1", "{clip}.xmp 4 e2 - - 02"])
    write_listing("cloud", ["vows.MP4 90 a1", "vows.xmp 4 e2 - - 02"])
    expect run_command("a b --backup cloud").exit_code == 0
  })
}

test "names that only resemble Sony's folders are originals" with scenarios {
  stdout = """
    card: DO NOT WIPE
      4 exposures, 4 originals: 1 backed up, 0 rejected, 3 at risk
      Missing originals:
        AVF_INFO
        DCIM/PRIVATE/M4ROOT/STATUS.BIN
        PRIVATE2/M4ROOT/MEDIAPRO.XML

    Can be reused: none
    Keep for now:  card

    """
  on_machine(() => {
    write_file("card/AVF_INFO", "one\n")
    write_file("card/DCIM/PRIVATE/M4ROOT/STATUS.BIN", "two\n")
    write_file("card/PRIVATE2/M4ROOT/MEDIAPRO.XML", "three\n")
    write_file("card/PRIVATE/M4ROOT/MEDIAPRO.XML", "index\n")
    write_file("card/DCIM/1.ARW", "raw one\n")
    write_file("drive/smith/001.ARW", "raw one\n")
    expect run_command("card --backup drive") == CommandResult { exit_code: 1, stdout }
  })
}

test "Private is an ordinary folder in the backup and among the rejects" with scenarios {
  stdout = """
    card.csv: SAVE THE EDITS FIRST (the originals are safe)
      2 exposures, 2 originals: 1 backed up, 1 rejected, 0 at risk
      Edits newer than their backups:
        DCIM/1.xmp -> Private/picnic.xmp
      Backed up:
        DCIM/1.ARW -> Private/picnic.ARW
      Rejected:
        DCIM/2.ARW

    Can be reused: none
    Keep for now:  card.csv

    """
  on_machine(() => {
    write_listing("card.csv", [
      "DCIM/1.ARW 36000000 c4ca4238a0b923820dcc509a6f75849b",
      "DCIM/1.xmp 900 22af645d1859cb5ca6da0c484f1f37ea - - 22Z",
      "DCIM/2.ARW 36000000 c81e728d9d4c2f636f067f89cc14862c",
      "PRIVATE/M4ROOT/STATUS.BIN 7 03c7c0ace395d80182db07ae2c30f034",
    ])
    write_listing("cloud.csv", [
      "Private/picnic.ARW 36000000 c4ca4238a0b923820dcc509a6f75849b",
      "Private/picnic.xmp 900 149603e6c03516362a8da23f624db945 - - 21Z",
    ])
    write_listing("culled.csv", ["PRIVATE/blurred.ARW 36000000 c81e728d9d4c2f636f067f89cc14862c"])
    expect run_command("card.csv --backup cloud.csv --rejects culled.csv --pairs")
      == CommandResult { exit_code: 1, stdout }
  })
}

test "a Sony card is held until its videos are backed up or rejected" with scenarios {
  stdout = """
    card: DO NOT WIPE
      3 exposures, 3 originals: 1 backed up, 0 rejected, 2 at risk
      Missing originals:
        PRIVATE/AVCHD/BDMV/STREAM/00000.MTS
        PRIVATE/M4ROOT/CLIP/C0001.MP4

    Can be reused: none
    Keep for now:  card

    """
  on_machine(() => {
    write_file("card/DCIM/1.ARW", "raw one\n")
    write_file("card/PRIVATE/AVCHD/BDMV/INDEX.BDM", "index 0\n")
    write_file("card/PRIVATE/AVCHD/BDMV/STREAM/00000.MTS", "the floor\n")
    write_file("card/PRIVATE/M4ROOT/CLIP/C0001.MP4", "the vows\n")
    write_file("card/PRIVATE/M4ROOT/CLIP/C0001M01.XML", "index 1\n")
    write_file("card/PRIVATE/M4ROOT/THMBNL/C0001T01.JPG", "thumbnail\n")
    write_file("drive/1.ARW", "raw one\n")
    expect run_command("card --backup drive") == CommandResult { exit_code: 1, stdout }
    write_file("drive/vows.MP4", "the vows\n")
    write_file("culled/floor.MTS", "the floor\n")
    expect run_command("card --backup drive --rejects culled").exit_code == 0
  })
}

test "a newer edit of a Sony video holds its card" with scenarios {
  clip = "PRIVATE/M4ROOT/CLIP/C0001"
  on_machine(() => {
    write_listing("card", ["{clip}.MP4 90 a1", "{clip}.xmp 4 e2 - - 02"])
    write_listing("cloud", ["vows.MP4 90 a1", "vows.xmp 4 e1 - - 01"])
    held = run_command("card --backup cloud")
    expect held.exit_code == 1
    expect held.stdout.contains("Edits newer than their backups:\n    {clip}.xmp -> vows.xmp\n")
  })
}

test "an unknown format in Sony's folders is an original" with scenarios {
  stdout = """
    card: DO NOT WIPE
      6 exposures, 6 originals: 2 backed up, 0 rejected, 4 at risk
      Missing originals:
        AVF_INFO/notes
        PRIVATE/DSC_0001.NEV
        PRIVATE/family.zip
        PRIVATE/vows.insv

    Can be reused: none
    Keep for now:  card

    """
  on_machine(() => {
    write_file("card/DCIM/1.ARW", "raw one\n")
    write_file("card/AVF_INFO/AVIN0001.BNP", "index\n")
    write_file("card/PRIVATE/M4ROOT/MEDIAPRO.XML", "another index\n")
    write_file("card/PRIVATE/M4ROOT/THMBNL/C0001T01.JPG", "thumbnail\n")
    write_file("card/PRIVATE/SONY/GPS/1.LOG", "log\n")
    write_file("card/PRIVATE/DSC_0001.NEV", "raw video\n")
    write_file("card/PRIVATE/family.zip", "archive\n")
    write_file("card/PRIVATE/vows.insv", "video\n")
    write_file("card/AVF_INFO/notes", "no extension\n")
    write_file("card/PRIVATE/saved.R3D", "saved video\n")
    write_file("drive/smith/001.ARW", "raw one\n")
    write_file("drive/smith/002.R3D", "saved video\n")
    expect run_command("card --backup drive") == CommandResult { exit_code: 1, stdout }
  })
}
