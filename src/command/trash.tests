// A copy in the backup's trash is no backup.
import server/scenarios { CommandResult, run_command, write_file }
import ./machine { on_machine, write_listing }

test "the trash is no backup, but is an ordinary folder on a card and among the rejects"
    with scenarios {
  stdout = """
    a: DO NOT WIPE
      3 exposures, 3 originals: 1 backed up, 1 rejected, 1 at risk
      Missing originals:
        .Trashes/501/1.CR3

    Can be reused: none
    Keep for now:  a

    """
  on_machine(() => {
    write_listing("a", [".Trashes/501/1.CR3 30 a1", "2.CR3 30 a2", "3.CR3 30 a3"])
    write_listing("backup", ["E\\$Recycle.Bin\\x.CR3 30 a1", "Trash/z.CR3 30 a3"])
    write_listing("rejects", [".Trash/y.CR3 30 a2"])
    expect run_command("a --backup backup --rejects rejects")
      == CommandResult { exit_code: 1, stdout }
  })
}

test "a NAS's trash is no backup" with scenarios {
  stdout = """
    card.csv: DO NOT WIPE
      6 exposures, 6 originals: 2 backed up, 1 rejected, 3 at risk
      Missing originals:
        DCIM/1.CR3
        DCIM/2.CR3
        DCIM/3.CR3
      Backed up:
        #recycle/6.CR3 -> smith/006.CR3
        DCIM/4.CR3 -> #recycled/004.CR3
      Rejected:
        DCIM/5.CR3

    Can be reused: none
    Keep for now:  card.csv

    """
  on_machine(() => {
    write_listing("card.csv", [
      "DCIM/1.CR3 9000 a1",
      "DCIM/2.CR3 9000 a2",
      "DCIM/3.CR3 9000 a3",
      "DCIM/4.CR3 9000 a4",
      "DCIM/5.CR3 9000 a5",
      "#recycle/6.CR3 9000 a6",
    ])
    write_listing("nas.csv", [
      "#recycle/smith/001.CR3 9000 a1",
      "photos\\@Recycle\\002.CR3 9000 a2",
      "photos/.RECYCLE/me/003.CR3 9000 a3",
      "#recycled/004.CR3 9000 a4",
      "smith/006.CR3 9000 a6",
    ])
    write_listing("rejects.csv", ["#recycle/005.CR3 9000 a5"])
    expect run_command("card.csv --backup nas.csv --rejects rejects.csv --pairs")
      == CommandResult { exit_code: 1, stdout }
  })
}

test "a copy in the trash of the backup's folder clears no card" with scenarios {
  stdout = """
    card: DO NOT WIPE
      2 exposures, 2 originals: 0 backed up, 0 rejected, 2 at risk
      Missing originals:
        DCIM/.fseventsd/2.CR3
        DCIM/1.CR3

    Can be reused: none
    Keep for now:  card

    """
  on_machine(() => {
    write_file("card/DCIM/1.CR3", "raw one\n")
    write_file("card/DCIM/.fseventsd/2.CR3", "raw two\n")
    write_file("drive/.Trash-1000/files/x.CR3", "raw one\n")
    expect run_command("card --backup drive") == CommandResult { exit_code: 1, stdout }
  })
}

test "folders are compared with a listing that has its own trash" with scenarios {
  stdout = """
    a: SAFE TO WIPE
      1 exposure, 1 original: 1 backed up, 0 rejected, 0 at risk

    b: DO NOT WIPE
      3 exposures, 3 originals: 1 backed up, 0 rejected, 2 at risk
      Missing originals:
        .Trashes/501/2.ARW
        DCIM/1.ARW

    Can be reused: a
    Keep for now:  b

    """
  on_machine(() => {
    write_file("a/DCIM/1.ARW", "raw one\n")
    write_file("b/DCIM/1.ARW", "raw two\n")
    write_file("b/.Trashes/501/2.ARW", "raw six\n")
    write_file("b/PRIVATE/M4ROOT/CLIP/C0001.MP4", "the vows\n")
    write_listing("cloud.csv", [
      ".Trash%20the%20dress/x.ARW 8 1a20a223169d48eee180426751bf05dd9478d1fa",
      "E\\$Recycle.Bin\\S-1\\$R01.ARW 8 b8c01f2e4b53265a77722c5f15001f2af8d445f6",
      "w/vows.MP4 9 276064b8f96839e96c3f80173fb44cd15674a681",
    ])
    expect run_command("a b --backup cloud.csv --checksum sha1")
      == CommandResult { exit_code: 1, stdout }
  })
}
