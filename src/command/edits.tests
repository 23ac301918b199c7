// Edits, and their copies and versions in the backup.
import server/scenarios { CommandResult, run_command }
import ./machine { on_machine, write_listing }

test "edits that would be lost hold a card whose originals are safe" with scenarios {
  stdout = """
    a: SAVE THE EDITS FIRST (the originals are safe)
      1 exposure, 1 original: 1 backed up, 0 rejected, 0 at risk
      Edits newer than their backups:
        1.xmp -> s.xmp
      Other edits that may be lost:
        1.acr (no backup)
        1.dop -> s.dop (can't tell which is newer)
        1.pp3 -> s.pp3 (perhaps truncated, 1 of 5 bytes)

    Can be reused: none
    Keep for now:  a

    """
  card = ["1.CR3 30 a1", "1.xmp 5 e1 - - 02", "1.pp3 5 e2", "1.dop 5 e3", "1.acr 5 e4"]
  on_machine(() => {
    write_listing("a", card)
    write_listing("backup", ["s.CR3 30 a1", "s.xmp 5 f1 - - 01", "s.pp3 1 f2", "s.dop 5 f3"])
    expect run_command("a --backup backup") == CommandResult { exit_code: 1, stdout }
  })
}

test "a newer edit is named, though its raw file arrived empty" with scenarios {
  stdout = """
    card.csv: DO NOT WIPE
      1 exposure, 1 original: 0 backed up, 0 rejected, 1 at risk
      Truncated uploads:
        1.CR3 -> w/x.CR3 (0 of 30,000 bytes)
      Edits newer than their backups:
        1.xmp -> w/x.xmp

    Can be reused: none
    Keep for now:  card.csv

    """
  on_machine(() => {
    write_listing("card.csv", ["1.CR3 30000 a1", "1.xmp 900 e5 - - 23"])
    write_listing("backup.csv", [
      "w/x.CR3 0 a1",
      "w/x.xmp 900 e3 - - 21",
      "2025/z.CR3 30000 a7",
      "2025/z.xmp 900 e5 - - 20",
    ])
    expect run_command("card.csv --backup backup.csv") == CommandResult { exit_code: 1, stdout }
  })
}

test "edits can have their own folder, or be saved beside a second backup" with scenarios {
  stdout = """
    card.csv: SAFE TO WIPE
      2 exposures, 2 originals: 2 backed up, 0 rejected, 0 at risk

    Can be reused: card.csv
    Keep for now:  none

    """
  on_machine(() => {
    write_listing("card.csv", [
      "1.CR3 30000 a1",
      "1.xmp 900 e5 - - 23",
      "2.CR3 30000 a2",
      "2.xmp 900 e6 - - 23",
    ])
    write_listing("backup.csv", [
      "w/x.CR3 30000 a1",
      "edits/x.xmp 900 e5 - - 23",
      "w/y.CR3 30000 a2",
      "w/y.xmp 900 e4 - - 21",
      "album/z.CR3 30000 a2",
      "album/z.xmp 900 e6 - - 23",
    ])
    expect run_command("card.csv --backup backup.csv") == CommandResult { stdout }
  })
}

test "a leftover copy, or the preview's, doesn't hide a newer edit" with scenarios {
  stdout = """
    card.csv: SAVE THE EDITS FIRST (the originals are safe)
      2 exposures, 2 originals: 2 backed up, 0 rejected, 0 at risk
      Edits newer than their backups:
        1.xmp -> w/x.xmp
        2.xmp -> w/y.xmp

    Can be reused: none
    Keep for now:  card.csv

    """
  on_machine(() => {
    write_listing("card.csv", [
      "1.CR3 30000 a1 R6-1 01.25",
      "1.xmp 900 e5 - - 23",
      "2.CR3 30000 a2 R6-1 02.25",
      "2.JPG 7000 b2 R6-1 02.25",
      "2.xmp 900 e6 - - 23",
    ])
    write_listing("backup.csv", [
      "w/x.CR3 30000 a1 R6-1 01.25",
      "w/x.xmp 900 e3 - - 21",
      "2025/old.xmp 900 e5 - - 20",
      "w/y.CR3 30000 a2 R6-1 02.25",
      "w/y.JPG 7000 b2 R6-1 02.25",
      "w/y.xmp 900 e4 - - 21",
      "w/y.JPG.xmp 900 e6 - - 21",
    ])
    expect run_command("card.csv --backup backup.csv") == CommandResult { exit_code: 1, stdout }
  })
}

test "a raw file that shares a JPEG's name doesn't let a leftover hide its newer edit"
    with scenarios {
  stdout = """
    card.csv: SAVE THE EDITS FIRST (the originals are safe)
      1 exposure, 1 original: 1 backed up, 0 rejected, 0 at risk
      Edits newer than their backups:
        DCIM/1.xmp -> smith/001.xmp

    Can be reused: none
    Keep for now:  card.csv

    """
  on_machine(() => {
    write_listing("card.csv", ["DCIM/1.JPG 4000 b1", "DCIM/1.xmp 500 e5 - - 22"])
    write_listing("backup.csv", [
      "smith/001.JPG 4000 b1",
      "smith/001.xmp 500 e1 - - 21",
      "smith/001.CR3 9000 a1",
      "old/077.xmp 500 e5 - - 2025-01-01T10:00:00",
    ])
    expect run_command("card.csv --backup backup.csv") == CommandResult { exit_code: 1, stdout }
  })
}

test "another camera's edit doesn't pass for a later version" with scenarios {
  stdout = """
    card-a.csv: SAVE THE EDITS FIRST (the originals are safe)
      1 exposure, 1 original: 1 backed up, 0 rejected, 0 at risk
      Other edits that may be lost:
        IMG_1.xmp (no backup)

    card-b.csv: SAFE TO WIPE
      1 exposure, 1 original: 0 backed up, 1 rejected, 0 at risk

    Can be reused: card-b.csv
    Keep for now:  card-a.csv

    """
  on_machine(() => {
    write_listing("card-a.csv", ["IMG_1.CR3 9000 a1 A 05.12", "IMG_1.xmp 500 e1 - - 21"])
    write_listing("card-b.csv", ["IMG_1.CR2 8000 a2 B 40.30", "IMG_1.xmp 500 e2 - - 22"])
    write_listing("backup.csv", [
      "smith/IMG_1.CR3 9000 a1 A 05.12",
      "smith/IMG_1.xmp 500 e2 - - 22",
    ])
    write_listing("rejects.csv", ["IMG_1.CR2 8000 a2 B 40.30"])
    expect run_command("card-a.csv card-b.csv --backup backup.csv --rejects rejects.csv")
      == CommandResult { exit_code: 1, stdout }
  })
}

test "the edit that overwrote another is saved, though a raw file shares its name" with scenarios {
  stdout = """
    card-a.csv: SAVE THE EDITS FIRST (the originals are safe)
      1 exposure, 1 original: 1 backed up, 0 rejected, 0 at risk
      Other edits that may be lost:
        IMG_1.xmp (no backup)

    card-b.csv: SAFE TO WIPE
      1 exposure, 1 original: 1 backed up, 0 rejected, 0 at risk

    Can be reused: card-b.csv
    Keep for now:  card-a.csv

    """
  on_machine(() => {
    write_listing("card-a.csv", ["IMG_1.CR3 9000 a1 A 05.12", "IMG_1.xmp 500 e1 - - 21"])
    write_listing("card-b.csv", ["IMG_1.JPG 8000 a2 B 40.30", "IMG_1.xmp 500 e2 - - 22"])
    write_listing("backup.csv", [
      "smith/IMG_1.CR3 9000 a1 A 05.12",
      "smith/IMG_1.JPG 8000 a2 B 40.30",
      "smith/IMG_1.xmp 500 e2 - - 22",
    ])
    expect run_command("card-a.csv card-b.csv --backup backup.csv")
      == CommandResult { exit_code: 1, stdout }
  })
}

test "a second card's edit of the same image can be a later version" with scenarios {
  stdout = """
    card-a.csv: SAFE TO WIPE
      1 exposure, 1 original: 1 backed up, 0 rejected, 0 at risk

    slot2.csv: SAFE TO WIPE
      1 exposure, 1 original: 1 backed up, 0 rejected, 0 at risk

    Can be reused: card-a.csv, slot2.csv
    Keep for now:  none

    """
  on_machine(() => {
    write_listing("card-a.csv", ["IMG_1.CR3 9000 a1 A 05.12", "IMG_1.xmp 500 e1 - - 21"])
    write_listing("slot2.csv", ["IMG_1.CR3 9000 a1 A 05.12", "IMG_1.xmp 500 e2 - - 22"])
    write_listing("backup.csv", ["smith/001.CR3 9000 a1 A 05.12", "smith/001.xmp 500 e2 - - 22"])
    expect run_command("card-a.csv slot2.csv --backup backup.csv") == CommandResult { stdout }
  })
}
