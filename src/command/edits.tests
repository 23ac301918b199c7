// Edits, and their copies and versions in the backup.
import server/scenarios { CommandResult, run_command }
import ./machine { on_machine, write_listing }

test "edits that would be lost hold a card whose originals are safe" with scenarios {
  stdout = """
    a: SAVE THE EDITS FIRST (the originals are safe)
      1 exposure, 1 original: 1 backed up, 0 rejected, 0 at risk
      Edits newer than their backups:
        1.xmp -> s.xmp
      Other edits that may be lost:
        1.acr (no backup)
        1.dop -> s.dop (can't tell which is newer)
        1.pp3 -> s.pp3 (perhaps truncated, 1 of 5 bytes)

    Can be reused: none
    Keep for now:  a

    """
  card = ["1.CR3 30 a1", "1.xmp 5 e1 - - 02", "1.pp3 5 e2", "1.dop 5 e3", "1.acr 5 e4"]
  on_machine(() => {
    write_listing("a", card)
    write_listing("backup", ["s.CR3 30 a1", "s.xmp 5 f1 - - 01", "s.pp3 1 f2", "s.dop 5 f3"])
    expect run_command("a --backup backup") == CommandResult { exit_code: 1, stdout }
  })
}

test "a newer edit is named, though its raw file arrived empty" with scenarios {
  stdout = """
    card.csv: DO NOT WIPE
      1 exposure, 1 original: 0 backed up, 0 rejected, 1 at risk
      Truncated uploads:
        1.CR3 -> w/x.CR3 (0 of 30,000 bytes)
      Edits newer than their backups:
        1.xmp -> w/x.xmp

    Can be reused: none
    Keep for now:  card.csv

    """
  on_machine(() => {
    write_listing("card.csv", ["1.CR3 30000 a1", "1.xmp 900 e5 - - 23"])
    write_listing("backup.csv", [
      "w/x.CR3 0 a1",
      "w/x.xmp 900 e3 - - 21",
      "2025/z.CR3 30000 a7",
      "2025/z.xmp 900 e5 - - 20",
    ])
    expect run_command("card.csv --backup backup.csv") == CommandResult { exit_code: 1, stdout }
  })
}

test "edits can have their own folder, or be saved beside a second backup" with scenarios {
  stdout = """
    card.csv: SAFE TO WIPE
      2 exposures, 2 originals: 2 backed up, 0 rejected, 0 at risk

    Can be reused: card.csv
    Keep for now:  none

    """
  on_machine(() => {
    write_listing("card.csv", [
      "1.CR3 30000 a1",
      "1.xmp 900 e5 - - 23",
      "2.CR3 30000 a2",
      "2.xmp 900 e6 - - 23",
    ])
    write_listing("backup.csv", [
      "w/x.CR3 30000 a1",
      "edits/x.xmp 900 e5 - - 23",
      "w/y.CR3 30000 a2",
      "w/y.xmp 900 e4 - - 21",
      "album/z.CR3 30000 a2",
      "album/z.xmp 900 e6 - - 23",
    ])
    expect run_command("card.csv --backup backup.csv") == CommandResult { stdout }
  })
}

test "a leftover copy, or the preview's, doesn't hide a newer edit" with scenarios {
  stdout = """
    card.csv: SAVE THE EDITS FIRST (the originals are safe)
      2 exposures, 2 originals: 2 backed up, 0 rejected, 0 at risk
      Edits newer than their backups:
        1.xmp -> w/x.xmp
        2.xmp -> w/y.xmp

    Can be reused: none
    Keep for now:  card.csv

    """
  on_machine(() => {
    write_listing("card.csv", [
      "1.CR3 30000 a1 R6-1 01.25",
      "1.xmp 900 e5 - - 23",
      "2.CR3 30000 a2 R6-1 02.25",
      "2.JPG 7000 b2 R6-1 02.25",
      "2.xmp 900 e6 - - 23",
    ])
    write_listing("backup.csv", [
      "w/x.CR3 30000 a1 R6-1 01.25",
      "w/x.xmp 900 e3 - - 21",
      "2025/old.xmp 900 e5 - - 20",
      "w/y.CR3 30000 a2 R6-1 02.25",
      "w/y.JPG 7000 b2 R6-1 02.25",
      "w/y.xmp 900 e4 - - 21",
      "w/y.JPG.xmp 900 e6 - - 21",
    ])
    expect run_command("card.csv --backup backup.csv") == CommandResult { exit_code: 1, stdout }
  })
}

test "a raw file that shares a JPEG's name doesn't let a leftover hide its newer edit"
    with scenarios {
  stdout = """
    card.csv: SAVE THE EDITS FIRST (the originals are safe)
      1 exposure, 1 original: 1 backed up, 0 rejected, 0 at risk
      Edits newer than their backups:
        DCIM/1.xmp -> smith/001.xmp

    Can be reused: none
    Keep for now:  card.csv

    """
  on_machine(() => {
    write_listing("card.csv", ["DCIM/1.JPG 4000 b1", "DCIM/1.xmp 500 e5 - - 22"])
    write_listing("backup.csv", [
      "smith/001.JPG 4000 b1",
      "smith/001.xmp 500 e1 - - 21",
      "smith/001.CR3 9000 a1",
      "old/077.xmp 500 e5 - - 2025-01-01T10:00:00",
    ])
    expect run_command("card.csv --backup backup.csv") == CommandResult { exit_code: 1, stdout }
  })
}

test "another camera's edit doesn't pass for a later version" with scenarios {
  stdout = """
    card-a.csv: SAVE THE EDITS FIRST (the originals are safe)
      1 exposure, 1 original: 1 backed up, 0 rejected, 0 at risk
      Other edits that may be lost:
        IMG_1.xmp (no backup)

    card-b.csv: SAFE TO WIPE
      1 exposure, 1 original: 0 backed up, 1 rejected, 0 at risk

    Can be reused: card-b.csv
    Keep for now:  card-a.csv

    """
  on_machine(() => {
    write_listing("card-a.csv", ["IMG_1.CR3 9000 a1 A 05.12", "IMG_1.xmp 500 e1 - - 21"])
    write_listing("card-b.csv", ["IMG_1.CR2 8000 a2 B 40.30", "IMG_1.xmp 500 e2 - - 22"])
    write_listing("backup.csv", [
      "smith/IMG_1.CR3 9000 a1 A 05.12",
      "smith/IMG_1.xmp 500 e2 - - 22",
    ])
    write_listing("rejects.csv", ["IMG_1.CR2 8000 a2 B 40.30"])
    expect run_command("card-a.csv card-b.csv --backup backup.csv --rejects rejects.csv")
      == CommandResult { exit_code: 1, stdout }
  })
}

test "the edit that overwrote another is saved, though a raw file shares its name" with scenarios {
  stdout = """
    card-a.csv: SAVE THE EDITS FIRST (the originals are safe)
      1 exposure, 1 original: 1 backed up, 0 rejected, 0 at risk
      Other edits that may be lost:
        IMG_1.xmp (no backup)

    card-b.csv: SAFE TO WIPE
      1 exposure, 1 original: 1 backed up, 0 rejected, 0 at risk

    Can be reused: card-b.csv
    Keep for now:  card-a.csv

    """
  on_machine(() => {
    write_listing("card-a.csv", ["IMG_1.CR3 9000 a1 A 05.12", "IMG_1.xmp 500 e1 - - 21"])
    write_listing("card-b.csv", ["IMG_1.JPG 8000 a2 B 40.30", "IMG_1.xmp 500 e2 - - 22"])
    write_listing("backup.csv", [
      "smith/IMG_1.CR3 9000 a1 A 05.12",
      "smith/IMG_1.JPG 8000 a2 B 40.30",
      "smith/IMG_1.xmp 500 e2 - - 22",
    ])
    expect run_command("card-a.csv card-b.csv --backup backup.csv")
      == CommandResult { exit_code: 1, stdout }
  })
}

test "a second card's edit of the same image can be a later version" with scenarios {
  stdout = """
    card-a.csv: SAFE TO WIPE
      1 exposure, 1 original: 1 backed up, 0 rejected, 0 at risk

    slot2.csv: SAFE TO WIPE
      1 exposure, 1 original: 1 backed up, 0 rejected, 0 at risk

    Can be reused: card-a.csv, slot2.csv
    Keep for now:  none

    """
  on_machine(() => {
    write_listing("card-a.csv", ["IMG_1.CR3 9000 a1 A 05.12", "IMG_1.xmp 500 e1 - - 21"])
    write_listing("slot2.csv", ["IMG_1.CR3 9000 a1 A 05.12", "IMG_1.xmp 500 e2 - - 22"])
    write_listing("backup.csv", ["smith/001.CR3 9000 a1 A 05.12", "smith/001.xmp 500 e2 - - 22"])
    expect run_command("card-a.csv slot2.csv --backup backup.csv") == CommandResult { stdout }
  })
}

test "a file that's smaller, can't be ordered or is named in another way doesn't save an edit"
    with scenarios {
  stdout = """
    card.csv: SAVE THE EDITS FIRST (the originals are safe)
      4 exposures, 4 originals: 4 backed up, 0 rejected, 0 at risk
      Other edits that may be lost:
        1.xmp -> w/a.xmp (perhaps truncated, 400 of 900 bytes)
        2.xmp -> w/b.xmp (can't tell which is newer)
        4.CR3.xmp (no backup)

    Can be reused: none
    Keep for now:  card.csv

    """
  on_machine(() => {
    write_listing("card.csv", [
      "1.CR3 9000 a1",
      "1.xmp 900 e1 - - 22",
      "2.CR3 9000 a2",
      "2.xmp 900 e2 - - 22",
      "3.CR3 9000 a3",
      "3.xmp 900 e3 - - 22",
      "4.CR3 9000 a4",
      "4.CR3.xmp 900 e4 - - 22",
    ])
    write_listing("backup.csv", [
      "w/a.CR3 9000 a1",
      "w/a.xmp 400 f1 - - 23",
      "w/b.CR3 9000 a2",
      "w/b.xmp 900 f2 - - 23Z",
      "w/c.CR3 9000 a3",
      "w/c.xmp 900 f3 - - 23",
      "w/d.CR3 9000 a4",
      "w/d.xmp 950 f4 - - 23",
    ])
    expect run_command("card.csv --backup backup.csv") == CommandResult { exit_code: 1, stdout }
  })
}

test "a loose edit's earlier version holds it, and one beside a raw file has to be older to count"
    with scenarios {
  stdout = """
    card.csv: SAVE THE EDITS FIRST (the originals are safe)
      5 exposures, 5 originals: 5 backed up, 0 rejected, 0 at risk
      Other edits that may be lost:
        1.xmp (no backup)

    Can be reused: none
    Keep for now:  card.csv

    """
  on_machine(() => {
    write_listing("card.csv", [
      "1.JPG 4000 b1",
      "1.WAV 700 c1",
      "1.xmp 500 e1 - - 22",
      "2.JPG 4000 b2",
      "2.WAV 700 c2",
      "2.xmp 500 e2 - - 22",
      "3.JPG 4000 b3",
      "3.xmp 500 e3 - - 22",
    ])
    write_listing("backup.csv", [
      "w/a.JPG 4000 b1",
      "w/a.WAV 700 c1",
      "w/a.xmp 500 f1 - - 21",
      "old/077.xmp 500 e1 - - 10",
      "w/b.JPG 4000 b2",
      "w/b.WAV 700 c2",
      "w/b.CR3 9000 a2",
      "w/b.xmp 500 e2 - - 22",
      "w/c.JPG 4000 b3",
      "w/c.CR3 9000 a3",
      "w/c.xmp 500 f3 - - 22",
      "edits/c.xmp 500 e3 - - 22",
    ])
    expect run_command("card.csv --backup backup.csv") == CommandResult { exit_code: 1, stdout }
  })
}

test "a newer edit needs a copy in place, though a capture time has a zone" with scenarios {
  stdout = """
    card.csv: SAVE THE EDITS FIRST (the originals are safe)
      3 exposures, 3 originals: 3 backed up, 0 rejected, 0 at risk
      Edits newer than their backups:
        2.xmp -> w/b.xmp
      Other edits that may be lost:
        1.xmp (no backup)

    Can be reused: none
    Keep for now:  card.csv

    """
  on_machine(() => {
    write_listing("card.csv", [
      "1.CR3 9000 a1 A 01.25",
      "1.xmp 500 e1 A 01.25+02:00 22",
      "2.CR3 9000 a2 A 02.25",
      "2.xmp 500 e2 - - 22",
      "3.CR3 9000 a3 A 03.25",
      "3.xmp 500 e3 A 03.25+02:00 22",
    ])
    write_listing("backup.csv", [
      "w/a.CR3 9000 a1 A 01.25",
      "w/a.xmp 500 f1 A 01.25+02:00 21",
      "old/1.xmp 500 e1 - - 22",
      "w/b.CR3 9000 a2 A 02.25",
      "w/b.xmp 500 f2 A 02.25+02:00 21",
      "old/2.xmp 500 e2 - - 22",
      "w/c.CR3 9000 a3 A 03.25",
      "w/c.xmp 500 f3 A 03.25+02:00 21",
      "album/c.CR3 9000 a3 A 03.25",
      "album/c.xmp 500 e3 A 03.25+02:00 22",
    ])
    expect run_command("card.csv --backup backup.csv") == CommandResult { exit_code: 1, stdout }
  })
}
