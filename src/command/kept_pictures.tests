// Pictures whose raw files are rejected.
import server/scenarios { CommandResult, run_command }
import ./machine { on_machine, write_listing }

test "a rejected raw file's picture is an original at risk if its upload is bad" with scenarios {
  stdout = """
    card.csv: DO NOT WIPE
      3 exposures, 5 originals: 1 backed up, 2 rejected, 2 at risk
      Truncated uploads:
        1.JPG -> w/x.JPG (3,000 of 7,000 bytes)
      Backups that differ:
        2.JPG -> w/y.JPG (another checksum)
      Truncated previews or smaller exports (these don't hold the card):
        3.JPG -> w/z.JPG (2,000 of 7,000 bytes)

    Can be reused: none
    Keep for now:  card.csv

    """
  on_machine(() => {
    write_listing("card.csv", [
      "1.CR3 30000 a1 R6-1 01.25",
      "1.JPG 7000 b1 R6-1 01.25",
      "2.CR3 30000 a2 R6-1 02.25",
      "2.JPG 7000 b2 R6-1 02.25",
      "3.CR3 30000 a3 R6-1 03.25",
      "3.JPG 7000 b3 R6-1 03.25",
    ])
    write_listing("backup.csv", [
      "w/x.JPG 3000 c1 R6-1 01.25",
      "w/y.JPG 7000 c2 R6-1 02.25",
      "w/z.CR3 30000 a3 R6-1 03.25",
      "w/z.JPG 2000 c3 R6-1 03.25",
    ])
    write_listing("rejects.csv", ["r/x.CR3 30000 a1", "r/y.CR3 30000 a2"])
    expect run_command("card.csv --backup backup.csv --rejects rejects.csv")
      == CommandResult { exit_code: 1, stdout }
  })
}

test "a rejected raw file's picture holds no card if it's rejected, backed up or never uploaded"
    with scenarios {
  stdout = """
    card.csv: SAFE TO WIPE
      3 exposures, 3 originals: 0 backed up, 3 rejected, 0 at risk

    Can be reused: card.csv
    Keep for now:  none

    """
  on_machine(() => {
    write_listing("card.csv", [
      "1.CR3 30000 a1 R6-1 01.25",
      "1.JPG 7000 b1 R6-1 01.25",
      "2.CR3 30000 a2 R6-1 02.25",
      "2.JPG 7000 b2 R6-1 02.25",
      "3.CR3 30000 a3 R6-1 03.25",
      "3.JPG 7000 b3 R6-1 03.25",
    ])
    write_listing("backup.csv", ["w/x.JPG 3000 c1 R6-1 01.25", "w/z.JPG 7000 b3 R6-1 03.25"])
    write_listing("rejects.csv", [
      "r/x.CR3 30000 a1",
      "r/x.JPG 7000 b1",
      "r/y.CR3 30000 a2",
      "r/z.CR3 30000 a3",
    ])
    expect run_command("card.csv --backup backup.csv --rejects rejects.csv")
      == CommandResult { stdout }
  })
}

test "a second card's small JPEG doesn't hide a picture's truncated upload" with scenarios {
  stdout = """
    card.csv: DO NOT WIPE
      1 exposure, 2 originals: 0 backed up, 1 rejected, 1 at risk
      Truncated uploads:
        DCIM/1.JPG -> smith/001.JPG (2,000 of 4,000 bytes)

    slot2.csv: SAFE TO WIPE
      1 exposure, 1 original: 1 backed up, 0 rejected, 0 at risk

    Can be reused: slot2.csv
    Keep for now:  card.csv

    """
  on_machine(() => {
    write_listing("card.csv", [
      "DCIM/1.CR3 9000 a1 A 05.12 - 4711",
      "DCIM/1.JPG 4000 b1 A 05.12 - 4711",
    ])
    write_listing("slot2.csv", ["DCIM/1.JPG 1500 c1 A 05.12 - 4711"])
    write_listing("backup.csv", [
      "smith/001.JPG 2000 dd A 05.12 - 4711",
      "smith/002.JPG 1500 c1 A 05.12 - 4711",
    ])
    write_listing("rejects.csv", ["1.CR3 9000 a1 A 05.12 - 4711"])
    expect run_command("card.csv slot2.csv --backup backup.csv --rejects rejects.csv")
      == CommandResult { exit_code: 1, stdout }
  })
}

test "a burst's frame at .00 hides no other frame's truncated picture" with scenarios {
  stdout = """
    card.csv: DO NOT WIPE
      3 exposures, 4 originals: 0 backed up, 3 rejected, 1 at risk
      Truncated uploads:
        2.JPG -> smith/002.JPG (2,000 of 4,000 bytes)

    Can be reused: none
    Keep for now:  card.csv

    """
  on_machine(() => {
    write_listing("card.csv", [
      "1.CR3 9000 a1 A 05.00",
      "1.JPG 4000 b1 A 05.00",
      "2.CR3 9000 a2 A 05.50",
      "2.JPG 4000 b2 A 05.50",
      "3.CR3 9000 a3 A 05.75",
      "3.JPG 4000 b3 A 05.75",
    ])
    write_listing("backup.csv", ["smith/002.JPG 2000 dd A 05.50"])
    write_listing("rejects.csv", ["1.CR3 9000 a1", "2.CR3 9000 a2", "3.CR3 9000 a3"])
    expect run_command("card.csv --backup backup.csv --rejects rejects.csv")
      == CommandResult { exit_code: 1, stdout }
  })
}

test "an upload holds each picture that it fits, but needs another size if the checksum is unknown"
    with scenarios {
  stdout = """
    card.csv: DO NOT WIPE
      4 exposures, 7 originals: 0 backed up, 4 rejected, 3 at risk
      Truncated uploads:
        1.JPG -> w/x.JPG (2,000 of 4,000 bytes)
        2.JPG -> w/x.JPG (2,000 of 4,100 bytes)
      Originals that can't be verified:
        3.JPG (no checksum for the card's file)

    Can be reused: none
    Keep for now:  card.csv

    """
  on_machine(() => {
    write_listing("card.csv", [
      "1.CR3 9000 a1 A 05.50",
      "1.JPG 4000 b1 A 05.50",
      "2.CR3 9000 a2 A 05.50",
      "2.JPG 4100 b2 A 05.50",
      "3.CR3 9000 a3 A 07.25",
      "3.JPG 4000 - A 07.25",
      "4.CR3 9000 a4 A 08.25",
      "4.JPG 4000 - A 08.25",
    ])
    write_listing("backup.csv", [
      "w/x.JPG 2000 d1 A 05.50",
      "w/y.JPG 1000 d3 A 07.25",
      "w/z.JPG 4000 d4 A 08.25",
    ])
    write_listing("rejects.csv", [
      "1.CR3 9000 a1",
      "2.CR3 9000 a2",
      "3.CR3 9000 a3",
      "4.CR3 9000 a4",
    ])
    expect run_command("card.csv --backup backup.csv --rejects rejects.csv")
      == CommandResult { exit_code: 1, stdout }
  })
}

test "a rejected raw file's edit is held by a version beside its picture, even an unread picture"
    with scenarios {
  stdout = """
    card.csv: SAVE THE EDITS FIRST (the originals are safe)
      3 exposures, 3 originals: 0 backed up, 3 rejected, 0 at risk
      Edits newer than their backups:
        1.xmp -> w/a.xmp
      Other edits that may be lost:
        2.xmp (no backup)

    Can be reused: none
    Keep for now:  card.csv

    """
  on_machine(() => {
    write_listing("card.csv", [
      "1.CR3 9000 a1 A 01.25",
      "1.JPG 4000 b1 A 01.25",
      "1.xmp 500 e1 - - 22",
      "2.CR3 9000 a2 A 02.25",
      "2.JPG 4200 d41d8cd98f00b204e9800998ecf8427e A 02.25",
      "2.xmp 500 e2 - - 22",
      "3.CR3 9000 a3 A 03.25",
      "3.JPG 4000 b3 A 03.25",
      "3.xmp 500 e3 - - 22",
    ])
    write_listing("backup.csv", [
      "w/a.JPG 4000 b1",
      "w/a.xmp 500 f1 - - 21",
      "w/b.JPG 4200 d41d8cd98f00b204e9800998ecf8427e",
      "w/b.xmp 500 f2 - - 21",
    ])
    write_listing("rejects.csv", ["1.CR3 9000 a1", "2.CR3 9000 a2", "3.CR3 9000 a3"])
    expect run_command("card.csv --backup backup.csv --rejects rejects.csv")
      == CommandResult { exit_code: 1, stdout }
  })
}
