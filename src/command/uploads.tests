// Originals whose uploads went wrong, or can't be verified.
import server/scenarios { CommandResult, run_command }
import ./machine { on_machine, write_listing }

test "each kind of bad upload is listed with what's wrong" with scenarios {
  stdout = """
    a: DO NOT WIPE
      6 exposures, 6 originals: 0 backed up, 0 rejected, 6 at risk
      Missing originals:
        1.CR3 (its preview is backed up as s1.JPG; perhaps truncated as s1.CR3, 0 of 30 bytes)
      Truncated uploads:
        2.CR3 -> s2.CR3 (1,024 of 30,000 bytes)
      Backups that differ:
        3.CR3 -> s3.CR3 (another checksum)
        4.CR3 -> s4.CR3 (larger than the original)
      Originals that can't be verified:
        5.CR3 -> s5.CR3 (no checksum for the backup)
        6.CR3 (no checksum for the card's file)

    Can be reused: none
    Keep for now:  a

    """
  on_machine(() => {
    write_listing("a", [
      "1.CR3 30 a1 A 01",
      "1.JPG 9 b1 A 01",
      "2.CR3 30000 a2 A 02.5",
      "4.CR3 30 a4 A 04.5",
      "3.CR3 30 a3 A 03.5",
      "5.CR3 30 a5 A 05.5",
      "6.CR3 30 -",
    ])
    write_listing("backup", [
      "s1.CR3 0 f1",
      "s1.JPG 9 b1 A 01",
      "s2.CR3 1024 f2 A 02.5",
      "s3.CR3 30 f3 A 03.5",
      "s4.CR3 31 f4 A 04.5",
      "s5.CR3 30 - A 05.5",
    ])
    expect run_command("a --backup backup") == CommandResult { exit_code: 1, stdout }
  })
}

test "the checksum of no bytes backs up only an empty file" with scenarios {
  stdout = """
    card.csv: DO NOT WIPE
      4 exposures, 4 originals: 1 backed up, 0 rejected, 3 at risk
      Originals that can't be verified:
        1.ARW (no checksum for the card's file)
        2.ARW (no checksum for the card's file)
        3.ARW (no checksum for the card's file)

    Can be reused: none
    Keep for now:  card.csv

    """
  on_machine(() => {
    write_listing("card.csv", [
      "1.ARW 30000 d41d8cd98f00b204e9800998ecf8427e",
      "2.ARW 30000 da39a3ee5e6b4b0d3255bfef95601890afd80709",
      "3.ARW 30000 e3b0c44298fc1c149afbf4c8996fb92427ae41e4649b934ca495991b7852b855",
      "empty.txt 0 d41d8cd98f00b204e9800998ecf8427e",
    ])
    write_listing("backup.csv", [
      "2025/x.ARW 30000 d41d8cd98f00b204e9800998ecf8427e",
      "2025/y.ARW 30000 da39a3ee5e6b4b0d3255bfef95601890afd80709",
      "2025/z.ARW 30000 e3b0c44298fc1c149afbf4c8996fb92427ae41e4649b934ca495991b7852b855",
      "w/empty.txt 0 d41d8cd98f00b204e9800998ecf8427e",
    ])
    expect run_command("card.csv --backup backup.csv") == CommandResult { exit_code: 1, stdout }
  })
}

test "one JPEG of a burst isn't called a truncated upload of another" with scenarios {
  stdout = """
    card.csv: DO NOT WIPE
      2 exposures, 2 originals: 1 backed up, 0 rejected, 1 at risk
      Missing originals:
        1.JPG

    Can be reused: none
    Keep for now:  card.csv

    """
  on_machine(() => {
    write_listing("card.csv", ["1.JPG 9000 b1 R6-1 01.25", "2.JPG 7000 b2 R6-1 01.25"])
    write_listing("backup.csv", ["w/y.JPG 7000 b2 R6-1 01.25"])
    expect run_command("card.csv --backup backup.csv") == CommandResult { exit_code: 1, stdout }
  })
}

test "no good backup is taken for another's bad upload, whatever its format or card"
    with scenarios {
  format = each("CR3", "JPG", "HEIC", "MOV")
  lost = "1.{format} 30 a1 A 05.25"
  saved = "{each(28, 30, 32)} a3 A 05.25"
  is_same_card = each(true, false)
  on_machine(() => {
    neighbor = "2.{format} {saved}"
    if is_same_card {
      write_listing("a", [lost, neighbor])
      write_listing("b", [])
    } else {
      write_listing("a", [lost])
      write_listing("b", [neighbor])
    }

    write_listing("backup", ["1.{format} {saved}"])
    result = run_command("{each("a b", "b a")} --backup backup")
    expect result.stdout.contains("  Missing originals:\n    1.{format}\n")
  })
}

test "a truncated preview is listed, and doesn't hold the card" with scenarios {
  stdout = """
    a: SAFE TO WIPE
      2 exposures, 2 originals: 1 backed up, 1 rejected, 0 at risk
      Truncated previews or smaller exports (these don't hold the card):
        1.JPG -> s.JPG (4 of 9 bytes)

    Can be reused: a
    Keep for now:  none

    """
  on_machine(() => {
    write_listing("a", ["1.CR3 30 a1 A 05", "1.JPG 9 b1 A 05", "2.CR3 30 a2 A 06"])
    write_listing("rejects", ["smith-2.CR3 30 a2"])
    write_listing("backup", ["s.CR3 30 a1 A 05", "s.JPG 4 ff A 05"])
    expect run_command("a --backup backup --rejects rejects") == CommandResult { stdout }
  })
}

test "an upload is paired by its capture details, and is only suspected if it has none"
    with scenarios {
  stdout = """
    card.csv: DO NOT WIPE
      5 exposures, 5 originals: 0 backed up, 0 rejected, 5 at risk
      Missing originals:
        1.CR3 (its preview is backed up as w/a.JPG; perhaps truncated as w/a.CR3, 100 of 30,000 bytes)
      Truncated uploads:
        4.CR3 -> w/d.CR3.partial (12,000 of 30,000 bytes)
        5.CR3 -> w/e.CR3 (9,000 of 30,000 bytes)
      Backups that differ:
        2.CR3 -> w/b.CR3 (larger than the original)
      Originals that can't be verified:
        3.CR3 -> w/c.CR3 (no checksum for the backup)

    Can be reused: none
    Keep for now:  card.csv

    """
  on_machine(() => {
    write_listing("card.csv", [
      "1.CR3 30000 a1 A 01",
      "1.JPG 7000 b1 A 01",
      "2.CR3 30000 a2 A 02.25",
      "3.CR3 30000 a3 A 03.25",
      "4.CR3 30000 a4 A 04.25",
      "5.CR3 30000 a5 A 05",
      "5.JPG 7000 b5 A 05",
    ])
    write_listing("backup.csv", [
      "w/a.JPG 7000 b1 A 01",
      "w/a.CR3 100 f1",
      "w/b.CR3 31000 f2 A 02.25",
      "w/c.CR3 30000 - A 03.25",
      "w/d.CR3.partial 12000 f4 A 04.25",
      "w/e.JPG 7000 b5 A 05",
      "w/e.CR3 9000 f5 A 05",
    ])
    expect run_command("card.csv --backup backup.csv") == CommandResult { exit_code: 1, stdout }
  })
}
