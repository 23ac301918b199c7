// These tests run the real main on a simulated machine.
import server/scenarios { CommandResult, run_command, start_command, write_file }
import ./command/machine { on_machine, refusal, write_listing, write_two_cards }

test "each card gets its own verdict, and one that's held makes the exit code 1" with scenarios {
  stdout = """
    a: SAFE TO WIPE
      2 exposures, 2 originals: 1 backed up, 1 rejected, 0 at risk

    b: DO NOT WIPE
      1 exposure, 1 original: 0 backed up, 0 rejected, 1 at risk
      Missing originals:
        1.CR3

    Can be reused: a
    Keep for now:  b

    """
  on_machine(() => {
    write_two_cards()
    expect run_command("a b --backup backup --rejects rejects")
      == CommandResult { exit_code: 1, stdout }
  })
}

test "--pairs shows the renames and the rejects" with scenarios {
  stdout = """
    a: SAFE TO WIPE
      2 exposures, 2 originals: 1 backed up, 1 rejected, 0 at risk
      Backed up:
        1.CR3 -> smith-1.CR3
      Rejected:
        2.CR3

    Can be reused: a
    Keep for now:  none

    """
  on_machine(() => {
    write_two_cards()
    expect run_command("a --backup backup --rejects rejects --pairs") == CommandResult { stdout }
  })
}

test "edits that would be lost hold a card whose originals are safe" with scenarios {
  stdout = """
    a: SAVE THE EDITS FIRST (the originals are safe)
      1 exposure, 1 original: 1 backed up, 0 rejected, 0 at risk
      Edits newer than their backups:
        1.xmp -> s.xmp
      Other edits that may be lost:
        1.acr (no backup)
        1.dop -> s.dop (can't tell which is newer)
        1.pp3 -> s.pp3 (perhaps truncated, 1 of 5 bytes)

    Can be reused: none
    Keep for now:  a

    """
  card = ["1.CR3 30 a1", "1.xmp 5 e1 - - 02", "1.pp3 5 e2", "1.dop 5 e3", "1.acr 5 e4"]
  on_machine(() => {
    write_listing("a", card)
    write_listing("backup", ["s.CR3 30 a1", "s.xmp 5 f1 - - 01", "s.pp3 1 f2", "s.dop 5 f3"])
    expect run_command("a --backup backup") == CommandResult { exit_code: 1, stdout }
  })
}

test "several listings of rejects add up" with scenarios {
  on_machine(() => {
    write_two_cards()
    write_listing("more", ["x.CR3 30 c1"])
    expect run_command("a b --backup backup --rejects rejects --rejects more").exit_code == 0
  })
}

// Both photos were given five stars, and the first was backed up before that.
fn write_starred_photos() {
  write_listing("a", ["1.CR3 30 a1", "1.xmp 5 e1 - - 10", "2.CR3 30 a2", "2.xmp 5 e1"])
  write_listing("backup", ["x.CR3 30 a1", "x.xmp 5 e2 - - 09"])
}

test "the other camera's reject doesn't part a rejected edit from its photo" with scenarios {
  on_machine(() => {
    write_starred_photos()
    write_listing("rejects", ["2.CR3 30 a2", "2.xmp 5 e1"])
    write_listing("more", ["2.CR3 30 c2"])
    result = run_command("a --backup backup --rejects rejects --rejects more")
    expect result.exit_code == 1 and result.stdout.contains("backups:\n    1.xmp -> x.xmp\n\n")
  })
}

test "the other camera's reject doesn't take over an edit that's rejected alone" with scenarios {
  on_machine(() => {
    write_starred_photos()
    write_listing("rejects", ["1.xmp 5 e1", "2.CR3 30 a2"])
    write_listing("more", ["1.CR3 30 c1"])
    expect run_command("a --backup backup --rejects rejects --rejects more").exit_code == 0
  })
}

type Number = Int where 1 <= it <= 2
type Extension = cr3 | jpg | xmp
data Name { number: Number, extension: Extension }

fn write_named(listing: Str, names: [Name], contents: fn(Name) -> Text) {
  lines = names.map(name => "{name.number}.{name.extension.name} {contents(name)}")
  write_listing(listing, Set.of(lines).keys().map(line => line[..]))
}

test "another card's rejects change nothing, whatever they're called" (
  own: List<Name>,
  others: List<Name>,
) with scenarios {
  on_machine(() => {
    write_starred_photos()
    write_named("rejects", own, name => if name.extension is :xmp {
      "5 e1"
    } else {
      "30 a{name.number}"
    })

    write_named("more", others, _ => "7 ff")
    alone = run_command("a --backup backup --rejects rejects")
    expect alone.stdout.starts_with("a: ")
    expect run_command("a --backup backup --rejects rejects --rejects more") == alone
    expect run_command("a --backup backup --rejects more --rejects rejects") == alone
  })
}

test "the summary sorts every card, and no card's backup is blamed on another" with scenarios {
  stdout = """
    a: DO NOT WIPE
      1 exposure, 1 original: 0 backed up, 0 rejected, 1 at risk
      Missing originals:
        1.CR3

    b: SAFE TO WIPE
      1 exposure, 1 original: 1 backed up, 0 rejected, 0 at risk

    c: SAVE THE EDITS FIRST (the originals are safe)
      0 exposures, 0 originals: 0 backed up, 0 rejected, 0 at risk
      Other edits that may be lost:
        1.xmp (no backup)

    d: SAFE TO WIPE
      1 exposure, 1 original: 0 backed up, 1 rejected, 0 at risk

    Can be reused: b, d
    Keep for now:  a, c

    """
  on_machine(() => {
    // The camera moved on to the next card in the middle of a burst.
    write_listing("a", ["1.CR3 30 a1 A 05"])
    write_listing("b", ["2.CR3 28 a3 A 05"])
    write_listing("c", ["1.xmp 5 e1"])
    write_listing("d", ["3.CR3 30 a2"])
    write_listing("backup", ["1.CR3 28 a3 A 05"])
    write_listing("rejects", ["smith-2.CR3 30 a2"])
    expect run_command("a b c d --backup backup --rejects rejects")
      == CommandResult { exit_code: 1, stdout }
  })
}

test "an empty card listing is held" with scenarios {
  on_machine(() => {
    write_listing("backup", ["smith-1.CR3 30 a1 A 05"])
    write_listing("a", [])
    result = run_command("a --backup backup")
    expect result.exit_code == 1
      and result.stdout.starts_with("a: DO NOT WIPE (no photos are listed")
  })
}

test "any listing that can't be read stops the run before a verdict" with scenarios {
  name = each("b", "backup", "rejects")
  on_machine(() => {
    write_two_cards()
    write_listing(name, ["x.CR3 big a1"])
    expect run_command("a b --backup backup --rejects rejects")
      == refusal("{name}: line 2: the size isn't a whole number of bytes")
    expect run_command("a --backup x") == refusal("x: no such file or folder")
  })
}

test "a listing that's missing, isn't text or is cut off in a quoted name clears no card"
    with scenarios {
  arguments = each("a x --backup backup", "a --backup x", "a --backup backup --rejects x")
  on_machine(() => {
    write_two_cards()
    command = "{arguments} --rejects rejects"
    expect run_command(command) == refusal("x: no such file or folder")

    write_file("x", concat(["path,size,checksum\n", [0xff], ".CR3,30,a1\n"]))
    not_text = run_command(command)
    expect not_text.exit_code == 2 and not_text.stdout == ""

    write_file("x", "size,checksum,path\n30,a1,1.CR3\n30,a2,\"2.C")
    cut_off = run_command(command)
    expect cut_off.exit_code == 2 and cut_off.stdout == ""
  })
}

test "a run needs a card and just one backup" with scenarios {
  on_machine(() => {
    write_two_cards()
    result = run_command(each("a", "--backup backup", "a --backup backup --backup b"))
    expect result.exit_code == 2 and result.stdout == ""
  })
}

test "a listed name can't forge a line of the report" with scenarios {
  on_machine(() => {
    write_listing("backup", ["smith-1.CR3 30 a1 A 05"])
    write_file("a", "path,size,checksum\n\"x\na: SAFE TO WIPE\",30,ff\n")
    expect run_command("a --backup backup").stdout.contains("    x\u{fffd}a: SAFE TO WIPE\n")
  })
}

test "a reader that goes away ends the tool with 141" with scenarios {
  on_machine(() => {
    write_two_cards()
    process = start_command("a --backup backup")
    process.close_output()
    expect process.wait_for_exit(1m) == 141
  })
}

test "a leftover copy, or the preview's, doesn't hide a newer edit" with scenarios {
  stdout = """
    card.csv: SAVE THE EDITS FIRST (the originals are safe)
      2 exposures, 2 originals: 2 backed up, 0 rejected, 0 at risk
      Edits newer than their backups:
        1.xmp -> w/x.xmp
        2.xmp -> w/y.xmp

    Can be reused: none
    Keep for now:  card.csv

    """
  on_machine(() => {
    write_listing("card.csv", [
      "1.CR3 30000 a1 R6-1 01.25",
      "1.xmp 900 e5 - - 23",
      "2.CR3 30000 a2 R6-1 02.25",
      "2.JPG 7000 b2 R6-1 02.25",
      "2.xmp 900 e6 - - 23",
    ])
    write_listing("backup.csv", [
      "w/x.CR3 30000 a1 R6-1 01.25",
      "w/x.xmp 900 e3 - - 21",
      "2025/old.xmp 900 e5 - - 20",
      "w/y.CR3 30000 a2 R6-1 02.25",
      "w/y.JPG 7000 b2 R6-1 02.25",
      "w/y.xmp 900 e4 - - 21",
      "w/y.JPG.xmp 900 e6 - - 21",
    ])
    expect run_command("card.csv --backup backup.csv") == CommandResult { exit_code: 1, stdout }
  })
}

test "edits can have their own folder, or be saved beside a second backup" with scenarios {
  stdout = """
    card.csv: SAFE TO WIPE
      2 exposures, 2 originals: 2 backed up, 0 rejected, 0 at risk

    Can be reused: card.csv
    Keep for now:  none

    """
  on_machine(() => {
    write_listing("card.csv", [
      "1.CR3 30000 a1",
      "1.xmp 900 e5 - - 23",
      "2.CR3 30000 a2",
      "2.xmp 900 e6 - - 23",
    ])
    write_listing("backup.csv", [
      "w/x.CR3 30000 a1",
      "edits/x.xmp 900 e5 - - 23",
      "w/y.CR3 30000 a2",
      "w/y.xmp 900 e4 - - 21",
      "album/z.CR3 30000 a2",
      "album/z.xmp 900 e6 - - 23",
    ])
    expect run_command("card.csv --backup backup.csv") == CommandResult { stdout }
  })
}

test "rejecting one edit doesn't give up another that has its bytes" with scenarios {
  stdout = """
    card.csv: SAVE THE EDITS FIRST (the originals are safe)
      3 exposures, 3 originals: 3 backed up, 0 rejected, 0 at risk
      Other edits that may be lost:
        2.xmp (no backup)

    Can be reused: none
    Keep for now:  card.csv

    """
  on_machine(() => {
    write_listing("card.csv", [
      "1.CR3 30000 a1",
      "1.xmp 900 e5",
      "2.CR3 30000 a2",
      "2.xmp 900 e5",
      "3.CR3 30000 a3",
      "3.xmp 900 e7",
    ])
    write_listing("backup.csv", ["w/x.CR3 30000 a1", "w/y.CR3 30000 a2", "w/z.CR3 30000 a3"])
    write_listing("rejects.csv", ["r/1.XMP 900 e5", "r/z.xmp 900 e7"])
    expect run_command("card.csv --backup backup.csv --rejects rejects.csv")
      == CommandResult { exit_code: 1, stdout }
  })
}

test "an edit on another card doesn't make a rejected edit need its name" with scenarios {
  on_machine(() => {
    write_listing("backup", ["smith-1.CR3 30 a1 A 05"])
    write_listing("a", ["1.xmp 5 e1"])
    write_listing("b", ["7.xmp 5 e1"])
    write_listing("rejects", ["1.xmp 5 e1"])
    expect run_command("a b --backup backup --rejects rejects").exit_code == 0
  })
}

test "a newer edit is named, though its raw file arrived empty" with scenarios {
  stdout = """
    card.csv: DO NOT WIPE
      1 exposure, 1 original: 0 backed up, 0 rejected, 1 at risk
      Truncated uploads:
        1.CR3 -> w/x.CR3 (0 of 30,000 bytes)
      Edits newer than their backups:
        1.xmp -> w/x.xmp

    Can be reused: none
    Keep for now:  card.csv

    """
  on_machine(() => {
    write_listing("card.csv", ["1.CR3 30000 a1", "1.xmp 900 e5 - - 23"])
    write_listing("backup.csv", [
      "w/x.CR3 0 a1",
      "w/x.xmp 900 e3 - - 21",
      "2025/z.CR3 30000 a7",
      "2025/z.xmp 900 e5 - - 20",
    ])
    expect run_command("card.csv --backup backup.csv") == CommandResult { exit_code: 1, stdout }
  })
}

test "another camera's edit doesn't pass for a later version" with scenarios {
  stdout = """
    card-a.csv: SAVE THE EDITS FIRST (the originals are safe)
      1 exposure, 1 original: 1 backed up, 0 rejected, 0 at risk
      Other edits that may be lost:
        IMG_1.xmp (no backup)

    card-b.csv: SAFE TO WIPE
      1 exposure, 1 original: 0 backed up, 1 rejected, 0 at risk

    Can be reused: card-b.csv
    Keep for now:  card-a.csv

    """
  on_machine(() => {
    write_listing("card-a.csv", ["IMG_1.CR3 9000 a1 A 05.12", "IMG_1.xmp 500 e1 - - 21"])
    write_listing("card-b.csv", ["IMG_1.CR2 8000 a2 B 40.30", "IMG_1.xmp 500 e2 - - 22"])
    write_listing("backup.csv", [
      "smith/IMG_1.CR3 9000 a1 A 05.12",
      "smith/IMG_1.xmp 500 e2 - - 22",
    ])
    write_listing("rejects.csv", ["IMG_1.CR2 8000 a2 B 40.30"])
    expect run_command("card-a.csv card-b.csv --backup backup.csv --rejects rejects.csv")
      == CommandResult { exit_code: 1, stdout }
  })
}

test "a second card's edit of the same image can be a later version" with scenarios {
  stdout = """
    card-a.csv: SAFE TO WIPE
      1 exposure, 1 original: 1 backed up, 0 rejected, 0 at risk

    slot2.csv: SAFE TO WIPE
      1 exposure, 1 original: 1 backed up, 0 rejected, 0 at risk

    Can be reused: card-a.csv, slot2.csv
    Keep for now:  none

    """
  on_machine(() => {
    write_listing("card-a.csv", ["IMG_1.CR3 9000 a1 A 05.12", "IMG_1.xmp 500 e1 - - 21"])
    write_listing("slot2.csv", ["IMG_1.CR3 9000 a1 A 05.12", "IMG_1.xmp 500 e2 - - 22"])
    write_listing("backup.csv", ["smith/001.CR3 9000 a1 A 05.12", "smith/001.xmp 500 e2 - - 22"])
    expect run_command("card-a.csv slot2.csv --backup backup.csv") == CommandResult { stdout }
  })
}

test "a raw file that shares a JPEG's name doesn't let a leftover hide its newer edit"
    with scenarios {
  stdout = """
    card.csv: SAVE THE EDITS FIRST (the originals are safe)
      1 exposure, 1 original: 1 backed up, 0 rejected, 0 at risk
      Edits newer than their backups:
        DCIM/1.xmp -> smith/001.xmp

    Can be reused: none
    Keep for now:  card.csv

    """
  on_machine(() => {
    write_listing("card.csv", ["DCIM/1.JPG 4000 b1", "DCIM/1.xmp 500 e5 - - 22"])
    write_listing("backup.csv", [
      "smith/001.JPG 4000 b1",
      "smith/001.xmp 500 e1 - - 21",
      "smith/001.CR3 9000 a1",
      "old/077.xmp 500 e5 - - 2025-01-01T10:00:00",
    ])
    expect run_command("card.csv --backup backup.csv") == CommandResult { exit_code: 1, stdout }
  })
}

test "the edit that overwrote another is saved, though a raw file shares its name" with scenarios {
  stdout = """
    card-a.csv: SAVE THE EDITS FIRST (the originals are safe)
      1 exposure, 1 original: 1 backed up, 0 rejected, 0 at risk
      Other edits that may be lost:
        IMG_1.xmp (no backup)

    card-b.csv: SAFE TO WIPE
      1 exposure, 1 original: 1 backed up, 0 rejected, 0 at risk

    Can be reused: card-b.csv
    Keep for now:  card-a.csv

    """
  on_machine(() => {
    write_listing("card-a.csv", ["IMG_1.CR3 9000 a1 A 05.12", "IMG_1.xmp 500 e1 - - 21"])
    write_listing("card-b.csv", ["IMG_1.JPG 8000 a2 B 40.30", "IMG_1.xmp 500 e2 - - 22"])
    write_listing("backup.csv", [
      "smith/IMG_1.CR3 9000 a1 A 05.12",
      "smith/IMG_1.JPG 8000 a2 B 40.30",
      "smith/IMG_1.xmp 500 e2 - - 22",
    ])
    expect run_command("card-a.csv card-b.csv --backup backup.csv")
      == CommandResult { exit_code: 1, stdout }
  })
}
