// The report's verdicts, its summary and the exit code.
import server/scenarios { CommandResult, run_command, start_command, write_file }
import ./machine { on_machine, write_listing, write_two_cards }

test "each card gets its own verdict, and one that's held makes the exit code 1" with scenarios {
  stdout = """
    a: SAFE TO WIPE
      2 exposures, 2 originals: 1 backed up, 1 rejected, 0 at risk

    b: DO NOT WIPE
      1 exposure, 1 original: 0 backed up, 0 rejected, 1 at risk
      Missing originals:
        1.CR3

    Can be reused: a
    Keep for now:  b

    """
  on_machine(() => {
    write_two_cards()
    expect run_command("a b --backup backup --rejects rejects")
      == CommandResult { exit_code: 1, stdout }
  })
}

test "--pairs shows the renames and the rejects" with scenarios {
  stdout = """
    a: SAFE TO WIPE
      2 exposures, 2 originals: 1 backed up, 1 rejected, 0 at risk
      Backed up:
        1.CR3 -> smith-1.CR3
      Rejected:
        2.CR3

    Can be reused: a
    Keep for now:  none

    """
  on_machine(() => {
    write_two_cards()
    expect run_command("a --backup backup --rejects rejects --pairs") == CommandResult { stdout }
  })
}

test "the summary sorts every card, and no card's backup is blamed on another" with scenarios {
  stdout = """
    a: DO NOT WIPE
      1 exposure, 1 original: 0 backed up, 0 rejected, 1 at risk
      Missing originals:
        1.CR3

    b: SAFE TO WIPE
      1 exposure, 1 original: 1 backed up, 0 rejected, 0 at risk

    c: SAVE THE EDITS FIRST (the originals are safe)
      0 exposures, 0 originals: 0 backed up, 0 rejected, 0 at risk
      Other edits that may be lost:
        1.xmp (no backup)

    d: SAFE TO WIPE
      1 exposure, 1 original: 0 backed up, 1 rejected, 0 at risk

    Can be reused: b, d
    Keep for now:  a, c

    """
  on_machine(() => {
    // The camera moved on to the next card in the middle of a burst.
    write_listing("a", ["1.CR3 30 a1 A 05"])
    write_listing("b", ["2.CR3 28 a3 A 05"])
    write_listing("c", ["1.xmp 5 e1"])
    write_listing("d", ["3.CR3 30 a2"])
    write_listing("backup", ["1.CR3 28 a3 A 05"])
    write_listing("rejects", ["smith-2.CR3 30 a2"])
    expect run_command("a b c d --backup backup --rejects rejects")
      == CommandResult { exit_code: 1, stdout }
  })
}

test "an empty card listing is held" with scenarios {
  on_machine(() => {
    write_listing("backup", ["smith-1.CR3 30 a1 A 05"])
    write_listing("a", [])
    result = run_command("a --backup backup")
    expect result.exit_code == 1
      and result.stdout.starts_with("a: DO NOT WIPE (no photos are listed")
  })
}

test "a listed name can't forge a line of the report" with scenarios {
  on_machine(() => {
    write_listing("backup", ["smith-1.CR3 30 a1 A 05"])
    write_file("a", "path,size,checksum\n\"x\na: SAFE TO WIPE\",30,ff\n")
    expect run_command("a --backup backup").stdout.contains("    x\u{fffd}a: SAFE TO WIPE\n")
  })
}

test "a reader that goes away ends the tool with 141" with scenarios {
  on_machine(() => {
    write_two_cards()
    process = start_command("a --backup backup")
    process.close_output()
    expect process.wait_for_exit(1m) == 141
  })
}
