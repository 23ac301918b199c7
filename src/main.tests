// Command lines and listings that are refused. The command's other tests are in command/, by
// subject.
import server/scenarios { run_command, write_file }
import ./command/machine { on_machine, refusal, write_listing, write_two_cards }

test "a run needs a card and just one backup" with scenarios {
  on_machine(() => {
    write_two_cards()
    result = run_command(each("a", "--backup backup", "a --backup backup --backup b"))
    expect result.exit_code == 2 and result.stdout == ""
  })
}

test "any listing that can't be read stops the run before a verdict" with scenarios {
  name = each("b", "backup", "rejects")
  on_machine(() => {
    write_two_cards()
    write_listing(name, ["x.CR3 big a1"])
    expect run_command("a b --backup backup --rejects rejects")
      == refusal("{name}: line 2: the size isn't a whole number of bytes")
    expect run_command("a --backup x") == refusal("x: no such file or folder")
  })
}

test "a listing that's missing, isn't text or is cut off in a quoted name clears no card"
    with scenarios {
  arguments = each("a x --backup backup", "a --backup x", "a --backup backup --rejects x")
  on_machine(() => {
    write_two_cards()
    command = "{arguments} --rejects rejects"
    expect run_command(command) == refusal("x: no such file or folder")

    write_file("x", concat(["path,size,checksum\n", [0xff], ".CR3,30,a1\n"]))
    not_text = run_command(command)
    expect not_text.exit_code == 2 and not_text.stdout == ""

    write_file("x", "size,checksum,path\n30,a1,1.CR3\n30,a2,\"2.C")
    cut_off = run_command(command)
    expect cut_off.exit_code == 2 and cut_off.stdout == ""
  })
}

test "a path that's listed twice stops the run, though a bad row in the backup's trash doesn't"
    with scenarios {
  on_machine(() => {
    write_listing("card.csv", ["1.CR3 9000 a1"])
    write_listing("backup.csv", [".Trash/x.CR3 ? ERROR", "w/a.CR3 9000 a1", "w/a.CR3 100 f1"])
    expect run_command("card.csv --backup backup.csv")
      == refusal("backup.csv: line 4: w/a.CR3 is already listed on line 3")
  })
}
