// What --list prints for a folder.
import server/scenarios { CommandResult, main_host, run_command, start_command, write_file }
import ./machine { on_machine, refusal }

const list_header = "path,size,checksum,camera,captured,shot,modified\n"

test "--list prints a row for each file, with the chosen checksum" with scenarios {
  (option, checksum) = each(
    ("", "dcce3ead205a1495eebe159746a4dcaeaadaba6bf9186f4e6ff0d0f505e178e4"),
    ("--checksum sha256", "dcce3ead205a1495eebe159746a4dcaeaadaba6bf9186f4e6ff0d0f505e178e4"),
    ("--checksum sha1", "1a20a223169d48eee180426751bf05dd9478d1fa"),
    ("--checksum md5", "8d1eb5c48267d59b90e714e2f2d709b3"),
  )
  cells = "8,{checksum},,,,2026-06-20 14:30:05Z\n"
  on_machine(() => {
    write_file("card/a, \"b\"/1.CR3", "raw one\n")
    write_file("card/.Trash/2", "raw one\n")
    expect run_command("--list card {option}")
      == CommandResult { stdout: "{list_header}.Trash/2,{cells}\"a, \"\"b\"\"/1.CR3\",{cells}" }
  })
}

test "--list prints just the header for a card with only the system's folders" with scenarios {
  on_machine(() => {
    write_file("card/.fseventsd/fseventsd-uuid", "id\n")
    write_file("card/.Spotlight-V100/Store-V2/store.db", "index\n")
    expect run_command("--list card --checksum md5") == CommandResult { stdout: list_header }
  })
}

test "--list takes one folder, and no option but --checksum" with scenarios {
  on_machine(() => {
    write_file("card/1.CR3", "raw one\n")
    expect run_command("--list card {each("card", "--backup card", "--rejects card", "--pairs")}")
      == refusal("--list takes no cards, and no option but --checksum (see --help)")
    result =
      run_command("--list {each("card --list card", "card --checksum crc", "x", "card/1.CR3")}")
    expect result.exit_code == 2 and result.stdout == ""
  })
}

test "--list prints nothing if its last file can't be read" with scenarios {
  on_machine(() => {
    write_file("card/1.CR3", "raw one\n")
    write_file("card/2.CR3", "raw two\n")
    main_host().edit_disk(disk => { disk.denied = ["card/2.CR3"] })
    expect run_command("--list card") == refusal("card/2.CR3: access is denied")
  })
}

test "--list exits with 3 if its reader goes away" with scenarios {
  on_machine(() => {
    write_file("card/1.CR3", "raw one\n")
    process = start_command("--list card")
    process.close_output()
    expect process.wait_for_exit(1m) == 3
  })
}
