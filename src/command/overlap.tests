// A card's own files never pass for its backup or its rejects.
import file_details
import system
import server/scenarios { main_host, run_command, write_file }
import ./machine { on_machine, refusal, write_two_cards }

fn link(target: Str, at: Str) {
  main_host().edit_disk(disk => {
    with Fs, Disk, FileInfo, FileControl = edit disk {
      file_details.make_symlink(system.any_path(target), system.any_path(at))
    }
  })
}

test "a card isn't compared with itself" with scenarios {
  on_machine(() => {
    write_two_cards()
    others = each(
      "--backup ./b",
      "--backup backup --rejects b",
      "--backup backup --rejects rejects --rejects b",
    )
    expect run_command("{each("a b", "b a")} {others}")
      == refusal("b can't be both a card and its backup or rejects")
  })
}

test "a card's folder can't be, contain or lie inside the backup or the rejects" with scenarios {
  card = each("volumes/EOS_DIGITAL", "./volumes/drive/../EOS_DIGITAL/", "to-card")
  other =
    each("./volumes/", ".", "volumes/EOS_DIGITAL", "volumes/EOS_DIGITAL/DCIM", "to-card", "to-dcim")
  options = each("--backup", "--backup volumes/drive --rejects")
  on_machine(() => {
    write_file("volumes/EOS_DIGITAL/DCIM/1.CR3", "raw one\n")
    write_file("volumes/drive/old.CR3", "raw two\n")
    link("volumes/EOS_DIGITAL", "to-card")
    link("volumes/EOS_DIGITAL/DCIM", "to-dcim")
    expect run_command("{card} {options} {other}")
      == if other is "volumes/EOS_DIGITAL" | "to-card" {
        refusal("{card} can't be both a card and its backup or rejects")
      } else {
        refusal("{card} and {other} overlap, so one can't be the other's backup or rejects")
      }
  })
}

test "an overlap can't hide in a folder that's left out, or behind other capitals" with scenarios {
  (card, other) =
    each(("drive/.Trash/card", "drive"), ("card", "card/.fseventsd"), ("CARD/DCIM", "card"))
  on_machine(() => {
    write_file("drive/.Trash/card/1.CR3", "raw one\n")
    write_file("card/.fseventsd/1.CR3", "raw one\n")
    write_file("card/DCIM/1.CR3", "raw one\n")
    main_host().edit_disk(disk => { disk.ignores_case = true })
    expect run_command("{card} --backup {other}")
      == refusal("{card} and {other} overlap, so one can't be the other's backup or rejects")
  })
}

test "a link to a card's file is no backup, and no rejection" with scenarios {
  on_machine(() => {
    write_file("card/DCIM/1.CR3", "raw one\n")
    write_file("card2/a", "")
    write_file("culled/b", "")
    folder = each("card2", "culled")
    link("../card/DCIM/1.CR3", "{folder}/1.CR3")
    link("../card", "{folder}/all")
    result = run_command("card --backup card2 --rejects culled")
    expect result.exit_code == 1 and result.stdout.contains("Missing originals:\n    DCIM/1.CR3\n")
  })
}
