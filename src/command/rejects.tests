// Rejected edits, and rejects that come in several listings.
import server/scenarios { CommandResult, run_command }
import ./machine { on_machine, write_listing, write_two_cards }

test "several listings of rejects add up" with scenarios {
  on_machine(() => {
    write_two_cards()
    write_listing("more", ["x.CR3 30 c1"])
    expect run_command("a b --backup backup --rejects rejects --rejects more").exit_code == 0
  })
}

test "rejecting one edit doesn't give up another that has its bytes" with scenarios {
  stdout = """
    card.csv: SAVE THE EDITS FIRST (the originals are safe)
      3 exposures, 3 originals: 3 backed up, 0 rejected, 0 at risk
      Other edits that may be lost:
        2.xmp (no backup)

    Can be reused: none
    Keep for now:  card.csv

    """
  on_machine(() => {
    write_listing("card.csv", [
      "1.CR3 30000 a1",
      "1.xmp 900 e5",
      "2.CR3 30000 a2",
      "2.xmp 900 e5",
      "3.CR3 30000 a3",
      "3.xmp 900 e7",
    ])
    write_listing("backup.csv", ["w/x.CR3 30000 a1", "w/y.CR3 30000 a2", "w/z.CR3 30000 a3"])
    write_listing("rejects.csv", ["r/1.XMP 900 e5", "r/z.xmp 900 e7"])
    expect run_command("card.csv --backup backup.csv --rejects rejects.csv")
      == CommandResult { exit_code: 1, stdout }
  })
}

test "an edit on another card doesn't make a rejected edit need its name" with scenarios {
  on_machine(() => {
    write_listing("backup", ["smith-1.CR3 30 a1 A 05"])
    write_listing("a", ["1.xmp 5 e1"])
    write_listing("b", ["7.xmp 5 e1"])
    write_listing("rejects", ["1.xmp 5 e1"])
    expect run_command("a b --backup backup --rejects rejects").exit_code == 0
  })
}

// Both photos were given five stars, and the first was backed up before that.
fn write_starred_photos() {
  write_listing("a", ["1.CR3 30 a1", "1.xmp 5 e1 - - 10", "2.CR3 30 a2", "2.xmp 5 e1"])
  write_listing("backup", ["x.CR3 30 a1", "x.xmp 5 e2 - - 09"])
}

test "the other camera's reject doesn't part a rejected edit from its photo" with scenarios {
  on_machine(() => {
    write_starred_photos()
    write_listing("rejects", ["2.CR3 30 a2", "2.xmp 5 e1"])
    write_listing("more", ["2.CR3 30 c2"])
    result = run_command("a --backup backup --rejects rejects --rejects more")
    expect result.exit_code == 1 and result.stdout.contains("backups:\n    1.xmp -> x.xmp\n\n")
  })
}

test "the other camera's reject doesn't take over an edit that's rejected alone" with scenarios {
  on_machine(() => {
    write_starred_photos()
    write_listing("rejects", ["1.xmp 5 e1", "2.CR3 30 a2"])
    write_listing("more", ["1.CR3 30 c1"])
    expect run_command("a --backup backup --rejects rejects --rejects more").exit_code == 0
  })
}

type Number = Int where 1 <= it <= 2
type Extension = cr3 | jpg | xmp
data Name { number: Number, extension: Extension }

fn write_named(listing: Str, names: [Name], contents: fn(Name) -> Text) {
  lines = names.map(name => "{name.number}.{name.extension.name} {contents(name)}")
  write_listing(listing, Set.of(lines).keys().map(line => line[..]))
}

test "another card's rejects change nothing, whatever they're called" (
  own: List<Name>,
  others: List<Name>,
) with scenarios {
  on_machine(() => {
    write_starred_photos()
    write_named("rejects", own, name => if name.extension is :xmp {
      "5 e1"
    } else {
      "30 a{name.number}"
    })

    write_named("more", others, _ => "7 ff")
    alone = run_command("a --backup backup --rejects rejects")
    expect alone.stdout.starts_with("a: ")
    expect run_command("a --backup backup --rejects rejects --rejects more") == alone
    expect run_command("a --backup backup --rejects more --rejects rejects") == alone
  })
}

test "an edit that's rejected alone stays alone, though another listing has a photo of its name"
    with scenarios {
  stdout = """
    card.csv: SAFE TO WIPE
      2 exposures, 2 originals: 1 backed up, 1 rejected, 0 at risk

    Can be reused: card.csv
    Keep for now:  none

    """
  on_machine(() => {
    write_listing("card.csv", [
      "1.CR3 9000 a1",
      "1.xmp 500 e1 - - 22",
      "2.CR3 9000 a2",
      "2.xmp 500 e1 - - 22",
    ])
    write_listing("backup.csv", ["w/a.CR3 9000 a1", "w/a.xmp 500 f1 - - 21"])
    write_listing("rejects-a.csv", ["1.xmp 500 e1"])
    write_listing("rejects-b.csv", ["1.CR3 9000 c1", "7.CR3 9000 a2"])
    expect run_command(
      "card.csv --backup backup.csv --rejects rejects-a.csv --rejects rejects-b.csv"
    ) == CommandResult { stdout }
  })
}
