// safe-to-wipe CARD... --backup FILE [--rejects FILE]... [--pairs]
// safe-to-wipe --list FOLDER [--checksum ALGORITHM]
//
// Reads the listings, audits each card and prints the report. Only this module and src/folders use
// ports.
import cli
import io
import system
import ./audit { Evidence }
import ./checksums { Algorithm }
import ./edit_terms { Listings }
import ./files { File }
import ./folders
import ./listing
import ./report
import ./rows

// The command never changes or deletes a file.
claim never uses files except [files.read]
claim never uses programs

// Says which memory cards can be reused, by pairing their listings with the backup's.
// A listing is CSV with the columns path, size and checksum, and any of camera, captured, shot
// and modified. Exits with 0 if every card can be wiped, and with 1 if not.
data Options {
  cards: List<cli.File>,          // a listing of each card
  backup: cli.File?,              // the listing of the backup (required with cards)
  rejects: List<cli.File>,        // a listing of files that were discarded on purpose
  pairs: Bool,                    // also show what became of each original that's accounted for
  list: cli.File?,                // print this folder's listing, and check no cards
  checksum: Algorithm = :sha256,  // the checksum to work out for every folder
}
  where list is not none or backup is not none, "--backup is needed",
    list is not none or cards.size > 0, "too few arguments for CARD...: expected at least 1",
    list is none or (cards.size == 0 and backup is none and rejects.size == 0 and not pairs),
    "--list takes no cards, and no option but --checksum"

Options is cli.Cli {
  cards as "CARD", list as "--list FOLDER", checksum as "--checksum"
}

fn Options.backup_file(self) -> cli.File {
  claim result == @backup

  @backup else panic("only --list does without --backup")
}

data BadInput { message: Text }

fn read_listing(file: cli.File, is_backup: Bool) -> List<File> fails BadInput {
  claim if succeeds {
    any io.read_text(path, _) returned text {
      path == file.path() and rows.is_listing_of(text, is_backup, result)
    }
  }

  text = io.read_text(file.path()) catch e { fail BadInput { message: e.unquoted() } }
  listing.parse(text, is_backup) catch e {
    fail BadInput { message: "{file.text()}: line {e.line}: {e.reason}" }
  }
}

fn read_listings(sources: [cli.File]) -> List<List<File>> fails BadInput {
  claim if succeeds { read_listing never failed and result.size == sources.size }
  claim if succeeds {
    every index in 0..sources.size {
      any read_listing(source, is_backup) returned listed {
        source == sources[index] and not is_backup and listed == result[index]
      }
    }
  }

  sources.map(file => read_listing(file, is_backup: false))
}

// A listing would vouch for itself, and a slip such as *.csv is all that it takes.
fn refuse_self_comparison(options: Options) fails BadInput {
  claim if succeeds {
    every card in options.cards {
      every other in [options.backup_file()] + options.rejects {
        any io.is_same_file(first, second) returned is_same {
          first == card.path() and second == other.path() and not is_same
        }
      }
    }
  }

  others = [options.backup_file()] + options.rejects
  for card in options.cards {
    for other in others {
      is_same = io.is_same_file(card.path(), other.path()) catch e {
        fail BadInput { message: e.unquoted() }
      }

      if is_same {
        fail BadInput { message: "{card.text()} can't be both a card and its backup or rejects" }
      }
    }
  }
}

fn audit_cards(options: Options) -> List<report.Card> fails BadInput {
  // A listing that can't be understood gives no card a verdict.
  claim if succeeds {
    read_listing never failed and refuse_self_comparison returned _
  }

  // Each card's verdict is about its own listing, and the backup and the rejects that were named.
  claim if succeeds {
    any read_listings(card_sources) returned cards {
      card_sources == options.cards and any read_listing(backup_source, is_backup) returned backup {
        is_backup
          and backup_source == options.backup
          and any read_listings(reject_sources) returned rejects {
            reject_sources == options.rejects
              and are_audits_of(result, options.cards, cards, backup, rejects)
          }
      }
    }
  }

  refuse_self_comparison(options)
  cards = read_listings(options.cards)
  backup = read_listing(options.backup_file(), is_backup: true)
  rejects = read_listings(options.rejects)
  audits_of(options.cards, cards, backup, rejects)
}

fn audits_of(
  sources: [cli.File],
  cards: [List<File>],
  take backup: List<File>,
  rejects: [List<File>],
) -> List<report.Card> {
  require sources.size == cards.size
  claim are_audits_of(result, sources, cards, old backup, rejects)

  evidence = Evidence.new(backup, rejects, cards.flat_map(card => card))
  List.filled_by(cards.size, index => report.Card {
    name: sources[index].text(),
    audit: evidence.audit(cards[index]),
  })
}

spec fn are_audits_of(
  audits: [report.Card],
  sources: [cli.File],
  cards: [List<File>],
  backup: [File],
  rejects: [List<File>],
) -> Bool {
  opaque
  card_files = cards.flat_map(card => card)
  audits.size == sources.size == cards.size and every index, checked in audits {
    checked.name == sources[index].text()
      and checked.audit.is_true_to(Listings { card: cards[index], card_files, backup, rejects })
  }
}

fn check_cards(options: Options) -> u8 {
  // Nothing is reported unless every listing was understood.
  claim before report.text(_, _) { read_listing never failed }
  claim if result == 2 { report.text never called }

  // The exit code is 0 or 1 only once the whole report is out, and 0 only if it clears every card.
  claim if result <= 1 {
    any audit_cards(asked) returned cards {
      asked == options
        and io.printed() == report.text(cards, options.pairs).bytes
        and (result == 0) == every card in cards { card.audit.verdict is :safe }
    }
  }

  cards = audit_cards(options) catch e {
    return io.report(2, "safe-to-wipe: {system.unquoted_line(e.message)}")
  }

  io.with_stdout(add => add(report.text(cards, options.pairs))) catch e {
    return io.report(3, "safe-to-wipe: the report is incomplete: {e}")
  }

  if cards.all(card => card.audit.verdict is :safe) { 0 } else { 1 }
}

fn print_listing(folder: cli.File, algorithm: Algorithm) -> u8 {
  // Nothing is printed but the listing of all that was found, and 0 means that all of it is out.
  claim before io.write_stdout(printed) {
    any folders.walk(walked) returned tree {
      walked == folder.path() and any folders.listing_of(top, found, used) returned text {
        top == walked and found == tree and used == algorithm and printed == text.bytes
      }
    }
  }

  claim never uses Stdout except [io.write_stdout]
  claim (result == 0) == io.write_stdout returned _

  text = folders.listing_of(folder.path(), folders.walk(folder.path()), algorithm) catch e {
    return io.report(2, "safe-to-wipe: {system.unquoted_line(e.unquoted())}")
  }

  io.write_stdout(text) catch e {
    return io.report(3, "safe-to-wipe: the listing is incomplete: {e}")
  }

  0
}

fn main() -> u8 {
  // Once the command line is accepted, the exit code is that of checking the cards that it names,
  // or else of listing its folder.
  claim after cli.read<Options>(_, _, _, _, _) returned options {
    if options.list is none { check_cards called } else { print_listing called }
  }

  claim before print_listing(folder, algorithm) {
    any cli.read<Options>(_, _, _, _, _) returned options {
      options.list == folder and options.checksum == algorithm
    }
  }

  claim before check_cards(asked) {
    any cli.read<Options>(_, _, _, _, _) returned options { options == asked }
  }

  claim every check_cards(_) returned code { result == code }
  claim every print_listing(_, _) returned code { result == code }

  // The only other way out is to report a command line that wasn't accepted.
  claim check_cards called
    or print_listing called
    or any cli.report(_) returned code { result == code }

  options = cli.read<Options>("safe-to-wipe", reject_repeats: true) catch e { return cli.report(e) }
  if options.list is some(folder) { return print_listing(folder, options.checksum) }
  check_cards(options)
}
