// safe-to-wipe CARD... --backup FILE [--rejects FILE]... [--pairs]
//
// Reads the listings, audits each card and prints the report. Only this module uses ports.
import cli
import io
import system
import ./audit { Evidence }
import ./files { File }
import ./listing
import ./report

// Says which memory cards can be reused, by pairing their listings with the backup's.
// A listing is CSV with the columns path, size and checksum, and any of camera, captured, shot
// and modified. Exits with 0 if every card can be wiped, and with 1 if not.
data Options {
  cards: Cards,             // a listing of each card
  backup: cli.File,         // the listing of the backup
  rejects: List<cli.File>,  // a listing of files that were discarded on purpose
  pairs: Bool,              // also show what became of each original that's accounted for
}

type Cards = List<cli.File> where it.size > 0

Options is cli.Cli { cards as "CARD" }

data BadInput { message: Text }

fn read_listing(file: cli.File) -> List<File> fails BadInput {
  text = io.read_text(file.path()) catch e { fail BadInput { message: e.unquoted() } }
  listing.parse(text) catch e {
    fail BadInput { message: "{file.text()}: line {e.line}: {e.reason}" }
  }
}

// A listing would vouch for itself, and a slip such as *.csv is all that it takes.
fn refuse_self_comparison(options: Options) fails BadInput {
  others = [options.backup] + options.rejects
  for card in options.cards {
    for other in others {
      is_same = io.is_same_file(card.path(), other.path()) catch e {
        fail BadInput { message: e.unquoted() }
      }

      if is_same {
        fail BadInput { message: "{card.text()} can't be both a card and its backup or rejects" }
      }
    }
  }
}

fn audit_cards(options: Options) -> List<report.Card> fails BadInput {
  refuse_self_comparison(options)
  cards = options.cards.map(file => read_listing(file))
  backup = read_listing(options.backup)
  rejects = options.rejects.flat_map(file => read_listing(file))
  evidence = Evidence.new(backup, rejects, cards.flat_map(card => card))
  List.filled_by(cards.size, index => report.Card {
    name: options.cards[index].text(),
    audit: evidence.audit(cards[index]),
  })
}

fn main() -> u8 {
  options = cli.read<Options>("safe-to-wipe", reject_repeats: true) catch e { return cli.report(e) }
  cards = audit_cards(options) catch e {
    return io.report(2, "safe-to-wipe: {system.unquoted_line(e.message)}")
  }

  io.with_stdout(add => add(report.text(cards, options.pairs))) catch e {
    return io.report(3, "safe-to-wipe: the report is incomplete: {e}")
  }

  if cards.all(card => card.audit.verdict is :safe) { 0 } else { 1 }
}
