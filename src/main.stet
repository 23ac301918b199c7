// safe-to-wipe CARD... --backup PATH [--rejects PATH]... [--pairs] [--checksum ALGORITHM]
// safe-to-wipe --list FOLDER [--checksum ALGORITHM]
//
// Reads the folders and listings, audits each card and prints the report. Only this module and
// src/folders use ports.
import cli
import io
import system
import ./audit { Evidence }
import ./audit_terms { Listings }
import ./checksums { Algorithm }
import ./files { File }
import ./folders { Tree }
import ./listing { InvalidListing }
import ./report
import ./rows
import ./terms

// The command never changes or deletes a file.
claim never uses files except [files.read]
claim never uses programs

// Says which memory cards can be reused, by pairing their files with the backup's.
// Each card, the backup and the rejects may be a folder or a listing.
// A listing is CSV with the columns path, size and checksum, and any of camera, captured, shot
// and modified. Exits with 0 if every card can be wiped, and with 1 if not.
data Options {
  cards: List<cli.File>,          // each card's top folder, or its listing
  backup: cli.File?,              // the backup (required with cards)
  rejects: List<cli.File>,        // files that were discarded on purpose
  pairs: Bool,                    // also show what became of each original that's accounted for
  list: cli.File?,                // print this folder's listing, and check no cards
  checksum: Algorithm = :sha256,  // the checksum to work out for every folder
}
  where list is not none or backup is not none, "--backup is needed",
    list is not none or cards.size > 0, "too few arguments for CARD...: expected at least 1",
    list is none or (cards.size == 0 and backup is none and rejects.size == 0 and not pairs),
    "--list takes no cards, and no option but --checksum"

Options is cli.Cli {
  cards as "CARD", list as "--list FOLDER", checksum as "--checksum"
}

fn Options.backup_file(self) -> cli.File {
  claim result == @backup

  @backup else panic("only --list does without --backup")
}

data BadInput { message: Text }

fn unreadable(e: io.Error) -> BadInput { BadInput { message: e.unquoted() } }

// A folder's files are read last, since that can take hours and a refusal shouldn't wait for it.
type Input { source: cli.File, is_backup: Bool, contents: Contents }
  claim if @is_backup and @contents is :listing(listed) { terms.has_no_trash(listed) }

type Contents = listing(List<File>) | folder(Tree)

fn is_folder(source: cli.File) -> Bool fails io.Error { io.stat(source.path())?.kind == :folder }

fn open_input(source: cli.File, is_backup: Bool) -> Input fails BadInput {
  claim if succeeds { result.source == source and result.is_backup == is_backup }
  claim if succeeds {
    match result.contents {
      :listing(listed) => any io.read_text(path, _) returned text {
        path == source.path() and rows.is_listing_of(text, is_backup, listed)
      }
      :folder(tree) => any folders.walk(path, skips_trash) returned found {
        path == source.path() and skips_trash == is_backup and identical(found, tree)
      }
    }
  }

  contents = read_contents(source, is_backup) catch e {
    fail match e {
      io.Error(reason) => unreadable(reason)
      InvalidListing(mistake) => BadInput {
        message: "{source.text()}: line {mistake.line}: {mistake.reason}",
      }
    }
  }

  Input { source, is_backup, contents }
}

fn read_contents(source: cli.File, is_backup: Bool) -> Contents {
  if is_folder(source) { return :folder(folders.walk(source.path(), is_backup)) }
  :listing(listing.parse(io.read_text(source.path()), is_backup))
}

// A folder is judged by the very text that --list prints.
fn Input.read_files(self, algorithm: Algorithm) -> List<File> fails BadInput {
  claim if succeeds and @is_backup { terms.has_no_trash(result) }
  claim if succeeds {
    match @contents {
      :listing(listed) => result == listed
      :folder(tree) => any folders.listing_of(path, found, used) returned text {
        path == @source.path()
          and identical(found, tree)
          and used == algorithm
          and rows.is_listing_of(text, @is_backup, result)
      }
    }
  }

  match @contents {
    :listing(listed) => listed
    :folder(tree) => {
      text = folders.listing_of(@source.path(), tree, algorithm) catch e { fail unreadable(e) }
      listing.parse(text, @is_backup) catch e {
        fail BadInput { message: "{@source.text()}: line {e.line} of its listing: {e.reason}" }
      }
    }
  }
}

// A card would vouch for itself, and a slip such as *.csv is all that it takes.
fn refuse_self_comparison(options: Options) fails BadInput {
  claim if succeeds {
    every card in options.cards {
      every other in [options.backup_file()] + options.rejects {
        any io.is_same_file(first, second) returned is_same {
          first == card.path() and second == other.path() and not is_same
        }
      }
    }
  }

  claim if succeeds {
    every card in options.cards {
      every other in [options.backup_file()] + options.rejects {
        any are_nested(first, second) returned is_nested {
          first == card and second == other and not is_nested
        }
      }
    }
  }

  others = [options.backup_file()] + options.rejects
  for card in options.cards {
    for other in others {
      is_same = io.is_same_file(card.path(), other.path()) catch e { fail unreadable(e) }
      if is_same {
        fail BadInput { message: "{card.text()} can't be both a card and its backup or rejects" }
      }

      is_nested = are_nested(card, other) catch e { fail unreadable(e) }
      if is_nested { fail overlap(card, other) }
    }
  }
}

// Whether both are folders, and one is inside the other. A listing may be kept anywhere.
fn are_nested(a: cli.File, b: cli.File) -> Bool fails io.Error {
  is_folder(a)
    and is_folder(b)
    and (io.is_within(a.path(), b.path()) or io.is_within(b.path(), a.path()))
}

// Paths don't show every overlap: a disk may ignore capitals, or be mounted in two places.
fn refuse_shared_folders(cards: [Input], other: Input) fails BadInput {
  claim fails == any card in cards { card.shares_a_folder_with(other) }

  :folder(tree) = other.contents else return
  for card in cards {
    if card.contents is :folder(own) and own.overlaps(tree) {
      fail overlap(card.source, other.source)
    }
  }
}

spec fn Input.shares_a_folder_with(self, other: Input) -> Bool {
  @contents is :folder(own)
    and other.contents is :folder(tree)
    and any folder in own.folders { tree.folders.has(folder) }
}

fn overlap(card: cli.File, other: cli.File) -> BadInput {
  BadInput {
    message: "{card.text()} and {other.text()} overlap, so one can't be the other's backup or rejects",
  }
}

// A listing that was made with another algorithm could match nothing in a folder.
fn refuse_other_checksums(inputs: [Input], algorithm: Algorithm) fails BadInput {
  claim fails
    == ((any input in inputs { input.contents is :folder(_) }) and any input in inputs {
      input.contents is :listing(listed)
        and terms.has_only_other_checksums(listed, algorithm.digit_count)
    })

  if not inputs.any(input => input.contents is :folder(_)) { return }
  for input in inputs {
    if input.contents is :listing(listed) and not is_comparable(listed, algorithm) {
      fail BadInput {
        message: "{input.source.text()} has no {algorithm.name} checksums, "
          + "so use --checksum to say which kind it has",
      }
    }
  }
}

fn is_comparable(listed: [File], algorithm: Algorithm) -> Bool {
  listed.all(file => file.checksum is none)
    or listed.any(file => file.checksum?.size == algorithm.digit_count)
}

fn audit_cards(options: Options) -> List<report.Card> fails BadInput {
  // A listing that can't be understood, or a folder that can't be read, gives no card a verdict.
  claim if succeeds {
    open_input never failed and Input.read_files never failed and refuse_self_comparison returned _
  }

  // The verdicts are about the cards, the backup and the rejects that were named.
  claim if succeeds {
    any open_inputs(asked) returned opened {
      asked == options and any audit_inputs(inputs, algorithm) returned audits {
        identical(inputs, opened) and algorithm == options.checksum and audits == result
      }
    }
  }

  refuse_self_comparison(options)
  audit_inputs(open_inputs(options), options.checksum)
}

data Inputs { cards: List<Input>, backup: Input, rejects: List<Input> }

fn open_inputs(options: Options) -> Inputs fails BadInput {
  claim if succeeds {
    open_input never failed
      and are_inputs_of(result.cards, options.cards)
      and are_inputs_of(result.rejects, options.rejects)
      and result.backup.source == options.backup
      and result.backup.is_backup
  }

  claim if succeeds {
    every input in result.cards + [result.backup] + result.rejects {
      any open_input(_, _) returned opened { identical(opened, input) }
    }
  }

  // No card shares a folder with the backup or the rejects.
  claim if succeeds {
    every other in [result.backup] + result.rejects {
      every card in result.cards { not card.shares_a_folder_with(other) }
    }
  }

  cards = open_all(options.cards)
  backup = open_input(options.backup_file(), is_backup: true)
  rejects = open_all(options.rejects)
  refuse_shared_folders(cards, backup)
  for input in rejects { refuse_shared_folders(cards, input) }
  refuse_other_checksums(cards + [backup] + rejects, options.checksum)
  Inputs { cards, backup, rejects }
}

fn audit_inputs(inputs: Inputs, algorithm: Algorithm) -> List<report.Card> fails BadInput {
  proved require inputs.backup.is_backup
  claim if succeeds { Input.read_files never failed }

  // Each card's verdict is about its own files, and those of the backup and the rejects.
  claim if succeeds {
    any read_all(card_inputs, _) returned cards {
      identical(card_inputs, inputs.cards)
        and any Input.read_files(backup_input, _) returned backup {
          identical(backup_input, inputs.backup)
            and any read_all(reject_inputs, _) returned rejects {
              identical(reject_inputs, inputs.rejects)
                and are_audits_of(
                  result,
                  inputs.cards.map(card => card.source),
                  cards,
                  backup,
                  rejects,
                )
            }
        }
    }
  }

  cards = read_all(inputs.cards, algorithm)
  backup = inputs.backup.read_files(algorithm)
  rejects = read_all(inputs.rejects, algorithm)
  audits_of(inputs.cards.map(card => card.source), cards, backup, rejects)
}

fn open_all(sources: [cli.File]) -> List<Input> fails BadInput {
  claim if succeeds { open_input never failed and are_inputs_of(result, sources) }
  claim if succeeds {
    every input in result {
      any open_input(_, _) returned opened { identical(opened, input) }
    }
  }

  sources.map(source => open_input(source, is_backup: false))
}

spec fn are_inputs_of(inputs: [Input], sources: [cli.File]) -> Bool {
  inputs.size == sources.size
    and every index, input in inputs { input.source == sources[index] and not input.is_backup }
}

fn read_all(inputs: [Input], algorithm: Algorithm) -> List<List<File>> fails BadInput {
  claim if succeeds { Input.read_files never failed and result.size == inputs.size }
  claim if succeeds {
    every index in 0..inputs.size {
      any Input.read_files(input, _) returned listed {
        identical(input, inputs[index]) and listed == result[index]
      }
    }
  }

  inputs.map(input => input.read_files(algorithm))
}

fn audits_of(
  sources: [cli.File],
  cards: [List<File>],
  take backup: List<File>,
  rejects: [List<File>],
) -> List<report.Card> {
  require sources.size == cards.size

  // No card is judged by a copy in the backup's trash.
  proved require terms.has_no_trash(backup)
  claim are_audits_of(result, sources, cards, old backup, rejects)

  // Wiping a card that's cleared loses no raw file, video or unknown format, in any folder.
  claim every index, checked in result {
    every file in cards[index] {
      if checked.audit.verdict is :safe and terms.is_original_by_name(file) {
        terms.has_match(file, old backup)
          or terms.has_match(file, rejects.flat_map(listed => listed))
      }
    }
  }

  evidence = Evidence.new(cards, backup, rejects)
  List.filled_by(cards.size, index => report.Card {
    name: sources[index].text(),
    audit: evidence.audit(index),
  })
}

spec fn are_audits_of(
  audits: [report.Card],
  sources: [cli.File],
  cards: [List<File>],
  backup: [File],
  rejects: [List<File>],
) -> Bool {
  opaque
  judged = cards.map(card => terms.judged_files(card))
  card_files = cards.flat_map(card => card)
  audits.size == sources.size == cards.size and every index, checked in audits {
    card = terms.judged_files(cards[index])
    checked.name == sources[index].text()
      and checked.audit.is_true_to(Listings { card, cards: judged, card_files, backup, rejects })
  }
}

fn check_cards(options: Options) -> u8 {
  // Nothing is reported unless every listing was understood, and every folder was read.
  claim before report.text(_, _) { open_input never failed and Input.read_files never failed }
  claim if result == 2 { report.text never called }

  // The exit code is 0 or 1 only once the whole report is out, and 0 only if it clears every card.
  claim if result <= 1 {
    any audit_cards(asked) returned cards {
      asked == options
        and io.printed() == report.text(cards, options.pairs).bytes
        and (result == 0) == every card in cards { card.audit.verdict is :safe }
    }
  }

  cards = audit_cards(options) catch e {
    return io.report(2, "safe-to-wipe: {system.unquoted_line(e.message)}")
  }

  io.with_stdout(add => add(report.text(cards, options.pairs))) catch e {
    return io.report(3, "safe-to-wipe: the report is incomplete: {e}")
  }

  if cards.all(card => card.audit.verdict is :safe) { 0 } else { 1 }
}

fn print_listing(folder: cli.File, algorithm: Algorithm) -> u8 {
  // Nothing is printed but the listing of all that was found, and 0 means that all of it is out.
  claim before io.write_stdout(printed) {
    any folders.walk(walked, is_backup) returned tree {
      walked == folder.path()
        and not is_backup
        and any folders.listing_of(top, found, used) returned text {
          top == walked and identical(found, tree) and used == algorithm and printed == text.bytes
        }
    }
  }

  claim never uses Stdout except [io.write_stdout]
  claim (result == 0) == io.write_stdout returned _

  text = folders.listing_of(folder.path(), folders.walk(folder.path()), algorithm) catch e {
    return io.report(2, "safe-to-wipe: {system.unquoted_line(e.unquoted())}")
  }

  io.write_stdout(text) catch e {
    return io.report(3, "safe-to-wipe: the listing is incomplete: {e}")
  }

  0
}

fn main() -> u8 {
  // Once the command line is accepted, the exit code is that of checking the cards that it names,
  // or else of listing its folder.
  claim after cli.read<Options>(_, _, _, _, _) returned options {
    if options.list is none { check_cards called } else { print_listing called }
  }

  claim before print_listing(folder, algorithm) {
    any cli.read<Options>(_, _, _, _, _) returned options {
      options.list == folder and options.checksum == algorithm
    }
  }

  claim before check_cards(asked) {
    any cli.read<Options>(_, _, _, _, _) returned options { options == asked }
  }

  claim every check_cards(_) returned code { result == code }
  claim every print_listing(_, _) returned code { result == code }

  // The only other way out is to report a command line that wasn't accepted.
  claim check_cards called
    or print_listing called
    or any cli.report(_) returned code { result == code }

  options = cli.read<Options>("safe-to-wipe", reject_repeats: true) catch e { return cli.report(e) }
  if options.list is some(folder) { return print_listing(folder, options.checksum) }
  check_cards(options)
}
