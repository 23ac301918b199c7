// Words the audits for the photographer.
import printf
import ./audit { Audit, Verdict }
import ./edit_versions { UnsavedEdit }
import ./files { File }
import ./uploads { Hints, Trouble }

pub data Card { name: Text, audit: Audit }

// With `shows_pairs`, it also says what became of each original that's accounted for.
pub fn text(cards: [Card], shows_pairs: Bool) -> Text {
  // This ties the claims about the lines to what's printed.
  claim result == printable(lines_of(cards, shows_pairs))

  printable(lines_of(cards, shows_pairs))
}

pub fn lines_of(cards: [Card], shows_pairs: Bool) -> List<Text> {
  // Each card has its verdict, and a line for each original and edit that's at risk.
  claim every card in cards { covers(result, card) }

  // The cards that can be reused are just those that are cleared.
  claim result.size >= 2
    and result[result.size - 2]
      == "Can be reused: {names(cards.filter(card => card.audit.verdict is :safe))}"

  var lines = List<Text>()
  for card in cards { lines.append(card_lines(card, shows_pairs) + [""]) }

  lines.push("Can be reused: {names(cards.filter(card => card.audit.verdict is :safe))}")
  lines.push("Keep for now:  {names(cards.filter(card => card.audit.verdict is not :safe))}")
  lines
}

pub spec fn covers(lines: [Text], card: Card) -> Bool {
  (any line in lines { gives_verdict(line, card) })
    and (every original in card.audit.originals {
      original.fate is not :at_risk(_) or has_entry(lines, original.file)
    })
    and every unsaved in card.audit.edits { has_entry(lines, unsaved.file) }
}

pub spec fn gives_verdict(line: Text, card: Card) -> Bool {
  opaque
  words: [u8] = match card.audit.verdict {
    :safe => "SAFE TO WIPE"
    :edits_at_risk => "SAVE THE EDITS FIRST"
    :originals_at_risk | :nothing_listed => "DO NOT WIPE"
  }

  line.bytes.starts_with(card.name.bytes + ": " + words)
}

pub spec fn has_entry(lines: [Text], file: File) -> Bool {
  any line in lines { is_entry(line, file) }
}

pub spec fn is_entry(line: [u8], file: File) -> Bool {
  opaque
  line.starts_with("    {file.path}")
}

// A line break or an escape in a listed name could otherwise pass for a verdict.
pub fn printable(lines: [Text]) -> Text {
  lines.map(line => printf.replace_control_chars(line) + "\n").join("")
}

fn names(cards: [Card]) -> Text {
  if cards.is_empty() { "none" } else { cards.map(card => card.name).join(", ") }
}

table headline(verdict: Verdict) -> Str {
  :safe              => "SAFE TO WIPE"
  :edits_at_risk     => "SAVE THE EDITS FIRST (the originals are safe)"
  :originals_at_risk => "DO NOT WIPE"
  :nothing_listed    => "DO NOT WIPE (no photos are listed: was the card mounted?)"
}

// These are printed in this order.
table Section | title: Str {
  missing     | "Missing originals"
  truncated   | "Truncated uploads"
  differs     | "Backups that differ"
  unverified  | "Originals that can't be verified"
  newer_edit  | "Edits newer than their backups"
  other_edit  | "Other edits that may be lost"
  preview     | "Truncated previews or smaller exports (these don't hold the card)"
  paired      | "Backed up"
  rejected    | "Rejected"
}

data Item { section: Section, text: Text }

spec fn Item.warns_of(self, file: File) -> Bool {
  opaque
  @section is not :paired | :rejected and @text.starts_with(file.path)
}

fn card_lines(card: Card, shows_pairs: Bool) -> List<Text> {
  claim covers(result, card) and gives_verdict(result[0], card)

  var lines: List<Text> = ["{card.name}: {headline(card.audit.verdict)}", "  {tally(card.audit)}"]
  items = card.audit.originals.map(original => original_item(original))
    + card.audit.edits.map(unsaved => edit_item(unsaved))
    + card.audit.truncated_previews.map(preview => preview_item(preview))
  prove every original in card.audit.originals {
    original.fate is not :at_risk(_) or any item in items { item.warns_of(original.file) }
  }

  prove every unsaved in card.audit.edits {
    any item in items { item.warns_of(unsaved.file) }
  }

  prove gives_verdict(lines[0], card)
  lines + item_lines(items, shows_pairs)
}

fn item_lines(items: [Item], shows_pairs: Bool) -> List<Text> {
  claim every item in items {
    every file: File {
      if item.warns_of(file) { has_entry(result, file) }
    }
  }

  sections = Section.all.filter(section => shows_pairs or section is not :paired | :rejected)
  lines = sections.flat_map(section => section_lines(section, items))
  prove every item in items {
    item.section is :paired | :rejected
      or (sections.has(item.section) and lines.has("    {item.text}"))
  }

  lines
}

fn section_lines(section: Section, items: [Item]) -> List<Text> {
  claim every item in items {
    if item.section == section { result.has("    {item.text}") }
  }

  entries = items.filter(item => item.section == section).map(item => "    {item.text}")
  if entries.is_empty() { [] } else { ["  {section.title}:"] + entries.sorted() }
}

fn tally(checked: Audit) -> Text {
  originals = checked.originals
  backed_up = originals.count(original => original.fate is :backed_up(_))
  rejected = originals.count(original => original.fate is :rejected)
  at_risk = originals.size - backed_up - rejected
  "{checked.exposure_count.with_noun("exposure", "exposures")}, "
    + "{originals.size.with_noun("original", "originals")}: "
    + "{backed_up.with_commas()} backed up, {rejected.with_commas()} rejected, "
    + "{at_risk.with_commas()} at risk"
}

fn original_item(original: audit.Original) -> Item {
  claim if original.fate is :at_risk(_) { result.warns_of(original.file) }

  path = original.file.path
  match original.fate {
    :backed_up(found) => Item { section: :paired, text: "{path} -> {found.path}" }
    :rejected => Item { section: :rejected, text: path }
    :at_risk(trouble) => trouble_item(original.file, trouble)
  }
}

fn trouble_item(file: File, trouble: Trouble) -> Item {
  (section, detail): (Section, Text) = match trouble {
    :missing(hints) => (:missing, hints_text(hints, file))
    :truncated(upload) => (:truncated, " -> {upload.path} ({sizes(upload, file)})")
    :differs(upload) if upload.size == file.size =>
      (:differs, " -> {upload.path} (another checksum)")
    :differs(upload) => (:differs, " -> {upload.path} (larger than the original)")
    :unverified(some(upload)) => (:unverified, " -> {upload.path} (no checksum for the backup)")
    :unverified(none) => (:unverified, " (no checksum for the card's file)")
  }

  Item { section, text: file.path + detail }
}

fn hints_text(hints: Hints, file: File) -> Text {
  var notes = List<Text>()
  if hints.preview is some(preview) { notes.push("its preview is backed up as {preview.path}") }
  if hints.suspect is some(suspect) {
    notes.push("perhaps truncated as {suspect.path}, {sizes(suspect, file)}")
  }

  if notes.is_empty() { "" } else { " ({notes.join("; ")})" }
}

fn edit_item(unsaved: UnsavedEdit) -> Item {
  claim result.warns_of(unsaved.file)

  (section, detail): (Section, Text) = match unsaved.worry {
    :newer(version) => (:newer_edit, "-> {version.path}")
    :no_backup => (:other_edit, "(no backup)")
    :maybe_truncated(version) =>
      (:other_edit, "-> {version.path} (perhaps truncated, {sizes(version, unsaved.file)})")
    :unordered(version) => (:other_edit, "-> {version.path} (can't tell which is newer)")
  }

  Item { section, text: "{unsaved.file.path} {detail}" }
}

fn preview_item(preview: audit.TruncatedPreview) -> Item {
  (file, upload) = (preview.file, preview.upload)
  Item { section: :preview, text: "{file.path} -> {upload.path} ({sizes(upload, file)})" }
}

fn sizes(upload: File, file: File) -> Text {
  "{upload.size.with_commas()} of {file.size.with_commas()} bytes"
}
