// Words what happened to one file position. The result has no control characters but its line
// endings.
import printf
import ./family { Family }
import ./findings { Findings, Share }
import ./ledger { ProgramId }
import ./lines { Line }
import ./linux { PipeId }
import ./meter { Account }
import ./opening { Theft }

// A thief may run once for each line, with different arguments every time.
const commands_shown = 3

// The paragraphs about one file position, or one pipe.
pub fn describe(account: Account, family: Family) -> List<Text> {
  proved require account.opening.ledger.passed() <= account.contents.size
  claim any findings.of(given, relatives) returned _ {
    identical(given, account) and identical(relatives, family)
  }

  found = findings.of(account, family)
  var paragraphs =
    found.thieves.map((name, thefts) => { describe_thief(name, thefts, family, account.pipe?.id) })

  feeder = account.pipe.map(pipe => family.label(pipe.feeder))
  table_of_bytes = describe_bytes(found, account.contents.size, feeder)
  paragraphs.append(list_lines("Lines probably lost", take found.lost, account.contents, feeder))
  paragraphs.append(list_lines("Lines in doubt", take found.in_doubt, account.contents, feeder))
  paragraphs.push(table_of_bytes)
  paragraphs
}

// `thefts` are all by programs with this name, and there's at least one.
fn describe_thief(name: Str, thefts: [Theft], family: Family, pipe: PipeId?) -> Text {
  first = thefts[0]
  bytes = thefts.sum(theft => theft.span.size()).with_noun("byte", "bytes")
  commands = Set.of(thefts.map(theft => family.get(theft.thief).command)).keys()
  var rows: List<Text> = ["It took {bytes} from the loop in {family.label(first.victim)}."]
  for command in commands.first_items(commands_shown) { rows.push("Command: {command}") }
  if commands.size > commands_shown { rows.push("… and {commands.size - commands_shown} more") }

  rows.push("Started by: {lineage(first.thief, family)}")
  rows.push(advice(first, family, pipe))
  paragraph("Likely thief: {name}", rows)
}

fn lineage(program: ProgramId, family: Family) -> Text {
  family.starters(program).map(id => family.label(id)).join(" > ")
}

// The user can only redirect the command in the loop. The thief may read a copy of what that was
// given, as ssh does.
fn advice(theft: Theft, family: Family, pipe: PipeId?) -> Text {
  given = family.passed_on(theft.victim, theft.thief, pipe)
  descriptor = if given.has(theft.descriptor) {
    theft.descriptor
  } else {
    given.min() else theft.descriptor
  }

  if descriptor == 0 {
    "Fix: add </dev/null to the command in the loop, or </dev/tty if it asks you something."
  } else {
    "Fix: it read descriptor {descriptor}, so give the loop a descriptor that it doesn't use."
  }
}

// Returns no paragraph if there are no lines. There may be millions, so each is freed once it's
// worded.
fn list_lines(title: Str, take found: List<Line>, contents: [u8], feeder: Text?) -> List<Text> {
  widest = found.last()?.number else return []
  place = if feeder is some(name) { " in the pipe from {name}" } else { "" }
  heading = "{title} ({found.size} of {lines.count(contents)}{place}):"
  var rows = List<Text>()
  for line in take found {
    remark = if line.is_whole { "" } else { "  (part of it)" }
    text = line.text.strip_suffix("\r") else line.text
    rows.push("{aligned(line.number, widest)}  {text.utf8_lossy().replace("\t", " ")}{remark}")
  }

  [paragraph(heading, rows)]
}

fn describe_bytes(found: Findings, total: Int, feeder: Text?) -> Text {
  var rows = found.shares.map((share, size) => "{aligned(size, total)}  {label(share, found)}")
  if not found.heirs.is_empty() {
    rows.push("Read on after the script's last read, so maybe on purpose: {found.heirs.join(", ")}")
  }

  if not found.bystanders.is_empty() {
    held = if feeder is none { "list" } else { "pipe" }
    rows.push("Held the {held}, but weren't seen to take any: {found.bystanders.join(", ")}")
  }

  bytes = total.with_noun("byte", "bytes")
  match feeder {
    some(name) => paragraph("Where the {bytes} in the pipe from {name} went:", rows)
    none => paragraph("Where the list's {bytes} went:", rows)
  }
}

fn label(share: Share, found: Findings) -> Text {
  match share {
    :stolen(name) if found.shares.has(:taken(name)) => "{name} (stolen)"
    :stolen(name) | :taken(name) => name
    :uncertain(doubt) => "uncertain: {doubt.explanation}"
    :unreached => "never reached"
  }
}

fn aligned(number: Int, widest: Int) -> Text { "{number}".pad_start("{widest}".size) }

pub fn paragraph(title: Str, rows: [Text]) -> Text {
  var text = printf.replace_control_chars(title)
  for row in rows { text.add("\n  {printf.replace_control_chars(row)}") }
  text
}
