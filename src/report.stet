// Words what happened to one file position. The result has no control characters but its line
// endings.
import printf
import ./family { Family }
import ./ledger { Owner, ProgramId, Span }
import ./lines
import ./meter { Account }
import ./opening { Theft }

// A thief may run once for each line, with different arguments every time.
const commands_shown = 3

fn doubtful_spans(account: Account) -> List<Span> {
  account.opening.ledger.spans.filter(span => span.owner is :uncertain(_))
}

// The paragraphs about one file position.
pub fn describe(account: Account, family: Family) -> List<Text> {
  thefts = account.opening.thefts(family)
  var paragraphs = List<Text>()
  for _, own_thefts in thefts.group_by(theft => family.label(theft.thief)) {
    paragraphs.push(describe_thief(own_thefts, family))
  }

  stolen = thefts.map(theft => theft.span)
  paragraphs.append(list_lines("Lines probably lost", account.contents, stolen))
  paragraphs.append(list_lines("Lines in doubt", account.contents, doubtful_spans(account)))
  paragraphs.push(describe_bytes(account, stolen, family))
  paragraphs
}

// `thefts` are all by programs with one name, and there's at least one.
fn describe_thief(thefts: [Theft], family: Family) -> Text {
  first = thefts[0]
  bytes = thefts.sum(theft => theft.span.size()).with_noun("byte", "bytes")
  commands = Set.of(thefts.map(theft => family.get(theft.thief).command)).keys()
  var rows: List<Text> = ["It took {bytes} from the loop in {family.label(first.victim)}."]
  for command in commands.first_items(commands_shown) { rows.push("Command: {command}") }
  if commands.size > commands_shown { rows.push("… and {commands.size - commands_shown} more") }

  rows.push("Started by: {lineage(first.thief, family)}")
  rows.push(advice(first.descriptor))
  paragraph("Likely thief: {family.label(first.thief)}", rows)
}

fn lineage(program: ProgramId, family: Family) -> Text {
  family.starters(program).map(id => family.label(id)).join(" > ")
}

fn advice(descriptor: Int) -> Text {
  if descriptor == 0 {
    "Fix: add </dev/null to the command in the loop, or </dev/tty if it asks you something."
  } else {
    "Fix: it read descriptor {descriptor}, so give the loop a descriptor that it doesn't use."
  }
}

// Returns no paragraph if the spans have no lines.
fn list_lines(title: Str, contents: [u8], spans: [Span]) -> List<Text> {
  proved require ledger.are_in_order(spans)

  found = lines.touched_by(contents, spans)
  last = found.last() else return []
  rows = found.map(line => {
    remark = if line.is_whole { "" } else { "  (part of it)" }
    "{aligned(line.number, last.number)}  {line.text.utf8_lossy().replace("\t", " ")}{remark}"
  })

  [paragraph("{title} ({found.size} of {lines.count(contents)}):", rows)]
}

// Whose bytes a row counts. A loop and its thief may have one name.
data Share { label: Text, is_stolen: Bool }

// The rows add up to the size of the list.
fn describe_bytes(account: Account, stolen: [Span], family: Family) -> Text {
  passed = account.opening.ledger.passed()
  total = account.contents.size
  stolen_starts = Set.of(stolen.map(span => span.start))
  var shares = Map<Share, Int>()
  for span in account.opening.ledger.spans {
    share = Share {
      label: owner_label(span.owner, family),
      is_stolen: stolen_starts.has(span.start),
    }

    shares.get_or_insert(share, 0) += span.size()
  }

  var rows = shares.map((share, size) => {
    needs_mark = share.is_stolen and shares.has(Share { ..share, is_stolen: false })
    "{aligned(size, total)}  {share.label}{if needs_mark { " (stolen)" } else { "" }}"
  })

  if passed < total { rows.push("{aligned(total - passed, total)}  never reached") }

  heirs = Set.of(account.opening.heirs(family).map(heir => family.label(heir))).keys()
  if not heirs.is_empty() {
    rows.push("Read on after the script's last read, so maybe on purpose: {heirs.join(", ")}")
  }

  holders = account.opening.holders.keys().filter(holder => not family.launchers.has(holder))
  labels = Set.of(holders.map(holder => family.label(holder))).keys()
  takers = Set.of(shares.map((share, _) => share.label))
  bystanders = labels.filter(label => not takers.has(label))
  if not bystanders.is_empty() {
    rows.push("Held the list, but weren't seen to take any: {bystanders.join(", ")}")
  }

  paragraph("Where the list's {total.with_noun("byte", "bytes")} went:", rows)
}

fn owner_label(owner: Owner, family: Family) -> Text {
  match owner {
    :reader(program) => family.label(program)
    :uncertain(doubt) => "uncertain: {doubt.explanation}"
  }
}

fn aligned(number: Int, widest: Int) -> Text { "{number}".pad_start("{widest}".size) }

pub fn paragraph(title: Str, rows: [Text]) -> Text {
  var text = printf.replace_control_chars(title)
  for row in rows { text.add("\n  {printf.replace_control_chars(row)}") }
  text
}
