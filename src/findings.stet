// Works out what the report says about one file position. report.stet only words it.
import ./family { Family }
import ./ledger { Doubt, ProgramId, Span }
import ./lines { Line }
import ./meter { Account }
import ./opening { Opening, Theft }

// Whose bytes a row counts. A loop and its thief may have one name.
pub type Share = taken(Text) | stolen(Text) | uncertain(Doubt) | unreached

pub data Findings {
  thieves: Map<Text, List<Theft>>,  // by name
  lost: List<Line>,
  in_doubt: List<Line>,
  shares: Map<Share, Int>,  // the rows of the table of bytes
  heirs: List<Text>,
  bystanders: List<Text>,  // those that only held the list
}

pub fn of(account: Account, family: Family) -> Findings {
  proved require account.opening.ledger.passed() <= account.contents.size

  // Whoever is named stole the bytes that it's charged with, and every thief is named.
  claim every name, thefts in result.thieves {
    thefts.size > 0 and every theft in thefts {
      account.opening.ledger.spans.has(theft.span)
        and account.opening.is_stolen(theft.span, family)
        and is_taken_by(theft.span, name, family)
    }
  }

  claim every span in account.opening.ledger.spans {
    if account.opening.is_stolen(span, family) {
      any _, thefts in result.thieves {
        any theft in thefts { theft.span == span }
      }
    }
  }

  // A line is called lost just if a thief took some of it.
  claim every line in result.lost {
    any byte in 0..account.contents.size {
      was_stolen(byte, account.opening, family)
        and lines.number_at(account.contents, byte) == line.number
    }
  }

  claim every byte in 0..account.contents.size {
    if was_stolen(byte, account.opening, family) {
      any line in result.lost { line.number == lines.number_at(account.contents, byte) }
    }
  }

  claim every line in result.lost {
    any start in 0..account.contents.size { lines.starts_at(line, account.contents, start) }
  }

  // A line is in doubt just if some of it is uncertain.
  claim every line in result.in_doubt {
    any byte in 0..account.contents.size {
      is_uncertain(byte, account.opening) and lines.number_at(account.contents, byte) == line.number
    }
  }

  claim every byte in 0..account.contents.size {
    if is_uncertain(byte, account.opening) {
      any line in result.in_doubt { line.number == lines.number_at(account.contents, byte) }
    }
  }

  // The rows add up to the list's size, and each has all the bytes of its kind and no others.
  claim result.shares.values().sum() == account.contents.size
  claim every share: Share {
    (result.shares.get(share) else 0) == size_of(share, account, family)
  }

  // A holder is listed as only holding the list just if nothing with its name may have taken any.
  claim every name: Text {
    result.bystanders.has(name) == has_only_held(name, account.opening, family)
  }

  thefts = account.opening.thefts(family)
  stolen = thefts.map(theft => theft.span)
  prove every span in stolen {
    account.opening.ledger.spans.has(span) and account.opening.is_stolen(span, family)
  }

  prove every byte in 0..account.contents.size {
    lines.is_covered(stolen, byte) == was_stolen(byte, account.opening, family)
  }

  doubtful = account.opening.ledger.spans.filter(span => span.owner is :uncertain(_))
  Findings {
    thieves: by_name(thefts, family),
    lost: lines.touched_by(account.contents, stolen),
    in_doubt: lines.touched_by(account.contents, doubtful),
    shares: shares_of(account, stolen, family),
    heirs: names_of(account.opening.heirs(family), family).keys(),
    bystanders: bystanders_of(account.opening, family),
  }
}

spec fn is_taken_by(span: Span, name: Str, family: Family) -> Bool {
  span.owner is :reader(reader) and family.is_called(reader, name)
}

pub spec fn was_stolen(byte: Int, opening: Opening, family: Family) -> Bool {
  any span in opening.ledger.spans { span.covers(byte) and opening.is_stolen(span, family) }
}

spec fn is_uncertain(byte: Int, opening: Opening) -> Bool {
  any span in opening.ledger.spans { span.covers(byte) and span.owner is :uncertain(_) }
}

spec fn size_of(share: Share, account: Account, family: Family) -> Int {
  if share is :unreached {
    return account.contents.size - account.opening.ledger.passed()
  }

  account.opening.ledger.spans.sum(span => bytes_in(share, span, account.opening, family))
}

// How many of the span's bytes belong in a row.
spec fn bytes_in(share: Share, span: Span, opening: Opening, family: Family) -> Int {
  belongs = match share {
    :stolen(name) => is_taken_by(span, name, family) and opening.is_stolen(span, family)
    :taken(name) => is_taken_by(span, name, family) and not opening.is_stolen(span, family)
    :uncertain(doubt) => span.owner == :uncertain(doubt)
    :unreached => false
  }

  if belongs { span.end - span.start } else { 0 }
}

// Whether a program with this name has bytes, or tried to read and may have had uncertain ones.
spec fn may_have_taken(name: Str, opening: Opening, family: Family) -> Bool {
  any span in opening.ledger.spans {
    is_taken_by(span, name, family)
      or (span.owner is :uncertain(_)
        and any reader: ProgramId { opening.has_read(reader) and family.is_called(reader, name) })
  }
}

spec fn has_only_held(name: Str, opening: Opening, family: Family) -> Bool {
  not may_have_taken(name, opening, family) and any holder in opening.holders {
    family.is_called(holder, name) and not family.launchers.has(holder)
  }
}

fn by_name(thefts: [Theft], family: Family) -> Map<Text, List<Theft>> {
  claim every name, group in result {
    group.size > 0
      and every theft in group { thefts.has(theft) and family.is_called(theft.thief, name) }
  }

  claim every theft in thefts {
    any _, group in result { group.has(theft) }
  }

  thefts.group_by(theft => family.label(theft.thief))
}

fn shares_of(account: Account, stolen: [Span], family: Family) -> Map<Share, Int> {
  proved require account.opening.ledger.passed() <= account.contents.size
  proved require every span in stolen { account.opening.ledger.spans.has(span) }
  proved require every span in account.opening.ledger.spans {
    stolen.has(span) == account.opening.is_stolen(span, family)
  }

  claim result.values().sum() == account.contents.size
  claim every share: Share {
    (result.get(share) else 0) == size_of(share, account, family)
  }

  spans = account.opening.ledger.spans
  stolen_starts = Set.of(stolen.map(span => span.start))
  var shares = Map<Share, Int>()
  for at, span in spans {
    invariant shares.values().sum() == ledger.end_of(spans[..at]) and not shares.has(:unreached)
    invariant every row: Share {
      (shares.get(row) else 0)
        == spans[..at].sum(done => bytes_in(row, done, account.opening, family))
    }

    prove every other in spans { other.start != span.start or other == span }
    prove stolen_starts.has(span.start) == account.opening.is_stolen(span, family)
    share: Share = match span.owner {
      :reader(program) if stolen_starts.has(span.start) => :stolen(family.label(program))
      :reader(program) => :taken(family.label(program))
      :uncertain(doubt) => :uncertain(doubt)
    }

    prove every row: Share {
      bytes_in(row, span, account.opening, family)
        == if row == share { span.end - span.start } else { 0 }
    }

    shares.get_or_insert(share, 0) += span.size()
  }

  unreached = account.contents.size - account.opening.ledger.passed()
  if unreached > 0 { shares[:unreached] = unreached }
  shares
}

fn bystanders_of(opening: Opening, family: Family) -> List<Text> {
  claim every name: Text { result.has(name) == has_only_held(name, opening, family) }

  takers = takers_of(opening, family)
  holders = opening.holders.keys().filter(holder => not family.launchers.has(holder))
  names_of(holders, family).keys().filter(name => not takers.has(name))
}

// Uncertain bytes may be those of anyone who tried to read.
fn takers_of(opening: Opening, family: Family) -> Set<Text> {
  claim every name: Text { result.has(name) == may_have_taken(name, opening, family) }

  var takers = opening.ledger.spans.filter_map(span => {
    :reader(reader) = span.owner else return none
    reader
  })

  if opening.has_doubt() { takers.append(opening.readers()) }
  names_of(takers, family)
}

fn names_of(programs: [ProgramId], family: Family) -> Set<Text> {
  claim every name: Text {
    result.has(name) == any id in programs { family.is_called(id, name) }
  }

  var names = Set<Text>()
  for program in programs { names.add(family.label(program)) }
  names
}
