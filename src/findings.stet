// Works out what the report says about one file position. report.stet only words it.
import ./family { Family }
import ./ledger { Doubt, Span }
import ./lines { Line }
import ./meter { Account }
import ./opening { Opening, Theft }

// Whose bytes a row counts. A loop and its thief may have one name.
pub type Share = taken(Text) | stolen(Text) | uncertain(Doubt) | unreached

pub data Findings {
  thieves: Map<Text, List<Theft>>,  // by name
  lost: List<Line>,
  in_doubt: List<Line>,
  shares: Map<Share, Int>,  // the rows of the table of bytes
  heirs: List<Text>,
  bystanders: List<Text>,  // those that only held the list
}

pub fn of(account: Account, family: Family) -> Findings {
  thefts = account.opening.thefts(family)
  stolen = thefts.map(theft => theft.span)
  doubtful = account.opening.ledger.spans.filter(span => span.owner is :uncertain(_))
  shares = shares_of(account, stolen, family)
  Findings {
    thieves: thefts.group_by(theft => family.label(theft.thief)),
    lost: lines.touched_by(account.contents, stolen),
    in_doubt: lines.touched_by(account.contents, doubtful),
    shares,
    heirs: Set.of(account.opening.heirs(family).map(heir => family.label(heir))).keys(),
    bystanders: bystanders_of(account.opening, shares, family),
  }
}

fn shares_of(account: Account, stolen: [Span], family: Family) -> Map<Share, Int> {
  stolen_starts = Set.of(stolen.map(span => span.start))
  var shares = Map<Share, Int>()
  for span in account.opening.ledger.spans {
    share: Share = match span.owner {
      :reader(program) if stolen_starts.has(span.start) => :stolen(family.label(program))
      :reader(program) => :taken(family.label(program))
      :uncertain(doubt) => :uncertain(doubt)
    }

    shares.get_or_insert(share, 0) += span.size()
  }

  unreached = account.contents.size - account.opening.ledger.passed()
  if unreached > 0 { shares[:unreached] = unreached }
  shares
}

fn bystanders_of(opening: Opening, shares: Map<Share, Int>, family: Family) -> List<Text> {
  holders = opening.holders.keys().filter(holder => not family.launchers.has(holder))
  names = Set.of(holders.map(holder => family.label(holder))).keys()
  names.filter(name => not (shares.has(:taken(name)) or shares.has(:stolen(name))))
}
