// Gathers the lines that have to be sent again, for --lost.
import ./family { Family }
import ./findings
import ./meter { Account }

// The lines that the report calls probably lost, in its order and without their newlines. Lines
// with the same bytes are one line, which stands where it first came.
pub fn lost_lines(accounts: [Account], family: Family) -> List<List<u8>> {
  var texts = Set<List<u8>>()
  for account in accounts {
    if account.opening.sole_user() is not none { continue }
    var found = findings.of(account, family)
    for line in take found.lost { texts.put(take line.text) }
  }

  texts.into_list()
}
