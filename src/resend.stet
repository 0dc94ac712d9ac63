// Gathers the lines that have to be sent again, for --lost.
import ./family { Family }
import ./findings
import ./lines
import ./meter { Account }

// The lines that the report calls probably lost, in its order and without their newlines. Lines
// with the same bytes are one line, which stands where it first came.
pub fn lost_lines(accounts: [Account], family: Family) -> List<List<u8>> {
  // Each is a whole line that a thief took some of, and no such line is left out.
  claim every text in result {
    any account in accounts { is_lost_from(text, account, family) }
  }

  claim every account in accounts { has_every_stolen_line(result, account, family) }

  // No invoice is sent twice, and none is sent if nobody was robbed.
  claim every i in 0..result.size {
    not result[i].has('\n') and every j in 0..i { result[j] != result[i] }
  }

  claim result.is_empty() or any account in accounts { account.opening.has_theft(family) }

  var texts = Set<List<u8>>()
  for at, account in accounts {
    invariant every done in accounts[..at] { has_every_stolen_line(texts.keys(), done, family) }

    lost = lost_in(account, family)
    spec before = texts.keys()
    texts.extend(lost)
    prove every text in before { texts.keys().has(text) }
    prove every text in lost { texts.keys().has(text) }
  }

  texts.into_list()
}

fn lost_in(account: Account, family: Family) -> List<List<u8>> {
  claim every text in result { is_lost_from(text, account, family) and not text.has('\n') }
  claim has_every_stolen_line(result, account, family)

  if account.opening.sole_user() is not none { return [] }
  findings.of(account, family).lost.map(line => line.text)
}

spec fn has_every_stolen_line(texts: [List<u8>], account: Account, family: Family) -> Bool {
  every byte in 0..account.contents.size {
    if findings.was_stolen(byte, account.opening, family) {
      any text in texts { lines.is_line_of(text, account.contents, byte) }
    }
  }
}

spec fn is_lost_from(text: [u8], account: Account, family: Family) -> Bool {
  any byte in 0..account.contents.size {
    findings.was_stolen(byte, account.opening, family)
      and lines.is_line_of(text, account.contents, byte)
  }
}
