// A script, a wrapper that it runs, the wrapper's ssh, and a subshell of the script.
const script = ProgramId(0)
const wrapper = ProgramId(1)
const ssh = ProgramId(2)
const subshell = ProgramId(3)

fn shop() -> Family {
  var family = Family.new()
  _ = family.add_exec(none, "monthly.sh", "sh monthly.sh")
  _ = family.add_exec(script, "send.sh", "sh send.sh")
  _ = family.add_exec(wrapper, "ssh", "ssh office")
  _ = family.add_fork(script)
  family
}

// Everyone holds the list, and each read takes its reader to a position. Returns each theft's
// thief, victim and bytes.
fn thefts_after(reads: [(ProgramId, Size)]) -> List<(ProgramId, ProgramId, Size, Size)> {
  var opening = Opening.new()
  for holder in [script, wrapper, ssh, subshell] { opening.note_holder(holder) }
  for (reader, position) in reads {
    opening.note_read(reader, 0)
    opening.move_to(position, :reader(reader))
  }

  opening.thefts(shop()).map(theft => (theft.thief, theft.victim, theft.span.start, theft.span.end))
}

test "the thief is the reader, and not the wrapper that only holds the list" {
  expect thefts_after([(script, 5), (ssh, 30), (script, 30)]) == [(ssh, script, 5, 30)]
}

test "a thief may strike before the loop has read anything" {
  expect thefts_after([(ssh, 30), (script, 30)]) == [(ssh, script, 0, 30)]
}

test "a subshell can be the thief, or the loop" {
  expect thefts_after([(script, 5), (subshell, 9), (script, 30)]) == [(subshell, script, 5, 9)]
  expect thefts_after([(script, 5), (subshell, 30), (subshell, 30)]) == []
  expect thefts_after([(script, 5), (ssh, 9), (subshell, 30)]) == [(ssh, subshell, 5, 9)]
}

test "input that was handed on wasn't stolen" {
  expect thefts_after([(script, 5), (ssh, 30)]) == []
}

test "a child that finds nothing left, or gives it all back, isn't a thief" {
  expect thefts_after([(script, 30), (ssh, 30), (script, 30)]) == []
  expect thefts_after([(script, 5), (ssh, 30), (ssh, 5), (script, 30)]) == []
}

test "a seek can steal, but doesn't count as coming back for more" {
  var opening = Opening.new()
  opening.note_seek(ssh, 3)
  opening.move_to(30, :reader(ssh))
  opening.note_seek(script, 0)
  expect opening.thefts(shop()).is_empty()
  opening.note_read(script, 0)
  opening.note_seek(script, 0)
  expect opening.thefts(shop()).map(theft => (theft.thief, theft.descriptor)) == [(ssh, 3)]
}

test "nobody is blamed for uncertain bytes" {
  var opening = Opening.new()
  opening.note_holder(ssh)
  opening.move_to(30, :uncertain(:unseen))
  opening.note_read(script, 0)
  expect opening.thefts(shop()).is_empty()
}
