const script = ProgramId(0)
const subshell = ProgramId(1)
const confirm = ProgramId(2)
const dd = ProgramId(3)

// Each read has its program, how many bytes it asked for and how many it got. Returns each loop's
// program and bytes.
fn loops_after(reads: [(ProgramId, Int, Size)]) -> List<(ProgramId, Int)> {
  var family = Family.new(), habits = Habits.new()
  _ = family.add_fork(family.add_exec(none, "monthly.sh", "sh monthly.sh"))
  _ = family.add_exec(script, "confirm.sh", "sh confirm.sh")
  _ = family.add_exec(script, "dd", "dd bs=1", is_plain: true)
  for (program, asked, got) in reads {
    habits.note_read(program, asked == 1, got, Clock.monotonic())
  }

  habits.loops(PipeId { inode: 1 }, family).map(found => (found.program, found.bytes))
}

test "a loop reads a byte at a time, to the end" {
  reader = each(script, subshell, confirm)
  expect loops_after([(reader, 1, 1), (reader, 1, 1), (reader, 1, 0)]) == [(reader, 2)]
}

test "no other reading counts" {
  expect loops_after([(script, 1, 1), (script, 1, 1)]) == []
  expect loops_after([(script, 128, 1), (script, 128, 0)]) == []
  expect loops_after([(script, 1, 1), (script, 128, 9), (script, 1, 0)]) == []
  expect loops_after([(dd, 1, 1), (dd, 1, 0)]) == []
}

test "one that only finds the end counts if its run read the pipe a byte at a time" {
  expect loops_after([(script, 1, 1), (subshell, 1, 0)]) == [(subshell, 0)]
  expect loops_after([(script, 128, 9), (subshell, 1, 0)]) == []
  expect loops_after([(script, 1, 1), (confirm, 1, 0)]) == []
}
