import ./family { Family }

// Each task runs the program with its own number.
fn Flow.begin(edit self, task: TaskId) {
  @begin_read(Call { task, program: ProgramId(task), kind: :read, descriptor: 0 })
}

fn Flow.end(edit self, task: TaskId, text: Str) { @end_read(task, text.size, text) }

fn Flow.read_text(edit self, task: TaskId, text: Str) {
  @begin(task)
  @end(task, text)
}

fn by(task: Int) -> Owner { :reader(ProgramId(task)) }

// Each span's end and owner.
fn Flow.owners(edit self) -> List<(Size, Owner)> {
  @settle(unread: 0)
  @opening.ledger.spans.map(span => (span.end, span.owner))
}

test "reads that follow each other each get their own bytes" {
  var flow = Flow.new()
  flow.read_text(1, "a")
  flow.read_text(1, "\n")
  flow.read_text(2, "b\nc\n")
  flow.read_text(1, "")
  expect flow.owners() == [(2, by(1)), (6, by(2))]
  expect flow.transcript.into_text() == "a\nb\nc\n".bytes
}

test "reads that overlap are uncertain if both get bytes, and those around them aren't" {
  var flow = Flow.new()
  flow.read_text(1, "a")
  flow.begin(2)
  flow.read_text(1, "b")
  flow.end(2, "c")
  flow.read_text(1, "d")
  expect flow.owners() == [(1, by(1)), (3, :uncertain(:overlap)), (4, by(1))]
}

test "a read that gets nothing puts no other in doubt" {
  var flow = Flow.new()
  flow.begin(2)
  flow.read_text(1, "a")
  flow.end_read(2, each<Size?>(0, none), [])
  expect flow.owners() == [(1, by(1))]
}

test "a loop that finds the end is robbed, even if we hear of that before the theft" {
  var family = Family.new(), flow = Flow.new()
  _ = family.add_exec(family.add_fork(family.add_exec(none, "sh", "sh")), "cat", "cat")
  flow.begin(2)
  flow.read_text(1, "")
  flow.end(2, "a\n")
  flow.settle(unread: 0)
  expect flow.opening.thefts(family).map(theft => theft.thief) == [ProgramId(2)]
}

fn Flow.write_text(edit self, text: Str) {
  @begin_write(9)
  @end_write(9, text.size, text)
}

test "bytes that leave unseen between two counts are uncertain, and no others are" {
  var flow = Flow.new()
  flow.write_text("a\nb\nc\n")
  flow.read_text(1, "a\n")
  flow.settle(unread: 4)
  flow.settle(unread: 2)
  flow.read_text(1, "c\n")
  expect flow.owners() == [(2, by(1)), (4, :uncertain(:unseen)), (6, by(1))]
}

test "so are the reads that they may have come before" {
  var flow = Flow.new()
  flow.write_text("a\nb\nc\n")
  flow.read_text(1, "c\n")
  expect flow.owners() == [(2, :uncertain(:unconfirmed)), (6, :uncertain(:unseen))]
}

test "bytes that came in unseen put nothing in doubt, and are missed if they go unseen" {
  var flow = Flow.new()
  flow.read_text(1, "a\n")
  flow.settle(unread: 4)
  expect flow.owners() == [(2, by(1)), (6, :uncertain(:unseen))]
}

test "reads that overlap are put in the order that their text went in" {
  var flow = Flow.new()
  flow.write_text("ab")
  flow.begin(2)
  flow.read_text(1, "b")
  flow.end(2, "a")
  expect flow.transcript.into_text() == "ab".bytes
}

test "a writer's text isn't trusted if another writer may have come first" {
  var flow = Flow.new()
  is_seen = each(true, false)
  if is_seen { flow.begin_write(8) }
  flow.write_text("b")
  if is_seen { flow.end_write(8, 1, "a") }
  flow.begin(1)
  flow.end_read(1, 2, [])
  flow.settle(unread: 0)
  expect flow.transcript.into_text() == "??".bytes
}

type Task = Int where 1 <= it <= 3
type Length = Int where 0 <= it <= 3

// A read begins, takes its bytes and is reported in three steps, and others' steps come between.
test "however reads interleave, a byte goes to the one that took it or is uncertain" (
  steps: List<(Task, Length)>,
) {
  var flow = Flow.new(), truth = List<Owner>(), begun = Map<Task, Length?>()
  var has_overlapped = false
  for (task, length) in steps {
    if not begun.has(task) {
      has_overlapped = has_overlapped or not begun.is_empty()
      flow.begin(task)
      begun[task] = none
    } else if begun[task] is some(size) {
      flow.end(task, "x".repeat(size))
      begun.swap_remove(task)
    } else {
      truth.grow_by(length, by(task))
      begun[task] = length
    }

    if flow.is_still() and length == 0 { flow.settle(unread: 0) }
  }

  for task, size in begun { flow.end(task, "x".repeat(size else 0)) }
  flow.settle(unread: 0)
  found = flow.opening.ledger.spans.flat_map(span => List.filled(span.size(), span.owner))
  expect found.size == truth.size
  for byte, owner in found {
    expect owner == truth[byte] or (has_overlapped and owner == :uncertain(:overlap))
  }
}
