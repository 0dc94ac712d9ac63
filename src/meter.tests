import ./fake_linux { FakeLinux }

with Linux = FakeLinux.new()

// Tasks 1 to 3 share the position, and each runs the program with its own number.
fn shared_meter() -> Meter {
  Linux.open(1, 0)
  for child in [2, 3] { Linux.inherit(child, parent: 1) }
  Meter.new(Borrowed { descriptor: 0 })
}

fn call(task: TaskId, kind: CallKind = :read) -> Call {
  Call { task, program: ProgramId(task), kind, descriptor: 0 }
}

fn by(task: Int) -> Owner { :reader(ProgramId(task)) }

fn Meter.complete(edit self, task: TaskId, size: Int) {
  @leave(task, Linux.read_bytes(task, 0, size))
}

// Each span's end and owner.
fn Meter.owners(take self) -> List<(Size, Owner)> {
  @close().opening.ledger.spans.map(span => (span.end, span.owner))
}

test "tasks that read at once take turns, and each gets its own bytes" {
  var meter = shared_meter()
  for task in [1, 2, 3] { meter.enter(call(task)) }
  expect Linux.resumed == [1]
  for task in [1, 2, 3] { meter.complete(task, 2) }
  expect Linux.resumed == [1, 2, 3]
  expect meter.owners() == [(2, by(1)), (4, by(2)), (6, by(3))]
}

test "nobody waits behind a splice, and what they read meanwhile is uncertain" {
  var meter = shared_meter()
  meter.enter(call(2, :splice))
  meter.enter(call(1))
  expect Linux.resumed == [2, 1]
  meter.complete(1, 2)
  meter.complete(2, 4)
  expect meter.owners() == [(6, :uncertain(:overlap))]
}

test "a task that's killed lets the next one go" {
  var meter = shared_meter()
  for task in [1, 2, 3] { meter.enter(call(task)) }
  meter.leave(2, none)
  meter.leave(1, none)
  expect Linux.resumed == [1, 3]
}

test "a jump between calls, or after the last, is uncertain" {
  var meter = shared_meter()
  _ = Linux.read_bytes(2, 0, 2)
  meter.enter(call(1))
  meter.complete(1, 2)
  _ = Linux.read_bytes(2, 0, 2)
  expect meter.owners() == [(2, :uncertain(:unseen)), (4, by(1)), (6, :uncertain(:unseen))]
}

test "a jump that's larger than the caller's count isn't blamed on it" {
  var meter = shared_meter()
  meter.enter(call(1))
  _ = Linux.read_bytes(2, 0, 4)
  meter.complete(1, 2)
  expect meter.owners() == [(6, :uncertain(:unconfirmed))]
}

test "a task that only asks for the position isn't a reader, whatever happens meanwhile" {
  var meter = shared_meter()
  meter.enter(call(1, :tell))
  _ = Linux.read_bytes(2, 0, 4)
  meter.leave(1, 4)
  expect meter.opening.readers().is_empty()
  expect meter.owners() == [(4, :uncertain(:unseen))]
}

test "a seek beyond the end passes only the bytes that are there" {
  var meter = shared_meter()
  meter.enter(call(2, :seek))
  Linux.positions[0] = Int.max_value()
  meter.leave(2, Int.max_value())
  expect meter.owners() == [(12, by(2))]
}

test "the list's bytes are kept, though it grows and is then emptied" {
  var meter = shared_meter()
  meter.enter(call(1))
  Linux.contents.extend("g\n")
  meter.complete(1, 99)
  Linux.contents.clear()
  expect meter.close().contents.value == "a\nb\nc\nd\ne\nf\ng\n".bytes
}
