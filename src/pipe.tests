import ./evidence { CallKind }
import ./fake_linux { FakeLinux }
import ./ledger { Owner }

with Linux = FakeLinux.new()

const only_pipe = PipeId { inode: 7 }
const writer = 9

// Tasks 1 to 3 can read the pipe, and each runs the program with its own number.
fn pipe_with(text: Str) -> Pipe {
  for task in [1, 2, 3] { Linux.hold(task, 0, only_pipe, can_read: true) }
  Linux.hold(writer, 1, only_pipe, can_read: false)
  var pipe = Pipe.new(only_pipe, (1, 0))
  pipe.begin_write(writer)
  pipe.end_write(writer, 1, Linux.write_pipe(writer, only_pipe, text), text)
  pipe
}

fn call(task: TaskId, kind: CallKind = :read) -> Call {
  Call { task, program: ProgramId(task), kind, descriptor: 0 }
}

fn Pipe.begin(edit self, task: TaskId, kind: CallKind = :read) { @begin_read(call(task, kind)) }

fn Pipe.complete(edit self, task: TaskId, size: Size) {
  got = Linux.read_pipe(task, only_pipe, size)
  @end_read(call(task), got, [Buffer { address: 0, size: u64(size) }])
}

fn by(task: Int) -> Owner { :reader(ProgramId(task)) }

// Each span's end and owner.
fn Pipe.owners(self) -> List<(Size, Owner)> {
  @flow.opening.ledger.spans.map(span => (span.end, span.owner))
}

test "tasks that read at once take turns, and each gets its own bytes" {
  var pipe = pipe_with("a\nb\nc\n")
  for task in [1, 2, 3] { pipe.begin(task) }
  expect Linux.resumed == [1]
  for task in [1, 2, 3] { pipe.complete(task, 2) }
  expect Linux.resumed == [1, 2, 3]
  expect pipe.owners() == [(2, by(1)), (4, by(2)), (6, by(3))]
}

test "nobody waits at an empty pipe, or behind a splice" {
  (text, kind) = each(("", CallKind.read), ("a\n", CallKind.splice))
  var pipe = pipe_with(text)
  pipe.begin(1, kind)
  pipe.begin(2)
  expect Linux.resumed == [1, 2]
}

test "nobody is left waiting when the pipe is emptied unseen" {
  var pipe = pipe_with("a\n")
  for task in [1, 2] { pipe.begin(task) }
  _ = Linux.read_pipe(3, only_pipe, 2)
  pipe.admit_waiting()
  expect Linux.resumed == [1, 2]
}

test "a task that's killed lets the next one go" {
  var pipe = pipe_with("a\n")
  for task in [1, 2, 3] { pipe.begin(task) }
  for task in [2, 1] { pipe.end_read(call(task), none, []) }
  expect Linux.resumed == [1, 3]
}

test "what's taken unseen between two reads is uncertain" {
  var pipe = pipe_with("a\nb\nc\n")
  pipe.begin(1)
  pipe.complete(1, 2)
  _ = Linux.read_pipe(2, only_pipe, 2)
  pipe.begin(1)
  pipe.complete(1, 2)
  expect pipe.owners() == [(2, by(1)), (4, :uncertain(:unseen)), (6, by(1))]
}

test "a reader that's killed with its bytes leaves them uncertain" {
  var pipe = pipe_with("a\nb\n")
  pipe.begin(1)
  _ = Linux.read_pipe(1, only_pipe, 2)
  pipe.end_read(call(1), none, [])
  expect pipe.owners() == [(2, :uncertain(:unseen))]
}

test "a check finds bytes that were taken unseen, and not those that went with the last reader" {
  var pipe = pipe_with("a\nb\n")
  pipe.pin_by(writer, 1)
  _ = Linux.read_pipe(2, only_pipe, 2)
  pipe.check()
  Linux.ends.clear()
  Linux.pipes[only_pipe].clear()
  pipe.check()
  expect pipe.owners() == [(2, :uncertain(:unseen))]
  expect pipe.close(none, Family.new()) is none and Linux.pinned == 0
}

test "text that was spliced in and out is seen in between" {
  var pipe = pipe_with("")
  pipe.begin_write(writer)
  pipe.end_write(writer, 1, Linux.write_pipe(writer, only_pipe, "a\nb\n"), [])
  pipe.begin(1, :splice)
  pipe.end_read(call(1, :splice), Linux.read_pipe(1, only_pipe, 4), [])
  expect pipe.flow.transcript.into_text() == "a\nb\n".bytes
}

test "a long pipe's text is dropped only if nobody else has read it or holds its reading end" {
  var pipe = pipe_with("a\nb\nc\n")
  var tasks = Map.of([1, writer], task => (TaskId(task), ProgramId(task)))
  (has_tried, holds) = (each(false, true), each(false, true))
  if holds { tasks[2] = ProgramId(2) }
  pipe.begin(1)
  pipe.complete(1, 6)
  if has_tried {
    pipe.begin(3)
    pipe.end_read(call(3), none, [])
  }

  pipe.save_memory(tasks, "/copy", limit: 4)
  expect Linux.scratch == if has_tried or holds { "a\nb\nc\n".bytes } else { [] }
  expect pipe.close(none, Family.new()) is none and Linux.borrowed == 0
}
