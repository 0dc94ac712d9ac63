import ./fake_linux { FakeLinux }
import ./ledger { Owner }

with Linux = FakeLinux.new()

// Each task runs the program with its own number, and has the list as its descriptor 0.
fn live_tasks() -> Map<TaskId, ProgramId> {
  Map.of([1, 2, 3], task => (TaskId(task), ProgramId(task)))
}

fn new_watch() -> Watch {
  Watch.new(ListPaths { copied: "/copy/list", real: "/shop/list" })
}

fn Watch.begin_read(edit self, task: TaskId) {
  @enter(Call { task, program: ProgramId(task), kind: :read, descriptor: 0 }, live_tasks())
}

fn Watch.read_bytes(edit self, task: TaskId, size: Int) -> Int {
  @begin_read(task)
  got = Linux.read_bytes(task, 0, size)
  @leave(task, got)
  got
}

fn owner_of_each_byte(account: Account) -> List<Owner> {
  account.opening.ledger.spans.flat_map(span => List.filled(span.size(), span.owner))
}

test "two openings at the same position of the same file stay apart, and needn't take turns" {
  var watch = new_watch()
  for task in [1, 2] {
    Linux.open(task, 0)
    watch.begin_read(task)
  }

  expect Linux.resumed == [1, 2]
  for task in [1, 2] { watch.leave(task, Linux.read_bytes(task, 0, 1)) }
  expect watch.finish().map(owner_of_each_byte)
    == [[Owner.reader(ProgramId(1))], [Owner.reader(ProgramId(2))]]
}

test "a thread with descriptors of its own isn't measured on its process's opening" {
  var watch = new_watch()
  Linux.processes[2] = 1
  for task in [1, 2] { Linux.open(task, 0) }
  for task in [1, 2, 1] { _ = watch.read_bytes(task, 1) }
  expect Linux.resumed == [1, 2, 1]
  expect watch.finish().map(account => account.opening.readers()) == [[ProgramId(1)]]
  expect Linux.borrowed == 0
}

test "an opening is given up once its last holder has closed it" {
  var watch = new_watch()
  Linux.open(1, 0)
  Linux.inherit(2, parent: 1)
  _ = watch.read_bytes(1, 2)
  Linux.open(1, 0)
  watch.close_unused(live_tasks())
  expect Linux.borrowed == 1
  Linux.open(2, 0)
  watch.close_unused(live_tasks())
  expect Linux.borrowed == 0
}

type Crowd = Int where 1 <= it <= 40

test "while nothing is closed, a check for closed openings asks about each just once" (
  size: Crowd,
) {
  var watch = new_watch()
  tasks = Map.of(List.filled_by(size, i => i + 1), task => (TaskId(task), ProgramId(task)))
  for task, program in tasks {
    Linux.open(task, 0)
    watch.enter(Call { task, program, kind: :read, descriptor: 0 }, tasks)
    watch.leave(task, Linux.read_bytes(task, 0, 1))
  }

  asked = Linux.shares_position.calls.size
  watch.close_unused(tasks)
  expect Linux.shares_position.calls.size - asked <= size
  expect Linux.borrowed == size
}

type Task = Int where 1 <= it <= 3
type Length = Int where 0 <= it <= 5
type Step = open(Task) | inherit(Task, Task) | exec(Task) | read(Task, Length)

test "each opening's account has just the bytes that were read through it" (steps: List<Step>) {
  var watch = new_watch(), expected = Map<Int, List<Owner>>()
  Linux.open(1, 0)
  for child in [2, 3] { Linux.inherit(child, parent: 1) }
  for step in steps {
    match step {
      :open(task) => Linux.open(task, 0)
      :inherit(task, parent) => Linux.inherit(task, parent)
      :exec(task) => watch.note_exec(task, ProgramId(task))
      :read(task, size) => {
        got = watch.read_bytes(task, size)
        owner = Owner.reader(ProgramId(task))
        expected.get_or_insert(Linux.opening_of(task, 0), []).grow_by(got, owner)
      }
    }
  }

  found = watch.finish().map(owner_of_each_byte)
  expect found.map(owners => "{owners}").sorted()
    == expected.values().map(owners => "{owners}").sorted()
  expect Linux.borrowed == 0
}
