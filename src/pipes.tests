import tasks
import ./fake_linux { FakeLinux }
import ./ledger { Owner }
import ./linux { Buffer }
import ./watch { ListPaths }

with Linux = FakeLinux.new()

// The script is task 1, and runs tasks 2 and 3. Task 4 feeds the pipes, and task 5 is private. Each
// pipe's reading end has its inode as its number, and its writing end has 10 more.
data Shop { pipes: Pipes, family: Family, tasks: Map<TaskId, ProgramId>, watch: Watch }

const feeder = 4
const private_task = 5

fn new_shop() -> Shop {
  var family = Family.new(), running = Map<TaskId, ProgramId>()
  script = family.add_exec(none, "monthly.sh", "sh monthly.sh")
  running[1] = script
  for task in 2..=feeder { running[task] = family.add_exec(script, "job", "job {task}") }
  for inode in 0..2 {
    pipe = PipeId { inode: u64(inode) }
    for task in 1..feeder { Linux.hold(task, inode, pipe, can_read: true) }
    Linux.hold(feeder, inode + 10, pipe, can_read: false)
  }

  var pipes = Pipes.new(99, "/copy")
  pipes.carriers.note_list_read(running[feeder])
  Shop {
    pipes,
    family,
    tasks: running,
    watch: Watch.new(ListPaths { copied: "/copy/list", real: "/list" }),
  }
}

fn Shop.write_text(edit self, inode: Int, text: [u8]) {
  buffers: List<Buffer> = [Buffer { address: 0, size: u64(text.size) }]
  request = Request { source: none, kind: none, target: inode + 10, buffers }
  _ = @pipes.enter(feeder, @tasks[feeder], request)
  size = Linux.write_pipe(feeder, PipeId { inode: u64(inode) }, text)
  @pipes.leave(feeder, size, @watch, @tasks)
}

fn Shop.read_bytes(edit self, task: TaskId, inode: Int, wanted: Size) -> Size {
  buffers: List<Buffer> = [Buffer { address: 0, size: u64(wanted) }]
  _ = @pipes.enter(task, @tasks[task], Request {
    source: inode,
    kind: :read,
    target: none,
    buffers,
  })

  size = Linux.read_pipe(task, PipeId { inode: u64(inode) }, wanted)
  @pipes.leave(task, size, @watch, @tasks)
  size
}

test "a pipe stays open while anybody holds it, and is then let go" {
  var shop = new_shop()
  shop.write_text(0, "a\n")
  for task in [1, feeder, 2, 3] {
    expect shop.pipes.open.size == 1 and Linux.pinned == 1
    Linux.ends.retain(((holder, _), _) => holder != task)
    shop.pipes.close_unused(shop.tasks, shop.family)
  }

  expect shop.pipes.open.is_empty() and Linux.pinned == 0
}

type Inode = Int where 0 <= it <= 1
type Reader = Int where 1 <= it <= 3
type Length = Size where 1 <= it <= 4
type Step = write(Inode, Length) | read(Inode, Reader, Length) | read_unseen(Inode, Length) | tick

test "each pipe's account has just the bytes that came out of it, and who took each" (
  steps: List<Step>,
) {
  var shop = new_shop(), written = [List<u8>(), List<u8>()], owners = [List<Owner>(), List<Owner>()]

  // Each pipe begins with a theft, so that it's described. The second is read first.
  opening: List<Step> = [:write(0, 1), :write(1, 1), :read(1, 2, 1), :read(0, 2, 1)]
  for at, step in opening + steps + [:read(0, 1, 1), :read(1, 1, 1)] {
    _ = tasks.sleep(1ms)
    match step {
      :write(inode, size) => {
        text = List.filled(size, u8.wrap(at))
        shop.write_text(inode, text)
        written[inode].append(text)
      }
      :read(inode, task, wanted) =>
        owners[inode].grow_by(shop.read_bytes(task, inode, wanted), :reader(shop.tasks[task]))
      :read_unseen(inode, wanted) => {
        size = Linux.read_pipe(private_task, PipeId { inode: u64(inode) }, wanted)
        owners[inode].grow_by(size, :uncertain(:unseen))
      }
      :tick => shop.pipes.close_unused(shop.tasks, shop.family)
    }
  }

  (accounts, _) = shop.pipes.finish(shop.family)
  expect accounts.map(account => account.pipe?.id) == [PipeId { inode: 1 }, PipeId { inode: 0 }]
  for index, account in accounts {
    spans = account.opening.ledger.spans
    expect spans.flat_map(span => List.filled(span.size(), span.owner)) == owners[1 - index]
    expect account.contents.value == written[1 - index][..owners[1 - index].size]
  }
}
