// Finds the pipes that the script uses, and follows the list through them.
import ./carriers { Carriers }
import ./family { Family, Inlet }
import ./habits { PipeLoop }
import ./ledger { ProgramId }
import ./linux { Linux, PipeEnd, PipeId, Request, TaskId }
import ./meter { Account, Call }
import ./pipe { Pipe, text_limit }
import ./proc
import ./watch { Watch }

// A call that's under way, and the pipes that it reads and writes.
data Transfer { program: ProgramId, request: Request, from: PipeId?, to: PipeId? }

pub type Pipes {
  outside: List<PipeId>,  // The script got these from us, and others may read them.
  folder: List<u8>,       // where text can be put aside
  open: Map<PipeId, Pipe> = Map(),
  transfers: Map<TaskId, Transfer> = Map(),
  carriers: Carriers = Carriers.new(),
  accounts: List<(MonotonicTime, Account)> = [],  // each with the time of its first read
  loops: List<PipeLoop> = [],
  latest_contents: Frozen<List<u8>> = Frozen.of([]),
}
  claim every id, pipe in @open { pipe.id == id }

// `tracer` is our own process.
pub fn Pipes.new(tracer: TaskId, folder: [u8]) -> Pipes {
  Pipes { outside: proc.pipe_ends(tracer).map(((_, end)) => end.pipe), folder }
}

// Returns whether the call takes bytes from a pipe, which then sees to resuming its caller.
pub fn Pipes.enter(edit self, task: TaskId, program: ProgramId, take request: Request) -> Bool {
  // A read is only passed to the pipe whose reading end the kernel said that it's on.
  claim before Pipe.begin_read(pipe, call) {
    call.task == task
      and call.program == program
      and request.source == call.descriptor
      and any Linux.pipe_end(holder, descriptor) returned some(end) {
        holder == task and descriptor == call.descriptor and end.pipe == pipe.id and end.can_read
      }
  }

  if request.kind is some(:seek | :skip(_) | :tell) { return false }

  to = @find(task, request.target, end => end.can_write)
  is_vmsplice_in = to is not none and request.source == request.target
  from = if is_vmsplice_in { none } else { @find(task, request.source, end => end.can_read) }

  if to is some(id) {
    // A long write is read from well before it returns.
    if request.buffers.any(buffer => buffer.size > 0) { @carriers.note_write(program, id) }
    @open[id].begin_write(task)
  }

  @transfers[task] = Transfer { program, request, from, to }
  (some(id), some(descriptor), some(kind)) = (from, request.source, request.kind) else return false
  @open[id].begin_read(Call { task, program, kind, descriptor })
  true
}

// Returns the pipe behind the descriptor, if it's the script's own and that's the right end.
fn Pipes.find(edit self, task: TaskId, given: Int?, is_right: fn(PipeEnd) -> Bool) -> PipeId? {
  descriptor = try given
  end = try Linux.pipe_end(task, descriptor)
  if not is_right(end) or @outside.has(end.pipe) { return none }

  if not @open.has(end.pipe) { @open[end.pipe] = Pipe.new(end.pipe, (task, descriptor)) }
  end.pipe
}

// Records that `task` is back from a system call, or will never be. Call this before `watch` hears
// of it. `tasks` has every live task.
pub fn Pipes.leave(
  edit self,
  task: TaskId,
  returned: Int?,
  watch: Watch,
  tasks: Map<TaskId, ProgramId>,
) {
  transfer = @transfers.swap_remove(task) else return
  size = returned else 0
  text = if transfer.to is none { [] } else { @text_of(task, transfer, size, watch) }
  @end_read(task, transfer, returned, watch)
  if transfer.to is some(id) and transfer.request.target is some(descriptor) {
    // One call, such as sendfile, can both get the list and pass it on.
    if size > 0 { @carriers.note_write(transfer.program, id) }
    if @carriers.feeder_of(id) is not none { @open[id].pin_by(task, descriptor) }
    @open[id].end_write(task, descriptor, size, text)
  }

  for used in [transfer.from, transfer.to] {
    if used is some(id) { @open[id].save_memory(tasks, @folder) }
  }
}

// As much as can be seen of the bytes that a call wrote.
fn Pipes.text_of(self, task: TaskId, transfer: Transfer, size: Size, watch: Watch) -> List<u8> {
  match transfer.from {
    some(id) => @open[id].upcoming(size)
    none if transfer.request.buffers.is_empty() => watch.passed_by(task, size)
    none => Linux.read_memory(task, transfer.request.buffers, min(size, text_limit))
  }
}

fn Pipes.end_read(edit self, task: TaskId, transfer: Transfer, returned: Int?, watch: Watch) {
  Transfer { program, request, from, .. } = transfer
  descriptor = request.source else return
  has_bytes = (returned else 0) > 0
  if from is some(id) {
    if has_bytes { @carriers.note_pipe_read(program, id) }
    kind = request.kind else return
    call = Call { task, program, kind, descriptor }
    @open[id].end_read(call, returned.map(size => Size(size)), request.buffers)
  } else if has_bytes and not @carriers.has_list(program) and watch.is_reading(task, request) {
    @carriers.note_list_read(program)
  } else if has_bytes and not @open.is_empty() and proc.file_of(task, descriptor) is none {
    @check()  // A private process may have read any of them.
  }
}

// Looks for bytes that have left a followed pipe unseen.
pub fn Pipes.check(edit self) {
  for _, edit pipe in @open { pipe.check() }
}

pub fn Pipes.note_fork(edit self, parent: ProgramId, fork: ProgramId) {
  @carriers.note_fork(parent, fork)
}

// The task's descriptors for the reading ends of the script's pipes.
pub fn Pipes.inlets(self, task: TaskId) -> List<Inlet> {
  ends = proc.pipe_ends(task).filter(((_, end)) => end.can_read and not @outside.has(end.pipe))
  ends.map(((descriptor, end)) => Inlet { pipe: end.pipe, descriptor })
}

// Records which pipes a new program has inherited.
pub fn Pipes.note_exec(edit self, program: ProgramId, inlets: [Inlet]) {
  for inlet in inlets {
    if inlet.pipe is some(id) and edit @open.get(id) is some(pipe) { pipe.note_holder(program) }
  }
}

// A reader that we can't see may have emptied a pipe, and left a read waiting with others behind
// it.
pub fn Pipes.admit_waiting(edit self) {
  for _, edit pipe in @open { pipe.admit_waiting() }
}

// Closes the account of each pipe that nobody holds any more. `tasks` has every live task.
pub fn Pipes.close_unused(edit self, tasks: Map<TaskId, ProgramId>, family: Family) {
  var unheld = Set.of(@open.filter_map((id, pipe) => {
    (task, descriptor) = pipe.last_holder
    if Linux.pipe_end(task, descriptor)?.pipe == id { none } else { id }
  }))

  // A task that was killed holds nothing, but we have yet to hear the end of its call.
  for _, transfer in @transfers {
    if transfer.from is some(id) { unheld.swap_remove(id) }
    if transfer.to is some(id) { unheld.swap_remove(id) }
  }

  for task, _ in tasks {
    if unheld.is_empty() { break }
    for (descriptor, end) in proc.pipe_ends(task) {
      if unheld.swap_remove(end.pipe) { @open[end.pipe].last_holder = (task, descriptor) }
    }
  }

  // We can't see what a private process holds.
  for id in unheld {
    if not @open[id].has_reader() { @close(id, family) }
  }
}

// Call this once every task has ended. Both lists are in the order of their first reads.
pub fn Pipes.finish(edit self, family: Family) -> (List<Account>, List<PipeLoop>) {
  for id in @open.keys() { @close(id, family) }
  accounts = @accounts.sorted_by(((first_read, _)) => first_read).map(((_, account)) => account)
  (accounts, @loops.sorted_by(found => found.first_read))
}

fn Pipes.close(edit self, id: PipeId, family: Family) {
  pipe = @open.swap_remove(id) else panic("only an open pipe is closed")
  feeder = @carriers.feeder_of(id)
  @carriers.forget(id)
  if feeder is not none { @loops.append(pipe.habits.loops(id, family)) }

  first_read = pipe.first_read
  var account = pipe.close(feeder, family) else return
  account.save_memory(edit @latest_contents)
  @accounts.push((first_read else panic("only a pipe that was read has an account"), account))
}
