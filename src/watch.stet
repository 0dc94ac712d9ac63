// Finds each opening of the list among the tasks' descriptors, and gives it a meter of its own.
import system
import ./family { Inlet }
import ./ledger { ProgramId }
import ./linux { Borrowed, FileId, Linux, Request, TaskId }
import ./meter { Account, Call, Meter }
import ./proc

// The full paths of the list in the test copy, and of the real one.
pub data ListPaths { copied: Text, real: Text }

pub type Watch {
  copied_path: List<u8>,
  copied_file: FileId?,  // as it was at first, since the script may rename it
  real_file: FileId?,
  meters: List<Meter> = [],
  last_holders: Map<Borrowed, (TaskId, Int)> = Map(),  // a task and its descriptor, for each meter
  accounts: List<Account> = [],
  latest_contents: Frozen<List<u8>> = Frozen.of([]),
  pub readonly has_seen_real_list: Bool = false,
}

pub fn Watch.new(list: ListPaths) -> Watch {
  copied_path = system.raw_name_bytes(list.copied)
  Watch {
    copied_path,
    copied_file: Linux.identify(copied_path),
    real_file: Linux.identify(system.raw_name_bytes(list.real)),
  }
}

// Resumes the caller, now or when it's its turn. `tasks` has every live task.
pub fn Watch.enter(edit self, call: Call, tasks: Map<TaskId, ProgramId>) {
  // A call is measured by the meter whose position it shares, and by no other.
  claim before Meter.enter(meter, entered) {
    entered == call and Linux.shares_position(call.task, call.descriptor, meter.file) returned true
  }

  claim if succeeds {
    Meter.enter called or is_apart_from(old @meters, call.task, call.descriptor)
  }

  // A position never gets a second meter, which would hide the thief from its victim.
  claim before Meter.new(_) { is_apart_from(old @meters, call.task, call.descriptor) }

  match find_meter(@meters, call.task, call.descriptor) else @add_meter(call, tasks) {
    some(index) => @meters[index].enter(call)
    none => Linux.resume(call.task, 0)
  }
}

// Records that `task` is back from a system call, or will never be.
pub fn Watch.leave(edit self, task: TaskId, returned: Int?) {
  for edit meter in @meters { meter.leave(task, returned) }
}

// Records which openings a new program has inherited.
pub fn Watch.note_exec(edit self, task: TaskId, program: ProgramId) {
  for index in @held_by(task) { @meters[index].note_holder(program) }
}

// The task's descriptors for the list, whether or not anybody has read through them yet.
pub fn Watch.inlets(self, task: TaskId) -> List<Inlet> {
  descriptors = Linux.descriptors(task).filter(descriptor => @is_list_at(task, descriptor))
  descriptors.map(descriptor => Inlet { pipe: none, descriptor })
}

// Whether the call that `task` is in has the list as its source.
pub fn Watch.is_reading(self, task: TaskId, request: Request) -> Bool {
  descriptor = request.source else return false
  if request.kind is none { return @is_list_at(task, descriptor) }
  @meters.any(meter => meter.is_used_by(task))
}

// The bytes that the task's call took from the list, if they're known.
pub fn Watch.passed_by(self, task: TaskId, size: Size) -> List<u8> {
  for meter in @meters {
    if meter.passed_by(task, size) is some(text) { return text }
  }

  []
}

fn Watch.is_list_at(self, task: TaskId, descriptor: Int) -> Bool {
  proc.file_of(task, descriptor) is some(file) and @is_list(file)
}

// The script may also have saved a new list under the old name.
fn Watch.is_list(self, file: FileId) -> Bool {
  @real_file == file or @copied_file == file or Linux.identify(@copied_path) == file
}

// Gives up each opening that the script has closed. Our descriptor would keep its locks alive.
pub fn Watch.close_unused(edit self, tasks: Map<TaskId, ProgramId>) {
  var unheld = @meters.filter_map(meter => {
    if meter.is_busy() or @is_still_held(meter.file) { none } else { meter.file }
  })

  for task, _ in tasks {
    if unheld.is_empty() { break }
    for descriptor in Linux.descriptors(task) {
      if unheld.find_where(file => Linux.shares_position(task, descriptor, file)) is some(index) {
        @last_holders[unheld.swap_remove(index)] = (task, descriptor)
      }
    }
  }

  for index in reverse 0..@meters.size {
    if unheld.has(@meters[index].file) { @close(index) }
  }
}

// Asking its last holder usually saves a search through every task's descriptors.
fn Watch.is_still_held(self, file: Borrowed) -> Bool {
  (task, descriptor) = @last_holders.get(file) else panic("each meter has a last holder")
  Linux.shares_position(task, descriptor, file)
}

// Call this once every task has ended.
pub fn Watch.finish(edit self) -> List<Account> {
  while not @meters.is_empty() { @close(0) }
  replace(edit @accounts, [])
}

fn Watch.close(edit self, index: Int) {
  _ = @last_holders.swap_remove(@meters[index].file)
  var account = @meters.remove(index).close()
  account.save_memory(edit @latest_contents)
  @accounts.push(account)
}

fn Watch.held_by(self, task: TaskId) -> List<Int> {
  if @meters.is_empty() { return [] }
  Linux.descriptors(task).filter_map(descriptor => find_meter(@meters, task, descriptor))
}

// Neither the file nor the position tells two openings apart, so this always asks the kernel.
fn find_meter(meters: [Meter], task: TaskId, descriptor: Int) -> Int? {
  claim if succeeds and result is some(index) {
    0 <= index < meters.size
      and Linux.shares_position(task, descriptor, meters[index].file) returned true
  }

  claim if succeeds and result is none { is_apart_from(meters, task, descriptor) }

  for index, meter in meters {
    if Linux.shares_position(task, descriptor, meter.file) { return index }
  }

  none
}

// The kernel has said of each of these meters that the descriptor doesn't share its position.
spec fn is_apart_from(meters: [Meter], task: TaskId, descriptor: Int) -> Bool {
  every meter in meters {
    Linux.shares_position(task, descriptor, meter.file) returned false
  }
}

// Returns none unless the call is about the list.
fn Watch.add_meter(edit self, call: Call, tasks: Map<TaskId, ProgramId>) -> Int? {
  file = try proc.file_of(call.task, call.descriptor)
  if not @is_list(file) { return none }

  @close_unused(tasks)
  borrowed = try Linux.borrow((try proc.status(call.task)).process, call.descriptor)

  // A thread may have descriptors of its own, and then we've borrowed some other opening.
  if not Linux.shares_position(call.task, call.descriptor, borrowed) {
    Linux.give_up(borrowed)
    return none
  }

  if @real_file == file { @has_seen_real_list = true }
  @last_holders[borrowed] = (call.task, call.descriptor)
  @meters.push(Meter.new(borrowed))
  @meters.size - 1
}
