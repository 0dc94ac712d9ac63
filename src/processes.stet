// Keeps track of which program each live task is running.
import ./command
import ./family { Family }
import ./ledger { ProgramId }
import ./linux { TaskId }
import ./proc

pub type Processes {
  pub readonly family: Family = Family.new(),
  pub readonly running: Map<TaskId, ProgramId> = Map(),  // The threads of a process share one.
}

const first_program = ProgramId(0)

pub fn Processes.new() -> Processes { Processes {} }

// Adds a task if it's new. Its own first stop and its creator's fork can be reported in either
// order, so `creator` may not be known yet, and the task may even have come and gone.
pub fn Processes.meet(edit self, task: TaskId, creator: TaskId?) {
  if @running.has(task) { return }
  status = proc.status(task) else return
  if not status.is_traced { return }

  if @running.get(status.process) is some(program) {
    @running[task] = program
  } else {
    // If its parent was killed as it forked, all we know is that it descends from the script.
    parent = @program_of(creator else status.parent) else first_program
    @running[task] = @family.add_fork(parent)
  }
}

fn Processes.program_of(self, task: TaskId?) -> ProgramId? { @running.get(try task) }

// An exec ends the process's other threads, and its caller takes the id of the first one.
pub fn Processes.note_exec(edit self, task: TaskId, former_task: TaskId) -> ProgramId {
  parent = @program_of(task)
  @forget(former_task)
  started = command.of(task)
  program = @family.add_exec(parent, started.name, started.line)
  @running[task] = program
  program
}

pub fn Processes.forget(edit self, task: TaskId) { _ = @running.swap_remove(task) }
