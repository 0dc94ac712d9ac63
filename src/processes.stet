// Keeps track of which program each live task is running.
import ./command { Command }
import ./family { Family, Inlet, first_program }
import ./ledger { ProgramId }
import ./linux { FileId, TaskId }
import ./proc

// A #! line may lead through env and other wrappers. That launch lasts until one of its steps reads
// the script's file, and meanwhile `launch` is its first step.
data Script { file: FileId, launch: ProgramId? }

pub type Processes {
  pub readonly family: Family = Family.new(),
  pub readonly running: Map<TaskId, ProgramId> = Map(),  // The threads of a process share one.
  scripts: Map<ProgramId, Script> = Map(),
}

pub fn Processes.new() -> Processes { Processes {} }

// Adds a task if it's new. Its own first stop and its creator's fork can be reported in either
// order, so `creator` may not be known yet, and the task may even have come and gone. If it's
// a new process, this returns its parent's program and its own.
pub fn Processes.meet(edit self, task: TaskId, creator: TaskId?) -> (ProgramId, ProgramId)? {
  if @running.has(task) { return none }
  status = try proc.status(task)
  if not status.is_traced { return none }

  if @running.get(status.process) is some(program) {
    @running[task] = program
    none
  } else {
    // If its parent was killed as it forked, all we know is that it descends from the script.
    parent = @program_of(creator else status.parent) else first_program
    fork = @family.add_fork(parent)
    @running[task] = fork
    if @scripts.get(parent) is some(script) and script.launch is not none {
      @scripts[fork] = script
    }

    (parent, fork)
  }
}

fn Processes.program_of(self, task: TaskId?) -> ProgramId? { @running.get(try task) }

// An exec ends the process's other threads, and its caller takes the id of the first one.
pub fn Processes.note_exec(
  edit self,
  task: TaskId,
  former_task: TaskId,
  started: Command,
  inlets: [Inlet],
) -> ProgramId {
  parent = @program_of(task)
  @forget(former_task)
  program = @add_program(parent, started)
  @family.note_inherited(program, inlets)
  @running[task] = program
  program
}

fn Processes.add_program(edit self, parent: ProgramId?, started: Command) -> ProgramId {
  // A program that hands its script to another command leaves the running of it to that one.
  if parent is some(previous)
      and @scripts.get(previous) is some(script)
      and (script.launch is not none or not started.is_plain())
      and started.is_given(script.file) {
    @family.note_launcher(previous)
    if script.launch is not none {
      step = @family.add_step(previous, started.line())
      @scripts[step] = script
      return step
    }

    if started.script == script.file {
      return @note_script(@family.add_step(previous, started.line()), started)
    }
  }

  program = @family.add_exec(parent, started.name, started.line(), started.is_plain())
  @note_script(program, started)
}

fn Processes.note_script(edit self, program: ProgramId, started: Command) -> ProgramId {
  if started.script is some(file) {
    @scripts[program] = Script { file, launch: if started.is_direct { program } else { none } }
  }

  program
}

// Records that `task` is about to read from a descriptor, which may end a launch.
pub fn Processes.note_read(edit self, task: TaskId, descriptor: Int) {
  program = @program_of(task) else return
  edit script = @scripts.get(program) else return
  if script.launch is some(first_step) and proc.file_of(task, descriptor) == script.file {
    @family.note_launched(first_step, interpreter: program)
    script.launch = none
  }
}

pub fn Processes.forget(edit self, task: TaskId) { _ = @running.swap_remove(task) }
