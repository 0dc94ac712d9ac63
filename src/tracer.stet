// Runs the script, and follows it and all its descendants from one system call to the next.
import io
import system
import tasks
import unix { Process }
import ./command { Command }
import ./family { Family }
import ./habits { PipeLoop }
import ./linux { Ending, Event, Linux, Request, TaskId }
import ./meter { Account, Call }
import ./pipes { Pipes }
import ./processes { Processes }
import ./watch { ListPaths, Watch }

// `folder` is a full path.
pub data Job {
  words: List<Text>,
  folder: Text,
  variables: List<Text>,  // the script's environment
  list: ListPaths,
  is_list_on_stdin: Bool,
  timeout: Duration?,
}

// How often we look up from the script's system calls.
const tick = 50ms

pub data Trace {
  family: Family,

  // One for each opening of the list that was used, and then for each pipe that has to be
  // described.
  accounts: List<Account>,
  pipe_loops: List<PipeLoop> = [],
  has_seen_real_list: Bool,
  ending: Ending,
  was_stopped: Bool,  // by a signal to us, or the timeout
}

type Tracer {
  script: TaskId,
  watch: Watch,
  pipes: Pipes,
  processes: Processes = Processes.new(),
  ending: Ending? = none,
  is_stopping: Bool = false,
  has_said_waiting: Bool = false,
}

// The variables that we were given, as a job takes them.
pub fn inherited_variables() -> List<Text> {
  Linux.variables().map(variable => system.decode_file_name(variable))
}

// Returns once every descendant has ended. A cancel or the timeout kills them.
pub fn run(job: Job) -> Trace {
  words = job.words.map(word => system.raw_name_bytes(word))
  input = system.raw_name_bytes(if job.is_list_on_stdin { job.list.copied } else { "" })
  folder = system.raw_name_bytes(job.folder)
  variables = job.variables.map(variable => system.raw_name_bytes(variable))
  script = Linux.start(words, folder, variables, input)
  var tracer = Tracer {
    script,
    watch: Watch.new(job.list),
    pipes: Pipes.new(Process.pid(), folder),
  }

  started = Clock.monotonic()
  var last_tick = started
  while Linux.wait() is some(events) {
    for event in events { tracer.handle(event) }

    now = Clock.monotonic()
    if now - last_tick >= tick {
      tracer.tend(is_overdue: job.timeout is some(timeout) and now - started >= timeout)
      last_tick = Clock.monotonic()  // However long that took, the script gets a whole tick.
    }
  }

  (pipe_accounts, pipe_loops) = tracer.pipes.finish(tracer.processes.family)
  Trace {
    family: tracer.processes.family,
    accounts: tracer.watch.finish() + pipe_accounts,
    pipe_loops,
    has_seen_real_list: tracer.watch.has_seen_real_list,
    ending: tracer.ending else panic("the script is our child, so its end is reported"),
    // Ctrl-C reaches the script too, which may have ended before the next tick.
    was_stopped: tracer.is_stopping or is_canceled(),
  }
}

// A signal only cancels us when other tasks get to run.
fn is_canceled() -> Bool {
  _ = tasks.sleep(0s)
  tasks.is_canceled()
}

fn Tracer.tend(edit self, is_overdue: Bool) {
  @watch.close_unused(@processes.running)
  @pipes.admit_waiting()
  @pipes.close_unused(@processes.running, @processes.family)
  if is_overdue or is_canceled() { @is_stopping = true }

  if @is_stopping {
    for task, _ in @processes.running { Linux.kill(task) }
  } else if @ending is not none and not @processes.running.is_empty() and not @has_said_waiting {
    @has_said_waiting = true
    io.print_error(
      "who-ate-the-input: waiting for the script's background jobs (Ctrl-C stops them)"
    )
  }
}

fn Tracer.handle(edit self, event: Event) {
  task = event.task
  if event.stop is not :executed(_) | :ended(_) { @meet(task, creator: none) }

  match event.stop {
    :entering(request) => @enter(task, request)
    :locking => {
      @watch.close_unused(@processes.running)
      Linux.resume(task, 0)
    }
    :checkpoint => {
      @pipes.check()
      Linux.resume(task, 0)
    }
    :leaving(returned) => {
      @leave(task, returned)
      Linux.resume(task, 0)
    }
    :forked(child) => {
      @meet(child, creator: task)
      Linux.resume(task, 0)
    }
    :executed(former_task) => {
      @leave(task, none)  // The thread that had this id may have been in a call.
      @note_exec(task, former_task, command.of(task))
      Linux.resume(task, 0)
    }
    :refused => {
      @leave(task, none)
      if command.after_refusal(task) is some(script) { @note_exec(task, task, script) }
      Linux.resume(task, 0)
    }
    :signaled(signal) => Linux.resume(task, signal)
    :suspended => Linux.leave_suspended(task)
    :other => Linux.resume(task, 0)
    :ended(ending) => {
      @leave(task, none)
      @processes.forget(task)
      if task == @script and @ending is none { @ending = ending }
    }
  }
}

fn Tracer.meet(edit self, task: TaskId, creator: TaskId?) {
  if @processes.meet(task, creator) is some((parent, fork)) { @pipes.note_fork(parent, fork) }
}

// Resumes the task, now or when it's its turn.
fn Tracer.enter(edit self, task: TaskId, request: Request) {
  program = @processes.running.get(task) else return  // It was killed before we met it.
  if @pipes.enter(task, program, request) { return }
  if request.source is some(descriptor) and request.kind is some(kind) {
    @processes.note_read(task, descriptor)
    @watch.enter(Call { task, program, kind, descriptor }, @processes.running)
  } else {
    Linux.resume(task, 0)
  }
}

fn Tracer.leave(edit self, task: TaskId, returned: Int?) {
  @pipes.leave(task, returned, @watch, @processes.running)
  @watch.leave(task, returned)
}

fn Tracer.note_exec(edit self, task: TaskId, former_task: TaskId, started: Command) {
  inlets = @watch.inlets(task) + @pipes.inlets(task)
  program = @processes.note_exec(task, former_task, started, inlets)
  @watch.note_exec(task, program)
  @pipes.note_exec(program, inlets)
}
