// Runs the script, and follows it and all its descendants from one system call to the next.
import system
import ./family { Family }
import ./linux { Ending, Event, Linux, TaskId }
import ./processes { Processes }

// `folder` is a full path.
pub data Job { words: List<Text>, folder: Text }

pub data Trace { family: Family, ending: Ending }

type Tracer { script: TaskId, processes: Processes = Processes.new(), ending: Ending? = none }

pub fn run(job: Job) -> Trace {
  words = job.words.map(word => system.raw_name_bytes(word))
  var tracer = Tracer { script: Linux.start(words, system.raw_name_bytes(job.folder), []) }
  while Linux.wait() is some(events) {
    for event in events { tracer.handle(event) }
  }

  ending = tracer.ending else panic("the script is our child, so its end is reported")
  Trace { family: tracer.processes.family, ending }
}

fn Tracer.handle(edit self, event: Event) {
  task = event.task
  if event.stop is not :executed(_) | :ended(_) { @processes.meet(task, creator: none) }

  match event.stop {
    :entering(_, _) | :leaving(_) | :other => Linux.resume(task, 0)
    :forked(child) => {
      @processes.meet(child, creator: task)
      Linux.resume(task, 0)
    }
    :executed(former_task) => {
      @processes.note_exec(task, former_task)
      Linux.resume(task, 0)
    }
    :signaled(signal) => Linux.resume(task, signal)
    :suspended => Linux.leave_suspended(task)
    :ended(ending) => {
      @processes.forget(task)
      if task == @script and @ending is none { @ending = ending }
    }
  }
}
