// Measures one pipe around each system call that uses it, in case it's followed or comes to be.
import ./family { Family }
import ./flow { Flow }
import ./habits { Habits }
import ./ledger { ProgramId }
import ./linux { Buffer, Linux, PipeId, TaskId }
import ./meter { Account, Call, FollowedPipe }

pub type Pipe {
  pub readonly id: PipeId,
  pub last_holder: (TaskId, Int),  // a task, and its descriptor for either end
  pub readonly habits: Habits = Habits.new(),
  flow: Flow = Flow.new(),
  waiting: Deque<Call> = Deque(),
}

pub fn Pipe.new(id: PipeId, holder: (TaskId, Int)) -> Pipe { Pipe { id, last_holder: holder } }

pub fn Pipe.note_holder(edit self, program: ProgramId) { @flow.note_holder(program) }

// Resumes the caller when it's its turn.
pub fn Pipe.begin_read(edit self, call: Call) {
  @waiting.push_back(call)
  @admit_waiting()
}

// Reads take turns, so that their order is known. But nobody is kept behind one that may be waiting
// for another process, since a task that we keep can't get a signal or be told that there's
// nothing.
pub fn Pipe.admit_waiting(edit self) {
  while @waiting.pop_front() is some(call) {
    if @flow.has_quick_read()
        and Linux.count_unread(call.task, call.descriptor, @id) is some(unread)
        and unread > 0 {
      @waiting.push_front(call)
      return
    }

    @flow.begin_read(call)
    Linux.resume(call.task, 0)
  }
}

// Records that `task` is back from its read, or will never be. `now` puts reads in order.
pub fn Pipe.end_read(
  edit self,
  task: TaskId,
  program: ProgramId,
  returned: Size?,
  buffers: [Buffer],
  now: Int,
) {
  if returned is some(size) {
    @habits.note_read(
      program,
      asked_for_one: buffers.sum(buffer => min(buffer.size, 2)) == 1,
      got: size,
      now: now,
    )
  }

  @waiting.retain(call => call.task != task)
  @flow.end_read(task, returned, Linux.read_memory(task, buffers, returned else 0))
  if @flow.is_still() { @flow.settle() }
  @admit_waiting()
}

// Returns an account if the report has something to say about the pipe.
pub fn Pipe.close(take self, feeder: ProgramId, family: Family) -> Account? {
  opening = @flow.opening
  if opening.thefts(family).is_empty()
      and not opening.has_doubt()
      and not opening.was_handed_on(family) {
    return none
  }

  Account(opening, @flow.text, FollowedPipe { id: @id, feeder })
}
