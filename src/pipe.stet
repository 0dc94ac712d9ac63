// Measures one pipe around each system call that uses it, in case it's followed or comes to be.
import ./family { Family }
import ./flow { Flow }
import ./habits { Habits }
import ./ledger { ProgramId }
import ./linux { Buffer, Linux, Pin, PipeId, TaskId }
import ./meter { Account, Call, FollowedPipe }
import ./opening { Opening }
import ./overflow { Overflow }
import ./proc

// How much of a pipe's text is kept in memory, and copied from one write.
pub const text_limit = 8 * 1024 * 1024

pub type Pipe {
  pub readonly id: PipeId,
  pub last_holder: (TaskId, Int),  // a task, and its descriptor for either end
  pub readonly first_read: MonotonicTime? = none,
  pub readonly habits: Habits = Habits.new(),
  flow: Flow = Flow.new(),
  overflow: Overflow = Overflow.new(),
  waiting: Deque<Call> = Deque(),
  pin: Pin? = none,  // This reaches the pipe even if all who hold it are private.
}

pub fn Pipe.new(id: PipeId, holder: (TaskId, Int)) -> Pipe { Pipe { id, last_holder: holder } }

pub fn Pipe.note_holder(edit self, program: ProgramId) { @flow.note_holder(program) }

// Resumes the caller when it's its turn.
pub fn Pipe.begin_read(edit self, call: Call) {
  @waiting.push_back(call)
  @admit_waiting()
}

// Reads take turns, so that their order is known. But nobody is kept behind one that may be waiting
// for another process, since a task that we keep can't get a signal or be told that there's
// nothing.
pub fn Pipe.admit_waiting(edit self) {
  claim if succeeds and not @waiting.is_empty() {
    @flow.has_quick_read() and last Linux.count_unread returned some(unread) and unread > 0
  }

  while @waiting.pop_front() is some(call) {
    if @flow.has_quick_read()
        and Linux.count_unread(call.task, call.descriptor, @id) is some(unread)
        and unread > 0 {
      @waiting.push_front(call)
      return
    }

    @catch_up(call.task, call.descriptor)
    @flow.begin_read(call)
    Linux.resume(call.task, 0)
  }
}

// Records that the caller is back from its read, or will never be.
pub fn Pipe.end_read(edit self, call: Call, returned: Size?, buffers: [Buffer]) {
  if returned is some(size) {
    now = Clock.monotonic()
    @first_read = @first_read else now
    asked_for_one = buffers.sum(buffer => min(buffer.size, 2)) == 1
    @habits.note_read(call.program, asked_for_one, size, now)
  }

  @waiting.retain(other => other.task != call.task)
  @flow.end_read(call.task, returned, Linux.read_memory(call.task, buffers, returned else 0))
  @catch_up(call.task, call.descriptor)
  @admit_waiting()
}

pub fn Pipe.upcoming(self, size: Size) -> [u8] { @flow.transcript.upcoming(size) }

// A write is never kept waiting.
pub fn Pipe.begin_write(edit self, task: TaskId) { @flow.begin_write(task) }

pub fn Pipe.end_write(edit self, task: TaskId, descriptor: Int, size: Size, text: [u8]) {
  @flow.end_write(task, size, text)
  @catch_up(task, descriptor)
}

// Checks the calls' results against what the pipe holds, by a stopped task's descriptor.
fn Pipe.catch_up(edit self, task: TaskId, descriptor: Int) {
  if not @flow.is_still() { return }
  @settle(
    if @flow.expected() == 0 { 0 } else { Linux.count_unread(task, descriptor, @id) else return }
  )

  if @flow.lacks_text() { @flow.note_unread(Linux.peek(task, descriptor, @id)) }
}

pub fn Pipe.pin_by(edit self, task: TaskId, descriptor: Int) {
  if @pin is none { @pin = Linux.pin(task, descriptor) }
}

// Looks for bytes that have gone unseen, in case no call that we can see comes after them.
pub fn Pipe.check(edit self) {
  if @flow.is_still() and @flow.expected() > 0 and @count_by_pin() is some(unread) {
    @settle(unread)
  }
}

pub fn Pipe.has_reader(self) -> Bool { @count_by_pin() is not none }

fn Pipe.count_by_pin(self) -> Size? { Linux.count_pinned(try @pin, @id) }

fn Pipe.settle(edit self, unread: Size) {
  @flow.settle(unread)
  if @first_read is none and @flow.taken > 0 { @first_read = Clock.monotonic() }
}

// `tasks` has every live task, and `folder` is where text can be put aside.
pub fn Pipe.save_memory(
  edit self,
  tasks: Map<TaskId, ProgramId>,
  folder: [u8],
  limit: Size = text_limit,
) {
  text = @flow.shed_over(limit) else return
  @overflow.add(text, may_be_stolen: @has_rival(tasks), folder: folder)
}

// Whether anybody but its only reader has tried to read it, or could yet come back for more.
fn Pipe.has_rival(self, tasks: Map<TaskId, ProgramId>) -> Bool {
  reader = @flow.sole_reader() else return true
  tasks.any((task, program) => {
    program != reader and proc.pipe_ends(task).any(((_, end)) => end.pipe == @id and end.can_read)
  })
}

// Returns an account if the pipe was followed, and the report has something to say about it.
pub fn Pipe.close(take self, fed_by: ProgramId?, family: Family) -> Account? {
  claim if succeeds and result is some(account) {
    fed_by is not none
      and account.pipe?.feeder == fed_by
      and account.pipe?.id == @id
      and account.opening.ledger.passed() == old @flow.taken
      and is_worth_describing(account.opening, family)
  }

  // A followed pipe is only left out if it has nothing to report.
  claim if succeeds and result is none and fed_by is not none {
    any is_notable(opening, _) returned _ {
      opening.ledger.passed() == old @flow.taken and not is_worth_describing(opening, family)
    }
  }

  if @pin is some(pin) { Linux.unpin(pin) }
  @settle(@flow.expected())  // What was never read went with the pipe.
  if fed_by is some(feeder) and is_notable(@flow.opening, family) {
    var text = @overflow.into_text()
    text.append(@flow.transcript.into_text())
    return Account(@flow.opening, text, FollowedPipe { id: @id, feeder })
  }

  @overflow.discard()
  none
}

spec fn is_worth_describing(opening: Opening, family: Family) -> Bool {
  opening.has_theft(family)
    or opening.is_handed_on(family)
    or any span in opening.ledger.spans { span.owner is :uncertain(_) }
}

fn is_notable(opening: Opening, family: Family) -> Bool {
  claim result == is_worth_describing(opening, family)

  not opening.thefts(family).is_empty() or opening.has_doubt() or opening.was_handed_on(family)
}
