// Measures one file position before and after each system call that uses it.
import ./evidence { CallKind, Evidence }
import ./ledger { Owner, ProgramId }
import ./linux { Borrowed, Linux, PipeId, TaskId }
import ./opening { Opening }
import ./proc

// A system call that a stopped task is about to make.
pub data Call { task: TaskId, program: ProgramId, kind: CallKind, descriptor: Int }

data Running { call: Call, position: Size, bytes_read: Int?, is_alone: Bool }

// `feeder` is the first program that wrote to the pipe while it had the list.
pub data FollowedPipe { id: PipeId, feeder: ProgramId }

// What happened to an opening, and the bytes that were there to read. A followed pipe counts as an
// opening, whose bytes are those that were read from it.
pub type Account {
  pub readonly opening: Opening,
  pub readonly contents: Frozen<List<u8>>,
  pub readonly pipe: FollowedPipe? = none,
}
  // Every byte that was passed is there to show, if the opening was shared.
  claim @opening.ledger.passed() <= @contents.size or @opening.sole_user() is not none

pub fn Account.new(
  take opening: Opening,
  take contents: List<u8>,
  pipe: FollowedPipe? = none,
) -> Account {
  require opening.ledger.passed() <= contents.size

  Account { opening, contents: Frozen.of(contents), pipe }
}

// A script may look something up in the list for each of its lines. So we don't keep the bytes of
// an opening that can't have lost any, and the others share `latest` while the list stays the same.
pub fn Account.save_memory(edit self, edit latest: Frozen<List<u8>>) {
  claim identical(@opening, old @opening) and @pipe == old @pipe
  claim @contents.value == (old @contents).value or @opening.sole_user() is not none

  if @opening.sole_user() is not none {
    @contents = Frozen.of([])
  } else if @contents.value == latest.value {
    @contents = latest
  } else {
    latest = copy @contents
  }
}

pub type Meter {
  pub readonly file: Borrowed,
  opening: Opening = Opening.new(),
  contents: List<u8> = [],
  running: List<Running> = [],
  waiting: Deque<Call> = Deque(),
}
  claim @opening.ledger.passed() <= @contents.size

  // Calls that overlap are all marked.
  claim @running.size <= 1 or every running in @running { not running.is_alone }

pub fn Meter.new(file: Borrowed) -> Meter { Meter { file } }

pub fn Meter.note_holder(edit self, program: ProgramId) { @opening.note_holder(program) }

pub fn Meter.is_busy(self) -> Bool { not @running.is_empty() }

pub fn Meter.is_used_by(self, task: TaskId) -> Bool {
  @running.any(running => running.call.task == task)
}

// The bytes that the task's call has just passed, if nobody else's may have come first.
pub fn Meter.passed_by(self, task: TaskId, size: Size) -> [u8]? {
  running = try @running.first_where(running => running.call.task == task and running.is_alone)
  @contents.slice(running.position, running.position + size)
}

// Resumes the caller when it's its turn.
pub fn Meter.enter(edit self, call: Call) {
  // Nobody gets a byte for a call that hasn't been made yet.
  claim before Opening.move_to(_, _, mover) { mover is :uncertain(_) }

  @waiting.push_back(call)
  @admit_waiting()
}

// Records that `task` is back from a system call, or will never be. It may have been any call.
pub fn Meter.leave(edit self, task: TaskId, returned: Int?) {
  // Only the program whose call has ended can get bytes, and only if the evidence says so.
  claim before Opening.move_to(_, position, mover) {
    mover is :uncertain(_) or any evidence.owner_of_jump(caller, measured) returned owner {
      owner == mover and measured.after == position and any running in old @running {
        running.call.task == task
          and running.call.program == caller
          and running.call.kind == measured.kind
          and running.position == measured.before
          and running.is_alone == measured.was_alone
      }
    }
  }

  // A call that was being measured is always judged, so a theft can't pass as a doubt.
  claim if succeeds and (old @running).any(running => running.call.task == task) {
    last evidence.owner_of_jump returned owner and Opening.move_to(mover: owner) called
  }

  @waiting.retain(call => call.task != task)
  index = @running.find_where(running => running.call.task == task) else return
  @finish(@running.remove(index), returned)
  @admit_waiting()
}

pub fn Meter.close(take self) -> Account {
  claim before Opening.move_to(_, _, mover) { mover is :uncertain(_) }

  // The account goes as far as the position did, or else to the end of the list.
  claim if succeeds {
    last Linux.position(@file) returned position
      and result.opening.ledger.passed() >= min(position, result.contents.size)
  }

  @catch_up()
  Linux.give_up(@file)
  Account { opening: @opening, contents: Frozen.of(@contents) }
}

// Calls take turns, so that each jump has one cause. But nobody is kept behind a call that may be
// waiting for another process, or the script could deadlock.
fn Meter.admit_waiting(edit self) {
  while @running.all(running => running.call.kind.may_wait()) {
    @start(@waiting.pop_front() else return)
  }
}

fn Meter.start(edit self, call: Call) {
  // Each try at reading counts as its caller coming back for more, and nothing else does.
  claim before Opening.note_read(_, program, _) {
    program == call.program and call.kind is :read | :send | :splice
  }

  claim if succeeds and call.kind is :read | :send | :splice {
    every span in @opening.ledger.spans { @opening.has_read_after(call.program, span) }
  }

  @catch_up()
  if call.kind is :seek | :skip(_) | :tell {
    @opening.note_seek(call.program, call.descriptor)
  } else {
    @opening.note_read(call.program, call.descriptor)
  }

  for edit other in @running { other.is_alone = false }
  @running.push(Running {
    call,
    position: @opening.ledger.position,
    bytes_read: proc.bytes_read(call.task),
    is_alone: not @is_busy(),
  })

  Linux.resume(call.task, 0)
}

fn Meter.finish(edit self, running: Running, returned: Int?) {
  // What the evidence says is what's recorded.
  claim if succeeds {
    last evidence.owner_of_jump returned owner and Opening.move_to(mover: owner) called
  }

  after = @measure()
  measured = Evidence {
    kind: running.call.kind,
    before: running.position,
    after,
    counted: growth(running.bytes_read, proc.bytes_read(running.call.task)),
    returned: returned.map(offset => min(offset, @contents.size)),
    was_alone: running.is_alone,
  }

  @opening.move_to(after, evidence.owner_of_jump(running.call.program, measured))
}

fn growth(before: Int?, after: Int?) -> Int? { (try after) - (try before) }

// Accounts for any jump since the last measurement, which no finished call explains.
fn Meter.catch_up(edit self) {
  @opening.move_to(@measure(), Owner.uncertain(if @is_busy() { :overlap } else { :unseen }))
}

// Returns the position. A seek can take it beyond the end, but passes no bytes there.
//
// The bytes are kept as they appear, since a script may empty its list when it's done.
fn Meter.measure(edit self) -> Size {
  position = Linux.position(@file)
  @contents.append(Linux.read_from(@file, @contents.size))
  min(position, @contents.size)
}
