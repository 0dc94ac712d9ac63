// Puts what came out of one pipe in order. A pipe has no position, so the reads' results make one.
import ./ledger { Doubt, Owner, ProgramId }
import ./linux { TaskId }
import ./meter { Call }
import ./opening { Opening }
import ./transcript { Transcript }

// A finished try at reading, or several in a row by one program.
data Turn { call: Call, size: Size, doubt: Doubt?, found_nothing: Bool }

// A read that's under way. The turns from `first_turn` on have ended since it began.
data Reading { call: Call, first_turn: Size }

pub type Flow {
  pub readonly opening: Opening = Opening.new(),
  pub readonly taken: Size = 0,  // how many bytes have been read
  written: Size = 0,
  pub readonly transcript: Transcript = Transcript.new(),
  turns: List<Turn> = [],  // These aren't in the opening yet, since they may turn out uncertain.
  reading: List<Reading> = [],
  writing: List<TaskId> = [],
  has_writers_overlapped: Bool = false,  // since no write was last under way
  has_been_tried: Bool = false,
}
  // Every byte that was read is in the opening, which gives it one owner, or is on its way there.
  claim @opening.ledger.position == @opening.ledger.passed()
  claim @opening.ledger.passed() + @turns.sum(turn => turn.size) == @taken
  claim every turn in @turns { turn.size == 0 or not turn.found_nothing }

pub fn Flow.new() -> Flow { Flow {} }

// As with an opening, holders count from the first try at reading.
pub fn Flow.note_holder(edit self, program: ProgramId) {
  if @has_been_tried { @opening.note_holder(program) }
}

pub fn Flow.begin_read(edit self, call: Call) {
  @has_been_tried = true
  @reading.push(Reading { call, first_turn: @turns.size })
}

// Records that the task's read is over. `returned` is none if it failed, and `text` is as much as
// could be seen of what it got.
pub fn Flow.end_read(edit self, task: TaskId, returned: Size?, text: [u8]) {
  require text.size <= (returned else 0)

  // All that the read got is counted.
  claim if (old @reading).any(reading => reading.call.task == task) {
    @taken == old @taken + (returned else 0)
  }

  index = @reading.find_where(reading => reading.call.task == task) else return
  Reading { call, first_turn } = @reading.remove(index)
  size = returned else 0
  @taken += size
  @transcript.note_taken(size, text)

  // Calls that overlap may be reported in any order.
  var turn = Turn { call, size, doubt: none, found_nothing: returned == 0 }
  if size > 0 and @turns[first_turn..].any(other => other.size > 0) {
    @transcript.note_disorder()
    turn.doubt = :overlap
    for edit other in @turns[first_turn..] { other.doubt = :overlap }
  }

  if @reading.is_empty() and edit @turns.last() is some(last) and last.is_like(turn) {
    last.size += size
  } else {
    // Whoever found the end meanwhile did so after these bytes had gone.
    latecomers = @turns[first_turn..].filter(other => size > 0 and other.found_nothing)
    @turns.push(turn)
    @turns.append(latecomers)
  }
}

fn Turn.is_like(self, other: Turn) -> Bool { self == Turn { ..other, size: @size } }

// Whether a read is under way that will end at once if the pipe has bytes.
pub fn Flow.has_quick_read(self) -> Bool {
  @reading.any(reading => not reading.call.kind.may_wait())
}

pub fn Flow.begin_write(edit self, task: TaskId) {
  @has_writers_overlapped = not @writing.is_empty()
  @writing.push(task)
}

// `text` is as much as could be seen of the `size` bytes that went in.
pub fn Flow.end_write(edit self, task: TaskId, size: Size, text: [u8]) {
  if not @has_writers_overlapped { @transcript.note_sent(@written, text) }
  @writing.retain(writer => writer != task)
  @written += size
}

// Whether no call is under way. Only then do the calls' results say what the pipe should hold.
pub fn Flow.is_still(self) -> Bool { @reading.is_empty() and @writing.is_empty() }

// How many bytes were seen to go in, and not to come out.
pub fn Flow.expected(self) -> Size { max(@written - @taken, 0) }

// Returns the program that has been the only one to try to read, if every byte is sure to be its
// own.
pub fn Flow.sole_reader(self) -> ProgramId? {
  readers = @opening.readers()
    + @turns.map(turn => turn.call.program)
    + @reading.map(reading => reading.call.program)
  first = try readers.first()
  if readers.all(reader => reader == first) and not @opening.has_doubt() { first } else { none }
}

pub fn Flow.shed_over(edit self, limit: Size) -> List<u8>? { @transcript.shed_over(limit) }

// Whether the pipe holds bytes whose text we don't know.
pub fn Flow.lacks_text(self) -> Bool { @transcript.known_end() < @written }

// `text` is what the pipe holds, unless somebody that we can't see has just been at it.
pub fn Flow.note_unread(edit self, text: [u8]) {
  if text.size == @expected() { @transcript.note_sent(@taken, text) }
}

// Enters the turns in the opening, given that the pipe holds `unread` bytes. If some have gone
// unseen, there's no telling where among the turns that was.
pub fn Flow.settle(edit self, unread: Size) {
  require @is_still()

  // Each byte that was seen to come out, or went in and is no longer there, now has an owner.
  claim @opening.ledger.passed() == @taken == max(old @taken, old @written - unread)

  // Bytes only go to a program that read, and then only if none are missing.
  claim before Opening.move_to(_, _, mover) {
    mover is :uncertain(_)
      or (old @written - unread <= old @taken
        and any turn in old @turns { mover == :reader(turn.call.program) and turn.doubt is none })
  }

  unseen = max(@expected() - unread, 0)
  for at, turn in @turns {
    invariant @opening.ledger.position == @opening.ledger.passed()
    invariant @opening.ledger.passed() + @turns[at..].sum(later => later.size) == @taken

    owner: Owner = match turn.doubt {
      some(doubt) => :uncertain(doubt)
      none if unseen > 0 => :uncertain(:unconfirmed)
      none => :reader(turn.call.program)
    }

    @opening.note_read(turn.call.program, turn.call.descriptor)
    @opening.move_to(@opening.ledger.position + turn.size, owner)
  }

  @turns.clear()
  @taken += unseen
  @opening.move_to(@taken, :uncertain(:unseen))
  @transcript.note_taken(unseen, [])

  // A writer may have gone unseen too, and then the others' bytes aren't where we thought.
  if @taken + unread > @written { @transcript.forget_sent() }
  @written = @taken + unread
  @transcript.keep()
}
