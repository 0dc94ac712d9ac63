// Decides who made a jump of the position, from what was measured around one system call.
import ./ledger { Owner, ProgramId }

// The kinds of system call that use a position. Linux doesn't count a splice as reading. A skip is
// a seek by that distance from the position, and a tell only asks where the position is.
pub type CallKind = read | send | splice | seek | skip(Int) | tell

// Whether the call can wait for another process, as it does to write to a full pipe.
pub fn CallKind.may_wait(self) -> Bool { self is :send | :splice }

pub data Evidence {
  kind: CallKind,
  before: Size,     // the position as the call began
  after: Size,      // the position as it ended
  counted: Int?,    // how much the caller's read counter grew, if that could be read
  returned: Int?,   // the call's result, if it succeeded
  was_alone: Bool,  // whether no other call was using the position meanwhile
}

pub fn owner_of_jump(caller: ProgramId, evidence: Evidence) -> Owner {
  claim result is :uncertain(_) or result == :reader(caller)
  claim if not evidence.was_alone { result is :uncertain(_) }
  claim if evidence.was_alone and evidence.kind is :read | :send {
    (result == :reader(caller)) == (evidence.counted == evidence.after - evidence.before)
  }

  // A splice has to have returned the size of the jump, and a seek the position that it ended at.
  claim if evidence.was_alone and evidence.kind is :splice {
    (result == :reader(caller))
      == (evidence.returned is some(size) and evidence.before + size == evidence.after)
  }

  claim if evidence.was_alone and evidence.kind is :seek {
    (result == :reader(caller)) == (evidence.returned is some(offset) and offset == evidence.after)
  }

  // A skip is never charged with a jump that's longer than it asked for, or goes the other way.
  // The end of the list may make it shorter.
  claim if evidence.was_alone and evidence.kind is :skip(distance) {
    (result == :reader(caller))
      == (evidence.returned == evidence.after
        and evidence.before + min(distance, 0)
          <= evidence.after
          <= evidence.before + max(distance, 0))
  }

  // A caller that read nothing, or whose seek failed, isn't blamed for a jump.
  claim if evidence.after > evidence.before
      and (evidence.counted else 0) == 0
      and (evidence.returned else 0) == 0 {
    result is :uncertain(_)
  }

  // Nor is one that only asked for the position, though its answer matches.
  claim if evidence.kind is :tell { result is :uncertain(_) }

  if not evidence.was_alone { return :uncertain(:overlap) }

  jump = evidence.after - evidence.before
  is_confirmed = match evidence.kind {
    :read | :send => evidence.counted == jump
    :splice => evidence.returned == jump
    :seek => evidence.returned == evidence.after
    :skip(distance) =>
      evidence.returned == evidence.after and min(distance, 0) <= jump <= max(distance, 0)
    :tell => return :uncertain(:unseen)
  }

  if is_confirmed { :reader(caller) } else { :uncertain(:unconfirmed) }
}
