// How each program reads one pipe, which tells a loop from a command that only takes data.
import ./family { Family }
import ./ledger { ProgramId }
import ./linux { PipeId }

data Habit {
  first_read: MonotonicTime,
  bytes: Int = 0,
  is_bytewise: Bool = true,
  has_found_end: Bool = false,
}

pub type Habits { by_program: Map<ProgramId, Habit> = Map() }

// A program that read a pipe one byte at a time until it found the end, as the shell's read does.
pub data PipeLoop { program: ProgramId, pipe: PipeId, bytes: Int, first_read: MonotonicTime }

pub fn Habits.new() -> Habits { Habits {} }

// Records a read that succeeded.
pub fn Habits.note_read(
  edit self,
  program: ProgramId,
  asked_for_one: Bool,
  got: Size,
  now: MonotonicTime,
) {
  edit habit = @by_program.get_or_insert(program, Habit { first_read: now })
  habit.bytes += got
  if not asked_for_one { habit.is_bytewise = false }
  if got == 0 { habit.has_found_end = true }
}

// In `while line=$(next)`, the subshell that finds the end has had no byte, but its run has. A
// command that comes to a pipe that others have emptied hasn't read it.
pub fn Habits.loops(self, pipe: PipeId, family: Family) -> List<PipeLoop> {
  claim every found in result {
    not family.is_plain_command(found.program)
      and @by_program.get(found.program) is some(habit)
      and habit.is_bytewise
      and habit.has_found_end
      and found.bytes == habit.bytes
  }

  claim every program, habit in @by_program {
    if habit.is_bytewise
        and habit.has_found_end
        and habit.bytes > 0
        and not family.is_plain_command(program) {
      any found in result { found.program == program }
    }
  }

  bytewise = @by_program.filter((id, habit) => habit.is_bytewise and not family.get(id).is_plain)
  runs = Set.of(bytewise.filter_map((id, habit) => {
    if habit.bytes > 0 { family.get(id).run } else { none }
  }))

  bytewise.filter_map((program, habit) => {
    if not (habit.has_found_end and runs.has(family.get(program).run)) { return none }
    PipeLoop { program, pipe, bytes: habit.bytes, first_read: habit.first_read }
  })
}
