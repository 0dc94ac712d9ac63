// Which programs have the list, and so which pipes are followed.
import ./ledger { ProgramId }
import ./linux { PipeId }

pub type Carriers {
  programs: Set<ProgramId> = Set(),
  feeders: Map<PipeId, ProgramId> = Map(),

  // For each pipe that isn't followed yet, those who would have the list if it were.
  early_readers: Map<PipeId, Set<ProgramId>> = Map(),
}

pub fn Carriers.new() -> Carriers { Carriers {} }

pub fn Carriers.has_list(self, program: ProgramId) -> Bool { @programs.has(program) }

// The first program that wrote to the pipe while it had the list. With none, it isn't followed.
pub fn Carriers.feeder_of(self, pipe: PipeId) -> ProgramId? { @feeders.get(pipe) }

pub fn Carriers.note_list_read(edit self, program: ProgramId) { @programs.add(program) }

pub fn Carriers.note_pipe_read(edit self, program: ProgramId, pipe: PipeId) {
  if @feeders.has(pipe) {
    @programs.add(program)
  } else {
    @early_readers.get_or_insert(pipe, Set()).add(program)
  }
}

pub fn Carriers.note_fork(edit self, parent: ProgramId, fork: ProgramId) {
  if @has_list(parent) { @programs.add(fork) }
  for _, edit readers in @early_readers {
    if readers.has(parent) { readers.add(fork) }
  }
}

pub fn Carriers.note_write(edit self, program: ProgramId, pipe: PipeId) {
  // A pipe is followed once a program that has the list writes to it, and keeps that first name.
  claim @feeder_of(pipe)
    == ((old self).feeder_of(pipe) else if (old self).has_list(program) { program } else { none })
  claim every other: PipeId {
    other == pipe or @feeder_of(other) == (old self).feeder_of(other)
  }

  if @feeders.has(pipe) or not @has_list(program) { return }
  @feeders[pipe] = program
  if @early_readers.swap_remove(pipe) is some(readers) { @programs.add_all(readers) }
}

// Call this once nobody holds the pipe.
pub fn Carriers.forget(edit self, pipe: PipeId) {
  @feeders.swap_remove(pipe)
  @early_readers.swap_remove(pipe)
}
