// The programs that the script ran, and which started which.
import ./ledger { ProgramId }

// `name` is a whole file name, without its folder. A fork, such as a subshell, has the name and the
// command of the program that it's a copy of.
pub data Program { name: Text, command: Text, is_fork: Bool, parent: ProgramId? }

pub type Family { programs: List<Program> = [] }

pub fn Family.new() -> Family { Family {} }

pub fn Family.get(self, id: ProgramId) -> read Program { @programs[Int(id)] }

// Records that `parent` was replaced by another program, or with none, that the script started.
pub fn Family.add_exec(edit self, parent: ProgramId?, name: Str, command: Str) -> ProgramId {
  @add(Program { name, command, is_fork: false, parent })
}

pub fn Family.add_fork(edit self, parent: ProgramId) -> ProgramId {
  @add(Program { ..@get(parent), is_fork: true, parent })
}

fn Family.add(edit self, take program: Program) -> ProgramId {
  id = ProgramId(@programs.size)
  @programs.push(program)
  id
}

// The programs that led to this one, nearest first.
pub fn Family.ancestors(self, id: ProgramId) -> List<ProgramId> {
  var found = List<ProgramId>(), next = @get(id).parent
  while next is some(ancestor) {
    found.push(ancestor)
    next = @get(ancestor).parent
  }

  found
}

// What a report calls the program.
pub fn Family.label(self, id: ProgramId) -> Text {
  program = @get(id)
  if program.is_fork { "a subshell of {program.name}" } else { program.name }
}
