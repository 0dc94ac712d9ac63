// The programs that the script ran, and which started which.
import ./ledger { ProgramId }
import ./linux { PipeId }

// `name` is a whole file name, without its folder. A fork, such as a subshell, has the name, the
// command and the run of the program that it's a copy of.
//
// One run of a script can take several programs, as when env starts its interpreter. They all have
// the script's name, and `run` is the first of them.
pub data Program {
  name: Text,
  command: Text,
  is_fork: Bool,
  is_plain: Bool,  // whether it's a command such as cat, or a fork of one
  parent: ProgramId?,
  run: ProgramId,
}

// A descriptor by which a program can read that pipe, or with none, the list.
pub data Inlet { pipe: PipeId?, descriptor: Int }

pub type Family {
  programs: List<Program> = [],
  pub readonly launchers: Set<ProgramId> = Set(),  // those that only helped to launch a script
  inherited: Map<ProgramId, List<Inlet>> = Map(),
}
  // A parent is older than its child, so nobody is above itself.
  claim every index, program in @programs {
    if program.parent is some(parent) { 0 <= Int(parent) < index }
  }

pub const first_program = ProgramId(0)

pub fn Family.new() -> Family { Family {} }

pub fn Family.get(self, id: ProgramId) -> read Program { @programs[Int(id)] }

// Records that `parent` was replaced by another program, or with none, that the script started.
pub fn Family.add_exec(
  edit self,
  parent: ProgramId?,
  name: Str,
  command: Str,
  is_plain: Bool = false,
) -> ProgramId {
  claim @has_added(result, parent, to: old self)

  @add(Program { name, command, is_fork: false, is_plain, parent, run: ProgramId(@programs.size) })
}

// Records that `parent` was replaced by the next program in the same run of its script.
pub fn Family.add_step(edit self, parent: ProgramId, command: Str) -> ProgramId {
  claim @has_added(result, parent, to: old self)

  @add(Program { ..@get(parent), command, is_fork: false, parent })
}

pub fn Family.add_fork(edit self, parent: ProgramId) -> ProgramId {
  claim @has_added(result, parent, to: old self)

  @add(Program { ..@get(parent), is_fork: true, parent })
}

fn Family.add(edit self, take program: Program) -> ProgramId {
  require program.parent is not some(parent) or 0 <= Int(parent) < @programs.size

  id = ProgramId(@programs.size)
  @programs.push(program)
  id
}

// Whether `id` is the only new program, and is a child of `parent`.
spec fn Family.has_added(self, id: ProgramId, parent: ProgramId?, to: Family) -> Bool {
  Int(id) == to.programs.size
    and @programs.last() is some(added)
    and added.parent == parent
    and @programs == to.programs + [added]
}

pub fn Family.note_inherited(edit self, id: ProgramId, take inlets: List<Inlet>) {
  if not inlets.is_empty() { @inherited[id] = inlets }
}

// The descriptors by which `victim` passed the pipe, or else the list, to the command that led to
// `thief`.
pub fn Family.passed_on(self, victim: ProgramId, thief: ProgramId, pipe: PipeId?) -> List<Int> {
  run = @get(victim).run
  command = @ancestors(thief).last_where(above => Int(@get(above).run) > Int(run)) else thief
  inlets = @inherited.get(command) else return []
  inlets.filter(inlet => inlet.pipe == pipe).map(inlet => inlet.descriptor)
}

pub fn Family.note_launcher(edit self, id: ProgramId) { @launchers.add(id) }

// Records that `interpreter` has begun the script, so all else that `first_step` led to was only
// launching it.
pub fn Family.note_launched(edit self, first_step: ProgramId, interpreter: ProgramId) {
  for index in Int(first_step)..@programs.size {
    id = ProgramId(index)
    if id != interpreter and (id == first_step or @ancestors(id).has(first_step)) {
      @launchers.add(id)
    }
  }
}

// Whether `above` is the program's parent, or its parent's parent, and so on.
pub spec fn Family.is_above(self, above: ProgramId, id: ProgramId) -> Bool {
  claim if result { Int(above) < Int(id) }
  decreases max(Int(id), 0)

  parent = @programs.get(Int(id))?.parent else return false
  parent == above or @is_above(above, parent)
}

// Whether `victim` loses what `taker` reads first. It's above the taker, or else it's part of a run
// that started the taker, as a subshell of the script is. A run's other parts share its reading.
pub spec fn Family.can_rob(self, taker: ProgramId, victim: ProgramId) -> Bool {
  @is_above(victim, taker)
    or (@run_of(victim) is some(run) and @is_above(run, taker) and @run_of(taker) != run)
}

pub spec fn Family.run_of(self, id: ProgramId) -> ProgramId? { @programs.get(Int(id))?.run }

// The programs that led to this one, nearest first.
pub fn Family.ancestors(self, id: ProgramId) -> List<ProgramId> {
  claim every other: ProgramId { result.has(other) == @is_above(other, id) }

  var found = List<ProgramId>(), next = @get(id).parent
  while next is some(ancestor) {
    invariant every other: ProgramId {
      @is_above(other, id)
        == (found.has(other) or (next is some(rest) and (rest == other or @is_above(other, rest))))
    }

    found.push(ancestor)
    next = @get(ancestor).parent
  }

  found
}

// The runs that led to this program, earliest first. A subshell is started by its own script.
pub fn Family.starters(self, id: ProgramId) -> List<ProgramId> {
  program = @get(id)
  @ancestors(id).reversed().filter(above => {
    @get(above).run == above and (program.is_fork or above != program.run)
  })
}

// The programs that we take for a loop if they read the list: the script that was given, the
// subshells, and those that started another command. A plain command is never one.
pub fn Family.likely_loops(self) -> Set<ProgramId> {
  claim every id in result { not @is_lone_command(id) and not @is_plain_command(id) }
  claim every id: ProgramId {
    if @is_script_or_subshell(id) { result.has(id) }
  }

  var found = Set<ProgramId>()
  for index, program in @programs {
    id = ProgramId(index)
    if program.is_fork or program.run == first_program { found.add(id) }
    if program.run == id and program.parent is some(parent) { found.add(@original_of(parent)) }
  }

  found.retain(id => not @get(id).is_plain)
  found
}

// The program that this one is a fork of, through any number of forks, or else itself.
fn Family.original_of(self, id: ProgramId) -> ProgramId {
  claim result == id or @programs.any(program => program.parent == result)

  var original = id
  while @get(original).is_fork and @get(original).parent is some(parent) { original = parent }
  original
}

// A command such as the cat in `cat list | …`: it isn't the given script, and it started nothing.
pub spec fn Family.is_lone_command(self, id: ProgramId) -> Bool {
  command = @programs.get(Int(id)) else return true
  not command.is_fork
    and (command.run != first_program or command.is_plain)
    and not @programs.any(program => program.parent == id)
}

pub spec fn Family.is_plain_command(self, id: ProgramId) -> Bool {
  @programs.get(Int(id)) is some(program) and program.is_plain
}

// The script that was given, or a subshell of any script.
pub spec fn Family.is_script_or_subshell(self, id: ProgramId) -> Bool {
  @programs.get(Int(id)) is some(program)
    and not program.is_plain
    and (program.is_fork or program.run == first_program)
}

// What a report calls the program.
pub fn Family.label(self, id: ProgramId) -> Text {
  claim @is_called(id, result)

  program = @get(id)
  if program.is_fork { "a subshell of {program.name}" } else { program.name }
}

pub spec fn Family.is_called(self, id: ProgramId, name: Str) -> Bool {
  @programs.get(Int(id)) is some(program)
    and name == if program.is_fork { "a subshell of " + program.name } else { program.name }
}
