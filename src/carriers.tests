type Choice = Int where 0 <= it <= 5
type Inode = u64 where it <= 2
type Step = fork(Choice) | exec | read_list(Choice) | read(Choice, Inode) | write(Choice, Inode)

// Each program remembers all that it has read, and a fork starts with its parent's memories.
data Memory { has_read_list: Bool = false, pipes: List<Inode> = [] }

fn Memory.has_list(self, feeders: Map<Inode, Int>) -> Bool {
  @has_read_list or @pipes.any(pipe => feeders.has(pipe))
}

test "agrees with a model that asks what each program has read" (steps: List<Step>) {
  var carriers = Carriers.new(), memories: List<Memory> = [Memory {}], feeders = Map<Inode, Int>()
  for step in steps {
    index = match step {
      :fork(choice) | :read_list(choice) | :read(choice, _) | :write(choice, _) =>
        choice % memories.size
      :exec => 0
    }

    match step {
      :fork(_) => {
        carriers.note_fork(ProgramId(index), ProgramId(memories.size))
        memories.push(memories[index])
      }
      :exec => memories.push(Memory {})
      :read_list(_) => {
        carriers.note_list_read(ProgramId(index))
        memories[index].has_read_list = true
      }
      :read(_, inode) => {
        carriers.note_pipe_read(ProgramId(index), PipeId { inode })
        memories[index].pipes.push(inode)
      }
      :write(_, inode) => {
        carriers.note_write(ProgramId(index), PipeId { inode })
        if memories[index].has_list(feeders) and not feeders.has(inode) { feeders[inode] = index }
      }
    }

    for id, memory in memories {
      expect carriers.has_list(ProgramId(id)) == memory.has_list(feeders)
    }

    for inode in [Inode(0), 1, 2] {
      expect carriers.feeder_of(PipeId { inode }) == feeders.get(inode).map(id => ProgramId(id))
    }
  }
}

test "a reader that came before the list did has it from then on, and so does its subshell" {
  [sort, reader, subshell] = [0, 1, 2].map(id => ProgramId(id)) else panic("there are three")
  pipe = PipeId { inode: 1 }
  var carriers = Carriers.new()
  carriers.note_pipe_read(reader, pipe)
  carriers.note_fork(reader, subshell)
  expect not carriers.has_list(reader)
  carriers.note_list_read(sort)
  carriers.note_write(sort, pipe)
  expect carriers.has_list(reader) and carriers.has_list(subshell)
}
