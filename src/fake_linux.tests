// A kernel with one file in it, the list, and some pipes. Tests act as its tasks.
import ./linux { Borrowed, Buffer, Event, FileId, Linux, Pin, PipeEnd, PipeId, TaskId }

pub shared type FakeLinux {
  pub contents: List<u8>,
  pub positions: List<Int> = [],               // one for each opening
  pub openings: Map<(Int, Int), Int> = Map(),  // by task and descriptor
  pub counters: Map<Int, Int> = Map(),
  pub processes: Map<Int, Int> = Map(),  // for each task that's a thread of another
  pub resumed: List<Int> = [],
  pub borrowed: Int = 0,
  pub pinned: Int = 0,
  pub scratch: List<u8> = [],
  pub room: Size = 99,                         // for the scratch file
  pub pipes: Map<PipeId, List<u8>> = Map(),    // the bytes that are waiting in each
  pub ends: Map<(Int, Int), PipeEnd> = Map(),  // by task and descriptor
  pub memories: Map<Int, List<u8>> = Map(),    // what each task last read from a pipe, or wrote
}

const scratch_file = Borrowed { descriptor: -1 }

pub fn FakeLinux.new() -> FakeLinux { FakeLinux { contents: "a\nb\nc\nd\ne\nf\n".bytes } }

pub fn FakeLinux.open(edit self, task: Int, descriptor: Int) {
  @openings[(task, descriptor)] = @positions.size
  @positions.push(0)
}

pub fn FakeLinux.inherit(edit self, task: Int, parent: Int) {
  @openings[(task, 0)] = @opening_of(parent, 0)
}

pub fn FakeLinux.opening_of(self, task: Int, descriptor: Int) -> Int {
  @openings.get((task, descriptor)) else panic("the test opened it")
}

// Returns how many bytes there were.
pub fn FakeLinux.read_bytes(edit self, task: Int, descriptor: Int, wanted: Int) -> Int {
  edit position = @positions[@opening_of(task, descriptor)]
  size = min(wanted, max(@contents.size - position, 0))
  position += size
  @counters.get_or_insert(task, 0) += size
  size
}

pub fn FakeLinux.hold(edit self, task: Int, descriptor: Int, pipe: PipeId, can_read: Bool) {
  @ends[(task, descriptor)] = PipeEnd { pipe, can_read, can_write: not can_read }
  if not @pipes.has(pipe) { @pipes[pipe] = [] }
}

pub fn FakeLinux.write_pipe(edit self, task: Int, pipe: PipeId, bytes: [u8]) -> Size {
  @pipes[pipe].extend(bytes)
  @memories[task] = bytes
  bytes.size
}

pub fn FakeLinux.read_pipe(edit self, task: Int, pipe: PipeId, wanted: Size) -> Size {
  size = min(wanted, @pipes[pipe].size)
  @memories[task] = @pipes[pipe][..size]
  @pipes[pipe].remove_range(0, size)
  size
}

pub FakeLinux is Linux {
  fn variables(self) -> List<List<u8>> { [] }

  fn start(
    self,
    _words: [List<u8>],
    _folder: [u8],
    _variables: [List<u8>],
    _input: [u8],
  ) -> TaskId {
    1
  }

  fn wait(self) -> List<Event>? { none }
  fn resume(edit self, task: TaskId, _signal: Int) { @resumed.push(task) }
  fn leave_suspended(self, _task: TaskId) {}
  fn kill(self, _task: TaskId) {}

  fn read_proc(self, task: TaskId, name: Str) -> List<u8>? {
    match name {
      "io" => "rchar: {@counters.get(task) else 0}\n".into_bytes()
      "status" => "Tgid: {@processes.get(task) else task}\nPPid: 1\nTracerPid: 9\n".into_bytes()
      else => none
    }
  }

  fn read_path(self, _task: TaskId, _address: u64) -> List<u8>? { none }

  fn read_memory(self, task: TaskId, buffers: [Buffer], size: Size) -> List<u8> {
    if buffers.is_empty() or size == 0 { [] } else { @memories[task][..size] }
  }

  fn identify(self, _path: [u8]) -> FileId? { FileId { device: 1, inode: 1 } }

  fn descriptors(self, task: TaskId) -> List<Int> {
    (@openings.keys() + @ends.keys()).filter(key => key.0 == task).map(key => key.1)
  }

  fn pipe_end(self, task: TaskId, descriptor: Int) -> PipeEnd? { @ends.get((task, descriptor)) }

  fn count_unread(self, task: TaskId, descriptor: Int, pipe: PipeId) -> Size? {
    if @ends.get((task, descriptor))?.pipe == pipe { @pipes[pipe].size } else { none }
  }

  fn peek(self, _task: TaskId, _descriptor: Int, pipe: PipeId) -> List<u8> { @pipes[pipe] }

  fn pin(edit self, _task: TaskId, descriptor: Int) -> Pin? {
    @pinned += 1
    Pin { descriptor }
  }

  fn unpin(edit self, _pin: Pin) { @pinned -= 1 }

  fn count_pinned(self, _pin: Pin, pipe: PipeId) -> Size? {
    if @ends.any((_, end) => end.pipe == pipe and end.can_read) { @pipes[pipe].size } else { none }
  }

  fn borrow(edit self, process: TaskId, descriptor: Int) -> Borrowed? {
    @borrowed += 1
    Borrowed { descriptor: @opening_of(process, descriptor) }
  }

  fn give_up(edit self, _file: Borrowed) { @borrowed -= 1 }

  fn shares_position(self, task: TaskId, descriptor: Int, file: Borrowed) -> Bool {
    @openings.get((task, descriptor)) == file.descriptor
  }

  fn position(self, file: Borrowed) -> Int { @positions[file.descriptor] }

  fn make_scratch(edit self, _folder: [u8]) -> Borrowed? {
    if @room == 0 { return none }
    @borrowed += 1
    @scratch.clear()
    scratch_file
  }

  fn append(edit self, _file: Borrowed, bytes: [u8]) -> Bool {
    has_room = @scratch.size + bytes.size <= @room
    @scratch.extend(bytes)
    @scratch.truncate(@room)
    has_room
  }

  fn read_from(self, file: Borrowed, start: Size) -> List<u8> {
    if file == scratch_file { return @scratch[start..] }
    @contents.slice(start, @contents.size) else []
  }
}
