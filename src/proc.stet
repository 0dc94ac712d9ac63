// Reads what /proc says about a task. Each answer is none if the task is gone or is private.
import ./linux { FileId, Linux, PipeEnd, TaskId }

pub data Status { process: TaskId, parent: TaskId?, is_traced: Bool }

pub fn status(task: TaskId) -> Status? {
  file = try Linux.read_proc(task, "status")
  Status {
    process: try TaskId.of(try field(file, "Tgid")),
    parent: TaskId.of(try field(file, "PPid")),
    is_traced: (try field(file, "TracerPid")) != 0,
  }
}

pub fn short_name(task: TaskId) -> List<u8>? {
  file = try Linux.read_proc(task, "comm")
  copy (file.strip_suffix("\n") else file)
}

// The task's command and its arguments.
pub fn words(task: TaskId) -> List<List<u8>>? {
  file = try Linux.read_proc(task, "cmdline")
  (try file.strip_suffix([0])).split(0).map(word => copy word)
}

const at_execfn = 31

// The path that was passed to exec. For a script with a #! line, it isn't the interpreter's.
pub fn executed_path(task: TaskId) -> List<u8>? {
  pairs = try Linux.read_proc(task, "auxv")
  pair = try pairs.chunks(16).first_where(pair => pair.le64(0) == at_execfn)
  Linux.read_path(task, try pair.le64(8))
}

// The first argument of the system call that the task is stopped in, which is exec's path.
pub fn path_in_call(task: TaskId) -> List<u8>? {
  file = try Linux.read_proc(task, "syscall")
  digits = try (try file.words().get(1)).strip_prefix("0x")
  Linux.read_path(task, try u64.of(try digits.parse_digits(16)))
}

// How many bytes this one thread has read, from any file.
pub fn bytes_read(task: TaskId) -> Int? { field(try Linux.read_proc(task, "io"), "rchar") }

pub fn file_of(task: TaskId, descriptor: Int) -> FileId? {
  Linux.identify("/proc/{task}/fd/{descriptor}")
}

// Each of the task's descriptors for an unnamed pipe.
pub fn pipe_ends(task: TaskId) -> List<(Int, PipeEnd)> {
  Linux.descriptors(task)
    .filter_map(descriptor => (descriptor, try Linux.pipe_end(task, descriptor)))
}

// The file that the task would find at `path`.
pub fn file_at(task: TaskId, path: [u8]) -> FileId? {
  start = if path.starts_with("/") { "root" } else { "cwd" }
  Linux.identify(concat(["/proc/{task}/{start}/", path]))
}

// The file that has the task's machine code. For a script, that's its interpreter.
pub fn executable(task: TaskId) -> FileId? { Linux.identify("/proc/{task}/exe") }

// Finds the number in a line such as "PPid:  12".
fn field(file: [u8], key: Str) -> Int? {
  for line in file.split('\n') {
    if line.cut(':') is (found, some(value)) and found == key.bytes { return value.trim().to_int() }
  }

  none
}

expect field("TracerPid:\t7\nPid:\t12\n", "Pid") == 12
expect field("Name:\tPid: 3\n", "Pid") is none
