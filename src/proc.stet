// Reads what /proc says about a task. Each answer is none if the task is gone or is private.
import shlex
import ./linux { FileId, Linux, TaskId }

pub data Status { process: TaskId, parent: TaskId?, is_traced: Bool }

pub fn status(task: TaskId) -> Status? {
  file = try Linux.read_proc(task, "status")
  Status {
    process: try TaskId.of(try field(file, "Tgid")),
    parent: TaskId.of(try field(file, "PPid")),
    is_traced: (try field(file, "TracerPid")) != 0,
  }
}

pub fn name(task: TaskId) -> Text? {
  file = try Linux.read_proc(task, "comm")
  (file.strip_suffix("\n") else file).utf8_lossy()
}

// The task's arguments, quoted as for a shell.
pub fn command(task: TaskId) -> Text? {
  file = try Linux.read_proc(task, "cmdline")
  words = (try file.strip_suffix([0])).split(0).map(word => word.utf8_lossy())
  shlex.join(words.map(word => word[..]))
}

// How many bytes this one thread has read, from any file.
pub fn bytes_read(task: TaskId) -> Int? { field(try Linux.read_proc(task, "io"), "rchar") }

pub fn file_of(task: TaskId, descriptor: Int) -> FileId? {
  Linux.identify("/proc/{task}/fd/{descriptor}")
}

// Finds the number in a line such as "PPid:  12".
fn field(file: [u8], key: Str) -> Int? {
  for line in file.split('\n') {
    if line.cut(':') is (found, some(value)) and found == key.bytes { return value.trim().to_int() }
  }

  none
}

expect field("TracerPid:\t7\nPid:\t12\n", "Pid") == 12
expect field("Name:\tPid: 3\n", "Pid") is none
