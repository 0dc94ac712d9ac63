// The system calls that Stet doesn't have. linux.c answers this port, and decides nothing.
import glue
import ./evidence { CallKind }

// The kernel's id for a thread. A process has the id of its first one.
pub type TaskId = Int where it > 0

pub type Ending = exited(Int) | killed(Int)

// Part of a task's memory.
pub data Buffer { address: u64, size: u64 }

// What a system call is about to do with the task's descriptors.
pub data Request {
  source: Int?,           // the one that it reads or seeks
  kind: CallKind?,        // how it uses that one's position, which pread, mmap and tee don't
  target: Int?,           // the one that it writes
  buffers: List<Buffer>,  // where it puts or gets the bytes, if that's in memory and can be seen
}

// Why a task stopped. Unless it has ended, it stays stopped until it's resumed.
pub type Stop =
  | entering(Request)  // about to read, write or seek
  | locking            // about to take or ask about a file's lock, without waiting for it
  | checkpoint         // about to exit, or in a 32-bit call, so it may have read without our seeing
  | leaving(Int?)      // back from any system call, with its result if it succeeded
  | forked(TaskId)     // started this process or thread
  | executed(TaskId)   // now runs another program, and had this id before
  | refused            // back from an exec of a file that has no #! line or machine code
  | signaled(Int)      // about to get this signal
  | suspended          // stopped by job control
  | other
  | ended(Ending)

pub data Event { task: TaskId, stop: Stop }

pub data FileId { device: u64, inode: u64 }

// An unnamed pipe, by whichever descriptor or path it's reached.
pub data PipeId { inode: u64 }

pub data PipeEnd { pipe: PipeId, can_read: Bool, can_write: Bool }

// A descriptor of our own. If it's for a file that a task opened, it shares that task's position.
pub data Borrowed { descriptor: Int }

// A descriptor of our own that only names a pipe. It's neither end, so it keeps nobody waiting.
pub data Pin { descriptor: Int }

pub port Linux {
  // Our own environment, in order and byte for byte. An entry is usually NAME=VALUE. Env would hide
  // some of them.
  variables() readonly -> List<List<u8>>

  // Starts a traced program in `folder`, with `input` as its standard input unless that's empty.
  // It gets just these variables and its PWD, and is looked up in their PATH. Its standard output
  // goes to our standard error. Its first event is `:executed`.
  start(words: [List<u8>], folder: [u8], variables: [List<u8>], input: [u8]) -> TaskId
    fails glue.LibraryError

  // Waits up to 50 ms for tasks to stop. Returns none once every task has ended.
  wait() -> List<Event>? fails glue.LibraryError

  // Lets a task run up to the start or end of a system call, with a signal unless that's 0.
  resume(task: TaskId, signal: Int) fails glue.LibraryError

  // Leaves a suspended task to be continued by a signal, as if it weren't traced.
  leave_suspended(task: TaskId) fails glue.LibraryError

  kill(task: TaskId)

  // Reads a file in the task's folder in /proc. Returns none if the task is gone or is private.
  read_proc(task: TaskId, name: Str) readonly -> List<u8>? fails glue.LibraryError

  // Reads a path from the task's memory. Returns none if no path can be seen there.
  read_path(task: TaskId, address: u64) readonly -> List<u8>?

  // Reads up to `size` bytes from the task's buffers, or as many as can be seen.
  read_memory(task: TaskId, buffers: [Buffer], size: Size) readonly -> List<u8>

  // Follows links. Returns none if no file can be seen there.
  identify(path: [u8]) readonly -> FileId?

  // Returns no descriptors if the task is gone or is private.
  descriptors(task: TaskId) readonly -> List<Int> fails glue.LibraryError

  // Returns none unless the descriptor can be seen, and is for an unnamed pipe.
  pipe_end(task: TaskId, descriptor: Int) readonly -> PipeEnd?

  // How many bytes are waiting in the pipe that a stopped task has as this descriptor. Returns none
  // if it no longer has, or that can't be seen.
  count_unread(task: TaskId, descriptor: Int, pipe: PipeId) readonly -> Size?

  // Copies those bytes, or as many as can be seen, and leaves them in the pipe.
  peek(task: TaskId, descriptor: Int, pipe: PipeId) readonly -> List<u8>

  // Returns none if the descriptor can't be seen, or we have none to spare.
  pin(task: TaskId, descriptor: Int) -> Pin?
  unpin(pin: Pin)

  // How many bytes are waiting in the pipe. Returns none if nobody holds its reading end.
  count_pinned(pin: Pin, pipe: PipeId) readonly -> Size?

  // Returns none if the descriptor can't be seen, or can't be read from.
  borrow(process: TaskId, descriptor: Int) -> Borrowed? fails glue.LibraryError
  give_up(file: Borrowed)

  // Asks the kernel whether both descriptors come from one call of open, and so have one position.
  // Returns false if the task's can't be seen.
  shares_position(task: TaskId, descriptor: Int, file: Borrowed) readonly -> Bool
    fails glue.LibraryError

  position(file: Borrowed) readonly -> Int fails glue.LibraryError

  // Makes an empty file that has no name, and is gone once it's given up. Returns none if it can't.
  make_scratch(folder: [u8]) -> Borrowed?

  // Returns whether all of the bytes were written.
  append(file: Borrowed, bytes: [u8]) -> Bool

  // Reads from `start` to the end of the file, without moving the position.
  read_from(file: Borrowed, start: Size) readonly -> List<u8> fails glue.LibraryError
}
