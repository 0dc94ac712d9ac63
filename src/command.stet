// Works out what a task runs after an exec.
import shlex
import ./linux { FileId, TaskId }
import ./proc

pub type Command {
  pub readonly name: Text,  // the script's, if it runs one
  pub readonly script: FileId?,
  pub readonly is_direct: Bool,  // whether it's a script that was run through its #! line
  task: TaskId,
  words: List<List<u8>>,
}

// The kernel names a process after this many bytes of its file's name.
const short_name_size = 15

// Call this while the task is stopped at its exec, before it can rename itself.
pub fn of(task: TaskId) -> Command {
  short_name = proc.short_name(task) else "process {task}".into_bytes()
  words = proc.words(task) else [short_name]

  // A private process hides its path, but that's usually its first word too.
  candidates = [proc.executed_path(task) else []] + words
  path = candidates.first_where(word => file_name(word).first_items(short_name_size) == short_name)
    else short_name

  file = proc.file_at(task, path)
  is_direct = file is not none and file != proc.executable(task)
  if not is_direct and is_shell(path) and words.get(1) is some(first) and is_file_operand(first) {
    return Command {
      name: name_of(first),
      script: proc.file_at(task, first),
      is_direct,
      task,
      words,
    }
  }

  Command {
    name: name_of(path),
    script: if is_direct { file } else { none },
    is_direct,
    task,
    words,
  }
}

// If the kernel refuses a file, bash runs it as a script, with no further exec. Other programs pass
// it to sh or give up, so this returns none for them.
pub fn after_refusal(task: TaskId) -> Command? {
  words = try proc.words(task)
  is_bash =
    name_of(try words.first()) == "bash" or proc.executable(task) == proc.file_at(task, "/bin/bash")
  if not is_bash { return none }

  path = try proc.path_in_call(task)
  Command { name: name_of(path), script: proc.file_at(task, path), is_direct: false, task, words }
}

// Its words, quoted as for a shell.
pub fn Command.line(self) -> Text {
  texts = @words.map(word => word.utf8_lossy())
  shlex.join(texts.map(text => text[..]))
}

// Whether one of its words is a path to `file`.
pub fn Command.is_given(self, file: FileId) -> Bool {
  @words.any(word => proc.file_at(@task, word) == file)
}

// Whether it's one of the usual commands that only take data, and so can't be running a script.
pub fn Command.is_plain(self) -> Bool { @script is none and plain_names.words().has(@name) }

const plain_names = """
  base64 cat cksum cmp comm cp cut dd diff fold git grep gzip head install join mail mailx md5sum
  nl od paste rev rsync scp sed sha1sum sha256sum shuf sort split ssh tac tail tar tee tr uniq wc zip
  """

fn is_shell(path: [u8]) -> Bool { name_of(path) is "sh" | "dash" | "bash" }

// A shell's options begin with - or +.
fn is_file_operand(word: [u8]) -> Bool {
  not (word.starts_with("-") or word.starts_with("+") or file_name(word).is_empty())
}

fn name_of(path: [u8]) -> Text { file_name(path).utf8_lossy() }

fn file_name(path: [u8]) -> [u8] { path.cut_last('/').1 else path }
