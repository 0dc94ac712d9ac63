// Works out what a task runs after an exec.
import shlex
import ./linux { TaskId }
import ./proc

// `line` has its arguments, quoted as for a shell.
pub data Command { name: Text, line: Text }

// The kernel names a process after this many bytes of its file's name.
const short_name_size = 15

// Call this while the task is stopped at its exec, before it can rename itself.
pub fn of(task: TaskId) -> Command {
  short_name = proc.short_name(task) else "process {task}".into_bytes()
  words = proc.words(task) else [short_name]

  // A private process hides its path, but that's usually its first word too.
  candidates = [proc.executed_path(task) else []] + words
  path = candidates.first_where(word => file_name(word).first_items(short_name_size) == short_name)
    else short_name

  Command { name: file_name(path).utf8_lossy(), line: quoted(words) }
}

fn quoted(words: [List<u8>]) -> Text {
  texts = words.map(word => word.utf8_lossy())
  shlex.join(texts.map(text => text[..]))
}

fn file_name(path: [u8]) -> [u8] { path.cut_last('/').1 else path }
