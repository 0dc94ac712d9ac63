// who-ate-the-input LIST SCRIPT [ARGUMENT...]
import cli
import io
import printf
import ./test_copy
import ./tracer { Job, Trace }

// Runs SCRIPT in a copy of this folder, and finds the command that swallows the lines of LIST.
data Options {
  list: cli.File,     // the file that the script loops over
  command: cli.Rest,  // the script, and its arguments
}

Options is cli.Cli { list as "LIST", command as "SCRIPT" }

fn warn(message: Str) {
  io.print_error("who-ate-the-input: {printf.replace_control_chars(message)}")
}

fn investigate(options: Options) -> Trace {
  io.with_temp_folder(scratch => {
    copied = test_copy.make(io.real_path("."), io.real_path(scratch))
    for path in copied.left_out { warn("left out of the test copy: {path}") }

    // A script that's named by its full path may find its files from there.
    words = options.command.texts().map(word => copied.counterpart(word) else word)
    tracer.run(Job { words, folder: copied.folder() })
  })
}

fn main() -> u8 {
  options = cli.read<Options>("who-ate-the-input") catch e { return cli.report(e) }
  if options.command.texts().is_empty() {
    return cli.report(cli.invalid("who-ate-the-input", "name the script to run, after the list"))
  }

  trace = investigate(options) catch e {
    warn("{e}")
    return 2
  }

  Console.print(match trace.ending {
    :exited(code) => "The script exited with {code}."
    :killed(signal) => "The script was killed by signal {signal}."
  })

  0
}
