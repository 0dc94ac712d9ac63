// who-ate-the-input [OPTION...] LIST SCRIPT [ARGUMENT...]
import cli
import file_details
import io
import printf
import sockets { Signals }
import unix { Stderr }
import ./resend
import ./summary
import ./test_copy
import ./tracer { Job, Trace }
import ./watch { ListPaths }

// Runs SCRIPT in a copy of this folder, and finds the command that swallows the lines of LIST.
data Options {
  timeout: Duration?,  // stop the script after this long, such as 30s
  stdin: Bool,         // give the script LIST as its standard input, as in `script < list`
  lost: Bool,          // print only the lost lines, and send the report to standard error
  list: cli.File,      // the file that the script loops over
  command: cli.Rest,   // the script, and its arguments
}

Options is cli.Cli { list as "LIST", command as "SCRIPT" }

fn warn(message: Str) {
  io.print_error("who-ate-the-input: {printf.replace_control_chars(message)}")
}

type ListOutside {}

ListOutside is Shown {
  fn text(self) -> Text {
    "the list has to be in this folder or below it, so that it's copied"
  }
}

fn investigate(options: Options) -> Trace {
  // The script starts in a copy that was made in full, and is given the copy's list.
  claim before tracer.run(job) {
    any test_copy.make(_, scratch) returned _ {
      test_copy.is_inside(scratch, job.folder) and test_copy.is_inside(scratch, job.list.copied)
    }
  }

  _ = file_details.open_regular_file(options.list.path())
  folder = io.real_path(".")
  real_list = test_copy.full_path(options.list.text())
  if test_copy.below(folder, real_list) is none { fail ListOutside {} }

  io.with_temp_folder(scratch => {
    copied = test_copy.make(folder, io.real_path(scratch))
    for path in copied.left_out { warn("left out of the test copy: {path}") }

    list = ListPaths {
      real: real_list,
      copied: copied.counterpart(real_list) else fail ListOutside {},
    }

    // While this is open, no other file can get the list's inode, even if the script removes it.
    _pinned = test_copy.open(list.copied)

    words = options.command.texts().map(word => copied.redirect(word))
    trace = tracer.run(Job {
      words,
      folder: copied.folder(),
      variables: tracer.inherited_variables().map(variable => copied.redirect_variable(variable)),
      list,
      is_list_on_stdin: options.stdin,
      timeout: options.timeout,
    })

    as_cleanup(() => copied.unlock())
    trace
  })
}

fn run(options: Options) -> u8 {
  // The exit code is 0 just for an all-clear, and 1 just for a thief.
  claim (result == 0) == (last summary.verdict returned :clear)
  claim (result == 1) == (last summary.verdict returned :thief)

  trace = investigate(options) catch e {
    warn("{e}")
    return 2
  }

  if options.lost {
    // The lines are still wanted if nobody is reading the report.
    _ = Stderr.write(summary.write(trace) + "\n")
    print_lines(resend.lost_lines(trace.accounts, trace.family)) catch e {
      warn("not all of the lost lines were written: {e}")
    }
  } else {
    Console.print(summary.write(trace))
  }

  summary.verdict(trace).exit_code
}

fn print_lines(texts: [List<u8>]) fails io.Error {
  claim if succeeds { io.printed() == texts.flat_map(text => text + ['\n']) }

  io.with_stdout(
    add => for text in texts {
      add(text)
      add("\n")
    }
  )
}

fn main() -> u8 {
  options = cli.read<Options>("who-ate-the-input") catch e { return cli.report(e) }
  if options.command.texts().is_empty() {
    return cli.report(cli.invalid("who-ate-the-input", "name the script to run, after the list"))
  }

  (exit_code, received) = sockets.until_signal([:int, :term, :hup], 30s, () => run(options))
  if received is some(signal) { Signals.exit_with_signal(signal) }
  exit_code
}
