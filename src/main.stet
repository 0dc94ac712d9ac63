// who-ate-the-input LIST SCRIPT [ARGUMENT...]
import cli
import io
import system
import ./tracer { Job }

// Runs SCRIPT, and finds the command that swallows the lines of LIST.
data Options {
  list: cli.File,     // the file that the script loops over
  command: cli.Rest,  // the script, and its arguments
}

Options is cli.Cli { list as "LIST", command as "SCRIPT" }

fn main() -> u8 {
  options = cli.read<Options>("who-ate-the-input") catch e { return cli.report(e) }
  words = options.command.texts()
  if words.is_empty() {
    return cli.report(cli.invalid("who-ate-the-input", "name the script to run, after the list"))
  }

  trace = tracer.run(Job { words, folder: io.real_path(".") }) catch e {
    return io.report(2, "who-ate-the-input: {system.unquoted_line("{e}")}")
  }

  Console.print(match trace.ending {
    :exited(code) => "The script exited with {code}."
    :killed(signal) => "The script was killed by signal {signal}."
  })

  0
}
