// standclear works out which aircraft can park beside each other. This is the only module that
// reads or prints anything.
import cli
import io
import system
import ./airport { Airport, Mistake }
import ./pairing { Margin }
import ./report { report }
import ./survey { Survey }

// Works out which aircraft can park beside each other, from their outlines.
data Options { command: Command }

type Command =
  | report(airport: cli.FileOrDash, Nearby)  // print what each stand takes, and the blocking rules

data Nearby {
  margin: Margin = 500,  // a pairing with less than this to spare is nearby
}

Options is cli.Cli { command as "COMMAND" }
Nearby is cli.Cli { margin as "--margin CM" }

data Unreadable { message: Text }

fn read_airport(file: cli.FileOrDash) -> Airport {
  bytes = io.reader_or_stdin(file.path()).read_all() catch e { fail Unreadable { message: "{e}" } }
  Airport.read(bytes.utf8() else fail Mistake { message: "the airport file isn't UTF-8" })
}

fn print(text: Str) { io.with_stdout(add => add(text)) }

fn run(command: Command) {
  match command {
    :report(file, nearby) => print(report(Survey(read_airport(file), nearby.margin)))
  }
}

// Prints the message on standard error, with any control characters escaped, and returns the code.
fn report_error(exit_code: u8, message: Str) -> u8 {
  io.report(exit_code, "standclear: {system.unquoted_line(message)}")
}

fn main() -> u8 {
  options = cli.read<Options>("standclear") catch e { return cli.report(e) }
  run(options.command) catch failure {
    return match failure {
      Mistake(mistake) => report_error(1, mistake.message)
      Unreadable(unreadable) => report_error(2, unreadable.message)
      io.Error(e) => report_error(3, "the output is incomplete: {e}")
    }
  }

  0
}
