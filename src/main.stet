// standclear works out which aircraft can park beside each other. This is the only module that
// reads or prints anything.
import cli
import io
import system
import ./airport { Airport, Mistake }
import ./apron { Apron }
import ./check
import ./compass { Degrees, exact_heading }
import ./draw { NoSuchPairing, draw }
import ./full_table
import ./pairing { Margin }
import ./plan { read_plan }
import ./report { report }
import ./survey { Survey }

// Works out which aircraft can park beside each other, from their outlines.
data Options { command: Command }

type Command =
  | report(airport: cli.FileOrDash, Nearby)  // list what fits and what blocks what
  | heading(degrees: Degrees)                // turn compass degrees into exact fractions
  | table(airport: cli.FileOrDash, Nearby)   // list every nearby pairing, as CSV
  // draw an aircraft beside another on the stand OTHER, or beside the obstacle OTHER
  | draw(airport: cli.FileOrDash, stand: Text, aircraft: Text, other: Text, other_aircraft: Text?)
  // list the visits in a stand plan that have a problem, and offer free stands
  | check(airport: cli.FileOrDash, plan: cli.FileOrDash, Holding)

data Nearby {
  margin: Margin = 500,  // a pairing with less than this to spare is nearby
}

type Minutes = Int where 0 <= it <= 1440

data Holding {
  buffer: Minutes = 0,  // a stand is held for this long after a visit
}

Options is cli.Cli { command as "COMMAND" }
Nearby is cli.Cli { margin as "--margin CM" }
Holding is cli.Cli { buffer as "--buffer MINUTES" }

table Exit         | code: u8 {
  success          | 0
  mistake_in_file  | 1
  wrong_argument   | 2
  unreadable_file  | 2
  output_lost      | 3
  plan_has_problem | 4
}

data Unreadable { message: Text }
data WrongArgument { message: Text }

fn read_bytes(file: cli.FileOrDash) -> List<u8> {
  io.reader_or_stdin(file.path()).read_all() catch e { fail Unreadable { message: "{e}" } }
}

fn read_airport(file: cli.FileOrDash) -> Airport {
  bytes = read_bytes(file)
  if bytes.find_invalid_utf8() is some(at) {
    line = 1 + bytes[..at].count(byte => byte == '\n')
    fail Mistake { message: "line {line}: the airport file isn't UTF-8" }
  }

  Airport.read(bytes.utf8() else panic("no byte is invalid"))
}

fn print(text: Str) { io.with_stdout(add => add(text)) }

fn check_plan(airport_file: cli.FileOrDash, plan_file: cli.FileOrDash, buffer: Duration) -> Exit {
  if airport_file.path() is none and plan_file.path() is none {
    fail WrongArgument { message: "the airport and the plan can't both be standard input" }
  }

  airport = read_airport(airport_file)
  visits = read_plan(read_bytes(plan_file), airport)
  apron = Apron(airport, buffer)
  var passes = false
  io.with_stdout(add => { passes = check.write(apron, visits, add) })
  if passes { :success } else { :plan_has_problem }
}

fn run(command: Command) -> Exit {
  match command {
    :report(file, nearby) => print(report(read_airport(file), nearby.margin))
    :table(file, nearby) => {
      survey = Survey(read_airport(file), nearby.margin)
      io.with_stdout(add => full_table.write(survey, add))
    }
    :heading(degrees) => print(exact_heading(degrees) + "\n")
    :draw(file, stand, aircraft, other, other_aircraft) =>
      print(draw(read_airport(file), stand, aircraft, other, other_aircraft))
    :check(airport_file, plan_file, holding) =>
      return check_plan(airport_file, plan_file, holding.buffer * 1m)
  }

  :success
}

// Prints the message on standard error, with any control characters escaped, and returns the code.
fn report_error(exit: Exit, message: Str) -> u8 {
  io.report(exit.code, "standclear: {system.unquoted_line(message)}")
}

fn main() -> u8 {
  options = cli.read<Options>("standclear") catch e { return cli.report(e) }
  exit = run(options.command) catch failure {
    return match failure {
      Mistake(mistake) => report_error(:mistake_in_file, mistake.message)
      WrongArgument(wrong) => report_error(:wrong_argument, wrong.message)
      NoSuchPairing(unknown) => report_error(:wrong_argument, unknown.message)
      Unreadable(unreadable) => report_error(:unreadable_file, unreadable.message)
      io.Error(e) => report_error(:output_lost, "the output is incomplete: {e}")
    }
  }

  exit.code
}
