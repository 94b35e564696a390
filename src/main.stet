// circuit-sheet LIST
//
// Reads a vehicle's wiring list, and prints the loads and relays in it.
import cli
import io
import system
import ./reader
import ./wiring { Wiring }

// Lists the loads and relays in a wiring list.
data Options {
  list: cli.FileOrDash,  // the wiring list, or - for standard input
}

Options is cli.Cli { list as "LIST" }

// The ways that a run can fail. Each one holds the message for the user.
type Failure = refused(Text) | read_failed(Text) | write_failed(Text)

fn read_list(list: cli.FileOrDash) -> Wiring {
  bytes = io.reader_or_stdin(list.path()).read_all() catch e { fail Failure.read_failed("{e}") }
  text = bytes.utf8() else fail Failure.refused("{list.text()}: the list isn't UTF-8 text")
  reader.read_wiring(text) catch e {
    place = if e.line is some(line) { "{list.text()}:{line}" } else { "{list.text()}" }
    fail Failure.refused("{place}: {e.message}")
  }
}

fn menu(car: Wiring) -> Text {
  car.equipment().map(link => "{car.part_of(link).title()}\n").join("")
}

fn run(options: Options) {
  output = menu(read_list(options.list))
  io.with_stdout(add => add(output)) catch e {
    fail Failure.write_failed("couldn't write the output: {e}")
  }
}

// Prints the message on standard error, with any control characters escaped, and returns the code.
fn report_error(exit_code: u8, message: Str) -> u8 {
  io.report(exit_code, "circuit-sheet: {system.unquoted_line(message)}")
}

fn main() -> u8 {
  options = cli.read<Options>("circuit-sheet") catch e { return cli.report(e) }
  run(options) catch failure {
    return match failure {
      :refused(message) => report_error(1, message)
      :read_failed(message) => report_error(2, message)
      :write_failed(message) => report_error(3, message)
    }
  }

  0
}
