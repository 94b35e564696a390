// circuit-sheet LIST [PICK...] [--omit ID]... [--set ID=POSITION]... [--fault ID]... [--readings]
//   [-o FILE]
//
// Reads a vehicle's wiring list, and draws the picked circuit as an SVG lesson sheet.
import cli
import io
import system
import ./exercise
import ./output { Output, Request }
import ./pick
import ./reader
import ./wiring { Wiring }

// However the list is given, a file is saved over only after it was seen not to hold the same
// bytes.
claim before io.save_or_print(out, _) {
  if out is some(path) {
    any io.Reader.read_all(_, _) returned list {
      (any io.stat(seen) returned found {
        seen == path and not (found is some(file) and file.kind == :file and file.size == list.size)
      }) or any io.read(seen, _) returned held { seen == path and held != list }
    }
  }
}

// Nothing is saved until a circuit has been drawn or read.
claim before io.save_or_print(out, _) { out is none or draw returned _ }

claim never uses files except [files.read, io.save_or_print]

// Draws one circuit from a vehicle's wiring list as an SVG lesson sheet.
data Options {
  list: cli.FileOrDash,  // the wiring list, or - for standard input
  pick: List<Text>,      // ids, or words from a name; with none, it lists what can be picked
  out: cli.File?,        // save the sheet or the readings to this file, and don't print
  omit: List<Text>,      // leave off every path through a fuse, a switch, a relay or a load
  set: List<Text>,       // move a switch, as in S1=run
  fault: List<Text>,     // open a part or a wire, as in F1 or H1.2,G1
  readings: Bool,        // give what a meter reads as text, in place of the SVG
}
  where set.all(setting => setting.has('=')), "--set takes a switch and a position, as in S1=run",
    pick.size > 0 or (omit.is_empty() and set.is_empty() and fault.is_empty() and not readings),
    "--omit, --set, --fault and --readings need a circuit to be picked",
    pick.size > 0 or out is none, "--out needs a circuit to be picked"

Options is cli.Cli {
  list as "LIST",
  pick as "PICK",
  out as "-o --out FILE",
  omit as "--omit ID",
  set as "--set ID=POSITION",
  fault as "--fault ID"
}

// The ways that a run can fail. Each one holds the message for the user.
type Failure = refused(Text) | cannot_start(Text) | write_failed(Text)

fn read_list(list: cli.FileOrDash, bytes: [u8]) -> Wiring {
  text = bytes.utf8() else fail Failure.refused("{list.text()}: the list isn't UTF-8 text")
  reader.read_wiring(text) catch e {
    place = if e.line is some(line) { "{list.text()}:{line}" } else { "{list.text()}" }
    fail Failure.refused("{place}: {e.message}")
  }
}

fn read_request(car: Wiring, options: Options) -> Request {
  asked = exercise.read_options(car, options.set, options.fault)
  if options.readings { return :readings(asked) }

  if options.set.is_empty() and options.fault.is_empty() { :sheet } else { :exercise_sheet(asked) }
}

fn draw(car: Wiring, options: Options) -> Output {
  picked = pick.read_options(car, options.pick, options.omit)
  output.make(car, picked, read_request(car, options))
}

// The list may have come through a pipe, which has no file to compare, so it's known by its bytes
// too.
fn is_the_list(out: Path, list: cli.FileOrDash, bytes: [u8]) -> Bool {
  if list.path() is some(path) and io.is_same_file(path, out) { return true }

  found = io.stat(out) else return false
  found.kind == :file and found.size == bytes.size and io.read(out) == bytes
}

fn run(options: Options) {
  list = options.list
  bytes = io.reader_or_stdin(list.path()).read_all() catch e { fail Failure.cannot_start("{e}") }
  if options.out is some(out) {
    is_same = is_the_list(out.path(), list, bytes) catch e { fail Failure.cannot_start("{e}") }
    if is_same {
      fail Failure.cannot_start("--out would overwrite the wiring list")
    }
  }

  car = read_list(list, bytes)
  made = if options.pick.is_empty() {
    output.menu(car)
  } else {
    draw(car, options) catch e { fail Failure.refused(e.message) }
  }

  io.save_or_print(options.out?.path(), add => add(made.text)) catch e {
    fail Failure.write_failed("couldn't write the output: {e}")
  }

  for warning in made.warnings {
    Log.line("circuit-sheet: warning: {system.unquoted_line(warning)}")
  }
}

// Prints the message on standard error, with any control characters escaped, and returns the code.
fn report_error(exit_code: u8, message: Str) -> u8 {
  io.report(exit_code, "circuit-sheet: {system.unquoted_line(message)}")
}

fn main() -> u8 {
  options = cli.read<Options>("circuit-sheet") catch e { return cli.report(e) }
  run(options) catch failure {
    return match failure {
      :refused(message) => report_error(1, message)
      :cannot_start(message) => report_error(2, message)
      :write_failed(message) => report_error(3, message)
    }
  }

  0
}
