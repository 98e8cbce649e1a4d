// reach-map [LAYOUT]
//
// Reads a layout from the named file, or from standard input if there's none, and prints its
// report.
import cli
import io
import system
import ./layout
import ./report

// Prints the stations that a warehouse robot can reach with each load, example routes, and the
// stations that proposed obstacles would cut off.
data Options {
  file: cli.File?,  // a JSON file in millimeters, or else standard input
}

Options is cli.Cli { file as "LAYOUT" }

fn read_input(file: cli.File?) -> List<u8> {
  reader = io.reader_or_stdin(file?.path())
  reader.read_all()
}

// Prints the message on standard error, with any control characters escaped, and returns the code.
fn report_error(exit_code: u8, message: Str) -> u8 {
  io.report(exit_code, "reach-map: {system.unquoted_line(message)}")
}

fn main() -> u8 {
  options = cli.read<Options>("reach-map") catch e { return cli.report(e) }
  source = read_input(options.file) catch e { return report_error(2, "{e}") }
  warehouse = layout.parse(source) catch problem { return report_error(1, "{problem}") }
  text = report.report(warehouse)
  io.with_stdout(print => print(text)) catch e {
    return report_error(3, "the output is incomplete: {e.text()}")
  }

  0
}
