// The command: it reads an avenue, and prints what it found.
import cli
import io
import system
import ./avenue

// Times the traffic signals along an avenue.
data Options {
  file: cli.FileOrDash,  // the avenue, as JSON, or - for standard input
}

Options is cli.Cli { file as "FILE" }

fn report_error(exit_code: u8, message: Str) -> u8 {
  io.report(exit_code, "greenwave: {system.unquoted_line(message)}")
}

fn main() -> u8 {
  options = cli.read<Options>("greenwave") catch e { return cli.report(e) }
  source = io.reader_or_stdin(options.file.path()).read_all() catch e {
    return report_error(2, "{e}")
  }

  road = avenue.read(source) catch e { return report_error(2, e.message) }
  output = "{road.name}: {road.intersections.size.with_noun("signal", "signals")}\n"
  io.write_stdout(output) catch e { return report_error(3, "the output is incomplete: {e}") }

  0
}
