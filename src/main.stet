// The command: it reads an avenue, times its signals and prints the report.
import cli
import io
import system
import ./avenue
import ./plan { Percent }
import ./report
import ./timing { Cycle }

// Times the traffic signals along an avenue for a green wave in both directions.
data Options {
  file: cli.FileOrDash,       // the avenue, as JSON, or - for standard input
  min_cycle: Cycle = 1,       // the shortest cycle to try, if it fits
  max_cycle: Cycle = 150,     // the longest cycle to try
  extra_delay: Percent = 10,  // how much more delay to accept for a better wave
} where min_cycle <= max_cycle, "--min-cycle is above --max-cycle"

Options is cli.Cli {
  file as "FILE",
  min_cycle as "--min-cycle SECONDS",
  max_cycle as "--max-cycle SECONDS",
  extra_delay as "--extra-delay PERCENT"
}

fn report_error(exit_code: u8, message: Str) -> u8 {
  io.report(exit_code, "greenwave: {system.unquoted_line(message)}")
}

fn main() -> u8 {
  options = cli.read<Options>("greenwave") catch e { return cli.report(e) }
  source = io.reader_or_stdin(options.file.path()).read_all() catch e {
    return report_error(2, "{e}")
  }

  road = avenue.read(source) catch e { return report_error(2, e.message) }
  study = plan.study(road, options.min_cycle, options.max_cycle, options.extra_delay) catch e {
    return report_error(1, e.message)
  }

  io.with_stdout(print => print(report.render(road, study))) catch e {
    return report_error(3, "the output is incomplete: {e}")
  }

  0
}
