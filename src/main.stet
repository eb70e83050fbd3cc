// peak-puller WINDOWS
import cli
import io
import system
import ./windows

// Checks a file of potential windows.
data Options {
  windows: cli.File,  // a CSV file with the columns metal, from_mv and to_mv
}

Options is cli.Cli { windows as "WINDOWS" }

// The ways that a run can fail. Each one holds the message for the user.
type Failure = bad_setup(Text)

fn read_windows(file: Path) -> windows.Windows {
  text = io.read_text(file) catch e { fail Failure.bad_setup("{e}") }
  windows.parse(text) catch e { fail Failure.bad_setup("{file}: {e}") }
}

fn report_error(exit_code: u8, message: Str) -> u8 {
  io.report(exit_code, "peak-puller: {system.unquoted_line(message)}")
}

fn main() -> u8 {
  options = cli.read<Options>("peak-puller") catch e { return cli.report(e) }
  _ = read_windows(options.windows.path()) catch failure {
    return match failure {
      :bad_setup(message) => report_error(2, message)
    }
  }

  0
}
