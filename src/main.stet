// peak-puller [--interval TIME] [--attempts N] WINDOWS SAMPLE...
//
// Pulls every scan of each sample from the server at INSTRUMENT_URL, and prints its metal peaks.
import cli
import io
import settings
import system
import ./instrument { Instrument }
import ./pace
import ./report { Row }
import ./windows { Windows }

// No request can go round the pacing.
claim never uses network except [instrument.Instrument.attempt]

// Pulls stripping scans from the server at INSTRUMENT_URL, and prints their metal peaks as CSV.
data Options {
  windows: cli.File,                  // a CSV file with the columns metal, from_mv and to_mv
  samples: Samples,                   // the names of the batch's samples
  interval: pace.Interval = 250ms,    // the least time between two requests
  attempts: instrument.Attempts = 5,  // how many times to ask for a chunk or a list of scans
}

type Sample = Text where not it.is_empty(), "can't be empty"
type Samples = List<Sample> where it.size > 0

Options is cli.Cli { windows as "WINDOWS", samples as "SAMPLE" }

// The ways that a run can fail. Each one holds the message for the user.
type Failure = incomplete(Text) | bad_setup(Text) | write_failed(Text)

fn read_windows(file: Path) -> Windows {
  text = io.read_text(file) catch e { fail Failure.bad_setup("{e}") }
  windows.parse(text) catch e { fail Failure.bad_setup("{file}: {e}") }
}

fn connect(options: Options) -> Instrument {
  setting = settings.url("INSTRUMENT_URL") catch e { fail Failure.bad_setup("{e}") }
  url = setting else fail Failure.bad_setup("INSTRUMENT_URL isn't set")
  instrument.at(url, options.interval, options.attempts) catch e {
    fail Failure.bad_setup("INSTRUMENT_URL: {e}")
  }
}

// Passes on each scan's rows as soon as it's pulled, so that a run that's stopped keeps its
// results.
fn pull_sample<E>(server: Instrument, sample: Str, chosen: Windows, emit: fn([Row]) fails E) {
  offers = server.list_scans(sample) catch loss {
    return emit(report.unscanned_rows(sample, loss, chosen))
  }

  if offers.is_empty() { return emit(report.unscanned_rows(sample, none, chosen)) }

  for offer in offers {
    emit(report.scan_rows(sample, offer.id, server.pull(sample, offer), chosen))
  }
}

fn print(text: Str) {
  io.write_stdout(text) catch e { fail Failure.write_failed("the report was cut short: {e}") }
}

fn run(options: Options) {
  chosen = read_windows(options.windows.path())
  server = connect(options)

  print(report.header())
  var shortfalls = 0
  with pace.Turns = pace.turns(options.interval) {
    for sample in options.samples {
      pull_sample(server, sample, chosen, rows => {
        print(report.encode(rows))
        shortfalls += rows.count(row => row.is_shortfall())
      })
    }
  }

  if shortfalls > 0 {
    fail Failure.incomplete(
      "incomplete: see {shortfalls.with_noun("row", "rows")} marked gap or not_measured"
    )
  }
}

fn report_error(exit_code: u8, message: Str) -> u8 {
  io.report(exit_code, "peak-puller: {system.unquoted_line(message)}")
}

fn main() -> u8 {
  options = cli.read<Options>("peak-puller") catch e { return cli.report(e) }
  run(options) catch failure {
    return match failure {
      :incomplete(message) => report_error(1, message)
      :bad_setup(message) => report_error(2, message)
      :write_failed(message) => report_error(3, message)
    }
  }

  0
}
