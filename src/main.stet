// peak-puller [--interval TIME] [--attempts N] [--dip-limit NA] [--spike-limit NA]
//   WINDOWS SAMPLE...
// peak-puller quantify PLAN REPORT...
//
// Pulls every scan of each sample from the server at INSTRUMENT_URL, and prints its metal peaks. Or
// works out concentrations from the reports of earlier pulls.
import cli
import io
import settings
import system
import ./command { Failure, print, read_file }
import ./heights { Heights, Measurement }
import ./instrument { Instrument }
import ./method { Method }
import ./pace
import ./peaks { DipLimit }
import ./plans { Plan }
import ./report { Row }
import ./results
import ./spikes { SpikeLimit }
import ./windows { Windows }

// No request can go round the pacing.
claim never uses network except [instrument.Instrument.attempt]

// Pulls stripping scans from the server at INSTRUMENT_URL, and prints their metal peaks as CSV.
// The options only affect pulling.
data Options {
  windows: cli.File?,                 // a CSV file with the columns metal, from_mv and to_mv
  samples: List<Sample>,              // the names of the batch's samples
  interval: pace.Interval = 250ms,    // the least time between two requests
  attempts: instrument.Attempts = 5,  // how many times to ask for a chunk or a list of scans
  dip_limit: DipLimit = 3,            // how many nA of noise to allow below a baseline
  spike_limit: SpikeLimit?,           // replace a reading over NA above or below both neighbors
  command: Command?,
}
  where command is not none or (windows is not none and samples.size > 0),
    "too few arguments for WINDOWS SAMPLE...: expected at least 2"

type Command =
  // print µg/L from saved reports, by standard addition
  | quantify(plan: cli.File, report: Reports)

type Sample = Text where not it.is_empty(), "can't be empty"
type Reports = List<cli.File> where it.size > 0

Options is cli.Cli {
  windows as "WINDOWS",
  samples as "SAMPLE",
  dip_limit as "--dip-limit NA",
  spike_limit as "--spike-limit NA",
  command as "COMMAND"
}

fn connect(options: Options) -> Instrument {
  setting = settings.url("INSTRUMENT_URL") catch e { fail Failure.bad_setup("{e}") }
  url = setting else fail Failure.bad_setup("INSTRUMENT_URL isn't set")
  instrument.at(url, options.interval, options.attempts) catch e {
    fail Failure.bad_setup("INSTRUMENT_URL: {e}")
  }
}

// Returns how many of the batch's rows are shortfalls.
fn pull_batch(server: Instrument, samples: [Sample], method: Method) -> Int {
  claim if succeeds {
    every sample in samples { pull_sample(_, sample, method) returned _ }
  }

  claim before pull_sample(_, _, used) { used == method }
  claim if succeeds { result >= 0 and (result == 0) == is_complete() }

  var shortfalls = 0
  for sample in samples {
    invariant shortfalls >= 0 and (shortfalls == 0) == is_complete()

    shortfalls += pull_sample(server, sample, method)
  }

  shortfalls
}

// Prints each scan's rows as soon as it's pulled, so that a run that's stopped keeps its results.
// Returns how many of the rows are shortfalls.
fn pull_sample(server: Instrument, sample: Str, method: Method) -> Int {
  // Every scan that's listed is pulled, and a sample with none to pull is still reported.
  claim if succeeds {
    Instrument.list_scans(_, sample) called
      and after Instrument.list_scans(_, _) returned offers {
        every offer in offers {
          any Instrument.pull(_, pulled_sample, pulled) returned _ {
            pulled_sample == sample and pulled == offer
          }
        }
      }
  }

  claim if succeeds {
    Instrument.pull called or report.unscanned_rows(sample, _, method.windows) called
  }

  // Every scan that's pulled gets its rows, and all rows are printed.
  claim if succeeds {
    after Instrument.pull(_, _, offer) returned scan {
      report.scan_rows(sample, offer.id, scan, method) called
    }
  }

  claim if succeeds {
    (after report.scan_rows(_, _, _, _) returned rows { print_rows(rows) returned _ })
      and after report.unscanned_rows(_, _, _) returned rows { print_rows(rows) returned _ }
  }

  // No other rows are printed.
  claim before print_rows(rows) {
    (any report.scan_rows(_, _, _, used) returned made { made == rows and used == method })
      or any report.unscanned_rows(_, _, _) returned made { made == rows }
  }

  claim if succeeds { result >= 0 and (result == 0) == is_complete() }

  offers = server.list_scans(sample) catch loss {
    return print_rows(report.unscanned_rows(sample, loss, method.windows))
  }

  if offers.is_empty() {
    return print_rows(report.unscanned_rows(sample, none, method.windows))
  }

  var shortfalls = 0
  for at, offer in offers {
    invariant after Instrument.list_scans(_, _) returned _ {
      every done in offers[..at] {
        any Instrument.pull(_, pulled_sample, pulled) returned _ {
          pulled_sample == sample and pulled == done
        }
      }
    }

    scan = server.pull(sample, offer)
    shortfalls += print_rows(report.scan_rows(sample, offer.id, scan, method))
  }

  shortfalls
}

// Returns how many of the rows are shortfalls.
fn print_rows(rows: [Row]) -> Int {
  claim if succeeds {
    report.encode(rows) called and after report.encode(_) returned text {
      any io.write_stdout(written) returned _ { written == text.bytes }
    }
  }

  print(report.encode(rows))
  rows.count(row => row.is_shortfall())
}

// Whether no row that's been printed so far is for a gap, or for a metal that wasn't measured.
spec fn is_complete() -> Bool {
  every print_rows(rows) returned _ {
    every row in rows { row.finding is :peak | :no_peak }
  }
}

fn pull(options: Options) {
  // A run only succeeds if the whole batch was reported, and nothing was missing.
  claim if succeeds { pull_batch(_, options.samples, _) returned 0 }
  claim before pull_batch(_, samples, method) {
    samples == options.samples
      and method.dip_limit == options.dip_limit
      and method.spike_limit == options.spike_limit
  }

  windows_file = options.windows else panic("a command line with no command has a windows file")
  method = Method {
    windows: read_file(windows_file.path(), path => windows.parse(io.read_text(path))),
    dip_limit: options.dip_limit,
    spike_limit: options.spike_limit,
  }

  server = connect(options)

  print(report.header())
  shortfalls = with pace.Turns = pace.turns(options.interval) {
    pull_batch(server, options.samples, method)
  }

  if shortfalls > 0 {
    fail Failure.incomplete(
      "incomplete: see {shortfalls.with_noun("row", "rows")} marked gap or not_measured"
    )
  }
}

fn quantify(plan_file: Path, reports: [cli.File]) {
  claim never uses network

  // Nothing is printed unless every file was accepted.
  claim before print(_) {
    read_file never failed and plans.parse returned _ and heights.parse.calls.size == reports.size
  }

  // It only succeeds if the rows were printed, and none of them is a shortfall.
  claim if succeeds {
    results.rows called and after results.rows(_, _) returned rows {
      not rows.any(row => row.is_shortfall())
        and any results.encode(encoded) returned text { encoded == rows and print(text) returned _ }
    }
  }

  plan = read_file(plan_file, path => plans.parse(io.read(path)))
  var measurements = List<Measurement>()
  for file in reports {
    measurements += read_file(file.path(), path => heights.parse(io.read(path)))
  }

  rows = results.rows(plan, Heights(measurements))
  print(results.encode(rows))

  shortfalls = rows.count(row => row.is_shortfall())
  if shortfalls > 0 {
    count = shortfalls.with_noun("row", "rows")
    fail Failure.incomplete("incomplete: see {count} marked not_quantified or with scans left out")
  }
}

fn run(options: Options) {
  claim if succeeds and options.command is none { pull(options) returned _ }
  claim if succeeds and options.command is not none { quantify returned _ }

  match options.command {
    none => pull(options)
    some(:quantify(plan, reports)) => quantify(plan.path(), reports)
  }
}

fn report_error(exit_code: u8, message: Str) -> u8 {
  io.report(exit_code, "peak-puller: {system.unquoted_line(message)}")
}

fn main() -> u8 {
  claim if result == 0 { run never failed }

  options = cli.read<Options>("peak-puller") catch e { return cli.report(e) }
  run(options) catch failure {
    return match failure {
      :incomplete(message) => report_error(1, message)
      :bad_setup(message) => report_error(2, message)
      :write_failed(message) => report_error(3, message)
    }
  }

  0
}
