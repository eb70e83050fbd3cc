// peak-puller [--interval TIME] [--attempts N] [--dip-limit NA] [--spike-limit NA]
//   WINDOWS SAMPLE...
// peak-puller quantify PLAN REPORT...
//
// Pulls every scan of each sample from the server at INSTRUMENT_URL, and prints its metal peaks. Or
// works out concentrations from the reports of earlier pulls.
import cli
import io
import settings
import system
import ./command { Failure, read_file }
import ./instrument { Instrument }
import ./method { Method }
import ./pace
import ./peaks { DipLimit }
import ./pull { Sample }
import ./quantify
import ./spikes { SpikeLimit }
import ./windows

// No request can go round the pacing.
claim never uses network except [instrument.Instrument.attempt]

// Pulls stripping scans from the server at INSTRUMENT_URL, and prints their metal peaks as CSV.
// The options only affect pulling.
data Options {
  windows: cli.File?,                 // a CSV file with the columns metal, from_mv and to_mv
  samples: List<Sample>,              // the names of the batch's samples
  interval: pace.Interval = 250ms,    // the least time between two requests
  attempts: instrument.Attempts = 5,  // how many times to ask for a chunk or a list of scans
  dip_limit: DipLimit = 3,            // how many nA of noise to allow below a baseline
  spike_limit: SpikeLimit?,           // replace a reading over NA above or below both neighbors
  command: Command?,
}
  where command is not none or (windows is not none and samples.size > 0),
    "too few arguments for WINDOWS SAMPLE...: expected at least 2"

type Command =
  // print µg/L from saved reports, by standard addition
  | quantify(plan: cli.File, report: Reports)

type Reports = List<cli.File> where it.size > 0

Options is cli.Cli {
  windows as "WINDOWS",
  samples as "SAMPLE",
  dip_limit as "--dip-limit NA",
  spike_limit as "--spike-limit NA",
  command as "COMMAND"
}

fn connect(options: Options) -> Instrument {
  setting = settings.url("INSTRUMENT_URL") catch e { fail Failure.bad_setup("{e}") }
  url = setting else fail Failure.bad_setup("INSTRUMENT_URL isn't set")
  instrument.at(url, options.interval, options.attempts) catch e {
    fail Failure.bad_setup("INSTRUMENT_URL: {e}")
  }
}

fn pull_as_asked(options: Options) {
  claim if succeeds { pull.run(_, options.samples, _) returned _ }
  claim before pull.run(_, samples, method) {
    samples == options.samples
      and method.dip_limit == options.dip_limit
      and method.spike_limit == options.spike_limit
  }

  windows_file = options.windows else panic("a command line with no command has a windows file")
  method = Method {
    windows: read_file(windows_file.path(), path => windows.parse(io.read_text(path))),
    dip_limit: options.dip_limit,
    spike_limit: options.spike_limit,
  }

  server = connect(options)
  with pace.Turns = pace.turns(options.interval) { pull.run(server, options.samples, method) }
}

fn run(options: Options) {
  claim if succeeds and options.command is none { pull_as_asked(options) returned _ }
  claim if succeeds and options.command is not none { quantify.run returned _ }

  match options.command {
    none => pull_as_asked(options)
    some(:quantify(plan, reports)) => quantify.run(plan.path(), reports)
  }
}

fn report_error(exit_code: u8, message: Str) -> u8 {
  io.report(exit_code, "peak-puller: {system.unquoted_line(message)}")
}

fn main() -> u8 {
  claim if result == 0 { run never failed }

  options = cli.read<Options>("peak-puller") catch e { return cli.report(e) }
  run(options) catch failure {
    return match failure {
      :incomplete(message) => report_error(1, message)
      :bad_setup(message) => report_error(2, message)
      :write_failed(message) => report_error(3, message)
    }
  }

  0
}
