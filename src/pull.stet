// The command that pulls every scan of a batch of samples, and prints the report.
import io
import ./command { Failure, print }
import ./instrument { Instrument }
import ./method { Method }
import ./report { Row }

pub type Sample = Text where not it.is_empty(), "can't be empty"

pub fn run(server: Instrument, samples: [Sample], method: Method) {
  // It only succeeds if the whole batch was reported, and nothing was missing.
  claim if succeeds { pull_batch(_, samples, method) returned 0 }
  claim before pull_batch(_, pulled, used) { pulled == samples and used == method }

  print(report.header())
  shortfalls = pull_batch(server, samples, method)
  if shortfalls > 0 {
    count = shortfalls.with_noun("row", "rows")
    fail Failure.incomplete("incomplete: see {count} marked gap or not_measured")
  }
}

// Returns how many of the batch's rows are shortfalls.
fn pull_batch(server: Instrument, samples: [Sample], method: Method) -> Int {
  claim if succeeds {
    every sample in samples { pull_sample(_, sample, method) returned _ }
  }

  claim before pull_sample(_, _, used) { used == method }
  claim if succeeds { result >= 0 and (result == 0) == is_complete() }

  var shortfalls = 0
  for sample in samples {
    invariant shortfalls >= 0 and (shortfalls == 0) == is_complete()

    shortfalls += pull_sample(server, sample, method)
  }

  shortfalls
}

// Prints each scan's rows as soon as it's pulled, so that a run that's stopped keeps its results.
// Returns how many of the rows are shortfalls.
fn pull_sample(server: Instrument, sample: Str, method: Method) -> Int {
  // Every scan that's listed is pulled, and a sample with none to pull is still reported.
  claim if succeeds {
    Instrument.list_scans(_, sample) called
      and after Instrument.list_scans(_, _) returned offers {
        every offer in offers {
          any Instrument.pull(_, pulled_sample, pulled) returned _ {
            pulled_sample == sample and pulled == offer
          }
        }
      }
  }

  claim if succeeds {
    Instrument.pull called or report.unscanned_rows(sample, _, method.windows) called
  }

  // Every scan that's pulled gets its rows, and all rows are printed.
  claim if succeeds {
    after Instrument.pull(_, _, offer) returned scan {
      report.scan_rows(sample, offer.id, scan, method) called
    }
  }

  claim if succeeds {
    (after report.scan_rows(_, _, _, _) returned rows { print_rows(rows) returned _ })
      and after report.unscanned_rows(_, _, _) returned rows { print_rows(rows) returned _ }
  }

  // No other rows are printed.
  claim before print_rows(rows) {
    (any report.scan_rows(_, _, _, used) returned made { made == rows and used == method })
      or any report.unscanned_rows(_, _, _) returned made { made == rows }
  }

  claim if succeeds { result >= 0 and (result == 0) == is_complete() }

  offers = server.list_scans(sample) catch loss {
    return print_rows(report.unscanned_rows(sample, loss, method.windows))
  }

  if offers.is_empty() {
    return print_rows(report.unscanned_rows(sample, none, method.windows))
  }

  var shortfalls = 0
  for at, offer in offers {
    invariant after Instrument.list_scans(_, _) returned _ {
      every done in offers[..at] {
        any Instrument.pull(_, pulled_sample, pulled) returned _ {
          pulled_sample == sample and pulled == done
        }
      }
    }

    scan = server.pull(sample, offer)
    shortfalls += print_rows(report.scan_rows(sample, offer.id, scan, method))
  }

  shortfalls
}

// Returns how many of the rows are shortfalls.
fn print_rows(rows: [Row]) -> Int {
  claim if succeeds {
    report.encode(rows) called and after report.encode(_) returned text {
      any io.write_stdout(written) returned _ { written == text.bytes }
    }
  }

  print(report.encode(rows))
  rows.count(row => row.is_shortfall())
}

// Whether no row that's been printed so far is for a gap, or for a metal that wasn't measured.
spec fn is_complete() -> Bool {
  every print_rows(rows) returned _ {
    every row in rows { row.finding is :peak | :no_peak }
  }
}
