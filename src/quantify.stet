// The command that works out a plan's concentrations from saved reports, and prints them.
import cli
import io
import ./command { Failure, print, read_file }
import ./heights { Heights, Measurement }
import ./plans
import ./results

pub fn run(plan_file: Path, reports: [cli.File]) {
  claim never uses network

  // Nothing is printed unless every file was accepted.
  claim before print(_) {
    read_file never failed and plans.parse returned _ and heights.parse.calls.size == reports.size
  }

  // It only succeeds if the rows were printed, and none of them is a shortfall.
  claim if succeeds {
    results.rows called and after results.rows(_, _) returned rows {
      not rows.any(row => row.is_shortfall())
        and any results.encode(encoded) returned text { encoded == rows and print(text) returned _ }
    }
  }

  plan = read_file(plan_file, path => plans.parse(io.read(path)))
  var measurements = List<Measurement>()
  for file in reports {
    measurements += read_file(file.path(), path => heights.parse(io.read(path)))
  }

  rows = results.rows(plan, Heights(measurements))
  print(results.encode(rows))

  shortfalls = rows.count(row => row.is_shortfall())
  if shortfalls > 0 {
    count = shortfalls.with_noun("row", "rows")
    fail Failure.incomplete("incomplete: see {count} marked not_quantified or with scans left out")
  }
}
