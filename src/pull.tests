// The whole tool, pulling a batch from a fake instrument.
import tasks
import server/scenarios { CommandResult, Peers, run_command, set_peer, start_command, write_file }
import ./fake_instrument { river_instrument, river_scan }
import ./main { offline, refused, weir_report, windows_file, with_tool }

with scenarios, Peers = river_instrument()

test "every scan of a sample is measured" {
  with_tool(() => {
    expect run_command("w.csv weir") == CommandResult { stdout: weir_report }
  })
}

test "a missing chunk is reported, and costs only the metal in it" {
  with_tool(() => {
    expect run_command("w.csv weir outfall") == CommandResult {
      exit_code: 1,
      stdout: weir_report + """
        outfall,1,,gap,,,,-600.000,-350.000,missing on the server
        outfall,1,zinc,peak,-1100.000,10.000,500.000000,-1150.000,-1050.000,
        outfall,1,cadmium,peak,-800.000,11.000,550.000000,-850.000,-750.000,
        outfall,1,lead,not_measured,,,,-600.000,-350.000,the window has a gap
        outfall,1,copper,peak,-200.000,13.000,650.000000,-250.000,-150.000,

        """,
      stderr: "peak-puller: incomplete: see 2 rows marked gap or not_measured\n",
    }
  })
}

test "a gap outside every window still makes the run incomplete, but a blank doesn't" {
  with_tool(() => {
    write_file("w.csv", "metal,from_mv,to_mv\nzinc,-1050,-950\n")
    expect run_command("w.csv weir").exit_code == 0

    outcome = run_command("w.csv outfall")
    expect outcome.exit_code == 1
    expect outcome.stdout.lines()[1..] == [
      "outfall,1,,gap,,,,-600.000,-350.000,missing on the server",
      "outfall,1,zinc,no_peak,,,,-1050.000,-950.000,",
    ]
  })
}

test "a sample that's unknown or has no scans is reported, and the batch goes on" {
  with_tool(() => {
    write_file("w.csv", "metal,from_mv,to_mv\nlead,-600,-350\n")
    Peers.samples["empty"] = :scans([])
    outcome = run_command("w.csv typo empty weir")
    expect outcome.exit_code == 1
    expect outcome.stdout.lines()[1..] == [
      "typo,,lead,not_measured,,,,-600.000,-350.000,no list of scans: missing on the server",
      "empty,,lead,not_measured,,,,-600.000,-350.000,the sample has no scans",
      "weir,1,lead,peak,-500.000,12.000,600.000000,-550.000,-450.000,",
      "weir,2,lead,peak,-500.000,22.000,1100.000000,-550.000,-450.000,",
    ]
  })
}

test "one scan isn't reported as two when the server repeats its id" {
  with_tool(() => {
    write_file("w.csv", "metal,from_mv,to_mv\nlead,-600,-350\n")
    Peers.samples["rerun"] = :scans([river_scan(1), river_scan(2), river_scan(1)])
    outcome = run_command("w.csv rerun")
    expect outcome.stdout.lines()[1..] == [
      "rerun,,lead,not_measured,,,,-600.000,-350.000,no list of scans: the server's answer was malformed",
    ]
    expect outcome.exit_code == 1 and outcome.stderr.contains("two scans have the same id")
  })
}

test "a long enough interval avoids the throttle, and a shorter one loses nothing to it" {
  with_tool(() => {
    Peers.min_spacing = 1s
    expect run_command("--interval 1s w.csv weir") == CommandResult { stdout: weir_report }
    expect Peers.throttled == 0
    expect run_command("w.csv weir") == CommandResult { stdout: weir_report }
    expect Peers.throttled > 0
  })
}

test "a server that keeps throttling is given up on after the chosen attempts" {
  with_tool(() => {
    Peers.min_spacing = 1h
    outcome = run_command("--attempts 2 w.csv outfall")
    expect outcome.exit_code == 1 and Peers.requests == 1 + 4 * 2
    expect outcome.stdout.lines()[1]
      == "outfall,1,,gap,,,,-1200.000,-50.000,still throttled at the last attempt"
    expect outcome.stdout.count("the window has a gap") == 4
  })
}

test "a wait that can't be read holds back the next sample for 30 s, or for a longer one beside it" {
  with_tool(() => {
    (values, wait) = each(("20s", 30s), ("20s 45", 45s), ("20s 2", 30s))
    Peers.samples["busy"] = :unavailable(values.words().map(value => ("Retry-After", copy value)))
    expect run_command("--attempts 1 w.csv busy typo").exit_code == 1 and Peers.requests == 2
    expect wait <= Peers.last_wait < wait + 1s
  })
}

test "a windows file that's missing or has an overlap is refused before anything is fetched" {
  with_tool(() => {
    expect run_command("x.csv weir") == refused("\"x.csv\": no such file or folder")

    write_file("w.csv", "metal,from_mv,to_mv\nlead,-550,-300\ncopper,-310,0\n")
    expect run_command("w.csv weir") == refused(
      "w.csv: the windows of lead (-550.000 to -300.000 mV) and copper (-310.000 to 0.000 mV) overlap"
    )

    expect Peers.requests == 0
  })
}

test "a window's ends may have exponents, but the windows still can't overlap" {
  with_tool(() => {
    write_file("w.csv", "metal,from_mv,to_mv\nlead,-5e2,-4.40E+02\ncadmium,-8E2,-500\n")
    outcome = run_command("w.csv s")
    expect outcome.exit_code == 2 and outcome.stdout == "" and outcome.stderr.contains("overlap")
  })
}

test "the server's address is needed" {
  offline(() => {
    write_file("w.csv", windows_file)
    expect run_command("w.csv weir") == refused("INSTRUMENT_URL isn't set")
  })
}

test "a report that can't be written ends the run with 3" {
  with_tool(() => {
    process = start_command("w.csv weir")
    process.close_output()
    expect process.wait_for_exit(1m) == 3
  })
}

// Each metal has either its true row, or a row that admits a shortfall, as the exit code does too.
fn expect_honest(outcome: CommandResult) {
  rows = outcome.stdout.lines()
  truth = weir_report.lines()
  expect outcome.exit_code == if outcome.stdout == weir_report { 0 } else { 1 }
  if rows[1].contains("no list of scans") {
    expect rows.size == 5 and rows[1..].all(row => row.contains(",not_measured,,,,"))
    return
  }

  metal_rows = rows.filter(row => not row.contains(",,gap,"))
  expect metal_rows.size == truth.size
  for index, row in metal_rows {
    if row == truth[index] { continue }
    cells = truth[index].split(',').list()
    expect row.starts_with("weir,{cells[1]},{cells[2]},not_measured,,,,")
    expect rows.any(other => other.starts_with("weir,{cells[1]},,gap,"))
  }
}

test "when the network fails, no peak is wrong and no loss is hidden" {
  with_tool(() => {
    expect_honest(
      simulate(
        only: [:lost_request, :lost_reply, :outage, :silence, :cut_short],
        () => run_command("--attempts 2 w.csv weir"),
      )
    )
  })
}

test "when the server is flaky, no peak is wrong and no loss is hidden" {
  with_tool(() => {
    set_peer("instrument", :flaky(40))
    expect_honest(simulate(only: [], () => run_command("--attempts 2 w.csv weir")))
  })
}

test "two chemists who share the throttle both get honest reports" {
  with_tool(() => {
    Peers.min_spacing = 200ms
    for outcome in tasks.map_index(2, _ => run_command("w.csv weir")) { expect_honest(outcome) }
    expect Peers.throttled > 0
  })
}
