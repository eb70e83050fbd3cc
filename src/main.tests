// These tests run the real main on a simulated machine, against a fake instrument.
import tasks
import server/scenarios {
  CommandResult, Peers, peer_address, run_command, set_peer, start_command, write_file,
}
import ./fake_instrument { FakeScan, river_instrument, river_scan }
import ./heights { Height }

with scenarios

with Peers = river_instrument()

const windows_file = """
  metal,from_mv,to_mv
  zinc,-1200,-950
  cadmium,-900,-650
  lead,-600,-350
  copper,-300,-50
  """

fn with_tool(scene: fn()) {
  variables: [Str] = ["INSTRUMENT_URL={peer_address("instrument")}"]
  scenarios.run(
    main,
    autostart: false,
    settings: variables,
    files: [("w.csv", windows_file)],
    scene,
  )
}

const weir_report = """
  sample,scan,metal,finding,potential_mv,height_na,area_na_mv,from_mv,to_mv,reason
  weir,1,zinc,peak,-1100.000,10.000,500.000000,-1150.000,-1050.000,
  weir,1,cadmium,peak,-800.000,11.000,550.000000,-850.000,-750.000,
  weir,1,lead,peak,-500.000,12.000,600.000000,-550.000,-450.000,
  weir,1,copper,peak,-200.000,13.000,650.000000,-250.000,-150.000,
  weir,2,zinc,peak,-1100.000,20.000,1000.000000,-1150.000,-1050.000,
  weir,2,cadmium,peak,-800.000,21.000,1050.000000,-850.000,-750.000,
  weir,2,lead,peak,-500.000,22.000,1100.000000,-550.000,-450.000,
  weir,2,copper,peak,-200.000,23.000,1150.000000,-250.000,-150.000,

  """

test "every scan of a sample is measured" {
  with_tool(() => {
    expect run_command("w.csv weir") == CommandResult { stdout: weir_report }
  })
}

test "a missing chunk is reported, and costs only the metal in it" {
  with_tool(() => {
    expect run_command("w.csv weir outfall") == CommandResult {
      exit_code: 1,
      stdout: weir_report + """
        outfall,1,,gap,,,,-600.000,-350.000,missing on the server
        outfall,1,zinc,peak,-1100.000,10.000,500.000000,-1150.000,-1050.000,
        outfall,1,cadmium,peak,-800.000,11.000,550.000000,-850.000,-750.000,
        outfall,1,lead,not_measured,,,,-600.000,-350.000,the window has a gap
        outfall,1,copper,peak,-200.000,13.000,650.000000,-250.000,-150.000,

        """,
      stderr: "peak-puller: incomplete: see 2 rows marked gap or not_measured\n",
    }
  })
}

test "a gap outside every window still makes the run incomplete, but a blank doesn't" {
  with_tool(() => {
    write_file("w.csv", "metal,from_mv,to_mv\nzinc,-1050,-950\n")
    expect run_command("w.csv weir").exit_code == 0

    outcome = run_command("w.csv outfall")
    expect outcome.exit_code == 1
    expect outcome.stdout.lines()[1..] == [
      "outfall,1,,gap,,,,-600.000,-350.000,missing on the server",
      "outfall,1,zinc,no_peak,,,,-1050.000,-950.000,",
    ]
  })
}

// Returns the exit code and the last row of a run that looks for lead from -500 mV, in a sample "s"
// whose one scan has these currents, in steps of 10 mV.
fn lead_in(
  currents: Str,
  options: Str = "",
  to_mv: Int = -440,
  start_mv: Int = -500,
  chunk_points: Int = 7,
) -> (Int, Text) {
  spelled = currents.split(',').map(current => copy current.trim())
  Peers.samples["s"] = :scans([FakeScan { start_mv, step_mv: 10, chunk_points, currents: spelled }])
  write_file("w.csv", "metal,from_mv,to_mv\nlead,-500,{to_mv}\n")
  outcome = run_command("{options} w.csv s")
  (outcome.exit_code, outcome.stdout.lines().last() else panic("there's a header"))
}

fn refusal(reason: Str, to_mv: Int = -440) -> (Int, Text) {
  (1, "s,1,lead,not_measured,,,,-500.000,{to_mv}.000,{reason}")
}

test "a peak's flank isn't reported as no peak, unless the dip limit allows it" {
  with_tool(() => {
    flank = "100, 40, 10, 0, 0, 0, 0"
    expect lead_in(flank) == refusal("the readings dip 56.667 nA below the baseline")
    expect lead_in(flank, "--dip-limit {each("56.667", "60", "200000000")}")
      == (0, "s,1,lead,no_peak,,,,-500.000,-440.000,")
    expect lead_in("100, 40, 10, 0, 0, 0, null") == refusal("the window has a gap")
  })
}

test "the dip limit is 3 nA unless it's set" {
  with_tool(() => {
    expect lead_in("0, -3, 0, 10, 0, 0, 0")
      == (0, "s,1,lead,peak,-470.000,10.000,100.000000,-480.000,-460.000,")
    expect lead_in("0, -3.001, 0, 10, 0, 0, 0")
      == refusal("the readings dip 3.001 nA below the baseline")
    expect lead_in("0, -3, 0, 10, 0, 0, 0", "--dip-limit 0.5")
      == refusal("the readings dip 3.000 nA below the baseline")
  })
}

test "a tall peak may dip by a twentieth of its height, whatever the limit" {
  with_tool(() => {
    options = each("", "--dip-limit 0")
    expect lead_in("0, -5, 0, 100, 0, 0, 0", options)
      == (0, "s,1,lead,peak,-470.000,100.000,1000.000000,-480.000,-460.000,")
    expect lead_in("0, -5, 0, 99.999, 0, 0, 0", options)
      == refusal("the readings dip 5.000 nA below the baseline")
  })
}

test "a dip limit that's out of range, too fine or not a number is refused before any request" {
  with_tool(() => {
    limit = each("-0.001", "0.0005", "200000000.001", "99999999999999999999", "3nA", "NaN", "''")
    outcome = run_command("--dip-limit {limit} w.csv s")
    expect outcome.exit_code == 2 and outcome.stdout == "" and outcome.stderr.contains("dip-limit")
    expect Peers.requests == 0
  })
}

test "a dip limit of 0 is accepted, but windows that share an end still aren't" {
  with_tool(() => {
    write_file("w.csv", "metal,from_mv,to_mv\nlead,-500,-440\ncadmium,-800,-500\n")
    outcome = run_command("--dip-limit 0 w.csv s")
    expect outcome.exit_code == 2 and outcome.stdout == "" and outcome.stderr.contains("overlap")
  })
}

test "a spike doesn't pass for the peak, however the scan is split into chunks" {
  with_tool(() => {
    chunk_points = each(12, 11, 9, 8, 1)
    currents = "0, 0, 10, 18, 20, 18, 10, 0, 0, 90, 0, 0"
    expect lead_in(
      currents,
      "--spike-limit 5",
      to_mv: -400,
      start_mv: -510,
      chunk_points: chunk_points,
    ) == (0, "s,1,lead,peak,-470.000,20.000,760.000000,-500.000,-440.000,spikes replaced: 1")
    expect lead_in(currents, to_mv: -400, start_mv: -510, chunk_points: chunk_points)
      == (0, "s,1,lead,peak,-420.000,90.000,900.000000,-430.000,-410.000,")
  })
}

test "a reading may stand out by the spike limit, but not by more" {
  with_tool(() => {
    options = "--spike-limit {each("5", "5.0000", "5e0")}"
    expect lead_in("0, 0, 0, 5, 0, 0, 0", options)
      == (0, "s,1,lead,peak,-470.000,5.000,50.000000,-480.000,-460.000,")
    expect lead_in("0, 0, 0, 5.001, 0, 0, 0", options)
      == (0, "s,1,lead,no_peak,,,,-500.000,-440.000,spikes replaced: 1")
  })
}

test "a spike downward isn't a dip, once it's replaced" {
  with_tool(() => {
    currents = "0, 0, 8, 10, 12, 10, 8, 0, -40, 0, 0, 0"
    expect lead_in(currents, "--spike-limit 5", to_mv: -400, start_mv: -510)
      == (0, "s,1,lead,peak,-470.000,12.000,480.000000,-500.000,-440.000,spikes replaced: 1")
    expect lead_in(currents, to_mv: -400, start_mv: -510)
      == (
        1,
        "s,1,lead,not_measured,,,,-500.000,-400.000,the readings dip 40.000 nA below the baseline",
      )
  })
}

test "a spike at a window's end is judged by its neighbor outside, unless that was lost" {
  with_tool(() => {
    expect lead_in("0, 40, 0, 8, 10, 8, 0, 0, 0", "--spike-limit 5", start_mv: -510)
      == (0, "s,1,lead,peak,-470.000,10.000,340.000000,-500.000,-450.000,spikes replaced: 2")
    expect lead_in("null, 40, 0, 0, 0, 0, 0, 0, 0", "--spike-limit 5", start_mv: -510)
      == refusal("the readings dip 33.333 nA below the baseline")
  })
}

const doubtful_end = "the window may end on a spike"

test "a low reading at a scan's end doesn't make a peak, if spikes are looked for" {
  with_tool(() => {
    expect lead_in("-40, 0, 0, 0, 0, 0, 0", "--spike-limit 5") == refusal(doubtful_end)
    expect lead_in("0, 0, 0, 0, 0, 0, -40", "--spike-limit 5") == refusal(doubtful_end)
    expect lead_in("-40, 0, 0, 0, 0, 0, 0")
      == (0, "s,1,lead,peak,-490.000,33.333,1000.000000,-500.000,-440.000,")
    expect lead_in("40, 0, 0, 0, 0, 0, 0", "--spike-limit 5")
      == refusal("the readings dip 33.333 nA below the baseline")
  })
}

test "a low reading beside a gap doesn't make a peak, and the gap is still reported" {
  with_tool(() => {
    (start_mv, currents, lost_mv) = each(
      (-510, "null, -40, 0, 8, 10, 8, 0, 0, 0", "-510.000"),
      (-500, "0, 0, 0, 8, 10, 8, -40, null", "-430.000"),
    )

    expect lead_in(currents, "--spike-limit 5", start_mv: start_mv) == refusal(doubtful_end)
    expect run_command("--spike-limit 5 w.csv s").stdout.lines()[1]
      == "s,1,,gap,,,,{lost_mv},{lost_mv},missing on the server"
  })
}

test "a scan's end may be the spike limit below its neighbor, but not more" {
  with_tool(() => {
    expect lead_in("0, 5, 8, 10, 8, 5, 0", "--spike-limit 5")
      == (0, "s,1,lead,peak,-470.000,10.000,360.000000,-500.000,-440.000,")
    expect lead_in("0, 5.001, 8, 10, 8, 5, 0", "--spike-limit 5") == refusal(doubtful_end)
  })
}

test "a window's end is only doubted if it's still low once spikes are replaced" {
  with_tool(() => {
    (start_mv, currents) = each((-500, "0, 40, 0, 0, 0, 0, 0"), (-510, "0, -40, 0, 0, 0, 0, 0, 0"))
    expect lead_in(currents, "--spike-limit 5", start_mv: start_mv)
      == (0, "s,1,lead,no_peak,,,,-500.000,-440.000,spikes replaced: 1")
  })
}

test "a real peak that rises steeply from a scan's end is refused too" {
  with_tool(() => {
    currents = each("0, 10, 18, 20, 18, 10, 0, 0, 90, 0, 0", "0, 8, 10, 12, 10, 8, 0, -40, 0, 0, 0")
    expect lead_in(currents, "--spike-limit 5", to_mv: -400) == refusal(doubtful_end, to_mv: -400)
  })
}

test "a dip comes before a doubtful end, which comes before no peak" {
  with_tool(() => {
    currents = "0, 6, 6, 6, 40, 80, 120"
    expect lead_in(currents, "--spike-limit 5")
      == refusal("the readings dip 54.000 nA below the baseline")
    expect lead_in(currents, "--spike-limit 5 --dip-limit 54") == refusal(doubtful_end)
  })
}

test "a spike that's two readings wide survives" {
  with_tool(() => {
    expect lead_in("0, 0, 40, 40, 0, 0, 0", "--spike-limit 5")
      == (0, "s,1,lead,peak,-480.000,40.000,800.000000,-490.000,-460.000,")
  })
}

test "a spike limit of 0 clips a real peak's top, and the highest leaves it" {
  with_tool(() => {
    currents = "0, 0, 10, 18, 20, 18, 10, 0, 0"
    expect lead_in(currents, "--spike-limit 0", start_mv: -510)
      == (0, "s,1,lead,peak,-480.000,18.000,740.000000,-500.000,-440.000,spikes replaced: 1")
    expect lead_in(currents, "--spike-limit 200000000", start_mv: -510)
      == lead_in(currents, start_mv: -510)
  })
}

test "a spike limit that's out of range, too fine or not a number is refused before any request" {
  with_tool(() => {
    limit = each("-0.001", "0.0005", "200000000.001", "99999999999999999999", "3nA", "NaN", "''")
    outcome = run_command("--spike-limit {limit} w.csv s")
    expect outcome.exit_code == 2 and outcome.stdout == ""
    expect outcome.stderr.contains("spike-limit") and Peers.requests == 0
  })
}

test "a spike limit of 0 is accepted, but windows that share an end still aren't" {
  with_tool(() => {
    write_file("w.csv", "metal,from_mv,to_mv\nlead,-500,-440\ncadmium,-800,-500\n")
    outcome = run_command("--spike-limit 0 w.csv s")
    expect outcome.exit_code == 2 and outcome.stdout == "" and outcome.stderr.contains("overlap")
  })
}

test "the help lists the spike limit" {
  offline(() => {
    expect run_command("--help").stdout.contains("--spike-limit NA")
  })
}

test "a sample that's unknown or has no scans is reported, and the batch goes on" {
  with_tool(() => {
    write_file("w.csv", "metal,from_mv,to_mv\nlead,-600,-350\n")
    Peers.samples["empty"] = :scans([])
    outcome = run_command("w.csv typo empty weir")
    expect outcome.exit_code == 1
    expect outcome.stdout.lines()[1..] == [
      "typo,,lead,not_measured,,,,-600.000,-350.000,no list of scans: missing on the server",
      "empty,,lead,not_measured,,,,-600.000,-350.000,the sample has no scans",
      "weir,1,lead,peak,-500.000,12.000,600.000000,-550.000,-450.000,",
      "weir,2,lead,peak,-500.000,22.000,1100.000000,-550.000,-450.000,",
    ]
  })
}

test "one scan isn't reported as two when the server repeats its id" {
  with_tool(() => {
    write_file("w.csv", "metal,from_mv,to_mv\nlead,-600,-350\n")
    Peers.samples["rerun"] = :scans([river_scan(1), river_scan(2), river_scan(1)])
    outcome = run_command("w.csv rerun")
    expect outcome.stdout.lines()[1..] == [
      "rerun,,lead,not_measured,,,,-600.000,-350.000,no list of scans: the server's answer was malformed",
    ]
    expect outcome.exit_code == 1 and outcome.stderr.contains("two scans have the same id")
  })
}

test "a long enough interval avoids the throttle, and a shorter one loses nothing to it" {
  with_tool(() => {
    Peers.min_spacing = 1s
    expect run_command("--interval 1s w.csv weir") == CommandResult { stdout: weir_report }
    expect Peers.throttled == 0
    expect run_command("w.csv weir") == CommandResult { stdout: weir_report }
    expect Peers.throttled > 0
  })
}

test "a server that keeps throttling is given up on after the chosen attempts" {
  with_tool(() => {
    Peers.min_spacing = 1h
    outcome = run_command("--attempts 2 w.csv outfall")
    expect outcome.exit_code == 1 and Peers.requests == 1 + 4 * 2
    expect outcome.stdout.lines()[1]
      == "outfall,1,,gap,,,,-1200.000,-50.000,still throttled at the last attempt"
    expect outcome.stdout.count("the window has a gap") == 4
  })
}

test "a wait that can't be read holds back the next sample for 30 s, or for a longer one beside it" {
  with_tool(() => {
    (values, wait) = each(("20s", 30s), ("20s 45", 45s), ("20s 2", 30s))
    Peers.samples["busy"] = :unavailable(values.words().map(value => ("Retry-After", copy value)))
    expect run_command("--attempts 1 w.csv busy typo").exit_code == 1 and Peers.requests == 2
    expect wait <= Peers.last_wait < wait + 1s
  })
}

test "a windows file that's missing or has an overlap is refused before anything is fetched" {
  with_tool(() => {
    expect run_command("x.csv weir")
      == CommandResult { exit_code: 2, stderr: "peak-puller: \"x.csv\": no such file or folder\n" }

    write_file("w.csv", "metal,from_mv,to_mv\nlead,-550,-300\ncopper,-310,0\n")
    expect run_command("w.csv weir") == CommandResult {
      exit_code: 2,
      stderr: "peak-puller: w.csv: the windows of lead (-550.000 to -300.000 mV) and copper (-310.000 to 0.000 mV) overlap\n",
    }

    expect Peers.requests == 0
  })
}

test "a window's ends may have exponents, but the windows still can't overlap" {
  with_tool(() => {
    write_file("w.csv", "metal,from_mv,to_mv\nlead,-5e2,-4.40E+02\ncadmium,-8E2,-500\n")
    outcome = run_command("w.csv s")
    expect outcome.exit_code == 2 and outcome.stdout == "" and outcome.stderr.contains("overlap")
  })
}

test "a wrong command line is refused" {
  with_tool(() => {
    arguments = each("w.csv", "w.csv ''", "--interval 0s w.csv weir", "--attempts 0 w.csv weir")
    expect run_command(arguments).exit_code == 2 and Peers.requests == 0
  })
}

test "the server's address is needed" {
  scenarios.run(main, autostart: false, files: [("w.csv", windows_file)], () => {
    expect run_command("w.csv weir")
      == CommandResult { exit_code: 2, stderr: "peak-puller: INSTRUMENT_URL isn't set\n" }
  })
}

test "a report that can't be written ends the run with 3" {
  with_tool(() => {
    process = start_command("w.csv weir")
    process.close_output()
    expect process.wait_for_exit(1m) == 3
  })
}

// Each metal has either its true row, or a row that admits a shortfall, as the exit code does too.
fn expect_honest(outcome: CommandResult) {
  rows = outcome.stdout.lines()
  truth = weir_report.lines()
  expect outcome.exit_code == if outcome.stdout == weir_report { 0 } else { 1 }
  if rows[1].contains("no list of scans") {
    expect rows.size == 5 and rows[1..].all(row => row.contains(",not_measured,,,,"))
    return
  }

  metal_rows = rows.filter(row => not row.contains(",,gap,"))
  expect metal_rows.size == truth.size
  for index, row in metal_rows {
    if row == truth[index] { continue }
    cells = truth[index].split(',').list()
    expect row.starts_with("weir,{cells[1]},{cells[2]},not_measured,,,,")
    expect rows.any(other => other.starts_with("weir,{cells[1]},,gap,"))
  }
}

test "when the network fails, no peak is wrong and no loss is hidden" {
  with_tool(() => {
    expect_honest(
      simulate(
        only: [:lost_request, :lost_reply, :outage, :silence, :cut_short],
        () => run_command("--attempts 2 w.csv weir"),
      )
    )
  })
}

test "when the server is flaky, no peak is wrong and no loss is hidden" {
  with_tool(() => {
    set_peer("instrument", :flaky(40))
    expect_honest(simulate(only: [], () => run_command("--attempts 2 w.csv weir")))
  })
}

test "two chemists who share the throttle both get honest reports" {
  with_tool(() => {
    Peers.min_spacing = 200ms
    for outcome in tasks.map_index(2, _ => run_command("w.csv weir")) { expect_honest(outcome) }
    expect Peers.throttled > 0
  })
}

// The tests below are for quantify, which runs with no server's address.
fn offline(scene: fn()) { scenarios.run(main, autostart: false, scene) }

// Each report is a file's name, and its rows after the header.
fn quantified(plan: Str, reports: [(Str, Str)], options: Str = "") -> CommandResult {
  write_file("plan.csv", "{plan}\n")
  for (name, rows) in reports { write_file(name, "{report_header}{rows}\n") }
  run_command("{options} quantify plan.csv {reports.map(saved => saved.0).join(" ")}")
}

fn refused(message: Str) -> CommandResult {
  CommandResult { exit_code: 2, stderr: "peak-puller: {message}\n" }
}

const report_header =
  "sample,scan,metal,finding,potential_mv,height_na,area_na_mv,from_mv,to_mv,reason\n"

const results_header = "site,metal,finding,ug_l,limit_ug_l,blank_ug_l,r2,scans,left_out,reason\n"
const weir_plan = "site,metal,sample,added_ug_l\nw,lead,weir,0"

test "each site and metal gets its concentration, from shared blanks and diluted samples" {
  plan = """
    site,metal,sample,added_ug_l,dilution
    weir,lead,b,blank,
    outfall,lead,o0,0,1
    weir,zinc,b,blank,
    weir,lead,w0,0,
    weir,lead,w1,1,
    weir,lead,w2,2,
    weir,zinc,w0,0,
    weir,zinc,w1,5,
    weir,zinc,w2,10,
    outfall,lead,o1,10,1.25
    outfall,lead,o2,20,1.5
    outfall,lead,b,blank,
    """

  saved = """
    b,1,lead,peak,-440.000,1.000,50.000000,-490.000,-390.000,
    b,2,lead,peak,-440.000,2.000,100.000000,-490.000,-390.000,
    b,3,lead,peak,-440.000,3.000,150.000000,-490.000,-390.000,
    b,1,zinc,no_peak,,,,-1200.000,-900.000,
    b,2,zinc,no_peak,,,,-1200.000,-900.000,
    b,3,zinc,peak,-1050.000,3.000,150.000000,-1100.000,-1000.000,
    w0,1,lead,peak,-440.000,21.000,1050.000000,-490.000,-390.000,
    w0,2,lead,peak,-440.000,23.000,1150.000000,-490.000,-390.000,
    w0,1,zinc,peak,-1050.000,11.000,550.000000,-1100.000,-1000.000,
    w1,1,lead,peak,-440.000,32.000,1600.000000,-490.000,-390.000,
    w1,1,zinc,peak,-1050.000,26.000,1300.000000,-1100.000,-1000.000,
    w2,1,lead,peak,-440.000,42.000,2100.000000,-490.000,-390.000,
    w2,1,zinc,peak,-1050.000,41.000,2050.000000,-1100.000,-1000.000,
    o0,1,lead,peak,-440.000,50.000,2500.000000,-490.000,-390.000,
    o1,1,lead,peak,-440.000,80.000,4000.000000,-490.000,-390.000,
    o2,1,lead,peak,-440.000,100.000,5000.000000,-490.000,-390.000,
    other,1,,gap,,,,-440.000,-392.000,missing on the server
    other,1,lead,not_measured,,,,-555.000,-320.000,the window has a gap
    """

  offline(() => {
    outcome = quantified(plan, [("report.csv", saved)])
    expect outcome.exit_code == 0
    expect outcome.stdout == results_header + """
      weir,lead,found,2.000,0.300,0.200,0.9928,7,0,
      outfall,lead,found,9.600,0.600,0.400,1.0000,6,0,
      weir,zinc,found,3.333,1.732,0.333,1.0000,6,0,

      """
  })
}

test "a scan that wasn't measured is left out, and one that's repeated counts once" {
  plan = """
    site,metal,sample,added_ug_l
    w,lead,b,blank
    w,lead,w0,0
    w,lead,w1,1
    w,lead,w2,2
    """

  saved = """
    b,1,lead,peak,-440.000,1.000,50.000000,-490.000,-390.000,
    b,2,lead,peak,-440.000,2.000,100.000000,-490.000,-390.000,
    b,3,lead,peak,-440.000,3.000,150.000000,-490.000,-390.000,
    b,4,,gap,,,,-440.000,-392.000,missing on the server
    b,4,lead,not_measured,,,,-555.000,-320.000,the window has a gap
    w0,1,lead,peak,-440.000,22.000,1100.000000,-490.000,-390.000,
    w0,2,,gap,,,,-440.000,-392.000,missing on the server
    w0,2,lead,not_measured,,,,-555.000,-320.000,the window has a gap
    w1,1,lead,peak,-440.000,32.000,1600.000000,-490.000,-390.000,
    w2,1,lead,peak,-440.000,42.000,2100.000000,-490.000,-390.000,
    w1,1,lead,peak,-440.000,32.000,1600.000000,-490.000,-390.000,
    """

  offline(() => {
    outcome = quantified(plan, [("report.csv", saved)])
    expect outcome.exit_code == 1
    expect outcome.stdout == results_header + """
      w,lead,found,2.000,0.300,0.200,1.0000,6,2,

      """
  })
}

test "a rerun fills a gap or replaces a height, but never takes one away" {
  plan = """
    site,metal,sample,added_ug_l
    w,lead,b,blank
    w,lead,w0,0
    w,lead,w1,1
    w,lead,w2,2
    """

  first = """
    b,1,lead,peak,-440.000,1.000,50.000000,-490.000,-390.000,
    b,2,lead,peak,-440.000,2.000,100.000000,-490.000,-390.000,
    b,3,lead,peak,-440.000,3.000,150.000000,-490.000,-390.000,
    w0,1,lead,peak,-440.000,21.000,1050.000000,-490.000,-390.000,
    w0,2,,gap,,,,-440.000,-392.000,missing on the server
    w0,2,lead,not_measured,,,,-555.000,-320.000,the window has a gap
    w1,1,lead,peak,-440.000,90.000,4500.000000,-490.000,-390.000,
    w2,,lead,not_measured,,,,-555.000,-320.000,no list of scans: no answer from the server
    """

  rerun = """
    w0,1,,gap,,,,-440.000,-392.000,missing on the server
    w0,1,lead,not_measured,,,,-555.000,-320.000,the window has a gap
    w0,2,lead,peak,-440.000,23.000,1150.000000,-490.000,-390.000,
    w1,1,lead,peak,-440.000,32.000,1600.000000,-490.000,-390.000,
    w2,1,lead,peak,-440.000,42.000,2100.000000,-490.000,-390.000,
    b,,lead,not_measured,,,,-555.000,-320.000,no list of scans: no answer from the server
    """

  offline(() => {
    outcome = quantified(plan, [("report.csv", first), ("rerun.csv", rerun)])
    expect outcome.exit_code == 0
    expect outcome.stdout == results_header + """
      w,lead,found,2.000,0.300,0.200,0.9928,7,0,

      """
  })
}

test "a concentration at or under its limit isn't reported" {
  plan = """
    site,metal,sample,added_ug_l
    at,lead,b,blank
    at,lead,at0,0
    at,lead,at1,1
    at,lead,at2,2
    over,lead,b,blank
    over,lead,over0,0
    over,lead,over1,1
    over,lead,over2,2
    under,lead,b,blank
    under,lead,under0,0
    under,lead,under1,1
    under,lead,under2,2
    bent,lead,z,blank
    bent,lead,bent0,0
    bent,lead,bent1,1
    bent,lead,bent2,2
    """

  saved = """
    b,1,lead,peak,-440.000,1.000,50.000000,-490.000,-390.000,
    b,2,lead,peak,-440.000,2.000,100.000000,-490.000,-390.000,
    b,3,lead,peak,-440.000,3.000,150.000000,-490.000,-390.000,
    z,1,lead,no_peak,,,,-555.000,-320.000,
    z,2,lead,no_peak,,,,-555.000,-320.000,
    z,3,lead,no_peak,,,,-555.000,-320.000,
    at0,1,lead,peak,-440.000,5.004,250.200000,-490.000,-390.000,
    at1,1,lead,peak,-440.000,15.004,750.200000,-490.000,-390.000,
    at2,1,lead,peak,-440.000,25.004,1250.200000,-490.000,-390.000,
    over0,1,lead,peak,-440.000,5.005,250.250000,-490.000,-390.000,
    over1,1,lead,peak,-440.000,15.005,750.250000,-490.000,-390.000,
    over2,1,lead,peak,-440.000,25.005,1250.250000,-490.000,-390.000,
    under0,1,lead,no_peak,,,,-555.000,-320.000,
    under1,1,lead,peak,-440.000,10.000,500.000000,-490.000,-390.000,
    under2,1,lead,peak,-440.000,20.000,1000.000000,-490.000,-390.000,
    bent0,1,lead,no_peak,,,,-555.000,-320.000,
    bent1,1,lead,peak,-440.000,11.000,550.000000,-490.000,-390.000,
    bent2,1,lead,peak,-440.000,20.000,1000.000000,-490.000,-390.000,
    """

  offline(() => {
    outcome = quantified(plan, [("report.csv", saved)])
    expect outcome.exit_code == 0
    expect outcome.stdout == results_header + """
      at,lead,below_limit,,0.300,0.200,1.0000,6,0,
      over,lead,found,0.301,0.300,0.200,1.0000,6,0,
      under,lead,below_limit,,0.300,0.200,1.0000,6,0,
      bent,lead,below_limit,,0.001,0.000,0.9967,6,0,

      """
  })
}

test "each reason for not quantifying is given" {
  plan = """
    site,metal,sample,added_ug_l
    lost,lead,b,blank
    lost,lead,gone,0
    lost,lead,absent,1
    lost,lead,r2,2
    blanks,lead,two,blank
    blanks,lead,r0,0
    blanks,lead,r1,1
    same,lead,b,blank
    same,lead,r0,0
    same,lead,r1,1
    same,lead,r2,1.0
    nozero,lead,b,blank
    nozero,lead,r0,1
    nozero,lead,r1,2
    nozero,lead,r2,3
    level,lead,b,blank
    level,lead,r0,0
    level,lead,r1,1
    level,lead,again,2
    spike,lead,b,blank
    spike,lead,r0,0
    spike,lead,high,1
    spike,lead,r2,2
    """

  saved = """
    b,1,lead,peak,-440.000,1.000,50.000000,-490.000,-390.000,
    b,2,lead,peak,-440.000,2.000,100.000000,-490.000,-390.000,
    b,3,lead,peak,-440.000,3.000,150.000000,-490.000,-390.000,
    two,1,lead,peak,-440.000,1.000,50.000000,-490.000,-390.000,
    two,2,lead,peak,-440.000,2.000,100.000000,-490.000,-390.000,
    gone,1,,gap,,,,-440.000,-392.000,missing on the server
    gone,1,lead,not_measured,,,,-555.000,-320.000,the window has a gap
    r0,1,lead,peak,-440.000,22.000,1100.000000,-490.000,-390.000,
    r1,1,lead,peak,-440.000,32.000,1600.000000,-490.000,-390.000,
    r2,1,lead,peak,-440.000,42.000,2100.000000,-490.000,-390.000,
    again,1,lead,peak,-440.000,22.000,1100.000000,-490.000,-390.000,
    high,1,lead,peak,-440.000,60.000,3000.000000,-490.000,-390.000,
    """

  offline(() => {
    outcome = quantified(plan, [("report.csv", saved)])
    expect outcome.exit_code == 1
    expect outcome.stdout == results_header + """
      lost,lead,not_quantified,,,,,4,1,no height for gone
      blanks,lead,not_quantified,,,,,4,0,too few blank scans
      same,lead,not_quantified,,,,,6,0,too few additions
      nozero,lead,not_quantified,,,,,6,0,too few additions
      level,lead,not_quantified,,,,,6,0,the heights don't rise
      spike,lead,not_quantified,,,,,6,0,the heights don't fit a line

      """
  })
}

test "r² may be exactly 0.98, and the largest values are exact" {
  plan = """
    sample,dilution,added_ug_l,metal,site
    b,1,blank,lead,fits
    f0,1,0,lead,fits
    f1,1,1,lead,fits
    f2,1,2,lead,fits
    b,1,blank,lead,misses
    f0,1,0,lead,misses
    m1,1,1,lead,misses
    f2,1,2,lead,misses
    b,1000,blank,lead,huge
    h0,1000,0,lead,huge
    h1,1000,500000,lead,huge
    h2,1000,1000000,lead,huge
    """

  saved = """
    b,1,lead,peak,-440.000,1.000,50.000000,-490.000,-390.000,
    b,2,lead,peak,-440.000,2.000,100.000000,-490.000,-390.000,
    b,3,lead,peak,-440.000,3.000,150.000000,-490.000,-390.000,
    f0,1,lead,peak,-440.000,15.000,750.000000,-490.000,-390.000,
    f0,2,lead,peak,-440.000,17.000,850.000000,-490.000,-390.000,
    f1,1,lead,peak,-440.000,23.000,1150.000000,-490.000,-390.000,
    f1,2,lead,peak,-440.000,23.000,1150.000000,-490.000,-390.000,
    m1,1,lead,peak,-440.000,22.999,1149.950000,-490.000,-390.000,
    m1,2,lead,peak,-440.000,23.001,1150.050000,-490.000,-390.000,
    f2,1,lead,peak,-440.000,29.000,1450.000000,-490.000,-390.000,
    f2,2,lead,peak,-440.000,31.000,1550.000000,-490.000,-390.000,
    h0,1,lead,peak,-440.000,100000000.000,5000000000.000000,-490.000,-390.000,
    h1,1,lead,peak,-440.000,150000000.000,7500000000.000000,-490.000,-390.000,
    h2,1,lead,peak,-440.000,200000000.000,10000000000.000000,-490.000,-390.000,
    """

  offline(() => {
    outcome = quantified(plan, [("report.csv", saved)])
    expect outcome.exit_code == 1
    expect outcome.stdout == results_header + """
      fits,lead,found,2.000,0.429,0.286,0.9800,9,0,
      misses,lead,not_quantified,,,,,9,0,the heights don't fit a line
      huge,lead,found,999999.980,0.030,0.020,1.0000,6,0,

      """
  })
}

// A report's rows for these scans of a sample. A height of 0 is a scan with no peak.
fn lead_rows(sample: Str, heights: [Height]) -> List<Text> {
  List.filled_by(heights.size, index => {
    height = heights[index]
    if height == 0 { return "{sample},{index},lead,no_peak,,,,-555.000,-320.000," }
    "{sample},{index},lead,peak,-440.000,{height},{height * 50},-490.000,-390.000,"
  })
}

// Returns the exit code, and the row from its finding on, for these blanks and for heights at
// additions of 0, `step` and twice that.
fn series_result(blanks: [Height], heights: [Height; 3], step: Int) -> (Int, Text) {
  var plan = "site,metal,sample,added_ug_l\nw,lead,b,blank", saved = lead_rows("b", blanks)
  for index, height in heights {
    plan.add("\nw,lead,w{index},{index * step}")
    saved += lead_rows("w{index}", [height])
  }

  outcome = quantified(plan, [("report.csv", saved.join("\n"))])
  (outcome.exit_code, outcome.stdout.trim_prefix("{results_header}w,lead,").trim_suffix("\n"))
}

fn with_large_additions(heights: [Height; 3]) -> (Int, Text) {
  series_result([1, 2, 3], heights, step: 100)
}

fn not_quantified(reason: Str) -> (Int, Text) { (1, "not_quantified,,,,,6,0,{reason}") }

test "a line that misses the water is refused, unless it doesn't even fit" {
  missed = not_quantified("the line misses the water")
  offline(() => {
    expect with_large_additions([22, 1022, 2022]) == (0, "found,2.000,0.300,0.200,1.0000,6,0,")
    expect with_large_additions([22, 950, 2022]) == missed
    expect with_large_additions([22, 1100, 2022]) == missed
    expect with_large_additions([2.5, 1080.5, 2002.5]) == missed
    expect with_large_additions([22, 1500, 2022]) == not_quantified("the heights don't fit a line")
  })
}

test "a line may miss the water by the limit once both are rounded, but not by more" {
  missed = not_quantified("the line misses the water")
  offline(() => {
    expect with_large_additions([12, 1021, 2012]) == (0, "found,1.300,0.300,0.200,1.0000,6,0,")
    expect with_large_additions([12, 1021.014, 2012]) == (0, "found,1.300,0.300,0.200,1.0000,6,0,")
    expect with_large_additions([12, 1021.03, 2012]) == missed
    expect with_large_additions([12, 1003, 2012]) == (0, "found,0.700,0.300,0.200,1.0000,6,0,")
    expect with_large_additions([12, 1002.97, 2012]) == missed
  })
}

test "a line may miss the water by a fifth of its own level, but not by more" {
  missed = not_quantified("the line misses the water")
  offline(() => {
    expect with_large_additions([52, 1082, 2052]) == (0, "found,6.000,0.300,0.200,0.9997,6,0,")
    expect with_large_additions([52, 1082.03, 2052]) == missed
    expect with_large_additions([52, 1022, 2052]) == (0, "found,4.000,0.300,0.200,0.9997,6,0,")
    expect with_large_additions([52, 1021.97, 2052]) == missed
  })
}

test "water that reads no higher than the blanks is below the limit, wherever the line passes" {
  offline(() => {
    expect with_large_additions([2, 930, 2002]) == (0, "below_limit,,0.300,0.200,0.9983,6,0,")
    expect with_large_additions([2, 1080, 2002]) == (0, "below_limit,,0.300,0.200,0.9980,6,0,")
    expect with_large_additions([0, 1078, 2000]) == (0, "below_limit,,0.300,0.200,0.9980,6,0,")
  })
}

test "blanks that read above the water are refused, unless the line doesn't even fit" {
  offline(() => {
    expect series_result([30, 31, 32], [22, 32, 42], step: 1)
      == not_quantified("the blanks read above the water")
    expect series_result([30, 31, 32], [22, 40, 42], step: 1)
      == not_quantified("the heights don't fit a line")
  })
}

test "the water may be twice the limit below the blanks once both are rounded, but not more" {
  clean = (0, "below_limit,,0.300,2.800,1.0000,6,0,")
  offline(() => {
    expect series_result([27, 28, 29], [22, 32, 42], step: 1) == clean
    expect series_result([27, 28, 29], [21.995, 31.995, 41.995], step: 1) == clean
    expect series_result([27, 28, 29], [21.99, 31.99, 41.99], step: 1)
      == not_quantified("the blanks read above the water")
  })
}

test "the water is compared with the blanks after its dilution is allowed for" {
  plan = """
    site,metal,sample,added_ug_l,dilution
    w,lead,b,blank,1
    w,lead,w0,0,10
    w,lead,w1,1,10
    w,lead,w2,2,10
    """

  saved = lead_rows("b", [27, 28, 29])
    + lead_rows("w0", [9, 11])
    + lead_rows("w1", [20])
    + lead_rows("w2", [30])
  offline(() => {
    expect quantified(plan, [("report.csv", saved.join("\n"))])
      == CommandResult { stdout: "{results_header}w,lead,found,0.720,0.030,0.280,0.9928,7,0,\n" }
  })
}

test "a row with spikes replaced counts like any other, whatever the spike limit" {
  plan = """
    site,metal,sample,added_ug_l
    weir,lead,b,blank
    weir,lead,w0,0
    weir,lead,w1,1
    weir,lead,w2,2
    """

  saved = """
    b,1,lead,peak,-440.000,1.000,50.000000,-490.000,-390.000,
    b,2,lead,no_peak,,,,-555.000,-320.000,spikes replaced: 1
    b,3,lead,peak,-440.000,2.000,100.000000,-490.000,-390.000,
    w0,1,lead,peak,-440.000,21.000,1050.000000,-490.000,-390.000,spikes replaced: 2
    w1,1,lead,peak,-440.000,31.000,1550.000000,-490.000,-390.000,
    w2,1,lead,peak,-440.000,41.000,2050.000000,-490.000,-390.000,
    """

  offline(() => {
    outcome = quantified(plan, [("report.csv", saved)], each("--spike-limit 0", ""))
    expect outcome.exit_code == 0
    expect outcome.stdout == results_header + """
      weir,lead,found,2.000,0.300,0.100,1.0000,6,0,

      """
  })
}

test "the detection limit follows only the blanks' own dilution" {
  plan = """
    site,metal,sample,added_ug_l,dilution
    weir,lead,b,blank,1
    weir,lead,w0,0,10
    weir,lead,w1,10,10
    weir,lead,w2,20,10
    mill,lead,b,blank,10
    mill,lead,w0,0,10
    mill,lead,w1,10,10
    mill,lead,w2,20,10
    """

  saved = """
    b,1,lead,peak,-440.000,1.000,50.000000,-490.000,-390.000,
    b,2,lead,peak,-440.000,2.000,100.000000,-490.000,-390.000,
    b,3,lead,peak,-440.000,3.000,150.000000,-490.000,-390.000,
    w0,1,lead,peak,-440.000,22.000,1100.000000,-490.000,-390.000,
    w1,1,lead,peak,-440.000,32.000,1600.000000,-490.000,-390.000,
    w2,1,lead,peak,-440.000,42.000,2100.000000,-490.000,-390.000,
    """

  offline(() => {
    outcome = quantified(plan, [("report.csv", saved)])
    expect outcome.exit_code == 0
    expect outcome.stdout == results_header + """
      weir,lead,found,21.800,0.300,0.200,1.0000,6,0,
      mill,lead,found,20.000,3.000,2.000,1.0000,6,0,

      """
  })
}

test "a dilution may have an exponent, but still has its range" {
  plan = """
    site,metal,sample,added_ug_l,dilution
    one,lead,b,blank,1e0
    one,lead,w0,0,1e0
    one,lead,w1,1,1e0
    one,lead,w2,2,1e0
    ten,lead,b,blank,1e1
    ten,lead,w0,0,1E1
    ten,lead,w1,10,1e+1
    ten,lead,w2,20,10
    most,lead,b,blank,1.00E+03
    most,lead,w0,0,1.00E+03
    most,lead,w1,1e3,1.00E+03
    most,lead,w2,2.00E+03,1.00E+03
    """

  saved = lead_rows("b", [1, 2, 3])
    + lead_rows("w0", [22])
    + lead_rows("w1", [32])
    + lead_rows("w2", [42])
  offline(() => {
    outcome = quantified(plan, [("report.csv", saved.join("\n"))])
    expect outcome.exit_code == 0
    expect outcome.stdout == results_header + """
      one,lead,found,2.000,0.300,0.200,1.0000,6,0,
      ten,lead,found,20.000,3.000,2.000,1.0000,6,0,
      most,lead,found,2000.000,300.000,200.000,1.0000,6,0,

      """

    expect quantified("{plan}\nw,lead,w2,2,1.001e3", [("report.csv", saved.join("\n"))])
      == refused("plan.csv: dilution: must be from 1 to 1000, on line 14")
  })
}

test "a plan with a sample twice for a site and metal is refused" {
  plan = """
    site,metal,sample,added_ug_l
    w,lead,b,blank
    w,lead,w0,0
    w,lead,w1,1
    w,lead,w2,2
    w,lead,w1,3
    """

  saved = """
    b,1,lead,peak,-440.000,1.000,50.000000,-490.000,-390.000,
    b,2,lead,peak,-440.000,2.000,100.000000,-490.000,-390.000,
    b,3,lead,peak,-440.000,3.000,150.000000,-490.000,-390.000,
    w0,1,lead,peak,-440.000,22.000,1100.000000,-490.000,-390.000,
    w1,1,lead,peak,-440.000,32.000,1600.000000,-490.000,-390.000,
    w2,1,lead,peak,-440.000,42.000,2100.000000,-490.000,-390.000,
    """

  offline(() => {
    outcome = quantified(plan, [("report.csv", saved)])
    expect outcome == refused("plan.csv: w1 is listed twice for lead at w, on line 6")
  })
}

test "a peak with no height is refused, even in the last report" {
  plan = """
    site,metal,sample,added_ug_l
    w,lead,b,blank
    w,lead,w0,0
    w,lead,w1,1
    w,lead,w2,2
    """

  first = """
    b,1,lead,peak,-440.000,1.000,50.000000,-490.000,-390.000,
    b,2,lead,peak,-440.000,2.000,100.000000,-490.000,-390.000,
    b,3,lead,peak,-440.000,3.000,150.000000,-490.000,-390.000,
    w0,1,lead,peak,-440.000,22.000,1100.000000,-490.000,-390.000,
    w1,1,lead,peak,-440.000,32.000,1600.000000,-490.000,-390.000,
    w2,1,lead,peak,-440.000,42.000,2100.000000,-490.000,-390.000,
    """

  rerun = """
    w1,1,lead,peak,-440.000,,1600.000000,-490.000,-390.000,
    """

  offline(() => {
    outcome = quantified(plan, [("report.csv", first), ("rerun.csv", rerun)])
    expect outcome == refused(
      "rerun.csv: height_na: must be above 0 and up to 200000000, with at most three decimals, on line 2"
    )
  })
}

test "a pulled report is read as it was printed, with no further request" {
  with_tool(() => {
    write_file("plan.csv", "{weir_plan}\nw,lead,outfall,1")
    write_file("saved.csv", run_command("w.csv weir outfall typo").stdout)
    requests = Peers.requests
    expect run_command("quantify plan.csv saved.csv") == CommandResult {
      exit_code: 1,
      stdout: "{results_header}w,lead,not_quantified,,,,,2,1,no height for outfall\n",
      stderr: "peak-puller: incomplete: see 1 row marked not_quantified or with scans left out\n",
    }

    expect Peers.requests == requests
  })
}

test "a plan or a report that's missing is refused, and so is a command that lacks one" {
  offline(() => {
    write_file("plan.csv", weir_plan)
    write_file("saved.csv", weir_report)
    expect run_command("quantify {each("x.csv saved.csv", "plan.csv saved.csv x.csv")}")
      == refused("\"x.csv\": no such file or folder")
    expect run_command("quantify plan.csv")
      == refused("too few arguments for PLAN REPORT...: expected at least 2 (see --help)")
  })
}

test "a plan that a spreadsheet saved in another encoding is refused, with the line" {
  offline(() => {
    write_file("plan.csv", concat([weir_plan, "\nM", [0xfc], "hle,lead,mill,0\n"]))
    write_file("saved.csv", weir_report)
    expect run_command("quantify plan.csv saved.csv")
      == refused("plan.csv: the text isn't UTF-8, on line 3")
  })
}

test "results that can't be written end the run with 3" {
  offline(() => {
    write_file("plan.csv", weir_plan)
    write_file("saved.csv", weir_report)
    process = start_command("quantify plan.csv saved.csv")
    process.close_output()
    expect process.wait_for_exit(1m) == 3
  })
}

test "the help mentions quantify" {
  offline(() => {
    expect run_command("--help").stdout.contains("quantify PLAN REPORT...")
  })
}

test "a windows file or a sample may still be called quantify or help" {
  with_tool(() => {
    (name, argument) = each(("quantify", "./quantify"), ("help", "help"))
    write_file(name, windows_file)
    expect run_command("{argument} weir") == CommandResult { stdout: weir_report }
    expect run_command("w.csv {name}").stdout.lines()[1].starts_with("{name},,zinc,not_measured,")
  })
}
