// What the whole tool reports of one scan, for each dip limit and spike limit.
import server/scenarios { Peers, run_command, write_file }
import ./fake_instrument { FakeScan, river_instrument }
import ./main { with_tool }

with scenarios, Peers = river_instrument()

// Returns the exit code and the last row of a run that looks for lead from -500 mV, in a sample "s"
// whose one scan has these currents, in steps of 10 mV.
fn lead_in(
  currents: Str,
  options: Str = "",
  to_mv: Int = -440,
  start_mv: Int = -500,
  chunk_points: Int = 7,
) -> (Int, Text) {
  spelled = currents.split(',').map(current => copy current.trim())
  Peers.samples["s"] = :scans([FakeScan { start_mv, step_mv: 10, chunk_points, currents: spelled }])
  write_file("w.csv", "metal,from_mv,to_mv\nlead,-500,{to_mv}\n")
  outcome = run_command("{options} w.csv s")
  (outcome.exit_code, outcome.stdout.lines().last() else panic("there's a header"))
}

fn not_measured(reason: Str, to_mv: Int = -440) -> (Int, Text) {
  (1, "s,1,lead,not_measured,,,,-500.000,{to_mv}.000,{reason}")
}

test "a peak's flank isn't reported as no peak, unless the dip limit allows it" {
  with_tool(() => {
    flank = "100, 40, 10, 0, 0, 0, 0"
    expect lead_in(flank) == not_measured("the readings dip 56.667 nA below the baseline")
    expect lead_in(flank, "--dip-limit {each("56.667", "60", "200000000")}")
      == (0, "s,1,lead,no_peak,,,,-500.000,-440.000,")
    expect lead_in("100, 40, 10, 0, 0, 0, null") == not_measured("the window has a gap")
  })
}

test "the dip limit is 3 nA unless it's set" {
  with_tool(() => {
    expect lead_in("0, -3, 0, 10, 0, 0, 0")
      == (0, "s,1,lead,peak,-470.000,10.000,100.000000,-480.000,-460.000,")
    expect lead_in("0, -3.001, 0, 10, 0, 0, 0")
      == not_measured("the readings dip 3.001 nA below the baseline")
    expect lead_in("0, -3, 0, 10, 0, 0, 0", "--dip-limit 0.5")
      == not_measured("the readings dip 3.000 nA below the baseline")
  })
}

test "a tall peak may dip by a twentieth of its height, whatever the limit" {
  with_tool(() => {
    options = each("", "--dip-limit 0")
    expect lead_in("0, -5, 0, 100, 0, 0, 0", options)
      == (0, "s,1,lead,peak,-470.000,100.000,1000.000000,-480.000,-460.000,")
    expect lead_in("0, -5, 0, 99.999, 0, 0, 0", options)
      == not_measured("the readings dip 5.000 nA below the baseline")
  })
}

test "a spike doesn't pass for the peak, however the scan is split into chunks" {
  with_tool(() => {
    chunk_points = each(12, 11, 9, 8, 1)
    currents = "0, 0, 10, 18, 20, 18, 10, 0, 0, 90, 0, 0"
    expect lead_in(
      currents,
      "--spike-limit 5",
      to_mv: -400,
      start_mv: -510,
      chunk_points: chunk_points,
    ) == (0, "s,1,lead,peak,-470.000,20.000,760.000000,-500.000,-440.000,spikes replaced: 1")
    expect lead_in(currents, to_mv: -400, start_mv: -510, chunk_points: chunk_points)
      == (0, "s,1,lead,peak,-420.000,90.000,900.000000,-430.000,-410.000,")
  })
}

test "a reading may stand out by the spike limit, but not by more" {
  with_tool(() => {
    options = "--spike-limit {each("5", "5.0000", "5e0")}"
    expect lead_in("0, 0, 0, 5, 0, 0, 0", options)
      == (0, "s,1,lead,peak,-470.000,5.000,50.000000,-480.000,-460.000,")
    expect lead_in("0, 0, 0, 5.001, 0, 0, 0", options)
      == (0, "s,1,lead,no_peak,,,,-500.000,-440.000,spikes replaced: 1")
  })
}

test "a spike downward isn't a dip, once it's replaced" {
  with_tool(() => {
    currents = "0, 0, 8, 10, 12, 10, 8, 0, -40, 0, 0, 0"
    expect lead_in(currents, "--spike-limit 5", to_mv: -400, start_mv: -510)
      == (0, "s,1,lead,peak,-470.000,12.000,480.000000,-500.000,-440.000,spikes replaced: 1")
    expect lead_in(currents, to_mv: -400, start_mv: -510)
      == (
        1,
        "s,1,lead,not_measured,,,,-500.000,-400.000,the readings dip 40.000 nA below the baseline",
      )
  })
}

test "a spike at a window's end is judged by its neighbor outside, unless that was lost" {
  with_tool(() => {
    expect lead_in("0, 40, 0, 8, 10, 8, 0, 0, 0", "--spike-limit 5", start_mv: -510)
      == (0, "s,1,lead,peak,-470.000,10.000,340.000000,-500.000,-450.000,spikes replaced: 2")
    expect lead_in("null, 40, 0, 0, 0, 0, 0, 0, 0", "--spike-limit 5", start_mv: -510)
      == not_measured("the readings dip 33.333 nA below the baseline")
  })
}

const doubtful_end = "the window may end on a spike"

test "a low reading at a scan's end doesn't make a peak, if spikes are looked for" {
  with_tool(() => {
    expect lead_in("-40, 0, 0, 0, 0, 0, 0", "--spike-limit 5") == not_measured(doubtful_end)
    expect lead_in("0, 0, 0, 0, 0, 0, -40", "--spike-limit 5") == not_measured(doubtful_end)
    expect lead_in("-40, 0, 0, 0, 0, 0, 0")
      == (0, "s,1,lead,peak,-490.000,33.333,1000.000000,-500.000,-440.000,")
    expect lead_in("40, 0, 0, 0, 0, 0, 0", "--spike-limit 5")
      == not_measured("the readings dip 33.333 nA below the baseline")
  })
}

test "a low reading beside a gap doesn't make a peak, and the gap is still reported" {
  with_tool(() => {
    (start_mv, currents, lost_mv) = each(
      (-510, "null, -40, 0, 8, 10, 8, 0, 0, 0", "-510.000"),
      (-500, "0, 0, 0, 8, 10, 8, -40, null", "-430.000"),
    )

    expect lead_in(currents, "--spike-limit 5", start_mv: start_mv) == not_measured(doubtful_end)
    expect run_command("--spike-limit 5 w.csv s").stdout.lines()[1]
      == "s,1,,gap,,,,{lost_mv},{lost_mv},missing on the server"
  })
}

test "a scan's end may be the spike limit below its neighbor, but not more" {
  with_tool(() => {
    expect lead_in("0, 5, 8, 10, 8, 5, 0", "--spike-limit 5")
      == (0, "s,1,lead,peak,-470.000,10.000,360.000000,-500.000,-440.000,")
    expect lead_in("0, 5.001, 8, 10, 8, 5, 0", "--spike-limit 5") == not_measured(doubtful_end)
  })
}

test "a window's end is only doubted if it's still low once spikes are replaced" {
  with_tool(() => {
    (start_mv, currents) = each((-500, "0, 40, 0, 0, 0, 0, 0"), (-510, "0, -40, 0, 0, 0, 0, 0, 0"))
    expect lead_in(currents, "--spike-limit 5", start_mv: start_mv)
      == (0, "s,1,lead,no_peak,,,,-500.000,-440.000,spikes replaced: 1")
  })
}

test "a real peak that rises steeply from a scan's end is refused too" {
  with_tool(() => {
    currents = each("0, 10, 18, 20, 18, 10, 0, 0, 90, 0, 0", "0, 8, 10, 12, 10, 8, 0, -40, 0, 0, 0")
    expect lead_in(currents, "--spike-limit 5", to_mv: -400)
      == not_measured(doubtful_end, to_mv: -400)
  })
}

test "a dip comes before a doubtful end, which comes before no peak" {
  with_tool(() => {
    currents = "0, 6, 6, 6, 40, 80, 120"
    expect lead_in(currents, "--spike-limit 5")
      == not_measured("the readings dip 54.000 nA below the baseline")
    expect lead_in(currents, "--spike-limit 5 --dip-limit 54") == not_measured(doubtful_end)
  })
}

test "a spike that's two readings wide survives" {
  with_tool(() => {
    expect lead_in("0, 0, 40, 40, 0, 0, 0", "--spike-limit 5")
      == (0, "s,1,lead,peak,-480.000,40.000,800.000000,-490.000,-460.000,")
  })
}

test "a spike limit of 0 clips a real peak's top, and the highest leaves it" {
  with_tool(() => {
    currents = "0, 0, 10, 18, 20, 18, 10, 0, 0"
    expect lead_in(currents, "--spike-limit 0", start_mv: -510)
      == (0, "s,1,lead,peak,-480.000,18.000,740.000000,-500.000,-440.000,spikes replaced: 1")
    expect lead_in(currents, "--spike-limit 200000000", start_mv: -510)
      == lead_in(currents, start_mv: -510)
  })
}
