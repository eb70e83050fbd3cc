import ./scans { Reading, Sweep, scan_of }
import ./spikes { SpikeLimit }
import ./units { Current }

fn windows_of(rows: Str) -> Windows { windows.parse("metal,from_mv,to_mv\n{rows}") }

fn rows_of(
  fetched: Scan,
  chosen: Windows,
  dip_limit: DipLimit,
  spike_limit: SpikeLimit? = none,
  sample: Str = "weir",
) -> List<Row> {
  scan_rows(sample, "1", fetched, Method { windows: chosen, dip_limit, spike_limit })
}

const scan = Scan {
  sweep: Sweep { start: -50, step: 10, points: 9 },
  readings: [
    :fetched(1),
    :fetched(4.5),
    :fetched(2),
    :fetched(2),
    :lost(:throttled),
    :lost(:throttled),
    :fetched(1),
    :fetched(1),
    :fetched(1),
  ],
}

test "a scan's gaps come first, and then each metal in the windows' order" {
  chosen = windows_of("copper,40,90\nzinc,-50,-25\ncadmium,-20,0\nlead,10,30")
  rows = rows_of(scan, chosen, 3)
  expect header() + encode(rows) == """
    sample,scan,metal,finding,potential_mv,height_na,area_na_mv,from_mv,to_mv,reason
    weir,1,,gap,,,,-10.000,0.000,still throttled at the last attempt
    weir,1,copper,not_measured,,,,40.000,90.000,the scan only covers -50.000 to 30.000 mV
    weir,1,zinc,peak,-40.000,3.000,30.000000,-50.000,-30.000,
    weir,1,cadmium,not_measured,,,,-20.000,0.000,the window has a gap
    weir,1,lead,no_peak,,,,10.000,30.000,

    """
  expect rows.map(row => row.is_shortfall()) == [true, true, false, true, false]
}

test "a sample without scans has a row for each metal" {
  chosen = windows_of("zinc,-50,-25\nlead,10,30")
  expect encode(unscanned_rows("007", none, chosen)) == """
    007,,zinc,not_measured,,,,-50.000,-25.000,the sample has no scans
    007,,lead,not_measured,,,,10.000,30.000,the sample has no scans

    """
  expect unscanned_rows("007", :status(500), chosen)[0].reason
    == "no list of scans: the server answered with status 500"
}

test "a sample's name can't break its row" {
  expect encode(rows_of(scan, windows_of("lead,10,30"), 3, sample: "weir, left"))
    .ends_with("\"weir, left\",1,lead,no_peak,,,,10.000,30.000,\n")
}

test explain_loss {
  :missing      => "missing on the server"
  :throttled    => "still throttled at the last attempt"
  :status(502)  => "the server answered with status 502"
  :no_answer    => "no answer from the server"
  :malformed    => "the server's answer was malformed"
  :too_large    => "the server's answer was too large"
  :not_sendable => "the request couldn't be sent as written"
}

test "gaps at both ends of a sweep, and side by side, have their exact potentials" {
  ragged = Scan {
    sweep: Sweep { start: -5.001, step: 2.441, points: 6 },
    readings: [
      :lost(:missing),
      :fetched(1),
      :fetched(1),
      :lost(:malformed),
      :lost(:malformed),
      :lost(:no_answer),
    ],
  }

  expect encode(rows_of(ragged, windows_of("lead,-5,2.321"), 3)) == """
    weir,1,,gap,,,,-5.001,-5.001,missing on the server
    weir,1,,gap,,,,2.322,4.763,the server's answer was malformed
    weir,1,,gap,,,,7.204,7.204,no answer from the server
    weir,1,lead,not_measured,,,,-5.000,2.321,the window has too few readings

    """
}

test "the CSV reads back as the same rows" (
  name: Text,
  readings: [Reading; 9],
  dip_limit: DipLimit,
) {
  any_scan = Scan {
    sweep: Sweep { start: -10.007, step: 2.441, points: 9 },
    readings: copy readings,
  }

  chosen = windows_of("zinc,-10.007,-2\nlead,-1,9.521\ncopper,10,20")
  rows = rows_of(any_scan, chosen, dip_limit, sample: "s{name}")
    + unscanned_rows("s{name}", none, chosen)
  expect csv.decode<Row>(header() + encode(rows), ',') == rows
}

test "a dip is given as the reason, and costs only its own metal" {
  dipping = scan_of([0, -7.5, 0, 0, 2, 0], start: -50)
  chosen = windows_of("zinc,-50,-30\nlead,-20,0")
  expect encode(rows_of(dipping, chosen, 3)) == """
    weir,1,zinc,not_measured,,,,-50.000,-30.000,the readings dip 7.500 nA below the baseline
    weir,1,lead,peak,-10.000,2.000,20.000000,-20.000,0.000,

    """
}

test "each measured row counts its own window's spikes, and the other rows keep their reasons" {
  spiky = scan_of([0, 40, 0, 0, 2, 0, 0, 40, 0, none, 0, 40, 0, 0, -40, 0, 0, 3, 0], start: 0)
  chosen = windows_of("zinc,0,50\ncadmium,60,90\nlead,100,140\ncopper,150,180")
  expect encode(rows_of(spiky, chosen, 3, spike_limit: 5)) == """
    weir,1,,gap,,,,90.000,90.000,missing on the server
    weir,1,zinc,peak,40.000,2.000,20.000000,30.000,50.000,spikes replaced: 1
    weir,1,cadmium,not_measured,,,,60.000,90.000,the window has a gap
    weir,1,lead,no_peak,,,,100.000,140.000,spikes replaced: 2
    weir,1,copper,peak,170.000,3.000,30.000000,160.000,180.000,

    """
}

test "a window that the scan doesn't cover is still refused, whatever the spike limit" {
  chosen = windows_of("zinc,-60,-25\ncopper,40,90")
  expect rows_of(scan, chosen, 3, spike_limit: 0) == rows_of(scan, chosen, 3)
}

test "the highest spike limit changes no row" (readings: [Reading; 9], dip_limit: DipLimit) {
  any_scan = Scan { sweep: scan.sweep, readings: copy readings }
  chosen = windows_of("zinc,-50,-20\nlead,-10,30")
  expect rows_of(any_scan, chosen, dip_limit, spike_limit: 200_000_000)
    == rows_of(any_scan, chosen, dip_limit)
}

// This is about the harm, and knows nothing of how spikes are found.
test "wherever one stray reading lies in a flat scan, no peak is taller than the spike limit" (
  level: Current,
  stray: Current,
  dip_limit: DipLimit,
  limit: SpikeLimit,
) {
  chosen = windows_of("lead,{each("0,60", "5,55", "0,30", "20,60")}")
  for stray_at in 0..7 {
    // The last time round, nothing is lost.
    for lost_at in 0..=7 {
      var currents: List<Current?> = List.filled(7, some(level))
      currents[stray_at] = stray
      if lost_at < 7 { currents[lost_at] = none }

      for row in rows_of(scan_of(currents, start: 0), chosen, dip_limit, limit) {
        if row.height_na is some(height) { expect height <= limit }
      }
    }
  }
}
