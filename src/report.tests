import ./scans { Sweep }

fn windows_of(rows: Str) -> Windows { windows.parse("metal,from_mv,to_mv\n{rows}") }

const scan = Scan {
  sweep: Sweep { start: -50, step: 10, points: 9 },
  readings: [
    :fetched(1),
    :fetched(4.5),
    :fetched(2),
    :fetched(2),
    :lost(:throttled),
    :lost(:throttled),
    :fetched(1),
    :fetched(1),
    :fetched(1),
  ],
}

test "a scan's gaps come first, and then each metal in the windows' order" {
  chosen = windows_of("copper,40,90\nzinc,-50,-25\ncadmium,-20,0\nlead,10,30")
  rows = scan_rows("weir", "1", scan, chosen)
  expect header() + encode(rows) == """
    sample,scan,metal,finding,potential_mv,height_na,area_na_mv,from_mv,to_mv,reason
    weir,1,,gap,,,,-10.000,0.000,still throttled at the last attempt
    weir,1,copper,not_measured,,,,40.000,90.000,the scan only covers -50.000 to 30.000 mV
    weir,1,zinc,peak,-40.000,3.000,30.000000,-50.000,-30.000,
    weir,1,cadmium,not_measured,,,,-20.000,0.000,the window has a gap
    weir,1,lead,no_peak,,,,10.000,30.000,

    """
  expect rows.map(row => row.is_shortfall()) == [true, true, false, true, false]
}

test "a sample without scans has a row for each metal" {
  chosen = windows_of("zinc,-50,-25\nlead,10,30")
  expect encode(unscanned_rows("007", none, chosen)) == """
    007,,zinc,not_measured,,,,-50.000,-25.000,the sample has no scans
    007,,lead,not_measured,,,,10.000,30.000,the sample has no scans

    """
  expect unscanned_rows("007", :status(500), chosen)[0].reason
    == "no list of scans: the server answered with status 500"
}

test "a sample's name can't break its row" {
  expect encode(scan_rows("weir, left", "1", scan, windows_of("lead,10,30")))
    .ends_with("\"weir, left\",1,lead,no_peak,,,,10.000,30.000,\n")
}
