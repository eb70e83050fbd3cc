const header = "sample,scan,metal,finding,potential_mv,height_na,area_na_mv,from_mv,to_mv,reason\n"

fn problem(text: Str) -> Text {
  _ = parse(text) catch e { return "{e}" }
  "accepted"
}

test "a peak gives its height, no peak gives 0, and a metal that wasn't measured gives none" {
  rows = """
    w,1,lead,peak,-440.000,0.001,0.050000,-490.000,-390.000,
    w,1,zinc,no_peak,,,,-1200.000,-900.000,
    w,2,lead,not_measured,,,,-555.000,-320.000,the window has a gap
    """

  expect parse(header + rows) == [
    Measurement { sample: "w", metal: :lead, scan: "1", height: 0.001 },
    Measurement { sample: "w", metal: :zinc, scan: "1", height: 0 },
    Measurement { sample: "w", metal: :lead, scan: "2", height: none },
  ]
}

test "rows for a gap, for no scan or for an unknown metal give nothing" {
  row = each(
    "",
    "w,1,,gap,,,,-440.000,-392.000,missing on the server",
    "w,1,lead,gap,,,,-440.000,-392.000,missing on the server",
    "w,,lead,not_measured,,,,-555.000,-320.000,the sample has no scans",
    "w,,lead,peak,-440.000,1.000,50.000000,-490.000,-390.000,",
    "w,1,tin,peak,-440.000,1.000,50.000000,-490.000,-390.000,",
  )

  expect parse(header + row) == []
}

test "what a pull writes is read back, whatever the sample is called" (
  sample: Text,
  height: Height,
) {
  peak = Row { sample, scan: "1", metal: :lead, finding: :peak, from_mv: 0, to_mv: 1 }
  row = if height > 0 {
    Row { ..peak, height_na: height }
  } else {
    Row { ..peak, finding: :no_peak }
  }

  expect parse(report.header() + report.encode([row]))
    == [Measurement { sample, metal: :lead, scan: "1", height }]
}

test "a report needs exactly its own columns, in any order" {
  expect problem("") == "the column sample is missing, on line 1"
  expect problem(header.replace(",reason", "")) == "the column reason is missing, on line 1"
  expect problem(header.replace("reason", "reason,note"))
    == "there's an unknown column, \"note\", on line 1"
  expect parse(header.replace("sample,scan", "scan,sample") + "1,w,lead,no_peak,,,,,,")
    == [Measurement { sample: "w", metal: :lead, scan: "1", height: 0 }]
}

test "a peak needs a height above 0 and up to 200000000, even in a row that gives nothing" {
  start = each("w,1,lead", "w,,lead", "w,1,tin")
  expect problem("{header}{start},peak,,200000000.000,,,,") == "accepted"

  height = each("", "0.000", "-1", "200000000.001", "1.0005", "tall")
  expect problem("{header}{start},peak,,{height},,,,")
    == "height_na: must be above 0 and up to 200000000, with at most three decimals, on line 2"
}

test "an unknown finding or a row that's cut off is refused, with its line" {
  row = each("w,1,lead,hump,,1,,,,", "w,1,lead,,,1,,,,", "w,1,lead,peak,-440.000,12", header)
  expect problem("{header}w,1,zinc,no_peak,,,,,,\n{row}").ends_with(", on line 3")
}

fn lead(scan: Str, height: Height?) -> Measurement {
  Measurement { sample: "w", metal: :lead, scan, height }
}

test "a repeated scan counts once, by the last row that measured it" {
  expect Heights([lead("1", 5), lead("1", 7)]).of_sample("w", :lead) == [7]
  expect Heights([lead("1", 5), lead("1", 0)]).of_sample("w", :lead) == [0]
  expect Heights([lead("1", none), lead("1", 7), lead("1", none)]).of_sample("w", :lead) == [7]
  expect Heights([lead("1", none), lead("1", none)]).of_sample("w", :lead) == [none]
}

test "a scan's id is only its own within a sample and a metal" {
  heights = Heights([
    lead("1", 5),
    lead("01", 6),
    Measurement { ..lead("1", 7), sample: "W" },
    Measurement { ..lead("1", 8), metal: :zinc },
  ])

  expect heights.of_sample("w", :lead) == [5, 6] and heights.of_sample("w", :copper) == []
}
