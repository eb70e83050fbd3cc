fn problem(rows: Str) -> Text {
  _ = parse("metal,from_mv,to_mv\n{rows}") catch e { return "{e}" }
  "accepted"
}

test "windows are read exactly, in the file's order" {
  expect parse("metal,from_mv,to_mv\nlead, -550.5, -300\nzinc,-1200,-550.501\n").all == [
    Window { metal: :lead, low: -550.5, high: -300 },
    Window { metal: :zinc, low: -1200, high: -550.501 },
  ]
}

test "windows that cross, nest, match or share an end are refused" {
  copper = each("-400,0", "-900,-500", "-500,-400", "-900,0", "-550,-300", "-300,0", "-900,-550")
  expect parse(
    "metal,from_mv,to_mv\nlead,-550,-300\nzinc,-1200,-1000\ncopper,{copper}"
  ) fails Refusal.overlap(_, _)
}

test "a refusal says what is wrong" {
  expect problem("lead,-550,-300\ncopper,-300,0")
    == "the windows of lead (-550.000 to -300.000 mV) and copper (-300.000 to 0.000 mV) overlap"
  expect problem("") == "there are no windows"
  expect problem("lead,-550,-300\nlead,0,100") == "lead has more than one window"
  expect problem("lead,-300,-550").contains("from_mv must be below to_mv")
  expect problem("lead,-300,-300").contains("from_mv must be below to_mv")
  expect problem("tin,-550,-300").contains("metal")
  expect problem("lead,-10000.001,-300").contains("from_mv")
  expect problem("lead,-550,high").contains("to_mv")
}

test "an end goes by its value, however it's written" {
  low = each("-5e2", "-5E+2", "-5.00E+02", "-.5e3", "-5000e-1", "-500.0000", " -5e2 ", "\"-5e2\"")
  expect parse("metal,from_mv,to_mv\nlead,{low},1.234567e3").all
    == [Window { metal: :lead, low: -500, high: 1234.567 }]
}

test "an end with an exponent still has its range and its three decimals" {
  expect problem("lead,-1e4,1e4") == "accepted"
  expect problem("lead,-1.0000001e4,0") == "from_mv: must be -10000 to 10000, on line 2"
  expect problem("lead,0,{each("1.2345678e3", "5e-4", "1e30", "1e", "e1")}")
    == "to_mv: must be a number with at most 3 decimal places, on line 2"
  expect problem("lead,5e2,500") == "from_mv must be below to_mv, on line 2"
}

test "a spreadsheet's empty row is skipped, but an empty end isn't" {
  expect problem("lead,-500,-440\n,,") == "accepted"
  expect problem("lead,,-440")
    == "from_mv: must be a number with at most 3 decimal places, on line 2"
}
