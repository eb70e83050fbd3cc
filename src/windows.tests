fn problem(rows: Str) -> Text {
  _ = parse("metal,from_mv,to_mv\n{rows}") catch e { return "{e}" }
  "accepted"
}

test "windows are read exactly, in the file's order" {
  expect parse("metal,from_mv,to_mv\nlead, -550.5, -300\nzinc,-1200,-550.501\n").all == [
    Window { metal: :lead, low: -550.5, high: -300 },
    Window { metal: :zinc, low: -1200, high: -550.501 },
  ]
}

test "windows that cross, nest, match or share an end are refused" {
  copper = each("-400,0", "-900,-500", "-500,-400", "-900,0", "-550,-300", "-300,0", "-900,-550")
  expect parse(
    "metal,from_mv,to_mv\nlead,-550,-300\nzinc,-1200,-1000\ncopper,{copper}"
  ) fails Refusal.overlap(_, _)
}

test "a refusal says what is wrong" {
  expect problem("lead,-550,-300\ncopper,-300,0")
    == "the windows of lead (-550.000 to -300.000 mV) and copper (-300.000 to 0.000 mV) overlap"
  expect problem("") == "there are no windows"
  expect problem("lead,-550,-300\nlead,0,100") == "lead has more than one window"
  expect problem("lead,-300,-550").contains("from_mv must be below to_mv")
  expect problem("lead,-300,-300").contains("from_mv must be below to_mv")
  expect problem("tin,-550,-300").contains("metal")
  expect problem("lead,-10000.001,-300").contains("from_mv")
  expect problem("lead,-550,high").contains("to_mv")
}
