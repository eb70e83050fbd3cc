// The whole tool, working out concentrations from a plan and saved reports.
import server/scenarios { CommandResult, Peers, run_command, start_command, write_file }
import ./fake_instrument { river_instrument }
import ./heights { Height }
import ./main { offline, refused, weir_report, with_tool }
import ./windows { Metal }

with scenarios, Peers = river_instrument()

// Saves the plan, and each report's rows as report1.csv, report2.csv and so on, and quantifies
// them.
fn quantified(plan: Str, reports: [Text], options: Str = "") -> CommandResult {
  write_file("plan.csv", "{plan}\n")
  names = List.filled_by(reports.size, index => "report{index + 1}.csv")
  for index, rows in reports { write_file("./{names[index]}", report_header + rows) }
  run_command("{options} quantify plan.csv {names.join(" ")}")
}

// A report's rows for one scan. A height of 0 is no peak, and none is a gap in the window.
fn scan(sample: Str, id: Int, height: Height?, metal: Metal = :lead, reason: Str = "") -> Text {
  start = "{sample},{id},{metal.name}"
  match height {
    some(peak) if peak > 0 =>
      "{start},peak,-440.000,{peak},{peak * 50},-490.000,-390.000,{reason}\n"
    some(_) => "{start},no_peak,,,,-555.000,-320.000,{reason}\n"
    none => "{sample},{id},,gap,,,,-440.000,-392.000,missing on the server\n"
      + "{start},not_measured,,,,-555.000,-320.000,the window has a gap\n"
  }
}

// The rows for a sample's scans, which are numbered from 1.
fn scans(sample: Str, heights: [Height?], metal: Metal = :lead) -> Text {
  List.filled_by(heights.size, index => scan(sample, index + 1, heights[index], metal)).join("")
}

// The rows for one scan of each of the samples w0, w1 and w2, if `name` is "w".
fn series(name: Str, heights: [Height; 3]) -> Text {
  List.filled_by(3, index => scan("{name}{index}", 1, heights[index])).join("")
}

// The row for a sample whose scans couldn't be listed.
fn unlisted(sample: Str) -> Text {
  "{sample},,lead,not_measured,,,,-555.000,-320.000,no list of scans: no answer from the server\n"
}

// Most tests use these, which come to 2 µg/L with a limit of 0.3.
const blanks = scans("b", [1, 2, 3])
const water = series("w", [22, 32, 42])
const usual_plan = """
  site,metal,sample,added_ug_l
  w,lead,b,blank
  w,lead,w0,0
  w,lead,w1,1
  w,lead,w2,2
  """

const report_header =
  "sample,scan,metal,finding,potential_mv,height_na,area_na_mv,from_mv,to_mv,reason\n"

const results_header = "site,metal,finding,ug_l,limit_ug_l,blank_ug_l,r2,scans,left_out,reason\n"

// It names the sample in `weir_report`.
const weir_plan = "site,metal,sample,added_ug_l\nw,lead,weir,0"

test "each site and metal gets its concentration, from shared blanks and diluted samples" {
  plan = """
    site,metal,sample,added_ug_l,dilution
    weir,lead,b,blank,
    outfall,lead,o0,0,1
    weir,zinc,b,blank,
    weir,lead,w0,0,
    weir,lead,w1,1,
    weir,lead,w2,2,
    weir,zinc,w0,0,
    weir,zinc,w1,5,
    weir,zinc,w2,10,
    outfall,lead,o1,10,1.25
    outfall,lead,o2,20,1.5
    outfall,lead,b,blank,
    """

  saved = blanks
    + scans("b", [0, 0, 3], :zinc)
    + scans("w0", [21, 23])
    + scans("w0", [11], :zinc)
    + scans("w1", [32])
    + scans("w1", [26], :zinc)
    + scans("w2", [42])
    + scans("w2", [41], :zinc)
    + series("o", [50, 80, 100])
    + scans("other", [none])

  offline(() => {
    outcome = quantified(plan, [saved])
    expect outcome.exit_code == 0
    expect outcome.stdout == results_header + """
      weir,lead,found,2.000,0.300,0.200,0.9928,7,0,
      outfall,lead,found,9.600,0.600,0.400,1.0000,6,0,
      weir,zinc,found,3.333,1.732,0.333,1.0000,6,0,

      """
  })
}

test "a scan that wasn't measured is left out, and one that's repeated counts once" {
  saved = scans("b", [1, 2, 3, none]) + water + scan("w0", 2, none) + scan("w1", 1, 32)
  offline(() => {
    outcome = quantified(usual_plan, [saved])
    expect outcome.exit_code == 1
    expect outcome.stdout == results_header + """
      w,lead,found,2.000,0.300,0.200,1.0000,6,2,

      """
  })
}

test "a rerun fills a gap or replaces a height, but never takes one away" {
  first = blanks + scans("w0", [21, none]) + scans("w1", [90]) + unlisted("w2")
  rerun = scans("w0", [none, 23]) + scans("w1", [32]) + scans("w2", [42]) + unlisted("b")
  offline(() => {
    outcome = quantified(usual_plan, [first, rerun])
    expect outcome.exit_code == 0
    expect outcome.stdout == results_header + """
      w,lead,found,2.000,0.300,0.200,0.9928,7,0,

      """
  })
}

test "a concentration at or under its limit isn't reported" {
  plan = """
    site,metal,sample,added_ug_l
    at,lead,b,blank
    at,lead,at0,0
    at,lead,at1,1
    at,lead,at2,2
    over,lead,b,blank
    over,lead,over0,0
    over,lead,over1,1
    over,lead,over2,2
    under,lead,b,blank
    under,lead,under0,0
    under,lead,under1,1
    under,lead,under2,2
    bent,lead,z,blank
    bent,lead,bent0,0
    bent,lead,bent1,1
    bent,lead,bent2,2
    """

  saved = blanks
    + scans("z", [0, 0, 0])
    + series("at", [5.004, 15.004, 25.004])
    + series("over", [5.005, 15.005, 25.005])
    + series("under", [0, 10, 20])
    + series("bent", [0, 11, 20])

  offline(() => {
    outcome = quantified(plan, [saved])
    expect outcome.exit_code == 0
    expect outcome.stdout == results_header + """
      at,lead,below_limit,,0.300,0.200,1.0000,6,0,
      over,lead,found,0.301,0.300,0.200,1.0000,6,0,
      under,lead,below_limit,,0.300,0.200,1.0000,6,0,
      bent,lead,below_limit,,0.001,0.000,0.9967,6,0,

      """
  })
}

test "each reason for not quantifying is given" {
  plan = """
    site,metal,sample,added_ug_l
    lost,lead,b,blank
    lost,lead,gone,0
    lost,lead,absent,1
    lost,lead,r2,2
    blanks,lead,two,blank
    blanks,lead,r0,0
    blanks,lead,r1,1
    same,lead,b,blank
    same,lead,r0,0
    same,lead,r1,1
    same,lead,r2,1.0
    nozero,lead,b,blank
    nozero,lead,r0,1
    nozero,lead,r1,2
    nozero,lead,r2,3
    level,lead,b,blank
    level,lead,r0,0
    level,lead,r1,1
    level,lead,again,2
    spike,lead,b,blank
    spike,lead,r0,0
    spike,lead,high,1
    spike,lead,r2,2
    """

  saved = blanks
    + scans("two", [1, 2])
    + scans("gone", [none])
    + series("r", [22, 32, 42])
    + scans("again", [22])
    + scans("high", [60])

  offline(() => {
    outcome = quantified(plan, [saved])
    expect outcome.exit_code == 1
    expect outcome.stdout == results_header + """
      lost,lead,not_quantified,,,,,4,1,no height for gone
      blanks,lead,not_quantified,,,,,4,0,too few blank scans
      same,lead,not_quantified,,,,,6,0,too few additions
      nozero,lead,not_quantified,,,,,6,0,too few additions
      level,lead,not_quantified,,,,,6,0,the heights don't rise
      spike,lead,not_quantified,,,,,6,0,the heights don't fit a line

      """
  })
}

test "r² may be exactly 0.98, and the largest values are exact" {
  plan = """
    sample,dilution,added_ug_l,metal,site
    b,1,blank,lead,fits
    f0,1,0,lead,fits
    f1,1,1,lead,fits
    f2,1,2,lead,fits
    b,1,blank,lead,misses
    f0,1,0,lead,misses
    m1,1,1,lead,misses
    f2,1,2,lead,misses
    b,1000,blank,lead,huge
    h0,1000,0,lead,huge
    h1,1000,500000,lead,huge
    h2,1000,1000000,lead,huge
    """

  saved = blanks
    + scans("f0", [15, 17])
    + scans("f1", [23, 23])
    + scans("m1", [22.999, 23.001])
    + scans("f2", [29, 31])
    + series("h", [100_000_000, 150_000_000, 200_000_000])

  offline(() => {
    outcome = quantified(plan, [saved])
    expect outcome.exit_code == 1
    expect outcome.stdout == results_header + """
      fits,lead,found,2.000,0.429,0.286,0.9800,9,0,
      misses,lead,not_quantified,,,,,9,0,the heights don't fit a line
      huge,lead,found,999999.980,0.030,0.020,1.0000,6,0,

      """
  })
}

// Returns the exit code, and the row from its finding on, for these blanks and for heights at
// additions of 0, `step` and twice that.
fn series_result(blank_heights: [Height?], heights: [Height; 3], step: Int) -> (Int, Text) {
  var plan = "site,metal,sample,added_ug_l\nw,lead,b,blank"
  for index in 0..3 { plan.add("\nw,lead,w{index},{index * step}") }

  outcome = quantified(plan, [scans("b", blank_heights) + series("w", heights)])
  (outcome.exit_code, outcome.stdout.trim_prefix("{results_header}w,lead,").trim_suffix("\n"))
}

fn with_large_additions(heights: [Height; 3]) -> (Int, Text) {
  series_result([1, 2, 3], heights, step: 100)
}

fn not_quantified(reason: Str) -> (Int, Text) { (1, "not_quantified,,,,,6,0,{reason}") }

test "a line that misses the water is refused, unless it doesn't even fit" {
  missed = not_quantified("the line misses the water")
  offline(() => {
    expect with_large_additions([22, 1022, 2022]) == (0, "found,2.000,0.300,0.200,1.0000,6,0,")
    expect with_large_additions([22, 950, 2022]) == missed
    expect with_large_additions([22, 1100, 2022]) == missed
    expect with_large_additions([2.5, 1080.5, 2002.5]) == missed
    expect with_large_additions([22, 1500, 2022]) == not_quantified("the heights don't fit a line")
  })
}

test "a line may miss the water by the limit once both are rounded, but not by more" {
  missed = not_quantified("the line misses the water")
  offline(() => {
    expect with_large_additions([12, 1021, 2012]) == (0, "found,1.300,0.300,0.200,1.0000,6,0,")
    expect with_large_additions([12, 1021.014, 2012]) == (0, "found,1.300,0.300,0.200,1.0000,6,0,")
    expect with_large_additions([12, 1021.03, 2012]) == missed
    expect with_large_additions([12, 1003, 2012]) == (0, "found,0.700,0.300,0.200,1.0000,6,0,")
    expect with_large_additions([12, 1002.97, 2012]) == missed
  })
}

test "a line may miss the water by a fifth of its own level, but not by more" {
  missed = not_quantified("the line misses the water")
  offline(() => {
    expect with_large_additions([52, 1082, 2052]) == (0, "found,6.000,0.300,0.200,0.9997,6,0,")
    expect with_large_additions([52, 1082.03, 2052]) == missed
    expect with_large_additions([52, 1022, 2052]) == (0, "found,4.000,0.300,0.200,0.9997,6,0,")
    expect with_large_additions([52, 1021.97, 2052]) == missed
  })
}

test "water that reads no higher than the blanks is below the limit, wherever the line passes" {
  offline(() => {
    expect with_large_additions([2, 930, 2002]) == (0, "below_limit,,0.300,0.200,0.9983,6,0,")
    expect with_large_additions([2, 1080, 2002]) == (0, "below_limit,,0.300,0.200,0.9980,6,0,")
    expect with_large_additions([0, 1078, 2000]) == (0, "below_limit,,0.300,0.200,0.9980,6,0,")
  })
}

test "blanks that read above the water are refused, unless the line doesn't even fit" {
  offline(() => {
    expect series_result([30, 31, 32], [22, 32, 42], step: 1)
      == not_quantified("the blanks read above the water")
    expect series_result([30, 31, 32], [22, 40, 42], step: 1)
      == not_quantified("the heights don't fit a line")
  })
}

test "the water may be twice the limit below the blanks once both are rounded, but not more" {
  clean = (0, "below_limit,,0.300,2.800,1.0000,6,0,")
  offline(() => {
    expect series_result([27, 28, 29], [22, 32, 42], step: 1) == clean
    expect series_result([27, 28, 29], [21.995, 31.995, 41.995], step: 1) == clean
    expect series_result([27, 28, 29], [21.99, 31.99, 41.99], step: 1)
      == not_quantified("the blanks read above the water")
  })
}

test "the water is compared with the blanks after its dilution is allowed for" {
  plan = """
    site,metal,sample,added_ug_l,dilution
    w,lead,b,blank,1
    w,lead,w0,0,10
    w,lead,w1,1,10
    w,lead,w2,2,10
    """

  saved = scans("b", [27, 28, 29]) + scans("w0", [9, 11]) + scans("w1", [20]) + scans("w2", [30])
  offline(() => {
    expect quantified(plan, [saved])
      == CommandResult { stdout: "{results_header}w,lead,found,0.720,0.030,0.280,0.9928,7,0,\n" }
  })
}

test "a row with spikes replaced counts like any other, whatever the spike limit" {
  saved = scan("b", 1, 1)
    + scan("b", 2, 0, reason: "spikes replaced: 1")
    + scan("b", 3, 2)
    + scan("w0", 1, 21, reason: "spikes replaced: 2")
    + scan("w1", 1, 31)
    + scan("w2", 1, 41)

  offline(() => {
    outcome = quantified(usual_plan, [saved], each("--spike-limit 0", ""))
    expect outcome.exit_code == 0
    expect outcome.stdout == results_header + """
      w,lead,found,2.000,0.300,0.100,1.0000,6,0,

      """
  })
}

test "the detection limit follows only the blanks' own dilution" {
  plan = """
    site,metal,sample,added_ug_l,dilution
    weir,lead,b,blank,1
    weir,lead,w0,0,10
    weir,lead,w1,10,10
    weir,lead,w2,20,10
    mill,lead,b,blank,10
    mill,lead,w0,0,10
    mill,lead,w1,10,10
    mill,lead,w2,20,10
    """

  offline(() => {
    outcome = quantified(plan, [blanks + water])
    expect outcome.exit_code == 0
    expect outcome.stdout == results_header + """
      weir,lead,found,21.800,0.300,0.200,1.0000,6,0,
      mill,lead,found,20.000,3.000,2.000,1.0000,6,0,

      """
  })
}

test "a dilution may have an exponent, but still has its range" {
  plan = """
    site,metal,sample,added_ug_l,dilution
    one,lead,b,blank,1e0
    one,lead,w0,0,1e0
    one,lead,w1,1,1e0
    one,lead,w2,2,1e0
    ten,lead,b,blank,1e1
    ten,lead,w0,0,1E1
    ten,lead,w1,10,1e+1
    ten,lead,w2,20,10
    most,lead,b,blank,1.00E+03
    most,lead,w0,0,1.00E+03
    most,lead,w1,1e3,1.00E+03
    most,lead,w2,2.00E+03,1.00E+03
    """

  offline(() => {
    outcome = quantified(plan, [blanks + water])
    expect outcome.exit_code == 0
    expect outcome.stdout == results_header + """
      one,lead,found,2.000,0.300,0.200,1.0000,6,0,
      ten,lead,found,20.000,3.000,2.000,1.0000,6,0,
      most,lead,found,2000.000,300.000,200.000,1.0000,6,0,

      """

    expect quantified("{plan}\nw,lead,w2,2,1.001e3", [blanks + water])
      == refused("plan.csv: dilution: must be from 1 to 1000, on line 14")
  })
}

test "a plan with a sample twice for a site and metal is refused" {
  offline(() => {
    outcome = quantified("{usual_plan}\nw,lead,w1,3", [blanks + water])
    expect outcome == refused("plan.csv: w1 is listed twice for lead at w, on line 6")
  })
}

test "a peak with no height is refused, even in the last report" {
  rerun = scan("w1", 1, 32).replace(",32.000,", ",,")
  offline(() => {
    outcome = quantified(usual_plan, [blanks + water, rerun])
    expect outcome == refused(
      "report2.csv: height_na: must be above 0 and up to 200000000, with at most three decimals, on line 2"
    )
  })
}

test "a pulled report is read as it was printed, with no further request" {
  with_tool(() => {
    write_file("plan.csv", "{weir_plan}\nw,lead,outfall,1")
    write_file("saved.csv", run_command("w.csv weir outfall typo").stdout)
    requests = Peers.requests
    expect run_command("quantify plan.csv saved.csv") == CommandResult {
      exit_code: 1,
      stdout: "{results_header}w,lead,not_quantified,,,,,2,1,no height for outfall\n",
      stderr: "peak-puller: incomplete: see 1 row marked not_quantified or with scans left out\n",
    }

    expect Peers.requests == requests
  })
}

test "a plan or a report that's missing is refused, and so is a command that lacks one" {
  offline(() => {
    write_file("plan.csv", weir_plan)
    write_file("saved.csv", weir_report)
    expect run_command("quantify {each("x.csv saved.csv", "plan.csv saved.csv x.csv")}")
      == refused("\"x.csv\": no such file or folder")
    expect run_command("quantify plan.csv")
      == refused("too few arguments for PLAN REPORT...: expected at least 2 (see --help)")
  })
}

test "a plan that a spreadsheet saved in another encoding is refused, with the line" {
  offline(() => {
    write_file("plan.csv", concat([weir_plan, "\nM", [0xfc], "hle,lead,mill,0\n"]))
    write_file("saved.csv", weir_report)
    expect run_command("quantify plan.csv saved.csv")
      == refused("plan.csv: the text isn't UTF-8, on line 3")
  })
}

test "results that can't be written end the run with 3" {
  offline(() => {
    write_file("plan.csv", weir_plan)
    write_file("saved.csv", weir_report)
    process = start_command("quantify plan.csv saved.csv")
    process.close_output()
    expect process.wait_for_exit(1m) == 3
  })
}
