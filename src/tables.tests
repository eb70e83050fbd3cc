// The ways in which the windows file, a plan and a report are read differently, as a user sees
// them.
import server/scenarios { CommandResult, run_command, write_file }
import ./main { offline, refused }

with scenarios

fn with_windows(contents: [u8]) -> CommandResult {
  write_file("windows.csv", contents)
  run_command("windows.csv s")
}

// It's how a pull ends once its windows have been accepted, since these tests have no server.
fn accepted() -> CommandResult { refused("INSTRUMENT_URL isn't set") }

test "the windows file may have another column, a row of only commas, and spaces" {
  offline(() => {
    expect with_windows(
      "\u{feff}note,to_mv,metal,from_mv\r\nnarrowed, -320 ,lead,-555\r\n,,,\r\n,-555.001,cadmium,-800\r\n"
    ) == accepted()
    expect with_windows("metal,from_mv,to_mv\nlead,-555,-320\n,,\nzinc,-900,-1200\n")
      == refused("windows.csv: from_mv must be below to_mv, on line 4")
  })
}

test "the windows file has its own words for a missing column, and for text that isn't UTF-8" {
  offline(() => {
    expect with_windows("Metal,from_mv,to_mv\n") == refused(
      "windows.csv: metal: there's no column with this name (no field matches 'Metal'), on line 1"
    )
    expect with_windows(concat(["metal,from_mv,to_mv\n", [0xfc]]))
      == refused("\"windows.csv\": it isn't UTF-8 text")
  })
}

fn with_files(plan: Str, report: Str, other_reports: Str = "") -> CommandResult {
  write_file("plan.csv", plan)
  write_file("report.csv", report)
  run_command("quantify plan.csv report.csv {other_reports}")
}

fn results_of(rows: Str) -> Text {
  "site,metal,finding,ug_l,limit_ug_l,blank_ug_l,r2,scans,left_out,reason\n{rows}\n"
}

const weir_plan = """
  site,metal,sample,added_ug_l
  weir,lead,b,blank
  weir,lead,w0,0
  weir,lead,w1,0.5
  weir,lead,w2,1

  """

const weir_report = """
  sample,scan,metal,finding,potential_mv,height_na,area_na_mv,from_mv,to_mv,reason
  b,1,lead,peak,-440.000,2.000,100.000000,-490.000,-390.000,
  b,2,lead,peak,-440.000,4.000,200.000000,-490.000,-390.000,
  b,3,lead,peak,-440.000,6.000,300.000000,-490.000,-390.000,
  w0,1,lead,peak,-440.000,24.000,1200.000000,-490.000,-390.000,
  w1,1,lead,peak,-440.000,34.000,1700.000000,-490.000,-390.000,
  w2,1,lead,peak,-440.000,44.000,2200.000000,-490.000,-390.000,

  """

test "a plan may have neither another column nor a row of only commas" {
  offline(() => {
    noted = weir_plan.replace("\n", ",\n").replace("added_ug_l,", "added_ug_l,note")
    expect with_files(noted, weir_report)
      == refused("plan.csv: there's an unknown column, \"note\", on line 1")
    expect with_files("{weir_plan},,,\n", weir_report)
      == refused("plan.csv: site: can't be empty, on line 6")
  })
}

test "a plan's cells lose their spaces" {
  plan = [
    "\u{feff}site, metal, sample, added_ug_l",
    `"weir, left", lead, b, blank`,
    "",
    `" weir, left ",lead,w0 ,0`,
    `"weir, left",lead,w1, 0.5`,
    `"weir, left",lead,w2,1.0000`,
    "",
  ].join("\r\n")

  offline(() => {
    expect with_files(plan, weir_report) == CommandResult {
      stdout: results_of(`"weir, left",lead,found,1.000,0.300,0.200,1.0000,6,0,`),
    }
  })
}

test "a report's cells keep their spaces, and names keep their case" {
  other_site = "Weir,lead,b,blank\nWeir,lead,w0,0\nWeir,lead,W1,0.5\nWeir,lead,w2,1\n"
  offline(() => {
    outcome =
      with_files(weir_plan + other_site, weir_report.replace("w1", "W1").replace("w2", " w2"))
    expect outcome.exit_code == 1
    expect outcome.stdout == results_of("""
      weir,lead,not_quantified,,,,,4,0,no height for w1
      Weir,lead,not_quantified,,,,,5,0,no height for w2
      """)
  })
}

test "a report may have its columns in any order, cells that aren't checked, or no rows" {
  plan = """
    site,metal,sample,added_ug_l
    mill,copper,b1,blank
    mill,copper,w0,0
    mill,copper,w1,1
    mill,copper,w2,2
    mill,copper,b2,blank
    """

  report = """
    reason,height_na,finding,metal,scan,sample,potential_mv,area_na_mv,from_mv,to_mv
    ,1,peak,copper,1,b1,,,,
    ,2,peak,copper,01,b1,,,,
    ,3,peak,copper,1,b2,,,,
    ,1.2e1,peak,copper,1,w0,,,,
    ,90,peak,tin,2,w0,,,,
    ,90,peak,copper,,w0,,,,
    ,17,peak,copper,1,w1,,,,
    ,22,peak,copper,1,w2,,,,
    """

  offline(() => {
    write_file("none.csv", "{weir_report.lines()[0]}\n")
    expect with_files(plan, report, "none.csv")
      == CommandResult { stdout: results_of("mill,copper,found,2.000,0.600,0.400,1.0000,6,0,") }
  })
}

test "a peak's height is checked in a row that the plan doesn't use, and can't have a space" {
  row = "other,1,tin,peak,-440.000,{each("0.000", " 1")},0.000000,-490.000,-390.000,\n"
  offline(() => {
    expect with_files(weir_plan, weir_report + row) == refused(
      "report.csv: height_na: must be above 0 and up to 200000000, with at most three decimals, on line 8"
    )
  })
}

test "a row's bad addition or height is only named once its other cells are right" {
  offline(() => {
    expect with_files("added_ug_l,dilution,site,metal,sample\nlots,0,w,lead,s\n", weir_report)
      == refused("plan.csv: dilution: must be from 1 to 1000, on line 2")
    expect with_files(weir_plan, weir_report + "w,1,lead,hump,,tall,,,,\n").stderr
      .contains("finding: ")
  })
}
