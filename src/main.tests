// The tests of the command line, and the helpers that run the real main on a simulated machine.
// pull.tests, method.tests and quantify.tests use those too.
import server/scenarios { CommandResult, Peers, peer_address, run_command, write_file }
import ./fake_instrument { river_instrument }

with scenarios, Peers = river_instrument()

pub const windows_file = """
  metal,from_mv,to_mv
  zinc,-1200,-950
  cadmium,-900,-650
  lead,-600,-350
  copper,-300,-50
  """

// Runs the tool with the fake instrument's address, and `windows_file` as w.csv.
pub fn with_tool(scene: fn()) {
  variables: [Str] = ["INSTRUMENT_URL={peer_address("instrument")}"]
  scenarios.run(
    main,
    autostart: false,
    settings: variables,
    files: [("w.csv", windows_file)],
    scene,
  )
}

// Runs the tool with no server's address and no files.
pub fn offline(scene: fn()) { scenarios.run(main, autostart: false, scene) }

// A run that ends with 2, and prints nothing but this message.
pub fn refused(message: Str) -> CommandResult {
  CommandResult { exit_code: 2, stderr: "peak-puller: {message}\n" }
}

// What a pull of the sample "weir" prints.
pub const weir_report = """
  sample,scan,metal,finding,potential_mv,height_na,area_na_mv,from_mv,to_mv,reason
  weir,1,zinc,peak,-1100.000,10.000,500.000000,-1150.000,-1050.000,
  weir,1,cadmium,peak,-800.000,11.000,550.000000,-850.000,-750.000,
  weir,1,lead,peak,-500.000,12.000,600.000000,-550.000,-450.000,
  weir,1,copper,peak,-200.000,13.000,650.000000,-250.000,-150.000,
  weir,2,zinc,peak,-1100.000,20.000,1000.000000,-1150.000,-1050.000,
  weir,2,cadmium,peak,-800.000,21.000,1050.000000,-850.000,-750.000,
  weir,2,lead,peak,-500.000,22.000,1100.000000,-550.000,-450.000,
  weir,2,copper,peak,-200.000,23.000,1150.000000,-250.000,-150.000,

  """

test "a wrong command line is refused" {
  with_tool(() => {
    arguments = each("w.csv", "w.csv ''", "--interval 0s w.csv weir", "--attempts 0 w.csv weir")
    expect run_command(arguments).exit_code == 2 and Peers.requests == 0
  })
}

const limit_options: List<Text> = ["dip-limit", "spike-limit"]

test "a limit that's out of range, too fine or not a number is refused before any request" {
  with_tool(() => {
    option = each(limit_options)
    limit = each("-0.001", "0.0005", "200000000.001", "99999999999999999999", "3nA", "NaN", "''")
    outcome = run_command("--{option} {limit} w.csv s")
    expect outcome.exit_code == 2 and outcome.stdout == "" and outcome.stderr.contains(option)
    expect Peers.requests == 0
  })
}

test "a limit of 0 is accepted, but windows that share an end still aren't" {
  with_tool(() => {
    write_file("w.csv", "metal,from_mv,to_mv\nlead,-500,-440\ncadmium,-800,-500\n")
    outcome = run_command("--{each(limit_options)} 0 w.csv s")
    expect outcome.exit_code == 2 and outcome.stdout == "" and outcome.stderr.contains("overlap")
  })
}

test "the help lists the spike limit" {
  offline(() => {
    expect run_command("--help").stdout.contains("--spike-limit NA")
  })
}

test "the help mentions quantify" {
  offline(() => {
    expect run_command("--help").stdout.contains("quantify PLAN REPORT...")
  })
}

test "a windows file or a sample may still be called quantify or help" {
  with_tool(() => {
    (name, argument) = each(("quantify", "./quantify"), ("help", "help"))
    write_file(name, windows_file)
    expect run_command("{argument} weir") == CommandResult { stdout: weir_report }
    expect run_command("w.csv {name}").stdout.lines()[1].starts_with("{name},,zinc,not_measured,")
  })
}
