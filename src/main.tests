// These tests run the real main on a simulated machine.
import server/scenarios { CommandResult, run_command, write_file }

with scenarios

fn with_tool(scene: fn()) { scenarios.run(main, autostart: false, scene) }

test "a windows file that's missing or has an overlap is refused" {
  with_tool(() => {
    expect run_command("w.csv")
      == CommandResult { exit_code: 2, stderr: "peak-puller: \"w.csv\": no such file or folder\n" }

    write_file("w.csv", "metal,from_mv,to_mv\nlead,-550,-300\ncopper,-310,0\n")
    expect run_command("w.csv") == CommandResult {
      exit_code: 2,
      stderr: "peak-puller: w.csv: the windows of lead (-550.000 to -300.000 mV) and copper (-310.000 to 0.000 mV) overlap\n",
    }
  })
}
