// These tests run the real main on a simulated machine, and try its command line. So do those in
// command/, which has a file for each group of rules.
import server/scenarios { CommandResult, run_command, start_command, write_file }
import ./drafts { long_wall }

pub fn with_tool(scene: fn()) { scenarios.run(main, autostart: false, scene) }

test "a wrong command line or a missing file exits with 2" with scenarios {
  with_tool(() => {
    expect run_command("x")
      == CommandResult { exit_code: 2, stderr: "shadows: \"x\": no such file or folder\n" }
    expect run_command("").exit_code == 2
  })
}

test "a reader that goes away ends the tool with 141" with scenarios {
  with_tool(() => {
    write_file("wall", long_wall().text())
    process = start_command("wall")
    process.close_output()
    expect process.wait_for_exit(1m) == 141
  })
}
