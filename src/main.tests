// These tests run the real main on a simulated machine.
import server/scenarios { CommandResult, run_command }

fn with_tool(scene: fn()) {
  scenarios.run(main, autostart: false, files: [("in", "3 4\n1 2\n\n5 6\n")], scene)
}

test "each frame is printed in the standard order" with scenarios {
  with_tool(() => {
    expect run_command("in") == CommandResult { stdout: "1 2\n3 4\n\n5 6\n\n" }
  })
}
