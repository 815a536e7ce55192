// These tests run the real main on a simulated machine.
import server/scenarios { CommandResult, run_command }
import ./samples { yard_json }

fn with_tool(scene: fn()) {
  scenarios.run(main, autostart: false, files: [("yard.json", yard_json)], scene)
}

test "a plant is read from a file or from standard input" with scenarios {
  with_tool(() => {
    expected = CommandResult { stdout: "leaks: 1, sites: 2\n" }
    expect run_command("yard.json") == expected
    expect run_command("", input: yard_json) == expected
  })
}

test "bad input exits with 2, and prints no plan" with scenarios {
  with_tool(() => {
    expect run_command("x")
      == CommandResult { exit_code: 2, stderr: "leakplan: \"x\": no such file or folder\n" }
    expect run_command("", input: yard_json.replace("west", "east"))
      == CommandResult { exit_code: 2, stderr: "leakplan: two sites are named \"east\"\n" }
  })
}
