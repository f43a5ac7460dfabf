// These tests run the real main on a simulated machine.
import server/scenarios { CommandResult, run_command }
import ./samples { alder_json }

fn with_tool(scene: fn()) {
  scenarios.run(main, autostart: false, files: [("alder.json", alder_json)], scene)
}

test "an avenue is read from a file or from standard input" with scenarios {
  with_tool(() => {
    expect run_command("alder.json") == CommandResult { stdout: "Alder Avenue: 5 signals\n" }
    expect run_command("-", input: alder_json) == run_command("alder.json")
  })
}

test "input that can't be read ends with 2" with scenarios {
  with_tool(() => {
    expect run_command("x")
      == CommandResult { exit_code: 2, stderr: "greenwave: \"x\": no such file or folder\n" }
    expect run_command("-", input: "\{}")
      == CommandResult { exit_code: 2, stderr: "greenwave: \"name\": is needed\n" }
  })
}
