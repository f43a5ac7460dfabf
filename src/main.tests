// These tests run the real main on a simulated machine.
import server/scenarios { CommandResult, run_command, start_command }
import ./samples { alder_json }

const alder_report: Str = embed "../examples/alder.txt"

fn with_tool(scene: fn()) {
  scenarios.run(main, autostart: false, files: [("alder.json", alder_json)], scene)
}

test "the example is timed, from a file or from standard input" with scenarios {
  with_tool(() => {
    expect run_command("alder.json") == CommandResult { stdout: alder_report }
    expect run_command("-", input: alder_json) == CommandResult { stdout: alder_report }
  })
}

test "the options steer the choice of cycle" with scenarios {
  with_tool(() => {
    expect run_command("alder.json --extra-delay 0").stdout.contains("\nCycle            97 s\n")
    expect run_command("alder.json --min-cycle 90 --max-cycle 90").stdout
      .contains("\nCycle            90 s\n")
  })
}

test "a cycle too short for the pedestrians ends with 1, and prints no plan" with scenarios {
  with_tool(() => {
    expect run_command("alder.json --max-cycle 86") == CommandResult {
      exit_code: 1,
      stderr: "greenwave: Market Street needs a cycle of 87 s for its pedestrian and clearance times, but --max-cycle is 86\n",
    }
  })
}

test "a wrong option, or input that can't be read, ends with 2" with scenarios {
  with_tool(() => {
    expect run_command("alder.json --min-cycle 151").exit_code == 2
    expect run_command("alder.json --extra-delay -1").exit_code == 2
    expect run_command("x")
      == CommandResult { exit_code: 2, stderr: "greenwave: \"x\": no such file or folder\n" }
    expect run_command("-", input: "\{}")
      == CommandResult { exit_code: 2, stderr: "greenwave: \"name\": is needed\n" }
  })
}

test "a reader that goes away, as head does, ends the tool with 141" with scenarios {
  with_tool(() => {
    process = start_command("alder.json")
    process.close_output()
    expect process.wait_for_exit(1m) == 141
  })
}
