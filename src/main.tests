// Runs the real main on a simulated machine. The tests here are of its command line, and those of
// its answers are in src/command/, by subject.
import json
import server/scenarios { CommandResult, run_command }
import ./store { Store }

pub fn run_on(given: Store, options: Str) -> CommandResult {
  var outcome = CommandResult {}
  scenarios.run(main, autostart: false, files: [("store.json", json.encode(given))], () => {
    outcome = run_command("store.json {options}")
  })

  outcome
}

pub fn run_with_input(input: Str, options: Str) -> CommandResult {
  var outcome = CommandResult {}
  scenarios.run(main, autostart: false, () => {
    outcome = run_command("- {options}", input: input)
  })

  outcome
}

test "a missing file, bad JSON and a bad option exit with 2" with scenarios {
  scenarios.run(main, autostart: false, () => {
    expect run_command("x")
      == CommandResult { exit_code: 2, stderr: "defrost: \"x\": no such file or folder\n" }
    expect run_command("-", input: "\{}")
      == CommandResult { exit_code: 2, stderr: "defrost: \"temperature_c\": is needed\n" }
    expect run_command("x --rounds=-1").exit_code == 2
    expect run_command("--help").stdout.contains("usage")
  })
}
