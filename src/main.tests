// Runs the real main on a simulated machine. The tests here are of its command line, and those of
// its answers are in src/command/, by subject.
import json
import server/scenarios { CommandResult, run_command }
import ./store { Store }
import ./week { ChangedHours }
import /test/samples { market }

pub fn run_on(given: Store, options: Str) -> CommandResult {
  var outcome = CommandResult {}
  scenarios.run(main, autostart: false, files: [("store.json", json.encode(given))], () => {
    outcome = run_command("store.json {options}")
  })

  outcome
}

pub fn run_with_input(input: Str, options: Str) -> CommandResult {
  var outcome = CommandResult {}
  scenarios.run(main, autostart: false, () => {
    outcome = run_command("- {options}", input: input)
  })

  outcome
}

test "a missing file, bad JSON and a bad option exit with 2" with scenarios {
  scenarios.run(main, autostart: false, () => {
    expect run_command("x")
      == CommandResult { exit_code: 2, stderr: "defrost: \"x\": no such file or folder\n" }
    expect run_command("-", input: "\{}")
      == CommandResult { exit_code: 2, stderr: "defrost: \"temperature_c\": is needed\n" }
    expect run_command("x --rounds=-1").exit_code == 2
    expect run_command("--help").stdout.contains("usage")
  })
}

test "a store with unusual hours is read from standard input" with scenarios {
  whole = market()
  var given = Store { ..whole, compressor_kw: 12.0, cases: [whole.cases[0], whole.cases[5]] }
  for edit case in given.cases { case.food_limit_c += 1.0 }
  unusual = ChangedHours { monday: "closed", wednesday: "00:00-24:00", sunday: "18:07-02:20" }
  given.opening_hours = whole.opening_hours.changed(unusual)
  stdout = """
    Recommended timetable: all food stays within its limit for 12 weeks.

    Case  Limit °C  Warmest °C  When              Minutes over  Defrosts start at
    Milk      6.00        5.00  week 1 Thu 12:42             0  00:00 06:00 12:00 18:00
    Fish      4.00        2.85  week 2 Tue 09:31             0  03:00 09:00 15:00 21:00

    Peak demand: 6.2 kW, over the quarter hour from week 2 Tue 09:30
    Compressors: 12 kW, short of demand for 0 minutes of the 12 weeks

    """

  expect run_with_input(json.encode(given), "--rounds 0") == CommandResult { stdout }
}
