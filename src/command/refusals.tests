// Stores and steps that are refused with exit code 2. src/store.tests has more of the messages.
import json
import server/scenarios { CommandResult }
import /src/defrosts { Rule }
import /src/main { run_on, run_with_input }
import /src/store { Condition, Store }
import /test/samples { market, small_market }

test "a case that can't be simulated is refused" with scenarios {
  var given = small_market(1)
  given.cases[0].case_kj_per_c = each(1.0, 62.0)
  expect run_on(given, "") == CommandResult {
    exit_code: 2,
    stderr: "defrost: Milk: case_kj_per_c must be at least 63 for steps of one minute\n",
  }
}

test "a case whose heat gain leaves out the incoming air's warmth is refused" with scenarios {
  var given = small_market(1)
  given.cases[0].cooling_kw = 3.0
  given.cases[0].heat_gain_w_per_c = 30.0
  expect run_on(given, "") == CommandResult {
    exit_code: 2,
    stderr: "defrost: Milk: heat_gain_w_per_c must be at least a third of air_exchange_m3_per_h, "
      + "since it includes that air's warmth\n",
  }
}

test "two cases whose names differ only by a space at one end are refused" with scenarios {
  var given = Store { ..market(), cases: [market().cases[0], market().cases[2]] }
  given.cases[1].name = "Milk "
  expect run_on(given, "--rounds 0")
    == CommandResult { exit_code: 2, stderr: "defrost: two cases are named Milk\n" }
}

test "the first case's setpoint is refused before the second's repeated name" with scenarios {
  var given = small_market(2)
  given.cases[0].setpoint_c = 21.0
  given.cases[1].name = "Milk"
  expect run_on(given, "") == CommandResult {
    exit_code: 2,
    stderr: "defrost: Milk: setpoint_c must be below the store's temperature_c\n",
  }
}

test "a bad condition is refused" with scenarios {
  (condition, complaint) = each(
    (
      `{"name": "Summer", "temperature_c": 22}, {"name": "Unheated", "temperature_c": 3}`,
      "Cheese: setpoint_c must be below the store's temperature_c in Unheated",
    ),
    (`{"name": "Usual", "temperature_c": 22}`, "no condition can be named Usual"),
    (`{"name": "Summer", "setpoint_c": 0}`, "conditions[0].setpoint_c"),
  )
  input = json.encode(small_market(3)).replace(`"conditions":[`, `"conditions":[` + condition)
  refused = run_with_input(input, "")
  expect refused.exit_code == 2 and refused.stdout == "" and refused.stderr.contains(complaint)
}

test "a store with thirteen conditions is refused" with scenarios {
  thirteen = json.encode(List.filled_by(13, index => Condition { name: "Season {index}" }))
  input = json.encode(small_market(1)).replace(`"conditions":[]`, `"conditions":` + thirteen)
  expect run_with_input(input, "")
    == CommandResult { exit_code: 2, stderr: "defrost: \"conditions\": can't have more than 12\n" }
}

test "a condition that's named Usual with a space at one end is refused" with scenarios {
  condition = Condition { name: each(" Usual", "Usual "), temperature_c: 23.0 }
  expect run_on(Store { ..small_market(1), conditions: [condition] }, "--rounds 0")
    == CommandResult {
      exit_code: 2,
      stderr: "defrost: no condition can be named Usual, which is the store's own\n",
    }
}

test "a step that doesn't divide an hour is refused" with scenarios {
  refused = run_on(small_market(1), "--step {each("0", "45", "120", "7", "8", "-5", "2.5", "x")}")
  expect refused.exit_code == 2 and refused.stdout == "" and refused.stderr.contains("step")
}

test "no gap is shortened to get defrosts onto the steps" with scenarios {
  var given = small_market(1)
  given.cases[0].defrosts = Rule { per_day: 5, minutes: 35, min_gap_minutes: 250 }
  expect run_on(given, "--step 30 --rounds {each(0, 1)}") == CommandResult {
    exit_code: 2,
    stderr: "defrost: Milk: its defrosts and their gaps don't fit in a day with --step 30\n",
  }
}
