// The warnings that later weeks may be warmer.
import random
import server/scenarios { CommandResult }
import /src/main { run_on }
import /src/store { Condition, Store }
import /test/samples { cold_room, heaterless_freezer, market, small_market, too_little_defrosting }

// Its food is within its limit for twelve weeks, and over it for good from week 14.
fn slower_cold_room() -> Store {
  var given = cold_room()
  edit room = given.cases[0]
  (room.cooling_kw, room.case_kj_per_c, room.food_kj_per_c) = (1.62, 1000.0, 300_000.0)
  given
}

test "an unsafe timetable is marked, and frost that stays is pointed out" with scenarios {
  var given = small_market(1)
  given.cases[0].defrosts = too_little_defrosting
  stdout = """
    NOT RECOMMENDED: no timetable was found that keeps all food within its limit for 12 weeks. This came closest.

    Case  Limit °C  Warmest °C  When              Minutes over  Defrosts start at
    Milk      5.00       18.78  week 1 Tue 00:00         93464  00:00

    Peak demand: 3.5 kW, over the quarter hour from week 1 Tue 00:15
    Compressors: 30 kW, short of demand for 0 minutes of the 12 weeks
    Warning: Milk is never clear of frost on the last Sunday, so later weeks may be warmer.

    """

  expect run_on(given, "--rounds 0") == CommandResult { exit_code: 1, stdout }
}

test "a warning about frost doesn't stop a recommendation" with scenarios {
  stdout = """
    Recommended timetable: all food stays within its limit for 12 weeks.

    Case     Limit °C  Warmest °C  When               Minutes over  Defrosts start at
    Freezer    -18.00      -20.99  week 12 Sun 23:59             0  00:00 12:00

    Peak demand: 1.4 kW, over the quarter hour from week 5 Sat 12:15
    Compressors: 10 kW, short of demand for 0 minutes of the 12 weeks
    Warning: Freezer is never clear of frost on the last Sunday, so later weeks may be warmer.

    """

  expect run_on(heaterless_freezer(200.0), "--rounds 0") == CommandResult { stdout }
}

test "a warning about a setpoint doesn't stop a recommendation" with scenarios {
  stdout = """
    Recommended timetable: all food stays within its limit for 12 weeks.

    Case       Limit °C  Warmest °C  When               Minutes over  Defrosts start at
    Cold room      5.00        4.93  week 12 Sun 12:24             0  00:00 12:00

    Peak demand: 1.6 kW, over the quarter hour from week 1 Mon 11:15
    Compressors: 10 kW, short of demand for 0 minutes of the 12 weeks
    Warning: Cold room never gets down to its setpoint in the last week, so later weeks may be warmer.

    """

  expect run_on(slower_cold_room(), "--rounds 0") == CommandResult { stdout }
}

test "a case is warned about just where its cooling can't match its heat gain" (seed: u64)
    with scenarios {
  set_time_limit(120s)
  var rng = random.new(seed), given = cold_room()
  given.conditions = [Condition { name: "Other", temperature_c: 10.0 + 25.0 * rng.float() }]
  edit room = given.cases[0]
  room.setpoint_c = -20.0 + 25.0 * rng.float()
  room.food_limit_c = room.setpoint_c + 10.0 * rng.float()
  room.cooling_kw = 0.5 + 4.0 * rng.float()
  room.food_kj_per_c = 100.0 + 5000.0 * rng.float()

  printed = run_on(given, "--rounds 0").stdout
  for condition in given.all_conditions() {
    case = given.cases[0]
    needed_kw =
      case.heat_gain_w_per_c * (given.under(condition).temperature_c - case.setpoint_c) / 1000.0
    is_warned = printed.contains("to its setpoint in the last week in {condition.name}, so")

    // With under a tenth to spare, it depends on how soon the case recovers from a defrost.
    if case.cooling_kw < needed_kw { expect is_warned }
    if case.cooling_kw > 1.1 * needed_kw { expect not is_warned }
  }
}

test "warnings go by case and then by condition, and frost's stands alone" with scenarios {
  var given = slower_cold_room()
  given.cases.push(heaterless_freezer(40.0).cases[0])
  given.cases.push(store.Case { ..market().cases[0], heat_gain_w_per_c: 50.0 })
  given.conditions = [
    Condition { name: "Dry", humidity_percent: 0.0 },
    Condition { name: "Cool", temperature_c: 12.0 },
  ]

  stdout = """
    NOT RECOMMENDED: no timetable was found that keeps all food within its limit for 12 weeks in each of 3 conditions. This came closest.

    Case       Limit °C  Warmest °C  Condition  When               Minutes over  Defrosts start at
    Cold room      5.00        4.96  Dry        week 12 Sun 12:24             0  00:00 12:00
    Freezer      -18.00        0.41  Usual      week 3 Sun 16:36         170878  04:00 16:00
    Milk           5.00        4.78  Dry        week 1 Sun 10:38              0  04:00 10:00 16:00 22:00

    Condition  Store °C  Humidity %  Compressors kW  Minutes short  Minutes over  Peak kW  From
    Usual            21          55              10             36         96594      6.7  week 2 Sat 16:30
    Dry              21           0              10           3915             0      5.0  week 1 Sun 10:30
    Cool             12          55              10             58         74284      5.7  week 4 Sat 16:30

    Peak demand: 6.7 kW in Usual, over the quarter hour from week 2 Sat 16:30
    Too warm: Freezer in Usual, for 96,594 minutes.
    Too warm: Freezer in Cool, for 74,284 minutes.
    Warning: Cold room never gets down to its setpoint in the last week in Usual, so later weeks may be warmer.
    Warning: Cold room never gets down to its setpoint in the last week in Dry, so later weeks may be warmer.
    Warning: Cold room never gets down to its setpoint in the last week in Cool, so later weeks may be warmer.
    Warning: Freezer is never clear of frost on the last Sunday in Usual, so later weeks may be warmer.
    Warning: Freezer is never clear of frost on the last Sunday in Cool, so later weeks may be warmer.

    """

  expect run_on(given, "--rounds 0") == CommandResult { exit_code: 1, stdout }
}

test "warm food and then frost are listed by case, and within a case by condition" with scenarios {
  var given = small_market(2)
  for edit case in given.cases { case.defrosts = too_little_defrosting }

  given.conditions = [
    Condition { name: "Dry", humidity_percent: 0.0 },
    Condition { name: "Damp", humidity_percent: 70.0 },
  ]

  printed = run_on(given, "--rounds 0").stdout
  expect printed.lines()[12..].map(line => line.cut(',').0) == [
    "Too warm: Milk in Usual",
    "Too warm: Milk in Damp",
    "Too warm: Yogurt in Usual",
    "Too warm: Yogurt in Damp",
    "Warning: Milk is never clear of frost on the last Sunday in Usual",
    "Warning: Milk is never clear of frost on the last Sunday in Damp",
    "Warning: Yogurt is never clear of frost on the last Sunday in Usual",
    "Warning: Yogurt is never clear of frost on the last Sunday in Damp",
  ]
}
