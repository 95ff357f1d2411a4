// Runs the real main on a simulated machine. The tests here are of its command line, and those of
// its answers are in src/command/, by subject.
import json
import random
import server/scenarios { CommandResult, run_command }
import ./defrosts { Rule }
import ./plain
import ./search
import ./store { Condition, Store }
import ./week { ChangedHours }
import /test/samples {
  any_step, any_store, cold_room, heaterless_freezer, market, on_steps, plant_of, plants_of,
  seasons, small_market, too_little_defrosting, with_any_conditions,
}

pub fn run_on(given: Store, options: Str) -> CommandResult {
  var outcome = CommandResult {}
  scenarios.run(main, autostart: false, files: [("store.json", json.encode(given))], () => {
    outcome = run_command("store.json {options}")
  })

  outcome
}

pub fn run_with_input(input: Str, options: Str) -> CommandResult {
  var outcome = CommandResult {}
  scenarios.run(main, autostart: false, () => {
    outcome = run_command("- {options}", input: input)
  })

  outcome
}

test "a safe timetable is recommended" with scenarios {
  var given = small_market(2)
  for edit case in given.cases { case.food_limit_c = 6.0 }
  stdout = """
    Recommended timetable: all food stays within its limit for 12 weeks.

    Case    Limit °C  Warmest °C  When              Minutes over  Defrosts start at
    Milk        6.00        5.10  week 1 Sun 12:42             0  00:00 06:00 12:00 18:00
    Yogurt      6.00        5.16  week 1 Sat 09:41             0  03:00 09:00 15:00 21:00

    Peak demand: 7.4 kW, over the quarter hour from week 1 Sat 09:45
    Compressors: 30 kW, short of demand for 0 minutes of the 12 weeks

    """

  expect run_on(given, "--rounds 0") == CommandResult { stdout }
}

test "a freezer that thaws in its third week isn't recommended" with scenarios {
  stdout = """
    NOT RECOMMENDED: no timetable was found that keeps all food within its limit for 12 weeks. This came closest.

    Case     Limit °C  Warmest °C  When              Minutes over  Defrosts start at
    Freezer    -18.00        0.34  week 4 Mon 00:33         96539  00:00 12:00

    Peak demand: 1.3 kW, over the quarter hour from week 1 Sat 00:15
    Compressors: 10 kW, short of demand for 0 minutes of the 12 weeks
    Warning: Freezer is never clear of frost on the last Sunday, so later weeks may be warmer.

    """

  expect run_on(heaterless_freezer(40.0), "--rounds 0") == CommandResult { exit_code: 1, stdout }
}

test "a cold room whose heavy food warms for weeks isn't recommended" with scenarios {
  stdout = """
    NOT RECOMMENDED: no timetable was found that keeps all food within its limit for 12 weeks. This came closest.

    Case       Limit °C  Warmest °C  When               Minutes over  Defrosts start at
    Cold room      5.00        6.42  week 12 Sun 12:26        100420  00:00 12:00

    Peak demand: 1.5 kW, over the quarter hour from week 1 Mon 00:30
    Compressors: 10 kW, short of demand for 0 minutes of the 12 weeks
    Warning: Cold room never gets down to its setpoint in the last week, so later weeks may be warmer.

    """

  expect run_on(cold_room(), "--rounds 0") == CommandResult { exit_code: 1, stdout }
}

test "a timetable whose first week was lucky isn't recommended" with scenarios {
  var given = market()
  given.cases[0].food_limit_c = 5.2
  given.cases[3].food_limit_c = 4.3
  given.cases[7].food_limit_c = 8.3
  stdout = """
    NOT RECOMMENDED: no timetable was found that keeps all food within its limit for 12 weeks. This came closest.

    Case        Limit °C  Warmest °C  When               Minutes over  Defrosts start at
    Milk            5.20        5.16  week 2 Sun 12:42              0  00:00 06:00 12:00 18:00
    Yogurt          5.00        4.84  week 12 Sun 13:27             0  00:45 06:45 12:45 18:45
    Cheese          8.00        6.68  week 7 Fri 09:44              0  01:00 05:00 09:00 13:00 17:00 21:00
    Fresh meat      4.30        4.24  week 5 Sat 08:52              0  02:15 08:15 14:15 20:15
    Poultry         4.00        4.15  week 5 Sat 09:37            136  03:00 09:00 15:00 21:00
    Fish            3.00        2.97  week 12 Sat 10:16             0  03:45 09:45 15:45 21:45
    Sandwiches      8.00        7.54  week 8 Wed 07:31              0  03:00 07:00 11:00 15:00 19:00 23:00
    Salads          8.30        8.19  week 7 Wed 08:13              0  03:30 07:30 11:30 15:30 19:30 23:30

    Peak demand: 25.6 kW, over the quarter hour from week 8 Mon 08:45
    Compressors: 30 kW, short of demand for 1,354 minutes of the 12 weeks

    """

  expect run_on(given, "--rounds 0") == CommandResult { exit_code: 1, stdout }
}

test "a timetable that only fails on the last Sunday isn't recommended" with scenarios {
  var given = heaterless_freezer(200.0)
  given.cases[0].food_limit_c = -22.0
  stdout = """
    NOT RECOMMENDED: no timetable was found that keeps all food within its limit for 12 weeks. This came closest.

    Case     Limit °C  Warmest °C  When               Minutes over  Defrosts start at
    Freezer    -22.00      -20.99  week 12 Sun 23:59          1412  00:00 12:00

    Peak demand: 1.4 kW, over the quarter hour from week 5 Sat 12:15
    Compressors: 10 kW, short of demand for 0 minutes of the 12 weeks
    Warning: Freezer is never clear of frost on the last Sunday, so later weeks may be warmer.

    """

  expect run_on(given, "--rounds 0") == CommandResult { exit_code: 1, stdout }
}

test "a case that's set above 8 °C gathers no frost, and one at exactly 8 °C does" with scenarios {
  produce = store.Case {
    ..market().cases[2],
    name: "Produce",
    setpoint_c: 9.0,
    food_limit_c: 16.0,
    heater_kw: 3.0,
    defrosts: Rule { per_day: 4, minutes: 30, min_gap_minutes: 120 },
  }

  wine = store.Case {
    ..produce,
    name: "Wine",
    setpoint_c: 12.0,
    blocking_frost_kg: 3.0,
    heater_kw: 0.0,
    defrosts: Rule { per_day: 1, minutes: 20, min_gap_minutes: 120 },
  }

  eggs = store.Case { ..produce, name: "Eggs", setpoint_c: 8.0 }
  given = Store { ..market(), cases: [produce, wine, eggs] }
  stdout = """
    NOT RECOMMENDED: no timetable was found that keeps all food within its limit for 12 weeks. This came closest.

    Case     Limit °C  Warmest °C  When              Minutes over  Defrosts start at
    Produce     16.00       16.05  week 1 Sun 18:37            48  00:00 06:00 12:00 18:00
    Wine        16.00       13.61  week 2 Fri 08:22             0  08:00
    Eggs        16.00       14.45  week 1 Sun 04:38             0  04:00 10:00 16:00 22:00

    Peak demand: 7.0 kW, over the quarter hour from week 1 Mon 12:30
    Compressors: 30 kW, short of demand for 0 minutes of the 12 weeks

    """

  expect run_on(given, "--rounds 0") == CommandResult { exit_code: 1, stdout }
}

test "each condition is judged, and the report says where food is too warm" with scenarios {
  given = seasons()
  stdout = """
    NOT RECOMMENDED: no timetable was found that keeps all food within its limit for 12 weeks in each of 4 conditions. This came closest.

    Case        Limit °C  Warmest °C  Condition  When              Minutes over  Defrosts start at
    Milk            5.50        5.37  Dry spell  week 5 Thu 18:40             0  00:00 06:00 12:00 18:00
    Yogurt          5.50        6.39  Summer     week 2 Tue 19:27          3827  00:45 06:45 12:45 18:45
    Cheese          8.50        7.16  Dry spell  week 6 Thu 17:43             0  01:00 05:00 09:00 13:00 17:00 21:00
    Fresh meat      4.50        4.38  Dry spell  week 6 Thu 08:51             0  02:15 08:15 14:15 20:15
    Poultry         4.50        4.21  Dry spell  week 4 Sat 21:36             0  03:00 09:00 15:00 21:00
    Fish            3.50        3.25  Dry spell  week 6 Thu 10:16             0  03:45 09:45 15:45 21:45
    Sandwiches      8.50        7.64  Summer     week 4 Mon 07:32             0  03:00 07:00 11:00 15:00 19:00 23:00
    Salads          8.50        8.40  Summer     week 2 Tue 08:15             0  03:30 07:30 11:30 15:30 19:30 23:30

    Condition  Store °C  Humidity %  Compressors kW  Minutes short  Minutes over  Peak kW  From
    Usual            21          55              30           1354             0     25.6  week 8 Mon 08:45
    Summer           23          60              28           7998          3819     29.7  week 1 Sat 08:45
    Dry spell        21          35              30           1080             8     22.2  week 7 Fri 08:45
    Winter           19          40              30            691             0     21.7  week 6 Sat 08:45

    Peak demand: 29.7 kW in Summer, over the quarter hour from week 1 Sat 08:45
    Too warm: Yogurt in Summer, for 3,819 minutes.
    Too warm: Yogurt in Dry spell, for 8 minutes.

    """

  expect run_on(given, "--rounds 0") == CommandResult { exit_code: 1, stdout }
}

test "a condition may change only the hours, the compressors or the air" with scenarios {
  var given = Store {
    ..market(),
    compressor_kw: 12.0,
    cases: [market().cases[0], market().cases[2]],
  }

  for edit case in given.cases { case.food_limit_c += 1.0 }
  given.conditions = [
    Condition {
      name: "Christmas",
      opening_hours: ChangedHours { saturday: "06:00-02:00", sunday: "08:00-22:00" },
    },
    Condition { name: "One compressor out", compressor_kw: 7.5 },
    Condition { name: "Warm", temperature_c: 22.5 },
  ]

  stdout = """
    Recommended timetable: all food stays within its limit for 12 weeks in each of 4 conditions.

    Case    Limit °C  Warmest °C  Condition           When              Minutes over  Defrosts start at
    Milk        6.00        5.18  One compressor out  week 3 Sun 12:44             0  00:00 06:00 12:00 18:00
    Cheese      9.00        6.90  Warm                week 1 Sun 10:45             0  02:00 06:00 10:00 14:00 18:00 22:00

    Condition           Store °C  Humidity %  Compressors kW  Minutes short  Minutes over  Peak kW  From
    Usual                     21          55              12              0             0      7.2  week 1 Mon 18:45
    Christmas                 21          55              12              0             0      7.2  week 1 Tue 18:45
    One compressor out        21          55             7.5          35088             0      9.8  week 1 Mon 18:45
    Warm                    22.5          55              12              0             0      7.7  week 1 Mon 18:45

    Peak demand: 9.8 kW in One compressor out, over the quarter hour from week 1 Mon 18:45

    """

  expect run_on(given, "--rounds 0") == CommandResult { stdout }
}

fn yogurt_alone() -> Store {
  yogurt = store.Case { ..market().cases[1], food_limit_c: 6.0 }
  Store { ..market(), compressor_kw: 5.0, cases: [yogurt] }
}

test "tied warmest moments and peaks go to the first condition" with scenarios {
  given = Store { ..yogurt_alone(), conditions: [Condition { name: "As ever" }] }
  stdout = """
    Recommended timetable: all food stays within its limit for 12 weeks in each of 2 conditions.

    Case    Limit °C  Warmest °C  Condition  When              Minutes over  Defrosts start at
    Yogurt      6.00        4.94  Usual      week 1 Sun 12:42             0  00:00 06:00 12:00 18:00

    Condition  Store °C  Humidity %  Compressors kW  Minutes short  Minutes over  Peak kW  From
    Usual            21          55               5              0             0      3.8  week 1 Sun 12:45
    As ever          21          55               5              0             0      3.8  week 1 Sun 12:45

    Peak demand: 3.8 kW in Usual, over the quarter hour from week 1 Sun 12:45

    """

  expect run_on(given, "--rounds 0") == CommandResult { stdout }
}

test "a freezer that only thaws in damp weather isn't recommended" with scenarios {
  var given = Store { ..heaterless_freezer(40.0), humidity_percent: 0.0 }
  given.conditions = [
    Condition { name: "Damp", humidity_percent: 55.0 },
    Condition { name: "Cool", temperature_c: 19.0 },
  ]

  stdout = """
    NOT RECOMMENDED: no timetable was found that keeps all food within its limit for 12 weeks in each of 3 conditions. This came closest.

    Case     Limit °C  Warmest °C  Condition  When              Minutes over  Defrosts start at
    Freezer    -18.00        0.34  Damp       week 4 Mon 00:33         96539  00:00 12:00

    Condition  Store °C  Humidity %  Compressors kW  Minutes short  Minutes over  Peak kW  From
    Usual            21           0              10              0             0      1.2  week 1 Wed 13:00
    Damp             21          55              10              0         96539      1.3  week 1 Sat 00:15
    Cool             19           0              10              0             0      1.0  week 1 Mon 00:15

    Peak demand: 1.3 kW in Damp, over the quarter hour from week 1 Sat 00:15
    Too warm: Freezer in Damp, for 96,539 minutes.
    Warning: Freezer is never clear of frost on the last Sunday in Damp, so later weeks may be warmer.

    """

  expect run_on(given, "--rounds 0") == CommandResult { exit_code: 1, stdout }
}

test "an empty list of conditions leaves them out of the report" with scenarios {
  given = yogurt_alone()
  expect json.encode(given).contains(`"conditions":[]`)
  stdout = """
    Recommended timetable: all food stays within its limit for 12 weeks.

    Case    Limit °C  Warmest °C  When              Minutes over  Defrosts start at
    Yogurt      6.00        4.94  week 1 Sun 12:42             0  00:00 06:00 12:00 18:00

    Peak demand: 3.8 kW, over the quarter hour from week 1 Sun 12:45
    Compressors: 5 kW, short of demand for 0 minutes of the 12 weeks

    """

  expect run_on(given, "--rounds 0") == CommandResult { stdout }
}

test "a condition's name can't send control characters to the terminal" with scenarios {
  var given = small_market(1)
  given.conditions = [Condition { name: "a\u{1b}[2J\nb", temperature_c: 30.0 }]
  given.cases[0].defrosts = too_little_defrosting
  output = run_on(given, "--rounds 0").stdout
  expect output.count("[2J") == 5 and not output.contains("\u{1b}") and not output.contains("\nb")
}

test "a case's name can't send control characters to the terminal" with scenarios {
  var given = small_market(1)
  given.cases[0].name = "a\u{1b}[2J\nb"
  given.cases[0].defrosts = too_little_defrosting
  output = run_on(given, "--rounds 0").stdout
  expect output.contains("Warning") and not output.contains("\u{1b}") and not output.contains("\nb")
}

test "a missing file, bad JSON and a bad option exit with 2" with scenarios {
  scenarios.run(main, autostart: false, () => {
    expect run_command("x")
      == CommandResult { exit_code: 2, stderr: "defrost: \"x\": no such file or folder\n" }
    expect run_command("-", input: "\{}")
      == CommandResult { exit_code: 2, stderr: "defrost: \"temperature_c\": is needed\n" }
    expect run_command("x --rounds=-1").exit_code == 2
    expect run_command("--help").stdout.contains("usage")
  })
}

test "on steps, the staggered timetable is moved back and then judged" with scenarios {
  stdout = """
    NOT RECOMMENDED: no timetable was found that keeps all food within its limit for 12 weeks. This came closest.

    Case        Limit °C  Warmest °C  When               Minutes over  Defrosts start at
    Milk            5.00        5.20  week 7 Sun 12:42            110  00:00 06:00 12:00 18:00
    Yogurt          5.00        4.91  week 3 Sun 13:12              0  00:30 06:30 12:30 18:30
    Cheese          8.00        6.70  week 12 Sat 09:44             0  01:00 05:00 09:00 13:00 17:00 21:00
    Fresh meat      4.00        4.18  week 4 Sat 08:37            218  02:00 08:00 14:00 20:00
    Poultry         4.00        4.11  week 5 Tue 09:37             62  03:00 09:00 15:00 21:00
    Fish            3.00        2.96  week 6 Sat 10:01              0  03:30 09:30 15:30 21:30
    Sandwiches      8.00        7.55  week 10 Fri 07:31             0  03:00 07:00 11:00 15:00 19:00 23:00
    Salads          8.00        8.19  week 5 Wed 08:13            225  03:30 07:30 11:30 15:30 19:30 23:30

    Peak demand: 25.3 kW, over the quarter hour from week 6 Wed 08:30
    Compressors: 30 kW, short of demand for 1,420 minutes of the 12 weeks

    """

  expect run_on(market(), "--step 30 --rounds 0") == CommandResult { exit_code: 1, stdout }
}

// Five defrosts a day, and seven, don't fall on round times.
fn uneven_market() -> Store {
  whole = market()
  var given = Store { ..whole, cases: [whole.cases[0], whole.cases[2], whole.cases[6]] }
  for index in 0..3 {
    edit case = given.cases[index]
    case.food_limit_c += 1.0
    case.defrosts = Rule { ..case.defrosts, per_day: 5 + index }
  }

  given
}

test "a step of one minute moves no start" with scenarios {
  stdout = """
    Recommended timetable: all food stays within its limit for 12 weeks.

    Case        Limit °C  Warmest °C  When              Minutes over  Defrosts start at
    Milk            6.00        5.31  week 2 Mon 19:54             0  00:00 04:48 09:36 14:24 19:12
    Cheese          9.00        6.63  week 2 Mon 10:04             0  01:20 05:20 09:20 13:20 17:20 21:20
    Sandwiches      9.00        7.32  week 2 Mon 09:38             0  02:17 05:42 09:07 12:32 15:57 19:22 22:47

    Peak demand: 10.5 kW, over the quarter hour from week 1 Tue 19:45
    Compressors: 30 kW, short of demand for 0 minutes of the 12 weeks

    """

  expect run_on(uneven_market(), "--step 1 --rounds 0") == CommandResult { stdout }
}

test "steps of a quarter hour move each start back by its own amount" with scenarios {
  stdout = """
    Recommended timetable: all food stays within its limit for 12 weeks.

    Case        Limit °C  Warmest °C  When              Minutes over  Defrosts start at
    Milk            6.00        5.36  week 2 Sat 10:12             0  00:00 04:45 09:30 14:15 19:00
    Cheese          9.00        6.65  week 2 Sat 09:59             0  01:15 05:15 09:15 13:15 17:15 21:15
    Sandwiches      9.00        7.56  week 1 Sat 09:31             0  02:15 05:30 09:00 12:30 15:45 19:15 22:45

    Peak demand: 9.4 kW, over the quarter hour from week 1 Mon 19:45
    Compressors: 30 kW, short of demand for 0 minutes of the 12 weeks

    """

  expect run_on(uneven_market(), "--step 15 --rounds 0") == CommandResult { stdout }
}

test "defrosts that start on the hour keep their lengths" with scenarios {
  var given = uneven_market()
  given.cases[0].defrosts = market().cases[0].defrosts
  given.cases[2].defrosts = market().cases[6].defrosts
  stdout = """
    Recommended timetable: all food stays within its limit for 12 weeks.

    Case        Limit °C  Warmest °C  When              Minutes over  Defrosts start at
    Milk            6.00        5.10  week 1 Sun 12:42             0  00:00 06:00 12:00 18:00
    Cheese          9.00        6.65  week 1 Thu 09:44             0  01:00 05:00 09:00 13:00 17:00 21:00
    Sandwiches      9.00        7.52  week 1 Sun 10:31             0  02:00 06:00 10:00 14:00 18:00 22:00

    Peak demand: 9.0 kW, over the quarter hour from week 1 Tue 18:30
    Compressors: 30 kW, short of demand for 0 minutes of the 12 weeks

    """

  expect run_on(given, "--step 60 --rounds 0") == CommandResult { stdout }
}

test "a timetable on steps is judged in every condition" with scenarios {
  var given = seasons()
  given.cases = [1, 2, 5, 6, 7].map(index => given.cases[index])
  stdout = """
    NOT RECOMMENDED: no timetable was found that keeps all food within its limit for 12 weeks in each of 4 conditions. This came closest.

    Case        Limit °C  Warmest °C  Condition  When              Minutes over  Defrosts start at
    Yogurt          5.50        6.31  Summer     week 1 Wed 18:42          3168  00:00 06:00 12:00 18:00
    Cheese          8.50        7.15  Dry spell  week 1 Mon 17:28             0  00:45 04:45 08:45 12:45 16:45 20:45
    Fish            3.50        3.24  Dry spell  week 1 Sat 08:51             0  02:20 08:20 14:20 20:20
    Sandwiches      8.50        7.44  Dry spell  week 2 Mon 10:50             0  02:20 06:20 10:20 14:20 18:20 22:20
    Salads          8.50        8.37  Summer     week 1 Tue 07:55             0  03:10 07:10 11:10 15:10 19:10 23:10

    Condition  Store °C  Humidity %  Compressors kW  Minutes short  Minutes over  Peak kW  From
    Usual            21          55              30              0             0     14.3  week 1 Tue 14:45
    Summer           23          60              28              0          3168     16.2  week 2 Sun 14:45
    Dry spell        21          35              30              0             0     12.9  week 1 Mon 14:45
    Winter           19          40              30              0             0     12.1  week 1 Sun 14:45

    Peak demand: 16.2 kW in Summer, over the quarter hour from week 2 Sun 14:45
    Too warm: Yogurt in Summer, for 3,168 minutes.

    """

  expect run_on(given, "--step 5 --rounds 0") == CommandResult { exit_code: 1, stdout }
}

test "the staggered timetable is shown if it has a lower peak over twelve weeks" with scenarios {
  set_time_limit(120s)
  given = Store { ..market(), cases: copy market().cases[6..] }
  stdout = """
    Recommended timetable: all food stays within its limit for 12 weeks.

    Case        Limit °C  Warmest °C  When              Minutes over  Defrosts start at
    Sandwiches      8.00        7.49  week 3 Mon 08:31             0  00:00 04:00 08:00 12:00 16:00 20:00
    Salads          8.00        7.98  week 1 Sun 10:44             0  02:00 06:00 10:00 14:00 18:00 22:00

    Peak demand: 5.8 kW, over the quarter hour from week 1 Sun 10:45
    Compressors: 30 kW, short of demand for 0 minutes of the 12 weeks

    """

  expect run_on(given, "--step 15") == CommandResult { stdout }
}

test "an unsafe staggered timetable is shown if it has the fewest minutes over" with scenarios {
  set_time_limit(120s)
  var given = heaterless_freezer(40.0)
  edit freezer = given.cases[0]
  (freezer.food_limit_c, freezer.heater_kw) = (-22.0, 1.5)
  freezer.defrosts = Rule { per_day: 3, minutes: 30, min_gap_minutes: 60 }
  stdout = """
    NOT RECOMMENDED: no timetable was found that keeps all food within its limit for 12 weeks. This came closest.

    Case     Limit °C  Warmest °C  When              Minutes over  Defrosts start at
    Freezer    -22.00      -21.73  week 1 Sun 08:40          5796  00:00 08:00 16:00

    Peak demand: 3.0 kW, over the quarter hour from week 1 Mon 00:30
    Compressors: 10 kW, short of demand for 0 minutes of the 12 weeks

    """

  expect run_on(given, "") == CommandResult { exit_code: 1, stdout }
}

fn number(digits: Str) -> Int { digits.to_int() else panic("{digits} isn't a number") }

fn day_minute(time: Str) -> Int { number(time[..2]) * 60 + number(time[3..]) }

fn moment(words: [Str]) -> Int {
  ["week", count, day, time] = words else panic("{words} isn't a moment")
  days = ["Mon", "Tue", "Wed", "Thu", "Fri", "Sat", "Sun"].find(day) else panic("{day} isn't a day")
  ((number(count) - 1) * 7 + days) * 1440 + day_minute(time)
}

fn expect_near(printed: Str, exact: F64, half_step: F64) {
  expect printed.to_float() is some(read) and (read - exact).abs() <= half_step + 1e-9
}

test "the printed times keep each rule, and have the printed figures" (seed: u64) with scenarios {
  set_time_limit(120s)
  var rng = random.new(seed)
  expect_true_report(any_store(edit rng), 1, seed)
}

test "times on steps keep each rule, and have the printed figures" (seed: u64) with scenarios {
  set_time_limit(120s)
  var rng = random.new(seed)
  given = any_store(edit rng)
  expect_true_report(given, any_step(given, edit rng), seed)
}

fn expect_true_report(take given: Store, step: Step, seed: u64) {
  for edit case in given.cases { case.name = case.name.replace(" ", "-") }
  printed = run_on(given, "--rounds 1 --seed {seed} --step {step}")
  answer = advice.advise(on_steps(given, step), plants_of(given), 1, seed)

  var total_over = 0
  for index, case in given.cases {
    cells = printed.stdout.lines()[3 + index].words().list()
    starts = cells[8..].map(time => day_minute(time))
    expect cells[0] == case.name and starts.size == case.defrosts.per_day
    for at, start in starts {
      expect start % step == 0
      next = starts.get(at + 1) else starts[0] + 1440
      expect next - (start + case.defrosts.minutes) >= case.defrosts.min_gap_minutes
    }

    expect starts == answer.timetable[index].starts.map(start => Int(start)).sorted()
    expect number(cells[7]) == answer.summaries[0].cases[index].minutes_over
    expect_near(cells[1], case.food_limit_c, 0.005)
    expect_near(cells[2], F64(answer.summaries[0].cases[index].warmest_c), 0.005)
    expect moment(cells[3..7]) == answer.summaries[0].cases[index].warmest_at
    total_over += number(cells[7])
  }

  peak = printed.stdout.lines()[4 + given.cases.size].words().list()
  expect_near(peak[2], F64(answer.summaries[0].peak_kj) / 900.0, 0.05)
  expect moment(peak[9..]) == answer.summaries[0].peak_at

  expect printed.exit_code == if total_over == 0 { 0 } else { 1 }
  expect printed.stdout.starts_with("Recommended") == (total_over == 0)
}

test "each condition's figures are those of a store with just its values" (seed: u64)
    with scenarios {
  set_time_limit(120s)
  var rng = random.new(seed), given = with_any_conditions(any_store(edit rng), 2, edit rng)
  for edit case in given.cases { case.name = case.name.replace(" ", "-") }
  printed = run_on(given, "--rounds 0")
  lines = printed.stdout.lines().map(line => line.words().list())
  (conditions, timetable) = (given.all_conditions(), search.staggered(given.defrost_rules()))
  seen =
    conditions.map(condition => plain.simulate(plant_of(given.under(condition)), timetable, 12))

  for index in 0..given.cases.size {
    (cells, in_each) = (lines[3 + index], seen.map(summary => summary.cases[index]))
    warmest = first_highest(in_each.map(case => case.warmest_c))
    expect_near(cells[2], F64(in_each[warmest].warmest_c), 0.005)
    expect cells[3] == conditions[warmest].name
      and moment(cells[4..8]) == in_each[warmest].warmest_at
    expect number(cells[8]) == in_each.sum(case => case.minutes_over)
  }

  for index, summary in seen {
    cells = lines[5 + given.cases.size + index]
    expect cells[0] == conditions[index].name and number(cells[4]) == summary.minutes_short
    expect number(cells[5]) == summary.cases.sum(case => case.minutes_over)
    expect_near(cells[6], F64(summary.peak_kj) / 900.0, 0.05)
    expect moment(cells[7..]) == summary.peak_at
  }

  (peak, busiest) =
    (lines[9 + given.cases.size], first_highest(seen.map(summary => summary.peak_kj)))
  expect peak[5] == "{conditions[busiest].name}," and moment(peak[11..]) == seen[busiest].peak_at

  warm_count = seen.sum(summary => summary.cases.count(case => case.minutes_over > 0))
  expect printed.stdout.count("Too warm") == warm_count
  expect printed.exit_code == if warm_count == 0 { 0 } else { 1 }
}

fn first_highest(figures: [F32]) -> Int {
  figures.find_where(figure => figures.all(other => other <= figure)) else panic("there are none")
}
