// Runs the real main on a simulated machine. The tests here are of its command line, and those of
// its answers are in src/command/, by subject.
import json
import random
import server/scenarios { CommandResult, run_command }
import ./defrosts { Rule }
import ./plain
import ./search
import ./store { Condition, Store }
import /test/samples {
  any_step, any_store, cold_room, heaterless_freezer, market, on_steps, plant_of, plants_of,
  small_market, too_little_defrosting, with_any_conditions,
}

pub fn run_on(given: Store, options: Str) -> CommandResult {
  var outcome = CommandResult {}
  scenarios.run(main, autostart: false, files: [("store.json", json.encode(given))], () => {
    outcome = run_command("store.json {options}")
  })

  outcome
}

pub fn run_with_input(input: Str, options: Str) -> CommandResult {
  var outcome = CommandResult {}
  scenarios.run(main, autostart: false, () => {
    outcome = run_command("- {options}", input: input)
  })

  outcome
}

test "a safe timetable is recommended" with scenarios {
  var given = small_market(2)
  for edit case in given.cases { case.food_limit_c = 6.0 }
  stdout = """
    Recommended timetable: all food stays within its limit for 12 weeks.

    Case    Limit °C  Warmest °C  When              Minutes over  Defrosts start at
    Milk        6.00        5.10  week 1 Sun 12:42             0  00:00 06:00 12:00 18:00
    Yogurt      6.00        5.16  week 1 Sat 09:41             0  03:00 09:00 15:00 21:00

    Peak demand: 7.4 kW, over the quarter hour from week 1 Sat 09:45
    Compressors: 30 kW, short of demand for 0 minutes of the 12 weeks

    """

  expect run_on(given, "--rounds 0") == CommandResult { stdout }
}

test "a freezer that thaws in its third week isn't recommended" with scenarios {
  stdout = """
    NOT RECOMMENDED: no timetable was found that keeps all food within its limit for 12 weeks. This came closest.

    Case     Limit °C  Warmest °C  When              Minutes over  Defrosts start at
    Freezer    -18.00        0.34  week 4 Mon 00:33         96539  00:00 12:00

    Peak demand: 1.3 kW, over the quarter hour from week 1 Sat 00:15
    Compressors: 10 kW, short of demand for 0 minutes of the 12 weeks
    Warning: Freezer is never clear of frost on the last Sunday, so later weeks may be warmer.

    """

  expect run_on(heaterless_freezer(40.0), "--rounds 0") == CommandResult { exit_code: 1, stdout }
}

test "a cold room whose heavy food warms for weeks isn't recommended" with scenarios {
  stdout = """
    NOT RECOMMENDED: no timetable was found that keeps all food within its limit for 12 weeks. This came closest.

    Case       Limit °C  Warmest °C  When               Minutes over  Defrosts start at
    Cold room      5.00        6.42  week 12 Sun 12:26        100420  00:00 12:00

    Peak demand: 1.5 kW, over the quarter hour from week 1 Mon 00:30
    Compressors: 10 kW, short of demand for 0 minutes of the 12 weeks
    Warning: Cold room never gets down to its setpoint in the last week, so later weeks may be warmer.

    """

  expect run_on(cold_room(), "--rounds 0") == CommandResult { exit_code: 1, stdout }
}

test "a timetable whose first week was lucky isn't recommended" with scenarios {
  var given = market()
  given.cases[0].food_limit_c = 5.2
  given.cases[3].food_limit_c = 4.3
  given.cases[7].food_limit_c = 8.3
  stdout = """
    NOT RECOMMENDED: no timetable was found that keeps all food within its limit for 12 weeks. This came closest.

    Case        Limit °C  Warmest °C  When               Minutes over  Defrosts start at
    Milk            5.20        5.16  week 2 Sun 12:42              0  00:00 06:00 12:00 18:00
    Yogurt          5.00        4.84  week 12 Sun 13:27             0  00:45 06:45 12:45 18:45
    Cheese          8.00        6.68  week 7 Fri 09:44              0  01:00 05:00 09:00 13:00 17:00 21:00
    Fresh meat      4.30        4.24  week 5 Sat 08:52              0  02:15 08:15 14:15 20:15
    Poultry         4.00        4.15  week 5 Sat 09:37            136  03:00 09:00 15:00 21:00
    Fish            3.00        2.97  week 12 Sat 10:16             0  03:45 09:45 15:45 21:45
    Sandwiches      8.00        7.54  week 8 Wed 07:31              0  03:00 07:00 11:00 15:00 19:00 23:00
    Salads          8.30        8.19  week 7 Wed 08:13              0  03:30 07:30 11:30 15:30 19:30 23:30

    Peak demand: 25.6 kW, over the quarter hour from week 8 Mon 08:45
    Compressors: 30 kW, short of demand for 1,354 minutes of the 12 weeks

    """

  expect run_on(given, "--rounds 0") == CommandResult { exit_code: 1, stdout }
}

test "a timetable that only fails on the last Sunday isn't recommended" with scenarios {
  var given = heaterless_freezer(200.0)
  given.cases[0].food_limit_c = -22.0
  stdout = """
    NOT RECOMMENDED: no timetable was found that keeps all food within its limit for 12 weeks. This came closest.

    Case     Limit °C  Warmest °C  When               Minutes over  Defrosts start at
    Freezer    -22.00      -20.99  week 12 Sun 23:59          1412  00:00 12:00

    Peak demand: 1.4 kW, over the quarter hour from week 5 Sat 12:15
    Compressors: 10 kW, short of demand for 0 minutes of the 12 weeks
    Warning: Freezer is never clear of frost on the last Sunday, so later weeks may be warmer.

    """

  expect run_on(given, "--rounds 0") == CommandResult { exit_code: 1, stdout }
}

test "a case that's set above 8 °C gathers no frost, and one at exactly 8 °C does" with scenarios {
  produce = store.Case {
    ..market().cases[2],
    name: "Produce",
    setpoint_c: 9.0,
    food_limit_c: 16.0,
    heater_kw: 3.0,
    defrosts: Rule { per_day: 4, minutes: 30, min_gap_minutes: 120 },
  }

  wine = store.Case {
    ..produce,
    name: "Wine",
    setpoint_c: 12.0,
    blocking_frost_kg: 3.0,
    heater_kw: 0.0,
    defrosts: Rule { per_day: 1, minutes: 20, min_gap_minutes: 120 },
  }

  eggs = store.Case { ..produce, name: "Eggs", setpoint_c: 8.0 }
  given = Store { ..market(), cases: [produce, wine, eggs] }
  stdout = """
    NOT RECOMMENDED: no timetable was found that keeps all food within its limit for 12 weeks. This came closest.

    Case     Limit °C  Warmest °C  When              Minutes over  Defrosts start at
    Produce     16.00       16.05  week 1 Sun 18:37            48  00:00 06:00 12:00 18:00
    Wine        16.00       13.61  week 2 Fri 08:22             0  08:00
    Eggs        16.00       14.45  week 1 Sun 04:38             0  04:00 10:00 16:00 22:00

    Peak demand: 7.0 kW, over the quarter hour from week 1 Mon 12:30
    Compressors: 30 kW, short of demand for 0 minutes of the 12 weeks

    """

  expect run_on(given, "--rounds 0") == CommandResult { exit_code: 1, stdout }
}

test "a condition's name can't send control characters to the terminal" with scenarios {
  var given = small_market(1)
  given.conditions = [Condition { name: "a\u{1b}[2J\nb", temperature_c: 30.0 }]
  given.cases[0].defrosts = too_little_defrosting
  output = run_on(given, "--rounds 0").stdout
  expect output.count("[2J") == 5 and not output.contains("\u{1b}") and not output.contains("\nb")
}

test "a case's name can't send control characters to the terminal" with scenarios {
  var given = small_market(1)
  given.cases[0].name = "a\u{1b}[2J\nb"
  given.cases[0].defrosts = too_little_defrosting
  output = run_on(given, "--rounds 0").stdout
  expect output.contains("Warning") and not output.contains("\u{1b}") and not output.contains("\nb")
}

test "a missing file, bad JSON and a bad option exit with 2" with scenarios {
  scenarios.run(main, autostart: false, () => {
    expect run_command("x")
      == CommandResult { exit_code: 2, stderr: "defrost: \"x\": no such file or folder\n" }
    expect run_command("-", input: "\{}")
      == CommandResult { exit_code: 2, stderr: "defrost: \"temperature_c\": is needed\n" }
    expect run_command("x --rounds=-1").exit_code == 2
    expect run_command("--help").stdout.contains("usage")
  })
}

test "the staggered timetable is shown if it has a lower peak over twelve weeks" with scenarios {
  set_time_limit(120s)
  given = Store { ..market(), cases: copy market().cases[6..] }
  stdout = """
    Recommended timetable: all food stays within its limit for 12 weeks.

    Case        Limit °C  Warmest °C  When              Minutes over  Defrosts start at
    Sandwiches      8.00        7.49  week 3 Mon 08:31             0  00:00 04:00 08:00 12:00 16:00 20:00
    Salads          8.00        7.98  week 1 Sun 10:44             0  02:00 06:00 10:00 14:00 18:00 22:00

    Peak demand: 5.8 kW, over the quarter hour from week 1 Sun 10:45
    Compressors: 30 kW, short of demand for 0 minutes of the 12 weeks

    """

  expect run_on(given, "--step 15") == CommandResult { stdout }
}

test "an unsafe staggered timetable is shown if it has the fewest minutes over" with scenarios {
  set_time_limit(120s)
  var given = heaterless_freezer(40.0)
  edit freezer = given.cases[0]
  (freezer.food_limit_c, freezer.heater_kw) = (-22.0, 1.5)
  freezer.defrosts = Rule { per_day: 3, minutes: 30, min_gap_minutes: 60 }
  stdout = """
    NOT RECOMMENDED: no timetable was found that keeps all food within its limit for 12 weeks. This came closest.

    Case     Limit °C  Warmest °C  When              Minutes over  Defrosts start at
    Freezer    -22.00      -21.73  week 1 Sun 08:40          5796  00:00 08:00 16:00

    Peak demand: 3.0 kW, over the quarter hour from week 1 Mon 00:30
    Compressors: 10 kW, short of demand for 0 minutes of the 12 weeks

    """

  expect run_on(given, "") == CommandResult { exit_code: 1, stdout }
}

fn number(digits: Str) -> Int { digits.to_int() else panic("{digits} isn't a number") }

fn day_minute(time: Str) -> Int { number(time[..2]) * 60 + number(time[3..]) }

fn moment(words: [Str]) -> Int {
  ["week", count, day, time] = words else panic("{words} isn't a moment")
  days = ["Mon", "Tue", "Wed", "Thu", "Fri", "Sat", "Sun"].find(day) else panic("{day} isn't a day")
  ((number(count) - 1) * 7 + days) * 1440 + day_minute(time)
}

fn expect_near(printed: Str, exact: F64, half_step: F64) {
  expect printed.to_float() is some(read) and (read - exact).abs() <= half_step + 1e-9
}

test "the printed times keep each rule, and have the printed figures" (seed: u64) with scenarios {
  set_time_limit(120s)
  var rng = random.new(seed)
  expect_true_report(any_store(edit rng), 1, seed)
}

test "times on steps keep each rule, and have the printed figures" (seed: u64) with scenarios {
  set_time_limit(120s)
  var rng = random.new(seed)
  given = any_store(edit rng)
  expect_true_report(given, any_step(given, edit rng), seed)
}

fn expect_true_report(take given: Store, step: Step, seed: u64) {
  for edit case in given.cases { case.name = case.name.replace(" ", "-") }
  printed = run_on(given, "--rounds 1 --seed {seed} --step {step}")
  answer = advice.advise(on_steps(given, step), plants_of(given), 1, seed)

  var total_over = 0
  for index, case in given.cases {
    cells = printed.stdout.lines()[3 + index].words().list()
    starts = cells[8..].map(time => day_minute(time))
    expect cells[0] == case.name and starts.size == case.defrosts.per_day
    for at, start in starts {
      expect start % step == 0
      next = starts.get(at + 1) else starts[0] + 1440
      expect next - (start + case.defrosts.minutes) >= case.defrosts.min_gap_minutes
    }

    expect starts == answer.timetable[index].starts.map(start => Int(start)).sorted()
    expect number(cells[7]) == answer.summaries[0].cases[index].minutes_over
    expect_near(cells[1], case.food_limit_c, 0.005)
    expect_near(cells[2], F64(answer.summaries[0].cases[index].warmest_c), 0.005)
    expect moment(cells[3..7]) == answer.summaries[0].cases[index].warmest_at
    total_over += number(cells[7])
  }

  peak = printed.stdout.lines()[4 + given.cases.size].words().list()
  expect_near(peak[2], F64(answer.summaries[0].peak_kj) / 900.0, 0.05)
  expect moment(peak[9..]) == answer.summaries[0].peak_at

  expect printed.exit_code == if total_over == 0 { 0 } else { 1 }
  expect printed.stdout.starts_with("Recommended") == (total_over == 0)
}

test "each condition's figures are those of a store with just its values" (seed: u64)
    with scenarios {
  set_time_limit(120s)
  var rng = random.new(seed), given = with_any_conditions(any_store(edit rng), 2, edit rng)
  for edit case in given.cases { case.name = case.name.replace(" ", "-") }
  printed = run_on(given, "--rounds 0")
  lines = printed.stdout.lines().map(line => line.words().list())
  (conditions, timetable) = (given.all_conditions(), search.staggered(given.defrost_rules()))
  seen =
    conditions.map(condition => plain.simulate(plant_of(given.under(condition)), timetable, 12))

  for index in 0..given.cases.size {
    (cells, in_each) = (lines[3 + index], seen.map(summary => summary.cases[index]))
    warmest = first_highest(in_each.map(case => case.warmest_c))
    expect_near(cells[2], F64(in_each[warmest].warmest_c), 0.005)
    expect cells[3] == conditions[warmest].name
      and moment(cells[4..8]) == in_each[warmest].warmest_at
    expect number(cells[8]) == in_each.sum(case => case.minutes_over)
  }

  for index, summary in seen {
    cells = lines[5 + given.cases.size + index]
    expect cells[0] == conditions[index].name and number(cells[4]) == summary.minutes_short
    expect number(cells[5]) == summary.cases.sum(case => case.minutes_over)
    expect_near(cells[6], F64(summary.peak_kj) / 900.0, 0.05)
    expect moment(cells[7..]) == summary.peak_at
  }

  (peak, busiest) =
    (lines[9 + given.cases.size], first_highest(seen.map(summary => summary.peak_kj)))
  expect peak[5] == "{conditions[busiest].name}," and moment(peak[11..]) == seen[busiest].peak_at

  warm_count = seen.sum(summary => summary.cases.count(case => case.minutes_over > 0))
  expect printed.stdout.count("Too warm") == warm_count
  expect printed.exit_code == if warm_count == 0 { 0 } else { 1 }
}

fn first_highest(figures: [F32]) -> Int {
  figures.find_where(figure => figures.all(other => other <= figure)) else panic("there are none")
}
