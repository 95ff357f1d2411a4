// Reads the report back, to see that it has the simulation's figures and is safe for a terminal.
import random
import server/scenarios { CommandResult }
import /src/advice
import /src/defrosts { Step }
import /src/main { run_on }
import /src/plain
import /src/search
import /src/store { Condition, Store }
import /test/samples {
  any_step, any_store, on_steps, plant_of, plants_of, small_market, too_little_defrosting,
  with_any_conditions,
}

fn number(digits: Str) -> Int { digits.to_int() else panic("{digits} isn't a number") }

fn day_minute(time: Str) -> Int { number(time[..2]) * 60 + number(time[3..]) }

fn moment(words: [Str]) -> Int {
  ["week", count, day, time] = words else panic("{words} isn't a moment")
  days = ["Mon", "Tue", "Wed", "Thu", "Fri", "Sat", "Sun"].find(day) else panic("{day} isn't a day")
  ((number(count) - 1) * 7 + days) * 1440 + day_minute(time)
}

fn first_highest(figures: [F32]) -> Int {
  figures.find_where(figure => figures.all(other => other <= figure)) else panic("there are none")
}

fn expect_near(printed: Str, exact: F64, half_step: F64) {
  expect printed.to_float() is some(read) and (read - exact).abs() <= half_step + 1e-9
}

fn expect_true_report(take given: Store, step: Step, seed: u64) {
  for edit case in given.cases { case.name = case.name.replace(" ", "-") }
  printed = run_on(given, "--rounds 1 --seed {seed} --step {step}")
  answer = advice.advise(on_steps(given, step), plants_of(given), 1, seed)

  var total_over = 0
  for index, case in given.cases {
    cells = printed.stdout.lines()[3 + index].words().list()
    starts = cells[8..].map(time => day_minute(time))
    expect cells[0] == case.name and starts.size == case.defrosts.per_day
    for at, start in starts {
      expect start % step == 0
      next = starts.get(at + 1) else starts[0] + 1440
      expect next - (start + case.defrosts.minutes) >= case.defrosts.min_gap_minutes
    }

    expect starts == answer.timetable[index].starts.map(start => Int(start)).sorted()
    expect number(cells[7]) == answer.summaries[0].cases[index].minutes_over
    expect_near(cells[1], case.food_limit_c, 0.005)
    expect_near(cells[2], F64(answer.summaries[0].cases[index].warmest_c), 0.005)
    expect moment(cells[3..7]) == answer.summaries[0].cases[index].warmest_at
    total_over += number(cells[7])
  }

  peak = printed.stdout.lines()[4 + given.cases.size].words().list()
  expect_near(peak[2], F64(answer.summaries[0].peak_kj) / 900.0, 0.05)
  expect moment(peak[9..]) == answer.summaries[0].peak_at

  expect printed.exit_code == if total_over == 0 { 0 } else { 1 }
  expect printed.stdout.starts_with("Recommended") == (total_over == 0)
}

test "the printed times keep each rule, and have the printed figures" (seed: u64) with scenarios {
  set_time_limit(120s)
  var rng = random.new(seed)
  expect_true_report(any_store(edit rng), 1, seed)
}

test "times on steps keep each rule, and have the printed figures" (seed: u64) with scenarios {
  set_time_limit(120s)
  var rng = random.new(seed)
  given = any_store(edit rng)
  expect_true_report(given, any_step(given, edit rng), seed)
}

test "each condition's figures are those of a store with just its values" (seed: u64)
    with scenarios {
  set_time_limit(120s)
  var rng = random.new(seed), given = with_any_conditions(any_store(edit rng), 2, edit rng)
  for edit case in given.cases { case.name = case.name.replace(" ", "-") }
  printed = run_on(given, "--rounds 0")
  lines = printed.stdout.lines().map(line => line.words().list())
  (conditions, timetable) = (given.all_conditions(), search.staggered(given.defrost_rules()))
  seen =
    conditions.map(condition => plain.simulate(plant_of(given.under(condition)), timetable, 12))

  for index in 0..given.cases.size {
    (cells, in_each) = (lines[3 + index], seen.map(summary => summary.cases[index]))
    warmest = first_highest(in_each.map(case => case.warmest_c))
    expect_near(cells[2], F64(in_each[warmest].warmest_c), 0.005)
    expect cells[3] == conditions[warmest].name
      and moment(cells[4..8]) == in_each[warmest].warmest_at
    expect number(cells[8]) == in_each.sum(case => case.minutes_over)
  }

  for index, summary in seen {
    cells = lines[5 + given.cases.size + index]
    expect cells[0] == conditions[index].name and number(cells[4]) == summary.minutes_short
    expect number(cells[5]) == summary.cases.sum(case => case.minutes_over)
    expect_near(cells[6], F64(summary.peak_kj) / 900.0, 0.05)
    expect moment(cells[7..]) == summary.peak_at
  }

  (peak, busiest) =
    (lines[9 + given.cases.size], first_highest(seen.map(summary => summary.peak_kj)))
  expect peak[5] == "{conditions[busiest].name}," and moment(peak[11..]) == seen[busiest].peak_at

  warm_count = seen.sum(summary => summary.cases.count(case => case.minutes_over > 0))
  expect printed.stdout.count("Too warm") == warm_count
  expect printed.exit_code == if warm_count == 0 { 0 } else { 1 }
}

test "a case's name can't send control characters to the terminal" with scenarios {
  var given = small_market(1)
  given.cases[0].name = "a\u{1b}[2J\nb"
  given.cases[0].defrosts = too_little_defrosting
  output = run_on(given, "--rounds 0").stdout
  expect output.contains("Warning") and not output.contains("\u{1b}") and not output.contains("\nb")
}

test "a condition's name can't send control characters to the terminal" with scenarios {
  var given = small_market(1)
  given.conditions = [Condition { name: "a\u{1b}[2J\nb", temperature_c: 30.0 }]
  given.cases[0].defrosts = too_little_defrosting
  output = run_on(given, "--rounds 0").stdout
  expect output.count("[2J") == 5 and not output.contains("\u{1b}") and not output.contains("\nb")
}

test "names that differ by a zero-width space are accepted, and print alike" with scenarios {
  var given = small_market(2)
  for edit case in given.cases { case.food_limit_c = 6.0 }
  given.cases[1].name = "Milk\u{200b}"
  stdout = """
    Recommended timetable: all food stays within its limit for 12 weeks.

    Case  Limit °C  Warmest °C  When              Minutes over  Defrosts start at
    Milk      6.00        5.10  week 1 Sun 12:42             0  00:00 06:00 12:00 18:00
    Milk\u{200b}      6.00        5.16  week 1 Sat 09:41             0  03:00 09:00 15:00 21:00

    Peak demand: 7.4 kW, over the quarter hour from week 1 Sat 09:45
    Compressors: 30 kW, short of demand for 0 minutes of the 12 weeks

    """

  expect run_on(given, "--rounds 0") == CommandResult { stdout }
}
