// Which timetable is shown, and whether it's recommended.
import server/scenarios { CommandResult }
import /src/defrosts { Rule }
import /src/main { run_on }
import /src/store { Store }
import /test/samples { cold_room, heaterless_freezer, market, small_market }

test "a safe timetable is recommended" with scenarios {
  var given = small_market(2)
  for edit case in given.cases { case.food_limit_c = 6.0 }
  stdout = """
    Recommended timetable: all food stays within its limit for 12 weeks.

    Case    Limit °C  Warmest °C  When              Minutes over  Defrosts start at
    Milk        6.00        5.10  week 1 Sun 12:42             0  00:00 06:00 12:00 18:00
    Yogurt      6.00        5.16  week 1 Sat 09:41             0  03:00 09:00 15:00 21:00

    Peak demand: 7.4 kW, over the quarter hour from week 1 Sat 09:45
    Compressors: 30 kW, short of demand for 0 minutes of the 12 weeks

    """

  expect run_on(given, "--rounds 0") == CommandResult { stdout }
}

test "a freezer that thaws in its third week isn't recommended" with scenarios {
  stdout = """
    NOT RECOMMENDED: no timetable was found that keeps all food within its limit for 12 weeks. This came closest.

    Case     Limit °C  Warmest °C  When              Minutes over  Defrosts start at
    Freezer    -18.00        0.34  week 4 Mon 00:33         96539  00:00 12:00

    Peak demand: 1.3 kW, over the quarter hour from week 1 Sat 00:15
    Compressors: 10 kW, short of demand for 0 minutes of the 12 weeks
    Warning: Freezer is never clear of frost on the last Sunday, so later weeks may be warmer.

    """

  expect run_on(heaterless_freezer(40.0), "--rounds 0") == CommandResult { exit_code: 1, stdout }
}

test "a cold room whose heavy food warms for weeks isn't recommended" with scenarios {
  stdout = """
    NOT RECOMMENDED: no timetable was found that keeps all food within its limit for 12 weeks. This came closest.

    Case       Limit °C  Warmest °C  When               Minutes over  Defrosts start at
    Cold room      5.00        6.42  week 12 Sun 12:26        100420  00:00 12:00

    Peak demand: 1.5 kW, over the quarter hour from week 1 Mon 00:30
    Compressors: 10 kW, short of demand for 0 minutes of the 12 weeks
    Warning: Cold room never gets down to its setpoint in the last week, so later weeks may be warmer.

    """

  expect run_on(cold_room(), "--rounds 0") == CommandResult { exit_code: 1, stdout }
}

test "a timetable whose first week was lucky isn't recommended" with scenarios {
  var given = market()
  given.cases[0].food_limit_c = 5.2
  given.cases[3].food_limit_c = 4.3
  given.cases[7].food_limit_c = 8.3
  stdout = """
    NOT RECOMMENDED: no timetable was found that keeps all food within its limit for 12 weeks. This came closest.

    Case        Limit °C  Warmest °C  When               Minutes over  Defrosts start at
    Milk            5.20        5.16  week 2 Sun 12:42              0  00:00 06:00 12:00 18:00
    Yogurt          5.00        4.84  week 12 Sun 13:27             0  00:45 06:45 12:45 18:45
    Cheese          8.00        6.68  week 7 Fri 09:44              0  01:00 05:00 09:00 13:00 17:00 21:00
    Fresh meat      4.30        4.24  week 5 Sat 08:52              0  02:15 08:15 14:15 20:15
    Poultry         4.00        4.15  week 5 Sat 09:37            136  03:00 09:00 15:00 21:00
    Fish            3.00        2.97  week 12 Sat 10:16             0  03:45 09:45 15:45 21:45
    Sandwiches      8.00        7.54  week 8 Wed 07:31              0  03:00 07:00 11:00 15:00 19:00 23:00
    Salads          8.30        8.19  week 7 Wed 08:13              0  03:30 07:30 11:30 15:30 19:30 23:30

    Peak demand: 25.6 kW, over the quarter hour from week 8 Mon 08:45
    Compressors: 30 kW, short of demand for 1,354 minutes of the 12 weeks

    """

  expect run_on(given, "--rounds 0") == CommandResult { exit_code: 1, stdout }
}

test "a timetable that only fails on the last Sunday isn't recommended" with scenarios {
  var given = heaterless_freezer(200.0)
  given.cases[0].food_limit_c = -22.0
  stdout = """
    NOT RECOMMENDED: no timetable was found that keeps all food within its limit for 12 weeks. This came closest.

    Case     Limit °C  Warmest °C  When               Minutes over  Defrosts start at
    Freezer    -22.00      -20.99  week 12 Sun 23:59          1412  00:00 12:00

    Peak demand: 1.4 kW, over the quarter hour from week 5 Sat 12:15
    Compressors: 10 kW, short of demand for 0 minutes of the 12 weeks
    Warning: Freezer is never clear of frost on the last Sunday, so later weeks may be warmer.

    """

  expect run_on(given, "--rounds 0") == CommandResult { exit_code: 1, stdout }
}

test "a case that's set above 8 °C gathers no frost, and one at exactly 8 °C does" with scenarios {
  produce = store.Case {
    ..market().cases[2],
    name: "Produce",
    setpoint_c: 9.0,
    food_limit_c: 16.0,
    heater_kw: 3.0,
    defrosts: Rule { per_day: 4, minutes: 30, min_gap_minutes: 120 },
  }

  wine = store.Case {
    ..produce,
    name: "Wine",
    setpoint_c: 12.0,
    blocking_frost_kg: 3.0,
    heater_kw: 0.0,
    defrosts: Rule { per_day: 1, minutes: 20, min_gap_minutes: 120 },
  }

  eggs = store.Case { ..produce, name: "Eggs", setpoint_c: 8.0 }
  given = Store { ..market(), cases: [produce, wine, eggs] }
  stdout = """
    NOT RECOMMENDED: no timetable was found that keeps all food within its limit for 12 weeks. This came closest.

    Case     Limit °C  Warmest °C  When              Minutes over  Defrosts start at
    Produce     16.00       16.05  week 1 Sun 18:37            48  00:00 06:00 12:00 18:00
    Wine        16.00       13.61  week 2 Fri 08:22             0  08:00
    Eggs        16.00       14.45  week 1 Sun 04:38             0  04:00 10:00 16:00 22:00

    Peak demand: 7.0 kW, over the quarter hour from week 1 Mon 12:30
    Compressors: 30 kW, short of demand for 0 minutes of the 12 weeks

    """

  expect run_on(given, "--rounds 0") == CommandResult { exit_code: 1, stdout }
}

test "the staggered timetable is shown if it has a lower peak over twelve weeks" with scenarios {
  set_time_limit(120s)
  given = Store { ..market(), cases: copy market().cases[6..] }
  stdout = """
    Recommended timetable: all food stays within its limit for 12 weeks.

    Case        Limit °C  Warmest °C  When              Minutes over  Defrosts start at
    Sandwiches      8.00        7.49  week 3 Mon 08:31             0  00:00 04:00 08:00 12:00 16:00 20:00
    Salads          8.00        7.98  week 1 Sun 10:44             0  02:00 06:00 10:00 14:00 18:00 22:00

    Peak demand: 5.8 kW, over the quarter hour from week 1 Sun 10:45
    Compressors: 30 kW, short of demand for 0 minutes of the 12 weeks

    """

  expect run_on(given, "--step 15") == CommandResult { stdout }
}

test "an unsafe staggered timetable is shown if it has the fewest minutes over" with scenarios {
  set_time_limit(120s)
  var given = heaterless_freezer(40.0)
  edit freezer = given.cases[0]
  (freezer.food_limit_c, freezer.heater_kw) = (-22.0, 1.5)
  freezer.defrosts = Rule { per_day: 3, minutes: 30, min_gap_minutes: 60 }
  stdout = """
    NOT RECOMMENDED: no timetable was found that keeps all food within its limit for 12 weeks. This came closest.

    Case     Limit °C  Warmest °C  When              Minutes over  Defrosts start at
    Freezer    -22.00      -21.73  week 1 Sun 08:40          5796  00:00 08:00 16:00

    Peak demand: 3.0 kW, over the quarter hour from week 1 Mon 00:30
    Compressors: 10 kW, short of demand for 0 minutes of the 12 weeks

    """

  expect run_on(given, "") == CommandResult { exit_code: 1, stdout }
}

test "defrosts whose gaps fill the day stay evenly spaced in a search" with scenarios {
  set_time_limit(120s)
  whole = market()
  var given = Store { ..whole, compressor_kw: 12.0, cases: [whole.cases[0], whole.cases[2]] }
  for edit case in given.cases { case.food_limit_c += 0.5 }
  given.cases[0].defrosts = Rule { per_day: 4, minutes: 35, min_gap_minutes: 325 }
  given.cases[1].defrosts = Rule { per_day: 6, minutes: 40, min_gap_minutes: 200 }
  stdout = """
    Recommended timetable: all food stays within its limit for 12 weeks.

    Case    Limit °C  Warmest °C  When              Minutes over  Defrosts start at
    Milk        5.50        5.10  week 1 Sun 12:42             0  00:00 06:00 12:00 18:00
    Cheese      8.50        6.57  week 1 Wed 11:26             0  02:42 06:42 10:42 14:42 18:42 22:42

    Peak demand: 6.5 kW, over the quarter hour from week 1 Sat 12:45
    Compressors: 12 kW, short of demand for 0 minutes of the 12 weeks

    """

  expect run_on(given, "--rounds 5 --seed 2") == CommandResult { stdout }
}
