// Start times on steps.
import server/scenarios { CommandResult }
import /src/defrosts { Rule }
import /src/main { run_on }
import /src/store { Condition, Store }
import /test/samples { market, seasons, small_market }

// Five defrosts a day, and seven, don't fall on round times.
fn uneven_market() -> Store {
  whole = market()
  var given = Store { ..whole, cases: [whole.cases[0], whole.cases[2], whole.cases[6]] }
  for index in 0..3 {
    edit case = given.cases[index]
    case.food_limit_c += 1.0
    case.defrosts = Rule { ..case.defrosts, per_day: 5 + index }
  }

  given
}

test "on steps, the staggered timetable is moved back and then judged" with scenarios {
  stdout = """
    NOT RECOMMENDED: no timetable was found that keeps all food within its limit for 12 weeks. This came closest.

    Case        Limit °C  Warmest °C  When               Minutes over  Defrosts start at
    Milk            5.00        5.20  week 7 Sun 12:42            110  00:00 06:00 12:00 18:00
    Yogurt          5.00        4.91  week 3 Sun 13:12              0  00:30 06:30 12:30 18:30
    Cheese          8.00        6.70  week 12 Sat 09:44             0  01:00 05:00 09:00 13:00 17:00 21:00
    Fresh meat      4.00        4.18  week 4 Sat 08:37            218  02:00 08:00 14:00 20:00
    Poultry         4.00        4.11  week 5 Tue 09:37             62  03:00 09:00 15:00 21:00
    Fish            3.00        2.96  week 6 Sat 10:01              0  03:30 09:30 15:30 21:30
    Sandwiches      8.00        7.55  week 10 Fri 07:31             0  03:00 07:00 11:00 15:00 19:00 23:00
    Salads          8.00        8.19  week 5 Wed 08:13            225  03:30 07:30 11:30 15:30 19:30 23:30

    Peak demand: 25.3 kW, over the quarter hour from week 6 Wed 08:30
    Compressors: 30 kW, short of demand for 1,420 minutes of the 12 weeks

    """

  expect run_on(market(), "--step 30 --rounds 0") == CommandResult { exit_code: 1, stdout }
}

test "a step of one minute moves no start" with scenarios {
  stdout = """
    Recommended timetable: all food stays within its limit for 12 weeks.

    Case        Limit °C  Warmest °C  When              Minutes over  Defrosts start at
    Milk            6.00        5.31  week 2 Mon 19:54             0  00:00 04:48 09:36 14:24 19:12
    Cheese          9.00        6.63  week 2 Mon 10:04             0  01:20 05:20 09:20 13:20 17:20 21:20
    Sandwiches      9.00        7.32  week 2 Mon 09:38             0  02:17 05:42 09:07 12:32 15:57 19:22 22:47

    Peak demand: 10.5 kW, over the quarter hour from week 1 Tue 19:45
    Compressors: 30 kW, short of demand for 0 minutes of the 12 weeks

    """

  expect run_on(uneven_market(), "--step 1 --rounds 0") == CommandResult { stdout }
}

test "steps of a quarter hour move each start back by its own amount" with scenarios {
  stdout = """
    Recommended timetable: all food stays within its limit for 12 weeks.

    Case        Limit °C  Warmest °C  When              Minutes over  Defrosts start at
    Milk            6.00        5.36  week 2 Sat 10:12             0  00:00 04:45 09:30 14:15 19:00
    Cheese          9.00        6.65  week 2 Sat 09:59             0  01:15 05:15 09:15 13:15 17:15 21:15
    Sandwiches      9.00        7.56  week 1 Sat 09:31             0  02:15 05:30 09:00 12:30 15:45 19:15 22:45

    Peak demand: 9.4 kW, over the quarter hour from week 1 Mon 19:45
    Compressors: 30 kW, short of demand for 0 minutes of the 12 weeks

    """

  expect run_on(uneven_market(), "--step 15 --rounds 0") == CommandResult { stdout }
}

test "defrosts that start on the hour keep their lengths" with scenarios {
  var given = uneven_market()
  given.cases[0].defrosts = market().cases[0].defrosts
  given.cases[2].defrosts = market().cases[6].defrosts
  stdout = """
    Recommended timetable: all food stays within its limit for 12 weeks.

    Case        Limit °C  Warmest °C  When              Minutes over  Defrosts start at
    Milk            6.00        5.10  week 1 Sun 12:42             0  00:00 06:00 12:00 18:00
    Cheese          9.00        6.65  week 1 Thu 09:44             0  01:00 05:00 09:00 13:00 17:00 21:00
    Sandwiches      9.00        7.52  week 1 Sun 10:31             0  02:00 06:00 10:00 14:00 18:00 22:00

    Peak demand: 9.0 kW, over the quarter hour from week 1 Tue 18:30
    Compressors: 30 kW, short of demand for 0 minutes of the 12 weeks

    """

  expect run_on(given, "--step 60 --rounds 0") == CommandResult { stdout }
}

test "a timetable on steps is judged in every condition" with scenarios {
  var given = seasons()
  given.cases = [1, 2, 5, 6, 7].map(index => given.cases[index])
  stdout = """
    NOT RECOMMENDED: no timetable was found that keeps all food within its limit for 12 weeks in each of 4 conditions. This came closest.

    Case        Limit °C  Warmest °C  Condition  When              Minutes over  Defrosts start at
    Yogurt          5.50        6.31  Summer     week 1 Wed 18:42          3168  00:00 06:00 12:00 18:00
    Cheese          8.50        7.15  Dry spell  week 1 Mon 17:28             0  00:45 04:45 08:45 12:45 16:45 20:45
    Fish            3.50        3.24  Dry spell  week 1 Sat 08:51             0  02:20 08:20 14:20 20:20
    Sandwiches      8.50        7.44  Dry spell  week 2 Mon 10:50             0  02:20 06:20 10:20 14:20 18:20 22:20
    Salads          8.50        8.37  Summer     week 1 Tue 07:55             0  03:10 07:10 11:10 15:10 19:10 23:10

    Condition  Store °C  Humidity %  Compressors kW  Minutes short  Minutes over  Peak kW  From
    Usual            21          55              30              0             0     14.3  week 1 Tue 14:45
    Summer           23          60              28              0          3168     16.2  week 2 Sun 14:45
    Dry spell        21          35              30              0             0     12.9  week 1 Mon 14:45
    Winter           19          40              30              0             0     12.1  week 1 Sun 14:45

    Peak demand: 16.2 kW in Summer, over the quarter hour from week 2 Sun 14:45
    Too warm: Yogurt in Summer, for 3,168 minutes.

    """

  expect run_on(given, "--step 5 --rounds 0") == CommandResult { exit_code: 1, stdout }
}

test "a search on steps finds times that suit a warmer condition" with scenarios {
  set_time_limit(120s)
  var given = Store { ..small_market(2), temperature_c: 17.0, compressor_kw: 12.0 }
  given.conditions = [Condition { name: "Warm", temperature_c: 21.0 }]
  stdout = """
    Recommended timetable: all food stays within its limit for 12 weeks in each of 2 conditions.

    Case    Limit °C  Warmest °C  Condition  When              Minutes over  Defrosts start at
    Milk        5.00        4.97  Warm       week 1 Sun 12:42             0  00:00 06:00 12:00 17:55
    Yogurt      5.00        4.75  Warm       week 1 Sun 13:02             0  00:15 06:15 12:20 18:15

    Condition  Store °C  Humidity %  Compressors kW  Minutes short  Minutes over  Peak kW  From
    Usual            17          55              12              0             0      6.4  week 1 Mon 13:00
    Warm             21          55              12              0             0      7.3  week 1 Mon 13:15

    Peak demand: 7.3 kW in Warm, over the quarter hour from week 1 Mon 13:15

    """

  expect run_on(given, "--rounds 3 --seed 7 --step 5") == CommandResult { stdout }
}
