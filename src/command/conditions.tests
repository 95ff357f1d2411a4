// Stores that name conditions.
import json
import server/scenarios { CommandResult }
import /src/main { run_on }
import /src/store { Condition, Store }
import /src/week { ChangedHours }
import /test/samples { heaterless_freezer, market, seasons }

fn yogurt_alone() -> Store {
  yogurt = store.Case { ..market().cases[1], food_limit_c: 6.0 }
  Store { ..market(), compressor_kw: 5.0, cases: [yogurt] }
}

test "each condition is judged, and the report says where food is too warm" with scenarios {
  given = seasons()
  stdout = """
    NOT RECOMMENDED: no timetable was found that keeps all food within its limit for 12 weeks in each of 4 conditions. This came closest.

    Case        Limit °C  Warmest °C  Condition  When              Minutes over  Defrosts start at
    Milk            5.50        5.37  Dry spell  week 5 Thu 18:40             0  00:00 06:00 12:00 18:00
    Yogurt          5.50        6.39  Summer     week 2 Tue 19:27          3827  00:45 06:45 12:45 18:45
    Cheese          8.50        7.16  Dry spell  week 6 Thu 17:43             0  01:00 05:00 09:00 13:00 17:00 21:00
    Fresh meat      4.50        4.38  Dry spell  week 6 Thu 08:51             0  02:15 08:15 14:15 20:15
    Poultry         4.50        4.21  Dry spell  week 4 Sat 21:36             0  03:00 09:00 15:00 21:00
    Fish            3.50        3.25  Dry spell  week 6 Thu 10:16             0  03:45 09:45 15:45 21:45
    Sandwiches      8.50        7.64  Summer     week 4 Mon 07:32             0  03:00 07:00 11:00 15:00 19:00 23:00
    Salads          8.50        8.40  Summer     week 2 Tue 08:15             0  03:30 07:30 11:30 15:30 19:30 23:30

    Condition  Store °C  Humidity %  Compressors kW  Minutes short  Minutes over  Peak kW  From
    Usual            21          55              30           1354             0     25.6  week 8 Mon 08:45
    Summer           23          60              28           7998          3819     29.7  week 1 Sat 08:45
    Dry spell        21          35              30           1080             8     22.2  week 7 Fri 08:45
    Winter           19          40              30            691             0     21.7  week 6 Sat 08:45

    Peak demand: 29.7 kW in Summer, over the quarter hour from week 1 Sat 08:45
    Too warm: Yogurt in Summer, for 3,819 minutes.
    Too warm: Yogurt in Dry spell, for 8 minutes.

    """

  expect run_on(given, "--rounds 0") == CommandResult { exit_code: 1, stdout }
}

test "a condition may change only the hours, the compressors or the air" with scenarios {
  var given = Store {
    ..market(),
    compressor_kw: 12.0,
    cases: [market().cases[0], market().cases[2]],
  }

  for edit case in given.cases { case.food_limit_c += 1.0 }
  given.conditions = [
    Condition {
      name: "Christmas",
      opening_hours: ChangedHours { saturday: "06:00-02:00", sunday: "08:00-22:00" },
    },
    Condition { name: "One compressor out", compressor_kw: 7.5 },
    Condition { name: "Warm", temperature_c: 22.5 },
  ]

  stdout = """
    Recommended timetable: all food stays within its limit for 12 weeks in each of 4 conditions.

    Case    Limit °C  Warmest °C  Condition           When              Minutes over  Defrosts start at
    Milk        6.00        5.18  One compressor out  week 3 Sun 12:44             0  00:00 06:00 12:00 18:00
    Cheese      9.00        6.90  Warm                week 1 Sun 10:45             0  02:00 06:00 10:00 14:00 18:00 22:00

    Condition           Store °C  Humidity %  Compressors kW  Minutes short  Minutes over  Peak kW  From
    Usual                     21          55              12              0             0      7.2  week 1 Mon 18:45
    Christmas                 21          55              12              0             0      7.2  week 1 Tue 18:45
    One compressor out        21          55             7.5          35088             0      9.8  week 1 Mon 18:45
    Warm                    22.5          55              12              0             0      7.7  week 1 Mon 18:45

    Peak demand: 9.8 kW in One compressor out, over the quarter hour from week 1 Mon 18:45

    """

  expect run_on(given, "--rounds 0") == CommandResult { stdout }
}

test "a freezer that only thaws in damp weather isn't recommended" with scenarios {
  var given = Store { ..heaterless_freezer(40.0), humidity_percent: 0.0 }
  given.conditions = [
    Condition { name: "Damp", humidity_percent: 55.0 },
    Condition { name: "Cool", temperature_c: 19.0 },
  ]

  stdout = """
    NOT RECOMMENDED: no timetable was found that keeps all food within its limit for 12 weeks in each of 3 conditions. This came closest.

    Case     Limit °C  Warmest °C  Condition  When              Minutes over  Defrosts start at
    Freezer    -18.00        0.34  Damp       week 4 Mon 00:33         96539  00:00 12:00

    Condition  Store °C  Humidity %  Compressors kW  Minutes short  Minutes over  Peak kW  From
    Usual            21           0              10              0             0      1.2  week 1 Wed 13:00
    Damp             21          55              10              0         96539      1.3  week 1 Sat 00:15
    Cool             19           0              10              0             0      1.0  week 1 Mon 00:15

    Peak demand: 1.3 kW in Damp, over the quarter hour from week 1 Sat 00:15
    Too warm: Freezer in Damp, for 96,539 minutes.
    Warning: Freezer is never clear of frost on the last Sunday in Damp, so later weeks may be warmer.

    """

  expect run_on(given, "--rounds 0") == CommandResult { exit_code: 1, stdout }
}

test "tied warmest moments and peaks go to the first condition" with scenarios {
  given = Store { ..yogurt_alone(), conditions: [Condition { name: "As ever" }] }
  stdout = """
    Recommended timetable: all food stays within its limit for 12 weeks in each of 2 conditions.

    Case    Limit °C  Warmest °C  Condition  When              Minutes over  Defrosts start at
    Yogurt      6.00        4.94  Usual      week 1 Sun 12:42             0  00:00 06:00 12:00 18:00

    Condition  Store °C  Humidity %  Compressors kW  Minutes short  Minutes over  Peak kW  From
    Usual            21          55               5              0             0      3.8  week 1 Sun 12:45
    As ever          21          55               5              0             0      3.8  week 1 Sun 12:45

    Peak demand: 3.8 kW in Usual, over the quarter hour from week 1 Sun 12:45

    """

  expect run_on(given, "--rounds 0") == CommandResult { stdout }
}

test "an empty list of conditions leaves them out of the report" with scenarios {
  given = yogurt_alone()
  expect json.encode(given).contains(`"conditions":[]`)
  stdout = """
    Recommended timetable: all food stays within its limit for 12 weeks.

    Case    Limit °C  Warmest °C  When              Minutes over  Defrosts start at
    Yogurt      6.00        4.94  week 1 Sun 12:42             0  00:00 06:00 12:00 18:00

    Peak demand: 3.8 kW, over the quarter hour from week 1 Sun 12:45
    Compressors: 5 kW, short of demand for 0 minutes of the 12 weeks

    """

  expect run_on(given, "--rounds 0") == CommandResult { stdout }
}
