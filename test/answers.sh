#!/bin/sh
# Answers that mustn't change, from one version to the next or with the number of cores.
. "$(dirname "$0")/common.sh"

expect_answer() {
  expected_sum=$1
  shift
  expect_exit "$@"
  if [ "$(cksum < out)" != "$expected_sum" ]; then
    echo "$*: the answer has changed"
    exit 1
  fi
}

# A timetable that lasts as it is, is kept.
with_limits_moved 1 < "$market" > roomy.json
expect_exit 0 "$PROGRAM" roomy.json
diff - out << 'END'
Recommended timetable: all food stays within its limit for 12 weeks.

Case        Limit °C  Warmest °C  When               Minutes over  Defrosts start at
Milk            6.00        5.17  week 2 Sun 12:47              0  06:00 12:05 18:00 23:27
Yogurt          6.00        4.94  week 10 Sun 13:09             0  00:45 06:29 12:27 18:45
Cheese          9.00        6.77  week 4 Sat 09:44              0  01:01 05:00 09:00 13:00 17:00 21:00
Fresh meat      5.00        4.09  week 10 Sun 12:31             0  05:54 11:54 17:48 23:37
Poultry         5.00        4.09  week 4 Sat 09:36              0  02:45 08:59 14:59 19:52
Fish            4.00        2.98  week 2 Sat 10:16              0  03:45 09:45 15:45 21:55
Sandwiches      9.00        7.53  week 11 Thu 07:31             0  03:00 07:00 11:00 15:00 19:05 23:36
Salads          9.00        8.18  week 9 Mon 07:53              0  03:10 07:10 11:10 15:10 19:10 23:10

Peak demand: 25.0 kW, over the quarter hour from week 7 Sun 10:15
Compressors: 30 kW, short of demand for 1,463 minutes of the 12 weeks
END

# So is one that fails in its first week.
sed '/"setpoint_c": 3, "food_limit_c": 8, "cooling_kw": 4,/s/: 8,/: 4.5,/' "$market" > cheese.json
expect_exit 1 "$PROGRAM" cheese.json --rounds 50
diff - out << 'END'
NOT RECOMMENDED: no timetable was found that keeps all food within its limit for 12 weeks. This came closest.

Case        Limit °C  Warmest °C  When               Minutes over  Defrosts start at
Milk            5.00        5.15  week 11 Sun 12:36           158  05:50 11:54 17:54 23:54
Yogurt          5.00        4.84  week 9 Sun 13:27              0  00:45 06:45 12:45 18:45
Cheese          4.50        6.74  week 4 Sat 09:40          59627  00:57 04:56 08:56 12:52 16:56 22:11
Fresh meat      4.00        4.11  week 3 Sun 11:56             19  05:19 11:19 17:19 23:19
Poultry         4.00        4.14  week 1 Sat 10:03             81  03:26 09:26 15:35 21:26
Fish            3.00        2.96  week 2 Thu 08:39              0  02:23 08:08 14:26 20:11
Sandwiches      8.00        7.43  week 1 Sat 09:32              0  01:01 05:01 09:01 13:01 17:01 21:49
Salads          8.00        8.16  week 6 Fri 08:04             40  03:20 07:21 11:20 15:16 19:20 23:20

Peak demand: 24.8 kW, over the quarter hour from week 10 Fri 13:30
Compressors: 30 kW, short of demand for 1,411 minutes of the 12 weeks
END

# Tuning must change no answer. These sums are for the timetables that are found by running every
# case of every timetable in full.
safe_supermarket > safe.json
warm_supermarket > warm.json
expect_answer "77667550 1049" 0 "$PROGRAM" "$market"
expect_answer "1118736983 12119" 0 "$PROGRAM" safe.json
expect_answer "2597690785 12382" 1 "$PROGRAM" warm.json --rounds 40

# An empty list of conditions changes nothing.
with_conditions "" < safe.json > empty.json
expect_answer "1118736983 12119" 0 "$PROGRAM" empty.json

# One core gives the same answer as all of them.
if command -v taskset > /dev/null; then
  first_core=$(taskset -cp $$ | sed 's/.*: //; s/[-,].*//')
  for store in "$market" "$seasons"; do
    expect_exit 0 "$PROGRAM" "$store" --rounds 40
    mv out expected
    expect_exit 0 taskset -c "$first_core" "$PROGRAM" "$store" --rounds 40
    diff expected out
  done
fi
