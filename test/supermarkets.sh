#!/bin/sh
# Large stores get a recommendation, in good time.
. "$(dirname "$0")/common.sh"

expect_cold_cases() { [ "$(grep -c ' 0  [0-9][0-9]:' out)" = "$1" ]; }

# A hypermarket of 200 cases: 25 of each of the sample's, with half a degree to spare.
awk '
  /"cases"/ { print; in_cases = 1; next }
  !in_cases { sub(/"compressor_kw": 30/, "\"compressor_kw\": 750"); print; next }
  /^    / { if (/food_limit_c/) sub(/, "cooling_kw"/, ".5&"); cases = cases $0 "\n" }
  END {
    for (n = 1; n <= 25; n++) {
      copy = cases
      gsub(/"name": "/, "&" n " ", copy)
      printf "%s%s\n", copy, n < 25 ? "," : "]}"
    }
  }' "$market" > large.json
expect_exit 0 "$PROGRAM" large.json --rounds 3
expect_cold_cases 200

# With less to spare, the supermarket's best timetable fails after its first week. One that lasts is
# found all the same.
safe_supermarket | with_limits_moved -0.35 > tight.json
expect_exit 0 "$PROGRAM" tight.json
expect_cold_cases 120

# A supermarket that's easily kept cold in four conditions takes a minute at most.
safe_supermarket | with_limits_moved 3 > easy.json
with_conditions '{ "name": "Summer", "temperature_c": 23, "humidity_percent": 60 }, \
  { "name": "Dry spell", "humidity_percent": 35 }, \
  { "name": "Winter", "temperature_c": 19, "humidity_percent": 40 }' < easy.json > four.json
began=$(date +%s)
expect_exit 0 "$PROGRAM" four.json
[ $(($(date +%s) - began)) -le 60 ]
expect_cold_cases 120

# The same in as many conditions as it may have.
twelve=$(seq 12 23 | sed 's/.*/{ "name": "At &", "temperature_c": & }/' | paste -s -d , -)
with_conditions "$twelve" < easy.json > thirteen.json
expect_exit 0 "$PROGRAM" thirteen.json --rounds 10
grep -q 'in each of 13 conditions' out
