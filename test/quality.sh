#!/bin/sh
# How good the timetables are that the search finds for the samples.
. "$(dirname "$0")/common.sh"

# The search mends a staggered timetable that lets food get warm, and cuts its peak by over 5%.
expect_exit 1 "$PROGRAM" "$market" --rounds 0
staggered_kw=$(peak_kw)
expect_exit 0 "$PROGRAM" "$market" --rounds 40
awk -v before="$staggered_kw" -v after="$(peak_kw)" 'BEGIN { exit !(after < 0.95 * before) }'

# The sample's best timetables fail after their first week, so these have to go on looking.
for seed in 1 2 3 4 5 6 7 8 9 10; do
  expect_exit 0 "$PROGRAM" "$market" --seed $seed
  peak_is_below 24
done

# The sample with conditions is recommended below its staggered peak. slow/seeds.sh tries other seeds.
expect_exit 0 "$PROGRAM" "$seasons"
peak_is_below 29.7

# With too little cooling, nothing is recommended.
weak_market > weak.json
expect_exit 1 "$PROGRAM" weak.json --rounds 10
grep -q '^NOT RECOMMENDED' out
