#!/bin/sh
# Runs the built program, $PROGRAM, whose vector code panics if it disagrees with the plain
# simulation about the timetable that it picks.
set -eu

market=$(dirname "$0")/../examples/market.json

expect_exit() {
  expected_code=$1
  shift
  code=0
  "$@" > out 2> err || code=$?
  if [ "$code" != "$expected_code" ]; then
    echo "$*: expected exit code $expected_code, but got $code: $(cat err)"
    exit 1
  fi
}

peak_kw() { awk '/^Peak demand/ { print $3 }' out; }

# The search mends a staggered timetable that lets food get warm, and cuts its peak by over 5%.
expect_exit 1 "$PROGRAM" "$market" --rounds 0
staggered_kw=$(peak_kw)
expect_exit 0 "$PROGRAM" "$market" --rounds 40
awk -v before="$staggered_kw" -v after="$(peak_kw)" 'BEGIN { exit !(after < 0.95 * before) }'

# One core gives the same answer as all of them.
if command -v taskset > /dev/null; then
  mv out expected
  first_core=$(taskset -cp $$ | sed 's/.*: //; s/[-,].*//')
  expect_exit 0 taskset -c "$first_core" "$PROGRAM" "$market" --rounds 40
  diff expected out
fi

# With too little cooling, nothing is recommended.
sed 's/"compressor_kw": 30/"compressor_kw": 12/' "$market" > weak.json
expect_exit 1 "$PROGRAM" weak.json --rounds 10
grep -q '^NOT RECOMMENDED' out

# An answer that couldn't be written isn't passed off as one.
if [ -w /dev/full ]; then
  expect_exit 3 sh -c '"$0" "$1" --rounds 40 > /dev/full' "$PROGRAM" "$market"
  expect_exit 3 sh -c '"$0" --help > /dev/full' "$PROGRAM"
fi

# Nor is one whose reader has gone. Descriptor 4 is a pipe that nobody has open for reading.
mkfifo pipe
exec 3<> pipe 4> pipe 3<&-
expect_exit 3 sh -c '"$0" "$1" --rounds 40 >&4' "$PROGRAM" "$market"
grep -q '^defrost: the output is incomplete' err
expect_exit 3 sh -c '"$0" "$1" --rounds 0 >&4' "$PROGRAM" "$market"
expect_exit 3 sh -c '"$0" --help >&4' "$PROGRAM"
exec 4>&-

# A hypermarket of 200 cases: 25 of each of the sample's, with half a degree to spare.
awk '
  /"cases"/ { print; in_cases = 1; next }
  !in_cases { sub(/"compressor_kw": 30/, "\"compressor_kw\": 750"); print; next }
  /^    / { if (/food_limit_c/) sub(/, "cooling_kw"/, ".5&"); cases = cases $0 "\n" }
  END {
    for (n = 1; n <= 25; n++) {
      copy = cases
      gsub(/"name": "/, "&" n " ", copy)
      printf "%s%s\n", copy, n < 25 ? "," : "]}"
    }
  }' "$market" > large.json
expect_exit 0 "$PROGRAM" large.json --rounds 3
[ "$(grep -c ' 0  [0-9][0-9]:' out)" = 200 ]

# Tuning must change no answer. These sums are of what the program printed when it still ran every
# case of every timetable through the whole week.
expect_answer() {
  expected_sum=$1
  shift
  expect_exit "$@"
  if [ "$(cksum < out)" != "$expected_sum" ]; then
    echo "$*: the answer has changed"
    exit 1
  fi
}

supermarket() { awk -v seed=1 -v drawn="$1" -f "$(dirname "$0")/supermarket.awk" "$market"; }
supermarket 0 > safe.json
supermarket 1 > warm.json
expect_answer "2189088841 959" 0 "$PROGRAM" "$market"
expect_answer "4137948046 11248" 0 "$PROGRAM" safe.json
expect_answer "2436761541 11502" 1 "$PROGRAM" warm.json --rounds 40
