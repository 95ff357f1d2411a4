#!/bin/sh
# Runs whole searches with --step.
. "$(dirname "$0")/common.sh"

# The start times are those that follow a row's minutes over.
expect_on_steps() {
  sed -n 's/.*[0-9]  \([0-9][0-9]:[0-9: ]*\)$/\1/p' out | tr ' ' '\n' |
    awk -F : -v step="$1" -v count="$2" '$2 % step { off++ } END { exit off || NR != count }' ||
    { echo "expected $2 start times on steps of $1, but got: $(cat out)"; exit 1; }
}

# On steps of 5 and of 15, at least eight of ten seeds give the sample a recommendation under 25 kW.
for step in 5 15; do
  flat=0
  for seed in 1 2 3 4 5 6 7 8 9 10; do
    "$PROGRAM" "$market" --step $step --seed $seed > out || [ $? = 1 ]
    expect_on_steps $step 38
    if grep -q '^Recommended' out && peak_is_below 25; then
      flat=$((flat + 1))
    fi
  done

  echo "on steps of $step, $flat of 10 seeds gave a recommendation under 25 kW"
  [ $flat -ge 8 ]
done

# The times are on the steps with conditions too.
"$PROGRAM" "$seasons" --step 5 > out
expect_on_steps 5 38

# So they are in a store that takes the search's shortcuts.
safe_supermarket > safe.json
"$PROGRAM" safe.json --step 60 > out
expect_on_steps 60 570

# And so they are if the timetable is only the closest.
weak_market > weak.json
"$PROGRAM" weak.json --step 10 --rounds 10 > out || [ $? = 1 ]
grep -q '^NOT RECOMMENDED' out
expect_on_steps 10 38
