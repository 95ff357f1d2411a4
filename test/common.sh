# What the scripts that run the built program share. That program panics if its vector code disagrees
# with the plain simulation about the timetable that it picks, so every search checks that too.
set -eu

here=$(dirname "$0")
market=$here/../examples/market.json
seasons=$here/../examples/seasons.json

# The program that Stet gives a script isn't optimized, and would take 25 times as long.
PROGRAM=$PWD/defrost
stet build "$here/../src/main.stet" -o "$PROGRAM"

# Runs a command, and leaves what it printed in the files out and err.
expect_exit() {
  expected_code=$1
  shift
  code=0
  "$@" > out 2> err || code=$?
  if [ "$code" != "$expected_code" ]; then
    echo "$*: expected exit code $expected_code, but got $code: $(cat err)"
    exit 1
  fi
}

peak_kw() { awk '/^Peak demand/ { print $3 }' out; }

peak_is_below() { awk -v kw="$(peak_kw)" -v limit="$1" 'BEGIN { exit !(kw < limit) }'; }

# The rest each print a store.
weak_market() { sed 's/"compressor_kw": 30/"compressor_kw": 12/' "$market"; }

supermarket() { awk -v seed=1 -v drawn="$1" -f "$here/supermarket.awk" "$market"; }
safe_supermarket() { supermarket 0; }
warm_supermarket() { supermarket 1; }

# These two change the store that's on standard input.
with_limits_moved() { awk -v by="$1" '$3 == "\"food_limit_c\":" { $4 = $4 + by "," } { print }'; }
with_conditions() { sed "s/\"cases\":/\"conditions\": [$1], &/"; }
