#!/bin/sh
# At least eight of seeds 1 to 10 have to give the sample with conditions a recommendation, each
# within a minute. That takes about a minute in all, so the gate doesn't run it.
#
#     stet build -o tmp/defrost && slow/seeds.sh tmp/defrost
set -eu

recommended=0
for seed in 1 2 3 4 5 6 7 8 9 10; do
  code=0
  timeout 60 "$1" "$(dirname "$0")/../examples/seasons.json" --seed $seed > /dev/null || code=$?
  case $code in
    0) recommended=$((recommended + 1)) ;;
    1) ;;
    *) echo "seed $seed: exit code $code"; exit 1 ;;
  esac
done

echo "$recommended of 10 seeds gave a recommendation"
[ $recommended -ge 8 ]
