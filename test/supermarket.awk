# Turns examples/market.json into the supermarket that the program is tuned on: 120 cases of the
# sample's kinds, from half to one and a half times their size, with half a degree more for the food,
# and compressors for three quarters of their cooling.
#
#     awk -v seed=1 -v drawn=0 -f test/supermarket.awk examples/market.json
#
# With drawn=1, each case draws its 4 to 6 defrosts of 25 to 40 minutes, and doesn't keep its kind's.
# Some food then gets too warm whatever the timetable, which makes for a very different search.

function below(n) {
  seed = (seed * 16807 + 11) % 2147483647
  return int(seed / 7) % n
}

function get(text, field) {
  match(text, "\"" field "\": [0-9.-]+")
  return substr(text, RSTART + length(field) + 4, RLENGTH - length(field) - 4)
}

function set(text, field, value) {
  sub("\"" field "\": [0-9.-]+", "\"" field "\": " value, text)
  return text
}

/"cases"/ { in_cases = 1 }
!in_cases { head = head $0 "\n" }
in_cases && /^    \{/ { kind_count++ }
in_cases && /^      / { kinds[kind_count - 1] = kinds[kind_count - 1] $0 "\n" }

END {
  count = 120
  split("cooling_kw heat_gain_w_per_c air_exchange_m3_per_h case_kj_per_c food_kj_per_c " \
    "blocking_frost_kg heater_kw", scaled)

  for (i = 0; i < count; i++) {
    j = below(i + 1)
    sizes[i] = sizes[j]
    sizes[j] = 0.5 + i / (count - 1)
  }

  for (i = 0; i < count; i++) {
    text = kinds[i % kind_count]
    sub(/"name": "/, "&" (i + 1) " ", text)
    for (f in scaled) text = set(text, scaled[f], get(text, scaled[f]) * sizes[i])
    text = set(text, "food_limit_c", get(text, "food_limit_c") + 0.5)
    if (drawn) text = set(text, "per_day", 4 + below(3))
    if (drawn) text = set(text, "minutes", 25 + below(16))
    cooling_kw += get(text, "cooling_kw")
    cases = cases "    {\n" text "    }" (i < count - 1 ? ",\n" : "\n")
  }

  printf "%s  \"cases\": [\n%s  ]\n}\n", set(head, "compressor_kw", 0.75 * cooling_kw), cases
}
