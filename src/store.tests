import random
import /test/samples

// The error that reading gives, or "none".
fn complaint(source: [u8]) -> Text {
  _ = read(source) catch e { return e.message }
  "none"
}

// The sample, with some of its text replaced.
fn edited(from: Str, to: Str) -> List<u8> { samples.market_json.replace(from, to) }

fn with_conditions(list: Str) -> List<u8> {
  edited(`"cases":`, `"conditions": ` + list + `, "cases":`)
}

test "the sample is read, with its defaults" {
  store = samples.market()
  expect store.cases.size == 8 and store.compressor_kw == 30.0
  expect store.cases[0].name == "Milk" and store.cases[0].differential_c == 2.0
}

test "a case has no night blinds and no heater, unless it says so" {
  source =
    samples.market_json.replace(`, "closed_gain_percent": 50`, "").replace(`, "heater_kw": 1.5`, "")
  milk = read(source).cases[0]
  expect milk.closed_gain_percent == 100.0 and milk.heater_kw == 0.0
}

test "a mistake is reported with its place" {
  expect complaint(edited(`"humidity_percent": 55`, `"humidity_percent": 101`))
    == `"humidity_percent": must be 0 to 100`
  expect complaint(edited(`"cooling_kw": 6,`, `"cooling_kw": 0,`))
    == `"cases[0].cooling_kw": must be 0.001 to 1000000`
  expect complaint(edited("10:00-16:00", "10-4"))
    == `"opening_hours.sunday": must be like 07:00-22:00, 00:00-24:00 or closed`
}

test "a misspelled field isn't given its default" {
  expect complaint(edited("heater_kw", "heater_w")).contains("heater_w")
}

test "defrosts have to fit in a day, counting the gap across midnight" {
  rule = `"minutes": 35, "min_gap_minutes": 180`
  expect complaint(edited(rule, `"minutes": 35, "min_gap_minutes": 325`)) == "none"
  expect complaint(edited(rule, `"minutes": 35, "min_gap_minutes": 326`))
    == `"cases[0].defrosts": these defrosts and their gaps don't fit in a day`
}

test "defrosts have to fit on the steps, where each gap runs on to a step" {
  var store = samples.small_market(3)
  store.cases[1].defrosts = defrosts.Rule { per_day: 5, minutes: 35, min_gap_minutes: 250 }
  expect store.on_steps(1) == store
  expect store.on_steps(15).cases.all(case => case.defrosts.step == 15)

  store.cases[1].defrosts = defrosts.Rule { per_day: 5, minutes: 35, min_gap_minutes: 251 }
  expect store.on_steps(12).cases.all(case => case.defrosts.step == 12)
  expect store.on_steps(15) fails Invalid {
    message: "Yogurt: its defrosts and their gaps don't fit in a day with --step 15",
  }
}

test "the store file can't give a case a step" {
  expect complaint(edited(`"per_day": 4,`, `"per_day": 4, "step": 5,`))
    .contains("cases[0].defrosts")
}

test "cases need different names, and have to be colder than the store" {
  expect complaint(edited("Yogurt", "Milk")) == "two cases are named Milk"
  expect complaint(edited(`"temperature_c": 21`, `"temperature_c": 3`))
    == "Cheese: setpoint_c must be below the store's temperature_c"
}

// Salads, the last case, with a gain and an air exchange that are written as these many millionths.
fn with_gain(gain: Int, air: Int) -> List<u8> {
  edited(
    `"heat_gain_w_per_c": 125, "air_exchange_m3_per_h": 140`,
    `"heat_gain_w_per_c": ` + "{gain}e-6, " + `"air_exchange_m3_per_h": ` + "{air}e-6",
  )
}

test "a gain is refused just when it's below a third of the air exchange, as written" (seed: u64) {
  var rng = random.new(seed)
  third = rng.between(2, 333) * Int(10).pow(rng.between(3, 9))
  expect complaint(with_gain(third, 3 * third)) == "none"
  expect complaint(with_gain(third, rng.below(3 * third))) == "none"
  for gain in [third - 1, rng.between(1000, third - 1)] {
    expect complaint(with_gain(gain, 3 * third)).starts_with("Salads: heat_gain_w_per_c")
  }
}

test "a damaged file is read or refused, without a panic" (position: u16, new_byte: u8?) {
  var source = copy samples.market_json
  index = Int(position) % source.size
  if new_byte is some(byte) { source[index] = byte } else { source.truncate(index) }
  _ = read(source) catch e { expect not e.message.is_empty() }
}

test "what a condition leaves out is the store's own, and not an earlier condition's" {
  list = `
    [{"name": "Summer", "temperature_c": 23, "humidity_percent": 60, "compressor_kw": 28,
      "opening_hours": {"monday": "closed"}},
     {"name": "Christmas", "opening_hours": {"sunday": "08:00-22:00"}},
     {"name": "As ever"}]
    `
  given = read(with_conditions(list))
  conditions = given.all_conditions()
  expect conditions.map(condition => condition.name) == ["Usual", "Summer", "Christmas", "As ever"]

  own = samples.market()
  summer = Store {
    ..own,
    temperature_c: 23.0,
    humidity_percent: 60.0,
    compressor_kw: 28.0,
    opening_hours: OpeningHours { ..own.opening_hours, monday: "closed" },
  }

  christmas = Store {
    ..own,
    opening_hours: OpeningHours { ..own.opening_hours, sunday: "08:00-22:00" },
  }

  expect conditions.map(condition => given.under(condition)) == [own, summer, christmas, own]
}

test "an empty list of conditions is the same as none" {
  expect read(with_conditions("[]")) == samples.market()
}

fn numbered_conditions(count: Size) -> Text {
  "[{List.filled_by(count, index => "\{\"name\": \"{index}\"}").join(", ")}]"
}

test "a thirteenth condition is refused" {
  expect complaint(with_conditions(numbered_conditions(12))) == "none"
  expect complaint(with_conditions(numbered_conditions(13)))
    == `"conditions": can't have more than 12`
}

test "a condition needs a name of its own" {
  expect complaint(with_conditions(`[{}]`)) == `"conditions[0].name": is needed`
  expect complaint(with_conditions(`[{"name": " "}]`)) == `"conditions[0].name": can't be blank`
  expect complaint(with_conditions(`[{"name": "A"}, {"name": "B"}, {"name": "A"}]`))
    == "two conditions are named A"
  expect complaint(with_conditions(`[{"name": "Usual"}]`))
    == "no condition can be named Usual, which is the store's own"
  expect complaint(with_conditions(`[{"name": "usual"}, {"name": "Milk"}]`)) == "none"
}

test "a condition's values have the store's ranges, and it can't have other fields" {
  (field, place) = each(
    (`"temperature_c": 61`, "temperature_c"),
    (`"temperature_c": null`, "temperature_c"),
    (`"humidity_percent": -1`, "humidity_percent"),
    (`"compressor_kw": 0`, "compressor_kw"),
    (`"opening_hours": {"friday": "08:00-08:00"}`, "opening_hours.friday"),
    (`"opening_hours": {"friday": null}`, "opening_hours.friday"),
    (`"opening_hours": {"holiday": "closed"}`, "opening_hours.holiday"),
    (`"setpoint_c": 0`, "setpoint_c"),
  )
  expect complaint(with_conditions(`[{"name": "A", ` + field + `}]`))
    .starts_with("\"conditions[0].{place}\"")
}

test "a setpoint has to be below every condition's temperature" {
  expect complaint(with_conditions(`[{"name": "Cool", "temperature_c": 3.01}]`)) == "none"
  expect complaint(
    with_conditions(`[{"name": "Summer"}, {"name": "Unheated", "temperature_c": 3}]`)
  ) == "Cheese: setpoint_c must be below the store's temperature_c in Unheated"

  cold = with_conditions(`[{"name": "Summer", "temperature_c": 23}]`)
    .replace(`"temperature_c": 21`, `"temperature_c": 3`)
  expect read(cold) fails Invalid {
    message: "Cheese: setpoint_c must be below the store's temperature_c in Usual",
  }
}

fn any_padding(edit rng: random.Rng) -> Text {
  spaces = [" ", " ", "\t", "\n", "\r", "\u{85}", "\u{a0}", "\u{2003}", "\u{2028}", "\u{3000}"]
  List.filled_by(rng.below(3), _ => spaces[rng.below(spaces.size)]).join("")
}

test "a store is refused just when two names are the same but for their padding" (seed: u64) {
  var rng = random.new(seed), given = samples.small_market(3)
  given.conditions = [Condition { name: "A" }, Condition { name: "B" }]
  words = ["Usual", "usual", "Dry spell", "Dry  spell", "Dryspell", "Crème", "Creme", "Milk"]

  var case_words = Set<Int>(), condition_words = Set.of([0])
  for edit case in given.cases {
    word = rng.below(words.size)
    case_words.add(word)
    case.name = any_padding(edit rng) + words[word] + any_padding(edit rng)
  }

  for edit condition in given.conditions {
    word = rng.below(words.size)
    condition_words.add(word)
    condition.name = any_padding(edit rng) + words[word] + any_padding(edit rng)
  }

  if case_words.size == 3 and condition_words.size == 3 {
    expect read(json.encode(given)) == given
  } else {
    expect read(json.encode(given)) fails Invalid { .. }
  }
}

test "of several mistakes, conditions' names come first, and then each case's in turn" {
  var given = samples.small_market(3)
  given.conditions = [
    Condition { name: "A" },
    Condition { name: "A" },
    Condition { name: "Usual", temperature_c: 10.0 },
  ]

  given.cases[0].setpoint_c = 10.0
  given.cases[1] = Case { ..given.cases[1], name: "Milk", heat_gain_w_per_c: 1.0, setpoint_c: 21.0 }
  given.cases[2].name = "Milk"
  expect complaint(json.encode(given)) == "two conditions are named A"

  given.conditions[1].name = "B"
  expect complaint(json.encode(given)).starts_with("no condition can be named Usual")

  given.conditions[2].name = "C"
  expect complaint(json.encode(given))
    == "Milk: setpoint_c must be below the store's temperature_c in C"

  given.cases[0].setpoint_c = 1.0
  expect complaint(json.encode(given)) == "two cases are named Milk"

  given.cases[1].name = "Yogurt"
  expect complaint(json.encode(given)).starts_with("Yogurt: heat_gain_w_per_c")

  given.cases[1].heat_gain_w_per_c = 100.0
  expect complaint(json.encode(given))
    == "Yogurt: setpoint_c must be below the store's temperature_c in Usual"
}
