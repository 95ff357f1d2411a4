import /test/samples

// Reads the sample with some of its text replaced, and returns the complaint.
fn complaint(from: Str, to: Str) -> Text {
  _ = read(samples.market_json.replace(from, to)) catch e { return e.message }
  "none"
}

test "the sample is read, with its defaults" {
  store = samples.market()
  expect store.cases.size == 8 and store.compressor_kw == 30.0
  expect store.cases[0].name == "Milk" and store.cases[0].differential_c == 2.0
}

test "a case has no night blinds and no heater, unless it says so" {
  source =
    samples.market_json.replace(`, "closed_gain_percent": 50`, "").replace(`, "heater_kw": 1.5`, "")
  milk = read(source).cases[0]
  expect milk.closed_gain_percent == 100.0 and milk.heater_kw == 0.0
}

test "a mistake is reported with its place" {
  expect complaint(`"humidity_percent": 55`, `"humidity_percent": 101`)
    == `"humidity_percent": must be 0 to 100`
  expect complaint(`"cooling_kw": 6,`, `"cooling_kw": 0,`)
    == `"cases[0].cooling_kw": must be 0.001 to 1000000`
  expect complaint("10:00-16:00", "10-4")
    == `"opening_hours.sunday": must be like 07:00-22:00, 00:00-24:00 or closed`
}

test "a misspelled field isn't given its default" {
  expect complaint("heater_kw", "heater_w").contains("heater_w")
}

test "defrosts have to fit in a day, counting the gap across midnight" {
  rule = `"minutes": 35, "min_gap_minutes": 180`
  expect complaint(rule, `"minutes": 35, "min_gap_minutes": 325`) == "none"
  expect complaint(rule, `"minutes": 35, "min_gap_minutes": 326`)
    == `"cases[0].defrosts": these defrosts and their gaps don't fit in a day`
}

test "cases need different names, and have to be colder than the store" {
  expect complaint("Yogurt", "Milk") == "two cases are named Milk"
  expect complaint(`"temperature_c": 21`, `"temperature_c": 3`)
    == "Cheese: setpoint_c must be below the store's temperature_c"
}

test "a damaged file is read or refused, without a panic" (position: u16, new_byte: u8?) {
  var source = copy samples.market_json
  index = Int(position) % source.size
  if new_byte is some(byte) { source[index] = byte } else { source.truncate(index) }
  _ = read(source) catch e { expect not e.message.is_empty() }
}
