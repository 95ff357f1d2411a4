fn only_on_sunday(sunday: DayHours) -> [Bool; minutes_per_week] {
  OpeningHours {
    monday: "closed",
    tuesday: "closed",
    wednesday: "closed",
    thursday: "closed",
    friday: "closed",
    saturday: "closed",
    sunday,
  }.by_minute()
}

const sunday_start = 6 * minutes_per_day

expect day_and_time_text(0) == "Mon 00:00"
expect day_and_time_text(minutes_per_day + 9 * 60 + 5) == "Tue 09:05"
expect day_and_time_text(minutes_per_week - 1) == "Sun 23:59"
expect moment_text(minutes_per_week - 1) == "week 1 Sun 23:59"
expect moment_text(2 * minutes_per_week + 12 * 60 + 42) == "week 3 Mon 12:42"

test "every time of day reads back" (minute: DayMinute) {
  expect parse_time(time_text(minute)) == minute
}

test "the store is open from its opening minute until just before it closes" {
  is_open = only_on_sunday("10:00-16:30")
  expect is_open.find(true) == sunday_start + 600
  expect is_open.count(open => open) == 390
}

test "each day has its own hours" {
  is_open = OpeningHours {
    monday: "01:00-01:01",
    tuesday: "02:00-02:01",
    wednesday: "03:00-03:01",
    thursday: "04:00-04:01",
    friday: "05:00-05:01",
    saturday: "06:00-06:01",
    sunday: "07:00-07:01",
  }.by_minute()

  var open = List<Text>()
  for minute in 0..minutes_per_week {
    if is_open[minute] { open.push(day_and_time_text(minute)) }
  }

  expect open.join(", ")
    == "Mon 01:00, Tue 02:00, Wed 03:00, Thu 04:00, Fri 05:00, Sat 06:00, Sun 07:00"
}

test "a change replaces the days that it gives, and no others" {
  hours = OpeningHours {
    monday: "01:00-02:00",
    tuesday: "02:00-03:00",
    wednesday: "03:00-04:00",
    thursday: "04:00-05:00",
    friday: "05:00-06:00",
    saturday: "06:00-07:00",
    sunday: "07:00-08:00",
  }

  (day, before) = each(
    ("monday", hours.monday),
    ("tuesday", hours.tuesday),
    ("wednesday", hours.wednesday),
    ("thursday", hours.thursday),
    ("friday", hours.friday),
    ("saturday", hours.saturday),
    ("sunday", hours.sunday),
  )
  changes = json.decode<ChangedHours>(json.object().put(day, "closed").finish())
  expect json.encode(hours.changed(changes)) == json.encode(hours).replace(before, "closed")
}

test "a store can be open all day, or closed" {
  expect only_on_sunday("00:00-24:00").count(open => open) == minutes_per_day
  expect not only_on_sunday("closed").has(true)
}

test "a late Sunday runs on into Monday" {
  is_open = only_on_sunday("22:00-02:00")
  expect is_open.find(false) == 120
  expect is_open.count(open => open) == 240
}

test "hours that are malformed or ambiguous are refused" {
  text = each("", "7:00-22:00", "07:00", "07:60-09:00", "07:00-24:01", "24:00-02:00", "08:00-08:00")
  expect parse_span(text) is none
}
