// Times of the day and of the week, in minutes, and when the store is open.
import json { Json }

pub const minutes_per_day = 24 * 60
pub const minutes_per_week = 7 * minutes_per_day

// A timetable runs for months. No run can settle "for ever", so it has to last this long.
pub const judged_weeks = 12

pub type WeekCount = Int where 1 <= it <= judged_weeks
pub type DayMinute = Int where 0 <= it < minutes_per_day
pub type WeekMinute = Int where 0 <= it < minutes_per_week  // 0 is midnight before Monday.

// 0 is midnight before the first Monday.
pub type CountedMinute = Int where 0 <= it < judged_weeks * minutes_per_week

const day_names = ["Mon", "Tue", "Wed", "Thu", "Fri", "Sat", "Sun"]

pub fn time_text(minute: DayMinute) -> Text {
  "{(minute / 60).zero_pad(2)}:{(minute % 60).zero_pad(2)}"
}

fn day_and_time_text(minute: WeekMinute) -> Text {
  "{day_names[minute / minutes_per_day]} {time_text(minute % minutes_per_day)}"
}

pub fn moment_text(minute: CountedMinute) -> Text {
  "week {minute / minutes_per_week + 1} {day_and_time_text(minute % minutes_per_week)}"
}

// Reads HH:MM, up to 24:00, as minutes since midnight.
fn parse_time(text: Str) -> Int? {
  (hour_digits, some(minute_digits)) = text.cut(':') else return none
  if hour_digits.size != 2 or minute_digits.size != 2 { return none }
  hour = try u8.of(try hour_digits.parse_digits(10))
  minute = try u8.of(try minute_digits.parse_digits(10))
  total = Int(hour) * 60 + minute
  if minute < 60 and total <= minutes_per_day { total } else { none }
}

// The minutes when the store is open, counted from the midnight before it opens.
data Span { opens: Int, closes: Int }

fn parse_span(text: Str) -> Span? {
  if text == "closed" { return Span { opens: 0, closes: 0 } }
  (from, some(to)) = text.cut('-') else return none
  opens = try DayMinute.of(try parse_time(from))
  closes = try parse_time(to)
  if closes == opens { return none }  // This could mean all day, or not at all.
  Span { opens, closes: if closes < opens { closes + minutes_per_day } else { closes } }
}

pub type DayHours = Text
  where parse_span(it) is not none, "must be like 07:00-22:00, 00:00-24:00 or closed"

pub data OpeningHours {
  monday: DayHours,
  tuesday: DayHours,
  wednesday: DayHours,
  thursday: DayHours,
  friday: DayHours,
  saturday: DayHours,
  sunday: DayHours,
}

pub OpeningHours is Json

// Other hours for some of the days.
pub data ChangedHours {
  monday: DayHours? = none,
  tuesday: DayHours? = none,
  wednesday: DayHours? = none,
  thursday: DayHours? = none,
  friday: DayHours? = none,
  saturday: DayHours? = none,
  sunday: DayHours? = none,
}

pub ChangedHours is Json { null_is_none = false }

pub fn OpeningHours.changed(self, changes: ChangedHours) -> OpeningHours {
  OpeningHours {
    monday: changes.monday else @monday,
    tuesday: changes.tuesday else @tuesday,
    wednesday: changes.wednesday else @wednesday,
    thursday: changes.thursday else @thursday,
    friday: changes.friday else @friday,
    saturday: changes.saturday else @saturday,
    sunday: changes.sunday else @sunday,
  }
}

// Says for each minute of the week whether the store is open.
pub fn OpeningHours.by_minute(self) -> [Bool; minutes_per_week] {
  var is_open = [false; minutes_per_week]
  for day, hours in [@monday, @tuesday, @wednesday, @thursday, @friday, @saturday, @sunday] {
    span = parse_span(hours) else panic("a DayHours always parses")
    for minute in span.opens..span.closes {
      is_open[(day * minutes_per_day + minute) % minutes_per_week] = true
    }
  }

  is_open
}
