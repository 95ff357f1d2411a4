// All that the search needs to know of a run. The minutes short only guide how it's simulated.
pub data Outcome { minutes_over: List<Int>, peak_kj: F32, minutes_short: Int = 0 }

// Takes in the same timetable's run in another condition.
pub fn Outcome.add(edit self, other: Outcome) {
  require other.minutes_over.size == @minutes_over.size
  claim @minutes_over.sum() == (old @minutes_over).sum() + other.minutes_over.sum()
  claim identical(@peak_kj, if other.peak_kj > old @peak_kj { other.peak_kj } else { old @peak_kj })

  for case, minutes in other.minutes_over { @minutes_over[case] += minutes }
  if other.peak_kj > @peak_kj { @peak_kj = other.peak_kj }
  @minutes_short += other.minutes_short
}

pub fn Outcome.warm_cases(self) -> List<Size> {
  claim every j in 0..result.size {
    result[j] < @minutes_over.size and every i in 0..j { result[i] < result[j] }
  }

  var cases = List<Size>()
  for case, minutes in @minutes_over {
    if minutes > 0 { cases.push(case) }
  }

  cases
}

// What a timetable has to match to survive a round. The default lets any through.
pub data Bar { minutes_over: Int = Int.max_value(), peak_kj: F32 = 0.0 }

pub fn Bar.set_by(outcome: Outcome) -> Bar {
  Bar { minutes_over: outcome.minutes_over.sum(), peak_kj: outcome.peak_kj }
}

// Both figures only grow as a week goes on, so a part of it that misses the bar settles the matter.
pub fn Bar.is_missed_by(self, minutes_over: Int, peak_kj: F32) -> Bool {
  minutes_over > @minutes_over or (minutes_over == @minutes_over and peak_kj > @peak_kj)
}
