// Words the advice for the engineer.
import printf
import unicode
import ./advice { Advice }
import ./plain
import ./store { Store }
import ./week { judged_weeks, moment_text, time_text }

pub fn text(store: Store, advice: Advice) -> Text {
  require advice.timetable.size == store.cases.size, advice.summary.cases.size == store.cases.size
  claim result.starts_with(if advice.is_recommended { "Recommended" } else { "NOT RECOMMENDED" })

  heading = if advice.is_recommended {
    "Recommended timetable: all food stays within its limit for {judged_weeks} weeks."
  } else {
    "NOT RECOMMENDED: no timetable was found that keeps all food within its limit for "
      + "{judged_weeks} weeks. This came closest."
  }

  "{heading}\n\n{case_table(store, advice)}\n{demand_lines(store, advice.summary)}"
    + frost_warnings(store, advice.summary)
}

fn case_table(store: Store, advice: Advice) -> Text {
  var rows: List<List<Text>> = [
    ["Case", "Limit °C", "Warmest °C", "When", "Minutes over", "Defrosts start at"],
  ]

  for index, case in store.cases {
    seen = advice.summary.cases[index]
    rows.push([
      case.name,
      case.food_limit_c.to_fixed(2),
      seen.warmest_c.to_fixed(2),
      moment_text(seen.warmest_at),
      "{seen.minutes_over}",
      advice.timetable[index].starts.sorted().map(start => time_text(start)).join(" "),
    ])
  }

  unicode.format_table(rows, [:left, :right, :right, :left, :right, :left])
}

fn demand_lines(store: Store, seen: plain.Summary) -> Text {
  peak_kw = plain.average_kw(seen.peak_kj).to_fixed(1)
  "Peak demand: {peak_kw} kW, over the quarter hour from {moment_text(seen.peak_at)}\n"
    + "Compressors: {store.compressor_kw} kW, short of demand for "
    + "{seen.minutes_short.with_noun("minute", "minutes")} of the {judged_weeks} weeks\n"
}

fn frost_warnings(store: Store, seen: plain.Summary) -> Text {
  var warnings = ""
  for index, case in store.cases {
    if seen.cases[index].is_clear_on_sunday { continue }
    warnings.add("Warning: {printf.replace_control_chars(case.name)} is never clear of frost on ")
    warnings.add("the last Sunday, so later weeks may be warmer.\n")
  }

  warnings
}
