// Words the advice for the engineer. Conditions are only mentioned if the store names some.
import printf
import unicode
import ./advice { Advice }
import ./plain { CaseSummary, Summary }
import ./store { Store }
import ./week { judged_weeks, moment_text, time_text }

pub fn text(store: Store, advice: Advice) -> Text {
  require advice.timetable.size == store.cases.size
  require advice.summaries.size == store.conditions.size + 1
  require advice.summaries.all(summary => summary.cases.size == store.cases.size)
  claim result.starts_with(if advice.is_recommended { "Recommended" } else { "NOT RECOMMENDED" })

  heading = if advice.is_recommended {
    "Recommended timetable: all food stays within its limit for {extent(store)}."
  } else {
    "NOT RECOMMENDED: no timetable was found that keeps all food within its limit for "
      + "{extent(store)}. This came closest."
  }

  seen = advice.summaries
  details = if store.conditions.is_empty() {
    peak_line(store, seen) + compressor_line(store, seen[0])
  } else {
    "{condition_table(store, seen)}\n{peak_line(store, seen)}{too_warm_lines(store, seen)}"
  }

  "{heading}\n\n{case_table(store, advice)}\n{details}{warning_lines(store, seen)}"
}

fn extent(store: Store) -> Text {
  if store.conditions.is_empty() { return "{judged_weeks} weeks" }
  "{judged_weeks} weeks in each of {store.all_conditions().size} conditions"
}

// Finds the first of the conditions that have the highest figure.
fn highest(seen: [Summary], figure: fn(Summary) -> F32) -> Int {
  seen.find_max_by(figure) else panic("the store's own condition is always judged")
}

fn case_table(store: Store, advice: Advice) -> Text {
  var alignments: List<unicode.Align> = [:left, :right, :right, :left, :left, :right, :left]
  var rows: List<List<Text>> = [
    ["Case", "Limit °C", "Warmest °C", "Condition", "When", "Minutes over", "Defrosts start at"],
  ]

  conditions = store.all_conditions()
  for index, case in store.cases {
    warmest = highest(advice.summaries, summary => summary.cases[index].warmest_c)
    seen = advice.summaries[warmest].cases[index]
    rows.push([
      case.name,
      case.food_limit_c.to_fixed(2),
      seen.warmest_c.to_fixed(2),
      conditions[warmest].name,
      moment_text(seen.warmest_at),
      "{advice.summaries.sum(summary => summary.cases[index].minutes_over)}",
      advice.timetable[index].starts.sorted().map(start => time_text(start)).join(" "),
    ])
  }

  if store.conditions.is_empty() {
    condition_column = 3
    _ = alignments.remove(condition_column)
    for edit row in rows { _ = row.remove(condition_column) }
  }

  unicode.format_table(rows, alignments)
}

fn condition_table(store: Store, seen: [Summary]) -> Text {
  var rows: List<List<Text>> = [
    [
      "Condition", "Store °C", "Humidity %", "Compressors kW", "Minutes short", "Minutes over",
      "Peak kW", "From",
    ],
  ]

  for index, condition in store.all_conditions() {
    (values, summary) = (store.under(condition), seen[index])
    rows.push([
      condition.name,
      "{values.temperature_c}",
      "{values.humidity_percent}",
      "{values.compressor_kw}",
      "{summary.minutes_short}",
      "{summary.cases.sum(case => case.minutes_over)}",
      peak_kw(summary),
      moment_text(summary.peak_at),
    ])
  }

  unicode.format_table(rows, [:left, :right, :right, :right, :right, :right, :right, :left])
}

fn peak_kw(seen: Summary) -> Text { plain.average_kw(seen.peak_kj).to_fixed(1) }

fn peak_line(store: Store, seen: [Summary]) -> Text {
  busiest = highest(seen, summary => summary.peak_kj)
  line(
    "Peak demand: {peak_kw(seen[busiest])} kW{store.in_words(store.all_conditions()[busiest])}, "
      + "over the quarter hour from {moment_text(seen[busiest].peak_at)}"
  )
}

fn compressor_line(store: Store, seen: Summary) -> Text {
  "Compressors: {store.compressor_kw} kW, short of demand for "
    + "{seen.minutes_short.with_noun("minute", "minutes")} of the {judged_weeks} weeks\n"
}

fn too_warm_lines(store: Store, seen: [Summary]) -> Text {
  conditions = store.all_conditions()
  var lines = ""
  for index, case in store.cases {
    for at, condition in conditions {
      minutes = seen[at].cases[index].minutes_over
      if minutes == 0 { continue }
      how_long = minutes.with_noun("minute", "minutes")
      lines.add(line("Too warm: {case.name} in {condition.name}, for {how_long}."))
    }
  }

  lines
}

fn warning_lines(store: Store, seen: [Summary]) -> Text {
  conditions = store.all_conditions()
  var warnings = ""
  for index, case in store.cases {
    for at, condition in conditions {
      sign = sign_of_warming(seen[at].cases[index]) else continue
      warnings.add(
        line(
          "Warning: {case.name} {sign}{store.in_words(condition)}, so later weeks may be warmer."
        )
      )
    }
  }

  warnings
}

// A case with both signs only gets the first.
fn sign_of_warming(seen: CaseSummary) -> Str? {
  if not seen.is_clear_on_sunday { return "is never clear of frost on the last Sunday" }
  if not seen.reaches_setpoint { return "never gets down to its setpoint in the last week" }
  none
}

// The names in it come from the store file, and mustn't control the terminal.
fn line(words: Str) -> Text { "{printf.replace_control_chars(words)}\n" }
