// Words the advice for the engineer. Conditions are only mentioned if the store names some.
import printf
import unicode
import ./advice { Advice }
import ./plain { CaseSummary, Summary }
import ./store { Case, Condition, Store }
import ./week { judged_weeks, moment_text, time_text }

pub fn text(store: Store, advice: Advice) -> Text {
  require advice.timetable.size == store.cases.size
  require advice.summaries.size == store.conditions.size + 1
  require advice.summaries.all(summary => summary.cases.size == store.cases.size)
  claim result.starts_with(if advice.is_recommended { "Recommended" } else { "NOT RECOMMENDED" })

  heading = if advice.is_recommended {
    "Recommended timetable: all food stays within its limit for {extent(store)}."
  } else {
    "NOT RECOMMENDED: no timetable was found that keeps all food within its limit for "
      + "{extent(store)}. This came closest."
  }

  seen = advice.summaries
  details = if store.conditions.is_empty() {
    peak_line(store, seen) + compressor_line(store, seen[0])
  } else {
    "{condition_table(store, seen)}\n{peak_line(store, seen)}{too_warm_lines(store, seen)}"
  }

  "{heading}\n\n{case_table(store, advice)}\n{details}{warning_lines(store, seen)}"
}

fn extent(store: Store) -> Text {
  if store.conditions.is_empty() { return "{judged_weeks} weeks" }
  "{judged_weeks} weeks in each of {store.all_conditions().size} conditions"
}

// Finds the first of the conditions that have the highest figure.
fn highest(seen: [Summary], figure: fn(Summary) -> F32) -> Int {
  seen.find_max_by(figure) else panic("the store's own condition is always judged")
}

table CaseColumn | heading: Str        | alignment: unicode.Align {
  case_name      | "Case"              | :left
  limit          | "Limit °C"          | :right
  warmest        | "Warmest °C"        | :right
  condition      | "Condition"         | :left
  moment         | "When"              | :left
  minutes_over   | "Minutes over"      | :right
  starts         | "Defrosts start at" | :left
}

fn case_table(store: Store, advice: Advice) -> Text {
  has_conditions = not store.conditions.is_empty()
  columns = CaseColumn.all.filter(column => column is not :condition or has_conditions)
  conditions = store.all_conditions()
  var rows: List<List<Text>> = [columns.map(column => "{column.heading}")]
  for index, case in store.cases {
    warmest = highest(advice.summaries, summary => summary.cases[index].warmest_c)
    seen = advice.summaries[warmest].cases[index]
    rows.push(columns.map(column => match column {
      :case_name => case.name
      :limit => case.food_limit_c.to_fixed(2)
      :warmest => seen.warmest_c.to_fixed(2)
      :condition => conditions[warmest].name
      :moment => moment_text(seen.warmest_at)
      :minutes_over => "{advice.summaries.sum(summary => summary.cases[index].minutes_over)}"
      :starts => advice.timetable[index].starts.sorted().map(start => time_text(start)).join(" ")
    }))
  }

  unicode.format_table(rows, columns.map(column => column.alignment))
}

fn condition_table(store: Store, seen: [Summary]) -> Text {
  var rows: List<List<Text>> = [
    [
      "Condition", "Store °C", "Humidity %", "Compressors kW", "Minutes short", "Minutes over",
      "Peak kW", "From",
    ],
  ]

  for index, condition in store.all_conditions() {
    (values, summary) = (store.under(condition), seen[index])
    rows.push([
      condition.name,
      "{values.temperature_c}",
      "{values.humidity_percent}",
      "{values.compressor_kw}",
      "{summary.minutes_short}",
      "{summary.cases.sum(case => case.minutes_over)}",
      peak_kw(summary),
      moment_text(summary.peak_at),
    ])
  }

  unicode.format_table(rows, [:left, :right, :right, :right, :right, :right, :right, :left])
}

fn peak_kw(seen: Summary) -> Text { plain.average_kw(seen.peak_kj).to_fixed(1) }

fn peak_line(store: Store, seen: [Summary]) -> Text {
  busiest = highest(seen, summary => summary.peak_kj)
  line(
    "Peak demand: {peak_kw(seen[busiest])} kW{store.in_words(store.all_conditions()[busiest])}, "
      + "over the quarter hour from {moment_text(seen[busiest].peak_at)}"
  )
}

fn compressor_line(store: Store, seen: Summary) -> Text {
  "Compressors: {store.compressor_kw} kW, short of demand for "
    + "{seen.minutes_short.with_noun("minute", "minutes")} of the {judged_weeks} weeks\n"
}

fn too_warm_lines(store: Store, summaries: [Summary]) -> Text {
  lines_by_case(store, summaries, (case, condition, seen) => {
    if seen.minutes_over == 0 { return none }
    how_long = seen.minutes_over.with_noun("minute", "minutes")
    "Too warm: {case.name} in {condition.name}, for {how_long}."
  })
}

fn warning_lines(store: Store, summaries: [Summary]) -> Text {
  lines_by_case(store, summaries, (case, condition, seen) => {
    sign = try sign_of_warming(seen)
    "Warning: {case.name} {sign}{store.in_words(condition)}, so later weeks may be warmer."
  })
}

// A line wherever there's something to say, by case and then by condition.
fn lines_by_case(
  store: Store,
  summaries: [Summary],
  words_for: fn(Case, Condition, CaseSummary) -> Text?,
) -> Text {
  conditions = store.all_conditions()
  var lines = ""
  for index, case in store.cases {
    for at, condition in conditions {
      words = words_for(case, condition, summaries[at].cases[index]) else continue
      lines.add(line(words))
    }
  }

  lines
}

// A case with both signs only gets the first.
fn sign_of_warming(seen: CaseSummary) -> Str? {
  if not seen.is_clear_on_sunday { return "is never clear of frost on the last Sunday" }
  if not seen.reaches_setpoint { return "never gets down to its setpoint in the last week" }
  none
}

// The names in it come from the store file, and mustn't control the terminal.
fn line(words: Str) -> Text { "{printf.replace_control_chars(words)}\n" }
