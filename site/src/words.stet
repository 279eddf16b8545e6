// How the page writes numbers, times and findings. Dates are in UTC.
import time
import ./diagnosis { Cause }
import ./history { History, Span }
import ./periods { Period }
import ./standing { Standings }
import ./tally { Verdict }

pub fn counted(count: Int, noun: Str) -> Text {
  "{count.with_commas()} {noun}{if count == 1 { "" } else { "s" }}"
}

pub fn month_name(date: time.Date) -> Text { time.month_names[date.month - 1].first_bytes(3) }

pub fn day_text(moment: Moment) -> Text {
  date = time.date(moment)
  "{date.day} {month_name(date)} {date.year}"
}

pub fn days_text(history: History, span: Span) -> Text {
  (from, to) = (history.builds[span.first].started, history.builds[span.last].started)
  (first, last) = (time.date(from), time.date(to))
  if first == last { return day_text(to) }
  start = if first.year == last.year { "{first.day} {month_name(first)}" } else { day_text(from) }
  "{start} – {day_text(to)}"
}

pub fn duration_text(millis: Int) -> Text {
  if 0 < millis < 1000 { return "{millis} ms" }
  seconds = (millis + 500) / 1000
  if seconds < 60 { return "{seconds} s" }
  if seconds < 3600 { return in_sixties(seconds, "min", "s") }
  in_sixties((seconds + 30) / 60, "h", "min")
}

fn in_sixties(count: Int, large: Str, small: Str) -> Text {
  whole = "{(count / 60).with_commas()} {large}"
  if count % 60 == 0 { whole } else { "{whole} {count % 60} {small}" }
}

expect [40, 59_499, 59_500, 90_000].map(duration_text) == ["40 ms", "59 s", "1 min", "1 min 30 s"]
expect [3_599_600, 7_170_000, 7_260_000].map(duration_text) == ["1 h", "2 h", "2 h 1 min"]

// Rounding never makes "some" into none or all.
pub fn percent_text(part: Int, whole: Int) -> Text {
  if part == 0 { return "0%" }
  match (part * 100 + whole / 2) / whole {
    0 => "<1%"
    100 if part < whole => ">99%"
    percent => "{percent}%"
  }
}

expect [0, 1, 666, 999, 1000].map(n => percent_text(n, 1000))
  == ["0%", "<1%", "67%", ">99%", "100%"]

pub fn cause_title(history: History, cause: Cause) -> Text {
  if cause.machine is some(machine) { return history.machines[machine] }
  names = history.names_of(cause.tests)
  if names.size <= 2 { listed(names) } else { "{names[0]} and {names.size - 1} more" }
}

fn listed(names: [Text]) -> Text {
  last = names.size - 1
  if last == 0 { names[0] } else { "{names[..last].join(", ")} and {names[last]}" }
}

pub fn kind_and_standing(cause: Cause) -> Text {
  "{cause.kind.label}{cause.standings.overall.note}"
}

// The cause's platforms, and any standing that only some of them have.
pub fn platforms_text(history: History, cause: Cause) -> Text {
  platforms = history.platforms_of(cause.tests)
  Standings { unmended_on, unreported_on, .. } = cause.standings
  var text = "On {listed(platforms)}."
  if 0 < unmended_on.size < platforms.size { text.add(" Not mended on {listed(unmended_on)}.") }
  if 0 < unreported_on.size < platforms.size {
    text.add(" No longer reported on {listed(unreported_on)}.")
  }

  text
}

pub fn cause_story(history: History, cause: Cause) -> Text {
  test_count = history.names_of(cause.tests).size
  if cause.kind == :machine {
    return "{counted(test_count, "test")} failed here while passing on the other machines."
  }

  turn = match (cause.onset, cause.widest_onset) {
    // One test's passes don't vouch for another that was skipped, so the whole range comes first.
    (some(shared), some(widest)) if cause.kind == :broken and shared != widest => "Broke {range_text(history, widest)}. If they broke together, it was {range_text(history, shared)}."
    else => turn_text(history, cause.onset, is_break: cause.kind == :broken)
  }

  if test_count == 1 { return turn }
  "{turn} When one fails, another does {cause.percent_together}% of the time."
}

pub fn period_story(history: History, period: Period, before: Verdict?) -> Text {
  counts = "Failed {period.tally.failures.with_commas()} of {counted(period.tally.total(), "run")}."
  onset = period.onset else return counts
  turn = match (before, period.verdict) {
    (some(:broken), :healthy) => "Mended {range_text(history, onset)}."
    (_, :healthy) => return counts
    (some(:unreliable), :unreliable) =>
      "Its rate changed around build {history.builds[onset.last].name}."
    (_, verdict) => turn_text(history, onset, is_break: verdict == :broken)
  }

  "{counts} {turn}"
}

fn turn_text(history: History, onset: Span?, is_break: Bool = false) -> Text {
  match onset {
    some(range) if is_break => "Broke {range_text(history, range)}."
    some(range) => "Probably turned unreliable {range_text(history, range)}."
    none if is_break => "Broken from the first run."
    none => "Unreliable from the start."
  }
}

fn range_text(history: History, range: Span) -> Text {
  (first, last) = (history.builds[range.first].name, history.builds[range.last].name)
  if range.size() == 1 { return "in build {last}" }
  "in one of the {counted(range.size(), "build")} from {first} to {last}"
}
