// Reads and writes results as CSV, with a row for each run.
import csv
import time
import ./history { History, Outcome, Recorder, Report }

pub const columns: List<Text> = [
  "test", "build", "attempt", "machine", "outcome", "started", "seconds",
]

const seconds_in_a_year = 31_536_000.0

pub data Unreadable { why: Text }

// One bad row refuses the whole file, since leaving it out could hide a failure.
pub fn read_results(text: Str) -> History fails Unreadable {
  if text.is_blank() { fail Unreadable { why: "It is empty." } }
  history = read_rows(text) catch csv.ParseError(error) {
    fail Unreadable { why: "Line {error.line}: {error.kind.message()}." }
  }

  if history.tests.is_empty() { fail Unreadable { why: "It has a header, but no results." } }
  history
}

fn read_rows(text: Str) -> History {
  var reader = csv.named_reader(text, csv.guess_separator(text))
  reader.rename_columns(name => name.trim().lower_ascii())
  missing = columns.filter(name => not reader.names.has(name))
  if not missing.is_empty() {
    fail Unreadable { why: "Its header lacks: {missing.join(", ")}." }
  }

  has_platforms = reader.names.has("platform")
  var recorder = Recorder(), lines = Map<(Text, Text, Text, Int, Text), Int>()
  while reader.next() {
    report = read_report(reader, has_platforms)
    run: (Text, Text, Text, Int, Text) =
      (report.test, report.platform, report.build, report.attempt, report.machine)
    if lines.get(run) is some(line) { fail at_row(reader, "this run is already on line {line}") }
    lines[run] = reader.line
    recorder.add(report)
  }

  recorder.history()
}

fn read_report(row: csv.Reader, has_platforms: Bool) -> Report {
  outcome = outcome_named(cell(row, "outcome").lower_ascii())
    else fail wrong_cell(row, "outcome", "passed, failed or skipped")
  attempt = read_attempt(cell(row, "attempt"))
    else fail wrong_cell(row, "attempt", "a whole number from 1 up")
  started = read_moment(cell(row, "started"))
    else fail wrong_cell(row, "started", "a time such as 2026-03-09T14:30:00Z")
  is_untimed_skip = outcome == :skipped and (row.get("seconds") else "").is_blank()
  millis = read_millis(if is_untimed_skip { "0" } else { cell(row, "seconds") })
    else fail wrong_cell(row, "seconds", "a length of time such as 12.5")
  (test, build, machine) = (cell(row, "test"), cell(row, "build"), cell(row, "machine"))
  platform = if has_platforms { cell(row, "platform") } else { "" }
  Report { test, platform, build, attempt, machine, outcome, started, millis }
}

fn cell(row: csv.Reader, column: Str) -> Str {
  text = (row.get(column) else "").trim()
  if text.is_empty() { fail at_row(row, "{column} is blank") }
  text
}

fn at_row(row: csv.Reader, why: Str) -> Unreadable { Unreadable { why: "Line {row.line}: {why}." } }

fn wrong_cell(row: csv.Reader, column: Str, wanted: Str) -> Unreadable {
  found = (row.get(column) else "").first_bytes(40)
  at_row(row, "{column} should be {wanted}, not “{found}”")
}

table outcome_named(word: Str) -> Outcome? {
  "passed" or "pass" or "success" or "ok" => :passed
  "failed" or "fail" or "failure" or "error" or "timeout" => :failed
  "skipped" or "skip" or "ignored"        => :skipped
  else                                    => none
}

fn read_attempt(text: Str) -> Int? {
  attempt = try text.to_int()
  if attempt >= 1 { attempt } else { none }
}

// A time with no zone is taken as UTC, and a bare date as its midnight.
fn read_moment(text: Str) -> Moment? {
  stamp = text.replace(" ", "T")
  time.parse(stamp) else time.parse("{stamp}Z") else time.parse("{stamp}T00:00:00Z")
}

fn read_millis(text: Str) -> Int? {
  seconds = try text.to_float()
  if 0.0 <= seconds <= seconds_in_a_year { (seconds * 1000.0).round().to_int() } else { none }
}

pub fn write_results(history: History) -> Text {
  var writer = csv.Writer.for_programs(',', line_ending: :lf)
  has_platforms = history.has_platforms()
  writer.write_row(if has_platforms { columns + ["platform"] } else { columns })
  starts = history.builds.map(build => "{build.started}")
  for test in history.tests {
    for run in test.runs {
      var cells: List<Text> = [
        test.name, history.builds[run.build].name, "{run.attempt}", history.machines[run.machine],
        run.outcome.name, starts[run.build], (F64(run.millis) / 1000.0).to_fixed(3),
      ]
      if has_platforms { cells.push(test.platform) }
      writer.write_row(cells)
    }
  }

  writer.take_text()
}
