// Helpers for the tests of long and short breaks. The model is slow, and shares no code with the
// rules.
import ./history { Run, Span }

// A build in which the test didn't pass.
pub table NoPass | letter: Str | failures: Int {
  failed         | "x"         | 1
  failed_twice   | "X"         | 2
  skipped        | "s"         | 0
  missing        | "_"         | 0
}

// The longest stretches with two failures and no pass, found by trying each pair of failures.
pub fn stretches_without_pass(runs: [Run]) -> List<Span> {
  failed = runs.filter(run => run.outcome == :failed)
  var found = List<Span>()
  for at, one in failed {
    for other in failed[at + 1..] {
      span = Span { first: one.build, last: other.build }
      if runs.any(run => run.outcome == :passed and span.has(run.build)) { break }
      found.push(span)
    }
  }

  found.filter(span => found.all(other => other == span or other.joined(span) != other))
}
