// What `diagnose` promises of a test's periods, in terms of its runs. Nothing here is run.
import ./division { is_tight }
import ./history { Run, Span, happened }
import ./periods { Period }
import ./tally { Tally }

pub spec fn are_periods_of(runs: [Run], periods: [Period]) -> Bool {
  opaque
  cover_once(runs, periods)
    and every at, period in periods { is_right(runs, periods.get(at - 1), period) }
}

pub spec fn is_right(runs: [Run], before: Period?, period: Period) -> Bool {
  opaque
  is_tight(runs, period.span)
    and is_counted(runs, period)
    and is_honest(runs, period)
    and is_dated(runs, before, period)
    and hides_no_long_break(runs, period.span)
    and (if before is some(earlier) { spans_the_gap(earlier, period) })
    and if period.verdict == :healthy { hides_no_break(runs, period.span) }
}

// In any stretch of these builds in which the test never passed, it failed once at most.
pub spec fn hides_no_break(runs: [Run], span: Span) -> Bool {
  every first in span.first..=span.last {
    every last in first..=span.last {
      happened(runs, :passed, first, last)
        or runs.count(run => run.outcome == :failed and first <= run.build <= last) <= 1
    }
  }
}

pub spec fn failed_builds(runs: [Run], first: Int, last: Int) -> Int {
  range_list(first, last + 1).count(build => happened(runs, :failed, build, build))
}

// The test failed in at least 8 of these builds, the first and last among them, and passed in none.
pub spec fn is_long_break(runs: [Run], first: Int, last: Int) -> Bool {
  happened(runs, :failed, first, first)
    and happened(runs, :failed, last, last)
    and not happened(runs, :passed, first, last)
    and failed_builds(runs, first, last) >= 8
}

// If the span has any part of a long break, it has all of it, and no pass. So it's a broken period.
pub spec fn hides_no_long_break(runs: [Run], span: Span) -> Bool {
  every first: Int {
    every last: Int {
      if is_long_break(runs, first, last) and first <= span.last and span.first <= last {
        span.first <= first
          and last <= span.last
          and not happened(runs, :passed, span.first, span.last)
      }
    }
  }
}

// No skipped build is ruled out: a turn's range has every build since the test last really ran.
spec fn spans_the_gap(before: Period, period: Period) -> Bool {
  range = period.onset else return true
  range.first <= before.span.last + 1 and range.last == period.span.first
}

// The periods are in order and don't overlap, and each real run is in one of them.
pub spec fn cover_once(runs: [Run], periods: [Period]) -> Bool {
  (every later, period in periods {
    every earlier in periods[..later] { earlier.span.last < period.span.first }
  })
    and every run in runs {
      if run.outcome != :skipped {
        any period in periods { period.span.first <= run.build <= period.span.last }
      }
    }
}

// It really passed just before the range, and never within it.
pub spec fn brackets_break(runs: [Run], range: Span) -> Bool {
  happened(runs, :passed, range.first - 1, range.first - 1)
    and not happened(runs, :passed, range.first, range.last - 1)
}

// A period is called broken if nothing in it really passed, and a break reaches back over any
// skipped builds to the last real pass.
pub spec fn is_honest(runs: [Run], period: Period) -> Bool {
  Span { first, last } = period.span
  if period.verdict != :broken { return happened(runs, :passed, first, last) }
  happened(runs, :failed, first, last)
    and not happened(runs, :passed, first, last)
    and match period.onset {
      some(range) => range.last == first and brackets_break(runs, range)
      none => every run in runs { run.outcome != :passed or run.build >= first }
    }
}

// Its tally has exactly the real runs in its builds, and its verdict follows from those.
pub spec fn is_counted(runs: [Run], period: Period) -> Bool {
  Span { first, last } = period.span
  passes = runs.count(run => run.outcome == :passed and first <= run.build <= last)
  failures = runs.count(run => run.outcome == :failed and first <= run.build <= last)
  is_rare = failures <= 1 or failures * 50 < passes + failures
  period.tally.passes == passes and period.tally.failures == failures and match period.verdict {
    :healthy => passes > 0 and is_rare
    :unreliable => passes > 0 and not is_rare
    :broken => passes == 0
  }
}

pub spec fn real_count(runs: [Run], first: Int, last: Int) -> Int {
  runs.count(run => run.outcome != :skipped and first <= run.build <= last)
}

// Any turn but a break runs from just after the period before. If that was healthy, it also goes
// back to the build where a lucky streak could have begun, though never out of that period.
pub spec fn brackets_turn(runs: [Run], before: Period, tally: Tally, range: Span) -> Bool {
  end = before.span.last
  luck = if tally.failures > 0 { 3 * tally.passes / tally.failures } else { 0 }
  streak = if before.verdict == :healthy {
    min(luck, real_count(runs, before.span.first, end))
  } else {
    0
  }

  if streak == 0 { return range.first == end + 1 }
  before.span.first <= range.first <= end
    and real_count(runs, range.first, end) >= streak
    and real_count(runs, range.first + 1, end) < streak
}

// Only a test's first period has no turn. A break's range is left to `is_honest`.
pub spec fn is_dated(runs: [Run], before: Period?, period: Period) -> Bool {
  if period.verdict == :broken { return true }
  match (before, period.onset) {
    (some(earlier), some(range)) =>
      range.last == period.span.first and brackets_turn(runs, earlier, period.tally, range)
    (none, none) => true
    else => false
  }
}

// The test failed in this build and didn't pass in it, and yet it's called healthy.
pub spec fn fails_while_healthy(runs: [Run], periods: [Period], build: Int) -> Bool {
  happened(runs, :failed, build, build)
    and not happened(runs, :passed, build, build)
    and any it in periods { it.verdict == :healthy and it.span.has(build) }
}

// In no build is that so on both of these platforms.
pub spec fn share_no_break(
  runs: [Run],
  periods: [Period],
  other_runs: [Run],
  other_periods: [Period],
) -> Bool {
  opaque
  every build: Int {
    not fails_while_healthy(runs, periods, build)
      or not fails_while_healthy(other_runs, other_periods, build)
  }
}
