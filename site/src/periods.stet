// Divides a test's history into healthy, unreliable and broken periods.
//
// change_points, long_breaks and short_breaks only propose where to cut. What's said about each
// piece is worked out here, from the runs themselves.
import ./change_points { steady_stretches }
import ./division { chain_covers, comes_next, divides, is_chain, is_tight, splits }
import ./history { Run, Span, happened, is_in_order, real_in, real_runs, runs_within }
import ./long_breaks { cut_at_long_breaks }
import ./otherwise_healthy { Backdrop }
import ./period_rules {
  are_periods_of, brackets_break, brackets_turn, cover_once, hides_no_break, hides_no_long_break,
  is_counted, is_dated, is_honest, is_right, real_count,
}
import ./short_breaks { cut_at_breaks, cut_at_builds, is_uniform }
import ./tally { Tally, Verdict, tally_of, verdict_in }

// `onset` has the builds in which the turn may have come. It's none if no turn was seen.
pub data Period { span: Span, verdict: Verdict, tally: Tally, onset: Span? }

// A period, before it's cut at any short breaks.
data Era { span: Span, is_otherwise_healthy: Bool }

// A test that fails once in n runs may well pass n times before it first fails, but seldom 3n.
const lucky_streaks = 3

pub fn periods_of(runs: [Run]) -> List<Period> {
  proved require is_in_order(runs)
  claim are_periods_of(runs, result)

  periods_over(runs, cuts_of(runs))
}

// Makes a short break of each of these builds that's in a healthy period, and judges each side.
pub fn with_breaks_in(runs: [Run], periods: [Period], builds: Set<Int>) -> List<Period> {
  proved require is_in_order(runs) and are_periods_of(runs, periods)
  proved require every build in builds { not happened(runs, :passed, build, build) }
  claim are_periods_of(runs, result)
  claim every it in result {
    if it.verdict == :healthy { stays_healthy(runs, it.span, periods, builds) }
  }

  var spans = List<Span>()
  for at, period in periods {
    invariant is_chain(runs, spans) and spans.last()?.last == periods.get(at - 1)?.span.last
    invariant every span in spans { hides_no_long_break(runs, span) }
    invariant every span in spans {
      if verdict_in(runs, span) == :healthy {
        hides_no_break(runs, span) and stays_healthy(runs, span, periods, builds)
      }
    }

    prove is_right(runs, periods.get(at - 1), period)
    if period.verdict == :healthy {
      // The pieces take up where the spans so far left off.
      prove comes_next(runs, spans.last()?.last, period.span.first)
      spans.append(cut_healthy(runs, period.span, builds))
    } else {
      prove verdict_in(runs, period.span) != :healthy
      spans.push(period.span)
    }
  }

  periods_over(runs, spans)
}

fn cut_healthy(runs: [Run], span: Span, builds: Set<Int>) -> List<Span> {
  proved require is_in_order(runs) and is_tight(runs, span) and hides_no_break(runs, span)
  proved require hides_no_long_break(runs, span) and happened(runs, :passed, span.first, span.last)
  proved require every build in builds { not happened(runs, :passed, build, build) }
  claim splits(runs, span, result)
  claim every it in result { span.has(it.first) and span.has(it.last) }
  claim every it in result { hides_no_break(runs, it) and hides_no_long_break(runs, it) }
  claim every it in result {
    if verdict_in(runs, it) == :healthy { fails_in_none(runs, it, builds) }
  }

  pieces = cut_at_builds(runs, span, builds)
  prove every it in pieces { is_uniform(runs, span, builds, it) }
  prove every it in pieces {
    not it.is_break or not happened(runs, :passed, it.span.first, it.span.last)
  }

  prove every it in pieces { not it.is_break or verdict_in(runs, it.span) != :healthy }
  prove every it in pieces { it.is_break or fails_in_none(runs, it.span, builds) }
  pieces.map(piece => piece.span)
}

fn periods_over(runs: [Run], spans: [Span]) -> List<Period> {
  proved require is_in_order(runs) and divides(runs, spans)
  proved require every span in spans { hides_no_long_break(runs, span) }
  proved require every span in spans {
    if verdict_in(runs, span) == :healthy { hides_no_break(runs, span) }
  }

  claim are_periods_of(runs, result)
  claim spans_of(result) == spans and every it in result { it.verdict == verdict_in(runs, it.span) }

  var periods = List<Period>()
  for at, span in spans {
    invariant spans_of(periods) == spans[..at]
    invariant every n, it in periods { is_right(runs, periods.get(n - 1), it) }

    prove comes_next(runs, periods.last()?.span.last, span.first)
    if period_in(runs, span, periods.last()) is some(period) {
      prove is_right(runs, periods.last(), period)
      periods.push(period)
    }
  }

  proof division_covers_once(runs, periods)
  periods
}

// The span of each period.
fn cuts_of(runs: [Run]) -> List<Span> {
  proved require is_in_order(runs)
  claim divides(runs, result)
  claim every span in result { hides_no_long_break(runs, span) }
  claim every span in result {
    if verdict_in(runs, span) == :healthy { hides_no_break(runs, span) }
  }

  eras = eras_of(runs)
  var spans = List<Span>()
  for at, era in eras {
    invariant is_chain(runs, spans) and spans.last()?.last == eras.get(at - 1)?.span.last
    invariant every span in spans { hides_no_long_break(runs, span) }
    invariant every span in spans {
      if verdict_in(runs, span) == :healthy { hides_no_break(runs, span) }
    }

    if era.is_otherwise_healthy {
      spans.append(cut_at_breaks(runs, era.span).map(piece => piece.span))
    } else {
      spans.push(era.span)
    }
  }

  spans
}

// Neighbors that are otherwise healthy become one era, since only a break had set them apart.
fn eras_of(runs: [Run]) -> List<Era> {
  proved require is_in_order(runs)
  claim divides(runs, result.map(era => era.span))
  claim every era in result {
    era.is_otherwise_healthy or verdict_in(runs, era.span) != :healthy
  }

  claim every era in result {
    hides_no_long_break(runs, era.span)
      and if era.is_otherwise_healthy { happened(runs, :passed, era.span.first, era.span.last) }
  }

  steady = steady_periods(runs)
  backdrop = Backdrop(runs, steady)
  spans = cut_at_long_breaks(runs, steady.map(period => period.span))
  var eras = List<Era>()
  for at, span in spans {
    invariant eras.last()?.span.last == spans.get(at - 1)?.last
    invariant is_chain(runs, eras.map(era => era.span))

    is_otherwise_healthy = backdrop.is_otherwise_healthy(runs, span)
    if is_otherwise_healthy and eras.last()?.is_otherwise_healthy == true {
      eras[eras.size - 1].span.last = span.last
    } else {
      eras.push(Era { span, is_otherwise_healthy })
    }
  }

  eras
}

// The periods as statistics alone would have them.
pub fn steady_periods(runs: [Run]) -> List<Period> {
  claim every period in result { period.verdict == verdict_in(runs, period.span) }
  claim if is_in_order(runs) { divides(runs, spans_of(result)) }

  stretches = steady_stretches(runs)
  var periods = List<Period>()
  for at, stretch in stretches {
    invariant if is_in_order(runs) {
      is_chain(runs, spans_of(periods)) and periods.last()?.span.last == stretches.get(at - 1)?.last
    }

    period = period_in(runs, stretch, periods.last()) else continue
    if periods.last() is some(previous)
        and previous.verdict == period.verdict
        and period.verdict != :unreliable {
      joined = Span { first: previous.span.first, last: stretch.last }
      _ = periods.pop()
      if period_in(runs, joined, periods.last()) is some(whole) { periods.push(whole) }
    } else {
      periods.push(period)
    }
  }

  periods
}

fn period_in(runs: [Run], span: Span, previous: Period?) -> Period? {
  claim if is_in_order(runs) and result is some(period) {
    is_honest(runs, period) and is_counted(runs, period) and is_dated(runs, previous, period)
  }

  claim if is_in_order(runs) and is_tight(runs, span) { result is not none }
  claim if result is some(period) {
    period.span == span and period.verdict == verdict_in(runs, span)
  }

  tally = tally_of(runs_within(runs, span))
  verdict = try tally.verdict()
  onset = match verdict {
    :broken => break_range(runs, span.first)
    else => previous.map(before => turn_range(runs, before, span.first, tally))
  }

  Period { span, verdict, tally, onset }
}

// The builds that could have broken a test which was first seen broken in `first_failure`.
fn break_range(runs: [Run], first_failure: Int) -> Span? {
  claim if is_in_order(runs) {
    match result {
      some(range) => range.last == first_failure and brackets_break(runs, range)
      none => every run in runs { run.outcome != :passed or run.build >= first_failure }
    }
  }

  earlier = runs[..runs.partition_point(run => run.build < first_failure)]
  last_pass = try earlier.last_where(run => run.outcome == :passed)
  Span { first: last_pass.build + 1, last: first_failure }
}

// A test that turns unreliable may go on passing by luck, so that turn reaches further back.
fn turn_range(runs: [Run], before: Period, first_seen: Int, tally: Tally) -> Span {
  claim result.last == first_seen
  claim if is_in_order(runs) and tally.passes >= 0 { brackets_turn(runs, before, tally, result) }

  var first = before.span.last + 1
  if before.verdict == :healthy and tally.failures > 0 {
    earlier = real_runs(runs, before.span)
    lucky_runs = lucky_streaks * tally.passes / tally.failures
    if earlier.get(max(earlier.size - lucky_runs, 0)) is some(run) {
      first = run.build
      proof counts_from(runs, before.span, earlier, max(earlier.size - lucky_runs, 0))
    }
  }

  Span { first, last: first_seen }
}

// The rest is for proofs alone.

spec fn spans_of(periods: [Period]) -> [Span] { periods.map(period => period.span) }

// The span was in a healthy period, and the test failed in none of these builds within it.
pub spec fn stays_healthy(runs: [Run], span: Span, periods: [Period], builds: Set<Int>) -> Bool {
  fails_in_none(runs, span, builds) and any it in periods {
    it.verdict == :healthy and it.span.has(span.first) and it.span.has(span.last)
  }
}

spec fn fails_in_none(runs: [Run], span: Span, builds: Set<Int>) -> Bool {
  every run in runs {
    run.outcome != :failed or not span.has(run.build) or not builds.has(run.build)
  }
}

// Counting back to a run by its position is the same as by its build, but for others in that build.
proof fn counts_from(runs: [Run], span: Span, real: [Run], at: Int) {
  require 0 <= at < real.size
  claim if is_in_order(runs) and real == real_in(runs, span) {
    real_count(runs, span.first, span.last) == real.size
      and real_count(runs, real[at].build, span.last) >= real.size - at
      and real_count(runs, real[at].build + 1, span.last) < real.size - at
  }

  if not is_in_order(runs) or real != real_in(runs, span) { return }

  build = real[at].build
  prove is_in_order(real) and span.has(build)
  prove real_count(runs, build, span.last) == real.count(run => run.build >= build)
  prove real_count(runs, build + 1, span.last) == real.count(run => run.build > build)
  prove real[at..].count(run => run.build >= build) == real.size - at
  prove real[..at + 1].count(run => run.build > build) == 0

  // Each count is the sum of those on both sides of the run.
  count_join(real[..at], real[at..], run => run.build >= build)
  count_join(real[..at + 1], real[at + 1..], run => run.build > build)
}

// Spans that each take up where the last left off are in order, and leave nothing out.
proof fn division_covers_once(runs: [Run], periods: [Period]) {
  require divides(runs, spans_of(periods))
  claim cover_once(runs, periods)

  chain_covers(runs, spans_of(periods))
}
