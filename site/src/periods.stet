// Divides a test's history into healthy, unreliable and broken periods.
//
// change_points and short_breaks only propose where to cut. What's said about each piece is worked
// out here, from the runs themselves.
import ./change_points { steady_stretches }
import ./division { chain_covers, divides, is_chain, is_tight, splits }
import ./history { Run, Span, happened, is_in_order, runs_within }
import ./short_breaks { but_for_break, cut_at_breaks, hides_no_break }
import ./tally { Tally, Verdict, tally_of }

// `onset` has the builds in which the turn may have come. It's none if no turn was seen.
pub data Period { span: Span, verdict: Verdict, tally: Tally, onset: Span? }

// A calm era is healthy, or would be but for a short break.
data Era { span: Span, is_calm: Bool }

// A test that fails once in n runs may well pass n times before it first fails, but seldom 3n.
const lucky_streaks = 3

// It really passed just before the range, and never within it.
spec fn brackets_break(runs: [Run], range: Span) -> Bool {
  happened(runs, :passed, range.first - 1, range.first - 1)
    and not happened(runs, :passed, range.first, range.last - 1)
}

// A period is called broken if nothing in it really passed, and a break reaches back over any
// skipped builds to the last real pass.
spec fn is_honest(runs: [Run], period: Period) -> Bool {
  Span { first, last } = period.span
  if period.verdict != :broken { return happened(runs, :passed, first, last) }
  happened(runs, :failed, first, last)
    and not happened(runs, :passed, first, last)
    and match period.onset {
      some(range) => range.last == first and brackets_break(runs, range)
      none => every run in runs { run.outcome != :passed or run.build >= first }
    }
}

spec fn verdict_in(runs: [Run], span: Span) -> Verdict? {
  tally_of(runs_within(runs, span)).verdict()
}

pub fn periods_of(runs: [Run]) -> List<Period> {
  proved require is_in_order(runs)
  claim every period in result { is_honest(runs, period) }
  claim every period in result {
    if period.verdict == :healthy { hides_no_break(runs, period.span) }
  }

  // The periods are in order and don't overlap, and each real run is in one of them.
  claim every period in result { is_tight(runs, period.span) }
  claim every later, period in result {
    every earlier in result[..later] { earlier.span.last < period.span.first }
  }

  claim every run in runs {
    if run.outcome != :skipped {
      any period in result { period.span.first <= run.build <= period.span.last }
    }
  }

  spans = cuts_of(runs)
  var periods = List<Period>()
  for at, span in spans {
    invariant spans_of(periods) == spans[..at]

    if period_in(runs, span, periods.last()) is some(period) { periods.push(period) }
  }

  proof chain_covers(runs, spans)
  periods
}

spec fn spans_of(periods: [Period]) -> [Span] { periods.map(period => period.span) }

// The span of each period.
fn cuts_of(runs: [Run]) -> List<Span> {
  proved require is_in_order(runs)
  claim divides(runs, result)
  claim every span in result {
    if verdict_in(runs, span) == :healthy { hides_no_break(runs, span) }
  }

  eras = eras_of(runs)
  var spans = List<Span>()
  for at, era in eras {
    invariant is_chain(runs, spans) and spans.last()?.last == eras.get(at - 1)?.span.last

    if era.is_calm {
      spans.append(cut_at_breaks(runs, era.span).map(piece => piece.span))
    } else {
      spans.push(era.span)
    }
  }

  spans
}

// Calm neighbors become one era, since only a break had set them apart.
fn eras_of(runs: [Run]) -> List<Era> {
  claim every era in result { era.is_calm or verdict_in(runs, era.span) != :healthy }
  claim if is_in_order(runs) { divides(runs, result.map(era => era.span)) }

  steady = steady_periods(runs)
  excused = excused_spans(runs, steady)
  var eras = List<Era>()
  for at, period in steady {
    invariant eras.last()?.span.last == steady.get(at - 1)?.span.last
    invariant if is_in_order(runs) { is_chain(runs, eras.map(era => era.span)) }

    is_calm = period.verdict == :healthy or excused.has(period.span)
    if is_calm and eras.last()?.is_calm == true {
      eras[eras.size - 1].span.last = period.span.last
    } else {
      eras.push(Era { span: period.span, is_calm })
    }
  }

  eras
}

// A break's own failures can make a period look unreliable. These are the ones that have a break,
// and in which nothing looks wrong once it's left out.
fn excused_spans(runs: [Run], steady: [Period]) -> List<Span> {
  unreliable = steady.filter(period => period.verdict == :unreliable).map(period => period.span)
  doubted = unreliable.filter(span => cut_at_breaks(runs, span).any(piece => piece.is_break))
  if doubted.is_empty() { return [] }
  otherwise = steady_periods(steady.flat_map(period => but_for_break(runs, period.span)))
  still_bad = otherwise.filter(period => period.verdict != :healthy)
  doubted.filter(span => not still_bad.any(period => period.span.overlaps(span)))
}

// The periods as statistics alone would have them.
fn steady_periods(runs: [Run]) -> List<Period> {
  claim every period in result { period.verdict == verdict_in(runs, period.span) }
  claim if is_in_order(runs) { divides(runs, spans_of(result)) }

  stretches = steady_stretches(runs)
  var periods = List<Period>()
  for at, stretch in stretches {
    invariant if is_in_order(runs) {
      is_chain(runs, spans_of(periods)) and periods.last()?.span.last == stretches.get(at - 1)?.last
    }

    period = period_in(runs, stretch, periods.last()) else continue
    if periods.last() is some(previous)
        and previous.verdict == period.verdict
        and period.verdict != :unreliable {
      joined = Span { first: previous.span.first, last: stretch.last }
      _ = periods.pop()
      if period_in(runs, joined, periods.last()) is some(whole) { periods.push(whole) }
    } else {
      periods.push(period)
    }
  }

  periods
}

fn period_in(runs: [Run], span: Span, previous: Period?) -> Period? {
  claim if is_in_order(runs) and result is some(period) { is_honest(runs, period) }
  claim if is_in_order(runs) and is_tight(runs, span) { result is not none }
  claim if result is some(period) {
    period.span == span and period.verdict == verdict_in(runs, span)
  }

  tally = tally_of(runs_within(runs, span))
  verdict = try tally.verdict()
  onset = match verdict {
    :broken => break_range(runs, span.first)
    else => previous.map(before => turn_range(runs, before, span.first, tally))
  }

  Period { span, verdict, tally, onset }
}

// The builds that could have broken a test which was first seen broken in `first_failure`.
fn break_range(runs: [Run], first_failure: Int) -> Span? {
  claim if is_in_order(runs) {
    match result {
      some(range) => range.last == first_failure and brackets_break(runs, range)
      none => every run in runs { run.outcome != :passed or run.build >= first_failure }
    }
  }

  earlier = runs[..runs.partition_point(run => run.build < first_failure)]
  last_pass = try earlier.last_where(run => run.outcome == :passed)
  Span { first: last_pass.build + 1, last: first_failure }
}

// A test that turns unreliable may go on passing by luck, so that turn reaches further back.
fn turn_range(runs: [Run], before: Period, first_seen: Int, tally: Tally) -> Span {
  var first = before.span.last + 1
  if before.verdict == :healthy and tally.failures > 0 {
    earlier = runs_within(runs, before.span).filter(run => run.outcome != :skipped)
    lucky_runs = lucky_streaks * tally.passes / tally.failures
    if earlier.get(max(earlier.size - lucky_runs, 0)) is some(run) { first = run.build }
  }

  Span { first, last: first_seen }
}
