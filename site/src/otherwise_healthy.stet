// Says where a test is "otherwise healthy", which is where the rule for short breaks applies.
//
// A short break's own failures can make the builds around it look unreliable. So they're otherwise
// healthy if they're healthy as they stand, or would be without their first short break.
import ./history { Run, Span, real_runs }
import ./periods { Period, steady_periods }
import ./short_breaks { cut_at_breaks }
import ./tally { tally_of, verdict_in }

// The test's periods by statistics alone, and the unreliable ones that are down to a short break.
pub type Backdrop { periods: List<Span>, spoiled_by_break: Set<Span> }

// The statistics are run again on the whole history, without each period's first break. A period
// was spoiled by its break if nothing looks wrong in it any more.
pub fn Backdrop.new(runs: [Run], steady: [Period]) -> Backdrop {
  var spoiled = steady.filter(it => it.verdict == :unreliable).map(it => it.span)
  spoiled.retain(span => cut_at_breaks(runs, span).any(piece => piece.is_break))
  if not spoiled.is_empty() {
    again = steady_periods(steady.flat_map(it => without_first_break(runs, it.span)))
    still_bad = again.filter(it => it.verdict != :healthy)
    spoiled.retain(span => not still_bad.any(it => it.span.overlaps(span)))
  }

  Backdrop { periods: steady.map(it => it.span), spoiled_by_break: Set.of(spoiled) }
}

// The span is one of those periods, or what a long break has left of one. Such a remnant also gets
// a look by itself, since it's judged by its own runs, whatever lies across the long break.
pub fn Backdrop.is_otherwise_healthy(self, runs: [Run], span: Span) -> Bool {
  claim if verdict_in(runs, span) != :unreliable { result == (verdict_in(runs, span) == :healthy) }

  verdict = verdict_in(runs, span)
  if verdict != :unreliable { return verdict == :healthy }
  period = @periods[@periods.partition_point(it => it.last < span.first)]
  if @spoiled_by_break.has(period) { return true }
  span != period and tally_of(without_first_break(runs, span)).verdict() == :healthy
}

// The span's real runs, but for its first short break. Each later one is left as one failure, so
// that a test which keeps on failing twice is still seen to be unreliable.
fn without_first_break(runs: [Run], span: Span) -> List<Run> {
  var kept = List<Run>(), is_first = true
  for piece in cut_at_breaks(runs, span) {
    real = real_runs(runs, piece.span)
    if not piece.is_break {
      kept.extend(real)
    } else if is_first {
      is_first = false
    } else {
      kept.push(real[0])
    }
  }

  kept
}
