// Finds the breaks that are too short for statistics, by a rule: two failures with no pass.
import ./history { Run, Span, runs_within }

// A piece begins and ends with a build in which the test really ran.
pub data Piece { span: Span, is_break: Bool }

// Divides the span into its breaks and what lies between them.
pub fn cut_at_breaks(runs: [Run], span: Span) -> List<Piece> {
  real = real_runs(runs, span)
  broken = broken_builds(real)
  var pieces = List<Piece>()
  for run in real {
    is_break = broken.has(run.build)
    if pieces.last()?.is_break == is_break {
      pieces[pieces.size - 1].span.last = run.build
    } else {
      pieces.push(Piece { span: Span { first: run.build, last: run.build }, is_break })
    }
  }

  pieces
}

// Two failures in a row mean a break, unless the test also passed in the build of either.
fn broken_builds(real: [Run]) -> Set<Int> {
  var broken = Set<Int>()
  for at in 1..real.size {
    if real[at - 1].outcome != :failed or real[at].outcome != :failed { continue }
    pair = Span { first: real[at - 1].build, last: real[at].build }
    if runs_within(real, pair).any(run => run.outcome == :passed) { continue }
    broken.add(pair.first)
    broken.add(pair.last)
  }

  broken
}

// The span's real runs as they'd be but for its first break. Any further break is left as one
// failure, so that a test which keeps on failing twice is still seen to be unreliable.
pub fn but_for_break(runs: [Run], span: Span) -> List<Run> {
  var kept = List<Run>(), is_first = true
  for piece in cut_at_breaks(runs, span) {
    real = real_runs(runs, piece.span)
    if not piece.is_break {
      kept.extend(real)
    } else if is_first {
      is_first = false
    } else {
      kept.push(real[0])
    }
  }

  kept
}

fn real_runs(runs: [Run], span: Span) -> List<Run> {
  runs_within(runs, span).filter(run => run.outcome != :skipped)
}
