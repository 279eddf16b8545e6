// Finds the breaks that are too short for statistics, by a rule: two failures with no pass.
import ./division { are_linked, is_tight, splits }
import ./history { Run, Span, happened, is_in_order, real_in, real_runs, runs_within }
import ./period_rules { hides_no_break }

// A test that fails this many times without passing is broken, if it's otherwise healthy.
pub const least_failures = 2

// A piece begins and ends with a build in which the test really ran.
pub data Piece { span: Span, is_break: Bool }

// Divides the span into its breaks and what lies between them.
pub fn cut_at_breaks(runs: [Run], span: Span) -> List<Piece> {
  claim if is_in_order(runs) {
    every piece in result {
      is_cut_right(runs, piece) and span.has(piece.span.first) and span.has(piece.span.last)
    }
  }

  claim if is_in_order(runs) and is_tight(runs, span) {
    splits(runs, span, result.map(piece => piece.span))
  }

  real = real_runs(runs, span)
  broken = broken_builds(real)
  pieces = cut_at_builds(runs, span, broken)
  prove if is_in_order(runs) {
    every piece in pieces { is_cut_right(runs, piece) }
  } by {
    prove every piece in pieces { is_cut_right(runs, piece) } by {
      uniform_is_right(runs, span, real, broken, piece)
    }
  }

  pieces
}

// Divides the span into the breaks that these builds make, and what lies between them.
pub fn cut_at_builds(runs: [Run], span: Span, broken: Set<Int>) -> List<Piece> {
  claim if is_in_order(runs) {
    every piece in result { is_uniform(runs, span, broken, piece) }
  }

  claim if is_in_order(runs) and is_tight(runs, span) {
    splits(runs, span, result.map(piece => piece.span))
  }

  real = real_runs(runs, span)
  var pieces = List<Piece>()
  for at, run in real {
    invariant pieces.last()?.span.last == real[..at].last()?.build
    invariant if is_in_order(runs) {
      every piece in pieces { is_uniform(runs, span, broken, piece) }
    }

    invariant pieces.first()?.span.first == real[..at].first()?.build
    invariant if pieces.last() is some(last) { last.is_break == broken.has(last.span.last) }
    invariant if is_in_order(runs) { are_linked(runs, pieces.map(piece => piece.span)) }

    is_break = broken.has(run.build)
    if pieces.last()?.is_break == is_break {
      pieces[pieces.size - 1].span.last = run.build
    } else {
      pieces.push(Piece { span: Span { first: run.build, last: run.build }, is_break })
    }
  }

  pieces
}

// Enough failures in a row mean a break, unless the test also passed in one of their builds.
fn broken_builds(real: [Run]) -> Set<Int> {
  claim if is_in_order(real) { marks_breaks(real, result, real.size) }

  var broken = Set<Int>()
  for last in least_failures - 1..real.size {
    invariant if is_in_order(real) { marks_breaks(real, broken, last) }

    first = last + 1 - least_failures
    if real[first].outcome != :failed or real[last].outcome != :failed { continue }
    span = Span { first: real[first].build, last: real[last].build }
    if runs_within(real, span).any(run => run.outcome == :passed) { continue }
    for at in first..=last { broken.add(real[at].build) }
  }

  broken
}

// The rest is for proofs alone.

spec fn is_cut_right(runs: [Run], piece: Piece) -> Bool {
  Span { first, last } = piece.span
  if piece.is_break {
    not happened(runs, :passed, first, last)
  } else {
    hides_no_break(runs, piece.span)
  }
}

// The piece lies within the whole. If it's a break, the builds of its real runs are all marked, and
// otherwise none is.
pub spec fn is_uniform(runs: [Run], whole: Span, broken: Set<Int>, piece: Piece) -> Bool {
  whole.has(piece.span.first)
    and whole.has(piece.span.last)
    and broken.has(piece.span.last) == piece.is_break
    and every run in runs {
      run.outcome == :skipped
        or not piece.span.has(run.build)
        or broken.has(run.build) == piece.is_break
    }
}

// No marked build has a pass, and two failures in a row with no pass in their builds are marked, if
// they're among the first `done` runs.
spec fn marks_breaks(real: [Run], broken: Set<Int>, done: Int) -> Bool {
  (every run in real { run.outcome != :passed or not broken.has(run.build) })
    and every at in 1..min(done, real.size) {
      if real[at - 1].outcome == :failed
          and real[at].outcome == :failed
          and not happened(real, :passed, real[at - 1].build, real[at].build) {
        broken.has(real[at].build)
      }
    }
}

// A stretch that hid a break would have two failures in a row, and so a marked build.
proof fn uniform_is_right(runs: [Run], span: Span, real: [Run], broken: Set<Int>, piece: Piece) {
  require is_in_order(real), real == real_in(runs, span)
  require marks_breaks(real, broken, real.size), is_uniform(runs, span, broken, piece)
  claim is_cut_right(runs, piece)

  if piece.is_break { return }
  prove every first in piece.span.first..=piece.span.last {
    every last in first..=piece.span.last {
      happened(runs, :passed, first, last)
        or runs.count(run => run.outcome == :failed and first <= run.build <= last) <= 1
    }
  } by {
    two_in_a_row(real, first, last)
  }
}

// If these builds have two failures, then two of their runs are next to each other.
proof fn two_in_a_row(runs: [Run], first: Int, last: Int) {
  require is_in_order(runs)
  claim runs.count(run => run.outcome == :failed and first <= run.build <= last) <= 1
    or any at in 1..runs.size { first <= runs[at - 1].build and runs[at].build <= last }

  if runs.size > 0 { two_in_a_row(runs[..runs.size - 1], first, last) }
}
