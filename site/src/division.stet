// What it means for spans to divide up a test's history. Nothing here is run.
import ./history { Run, Span }

pub spec fn really_ran(runs: [Run], build: Int) -> Bool {
  any run in runs { run.outcome != :skipped and run.build == build }
}

// It begins and ends with a build in which the test really ran.
pub spec fn is_tight(runs: [Run], span: Span) -> Bool {
  span.first <= span.last and really_ran(runs, span.first) and really_ran(runs, span.last)
}

// `build` is later than `after`, and the test never really ran between them. If `after` is none,
// it never really ran before `build`.
pub spec fn comes_next(runs: [Run], after: Int?, build: Int) -> Bool {
  (if after is some(last) { last < build }) and every run in runs {
    if run.outcome != :skipped and run.build < build { after is some(last) and run.build <= last }
  }
}

// The test never really ran after this build, or if that's none, at all.
pub spec fn ends_by(runs: [Run], end: Int?) -> Bool {
  every run in runs {
    if run.outcome != :skipped { end is some(last) and run.build <= last }
  }
}

// Each span takes up where the one before it left off. Loops keep this true as they add spans.
pub spec fn is_chain(runs: [Run], spans: [Span]) -> Bool {
  every at, span in spans {
    is_tight(runs, span) and comes_next(runs, spans.get(at - 1)?.last, span.first)
  }
}

pub spec fn divides(runs: [Run], spans: [Span]) -> Bool {
  is_chain(runs, spans) and ends_by(runs, spans.last()?.last)
}

// The parts are a chain from one end of the whole to the other.
pub spec fn splits(runs: [Run], whole: Span, parts: [Span]) -> Bool {
  parts.first()?.first == whole.first
    and parts.last()?.last == whole.last
    and are_linked(runs, parts)
}

// This is a chain that may begin anywhere.
pub spec fn are_linked(runs: [Run], spans: [Span]) -> Bool {
  every at, span in spans {
    is_tight(runs, span) and (at == 0 or comes_next(runs, spans[at - 1].last, span.first))
  }
}

// A chain leaves out no real run before its end.
pub proof fn chain_covers(runs: [Run], spans: [Span]) {
  require is_chain(runs, spans)
  claim every run in runs {
    if run.outcome != :skipped and spans.last() is some(end) and run.build <= end.last {
      any span in spans { span.first <= run.build <= span.last }
    }
  }

  if spans.size > 0 { chain_covers(runs, spans[..spans.size - 1]) }
}
