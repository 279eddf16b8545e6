// Finds the breaks that are too long to put down to luck, however unreliable the test is.
import ./division { divides, ends_by, is_chain }
import ./history { Run, Span, is_in_order }
import ./period_rules { failed_builds, hides_no_long_break, is_long_break }
import ./sightings { Sighting, counts_passes, misses_none, real_sightings_of }

// A test that fails in this many builds without passing is broken.
pub const least_builds = 8

// Each long break becomes one span. What's left is cut wherever one of the given spans begins.
pub fn cut_at_long_breaks(runs: [Run], given: [Span]) -> List<Span> {
  proved require is_in_order(runs)
  claim divides(runs, result)
  claim every span in result { hides_no_long_break(runs, span) }

  sightings = real_sightings_of(runs)
  broken = broken_builds(sightings)
  starts = Set.of(given.map(span => span.first))
  var spans = List<Span>()
  for at, sighting in sightings {
    invariant spans.last()?.last == sightings.get(at - 1)?.build
    invariant is_chain(runs, spans) and follow_marks(runs, spans, broken)

    build = sighting.build
    if spans.last() is some(last)
        and broken.has(last.last) == broken.has(build)
        and (broken.has(build) or not starts.has(build)) {
      spans[spans.size - 1].last = build
    } else {
      spans.push(Span { first: build, last: build })
    }
  }

  proof breaks_are_whole(runs, sightings, broken, spans)
  spans
}

fn broken_builds(sightings: [Sighting]) -> Set<Int> {
  claim marks_breaks(sightings, result, sightings.size)

  var broken = Set<Int>()
  for end in least_builds..=sightings.size {
    invariant marks_breaks(sightings, broken, end - 1)

    stretch = sightings[end - least_builds..end]
    if stretch.any(sighting => sighting.tally.passes > 0) { continue }
    for sighting in stretch { broken.add(sighting.build) }
  }

  broken
}

// The rest is for proofs alone.

// No marked build has a pass, and each stretch of the first `done` sightings is marked if need be.
spec fn marks_breaks(sightings: [Sighting], broken: Set<Int>, done: Int) -> Bool {
  (every build in broken {
    any it in sightings { it.build == build and it.tally.passes <= 0 }
  })
    and every end in least_builds..=min(done, sightings.size) {
      marks_stretch(sightings[end - least_builds..end], broken)
    }
}

spec fn marks_stretch(stretch: [Sighting], broken: Set<Int>) -> Bool {
  (any it in stretch { it.tally.passes > 0 }) or every it in stretch { broken.has(it.build) }
}

// A span's real runs are all marked or all unmarked, and no two marked spans are neighbors.
spec fn follow_marks(runs: [Run], spans: [Span], broken: Set<Int>) -> Bool {
  every at, span in spans {
    (at == 0 or not broken.has(spans[at - 1].last) or not broken.has(span.last))
      and every run in runs {
        if run.outcome != :skipped and span.has(run.build) {
          broken.has(run.build) == broken.has(span.last)
        }
      }
  }
}

spec fn are_sightings_of(runs: [Run], sightings: [Sighting]) -> Bool {
  misses_none(runs, sightings)
    and ends_by(runs, sightings.last()?.build)
    and counts_passes(runs, sightings)
}

// A marked span has no pass, and has no marked neighbor to share a long break with.
proof fn breaks_are_whole(runs: [Run], sightings: [Sighting], broken: Set<Int>, spans: [Span]) {
  require are_sightings_of(runs, sightings), marks_breaks(sightings, broken, sightings.size)
  require divides(runs, spans), follow_marks(runs, spans, broken)
  claim every span in spans { hides_no_long_break(runs, span) }

  prove every first: Int {
    every last: Int {
      if is_long_break(runs, first, last) { is_marked(runs, broken, first, last) }
    }
  } by {
    if is_long_break(runs, first, last) {
      long_break_is_marked(runs, sightings, broken, first, last)
    }
  }

  prove every run in runs { run.outcome != :passed or not broken.has(run.build) }
}

spec fn is_marked(runs: [Run], broken: Set<Int>, first: Int, last: Int) -> Bool {
  every run in runs {
    if run.outcome != :skipped and first <= run.build <= last { broken.has(run.build) }
  }
}

// A long break has enough sightings, so each of them is in some stretch that was marked.
proof fn long_break_is_marked(
  runs: [Run],
  sightings: [Sighting],
  broken: Set<Int>,
  first: Int,
  last: Int,
) {
  require are_sightings_of(runs, sightings),
    marks_breaks(sightings, broken, sightings.size),
    is_long_break(runs, first, last)
  claim is_marked(runs, broken, first, last)

  all_are_sighted(runs, sightings)
  from = sightings.find_where(it => it.build == first) else return
  to = sightings.find_where(it => it.build == last) else return
  failed_builds_are_sighted(runs, sightings, from, to)

  // These are the break's sightings, and there are enough of them.
  prove to - from + 1 >= least_builds
  prove every at in from..=to { broken.has(sightings[at].build) } by {
    end = max(at + 1, from + least_builds)
    stretch = sightings[end - least_builds..end]
    prove marks_stretch(stretch, broken)
  }
}

proof fn all_are_sighted(runs: [Run], sightings: [Sighting]) {
  require misses_none(runs, sightings)
  claim every later, it in sightings {
    every earlier in sightings[..later] { earlier.build < it.build }
  }

  claim every run in runs {
    if run.outcome != :skipped and sightings.last() is some(end) and run.build <= end.build {
      any it in sightings { it.build == run.build }
    }
  }

  if sightings.size > 0 { all_are_sighted(runs, sightings[..sightings.size - 1]) }
}

// Between two sightings, each build with a failure has a sighting of its own.
proof fn failed_builds_are_sighted(runs: [Run], sightings: [Sighting], from: Int, to: Int) {
  require misses_none(runs, sightings), 0 <= from <= to < sightings.size
  decreases to
  claim sightings[from].build <= sightings[to].build
  claim failed_builds(runs, sightings[from].build, sightings[to].build) <= to - from + 1

  if to == from { return }
  failed_builds_are_sighted(runs, sightings, from, to - 1)
  prove failed_builds(runs, sightings[to - 1].build + 1, sightings[to].build - 1) == 0
}
