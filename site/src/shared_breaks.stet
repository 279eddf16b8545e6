// Judges each test on each platform, and then finds the breaks that only show across platforms.
import ./history { Run, Span, Test, happened, is_in_order, runs_within }
import ./period_rules { are_periods_of }
import ./periods { Period, periods_of, with_breaks_in }

// `runs` has, for each test, those that it's judged by.
pub fn periods_of_tests(tests: [Test], runs: [List<Run>]) -> List<List<Period>> {
  proved require runs.size == tests.size and every own in runs { is_in_order(own) }
  claim result.size == tests.size
  claim every number, own in runs { are_periods_of(own, result[number]) }

  var periods = runs.map(own => periods_of(own))
  lone = List.filled_by(tests.size, number => lone_builds(runs[number], periods[number]))
  for number, builds in shared_builds(tests, lone) {
    if not builds.is_empty() {
      periods[number] = with_breaks_in(runs[number], periods[number], builds)
    }
  }

  periods
}

// The builds in which a test had a lone failure, and didn't pass.
fn lone_builds(runs: [Run], periods: [Period]) -> Set<Int> {
  var builds = Set<Int>()
  for period in periods {
    if period.verdict != :healthy { continue }
    for run in runs_within(runs, period.span) {
      if run.outcome != :failed { continue }
      same_build = runs_within(runs, Span { first: run.build, last: run.build })
      if not same_build.any(it => it.outcome == :passed) { builds.add(run.build) }
    }
  }

  builds
}

// Of each test's builds, those that it also has on another platform.
fn shared_builds(tests: [Test], builds: [Set<Int>]) -> List<Set<Int>> {
  var seen = Set<(Text, Int)>(), shared = Set<(Text, Int)>()
  for number, test in tests {
    for build in builds[number] {
      if not seen.add((test.name, build)) { shared.add((test.name, build)) }
    }
  }

  List.filled_by(tests.size, number => {
    builds[number].filter(build => shared.has((tests[number].name, build)))
  })
}
