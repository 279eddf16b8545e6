// Judges each test on each platform, and then finds the breaks that only show across platforms.
import ./history { Run, Span, Test, happened, is_in_order, runs_within }
import ./period_rules { are_periods_of, fails_while_healthy, share_no_break }
import ./periods { Period, periods_of, with_breaks_in }

// `runs` has, for each test, those that it's judged by.
pub fn periods_of_tests(tests: [Test], runs: [List<Run>]) -> List<List<Period>> {
  proved require runs.size == tests.size and every own in runs { is_in_order(own) }
  claim result.size == tests.size
  claim every number, own in runs { are_periods_of(own, result[number]) }
  claim every one, test in tests {
    every other, before in tests[..one] {
      test.name != before.name or share_no_break(runs[one], result[one], runs[other], result[other])
    }
  }

  var periods = runs.map(own => periods_of(own))
  lone = List.filled_by(tests.size, number => lone_builds(runs[number], periods[number]))
  for number, builds in shared_builds(tests, lone) {
    if not builds.is_empty() {
      periods[number] = with_breaks_in(runs[number], periods[number], builds)
    }
  }

  periods
}

// The builds in which a test had a lone failure, and didn't pass.
fn lone_builds(runs: [Run], periods: [Period]) -> List<Int> {
  proved require is_in_order(runs)
  claim every build: Int {
    result.has(build) == fails_while_healthy(runs, periods, build)
  }

  var builds = List<Int>()
  for period in periods {
    if period.verdict == :healthy { builds.extend(builds_without_pass(runs, period.span)) }
  }

  builds
}

fn builds_without_pass(runs: [Run], span: Span) -> List<Int> {
  proved require is_in_order(runs)
  claim every build: Int {
    result.has(build)
      == (span.has(build)
        and happened(runs, :failed, build, build)
        and not happened(runs, :passed, build, build))
  }

  var builds = List<Int>()
  within = runs_within(runs, span)
  for done, run in within {
    invariant every build: Int {
      builds.has(build)
        == (happened(within[..done], :failed, build, build)
          and not happened(runs, :passed, build, build))
    }

    if run.outcome == :failed and not passed_in(runs, run.build) { builds.push(run.build) }
  }

  builds
}

fn passed_in(runs: [Run], build: Int) -> Bool {
  claim if is_in_order(runs) { result == happened(runs, :passed, build, build) }

  runs_within(runs, Span { first: build, last: build }).any(run => run.outcome == :passed)
}

// Of each test's builds, those that it also has on another platform.
fn shared_builds(tests: [Test], builds: [List<Int>]) -> List<Set<Int>> {
  proved require builds.size == tests.size
  claim result.size == tests.size
  claim every one, found in result {
    every build: Int {
      found.has(build)
        == (builds[one].has(build) and any other in 0..tests.size {
          other != one and tests[other].name == tests[one].name and builds[other].has(build)
        })
    }
  }

  // For each name and build, these are the platforms that have it.
  var holders = Map<(Text, Int), Set<Int>>()
  for number, test in tests {
    invariant every key: (Text, Int) {
      every it: Int {
        holds(holders, key, it) == (it < number and has_key(tests, builds, key, it))
      }
    }

    for at, build in builds[number] {
      invariant every key: (Text, Int) {
        every it: Int {
          holds(holders, key, it)
            == (has_key(tests, builds, key, it)
              and (it < number or (it == number and builds[it][..at].has(key.1))))
        }
      }

      holders.get_or_insert((test.name, build), Set()).add(number)
    }
  }

  List.filled_by(
    tests.size,
    number => shared_with_others(holders, tests[number].name, number, builds[number]),
  )
}

fn shared_with_others(
  holders: Map<(Text, Int), Set<Int>>,
  name: Text,
  test: Int,
  builds: [Int],
) -> Set<Int> {
  claim every build: Int {
    result.has(build)
      == (builds.has(build)
        and any other: Int { other != test and holds(holders, (name, build), other) })
  }

  var shared = Set<Int>()
  for build in builds {
    if holders[(name, build)].any(other => other != test) { shared.add(build) }
  }

  shared
}

// The rest is for proofs alone.

spec fn holds(holders: Map<(Text, Int), Set<Int>>, key: (Text, Int), test: Int) -> Bool {
  holders.get(key) is some(tests) and tests.has(test)
}

spec fn has_key(tests: [Test], builds: [List<Int>], key: (Text, Int), test: Int) -> Bool {
  tests.get(test)?.name == key.0 and builds.get(test) is some(own) and own.has(key.1)
}
