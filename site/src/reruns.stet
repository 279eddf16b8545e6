// What reruns cost, and which of them a set of repairs would have saved.
import ./diagnosis { Failure, diagnose }
import ./diagnosis_rules { lists_the_failures }
import ./history { History, Run, Span, Test }

// An attempt after a build's first. `causes` are those of the failures behind it, which are all
// the failures in that build's earlier attempts. If no test was still failing, it has no causes.
pub data Rerun { build: Int, attempt: Int, millis: Int, causes: List<Int> }

spec fn is_behind(failure: Failure, rerun: Rerun) -> Bool {
  failure.build == rerun.build and failure.attempt < rerun.attempt
}

// Some failure is behind the rerun, and its test hasn't really run since.
spec fn is_called_for(rerun: Rerun, failures: [Failure], tests: [Test]) -> Bool {
  any it in failures {
    is_behind(it, rerun)
      and tests.get(it.test) is some(test)
      and not test.ran_between(rerun.build, it.attempt, rerun.attempt)
  }
}

spec fn knows_its_causes(rerun: Rerun, failures: [Failure]) -> Bool {
  (every it in failures {
    if is_behind(it, rerun) { rerun.causes.has(it.cause) }
  })
    and every cause in rerun.causes {
      any it in failures { is_behind(it, rerun) and it.cause == cause }
    }
}

spec fn has_right_causes(rerun: Rerun, failures: [Failure], tests: [Test]) -> Bool {
  if not is_called_for(rerun, failures, tests) { return rerun.causes.is_empty() }
  knows_its_causes(rerun, failures) and are_distinct(rerun.causes)
}

pub spec fn are_distinct(causes: [Int]) -> Bool {
  every later, cause in causes { not causes[..later].has(cause) }
}

spec fn all_runs(tests: [Test]) -> [Run] { tests.flat_map(test => test.runs) }

spec fn was_attempted(runs: [Run], build: Int, attempt: Int) -> Bool {
  any run in runs { run.build == build and run.attempt == attempt }
}

spec fn time_spent(runs: [Run], build: Int, attempt: Int) -> Int {
  runs.filter(run => run.build == build and run.attempt == attempt).sum(run => run.millis)
}

spec fn lists(reruns: [Rerun], build: Int, attempt: Int) -> Bool {
  any it in reruns { it.build == build and it.attempt == attempt }
}

spec fn has_no_repeats(reruns: [Rerun]) -> Bool {
  every later, it in reruns { not lists(reruns[..later], it.build, it.attempt) }
}

pub fn reruns_of(history: History, failures: [Failure]) -> List<Rerun> {
  spec runs = all_runs(history.tests)
  claim every rerun in result { has_right_causes(rerun, failures, history.tests) }

  // Each attempt after a build's first is listed once, with the time of all its runs.
  claim every run in runs { run.attempt <= 1 or lists(result, run.build, run.attempt) }
  claim has_no_repeats(result)
  claim every it in result {
    it.attempt > 1
      and was_attempted(runs, it.build, it.attempt)
      and it.millis == time_spent(runs, it.build, it.attempt)
  }

  by_build = failures_by_build(failures)
  all_times = rerun_times(history)
  var reruns = List<Rerun>()
  for build, times in all_times {
    invariant every it in reruns {
      0 <= it.build < build and all_times[it.build].get(it.attempt) == it.millis
    }

    invariant every done in 0..build {
      every attempt, _ in all_times[done] { lists(reruns, done, attempt) }
    }

    invariant has_no_repeats(reruns)
    invariant every it in reruns { has_right_causes(it, failures, history.tests) }

    found = by_build.get(build) else []
    failing = times_still_failing(found, history.tests)
    for attempt, millis in times {
      invariant has_no_repeats(reruns)
      invariant every it in reruns { it.build < build or not _rest.has(it.attempt) }

      is_failing = failing.any(it => it.has(attempt))
      causes = if is_failing { causes_before(attempt, found) } else { [] }
      rerun = Rerun { build, attempt, millis, causes }
      prove has_right_causes(rerun, failures, history.tests)
      reruns.push(rerun)
    }
  }

  prove every run in runs { run.attempt <= 1 or lists(reruns, run.build, run.attempt) } by {
    prove run.attempt <= 1 or all_times[run.build].has(run.attempt)
  }

  reruns
}

spec fn adds_up(times: [Map<Int, Int>], runs: [Run]) -> Bool {
  every build, by_attempt in times {
    every attempt: Int {
      by_attempt.has(attempt) == (attempt > 1 and was_attempted(runs, build, attempt))
        and (attempt <= 1 or (by_attempt.get(attempt) else 0) == time_spent(runs, build, attempt))
    }
  }
}

// For each build, the time that each of its reruns spent running tests.
fn rerun_times(history: History) -> List<Map<Int, Int>> {
  claim result.size == history.builds.size and adds_up(result, all_runs(history.tests))

  var times = List.filled(history.builds.size, Map<Int, Int>())
  for number, test in history.tests {
    invariant adds_up(times, all_runs(history.tests[..number]))

    for at, run in test.runs {
      invariant adds_up(times, all_runs(history.tests[..number]) + test.runs[..at])

      if run.attempt > 1 { times[run.build].get_or_insert(run.attempt, 0) += run.millis }
    }
  }

  times
}

fn failures_by_build(failures: [Failure]) -> Map<Int, List<Failure>> {
  claim every build: Int {
    (result.get(build) else []) == failures.filter(it => it.build == build)
  }

  var by_build = Map<Int, List<Failure>>()
  for failure in failures { by_build.get_or_insert(failure.build, []).push(failure) }
  by_build
}

// A test is still failing from a failure's attempt until it next really runs in that build, if it
// does.
data StillFailing { after: Int, until: Int? }

fn StillFailing.has(self, attempt: Int) -> Bool { @after < attempt <= (@until else attempt) }

fn times_still_failing(failures: [Failure], tests: [Test]) -> List<StillFailing> {
  claim result.size == failures.size
  claim every at, it in failures {
    tests.get(it.test) is some(test) and every attempt: Int {
      result[at].has(attempt)
        == (it.attempt < attempt and not test.ran_between(it.build, it.attempt, attempt))
    }
  }

  var times = List<StillFailing>()
  for failure in failures {
    until = tests[failure.test].next_real_attempt(failure.build, failure.attempt)
    times.push(StillFailing { after: failure.attempt, until })
  }

  times
}

fn causes_before(attempt: Int, failures: [Failure]) -> List<Int> {
  claim are_distinct(result)
  claim every it in failures {
    if it.attempt < attempt { result.has(it.cause) }
  }

  claim every cause in result {
    any it in failures { it.attempt < attempt and it.cause == cause }
  }

  var causes = Set<Int>()
  for at, failure in failures {
    invariant every it in failures[..at] {
      if it.attempt < attempt { causes.has(it.cause) }
    }

    if failure.attempt < attempt { causes.add(failure.cause) }
  }

  causes.keys()
}

// No repair would have saved a rerun that began with no test still failing.
pub fn Rerun.is_saved_by(self, repaired: [Int]) -> Bool {
  not @causes.is_empty() and @causes.all(cause => repaired.has(cause))
}

// The brief's rule, in terms of the failures themselves.
pub proof fn saved_only_if_all_is_repaired(history: History, failures: [Failure], repaired: [Int]) {
  claim every rerun in reruns_of(history, failures) {
    rerun.is_saved_by(repaired)
      == (is_called_for(rerun, failures, history.tests) and every it in failures {
        if is_behind(it, rerun) { repaired.has(it.cause) }
      })
  }
}

// Every failed run before this rerun in its build is listed, under a cause that's repaired.
spec fn is_all_repaired(rerun: Rerun, tests: [Test], failures: [Failure], repaired: [Int]) -> Bool {
  every number, test in tests {
    every at, run in test.runs {
      if run.outcome == :failed and run.build == rerun.build and run.attempt < rerun.attempt {
        any it in failures {
          it.test == number and it.run == at and repaired.has(it.cause)
        }
      }
    }
  }
}

// The test has a failure in the latest earlier attempt of this build in which it really ran.
spec fn is_still_failing(test: Test, rerun: Rerun) -> Bool {
  any failed in test.runs {
    failed.outcome == :failed
      and failed.build == rerun.build
      and failed.attempt < rerun.attempt
      and every run in test.runs {
        if run.outcome != :skipped and run.build == rerun.build and run.attempt < rerun.attempt {
          run.attempt <= failed.attempt
        }
      }
  }
}

// The same rule from end to end, in terms of the runs.
pub proof fn no_failure_is_overlooked(history: History, repaired: [Int]) {
  claim if diagnose(history) returns diagnosis
      and reruns_of(history, diagnosis.failures) returns reruns {
    every rerun in reruns {
      rerun.is_saved_by(repaired)
        == ((any test in history.tests { is_still_failing(test, rerun) })
          and is_all_repaired(rerun, history.tests, diagnosis.failures, repaired))
    }
  }

  if diagnose(history) returns diagnosis and reruns_of(history, diagnosis.failures) returns reruns {
    prove every rerun in reruns {
      rerun.is_saved_by(repaired)
        == ((any test in history.tests { is_still_failing(test, rerun) })
          and is_all_repaired(rerun, history.tests, diagnosis.failures, repaired))
    } by {
      saved_only_if_all_is_repaired(history, diagnosis.failures, repaired)
      failures_speak_for_runs(rerun, history.tests, diagnosis.failures, repaired)
    }
  }
}

// If the failures are just the failed runs, then it's all the same which of them a rule speaks of.
proof fn failures_speak_for_runs(
  rerun: Rerun,
  tests: [Test],
  failures: [Failure],
  repaired: [Int],
) {
  require lists_the_failures(failures, tests)
  claim is_called_for(rerun, failures, tests) == any test in tests { is_still_failing(test, rerun) }
  claim is_all_repaired(rerun, tests, failures, repaired) == every it in failures {
    if is_behind(it, rerun) { repaired.has(it.cause) }
  }
}

pub fn reruns_in(reruns: [Rerun], span: Span) -> List<Rerun> {
  claim result == reruns.filter(it => span.first <= it.build <= span.last)

  reruns.filter(rerun => span.has(rerun.build))
}

pub data Bill { reruns: Int = 0, millis: Int = 0, saved_reruns: Int = 0, saved_millis: Int = 0 }

pub fn bill_for(reruns: [Rerun], repaired: [Int]) -> Bill {
  claim result.reruns == reruns.size and result.millis == reruns.sum(it => it.millis)
  claim result.saved_reruns == reruns.count(it => it.is_saved_by(repaired))
  claim result.saved_millis == reruns.filter(it => it.is_saved_by(repaired)).sum(it => it.millis)

  // Nobody is promised more time than was spent, or any time for doing nothing.
  claim if every it in reruns { it.millis >= 0 } { 0 <= result.saved_millis <= result.millis }
  claim if repaired.is_empty() { result.saved_millis == 0 }

  var bill = Bill {}
  for rerun in reruns { bill.add(rerun, repaired) }
  bill
}

pub fn Bill.add(edit self, rerun: Rerun, repaired: [Int]) {
  @reruns += 1
  @millis += rerun.millis
  if rerun.is_saved_by(repaired) {
    @saved_reruns += 1
    @saved_millis += rerun.millis
  }
}
