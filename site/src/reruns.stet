// What reruns cost, and which of them a set of repairs would have saved.
import ./diagnosis { Failure }
import ./history { History, Run, Span, Test }
import ./rerun_rules {
  all_runs, are_distinct, has_no_repeats, has_right_causes, lists, time_spent, was_attempted,
}

// An attempt after a build's first. `causes` are those of the failures behind it, which are all
// the failures in that build's earlier attempts. If no test was still failing, it has no causes.
pub data Rerun { build: Int, attempt: Int, millis: Int, causes: List<Int> }

pub fn reruns_of(history: History, failures: [Failure]) -> List<Rerun> {
  spec runs = all_runs(history.tests)
  claim every rerun in result { has_right_causes(rerun, failures, history.tests) }

  // Each attempt after a build's first is listed once, with the time of all its runs.
  claim every run in runs { run.attempt <= 1 or lists(result, run.build, run.attempt) }
  claim has_no_repeats(result)
  claim every it in result {
    it.attempt > 1
      and was_attempted(runs, it.build, it.attempt)
      and it.millis == time_spent(runs, it.build, it.attempt)
  }

  by_build = failures_by_build(failures)
  all_times = rerun_times(history)
  var reruns = List<Rerun>()
  for build, times in all_times {
    invariant every it in reruns {
      0 <= it.build < build and all_times[it.build].get(it.attempt) == it.millis
    }

    invariant every done in 0..build {
      every attempt, _ in all_times[done] { lists(reruns, done, attempt) }
    }

    invariant has_no_repeats(reruns)
    invariant every it in reruns { has_right_causes(it, failures, history.tests) }

    found = by_build.get(build) else []
    failing = times_still_failing(found, history.tests)
    for attempt, millis in times {
      invariant has_no_repeats(reruns)
      invariant every it in reruns { it.build < build or not _rest.has(it.attempt) }

      is_failing = failing.any(it => it.has(attempt))
      causes = if is_failing { causes_before(attempt, found) } else { [] }
      rerun = Rerun { build, attempt, millis, causes }
      prove has_right_causes(rerun, failures, history.tests)
      reruns.push(rerun)
    }
  }

  prove every run in runs { run.attempt <= 1 or lists(reruns, run.build, run.attempt) } by {
    prove run.attempt <= 1 or all_times[run.build].has(run.attempt)
  }

  reruns
}

// For each build, the time that each of its reruns spent running tests.
fn rerun_times(history: History) -> List<Map<Int, Int>> {
  claim result.size == history.builds.size and adds_up(result, all_runs(history.tests))

  var times = List.filled(history.builds.size, Map<Int, Int>())
  for number, test in history.tests {
    invariant adds_up(times, all_runs(history.tests[..number]))

    for at, run in test.runs {
      invariant adds_up(times, all_runs(history.tests[..number]) + test.runs[..at])

      if run.attempt > 1 { times[run.build].get_or_insert(run.attempt, 0) += run.millis }
    }
  }

  times
}

fn failures_by_build(failures: [Failure]) -> Map<Int, List<Failure>> {
  claim every build: Int {
    (result.get(build) else []) == failures.filter(it => it.build == build)
  }

  var by_build = Map<Int, List<Failure>>()
  for failure in failures { by_build.get_or_insert(failure.build, []).push(failure) }
  by_build
}

// A test is still failing from a failure's attempt until it next really runs in that build, if it
// does.
data StillFailing { after: Int, until: Int? }

fn StillFailing.has(self, attempt: Int) -> Bool { @after < attempt <= (@until else attempt) }

fn times_still_failing(failures: [Failure], tests: [Test]) -> List<StillFailing> {
  claim result.size == failures.size
  claim every at, it in failures {
    tests.get(it.test) is some(test) and every attempt: Int {
      result[at].has(attempt)
        == (it.attempt < attempt and not test.ran_between(it.build, it.attempt, attempt))
    }
  }

  var times = List<StillFailing>()
  for failure in failures {
    until = tests[failure.test].next_real_attempt(failure.build, failure.attempt)
    times.push(StillFailing { after: failure.attempt, until })
  }

  times
}

fn causes_before(attempt: Int, failures: [Failure]) -> List<Int> {
  claim are_distinct(result)
  claim every it in failures {
    if it.attempt < attempt { result.has(it.cause) }
  }

  claim every cause in result {
    any it in failures { it.attempt < attempt and it.cause == cause }
  }

  var causes = Set<Int>()
  for at, failure in failures {
    invariant every it in failures[..at] {
      if it.attempt < attempt { causes.has(it.cause) }
    }

    if failure.attempt < attempt { causes.add(failure.cause) }
  }

  causes.keys()
}

// No repair would have saved a rerun that began with no test still failing.
pub fn Rerun.is_saved_by(self, repaired: [Int]) -> Bool {
  not @causes.is_empty() and @causes.all(cause => repaired.has(cause))
}

pub fn reruns_in(reruns: [Rerun], span: Span) -> List<Rerun> {
  claim result == reruns.filter(it => span.first <= it.build <= span.last)

  reruns.filter(rerun => span.has(rerun.build))
}

pub data Bill { reruns: Int = 0, millis: Int = 0, saved_reruns: Int = 0, saved_millis: Int = 0 }

pub fn bill_for(reruns: [Rerun], repaired: [Int]) -> Bill {
  claim result.reruns == reruns.size and result.millis == reruns.sum(it => it.millis)
  claim result.saved_reruns == reruns.count(it => it.is_saved_by(repaired))
  claim result.saved_millis == reruns.filter(it => it.is_saved_by(repaired)).sum(it => it.millis)

  // Nobody is promised more time than was spent, or any time for doing nothing.
  claim if every it in reruns { it.millis >= 0 } { 0 <= result.saved_millis <= result.millis }
  claim if repaired.is_empty() { result.saved_millis == 0 }

  var bill = Bill {}
  for rerun in reruns { bill.add(rerun, repaired) }
  bill
}

pub fn Bill.add(edit self, rerun: Rerun, repaired: [Int]) {
  @reruns += 1
  @millis += rerun.millis
  if rerun.is_saved_by(repaired) {
    @saved_reruns += 1
    @saved_millis += rerun.millis
  }
}

// The rest is for proofs alone.

spec fn adds_up(times: [Map<Int, Int>], runs: [Run]) -> Bool {
  every build, by_attempt in times {
    every attempt: Int {
      by_attempt.has(attempt) == (attempt > 1 and was_attempted(runs, build, attempt))
        and (attempt <= 1 or (by_attempt.get(attempt) else 0) == time_spent(runs, build, attempt))
    }
  }
}
