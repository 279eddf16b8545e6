// What's promised of reruns and their savings, in terms of the runs. Nothing here is run.
import ./diagnosis { Failure, diagnose }
import ./diagnosis_rules { lists_the_failures }
import ./history { History, Run, Test }
import ./reruns { Rerun, reruns_of }

pub spec fn all_runs(tests: [Test]) -> [Run] { tests.flat_map(test => test.runs) }

pub spec fn was_attempted(runs: [Run], build: Int, attempt: Int) -> Bool {
  any run in runs { run.build == build and run.attempt == attempt }
}

pub spec fn time_spent(runs: [Run], build: Int, attempt: Int) -> Int {
  runs.filter(run => run.build == build and run.attempt == attempt).sum(run => run.millis)
}

pub spec fn lists(reruns: [Rerun], build: Int, attempt: Int) -> Bool {
  any it in reruns { it.build == build and it.attempt == attempt }
}

pub spec fn has_no_repeats(reruns: [Rerun]) -> Bool {
  every later, it in reruns { not lists(reruns[..later], it.build, it.attempt) }
}

spec fn is_behind(failure: Failure, rerun: Rerun) -> Bool {
  failure.build == rerun.build and failure.attempt < rerun.attempt
}

// Some failure is behind the rerun, and its test hasn't really run since.
spec fn is_called_for(rerun: Rerun, failures: [Failure], tests: [Test]) -> Bool {
  any it in failures {
    is_behind(it, rerun)
      and tests.get(it.test) is some(test)
      and not test.ran_between(rerun.build, it.attempt, rerun.attempt)
  }
}

spec fn knows_its_causes(rerun: Rerun, failures: [Failure]) -> Bool {
  (every it in failures {
    if is_behind(it, rerun) { rerun.causes.has(it.cause) }
  })
    and every cause in rerun.causes {
      any it in failures { is_behind(it, rerun) and it.cause == cause }
    }
}

pub spec fn has_right_causes(rerun: Rerun, failures: [Failure], tests: [Test]) -> Bool {
  if not is_called_for(rerun, failures, tests) { return rerun.causes.is_empty() }
  knows_its_causes(rerun, failures) and are_distinct(rerun.causes)
}

pub spec fn are_distinct(causes: [Int]) -> Bool {
  every later, cause in causes { not causes[..later].has(cause) }
}

// The brief's rule, in terms of the failures themselves.
pub proof fn saved_only_if_all_is_repaired(history: History, failures: [Failure], repaired: [Int]) {
  claim every rerun in reruns_of(history, failures) {
    rerun.is_saved_by(repaired)
      == (is_called_for(rerun, failures, history.tests) and every it in failures {
        if is_behind(it, rerun) { repaired.has(it.cause) }
      })
  }
}

// Every failed run before this rerun in its build is listed, under a cause that's repaired.
spec fn is_all_repaired(rerun: Rerun, tests: [Test], failures: [Failure], repaired: [Int]) -> Bool {
  every number, test in tests {
    every at, run in test.runs {
      if run.outcome == :failed and run.build == rerun.build and run.attempt < rerun.attempt {
        any it in failures {
          it.test == number and it.run == at and repaired.has(it.cause)
        }
      }
    }
  }
}

// The test has a failure in the latest earlier attempt of this build in which it really ran.
spec fn is_still_failing(test: Test, rerun: Rerun) -> Bool {
  any failed in test.runs {
    failed.outcome == :failed
      and failed.build == rerun.build
      and failed.attempt < rerun.attempt
      and every run in test.runs {
        if run.outcome != :skipped and run.build == rerun.build and run.attempt < rerun.attempt {
          run.attempt <= failed.attempt
        }
      }
  }
}

// The same rule from end to end, in terms of the runs.
pub proof fn no_failure_is_overlooked(history: History, repaired: [Int]) {
  claim if diagnose(history) returns diagnosis
      and reruns_of(history, diagnosis.failures) returns reruns {
    every rerun in reruns {
      rerun.is_saved_by(repaired)
        == ((any test in history.tests { is_still_failing(test, rerun) })
          and is_all_repaired(rerun, history.tests, diagnosis.failures, repaired))
    }
  }

  if diagnose(history) returns diagnosis and reruns_of(history, diagnosis.failures) returns reruns {
    prove every rerun in reruns {
      rerun.is_saved_by(repaired)
        == ((any test in history.tests { is_still_failing(test, rerun) })
          and is_all_repaired(rerun, history.tests, diagnosis.failures, repaired))
    } by {
      saved_only_if_all_is_repaired(history, diagnosis.failures, repaired)
      failures_speak_for_runs(rerun, history.tests, diagnosis.failures, repaired)
    }
  }
}

// The rest is for proofs alone.

// If the failures are just the failed runs, then it's all the same which of them a rule speaks of.
proof fn failures_speak_for_runs(
  rerun: Rerun,
  tests: [Test],
  failures: [Failure],
  repaired: [Int],
) {
  require lists_the_failures(failures, tests)
  claim is_called_for(rerun, failures, tests) == any test in tests { is_still_failing(test, rerun) }
  claim is_all_repaired(rerun, tests, failures, repaired) == every it in failures {
    if is_behind(it, rerun) { repaired.has(it.cause) }
  }
}
