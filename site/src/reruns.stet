// What reruns cost, and which of them a set of repairs would have saved.
import ./diagnosis { Failure }
import ./history { History, Span }

// An attempt after a build's first. `causes` are those of the failures behind it, which are all
// the failures in that build's earlier attempts.
pub data Rerun { build: Int, attempt: Int, millis: Int, causes: List<Int> }

spec fn is_behind(failure: Failure, rerun: Rerun) -> Bool {
  failure.build == rerun.build and failure.attempt < rerun.attempt
}

spec fn knows_its_causes(rerun: Rerun, failures: [Failure]) -> Bool {
  (every it in failures {
    if is_behind(it, rerun) { rerun.causes.has(it.cause) }
  })
    and every cause in rerun.causes {
      any it in failures { is_behind(it, rerun) and it.cause == cause }
    }
}

pub fn reruns_of(history: History, failures: [Failure]) -> List<Rerun> {
  claim every rerun in result { knows_its_causes(rerun, failures) }

  by_build = failures_by_build(failures)
  var reruns = List<Rerun>()
  for build, times in rerun_times(history) {
    for attempt, millis in times {
      causes = if by_build.get(build) is some(found) { causes_before(attempt, found) } else { [] }
      reruns.push(Rerun { build, attempt, millis, causes })
    }
  }

  reruns
}

// For each build, the time that each of its reruns spent running tests.
fn rerun_times(history: History) -> List<Map<Int, Int>> {
  var times = List.filled(history.builds.size, Map<Int, Int>())
  for test in history.tests {
    for run in test.runs {
      if run.attempt > 1 { times[run.build].get_or_insert(run.attempt, 0) += run.millis }
    }
  }

  times
}

fn failures_by_build(failures: [Failure]) -> Map<Int, List<Failure>> {
  claim every build: Int {
    (result.get(build) else []) == failures.filter(it => it.build == build)
  }

  var by_build = Map<Int, List<Failure>>()
  for failure in failures { by_build.get_or_insert(failure.build, []).push(failure) }
  by_build
}

fn causes_before(attempt: Int, failures: [Failure]) -> List<Int> {
  claim every it in failures {
    if it.attempt < attempt { result.has(it.cause) }
  }

  claim every cause in result {
    any it in failures { it.attempt < attempt and it.cause == cause }
  }

  var causes = List<Int>()
  for failure in failures {
    if failure.attempt < attempt and not causes.has(failure.cause) { causes.push(failure.cause) }
  }

  causes
}

// No repair would have saved a rerun that had no failure behind it.
pub fn Rerun.is_saved_by(self, repaired: [Int]) -> Bool {
  not @causes.is_empty() and @causes.all(cause => repaired.has(cause))
}

// The brief's rule, in terms of the failures themselves.
pub proof fn saved_only_if_all_is_repaired(history: History, failures: [Failure], repaired: [Int]) {
  claim every rerun in reruns_of(history, failures) {
    rerun.is_saved_by(repaired)
      == ((any it in failures { is_behind(it, rerun) }) and every it in failures {
        if is_behind(it, rerun) { repaired.has(it.cause) }
      })
  }
}

pub fn reruns_in(reruns: [Rerun], span: Span) -> List<Rerun> {
  reruns.filter(rerun => span.has(rerun.build))
}

pub data Bill { reruns: Int = 0, millis: Int = 0, saved_reruns: Int = 0, saved_millis: Int = 0 }

pub fn bill_for(reruns: [Rerun], repaired: [Int]) -> Bill {
  claim result.reruns == reruns.size and result.millis == reruns.sum(it => it.millis)
  claim result.saved_reruns == reruns.count(it => it.is_saved_by(repaired))
  claim result.saved_millis == reruns.filter(it => it.is_saved_by(repaired)).sum(it => it.millis)

  // Nobody is promised more time than was spent, or any time for doing nothing.
  claim if every it in reruns { it.millis >= 0 } { 0 <= result.saved_millis <= result.millis }
  claim if repaired.is_empty() { result.saved_millis == 0 }

  var bill = Bill {}
  for rerun in reruns { bill.add(rerun, repaired) }
  bill
}

pub fn Bill.add(edit self, rerun: Rerun, repaired: [Int]) {
  @reruns += 1
  @millis += rerun.millis
  if rerun.is_saved_by(repaired) {
    @saved_reruns += 1
    @saved_millis += rerun.millis
  }
}
