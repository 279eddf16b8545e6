// What `diagnose` promises of failures and their causes, in terms of the runs. Nothing here is run.
import ./diagnosis { Cause, Diagnosis, Failure }
import ./history { Run, Test }

// Each failed run is listed once, and nothing else is.
pub spec fn lists_the_failures(failures: [Failure], tests: [Test]) -> Bool {
  (every number, test in tests { lists_all(failures, number, test.runs) })
    and (every it in failures {
      0 <= it.test < tests.size and is_among(it, tests[it.test].runs)
    })
    and has_no_repeats(failures)
}

pub spec fn lists_all(failures: [Failure], test: Int, runs: [Run]) -> Bool {
  every at, run in runs {
    if run.outcome == :failed {
      any it in failures { it.test == test and it.run == at }
    }
  }
}

pub spec fn is_among(failure: Failure, runs: [Run]) -> Bool {
  run = runs.get(failure.run) else return false
  run.outcome == :failed and run.build == failure.build and run.attempt == failure.attempt
}

pub spec fn has_no_repeats(failures: [Failure]) -> Bool {
  every later, it in failures {
    every earlier in failures[..later] { earlier.test != it.test or earlier.run != it.run }
  }
}

// The cause names the test, takes in the run's build, and is no machine but the run's own.
spec fn could_explain(cause: Cause, test: Int, run: Run) -> Bool {
  cause.tests.has(test)
    and cause.span.has(run.build)
    and (cause.kind != :machine or cause.machine == run.machine)
}

// A machine isn't called mended unless the test really passed on it, in a build after this failure.
spec fn is_not_let_off(cause: Cause, test: Test, run: Run) -> Bool {
  cause.kind != :machine
    or cause.standings.overall != :over
    or test.passed_after(run.machine, run.build)
}

// All three positions exist, and that cause could explain that run, and isn't let off for it.
pub spec fn is_fair(causes: [Cause], cause: Int, tests: [Test], test: Int, run: Int) -> Bool {
  0 <= cause < causes.size
    and 0 <= test < tests.size
    and 0 <= run < tests[test].runs.size
    and could_explain(causes[cause], test, tests[test].runs[run])
    and is_not_let_off(causes[cause], tests[test], tests[test].runs[run])
}

// This failure is listed as a machine's, and so isn't held against its test.
pub spec fn is_excused(diagnosis: Diagnosis, test: Int, run: Int) -> Bool {
  any it in diagnosis.failures {
    it.test == test and it.run == run and diagnosis.causes.get(it.cause)?.kind == :machine
  }
}

// All of a test's runs, but for the failures that are listed as a machine's.
pub spec fn own_runs(diagnosis: Diagnosis, test: Int, runs: [Run]) -> [Run] {
  range_list(0, runs.size).filter(at => not is_excused(diagnosis, test, at)).map(at => runs[at])
}
