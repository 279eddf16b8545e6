// The two ways of noticing a bad machine on one platform.
//
// By its jobs, a machine shows even if it fails a different test each time. But in a large suite
// every machine has many peculiar failures, which would hide one that keeps on failing just one
// test. So each test's own runs are compared too.
import ./history { History, Run }
import ./machine_blame { Blame, Suite, blame_for, is_peculiar }
import ./machine_rules { are_confined }
import ./slumps { Trial, least_evidence, slumps_in }
import ./trouble_ends { span_by_own_tests, span_of }
import ./witnesses { Witnesses }

// A test that failed just once in a slump is a one-off. They're bystanders if the slump has more
// than this many failures for each of them, since it then nearly always hits the same tests.
const failures_per_bystander = 10

pub fn search_jobs(history: History, suite: Suite) -> List<Blame> {
  claim are_confined(history.tests, result)

  var blames = List<Blame>()
  for slump in slumps_in(trials_of_jobs(history, suite), least_evidence) {
    invariant are_confined(history.tests, blames)

    var blame = blame_for(history, suite, suite.tests, slump.machine, span_of(slump))
    one_offs = blame.runs.count((_, positions) => positions.size == 1)
    if one_offs * failures_per_bystander < blame.runs.values().sum(positions => positions.size) {
      blame.runs.retain((_, positions) => positions.size > 1)
    }

    blame.span = span_by_own_tests(slump, blame, history.tests)
    blames.push(blame)
  }

  blames
}

// A job is all that one machine ran in one attempt. It fails its trial if it had a peculiar
// failure, so one bad moment that fails a hundred tests is only counted once.
fn trials_of_jobs(history: History, suite: Suite) -> List<Trial> {
  var has_failed = Map<(Int, Int, Int), Bool>()
  for number in suite.tests {
    for run in history.tests[number].runs {
      if run.outcome == :skipped { continue }
      edit job = has_failed.get_or_insert((run.build, run.attempt, run.machine), false)
      if suite.witnesses.get(number) is some(witnesses) and is_peculiar(run, witnesses) {
        job = true
      }
    }
  }

  has_failed
    .map((job, has_peculiar) => Trial { build: job.0, machine: job.2, has_failed: has_peculiar })
    .sorted_by(trial => trial.build)
}

// Each test is another chance for a coincidence, so a larger suite needs more evidence.
pub fn search_tests(history: History, suite: Suite) -> List<Blame> {
  claim are_confined(history.tests, result)

  evidence = least_evidence + F64(suite.tests.size).ln()
  var blames = List<Blame>()
  for number, witnesses in suite.witnesses {
    for slump in slumps_in(trials_of_test(history.tests[number].runs, witnesses), evidence) {
      blames.push(blame_for(history, suite, [number], slump.machine, span_of(slump)))
    }
  }

  blames
}

// Each real run is a trial, but for two kinds. A shared break would make all the machines look
// alike, and the pass that ends a flake would make one that flakes in every build look half well.
fn trials_of_test(runs: [Run], witnesses: Witnesses) -> List<Trial> {
  runs.filter_map(run => {
    is_left_out = match run.outcome {
      :passed => witnesses.failed_with(run)
      :failed => witnesses.streak_at(run.build).is_shared_break() and witnesses.is_in_break(run)
      :skipped => true
    }

    if is_left_out { return none }
    Trial { build: run.build, machine: run.machine, has_failed: run.outcome == :failed }
  })
}
