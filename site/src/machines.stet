// Notices trouble that's confined to one machine.
//
// A failure is "peculiar" if its test kept passing on the other machines around that time. Every
// machine has a few of those. One is in trouble while it has far more of them than the others do.
// In a large suite they all have many, so each test's own runs are compared too.
//
// Each platform is looked at as if the file had no other, and only then are troubles joined.
import ./change_points { steady_stretches }
import ./history { History, Run, Span, Test, runs_within }
import ./tally { Tally, evidence_of_difference, tally_of }
import ./witnesses { Witnesses }

pub data Trouble {
  machine: Int,
  span: Span,
  // For each test that it hit, the positions of the runs that it's blamed for.
  blamed: Map<Int, List<Int>>,
  // The platforms on which it isn't mended.
  ongoing_on: Set<Text>,
}

pub fn Trouble.is_ongoing(self) -> Bool { not @ongoing_on.is_empty() }

// All the tests of one platform, and the witnesses for each of them that ever failed.
data Suite { tests: List<Int>, witnesses: Map<Int, Witnesses> }

// A time for which a machine seems to have failed these tests.
data Suspicion { machine: Int, span: Span, tests: List<Int> }

// This many runs on other machines, on each side of a failure, have to pass for it to be peculiar.
const witness_count = 12

// A machine has to be this many times worse than the others,
const least_rate_ratio = 3.0

// and a fault has to explain that some 8,000 (e to the 9th) times better than chance does.
const least_evidence = 9.0

// Each of these positions has a failure on that machine, in those builds.
spec fn failed_there(runs: [Run], positions: [Int], machine: Int, span: Span) -> Bool {
  every at in positions {
    runs.get(at) is some(run)
      and run.outcome == :failed
      and run.machine == machine
      and span.has(run.build)
  }
}

pub spec fn is_confined(
  tests: [Test],
  blamed: Map<Int, List<Int>>,
  machine: Int,
  span: Span,
) -> Bool {
  every number, positions in blamed {
    tests.get(number) is some(test) and failed_there(test.runs, positions, machine, span)
  }
}

pub fn find_troubles(history: History) -> List<Trouble> {
  claim every it in result { is_confined(history.tests, it.blamed, it.machine, it.span) }

  var suites = Map<Text, List<Int>>(), troubles = List<Trouble>()
  for number, test in history.tests { suites.get_or_insert(test.platform, []).push(number) }
  for _, suite in suites {
    invariant every it in troubles { is_confined(history.tests, it.blamed, it.machine, it.span) }

    troubles.append(troubles_on_platform(history, suite))
  }

  var joined = List<Trouble>()
  for next in troubles.sorted_by(it => (it.machine, it.span.first)) {
    if edit joined.last() is some(last)
        and last.machine == next.machine
        and last.span.overlaps(next.span) {
      last.take_in(next)
    } else {
      joined.push(next)
    }
  }

  // Ties between repairs go by this order, so it mustn't rest on what the machines are called.
  joined.sorted_by(it => (it.span.first, it.span.last, it.blamed.keys()))
}

fn Trouble.take_in(edit self, other: Trouble) {
  claim @machine == old @machine and @span == (old @span).joined(other.span)
  claim is_made_of(@blamed, old @blamed, other.blamed)

  @span = @span.joined(other.span)
  for test, positions in other.blamed {
    invariant is_made_of(@blamed, old @blamed, other.blamed)

    @blamed.get_or_insert(test, []).extend(positions)
  }

  @ongoing_on.add_all(other.ongoing_on)
}

spec fn is_made_of(
  both: Map<Int, List<Int>>,
  one: Map<Int, List<Int>>,
  other: Map<Int, List<Int>>,
) -> Bool {
  every test, positions in both {
    (one.has(test) or other.has(test)) and every at in positions {
      (one.get(test) is some(own) and own.has(at)) or (other.get(test) is some(own) and own.has(at))
    }
  }
}

fn troubles_on_platform(history: History, numbers: [Int]) -> List<Trouble> {
  claim every it in result { is_confined(history.tests, it.blamed, it.machine, it.span) }

  if has_one_machine(history, numbers) { return [] }
  failing = numbers.filter(it => history.tests[it].runs.any(run => run.outcome == :failed))
  witnesses = Map.of(failing, number => (number, Witnesses(history.tests[number].runs)))
  suite = Suite { tests: numbers, witnesses }
  jobs = jobs_of(history, suite)
  last_builds = Map.of(jobs, job => (job.machine, job.build))
  suspicions = suspicions_of_jobs(history, suite, jobs) + suspicions_of_tests(history, suite)
  var troubles = List<Trouble>()
  for suspicion in merged(suspicions) {
    Suspicion { machine, span, tests } = suspicion
    blamed = blamed_tests(history, suite, tests, machine, span)
    is_ongoing = last_builds.get(machine) == span.last
      or blamed.any((number, positions) => not passed_since(history.tests[number].runs, positions))
    var ongoing_on = Set<Text>()
    if is_ongoing { ongoing_on.add(history.tests[numbers[0]].platform) }
    if not blamed.is_empty() { troubles.push(Trouble { machine, span, blamed, ongoing_on }) }
  }

  troubles
}

fn has_one_machine(history: History, suite: [Int]) -> Bool {
  first = history.tests[suite[0]].runs[0].machine
  suite.all(number => history.tests[number].runs.all(run => run.machine == first))
}

// Whether the test really passed on the machine of the last of these failures, after that one.
fn passed_since(runs: [Run], failures: [Int]) -> Bool {
  last = failures.last() else panic("a blamed test has a failure")
  runs[last..].any(run => run.machine == runs[last].machine and run.outcome == :passed)
}

fn suspicions_of_jobs(history: History, suite: Suite, jobs: [Run]) -> List<Suspicion> {
  troubled_spans(jobs, least_evidence).map(((machine, span)) => {
    var blamed = blamed_tests(history, suite, suite.tests, machine, span)

    // If the trouble nearly always hits the same tests, one that failed just once is a bystander.
    one_offs = blamed.count((_, positions) => positions.size == 1)
    if one_offs * 10 < blamed.values().sum(positions => positions.size) {
      blamed.retain((_, positions) => positions.size > 1)
    }

    Suspicion { machine, span, tests: blamed.keys() }
  })
}

// Each test is another chance for a coincidence, so a larger suite needs more evidence.
fn suspicions_of_tests(history: History, suite: Suite) -> List<Suspicion> {
  evidence = least_evidence + F64(suite.tests.size).ln()
  var suspicions = List<Suspicion>()
  for number in suite.tests {
    for (machine, span) in troubled_spans(history.tests[number].runs, evidence) {
      tests = blamed_tests(history, suite, [number], machine, span).keys()
      suspicions.push(Suspicion { machine, span, tests })
    }
  }

  suspicions
}

// Those that overlap on one machine become one, and those with no test are dropped.
fn merged(suspicions: [Suspicion]) -> List<Suspicion> {
  var kept = List<Suspicion>()
  for next in suspicions.sorted_by(it => (it.machine, it.span.first)) {
    if next.tests.is_empty() { continue }
    if edit kept.last() is some(last)
        and last.machine == next.machine
        and last.span.overlaps(next.span) {
      last.span = last.span.joined(next.span)
      last.tests.extend(next.tests)
    } else {
      kept.push(next)
    }
  }

  kept.map(it => Suspicion { ..it, tests: Set.of(it.tests).keys().sorted() })
}

// A job is all that one machine ran in one attempt. Here it fails if it had a peculiar failure, so
// one bad moment that fails a hundred tests is only counted once.
fn jobs_of(history: History, suite: Suite) -> List<Run> {
  var jobs = Map<(Int, Int, Int), Run>()
  for number in suite.tests {
    for run in history.tests[number].runs {
      if run.outcome == :skipped { continue }
      edit job =
        jobs.get_or_insert((run.build, run.attempt, run.machine), Run { ..run, outcome: :passed })
      if suite.witnesses.get(number) is some(witnesses)
          and fails_alone(run, witnesses, witness_count) {
        job.outcome = :failed
      }
    }
  }

  jobs.values().sorted_by(job => job.build)
}

// Each machine that did far worse than the others, and when. The runs are in order of build.
fn troubled_spans(runs: [Run], evidence: F64) -> List<(Int, Span)> {
  failed = runs.filter(run => run.outcome == :failed)
  if failed.is_empty() { return [] }
  passed = runs.filter(run => run.outcome == :passed)
  var spans = List<(Int, Span)>()
  for machine, own in by_machine(runs) {
    var was_troubled = false
    for span in steady_stretches(own) {
      here = tally_of(runs_within(own, span))
      elsewhere = Tally {
        passes: runs_within(passed, span).size - here.passes,
        failures: runs_within(failed, span).size - here.failures,
      }

      is_troubled = is_far_worse(here, elsewhere, evidence)
      if is_troubled and was_troubled {
        spans[spans.size - 1].1.last = span.last
      } else if is_troubled {
        spans.push((machine, span))
      }

      was_troubled = is_troubled
    }
  }

  spans
}

pub fn by_machine(runs: [Run]) -> Map<Int, List<Run>> {
  var own = Map<Int, List<Run>>()
  for run in runs { own.get_or_insert(run.machine, []).push(run) }
  own
}

fn is_far_worse(here: Tally, elsewhere: Tally, evidence: F64) -> Bool {
  here.rate() >= least_rate_ratio * elsewhere.rate()
    and evidence_of_difference(here, elsewhere) >= evidence
}

fn blamed_tests(
  history: History,
  suite: Suite,
  tests: [Int],
  machine: Int,
  span: Span,
) -> Map<Int, List<Int>> {
  claim is_confined(history.tests, result, machine, span)

  var blamed = Map<Int, List<Int>>()
  for number in tests {
    witnesses = suite.witnesses.get(number) else continue
    positions = blamed_runs(history.tests[number], witnesses, machine, span)
    if not positions.is_empty() { blamed[number] = positions }
  }

  blamed
}

// A test that's unreliable everywhere has a peculiar failure now and then, by chance. So a machine
// is only blamed if most of the test's scattered failures are peculiar to it, and never for one
// that's next to a failure elsewhere.
fn blamed_runs(test: Test, witnesses: Witnesses, machine: Int, span: Span) -> List<Int> {
  claim failed_there(test.runs, result, machine, span)

  // A Test has the runs of one platform, so a platform's only machine is never blamed.
  claim result.is_empty()
    or any run in test.runs { run.machine != machine and run.outcome == :passed }

  passed_elsewhere =
    test.runs_in(span).any(run => run.machine != machine and run.outcome == :passed)
  if not passed_elsewhere { return [] }
  var suspects = List<Int>(), strays_elsewhere = 0
  for at, run in test.runs {
    if not span.has(run.build) or not fails_alone(run, witnesses, 1) { continue }
    if run.machine == machine { suspects.push(at) } else { strays_elsewhere += 1 }
  }

  suspects = without_breaks(test.runs, witnesses, suspects)
  peculiar = suspects.count(at => fails_alone(test.runs[at], witnesses, witness_count))
  if peculiar * 2 > suspects.size + strays_elsewhere { suspects } else { [] }
}

// Failures with no pass between them are what a break looks like, even if one machine ran them all.
// So a streak of n builds is only put down to a machine that failed the test in n separate streaks.
fn without_breaks(runs: [Run], witnesses: Witnesses, suspects: [Int]) -> List<Int> {
  claim every at in result { suspects.has(at) }

  occasions = Set.of(suspects.map(at => witnesses.streak_of(runs[at]).number)).size
  suspects.filter(at => witnesses.streak_of(runs[at]).failed_builds <= occasions)
}

// Whether this run failed while the nearest ones on other machines really passed.
fn fails_alone(run: Run, witnesses: Witnesses, each_side: Int) -> Bool {
  if run.outcome != :failed { return false }
  others = witnesses.around(run, each_side)
  others.passes > 0 and others.failures == 0
}
