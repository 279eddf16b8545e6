// Notices trouble that's confined to one machine.
//
// Every machine has a few peculiar failures, as machine_blame.stet defines them. One is in trouble
// while it has far more of them than the others do. In a large suite they all have many, so each
// test's own runs are compared too.
//
// Each platform is looked at as if the file had no other, and only then are troubles joined.
import ./change_points { sightings_of, steady_stretches }
import ./groups { Part }
import ./history { History, Run, Span, Test, runs_within }
import ./machine_blame { Suite, is_peculiar, trouble_for }
import ./machine_rules { are_confined, is_confined, is_judged }
import ./tally { Tally, evidence_of_difference, tally_of }
import ./witnesses { Witnesses }

pub data Trouble {
  machine: Int,
  span: Span,
  // For each test that it hit, the positions of the runs that it's blamed for.
  blamed: Map<Int, Set<Int>>,
  // One for each test that it hit, with the builds that the trouble lasted on that test's platform.
  parts: List<Part> = [],
}

// A machine has to be this many times worse than the others,
const least_rate_ratio = 3.0

// and a fault has to explain that some 8,000 (e to the 9th) times better than chance does.
pub const least_evidence = 9.0

pub fn find_troubles(history: History) -> List<Trouble> {
  claim every it in result { is_confined(history.tests, it.blamed, it.machine, it.span) }
  claim every it in result { is_judged(history.tests, it) }

  var suites = Map<Text, List<Int>>(), troubles = List<Trouble>()
  for number, test in history.tests { suites.get_or_insert(test.platform, []).push(number) }
  for _, suite in suites {
    invariant are_confined(history.tests, troubles)
    invariant every it in troubles { is_judged(history.tests, it) }

    troubles.append(troubles_on_platform(history, suite))
  }

  var joined = List<Trouble>()
  for next in troubles.sorted_by(it => (it.machine, it.span.first)) {
    invariant are_confined(history.tests, joined)
    invariant every it in joined { is_judged(history.tests, it) }

    if edit joined.last() is some(last)
        and last.machine == next.machine
        and last.span.overlaps(next.span) {
      spec before = last
      last.take_in(next)
      proof joining_keeps_parts(history.tests, last, before, next)
    } else {
      joined.push(next)
    }
  }

  // Ties between repairs go by this order, so it mustn't rest on what the machines are called.
  joined.sorted_by(it => (it.span.first, it.span.last, it.blamed.keys()))
}

fn Trouble.take_in(edit self, other: Trouble) {
  claim @machine == old @machine and @span == (old @span).joined(other.span)
  claim is_made_of(@blamed, old @blamed, other.blamed) and @parts == old @parts + other.parts

  @span = @span.joined(other.span)
  for test, positions in other.blamed {
    invariant is_made_of(@blamed, old @blamed, other.blamed)

    @blamed.get_or_insert(test, Set()).add_all(positions)
  }

  @parts.extend(other.parts)
}

spec fn is_made_of(
  both: Map<Int, Set<Int>>,
  one: Map<Int, Set<Int>>,
  other: Map<Int, Set<Int>>,
) -> Bool {
  every test, positions in both {
    (one.has(test) or other.has(test)) and every at in positions {
      (one.get(test) is some(own) and own.has(at)) or (other.get(test) is some(own) and own.has(at))
    }
  }
}

proof fn joining_keeps_parts(tests: [Test], both: Trouble, one: Trouble, other: Trouble) {
  require is_judged(tests, one), is_judged(tests, other)
  require both.machine == one.machine, both.machine == other.machine
  require is_made_of(both.blamed, one.blamed, other.blamed), both.parts == one.parts + other.parts
  claim is_judged(tests, both)
}

fn troubles_on_platform(history: History, numbers: [Int]) -> List<Trouble> {
  claim are_confined(history.tests, result)
  claim every it in result { is_judged(history.tests, it) }

  if has_one_machine(history, numbers) { return [] }
  failing = numbers.filter(it => history.tests[it].runs.any(run => run.outcome == :failed))
  witnesses = Map.of(failing, number => (number, Witnesses(history.tests[number].runs)))
  suite = Suite { tests: numbers, witnesses }
  jobs = jobs_of(history, suite)
  found = troubles_of_jobs(history, suite, jobs) + troubles_of_tests(history, suite)
  merged(found, history.tests).map(trouble => completed(trouble, history, suite))
}

fn completed(trouble: Trouble, history: History, suite: Suite) -> Trouble {
  proved require is_confined(history.tests, trouble.blamed, trouble.machine, trouble.span)
  claim is_confined(history.tests, result.blamed, result.machine, result.span)
  claim is_judged(history.tests, result)

  // Each test that it hit in some of its time may have been hit in the rest.
  Trouble { machine, span, blamed, .. } = trouble
  var whole = trouble_for(history, suite, blamed.keys(), machine, span)
  whole.take_in(trouble)
  whole.parts = whole.blamed.keys().map(test => {
    Part { test, span, is_mended: history.tests[test].next_pass_on(machine, span.last) is not none }
  })

  whole
}

fn has_one_machine(history: History, suite: [Int]) -> Bool {
  first = history.tests[suite[0]].runs[0].machine
  suite.all(number => history.tests[number].runs.all(run => run.machine == first))
}

fn troubles_of_jobs(history: History, suite: Suite, jobs: [Run]) -> List<Trouble> {
  claim are_confined(history.tests, result)

  (spans, own_jobs) = (troubled_spans(jobs, least_evidence), by_machine(jobs))
  var troubles = List<Trouble>()
  for at, (machine, span) in spans {
    var trouble = trouble_for(history, suite, suite.tests, machine, span)

    // If the trouble nearly always hits the same tests, one that failed just once is a bystander.
    one_offs = trouble.blamed.count((_, positions) => positions.size == 1)
    if one_offs * 10 < trouble.blamed.values().sum(positions => positions.size) {
      trouble.blamed.retain((_, positions) => positions.size > 1)
    }

    own = own_jobs.get(machine) else panic("a troubled machine has jobs")
    until = match spans.get(at + 1) {
      some((other, next)) if other == machine => next.first - 1
      else => own[own.size - 1].build
    }

    last = end_by_own_tests(trouble, runs_within(own, Span { ..span, last: until }), history.tests)
    trouble.span.last = max(span.last, last)
    troubles.push(trouble)
  }

  troubles
}

// Jobs that leave out a trouble's tests make it seem to end at its last failure, so that a lucky
// pass after that would mend it. This is where it ends by the rest of these jobs, which are its
// machine's from its start.
fn end_by_own_tests(trouble: Trouble, jobs: [Run], tests: [Test]) -> Int {
  var tried = Set<Int>()
  for number, _ in trouble.blamed {
    for run in tests[number].runs_in(Span { ..trouble.span, last: jobs[jobs.size - 1].build }) {
      if run.machine == trouble.machine and run.outcome != :skipped { tried.add(run.build) }
    }
  }

  telling = jobs.filter(job => tried.has(job.build))
  if telling.size == jobs.size { return trouble.span.last }
  stretch = steady_stretches(telling).first_where(it => it.has(trouble.span.last))
    else return trouble.span.last
  within = runs_within(telling, stretch)
  has_eased = outweighs(tally_of(runs_within(telling, trouble.span)), tally_of(within))
  if has_eased { trouble.span.last } else { end_of(within) }
}

// The last build of a trouble that has these runs. Passes after its last failure may be luck, and
// belong to it, unless it had failed in every build since its first.
fn end_of(runs: [Run]) -> Int {
  sightings = sightings_of(runs)
  first = sightings.find_where(it => it.tally.failures > 0) else panic("a trouble has a failure")
  streak = sightings[first..first + sightings.count(it => it.tally.failures > 0)]
  ending = if streak.all(it => it.tally.failures > 0) { streak } else { sightings[..] }
  ending[ending.size - 1].build
}

// Each test is another chance for a coincidence, so a larger suite needs more evidence.
fn troubles_of_tests(history: History, suite: Suite) -> List<Trouble> {
  claim are_confined(history.tests, result)

  evidence = least_evidence + F64(suite.tests.size).ln()
  var troubles = List<Trouble>()
  for number, witnesses in suite.witnesses {
    runs = telling_runs(history.tests[number].runs, witnesses)
    for (machine, span) in troubled_spans(runs, evidence) {
      troubles.push(trouble_for(history, suite, [number], machine, span))
    }
  }

  troubles
}

// The runs by which one test's machines are compared. A shared break would make them all look
// alike, and the pass that ends a flake would make one that flakes in every build look half well.
fn telling_runs(runs: [Run], witnesses: Witnesses) -> List<Run> {
  runs.filter(run => match run.outcome {
    :passed => not witnesses.failed_with(run)
    :failed => not (witnesses.streak_at(run.build).is_shared_break() and witnesses.is_in_break(run))
    :skipped => false
  })
}

// Those that go on from one another become one, and those with no test are dropped.
fn merged(troubles: [Trouble], tests: [Test]) -> List<Trouble> {
  claim if are_confined(tests, troubles) { are_confined(tests, result) }

  var kept = List<Trouble>()
  for next in troubles.sorted_by(it => (it.machine, it.span.first)) {
    if next.blamed.is_empty() { continue }
    if edit kept.last() is some(last) and last.goes_on_in(next, tests) {
      last.take_in(next)
    } else {
      kept.push(next)
    }
  }

  kept
}

// They're on one machine, and they overlap, or both hit a test that didn't pass there in between.
fn Trouble.goes_on_in(self, next: Trouble, tests: [Test]) -> Bool {
  if @machine != next.machine { return false }
  @span.overlaps(next.span) or next.blamed.any((test, _) => {
    @blamed.has(test)
      and not (tests[test].next_pass_on(@machine, @span.last) is some(pass)
        and pass < next.span.first)
  })
}

// A job is all that one machine ran in one attempt. Here it fails if it had a peculiar failure, so
// one bad moment that fails a hundred tests is only counted once.
fn jobs_of(history: History, suite: Suite) -> List<Run> {
  var jobs = Map<(Int, Int, Int), Run>()
  for number in suite.tests {
    for run in history.tests[number].runs {
      if run.outcome == :skipped { continue }
      edit job =
        jobs.get_or_insert((run.build, run.attempt, run.machine), Run { ..run, outcome: :passed })
      if suite.witnesses.get(number) is some(witnesses) and is_peculiar(run, witnesses) {
        job.outcome = :failed
      }
    }
  }

  jobs.values().sorted_by(job => job.build)
}

// Each machine that did far worse than the others, and when. The runs are in order of build.
fn troubled_spans(runs: [Run], evidence: F64) -> List<(Int, Span)> {
  failed = runs.filter(run => run.outcome == :failed)
  if failed.is_empty() { return [] }
  passed = runs.filter(run => run.outcome == :passed)
  var spans = List<(Int, Span)>()
  for machine, own in by_machine(runs) {
    var was_troubled = false
    for span in steady_stretches(own) {
      within = runs_within(own, span)
      here = tally_of(within)
      elsewhere = Tally {
        passes: runs_within(passed, span).size - here.passes,
        failures: runs_within(failed, span).size - here.failures,
      }

      is_troubled = is_far_worse(here, elsewhere, evidence)
      if is_troubled and was_troubled {
        spans[spans.size - 1].1.last = end_of(within)
      } else if is_troubled {
        spans.push((machine, Span { ..span, last: end_of(within) }))
      }

      was_troubled = is_troubled
    }
  }

  spans
}

pub fn by_machine(runs: [Run]) -> Map<Int, List<Run>> {
  var own = Map<Int, List<Run>>()
  for run in runs { own.get_or_insert(run.machine, []).push(run) }
  own
}

pub fn outweighs(here: Tally, elsewhere: Tally) -> Bool {
  here.rate() >= least_rate_ratio * elsewhere.rate()
}

pub fn is_far_worse(here: Tally, elsewhere: Tally, evidence: F64) -> Bool {
  outweighs(here, elsewhere) and evidence_of_difference(here, elsewhere) >= evidence
}
