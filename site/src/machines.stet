// Notices trouble that's confined to one machine.
//
// Every machine has a few peculiar failures, as machine_blame.stet defines them. One is in trouble
// while it has far more of them than the others do. In a large suite they all have many, so each
// test's own runs are compared too.
//
// Each platform is looked at as if the file had no other, and only then are troubles joined.
import ./change_points { steady_stretches }
import ./history { History, Run, Span, Test, runs_within }
import ./machine_blame { Blame, Suite, blame_for, is_peculiar }
import ./machine_rules { are_confined, is_confined, is_judged }
import ./sightings { real_sightings_of }
import ./tally { Tally, evidence_of_difference, tally_of }
import ./troubles { Trouble, join_across_platforms, join_on_one_platform }
import ./witnesses { Witnesses }

// A machine has to be this many times worse than the others,
const least_rate_ratio = 3.0

// and a fault has to explain that some 8,000 (e to the 9th) times better than chance does.
pub const least_evidence = 9.0

pub fn find_troubles(history: History) -> List<Trouble> {
  claim every it in result { is_confined(history.tests, it.blamed, it.machine, it.span) }
  claim every it in result { is_judged(history.tests, it) }

  var platforms = Map<Text, List<Int>>(), blames = List<Blame>()
  for number, test in history.tests { platforms.get_or_insert(test.platform, []).push(number) }
  for _, tests in platforms {
    invariant are_confined(history.tests, blames)

    blames.append(blames_on_platform(history, tests))
  }

  // Ties between repairs go by this order, so it mustn't rest on what the machines are called.
  join_across_platforms(blames, history.tests)
    .sorted_by(it => (it.span.first, it.span.last, it.blamed.keys()))
}

fn blames_on_platform(history: History, tests: [Int]) -> List<Blame> {
  claim are_confined(history.tests, result)

  if has_one_machine(history, tests) { return [] }
  failing = tests.filter(it => history.tests[it].runs.any(run => run.outcome == :failed))
  witnesses = Map.of(failing, number => (number, Witnesses(history.tests[number].runs)))
  suite = Suite { tests, witnesses }
  var found = search_jobs(history, suite) + search_tests(history, suite)
  found.retain(blame => not blame.runs.is_empty())
  join_on_one_platform(found, history.tests).map(blame => widened(blame, history, suite))
}

// Each test that the machine hit in some of these builds may have been hit in the rest.
fn widened(blame: Blame, history: History, suite: Suite) -> Blame {
  proved require is_confined(history.tests, blame.runs, blame.machine, blame.span)
  claim is_confined(history.tests, result.runs, result.machine, result.span)

  var whole = blame_for(history, suite, blame.runs.keys(), blame.machine, blame.span)
  whole.take_in(blame)
  whole
}

fn has_one_machine(history: History, suite: [Int]) -> Bool {
  first = history.tests[suite[0]].runs[0].machine
  suite.all(number => history.tests[number].runs.all(run => run.machine == first))
}

fn search_jobs(history: History, suite: Suite) -> List<Blame> {
  claim are_confined(history.tests, result)

  jobs = jobs_of(history, suite)
  (spans, own_jobs) = (troubled_spans(jobs, least_evidence), by_machine(jobs))
  var blames = List<Blame>()
  for at, (machine, span) in spans {
    var blame = blame_for(history, suite, suite.tests, machine, span)

    // If the trouble nearly always hits the same tests, one that failed just once is a bystander.
    one_offs = blame.runs.count((_, positions) => positions.size == 1)
    if one_offs * 10 < blame.runs.values().sum(positions => positions.size) {
      blame.runs.retain((_, positions) => positions.size > 1)
    }

    own = own_jobs.get(machine) else panic("a troubled machine has jobs")
    until = match spans.get(at + 1) {
      some((other, next)) if other == machine => next.first - 1
      else => own[own.size - 1].build
    }

    last = end_by_own_tests(blame, runs_within(own, Span { ..span, last: until }), history.tests)
    blame.span.last = max(span.last, last)
    blames.push(blame)
  }

  blames
}

// Jobs that leave out a trouble's tests make it seem to end at its last failure, so that a lucky
// pass after that would mend it. This is where it ends by the rest of these jobs, which are its
// machine's from its start.
fn end_by_own_tests(blame: Blame, jobs: [Run], tests: [Test]) -> Int {
  var tried = Set<Int>()
  for number, _ in blame.runs {
    for run in tests[number].runs_in(Span { ..blame.span, last: jobs[jobs.size - 1].build }) {
      if run.machine == blame.machine and run.outcome != :skipped { tried.add(run.build) }
    }
  }

  telling = jobs.filter(job => tried.has(job.build))
  if telling.size == jobs.size { return blame.span.last }
  stretch =
    steady_stretches(telling).first_where(it => it.has(blame.span.last)) else return blame.span.last
  within = runs_within(telling, stretch)
  has_eased = outweighs(tally_of(runs_within(telling, blame.span)), tally_of(within))
  if has_eased { blame.span.last } else { end_of(within) }
}

// The last build of a trouble that has these runs. Passes after its last failure may be luck, and
// belong to it, unless it had failed in every build since its first.
fn end_of(runs: [Run]) -> Int {
  sightings = real_sightings_of(runs)
  first = sightings.find_where(it => it.tally.failures > 0) else panic("a trouble has a failure")
  streak = sightings[first..first + sightings.count(it => it.tally.failures > 0)]
  ending = if streak.all(it => it.tally.failures > 0) { streak } else { sightings[..] }
  ending[ending.size - 1].build
}

// Each test is another chance for a coincidence, so a larger suite needs more evidence.
fn search_tests(history: History, suite: Suite) -> List<Blame> {
  claim are_confined(history.tests, result)

  evidence = least_evidence + F64(suite.tests.size).ln()
  var blames = List<Blame>()
  for number, witnesses in suite.witnesses {
    runs = telling_runs(history.tests[number].runs, witnesses)
    for (machine, span) in troubled_spans(runs, evidence) {
      blames.push(blame_for(history, suite, [number], machine, span))
    }
  }

  blames
}

// The runs by which one test's machines are compared. A shared break would make them all look
// alike, and the pass that ends a flake would make one that flakes in every build look half well.
fn telling_runs(runs: [Run], witnesses: Witnesses) -> List<Run> {
  runs.filter(run => match run.outcome {
    :passed => not witnesses.failed_with(run)
    :failed => not (witnesses.streak_at(run.build).is_shared_break() and witnesses.is_in_break(run))
    :skipped => false
  })
}

// A job is all that one machine ran in one attempt. Here it fails if it had a peculiar failure, so
// one bad moment that fails a hundred tests is only counted once.
fn jobs_of(history: History, suite: Suite) -> List<Run> {
  var jobs = Map<(Int, Int, Int), Run>()
  for number in suite.tests {
    for run in history.tests[number].runs {
      if run.outcome == :skipped { continue }
      edit job =
        jobs.get_or_insert((run.build, run.attempt, run.machine), Run { ..run, outcome: :passed })
      if suite.witnesses.get(number) is some(witnesses) and is_peculiar(run, witnesses) {
        job.outcome = :failed
      }
    }
  }

  jobs.values().sorted_by(job => job.build)
}

// Each machine that did far worse than the others, and when. The runs are in order of build.
fn troubled_spans(runs: [Run], evidence: F64) -> List<(Int, Span)> {
  failed = runs.filter(run => run.outcome == :failed)
  if failed.is_empty() { return [] }
  passed = runs.filter(run => run.outcome == :passed)
  var spans = List<(Int, Span)>()
  for machine, own in by_machine(runs) {
    var was_troubled = false
    for span in steady_stretches(own) {
      within = runs_within(own, span)
      here = tally_of(within)
      elsewhere = Tally {
        passes: runs_within(passed, span).size - here.passes,
        failures: runs_within(failed, span).size - here.failures,
      }

      is_troubled = is_far_worse(here, elsewhere, evidence)
      if is_troubled and was_troubled {
        spans[spans.size - 1].1.last = end_of(within)
      } else if is_troubled {
        spans.push((machine, Span { ..span, last: end_of(within) }))
      }

      was_troubled = is_troubled
    }
  }

  spans
}

pub fn by_machine(runs: [Run]) -> Map<Int, List<Run>> {
  var own = Map<Int, List<Run>>()
  for run in runs { own.get_or_insert(run.machine, []).push(run) }
  own
}

pub fn outweighs(here: Tally, elsewhere: Tally) -> Bool {
  here.rate() >= least_rate_ratio * elsewhere.rate()
}

pub fn is_far_worse(here: Tally, elsewhere: Tally, evidence: F64) -> Bool {
  outweighs(here, elsewhere) and evidence_of_difference(here, elsewhere) >= evidence
}
