// Decides which failures a machine is blamed for, in some builds in which it did badly.
//
// A failure that's part of a break on the other machines is never a machine's. Of the rest:
// - It's "scattered" if the test's nearest rows on the other machines really ran, whatever came of
//   them. A machine is only ever blamed for scattered failures.
// - It's "peculiar" if, for a good way on each side, the test passed on the other machines and
//   never failed there. That's the sign of a bad machine, though every machine has a few by chance.
import ./history { History, Run, Span, Test }
import ./machine_rules { failed_at, failed_there, is_confined }
import ./slumps { is_far_worse, least_evidence, outweighs }
import ./tally { Tally, sum_of }
import ./witnesses { Witnesses }

// What one machine is blamed for in some builds.
pub data Blame {
  machine: Int,
  span: Span,
  // For each test that it hit, the positions of the runs that it's blamed for.
  runs: Map<Int, Set<Int>>,
}

// All the tests of one platform, and the witnesses for each of them that ever failed.
pub data Suite { tests: List<Int>, witnesses: Map<Int, Witnesses> }

// This many runs on other machines, on each side of a failure, have to pass for it to be peculiar.
const witness_count = 12

pub fn blame_for(history: History, suite: Suite, tests: [Int], machine: Int, span: Span) -> Blame {
  claim result.machine == machine and result.span == span
  claim is_confined(history.tests, result.runs, machine, span)

  var runs = Map<Int, Set<Int>>()
  for number in tests {
    witnesses = suite.witnesses.get(number) else continue
    positions = blamed_runs(history.tests[number], witnesses, machine, span)
    if not positions.is_empty() { runs[number] = positions }
  }

  Blame { machine, span, runs }
}

pub fn Blame.take_in(edit self, other: Blame) {
  claim @machine == old @machine and @span == (old @span).joined(other.span)
  claim is_made_of(@runs, old @runs, other.runs)

  @span = @span.joined(other.span)
  for test, positions in other.runs {
    invariant is_made_of(@runs, old @runs, other.runs)

    @runs.get_or_insert(test, Set()).add_all(positions)
  }
}

// A test that's unreliable everywhere has a peculiar failure now and then, by chance. So a machine
// is only blamed if most of the test's scattered failures are peculiar to it, or if it fails the
// test far more often than the others do.
fn blamed_runs(test: Test, witnesses: Witnesses, machine: Int, span: Span) -> Set<Int> {
  claim failed_there(test.runs, result, machine, span)

  // A Test has the runs of one platform, so a platform's only machine is never blamed.
  claim result.is_empty()
    or any run in test.runs { run.machine != machine and run.outcome == :passed }

  if not test.runs_in(span).any(run => run.machine != machine and run.outcome == :passed) {
    return Set()
  }

  // The positions of this machine's scattered failures, and how many the others have.
  var own = List<Int>(), elsewhere = 0
  start = test.runs.partition_point(run => run.build < span.first)
  for at in start..test.runs.partition_point(run => run.build <= span.last) {
    invariant every it in own { failed_at(test.runs, it, machine, span) }

    run = test.runs[at]
    if not is_scattered(run, witnesses) { continue }
    if run.machine == machine { own.push(at) } else { elsewhere += 1 }
  }

  own = without_breaks(test.runs, witnesses, own)
  if own.is_empty() { return Set() }
  peculiar = own.count(at => is_peculiar(test.runs[at], witnesses))
  if peculiar * 2 > own.size + elsewhere { return Set.of(own) }

  // The span was picked for looking bad, and a longer history has more spans to pick from.
  evidence = least_evidence + F64(test.runs.size).ln()
  nearby = sum_of(own.map(at => witnesses.around(test.runs[at], witness_count)))
  if stands_out(witnesses.tallies_in(span), machine, nearby, evidence) {
    Set.of(own)
  } else {
    Set()
  }
}

// The machine is far worse than the others, both by these tallies and `nearby` its own failures,
// and none of them is in much the same trouble.
fn stands_out(take tallies: Map<Int, Tally>, machine: Int, nearby: Tally, evidence: F64) -> Bool {
  here = tallies.swap_remove(machine) else return false
  elsewhere = sum_of(tallies.values())
  has_rival = tallies.any((_, other) => {
    not outweighs(here, other) and is_far_worse(other, elsewhere.minus(other), least_evidence)
  })

  is_far_worse(here, elsewhere, evidence) and outweighs(here, nearby) and not has_rival
}

// Failures with no pass between them are what a break looks like, even if one machine ran them all.
// So a streak of n builds is only put down to a machine that failed the test in n separate streaks.
fn without_breaks(runs: [Run], witnesses: Witnesses, failures: [Int]) -> List<Int> {
  claim every at in result { failures.has(at) }

  occasions = Set.of(failures.map(at => witnesses.streak_at(runs[at].build).number)).size
  failures.filter(at => witnesses.streak_at(runs[at].build).failed_builds <= occasions)
}

fn is_scattered(run: Run, witnesses: Witnesses) -> Bool {
  run.outcome == :failed and not witnesses.is_in_break(run) and witnesses.around(run, 1).total() > 0
}

pub fn is_peculiar(run: Run, witnesses: Witnesses) -> Bool {
  if run.outcome != :failed or witnesses.is_in_break(run) { return false }
  others = witnesses.around(run, witness_count)
  others.passes > 0 and others.failures == 0
}

// The rest is for proofs alone.

spec fn is_made_of(
  both: Map<Int, Set<Int>>,
  one: Map<Int, Set<Int>>,
  other: Map<Int, Set<Int>>,
) -> Bool {
  every test, positions in both {
    (one.has(test) or other.has(test)) and every at in positions {
      (one.get(test) is some(own) and own.has(at)) or (other.get(test) is some(own) and own.has(at))
    }
  }
}
