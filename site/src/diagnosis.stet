// Puts each failure down to one cause, which is one thing that somebody could repair.
import ./diagnosis_rules {
  has_no_repeats, is_among, is_excused, is_fair, lists_all, lists_the_failures, own_runs,
}
import ./groups { Group, group_spells, percent_together }
import ./history { History, Run, Span, Test, is_in_order }
import ./machines { find_troubles }
import ./period_rules { are_periods_of, share_no_break }
import ./periods { Period }
import ./shared_breaks { periods_of_tests }
import ./spells { Spell, join_platforms, spells_of }
import ./standing { Part, Standings, is_still_reported, standings_of }
import ./standing_rules { has_recent_row, is_standing_of }
import ./troubles { Trouble }

pub table Kind | label: Str {
  broken       | "Broken"
  unreliable   | "Unreliable"
  machine      | "One machine"
  lone         | "Lone failure"
}

pub data Cause {
  kind: Kind,
  tests: List<Int>,
  span: Span,
  // The builds in which all of its tests may have turned, and those in which any may have.
  onset: Span? = none,
  widest_onset: Span? = none,
  machine: Int? = none,
  percent_together: Int = 0,
  standings: Standings = Standings {},
}

pub fn Cause.is_ongoing(self) -> Bool { @standings.overall == :unmended }

// `run` is a position among the test's runs, and `cause` is one among the Diagnosis's causes.
pub data Failure { test: Int, run: Int, build: Int, attempt: Int, cause: Int }

// `periods` has a list for each test.
pub data Diagnosis { periods: List<List<Period>>, causes: List<Cause>, failures: List<Failure> }

// The causes so far, and the one that's blamed for each failure, by its test and its run.
type Inquiry { causes: List<Cause> = [], blame: Map<(Int, Int), Int> = Map() }

pub fn diagnose(history: History) -> Diagnosis {
  claim lists_the_failures(result.failures, history.tests)
  claim every it in result.failures {
    is_fair(result.causes, it.cause, history.tests, it.test, it.run)
  }

  claim result.periods.size == history.tests.size
  claim every number, test in history.tests {
    are_periods_of(own_runs(result, number, test.runs), result.periods[number])
  }

  claim every one, test in history.tests {
    every other, before in history.tests[..one] {
      test.name != before.name
        or share_no_break(
          own_runs(result, one, test.runs),
          result.periods[one],
          own_runs(result, other, before.runs),
          result.periods[other],
        )
    }
  }

  var inquiry = Inquiry {}, spells = List<Spell>()
  for trouble in find_troubles(history) {
    invariant inquiry.is_fair(history.tests)

    inquiry.blame_machine(trouble, history)
  }

  spec first = inquiry  // So far, only machines have been blamed.
  runs = List.filled_by(
    history.tests.size,
    number => inquiry.unexplained_runs(number, history.tests[number]),
  )
  periods = periods_of_tests(history.tests, runs)
  by_name = history.by_name()
  for _, numbers in by_name {
    spells.append(join_platforms(numbers.flat_map(it => spells_of(it, runs[it], periods[it]))))
  }

  // A break may interrupt an unreliable spell, so breaks take their failures first.
  for group in group_spells(spells).sorted_by(group => group.verdict != :broken) {
    inquiry.blame_group(group, history)
  }

  for _, numbers in by_name {
    invariant inquiry.is_fair(history.tests) and inquiry.excuses_as(first)

    inquiry.blame_the_rest(numbers, history)
  }

  spec last = inquiry
  failures = failures_of(history.tests, inquiry.blame)
  diagnosis = Diagnosis { periods, causes: inquiry.causes, failures }
  proof excuses_agree(diagnosis, history.tests, first, last)
  diagnosis
}

// The tests that raise the alarm, which counts each name once.
pub fn still_broken(history: History, diagnosis: Diagnosis) -> List<Int> {
  claim result == range_list(0, diagnosis.periods.size).filter(test => {
    diagnosis.periods.get(test)?.last()?.verdict == :broken and has_recent_row(history, test, none)
  })

  List.filled_by(diagnosis.periods.size, test => test).filter(test => {
    diagnosis.periods[test].last()?.verdict == :broken and is_still_reported(history, test)
  })
}

// A machine's failures aren't held against the test. They're left out, and don't become passes.
fn Inquiry.unexplained_runs(self, number: Int, test: Test) -> List<Run> {
  claim is_in_order(result) and result == @unexplained(number, test.runs)

  var runs = List<Run>()
  for at, run in test.runs {
    invariant runs == @unexplained_before(at, number, test.runs)

    if run.outcome != :failed or not @blame.has((number, at)) { runs.push(run) }
  }

  runs
}

fn Inquiry.blame_machine(edit self, trouble: Trouble, history: History) {
  claim @causes.size == old @causes.size + 1
    and identical(@causes[..old @causes.size], (old @causes)[..])
  claim @causes.last() is some(added)
    and added.kind == :machine
    and added.machine == trouble.machine
    and added.span == trouble.span
    and is_standing_of(added.standings.overall, trouble.parts, history, trouble.machine)

  claim every (test, run), cause in @blame {
    (old @blame).get((test, run)) == cause
      or (cause == old @causes.size
        and @causes[cause].tests.has(test)
        and trouble.blamed.get(test) is some(runs)
        and runs.has(run))
  }

  Trouble { machine, span, blamed, parts } = trouble
  for test, runs in blamed {
    invariant @blames_only(blamed, old self)

    for run in runs { @blame[(test, run)] = @causes.size }
  }

  standings = standings_of(parts, history, machine: machine)
  @causes.push(Cause { kind: :machine, tests: blamed.keys().sorted(), span, machine, standings })
}

fn Inquiry.blame_group(edit self, group: Group, history: History) {
  claim if (old self).is_fair(history.tests) { @is_fair(history.tests) and @excuses_as(old self) }

  parts = group.spells.flat_map(spell => spell.parts)
  cause = Cause {
    ..cause_of(if group.verdict == :broken { :broken } else { :unreliable }, parts),
    onset: group.onset,
    widest_onset: group.widest_onset(),
    percent_together: percent_together(group.spells, history.tests),
    standings: standings_of(parts, history),
  }

  @blame_parts(cause, parts, history)
}

fn cause_of(kind: Kind, parts: [Part]) -> Cause {
  claim result.kind == kind and result.covers(parts)

  var span = parts[0].span
  for part in parts { span = span.joined(part.span) }
  Cause { kind, tests: Set.of(parts.map(part => part.test)).keys().sorted(), span }
}

// Each part has only its own builds, so a spell on one platform takes no lone failure on another.
fn Inquiry.blame_parts(edit self, take added: Cause, parts: [Part], history: History) {
  proved require added.kind != :machine and added.covers(parts)
  claim if (old self).is_fair(history.tests) { @is_fair(history.tests) and @excuses_as(old self) }

  for part in parts {
    @blame_next_cause(part.test, history.tests[part.test], part.span)
  }

  @causes.push(added)
}

// All that's left of one test's failures, on any of its platforms, is one cause. A lone failure
// leaves the test healthy, so there's nothing to mend, and the cause is always over.
fn Inquiry.blame_the_rest(edit self, numbers: [Int], history: History) {
  claim if (old self).is_fair(history.tests) { @is_fair(history.tests) and @excuses_as(old self) }

  var tests = List<Int>(), builds: Span? = none
  for test in numbers {
    rest = @unexplained_runs(test, history.tests[test]).filter(run => run.outcome == :failed)
    (some(first), some(last)) = (rest.first(), rest.last()) else continue
    own = Span { first: first.build, last: last.build }
    builds = own.joined(builds else own)
    tests.push(test)
  }

  span = builds else return
  for test in tests { @blame_next_cause(test, history.tests[test], span) }
  @causes.push(Cause { kind: :lone, tests, span })
}

// Gives this test's unexplained failures in the span to the cause that's about to be added.
fn Inquiry.blame_next_cause(edit self, number: Int, test: Test, span: Span) {
  claim identical(@causes, old @causes)
  claim every key, cause in old @blame { @blame.get(key) == cause }
  claim every (blamed, position), cause in @blame {
    (old @blame).has((blamed, position))
      or (cause == @causes.size
        and blamed == number
        and test.runs.get(position) is some(run)
        and span.has(run.build))
  }

  start = test.runs.partition_point(run => run.build < span.first)
  for offset, run in test.runs_in(span) {
    if run.outcome == :failed and not @blame.has((number, start + offset)) {
      @blame[(number, start + offset)] = @causes.size
    }
  }
}

fn failures_of(tests: [Test], blame: Map<(Int, Int), Int>) -> List<Failure> {
  claim lists_the_failures(result, tests)
  claim every it in result { blame.get((it.test, it.run)) == it.cause }

  var failures = List<Failure>()
  for number, test in tests { failures.append(failures_in(number, test.runs, blame)) }

  failures
}

fn failures_in(test: Int, runs: [Run], blame: Map<(Int, Int), Int>) -> List<Failure> {
  claim lists_all(result, test, runs) and has_no_repeats(result)
  claim every it in result {
    it.test == test and is_among(it, runs) and blame.get((test, it.run)) == it.cause
  }

  var failures = List<Failure>()
  for at, run in runs {
    if run.outcome != :failed { continue }
    cause = blame.get((test, at)) else panic("what nothing else explains is a lone failure")
    failures.push(Failure { test, run: at, build: run.build, attempt: run.attempt, cause })
  }

  failures
}

// The rest is for proofs alone.

spec fn Inquiry.is_fair(self, tests: [Test]) -> Bool {
  every (test, run), cause in @blame { is_fair(@causes, cause, tests, test, run) }
}

spec fn Cause.covers(self, parts: [Part]) -> Bool {
  every it in parts {
    @tests.has(it.test) and @span.first <= it.span.first and it.span.last <= @span.last
  }
}

// What's newly blamed is among these runs, and goes to the cause that's about to be added.
spec fn Inquiry.blames_only(self, blamed: Map<Int, Set<Int>>, before: Inquiry) -> Bool {
  every (test, run), cause in @blame {
    before.blame.get((test, run)) == cause
      or (cause == before.causes.size and blamed.get(test) is some(runs) and runs.has(run))
  }
}

spec fn Inquiry.unexplained(self, test: Int, runs: [Run]) -> [Run] {
  @unexplained_before(runs.size, test, runs)
}

spec fn Inquiry.unexplained_before(self, end: Int, test: Int, runs: [Run]) -> [Run] {
  require 0 <= end <= runs.size

  range_list(0, end)
    .filter(at => runs[at].outcome != :failed or not @blame.has((test, at)))
    .map(at => runs[at])
}

spec fn Inquiry.excuses(self, run: (Int, Int)) -> Bool {
  @blame.get(run) is some(cause) and @causes.get(cause)?.kind == :machine
}

spec fn Inquiry.excuses_as(self, other: Inquiry) -> Bool {
  every run: (Int, Int) { @excuses(run) == other.excuses(run) }
}

// The failures that were left out of the periods are the ones that end up listed as a machine's.
proof fn excuses_agree(diagnosis: Diagnosis, tests: [Test], first: Inquiry, last: Inquiry) {
  require first.is_fair(tests), every cause in first.causes { cause.kind == :machine }
  require last.excuses_as(first), identical(diagnosis.causes, last.causes)
  require lists_the_failures(diagnosis.failures, tests)
  require every it in diagnosis.failures { last.blame.get((it.test, it.run)) == it.cause }
  claim every number, test in tests {
    own_runs(diagnosis, number, test.runs) == first.unexplained(number, test.runs)
  } by {
    filter_same(
      range_list(0, test.runs.size),
      at => not is_excused(diagnosis, number, at),
      at => test.runs[at].outcome != :failed or not first.blame.has((number, at)),
    )
  }
}
