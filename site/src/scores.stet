// The rows of the page's two tables.
import fields
import ./history { History, Span }
import ./periods { Period }
import ./tally { Tally, tally_of }

pub data TestScore {
  number: Int,
  name: Text,
  platform: Text,
  last_seen: Text,
  passed: Int,
  failed: Int,
  skipped: Int,
  rate: F64,
}

pub TestScore is fields.Fields

pub data MachineScore { name: Text, passed: Int, failed: Int }
pub MachineScore is fields.Fields

pub fn test_scores(history: History, periods: [List<Period>], span: Span) -> List<TestScore> {
  claim every it in result { (it.last_seen == "not run") == (it.passed + it.failed == 0) }

  List.filled_by(history.tests.size, number => score_of(history, periods, number, span))
}

// The same test on each of its other platforms, over the whole history.
pub fn other_platforms(history: History, periods: [List<Period>], test: Int) -> List<TestScore> {
  history.all_tests()
    .filter(other => other != test and history.tests[other].name == history.tests[test].name)
    .map(other => score_of(history, periods, other, history.span()))
}

fn score_of(history: History, periods: [List<Period>], number: Int, span: Span) -> TestScore {
  test = history.tests[number]
  runs = test.runs_in(span)
  tally = tally_of(runs)

  // The only real runs that are in no period are a machine's failures.
  latest = periods[number].last_where(period => period.span.overlaps(span))
  TestScore {
    number,
    name: test.name,
    platform: test.platform,
    last_seen: if tally.total() == 0 { "not run" } else { latest?.verdict.name else "one machine" },
    passed: tally.passes,
    failed: tally.failures,
    skipped: runs.size - tally.total(),
    rate: tally.rate(),
  }
}

pub fn machine_scores(history: History, test: Int) -> List<MachineScore> {
  var tallies = Map<Int, Tally>(), scores = List<MachineScore>()
  for run in history.tests[test].runs { tallies.get_or_insert(run.machine, Tally {}).add(run) }
  for machine, tally in tallies {
    name = history.machines[machine]
    if tally.total() > 0 {
      scores.push(MachineScore { name, passed: tally.passes, failed: tally.failures })
    }
  }

  scores
}
