import ./diagnosis { diagnose }
import ./history { Outcome }
import ./results_file { read_results }

// In build 1, a and then b fail. Build 2 is rerun though nothing failed.
const results = """
  test,build,attempt,machine,outcome,started,seconds
  a,1,1,oak,failed,2026-03-01,1
  b,1,1,oak,passed,2026-03-01,2
  a,1,2,oak,passed,2026-03-01,4
  b,1,2,oak,failed,2026-03-01,8
  a,1,3,oak,passed,2026-03-01,16
  b,1,3,oak,passed,2026-03-01,32
  a,2,1,oak,skipped,2026-03-02,0
  a,2,2,oak,passed,2026-03-02,64
  """

fn example() -> List<Rerun> {
  history = read_results(results)
  reruns_of(history, diagnose(history).failures)
}

test "a rerun is saved only when every failure before it in its build is repaired" {
  (a, b) = (0, 1)
  expect bill_for(example(), []) == Bill { reruns: 3, millis: 124_000 }
  expect bill_for(example(), [a]).saved_millis == 12_000
  expect bill_for(example(), [b]).saved_millis == 0
  expect bill_for(example(), [a, b])
    == Bill { reruns: 3, millis: 124_000, saved_reruns: 2, saved_millis: 60_000 }
}

test "a span includes the builds at both of its ends" {
  expect reruns_in(example(), Span { first: 0, last: 0 }).map(it => it.attempt) == [2, 3]
  expect reruns_in(example(), Span { first: 1, last: 1 }).map(it => it.millis) == [64_000]
}

test "a rerun takes the time of all its tests on all machines, though an attempt is missing" {
  history = read_results("""
    test,build,attempt,machine,outcome,started,seconds
    a,1,1,oak,failed,2026-03-01,1
    a,1,4,oak,passed,2026-03-01,2
    a,1,4,elm,failed,2026-03-01,4
    b,1,4,oak,skipped,2026-03-01,8
    b,1,2,oak,passed,2026-03-01,16
    """)
  reruns = reruns_of(history, diagnose(history).failures).sorted_by(it => it.attempt)
  expect reruns.map(it => (it.attempt, it.millis, it.causes.size))
    == [(2, 16_000, 1), (4, 14_000, 1)]
}

type Name = a | b
type Machine = oak | elm
type Attempt = Int where 1 <= it <= 5

test "a rerun is saved just if a test is still failing, and all that's behind it is repaired" (
  drawn: List<(Name, Machine, Attempt, Outcome)>,
  picks: u8,
) {
  rows = Map.of(drawn, ((test, machine, attempt, outcome)) => {
    ((test, machine, attempt), "{test.name},1,{attempt},{machine.name},{outcome.name},2026-03-01,1")
  })

  if rows.is_empty() { return }
  history =
    read_results("test,build,attempt,machine,outcome,started,seconds\n{rows.values().join("\n")}")
  failures = diagnose(history).failures
  repaired = failures.map(it => it.cause).filter(cause => (picks >> cause) & 1 == 0)
  for rerun in reruns_of(history, failures) {
    is_called_for = history.tests.any(test => {
      earlier = test.runs.filter(run => run.outcome != :skipped and run.attempt < rerun.attempt)
      latest = earlier.map(run => run.attempt).max()
      earlier.any(run => run.attempt == latest and run.outcome == :failed)
    })

    behind = failures.filter(it => it.attempt < rerun.attempt)
    expect rerun.is_saved_by(repaired)
      == (is_called_for and behind.all(it => repaired.has(it.cause)))
  }
}
