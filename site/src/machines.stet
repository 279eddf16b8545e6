// Notices trouble that's confined to one machine. Each step has a file:
//
// 1. machine_searches turns a platform's runs into trials, in two ways.
// 2. slumps finds the times in which one machine failed far more of its trials than the others.
// 3. trouble_ends settles the last build of each.
// 4. machine_blame decides which failures in those builds are the machine's, by asking `witnesses`
//    what the same test did on the other machines.
// 5. troubles joins the blames that one repair would mend.
//
// Until the last round of joining, each platform is looked at as if the file had no other.
import ./history { History }
import ./machine_blame { Blame, Suite, blame_for }
import ./machine_rules { are_confined, is_confined, is_judged }
import ./machine_searches { search_jobs, search_tests }
import ./troubles { Trouble, join_across_platforms, join_on_one_platform }
import ./witnesses { Witnesses }

pub fn find_troubles(history: History) -> List<Trouble> {
  claim every it in result { is_confined(history.tests, it.blamed, it.machine, it.span) }
  claim every it in result { is_judged(history.tests, it) }

  var platforms = Map<Text, List<Int>>(), blames = List<Blame>()
  for number, test in history.tests { platforms.get_or_insert(test.platform, []).push(number) }
  for _, tests in platforms { blames.append(blames_on_platform(history, tests)) }

  // Ties between repairs go by this order, so it mustn't rest on what the machines are called.
  join_across_platforms(blames, history.tests)
    .sorted_by(it => (it.span.first, it.span.last, it.blamed.keys()))
}

fn blames_on_platform(history: History, tests: [Int]) -> List<Blame> {
  claim are_confined(history.tests, result)

  if has_one_machine(history, tests) { return [] }
  failing = tests.filter(it => history.tests[it].runs.any(run => run.outcome == :failed))
  witnesses = Map.of(failing, number => (number, Witnesses(history.tests[number].runs)))
  suite = Suite { tests, witnesses }
  var found = search_jobs(history, suite) + search_tests(history, suite)
  found.retain(blame => not blame.runs.is_empty())
  join_on_one_platform(found, history.tests).map(blame => widened(blame, history, suite))
}

// Each test that the machine hit in some of these builds may have been hit in the rest.
fn widened(blame: Blame, history: History, suite: Suite) -> Blame {
  proved require is_confined(history.tests, blame.runs, blame.machine, blame.span)
  claim is_confined(history.tests, result.runs, result.machine, result.span)

  var whole = blame_for(history, suite, blame.runs.keys(), blame.machine, blame.span)
  whole.take_in(blame)
  whole
}

fn has_one_machine(history: History, suite: [Int]) -> Bool {
  first = history.tests[suite[0]].runs[0].machine
  suite.all(number => history.tests[number].runs.all(run => run.machine == first))
}
