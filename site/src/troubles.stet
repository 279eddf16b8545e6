// Joins what machines are blamed for into troubles, each of which is one finding and one repair.
//
// There are two rounds of joining, which share one loop:
// 1. On each platform, the searches may have found one fault twice, or in pieces. Joining those
//    settles how long it lasted there, just as if the file had no other platform.
// 2. One machine may serve several platforms, and one repair mends it on all of them. This round
//    keeps the builds that it lasted on each, since each platform has its own standing.
import ./history { Span, Test }
import ./machine_blame { Blame }
import ./machine_rules { are_confined, is_confined, is_judged }
import ./standing { Part }

pub data Trouble {
  machine: Int,
  span: Span,
  // For each test that it hit, the positions of the runs that it's blamed for.
  blamed: Map<Int, Set<Int>>,
  // One for each test that it hit, with the builds that the trouble lasted on that test's platform.
  parts: List<Part>,
}

// Blames of one machine that go on from one another, and all of them as one.
data Chain { links: List<Blame>, whole: Blame }

pub fn join_on_one_platform(blames: [Blame], tests: [Test]) -> List<Blame> {
  claim if are_confined(tests, blames) { are_confined(tests, result) }

  chains_of(blames, tests, bridges_gaps: true).map(chain => chain.whole)
}

// Gaps aren't bridged here. Each platform has already had its say on which of them are real.
pub fn join_across_platforms(blames: [Blame], tests: [Test]) -> List<Trouble> {
  proved require are_confined(tests, blames)
  claim every it in result { is_confined(tests, it.blamed, it.machine, it.span) }
  claim every it in result { is_judged(tests, it) }

  chains_of(blames, tests, bridges_gaps: false).map(chain => chain.trouble(tests))
}

fn chains_of(blames: [Blame], tests: [Test], bridges_gaps: Bool) -> List<Chain> {
  claim if are_confined(tests, blames) {
    every chain in result { chain.holds_together(tests) }
  }

  var chains = List<Chain>()
  for next in blames.sorted_by(it => (it.machine, it.span.first)) {
    if edit chains.last() is some(last)
        and last.whole.machine == next.machine
        and (last.whole.span.overlaps(next.span)
          or (bridges_gaps and lasts_until(last.whole, next, tests))) {
      last.add(next)
    } else {
      chains.push(Chain { links: [next], whole: next })
    }
  }

  chains
}

fn Chain.add(edit self, next: Blame) {
  claim every tests: List<Test> {
    if (old self).holds_together(tests)
        and next.machine == old @whole.machine
        and is_confined(tests, next.runs, next.machine, next.span) {
      @holds_together(tests)
    }
  }

  @whole.take_in(next)
  @links.push(next)
}

// Both hit a test that didn't pass on their machine in the gap between them.
fn lasts_until(earlier: Blame, later: Blame, tests: [Test]) -> Bool {
  later.runs.any((test, _) => {
    earlier.runs.has(test)
      and not (tests[test].next_pass_on(earlier.machine, earlier.span.last) is some(pass)
        and pass < later.span.first)
  })
}

fn Chain.trouble(self, tests: [Test]) -> Trouble {
  proved require @holds_together(tests)
  claim is_confined(tests, result.blamed, result.machine, result.span) and is_judged(tests, result)

  Blame { machine, span, runs } = @whole
  Trouble { machine, span, blamed: runs, parts: @links.flat_map(link => parts_of(link, tests)) }
}

fn parts_of(blame: Blame, tests: [Test]) -> List<Part> {
  Blame { machine, span, runs } = blame
  runs.keys().map(test => {
    Part { test, span, is_mended: tests[test].next_pass_on(machine, span.last) is not none }
  })
}

// The rest is for proofs alone.

// It's all one machine's, and each run that the whole is blamed for is in some link's builds.
spec fn Chain.holds_together(self, tests: [Test]) -> Bool {
  is_confined(tests, @whole.runs, @whole.machine, @whole.span)
    and (every link in @links { link.machine == @whole.machine })
    and every test, positions in @whole.runs {
      every at in positions { is_in_a_link(tests, test, at, @links) }
    }
}

spec fn is_in_a_link(tests: [Test], test: Int, at: Int, links: [Blame]) -> Bool {
  tests.get(test)?.runs.get(at) is some(run)
    and any link in links { link.runs.has(test) and link.span.has(run.build) }
}
