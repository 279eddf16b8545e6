// What `find_troubles` promises of each trouble, in terms of the runs. Nothing here is run.
import ./history { Run, Span, Test }
import ./machine_blame { Blame }
import ./standing { Part }
import ./troubles { Trouble }

// This position has a failure on that machine, in those builds.
pub spec fn failed_at(runs: [Run], at: Int, machine: Int, span: Span) -> Bool {
  runs.get(at) is some(run)
    and run.outcome == :failed
    and run.machine == machine
    and span.has(run.build)
}

pub spec fn failed_there(runs: [Run], positions: Set<Int>, machine: Int, span: Span) -> Bool {
  every at in positions { failed_at(runs, at, machine, span) }
}

pub spec fn is_confined(
  tests: [Test],
  blamed: Map<Int, Set<Int>>,
  machine: Int,
  span: Span,
) -> Bool {
  every number, positions in blamed {
    tests.get(number) is some(test) and failed_there(test.runs, positions, machine, span)
  }
}

pub spec fn are_confined(tests: [Test], blames: [Blame]) -> Bool {
  every it in blames { is_confined(tests, it.runs, it.machine, it.span) }
}

// A part is mended just when its test really passed on the machine after the part's last build, and
// each failure that's blamed on the machine is in a part.
pub spec fn is_judged(tests: [Test], trouble: Trouble) -> Bool {
  (every part in trouble.parts {
    tests.get(part.test) is some(test)
      and part.is_mended == test.passed_after(trouble.machine, part.span.last)
  })
    and every number, positions in trouble.blamed {
      every at in positions { is_in_a_part(tests, number, at, trouble.parts) }
    }
}

spec fn is_in_a_part(tests: [Test], test: Int, at: Int, parts: [Part]) -> Bool {
  tests.get(test)?.runs.get(at) is some(run)
    and any part in parts { part.test == test and part.span.has(run.build) }
}
