// Settles the last build of a machine's trouble. Only a pass after that build mends the machine.
//
// The trouble takes in all of its slump's last stretch, since the passes that follow its last
// failure there may be luck. But if the machine had failed in every build, a pass is no luck, so it
// ends at that failure.
import ./change_points { stretches_of }
import ./history { Span, Test }
import ./machine_blame { Blame }
import ./sightings { Sighting, sightings_within, total_of }
import ./slumps { Slump, outweighs }

// The builds that it lasted, going by all of its trials.
pub fn span_of(slump: Slump) -> Span {
  last = end_of(sightings_within(slump.trials, slump.last_stretch))
  Span { first: slump.trials[0].build, last }
}

// The same for a slump in a machine's jobs, once it's known which tests the machine is blamed for.
//
// Jobs that leave out those tests pass, and so make the slump seem to end at its last failure. A
// lucky pass after that would mend it. So the rule is tried again without them, and may end it
// later.
pub fn span_by_own_tests(slump: Slump, blame: Blame, tests: [Test]) -> Span {
  claim result.first == blame.span.first and result.last >= blame.span.last

  span = blame.span
  jobs = jobs_with_own_tests(slump, blame, tests)
  if jobs.size == slump.trials.size { return span }
  stretch = stretches_of(jobs).first_where(it => it.has(span.last)) else return span
  within = sightings_within(jobs, stretch)
  has_eased = outweighs(total_of(sightings_within(jobs, span)), total_of(within))
  if has_eased { span } else { Span { ..span, last: max(span.last, end_of(within)) } }
}

// Those of the builds in which the machine really ran a test that it's blamed for.
fn jobs_with_own_tests(slump: Slump, blame: Blame, tests: [Test]) -> List<Sighting> {
  builds = Span { ..blame.span, last: slump.trials[slump.trials.size - 1].build }
  var tried = Set<Int>()
  for number, _ in blame.runs {
    for run in tests[number].runs_in(builds) {
      if run.machine == blame.machine and run.outcome != :skipped { tried.add(run.build) }
    }
  }

  slump.trials.filter(it => tried.has(it.build))
}

// This is the rule at the top of the file.
fn end_of(stretch: [Sighting]) -> Int {
  first = stretch.find_where(it => it.tally.failures > 0) else panic("a slump has a failure")
  streak = stretch[first..first + stretch.count(it => it.tally.failures > 0)]
  ending = if streak.all(it => it.tally.failures > 0) { streak } else { stretch }
  ending[ending.size - 1].build
}
