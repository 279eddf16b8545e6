// Sums up a test's runs build by build.
import ./division { comes_next, ends_by, really_ran }
import ./history { Run, Span, happened, is_in_order }
import ./tally { Tally }

// What a test did in one build: the tally of its real runs, and how often it was skipped.
pub data Sighting { build: Int, tally: Tally = Tally {}, skips: Int = 0 }

pub fn Sighting.add(edit self, run: Run) {
  if run.outcome == :skipped { @skips += 1 } else { @tally.add(run) }
}

pub fn Sighting.rows(self) -> Int { @tally.total() + @skips }

// What's left of the build without some of its runs.
pub fn Sighting.minus(self, some_runs: Sighting) -> Sighting {
  Sighting { build: @build, tally: @tally.minus(some_runs.tally), skips: @skips - some_runs.skips }
}

// One for each build in which the test has a row, if only a skip. The runs are in order of build.
pub fn sightings_of(runs: [Run]) -> List<Sighting> {
  var sightings = List<Sighting>()
  for run in runs { sighting_for(edit sightings, run.build).add(run) }
  sightings
}

// The same, as if there were no skips. So there's one for each build in which the test really ran.
pub fn real_sightings_of(runs: [Run]) -> List<Sighting> {
  claim if is_in_order(runs) {
    misses_none(runs, result) and ends_by(runs, result.last()?.build)
  }

  claim if is_in_order(runs) { counts_passes(runs, result) }

  var sightings = List<Sighting>()
  for run in runs {
    if run.outcome != :skipped { sighting_for(edit sightings, run.build).add(run) }
  }

  sightings
}

// The last sighting, which is a new one unless it was already of this build.
pub fn sighting_for(edit sightings: List<Sighting>, build: Int) -> edit Sighting {
  if sightings.last()?.build != build { sightings.push(Sighting { build }) }
  sightings[sightings.size - 1]
}

pub fn sightings_within(sightings: [Sighting], span: Span) -> [Sighting] {
  from = sightings.partition_point(it => it.build < span.first)
  sightings[from..sightings.partition_point(it => it.build <= span.last)]
}

pub fn total_of(sightings: [Sighting]) -> Tally {
  var total = Tally {}
  for it in sightings { total = total.plus(it.tally) }
  total
}

// The rest is for proofs alone.

pub spec fn misses_none(runs: [Run], sightings: [Sighting]) -> Bool {
  every at, it in sightings {
    really_ran(runs, it.build) and comes_next(runs, sightings.get(at - 1)?.build, it.build)
  }
}

pub spec fn counts_passes(runs: [Run], sightings: [Sighting]) -> Bool {
  every it in sightings {
    it.tally.passes >= 0 and (it.tally.passes > 0) == happened(runs, :passed, it.build, it.build)
  }
}
