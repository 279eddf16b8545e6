// Finds where a failure rate changed.
//
// Each build is given one of a few rates. A rate costs more the worse it explains that build, and
// each change of rate costs a toll. Viterbi's algorithm finds the cheapest choice for all builds.
import ./division { comes_next, divides, ends_by, is_chain, really_ran }
import ./history { Run, Span, happened, is_in_order }
import ./tally { Tally }

// What happened in one build in which the test really ran.
pub data Sighting { build: Int, tally: Tally }

data Model { rates: List<F64>, toll: F64 }

// Each stretch begins and ends with a build in which the test really ran.
pub fn steady_stretches(runs: [Run]) -> List<Span> {
  claim if is_in_order(runs) { divides(runs, result) }

  sightings = sightings_of(runs)
  levels = cheapest_levels(sightings, model_for(sightings))
  var spans = List<Span>()
  for at, sighting in sightings {
    invariant spans.last()?.last == sightings.get(at - 1)?.build
    invariant if is_in_order(runs) { is_chain(runs, spans) }

    if at > 0 and levels[at] == levels[at - 1] {
      spans[spans.size - 1].last = sighting.build
    } else {
      spans.push(Span { first: sighting.build, last: sighting.build })
    }
  }

  spans
}

pub spec fn misses_none(runs: [Run], sightings: [Sighting]) -> Bool {
  every at, it in sightings {
    really_ran(runs, it.build) and comes_next(runs, sightings.get(at - 1)?.build, it.build)
  }
}

pub spec fn counts_passes(runs: [Run], sightings: [Sighting]) -> Bool {
  every it in sightings {
    it.tally.passes >= 0 and (it.tally.passes > 0) == happened(runs, :passed, it.build, it.build)
  }
}

pub fn sightings_of(runs: [Run]) -> List<Sighting> {
  claim if is_in_order(runs) {
    misses_none(runs, result) and ends_by(runs, result.last()?.build)
  }

  claim if is_in_order(runs) { counts_passes(runs, result) }

  var sightings = List<Sighting>()
  for run in runs {
    if run.outcome == :skipped { continue }
    if sightings.last()?.build != run.build {
      sightings.push(Sighting { build: run.build, tally: Tally {} })
    }

    sightings[sightings.size - 1].tally.add(run)
  }

  sightings
}

// A longer history has more chances for a coincidence, so its toll is higher. The toll is always a
// little more than one failure costs at the lowest rate, so one failure never makes a change.
fn model_for(sightings: [Sighting]) -> Model {
  length = F64(sightings.sum(sighting => sighting.tally.total()).clamp(10, 500))
  Model { rates: [1.0 / length, 0.05, 0.2, 0.5, 0.85, 1.0], toll: length.ln() + 0.5 }
}

// Returns, for each sighting, the position of its rate in the model.
fn cheapest_levels(sightings: [Sighting], model: Model) -> List<Int> {
  level_count = model.rates.size
  var costs = List.filled(level_count, 0.0), came_from = List<Int>()
  for sighting in sightings {
    best = position_of_least(costs)
    cost_to_change = costs[best] + model.toll
    for level, rate in model.rates {
      came_from.push(if cost_to_change < costs[level] { best } else { level })
      costs[level] = min(costs[level], cost_to_change) + sighting.tally.surprise(rate)
    }
  }

  var levels = List.filled(sightings.size, 0), level = position_of_least(costs)
  for at in reverse 0..sightings.size {
    levels[at] = level
    level = came_from[at * level_count + level]
  }

  levels
}

fn position_of_least(costs: [F64]) -> Int {
  var least = 0
  for at, cost in costs {
    if cost < costs[least] { least = at }
  }

  least
}
