// Finds where a failure rate changed.
//
// Each build is given one of a ladder of rates. A rate costs more the worse it explains that build,
// and each change of rate costs a toll. Viterbi's algorithm finds the cheapest choice for all
// builds. A change is kept if it's still worth its toll with each side at its own exact rate.
import ./division { divides, is_chain }
import ./history { Run, Span, is_in_order }
import ./sightings { Sighting, misses_none, real_sightings_of }
import ./tally { Tally, evidence_of_difference, sum_of }

// What a pass and a failure cost at one rate.
data Level { pass: F64, failure: F64 }

data Model { levels: List<Level>, toll: F64 }

// The tallies from this position on that have one rate, and their sum.
data Stretch { start: Int, tally: Tally }

// The time that the search takes grows with this.
const most_steps = 64

// The ladder has just one rate below this. All such rates are healthy, and a choice among them
// would let a healthy stretch take in the first failure of a bad one.
const lowest_step = 0.01

// Each stretch begins and ends with a build in which the test really ran.
pub fn steady_stretches(runs: [Run]) -> List<Span> {
  claim if is_in_order(runs) { divides(runs, result) }

  stretches_of(real_sightings_of(runs))
}

// The same, from sightings that each have a pass or a failure.
pub fn stretches_of(sightings: [Sighting]) -> List<Span> {
  claim result.last()?.last == sightings.last()?.build
  claim every runs: List<Run> {
    if misses_none(runs, sightings) { is_chain(runs, result) }
  }

  turns = turns_in(sightings.map(sighting => sighting.tally))
  var spans = List<Span>()
  for at, sighting in sightings {
    invariant spans.last()?.last == sightings.get(at - 1)?.build

    if at > 0 and not turns.has(at) {
      spans[spans.size - 1].last = sighting.build
    } else {
      spans.push(Span { first: sighting.build, last: sighting.build })
    }
  }

  spans
}

// The positions of the builds that begin a new rate.
fn turns_in(builds: [Tally]) -> Set<Int> {
  whole = sum_of(builds)
  if whole.failures == 0 or whole.passes == 0 { return Set() }
  model = model_for(whole.total())
  starts = starts_in(builds, Model { ..model, toll: model.toll * failures_per_flake(builds) })

  // Each flake brings a pass along with it, which hides much of a change among the runs. So each
  // stretch is searched again, for a change in how many of its builds have a failure at all.
  marks =
    builds.map(it => if it.failures > 0 { Tally { failures: 1 } } else { Tally { passes: 1 } })
  var turns = Set<Int>()
  for at, start in starts {
    end = starts.get(at + 1) else builds.size
    for offset in starts_in(marks[start..end], model) { turns.add(start + offset) }
  }

  turns
}

// One piece of bad luck may fail every attempt of a build, or every machine, and mustn't count as
// several. This is how many failures a build has, on average, if those on each side have none.
fn failures_per_flake(builds: [Tally]) -> F64 {
  var flakes = 0, failures = 0
  for at in 1..builds.size - 1 {
    if builds[at].failures > 0 and builds[at - 1].failures + builds[at + 1].failures == 0 {
      flakes += 1
      failures += builds[at].failures
    }
  }

  if flakes == 0 { 1.0 } else { F64(failures) / F64(flakes) }
}

// A longer history has more chances for a coincidence, so its toll is higher. Past 500 runs it
// grows half as fast, since a coincidence in the middle pays it twice. The toll is always a little
// more than one failure costs at the lowest rate, so one failure never makes a change.
fn model_for(run_count: Int) -> Model {
  runs = F64(max(run_count, 10))
  length = min(runs, 500.0)
  rarest = 1.0 / length

  // More runs can tell nearer rates apart. Even steps in this angle are all as hard to tell apart.
  steps = runs.sqrt().ceil().to_int_clamped(1, most_steps)
  (low, high) = (max(rarest, lowest_step).sqrt().asin(), rarest.sqrt().acos())
  angles = List.filled_by(steps + 1, step => low + (high - low) * F64(step) / F64(steps))
  rates = [rarest] + angles.map(angle => angle.sin().powi(2))
  Model {
    levels: rates.map(rate => Level { pass: -(1.0 - rate).ln(), failure: -rate.ln() }),
    toll: (length * runs).sqrt().ln() + 0.5,
  }
}

// Where each stretch starts, the first among them.
fn starts_in(builds: [Tally], model: Model) -> List<Int> {
  var kept = List<Stretch>()
  for proposed in cheapest_stretches(builds, model) {
    // A rate that lies between two levels would otherwise seem to go back and forth between them.
    var next = proposed
    while kept.last() is some(last)
        and evidence_of_difference(last.tally, next.tally) < model.toll {
      next = Stretch { start: last.start, tally: last.tally.plus(next.tally) }
      _ = kept.pop()
    }

    kept.push(next)
  }

  kept.map(stretch => stretch.start)
}

fn Level.cost(self, tally: Tally) -> F64 {
  @pass * F64(tally.passes) + @failure * F64(tally.failures)
}

fn cheapest_stretches(builds: [Tally], model: Model) -> List<Stretch> {
  // For each level, the cheapest choice so far that ends at it, and where its last stretch starts.
  var costs = List.filled(model.levels.size, 0.0), starts = List.filled(model.levels.size, 0)
  var best = 0, best_starts = List<Int>()
  for at, tally in builds {
    cost_to_change = costs[best] + model.toll
    best = 0
    for number, level in model.levels {
      if cost_to_change < costs[number] {
        costs[number] = cost_to_change
        starts[number] = at
      }

      costs[number] += level.cost(tally)
      if costs[number] < costs[best] { best = number }
    }

    best_starts.push(starts[best])
  }

  var stretches = List<Stretch>(), end = builds.size
  while end > 0 {
    start = best_starts[end - 1]
    stretches.push(Stretch { start, tally: sum_of(builds[start..end]) })
    end = start
  }

  stretches.reversed()
}
