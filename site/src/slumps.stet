// Compares machines, and finds the times in which one did far worse than the others.
import ./change_points { stretches_of }
import ./history { Span }
import ./sightings { Sighting, sighting_for, sightings_within, total_of }
import ./tally { Tally, evidence_of_difference }

// One chance that a machine had to fail. Each search has its own idea of what that is.
pub data Trial { build: Int, machine: Int, has_failed: Bool }

// A time in which one machine failed far more of its trials than the others did. It's made of one
// or more stretches with a steady rate, and trouble_ends.stet says where in the last one it ends.
pub data Slump {
  machine: Int,
  last_stretch: Span,
  // The machine's trials, from the slump's first build until the next slump, or else to the end.
  trials: List<Sighting>,
}

// A machine has to be this many times worse than the others,
const least_rate_ratio = 3.0

// and a fault has to explain that some 8,000 (e to the 9th) times better than chance does.
pub const least_evidence = 9.0

// The trials are in order of build.
pub fn slumps_in(trials: [Trial], evidence: F64) -> List<Slump> {
  failed_in = trials.filter_map(it => if it.has_failed { it.build } else { none })
  if failed_in.is_empty() { return [] }
  passed_in = trials.filter_map(it => if it.has_failed { none } else { it.build })
  var slumps = List<Slump>()
  for machine, own in by_machine(trials) {
    var was_bad = false
    for stretch in stretches_of(own) {
      within = sightings_within(own, stretch)
      here = total_of(within)
      all = Tally { passes: stretch.count_of(passed_in), failures: stretch.count_of(failed_in) }
      is_bad = is_far_worse(here, all.minus(here), evidence)
      if is_bad and not was_bad {
        slumps.push(Slump { machine, last_stretch: stretch, trials: [] })
      }

      if edit slumps.last() is some(slump) and slump.machine == machine {
        slump.trials.extend(within)
        if is_bad { slump.last_stretch = stretch }
      }

      was_bad = is_bad
    }
  }

  slumps
}

fn by_machine(trials: [Trial]) -> Map<Int, List<Sighting>> {
  var own = Map<Int, List<Sighting>>()
  for trial in trials {
    edit tally = sighting_for(edit own.get_or_insert(trial.machine, []), trial.build).tally
    if trial.has_failed { tally.failures += 1 } else { tally.passes += 1 }
  }

  own
}

pub fn outweighs(here: Tally, elsewhere: Tally) -> Bool {
  here.rate() >= least_rate_ratio * elsewhere.rate()
}

pub fn is_far_worse(here: Tally, elsewhere: Tally, evidence: F64) -> Bool {
  outweighs(here, elsewhere) and evidence_of_difference(here, elsewhere) >= evidence
}
