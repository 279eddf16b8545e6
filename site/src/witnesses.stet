// What one test did on the other machines, around the time of a failure.
//
// The runs of a build have no order among machines, so this only ever takes whole builds.
import ./history { Run, Span }
import ./long_breaks { least_builds }
import ./short_breaks { least_failures }
import ./sightings { Sighting, sightings_of }
import ./tally { Tally }

// Builds in a row in which the test never passed, or else one build in which it did.
pub data Streak {
  number: Int,
  has_pass: Bool,
  failures: Int = 0,
  failed_builds: Int = 0,
  failed_machines: Int = 0,
}

// A long break on several machines, which says nothing about which of them is the worse.
pub fn Streak.is_shared_break(self) -> Bool {
  @failed_builds >= least_builds and @failed_machines > 1
}

// The builds in which the test only passed on a machine, and those in which it failed there.
data Record { passed_in: List<Int> = [], failed_in: List<Int> = [] }

pub type Witnesses {
  // There's one for each build in which the test has a row, and its position is that build's place.
  sightings: List<Sighting>,
  streaks: List<Streak>,
  // For each place, the position of its streak.
  streak_numbers: List<Int>,
  // Each machine's part of a build, by build and machine.
  shares: Map<(Int, Int), Sighting>,
  // And its failures in a streak, by streak and machine.
  failures: Map<(Int, Int), Int> = Map(),
  // And its record, which leaves out shared breaks.
  records: Map<Int, Record> = Map(),
}

// Witnesses are looked for this many of the test's builds away, and no further.
const farthest = 200

// The runs are one test's, in order of build.
pub fn Witnesses.new(runs: [Run]) -> Witnesses {
  var shares = Map<(Int, Int), Sighting>()
  for run in runs {
    shares.get_or_insert((run.build, run.machine), Sighting { build: run.build }).add(run)
  }

  sightings = sightings_of(runs)
  var streaks = List<Streak>(), streak_numbers = List<Int>()
  for sighting in sightings {
    has_pass = sighting.tally.passes > 0
    if has_pass or streaks.last()?.has_pass != false {
      streaks.push(Streak { number: streaks.size, has_pass })
    }

    streak_numbers.push(streaks.size - 1)
    if sighting.tally.failures > 0 { streaks[streaks.size - 1].failed_builds += 1 }
  }

  var witnesses = Witnesses { sightings, streaks, streak_numbers, shares }
  for run in runs {
    if run.outcome == :failed { witnesses.add_to_streak(run) }
  }

  for (build, machine), share in witnesses.shares {
    if witnesses.streak_at(build).is_shared_break() { continue }
    edit record = witnesses.records.get_or_insert(machine, Record {})
    if share.tally.failures > 0 {
      record.failed_in.push(build)
    } else if share.tally.passes > 0 {
      record.passed_in.push(build)
    }
  }

  witnesses
}

fn Witnesses.add_to_streak(edit self, failure: Run) {
  number = @streak_numbers[@place_of(failure.build)]
  edit own = @failures.get_or_insert((number, failure.machine), 0)
  if own == 0 { @streaks[number].failed_machines += 1 }
  own += 1
  @streaks[number].failures += 1
}

// Each machine's passes and failures in the span. Builds are counted, since reruns tend to fail
// alike.
pub fn Witnesses.tallies_in(self, span: Span) -> Map<Int, Tally> {
  var tallies = Map<Int, Tally>()
  for machine, record in @records {
    tallies[machine] = Tally {
      passes: span.count_of(record.passed_in),
      failures: span.count_of(record.failed_in),
    }
  }

  tallies
}

pub fn Witnesses.streak_at(self, build: Int) -> Streak {
  @streaks[@streak_numbers[@place_of(build)]]
}

// Whether the test failed in this run's build, on this run's machine.
pub fn Witnesses.failed_with(self, run: Run) -> Bool {
  @shares.get((run.build, run.machine)) is some(own) and own.tally.failures > 0
}

// Whether the other machines' failures make a break of this one's streak. Any do if it's long. In a
// short one they have to be a short break by themselves, since a bad machine's failures beside them
// show nothing.
pub fn Witnesses.is_in_break(self, failure: Run) -> Bool {
  place = @place_of(failure.build)
  streak = @streaks[@streak_numbers[place]]
  own = @failures.get((streak.number, failure.machine)) else panic("each failure is in a streak")
  if streak.has_pass or (own == 1 and @stands_apart(place)) { return false }
  streak.is_shared_break() or streak.failures - own >= least_failures
}

// The failure at this place is the only one there or in the test's build on either side.
//
// A bad machine fails so often that one failure of its own can fall at the edge of a streak, with
// only skips between it and the rest. Taking that for part of the break would date the break too
// early or mend it too late, and could make a long break of seven builds.
fn Witnesses.stands_apart(self, place: Int) -> Bool {
  @sightings[max(place - 1, 0)..min(place + 2, @sightings.size)].sum(it => it.tally.failures) == 1
}

// The other machines' runs in this run's build, and in as many builds on each side as it takes to
// have `wanted` there. Those of its own build count half for each side. In the others, a skip takes
// up a witness's place without passing, or else passes from long before would count. So does a run
// in a shared break, without failing.
pub fn Witnesses.around(self, run: Run, wanted: Int) -> Tally {
  place = @place_of(run.build)
  alongside = @others_in(@sightings[place], run.machine).tally
  var tally = alongside
  for direction in [-1, 1] {
    var asked = alongside.total().ceil_div(2)
    for distance in 1..=farthest {
      if asked >= wanted { break }
      nearby = place + direction * distance
      streak = @streak_numbers.get(nearby) else break
      others = @others_in(@sightings[nearby], run.machine)
      if not @streaks[streak].is_shared_break() { tally = tally.plus(others.tally) }
      asked += others.rows()
    }
  }

  tally
}

fn Witnesses.place_of(self, build: Int) -> Int {
  @sightings.partition_point(it => it.build < build)
}

fn Witnesses.others_in(self, sighting: Sighting, machine: Int) -> Sighting {
  own = @shares.get((sighting.build, machine)) else return sighting
  sighting.minus(own)
}
