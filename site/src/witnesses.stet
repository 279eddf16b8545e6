// What one test did on the other machines, around the time of a failure.
//
// The runs of a build have no order among machines, so this only ever takes whole builds.
import ./history { Run }
import ./tally { Tally }

// Some of a test's rows, skips among them, and the tally of those that really ran.
data Turnout { rows: Int = 0, tally: Tally = Tally {} }

// A build in which the test has a row. `streak` is a position among the streaks.
data Sitting { build: Int, turnout: Turnout, streak: Int = 0 }

// Builds in a row in which the test never passed, or one in which it did. It has a failure in so
// many of them.
pub data Streak { number: Int, failed_builds: Int = 0 }

pub type Witnesses {
  sittings: List<Sitting>,
  streaks: List<Streak>,
  // This is by build and machine.
  shares: Map<(Int, Int), Turnout>,
}

// Witnesses are looked for this many of the test's builds away, and no further.
const farthest = 200

// The runs are one test's, in order of build.
pub fn Witnesses.new(runs: [Run]) -> Witnesses {
  var sittings = List<Sitting>(), shares = Map<(Int, Int), Turnout>()
  for run in runs {
    if sittings.last()?.build != run.build {
      sittings.push(Sitting { build: run.build, turnout: Turnout {} })
    }

    sittings[sittings.size - 1].turnout.add(run)
    shares.get_or_insert((run.build, run.machine), Turnout {}).add(run)
  }

  var streaks = List<Streak>(), had_pass = true
  for edit sitting in sittings {
    has_pass = sitting.turnout.tally.passes > 0
    if has_pass or had_pass { streaks.push(Streak { number: streaks.size }) }
    had_pass = has_pass
    sitting.streak = streaks.size - 1
    if sitting.turnout.tally.failures > 0 { streaks[sitting.streak].failed_builds += 1 }
  }

  Witnesses { sittings, streaks, shares }
}

fn Turnout.add(edit self, run: Run) {
  @rows += 1
  @tally.add(run)
}

pub fn Witnesses.streak_of(self, run: Run) -> Streak { @streaks[@sittings[@place_of(run)].streak] }

// The other machines' runs in this run's build, and in as many builds on each side as it takes to
// have `wanted` there. Those of its own build count half for each side. In the others, a skip takes
// up a witness's place without passing, or else passes from long before would count.
pub fn Witnesses.around(self, run: Run, wanted: Int) -> Tally {
  place = @place_of(run)
  alongside = @others_in(@sittings[place], run.machine).tally
  var tally = alongside
  for direction in [-1, 1] {
    var asked = alongside.total().ceil_div(2)
    for distance in 1..=farthest {
      if asked >= wanted { break }
      sitting = @sittings.get(place + direction * distance) else break
      others = @others_in(sitting, run.machine)
      tally = tally.plus(others.tally)
      asked += others.rows
    }
  }

  tally
}

fn Witnesses.place_of(self, run: Run) -> Int { @sittings.partition_point(it => it.build < run.build) }

fn Witnesses.others_in(self, sitting: Sitting, machine: Int) -> Turnout {
  own = @shares.get((sitting.build, machine)) else return sitting.turnout
  Turnout { rows: sitting.turnout.rows - own.rows, tally: sitting.turnout.tally.minus(own.tally) }
}
