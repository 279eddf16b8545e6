// Helpers that make histories from a test's generated inputs.
import random { Rng }
import ./history { History }
import ./sketches { sketch }

pub type Builds = Int where 0 <= it <= 40

// Streaks of these patterns, as letters for `sketch`. With three machines, ".x." fails on just one.
pub fn drawn_letters(streaks: [(u8, u8)]) -> Text {
  patterns = [".", ".", "x", "s", "r", ".x.", "x...", "_"]
  streaks.map(((pattern, count)) => patterns[pattern % 8].repeat(count % 16)).join("")
}

// Three such tests, on three machines.
pub fn drawn_history(rows: [List<(u8, u8)>; 3]) -> History {
  sketch(List.filled_by(3, n => ("{n}", drawn_letters(rows[n]))), machines: ["oak", "elm", "ash"])
}

pub const fleet_builds = 120
pub const fleet_machines: List<Text> = ["elm", "oak", "ash", "fir"]

// In these builds, the test has this letter with this chance, on one machine or on all.
data Fault { machine: Int?, first: Int, last: Int, chance: F64, letter: Text }

fn drawn_faults(edit rng: Rng, machines: Int) -> List<Fault> {
  var faults = List<Fault>()
  for _ in 0..rng.between(1, 4) {
    is_confined = rng.chance(0.6)
    first = if rng.chance(0.3) { 0 } else { rng.below(fleet_builds) }
    faults.push(Fault {
      machine: if is_confined { rng.below(machines) } else { none },
      first,
      last: if rng.chance(0.4) { fleet_builds } else { first + rng.below(60) },
      chance: [1.0, 0.03, if is_confined { 0.5 } else { 0.1 }][rng.below(3)],
      letter: ["x", "X", "r", "x", "X", "r", "s"][rng.below(7)],
    })
  }

  faults
}

// A small fleet with flaky tests, bad machines, breaks and skips, as rows for `sketch_matrix`.
// A build runs a test on all of the machines, or on one that's picked at random.
pub fn drawn_fleet(seed: Int) -> List<(Text, Text, Text)> {
  var rng = random.new(seed), rows = List<(Text, Text, Text)>()
  (machines, takes_turns) = (rng.between(2, fleet_machines.size), rng.chance(0.5))
  for test in 0..rng.between(1, 3) {
    faults = drawn_faults(edit rng, machines)
    turns = List.filled_by(fleet_builds, _ => rng.below(machines))
    for machine in 0..machines {
      letters = List.filled_by(fleet_builds, build => {
        if takes_turns and turns[build] != machine { return "_" }
        fault = faults.first_where(it => {
          (it.machine else machine) == machine
            and it.first <= build <= it.last
            and rng.chance(it.chance)
        })

        fault?.letter else "."
      })

      rows.push(("t{test}", fleet_machines[machine], letters.join("")))
    }
  }

  rows
}
