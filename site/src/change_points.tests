// Changes of a test's failure rate, which should be found when they're real and seldom otherwise.
import random
import test_tabs { css }
import ./diagnosis { diagnose }
import ./history { History, Outcome, Run, Span }
import ./page_helpers { ongoing_box, open_with, text_of }
import ./periods { periods_of }
import ./sketches { passes, sketch }
import ./summaries { outline }

test "an unreliable test that gets worse has a period for each rate" {
  letters = ("x" + passes(19)).repeat(10) + "x.".repeat(30)
  expect outline(letters) == ["unreliable 0-199", "unreliable 200-259"]
}

test "a steady rate is seldom cut by chance" {
  var rng = random.new(1), cuts = 0
  for _ in 0..50 {
    letters = List.filled_by(400, _ => if rng.chance(0.2) { "x" } else { "." }).join("")
    cuts += outline(letters).size - 1
  }

  expect cuts <= 3
}

// Builds are named 1 to 5,000. Test a flakes in every `before`th up to `turn`, and then in every
// `after`th.
fn changing_at(turn: Size, before: Size, after: Size) -> History {
  flakes = (passes(before - 1) + "r").repeat(turn / before) + (passes(after - 1) + "r").repeat(500)
  sketch([("a", "_" + flakes.first_bytes(5000))])
}

test "a test that goes from 1 flake in 64 to 1 in 10 turns unreliable" with test_tabs {
  history = changing_at(4800, 64, 10)
  periods = diagnose(history).periods[0]
  expect periods.map(it => it.verdict) == [:healthy, :unreliable]
  expect (periods[1].span.first + 1 - 4800).abs() <= 100
  tab = open_with(history)
  tab.click(ongoing_box)
  tab.click("Best 1")
  expect text_of(tab, ".stakes :checked + b, .stakes .kind") == "a | Unreliable · not mended"
}

test "a test that goes from 1 flake in 10 to 1 in 60 is mended" with test_tabs {
  history = changing_at(1000, 10, 60)
  periods = diagnose(history).periods[0]
  expect periods.map(it => it.verdict) == [:unreliable, :healthy]
  expect (periods[1].span.first + 1 - 1000).abs() <= 100
  tab = open_with(history)
  expect tab.texts(css(".stakes .kind")) == ["Unreliable", "Lone failure"]
  tab.click(ongoing_box)
  expect tab.count(css(".stakes li")) == 0
}

// Of 40 tests that flake at random in 2,000 builds, how many have more than one period. Each half
// of the history has its own chance of a flake.
fn cut_of_forty(before: F64, after: F64, seed: Int) -> Int {
  var rng = random.new(seed), tests = List<(Text, Text)>()
  for number in 0..40 {
    flakes = List.filled_by(2000, build => rng.chance(if build < 1000 { before } else { after }))
    tests.push(("{number}", flakes.map(it => if it { "r" } else { "." }).join("")))
  }

  diagnose(sketch(tests)).periods.count(periods => periods.size > 1)
}

test "few tests that flake at a steady rate have more than one period" {
  chance = each(0.015, 0.12, 0.5)
  expect cut_of_forty(chance, chance, 1) <= 4
}

test "most tests whose rate changes halfway have more than one period" {
  (before, after) = each((0.03, 0.1), (0.15, 0.4))
  expect cut_of_forty(before, after, 1) >= 34
}

// What a test does in a build that goes wrong, on each of so many machines at once.
table Flake | attempts: List<Outcome> | machines: Int {
  once      | [:failed]               | 1
  twice     | [:failed, :failed]      | 1
  rerun     | [:failed, :passed]      | 1
  on_three  | [:failed, :passed]      | 3
}

fn runs_with(flake: Flake, goes_wrong: [Bool]) -> List<Run> {
  var runs = List<Run>()
  for build, is_wrong in goes_wrong {
    outcomes: List<Outcome> = if is_wrong { flake.attempts } else { [:passed] }
    for at, outcome in outcomes {
      for machine in 0..flake.machines {
        runs.push(Run { build, attempt: at + 1, machine, outcome, millis: 0 })
      }
    }
  }

  runs
}

// The runs of so many tests, each half of whose builds has its own percentage of flakes.
fn drawn(tests: Size, flake: Flake, builds: Size, before: F64, after: F64) -> List<List<Run>> {
  var rng = random.new(builds + (1000.0 * before + after).to_int_clamped(0, 1_000_000))
  chances = List.filled_by(builds, at => (if at < builds / 2 { before } else { after }) / 100.0)
  List.filled_by(tests, _ => runs_with(flake, chances.map(chance => rng.chance(chance))))
}

fn is_cut(runs: [Run]) -> Bool { steady_stretches(runs).size > 1 }

test "a steady chance is seldom cut, whatever it is and however the test fails" {
  set_time_limit(120s)
  flake = each(Flake.once, :twice, :rerun, :on_three)
  percent = each(1.0, 2.0, 3.5, 7.0, 10.0, 15.0, 25.0, 35.0, 50.0, 70.0, 90.0)
  expect drawn(40, flake, 1000, percent, percent).count(runs => is_cut(runs)) <= 4
}

test "a chance that triples or falls to a third is nearly always found, whatever it was" {
  set_time_limit(120s)
  flake = each(Flake.once, :twice, :rerun, :on_three)
  low = each(4.0, 7.0, 10.0, 15.0, 22.0, 30.0)
  (before, after) = each((low, 3.0 * low), (3.0 * low, low))
  expect drawn(20, flake, 2000, before, after).count(runs => is_cut(runs)) >= 17
}

type Gap = Int where 2 <= it <= 100

fn every_nth(gap: Size, times: Size) -> List<Bool> {
  List.filled_by(gap * times, at => at % gap == gap - 1)
}

test "flakes at even gaps are one stretch, until the gap changes threefold or more" (
  flake: Flake,
  before: Gap,
  after: Gap,
) {
  runs = runs_with(flake, every_nth(before, 80) + every_nth(after, 80))
  turns = steady_stretches(runs)[1..].map(span => span.first)
  if before == after { expect turns.is_empty() }
  if max(before, after) >= 3 * min(before, after) {
    expect turns.size == 1 and (turns[0] - 80 * before).abs() <= max(before, after)
  }
}

test "a very long history has just its own changes, however near its rates are" {
  set_time_limit(120s)
  (before, after) = each((10.0, 13.0), (31.0, 27.0), (1.5, 2.5))
  var rng = random.new(3)
  goes_wrong =
    List.filled_by(100_000, at => rng.chance((if at < 50_000 { before } else { after }) / 100.0))
  turns = steady_stretches(runs_with(:once, goes_wrong))[1..].map(span => span.first)
  expect turns.size == 1 and (turns[0] - 50_000).abs() <= 2000
}

test "a test that goes from flaking in every other build to every one is cut there" {
  expect steady_stretches(runs_with(:rerun, every_nth(2, 50) + every_nth(1, 100)))
    == [Span { first: 0, last: 98 }, Span { first: 99, last: 199 }]
}

test "the false and missed changes are as README.md gives them" {
  set_time_limit(120s)
  chances = [
    (1.5, 1.5), (5.0, 5.0), (12.0, 12.0), (25.0, 25.0), (50.0, 50.0),
    (1.0, 5.0), (3.0, 10.0), (5.0, 10.0), (15.0, 40.0), (50.0, 70.0),
  ]
  (builds, wrong) =
    each((200, [0, 6, 2, 1, 5, 183, 169, 190, 30, 111]), (2000, [2, 2, 3, 4, 4, 4, 0, 37, 0, 0]))
  expect wrong[..] == chances.map(((before, after)) => {
    drawn(200, :rerun, builds, before, after)
      .count(runs => (periods_of(runs).size > 1) == (before == after))
  })
}

type Few = Int where 0 <= it <= 12

fn cost_of(levels: [Int], builds: [Tally], model: Model) -> F64 {
  var cost = 0.0
  for at, level in levels {
    cost += model.levels[level].cost(builds[at])
    if at > 0 and level != levels[at - 1] { cost += model.toll }
  }

  cost
}

test "the search finds the cheapest of all choices of rates" (counts: [(Few, Few); 4]) {
  builds = counts.map(((passes, failures)) => Tally { passes, failures })
  model = model_for(sum_of(builds).total())
  var found = -model.toll
  for stretch in cheapest_stretches(builds, model) {
    least = model.levels.map(level => level.cost(stretch.tally)).min() else panic("it has levels")
    found += model.toll + least
  }

  size = model.levels.size
  for n in 0..size.pow(4) {
    levels = List.filled_by(4, at => n / size.pow(at) % size)
    expect found <= cost_of(levels, builds, model) + 1e-9
  }
}
