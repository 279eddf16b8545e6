// Changes of a test's failure rate, which should be found when they're real and seldom otherwise.
import random
import test_tabs { css }
import ./diagnosis { diagnose }
import ./history { History }
import ./shop { open_with, text_of }
import ./sketches { passes, sketch }

const box = "Only what's still going on"

// Builds are named 1 to 5,000. Test a flakes in every `before`th up to `turn`, and then in every
// `after`th.
fn changing_at(turn: Size, before: Size, after: Size) -> History {
  flakes = (passes(before - 1) + "r").repeat(turn / before) + (passes(after - 1) + "r").repeat(500)
  sketch([("a", "_" + flakes.first_bytes(5000))])
}

test "a test that goes from 1 flake in 64 to 1 in 10 turns unreliable" with test_tabs {
  history = changing_at(4800, 64, 10)
  periods = diagnose(history).periods[0]
  expect periods.map(it => it.verdict) == [:healthy, :unreliable]
  expect (periods[1].span.first + 1 - 4800).abs() <= 100
  tab = open_with(history)
  tab.click(box)
  tab.click("Best 1")
  expect text_of(tab, ".stakes :checked + b, .stakes .kind") == "a | Unreliable · not mended"
}

test "one that goes from 1 in 10 to 1 in 60 is mended" with test_tabs {
  history = changing_at(1000, 10, 60)
  periods = diagnose(history).periods[0]
  expect periods.map(it => it.verdict) == [:unreliable, :healthy]
  expect (periods[1].span.first + 1 - 1000).abs() <= 100
  tab = open_with(history)
  expect tab.texts(css(".stakes .kind")) == ["Unreliable", "Lone failure"]
  tab.click(box)
  expect tab.count(css(".stakes li")) == 0
}

// Of 40 tests that flake at random in 2,000 builds, how many have more than one period. Each half
// of the history has its own chance of a flake.
fn cut_of_forty(before: F64, after: F64, seed: Int) -> Int {
  var rng = random.new(seed), tests = List<(Text, Text)>()
  for number in 0..40 {
    flakes = List.filled_by(2000, build => rng.chance(if build < 1000 { before } else { after }))
    tests.push(("{number}", flakes.map(it => if it { "r" } else { "." }).join("")))
  }

  diagnose(sketch(tests)).periods.count(periods => periods.size > 1)
}

test "few tests that flake at a steady rate have more than one period" {
  chance = each(0.015, 0.12, 0.5)
  expect cut_of_forty(chance, chance, 1) <= 4
}

test "most tests whose rate changes halfway have more than one" {
  (before, after) = each((0.03, 0.1), (0.15, 0.4))
  expect cut_of_forty(before, after, 1) >= 34
}
