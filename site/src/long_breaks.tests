// Tests that fail eight builds without passing, and some that nearly do.
import test_tabs { css }
import ./break_models { NoPass, stretches_without_pass }
import ./history { Run, Span }
import ./page_helpers { alarm, findings, open_with }
import ./periods { periods_of }
import ./sketches { failures, from_build, passes, runs_for, sketch, sketch_matrix }
import ./summaries { outline, outlines }

// The test fails in each odd build from 1 to 200, but for the letters, which begin at `first`.
fn flaky_but_for(first: Size, letters: Str) -> Text {
  flaky = from_build(1, "x.".repeat(100))
  "{flaky.first_bytes(first)}{letters}{flaky[first + letters.size..]}"
}

test "a long break that follows a flaky build raises the alarm" with test_tabs {
  history = sketch([("a", from_build(301, "R" + failures(38)))])
  expect outlines(history) == ["healthy 1-300, unreliable 301-301, broken 302-339"]
  tab = open_with(history)
  expect alarm(tab) == "1 test still broken."
  expect findings(tab).starts_with("Broken · not mended | a | Broke in build 302. | Unreliable")
}

test "eight builds with no pass are a break in an unreliable period, and seven aren't"
    with test_tabs {
  history = sketch([("a", flaky_but_for(101, "xxxxxxxx."))])
  expect outlines(history) == ["unreliable 1-100, broken 101-108, unreliable 109-200"]
  tab = open_with(history)
  expect tab.count(css("#alarm")) == 0
  expect findings(tab)
    == "Unreliable · not mended | a | Unreliable from the start. | Broken | a | Broke in build 101."
  expect outlines(sketch([("a", flaky_but_for(101, "xxxxxxx.."))])) == ["unreliable 1-200"]
}

test "skips neither count toward a long break nor end it, and make its turn a range"
    with test_tabs {
  history = sketch([("a", flaky_but_for(99, "ssxxxxsxxxx"))])
  expect outlines(history) == ["unreliable 1-98, broken 101-109, unreliable 110-200"]
  expect findings(open_with(history))
    .ends_with("Broken | a | Broke in one of the 3 builds from 99 to 101.")
  expect outlines(sketch([("a", flaky_but_for(99, "ssxxxxssxxx"))])) == ["unreliable 1-200"]
}

// This is a limit that README.md gives.
test "after a lucky pass in a break on two machines, the alarm waits for eight more builds"
    with test_tabs {
  (end, outline, warning) = each(
    (138, "unreliable 131-138", ""),
    (139, "unreliable 131-131, broken 132-139", "1 test still broken."),
  )
  broken = "_" + passes(100) + "X".repeat(end - 100)
  lucky = "{broken.first_bytes(131)}.{broken[132..]}"
  history = sketch_matrix([("a", "elm", lucky), ("a", "oak", broken)])
  expect outlines(history) == ["healthy 1-100, broken 101-130, {outline}"]
  expect alarm(open_with(history)) == warning
}

test "a long break counts builds and not attempts, and a build with a pass isn't one of them" {
  flaky = "r".repeat(40)
  expect not outline(flaky + each("XXXXXXX", "xxxxxxxR") + flaky)
    .any(it => it.starts_with("broken"))
  expect outline(flaky + "XX_XXsXXXX" + flaky)
    == ["unreliable 0-39", "broken 40-48", "unreliable 49-88"]
}

test "each side of a long break is judged by its own runs" {
  flaky = "xx.".repeat(20)
  expect outline(passes(100) + "r" + failures(8) + "." + flaky)
    == ["healthy 0-100", "broken 101-108", "unreliable 109-169"]
  expect outline(flaky + failures(8) + "." + failures(8) + ".x.x")
    == ["unreliable 0-59", "broken 60-67", "healthy 68-68", "broken 69-76", "unreliable 77-80"]
  expect outline(flaky + failures(8) + ".xx" + passes(100))
    == ["unreliable 0-59", "broken 60-67", "healthy 68-68", "broken 69-70", "healthy 71-170"]
}

test "a long break doesn't make the failures near it unreliable, or lose a short break elsewhere" {
  expect outline(passes(300) + "R" + failures(38) + passes(100))
    == ["healthy 0-300", "broken 301-338", "healthy 339-438"]
  expect outline(".xx" + passes(30) + "xxxxxxxx.".repeat(12))[..4]
    == ["healthy 0-0", "broken 1-2", "healthy 3-32", "broken 33-40"]
}

// The longest stretches with no pass that have failures in eight builds or more.
fn long_stretches(runs: [Run]) -> List<Span> {
  stretches_without_pass(runs).filter(span => {
    failed = runs.filter(run => run.outcome == :failed and span.has(run.build))
    Set.of(failed.map(run => run.build)).size >= 8
  })
}

test "eight failed builds with no pass are a break wherever they lie" (
  before: (u8, u8),
  stretch: List<NoPass>,
  after: (u8, u8),
) {
  patterns = [".", "x.", "r", "R", "xxx.", "x....", "Xs.", "xxxxxxx."]
  sides = [before, after].map(((pattern, count)) => patterns[pattern % 8].repeat(count % 40))
  runs = runs_for("{sides[0]}xxxx{stretch.map(it => it.letter).join("")}xxxx{sides[1]}")
  broken = periods_of(runs).filter(it => it.verdict == :broken).map(it => it.span)
  expect not long_stretches(runs).is_empty()
  for span in long_stretches(runs) { expect broken.has(span) }
}
