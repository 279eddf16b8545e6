// What the page says of a test that fails eight builds without passing, and of some that nearly do.
import test_tabs { css }
import ./page_helpers { alarm, findings, open_with }
import ./sketches { failures, from_build, passes, sketch, sketch_matrix }
import ./summaries { outlines }

with test_tabs

// The test fails in each odd build from 1 to 200, but for the letters, which begin at `first`.
fn flaky_but_for(first: Size, letters: Str) -> Text {
  flaky = from_build(1, "x.".repeat(100))
  "{flaky.first_bytes(first)}{letters}{flaky[first + letters.size..]}"
}

test "a long break that follows a flaky build raises the alarm" {
  history = sketch([("a", from_build(301, "R" + failures(38)))])
  expect outlines(history) == ["healthy 1-300, unreliable 301-301, broken 302-339"]
  tab = open_with(history)
  expect alarm(tab) == "1 test still broken."
  expect findings(tab).starts_with("Broken · not mended | a | Broke in build 302. | Unreliable")
}

test "eight builds with no pass are a break in an unreliable period, and seven aren't" {
  history = sketch([("a", flaky_but_for(101, "xxxxxxxx."))])
  expect outlines(history) == ["unreliable 1-100, broken 101-108, unreliable 109-200"]
  tab = open_with(history)
  expect tab.count(css("#alarm")) == 0
  expect findings(tab)
    == "Unreliable · not mended | a | Unreliable from the start. | Broken | a | Broke in build 101."
  expect outlines(sketch([("a", flaky_but_for(101, "xxxxxxx.."))])) == ["unreliable 1-200"]
}

test "skips neither count toward a long break nor end it, and make its turn a range" {
  history = sketch([("a", flaky_but_for(99, "ssxxxxsxxxx"))])
  expect outlines(history) == ["unreliable 1-98, broken 101-109, unreliable 110-200"]
  expect findings(open_with(history))
    .ends_with("Broken | a | Broke in one of the 3 builds from 99 to 101.")
  expect outlines(sketch([("a", flaky_but_for(99, "ssxxxxssxxx"))])) == ["unreliable 1-200"]
}

// This is a limit that README.md gives.
test "after a lucky pass in a break on two machines, the alarm waits for eight more builds" {
  (end, outline, warning) = each(
    (138, "unreliable 131-138", ""),
    (139, "unreliable 131-131, broken 132-139", "1 test still broken."),
  )
  broken = "_" + passes(100) + "X".repeat(end - 100)
  lucky = "{broken.first_bytes(131)}.{broken[132..]}"
  history = sketch_matrix([("a", "elm", lucky), ("a", "oak", broken)])
  expect outlines(history) == ["healthy 1-100, broken 101-130, {outline}"]
  expect alarm(open_with(history)) == warning
}
