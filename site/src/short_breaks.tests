// Tests that fail twice without passing, and some that nearly do.
import test_tabs { BrowserTab, css }
import ./break_models { NoPass }
import ./history { Span }
import ./page_helpers { color_at, findings, listed, open_with, text_of }
import ./periods { periods_of }
import ./sketches { from_build, passes, sketch }
import ./summaries { outline, outlines }

fn eight_tests(letters: Text) -> List<(Text, Text)> {
  var tests = List<(Text, Text)>()
  for name in "a b c d e f g h".words() { tests.push((name, letters)) }
  tests
}

fn period_stories(tab: BrowserTab, test: Str) -> List<Text> {
  tab.click(css(".names button", text: test))
  tab.texts(css(".periods .story"))
}

test "tests that fail a build and its rerun broke together, and one repair saves the rerun"
    with test_tabs {
  history = sketch(eight_tests(from_build(101, "X")))
  expect outlines(history) == List.filled(8, "healthy 1-100, broken 101-101, healthy 102-200")
  tab = open_with(history)
  tab.click("Best 1")
  expect tab.texts(css("#saving p")) == [
    "1 repair would have saved",
    "8 min",
    "100% of the 8 min between the cursors, or 1 of 1 rerun.",
  ]
  expect findings(tab)
    == "Broken | a and 7 more | Broke in build 101. When one fails, another does 100% of the time."
  expect tab.count(css("#alarm")) == 0
  expect color_at(tab, 0.502, 0.5 / 8.0) == "#ff5c5c"
}

test "tests that fail in two builds running broke in the first" with test_tabs {
  tab = open_with(sketch([("a", from_build(101, "xx")), ("b", from_build(101, "xx"))]))
  expect findings(tab)
    == "Broken | a and b | Broke in build 101. When one fails, another does 100% of the time."
  for test in ["a", "b"] {
    expect period_stories(tab, test) == [
      "Failed 0 of 100 runs.",
      "Failed 2 of 2 runs. Broke in build 101.",
      "Failed 0 of 98 runs. Mended in build 103.",
    ]
  }
}

test "a short break among skips is a range" with test_tabs {
  history = sketch([("a", from_build(99, "ssxsx"))])
  expect outlines(history) == ["healthy 1-98, broken 101-103, healthy 104-200"]
  expect findings(open_with(history)) == "Broken | a | Broke in one of the 3 builds from 99 to 101."
}

test "a lone failure beside a short break is a repair of its own" with test_tabs {
  history = sketch(eight_tests(from_build(101, "X")) + [("i", from_build(101, "r"))])
  expect outlines(history)[8] == "healthy 1-200"
  tab = open_with(history)
  expect listed(tab) == "a and 7 more | Broken | i | Lone failure"
  expect tab.texts(css(".stakes small")) == List.filled(2, "Behind 1 rerun. Saves nothing alone.")
  tab.click("Best 2")
  expect text_of(tab, ".figure") == "9 min"
}

test "a single failure is no break, and nor is a build in which the test also passed"
    with test_tabs {
  history = sketch([("a", from_build(101, each("x" + passes(49) + "r", "R")))])
  expect outlines(history) == ["healthy 1-200"]
  expect findings(open_with(history)) == ""
}

test "two failures in a row don't break an unreliable test" with test_tabs {
  history = sketch([("a", from_build(1, "..x..".repeat(20) + "..xx." + "..x..".repeat(19)))])
  expect outlines(history) == ["unreliable 1-200"]
  expect findings(open_with(history)) == "Unreliable · not mended | a | Unreliable from the start."
}

test "a break's own failures don't make the lone ones near it unreliable" {
  expect outline(passes(95) + "x....xx....x" + passes(95))
    == ["healthy 0-99", "broken 100-101", "healthy 102-201"]
  expect outline(passes(100) + "Xr" + passes(100))
    == ["healthy 0-99", "broken 100-100", "healthy 101-201"]
}

test "each side of a short break is judged by its own runs" {
  expect outline(passes(10) + "x" + passes(40) + "x" + passes(40) + "X" + passes(400))
    == ["unreliable 0-91", "broken 92-92", "healthy 93-492"]
}

test "a test can have several short breaks, but one that keeps on failing twice is unreliable" {
  expect outline((passes(49) + "X").repeat(3) + passes(50)) == [
    "healthy 0-48", "broken 49-49", "healthy 50-98", "broken 99-99", "healthy 100-148",
    "broken 149-149", "healthy 150-199",
  ]
  expect outline("xx...".repeat(40)) == ["unreliable 0-199"]
}

test "failures in a row are no break at the edge of an unreliable period, or in its worst part" {
  expect outline(passes(100) + "xx" + "...x".repeat(20)) == ["healthy 0-99", "unreliable 100-181"]
  expect outline(("x" + passes(19)).repeat(10) + "xxxx.xxx" + (passes(19) + "x").repeat(10))
    == ["unreliable 0-199", "unreliable 200-207", "unreliable 208-407"]
}

test "a short break is found in a test that's unreliable at another time" {
  expect outline(passes(30) + "xx" + passes(30) + "x.".repeat(30))
    == ["healthy 0-29", "broken 30-31", "healthy 32-61", "unreliable 62-121"]
}

test "among passes, any stretch with two failures and no pass is a break, with its range" (
  before: u8,
  stretch: List<NoPass>,
  after: u8,
) {
  // The second test runs in every build, so that a build with no result still has its number.
  start = Int(before) + 1
  letters = passes(start) + stretch.map(it => it.letter).join("") + passes(Int(after) + 1)
  periods = periods_of(sketch([("a", letters), ("b", passes(letters.size))]).tests[0].runs)
  if stretch.sum(it => it.failures) < 2 {
    expect periods.map(it => it.verdict) == [:healthy]
    return
  }

  first = start + (stretch.find_where(it => it.failures > 0) else panic("it has failures"))
  last = start + (stretch.find_last_where(it => it.failures > 0) else panic("it has failures"))
  expect periods.map(it => (it.verdict, it.span)) == [
    (:healthy, Span { first: 0, last: start - 1 }),
    (:broken, Span { first, last }),
    (:healthy, Span { first: start + stretch.size, last: letters.size - 1 }),
  ]
  expect periods[1].onset == Span { first: start, last: first }
}
