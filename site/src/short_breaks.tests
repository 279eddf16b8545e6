// What the page says of a test that fails twice without passing, and of some that nearly do.
import test_tabs { BrowserTab, css }
import ./page_helpers { color_at, findings, listed, open_with, text_of }
import ./sketches { from_build, passes, sketch }
import ./summaries { outlines }

with test_tabs

fn eight_tests(letters: Text) -> List<(Text, Text)> {
  var tests = List<(Text, Text)>()
  for name in "a b c d e f g h".words() { tests.push((name, letters)) }
  tests
}

fn period_stories(tab: BrowserTab, test: Str) -> List<Text> {
  tab.click(css(".names button", text: test))
  tab.texts(css(".periods .story"))
}

test "tests that fail a build and its rerun broke together, and one repair saves the rerun" {
  history = sketch(eight_tests(from_build(101, "X")))
  expect outlines(history) == List.filled(8, "healthy 1-100, broken 101-101, healthy 102-200")
  tab = open_with(history)
  tab.click("Best 1")
  expect tab.texts(css("#saving p")) == [
    "1 repair would have saved",
    "8 min",
    "100% of the 8 min between the cursors, or 1 of 1 rerun.",
  ]
  expect findings(tab)
    == "Broken | a and 7 more | Broke in build 101. When one fails, another does 100% of the time."
  expect tab.count(css("#alarm")) == 0
  expect color_at(tab, 0.502, 0.5 / 8.0) == "#ff5c5c"
}

test "tests that fail in two builds running broke in the first" {
  tab = open_with(sketch([("a", from_build(101, "xx")), ("b", from_build(101, "xx"))]))
  expect findings(tab)
    == "Broken | a and b | Broke in build 101. When one fails, another does 100% of the time."
  for test in ["a", "b"] {
    expect period_stories(tab, test) == [
      "Failed 0 of 100 runs.",
      "Failed 2 of 2 runs. Broke in build 101.",
      "Failed 0 of 98 runs. Mended in build 103.",
    ]
  }
}

test "a short break among skips is a range" {
  history = sketch([("a", from_build(99, "ssxsx"))])
  expect outlines(history) == ["healthy 1-98, broken 101-103, healthy 104-200"]
  expect findings(open_with(history)) == "Broken | a | Broke in one of the 3 builds from 99 to 101."
}

test "a lone failure beside a short break is a repair of its own" {
  history = sketch(eight_tests(from_build(101, "X")) + [("i", from_build(101, "r"))])
  expect outlines(history)[8] == "healthy 1-200"
  tab = open_with(history)
  expect listed(tab) == "a and 7 more | Broken | i | Lone failure"
  expect tab.texts(css(".stakes small")) == List.filled(2, "Behind 1 rerun. Saves nothing alone.")
  tab.click("Best 2")
  expect text_of(tab, ".figure") == "9 min"
}

test "a single failure is no break, and nor is a build in which the test also passed" {
  history = sketch([("a", from_build(101, each("x" + passes(49) + "r", "R")))])
  expect outlines(history) == ["healthy 1-200"]
  expect findings(open_with(history)) == ""
}

test "two failures in a row don't break an unreliable test" {
  history = sketch([("a", from_build(1, "..x..".repeat(20) + "..xx." + "..x..".repeat(19)))])
  expect outlines(history) == ["unreliable 1-200"]
  expect findings(open_with(history)) == "Unreliable · not mended | a | Unreliable from the start."
}
