// What the page says of files with several platforms.
import test_tabs { BrowserTab, css }
import ./history { History }
import ./page_helpers { alarm, color_at, drop_file, findings, open_with, text_of }
import ./results_file { write_results }
import ./shop { shop }
import ./sketches {
  failing_from, failures, from_build, on_three_platforms, passes, sketch_fleet, sketch_platforms,
}
import ./summaries { outlines }

with test_tabs

const healthy = "healthy 1-200"

fn two_breaks_on_win() -> History {
  on_three_platforms([("a", "win", failing_from(51)), ("b", "win", failing_from(151))])
}

test "a test that always fails on one platform is broken there" {
  expect outlines(two_breaks_on_win())[..3] == [healthy, healthy, "healthy 1-50, broken 51-200"]
  tab = open_with(two_breaks_on_win())
  expect text_of(tab, "#source")
    == "shop.csv: 1,200 results of 2 tests, on 3 platforms and 3 machines"
  expect text_of(tab, ".names button")
    == "a · win | b · win | a · linux | a · mac | b · linux | b · mac"
  expect findings(tab)
    == "Broken · not mended | b | On win. | Broke in build 151. | "
      + "Broken · not mended | a | On win. | Broke in build 51."
  expect alarm(tab) == "2 tests still broken."
}

test "without the column, the same failures are put down to a machine" {
  tab = open_with(shop())
  lines = write_results(two_breaks_on_win()).lines().map(line => line.cut_last(',').0)
  drop_file(tab, "plain.csv", lines.join("\n"))
  expect text_of(tab, "#source") == "plain.csv: 1,200 results of 2 tests, on 3 machines"
  expect findings(tab)
    == "One machine · not mended | win-1 | 2 tests failed here while passing on the other machines."
  expect alarm(tab) == ""
}

test "a break on every platform is one finding, and a platform that seldom runs keeps its range" {
  tab = open_with(on_three_platforms([
    ("a", "linux", failing_from(103)),
    ("a", "mac", failing_from(103)),
    ("a", "win", "_" + "____.".repeat(20) + "____x".repeat(20)),
    ("b", "win", "_" + "____.".repeat(40)),
  ]))
  expect findings(tab)
    == "Broken · not mended | a | On linux, mac and win. | "
      + "Broke in one of the 5 builds from 101 to 105. If they broke together, it was in build 103."
  expect alarm(tab) == "1 test still broken."
  tab.click(css("#alarm"))
  expect text_of(tab, ".members button") == "a · linux | a · mac | a · win"
  tab.click(css(".members button", text: "a · win"))
  expect tab.texts(css(".periods .story"))[1]
    == "Failed 20 of 20 runs. Broke in one of the 5 builds from 101 to 105."
  tab.click(css(".names button", text: "a · linux"))
  expect tab.texts(css(".periods .story"))[1] == "Failed 98 of 98 runs. Broke in build 103."
}

// Test a fails in builds 101 to 110, and then does this to the end.
fn after_break(letter: Str) -> Text { from_build(101, failures(10) + letter.repeat(90)) }

test "a finding says on which platform it isn't mended" {
  tab = open_with(on_three_platforms([
    ("a", "linux", after_break(".")), ("a", "mac", after_break(".")),
    ("a", "win", after_break("s")),
  ]))
  expect findings(tab)
    == "Broken · not mended | a | On linux, mac and win. Not mended on win. | Broke in build 101."
  expect alarm(tab) == "1 test still broken."
}

test "a platform that's no longer reported raises no alarm" {
  tab = open_with(on_three_platforms([
    ("a", "linux", after_break(".")),
    ("a", "mac", after_break(".")),
    ("a", "win", after_break("_")),
    ("b", "win", "_" + passes(110)),
  ]))
  expect findings(tab)
    == "Broken · no longer reported | a | "
      + "On linux, mac and win. No longer reported on win. | Broke in build 101."
  expect alarm(tab) == ""
}

test "nor is it passed off as mended, beside one that isn't" {
  tab = open_with(on_three_platforms([
    ("a", "linux", after_break("_")), ("a", "mac", after_break(".")),
    ("a", "win", after_break("x")),
  ]))
  tab.click("Findings")
  expect text_of(tab, ".findings .platforms")
    == "On linux, mac and win. Not mended on win. No longer reported on linux."
}

test "a test that's flaky on two platforms is one finding and one repair" {
  history = on_three_platforms([
    ("a", "linux", "_" + "....r".repeat(40)),
    ("a", "win", from_build(101, ".r...".repeat(20))),
  ])
  expect outlines(history)[..3]
    == ["unreliable 1-200", healthy, "healthy 1-101, unreliable 102-200"]
  tab = open_with(history)
  tab.click("Best 1")
  expect tab.texts(css("#saving p"))[1..]
    == ["1 h", "100% of the 1 h between the cursors, or 60 of 60 reruns."]
  expect text_of(tab, ".stakes b, .stakes .platforms") == "a | On linux and win."
  expect findings(tab)
    == "Unreliable · not mended | a | On linux and win. | Unreliable from the start."
}

// In build 101, a fails on mac and passes attempt 2. This test fails on win and passes attempt 3.
fn open_with_two_reruns(test: Text) -> BrowserTab {
  history =
    on_three_platforms([("a", "mac", from_build(101, "r")), (test, "win", from_build(101, "x"))])
  tab = open_with(history)
  third = "{test},101,3,win-1,passed,2026-04-12T09:00:00Z,60,win"
  drop_file(tab, "reruns.csv", write_results(history) + third)
  tab
}

test "a pass on mac doesn't clear a failure on win, and one repair mends a test's lone failures" {
  tab = open_with_two_reruns("a")
  tab.click("Best 1")
  expect tab.texts(css("#saving p"))[1..]
    == ["2 min", "100% of the 2 min between the cursors, or 2 of 2 reruns."]
  expect text_of(tab, ".stakes b, .stakes .platforms") == "a | On mac and win."
  expect findings(tab) == ""
}

test "a rerun isn't saved until the failures of every platform are repaired" {
  tab = open_with_two_reruns("b")
  expect text_of(tab, ".stakes b, .stakes .platforms") == "a | On mac. | b | On win."
  expect tab.texts(css(".stakes small")) == List.filled(2, "Behind 2 reruns. Saves nothing alone.")
  expect text_of(tab, ".figure") == "2 min"
  tab.click(css(".stakes b", text: each("a", "b")))
  expect text_of(tab, ".figure") == "0 s"
}

test "failing once on two platforms in the last build raises the alarm" {
  history = on_three_platforms([("a", "mac", failing_from(200)), ("a", "win", failing_from(200))])
  broken = "healthy 1-199, broken 200-200"
  expect outlines(history)[..3] == [healthy, broken, broken]
  tab = open_with(history)
  expect findings(tab) == "Broken · not mended | a | On mac and win. | Broke in build 200."
  expect alarm(tab) == "1 test still broken."
}

test "a build apart, they're lone failures, each marked in its own row" {
  tab = open_with(on_three_platforms([
    ("a", "mac", from_build(199, "x")), ("a", "win", failing_from(200)),
  ]))
  expect findings(tab) == "" and alarm(tab) == ""
  marks = [0.5, 1.5, 2.5].map(row => {
    [198.5, 199.5].map(build => color_at(tab, build / 200.0, row / 6.0) == "#ffffff")
  })

  expect marks == [[false, false], [true, false], [false, true]]
}

test "a title, and how often tests fail together, count each test once" {
  (long, short) = (from_build(101, failures(20)), from_build(101, failures(5)))
  rows: List<(Text, Text, Text)> = [("a", "mac", long), ("a", "win", long), ("b", "linux", short)]
  expect findings(open_with(sketch_platforms(rows)))
    == "Broken | a and b | On linux, mac and win. | "
      + "Broke in build 101. When one fails, another does 25% of the time."
  expect findings(open_with(sketch_platforms(rows + [("c", "mac", short), ("c", "win", short)])))
    .starts_with("Broken | a and 2 more | ")
}

test "two rows that differ only in their platform are two results of one test" {
  tab = open_with(sketch_fleet([("a", "mac", "oak", "."), ("a", "win", "oak", ".")]))
  expect text_of(tab, "#source") == "shop.csv: 2 results of 1 test, on 2 platforms and 1 machine"
}
