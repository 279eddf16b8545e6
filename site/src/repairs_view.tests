import test_tabs { BrowserTab, css }
import ./page_helpers { drop_file, drop_needless_rerun, findings, open_with, pick, picked, text_of }
import ./results_file { write_results }
import ./shop { shop }
import ./sketches { from_build, on_three_platforms, passes, sketch }

with test_tabs

test "the best repairs are picked, with what they would have saved" {
  tab = open_with(shop())
  expect tab.texts(css("#saving p")) == [
    "3 repairs would have saved",
    "12 min",
    "92% of the 13 min between the cursors, or 11 of 12 reruns.",
  ]
  expect text_of(tab, ".ladder b") == "69% | 85% | 92% | 100% | 100%"
  expect text_of(tab, ".stakes b") == "login | mail | tax | cart and checkout"
  expect tab.texts(css(".stakes small")) == [
    "Behind 10 reruns. Saves 9 min alone.", "Behind 2 reruns. Saves 1 min alone.",
    "Behind 1 rerun. Saves nothing alone.", "Behind 1 rerun. Saves nothing alone.",
  ]
  tab.click("Best 2")
  expect picked(tab) == "login | tax" and text_of(tab, ".figure") == "11 min"
}

test "a rerun isn't saved until all that's behind it is picked" {
  tab = open_with(shop())
  for title in ["login", "mail", "tax", "cart and checkout"] { pick(tab, title) }
  expect picked(tab) == "cart and checkout" and text_of(tab, ".figure") == "0 s"
  pick(tab, "mail")
  expect text_of(tab, ".figure") == "2 min"
}

test "the chart colors the reruns that are saved" {
  tab = open_with(shop())
  tab.click("Best 1")
  saved = tab.bounding_boxes(css(".bar .saved")).filter(box => box.height > 0.0).map(box => box.x)
  bars = tab.bounding_boxes(css(".bar")).map(box => box.x)
  expect saved == bars[1..2] + bars[3..11]
}

test "the plan follows the cursors" {
  tab = open_with(shop())
  for _ in 0..7 { tab.press_in("Start cursor", "shift+right") }
  expect picked(tab) == "mail" and text_of(tab, ".figure") == "1 min"
  tab.press_in("Start cursor", "end")
  expect tab.is_visible("Nothing was rerun between the cursors.")
}

test "a new file forgets what was picked, and a rerun of a pass is never saved" {
  tab = open_with(shop())
  pick(tab, "mail")
  tab.press_in("Start cursor", "shift+right")
  drop_needless_rerun(tab)
  expect tab.texts(css("#saving p"))[..2] == ["0 repairs would have saved", "0 s"]
  expect tab.has_text(
    css("#small-print"),
    "No repair saves the 1 rerun that began with no test failing.",
  )
}

test "a test that was still broken after another was mended is a repair of its own" {
  tab = open_with(sketch([
    ("a", passes(30) + "XX" + passes(88)),
    ("b", passes(20) + "s".repeat(80) + "X".repeat(20)),
  ]))
  tab.click("Best 1")
  expect text_of(tab, ".figure, .stakes b") == "20 min | b | a"
}

// Each test passes builds 1 to 200, but for build 101, which has these tests, attempts and
// outcomes.
fn open_build_101(tests: [Text], rows: [(Text, Int, Text)]) -> BrowserTab {
  history = sketch(tests.map(test => (test, from_build(101, "_"))))
  added = rows.map(((test, attempt, outcome)) => {
    "{test},101,{attempt},oak,{outcome},2026-04-12T09:00:00Z,60\n"
  })

  tab = open_with(history)
  drop_file(tab, "reruns.csv", write_results(history) + added.join(""))
  tab
}

test "a repair doesn't save a rerun that began after its test had passed" {
  tab = open_build_101(["a"], [("a", 1, "failed"), ("a", 2, "passed"), ("a", 3, "passed")])
  tab.click("Best 1")
  expect text_of(tab, "#measured strong") == "2 min"
  expect tab.texts(css("#saving p"))[1..]
    == ["1 min", "50% of the 2 min between the cursors, or 1 of 2 reruns."]
  expect text_of(tab, ".stakes small") == "Behind 1 rerun. Saves 1 min alone."
  expect tab.has_text(
    css("#small-print"),
    "No repair saves the 1 rerun that began with no test failing.",
  )
  (bar, saved) = (tab.bounding_box(css(".bar")), tab.bounding_box(css(".bar .saved")))
  expect (saved.height * 2.0 - bar.height).abs() < 1.0
}

test "a test that's skipped on a rerun is still failing at the next" {
  tab = open_build_101(["a"], [("a", 1, "failed"), ("a", 2, "skipped"), ("a", 3, "passed")])
  tab.click("Best 1")
  expect tab.texts(css("#saving p"))[1..]
    == ["2 min", "100% of the 2 min between the cursors, or 2 of 2 reruns."]
}

test "a test that's left out of a rerun is still failing at the next" {
  tab = open_build_101(
    ["a", "b"],
    [("a", 1, "failed"), ("b", 1, "failed"), ("a", 2, "passed"), ("b", 3, "passed")],
  )
  expect tab.texts(css(".stakes small")) == List.filled(2, "Behind 2 reruns. Saves nothing alone.")
  tab.click("Best 2")
  expect tab.texts(css("#saving p"))[1..]
    == ["2 min", "100% of the 2 min between the cursors, or 2 of 2 reruns."]
}

test "the list begins with six causes, and can show them all and then fewer again" {
  tab = open_with(sketch(List.filled_by(8, n => ("t{n + 1}", from_build(20 * (n + 1), "r")))))
  first_six = "t1 | t2 | t3 | t4 | t5 | t6"
  expect text_of(tab, ".stakes b") == first_six
  tab.click("Show all 8 causes")
  expect text_of(tab, ".stakes b") == "{first_six} | t7 | t8"
  tab.click("Show fewer")
  expect text_of(tab, ".stakes b") == first_six
}

// In build 101, a fails on mac and passes attempt 2. This test fails on win and passes attempt 3.
fn open_with_two_reruns(test: Text) -> BrowserTab {
  history =
    on_three_platforms([("a", "mac", from_build(101, "r")), (test, "win", from_build(101, "x"))])
  tab = open_with(history)
  third = "{test},101,3,win-1,passed,2026-04-12T09:00:00Z,60,win"
  drop_file(tab, "reruns.csv", write_results(history) + third)
  tab
}

test "a pass on mac doesn't clear a failure on win, and one repair mends a test's lone failures" {
  tab = open_with_two_reruns("a")
  tab.click("Best 1")
  expect tab.texts(css("#saving p"))[1..]
    == ["2 min", "100% of the 2 min between the cursors, or 2 of 2 reruns."]
  expect text_of(tab, ".stakes b, .stakes .platforms") == "a | On mac and win."
  expect findings(tab) == ""
}

test "a rerun isn't saved until the failures of every platform are repaired" {
  tab = open_with_two_reruns("b")
  expect text_of(tab, ".stakes b, .stakes .platforms") == "a | On mac. | b | On win."
  expect tab.texts(css(".stakes small")) == List.filled(2, "Behind 2 reruns. Saves nothing alone.")
  expect text_of(tab, ".figure") == "2 min"
  tab.click(css(".stakes b", text: each("a", "b")))
  expect text_of(tab, ".figure") == "0 s"
}
