import random
import test_tabs { BrowserTab, css, open_tab }
import ./history { History }
import ./page_helpers {
  drag_across_chart, drop_file, drop_needless_rerun, findings, listed, ongoing_box, open_with, pick,
  picked, text_of,
}
import ./results_file { write_results }
import ./shop { shop }
import ./sketches { from_build, on_three_platforms, passes, sketch, sketch_platforms }

with test_tabs

test "the best repairs are picked, with what they would have saved" {
  tab = open_with(shop())
  expect tab.texts(css("#saving p")) == [
    "3 repairs would have saved",
    "12 min",
    "92% of the 13 min between the cursors, or 11 of 12 reruns.",
  ]
  expect text_of(tab, ".ladder b") == "69% | 85% | 92% | 100% | 100%"
  expect text_of(tab, ".stakes b") == "login | mail | tax | cart and checkout"
  expect tab.texts(css(".stakes small")) == [
    "Behind 10 reruns. Saves 9 min alone.", "Behind 2 reruns. Saves 1 min alone.",
    "Behind 1 rerun. Saves nothing alone.", "Behind 1 rerun. Saves nothing alone.",
  ]
  tab.click("Best 2")
  expect picked(tab) == "login | tax" and text_of(tab, ".figure") == "11 min"
}

test "a rerun isn't saved until all that's behind it is picked" {
  tab = open_with(shop())
  for title in ["login", "mail", "tax", "cart and checkout"] { pick(tab, title) }
  expect picked(tab) == "cart and checkout" and text_of(tab, ".figure") == "0 s"
  pick(tab, "mail")
  expect text_of(tab, ".figure") == "2 min"
}

test "the chart colors the reruns that are saved" {
  tab = open_with(shop())
  tab.click("Best 1")
  saved = tab.bounding_boxes(css(".bar .saved")).filter(box => box.height > 0.0).map(box => box.x)
  bars = tab.bounding_boxes(css(".bar")).map(box => box.x)
  expect saved == bars[1..2] + bars[3..11]
}

test "the plan follows the cursors" {
  tab = open_with(shop())
  for _ in 0..7 { tab.press_in("Start cursor", "shift+right") }
  expect picked(tab) == "mail" and text_of(tab, ".figure") == "1 min"
  tab.press_in("Start cursor", "end")
  expect tab.is_visible("Nothing was rerun between the cursors.")
}

test "a new file forgets what was picked, and a rerun of a pass is never saved" {
  tab = open_with(shop())
  pick(tab, "mail")
  tab.press_in("Start cursor", "shift+right")
  drop_needless_rerun(tab)
  expect tab.texts(css("#saving p"))[..2] == ["0 repairs would have saved", "0 s"]
  expect tab.has_text(
    css("#small-print"),
    "No repair saves the 1 rerun that began with no test failing.",
  )
}

test "a test that was still broken after another was mended is a repair of its own" {
  tab = open_with(sketch([
    ("a", passes(30) + "XX" + passes(88)),
    ("b", passes(20) + "s".repeat(80) + "X".repeat(20)),
  ]))
  tab.click("Best 1")
  expect text_of(tab, ".figure, .stakes b") == "20 min | b | a"
}

// Each test passes builds 1 to 200, but for build 101, which has these tests, attempts and
// outcomes.
fn open_build_101(tests: [Text], rows: [(Text, Int, Text)]) -> BrowserTab {
  history = sketch(tests.map(test => (test, from_build(101, "_"))))
  added = rows.map(((test, attempt, outcome)) => {
    "{test},101,{attempt},oak,{outcome},2026-04-12T09:00:00Z,60\n"
  })

  tab = open_with(history)
  drop_file(tab, "reruns.csv", write_results(history) + added.join(""))
  tab
}

test "a repair doesn't save a rerun that began after its test had passed" {
  tab = open_build_101(["a"], [("a", 1, "failed"), ("a", 2, "passed"), ("a", 3, "passed")])
  tab.click("Best 1")
  expect text_of(tab, "#measured strong") == "2 min"
  expect tab.texts(css("#saving p"))[1..]
    == ["1 min", "50% of the 2 min between the cursors, or 1 of 2 reruns."]
  expect text_of(tab, ".stakes small") == "Behind 1 rerun. Saves 1 min alone."
  expect tab.has_text(
    css("#small-print"),
    "No repair saves the 1 rerun that began with no test failing.",
  )
  (bar, saved) = (tab.bounding_box(css(".bar")), tab.bounding_box(css(".bar .saved")))
  expect (saved.height * 2.0 - bar.height).abs() < 1.0
}

test "a test that's skipped on a rerun is still failing at the next" {
  tab = open_build_101(["a"], [("a", 1, "failed"), ("a", 2, "skipped"), ("a", 3, "passed")])
  tab.click("Best 1")
  expect tab.texts(css("#saving p"))[1..]
    == ["2 min", "100% of the 2 min between the cursors, or 2 of 2 reruns."]
}

test "a test that's left out of a rerun is still failing at the next" {
  tab = open_build_101(
    ["a", "b"],
    [("a", 1, "failed"), ("b", 1, "failed"), ("a", 2, "passed"), ("b", 3, "passed")],
  )
  expect tab.texts(css(".stakes small")) == List.filled(2, "Behind 2 reruns. Saves nothing alone.")
  tab.click("Best 2")
  expect tab.texts(css("#saving p"))[1..]
    == ["2 min", "100% of the 2 min between the cursors, or 2 of 2 reruns."]
}

test "the list begins with six causes, and can show them all and then fewer again" {
  tab = open_with(sketch(List.filled_by(8, n => ("t{n + 1}", from_build(20 * (n + 1), "r")))))
  first_six = "t1 | t2 | t3 | t4 | t5 | t6"
  expect text_of(tab, ".stakes b") == first_six
  tab.click("Show all 8 causes")
  expect text_of(tab, ".stakes b") == "{first_six} | t7 | t8"
  tab.click("Show fewer")
  expect text_of(tab, ".stakes b") == first_six
}

// In build 101, a fails on mac and passes attempt 2. This test fails on win and passes attempt 3.
fn open_with_two_reruns(test: Text) -> BrowserTab {
  history =
    on_three_platforms([("a", "mac", from_build(101, "r")), (test, "win", from_build(101, "x"))])
  tab = open_with(history)
  third = "{test},101,3,win-1,passed,2026-04-12T09:00:00Z,60,win"
  drop_file(tab, "reruns.csv", write_results(history) + third)
  tab
}

test "a pass on mac doesn't clear a failure on win, and one repair mends a test's lone failures" {
  tab = open_with_two_reruns("a")
  tab.click("Best 1")
  expect tab.texts(css("#saving p"))[1..]
    == ["2 min", "100% of the 2 min between the cursors, or 2 of 2 reruns."]
  expect text_of(tab, ".stakes b, .stakes .platforms") == "a | On mac and win."
  expect findings(tab) == ""
}

test "a rerun isn't saved until the failures of every platform are repaired" {
  tab = open_with_two_reruns("b")
  expect text_of(tab, ".stakes b, .stakes .platforms") == "a | On mac. | b | On win."
  expect tab.texts(css(".stakes small")) == List.filled(2, "Behind 2 reruns. Saves nothing alone.")
  expect text_of(tab, ".figure") == "2 min"
  tab.click(css(".stakes b", text: each("a", "b")))
  expect text_of(tab, ".figure") == "0 s"
}

// The rest is about each cause's standing in the list, and the box that keeps what's still going
// on.

const nothing_left = "Nothing that's still going on was behind these reruns."

// Builds are named 1 to 200. Test a is broken in 21 to 50, and then has these letters.
fn four_faults(rest_of_a: Str = "") -> History {
  sketch([
    ("a", from_build(21, "X".repeat(30) + rest_of_a)),
    ("b", from_build(102, "r....".repeat(19) + "r")),
    ("c", from_build(198, "XXX")),
    ("d", from_build(70, "r")),
  ])
}

// Test a is broken in 21 to 50 on both platforms, and never seen to pass again on win.
fn mended_on_linux_alone() -> History {
  sketch_platforms([
    ("a", "linux", from_build(21, "X".repeat(30))),
    ("a", "win", from_build(21, "X".repeat(30) + "s".repeat(150))),
  ])
}

fn saving(tab: BrowserTab) -> Text { text_of(tab, "#saving p") }

// Puts the cursors round these builds, in a history whose builds are named 1 to 200.
fn measure(tab: BrowserTab, first: Int, last: Int) {
  drag_across_chart(tab, (F64(first) - 0.5) / 200.0, (F64(last) - 0.5) / 200.0)
}

test "each cause gives its standing, and one that's over gives just its kind" {
  tab = open_with(four_faults())
  expect listed(tab)
    == "a | Broken | b | Unreliable · not mended | c | Broken · not mended | d | Lone failure"
  expect picked(tab) == "a | b | c"
  expect saving(tab)
    == "3 repairs would have saved | 53 min | "
      + "98% of the 54 min between the cursors, or 53 of 54 reruns."
}

test "a cause whose test is no longer reported says so" {
  tab = open_with(four_faults(rest_of_a: "_".repeat(150)))
  expect listed(tab).starts_with("a | Broken · no longer reported | b")
  tab.click("Best 1")
  expect text_of(tab, ".figure") == "30 min"
}

test "a cause that's mended on only some of its platforms says where it isn't" {
  tab = open_with(mended_on_linux_alone())
  expect listed(tab) == "a | Broken · not mended"
  expect text_of(tab, ".stakes .platforms") == "On linux and win. Not mended on win."
}

test "the longest standing leaves room for the title on a phone" {
  letters = passes(30) + "r.".repeat(20)
  tab = open_with(sketch([("net/reconnect", letters), ("other", passes(120))]))
  tab.resize(390, 800)
  expect listed(tab) == "net/reconnect | Unreliable · no longer reported"
  expect tab.bounding_box(css(".stakes b")).width >= 120.0
}

test "the box keeps only what's not mended, and the chosen Best is worked out again" {
  tab = open_with(four_faults())
  expect not tab.is_checked(ongoing_box)
  tab.click(ongoing_box)
  expect listed(tab) == "b | Unreliable · not mended | c | Broken · not mended"
  expect text_of(tab, ".ladder [aria-pressed=true] span") == "Best 3"
  expect saving(tab)
    == "2 repairs would have saved | 23 min | "
      + "43% of the 54 min between the cursors, or 23 of 54 reruns."
  expect text_of(tab, ".ladder b") == "37% | 43% | 43% | 43% | 43%"
  tab.click("Best 1")
  expect picked(tab) == "b" and text_of(tab, ".figure") == "20 min"
  expect text_of(tab, "#measured").starts_with("54 min on 54 reruns")
  tab.click("Findings")
  expect text_of(tab, ".findings b") == "c | b | a"
  tab.click("Repairs")
  expect tab.is_checked(ongoing_box) and picked(tab) == "b"
  tab.click(ongoing_box)
  expect picked(tab) == "a" and text_of(tab, ".figure") == "30 min"
}

test "standing is as of the file's end, wherever the cursors are" {
  tab = open_with(four_faults())
  tab.click(ongoing_box)
  measure(tab, 21, 40)
  expect text_of(tab, "#measured").starts_with("20 min on 20 reruns")
  expect saving(tab)
    == "0 repairs would have saved | 0 s | "
      + "0% of the 20 min between the cursors, or 0 of 20 reruns."
  expect listed(tab) == "" and tab.is_visible(nothing_left)
  measure(tab, 1, 20)
  expect tab.is_visible("Nothing was rerun between the cursors.") and tab.is_checked(ongoing_box)
  expect not tab.is_visible(nothing_left)
  measure(tab, 101, 150)
  expect listed(tab) == "b | Unreliable · not mended" and not tab.is_visible(nothing_left)
  expect saving(tab)
    == "1 repair would have saved | 10 min | "
      + "100% of the 10 min between the cursors, or 10 of 10 reruns."
}

test "the box drops the ticks that it leaves out, for good" {
  tab = open_with(four_faults())
  pick(tab, "b")
  expect picked(tab) == "a | c" and text_of(tab, ".figure") == "33 min"
  tab.click(ongoing_box)
  expect picked(tab) == "c" and text_of(tab, ".figure") == "3 min"
  tab.click(ongoing_box)
  expect text_of(tab, ".stakes b") == "a | b | c | d"
  expect picked(tab) == "c" and text_of(tab, ".figure") == "3 min"
}

test "the box drops or keeps a tick by its standing, even if the cursors have left it" {
  tab = open_with(four_faults())
  pick(tab, "b")
  measure(tab, 61, 80)
  expect text_of(tab, ".stakes b") == "d | a | c"
  tab.click(ongoing_box)
  expect text_of(tab, ".stakes b") == "c"
    and picked(tab) == "c"
    and not tab.is_visible(nothing_left)
  pick(tab, "c")
  expect tab.is_visible(nothing_left)
}

test "the box leaves out what's no longer reported, and is off when other results are opened" {
  tab = open_with(four_faults(rest_of_a: "_".repeat(150)))
  tab.click("Best 1")
  tab.click(ongoing_box)
  expect text_of(tab, ".stakes b") == "b | c" and text_of(tab, ".figure") == "20 min"
  drop_file(tab, "refused.csv", "test\n")
  expect tab.count(css(".alert")) == 1 and tab.is_checked(ongoing_box)
  tab.click("Back to the sample")
  expect not tab.is_checked(ongoing_box)
  tab.click(ongoing_box)
  drop_file(tab, "again.csv", write_results(four_faults()))
  expect not tab.is_checked(ongoing_box) and picked(tab) == "a | b | c"
}

test "a cause that's not mended on one platform is planned for on all of them" {
  tab = open_with(mended_on_linux_alone())
  tab.click(ongoing_box)
  tab.click("Best 1")
  expect listed(tab) == "a | Broken · not mended"
  expect saving(tab)
    == "1 repair would have saved | 1 h | "
      + "100% of the 1 h between the cursors, or 30 of 30 reruns."
}

test "a rerun that also had a left-out cause behind it isn't saved" {
  tab = open_with(sketch([("a", from_build(198, "XXX")), ("b", from_build(199, "r"))]))
  tab.click(ongoing_box)
  expect text_of(tab, ".stakes b, .stakes small") == "a | Behind 3 reruns. Saves 2 min alone."
  expect saving(tab)
    == "1 repair would have saved | 2 min | "
      + "50% of the 4 min between the cursors, or 2 of 3 reruns."
}

test "a list that's empty with the box off doesn't speak of what's going on" {
  tab = open_with(four_faults())
  drop_needless_rerun(tab)
  expect listed(tab) == "" and not tab.is_visible(nothing_left)
  tab.click(ongoing_box)
  expect tab.is_visible(nothing_left)
}

test "Show all counts only the causes that are left" {
  broken = List.filled_by(
    7,
    n => ("broken {n}", from_build(101 + 10 * n, "XX".pad_end(100 - 10 * n, fill: 's'))),
  )
  tab = open_with(sketch(broken + [("lone", from_build(10, "r")), ("over", from_build(21, "XXX"))]))
  expect tab.is_visible("Show all 9 causes")
  tab.click(ongoing_box)
  expect tab.count(css(".stakes li")) == 6
  tab.click("Show all 7 causes")
  expect tab.texts(css(".stakes .kind")) == List.filled(7, "Broken · not mended")
}

// How many bars of the chart are saved in builds 1 to 100, and how many in 101 to 200.
fn saved_bars(tab: BrowserTab) -> (Int, Int) {
  chart = tab.bounding_box(css("#reruns"))
  saved = tab.bounding_boxes(css(".bar .saved")).filter(bar => bar.height > 0.0)
  early = saved.count(bar => bar.x < chart.x + chart.width * 0.49)
  (early, saved.size - early)
}

test "the chart follows the box, and the rest of the page takes no notice" {
  tab = open_with(four_faults())
  rest = "#alarm, .names button, #measured, #tests td"
  (before, found) = (text_of(tab, rest), findings(tab))
  tab.click("Repairs")

  // Each bar has two builds, so b's last rerun shares one with c's first.
  expect saved_bars(tab) == (15, 21)
  tab.click(ongoing_box)
  expect saved_bars(tab) == (0, 21)
  expect text_of(tab, rest) == before and findings(tab) == found
}

test "the sample with platforms no longer sends anyone to the fault that was mended in March" {
  tab = open_tab("/")
  expect not tab.is_checked(ongoing_box)
  tab.click("Sample with platforms")
  expect picked(tab) == "net/reconnect | files/locking and files/symlinks | db/migrate and db/pool"
  tab.click(ongoing_box)
  expect picked(tab) == "net/reconnect | files/locking and files/symlinks"
}

test "whatever is clicked, with the box on all that's ticked is not mended" {
  set_time_limit(120s)
  tab = open_with(four_faults())
  var rng = random.new(20), is_on = false
  for _ in 0..80 {
    titles = tab.texts(css(".stakes b"))
    match rng.below(5) {
      0 => {
        tab.click(ongoing_box)
        is_on = not is_on
      }
      1 => tab.click("Best {rng.below(5) + 1}")
      2 => tab.press_in("Start cursor", ["shift+right", "shift+right", "home"][rng.below(3)])
      else => if not titles.is_empty() { pick(tab, titles[rng.below(titles.size)]) }
    }

    // The count would show a tick that's hidden.
    ticked = tab.texts(css(".stakes :checked + b"))
    expect tab.is_checked(ongoing_box) == is_on and saving(tab).starts_with("{ticked.size} repair")
    if is_on { expect ticked.all(title => title == "b" or title == "c") }
  }
}
