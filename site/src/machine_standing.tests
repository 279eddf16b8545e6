// Whether a machine's trouble is mended, not mended, or no longer reported.
import test_tabs { css }
import ./history { History }
import ./shop { best_one, machine_findings, open_with, text_of }
import ./sketches { from_build, passes, sketch_matrix }

const box = "Only what's still going on"

// Elm flakes on a in each odd build to 199, and oak on another test in each even one.
fn with_build_201(a_on_elm: Str, a_on_oak: Str) -> History {
  var rows: List<(Text, Text, Text)> = [
    ("a", "elm", from_build(1, "r.".repeat(100) + a_on_elm)),
    ("a", "oak", from_build(201, a_on_oak)),
  ]
  for n in 1..=100 {
    rows.push(("b{n}", "elm", from_build(201, ".")))
    rows.push(("b{n}", "oak", from_build(2 * n, "r") + "."))
  }

  sketch_matrix(rows)
}

test "one more build that skips the test, or runs it elsewhere, doesn't mend a machine"
    with test_tabs {
  set_time_limit(120s)
  tab = open_with(each(with_build_201("s", "s"), with_build_201("_", ".")))
  tab.click(box)
  expect text_of(tab, ".stakes b, .stakes .kind") == "elm | One machine · not mended"
  expect best_one(tab) == "1 h 40 min | elm"
}

// Elm fails both attempts from `first` to `last`, and then has this letter to build 200.
fn failing_on_elm(first: Size, last: Size, afterward: Str) -> (Text, Text, Text) {
  ("a", "elm", from_build(first, "X".repeat(last - first + 1) + afterward.repeat(200 - last)))
}

const clean_oak: (Text, Text, Text) = ("a", "oak", from_build(1, ""))

test "a machine that was retired in trouble, or whose test was, is no longer reported"
    with test_tabs {
  test_retired: List<(Text, Text, Text)> = [
    ("a", "oak", "_" + passes(60)),
    ("b", "elm", from_build(1, "")),
    ("b", "oak", from_build(1, "")),
  ]
  others = if each(false, true) { test_retired } else { [clean_oak] }
  tab = open_with(sketch_matrix(others + [failing_on_elm(31, 60, "_")]))
  expect text_of(tab, ".stakes .kind") == "One machine · no longer reported"
  expect best_one(tab) == "30 min | elm"
  tab.click(box)
  expect tab.count(css(".stakes li")) == 0
  tab.click("Findings")
  expect text_of(tab, ".findings .kind, .findings b") == "One machine · no longer reported | elm"
}

test "a skip on the machine keeps its trouble going, and a pass there mends it" {
  (afterward, note) = each(("s", " · not mended"), (".", ""))
  expect machine_findings(sketch_matrix([clean_oak, failing_on_elm(31, 60, afterward)]))
    == ["elm 31-60{note}"]
}

test "it takes 20 builds with no row on the machine" {
  (last, note) = each((180, "no longer reported"), (181, "not mended"))
  expect machine_findings(sketch_matrix([clean_oak, failing_on_elm(151, last, "_")]))
    == ["elm 151-{last} · {note}"]
}
