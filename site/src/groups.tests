// Which spells are one finding: those of tests that turned together, and of one test's platforms.
import test_tabs { css }
import ./diagnosis { diagnose }
import ./drawn { Builds }
import ./history { Span }
import ./page_helpers { alarm, best_one, findings, open_with, text_of }
import ./sketches {
  failing_from, failures, from_build, on_three_platforms, passes, sketch, sketch_platforms,
}
import ./summaries { causes_in, outlines }

test "tests that broke in the same build are one cause, and a build later is another" {
  history = sketch([
    ("a", passes(30) + failures(10)), ("b", passes(31) + failures(9)),
    ("c", passes(30) + failures(10)), ("d", passes(30) + "x" + passes(9)), ("e", passes(40)),
  ])
  expect causes_in(history) == ["broken a c", "broken b", "lone d"]
  expect diagnose(history).causes.map(cause => cause.standings.overall)
    == [:unmended, :unmended, :over]
}

test "a break among skips joins the break that it's most like, and doesn't tie two together" {
  history = sketch([
    ("a", passes(30) + failures(8) + passes(42)),
    ("b", passes(34) + failures(16) + passes(30)),
    ("c", passes(28) + "ssssssss" + failures(14) + passes(30)),
  ])
  expect causes_in(history) == ["broken a", "broken b c"]
  diagnosis = diagnose(history)
  expect diagnosis.causes[1].onset == Span { first: 34, last: 34 }
  expect diagnosis.causes[1].percent_together == 14 * 100 / 16
  expect diagnosis.periods[2][1].onset == Span { first: 28, last: 36 }
}

test "a vague break that comes first by name still joins the one that it's most like" {
  history = sketch([
    ("a", passes(28) + "ssssssss" + failures(14) + passes(30)),
    ("b", passes(30) + failures(8) + passes(42)),
    ("c", passes(34) + failures(16) + passes(30)),
  ])
  expect causes_in(history) == ["broken b", "broken a c"]
}

test "tests that turned unreliable together are grouped, though they first failed apart" {
  history = sketch([
    ("a", passes(100) + "x...".repeat(15)),
    ("b", passes(102) + "x...".repeat(15)),
    ("c", passes(130) + "x...".repeat(8)),
  ])
  expect causes_in(history).sorted() == ["unreliable a b", "unreliable c"]
}

test "tests that were always unreliable are grouped only if they fail together" {
  history =
    sketch([("a", "x....".repeat(20)), ("b", "..x..".repeat(20)), ("c", "x....".repeat(20))])
  expect causes_in(history) == ["unreliable a c", "unreliable b"]
}

test "a long break in an unreliable test is grouped with the others that broke then" {
  history = sketch([
    ("a", "x.".repeat(50) + failures(8) + ".x".repeat(50)),
    ("b", passes(100) + failures(8) + passes(100)),
  ])
  expect causes_in(history) == ["broken a b", "unreliable a"]
}

test "a short break is grouped with a long one that began with it, and is open if it comes last" {
  history = sketch([
    ("a", passes(100) + "X" + passes(99)),
    ("b", passes(100) + failures(20) + passes(80)),
    ("c", passes(199) + "X"),
  ])
  expect causes_in(history) == ["broken a b", "broken c"]
  expect diagnose(history).causes.map(cause => cause.standings.overall) == [:over, :unmended]
}

test "a test among skips is one repair with another just if that wasn't mended before it failed" (
  lasts: Builds,
  skipped: Builds,
) {
  pattern = each("x", "r")
  history = sketch([
    ("a", passes(100) + pattern.repeat(lasts + 10) + passes(100)),
    ("b", passes(100) + "s".repeat(skipped) + pattern.repeat(20)),
  ])
  expect diagnose(history).causes.map(it => it.tests.size)
    == if skipped < lasts + 10 { [2] } else { [1, 1] }
}

// Of 400 builds, each of these needs a rerun.
fn flaky(first: Size, last: Size) -> Text {
  passes(first) + "r".repeat(last - first + 1) + passes(399 - last)
}

test "breaks are grouped across platforms, whether the tests are the same or not" {
  (early, late) = (from_build(101, failures(10)), from_build(102, failures(10)))
  history = on_three_platforms([
    ("a", "linux", early),
    ("a", "mac", late),
    ("a", "win", early),
    ("b", "mac", early),
  ])
  expect causes_in(history) == ["broken a/linux a/win b/mac", "broken a/mac"]
}

test "a test's unreliable spells are one just if they overlap" {
  start = each(140, 141)
  history = sketch_platforms([("a", "mac", flaky(start, 200)), ("a", "win", flaky(100, 140))])
  expect causes_in(history)
    == if start == 140 {
      ["unreliable a/mac a/win"]
    } else {
      ["unreliable a/win", "unreliable a/mac"]
    }
}

test "spells may overlap through another, and are dated by the first to begin" {
  twice = flaky(100, 140).first_bytes(250) + flaky(250, 300)[250..]
  history = sketch_platforms([
    ("a", "linux", flaky(290, 320)),
    ("a", "mac", flaky(130, 260)),
    ("a", "win", twice),
  ])
  expect causes_in(history) == ["unreliable a/linux a/mac a/win"]
  expect diagnose(history).causes.map(it => (it.span, it.onset))
    == [(Span { first: 100, last: 320 }, Span { first: 97, last: 100 })]
}

test "spells that begin together are dated by the platform whose name is first" {
  (known, new) = (flaky(100, 140), "_".repeat(100) + flaky(100, 140)[100..])
  (mac, win) = each((known, new), (new, known))
  expect diagnose(sketch_platforms([("a", "win", win), ("a", "mac", mac)])).causes
      .map(it => it.onset)
    == [if mac == known { some(Span { first: 97, last: 100 }) } else { none }]
}

test "a joined spell is grouped by its own date, and lasts until all its platforms are mended" {
  history = sketch_platforms([
    ("a", "mac", flaky(100, 140)),
    ("a", "win", flaky(130, 200)),
    ("b", "mac", flaky(130, 170)),
    ("c", "win", passes(90) + "s".repeat(90) + flaky(180, 220)[180..]),
  ])
  expect causes_in(history) == ["unreliable a/mac a/win c/win", "unreliable b/mac"]
}

test "a group doesn't have two unreliable spells of one test, even from different platforms" {
  // Win's spell may have begun with mac's, and was first seen before mac was seen to be mended.
  history = sketch_platforms([
    ("a", "mac", passes(100) + "r".repeat(20) + "s".repeat(50) + passes(100)),
    ("a", "win", passes(90) + "s".repeat(40) + "r".repeat(20) + passes(120)),
  ])
  expect causes_in(history) == ["unreliable a/mac", "unreliable a/win"]
}

test "a test's lone failures are one repair, and a spell on another platform doesn't take them" {
  history = sketch_platforms([
    ("a", "linux", flaky(150, 150)),
    ("a", "mac", flaky(100, 200)),
    ("a", "win", flaky(20, 20).first_bytes(190) + "r".repeat(30) + passes(180)),
    ("b", "win", flaky(150, 150)),
  ])
  expect causes_in(history) == ["unreliable a/mac a/win", "lone a/linux a/win", "lone b/win"]
}

test "a break on every platform is one finding, and a platform that seldom runs keeps its range"
    with test_tabs {
  tab = open_with(on_three_platforms([
    ("a", "linux", failing_from(103)),
    ("a", "mac", failing_from(103)),
    ("a", "win", "_" + "____.".repeat(20) + "____x".repeat(20)),
    ("b", "win", "_" + "____.".repeat(40)),
  ]))
  expect findings(tab)
    == "Broken · not mended | a | On linux, mac and win. | "
      + "Broke in one of the 5 builds from 101 to 105. If they broke together, it was in build 103."
  expect alarm(tab) == "1 test still broken."
  tab.click(css("#alarm"))
  expect text_of(tab, ".members button") == "a · linux | a · mac | a · win"
  tab.click(css(".members button", text: "a · win"))
  expect tab.texts(css(".periods .story"))[1]
    == "Failed 20 of 20 runs. Broke in one of the 5 builds from 101 to 105."
  tab.click(css(".names button", text: "a · linux"))
  expect tab.texts(css(".periods .story"))[1] == "Failed 98 of 98 runs. Broke in build 103."
}

test "a test that's flaky on two platforms is one finding and one repair" with test_tabs {
  history = on_three_platforms([
    ("a", "linux", "_" + "....r".repeat(40)),
    ("a", "win", from_build(101, ".r...".repeat(20))),
  ])
  expect outlines(history)[..3]
    == ["unreliable 1-200", "healthy 1-200", "healthy 1-101, unreliable 102-200"]
  tab = open_with(history)
  tab.click("Best 1")
  expect tab.texts(css("#saving p"))[1..]
    == ["1 h", "100% of the 1 h between the cursors, or 60 of 60 reruns."]
  expect text_of(tab, ".stakes b, .stakes .platforms") == "a | On linux and win."
  expect findings(tab)
    == "Unreliable · not mended | a | On linux and win. | Unreliable from the start."
}

// The next two are limits that README.md gives.
test "a test's break is two findings if a platform runs it seldom, and one takes in another test"
    with test_tabs {
  tab = open_with(sketch_platforms([
    ("a", "linux", from_build(191, "X".repeat(10))),
    ("b", "linux", from_build(195, "XX")),
    ("a", "win", "_" + "____.".repeat(38) + "____X".repeat(2)),
  ]))
  tab.click("Best 1")
  expect tab.texts(css("#saving p"))[1..]
    == ["7 min", "50% of the 14 min between the cursors, or 7 of 10 reruns."]
  tab.click("Best 2")
  expect tab.texts(css("#saving p"))[1..]
    == ["14 min", "100% of the 14 min between the cursors, or 10 of 10 reruns."]
  tab.click("Findings")
  expect tab.texts(css(".findings :is(.kind, b, .platforms)")) == [
    "Broken · not mended", "a and b", "On linux and win. Not mended on win.",
    "Broken · not mended", "a", "On linux.",
  ]
}

test "a test's break is two findings if one platform had only skipped it before" with test_tabs {
  tab = open_with(sketch_platforms([
    ("a", "linux", from_build(50, "X".repeat(151))),
    ("a", "win", "_" + "s".repeat(49) + "X".repeat(151)),
  ]))
  expect best_one(tab) == "0 s"
  tab.click("Best 2")
  expect text_of(tab, ".figure") == "5 h 2 min"
  expect findings(tab)
    == "Broken · not mended | a | On win. | Broken from the first run. | "
      + "Broken · not mended | a | On linux. | Broke in build 50."
  expect alarm(tab) == "1 test still broken."
}
