// Whether a test's finding is mended, not mended, or no longer reported, and the alarm that
// follows. A machine's standing is in machine_standing.tests.
import test_tabs { css }
import ./diagnosis { diagnose, still_broken }
import ./drawn { Builds, drawn_history }
import ./page_helpers { alarm, findings, open_with, text_of }
import ./sketches { failures, from_build, on_three_platforms, passes, sketch, sketch_platforms }
import ./summaries { causes_in, outlines }

test "breaking doesn't mend an unreliable test, and only turning healthy does" {
  unreliable_then_broken = "..x..".repeat(10) + failures(20)
  ending = each("", passes(100))
  causes = diagnose(sketch([("a", unreliable_then_broken + ending)])).causes
  standing: Standing = if ending.is_empty() { :unmended } else { :over }
  expect causes.map(it => (it.kind, it.standings.overall))
    == [(:broken, standing), (:unreliable, standing)]
}

test "a new test whose only run failed is broken, and raises the alarm" {
  history = sketch([("a", passes(50)), ("b", "_".repeat(49) + "x")])
  expect causes_in(history) == ["broken b"]
  expect still_broken(history, diagnose(history)) == [1]
}

test "the alarm leaves out the tests of a group that have been mended" with test_tabs {
  tab = open_with(sketch([
    ("a", passes(30) + "xxxxxxxx" + "s".repeat(20)),
    ("b", passes(30) + "xxxxxxxx" + passes(20)),
  ]))
  expect alarm(tab) == "1 test still broken."
}

test "a group's mended tests don't keep the alarm on for one that's no longer reported"
    with test_tabs {
  tab = open_with(sketch([
    ("a", passes(30) + "xxxxxxxx"),
    ("b", passes(30) + "xxxxxxxx" + passes(20)),
  ]))
  expect tab.count(css("#alarm")) == 0
  expect findings(tab).starts_with("Broken · no longer reported | a and b")
}

// Test a fails from build 101 to this one of 200, and is then skipped or has no row.
fn broken_until(last: Size, afterward: Str) -> Text {
  from_build(101, failures(last - 100) + afterward.repeat(200 - last))
}

test "a broken test that's no longer reported raises no alarm, and isn't called mended"
    with test_tabs {
  history = sketch([("a", broken_until(180, "_")), ("b", from_build(1, ""))])
  expect outlines(history)[0] == "healthy 1-100, broken 101-180"
  tab = open_with(history)
  expect tab.count(css("#alarm")) == 0
  expect findings(tab) == "Broken · no longer reported | a | Broke in build 101."
  expect text_of(tab, "#tests .kind") == "broken | healthy"
}

test "a test is still reported if it has a row in the last 20 builds, or in the last 14 days"
    with test_tabs {
  (letters, apart) =
    each((broken_until(181, "_"), 24h), (broken_until(180, "s"), 24h), (broken_until(180, "_"), 1h))
  tab = open_with(sketch([("a", letters), ("b", from_build(1, ""))], apart: apart))
  expect alarm(tab) == "1 test still broken."
  expect findings(tab) == "Broken · not mended | a | Broke in build 101."
}

test "a group isn't over while one of its unmended tests is reported, and only that one counts"
    with test_tabs {
  tab = open_with(sketch([("a", broken_until(110, "_")), ("b", broken_until(200, "_"))]))
  expect alarm(tab) == "1 test still broken."
  tab.click("Findings")
  expect text_of(tab, ".findings .kind, .findings b") == "Broken · not mended | a and b"
}

test "a test is no longer reported after 14 days of silence, to the millisecond" {
  apart = each(12h, 12h - 1ms)
  history = sketch([("a", "..xx"), ("b", passes(32))], apart: apart)
  expect is_still_reported(history, 0) == (apart < 12h)
}

// What a test that has gone bad does last, before its rows stop.
table Fate  | letter: Str {
  stays_bad | ""
  skipped   | "s"
  mended    | "."
}

type Hours = Int where 8 <= it <= 24

test "a finding goes on just while one of its tests is unmended and still reported" (
  fates: [(Fate, Builds); 3],
  hours: Hours,
) {
  // The file has 120 builds, and each test has no row in the last `silent` of them.
  bad = each("x", "r")
  tests = List.filled_by(3, n => {
    (fate, silent) = fates[n]
    ending = fate.letter.repeat(24)
    ("{n}", passes(40) + bad.repeat(80 - silent - ending.size) + ending)
  })

  history = sketch(tests + [("steady", passes(120))], apart: 1h * hours)
  unmended = fates.filter(((fate, _)) => fate != :mended)
  reported = unmended.count(((_, silent)) => silent < 20 or silent * hours < 14 * 24)
  standing: Standing = if unmended.is_empty() {
    :over
  } else if reported == 0 {
    :no_longer_reported
  } else {
    :unmended
  }

  diagnosis = diagnose(history)
  expect diagnosis.causes.map(it => it.standings.overall) == [standing]
  expect still_broken(history, diagnosis).size == if bad == "x" { reported } else { 0 }
}

test "a finding is over only if its tests passed after failing, and the alarm has one to lead to" (
  rows: [List<(u8, u8)>; 3],
) {
  history = drawn_history(rows)
  diagnosis = diagnose(history)
  for failure in diagnosis.failures {
    cause = diagnosis.causes[failure.cause]
    if (cause.kind == :broken or cause.kind == :unreliable) and cause.standings.overall == :over {
      expect history.tests[failure.test].runs[failure.run..].any(run => run.outcome == :passed)
    }
  }

  counted = still_broken(history, diagnosis)
  open = diagnosis.causes.filter(it => it.kind == :broken and it.standings.overall == :unmended)
  expect counted.all(test => open.any(it => it.tests.has(test)))
  expect open.all(it => it.tests.any(test => counted.has(test)))
}

test "a finding is mended only once it's mended on all of its platforms" {
  bad = passes(100) + each("x", "r").repeat(20)
  (ending, standing) =
    each((".", Standing.over), ("s", Standing.unmended), ("_", Standing.no_longer_reported))
  (mended, other) = each(("mac", "win"), ("win", "mac"))
  history =
    sketch_platforms([("a", mended, bad + passes(80)), ("a", other, bad + ending.repeat(80))])
  expect diagnose(history).causes.map(it => it.standings.overall) == [standing]
}

// Test a fails in builds 101 to 110, and then does this to the end.
fn after_break(letter: Str) -> Text { from_build(101, failures(10) + letter.repeat(90)) }

test "a finding says on which platform it isn't mended" with test_tabs {
  tab = open_with(on_three_platforms([
    ("a", "linux", after_break(".")), ("a", "mac", after_break(".")),
    ("a", "win", after_break("s")),
  ]))
  expect findings(tab)
    == "Broken · not mended | a | On linux, mac and win. Not mended on win. | Broke in build 101."
  expect alarm(tab) == "1 test still broken."
}

test "a platform that's no longer reported raises no alarm" with test_tabs {
  tab = open_with(on_three_platforms([
    ("a", "linux", after_break(".")),
    ("a", "mac", after_break(".")),
    ("a", "win", after_break("_")),
    ("b", "win", "_" + passes(110)),
  ]))
  expect findings(tab)
    == "Broken · no longer reported | a | "
      + "On linux, mac and win. No longer reported on win. | Broke in build 101."
  expect alarm(tab) == ""
}

test "a platform that's no longer reported is named, beside one that's not mended" with test_tabs {
  tab = open_with(on_three_platforms([
    ("a", "linux", after_break("_")), ("a", "mac", after_break(".")),
    ("a", "win", after_break("x")),
  ]))
  tab.click("Findings")
  expect text_of(tab, ".findings .platforms")
    == "On linux, mac and win. Not mended on win. No longer reported on linux."
}
