// How spells are joined and grouped across platforms.
import test_tabs { css }
import ./diagnosis { Cause, Diagnosis, Status, diagnose }
import ./drawn { drawn_letters }
import ./page_helpers { alarm, best_one, findings, open_with, text_of }
import ./sketches { failures, from_build, on_three_platforms, passes, sketch, sketch_platforms }
import ./summaries { causes_in }

// Of 400 builds, each of these needs a rerun.
fn flaky(first: Size, last: Size) -> Text {
  passes(first) + "r".repeat(last - first + 1) + passes(399 - last)
}

test "breaks are grouped across platforms, whether the tests are the same or not" {
  (early, late) = (from_build(101, failures(10)), from_build(102, failures(10)))
  history = on_three_platforms([
    ("a", "linux", early),
    ("a", "mac", late),
    ("a", "win", early),
    ("b", "mac", early),
  ])
  expect causes_in(history) == ["broken a/linux a/win b/mac", "broken a/mac"]
}

test "a test's unreliable spells are one just if they overlap" {
  start = each(140, 141)
  history = sketch_platforms([("a", "mac", flaky(start, 200)), ("a", "win", flaky(100, 140))])
  expect causes_in(history)
    == if start == 140 {
      ["unreliable a/mac a/win"]
    } else {
      ["unreliable a/win", "unreliable a/mac"]
    }
}

test "spells may overlap through another, and are dated by the first to begin" {
  twice = flaky(100, 140).first_bytes(250) + flaky(250, 300)[250..]
  history = sketch_platforms([
    ("a", "linux", flaky(290, 320)),
    ("a", "mac", flaky(130, 260)),
    ("a", "win", twice),
  ])
  expect causes_in(history) == ["unreliable a/linux a/mac a/win"]
  expect diagnose(history).causes.map(it => (it.span, it.onset))
    == [(Span { first: 100, last: 320 }, Span { first: 97, last: 100 })]
}

test "spells that begin together are dated by the platform whose name is first" {
  (known, new) = (flaky(100, 140), "_".repeat(100) + flaky(100, 140)[100..])
  (mac, win) = each((known, new), (new, known))
  expect diagnose(sketch_platforms([("a", "win", win), ("a", "mac", mac)])).causes
      .map(it => it.onset)
    == [if mac == known { some(Span { first: 97, last: 100 }) } else { none }]
}

test "a joined spell is grouped by its own date, and lasts until all its platforms are mended" {
  history = sketch_platforms([
    ("a", "mac", flaky(100, 140)),
    ("a", "win", flaky(130, 200)),
    ("b", "mac", flaky(130, 170)),
    ("c", "win", passes(90) + "s".repeat(90) + flaky(180, 220)[180..]),
  ])
  expect causes_in(history) == ["unreliable a/mac a/win c/win", "unreliable b/mac"]
}

test "a group doesn't have two unreliable spells of one test, even from different platforms" {
  // Win's spell may have begun with mac's, and was first seen before mac was seen to be mended.
  history = sketch_platforms([
    ("a", "mac", passes(100) + "r".repeat(20) + "s".repeat(50) + passes(100)),
    ("a", "win", passes(90) + "s".repeat(40) + "r".repeat(20) + passes(120)),
  ])
  expect causes_in(history) == ["unreliable a/mac", "unreliable a/win"]
}

test "a test's lone failures are one repair, and a spell on another platform doesn't take them" {
  history = sketch_platforms([
    ("a", "linux", flaky(150, 150)),
    ("a", "mac", flaky(100, 200)),
    ("a", "win", flaky(20, 20).first_bytes(190) + "r".repeat(30) + passes(180)),
    ("b", "win", flaky(150, 150)),
  ])
  expect causes_in(history) == ["unreliable a/mac a/win", "lone a/linux a/win", "lone b/win"]
}

test "a finding is mended only once it's mended on all of its platforms" {
  bad = passes(100) + each("x", "r").repeat(20)
  (ending, status) =
    each((".", Status.over), ("s", Status.unmended), ("_", Status.no_longer_reported))
  (mended, other) = each(("mac", "win"), ("win", "mac"))
  history =
    sketch_platforms([("a", mended, bad + passes(80)), ("a", other, bad + ending.repeat(80))])
  expect diagnose(history).causes.map(it => it.status) == [status]
}

test "with just one platform, the diagnosis is as it is with none" (rows: [List<(u8, u8)>; 3]) {
  letters = rows.map(streaks => "." + drawn_letters(streaks))
  with_one = diagnose(sketch_platforms(List.filled_by(3, n => ("{n}", "win", letters[n]))))
  with_none = diagnose(sketch(List.filled_by(3, n => ("{n}", letters[n]))))
  unnamed = with_one.causes.map(cause => Cause {
    ..cause,
    unmended_on: cause.unmended_on.map(name => name.replace("win", "")),
    unreported_on: cause.unreported_on.map(name => name.replace("win", "")),
  })

  expect Diagnosis { ..with_one, causes: unnamed } == with_none
}

test "on any platform, a failure's cause is of its period's kind, and only its own pass mends it" (
  rows: [List<(u8, u8)>; 4],
) {
  history =
    sketch_platforms(List.filled_by(4, n => ("t{n / 2}", "p{n % 2}", "." + drawn_letters(rows[n]))))
  Diagnosis { periods, causes, failures: listed } = diagnose(history)
  for failure in listed {
    cause = causes[failure.cause]
    verdict = periods[failure.test].first_where(it => it.span.has(failure.build))?.verdict
    expect verdict?.name == if cause.kind == :lone { "healthy" } else { cause.kind.name }
    if cause.kind != :lone and cause.status == :over {
      expect history.tests[failure.test].runs[failure.run..].any(run => run.outcome == :passed)
    }
  }

  lone = causes.filter(it => it.kind == :lone).map(it => history.tests[it.tests[0]].name)
  expect Set.of(lone).size == lone.size
  for cause in 0..causes.size { expect listed.any(it => it.cause == cause) }
}

// The next two are limits that README.md gives.
test "a test's break is two findings if a platform runs it seldom, and one takes in another test"
    with test_tabs {
  tab = open_with(sketch_platforms([
    ("a", "linux", from_build(191, "X".repeat(10))),
    ("b", "linux", from_build(195, "XX")),
    ("a", "win", "_" + "____.".repeat(38) + "____X".repeat(2)),
  ]))
  tab.click("Best 1")
  expect tab.texts(css("#saving p"))[1..]
    == ["7 min", "50% of the 14 min between the cursors, or 7 of 10 reruns."]
  tab.click("Best 2")
  expect tab.texts(css("#saving p"))[1..]
    == ["14 min", "100% of the 14 min between the cursors, or 10 of 10 reruns."]
  tab.click("Findings")
  expect tab.texts(css(".findings :is(.kind, b, .platforms)")) == [
    "Broken · not mended", "a and b", "On linux and win. Not mended on win.",
    "Broken · not mended", "a", "On linux.",
  ]
}

test "a test's break is two findings if one platform had only skipped it before" with test_tabs {
  tab = open_with(sketch_platforms([
    ("a", "linux", from_build(50, "X".repeat(151))),
    ("a", "win", "_" + "s".repeat(49) + "X".repeat(151)),
  ]))
  expect best_one(tab) == "0 s"
  tab.click("Best 2")
  expect text_of(tab, ".figure") == "5 h 2 min"
  expect findings(tab)
    == "Broken · not mended | a | On win. | Broken from the first run. | "
      + "Broken · not mended | a | On linux. | Broke in build 50."
  expect alarm(tab) == "1 test still broken."
}
