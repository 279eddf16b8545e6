// Whether a machine's trouble is mended, not mended, or no longer reported.
import test_tabs { css }
import ./diagnosis { Cause, diagnose }
import ./drawn { drawn_fleet, fleet_builds }
import ./history { History, Outcome }
import ./machines { find_troubles }
import ./page_helpers { best_one, findings, listed, ongoing_box, open_with, text_of }
import ./sketches {
  elm_fails_on, failures, from_build, passes, sketch, sketch_fleet, sketch_matrix,
}
import ./standing { Standing }
import ./summaries { is_ongoing, machine_findings, ongoing_on, troubles_in }

// Elm flakes on a in each odd build to 199, and oak on another test in each even one.
fn with_build_201(a_on_elm: Str, a_on_oak: Str) -> History {
  var rows: List<(Text, Text, Text)> = [
    ("a", "elm", from_build(1, "r.".repeat(100) + a_on_elm)),
    ("a", "oak", from_build(201, a_on_oak)),
  ]
  for n in 1..=100 {
    rows.push(("b{n}", "elm", from_build(201, ".")))
    rows.push(("b{n}", "oak", from_build(2 * n, "r") + "."))
  }

  sketch_matrix(rows)
}

test "one more build that skips the test, or runs it elsewhere, doesn't mend a machine"
    with test_tabs {
  set_time_limit(120s)
  tab = open_with(each(with_build_201("s", "s"), with_build_201("_", ".")))
  tab.click(ongoing_box)
  expect listed(tab) == "elm | One machine · not mended"
  expect best_one(tab) == "1 h 40 min | elm"
}

// Elm fails both attempts from `first` to `last`, and then has this letter to build 200.
fn failing_on_elm(first: Size, last: Size, afterward: Str) -> (Text, Text, Text) {
  ("a", "elm", from_build(first, "X".repeat(last - first + 1) + afterward.repeat(200 - last)))
}

const clean_oak: (Text, Text, Text) = ("a", "oak", from_build(1, ""))

test "a machine that was retired in trouble, or whose test was, is no longer reported"
    with test_tabs {
  test_retired: List<(Text, Text, Text)> = [
    ("a", "oak", "_" + passes(60)),
    ("b", "elm", from_build(1, "")),
    ("b", "oak", from_build(1, "")),
  ]
  others = if each(false, true) { test_retired } else { [clean_oak] }
  tab = open_with(sketch_matrix(others + [failing_on_elm(31, 60, "_")]))
  expect text_of(tab, ".stakes .kind") == "One machine · no longer reported"
  expect best_one(tab) == "30 min | elm"
  tab.click(ongoing_box)
  expect tab.count(css(".stakes li")) == 0
  tab.click("Findings")
  expect text_of(tab, ".findings .kind, .findings b") == "One machine · no longer reported | elm"
}

test "a skip on the machine keeps its trouble going, and a pass there mends it" {
  (afterward, note) = each(("s", " · not mended"), (".", ""))
  expect machine_findings(sketch_matrix([clean_oak, failing_on_elm(31, 60, afterward)]))
    == ["elm 31-60{note}"]
}

test "a machine is no longer reported only after 20 builds with no row on it" {
  (last, note) = each((180, "no longer reported"), (181, "not mended"))
  expect machine_findings(sketch_matrix([clean_oak, failing_on_elm(151, last, "_")]))
    == ["elm 151-{last} · {note}"]
}

// The standing that the rule gives a machine's finding, worked out from the rows alone.
fn standing_by_rule(history: History, cause: Cause) -> Standing {
  var standing = Standing.over
  for test in cause.tests {
    rows = history.tests[test].runs.filter(run => run.machine == cause.machine)
    if rows.any(run => run.outcome == :passed and run.build > cause.span.last) { continue }
    end = history.builds.size - 1
    is_reported = rows.any(run => {
      run.build > end - 20 or history.builds[end].started - history.builds[run.build].started < 336h
    })

    if is_reported { return :unmended }
    standing = :no_longer_reported
  }

  standing
}

type ManyBuilds = Int where 0 <= it <= 60

test "each machine's finding has the standing that its tests' rows on that machine give it" (
  seed: u16,
  endings: [(ManyBuilds, ManyBuilds); 12],
) {
  // Each test ends on each machine with some skips, and then some builds with no row.
  var rows: List<(Text, Text, Text)> = [("steady", "oak", passes(fleet_builds))]
  for at, (test, machine, letters) in drawn_fleet(seed) {
    (skipped, missing) = (endings[at].0 / 2, endings[at].1)
    rows.push(
      (test, machine, letters.first_bytes(fleet_builds - skipped - missing) + "s".repeat(skipped))
    )
  }

  history = sketch_matrix(rows)
  for cause in diagnose(history).causes {
    if cause.kind == :machine {
      expect cause.standings.overall == standing_by_rule(history, cause)
    }
  }
}

type Gap = Int where 1 <= it <= 12

test "a machine is never mended by builds in which its test doesn't really run there" (
  gap: Gap,
  offset: Gap,
  flakes: Bool,
  neighbors: ManyBuilds,
  added: ManyBuilds,
  is_skipped: Bool,
  runs_on_oak: Bool,
) {
  // With many neighbors, a rare failure only shows in the machine's jobs.
  failing = (passes(gap - 1) + if flakes { "r" } else { "x" }).repeat(200)[offset..offset + 160]
  var rows: List<(Text, Text, Text)> = [("a", "elm", failing), ("a", "oak", passes(160))]
  for n in 0..=neighbors {
    for machine in ["elm", "oak"] { rows.push(("b{n}", machine, passes(160))) }
  }

  longer = rows.map(((test, machine, letters)) => {
    is_absent = test == "a" and (machine == "elm" or not runs_on_oak)
    letter = if not is_absent { "." } else if is_skipped { "s" } else { "_" }
    (test, machine, letters + letter.repeat(4 * added))
  })

  for history in [sketch_matrix(rows), sketch_matrix(longer)] {
    expect diagnose(history).causes.all(it => it.kind != :machine or it.standings.overall != :over)
  }
}

test "one pass mends a machine that had failed in every build" (failed: ManyBuilds, flakes: Bool) {
  (last, letter) = (failed + 40, if flakes { "r" } else { "X" })
  history = sketch_matrix([
    ("a", "elm", passes(30) + letter.repeat(last - 29) + "."),
    ("a", "oak", passes(last + 2)),
  ])
  expect machine_findings(history) == ["elm 30-{last}"]
}

test "each of a machine's platforms has its own standing" with test_tabs {
  rows: List<(Text, Text, Text, Text)> = [("py1", "."), ("py2", "_"), ("py3", "s")].flat_map(
    ((platform, afterward)) => {
      [
        ("a", platform, "oak", clean_oak.2),
        ("a", platform, "elm", failing_on_elm(31, 60, afterward).2),
      ]
    }
  )

  expect findings(open_with(sketch_fleet(rows))).starts_with(
    "One machine · not mended | elm | On py1, py2 and py3. Not mended on py3. No longer reported on py2. |"
  )
}

test "a machine is no longer reported only after 14 days with no row on it" {
  (apart, note) = each((12h, "no longer reported"), (12h - 1ms, "not mended"))
  letters = passes(60) + ".x.".repeat(10) + "._.".repeat(9)
  expect machine_findings(
    sketch([("a", letters), ("b", passes(117))], machines: ["oak", "elm", "ash"], apart: apart)
  ) == ["elm 61-88 · {note}"]
}

test "passes after a machine's last flake are part of its trouble, until they're too many for luck"
    with test_tabs {
  (end, lasted, standing) = each(
    (105, "elm 1-105 · not mended", "One machine · not mended"),
    (110, "elm 1-99", "One machine"),
  )
  history = sketch_matrix([
    ("a", "elm", "_" + "r.".repeat(50) + passes(end - 100)),
    ("a", "oak", "_" + passes(end)),
  ])
  expect machine_findings(history) == [lasted]
  tab = open_with(history)
  expect best_one(tab) == "50 min | elm"
  expect findings(tab).starts_with("{standing} | elm | ")
}

test "a machine isn't mended by being retired, or by skipping its tests" {
  letters = passes(60) + ".x.".repeat(10) + each("._.", ".s.").repeat(20)
  expect troubles_in([("a", letters)]).map(it => is_ongoing(it)) == [true]
}

test "a machine is mended just when each test that it failed has really passed on it again" (
  later: [List<Outcome>; 2],
) {
  var rows: List<(Text, Text, Text)> = [("c", "elm", passes(200))]
  for number, outcomes in later {
    letters = outcomes.filter(it => it != :failed).map(it => if it == :passed { "." } else { "s" })
    rows.push(("{number}", "elm", passes(30) + failures(30) + letters.join("")))
    rows.push(("{number}", "oak", passes(200)))
  }

  is_mended = later.all(outcomes => outcomes.has(:passed))
  expect find_troubles(sketch_matrix(rows)).map(it => is_ongoing(it)) == [not is_mended]
}

test "a machine isn't mended on one platform by passing on another" {
  history = elm_fails_on([
    ("py2", passes(30) + failures(30) + each("s", "_").repeat(140)),
    ("py3", passes(30) + failures(30)),
  ])
  expect find_troubles(history).map(it => ongoing_on(it, history)) == [["py2"]]
}

test "skipping a test on the machine that fails it doesn't mend the machine" with test_tabs {
  tab = open_with(sketch_matrix([
    ("a", "oak", passes(90)),
    ("a", "elm", passes(30) + failures(30) + "s".repeat(30)),
    ("b", "oak", passes(90)),
    ("b", "elm", passes(90)),
  ]))
  tab.click("Findings")
  expect text_of(tab, ".findings .kind, .findings b") == "One machine · not mended | elm"
}

test "a machine whose tests are no longer reported says so, and isn't called mended"
    with test_tabs {
  tab = open_with(sketch_matrix([
    ("a", "oak", passes(60)),
    ("a", "elm", passes(30) + failures(30)),
    ("b", "oak", passes(120)),
    ("b", "elm", passes(120)),
  ]))
  tab.click("Findings")
  expect text_of(tab, ".findings .kind, .findings b") == "One machine · no longer reported | elm"
}

test "Repairs gives a machine's standing" with test_tabs {
  (after, standing) = each(("", "One machine · not mended"), (passes(60), "One machine"))
  letters = passes(60) + ".X.".repeat(10) + after
  tab = open_with(sketch([("a", letters)], machines: ["oak", "elm", "ash"]))
  expect listed(tab) == "elm | {standing}"
}

test "a machine's finding counts a test once, and says where it isn't mended" with test_tabs {
  tab = open_with(sketch_fleet([
    ("a", "py3", "oak", passes(90)),
    ("a", "py3", "elm", passes(20) + failures(70)),
    ("a", "py2", "oak", passes(90)),
    ("a", "py2", "elm", passes(30) + failures(30) + passes(30)),
  ]))
  expect findings(tab)
    == "One machine · not mended | elm | On py2 and py3. Not mended on py3. | "
      + "1 test failed here while passing on the other machines."
}
