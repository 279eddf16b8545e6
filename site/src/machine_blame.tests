// Which failures are a machine's, and which stay the test's own.
import random
import test_tabs
import ./diagnosis { diagnose }
import ./drawn { Builds, drawn_fleet, fleet_machines }
import ./history { History, Run, Span, runs_within }
import ./machines { find_troubles }
import ./page_helpers { alarm, best_one, ongoing_box, open_with, text_of }
import ./sketches {
  elm_fails, failures, from_build, passes, sketch, sketch_matrix, with_elm_always_failing,
}
import ./summaries { causes_in, machine_findings, outlines, troubles_in }

// It flakes in every so many builds, from 1 to 200.
fn flaking_every(gap: Size) -> Text { from_build(1, (passes(gap - 1) + "r").repeat(200 / gap)) }

test "a machine that always fails is one repair, though the test flakes on another" with test_tabs {
  (gap, saved, share) = each(
    (30, "3 h 14 min", "94% of the 3 h 26 min between the cursors, or 194 of 200 reruns."),
    (20, "3 h 10 min", "90% of the 3 h 30 min between the cursors, or 190 of 200 reruns."),
  )
  history = with_elm_always_failing(flaking_every(gap))
  expect machine_findings(history) == ["elm 1-200 · not mended"]
  tab = open_with(history)
  for _ in 0..2 {
    expect best_one(tab) == "{saved} | elm" and text_of(tab, "#saving .muted") == share
    tab.click(ongoing_box)
  }
}

test "a break on both machines is still a break, and the machine is still one repair" {
  flaky = flaking_every(30)
  history = with_elm_always_failing("{flaky.first_bytes(101)}{"X".repeat(10)}{flaky[111..]}")
  expect outlines(history) == ["unreliable 1-100, broken 101-110, unreliable 111-200"]
  expect machine_findings(history) == ["elm 1-200 · not mended"]
}

table Failing | letter: Str {
  once        | "x"
  twice       | "X"
  flakes      | "r"
}

type Percent = Int where 0 <= it <= 10
type Machines = Int where 2 <= it <= 4
type Build = Int where 0 <= it <= 120

// Of 240 builds, elm fails the test in all that it has, and the other machines in a few. It's
// broken on all of them for `broken` builds, from `broken_from`.
data BadElm {
  seed: u16,
  machines: Machines,
  takes_turns: Bool,
  on_elm: Failing,
  flakes_elsewhere: Bool,
  percent_elsewhere: Percent,
  broken_from: Build,
  broken: Build,
}

fn BadElm.history(self) -> History {
  var rng = random.new(@seed)
  turns = List.filled_by(240, _ => rng.below(@machines))
  sketch_matrix(List.filled_by(@machines, machine => {
    letters = List.filled_by(240, build => {
      if @takes_turns and turns[build] != machine { return "_" }
      if @broken_from <= build < @broken_from + @broken { return "X" }
      if machine == 0 { return @on_elm.letter }
      if rng.below(100) >= @percent_elsewhere { "." } else if @flakes_elsewhere { "r" } else { "x" }
    })

    ("a", fleet_machines[machine], letters.join(""))
  }))
}

// Another machine failed too, and the test didn't pass in either's build or between them.
fn has_company(runs: [Run], failure: Run) -> Bool {
  runs.any(
    other => other.outcome == :failed and other.machine != failure.machine and {
      between = Span {
        first: min(failure.build, other.build),
        last: max(failure.build, other.build),
      }

      not runs_within(runs, between).any(run => run.outcome == :passed)
    }
  )
}

test "a machine that never stops failing is one finding, with every failure that no other shared" (
  drawn: BadElm,
) {
  history = drawn.history()
  (diagnosis, runs) = (diagnose(history), history.tests[0].runs)
  expect diagnosis.causes.filter_map(it => it.machine).map(it => history.machines[it]) == ["elm"]
  for failure in diagnosis.failures {
    (run, kind) = (runs[failure.run], diagnosis.causes[failure.cause].kind)
    if history.machines[run.machine] != "elm" or kind == :machine { continue }

    // If only elm ran on this side of the break, there was nothing to compare it with.
    expect has_company(runs, run) or not runs.any(other => {
      other.machine != run.machine
        and other.outcome == :passed
        and (other.build < drawn.broken_from) == (run.build < drawn.broken_from)
    })
  }
}

test "no bad machine hides a long break on all machines" (
  seed: u16,
  first: Build,
  middle: [Bool; 10],
  failing: Bool,
) {
  // Four builds at its ends fail, and at least four of those between, which are otherwise skipped.
  letter = if failing { "x" } else { "X" }
  skips = middle.map(is_skipped => if is_skipped { "s" } else { "" })
  planted = letter.repeat(2) + (skips[..5].join(letter)) + skips[5..].join("") + letter.repeat(2)
  span = Span { first: first % 100, last: first % 100 + planted.size - 1 }
  history = sketch_matrix(drawn_fleet(seed).map(((test, machine, letters)) => {
    changed = List.filled_by(letters.size, at => {
      if span.has(at) and letters[at] != '_' { planted[at - span.first] } else { letters[at] }
    })

    (test, machine, changed.utf8_lossy())
  }))

  for number, periods in diagnose(history).periods {
    failed = history.tests[number].runs_in(span).filter(run => run.outcome == :failed)
    if failed.any(run => run.machine != failed[0].machine) {
      expect periods.any(it => it.verdict == :broken and it.span.joined(span) == it.span)
    }
  }
}

test "a test that's as flaky on every machine seldom has one blamed" {
  set_time_limit(120s)
  (failing, takes_turns) = (each(Failing.once, :twice, :flakes), each(false, true))
  var rng = random.new(5), blamed = 0
  for number in 0..100 {
    (machines, chance) = (2 + number % 3, [0.02, 0.05, 0.1, 0.2, 0.4][number % 5])
    turns = List.filled_by(300, _ => rng.below(machines))
    rows: List<(Text, Text, Text)> = List.filled_by(machines, machine => {
      letters = turns.map(turn => {
        if takes_turns and turn != machine {
          "_"
        } else if rng.chance(chance) {
          failing.letter
        } else {
          "."
        }
      })

      ("a", fleet_machines[machine], letters.join(""))
    })

    blamed += machine_findings(sketch_matrix(rows)).size
  }

  expect blamed <= 2
}

test "beside a bad machine, two failures elsewhere are a short break, and one isn't" {
  (on_oak, outline) = each(
    ("x", "healthy 1-200"),
    ("X", "healthy 1-100, broken 101-101, healthy 102-200"),
    ("xx", "healthy 1-100, broken 101-102, healthy 103-200"),
  )
  history = with_elm_always_failing(from_build(101, on_oak))
  expect outlines(history) == [outline]
  expect machine_findings(history) == ["elm 1-200 · not mended"]
}

test "a second machine keeps the first from being named only if it's about as bad" {
  (on_oak, found) = each((flaking_every(10), 1), (from_build(1, "x.".repeat(100)), 0))
  clean = ["ash", "fir", "yew"].map(machine => {
    row: (Text, Text, Text) = ("a", machine, from_build(1, ""))
    row
  })

  history =
    sketch_matrix(clean + [("a", "elm", from_build(1, "x".repeat(200))), ("a", "oak", on_oak)])
  expect machine_findings(history).size == found
}

test "a machine isn't blamed for doing most of its work after the test turned flaky everywhere" {
  history = sketch_matrix([
    ("a", "elm", "." + "_".repeat(999) + "x..".repeat(30)),
    ("a", "oak", passes(1000) + ".x.".repeat(30)),
  ])
  expect machine_findings(history).is_empty()
}

test "a bad machine isn't blamed for a test that's broken or unreliable everywhere at the time" {
  broken = passes(66) + failures(6) + passes(78)
  troubles = troubles_in([("a", broken), ("b", elm_fails), ("c", "x......".repeat(21))])
  expect troubles.map(trouble => trouble.blamed.keys()) == [[1]]
}

test "a bad machine isn't blamed for a test that the other machines skipped at the time" {
  skipped_meanwhile = passes(61) + "x" + "s".repeat(26) + "x" + passes(61)
  expect troubles_in([("a", skipped_meanwhile), ("b", elm_fails)]).map(it => it.blamed.keys())
    == [[1]]
}

test "a machine that keeps failing a test is still blamed when it takes a few builds in a row" {
  on_elm = "_x_".repeat(10) + "xxxx" + "_x_".repeat(10)
  on_oak = on_elm.replace("_", ".").replace("x", "_")
  history = sketch_matrix([("a", "oak", on_oak), ("a", "elm", on_elm)])
  expect find_troubles(history).map(it => it.blamed.get(0)?.size) == [24]
}

test "a test that fails only on one machine stays healthy, and gains no passes by it" {
  letters = passes(60) + ".x.".repeat(10) + passes(60)
  history = sketch([("a", letters)], machines: ["oak", "elm", "ash"])
  expect causes_in(history) == ["machine a"]
  expect diagnose(history).periods[0].map(it => (it.verdict.name, it.tally.passes))
    == [("healthy", 140)]
}

test "failures that a machine is blamed for don't count toward a short break" {
  machines: List<Text> = ["oak", "elm", "ash"]
  twice_on_elm = passes(60) + ".X.".repeat(10) + passes(60)
  expect causes_in(sketch([("a", twice_on_elm)], machines: machines)) == ["machine a"]

  // Test a fails once on oak, and doesn't pass before the last of its failures on elm.
  tests: List<(Text, Text)> = [
    ("a", passes(60) + ".x.".repeat(25) + "xsssx." + passes(60)),
    ("b", passes(60) + ".x.".repeat(27) + passes(60)),
  ]
  expect causes_in(sketch(tests, machines: machines)) == ["machine a b", "lone a"]
}

test "a failure that a machine is blamed for doesn't count toward a long break" {
  // Elm always fails the test, and has build 230, just before the streak on oak.
  streak = each(7, 8)
  history = sketch_matrix([
    ("a", "oak", passes(200) + "xx.".repeat(10) + "_s" + failures(streak) + ".xx".repeat(10) + "."),
    ("a", "elm", failures(200) + "_".repeat(30) + "x"),
  ])
  breaks = diagnose(history).causes.filter(it => it.kind == :broken).map(it => it.span)
  expect breaks == if streak == 8 { [Span { first: 232, last: 239 }] } else { [] }
}

// What became of a test's run on another machine.
table Absence | letter: Str {
  skipped     | "s"
  missing     | "_"
}

test "a troubled machine never hides the one break in a test's history" (
  healthy: Builds,
  only_on_oak: Builds,
  broken: Builds,
  mended: Builds,
  absence: Absence,
) {
  (first, length) = (20 + healthy + only_on_oak, broken + 2)
  on_oak = passes(first) + failures(length) + passes(mended)
  on_elm = passes(20 + healthy) + absence.letter.repeat(only_on_oak + length) + passes(mended)
  diagnosis = diagnose(sketch_matrix([
    ("a", "oak", on_oak), ("a", "elm", on_elm),
    ("b", "oak", failures(on_oak.size)), ("b", "elm", passes(on_oak.size)),
  ]))
  expect diagnosis.causes.map(it => (it.kind.name, it.tests)) == [("machine", [1]), ("broken", [0])]
  expect diagnosis.causes[1].span == Span { first, last: first + length - 1 }
}

test "a test that fails on two machines of five names neither" {
  (fine, bad) = (passes(60), failures(60))
  history = sketch_matrix([
    ("a", "oak", bad),
    ("a", "elm", bad),
    ("a", "ash", fine),
    ("a", "fir", fine),
    ("a", "yew", fine),
  ])
  expect causes_in(history) == ["unreliable a"]
}

test "a break that only one machine saw raises the alarm, and isn't put down to that machine"
    with test_tabs {
  // Once a test has failed on oak, its runs on elm are called off.
  called_off = each("_", "s").repeat(20)
  tab = open_with(sketch_matrix([
    ("a", "oak", passes(60) + failures(20) + passes(20)),
    ("a", "elm", passes(60) + called_off + passes(20)),
    ("b", "oak", passes(80) + failures(20)),
    ("b", "elm", passes(80) + called_off),
  ]))
  tab.click("Findings")
  expect text_of(tab, ".findings .kind, .findings b, .findings .story")
    == "Broken · not mended | b | Broke in build 80. | Broken | a | Broke in build 60."
  expect alarm(tab) == "1 test still broken."
}
