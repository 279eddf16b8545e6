// What the page says of a bad machine, when its test also fails elsewhere now and then.
import random
import test_tabs
import ./diagnosis { diagnose }
import ./drawn { drawn_fleet, fleet_machines }
import ./history { History, Run, Span, runs_within }
import ./page_helpers { best_one, ongoing_box, open_with, text_of }
import ./sketches { from_build, passes, sketch_matrix }
import ./summaries { machine_findings, outlines }

// It flakes in every so many builds, from 1 to 200.
fn flaking_every(gap: Size) -> Text { from_build(1, (passes(gap - 1) + "r").repeat(200 / gap)) }

fn with_elm_always_failing(on_oak: Text) -> History {
  sketch_matrix([("a", "elm", from_build(1, "X".repeat(200))), ("a", "oak", on_oak)])
}

test "a machine that always fails is one repair, though the test flakes on another" with test_tabs {
  (gap, saved, share) = each(
    (30, "3 h 14 min", "94% of the 3 h 26 min between the cursors, or 194 of 200 reruns."),
    (20, "3 h 10 min", "90% of the 3 h 30 min between the cursors, or 190 of 200 reruns."),
  )
  history = with_elm_always_failing(flaking_every(gap))
  expect machine_findings(history) == ["elm 1-200 · not mended"]
  tab = open_with(history)
  for _ in 0..2 {
    expect best_one(tab) == "{saved} | elm" and text_of(tab, "#saving .muted") == share
    tab.click(ongoing_box)
  }
}

test "a break on both machines is still a break, and the machine is still one repair" {
  flaky = flaking_every(30)
  history = with_elm_always_failing("{flaky.first_bytes(101)}{"X".repeat(10)}{flaky[111..]}")
  expect outlines(history) == ["unreliable 1-100, broken 101-110, unreliable 111-200"]
  expect machine_findings(history) == ["elm 1-200 · not mended"]
}

table Failing | letter: Str {
  once        | "x"
  twice       | "X"
  flakes      | "r"
}

type Percent = Int where 0 <= it <= 10
type Machines = Int where 2 <= it <= 4
type Build = Int where 0 <= it <= 120

// Of 240 builds, elm fails the test in all that it has, and the other machines in a few. It's
// broken on all of them for `broken` builds, from `broken_from`.
data BadElm {
  seed: u16,
  machines: Machines,
  takes_turns: Bool,
  on_elm: Failing,
  flakes_elsewhere: Bool,
  percent_elsewhere: Percent,
  broken_from: Build,
  broken: Build,
}

fn BadElm.history(self) -> History {
  var rng = random.new(@seed)
  turns = List.filled_by(240, _ => rng.below(@machines))
  sketch_matrix(List.filled_by(@machines, machine => {
    letters = List.filled_by(240, build => {
      if @takes_turns and turns[build] != machine { return "_" }
      if @broken_from <= build < @broken_from + @broken { return "X" }
      if machine == 0 { return @on_elm.letter }
      if rng.below(100) >= @percent_elsewhere { "." } else if @flakes_elsewhere { "r" } else { "x" }
    })

    ("a", fleet_machines[machine], letters.join(""))
  }))
}

// Another machine failed too, and the test didn't pass in either's build or between them.
fn has_company(runs: [Run], failure: Run) -> Bool {
  runs.any(
    other => other.outcome == :failed and other.machine != failure.machine and {
      between = Span {
        first: min(failure.build, other.build),
        last: max(failure.build, other.build),
      }

      not runs_within(runs, between).any(run => run.outcome == :passed)
    }
  )
}

test "a machine that never stops failing is one finding, with every failure that no other shared" (
  drawn: BadElm,
) {
  history = drawn.history()
  (diagnosis, runs) = (diagnose(history), history.tests[0].runs)
  expect diagnosis.causes.filter_map(it => it.machine).map(it => history.machines[it]) == ["elm"]
  for failure in diagnosis.failures {
    (run, kind) = (runs[failure.run], diagnosis.causes[failure.cause].kind)
    if history.machines[run.machine] != "elm" or kind == :machine { continue }

    // If only elm ran on this side of the break, there was nothing to compare it with.
    expect has_company(runs, run) or not runs.any(other => {
      other.machine != run.machine
        and other.outcome == :passed
        and (other.build < drawn.broken_from) == (run.build < drawn.broken_from)
    })
  }
}

test "no bad machine hides a long break on all machines" (
  seed: u16,
  first: Build,
  middle: [Bool; 10],
  failing: Bool,
) {
  // Four builds at its ends fail, and at least four of those between, which are otherwise skipped.
  letter = if failing { "x" } else { "X" }
  skips = middle.map(is_skipped => if is_skipped { "s" } else { "" })
  planted = letter.repeat(2) + (skips[..5].join(letter)) + skips[5..].join("") + letter.repeat(2)
  span = Span { first: first % 100, last: first % 100 + planted.size - 1 }
  history = sketch_matrix(drawn_fleet(seed).map(((test, machine, letters)) => {
    changed = List.filled_by(letters.size, at => {
      if span.has(at) and letters[at] != '_' { planted[at - span.first] } else { letters[at] }
    })

    (test, machine, changed.utf8_lossy())
  }))

  for number, periods in diagnose(history).periods {
    failed = history.tests[number].runs_in(span).filter(run => run.outcome == :failed)
    if failed.any(run => run.machine != failed[0].machine) {
      expect periods.any(it => it.verdict == :broken and it.span.joined(span) == it.span)
    }
  }
}

test "a test that's as flaky on every machine seldom has one blamed" {
  set_time_limit(120s)
  (failing, takes_turns) = (each(Failing.once, :twice, :flakes), each(false, true))
  var rng = random.new(5), blamed = 0
  for number in 0..100 {
    (machines, chance) = (2 + number % 3, [0.02, 0.05, 0.1, 0.2, 0.4][number % 5])
    turns = List.filled_by(300, _ => rng.below(machines))
    rows: List<(Text, Text, Text)> = List.filled_by(machines, machine => {
      letters = turns.map(turn => {
        if takes_turns and turn != machine {
          "_"
        } else if rng.chance(chance) {
          failing.letter
        } else {
          "."
        }
      })

      ("a", fleet_machines[machine], letters.join(""))
    })

    blamed += machine_findings(sketch_matrix(rows)).size
  }

  expect blamed <= 2
}

test "two failures elsewhere are a short break, and one isn't" {
  (on_oak, outline) = each(
    ("x", "healthy 1-200"),
    ("X", "healthy 1-100, broken 101-101, healthy 102-200"),
    ("xx", "healthy 1-100, broken 101-102, healthy 103-200"),
  )
  history = with_elm_always_failing(from_build(101, on_oak))
  expect outlines(history) == [outline]
  expect machine_findings(history) == ["elm 1-200 · not mended"]
}

test "a trouble goes on through a time when the other machine is nearly as bad" {
  history = with_elm_always_failing(from_build(31, "X.".repeat(70)))
  expect machine_findings(history) == ["elm 1-200 · not mended"]
}

test "a second machine keeps the first from being named only if it's about as bad" {
  (on_oak, found) = each((flaking_every(10), 1), (from_build(1, "x.".repeat(100)), 0))
  clean = ["ash", "fir", "yew"].map(machine => {
    row: (Text, Text, Text) = ("a", machine, from_build(1, ""))
    row
  })

  history =
    sketch_matrix(clean + [("a", "elm", from_build(1, "x".repeat(200))), ("a", "oak", on_oak)])
  expect machine_findings(history).size == found
}

test "a machine isn't blamed for doing most of its work after the test turned flaky everywhere" {
  history = sketch_matrix([
    ("a", "elm", "." + "_".repeat(999) + "x..".repeat(30)),
    ("a", "oak", passes(1000) + ".x.".repeat(30)),
  ])
  expect machine_findings(history).is_empty()
}
