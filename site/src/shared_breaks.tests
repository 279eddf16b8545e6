import test_tabs
import ./diagnosis { diagnose }
import ./history { History }
import ./page_helpers { alarm, color_at, findings, open_with }
import ./sketches {
  failing_from, from_build, on_three_platforms, passes, sketch_fleet, sketch_platforms,
}
import ./summaries { outlines }
import ./tally { Verdict, tally_of }

const healthy = "healthy 1-200"
const broken_in_101 = "healthy 1-100, broken 101-101, healthy 102-200"

// Test a's periods, if it does this on linux, mac and win from build 101 on.
fn outlines_from_101(linux: Str, mac: Str, win: Str) -> List<Text> {
  outlines(on_three_platforms([
    ("a", "linux", from_build(101, linux)),
    ("a", "mac", from_build(101, mac)),
    ("a", "win", from_build(101, win)),
  ]))[..3]
}

test "lone failures on two platforms in one build are breaks, whatever happens on a third" {
  expect outlines_from_101(each(".", "r", "s"), "x", "x") == [healthy, broken_in_101, broken_in_101]
  expect outlines_from_101("x", "x", "x") == List<Text>.filled(3, broken_in_101)
}

test "failures on two platforms are no break if one also passed there, or they're a build apart" {
  expect outlines_from_101(".", each("r", "R", ".x"), "x") == List<Text>.filled(3, healthy)
}

test "a failure that isn't lone doesn't make a break of a lone one on another platform" {
  expect outlines_from_101(".", each("X", "xx", "x.".repeat(20)), "x")[2] == healthy
}

test "another test's failure, or a machine's, doesn't make a break of a lone one elsewhere" {
  once = from_build(101, "x")
  expect outlines(on_three_platforms([("a", "mac", once), ("b", "win", once)]))
    == List<Text>.filled(6, healthy)
  history = sketch_fleet([
    ("a", "linux", "oak", from_build(1, "").replace("..", "._")),
    ("a", "linux", "elm", "_" + "_x".repeat(100)),
    ("a", "win", "ash", from_build(102, "x")),
  ])
  expect outlines(history) == ["healthy 1-199", healthy]
}

test "each side of a shared break is judged by its own runs, once all of them have been found" {
  side = "x" + passes(30)
  history = sketch_platforms([
    ("a", "mac", passes(10) + side + side + side + passes(900)),
    ("a", "win", passes(72) + side + passes(900)),
  ])
  expect outlines(history) == [
    "unreliable 0-71, broken 72-72, healthy 73-1002",
    "healthy 0-71, broken 72-72, healthy 73-1002",
  ]
  thrice = passes(10) + side + side + side + passes(900)
  expect outlines(sketch_platforms([("a", "mac", thrice), ("a", "win", thrice)]))[0]
    == "healthy 0-9, broken 10-10, healthy 11-40, broken 41-41, healthy 42-71, broken 72-72, "
      + "healthy 73-1002"
}

test "a shared break's range goes back to the last pass on its own platform" {
  history =
    on_three_platforms([("a", "mac", from_build(101, "x")), ("a", "win", from_build(98, "_s_x"))])
  expect diagnose(history).periods[1..3].map(periods => periods[1].onset)
    == [Span { first: 100, last: 100 }, Span { first: 97, last: 100 }]
}

test "failing once on two platforms in the last build raises the alarm" with test_tabs {
  history = on_three_platforms([("a", "mac", failing_from(200)), ("a", "win", failing_from(200))])
  broken = "healthy 1-199, broken 200-200"
  expect outlines(history)[..3] == [healthy, broken, broken]
  tab = open_with(history)
  expect findings(tab) == "Broken · not mended | a | On mac and win. | Broke in build 200."
  expect alarm(tab) == "1 test still broken."
}

test "failures on two platforms a build apart are lone, and each is marked in its own row"
    with test_tabs {
  tab = open_with(on_three_platforms([
    ("a", "mac", from_build(199, "x")), ("a", "win", failing_from(200)),
  ]))
  expect findings(tab) == "" and alarm(tab) == ""
  marks = [0.5, 1.5, 2.5].map(row => {
    [198.5, 199.5].map(build => color_at(tab, build / 200.0, row / 6.0) == "#ffffff")
  })

  expect marks == [[false, false], [true, false], [false, true]]
}

// A test's periods as README.md's rule has them, from those that it has with each platform by
// itself.
fn modeled(history: History, alone: [List<Period>], test: Int) -> List<(Verdict?, Span)> {
  runs = history.tests[test].runs
  var found = List<(Verdict?, Span)>()
  for period in alone[test] {
    var pieces: List<List<Run>> = [[]]
    for run in runs.filter(run => run.outcome != :skipped and period.span.has(run.build)) {
      platforms = List.filled_by(alone.size, number => number).filter(number => {
        outcomes =
          history.tests[number].runs.filter(it => it.build == run.build).map(it => it.outcome)
        outcomes.has(:failed)
          and not outcomes.has(:passed)
          and alone[number].any(it => it.verdict == :healthy and it.span.has(run.build))
      })

      if platforms.has(test) and platforms.size >= 2 {
        pieces.extend([[run], []])
      } else {
        pieces[pieces.size - 1].push(run)
      }
    }

    for piece in pieces {
      (some(first), some(last)) = (piece.first(), piece.last()) else continue
      found.push((tally_of(piece).verdict(), Span { first: first.build, last: last.build }))
    }
  }

  found
}

// Each has a pattern for each platform, and the passes that follow.
type Parts = List<([u8; 3], u8)> where it.size <= 8

test "a platform's periods are what they'd be without the others, but for shared lone failures" (
  parts: Parts,
) {
  // The platforms keep in step, so that their failures often fall in one build.
  patterns = ["x..", "x..", "...", ".x.", "r..", "sx.", "x_x", "X..", "_x_", "x.x", "sss"]
  rows = List.filled_by(3, n => {
    letters = parts.map(((picks, gap)) => patterns[picks[n] % 11] + passes(gap)).join("")
    row: (Text, Text, Text) = ("a", "p{n}", letters + ".")
    row
  })

  // Test z is in every build, so that builds keep their numbers.
  ruler: (Text, Text, Text) = ("z", "p0", passes(rows[0].2.size))
  history = sketch_platforms(rows + [ruler])
  alone = rows.map(row => diagnose(sketch_platforms([row, ruler])).periods[0])
  for test, periods in diagnose(history).periods[..3] {
    expect periods.map(it => (some(it.verdict), it.span)) == modeled(history, alone, test)
    for at in 1..periods.size {
      expect periods[at - 1].verdict != :broken or periods[at].verdict != :broken
    }
  }
}
