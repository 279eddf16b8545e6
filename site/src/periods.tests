import random
import ./history { Outcome }
import ./sketches { failures, passes, runs_for, sketch }

fn outline(letters: Text) -> List<Text> {
  periods_of(runs_for(letters)).map(it => "{it.verdict.name} {it.span.first}-{it.span.last}")
}

fn onsets(letters: Text) -> List<Span?> { periods_of(runs_for(letters)).map(it => it.onset) }

test "a break and its mending are found to the build" {
  letters = passes(30) + failures(5) + passes(30)
  expect outline(letters) == ["healthy 0-29", "broken 30-34", "healthy 35-64"]
  expect onsets(letters) == [none, Span { first: 30, last: 30 }, Span { first: 35, last: 35 }]
}

test "a break among skipped builds is a range, and the skips belong to no period" {
  letters = passes(30) + "ssss" + failures(6)
  expect outline(letters) == ["healthy 0-29", "broken 34-39"]
  expect onsets(letters)[1] == Span { first: 30, last: 34 }
}

test "a mending among skipped builds is a range, from just after the last failure" {
  letters = passes(30) + failures(5) + "sss" + passes(30)
  expect outline(letters) == ["healthy 0-29", "broken 30-34", "healthy 38-67"]
  expect onsets(letters)[2] == Span { first: 35, last: 38 }
}

test "skipping a broken test doesn't mend it" {
  expect outline(passes(20) + "xxxx" + "s".repeat(30) + "xxss") == ["healthy 0-19", "broken 20-55"]
}

test "a test that was only ever skipped has no periods" { expect outline("sssss").is_empty() }

test "a test that never passed has no onset" {
  expect outline("ssxxx") == ["broken 2-4"] and onsets("ssxxx") == [none]
}

test "a lone failure doesn't end a healthy period, wherever it falls" {
  (before, after) = (each(0, 3, 700), each(1, 40))
  expect outline(passes(before) + "x" + passes(after)) == ["healthy 0-{before + after}"]
  expect outline(passes(after) + "x" + passes(before)) == ["healthy 0-{before + after}"]
}

test "an unreliable period may have begun before its first failure" {
  letters = passes(100) + "x...".repeat(10) + "x" + passes(100)
  expect outline(letters) == ["healthy 0-99", "unreliable 100-140", "healthy 141-240"]

  // It has 30 passes to 11 failures, and 3 × 30 / 11 is 8 lucky runs.
  expect onsets(letters)[1] == Span { first: 92, last: 100 }
}

test "skips are no part of a lucky streak, so an unreliable turn reaches back past them" {
  letters = passes(97) + "ss..." + "ssss" + "x...".repeat(10) + "x" + passes(100)
  expect outline(letters) == ["healthy 0-101", "unreliable 106-146", "healthy 147-246"]

  // Of its 8 lucky runs, 3 come between the skips and 5 before them.
  expect onsets(letters)[1] == Span { first: 92, last: 106 }
}

test "a test that always passes on its rerun is unreliable, and not broken" {
  expect outline(passes(50) + "r".repeat(10)) == ["healthy 0-49", "unreliable 50-59"]
}

test "an unreliable test that gets worse has a period for each rate" {
  letters = ("x" + passes(19)).repeat(10) + "x.".repeat(30)
  expect outline(letters) == ["unreliable 0-199", "unreliable 200-259"]
}

test "a steady rate is seldom cut by chance" {
  var rng = random.new(1), cuts = 0
  for _ in 0..50 {
    letters = List.filled_by(400, _ => if rng.chance(0.2) { "x" } else { "." }).join("")
    cuts += outline(letters).size - 1
  }

  expect cuts <= 3
}

test "skips change nothing, and each real run is in just one period" (
  streaks: List<(Outcome, u8)>,
) {
  outcomes = streaks.flat_map(((outcome, length)) => List.filled(length % 16, outcome))
  runs = List.filled_by(outcomes.size, at => {
    Run { build: at / 2, attempt: at % 2 + 1, machine: 0, outcome: outcomes[at], millis: 0 }
  })

  real = runs.filter(run => run.outcome != :skipped)
  periods = periods_of(runs)
  expect periods == periods_of(real)
  for run in real {
    expect periods.count(period => period.span.has(run.build)) == 1
  }
}

test "a break's own failures don't make the lone ones near it unreliable" {
  expect outline(passes(95) + "x....xx....x" + passes(95))
    == ["healthy 0-99", "broken 100-101", "healthy 102-201"]
  expect outline(passes(100) + "Xr" + passes(100))
    == ["healthy 0-99", "broken 100-100", "healthy 101-201"]
}

test "each side of a short break is judged by its own runs" {
  expect outline(passes(10) + "x" + passes(40) + "x" + passes(40) + "X" + passes(400))
    == ["unreliable 0-91", "broken 92-92", "healthy 93-492"]
}

test "a test can have several short breaks, but one that keeps on failing twice is unreliable" {
  expect outline((passes(49) + "X").repeat(3) + passes(50)) == [
    "healthy 0-48", "broken 49-49", "healthy 50-98", "broken 99-99", "healthy 100-148",
    "broken 149-149", "healthy 150-199",
  ]
  expect outline("xx...".repeat(40)) == ["unreliable 0-199"]
}

test "failures in a row are no break at the edge of an unreliable period, or in its worst part" {
  expect outline(passes(100) + "xx" + "...x".repeat(20)) == ["healthy 0-99", "unreliable 100-181"]
  expect outline(("x" + passes(19)).repeat(10) + "xxxx.xxx" + (passes(19) + "x").repeat(10))
    == ["unreliable 0-199", "unreliable 200-207", "unreliable 208-407"]
}

test "a short break is found in a test that's unreliable at another time" {
  expect outline(passes(30) + "xx" + passes(30) + "x.".repeat(30))
    == ["healthy 0-29", "broken 30-31", "healthy 32-61", "unreliable 62-121"]
}

// The longest stretches with two failures and no pass, found by trying each pair of failures.
fn stretches_without_pass(runs: [Run]) -> List<Span> {
  failed = runs.filter(run => run.outcome == :failed)
  var found = List<Span>()
  for at, one in failed {
    for other in failed[at + 1..] {
      span = Span { first: one.build, last: other.build }
      if runs.any(run => run.outcome == :passed and span.has(run.build)) { break }
      found.push(span)
    }
  }

  found.filter(span => found.all(other => other == span or other.joined(span) != other))
}

test "every stretch in a healthy period is a break, and no other break is made or lost" (
  parts: List<(u8, u8)>,
) {
  patterns = ["x", "xx", "X", "xsx", "x_x", "r", "R", "xr", "xxxxxx", "x.x..xx.x", "s"]
  letters = parts.map(((pattern, gap)) => patterns[pattern % 11] + passes(gap)).join("")
  runs = runs_for(letters + ".")
  (steady, periods) = (steady_periods(runs), periods_of(runs))
  stretches = stretches_without_pass(runs)
  broken = periods.filter(it => it.verdict == :broken).map(it => it.span)
  for span in broken { expect stretches.has(span) }
  for span in stretches {
    if steady.any(it => it.verdict != :unreliable and it.span.overlaps(span)) {
      expect broken.has(span)
    }
  }

  // A period with no such stretch stays unreliable, and a test with none is left as it was.
  for period in steady {
    if period.verdict == :unreliable and not stretches.any(it => it.overlaps(period.span)) {
      expect periods.any(it => it.verdict == :unreliable and it.span == period.span)
    }
  }

  if stretches.is_empty() { expect periods == steady }
}

test "a break is never cut in two, and only a real pass mends it" (parts: List<(u8, u8)>) {
  patterns = [".", "x", "X", "r", "R", "s", "xs", "xx.", "xxxxxxx.", "x...", "xx........"]
  letters = parts.map(((pattern, count)) => patterns[pattern % 11].repeat(count % 24)).join("")
  runs = runs_for(letters + ".")
  periods = periods_of(runs)
  for at in 1..periods.size {
    (before, period) = (periods[at - 1], periods[at])
    expect period.verdict != before.verdict or period.verdict == :unreliable
    if before.verdict == :broken and period.verdict == :healthy {
      expect runs.any(run => run.outcome == :passed and run.build == period.span.first)
    }
  }
}

// A build in which the test didn't pass.
table NoPass   | letter: Str | failures: Int {
  failed       | "x"         | 1
  failed_twice | "X"         | 2
  skipped      | "s"         | 0
  missing      | "_"         | 0
}

test "among passes, any stretch with two failures and no pass is a break, with its range" (
  before: u8,
  stretch: List<NoPass>,
  after: u8,
) {
  // The second test runs in every build, so that a build with no result still has its number.
  start = Int(before) + 1
  letters = passes(start) + stretch.map(it => it.letter).join("") + passes(Int(after) + 1)
  periods = periods_of(sketch([("a", letters), ("b", passes(letters.size))]).tests[0].runs)
  if stretch.sum(it => it.failures) < 2 {
    expect periods.map(it => it.verdict) == [:healthy]
    return
  }

  first = start + (stretch.find_where(it => it.failures > 0) else panic("it has failures"))
  last = start + (stretch.find_last_where(it => it.failures > 0) else panic("it has failures"))
  expect periods.map(it => (it.verdict, it.span)) == [
    (:healthy, Span { first: 0, last: start - 1 }),
    (:broken, Span { first, last }),
    (:healthy, Span { first: start + stretch.size, last: letters.size - 1 }),
  ]
  expect periods[1].onset == Span { first: start, last: first }
}

// The longest stretches with no pass that have failures in eight builds or more.
fn long_stretches(runs: [Run]) -> List<Span> {
  stretches_without_pass(runs).filter(span => {
    failed = runs.filter(run => run.outcome == :failed and span.has(run.build))
    Set.of(failed.map(run => run.build)).size >= 8
  })
}

test "eight failed builds with no pass are a break wherever they lie" (
  before: (u8, u8),
  stretch: List<NoPass>,
  after: (u8, u8),
) {
  patterns = [".", "x.", "r", "R", "xxx.", "x....", "Xs.", "xxxxxxx."]
  sides = [before, after].map(((pattern, count)) => patterns[pattern % 8].repeat(count % 40))
  runs = runs_for("{sides[0]}xxxx{stretch.map(it => it.letter).join("")}xxxx{sides[1]}")
  broken = periods_of(runs).filter(it => it.verdict == :broken).map(it => it.span)
  expect not long_stretches(runs).is_empty()
  for span in long_stretches(runs) { expect broken.has(span) }
}

test "a long break counts builds and not attempts, and a build with a pass isn't one of them" {
  flaky = "r".repeat(40)
  expect not outline(flaky + each("XXXXXXX", "xxxxxxxR") + flaky)
    .any(it => it.starts_with("broken"))
  expect outline(flaky + "XX_XXsXXXX" + flaky)
    == ["unreliable 0-39", "broken 40-48", "unreliable 49-88"]
}

test "each side of a long break is judged by its own runs" {
  flaky = "xx.".repeat(20)
  expect outline(passes(100) + "r" + failures(8) + "." + flaky)
    == ["healthy 0-100", "broken 101-108", "unreliable 109-169"]
  expect outline(flaky + failures(8) + "." + failures(8) + ".x.x")
    == ["unreliable 0-59", "broken 60-67", "healthy 68-68", "broken 69-76", "unreliable 77-80"]
  expect outline(flaky + failures(8) + ".xx" + passes(100))
    == ["unreliable 0-59", "broken 60-67", "healthy 68-68", "broken 69-70", "healthy 71-170"]
}

test "a long break doesn't make the failures near it unreliable, or lose a short break elsewhere" {
  expect outline(passes(300) + "R" + failures(38) + passes(100))
    == ["healthy 0-300", "broken 301-338", "healthy 339-438"]
  expect outline(".xx" + passes(30) + "xxxxxxxx.".repeat(12))[..4]
    == ["healthy 0-0", "broken 1-2", "healthy 3-32", "broken 33-40"]
}
