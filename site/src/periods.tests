import ./break_models { stretches_without_pass }
import ./history { Outcome }
import ./sketches { failures, passes, runs_for }
import ./summaries { outline }

fn onsets(letters: Text) -> List<Span?> { periods_of(runs_for(letters)).map(it => it.onset) }

test "a break and its mending are found to the build" {
  letters = passes(30) + failures(5) + passes(30)
  expect outline(letters) == ["healthy 0-29", "broken 30-34", "healthy 35-64"]
  expect onsets(letters) == [none, Span { first: 30, last: 30 }, Span { first: 35, last: 35 }]
}

test "a break among skipped builds is a range, and the skips belong to no period" {
  letters = passes(30) + "ssss" + failures(6)
  expect outline(letters) == ["healthy 0-29", "broken 34-39"]
  expect onsets(letters)[1] == Span { first: 30, last: 34 }
}

test "a mending among skipped builds is a range, from just after the last failure" {
  letters = passes(30) + failures(5) + "sss" + passes(30)
  expect outline(letters) == ["healthy 0-29", "broken 30-34", "healthy 38-67"]
  expect onsets(letters)[2] == Span { first: 35, last: 38 }
}

test "skipping a broken test doesn't mend it" {
  expect outline(passes(20) + "xxxx" + "s".repeat(30) + "xxss") == ["healthy 0-19", "broken 20-55"]
}

test "a test that was only ever skipped has no periods" { expect outline("sssss").is_empty() }

test "a test that never passed has no onset" {
  expect outline("ssxxx") == ["broken 2-4"] and onsets("ssxxx") == [none]
}

test "a lone failure doesn't end a healthy period, wherever it falls" {
  (before, after) = (each(0, 3, 700), each(1, 40))
  expect outline(passes(before) + "x" + passes(after)) == ["healthy 0-{before + after}"]
  expect outline(passes(after) + "x" + passes(before)) == ["healthy 0-{before + after}"]
}

test "an unreliable period may have begun before its first failure" {
  letters = passes(100) + "x...".repeat(10) + "x" + passes(100)
  expect outline(letters) == ["healthy 0-99", "unreliable 100-140", "healthy 141-240"]

  // It has 30 passes to 11 failures, and 3 × 30 / 11 is 8 lucky runs.
  expect onsets(letters)[1] == Span { first: 92, last: 100 }
}

test "skips are no part of a lucky streak, so an unreliable turn reaches back past them" {
  letters = passes(97) + "ss..." + "ssss" + "x...".repeat(10) + "x" + passes(100)
  expect outline(letters) == ["healthy 0-101", "unreliable 106-146", "healthy 147-246"]

  // Of its 8 lucky runs, 3 come between the skips and 5 before them.
  expect onsets(letters)[1] == Span { first: 92, last: 106 }
}

test "a test that always passes on its rerun is unreliable, and not broken" {
  expect outline(passes(50) + "r".repeat(10)) == ["healthy 0-49", "unreliable 50-59"]
}

test "skips change nothing, and each real run is in just one period" (
  streaks: List<(Outcome, u8)>,
) {
  outcomes = streaks.flat_map(((outcome, length)) => List.filled(length % 16, outcome))
  runs = List.filled_by(outcomes.size, at => {
    Run { build: at / 2, attempt: at % 2 + 1, machine: 0, outcome: outcomes[at], millis: 0 }
  })

  real = runs.filter(run => run.outcome != :skipped)
  periods = periods_of(runs)
  expect periods == periods_of(real)
  for run in real {
    expect periods.count(period => period.span.has(run.build)) == 1
  }
}

test "every stretch in a healthy period is a break, and no other break is made or lost" (
  parts: List<(u8, u8)>,
) {
  patterns = ["x", "xx", "X", "xsx", "x_x", "r", "R", "xr", "xxxxxx", "x.x..xx.x", "s"]
  letters = parts.map(((pattern, gap)) => patterns[pattern % 11] + passes(gap)).join("")
  runs = runs_for(letters + ".")
  (steady, periods) = (steady_periods(runs), periods_of(runs))
  stretches = stretches_without_pass(runs)
  broken = periods.filter(it => it.verdict == :broken).map(it => it.span)
  for span in broken { expect stretches.has(span) }
  for span in stretches {
    if steady.any(it => it.verdict != :unreliable and it.span.overlaps(span)) {
      expect broken.has(span)
    }
  }

  // A period with no such stretch stays unreliable, and a test with none is left as it was.
  for period in steady {
    if period.verdict == :unreliable and not stretches.any(it => it.overlaps(period.span)) {
      expect periods.any(it => it.verdict == :unreliable and it.span == period.span)
    }
  }

  if stretches.is_empty() { expect periods == steady }
}

test "a break is never cut in two, and only a real pass mends it" (parts: List<(u8, u8)>) {
  patterns = [".", "x", "X", "r", "R", "s", "xs", "xx.", "xxxxxxx.", "x...", "xx........"]
  letters = parts.map(((pattern, count)) => patterns[pattern % 11].repeat(count % 24)).join("")
  runs = runs_for(letters + ".")
  periods = periods_of(runs)
  for at in 1..periods.size {
    (before, period) = (periods[at - 1], periods[at])
    expect period.verdict != before.verdict or period.verdict == :unreliable
    if before.verdict == :broken and period.verdict == :healthy {
      expect runs.any(run => run.outcome == :passed and run.build == period.span.first)
    }
  }
}
