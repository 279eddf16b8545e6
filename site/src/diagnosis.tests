import ./drawn { Builds, drawn_history }
import ./sketches { failures, passes, sketch }
import ./summaries { causes_in }
import ./tally { Verdict }

test "tests that broke in the same build are one cause, and a build later is another" {
  history = sketch([
    ("a", passes(30) + failures(10)), ("b", passes(31) + failures(9)),
    ("c", passes(30) + failures(10)), ("d", passes(30) + "x" + passes(9)), ("e", passes(40)),
  ])
  expect causes_in(history) == ["broken a c", "broken b", "lone d"]
  expect diagnose(history).causes.map(cause => cause.status) == [:unmended, :unmended, :over]
}

test "a break among skips joins the break that it's most like, and doesn't tie two together" {
  history = sketch([
    ("a", passes(30) + failures(8) + passes(42)),
    ("b", passes(34) + failures(16) + passes(30)),
    ("c", passes(28) + "ssssssss" + failures(14) + passes(30)),
  ])
  expect causes_in(history) == ["broken a", "broken b c"]
  diagnosis = diagnose(history)
  expect diagnosis.causes[1].onset == Span { first: 34, last: 34 }
  expect diagnosis.causes[1].percent_together == 14 * 100 / 16
  expect diagnosis.periods[2][1].onset == Span { first: 28, last: 36 }
}

test "a vague break that comes first by name still joins the one that it's most like" {
  history = sketch([
    ("a", passes(28) + "ssssssss" + failures(14) + passes(30)),
    ("b", passes(30) + failures(8) + passes(42)),
    ("c", passes(34) + failures(16) + passes(30)),
  ])
  expect causes_in(history) == ["broken b", "broken a c"]
}

test "tests that turned unreliable together are grouped, though they first failed apart" {
  history = sketch([
    ("a", passes(100) + "x...".repeat(15)),
    ("b", passes(102) + "x...".repeat(15)),
    ("c", passes(130) + "x...".repeat(8)),
  ])
  expect causes_in(history).sorted() == ["unreliable a b", "unreliable c"]
}

test "tests that were always unreliable are grouped only if they fail together" {
  history =
    sketch([("a", "x....".repeat(20)), ("b", "..x..".repeat(20)), ("c", "x....".repeat(20))])
  expect causes_in(history) == ["unreliable a c", "unreliable b"]
}

test "a break in the middle of an unreliable spell is a cause of its own" {
  history = sketch([("a", "..x..".repeat(10) + failures(20) + "..x..".repeat(10))])
  expect causes_in(history) == ["broken a", "unreliable a"]
  blamed = diagnose(history).failures.map(failure => failure.cause)
  expect blamed == List.filled(10, 1) + List.filled(20, 0) + List.filled(10, 1)
}

test "breaking doesn't mend an unreliable test, and only turning healthy does" {
  unreliable_then_broken = "..x..".repeat(10) + failures(20)
  ending = each("", passes(100))
  causes = diagnose(sketch([("a", unreliable_then_broken + ending)])).causes
  status: Status = if ending.is_empty() { :unmended } else { :over }
  expect causes.map(it => (it.kind, it.status)) == [(:broken, status), (:unreliable, status)]
}

test "a long break in an unreliable test is grouped with the others that broke then" {
  history = sketch([
    ("a", "x.".repeat(50) + failures(8) + ".x".repeat(50)),
    ("b", passes(100) + failures(8) + passes(100)),
  ])
  expect causes_in(history) == ["broken a b", "unreliable a"]
}

test "a short break is grouped with a long one that began with it, and is open if it comes last" {
  history = sketch([
    ("a", passes(100) + "X" + passes(99)),
    ("b", passes(100) + failures(20) + passes(80)),
    ("c", passes(199) + "X"),
  ])
  expect causes_in(history) == ["broken a b", "broken c"]
  expect diagnose(history).causes.map(cause => cause.status) == [:over, :unmended]
}

test "each failure's cause covers its test and its build" (rows: [List<(u8, u8)>; 3]) {
  diagnosis = diagnose(drawn_history(rows))
  for failure in diagnosis.failures {
    cause = diagnosis.causes[failure.cause]
    expect cause.tests.has(failure.test) and cause.span.has(failure.build)
  }
}

table kind_during(verdict: Verdict) -> Kind {
  :healthy    => :lone
  :unreliable => :unreliable
  :broken     => :broken
}

test "a failure's cause is of its period's kind, and one repair mends all of a period" (
  rows: [List<(u8, u8)>; 3],
) {
  history = drawn_history(rows)
  Diagnosis { periods, causes, failures: listed } = diagnose(history)
  own = listed.filter(it => causes[it.cause].kind != :machine)
  for test, found in periods {
    for period in found {
      blamed = own.filter(it => it.test == test and period.span.has(it.build)).map(it => it.cause)
      for cause in blamed {
        expect causes[cause].kind == kind_during(period.verdict) and cause == blamed[0]
      }

      // Findings never narrows a break's range, except to say when a group broke together.
      if period.verdict == :broken {
        cause = causes[blamed[0]]
        expect (cause.widest_onset is none) == (period.onset is none)
        if period.onset is some(range) and cause.widest_onset is some(widest) {
          expect widest.joined(range) == widest
          if cause.tests.size == 1 { expect cause.onset == range and widest == range }
        }
      }
    }

    // A test that's still broken is announced. If it's no longer reported, it still isn't mended.
    if found.last()?.verdict == :broken {
      breaks = causes.filter(it => it.kind == :broken and it.tests.has(test))
      expect breaks.any(it => it.status != :over)
      if history.is_still_reported(test) { expect breaks.any(it => it.status == :unmended) }
    }
  }

  for cause in 0..causes.size { expect listed.any(it => it.cause == cause) }
}

test "a test among skips is one repair with another just if that wasn't mended before it failed" (
  lasts: Builds,
  skipped: Builds,
) {
  pattern = each("x", "r")
  history = sketch([
    ("a", passes(100) + pattern.repeat(lasts + 10) + passes(100)),
    ("b", passes(100) + "s".repeat(skipped) + pattern.repeat(20)),
  ])
  expect diagnose(history).causes.map(it => it.tests.size)
    == if skipped < lasts + 10 { [2] } else { [1, 1] }
}

// What a test that has gone bad does last, before its rows stop.
table Fate  | letter: Str {
  stays_bad | ""
  skipped   | "s"
  mended    | "."
}

type Hours = Int where 8 <= it <= 24

test "a finding goes on just while one of its tests is unmended and still reported" (
  fates: [(Fate, Builds); 3],
  hours: Hours,
) {
  // The file has 120 builds, and each test has no row in the last `silent` of them.
  bad = each("x", "r")
  tests = List.filled_by(3, n => {
    (fate, silent) = fates[n]
    ending = fate.letter.repeat(24)
    ("{n}", passes(40) + bad.repeat(80 - silent - ending.size) + ending)
  })

  history = sketch(tests + [("steady", passes(120))], apart: 1h * hours)
  unmended = fates.filter(((fate, _)) => fate != :mended)
  reported = unmended.count(((_, silent)) => silent < 20 or silent * hours < 14 * 24)
  status: Status = if unmended.is_empty() {
    :over
  } else if reported == 0 {
    :no_longer_reported
  } else {
    :unmended
  }

  diagnosis = diagnose(history)
  expect diagnosis.causes.map(it => it.status) == [status]
  expect still_broken(history, diagnosis).size == if bad == "x" { reported } else { 0 }
}

test "14 days of silence are enough, to the millisecond" {
  apart = each(12h, 12h - 1ms)
  history = sketch([("a", "..xx"), ("b", passes(32))], apart: apart)
  expect history.is_still_reported(0) == (apart < 12h)
}

test "a finding is over only if its tests passed after failing, and the alarm has one to lead to" (
  rows: [List<(u8, u8)>; 3],
) {
  history = drawn_history(rows)
  diagnosis = diagnose(history)
  for failure in diagnosis.failures {
    cause = diagnosis.causes[failure.cause]
    if (cause.kind == :broken or cause.kind == :unreliable) and cause.status == :over {
      expect history.tests[failure.test].runs[failure.run..].any(run => run.outcome == :passed)
    }
  }

  counted = still_broken(history, diagnosis)
  open = diagnosis.causes.filter(it => it.kind == :broken and it.status == :unmended)
  expect counted.all(test => open.any(it => it.tests.has(test)))
  expect open.all(it => it.tests.any(test => counted.has(test)))
}

test "a new test whose only run failed is broken, and raises the alarm" {
  history = sketch([("a", passes(50)), ("b", "_".repeat(49) + "x")])
  expect causes_in(history) == ["broken b"]
  expect still_broken(history, diagnose(history)) == [1]
}
