import ./drawn { drawn_history, drawn_letters }
import ./sketches { failures, sketch, sketch_platforms }
import ./standing { is_still_reported }
import ./summaries { causes_in }
import ./tally { Verdict }

test "a break in the middle of an unreliable spell is a cause of its own" {
  history = sketch([("a", "..x..".repeat(10) + failures(20) + "..x..".repeat(10))])
  expect causes_in(history) == ["broken a", "unreliable a"]
  blamed = diagnose(history).failures.map(failure => failure.cause)
  expect blamed == List.filled(10, 1) + List.filled(20, 0) + List.filled(10, 1)
}

test "each failure's cause covers its test and its build" (rows: [List<(u8, u8)>; 3]) {
  diagnosis = diagnose(drawn_history(rows))
  for failure in diagnosis.failures {
    cause = diagnosis.causes[failure.cause]
    expect cause.tests.has(failure.test) and cause.span.has(failure.build)
  }
}

table kind_during(verdict: Verdict) -> Kind {
  :healthy    => :lone
  :unreliable => :unreliable
  :broken     => :broken
}

test "a failure's cause is of its period's kind, and one repair mends all of a period" (
  rows: [List<(u8, u8)>; 3],
) {
  history = drawn_history(rows)
  Diagnosis { periods, causes, failures: listed } = diagnose(history)
  own = listed.filter(it => causes[it.cause].kind != :machine)
  for test, found in periods {
    for period in found {
      blamed = own.filter(it => it.test == test and period.span.has(it.build)).map(it => it.cause)
      for cause in blamed {
        expect causes[cause].kind == kind_during(period.verdict) and cause == blamed[0]
      }

      // Findings never narrows a break's range, except to say when a group broke together.
      if period.verdict == :broken {
        cause = causes[blamed[0]]
        expect (cause.widest_onset is none) == (period.onset is none)
        if period.onset is some(range) and cause.widest_onset is some(widest) {
          expect widest.joined(range) == widest
          if cause.tests.size == 1 { expect cause.onset == range and widest == range }
        }
      }
    }

    // A test that's still broken is announced. If it's no longer reported, it still isn't mended.
    if found.last()?.verdict == :broken {
      breaks = causes.filter(it => it.kind == :broken and it.tests.has(test))
      expect breaks.any(it => it.standings.overall != :over)
      if is_still_reported(history, test) {
        expect breaks.any(it => it.standings.overall == :unmended)
      }
    }
  }

  for cause in 0..causes.size { expect listed.any(it => it.cause == cause) }
}

test "on any platform, a failure's cause is of its period's kind, and only its own pass mends it" (
  rows: [List<(u8, u8)>; 4],
) {
  history =
    sketch_platforms(List.filled_by(4, n => ("t{n / 2}", "p{n % 2}", "." + drawn_letters(rows[n]))))
  Diagnosis { periods, causes, failures: listed } = diagnose(history)
  for failure in listed {
    cause = causes[failure.cause]
    verdict = periods[failure.test].first_where(it => it.span.has(failure.build))?.verdict
    expect verdict?.name == if cause.kind == :lone { "healthy" } else { cause.kind.name }
    if cause.kind != :lone and cause.standings.overall == :over {
      expect history.tests[failure.test].runs[failure.run..].any(run => run.outcome == :passed)
    }
  }

  lone = causes.filter(it => it.kind == :lone).map(it => history.tests[it.tests[0]].name)
  expect Set.of(lone).size == lone.size
  for cause in 0..causes.size { expect listed.any(it => it.cause == cause) }
}
