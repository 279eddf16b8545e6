// Helpers that sum up a diagnosis as short lines of text, for a test to compare.
import ./diagnosis { diagnose }
import ./history { History }

// Each test's periods, by the names of their builds.
pub fn outlines(history: History) -> List<Text> {
  diagnose(history).periods.map(periods => {
    periods
      .map(period => {
        (first, last) = (history.builds[period.span.first], history.builds[period.span.last])
        "{period.verdict.name} {first.name}-{last.name}"
      })
      .join(", ")
  })
}

// Each machine's finding, by the names of its builds.
pub fn machine_findings(history: History) -> List<Text> {
  diagnose(history).causes.filter_map(cause => {
    (first, last) = (history.builds[cause.span.first].name, history.builds[cause.span.last].name)
    "{history.machines[try cause.machine]} {first}-{last}{cause.status.note}"
  })
}

// Each cause's kind and tests, as in "broken a b", or with platforms "broken a/mac a/win".
pub fn causes_in(history: History) -> List<Text> {
  diagnose(history).causes.map(cause => {
    tests = cause.tests.map(number => history.tests[number].label().replace(" · ", "/"))
    "{cause.kind.name} {tests.join(" ")}"
  })
}
