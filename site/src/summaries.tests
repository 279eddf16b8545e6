// Helpers that sum up what was found, in a form that a test can compare.
import ./diagnosis { diagnose }
import ./history { History }
import ./machines { find_troubles }
import ./periods { periods_of }
import ./sketches { runs_for, sketch }
import ./troubles { Trouble }

// One test's periods, from its letters, by the positions of their builds.
pub fn outline(letters: Text) -> List<Text> {
  periods_of(runs_for(letters)).map(it => "{it.verdict.name} {it.span.first}-{it.span.last}")
}

// Each test's periods, by the names of their builds.
pub fn outlines(history: History) -> List<Text> {
  diagnose(history).periods.map(periods => {
    periods
      .map(period => {
        (first, last) = (history.builds[period.span.first], history.builds[period.span.last])
        "{period.verdict.name} {first.name}-{last.name}"
      })
      .join(", ")
  })
}

// Each machine's finding, by the names of its builds.
pub fn machine_findings(history: History) -> List<Text> {
  diagnose(history).causes.filter_map(cause => {
    (first, last) = (history.builds[cause.span.first].name, history.builds[cause.span.last].name)
    "{history.machines[try cause.machine]} {first}-{last}{cause.standings.overall.note}"
  })
}

// Each cause's kind and tests, as in "broken a b", or with platforms "broken a/mac a/win".
pub fn causes_in(history: History) -> List<Text> {
  diagnose(history).causes.map(cause => {
    tests = cause.tests.map(number => history.tests[number].label().replace(" · ", "/"))
    "{cause.kind.name} {tests.join(" ")}"
  })
}

// The machines take turns, so elm has builds 1, 4, 7 and so on.
pub fn troubles_in(tests: [(Text, Text)]) -> List<Trouble> {
  find_troubles(sketch(tests, machines: ["oak", "elm", "ash"]))
}

pub fn is_ongoing(trouble: Trouble) -> Bool { trouble.parts.any(part => not part.is_mended) }

// The platforms on which it isn't mended.
pub fn ongoing_on(trouble: Trouble, history: History) -> List<Text> {
  history.platforms_of(trouble.parts.filter(part => not part.is_mended).map(part => part.test))
}
