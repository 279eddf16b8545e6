// What the panel beside the carpet is about.
import ./camera
import ./carpet { Spot }
import ./results

pub table Panel | label: Str {
  repairs       | "Repairs"
  findings      | "Findings"
  test          | "Test"
}

pub var panel = Panel.repairs
pub var finding: Int? = none
pub var spot: Spot? = none

// The tests whose rows are lit.
pub live lit: List<Int> = match (@panel, @finding, @spot) {
  (:findings, some(cause), _) => results.diagnosis.causes[cause].tests
  (:test, _, some(inspected)) => [inspected.test]
  else => []
}

pub fn open_panel(chosen: Panel) { @panel = chosen }

pub fn show_finding(number: Int) {
  @panel = :findings
  @finding = number
  cause = results.diagnosis.causes[number]
  camera.look_at(cause.span.joined(cause.onset else cause.span), cause.tests)
}

pub fn inspect(chosen: Spot) {
  @panel = :test
  @spot = chosen
}

// Opens a test at its latest failure, or else at the latest build.
pub fn inspect_test(test: Int) {
  latest = results.history.tests[test].runs.last_where(run => run.outcome == :failed)
  inspect(Spot { test, build: latest?.build else results.history.span().last })
}

pub fn reset() {
  @finding = none
  @spot = none
}
