// What the panel beside the carpet is about.
import ./camera
import ./results

pub table Panel | label: Str {
  repairs       | "Repairs"
  findings      | "Findings"
}

pub var panel = Panel.repairs
pub var finding: Int? = none

// The tests whose rows are lit.
pub live lit: List<Int> = match (@panel, @finding) {
  (:findings, some(cause)) => results.diagnosis.causes[cause].tests
  else => []
}

pub fn open_panel(chosen: Panel) { @panel = chosen }

pub fn show_finding(number: Int) {
  @panel = :findings
  @finding = number
  cause = results.diagnosis.causes[number]
  camera.look_at(cause.span.joined(cause.onset else cause.span), cause.tests)
}

pub fn reset() { @finding = none }
