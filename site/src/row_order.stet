// Which tests the carpet shows, from top to bottom.
import text_search
import ./diagnosis { Cause }
import ./history { Test }

pub table Arrangement | label: Str {
  by_cause            | "By cause"
  by_name             | "By name"
}

// By cause, the tests that went bad together are neighbors, in the order that it happened.
pub fn row_order(
  tests: [Test],
  causes: [Cause],
  arrangement: Arrangement,
  search: Str,
) -> List<Int> {
  claim every number, test in tests {
    result.has(number)
      == (search.trim().is_empty() or text_search.contains(test.label(), search.trim()))
  }

  claim every row, number in result { not result[..row].has(number) }

  var order = Set<Int>()
  if arrangement == :by_cause {
    for cause in causes.filter(cause => cause.kind != :lone).sorted_by(cause => cause.span.first) {
      for test in cause.tests { order.add(test) }
    }
  }

  for test in 0..tests.size { order.add(test) }
  wanted = search.trim()
  order.keys()
    .filter(test => wanted.is_empty() or text_search.contains(tests[test].label(), wanted))
}
