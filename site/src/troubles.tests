// Which of a machine's troubles are one repair.
import ./history { Span }
import ./machines { find_troubles }
import ./sketches {
  elm_fails, elm_fails_on, failures, from_build, passes, sketch_matrix, with_elm_always_failing,
}
import ./summaries { causes_in, is_ongoing, machine_findings, ongoing_on, troubles_in }

test "a machine that goes bad twice has two troubles" {
  expect troubles_in([("a", elm_fails + elm_fails)]).map(it => (it.span, is_ongoing(it)))
    == [(Span { first: 61, last: 88 }, false), (Span { first: 211, last: 238 }, false)]
}

test "a machine's overlapping troubles are one repair" {
  history = sketch_matrix([
    ("a", "oak", passes(90)),
    ("a", "elm", failures(90)),
    ("b", "oak", passes(90)),
    ("b", "elm", passes(30) + failures(30) + passes(30)),
  ])
  expect causes_in(history) == ["machine a b"]
}

test "a trouble goes on through a time when the other machine is nearly as bad" {
  history = with_elm_always_failing(from_build(31, "X.".repeat(70)))
  expect machine_findings(history) == ["elm 1-200 · not mended"]
}

test "a machine's troubles on different platforms are one just if they overlap" {
  start = each(59, 60)
  history =
    elm_fails_on([("py2", passes(start) + failures(30)), ("py3", passes(30) + failures(30))])
  expect find_troubles(history).map(it => (it.span.first, it.span.last, it.blamed.keys()))
    == if start == 59 { [(30, 88, [1, 0])] } else { [(30, 59, [1]), (60, 89, [0])] }
}

test "two troubles on one platform are joined by one on another, which mends apart from them" {
  twice = (passes(30) + failures(30)).repeat(2)
  history = elm_fails_on([("py2", twice), ("py3", passes(50) + failures(150))])
  [trouble] = find_troubles(history) else panic("expected one")
  expect trouble.blamed.map((test, runs) => (test, runs.size)) == [(0, 60), (1, 150)]
  expect trouble.span == Span { first: 30, last: 199 } and ongoing_on(trouble, history) == ["py3"]
}
