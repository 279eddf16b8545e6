test "each bar has the reruns of its own builds" {
  reruns =
    [1, 3, 5, 6, 12].map(build => Rerun { build, attempt: 2, millis: build, causes: [build] })
  bars = bars_for(reruns, [5], Span { first: 4, last: 9 }, 2)
  expect bars.map(bar => (bar.builds.first, bar.bill.millis, bar.bill.saved_millis))
    == [(3, 8, 5), (6, 6, 0), (9, 0, 0)]
}
