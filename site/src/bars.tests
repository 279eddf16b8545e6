import ./reruns { bill_for }

test "each bar has the reruns of its own builds" {
  reruns =
    [1, 3, 5, 6, 12].map(build => Rerun { build, attempt: 2, millis: build, causes: [build] })
  bars = bars_for(reruns, [5], Span { first: 4, last: 9 }, 2)
  expect bars.map(bar => (bar.builds.first, bar.bill.millis, bar.bill.saved_millis))
    == [(3, 8, 5), (6, 6, 0), (9, 0, 0)]
}

test "the bars cover the view, and each has the bill for its builds" (
  drawn: List<(u8, u8)>,
  ends: (u8, u8),
  about: u8,
) {
  reruns = drawn.map(((build, millis)) => Rerun { build, attempt: 2, millis, causes: [millis % 2] })
  view = Span { first: min(ends.0, ends.1), last: max(ends.0, ends.1) }
  bars = bars_for(reruns, [1], view, Int(about) + 1)
  for build in view.first..=view.last { expect bars.count(bar => bar.builds.has(build)) == 1 }
  for bar in bars {
    expect bar.bill == bill_for(reruns.filter(it => bar.builds.has(it.build)), [1])
  }
}
