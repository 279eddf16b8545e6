import ./sketches { passes, sketch }

fn labels(first: Int, last: Int, width: Int) -> List<Text> {
  builds = sketch([("a", passes(365))]).builds
  ticks_for(builds, Axis(365).showing_items(first, last), width).map(it => "{it.build}: {it.label}")
}

test "labels go from months to days to builds, and keep their distance" {
  expect labels(0, 99, 800) == ["0: Jan 2026", "31: Feb", "59: Mar", "90: Apr"]
  expect labels(30, 39, 200) == ["32: 2 Feb", "36: 6 Feb"]
  expect labels(30, 33, 800)[..2] == ["30: 31 Jan · 30", "31: 1 Feb · 31"]
}
