// Whether a bad machine is noticed, and a good one left alone.
import random
import test_tabs
import ./history { Span }
import ./page_helpers { alarm, findings, open_with, text_of }
import ./sketches {
  elm_fails, failing_from, failures, from_build, passes, sketch_fleet, sketch_matrix,
  sketch_platforms,
}
import ./summaries { outlines, troubles_in }

test "a machine is blamed for the tests that fail only on it, while they do" {
  [trouble] = troubles_in([("a", passes(150)), ("b", elm_fails)]) else panic("expected one")
  expect trouble.machine == 1 and trouble.span == Span { first: 61, last: 88 }
  expect trouble.blamed.keys() == [1]
  expect trouble.blamed.get(1) == Set.of(List.filled_by(10, n => 61 + 3 * n))
}

test "a machine that fails a different test each time is noticed" {
  tests = List.filled_by(10, n => ("test {n}", passes(61 + 3 * n) + "x" + passes(88 - 3 * n)))
  expect troubles_in(tests).map(trouble => trouble.blamed.size) == [10]
}

test "skips on the other machines are no evidence against the one that fails" {
  expect troubles_in([("a", passes(150)), ("b", elm_fails.replace(".", "s"))]).is_empty()
  skipped_meanwhile = passes(60) + each("sxs", "_x_").repeat(10) + passes(60)
  expect troubles_in([("a", passes(150)), ("b", skipped_meanwhile)]).is_empty()
}

test "one bad moment isn't a bad machine" {
  expect troubles_in(List.filled_by(30, n => ("test {n}", passes(40) + "x" + passes(40))))
    .is_empty()
}

test "failures that fall at random blame no machine" {
  var rng = random.new(each(0..20)), tests = List<(Text, Text)>()
  for rate in [0.002, 0.01, 0.03, 0.1, 0.4] {
    letters = List.filled_by(600, _ => if rng.chance(rate) { "x" } else { "." }).join("")
    tests.push(("{rate}", letters))
  }

  expect troubles_in(tests).is_empty()
}

// One test among the rest of a suite. It fails on one machine from some build on, every so often.
data Neighbor { machine: u8, from: u8, period: u8 }

test "a test that fails on just one machine is put down to it, whatever the other tests do" (
  neighbors: List<Neighbor>,
) {
  machines: List<Text> = ["oak", "elm", "ash"]
  var rows = List<(Text, Text, Text)>()
  for at, machine in machines {
    rows.push(
      ("a", machine, if at == 1 { passes(30) + failures(30) + passes(30) } else { passes(90) })
    )
    for number, it in neighbors {
      failing = passes(it.from % 90) + ("x" + passes(it.period % 60)).repeat(90)
      letters = if it.machine % 3 == at { failing.first_bytes(90) } else { passes(90) }
      rows.push(("b{number}", machine, letters))
    }
  }

  blaming = find_troubles(sketch_matrix(rows)).filter(trouble => trouble.blamed.has(0))
  expect blaming.map(it => (it.machine, it.blamed.get(0)?.size)) == [(1, 30)]
}

test "a bad machine is noticed among many lone failures, and isn't blamed for them" {
  lone = List.filled_by(150, n => ("b{n}", passes(n) + "x" + passes(149 - n)))
  troubles = troubles_in([("a", elm_fails)] + lone)
  expect troubles.map(it => (it.machine, it.span, it.blamed.keys()))
    == [(1, Span { first: 61, last: 88 }, [0])]
}

test "a platform's only machine is never blamed" {
  bad = passes(30) + failures(60)
  expect find_troubles(sketch_platforms([("a", "linux", passes(90)), ("a", "win", bad)])).is_empty()

  // Nor is it if it has company on another platform.
  expect find_troubles(sketch_fleet([
    ("a", "linux", "oak", passes(90)),
    ("a", "linux", "elm", passes(90)),
    ("a", "win", "elm", bad),
  ])).is_empty()
}

test "failures on another platform don't hide a bad machine" {
  bad = passes(30) + failures(30) + passes(30)
  history = sketch_fleet([
    ("a", "linux", "oak", passes(90)),
    ("a", "linux", "elm", bad),
    ("a", "win", "ash", bad),
  ])
  expect find_troubles(history).map(it => (history.machines[it.machine], it.blamed.keys()))
    == [("elm", [0])]
}

// The runs that machines are blamed for on one platform, by their tests, builds and machines.
fn blamed_on(history: History, platform: Str) -> List<Text> {
  var found = List<Text>()
  for trouble in find_troubles(history) {
    for number, positions in trouble.blamed {
      test = history.tests[number]
      if test.platform != platform { continue }
      for run in positions.keys().map(at => test.runs[at]) {
        found.push("{test.name} {history.builds[run.build].name} {history.machines[run.machine]}")
      }
    }
  }

  found.sorted()
}

test "a platform's machines are blamed just as if the file had no other platform" (
  drawn: [(u8, u8, u8); 8],
) {
  // Two tests run on two platforms, which share two machines.
  patterns = [".", "x", ".", "x.", ".", "x....", "s", "r"]
  rows = List.filled_by(8, n => {
    (pattern, from, count) = drawn[n]
    letters = passes(from % 60) + patterns[pattern % 8].repeat(count % 30) + passes(20)
    row: (Text, Text, Text, Text) = ("t{n % 2}", "p{n / 4}", "m{n / 2 % 2}", letters)
    row
  })

  platform = each("p0", "p1")
  expect blamed_on(sketch_fleet(rows), platform)
    == blamed_on(sketch_fleet(rows.filter(row => row.1 == platform)), platform)
}

test "two machines that each fail a test of their own are both noticed" with test_tabs {
  (fine, bad) = (passes(60), passes(30) + failures(30))
  tab = open_with(sketch_matrix([
    ("a", "oak", bad), ("a", "elm", fine), ("a", "ash", fine),
    ("b", "oak", fine), ("b", "elm", bad), ("b", "ash", fine),
  ]))
  tab.click("Findings")
  expect text_of(tab, ".findings .kind, .findings b")
    == "One machine · not mended | oak | One machine · not mended | elm"
}

test "a bad machine on one platform is told apart from a break on another" with test_tabs {
  (odd, even, all) = ("_" + "._".repeat(100), "_" + "_.".repeat(100), from_build(1, ""))
  history = sketch_fleet([
    ("a", "linux", "oak", odd),
    ("a", "linux", "elm", even[..101] + "_x".repeat(50)),
    ("b", "linux", "oak", odd),
    ("b", "linux", "elm", even),
    ("a", "mac", "ash", all),
    ("b", "mac", "ash", all),
    ("a", "win", "fir", all),
    ("b", "win", "fir", failing_from(151)),
  ])
  expect outlines(history)[0] == "healthy 1-199"
  tab = open_with(history)
  expect findings(tab)
    == "Broken · not mended | b | On win. | Broke in build 151. | "
      + "One machine · not mended | elm | On linux. | "
      + "1 test failed here while passing on the other machines."
  expect alarm(tab) == "1 test still broken."
}
