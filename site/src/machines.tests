import random
import ./history { Outcome, Span }
import ./sketches { failures, passes, sketch, sketch_fleet, sketch_matrix, sketch_platforms }

// The machines take turns, so elm has builds 1, 4, 7 and so on.
fn troubles_in(tests: [(Text, Text)]) -> List<Trouble> {
  find_troubles(sketch(tests, machines: ["oak", "elm", "ash"]))
}

fn is_ongoing(trouble: Trouble) -> Bool { trouble.parts.any(part => not part.is_mended) }

// The platforms on which it isn't mended.
fn ongoing_on(trouble: Trouble, history: History) -> List<Text> {
  history.platforms_of(trouble.parts.filter(part => not part.is_mended).map(part => part.test))
}

const elm_fails = passes(60) + ".x.".repeat(10) + passes(60)

test "a machine is blamed for the tests that fail only on it, while they do" {
  [trouble] = troubles_in([("a", passes(150)), ("b", elm_fails)]) else panic("expected one")
  expect trouble.machine == 1 and trouble.span == Span { first: 61, last: 88 }
  expect trouble.blamed.keys() == [1]
  expect trouble.blamed.get(1) == Set.of(List.filled_by(10, n => 61 + 3 * n))
}

test "it isn't blamed for a test that's broken or unreliable everywhere at the time" {
  broken = passes(66) + failures(6) + passes(78)
  troubles = troubles_in([("a", broken), ("b", elm_fails), ("c", "x......".repeat(21))])
  expect troubles.map(trouble => trouble.blamed.keys()) == [[1]]
}

test "a machine that fails a different test each time is noticed" {
  tests = List.filled_by(10, n => ("test {n}", passes(61 + 3 * n) + "x" + passes(88 - 3 * n)))
  expect troubles_in(tests).map(trouble => trouble.blamed.size) == [10]
}

test "skips on the other machines are no evidence against this one" {
  expect troubles_in([("a", passes(150)), ("b", elm_fails.replace(".", "s"))]).is_empty()
  skipped_meanwhile = passes(60) + each("sxs", "_x_").repeat(10) + passes(60)
  expect troubles_in([("a", passes(150)), ("b", skipped_meanwhile)]).is_empty()
}

test "a test that was skipped on the others meanwhile isn't put down to the machine" {
  skipped_meanwhile = passes(61) + "x" + "s".repeat(26) + "x" + passes(61)
  expect troubles_in([("a", skipped_meanwhile), ("b", elm_fails)]).map(it => it.blamed.keys())
    == [[1]]
}

test "a machine that keeps failing a test is still blamed when it takes a few builds in a row" {
  on_elm = "_x_".repeat(10) + "xxxx" + "_x_".repeat(10)
  on_oak = on_elm.replace("_", ".").replace("x", "_")
  history = sketch_matrix([("a", "oak", on_oak), ("a", "elm", on_elm)])
  expect find_troubles(history).map(it => it.blamed.get(0)?.size) == [24]
}

test "a machine that goes bad twice has two troubles" {
  expect troubles_in([("a", elm_fails + elm_fails)]).map(it => (it.span, is_ongoing(it)))
    == [(Span { first: 61, last: 88 }, false), (Span { first: 211, last: 238 }, false)]
}

test "a machine isn't mended by being retired, or by skipping its tests" {
  letters = passes(60) + ".x.".repeat(10) + each("._.", ".s.").repeat(20)
  expect troubles_in([("a", letters)]).map(it => is_ongoing(it)) == [true]
}

test "one bad moment isn't a bad machine" {
  expect troubles_in(List.filled_by(30, n => ("test {n}", passes(40) + "x" + passes(40))))
    .is_empty()
}

test "failures that fall at random blame no machine" {
  var rng = random.new(each(0..20)), tests = List<(Text, Text)>()
  for rate in [0.002, 0.01, 0.03, 0.1, 0.4] {
    letters = List.filled_by(600, _ => if rng.chance(rate) { "x" } else { "." }).join("")
    tests.push(("{rate}", letters))
  }

  expect troubles_in(tests).is_empty()
}

// One test among the rest of a suite. It fails on one machine from some build on, every so often.
data Neighbor { machine: u8, from: u8, period: u8 }

test "a test that fails on just one machine is put down to it, whatever the other tests do" (
  neighbors: List<Neighbor>,
) {
  machines: List<Text> = ["oak", "elm", "ash"]
  var rows = List<(Text, Text, Text)>()
  for at, machine in machines {
    rows.push(
      ("a", machine, if at == 1 { passes(30) + failures(30) + passes(30) } else { passes(90) })
    )
    for number, it in neighbors {
      failing = passes(it.from % 90) + ("x" + passes(it.period % 60)).repeat(90)
      letters = if it.machine % 3 == at { failing.first_bytes(90) } else { passes(90) }
      rows.push(("b{number}", machine, letters))
    }
  }

  blaming = find_troubles(sketch_matrix(rows)).filter(trouble => trouble.blamed.has(0))
  expect blaming.map(it => (it.machine, it.blamed.get(0)?.size)) == [(1, 30)]
}

test "a bad machine is noticed among many lone failures, and isn't blamed for them" {
  lone = List.filled_by(150, n => ("b{n}", passes(n) + "x" + passes(149 - n)))
  troubles = troubles_in([("a", elm_fails)] + lone)
  expect troubles.map(it => (it.machine, it.span, it.blamed.keys()))
    == [(1, Span { first: 61, last: 88 }, [0])]
}

test "a machine is mended just when each test that it failed has really passed on it again" (
  later: [List<Outcome>; 2],
) {
  var rows: List<(Text, Text, Text)> = [("c", "elm", passes(200))]
  for number, outcomes in later {
    letters = outcomes.filter(it => it != :failed).map(it => if it == :passed { "." } else { "s" })
    rows.push(("{number}", "elm", passes(30) + failures(30) + letters.join("")))
    rows.push(("{number}", "oak", passes(200)))
  }

  is_mended = later.all(outcomes => outcomes.has(:passed))
  expect find_troubles(sketch_matrix(rows)).map(it => is_ongoing(it)) == [not is_mended]
}

test "a platform's only machine is never blamed" {
  bad = passes(30) + failures(60)
  expect find_troubles(sketch_platforms([("a", "linux", passes(90)), ("a", "win", bad)])).is_empty()

  // Nor is it if it has company on another platform.
  expect find_troubles(sketch_fleet([
    ("a", "linux", "oak", passes(90)),
    ("a", "linux", "elm", passes(90)),
    ("a", "win", "elm", bad),
  ])).is_empty()
}

test "failures on another platform don't hide a bad machine" {
  bad = passes(30) + failures(30) + passes(30)
  history = sketch_fleet([
    ("a", "linux", "oak", passes(90)),
    ("a", "linux", "elm", bad),
    ("a", "win", "ash", bad),
  ])
  expect find_troubles(history).map(it => (history.machines[it.machine], it.blamed.keys()))
    == [("elm", [0])]
}

// The runs that machines are blamed for on one platform, by their tests, builds and machines.
fn blamed_on(history: History, platform: Str) -> List<Text> {
  var found = List<Text>()
  for trouble in find_troubles(history) {
    for number, positions in trouble.blamed {
      test = history.tests[number]
      if test.platform != platform { continue }
      for run in positions.keys().map(at => test.runs[at]) {
        found.push("{test.name} {history.builds[run.build].name} {history.machines[run.machine]}")
      }
    }
  }

  found.sorted()
}

test "a platform's machines are blamed just as if the file had no other platform" (
  drawn: [(u8, u8, u8); 8],
) {
  // Two tests run on two platforms, which share two machines.
  patterns = [".", "x", ".", "x.", ".", "x....", "s", "r"]
  rows = List.filled_by(8, n => {
    (pattern, from, count) = drawn[n]
    letters = passes(from % 60) + patterns[pattern % 8].repeat(count % 30) + passes(20)
    row: (Text, Text, Text, Text) = ("t{n % 2}", "p{n / 4}", "m{n / 2 % 2}", letters)
    row
  })

  platform = each("p0", "p1")
  expect blamed_on(sketch_fleet(rows), platform)
    == blamed_on(sketch_fleet(rows.filter(row => row.1 == platform)), platform)
}

// Oak always passes the test, and elm fails it in these builds of 200 on each platform.
fn elm_fails_on(platforms: [(Text, Text)]) -> History {
  sketch_fleet(platforms.flat_map(((platform, letters)) => {
    [("a", platform, "oak", passes(200)), ("a", platform, "elm", letters.pad_end(200, fill: '.'))]
  }))
}

test "a machine's troubles on different platforms are one just if they overlap" {
  start = each(59, 60)
  history =
    elm_fails_on([("py2", passes(start) + failures(30)), ("py3", passes(30) + failures(30))])
  expect find_troubles(history).map(it => (it.span.first, it.span.last, it.blamed.keys()))
    == if start == 59 { [(30, 88, [1, 0])] } else { [(30, 59, [1]), (60, 89, [0])] }
}

test "two troubles on one platform are joined by one on another, which mends apart from them" {
  twice = (passes(30) + failures(30)).repeat(2)
  history = elm_fails_on([("py2", twice), ("py3", passes(50) + failures(150))])
  [trouble] = find_troubles(history) else panic("expected one")
  expect trouble.blamed.map((test, runs) => (test, runs.size)) == [(0, 60), (1, 150)]
  expect trouble.span == Span { first: 30, last: 199 } and ongoing_on(trouble, history) == ["py3"]
}

test "a machine isn't mended on one platform by passing on another" {
  history = elm_fails_on([
    ("py2", passes(30) + failures(30) + each("s", "_").repeat(140)),
    ("py3", passes(30) + failures(30)),
  ])
  expect find_troubles(history).map(it => ongoing_on(it, history)) == [["py2"]]
}
