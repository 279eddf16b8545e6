import ./diagnosis { diagnose }
import ./history { History }
import ./sketches { failures, passes, sketch }
import ./threads { threads_of }

table letter_for(ink: Ink) -> Str {
  :pass            => "."
  :unreliable_pass => ","
  :skip            => "s"
  :suspect         => "?"
  :failure(_)      => "x"
}

// Paints one test's row, with a letter for each pixel.
fn painted(letters: Text, width: Pixels, builds: Axis? = none) -> Text {
  history = sketch([("a", letters)])
  threads = threads_of(history, diagnose(history))
  frame = Frame { builds: builds else Axis(letters.size), rows: Axis(1), width, height: 10 }
  var pixels: List<Text> = List.filled(width, " ")
  for patch in frame.picture(threads, [0]) {
    for x in patch.across.from..patch.across.to { pixels[x] = letter_for(patch.ink) }
  }

  pixels.join("")
}

test "from afar, one failure or one skip among a thousand passes still shows" {
  expect painted(passes(500) + "x" + passes(499), 8) == "....xx.."
  expect painted(passes(500) + "s" + passes(499), 8) == "....s..."
}

test "from close by, a build's attempts are side by side" {
  close = Axis(1000).showing_items(499, 502)
  expect painted(passes(500) + "rs" + passes(498), 32, builds: close)
    == "....... xxxx....sssssss ....... "
}

test "the builds that could have broken a test are marked" {
  expect painted(passes(10) + "sss" + failures(7), 20) == "......... ???xxxxxxx"
}

test "passes are tinted while a test is unreliable" {
  expect painted("..x..".repeat(4), 20) == ",,xx,".repeat(4)
}

test "pointing near a distant failure finds its build" {
  history = sketch([("a", passes(500) + "x" + passes(499))])
  threads = threads_of(history, diagnose(history))
  frame = Frame { builds: Axis(1000), rows: Axis(1), width: 100, height: 10 }
  expect frame.spot_at(52.0, 5.0, threads, [0]) == Spot { test: 0, build: 500 }
  expect frame.spot_at(55.0, 5.0, threads, [0]) == Spot { test: 0, build: 550 }
  expect frame.spot_at(55.0, 5.0, threads, []) is none
}

test "a lone failure is painted over the break that shares its pixels" {
  history = sketch([("a", passes(500) + "x" + passes(9) + failures(20) + passes(470))])
  threads = threads_of(history, diagnose(history))
  frame = Frame { builds: Axis(1000), rows: Axis(1), width: 10, height: 10 }
  over_it = frame.picture(threads, [0]).filter(patch => patch.across.from <= 5 < patch.across.to)
  expect over_it.any(patch => patch.ink == :failure(:broken))
  expect over_it.last()?.ink == Ink.failure(:lone)
}

type Side = Int where 2 <= it <= 30

// Each row is a test with 40 builds, which fails in some of them.
fn threads_failing_in(rows: [List<u8>]) -> (History, List<Thread>) {
  history = sketch(List.filled_by(rows.size, row => {
    letters = List.filled_by(40, build => if rows[row].any(it => it == build) { "x" } else { "." })
    (row.zero_pad(4), letters.join(""))
  }))

  (history, threads_of(history, diagnose(history)))
}

test "pointing at any pixel of a failure's mark finds a run that failed" (
  rows: List<List<u8>>,
  width: Side,
  height: Side,
) {
  (history, threads) = threads_failing_in(rows)
  order = List.filled_by(rows.size, row => row)
  builds = each(Axis(40), Axis(40).showing_items(2, 5))
  frame = Frame { builds, rows: Axis(rows.size), width, height }
  for mark in frame.picture(threads, order).filter(patch => patch.ink is :failure(_)) {
    for x in mark.across.from..mark.across.to {
      for y in mark.down.from..mark.down.to {
        spot = frame.spot_at(F64(x) + 0.5, F64(y) + 0.5, threads, order) else panic("it has rows")
        expect history.tests[spot.test].runs[spot.build].outcome == :failed
      }
    }
  }
}
