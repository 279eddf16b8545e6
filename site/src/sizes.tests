// Large histories. Work that grew with the square of their size would run out of steps here.
import time
import ./diagnosis { Kind, diagnose }
import ./history { History, Recorder, Report }
import ./reruns { reruns_of }
import ./scores { machine_scores }
import ./threads { threads_of }

const many = 200_000

data Shape {
  tests: Int = 1,
  builds: Int = 1,
  attempts: Int = 1,
  machines: Int = 1,
  platforms: Int = 0,
}

// The machines take turns by the run. Any platforms take the place of the tests, under one name.
fn history_of(shape: Shape, is_failure: fn(Int, Int) -> Bool) -> History {
  new_year = time.parse("2026-01-01T09:00:00Z") else panic("that's a time")
  var recorder = Recorder(), turn = 0
  for number in 0..shape.builds {
    for attempt in 1..=shape.attempts {
      for place in 0..shape.tests {
        (test, build, machine) = ("{place}", "{number}", "{turn % shape.machines}")
        platform = if shape.platforms == 0 {
          ""
        } else {
          "{(number * shape.tests + place) % shape.platforms}"
        }

        turn += 1
        recorder.add(Report {
          test: if shape.platforms == 0 { test } else { "only" },
          platform,
          build,
          attempt,
          machine,
          outcome: if is_failure(number, attempt) { :failed } else { :passed },
          started: new_year + 1m * number,
          millis: 1000,
        })
      }
    }
  }

  recorder.history()
}

test "a history with a fresh machine for each job is diagnosed in good time" {
  history = history_of(Shape { builds: many, machines: many }, (build, _) => build % 500 == 250)
  expect diagnose(history).causes.map(cause => cause.kind) == [:lone]
  expect machine_scores(history, 0).size == many
}

test "a history whose every test has a machine to itself is diagnosed in good time" {
  history = history_of(Shape { tests: many, machines: many }, (_, _) => false)
  expect diagnose(history).causes.is_empty()
}

test "a great many tests that break together are diagnosed in good time" {
  history = history_of(Shape { tests: many, builds: 3 }, (build, _) => build > 0)
  expect diagnose(history).causes.map(cause => (cause.kind, cause.tests.size)) == [(:broken, many)]
}

test "a great many lone failures behind one rerun are diagnosed in good time" {
  history = history_of(Shape { tests: many, attempts: 2 }, (_, attempt) => attempt == 1)
  expect reruns_of(history, diagnose(history).failures).map(it => it.causes.size) == [many]
}

test "a very flaky test with thousands of long breaks is diagnosed in good time" {
  history = history_of(Shape { builds: many }, (build, _) => build % 50 < 9 or build % 2 == 0)
  diagnosis = diagnose(history)
  expect diagnosis.causes.count(cause => cause.kind == :broken) == many / 50
  expect threads_of(history, diagnosis)[0].stitches.all(stitch => stitch.ink == :unreliable_pass)
}

test "a test that fails once on a great many platforms is diagnosed in good time" {
  shape = Shape { tests: many / 4, builds: 4, platforms: many / 4 }
  causes = diagnose(history_of(shape, (build, _) => build == 3)).causes
  expect causes.map(cause => (cause.kind, cause.standings.unmended_on.size))
    == [(:broken, many / 4)]
}

test "a history with a fresh platform of two machines for each build is diagnosed in good time" {
  shape = Shape { builds: many / 2, attempts: 2, machines: 2, platforms: many / 2 }
  expect diagnose(history_of(shape, (_, _) => false)).causes.is_empty()
}

test "a machine that goes bad a thousand times is diagnosed in good time" {
  history = history_of(
    Shape { builds: many, machines: 2 },
    (build, _) => build % 200 < 60 and build % 2 == 0,
  )
  expect diagnose(history).causes.map(cause => cause.kind) == List.filled(1000, Kind.machine)
}
