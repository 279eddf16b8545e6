// Large histories. Work that grew with the square of their size would run out of time here.
import time
import ./diagnosis { diagnose }
import ./history { History, Recorder, Report }
import ./scores { machine_scores }

// Every 500th run fails, and each job is on a machine of its own.
fn on_fresh_machines(builds: Int) -> History {
  new_year = time.parse("2026-01-01T09:00:00Z") else panic("that's a time")
  var recorder = Recorder()
  for number in 0..builds {
    (build, machine) = ("{number}", "runner-{number}")
    recorder.add(Report {
      test: "a",
      build,
      attempt: 1,
      machine,
      outcome: if number % 500 == 250 { :failed } else { :passed },
      started: new_year + 1m * number,
      millis: 1000,
    })
  }

  recorder.history()
}

test "a history with a fresh machine for each job is diagnosed in good time" {
  history = on_fresh_machines(200_000)
  expect diagnose(history).causes.map(cause => cause.kind) == [:lone]
  expect machine_scores(history, 0).size == 200_000
}
