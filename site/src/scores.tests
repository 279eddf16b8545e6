import ./diagnosis { diagnose }
import ./sketches { passes, sketch }

test "a test that was only skipped between the cursors wasn't run, even within a healthy period" {
  history = sketch([("a", passes(10) + "sss" + passes(10))])
  [score] = test_scores(history, diagnose(history).periods, Span { first: 10, last: 12 })
    else panic("expected one")
  expect (score.last_seen, score.passed, score.skipped) == ("not run", 0, 3)
}

test "a test that only failed on a troubled machine between the cursors was still run" {
  history = sketch([("a", passes(60) + ".x.".repeat(10) + ".x")], machines: ["oak", "elm", "ash"])
  [score] = test_scores(history, diagnose(history).periods, Span { first: 91, last: 91 })
    else panic("expected one")
  expect (score.last_seen, score.failed) == ("one machine", 1)
}
