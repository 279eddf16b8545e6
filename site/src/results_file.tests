import ./history { Run }

const header = "test,build,attempt,machine,outcome,started,seconds\n"

fn refusal(text: Str) -> Text {
  _ = read_results(text) catch error { return error.why }
  "accepted"
}

test "rows in any order are arranged by test, time and attempt" {
  history = read_results(
    header + """
      b,late,2,oak,passed,2026-03-09T12:00:00Z,1.5
      b,late,1,elm,FAIL,2026-03-02 10:00:00,2
      a,early,1,oak,skip,2026-03-01,
      b,early,1,oak,ok,2026-03-05T09:00:00+01:00,0.25
      """
  )
  expect history.builds.map(build => "{build.name} {time.date(build.started)}")
    == ["early 2026-03-01", "late 2026-03-02"]
  expect history.machines == ["elm", "oak"]
  expect history.tests[0].runs.map(run => run.outcome) == [:skipped]
  expect history.tests[1].runs == [
    Run { build: 0, attempt: 1, machine: 1, outcome: :passed, millis: 250 },
    Run { build: 1, attempt: 1, machine: 0, outcome: :failed, millis: 2000 },
    Run { build: 1, attempt: 2, machine: 1, outcome: :passed, millis: 1500 },
  ]
  expect read_results(write_results(history)) == history
}

test "each word for an outcome has its meaning, and none for a skip is a pass" {
  meanings: List<(Text, Outcome)> = [
    ("passed pass success OK", :passed),
    ("failed fail failure error Timeout", :failed),
    ("skipped skip ignored", :skipped),
  ]
  for (words, outcome) in meanings {
    for word in words.words() {
      history = read_results(header + "a,1,1,oak,{word},2026-03-01,1")
      expect history.tests[0].runs[0].outcome == outcome
    }
  }
}

test "builds of the same day are in the order of their numbers" {
  history = read_results(header + "a,100,1,oak,ok,2026-03-01,1\na,99,1,oak,ok,2026-03-01,1")
  expect history.builds.map(build => build.name) == ["99", "100"]
}

test "builds that began within a millisecond are in order of time, and not of name" {
  history = read_results(
    header + """
      a,1,1,oak,ok,2026-03-01T09:00:00.000900Z,1
      a,2,1,oak,ok,2026-03-01T09:00:00.000100Z,1
      """
  )
  expect history.builds.map(build => build.name) == ["2", "1"]
}

test "columns may be in any order, with others among them" {
  text = "Seconds;Note; Test;Build;Attempt;Machine;Outcome;Started\n3;hi;a;1;1;oak;ok;2026-03-01"
  expect read_results(text).tests[0].runs[0].millis == 3000
}

test "a file with no results is refused" {
  expect refusal(" \n") == "It is empty."
  expect refusal(header) == "It has a header, but no results."
  expect refusal("test,build,outcome,started,seconds\n") == "Its header lacks: attempt, machine."
}

test "a bad row is refused, with its line" {
  expect refusal(header + "a,1,1,oak,maybe,2026-03-01,1")
    == "Line 2: outcome should be passed, failed or skipped, not “maybe”."
  expect refusal(header + "a,1,0,oak,ok,2026-03-01,1")
    == "Line 2: attempt should be a whole number from 1 up, not “0”."
  expect refusal(header + "a,1,1,oak,ok,Monday,1")
    == "Line 2: started should be a time such as 2026-03-09T14:30:00Z, not “Monday”."
  expect refusal(header + "a,1,1,oak,ok,2026-03-01,") == "Line 2: seconds is blank."
  expect refusal(header + "a,1,1,oak,ok,2026-03-01,1\na,1,1,oak,fail,2026-03-01,1")
    == "Line 3: this run is already on line 2."
  expect refusal(header + "a,1").starts_with("Line 2: ")
  seconds = each("-1", "NaN", "1e300")
  expect refusal(header + "a,1,1,oak,ok,2026-03-01,{seconds}")
    == "Line 2: seconds should be a length of time such as 12.5, not “{seconds}”."
}

// With so few of each, rows often share a test, a build or a time.
type Few = Int where 1 <= it <= 3
data Row { test: Few, build: Few, attempt: Few, machine: Few, outcome: Outcome, day: Few, secs: u8 }

fn Row.run_name(self) -> Text { "t{@test},b{@build},{@attempt},m{@machine}" }

test "each row of a file becomes one run, and a build starts with its earliest row" (
  drawn: List<Row>,
) {
  rows = Map.of(drawn, row => (row.run_name(), row)).values()
  if rows.is_empty() { return }
  lines = rows.map(row => "{row.run_name()},{row.outcome.name},2026-03-0{row.day},{row.secs}")
  history = read_results(header + lines.join("\n"))
  found = history.tests.flat_map(test => {
    test.runs.map(run => {
      (build, machine) = (history.builds[run.build].name, history.machines[run.machine])
      "{test.name},{build},{run.attempt},{machine} {run.outcome.name} {run.millis}"
    })
  })

  wanted = rows.map(row => "{row.run_name()} {row.outcome.name} {Int(row.secs) * 1000}")
  expect found.sorted() == wanted.sorted()
  for build in history.builds {
    days = rows.filter(row => "b{row.build}" == build.name).map(row => Int(row.day))
    expect days.min() == Int(time.date(build.started).day)
  }

  for test in history.tests {
    order = test.runs.map(run => (run.build, run.attempt))
    expect order == order.sorted()
  }
}

const platform_header = "test,build,attempt,machine,outcome,started,seconds, Platform\n"

test "a row is repeated only if its platform is the same too, and a platform can't be blank" {
  two_rows = platform_header + "a,1,1,oak,ok,2026-03-01,1,win\na,1,1,oak,ok,2026-03-01,1,"
  expect read_results(two_rows + "py3.12").tests.map(it => (it.name, it.platform, it.runs.size))
    == [("a", "py3.12", 1), ("a", "win", 1)]
  expect refusal(two_rows + "win") == "Line 3: this run is already on line 2."
  expect refusal(two_rows + each("", " ")) == "Line 3: platform is blank."
}

test "each row becomes one run on its own platform, in order of test and then of platform" (
  drawn: List<(Row, Few)>,
) {
  rows = Map.of(drawn, ((row, platform)) => ((row.run_name(), platform), (row, platform))).values()
  if rows.is_empty() { return }
  lines = rows.map(((row, on)) => "{row.run_name()},{row.outcome.name},2026-03-01,1,p{on}")
  history = read_results(platform_header + lines.join("\n"))
  found = history.tests.flat_map(test => {
    test.runs.map(run => {
      (build, machine) = (history.builds[run.build].name, history.machines[run.machine])
      "{test.name},{build},{run.attempt},{machine},{run.outcome.name},2026-03-01,1,{test.platform}"
    })
  })

  expect found.sorted() == lines.sorted()
  expect history.tests.map(test => "{test.name} {test.platform}")
    == Set.of(rows.map(((row, on)) => "t{row.test} p{on}")).keys().sorted()
  expect write_results(history).lines()[1..].map(line => line.replace("T00:00:00.000Z,1.000", ",1"))
    == found
}

test "the same rows, in any order, make the very same history" (drawn: List<(Row, Few)>) {
  rows = Map.of(drawn, ((row, platform)) => ((row.run_name(), platform), (row, platform))).values()
  if rows.is_empty() { return }
  lines = rows.map(((row, on)) => "{row.run_name()},{row.outcome.name},2026-03-0{row.day},1,p{on}")
  expect read_results(platform_header + lines.join("\n"))
    == read_results(platform_header + lines.sorted().join("\n"))
}
