// Lets a test sketch a history as text, with one letter for each build:
//   .  passed    x  failed    s  skipped    r  failed, then passed on a rerun    _  no result
//   X  failed, and failed again on a rerun     R  failed twice, then passed on a second rerun
import time
import ./history { History, Outcome, Recorder, Report, Run }

table outcomes_for(letter: u8) -> List<Outcome> {
  '.'  => [:passed]
  'x'  => [:failed]
  's'  => [:skipped]
  'r'  => [:failed, :passed]
  'X'  => [:failed, :failed]
  'R'  => [:failed, :failed, :passed]
  else => []
}

// Builds are named from 0, and come from New Year 2026, one a day unless `apart` says otherwise.
// Machines take turns by the build, and each run takes a minute.
pub fn sketch(
  tests: [(Text, Text)],
  machines: List<Text> = ["oak"],
  apart: Duration = 24h,
) -> History {
  var recorder = Recorder()
  for (test, letters) in tests { record(edit recorder, test, "", letters, machines, apart) }
  recorder.history()
}

// Here each row has a test, a machine and its letters, so a build can run on several machines.
pub fn sketch_matrix(rows: [(Text, Text, Text)]) -> History {
  sketch_fleet(rows.map(((test, machine, letters)) => (test, "", machine, letters)))
}

// Here each row has a test, a platform and its letters. Each platform has one machine of its own.
pub fn sketch_platforms(rows: [(Text, Text, Text)]) -> History {
  sketch_fleet(rows.map(((test, platform, letters)) => (test, platform, "{platform}-1", letters)))
}

// And here it has a test, a platform, a machine and its letters.
pub fn sketch_fleet(rows: [(Text, Text, Text, Text)]) -> History {
  var recorder = Recorder()
  for (test, platform, machine, letters) in rows {
    record(edit recorder, test, platform, letters, [machine], 24h)
  }

  recorder.history()
}

fn record(
  edit recorder: Recorder,
  test: Str,
  platform: Str,
  letters: Str,
  machines: [Text],
  apart: Duration,
) {
  new_year = time.parse("2026-01-01T09:00:00Z") else panic("that's a time")
  for number, letter in letters.bytes {
    (build, started) = ("{number}", new_year + apart * number)
    machine = machines[number % machines.size]
    for at, outcome in outcomes_for(letter) {
      attempt = at + 1
      recorder.add(Report {
        test,
        platform,
        build,
        attempt,
        machine,
        outcome,
        started,
        millis: 60_000,
      })
    }
  }
}

pub fn passes(count: Size) -> Text { ".".repeat(count) }

pub fn failures(count: Size) -> Text { "x".repeat(count) }

// The builds are named 1 to 200, and the test passes in all that the letters don't cover.
pub fn from_build(first: Size, letters: Str) -> Text {
  ("_" + passes(first - 1) + letters).pad_end(201, fill: '.')
}

pub fn failing_from(first: Size) -> Text { from_build(first, failures(201 - first)) }

pub fn runs_for(letters: Text) -> List<Run> { sketch([("test", letters)]).tests[0].runs }

// Tests a and b pass builds 1 to 200 on linux, mac and win, unless these rows say otherwise.
pub fn on_three_platforms(changes: [(Text, Text, Text)]) -> History {
  var rows = List<(Text, Text, Text)>()
  for test in ["a", "b"] {
    for platform in ["linux", "mac", "win"] {
      changed = changes.first_where(row => row.0 == test and row.1 == platform)
      rows.push(changed else (test, platform, from_build(1, "")))
    }
  }

  sketch_platforms(rows)
}

// Where oak, elm and ash take turns, these fail in ten of elm's builds, from 61 to 88.
pub const elm_fails = passes(60) + ".x.".repeat(10) + passes(60)

// Oak always passes the test, and elm fails it in these builds of 200 on each platform.
pub fn elm_fails_on(platforms: [(Text, Text)]) -> History {
  sketch_fleet(platforms.flat_map(((platform, letters)) => {
    [("a", platform, "oak", passes(200)), ("a", platform, "elm", letters.pad_end(200, fill: '.'))]
  }))
}

pub fn with_elm_always_failing(on_oak: Text) -> History {
  sketch_matrix([("a", "elm", from_build(1, "X".repeat(200))), ("a", "oak", on_oak)])
}
