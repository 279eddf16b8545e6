// A year in the life of a made-up project, with faults planted in it for the page to find.
import random { Rng }
import time
import ./history { History, Outcome, Recorder, Report }

const suites: List<(Text, Text)> = [
  ("api", "errors pagination rate_limit webhooks"),
  ("auth", "login oauth refresh_token sessions"),
  ("cli", "completions flags init"),
  ("db", "backup indexes migrate pool replicas"),
  ("files", "locking permissions symlinks watcher"),
  ("mail", "bounces digest templates"),
  ("net", "dns proxy reconnect tls websocket"),
  ("search", "facets ranking reindex unicode"),
  ("sync", "conflicts offline resume"),
  ("ui", "calendar drag_drop editor themes upload"),
]

data Platform { name: Str, machines: List<Text> }

// Every attempt runs the suites on one machine of each platform.
data Setup { suites: List<(Text, Text)>, platforms: List<Platform>, faults: List<Fault> }

// It covers each test whose name starts with one of the words in `tests`, from one day of the year
// until another. If it `is_shared`, then they all fail at once or not at all.
data Fault {
  tests: Str,
  from: Int,
  until: Int = 365,
  rate: F64 = 1.0,
  outcome: Outcome = :failed,
  platform: Str? = none,
  machine: Str? = none,
  is_shared: Bool = false,
}

const faults: List<Fault> = [
  Fault { tests: "search/ranking search/reindex", from: 196, until: 214, outcome: :skipped },
  Fault { tests: "ui/calendar", from: 93, until: 130, outcome: :skipped },
  Fault { tests: "db/backup", from: 0, rate: 0.6, outcome: :skipped },
  Fault { tests: "db/", from: 47, until: 55 },
  Fault { tests: "ui/calendar", from: 87, until: 130 },
  Fault { tests: "search/ranking search/reindex", from: 203, until: 224 },
  Fault { tests: "auth/oauth net/tls api/webhooks", from: 281, until: 287 },
  Fault { tests: "mail/digest mail/templates", from: 356 },
  Fault { tests: "ui/drag_drop", from: 0, rate: 0.1 },
  Fault { tests: "net/reconnect net/websocket sync/resume", from: 112, rate: 0.2, is_shared: true },
  Fault { tests: "api/rate_limit", from: 14, until: 78, rate: 0.25 },
  Fault { tests: "sync/conflicts", from: 245, until: 325, rate: 0.3 },
  Fault { tests: "files/", from: 138, until: 188, rate: 0.7, machine: "windows-1" },
]

const plain = Setup {
  suites,
  platforms: [
    Platform { name: "", machines: ["linux-1", "linux-2", "arm-1", "mac-1", "windows-1"] },
  ],
  faults,
}

const with_platforms = Setup {
  suites: suites.filter(((name, _)) => name is "db" | "files" | "net"),
  platforms: [
    Platform { name: "linux", machines: ["linux-1", "linux-2", "linux-3"] },
    Platform { name: "mac", machines: ["mac-1", "mac-2"] },
    Platform { name: "win", machines: ["win-1"] },
  ],
  faults: [
    Fault { tests: "files/locking files/symlinks", from: 335, platform: "win" },
    Fault { tests: "db/migrate db/pool", from: 60, until: 72 },
    Fault { tests: "net/reconnect", from: 120, rate: 0.15 },
    Fault { tests: "net/dns net/proxy", from: 200, until: 250, rate: 0.7, machine: "linux-2" },
  ],
}

const stray_failure_rate = 0.0004

data SampleTest { name: Text, millis: Int, faults: List<Fault> }

type Project { tests: List<SampleTest>, platforms: List<Platform>, rng: Rng, recorder: Recorder }

pub fn sample_history(seed: Int = 7) -> History { history_of(plain, seed) }

pub fn platforms_sample(seed: Int = 7) -> History { history_of(with_platforms, seed) }

fn history_of(setup: Setup, seed: Int) -> History {
  var rng = random.new(seed), number = 4000
  tests = sample_tests(setup, edit rng)
  var project = Project { tests, platforms: setup.platforms, rng, recorder: Recorder() }
  first_morning = time.parse("2026-01-01T08:00:00Z") else panic("that's a time")
  for day in 0..365 {
    morning = first_morning + 24h * day
    is_weekend = time.date(morning).weekday() >= 6
    for slot in 0..(if is_weekend { 1 } else { project.rng.between(2, 4) }) {
      number += 1
      started = morning + 3h * slot + 1m * project.rng.below(120)
      project.build("#{number}", day, started)
    }
  }

  project.recorder.history()
}

fn sample_tests(setup: Setup, edit rng: Rng) -> List<SampleTest> {
  var tests = List<SampleTest>()
  for (suite, words) in setup.suites {
    for word in words.words() {
      var test = SampleTest {
        name: "{suite}/{word}",
        millis: rng.between(4000, 70_000),
        faults: [],
      }

      for fault in setup.faults {
        if fault.tests.words().any(start => test.name.starts_with(start)) {
          test.faults.push(fault)
        }
      }

      tests.push(test)
    }
  }

  tests
}

// The volunteers rerun a failed build up to three times, with less hope each time.
fn Project.build(edit self, build: Str, day: Int, started: Moment) {
  for attempt in 1..=4 {
    var has_failed = false
    for platform in copy @platforms {
      if @job(platform, build, attempt, day, started) { has_failed = true }
    }

    if not has_failed or @rng.chance(0.2 * F64(attempt - 1)) { return }
  }
}

// Returns whether any test failed.
fn Project.job(
  edit self,
  platform: Platform,
  build: Str,
  attempt: Int,
  day: Int,
  started: Moment,
) -> Bool {
  machine = platform.machines[@rng.below(platform.machines.size)]
  shared_luck = @rng.float()
  percent_of_usual_time = @rng.between(85, 125)
  var has_failed = false
  for test in @tests {
    outcome = test.outcome(day, platform.name, machine, shared_luck, edit @rng)
    millis = if outcome == :skipped { 0 } else { test.millis * percent_of_usual_time / 100 }
    @recorder.add(Report {
      test: test.name,
      platform: platform.name,
      build,
      attempt,
      machine,
      outcome,
      started,
      millis,
    })

    if outcome == :failed { has_failed = true }
  }

  has_failed
}

fn SampleTest.outcome(
  self,
  day: Int,
  platform: Str,
  machine: Str,
  shared_luck: F64,
  edit rng: Rng,
) -> Outcome {
  for fault in @faults {
    if (fault.platform else platform) != platform { continue }
    if not (fault.from <= day < fault.until) or (fault.machine else machine) != machine { continue }
    luck = if fault.is_shared { shared_luck } else { rng.float() }
    if luck < fault.rate { return fault.outcome }
  }

  if rng.chance(stray_failure_rate) { :failed } else { :passed }
}
