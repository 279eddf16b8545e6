// The results of a project's tests, arranged by test and platform, and then by build.

pub type Outcome = passed | failed | skipped

// One test, run once. `build` and `machine` are positions in the History's lists.
pub data Run { build: Int, attempt: Int, machine: Int, outcome: Outcome, millis: Int }

pub data Build { name: Text, started: Moment }

// One test on one platform, which is blank if the file names none. So Tests may share a name.
// Its runs are in order of build, and then of attempt.
pub type Test { pub readonly name: Text, pub readonly platform: Text, pub readonly runs: List<Run> }
  claim is_in_order(@runs) and @runs.sorted((a, b) => (a.build, a.attempt) < (b.build, b.attempt))

pub fn Test.label(self) -> Text {
  if @platform == "" { @name } else { "{@name} · {@platform}" }
}

// Tests are in order of name and then of platform, builds in order of time, and machines in order
// of name. So nothing is left of the order of a file's rows.
pub type History {
  pub readonly tests: List<Test>,
  pub readonly builds: List<Build>,
  pub readonly machines: List<Text>,
}
  claim every at in 1..@builds.size { @builds[at - 1].started <= @builds[at].started }
  claim every test in @tests { are_within(test.runs, @builds.size) }

// The builds from `first` to `last`, including both.
pub data Span { first: Int, last: Int }

pub fn Span.has(self, build: Int) -> Bool { @first <= build <= @last }

pub fn Span.size(self) -> Int { @last - @first + 1 }

pub fn Span.overlaps(self, other: Span) -> Bool {
  max(@first, other.first) <= min(@last, other.last)
}

pub fn Span.joined(self, other: Span) -> Span {
  Span { first: min(@first, other.first), last: max(@last, other.last) }
}

// How many of these builds it has. They're in order, and may repeat.
pub fn Span.count_of(self, builds: [Int]) -> Int {
  builds.partition_point(it => it <= @last) - builds.partition_point(it => it < @first)
}

pub fn History.span(self) -> Span { Span { first: 0, last: @builds.size - 1 } }

pub fn History.has_platforms(self) -> Bool { @tests.first() is some(test) and test.platform != "" }

// For each name, the positions of the Tests that have it.
pub fn History.by_name(self) -> Map<Text, List<Int>> {
  var numbers = Map<Text, List<Int>>()
  for number, test in @tests { numbers.get_or_insert(test.name, []).push(number) }
  numbers
}

pub fn History.all_tests(self) -> List<Int> { List.filled_by(@tests.size, number => number) }

// This counts a test once, however many platforms it's on.
pub fn History.names_of(self, tests: [Int]) -> List<Text> {
  claim every name: Text {
    result.has(name) == any it in tests { @tests.get(it)?.name == name }
  }

  claim every at, name in result { not result[..at].has(name) }

  Set.of(tests.map(test => @tests[test].name)).keys()
}

pub fn History.platforms_of(self, tests: [Int]) -> List<Text> {
  claim every name: Text {
    result.has(name) == any it in tests { @tests.get(it)?.platform == name }
  }

  claim every at in 1..result.size { result[at - 1] <= result[at] }

  Set.of(tests.map(test => @tests[test].platform)).keys().sorted()
}

pub fn Test.runs_in(self, span: Span) -> [Run] { runs_within(@runs, span) }

pub fn Test.next_pass_on(self, machine: Int, after: Int) -> Int? {
  claim (result is not none) == @passed_after(machine, after)

  later = @runs[@runs.partition_point(run => run.build <= after)..]
  later.first_where(run => run.outcome == :passed and run.machine == machine)?.build
}

pub fn Test.next_real_attempt(self, build: Int, after: Int) -> Int? {
  claim every before: Int {
    @ran_between(build, after, before) == (result is some(next) and next < before)
  }

  from = @runs.partition_point(run => (run.build, run.attempt) <= (build, after))
  to = @runs.partition_point(run => run.build <= build)
  @runs[from..to].first_where(run => run.outcome != :skipped)?.attempt
}

pub fn runs_within(runs: [Run], span: Span) -> [Run] {
  claim if is_in_order(runs) { result == runs.filter(run => span.has(run.build)) }

  from = runs.partition_point(run => run.build < span.first)
  to = runs.partition_point(run => run.build <= span.last)
  runs[from..to]
}

// Those of them that weren't skipped.
pub fn real_runs(runs: [Run], span: Span) -> List<Run> {
  claim if is_in_order(runs) { is_in_order(result) and result == real_in(runs, span) }

  runs_within(runs, span).filter(run => run.outcome != :skipped)
}

// A run as a file reports it, with names in place of positions.
pub data Report {
  test: Str,
  platform: Str = "",
  build: Str,
  attempt: Int,
  machine: Str,
  outcome: Outcome,
  started: Moment,
  millis: Int,
}

// Collects reports, in any order, to make a History.
pub type Recorder {
  // These are by platform, and then by test.
  runs: Map<Text, Map<Text, List<Run>>> = Map(),
  builds: List<Build> = [],
  build_numbers: Map<Text, Int> = Map(),
  machine_numbers: Map<Text, Int> = Map(),
}

pub fn Recorder.new() -> Recorder { Recorder {} }

pub fn Recorder.add(edit self, report: Report) {
  Report { attempt, outcome, started, millis, .. } = report
  build = number_for(edit @build_numbers, report.build)
  machine = number_for(edit @machine_numbers, report.machine)
  if build == @builds.size { @builds.push(Build { name: report.build, started }) }
  if started < @builds[build].started { @builds[build].started = started }
  edit tests = @runs.get_or_insert(report.platform, Map())
  tests.get_or_insert(report.test, []).push(Run { build, attempt, machine, outcome, millis })
}

fn number_for(edit numbers: Map<Text, Int>, name: Str) -> Int {
  next = numbers.size
  numbers.get_or_insert(name, next)
}

pub fn Recorder.history(self) -> History {
  // Among builds that began together, a shorter name is first, so that 99 comes before 100.
  builds = @builds.sorted_by(build => (build.started, build.name.size, build.name[..]))
  var positions = List.filled(builds.size, 0)
  for position, build in builds {
    invariant every it in positions { 0 <= it < builds.size }

    number = @build_numbers.get(build.name) else panic("every build was given a number")
    positions[number] = position
  }

  machines = @machine_numbers.keys().sorted()
  places = @machine_numbers.map((name, _) => machines.partition_point(other => other < name))
  var tests = List<Test>()
  for platform, by_test in @runs {
    for name, recorded in by_test {
      var runs = recorded.map(run => Run {
        ..run,
        build: positions[run.build],
        machine: places[run.machine],
      })

      runs.sort_by(run => (run.build, run.attempt, run.machine))
      tests.push(Test { name, platform, runs })
    }
  }

  tests.sort_by(test => (test.name[..], test.platform[..]))
  History { tests, builds, machines }
}

// The rest are words for claims to use, here and in the files of rules.

pub spec fn happened(runs: [Run], outcome: Outcome, first: Int, last: Int) -> Bool {
  any run in runs { run.outcome == outcome and first <= run.build <= last }
}

pub spec fn is_in_order(runs: [Run]) -> Bool { runs.sorted((a, b) => a.build < b.build) }

spec fn are_within(runs: [Run], build_count: Int) -> Bool {
  every run in runs { 0 <= run.build < build_count }
}

pub spec fn real_in(runs: [Run], span: Span) -> [Run] {
  runs.filter(run => span.has(run.build)).filter(run => run.outcome != :skipped)
}

// It really passed on this machine, in a later build than this one.
pub spec fn Test.passed_after(self, machine: Int, build: Int) -> Bool {
  any run in @runs {
    run.outcome == :passed and run.machine == machine and run.build > build
  }
}

// It really ran in this build, after one attempt and before another.
pub spec fn Test.ran_between(self, build: Int, after: Int, before: Int) -> Bool {
  any run in @runs {
    run.outcome != :skipped and run.build == build and after < run.attempt < before
  }
}
