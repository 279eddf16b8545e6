// Counts outcomes, and says what a count amounts to.
import ./history { Run, Span, runs_within }

pub type Verdict = healthy | unreliable | broken

pub data Tally { passes: Int = 0, failures: Int = 0 }

// A test that fails less often than once in this many runs is healthy.
const healthy_runs_per_failure = 50

// A skip says nothing about a test, so it's counted on neither side.
pub fn Tally.add(edit self, run: Run) {
  match run.outcome {
    :passed => @passes += 1
    :failed => @failures += 1
    :skipped => {}
  }
}

pub fn tally_of(runs: [Run]) -> Tally {
  claim result.passes == runs.count(run => run.outcome == :passed)
  claim result.failures == runs.count(run => run.outcome == :failed)

  var tally = Tally {}
  for run in runs { tally.add(run) }
  tally
}

pub fn Tally.plus(self, other: Tally) -> Tally {
  Tally { passes: @passes + other.passes, failures: @failures + other.failures }
}

pub fn Tally.minus(self, part: Tally) -> Tally {
  Tally { passes: @passes - part.passes, failures: @failures - part.failures }
}

pub fn sum_of(tallies: [Tally]) -> Tally {
  Tally { passes: tallies.sum(it => it.passes), failures: tallies.sum(it => it.failures) }
}

pub fn Tally.total(self) -> Int { @passes + @failures }

pub fn Tally.rate(self) -> F64 { F64(@failures) / F64(max(@total(), 1)) }

pub fn Tally.verdict(self) -> Verdict? {
  claim (result is none) == (@passes <= 0 and @failures <= 0)
  claim (result == :broken) == (@passes <= 0 and @failures > 0)

  if @passes <= 0 {
    return if @failures > 0 { :broken } else { none }
  }

  is_rare = @failures <= 1 or @failures * healthy_runs_per_failure < @total()
  if is_rare { :healthy } else { :unreliable }
}

pub fn verdict_in(runs: [Run], span: Span) -> Verdict? {
  tally_of(runs_within(runs, span)).verdict()
}

// How much better a rate for each explains these than one rate for both, as a log-likelihood.
pub fn evidence_of_difference(one: Tally, other: Tally) -> F64 {
  one.plus(other).surprise() - one.surprise() - other.surprise()
}

// How unlikely these outcomes are at their own rate, as a negative log-likelihood.
fn Tally.surprise(self) -> F64 {
  surprise_of(@failures, @rate()) + surprise_of(@passes, 1.0 - @rate())
}

fn surprise_of(count: Int, chance: F64) -> F64 {
  if count == 0 { 0.0 } else { -F64(count) * chance.ln() }
}
