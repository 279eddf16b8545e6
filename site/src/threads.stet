// Lays out each test's history as one thread of the carpet, whatever the zoom.
import ./axis { steps_per_item }
import ./carpet_rules { are_stitches_for, is_true_to, lies_in, outlines, reaches, stands_for }
import ./diagnosis { Diagnosis, Kind }
import ./history { History, Run, Span, is_in_order }
import ./periods { Period }
import ./tally { Verdict }

pub type Ink = pass | unreliable_pass | skip | suspect | failure(Kind)

// A piece of a thread, in an Axis's steps.
pub data Band { from: Int, to: Int, ink: Ink }

pub type Thread {
  // Each pass and skip, for a close view.
  pub readonly stitches: List<Band>,
  // Streaks of builds with a pass, and then of builds with only skips, for a distant view.
  pub readonly streaks: List<Band>,
  // The breaks that can't be pinned on one build.
  pub readonly suspects: List<Band>,
  pub readonly failures: List<Band> = [],
}
  claim has_no_failure(@stitches) and has_no_failure(@streaks) and has_no_failure(@suspects)
  claim every band in @failures { band.ink is :failure(_) }

pub fn threads_of(history: History, diagnosis: Diagnosis) -> List<Thread> {
  claim result.size == history.tests.size

  // A skip is never drawn as a pass, from close by or from afar.
  claim every number, test in history.tests { is_true_to(result[number], test.runs) }

  // A break among skips is drawn as a range.
  claim every number, thread in result {
    diagnosis.periods.get(number) is some(periods) and outlines(thread, periods)
  }

  // Each failure has a band in its test's thread, and there's no other.
  claim every it in diagnosis.failures {
    result.get(it.test) is some(thread)
      and any band in thread.failures { stands_for(band, it, history, diagnosis) }
  }

  claim every number, thread in result {
    every band in thread.failures {
      any it in diagnosis.failures {
        it.test == number and stands_for(band, it, history, diagnosis)
      }
    }
  }

  var threads = List<Thread>()
  for number, test in history.tests {
    threads.push(thread_for(test.runs, diagnosis.periods[number]))
  }

  for failure in diagnosis.failures {
    ink = Ink.failure(diagnosis.causes[failure.cause].kind)
    threads[failure.test].failures.push(
      band_for(history.tests[failure.test].runs, failure.run, ink)
    )
  }

  threads
}

// It has no failures yet.
fn thread_for(runs: [Run], periods: [Period]) -> Thread {
  proved require is_in_order(runs) and every run in runs { run.build >= 0 }
  claim is_true_to(result, runs) and outlines(result, periods) and result.failures.is_empty()

  stitches = stitches_of(runs, periods)
  Thread { streaks: streaks_of(stitches), stitches, suspects: suspects_of(periods) }
}

// A build's width is shared among the test's runs in it.
fn band_for(runs: [Run], at: Int, ink: Ink) -> Band {
  claim result.ink == ink
  claim if is_in_order(runs) { lies_in(result, runs[at].build) }

  build = runs[at].build
  first = runs.partition_point(run => run.build < build)
  count = runs.partition_point(run => run.build <= build) - first
  left = build * steps_per_item
  from = left + (at - first) * steps_per_item / count
  to = left + (at - first + 1) * steps_per_item / count
  Band { from, to, ink }
}

fn band_over(span: Span, ink: Ink) -> Band {
  Band { from: span.first * steps_per_item, to: (span.last + 1) * steps_per_item, ink }
}

fn stitches_of(runs: [Run], periods: [Period]) -> List<Band> {
  claim has_no_failure(result)
  claim if is_in_order(runs) { are_stitches_for(runs, result) }

  var stitches = List<Band>()
  for at, run in runs {
    ink: Ink = match run.outcome {
      :failed => continue
      :skipped => :skip
      :passed if verdict_at(periods, run.build) == :unreliable => :unreliable_pass
      :passed => :pass
    }

    stitches.push(band_for(runs, at, ink))
  }

  stitches
}

// A very flaky test has thousands of periods, so this doesn't look at each.
fn verdict_at(periods: [Period], build: Int) -> Verdict? {
  period = try periods.get(periods.partition_point(it => it.span.last < build))
  if period.span.has(build) { period.verdict } else { none }
}

fn streaks_of(stitches: [Band]) -> List<Band> {
  claim if has_no_failure(stitches) { has_no_failure(result) }
  claim every streak in result { is_made_of(stitches, streak) }

  passes = stitches.filter(stitch => stitch.ink != :skip)
  passed_in = Set.of(passes.map(stitch => stitch.build()))
  skips = stitches.filter(stitch => not passed_in.has(stitch.build()))
  joined(passes) + joined(skips)
}

pub fn Band.build(self) -> Int { @from / steps_per_item }

fn joined(stitches: [Band]) -> List<Band> {
  claim if has_no_failure(stitches) { has_no_failure(result) }
  claim every streak in result { is_made_of(stitches, streak) }

  var streaks = List<Band>()
  for stitch in stitches {
    whole = band_over(Span { first: stitch.build(), last: stitch.build() }, stitch.ink)
    if streaks.last() is some(last) and last.ink == whole.ink and last.to >= whole.from {
      streaks[streaks.size - 1].to = whole.to
    } else {
      streaks.push(whole)
    }
  }

  streaks
}

fn suspects_of(periods: [Period]) -> List<Band> {
  ranges = periods.filter(period => period.verdict == :broken).filter_map(period => period.onset)
  ranges.filter(range => range.size() > 1).map(range => band_over(range, :suspect))
}

// The rest is for proofs alone.

spec fn has_no_failure(bands: [Band]) -> Bool {
  every band in bands { band.ink is not :failure(_) }
}

// Each build that it reaches has a stitch in its ink.
spec fn is_made_of(stitches: [Band], streak: Band) -> Bool {
  every build: Int {
    if reaches(streak, build) {
      any it in stitches { it.ink == streak.ink and it.from / steps_per_item == build }
    }
  }
}
