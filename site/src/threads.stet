// Lays out each test's history as one thread of the carpet, whatever the zoom.
import ./axis { steps_per_item }
import ./diagnosis { Diagnosis, Kind }
import ./history { History, Run, Span }
import ./periods { Period }

pub type Ink = pass | unreliable_pass | skip | suspect | failure(Kind)

// A piece of a thread, in an Axis's steps.
pub data Band { from: Int, to: Int, ink: Ink }

pub data Thread {
  // Each pass and skip, for a close view.
  stitches: List<Band>,
  // Streaks of builds with a pass, and then of builds with only skips, for a distant view.
  streaks: List<Band>,
  // The breaks that can't be pinned on one build.
  suspects: List<Band>,
  failures: List<Band> = [],
}

pub fn threads_of(history: History, diagnosis: Diagnosis) -> List<Thread> {
  var threads = List<Thread>()
  for number, test in history.tests {
    periods = diagnosis.periods[number]
    stitches = stitches_of(test.runs, periods)
    threads.push(Thread { streaks: streaks_of(stitches), stitches, suspects: suspects_of(periods) })
  }

  for failure in diagnosis.failures {
    ink = Ink.failure(diagnosis.causes[failure.cause].kind)
    threads[failure.test].failures.push(
      band_for(history.tests[failure.test].runs, failure.run, ink)
    )
  }

  threads
}

// A build's width is shared among the test's runs in it.
fn band_for(runs: [Run], at: Int, ink: Ink) -> Band {
  build = runs[at].build
  first = runs.partition_point(run => run.build < build)
  count = runs.partition_point(run => run.build <= build) - first
  left = build * steps_per_item
  from = left + (at - first) * steps_per_item / count
  to = left + (at - first + 1) * steps_per_item / count
  Band { from, to, ink }
}

fn band_over(span: Span, ink: Ink) -> Band {
  Band { from: span.first * steps_per_item, to: (span.last + 1) * steps_per_item, ink }
}

fn stitches_of(runs: [Run], periods: [Period]) -> List<Band> {
  unreliable = periods.filter(period => period.verdict == :unreliable)
  var stitches = List<Band>()
  for at, run in runs {
    ink: Ink = match run.outcome {
      :failed => continue
      :skipped => :skip
      :passed if unreliable.any(period => period.span.has(run.build)) => :unreliable_pass
      :passed => :pass
    }

    stitches.push(band_for(runs, at, ink))
  }

  stitches
}

// Skips come last, so that where one shares a pixel with a pass, it isn't drawn as a pass.
fn streaks_of(stitches: [Band]) -> List<Band> {
  passes = stitches.filter(stitch => stitch.ink != :skip)
  passed_in = Set.of(passes.map(stitch => stitch.build()))
  skips = stitches.filter(stitch => not passed_in.has(stitch.build()))
  joined(passes) + joined(skips)
}

fn Band.build(self) -> Int { @from / steps_per_item }

fn joined(stitches: [Band]) -> List<Band> {
  var streaks = List<Band>()
  for stitch in stitches {
    whole = band_over(Span { first: stitch.build(), last: stitch.build() }, stitch.ink)
    if streaks.last() is some(last) and last.ink == whole.ink and last.to >= whole.from {
      streaks[streaks.size - 1].to = whole.to
    } else {
      streaks.push(whole)
    }
  }

  streaks
}

fn suspects_of(periods: [Period]) -> List<Band> {
  ranges = periods.filter(period => period.verdict == :broken).filter_map(period => period.onset)
  ranges.filter(range => range.size() > 1).map(range => band_over(range, :suspect))
}
