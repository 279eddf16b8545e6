// What's promised of the carpet, from a test's runs to the pixels. Nothing here is run.
import ./axis { steps_per_item }
import ./carpet { Frame, Patch }
import ./diagnosis { Diagnosis, Failure, diagnose }
import ./history { History, Run, happened }
import ./periods { Period }
import ./threads { Band, Thread, threads_of }

pub spec fn lies_in(band: Band, build: Int) -> Bool {
  build * steps_per_item <= band.from < (build + 1) * steps_per_item
    and band.from <= band.to <= (build + 1) * steps_per_item
}

// The band is in the failed run's build, in the ink of its cause.
pub spec fn stands_for(
  band: Band,
  failure: Failure,
  history: History,
  diagnosis: Diagnosis,
) -> Bool {
  run = history.tests.get(failure.test)?.runs.get(failure.run) else return false
  cause = diagnosis.causes.get(failure.cause) else return false
  lies_in(band, run.build) and band.ink == :failure(cause.kind)
}

// A band in a pass's ink reaches only builds in which the test really passed.
spec fn is_truthful(runs: [Run], band: Band) -> Bool {
  if band.ink != :pass and band.ink != :unreliable_pass { return true }
  every build: Int {
    not reaches(band, build) or happened(runs, :passed, build, build)
  }
}

pub spec fn reaches(band: Band, build: Int) -> Bool {
  band.from < (build + 1) * steps_per_item and build * steps_per_item < band.to
}

// The band is in the run's build, and in the ink of its outcome.
spec fn is_stitch_for(band: Band, run: Run) -> Bool {
  lies_in(band, run.build) and match band.ink {
    :pass | :unreliable_pass => run.outcome == :passed
    :skip => run.outcome == :skipped
    else => false
  }
}

pub spec fn are_stitches_for(runs: [Run], bands: [Band]) -> Bool {
  unfailed = runs.filter(run => run.outcome != :failed)
  bands.size == unfailed.size and every at, band in bands { is_stitch_for(band, unfailed[at]) }
}

// A skip is never drawn as a pass, from close by or from afar.
pub spec fn is_true_to(thread: Thread, runs: [Run]) -> Bool {
  are_stitches_for(runs, thread.stitches)
    and every band in thread.streaks { is_truthful(runs, band) }
}

// Each break whose range has several builds is outlined, over just those builds.
pub spec fn outlines(thread: Thread, periods: [Period]) -> Bool {
  every period in periods {
    if period.verdict == :broken and period.onset is some(range) and range.first < range.last {
      any band in thread.suspects {
        band.ink == :suspect
          and band.from == range.first * steps_per_item
          and band.to == (range.last + 1) * steps_per_item
      }
    }
  }
}

// Each of the row's failures that's in view has a mark in its ink, at least 2 pixels each way.
pub spec fn shows_row(frame: Frame, row: Int, failures: [Band], marks: [Patch]) -> Bool {
  top = row * steps_per_item
  if top >= frame.rows.end or top + steps_per_item <= frame.rows.start { return true }
  every failure in failures {
    if failure.from < frame.builds.end and max(failure.to, failure.from + 1) > frame.builds.start {
      any mark in marks {
        mark.ink == failure.ink
          and frame.builds.is_drawn_at(failure.from, mark.across, frame.width, 2)
          and frame.rows.is_drawn_at(top, mark.down, frame.height, 2)
      }
    }
  }
}

// The brief's rule from end to end: a failed run has a mark in its test's row and in its build,
// whenever that build and some of that row are in view.
pub proof fn every_failure_shows(history: History, order: [Int], frame: Frame, row: Int, run: Run) {
  claim if diagnose(history) returns diagnosis
      and threads_of(history, diagnosis) returns threads
      and frame.picture(threads, order) returns picture
      and order.get(row) is some(number)
      and history.tests.get(number) is some(test)
      and test.runs.has(run)
      and run.outcome == :failed
      and frame.builds.start <= run.build * steps_per_item
      and (run.build + 1) * steps_per_item <= frame.builds.end
      and frame.rows.start < (row + 1) * steps_per_item
      and row * steps_per_item < frame.rows.end {
    any step in run.build * steps_per_item..(run.build + 1) * steps_per_item {
      any mark in picture {
        mark.ink is :failure(_)
          and frame.builds.is_drawn_at(step, mark.across, frame.width, 2)
          and frame.rows.is_drawn_at(row * steps_per_item, mark.down, frame.height, 2)
      }
    }
  }
}
