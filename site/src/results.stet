// The results that are open, and all that follows from them.
import ./diagnosis { diagnose }
import ./history { History }
import ./reruns { reruns_of }
import ./sample { sample_history }
import ./threads { threads_of }

pub var history = sample_history()

// This is none for the sample.
pub var file_name: Text? = none

// This counts the files opened. A task can watch it without keeping a copy of every run.
pub var edition = 0

pub live platforms = @history.platforms_of(@history.all_tests())
pub live diagnosis = diagnose(@history)
pub live threads = threads_of(@history, @diagnosis)
pub live reruns = reruns_of(@history, @diagnosis.failures)

pub fn replace(take opened: History, name: Text?) {
  @history = opened
  @file_name = name
  @edition += 1
}
