// The results that are open, and all that follows from them.
import ./diagnosis { diagnose }
import ./reruns { reruns_of }
import ./sample { sample_history }
import ./threads { threads_of }

pub var history = sample_history()

pub live diagnosis = diagnose(@history)
pub live threads = threads_of(@history, @diagnosis)
pub live reruns = reruns_of(@history, @diagnosis.failures)
