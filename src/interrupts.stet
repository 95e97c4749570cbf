// The signals that end a run early. One cancels the run, but only once that's been noticed, and by
// then the same hand may have killed the children. So the runner can also ask if one has been sent.
import sockets { Signals }
import tasks
import unix { SignalKind }

const kinds: List<SignalKind> = [:int, :term, :hup]

// After a signal, this is ample time to stop the children, save the durations and print the report.
const shutdown_time = 30s

pub type Interrupts {
  level: Int?,              // There's none if signals can't be caught.
  was_found: Bool = false,  // By `were_sent`.
}

// Runs `work`, which a signal cancels. Returns its result, and the signal if there was one.
pub fn catch_during<R>(work: fn(Interrupts) -> R) -> (R, SignalKind?) {
  sockets.until_signal(kinds, shutdown_time, () => {
    // A queue from `receive_signals` would also get those that were ignored at startup.
    :held(level, _) =
      Signals.catch(kinds, false, shutdown_time.ms()) else return work(Interrupts { level: none })
    outcome = work(Interrupts { level })
    _ = Signals.release(level, false)
    outcome
  })
}

// Whether the runner already knows of one, since the run has been canceled or `were_sent` has found
// one. This costs nothing, but may miss one that has just been sent.
pub fn Interrupts.were_noticed(self) -> Bool { @was_found or tasks.is_canceled() }

// Whether one has been sent by now, noticed or not. This takes a system call.
pub fn Interrupts.were_sent(edit self) -> Bool {
  if @level is some(level) and Signals.received(level, 0) is :ok(_) { @was_found = true }
  @were_noticed()
}
