// The signals that end a run early. One cancels the run, but only once that's been noticed, and by
// then the same hand may have killed the children. So the runner can also ask if one has been sent.
import sockets { Signals }
import tasks
import unix { SignalKind }

const kinds: List<SignalKind> = [:int, :term, :hup]

// After a signal, this is ample time to stop the children, save the durations and print the report.
const shutdown_time = 30s

pub type Interrupts {
  level: Int?,  // There's none if signals can't be caught.
  was_sent: Bool = false,
}

// Runs `work`, which a signal cancels. Returns its result, and the signal if there was one.
pub fn catch_during<R>(work: fn(Interrupts) -> R) -> (R, SignalKind?) {
  sockets.until_signal(kinds, shutdown_time, () => {
    // A queue from `receive_signals` would also get those that were ignored at startup.
    :held(level, _) =
      Signals.catch(kinds, false, shutdown_time.ms()) else return work(Interrupts { level: none })
    outcome = work(Interrupts { level })
    _ = Signals.release(level, false)
    outcome
  })
}

// Whether the run has been canceled, or `ask` has found that it's about to be.
pub fn Interrupts.have_come(self) -> Bool { @was_sent or tasks.is_canceled() }

// Whether one has been sent by now. This takes a system call.
pub fn Interrupts.ask(edit self) -> Bool {
  if @level is some(level) and Signals.received(level, 0) is :ok(_) { @was_sent = true }
  @have_come()
}
