// When a worker's child counts as hung.
import exec
import ./leftovers
import ./listening { ListeningClock }

data Timer {
  since: Duration = 0s,          // When the child last made progress, by the listening clock.
  extra_time: Duration? = none,  // For its leftovers. A child is only given this once.
}

pub type Timeouts {
  pub readonly limit: Duration,
  clock: ListeningClock,
  timers: List<Timer>,  // By worker.
}

pub fn Timeouts.new(limit: Duration, worker_count: Size, now: MonotonicTime) -> Timeouts {
  Timeouts { limit, clock: ListeningClock(limit, now), timers: List.filled(worker_count, Timer {}) }
}

pub fn Timeouts.tick(edit self, now: MonotonicTime) { @clock.tick(now) }

pub fn Timeouts.note_new_child(edit self, worker: Size) {
  @timers[worker] = Timer { since: @clock.time }
}

// The child has been given an order, or has begun a test. Output alone is no progress.
pub fn Timeouts.note_progress(edit self, worker: Size) { @timers[worker].since = @clock.time }

fn Timeouts.time_left(self, worker: Size) -> Duration {
  timer = @timers[worker]
  @limit + (timer.extra_time else 0s) - (@clock.time - timer.since)
}

// How long the runner may wait for news. `is_timed` says which workers' children could hang.
pub fn Timeouts.time_to_next_tick(self, is_timed: fn(Size) -> Bool) -> Duration {
  var shortest = @clock.interval
  for worker in 0..@timers.size {
    if is_timed(worker) { shortest = min(shortest, @time_left(worker)) }
  }

  max(shortest, 0s)
}

pub fn Timeouts.has_run_out(self, worker: Size) -> Bool { @time_left(worker) <= 0s }

// Gives a child whose time has run out some more, if that's needed for its leftovers. If this
// returns false, the child has hung.
pub fn Timeouts.extend(edit self, worker: Size, child: exec.ChildId?) -> Bool {
  edit timer = @timers[worker]
  if timer.extra_time is not none { return false }
  timer.extra_time = leftovers.extra_time(child)
  timer.extra_time is not none
}
