// The clock for timeouts. A child blocks when nobody reads its output, so this leaves out the time
// in which the runner is held up, as by Ctrl-Z or by a pager on its errors.

pub type ListeningClock {
  pub readonly time: Duration = 0s,
  // A runner that's listening ticks at least this often.
  pub readonly interval: Duration,
  last_tick: MonotonicTime,
}

pub fn ListeningClock.new(timeout: Duration, now: MonotonicTime) -> ListeningClock {
  ListeningClock { interval: min(max(timeout / 20, 1ms), 500ms), last_tick: now }
}

pub fn ListeningClock.tick(edit self, now: MonotonicTime) {
  // Every tick is a little late, so only a gap of over two intervals is taken for a hold-up.
  @time += min(now - @last_tick, @interval * 2)
  @last_tick = now
}

test "a hold-up counts for a tenth of the timeout, or a second if that's less" {
  (timeout, charge) = each((4s, 400ms), (10m, 1s))
  start = Clock.monotonic()
  var clock = ListeningClock(timeout, start)
  clock.tick(start + 250ms)
  expect clock.time == 250ms
  clock.tick(start + 1h)
  expect clock.time == 250ms + charge
}
