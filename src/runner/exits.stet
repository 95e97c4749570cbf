// What the runner records when a child ends, or when the run ends first.
part of runner

fn Runner.on_exit(edit self, worker: Size, ending: exec.RunResult, now: MonotonicTime) {
  // A held pass counts exactly if it began its line, or the child ended by itself with code 0.
  claim every id, before in old @schedule.histories {
    @schedule.histories[id].has_passed()
      == (before.has_passed()
        or old (@holds_pass(worker, id)
          and (@watches[worker].pass?.message.begins_line == true
            or (@watches[worker].stop is none and ending.status is :exited(0)))))
  }

  // Losing a child costs one attempt of the test that it had begun, and none of any other.
  claim every id, before in old @schedule.histories {
    @schedule.histories[id].attempts.size
      == before.attempts.size + Int(old @schedule.open_test(worker) == id)
  }

  // A teardown fails exactly if the child was dismissed, passed every test, and ended badly.
  claim @failed_teardowns.size
    == old @failed_teardowns.size + Int(
      old (@schedule.child_of(worker) is :leaving
        and not @schedule.has_failure(worker)
        and (@schedule.open_test(worker) is none
          or @watches[worker].pass?.message.begins_line == true)
        and (@watches[worker].stop is not none or ending.status is not :exited(0)))
    )

  claim @failed_teardowns.size == old @failed_teardowns.size + Runner.add_failed_teardown.calls.size

  stop = @watches[worker].stop.take()
  is_clean_exit = stop is none and ending.status is :exited(0)
  Fault { outcome, reason } = fault_of(stop, ending.status)
  if is_clean_exit or @watches[worker].has_plain_pass() { @confirm_pass(worker) }
  output = @watches[worker].take_last_output()
  if @schedule.open_test(worker) is not none {
    time = max(@watches[worker].elapsed(now) - leftovers.known_wait(ending), 0s)
    @schedule.finish(worker, Attempt { outcome, time, reason, output })
  } else if @schedule.child_of(worker) is :starting(id) | :offered(id) {
    warn("before it began {@name_of(id)}, a child {reason}", output)
  } else if not is_clean_exit {
    warn("after its last test, a child {reason}", output)

    // Many frameworks exit with 1 because a test failed, which is no fault of the teardown.
    if @schedule.child_of(worker) is :leaving and not @schedule.has_failure(worker) {
      @add_failed_teardown(reason, output)
    }
  }

  @end_child(worker)
}

// Runner's claims are much quicker to prove here than at the end of `on_exit`.
fn Runner.end_child(edit self, worker: Size) {
  proved require worker < @watches.size
    and @watches[worker].stop is none
    and @watches[worker].pass is none
  claim every id, before in old @schedule.histories {
    @schedule.histories[id].attempts.size == before.attempts.size
      and @schedule.histories[id].has_passed() == before.has_passed()
  }

  @schedule.end_child(worker)
}

// This is a function of its own so that `run`'s claim can name it.
fn Runner.add_failed_teardown(edit self, reason: Str, output: Str) {
  @failed_teardowns.push(FailedTeardown { reason, output })
}

// What to blame if a child has ended too soon, or badly.
fn fault_of(stop: Stop?, status: exec.ExitStatus) -> Fault {
  match stop {
    some(:fault(fault)) => fault
    some(:interrupt) => panic("no end counts after an interrupt")
    none => Fault { outcome: :crashed, reason: describe(status) }
  }
}

// Finishes the sentence "The child …".
fn describe(status: exec.ExitStatus) -> Text {
  match status {
    :exited(code) => "exited with code {code}"
    :killed(signal) => "was killed by signal {signal}"
    :not_runnable => "couldn't be run"
    :failed(cause) => "couldn't be started: {cause}"
    :needs_terminal => "tried to use the terminal"
    :timed_out | :too_large | :canceled => "was stopped"
  }
}

// A test that's cut short here has done nothing wrong, so no attempt is recorded for it.
fn Runner.stop_all(edit self) {
  claim if not old @schedule.has_children() { @schedule.histories == old @schedule.histories }
  claim @schedule.starts == old @schedule.starts

  @children.stop_all()
  for worker in 0..@watches.size {
    if @watches[worker].has_plain_pass() { @confirm_pass(worker) }
    if @schedule.open_test(worker) is some(id) {
      warn("interrupted during {@name_of(id)}", @watches[worker].take_last_output())
    }
  }
}
