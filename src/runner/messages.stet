// What the runner does with a child's messages.
part of runner

fn Runner.on_output(edit self, worker: Size, chunk: [u8], now: MonotonicTime) {
  @watches[worker].transcript.add(chunk)

  // Once a child is being stopped, whatever it says is only output.
  while @watches[worker].stop is none {
    message =
      @watches[worker].transcript.next_message(name => @schedule.is_with(worker, name)) else break
    if message.kind is :failed and @interrupts.were_sent() {
      // The interrupt may be why it failed, so this is no attempt. But nor has the test passed.
      @watches[worker].output_before_stop = @watches[worker].overturn_pass(message.output)
      @stop(worker, :interrupt)
    } else {
      @on_message(worker, message, now)
    }
  }
}

fn Runner.on_message(edit self, worker: Size, message: Message, now: MonotonicTime) {
  // A result for the open test is always taken. A failure is, even if a pass came before it.
  claim if old @schedule.open_test(worker) is some(id) and message.test_name == @name_of(id) {
    match message.kind {
      :passed => @holds_pass(worker, id)
      :failed => @schedule.histories[id].attempts.last()?.outcome == :failed
        and @schedule.open_test(worker) is none
      :started => true
    }
  }

  // A test passes exactly when its child, whose last word on it was a pass, begins the next.
  claim every id, before in old @schedule.histories {
    @schedule.histories[id].has_passed()
      == (before.has_passed()
        or (old @holds_pass(worker, id) and @schedule.child_of(worker) is :running(_)))
  }

  @heard = proof_only(@heard + [message])
  names_open_test =
    @schedule.open_test(worker) is some(open) and message.test_name == @name_of(open)
  match (@schedule.child_of(worker), message.kind) {
    (:starting(id) | :offered(id), :started) if message.test_name == @name_of(id) => {
      @confirm_pass(worker)
      @schedule.begin(worker)
      @timeouts.note_progress(worker)
      @watches[worker].began = now
    }
    (child, :passed) if names_open_test => {
      if child is :running(_) { @schedule.hold_pass(worker) }
      edit watch = @watches[worker]
      output = watch.overturn_pass(message.output)
      watch.pass = HeldPass { message: Message { ..message, output }, time: watch.elapsed(now) }
    }
    (_, :failed) if names_open_test => {
      output = @watches[worker].overturn_pass(message.output)
      time = @watches[worker].elapsed(now)
      @schedule.finish(worker, Attempt { outcome: :failed, time, output })
    }
    else => {
      reason = "said \"{message.kind.word} {message.test_name}\" out of turn"
      @watches[worker].output_before_stop = message.output
      @stop(worker, :fault(Fault { outcome: :crashed, reason }))
    }
  }
}

// Records any pass that's held as the attempt of the worker's open test.
fn Runner.confirm_pass(edit self, worker: Size) {
  held = @watches[worker].pass.take() else return
  id = @schedule.open_test(worker) else panic("a held pass is an open test's")
  output = if @schedule.histories[id].has_run() { held.message.output } else { "" }
  @schedule.finish(worker, Attempt { outcome: :passed, time: held.time, output })
}
