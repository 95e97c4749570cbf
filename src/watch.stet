// What the runner has heard from one worker's child, and has yet to record.
import ./progress { Message, Transcript }
import ./results { Outcome }

// What went wrong with a child. `outcome` goes to the test that's open, if any.
pub data Fault { outcome: Outcome, reason: Text } where outcome is :crashed | :hung

// Why the runner is stopping a child.
pub type Stop = fault(Fault) | interrupt

// A test can print a line that looks like its own pass. So a pass is held, and only counts once
// the child has begun another test or has ended, without saying that this one failed.
pub data HeldPass { message: Message, time: Duration }

pub data Watch {
  transcript: Transcript,
  began: MonotonicTime,  // When it began its latest test.
  pass: HeldPass? = none,
  stop: Stop? = none,
  output_before_stop: Text = "",  // What came with the message that it's being stopped for.
}

pub fn Watch.elapsed(self, now: MonotonicTime) -> Duration { (now - @began).round_down(1ms) }

// A pass that follows other text on its line could be a test's log, and the crash after it that
// test's own. So only one that begins its line outlasts a child that ends badly.
pub fn Watch.has_plain_pass(self) -> Bool { @pass is some(held) and held.message.begins_line }

// Takes any held pass to have been the test's output, and returns that with what came later.
pub fn Watch.overturn_pass(edit self, later_output: Str) -> Text {
  held = @pass.take() else return later_output
  progress.join_output(held.message.as_output(), later_output)
}

// Takes all that a child which is gone has printed since its last message that counted. So if a
// held pass is to count, confirm it first.
pub fn Watch.take_last_output(edit self) -> Text {
  claim @pass is none and @stop == old @stop

  rest = progress.join_output(replace(edit @output_before_stop, ""), @transcript.take_rest())
  @overturn_pass(rest)
}
