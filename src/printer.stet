// Prints during a run, in a task of its own. If the runner waited for a slow reader, such as a
// pager, that would count in the times of the tests. So whatever is unread waits here, in memory.
import io
import tasks

const changed = tasks.Notify.new()

type Spool {
  waiting: Text = "",
  is_idle: Bool = true,  // Nothing is waiting, or being written.
  is_closed: Bool = false,
  failure: io.Error? = none,
}

shared port Outbox = Spool { add, next, give_up, close, has_work, has_caught_up, check }

default Outbox = Spool {}

fn Spool.add(edit self, text: Str) {
  if @failure is not none { return }  // Or a disk that had room again would get a gap.
  @waiting.add(text)
  @is_idle = false
  changed.wake_all()
}

// Takes all that's waiting. Whatever was taken before has been written by now.
fn Spool.next(edit self) -> Text? {
  if not @waiting.is_empty() { return replace(edit @waiting, "") }
  @is_idle = true
  changed.wake_all()
  none
}

fn Spool.give_up(edit self, take failure: io.Error) {
  @failure = failure
  @waiting.clear()
}

fn Spool.close(edit self) {
  @is_closed = true
  changed.wake_all()
}

fn Spool.has_work(self) -> Bool { not @is_idle or @is_closed }

fn Spool.has_caught_up(self) -> Bool { @is_idle }

fn Spool.check(self) fails io.Error {
  if @failure is some(failure) { fail failure }
}

// Runs `work`, which may call `print`, and writes out what it prints. A cancel loses none of that.
pub fn run_beside<R>(work: fn() -> R) -> R {
  (outcome, _) = tasks.all(
    () => {
      done = work()
      Outbox.close()
      done
    },
    () => tasks.uncanceled(forever, write_until_closed),
  )

  outcome
}

fn write_until_closed() {
  while changed.wait_until(() => Outbox.has_work()) and not Outbox.has_caught_up() {
    while Outbox.next() is some(text) {
      io.write_stdout(text) catch e { Outbox.give_up(e) }
    }
  }
}

// Sends the text to standard output, and never waits for its reader.
pub fn print(text: Str) { Outbox.add(text) }

// Waits until all that was printed has been written, and fails if any of it couldn't be.
pub fn flush() {
  _ = tasks.uncanceled(forever, () => changed.wait_until(() => Outbox.has_caught_up()))
  Outbox.check()
}
