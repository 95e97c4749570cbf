// Prints during a run, in a task of its own. If the runner waited for a slow reader, such as a
// pager, that would count in the times of the tests. So whatever is unread waits here, in memory.
import exec { Exec }
import io
import net { ConnId, Net }
import tasks
import unix { Stderr }

const changed = tasks.Notify.new()

type Piece = output(Text) | warning(List<u8>)

type Spool {
  waiting: Deque<Piece> = Deque(),
  is_idle: Bool = true,  // Nothing is waiting, or being written.
  is_closed: Bool = false,
  failure: io.Error? = none,
}

shared port Outbox = Spool { add, next, give_up, close, has_work, has_caught_up, check }

default Outbox = Spool {}

fn Spool.add(edit self, take piece: Piece) {
  @waiting.push_back(piece)
  @is_idle = false
  changed.wake_all()
}

// Takes the next piece to write. Whatever was taken before has been written by now.
fn Spool.next(edit self) -> Piece? {
  while @waiting.pop_front() is some(piece) {
    // No output follows a failure, or a disk that had room again would get a report with a gap.
    if @failure is none or piece is :warning(_) { return piece }
  }

  @is_idle = true
  changed.wake_all()
  none
}

fn Spool.give_up(edit self, take failure: io.Error) { @failure = failure }

fn Spool.close(edit self) {
  @is_closed = true
  changed.wake_all()
}

fn Spool.has_work(self) -> Bool { not @is_idle or @is_closed }

fn Spool.has_caught_up(self) -> Bool { @is_idle }

fn Spool.check(self) fails io.Error {
  if @failure is some(failure) { fail failure }
}

// After `2>&1`, a warning that didn't wait its turn could land inside an entry, or hold up the
// runner on a pipe that the entries had filled.
pub data SpooledErrors {}

pub SpooledErrors is Stderr {
  fn write(self, bytes: [u8]) -> Stderr.write {
    Outbox.add(:warning(bytes))
    :done
  }
}

// Runs `work`, and writes out what it gives to `print` or to SpooledErrors, in order. A cancel
// loses none of that.
pub fn run_beside<R>(work: fn() -> R) -> R {
  (outcome, _) = tasks.all(
    () => {
      done = work()
      Outbox.close()
      done
    },
    () => tasks.uncanceled(forever, write_until_closed),
  )

  outcome
}

fn write_until_closed() {
  var errors: ConnId? = none
  while changed.wait_until(() => Outbox.has_work()) and not Outbox.has_caught_up() {
    while Outbox.next() is some(piece) {
      match piece {
        :output(text) => io.write_stdout(text) catch e { Outbox.give_up(e) }
        :warning(bytes) => write_warning(edit errors, bytes)
      }

      _ = tasks.yield_now()  // Working off a long backlog mustn't hold up the runner either.
    }
  }
}

// Writing without blocking takes a file descriptor, and the children may have used them all. If a
// warning can't be written, there's nowhere to say so.
fn write_warning(edit errors: ConnId?, bytes: [u8]) {
  if errors is none and Exec.standard_stream(:error) is :ok(opened) { errors = opened }
  if errors is some(stream) { _ = Net.write(stream, bytes) } else { _ = Stderr.write(bytes) }
}

// Sends the text to standard output, and never waits for its reader.
pub fn print(text: Str) { Outbox.add(:output(text)) }

// Waits until nothing is left to write.
pub fn catch_up() {
  _ = tasks.uncanceled(forever, () => changed.wait_until(() => Outbox.has_caught_up()))
}

// Catches up, and fails if any of the output couldn't be written.
pub fn flush() {
  catch_up()
  Outbox.check()
}
