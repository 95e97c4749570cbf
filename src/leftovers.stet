// A child's leftovers are the processes that it started and left running. Once it has ended by
// itself they have half a second to finish, since one may be a filter, such as tee, that still
// holds its last messages. Then they're killed, or they'd be in the way of a retry.
//
// The child's end is only reported after that, so the wait has to be kept out of its timeout and
// its test's time.
import exec { Exec }
import unix { Machine }

const wait = 500ms

// Ample time for the leftovers to be killed, and for the end to be reported.
const margin = 2s

// Starting a child in this kind of group is what makes the wait happen.
pub const group: exec.ProcessGroup = :tree(wait)

// The time to add when a child's timeout runs out, if the child may have ended and only the wait be
// left. There's still a limit, in case it hasn't really ended.
pub fn extra_time(child: exec.ChildId?) -> Duration? {
  if is_known_to_be_running(child) { none } else { wait + margin }
}

// If the system can't say, as for lack of a file descriptor, this is false.
fn is_known_to_be_running(child: exec.ChildId?) -> Bool {
  pid = Exec.pid(child else return false)
  pid > 0 and Machine.process(pid) is not :failed(_)
}

// How long ago the child itself ended, which is only known if its leftovers had to be killed.
pub fn known_wait(ending: exec.RunResult) -> Duration {
  if ending.status is :exited(_) | :killed(_) and not ending.complete { wait } else { 0s }
}
