// Carries out a schedule with real children. One loop owns them all, and waits for all at once.
import children { Children }
import exec
import io
import printf
import system
import tasks
import ./backlog { TestId }
import ./interrupts { Interrupts }
import ./leftovers
import ./live { has_only_shown_done, has_shown_all_done }
import ./progress { Message, Transcript }
import ./results { Attempt, FailedTeardown, Run }
import ./schedule { Schedule }
import ./starts { lone_children_in_a_row, max_abandoned }
import ./timeouts { Timeouts }
import ./watch { Fault, HeldPass, Stop, Watch }

part runner/messages, runner/exits

// How long a child has between SIGTERM and SIGKILL, to clean up or to print where it's stuck.
const grace = 2s

// The wait after a lone child that began no test, so that a short outage can pass.
const lone_child_pause = 500ms

type Runner {
  schedule: Schedule,
  command: Command,
  interrupts: Interrupts,
  timeouts: Timeouts,
  children: Children<Size>,  // By worker.
  watches: List<Watch>,      // By worker.
  failed_teardowns: List<FailedTeardown> = [],
  heard: ProofOnly<List<Message>> = proof_only([]),  // Every message that a child has printed.
}
  // No test has passed unless a child said so.
  claim every history in @schedule.histories {
    not history.has_passed() or has_pass_for(@heard, history.name)
  }
  claim @watches.size == @schedule.worker_count()
  claim every worker, watch in @watches {
    watch.stop is none or @schedule.child_of(worker) is not :absent
  }
  claim every worker, watch in @watches {
    watch.pass is none
      or (@schedule.child_of(worker) is not :running(_)
        and @schedule.open_test(worker) is some(id)
        and 0 <= id < @schedule.histories.size
        and has_pass_for(@heard, @schedule.histories[id].name))
  }
  claim every method {
    results.are_same_tests(@schedule.histories, old @schedule.histories)
      and @schedule.retries == old @schedule.retries
  }
  claim every method { @schedule.keeps_done_tests(old @schedule) }
  // Only a child's end changes the failed teardowns, so stopping for an interrupt adds none.
  claim every method except [await_news, on_exit, add_failed_teardown] {
    @failed_teardowns == old @failed_teardowns
  }

spec fn has_pass_for(messages: [Message], name: Text) -> Bool {
  any message in messages { message.kind is :passed and message.test_name == name }
}

// Whether the worker holds a pass for this test.
spec fn Runner.holds_pass(self, worker: Size, id: Int) -> Bool {
  @watches[worker].pass is not none and @schedule.open_test(worker) == id
}

// Runs tests until none is left that a worker will take, or there is an interrupt. A child gets
// `timeout` to begin a test, as long again to finish it, and as long to exit once it's dismissed.
// A live run gives each test's entry to the printer.
pub fn run(
  take schedule: Schedule,
  command: Command,
  timeout: Duration,
  interrupts: Interrupts,
  is_live: Bool,
) -> Run {
  require schedule.histories.all(history => not history.has_run())

  // Even if the run is canceled, every test comes back.
  claim results.are_same_tests(result.histories, (old schedule).histories)

  // Unless it's canceled, it goes on until each test has passed, used its retries or been
  // abandoned, or ten lone children in a row have begun none.
  claim if not Interrupts.were_noticed returned true {
    result.abandoned.size == lone_children_in_a_row() or every id, history in result.histories {
      not history.is_due((old schedule).retries) or result.abandoned.has(id)
    }
  }

  // No failed teardown is dropped on the way out.
  claim result.failed_teardowns.size == Runner.add_failed_teardown.calls.size

  // A live run shows each test once, just as it is when the run is over. Any other shows none.
  claim every id in 0..result.histories.size { live.show(id, _).calls.size == Int(is_live) }
  claim every live.show(id, history) returned _ {
    id < result.histories.size and history == result.histories[id]
  }

  // It never waits for the children while a test that's done has yet to be shown.
  claim before Runner.await_news(waiting) { not is_live or has_shown_all_done(waiting.schedule) }
  claim before Runner.pause(waiting) { not is_live or has_shown_all_done(waiting.schedule) }
  claim before Runner.stop_all(waiting) { not is_live or has_shown_all_done(waiting.schedule) }

  proof live.none_is_done_at_first(schedule)
  longest_name = schedule.histories.map(history => history.name.size).max()
    else return Run { histories: [] }
  now = Clock.monotonic()
  watch = Watch { transcript: Transcript(longest_name), began: now }
  watches = List.filled(schedule.worker_count(), watch)
  var runner = Runner {
    schedule,
    command,
    interrupts,
    timeouts: Timeouts(timeout, watches.size, now),
    children: Children<Size>.new(system.no_limit),
    watches,
  }

  var shown = 0  // How many of the tests that are done.
  while not runner.interrupts.were_noticed() {
    invariant shown == if is_live { runner.schedule.done.size } else { 0 }
    invariant every id in 0..runner.schedule.histories.size {
      live.show(id, _).calls.size == runner.schedule.done[..shown].count(each => each == id)
    }

    invariant has_only_shown_done(runner.schedule)

    runner.give_orders()
    if not runner.schedule.has_children() { break }
    runner.await_news()
    if is_live { live.show_newly_done(runner.schedule, edit shown) }
    if runner.schedule.is_between_lone_children() { runner.pause() }
  }

  if runner.schedule.starts.has_stopped() {
    warn("stopped, since {max_abandoned} lone children in a row began no test", "")
  }

  runner.stop_all()
  if is_live {
    live.show_newly_done(runner.schedule, edit shown)
    live.show_unfinished(runner.schedule)
  }

  Run {
    histories: runner.schedule.histories,
    failed_teardowns: runner.failed_teardowns,
    abandoned: runner.schedule.starts.abandoned,
  }
}

fn Runner.give_orders(edit self) {
  // No worker sits idle while a waiting test could be sent to it, unless it has given up.
  claim every worker in 0..@schedule.worker_count() { @schedule.is_occupied(worker) }

  // Most workers may be waiting for one resource, and it would be slow for each to look for a test.
  has_free_test = @schedule.has_free_test()
  for worker in 0..@watches.size {
    invariant every other in 0..@schedule.worker_count() {
      if other < worker or not has_free_test { @schedule.is_occupied(other) }
    }

    if @watches[worker].stop is not none { continue }
    if not has_free_test and @schedule.child_of(worker) is :absent { continue }
    order = @schedule.next_order(worker) else continue
    match order {
      :start_child(id) => {
        @start_child(worker)
        @send(worker, id)
      }
      :send(id) => @send(worker, id)
      :dismiss => @children.close(worker)
    }

    @timeouts.note_progress(worker)
  }
}

fn Runner.start_child(edit self, worker: Size) {
  options = exec.Start {
    input: :pipe,
    output: :pipe,
    error: :same_as_output,  // One pipe keeps a test's errors in order with the messages.
    group: leftovers.group,
    env: [exec.Variable { name: "TESTDEAL_WORKER", value: "{worker + 1}" }],
  }

  if not @children.add(worker, exec.start(@command, options), stop: exec.StopOptions { grace }) {
    panic("a worker has one child at a time")
  }

  @timeouts.note_new_child(worker)
}

fn Runner.send(edit self, worker: Size, id: TestId) {
  // If the child has stopped reading, it never begins the test, which goes back in line.
  _ = @children.send(worker, "{@name_of(id)}\n")
}

// Whether the worker has a child that could hang.
fn Runner.is_timed(self, worker: Size) -> Bool {
  @schedule.child_of(worker) is not :absent and @watches[worker].stop is none
}

fn Runner.await_news(edit self) {
  claim @failed_teardowns.size == old @failed_teardowns.size + Runner.add_failed_teardown.calls.size

  // A child's end only counts if, once that had been seen, there was still no interrupt.
  claim before Runner.on_exit(_, _, _, _) { last Interrupts.were_sent returned false }
  claim before Interrupts.were_sent(_) { Children.wait called }

  patience = @timeouts.time_to_next_tick(worker => @is_timed(worker))
  tasks.limit_waits(patience, () => @children.wait())

  now = Clock.monotonic()
  @timeouts.tick(now)
  while @children.next() is some(event) {
    match event {
      :output(worker, chunk) => @on_output(worker, chunk, now)
      :exited(worker, ending) => if not @interrupts.were_sent() { @on_exit(worker, ending, now) }
      :error(_, _) | :writable(_) => panic("there's no pipe for errors, and no limit on input")
    }
  }

  @stop_hung_children()
}

fn Runner.stop_hung_children(edit self) {
  for worker in 0..@watches.size {
    if not @is_timed(worker) or not @timeouts.has_run_out(worker) { continue }
    if @timeouts.extend(worker, @children.child(worker)) { continue }
    reason = "made no progress for {@timeouts.limit}"
    @stop(worker, :fault(Fault { outcome: :hung, reason }))
  }
}

// There's no child to listen to meanwhile. An interrupt ends this at once.
fn Runner.pause(edit self) {
  _ = tasks.sleep(lone_child_pause)
  @timeouts.tick(Clock.monotonic())  // Or the pause would count toward the next child's timeout.
}

fn Runner.stop(edit self, worker: Size, take why: Stop) {
  require @schedule.child_of(worker) is not :absent

  @watches[worker].stop = why
  @children.stop(worker)
}

fn Runner.name_of(self, id: TestId) -> Str { @schedule.histories[id].name }

// Tells of trouble that's no test's fault, and so has no place in a test's entry.
fn warn(message: Str, output: Str) {
  io.print_error("testdeal: {printf.replace_control_chars(message)}")
  for line in output.lines() { io.print_error("    | {line}") }
}
