// Decides what each worker does next, and which test pays when a child is lost. A worker has one
// child process at a time, and a child is told of one test at a time. So the rest of its batch can
// go to another worker at any moment, with no risk that both run the same test.
import ./backlog { Backlog, TestId }
import ./holdings { Holdings, unheld_resource_is_free }
import ./resources { Needs, Resource }
import ./results { Attempt, History }
import ./starts { Starts, false_starts_per_worker, lone_children_in_a_row, lone_worker }

pub data Test { name: Text, expected_time: Duration }

pub type ChildState =
  | absent
  | starting(TestId)  // A new child has yet to begin its first test.
  | offered(TestId)   // It has yet to begin a later test.
  | running(TestId)
  | ready    // It has finished a test, and can take another.
  | spent    // It has finished a retry, which gets a child to itself.
  | leaving  // It has been told that there are no more tests.

pub type Order = start_child(TestId) | send(TestId) | dismiss

data Worker {
  child: ChildState = :absent,
  unconfirmed: TestId? = none,  // The test before, if its pass is still held.
  to_retry: List<TestId> = [],  // They failed in this child, and go back in line when it ends.
  has_failure: Bool = false,    // A test failed in this child, whether or not it's owed a retry.
}

pub type Schedule {
  pub readonly histories: List<History>,  // By test.
  pub readonly retries: Size,
  // The tests that have passed or used their retries, in the order in which they did.
  pub readonly done: List<TestId> = [],
  backlog: Backlog,
  holdings: Holdings,
  pub readonly starts: Starts,
  workers: List<Worker>,
}
  claim @starts.worker_count() == @backlog.batch_count() == @workers.size
  claim every worker in @workers {
    worker.unconfirmed is none or worker.child is :offered(_) | :ready | :spent | :leaving
  }
  claim every worker in @workers { worker.to_retry.is_empty() or worker.child is not :absent }
  claim every worker in @workers { not worker.has_failure or worker.child is not :absent }
  claim not @workers.is_empty()
  // A test that's owed a run is in exactly one place: in line, with a child, or abandoned. Any
  // other is in none.
  claim every id: Int {
    @backlog.copies(id) + holders(@workers, id) + @starts.abandoned.count(each => each == id)
      == Int(0 <= id < @histories.size and @histories[id].is_due(@retries))
  }
  claim every history in @histories { history.attempts.size <= 1 + @retries }
  claim every id: Int {
    @done.count(each => each == id)
      == Int(0 <= id < @histories.size and not @histories[id].is_due(@retries))
  }
  claim every method { @keeps_done_tests(old self) }
  // A worker that has given up only ever has a lone child, and then no other has a child. So a test
  // is never abandoned for lack of something that other children held.
  claim every at, worker in @workers {
    if @starts.has_given_up(at) and worker.child is not :absent {
      @starts.have_all_given_up and at == lone_worker and worker.child is :starting(_)
    }
  }
  // A test that's been missed three times is only ever with a lone child until it begins.
  claim every worker in @workers {
    if worker.child is :starting(id) | :offered(id) and @backlog.has_three_misses(id) {
      @starts.have_all_given_up
    }
  }
  // If only such tests are left, it's the lone children's turn.
  claim if is_time_for_set_aside(@backlog, @workers) { @starts.have_all_given_up }
  claim every method except [end_child] {
    every id: Int { @backlog.misses_of(id) == (old @backlog).misses_of(id) }
  }
  // Once the run has stopped, there's no child.
  claim if @has_ten_abandoned() {
    every worker in @workers { worker.child is :absent }
  }
  claim @holdings.worker_count() == @workers.size
  // A child holds all that its tests need, and a worker with no child holds nothing.
  claim every at, worker in @workers {
    every resource: Resource {
      if @holdings.holds(at, resource) {
        worker.child is not :absent
      } else {
        not is_using(worker, resource, @backlog.needs)
      }
    }
  }
  claim every method { identical(@backlog.needs, old @backlog.needs) }
  claim every method except [begin, end_child] { @starts == old @starts }
  // A test's result frees nothing, since its fixtures may still be up.
  claim every method except [next_order, begin, end_child] { @holdings == old @holdings }
  // No test is ever added, dropped or renamed.
  claim every method {
    results.are_same_tests(@histories, old @histories)
      and @retries == old @retries
      and @workers.size == old @workers.size
  }
  claim every method except [finish, end_child] {
    every each in 0..@workers.size { @has_failure(each) == old @has_failure(each) }
  }
  // Only a test that begins allows more children to be started.
  claim every method except [begin] {
    every each in 0..@workers.size { @starts_left(each) <= old @starts_left(each) }
  }
  // Every order and every event brings the end nearer, so there can't be endlessly many.
  claim every method except [next_order] { @distance_to_end() < old @distance_to_end() }

// Once a test is done, neither its place in that order nor anything about it changes.
pub spec fn Schedule.keeps_done_tests(self, earlier: Schedule) -> Bool {
  earlier.done.size <= @done.size
    and @done[..earlier.done.size] == earlier.done
    and @histories.size == earlier.histories.size
    and every id, before in earlier.histories {
      before.is_due(earlier.retries) or @histories[id] == before
    }
}

// Three counts that can't go below 0, compared in order: the attempts that may still be made, the
// false starts that may come before the next, and the steps until each child uses one of those.
pub spec fn Schedule.distance_to_end(self) -> (Int, Int, Int) {
  claim result.0 >= 0 and result.1 >= 0 and result.2 >= 0

  (
    @histories.sum(history => chances_left(history, @retries))
      + @workers.count(worker => not has_open_test(worker)),
    @starts.left_in_all(),
    @workers.sum(worker => steps_left(worker.child)),
  )
}

// An attempt counts twice, since it's both begun and finished.
spec fn chances_left(history: History, retries: Size) -> Int {
  2 * (1 + retries - history.attempts.size)
}

spec fn has_open_test(worker: Worker) -> Bool {
  worker.child is :running(_) or worker.unconfirmed is not none
}

spec fn steps_left(child: ChildState) -> Int {
  match child {
    :running(_) => 4
    :ready | :spent => 3
    :offered(_) | :leaving => 2
    :absent => 1
    :starting(_) => 0
  }
}

// How many more children the worker may start, if no test begins.
spec fn Schedule.starts_left(self, worker: Size) -> Int {
  @starts.left_for(worker) - Int(@workers[worker].child is :starting(_))
}

// Each lone child that begins no test abandons one, until a test begins. So this means that ten in
// a row have begun none.
pub spec fn Schedule.has_ten_abandoned(self) -> Bool {
  @starts.abandoned.size == lone_children_in_a_row()
}

spec fn holders(workers: [Worker], id: Int) -> Int {
  workers.count(
    worker => worker.child is :starting(held) | :offered(held) | :running(held) and held == id
  )
    + workers.count(worker => worker.unconfirmed == id)
    + workers.sum(worker => worker.to_retry.count(each => each == id))
}

// Whether the worker's child has been sent a test that needs the resource, and has yet to finish
// it.
spec fn is_using(worker: Worker, resource: Resource, needs: Needs) -> Bool {
  (worker.child is :starting(id) | :offered(id) | :running(id) and needs.of(id).has(resource))
    or (worker.unconfirmed is some(open) and needs.of(open).has(resource))
}

// However a schedule came about, the children whose tests need a resource are within its limit.
pub proof fn tests_never_clash(schedule: Schedule, resource: Resource) {
  claim schedule.workers.count(worker => is_using(worker, resource, schedule.backlog.needs))
    <= resource.limit
}

pub fn Schedule.new(
  tests: [Test],
  worker_count: Size,
  retries: Size,
  take needs: Needs = Needs {},
) -> Schedule {
  require worker_count > 0
  claim identical(result.backlog.needs, old needs)
  claim result.retries == retries and result.histories.size == tests.size
  claim every id, history in result.histories {
    history.name == tests[id].name and history.attempts.is_empty() and not history.is_bystander
  }

  claim result.starts.abandoned.is_empty()
  claim every worker in 0..worker_count {
    result.starts_left(worker)
      == false_starts_per_worker() + lone_children_in_a_row() * Int(worker == 0)
  }

  Schedule {
    histories: tests.map(listed => History(listed.name)),
    retries,
    backlog: Backlog.deal(tests.map(listed => listed.expected_time), worker_count, needs),
    holdings: Holdings(worker_count),
    starts: Starts(worker_count),
    workers: List.filled(worker_count, Worker {}),
  }
}

pub fn Schedule.worker_count(self) -> Size { @workers.size }

pub fn Schedule.child_of(self, worker: Size) -> ChildState { @workers[worker].child }

// The test that the worker's child has begun, and whose attempt has yet to be recorded.
pub fn Schedule.open_test(self, worker: Size) -> TestId? {
  if @child_of(worker) is :running(id) { id } else { @workers[worker].unconfirmed }
}

// Whether this is the name of the worker's open test, or of the one that its child has been sent.
pub fn Schedule.is_with(self, worker: Size, name: [u8]) -> Bool {
  (@open_test(worker) is some(open) and @histories[open].name.bytes == name)
    or (@child_of(worker) is :starting(sent) | :offered(sent)
      and @histories[sent].name.bytes == name)
}

// Whether an attempt in the worker's present child has ended without a pass.
pub fn Schedule.has_failure(self, worker: Size) -> Bool { @workers[worker].has_failure }

// Whether a lone child has ended without beginning its test, and another is about to start.
pub fn Schedule.is_between_lone_children(self) -> Bool {
  not @starts.abandoned.is_empty()
    and @child_of(lone_worker) is :absent
    and not @starts.has_stopped()
    and @has_free_test()
}

// Whether a new child could be sent any test.
pub fn Schedule.has_free_test(self) -> Bool {
  claim result or every worker in 0..@worker_count() { @is_occupied(worker) }

  @backlog.has_free_test(@holdings) or (@backlog.has_set_aside() and @starts.have_all_given_up)
}

// Whether the worker has a child, or a reason to have none.
pub spec fn Schedule.is_occupied(self, worker: Size) -> Bool {
  @workers[worker].child is not :absent
    or (@backlog.has_nothing_for(worker, @holdings)
      and not (@backlog.has_set_aside() and @starts.have_all_given_up))
    or (if @starts.have_all_given_up { worker > 0 } else { @starts.has_used_its_starts(worker) })
    or @has_ten_abandoned()
}

pub fn Schedule.has_children(self) -> Bool {
  claim result == any worker in 0..@worker_count() { @child_of(worker) is not :absent }

  // If every worker has asked for work and none has a child, only a stop leaves tests behind.
  claim if not result and every worker in 0..@worker_count() { @is_occupied(worker) } {
    @has_ten_abandoned() or every id, history in @histories {
      not history.is_due(@retries) or @starts.abandoned.has(id)
    }
  }

  // There's no deadlock, since only a child can hold a resource.
  prove every resource: Resource {
    if @holdings.is_full(resource) { @workers.any(worker => worker.child is not :absent) }
  } by {
    unheld_resource_is_free(@holdings, resource)
  }

  @workers.any(worker => worker.child is not :absent)
}

// Returns what the worker has to do now, if anything, and takes it as done.
pub fn Schedule.next_order(edit self, worker: Size) -> Order? {
  claim @histories == old @histories and @retries == old @retries

  claim if result is none {
    @distance_to_end() == old @distance_to_end()
  } else {
    @distance_to_end() < old @distance_to_end()
  }

  // The test that's handed out is the one that the child is then known to hold.
  claim if result is some(:start_child(id)) {
    old @child_of(worker) == :absent and @child_of(worker) == :starting(id)
  }

  // A child takes all of a test's resources as it's sent the name. No order frees any.
  claim every each in 0..@worker_count() {
    every resource: Resource {
      @holdings.holds(each, resource)
        == (old @holdings.holds(each, resource)
          or (each == worker
            and result is some(:start_child(id) | :send(id))
            and @backlog.needs.of(id).has(resource)))
    }
  }

  // Each child uses up one of the worker's starts, and there's no child without one.
  claim if result is some(:start_child(_)) {
    @starts_left(worker) == old @starts_left(worker) - 1 and @starts_left(worker) >= 0
  }

  // After three misses, a test only goes to a new child, with no other running, and when no test
  // with fewer misses is waiting.
  claim if result is some(:start_child(id) | :send(id)) and @backlog.has_three_misses(id) {
    (every each in 0..@worker_count() { old @child_of(each) is :absent }) and every other: Int {
      @backlog.copies(other) == 0 or @backlog.has_three_misses(other)
    }
  }

  // A retry never follows another test in its child.
  claim if result is some(:send(id)) {
    @histories[id].attempts.is_empty()
      and old @child_of(worker) == :ready
      and @child_of(worker) == :offered(id)
  }

  // A worker is only left with no child if it has given up, or no waiting test could be sent to it.
  claim @child_of(worker) is not :ready | :spent
  claim if @child_of(worker) is :absent {
    @starts.have_all_given_up
      or @starts.has_used_its_starts(worker)
      or @backlog.has_nothing_for(worker, @holdings)
  }

  claim @is_occupied(worker)
  claim every other in 0..@worker_count() {
    if old @is_occupied(other) { @is_occupied(other) }
  }

  claim every other in 0..@worker_count() {
    other == worker or @child_of(other) == old @child_of(other)
  }

  match @child_of(worker) {
    :absent => {
      if not @starts.may_start_child(worker) { return none }
      prove if @starts.have_all_given_up {
        every each in @workers { each.child is :absent }
      }

      prove every resource: Resource {
        if @starts.have_all_given_up { not @holdings.is_full(resource) }
      } by {
        unheld_resource_is_free(@holdings, resource)
      }

      id = try @backlog.take_next(worker, @holdings, @starts.next_child())
      @holdings.acquire(worker, @backlog.needs.of(id))
      @workers[worker].child = :starting(id)
      return :start_child(id)
    }
    :ready if not @workers[worker].to_retry.is_empty() => {}
    :ready => if @backlog.take_next(worker, @holdings, :ordinary_child) is some(id) {
      if not @histories[id].has_run() {
        @holdings.acquire(worker, @backlog.needs.of(id))
        @workers[worker].child = :offered(id)
        return :send(id)
      }

      @backlog.put_first_or_set_aside(worker, id)  // A retry has to wait for a new child.
    }
    :spent => {}
    :starting(_) | :offered(_) | :running(_) | :leaving => return none
  }

  @workers[worker].child = :leaving
  :dismiss
}

// The worker's child says that it has begun the test that it was sent.
pub fn Schedule.begin(edit self, worker: Size) {
  require @open_test(worker) is none
  claim @histories == old @histories and @retries == old @retries
  claim @starts.abandoned.is_empty()

  // The child now holds just what this test needs.
  claim every each in 0..@worker_count() {
    every resource: Resource {
      @holdings.holds(each, resource)
        == (if each == worker {
          @child_of(worker) is :running(begun) and @backlog.needs.of(begun).has(resource)
        } else {
          old @holdings.holds(each, resource)
        })
    }
  }

  // So long as tests keep beginning, workers that have given up keep being tried again.
  claim if any other in 0..@worker_count() { old @starts.has_given_up(other) } {
    any other in 0..@worker_count() {
      old @starts.has_given_up(other) and not @starts.has_given_up(other)
    }
  }

  :starting(id) | :offered(id) = @child_of(worker) else panic("a test was sent")
  @workers[worker].child = :running(id)
  @holdings.keep_only(worker, @backlog.needs.of(id))  // The last test's fixtures are down by now.
  @backlog.forget_false_starts()
  taken_back = @starts.note_test_begun(worker)
  @backlog.postpone_each_or_set_aside(taken_back)
}

// The running test seems to have passed. Its child can be given its next order, but the test stays
// open until `finish`, in case that was only the test's own output.
pub fn Schedule.hold_pass(edit self, worker: Size) {
  claim @histories == old @histories and @retries == old @retries
  claim @open_test(worker) == old @open_test(worker)
  claim if @open_test(worker) is some(ran) and @histories[ran].has_run() {
    @child_of(worker) is :spent
  }

  :running(id) = @child_of(worker) else panic("a test is running")
  @workers[worker].child = state_after(@histories[id])
  @workers[worker].unconfirmed = id
}

fn state_after(ran: History) -> ChildState {
  if ran.has_run() { :spent } else { :ready }
}

// The worker's open test has ended. Its retry waits for this child to end too, since whatever the
// attempt left running would be in the way.
pub fn Schedule.finish(edit self, worker: Size, take attempt: Attempt) {
  // The attempt is added to the test that was open, and to no other.
  claim @histories.size == old @histories.size and @retries == old @retries
  claim every other, before in old @histories {
    @histories[other].name == before.name
      and @histories[other].is_bystander == before.is_bystander
      and if old @open_test(worker) == other {
        @histories[other].attempts == before.attempts + [old attempt]
      } else {
        @histories[other].attempts == before.attempts
      }
  }

  claim if old @child_of(worker) is :running(ran) and @histories[ran].attempts.size > 1 {
    @child_of(worker) is :spent
  }

  claim every each in 0..@worker_count() {
    @has_failure(each)
      == (old @has_failure(each) or (each == worker and (old attempt).outcome is not :passed))
  }

  id = @open_test(worker) else panic("a test is open")
  if @child_of(worker) is :running(_) { @workers[worker].child = state_after(@histories[id]) }
  @workers[worker].unconfirmed = none
  if attempt.outcome is not :passed { @workers[worker].has_failure = true }
  @histories[id].add(attempt)
  if @histories[id].is_due(@retries) { @workers[worker].to_retry.push(id) } else { @done.push(id) }
}

// The worker's child is gone. If it had a test open, `finish` that first.
pub fn Schedule.end_child(edit self, worker: Size) {
  require @open_test(worker) is none

  // No test loses a retry.
  claim has_same_attempts(@histories, old @histories) and @retries == old @retries
  claim @child_of(worker) is :absent
  claim every other in 0..@worker_count() {
    other == worker
      or (@child_of(other) == old @child_of(other) and @open_test(other) == old @open_test(other))
  }

  claim every each in 0..@worker_count() {
    @has_failure(each) == (old @has_failure(each) and each != worker)
  }

  claim every each in 0..@worker_count() {
    every resource: Resource {
      @holdings.holds(each, resource) == (old @holdings.holds(each, resource) and each != worker)
    }
  }

  // No test is abandoned for another's false start, so by Schedule's claim every other that was
  // owed a run is still in one place.
  claim @starts.abandoned
    == if old @child_of(worker) is :starting(id) and old @starts.have_all_given_up {
      old @starts.abandoned + [id]
    } else {
      old @starts.abandoned
    }

  // Every miss is counted. However many workers there are, any after the third abandons the test,
  // and so is its last unless some test begins.
  claim every id: Int {
    @backlog.misses_of(id)
      == (old @backlog).misses_of(id)
        + Int(old (@child_of(worker) is :starting(sent) | :offered(sent) and sent == id))
  }

  claim if old @child_of(worker) is :starting(id) | :offered(id)
      and (old @backlog).has_three_misses(id) {
    @starts.abandoned.has(id)
  }

  // The new bystanders are exactly the tests that were counting on this child, and hadn't begun.
  claim every id, before in old @histories {
    @histories[id].is_bystander
      == (before.is_bystander
        or (before.attempts.is_empty()
          and old is_counting_on(@child_of(worker), @backlog.batch_of(worker), @histories, id)))
  }

  // So the mark never goes to a test that another child has, or to one that's done.
  claim every id, before in old @histories {
    if @histories[id].is_bystander and not before.is_bystander {
      @backlog.copies(id) == 1 or old @child_of(worker) == :starting(id)
    }
  }

  // No other child has this one's test, so the miss is nothing to them.
  prove every at, other in @workers {
    if other.child is :starting(id) | :offered(id) and at != worker {
      not (@child_of(worker) is :starting(sent) | :offered(sent) and sent == id)
    }
  } by {
    if other.child is :starting(id) | :offered(id) { prove holders(@workers, id) <= 1 }
  }

  child = @child_of(worker)
  mark_bystanders(edit @histories, child, @backlog.batch_of(worker))

  prove every id, before in old @histories {
    @histories[id].is_bystander
      == (before.is_bystander
        or (before.attempts.is_empty()
          and old is_counting_on(@child_of(worker), @backlog.batch_of(worker), @histories, id)))
  }

  match child {
    :starting(id) => count_false_start(edit @starts, edit @backlog, worker, id)
    :offered(id) => {
      @backlog.note_miss(id)
      @backlog.put_first_or_set_aside(worker, id)
    }
    :ready | :spent | :leaving => {}
    :absent | :running(_) => panic("there is a child, and it has no test running")
  }

  prove every id, before in old @histories {
    if @histories[id].is_bystander and not before.is_bystander {
      @backlog.copies(id) >= 1 or old @child_of(worker) == :starting(id)
    }
  }

  prove every at, other in @workers {
    if other.child is :starting(id) | :offered(id) and at != worker {
      @backlog.misses_of(id) == (old @backlog).misses_of(id)
    }
  }

  // A retry goes to the front of the line, so that a long one doesn't hold up the end of the run.
  @backlog.put_each_first_or_set_aside(worker, @workers[worker].to_retry)
  @workers[worker] = Worker {}
  @holdings.release_all(worker)

  // If all that's left is for lone children, the workers have nothing more to try.
  if is_time_for_set_aside(@backlog, @workers) { @starts.give_up_all() }
}

// The worker's new child has ended without beginning this test, which counts against them both.
fn count_false_start(edit starts: Starts, edit waiting: Backlog, worker: Size, id: TestId) {
  proved require worker < starts.worker_count() and waiting.copies(id) == 0
  proved require if starts.have_all_given_up {
    not starts.has_stopped()
  } else {
    not starts.has_given_up(worker)
  }

  claim every other: Int {
    waiting.copies(other)
      == (old waiting).copies(other) + Int(other == id and not (old starts).have_all_given_up)
  }

  claim every other: Int {
    starts.abandoned.count(each => each == other)
      == (old starts).abandoned.count(each => each == other)
        + Int(other == id and (old starts).have_all_given_up)
  }

  claim starts.left_in_all() < (old starts).left_in_all()

  waiting.note_miss(id)
  waiting.note_false_start(id)
  if starts.have_all_given_up {
    starts.abandon(id)
  } else {
    // This test may be what keeps a child from starting, so it mustn't block the others.
    waiting.postpone_or_set_aside(id)
    starts.note_false_start(worker)
  }
}

fn is_time_for_set_aside(waiting: Backlog, workers: [Worker]) -> Bool {
  waiting.has_set_aside() and workers.all(each => each.child is :absent) and waiting.is_line_empty()
}

// Whether the worker's child was sent the test, or was going to be. A child that's been dismissed,
// or was started for a retry, wasn't going to run any of the batch.
spec fn is_counting_on(
  child: ChildState,
  batch: Deque<TestId>,
  histories: [History],
  id: Int,
) -> Bool {
  is_in_batch = batch.any(each => each == id)
  match child {
    :starting(sent) => histories[sent].attempts.is_empty() and (sent == id or is_in_batch)
    :offered(sent) => sent == id or is_in_batch
    :ready => is_in_batch
    :absent | :running(_) | :spent | :leaving => false
  }
}

spec fn has_same_attempts(after: [History], before: [History]) -> Bool {
  after.size == before.size and every id, history in after {
    history.name == before[id].name and history.attempts == before[id].attempts
  }
}

// Marks the tests that were counting on a child that has ended in this state.
fn mark_bystanders(edit histories: [History], child: ChildState, batch: Deque<TestId>) {
  claim has_same_attempts(histories, old histories)
  claim every id, before in old histories {
    if is_counting_on(child, batch, old histories, id) and before.attempts.is_empty() {
      histories[id].is_bystander
    } else {
      histories[id] == before
    }
  }

  match child {
    :starting(sent) if histories[sent].has_run() => {}  // A retry's child has no batch.
    :starting(sent) | :offered(sent) => {
      histories[sent].note_lost_child()
      mark_batch(edit histories, batch)
    }
    :ready => mark_batch(edit histories, batch)
    :absent | :running(_) | :spent | :leaving => {}
  }
}

fn mark_batch(edit histories: [History], batch: Deque<TestId>) {
  claim has_same_attempts(histories, old histories)
  claim every id, before in old histories {
    histories[id].is_bystander
      == (before.is_bystander or (before.attempts.is_empty() and batch.any(each => each == id)))
  }

  for at, id in batch {
    invariant every other, before in old histories {
      histories[other].is_bystander
        == (before.is_bystander or (before.attempts.is_empty() and batch.items()[..at].has(other)))
    }

    histories[id].note_lost_child()
  }
}
