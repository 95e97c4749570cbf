// The tests that are waiting: a batch for each worker, and the rule for who gets which test next.
import ./holdings { Holdings }
import ./resources { Needs, Resource }
import ./turns { Trust, Turns }

// A test's position in the test list.
pub type TestId = Size

// A miss is a child that was sent a test, and ended without beginning it. After this many, the test
// is set aside for a lone child, since each try may cost a whole timeout.
const max_misses = 3

// The claims have their own copy of that limit, so that a slip in it fails a proof.
spec fn misses_before_lone_child() -> Int { 3 }

data Batch { tests: Deque<TestId> = Deque(), expected_time: Duration = 0s }

// A test that may have to wait for a resource is in no batch, since there's no telling which worker
// will be able to run it. It's in a queue with all that need the same, to be passed over together.
data Queue { needed: List<Resource>, tests: Deque<TestId> = Deque() }

// Of two tests, the one that's greater in the first field that differs goes first.
data Urgency {
  trust: Trust,
  // The run takes at least this much longer, for this test or for the queues of one of its
  // resources.
  time_ahead: Duration,
  own_time: Duration,
  resource_count: Size,
}

Urgency is Ordered

pub type Backlog {
  pub readonly needs: Needs,
  expected_times: List<Duration>,  // By test.
  batches: List<Batch>,            // By worker.
  queues: List<Queue>,
  queued_work: List<Duration>,  // By resource.
  postponed: Deque<TestId> = Deque(),
  returned: Set<TestId> = Set(),  // Any other test in a batch or a queue has been sent to no child.
  turns: Turns,
  misses: Map<Int, Int> = Map(),  // By test.
  set_aside: Deque<TestId> = Deque(),
}
  claim never_wait(@batches, @needs)
  claim are_sorted_by_needs(@queues, @needs)
  // A test is set aside exactly if it has been missed three times.
  claim are_sorted_by_misses(@batches, @queues, @postponed, @set_aside, @misses)
  claim every method {
    @batch_count() == old @batch_count() and identical(@needs, old @needs)
  }
  claim every method except [note_miss] { identical(@misses, old @misses) }

spec fn never_wait(batches: [Batch], needs: Needs) -> Bool {
  every batch in batches {
    every id in batch.tests { not may_wait_for(needs.of(id), batches.size) }
  }
}

spec fn are_sorted_by_needs(queues: [Queue], needs: Needs) -> Bool {
  every queue in queues {
    every id in queue.tests { needs.of(id) == queue.needed }
  }
}

spec fn are_sorted_by_misses(
  batches: [Batch],
  queues: [Queue],
  postponed: Deque<TestId>,
  set_aside: Deque<TestId>,
  misses: Map<Int, Int>,
) -> Bool {
  opaque
  every id: Int {
    if (misses.get(id) else 0) >= misses_before_lone_child() {
      copies_in(batches, id) + copies_queued(queues, id) + postponed.count(each => each == id) == 0
    } else {
      set_aside.count(each => each == id) == 0
    }
  }
}

spec fn copies_in(batches: [Batch], id: Int) -> Int {
  batches.sum(batch => batch.tests.count(each => each == id))
}

spec fn copies_queued(queues: [Queue], id: Int) -> Int {
  queues.sum(queue => queue.tests.count(each => each == id))
}

// How many times the test is waiting.
pub spec fn Backlog.copies(self, id: Int) -> Int {
  opaque

  claim result >= 0

  copies_in(@batches, id)
    + copies_queued(@queues, id)
    + @postponed.count(each => each == id)
    + @set_aside.count(each => each == id)
}

pub fn Backlog.misses_of(self, id: Int) -> Int { @misses.get(id) else 0 }

pub spec fn Backlog.has_three_misses(self, id: Int) -> Bool {
  @misses_of(id) >= misses_before_lone_child()
}

pub fn Backlog.needs_lone_child(self, id: Int) -> Bool { @misses_of(id) >= max_misses }

// Whether each waiting test needs a lone child, or a resource that the worker can't have yet.
pub spec fn Backlog.has_nothing_for(self, worker: Size, holdings: Holdings) -> Bool {
  every id: Int {
    @copies(id) == 0 or @needs_lone_child(id) or holdings.must_wait(worker, @needs.of(id))
  }
}

pub spec fn Backlog.batch_count(self) -> Int { @batches.size }

proof fn each_id_once(ids: [TestId], id: Int) {
  require every at, each in ids { each == at }
  claim ids.count(each => each == id) == Int(0 <= id < ids.size)

  if not ids.is_empty() { each_id_once(ids[..ids.size - 1], id) }
}

// Nothing waits for a resource that every worker can hold at once.
fn may_wait_for(needed: [Resource], worker_count: Size) -> Bool {
  needed.any(resource => resource.limit < worker_count)
}

// Returns the position of the queue for these resources, which is added if there's none.
fn open_queue(edit queues: List<Queue>, needed: [Resource]) -> Size {
  claim result < queues.size and queues[result].needed == needed
  claim every id: Int { copies_queued(queues, id) == copies_queued(old queues, id) }

  if queues.find_where(queue => queue.needed == needed) is some(at) { return at }
  queues.push(Queue { needed })
  queues.size - 1
}

fn add_work(edit work: List<Duration>, needed: [Resource], time: Duration) {
  for resource in needed {
    work.grow_to(resource.id + 1, 0s)
    work[resource.id] += time
  }
}

// Deals the tests longest first, each to its queue or to the batch with the least work so far.
pub fn Backlog.deal(
  expected_times: [Duration],
  worker_count: Size,
  take needs: Needs = Needs {},
) -> Backlog {
  require worker_count > 0
  claim result.batch_count() == worker_count and identical(result.needs, old needs)
  claim not result.has_set_aside()
  claim every other: Int {
    result.copies(other) == Int(0 <= other < expected_times.size) and result.misses_of(other) == 0
  }

  var longest_first: List<TestId> = List.filled_by(expected_times.size, id => id)
  spec in_order = longest_first
  longest_first.sort_by(id => -expected_times[id])
  prove every other: Int {
    longest_first.count(each => each == other) == Int(0 <= other < expected_times.size)
  } by {
    each_id_once(in_order, other)
  }

  var batches = List.filled(worker_count, Batch {}), queues = List<Queue>()
  var queued_work = List<Duration>()
  for at, id in longest_first {
    invariant never_wait(batches, needs) and are_sorted_by_needs(queues, needs)
    invariant every other: Int {
      copies_in(batches, other) + copies_queued(queues, other)
        == longest_first[..at].count(each => each == other)
    }

    if may_wait_for(needs.of(id), worker_count) {
      queue = open_queue(edit queues, needs.of(id))
      queues[queue].tests.push_back(id)
      add_work(edit queued_work, needs.of(id), expected_times[id])
      continue
    }

    // The size breaks ties, or every test that takes no time would land in one batch.
    lightest = batches.find_min_by(batch => (batch.expected_time, batch.tests.size))
      else panic("there is a worker")
    batches[lightest].tests.push_back(id)
    batches[lightest].expected_time += expected_times[id]
  }

  turns = Turns(expected_times.size, needs)
  Backlog { needs, expected_times, batches, queues, queued_work, turns }
}

// Whether a new child could be sent any test, apart from those that are set aside.
pub fn Backlog.has_free_test(self, holdings: Holdings) -> Bool {
  claim result or every id: Int {
    @copies(id) == 0
      or @needs_lone_child(id)
      or any resource in @needs.of(id) { holdings.is_full(resource) }
  }

  @batches.any(batch => not batch.tests.is_empty())
    or @queues.any(queue => not queue.tests.is_empty() and holdings.are_free(queue.needed))
    or @postponed.any(id => holdings.are_free(@needs.of(id)))
}

pub fn Backlog.has_set_aside(self) -> Bool {
  claim result or every id: Int { @copies(id) == 0 or not @needs_lone_child(id) }

  not @set_aside.is_empty()
}

// Whether no test is waiting, apart from any that are set aside.
pub fn Backlog.is_line_empty(self) -> Bool {
  claim result == every id: Int { @copies(id) == 0 or @needs_lone_child(id) }

  prove every batch in @batches {
    if batch.tests.first() is some(id) { copies_in(@batches, id) > 0 }
  }

  prove every queue in @queues {
    if queue.tests.first() is some(id) { copies_queued(@queues, id) > 0 }
  }

  prove if @postponed.first() is some(id) { @copies(id) > 0 and not @needs_lone_child(id) }
  @batches.all(batch => batch.tests.is_empty())
    and @queues.all(queue => queue.tests.is_empty())
    and @postponed.is_empty()
}

pub fn Backlog.batch_of(self, worker: Size) -> read Deque<TestId> {
  claim every id in result { @copies(id) >= 1 }

  @batches[worker].tests
}

// Takes the most urgent test whose resources the worker can have, from a queue or a batch.
// Postponed tests come last.
pub fn Backlog.take_for(edit self, worker: Size, holdings: Holdings) -> TestId? {
  proved require worker < holdings.worker_count() == @batch_count()
  claim every other: Int {
    @copies(other) == (old self).copies(other) - Int(result == other)
  }

  claim @set_aside == old @set_aside
  claim if result is some(id) {
    not holdings.must_wait(worker, @needs.of(id)) and not @needs_lone_child(id)
  } else {
    @has_nothing_for(worker, holdings)
  }

  (source, place) = @choose_in_batches(worker)
  rival = @batches[source].tests.get(place)
  if @choose_queue(worker, holdings, rival) is some(at) { return @take_from_queue(at, 0) }
  if rival is none { @take_postponed(worker, holdings) } else { @take_from_batch(source, place) }
}

// Takes a test for a child that has no other beside it, and so can have any resource. The tests
// that are set aside come after all others.
pub fn Backlog.take_for_lone_child(
  edit self,
  worker: Size,
  holdings: Holdings,
  prefers_shortest: Bool,
) -> TestId? {
  proved require worker < holdings.worker_count() == @batch_count()
  proved require every resource: Resource { not holdings.is_full(resource) }
  claim every other: Int {
    @copies(other) == (old self).copies(other) - Int(result == other)
  }

  claim result is not none or (not @has_set_aside() and @has_nothing_for(worker, holdings))
  claim if result is some(id) and @needs_lone_child(id) {
    every other: Int { @copies(other) == 0 or @needs_lone_child(other) }
  }

  if prefers_shortest and @shortest_unsent() is some(id) { return @take_out(id) }
  @take_for(worker, holdings) else @set_aside.pop_front()
}

// Of the tests whose turn it is, the shortest that no child has been sent, and the last of equals.
fn Backlog.shortest_unsent(self) -> TestId? {
  waiting = @batches.flat_map(batch => batch.tests.map(id => id))
    + @queues.flat_map(queue => queue.tests.map(id => id))
  best =
    try waiting.max_by(id => (@turns.trust(id), not @returned.has(id), -@expected_times[id], id))
  if @returned.has(best) { none } else { best }
}

fn Backlog.take_out(edit self, id: TestId) -> TestId {
  claim not @needs_lone_child(result)
  claim every other: Int {
    @copies(other) == (old self).copies(other) - Int(result == other)
  }

  for at in 0..@batches.size {
    if find(@batches[at].tests, id) is some(place) { return @take_from_batch(at, place) }
  }

  for at in 0..@queues.size {
    if find(@queues[at].tests, id) is some(place) { return @take_from_queue(at, place) }
  }

  panic("the test is in a batch or a queue")
}

fn find(tests: Deque<TestId>, id: TestId) -> Size? {
  for place, each in tests {
    if each == id { return place }
  }

  none
}

fn Backlog.take_from_batch(edit self, at: Size, place: Size) -> TestId {
  id = @batches[at].tests.remove(place)
  @batches[at].expected_time -= @expected_times[id]
  id
}

fn Backlog.take_from_queue(edit self, at: Size, place: Size) -> TestId {
  id = @queues[at].tests.remove(place)
  add_work(edit @queued_work, @needs.of(id), -@expected_times[id])
  id
}

// Returns a batch and a place in it. That's the front of the usual batch, unless it's the turn of
// some other test.
fn Backlog.choose_in_batches(self, worker: Size) -> (Size, Size) {
  claim result.0 < @batches.size
  claim result.1 < @batches[result.0].tests.size
    or every batch in @batches { batch.tests.is_empty() }

  usual = @choose_batch(worker)
  if not @turns.are_being_taken { return (usual, 0) }

  var chosen = (usual, 0)
  var highest = @turns.trust(@batches[usual].tests.first() else return chosen)
  for step in 0..@batches.size {
    at = (usual + step) % @batches.size
    for place, id in @batches[at].tests {
      if @turns.trust(id) > highest {
        chosen = (at, place)
        highest = @turns.trust(id)
      }
    }
  }

  chosen
}

// A worker does its own batch, and then helps with whichever has the most work left. But if there
// are queues, they may keep any worker from its batch, so the longest test goes first, whoever has
// it.
fn Backlog.choose_batch(self, worker: Size) -> Size {
  claim result < @batches.size
  claim if @batches[result].tests.is_empty() {
    every batch in @batches { batch.tests.is_empty() }
  }

  usual = if @batches[worker].tests.is_empty() { heaviest(@batches) } else { worker }
  if @queues.is_empty() { return usual }
  longest = @batches.find_max_by(batch => @next_time(batch)) else panic("there is a worker")
  if @next_time(@batches[longest]) > @next_time(@batches[usual]) { longest } else { usual }
}

// Whether the batch has a next test, and how long that should take.
fn Backlog.next_time(self, batch: Batch) -> (Bool, Duration) {
  if batch.tests.first() is some(id) { (true, @expected_times[id]) } else { (false, 0s) }
}

// Of the queues that the worker can take from, the most urgent, if that's more so than the rival.
fn Backlog.choose_queue(self, worker: Size, holdings: Holdings, rival: TestId?) -> Size? {
  claim if result is some(at) {
    at < @queues.size and not holdings.must_wait(worker, @queues[at].needed)
  } else {
    rival is not none or every queue in @queues {
      queue.tests.is_empty() or holdings.must_wait(worker, queue.needed)
    }
  }

  var chosen: Size? = none, highest = rival.map(id => @urgency(id, []))
  for at, queue in @queues {
    invariant chosen is not none
      or rival is not none
      or (highest is none and every passed in @queues[..at] {
        passed.tests.is_empty() or holdings.must_wait(worker, passed.needed)
      })

    urgency = @urgency(queue.tests.first() else continue, queue.needed)
    if highest is some(other) and urgency <= other { continue }
    if holdings.can_acquire(worker, queue.needed) {
      chosen = at
      highest = urgency
    }
  }

  chosen
}

fn Backlog.urgency(self, id: TestId, needed: [Resource]) -> Urgency {
  own_time = @expected_times[id]
  var time_ahead = own_time
  for resource in needed {
    time_ahead = max(time_ahead, @queued_work[resource.id] / resource.limit)
  }

  Urgency { trust: @turns.trust(id), time_ahead, own_time, resource_count: needed.size }
}

fn Backlog.take_postponed(edit self, worker: Size, holdings: Holdings) -> TestId? {
  claim identical(self, Backlog { ..old self, postponed: @postponed })
  claim every other: Int {
    @copies(other) == (old self).copies(other) - Int(result == other)
  }

  claim if result is some(id) {
    not holdings.must_wait(worker, @needs.of(id))
  } else {
    every id in @postponed { holdings.must_wait(worker, @needs.of(id)) }
  }

  for at in 0..@postponed.size {
    if holdings.can_acquire(worker, @needs.of(@postponed[at])) { return @postponed.remove(at) }
  }

  none
}

fn heaviest(batches: [Batch]) -> Size {
  batches.find_max_by(batch => (not batch.tests.is_empty(), batch.expected_time))
    else panic("there is a worker")
}

pub fn Backlog.put_first(edit self, worker: Size, id: TestId) {
  claim every other: Int {
    @copies(other) == (old self).copies(other) + Int(other == id)
  }

  @returned.add(id)
  if @needs_lone_child(id) {
    @set_aside.push_front(id)
  } else if may_wait_for(@needs.of(id), @batches.size) {
    queue = open_queue(edit @queues, @needs.of(id))
    @queues[queue].tests.push_front(id)
    add_work(edit @queued_work, @needs.of(id), @expected_times[id])
  } else {
    @batches[worker].tests.push_front(id)
    @batches[worker].expected_time += @expected_times[id]
  }
}

pub fn Backlog.put_each_first(edit self, worker: Size, ids: [TestId]) {
  claim every other: Int {
    @copies(other) == (old self).copies(other) + ids.count(each => each == other)
  }

  for id in ids { @put_first(worker, id) }
}

// Puts the test behind those of every batch.
pub fn Backlog.postpone(edit self, id: TestId) {
  claim every other: Int {
    @copies(other) == (old self).copies(other) + Int(other == id)
  }

  if @needs_lone_child(id) { @set_aside.push_back(id) } else { @postponed.push_back(id) }
}

pub fn Backlog.note_miss(edit self, id: TestId) {
  proved require @copies(id) == 0
  claim identical(self, Backlog { ..old self, misses: @misses })
  claim every other: Int {
    @misses_of(other) == (old self).misses_of(other) + Int(other == id)
  }

  @misses[id] = @misses_of(id) + 1
}

pub fn Backlog.note_false_start(edit self, id: TestId) {
  claim identical(self, Backlog { ..old self, turns: @turns })

  @turns.note_false_start(id)
}

pub fn Backlog.forget_false_starts(edit self) { @turns.forget_false_starts() }
