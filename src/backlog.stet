// The tests that are waiting, and which of them goes next. `take_next` gives that order.
//
// A test waits in one of four kinds of place:
// - A worker's batch. That's where it's dealt, unless it may have to wait for a resource.
// - A queue, if it may. There's no telling which worker will be able to run such a test, so it
//   waits with all that need the same resources, to be passed over together.
// - Among the postponed tests, after a false start.
// - Among those that are set aside for a lone child, after three misses.
//
// All but the last are "in line".
import ./holdings { Holdings }
import ./resources { Needs, Resource }
import ./turns { FalseStarts, Turns }

// A test's position in the test list.
pub type TestId = Size

// A miss is a child that was sent a test, and ended without beginning it. After this many, the test
// is set aside for a lone child, since each try may cost a whole timeout.
const max_misses = 3

// The claims have their own copy of that limit, so that a slip in it fails a proof.
spec fn misses_before_lone_child() -> Int { 3 }

data Batch { tests: Deque<TestId> = Deque(), expected_time: Duration = 0s }

data Queue { needed: List<Resource>, tests: Deque<TestId> = Deque() }

// Of two tests, the one that's greater in the first field that differs is the more urgent.
data Urgency {
  // The run takes at least this much longer, for this test or for the queues of one of its
  // resources.
  time_ahead: Duration,
  own_time: Duration,
  resource_count: Size,
}

Urgency is Ordered

// What decides between the tests at the fronts of the batches and queues.
data Rank { false_starts: FalseStarts, urgency: Urgency }

// The child that a test is taken for. Lone children are numbered from 1, since a test last began.
pub type Taker = ordinary_child | lone_child(Size)

pub type Backlog {
  pub readonly needs: Needs,
  expected_times: List<Duration>,  // By test.
  batches: List<Batch>,            // By worker.
  queues: List<Queue>,
  queued_work: List<Duration>,  // By resource.
  postponed: Deque<TestId> = Deque(),
  set_aside: Deque<TestId> = Deque(),
  sent_before: Set<TestId> = Set(),  // This only has to be right for those in batches and queues.
  misses: Map<Int, Int> = Map(),     // By test.
  turns: Turns,
}
  claim never_wait(@batches, @needs)
  claim are_sorted_by_needs(@queues, @needs)
  // A test is set aside exactly if it has been missed three times.
  claim are_sorted_by_misses(@batches, @queues, @postponed, @set_aside, @misses)
  claim every method {
    @batch_count() == old @batch_count() and identical(@needs, old @needs)
  }
  claim every method except [note_miss] { identical(@misses, old @misses) }

spec fn never_wait(batches: [Batch], needs: Needs) -> Bool {
  every batch in batches {
    every id in batch.tests { not may_wait_for(needs.of(id), batches.size) }
  }
}

spec fn are_sorted_by_needs(queues: [Queue], needs: Needs) -> Bool {
  every queue in queues {
    every id in queue.tests { needs.of(id) == queue.needed }
  }
}

spec fn are_sorted_by_misses(
  batches: [Batch],
  queues: [Queue],
  postponed: Deque<TestId>,
  set_aside: Deque<TestId>,
  misses: Map<Int, Int>,
) -> Bool {
  opaque
  every id: Int {
    if (misses.get(id) else 0) >= misses_before_lone_child() {
      copies_in(batches, id) + copies_queued(queues, id) + postponed.count(each => each == id) == 0
    } else {
      set_aside.count(each => each == id) == 0
    }
  }
}

spec fn copies_in(batches: [Batch], id: Int) -> Int {
  batches.sum(batch => batch.tests.count(each => each == id))
}

spec fn copies_queued(queues: [Queue], id: Int) -> Int {
  queues.sum(queue => queue.tests.count(each => each == id))
}

// How many times the test is waiting.
pub spec fn Backlog.copies(self, id: Int) -> Int {
  opaque

  claim result >= 0

  copies_in(@batches, id)
    + copies_queued(@queues, id)
    + @postponed.count(each => each == id)
    + @set_aside.count(each => each == id)
}

pub fn Backlog.misses_of(self, id: Int) -> Int { @misses.get(id) else 0 }

pub spec fn Backlog.has_three_misses(self, id: Int) -> Bool {
  @misses_of(id) >= misses_before_lone_child()
}

pub fn Backlog.needs_lone_child(self, id: Int) -> Bool { @misses_of(id) >= max_misses }

// Whether each waiting test needs a lone child, or a resource that the worker can't have yet.
pub spec fn Backlog.has_nothing_for(self, worker: Size, holdings: Holdings) -> Bool {
  every id: Int {
    @copies(id) == 0 or @needs_lone_child(id) or holdings.must_wait(worker, @needs.of(id))
  }
}

pub spec fn Backlog.batch_count(self) -> Int { @batches.size }

proof fn each_id_once(ids: [TestId], id: Int) {
  require every at, each in ids { each == at }
  claim ids.count(each => each == id) == Int(0 <= id < ids.size)

  if not ids.is_empty() { each_id_once(ids[..ids.size - 1], id) }
}

// Nothing waits for a resource that every worker can hold at once.
fn may_wait_for(needed: [Resource], worker_count: Size) -> Bool {
  needed.any(resource => resource.limit < worker_count)
}

// Returns the position of the queue for these resources, which is added if there's none.
fn open_queue(edit queues: List<Queue>, needed: [Resource]) -> Size {
  claim result < queues.size and queues[result].needed == needed
  claim every id: Int { copies_queued(queues, id) == copies_queued(old queues, id) }

  if queues.find_where(queue => queue.needed == needed) is some(at) { return at }
  queues.push(Queue { needed })
  queues.size - 1
}

fn add_work(edit work: List<Duration>, needed: [Resource], time: Duration) {
  for resource in needed {
    work.grow_to(resource.id + 1, 0s)
    work[resource.id] += time
  }
}

// Deals the tests longest first, each to its queue or to the batch with the least work so far.
pub fn Backlog.deal(
  expected_times: [Duration],
  worker_count: Size,
  take needs: Needs = Needs {},
) -> Backlog {
  require worker_count > 0
  claim result.batch_count() == worker_count and identical(result.needs, old needs)
  claim not result.has_set_aside()
  claim every other: Int {
    result.copies(other) == Int(0 <= other < expected_times.size) and result.misses_of(other) == 0
  }

  var longest_first: List<TestId> = List.filled_by(expected_times.size, id => id)
  spec in_order = longest_first
  longest_first.sort_by(id => -expected_times[id])
  prove every other: Int {
    longest_first.count(each => each == other) == Int(0 <= other < expected_times.size)
  } by {
    each_id_once(in_order, other)
  }

  var batches = List.filled(worker_count, Batch {}), queues = List<Queue>()
  var queued_work = List<Duration>()
  for at, id in longest_first {
    invariant never_wait(batches, needs) and are_sorted_by_needs(queues, needs)
    invariant every other: Int {
      copies_in(batches, other) + copies_queued(queues, other)
        == longest_first[..at].count(each => each == other)
    }

    if may_wait_for(needs.of(id), worker_count) {
      queue = open_queue(edit queues, needs.of(id))
      queues[queue].tests.push_back(id)
      add_work(edit queued_work, needs.of(id), expected_times[id])
      continue
    }

    // The size breaks ties, or every test that takes no time would land in one batch.
    lightest = batches.find_min_by(batch => (batch.expected_time, batch.tests.size))
      else panic("there is a worker")
    batches[lightest].tests.push_back(id)
    batches[lightest].expected_time += expected_times[id]
  }

  turns = Turns(expected_times.size, needs)
  Backlog { needs, expected_times, batches, queues, queued_work, turns }
}

// Whether a new child could be sent any test, apart from those that are set aside.
pub fn Backlog.has_free_test(self, holdings: Holdings) -> Bool {
  claim result or every id: Int {
    @copies(id) == 0
      or @needs_lone_child(id)
      or any resource in @needs.of(id) { holdings.is_full(resource) }
  }

  @batches.any(batch => not batch.tests.is_empty())
    or @queues.any(queue => not queue.tests.is_empty() and holdings.are_free(queue.needed))
    or @postponed.any(id => holdings.are_free(@needs.of(id)))
}

pub fn Backlog.has_set_aside(self) -> Bool {
  claim result or every id: Int { @copies(id) == 0 or not @needs_lone_child(id) }

  not @set_aside.is_empty()
}

// Whether no test is waiting, apart from any that are set aside.
pub fn Backlog.is_line_empty(self) -> Bool {
  claim result == every id: Int { @copies(id) == 0 or @needs_lone_child(id) }

  prove every batch in @batches {
    if batch.tests.first() is some(id) { copies_in(@batches, id) > 0 }
  }

  prove every queue in @queues {
    if queue.tests.first() is some(id) { copies_queued(@queues, id) > 0 }
  }

  prove if @postponed.first() is some(id) { @copies(id) > 0 and not @needs_lone_child(id) }
  @batches.all(batch => batch.tests.is_empty())
    and @queues.all(queue => queue.tests.is_empty())
    and @postponed.is_empty()
}

pub fn Backlog.batch_of(self, worker: Size) -> read Deque<TestId> {
  claim every id in result { @copies(id) >= 1 }

  @batches[worker].tests
}

// Takes the test that goes next. That's the first of these whose resources the worker can have:
//
// 1. For every second lone child, the shortest test that no child has been sent.
// 2. The front of the worker's usual batch, or of a queue if that outranks it. While resources take
//    turns, the tests whose turn it is come first, even from further back in any batch.
// 3. The first of the postponed tests.
// 4. For a lone child, the first of those that are set aside.
pub fn Backlog.take_next(edit self, worker: Size, holdings: Holdings, taker: Taker) -> TestId? {
  proved require worker < holdings.worker_count() == @batch_count()

  // A lone child has no other beside it, and so can have any resource.
  proved require taker is :ordinary_child
    or every resource: Resource { not holdings.is_full(resource) }
  claim every other: Int {
    @copies(other) == (old self).copies(other) - Int(result == other)
  }

  claim if result is some(id) {
    not holdings.must_wait(worker, @needs.of(id))
  } else {
    @has_nothing_for(worker, holdings) and (taker is :ordinary_child or not @has_set_aside())
  }

  // The tests that are set aside only go to lone children, and after all others.
  claim if taker is :ordinary_child { @set_aside == old @set_aside }
  claim if result is some(id) and @needs_lone_child(id) {
    taker is :lone_child(_) and every other: Int { @copies(other) == 0 or @needs_lone_child(other) }
  }

  // Broken tests tend to be together in line, so every second lone child tries the far end.
  if taker is :lone_child(number) and number % 2 == 0 and @shortest_unsent() is some(id) {
    return @take_out(id)
  }

  (batch, place) = @best_in_batches(worker)
  rival = @batches[batch].tests.get(place)
  if @best_queue(worker, holdings, rival) is some(queue) { return @take_from_queue(queue, 0) }
  if rival is not none { return @take_from_batch(batch, place) }

  if @take_postponed(worker, holdings) is some(id) { return id }
  if taker is :lone_child(_) { @set_aside.pop_front() } else { none }
}

// Of the tests whose turn it is, the shortest that no child has been sent, and the last of equals.
fn Backlog.shortest_unsent(self) -> TestId? {
  waiting = @batches.flat_map(batch => batch.tests.map(id => id))
    + @queues.flat_map(queue => queue.tests.map(id => id))
  best = try waiting.min_by(
    id => (@turns.false_starts(id), @sent_before.has(id), @expected_times[id], -id)
  )
  if @sent_before.has(best) { none } else { best }
}

// Returns a batch and a place in it. That's the front of the usual batch, unless it's the turn of
// some other test.
fn Backlog.best_in_batches(self, worker: Size) -> (Size, Size) {
  claim result.0 < @batches.size
  claim result.1 < @batches[result.0].tests.size
    or every batch in @batches { batch.tests.is_empty() }

  usual = @usual_batch(worker)
  if not @turns.are_being_taken { return (usual, 0) }

  var chosen = (usual, 0)
  var fewest = @turns.false_starts(@batches[usual].tests.first() else return chosen)
  for step in 0..@batches.size {
    at = (usual + step) % @batches.size
    for place, id in @batches[at].tests {
      if @turns.false_starts(id) < fewest {
        chosen = (at, place)
        fewest = @turns.false_starts(id)
      }
    }
  }

  chosen
}

// A worker does its own batch, and then helps with whichever has the most work left. But if there
// are queues, they may keep any worker from its batch, so the longest test goes first, whoever has
// it.
fn Backlog.usual_batch(self, worker: Size) -> Size {
  claim result < @batches.size
  claim if @batches[result].tests.is_empty() {
    every batch in @batches { batch.tests.is_empty() }
  }

  usual = if @batches[worker].tests.is_empty() { heaviest(@batches) } else { worker }
  if @queues.is_empty() { return usual }
  longest = @batches.find_max_by(batch => @next_time(batch)) else panic("there is a worker")
  if @next_time(@batches[longest]) > @next_time(@batches[usual]) { longest } else { usual }
}

fn heaviest(batches: [Batch]) -> Size {
  batches.find_max_by(batch => (not batch.tests.is_empty(), batch.expected_time))
    else panic("there is a worker")
}

// Whether the batch has a next test, and how long that should take.
fn Backlog.next_time(self, batch: Batch) -> (Bool, Duration) {
  if batch.tests.first() is some(id) { (true, @expected_times[id]) } else { (false, 0s) }
}

// Of the queues that the worker can take from, the one whose front ranks highest, if that
// outranks the rival.
fn Backlog.best_queue(self, worker: Size, holdings: Holdings, rival: TestId?) -> Size? {
  claim if result is some(at) {
    at < @queues.size and not holdings.must_wait(worker, @queues[at].needed)
  } else {
    rival is not none or every queue in @queues {
      queue.tests.is_empty() or holdings.must_wait(worker, queue.needed)
    }
  }

  var chosen: Size? = none, highest = rival.map(id => @rank(id, []))
  for at, queue in @queues {
    invariant chosen is not none
      or rival is not none
      or (highest is none and every passed in @queues[..at] {
        passed.tests.is_empty() or holdings.must_wait(worker, passed.needed)
      })

    rank = @rank(queue.tests.first() else continue, queue.needed)
    if highest is some(other) and not rank.outranks(other) { continue }
    if holdings.can_acquire(worker, queue.needed) {
      chosen = at
      highest = rank
    }
  }

  chosen
}

fn Backlog.rank(self, id: TestId, needed: [Resource]) -> Rank {
  own_time = @expected_times[id]
  var time_ahead = own_time
  for resource in needed {
    time_ahead = max(time_ahead, @queued_work[resource.id] / resource.limit)
  }

  urgency = Urgency { time_ahead, own_time, resource_count: needed.size }
  Rank { false_starts: @turns.false_starts(id), urgency }
}

// The test whose turn it is goes first, and otherwise the more urgent.
fn Rank.outranks(self, other: Rank) -> Bool {
  if @false_starts == other.false_starts {
    @urgency > other.urgency
  } else {
    @false_starts < other.false_starts
  }
}

fn Backlog.take_out(edit self, id: TestId) -> TestId {
  claim not @needs_lone_child(result)
  claim every other: Int {
    @copies(other) == (old self).copies(other) - Int(result == other)
  }

  for at in 0..@batches.size {
    if find(@batches[at].tests, id) is some(place) { return @take_from_batch(at, place) }
  }

  for at in 0..@queues.size {
    if find(@queues[at].tests, id) is some(place) { return @take_from_queue(at, place) }
  }

  panic("the test is in a batch or a queue")
}

fn find(tests: Deque<TestId>, id: TestId) -> Size? {
  for place, each in tests {
    if each == id { return place }
  }

  none
}

fn Backlog.take_from_batch(edit self, at: Size, place: Size) -> TestId {
  id = @batches[at].tests.remove(place)
  @batches[at].expected_time -= @expected_times[id]
  id
}

fn Backlog.take_from_queue(edit self, at: Size, place: Size) -> TestId {
  id = @queues[at].tests.remove(place)
  add_work(edit @queued_work, @needs.of(id), -@expected_times[id])
  id
}

fn Backlog.take_postponed(edit self, worker: Size, holdings: Holdings) -> TestId? {
  claim identical(self, Backlog { ..old self, postponed: @postponed })
  claim every other: Int {
    @copies(other) == (old self).copies(other) - Int(result == other)
  }

  claim if result is some(id) {
    not holdings.must_wait(worker, @needs.of(id))
  } else {
    every id in @postponed { holdings.must_wait(worker, @needs.of(id)) }
  }

  for at in 0..@postponed.size {
    if holdings.can_acquire(worker, @needs.of(@postponed[at])) { return @postponed.remove(at) }
  }

  none
}

// Puts a test that some child was sent at the front of the worker's batch, or of its queue. After
// three misses, it goes to the front of those that are set aside instead.
pub fn Backlog.put_first_or_set_aside(edit self, worker: Size, id: TestId) {
  claim every other: Int {
    @copies(other) == (old self).copies(other) + Int(other == id)
  }

  @sent_before.add(id)
  if @needs_lone_child(id) {
    @set_aside.push_front(id)
  } else if may_wait_for(@needs.of(id), @batches.size) {
    queue = open_queue(edit @queues, @needs.of(id))
    @queues[queue].tests.push_front(id)
    add_work(edit @queued_work, @needs.of(id), @expected_times[id])
  } else {
    @batches[worker].tests.push_front(id)
    @batches[worker].expected_time += @expected_times[id]
  }
}

pub fn Backlog.put_each_first_or_set_aside(edit self, worker: Size, ids: [TestId]) {
  claim every other: Int {
    @copies(other) == (old self).copies(other) + ids.count(each => each == other)
  }

  for id in ids { @put_first_or_set_aside(worker, id) }
}

// Puts the test behind all that are in line, or after three misses, behind those that are set
// aside.
pub fn Backlog.postpone_or_set_aside(edit self, id: TestId) {
  claim every other: Int {
    @copies(other) == (old self).copies(other) + Int(other == id)
  }

  if @needs_lone_child(id) { @set_aside.push_back(id) } else { @postponed.push_back(id) }
}

pub fn Backlog.postpone_each_or_set_aside(edit self, ids: [TestId]) {
  claim every other: Int {
    @copies(other) == (old self).copies(other) + ids.count(each => each == other)
  }

  for id in ids { @postpone_or_set_aside(id) }
}

pub fn Backlog.note_miss(edit self, id: TestId) {
  proved require @copies(id) == 0
  claim identical(self, Backlog { ..old self, misses: @misses })
  claim every other: Int {
    @misses_of(other) == (old self).misses_of(other) + Int(other == id)
  }

  @misses[id] = @misses_of(id) + 1
}

pub fn Backlog.note_false_start(edit self, id: TestId) {
  claim identical(self, Backlog { ..old self, turns: @turns })

  @turns.note_false_start(id)
}

pub fn Backlog.forget_false_starts(edit self) { @turns.forget_false_starts() }
