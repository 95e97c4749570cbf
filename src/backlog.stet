// The tests that are waiting: a batch for each worker, and the rule for who gets which test next.

// A test's position in the test list.
pub type TestId = Size

data Batch { tests: Deque<TestId> = Deque(), expected_time: Duration = 0s }

pub type Backlog {
  expected_times: List<Duration>,  // By test.
  batches: List<Batch>,            // By worker.
  postponed: Deque<TestId> = Deque(),
}
  claim every method { @batch_count() == old @batch_count() }

spec fn copies_in(batches: [Batch], id: Int) -> Int {
  batches.sum(batch => batch.tests.count(each => each == id))
}

// How many times the test is waiting.
pub spec fn Backlog.copies(self, id: Int) -> Int {
  claim result >= 0

  copies_in(@batches, id) + @postponed.count(each => each == id)
}

pub spec fn Backlog.batch_count(self) -> Int { @batches.size }

proof fn each_id_once(ids: [TestId], id: Int) {
  require every at, each in ids { each == at }
  claim ids.count(each => each == id) == Int(0 <= id < ids.size)

  if not ids.is_empty() { each_id_once(ids[..ids.size - 1], id) }
}

// Deals the tests longest first, each to the batch with the least work so far.
pub fn Backlog.deal(expected_times: [Duration], worker_count: Size) -> Backlog {
  require worker_count > 0
  claim result.batch_count() == worker_count
  claim every other: Int {
    result.copies(other) == Int(0 <= other < expected_times.size)
  }

  var longest_first: List<TestId> = List.filled_by(expected_times.size, id => id)
  spec in_order = longest_first
  longest_first.sort_by(id => -expected_times[id])
  prove every other: Int {
    longest_first.count(each => each == other) == Int(0 <= other < expected_times.size)
  } by {
    each_id_once(in_order, other)
  }

  var batches = List.filled(worker_count, Batch {})
  for at, id in longest_first {
    invariant every other: Int {
      copies_in(batches, other) == longest_first[..at].count(each => each == other)
    }

    // The size breaks ties, or every test that takes no time would land in one batch.
    lightest = batches.find_min_by(batch => (batch.expected_time, batch.tests.size))
      else panic("there is a worker")
    batches[lightest].tests.push_back(id)
    batches[lightest].expected_time += expected_times[id]
  }

  Backlog { expected_times, batches }
}

pub fn Backlog.is_empty(self) -> Bool {
  @postponed.is_empty() and @batches.all(batch => batch.tests.is_empty())
}

pub fn Backlog.batch_of(self, worker: Size) -> read Deque<TestId> { @batches[worker].tests }

// Takes the next test of the worker's own batch. Once that's empty, the worker helps with whichever
// batch has the most work left. Postponed tests come last.
pub fn Backlog.take_for(edit self, worker: Size) -> TestId? {
  claim every other: Int {
    @copies(other) == (old self).copies(other) - Int(result == other)
  }

  claim if result is none {
    every other: Int { @copies(other) == 0 }
  }

  source = if @batches[worker].tests.is_empty() { heaviest(@batches) } else { worker }
  id = @batches[source].tests.pop_front() else return @postponed.pop_front()
  @batches[source].expected_time -= @expected_times[id]
  id
}

fn heaviest(batches: [Batch]) -> Size {
  batches.find_max_by(batch => (not batch.tests.is_empty(), batch.expected_time))
    else panic("there is a worker")
}

pub fn Backlog.put_first(edit self, worker: Size, id: TestId) {
  claim every other: Int {
    @copies(other) == (old self).copies(other) + Int(other == id)
  }

  @batches[worker].tests.push_front(id)
  @batches[worker].expected_time += @expected_times[id]
}

pub fn Backlog.put_each_first(edit self, worker: Size, ids: [TestId]) {
  claim every other: Int {
    @copies(other) == (old self).copies(other) + ids.count(each => each == other)
  }

  for id in ids { @put_first(worker, id) }
}

// Puts the test behind those of every batch.
pub fn Backlog.postpone(edit self, id: TestId) {
  claim every other: Int {
    @copies(other) == (old self).copies(other) + Int(other == id)
  }

  @postponed.push_back(id)
}
