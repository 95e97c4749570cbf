// The tests that are waiting: a batch for each worker, and the rule for who gets which test next.

// A test's position in the test list.
pub type TestId = Size

data Batch { tests: Deque<TestId> = Deque(), expected_time: Duration = 0s }

pub type Backlog {
  expected_times: List<Duration>,  // By test.
  batches: List<Batch>,            // By worker.
  postponed: Deque<TestId> = Deque(),
}

// Deals the tests longest first, each to the batch with the least work so far.
pub fn Backlog.deal(expected_times: [Duration], worker_count: Size) -> Backlog {
  require worker_count > 0

  var longest_first: List<TestId> = List.filled_by(expected_times.size, id => id)
  longest_first.sort_by(id => -expected_times[id])

  var batches = List.filled(worker_count, Batch {})
  for id in longest_first {
    // The size breaks ties, or every test that takes no time would land in one batch.
    lightest = batches.find_min_by(batch => (batch.expected_time, batch.tests.size))
      else panic("there is a worker")
    batches[lightest].tests.push_back(id)
    batches[lightest].expected_time += expected_times[id]
  }

  Backlog { expected_times, batches }
}

pub fn Backlog.batch_of(self, worker: Size) -> read Deque<TestId> { @batches[worker].tests }

// Takes the next test of the worker's own batch. Once that's empty, the worker helps with whichever
// batch has the most work left. Postponed tests come last.
pub fn Backlog.take_for(edit self, worker: Size) -> TestId? {
  source = if @batches[worker].tests.is_empty() { heaviest(@batches) } else { worker }
  id = @batches[source].tests.pop_front() else return @postponed.pop_front()
  @batches[source].expected_time -= @expected_times[id]
  id
}

fn heaviest(batches: [Batch]) -> Size {
  batches.find_max_by(batch => (not batch.tests.is_empty(), batch.expected_time))
    else panic("there is a worker")
}

pub fn Backlog.put_first(edit self, worker: Size, id: TestId) {
  @batches[worker].tests.push_front(id)
  @batches[worker].expected_time += @expected_times[id]
}

// Puts the test behind those of every batch.
pub fn Backlog.postpone(edit self, id: TestId) { @postponed.push_back(id) }
