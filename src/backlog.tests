fn Backlog.layout(self) -> Text { "{@batches.map(batch => batch.tests.map(id => id))}" }

fn Backlog.next_for(edit self, worker: Size) -> TestId? {
  @take_next(worker, Holdings(@batches.size), :ordinary_child)
}

test "tests are dealt by time, and not by number" {
  expect Backlog.deal([1s, 2s, 9s, 3s, 3s], 2).layout() == "[[2], [3, 4, 1, 0]]"
}

test "ties, tests that take no time, and spare workers" {
  expect Backlog.deal([0s, 0s, 0s, 0s], 2).layout() == "[[0, 2], [1, 3]]"
  expect Backlog.deal([1s], 3).layout() == "[[0], [], []]"
  expect Backlog.deal([], 1).layout() == "[[]]"
}

test "a worker finishes its own batch, then helps the heaviest, then takes what was postponed" {
  var backlog = Backlog.deal([20s, 6s, 5s, 4s, 2s], 3)
  expect backlog.layout() == "[[0], [1, 4], [2, 3]]"
  expect backlog.next_for(0) == 0
  backlog.postpone_or_set_aside(0)
  for id in [2, 1, 3, 4, 0] { expect backlog.next_for(0) == id }
  expect backlog.next_for(0) is none
}

test "a test that's put back counts toward its batch again" {
  var backlog = Backlog.deal([5s, 4s], 3)
  expect backlog.next_for(0) == 0
  backlog.put_first_or_set_aside(0, 0)
  expect backlog.next_for(2) == 0
}

test "an idle worker also takes a test that's expected to take no time" {
  var backlog = Backlog.deal([1s, 0s], 2)
  expect backlog.next_for(0) == 0 and backlog.next_for(0) == 1
}

type WorkerCount = Int where 1 <= it <= 5

test "moving any one test wouldn't even the batches out" (times: List<u16>, workers: WorkerCount) {
  backlog = Backlog.deal(times.map(ms => Duration.from_ms(ms)), workers)
  batches = backlog.batches.map(batch => batch.tests.map(id => Int(times[id])))
  expect batches.flat_map(batch => batch).sorted() == times.map(ms => Int(ms)).sorted()
  for heavy in batches {
    for light in batches { expect heavy.all(ms => heavy.sum() <= light.sum() + ms) }
  }
}
