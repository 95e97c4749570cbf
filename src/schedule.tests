import ./results { Outcome }

// The tests all take as long, so they're dealt in turn.
fn schedule_of(test_count: Size, workers: Size, retries: Size = 1) -> Schedule {
  Schedule(
    List.filled_by(test_count, id => Test { name: "t{id}", expected_time: 1s }),
    workers,
    retries,
  )
}

fn Schedule.play(edit self, worker: Size, outcome: Outcome) {
  @begin(worker)
  @finish(worker, Attempt { outcome, time: 1s })
}

test "a retry shares its child with no test before or after it" {
  var schedule = schedule_of(2, 1)
  expect schedule.next_order(0) == :start_child(0)
  schedule.play(0, :failed)
  expect schedule.next_order(0) == :dismiss
  schedule.end_child(0)
  expect schedule.next_order(0) == :start_child(0)
  schedule.play(0, :passed)
  expect schedule.next_order(0) == :dismiss
  schedule.end_child(0)
  expect schedule.next_order(0) == :start_child(1)
  expect schedule.histories[0].verdict() == :flaky and not schedule.histories[1].is_bystander
}

test "a crash between two tests costs neither, even with no retries" {
  var schedule = schedule_of(4, 2, retries: 0)
  expect schedule.next_order(0) == :start_child(0)
  schedule.play(0, :passed)
  expect schedule.next_order(0) == :send(2)
  schedule.end_child(0)
  expect schedule.next_order(0) == :start_child(2)
  expect schedule.histories.map(history => history.attempts.size) == [1, 0, 0, 0]
  expect schedule.histories.map(history => history.is_bystander) == [false, false, true, false]
}

test "a worker gives up after three false starts, and another takes its tests" {
  var schedule = schedule_of(3, 2)
  for id in [0, 2, 1] {
    expect schedule.next_order(0) == :start_child(id)
    schedule.end_child(0)
  }

  expect schedule.next_order(0) is none
  expect schedule.next_order(1) == :start_child(0)
}

// What a child does at its next turn.
type Move = go_on | fail_test | die

data FakeChild {
  given: List<TestId>,
  holds_test: Bool = true,
  has_begun: Bool = false,
  is_retry: Bool,
  is_dismissed: Bool = false,
}

// Plays the children, and keeps its own books, from the schedule's orders alone.
data Referee {
  schedule: Schedule,
  retries: Size,
  children: List<FakeChild?>,
  outcomes: List<List<Outcome>>,
}

fn Referee.is_waiting(self, id: TestId) -> Bool {
  is_held =
    @children.any(slot => slot is some(child) and child.holds_test and child.given.last() == id)
  not is_held and not @outcomes[id].has(:passed) and @outcomes[id].size <= @retries
}

fn Referee.is_any_waiting(self) -> Bool {
  any id in 0..@outcomes.size { @is_waiting(id) }
}

fn Referee.obey(edit self, worker: Size) {
  match @schedule.next_order(worker) {
    some(:start_child(id)) => {
      expect @children[worker] is none and @is_waiting(id)
      @children[worker] = FakeChild { given: [id], is_retry: not @outcomes[id].is_empty() }
    }
    some(:send(id)) => {
      expect @is_waiting(id) and @outcomes[id].is_empty()
      edit child = @children[worker] else panic("a test is sent to a child")
      expect not child.holds_test and not child.is_retry and not child.is_dismissed
      child.given.push(id)
      child.holds_test = true
    }
    some(:dismiss) => {
      edit child = @children[worker] else panic("only a child is dismissed")
      expect not child.holds_test
      child.is_dismissed = true
    }
    none => match @children[worker] {
      some(child) => expect child.holds_test or child.is_dismissed
      none => expect @schedule.has_given_up(worker) or not @is_any_waiting()
    }
  }
}

fn Referee.move(edit self, worker: Size, move: Move) {
  edit child = @children[worker] else return
  if child.has_begun {
    outcome: Outcome = match move {
      :go_on => :passed
      :fail_test => :failed
      :die => :crashed
    }

    @outcomes[child.given[child.given.size - 1]].push(outcome)
    @schedule.finish(worker, Attempt { outcome, time: 1s })
    child.holds_test = false
    child.has_begun = false
  } else if child.holds_test and move is not :die {
    @schedule.begin(worker)
    child.has_begun = true
  }

  if move is :die or child.is_dismissed {
    @schedule.end_child(worker)
    @children[worker] = none
  }
}

type Few = Int where 0 <= it <= 2

test "the rules hold however three workers' children interleave, fail and die" (
  times: List<u8>,
  retries: Few,
  moves: List<(Few, Move)>,
) {
  set_time_limit(120s)
  tests = times.map(ms => Test { name: "", expected_time: Duration.from_ms(ms) })
  var referee = Referee {
    schedule: Schedule(tests, 3, retries),
    retries,
    children: [none, none, none],
    outcomes: tests.map(_ => List<Outcome>()),
  }

  for (worker, move) in moves {
    referee.obey(worker)
    referee.move(worker, move)
  }

  // From here on the children behave, and no test needs more than four turns.
  for _ in 0..4 * (tests.size + 1) {
    for worker in 0..3 {
      referee.obey(worker)
      referee.move(worker, :go_on)
    }
  }

  expect referee.children.all(child => child is none)
  expect not referee.is_any_waiting()
    or [0, 1, 2].all(worker => referee.schedule.has_given_up(worker))
  recorded = referee.schedule.histories.map(history => history.attempts.map(each => each.outcome))
  expect recorded == referee.outcomes
}
