import ./results { Outcome }

// The tests all take as long, so they're dealt in turn.
fn schedule_of(test_count: Size, workers: Size, retries: Size = 1) -> Schedule {
  Schedule(
    List.filled_by(test_count, id => Test { name: "t{id}", expected_time: 1s }),
    workers,
    retries,
  )
}

fn Schedule.play(edit self, worker: Size, outcome: Outcome) {
  @begin(worker)
  @finish(worker, Attempt { outcome, time: 1s })
}

test "a retry shares its child with no test before or after it" {
  var schedule = schedule_of(2, 1)
  expect schedule.next_order(0) == :start_child(0)
  schedule.play(0, :failed)
  expect schedule.next_order(0) == :dismiss
  schedule.end_child(0)
  expect schedule.next_order(0) == :start_child(0)
  schedule.play(0, :passed)
  expect schedule.next_order(0) == :dismiss
  schedule.end_child(0)
  expect schedule.next_order(0) == :start_child(1)
  expect schedule.histories[0].verdict() == :flaky and not schedule.histories[1].is_bystander
}

test "a crash between two tests costs neither, even with no retries" {
  var schedule = schedule_of(4, 2, retries: 0)
  expect schedule.next_order(0) == :start_child(0)
  schedule.play(0, :passed)
  expect schedule.next_order(0) == :send(2)
  schedule.end_child(0)
  expect schedule.next_order(0) == :start_child(2)
  expect schedule.histories.map(history => history.attempts.size) == [1, 0, 0, 0]
  expect schedule.histories.map(history => history.is_bystander) == [false, false, true, false]
}

test "a retry's child has no batch, so losing it makes no bystanders" {
  var schedule = schedule_of(2, 1)
  expect schedule.next_order(0) == :start_child(0)
  schedule.play(0, :failed)
  expect schedule.next_order(0) == :dismiss
  schedule.end_child(0)
  expect schedule.next_order(0) == :start_child(0)
  if each(false, true) { schedule.play(0, :crashed) }
  schedule.end_child(0)
  expect not schedule.histories.any(history => history.is_bystander)
}

test "a worker gives up after three false starts, and another takes its tests" {
  var schedule = schedule_of(3, 2)
  for id in [0, 2, 1] {
    expect schedule.next_order(0) == :start_child(id)
    schedule.end_child(0)
  }

  expect schedule.next_order(0) is none
  expect schedule.next_order(1) == :start_child(0)
}

test "once all workers have given up, one tries each test, and a test that begins brings them back" {
  var schedule = schedule_of(8, 2)
  for worker in [0, 0, 0, 1, 1, 1] {
    expect schedule.next_order(worker) is some(:start_child(_))
    schedule.end_child(worker)
  }

  expect schedule.next_order(1) is none and schedule.next_order(0) == :start_child(6)
  schedule.end_child(0)
  expect schedule.next_order(0) == :start_child(7) and schedule.next_order(1) is none
  expect schedule.starts.abandoned == [6]
  schedule.begin(0)
  expect schedule.next_order(1) == :start_child(0)
  expect schedule.starts.abandoned.is_empty()
}

fn Schedule.start_in_vain(edit self, times: Size) {
  for _ in 0..times {
    expect @next_order(0) is some(:start_child(_))
    @end_child(0)
  }
}

test "the run stops after ten lone children in a row, and a test that begins resets the count" {
  var schedule = schedule_of(30, 1)
  schedule.start_in_vain(3 + 9)
  expect schedule.next_order(0) is some(:start_child(_))
  schedule.play(0, :crashed)
  schedule.end_child(0)
  schedule.start_in_vain(3 + 9)
  expect not schedule.starts.has_stopped()
  schedule.start_in_vain(1)
  expect schedule.starts.has_stopped() and schedule.next_order(0) is none
}

test "a test that's set aside gets another lone child only if some test begins" {
  var schedule = schedule_of(2, 4)
  schedule.start_in_vain(3)
  for id in [1, 0, 1] {
    expect schedule.next_order(1) == :start_child(id)
    schedule.end_child(1)
  }

  // Each has been missed three times, though two workers have yet to try.
  expect schedule.next_order(2) is none and schedule.next_order(0) == :start_child(0)
  schedule.end_child(0)
  expect schedule.is_between_lone_children() and schedule.next_order(0) == :start_child(1)
  schedule.play(0, :failed)
  expect schedule.next_order(1) is none and schedule.next_order(0) == :dismiss
  schedule.end_child(0)

  // The retry needs a lone child too, and goes first.
  expect schedule.next_order(1) is none and schedule.next_order(0) == :start_child(1)
  schedule.play(0, :passed)
  expect schedule.next_order(0) == :dismiss
  schedule.end_child(0)
  expect schedule.next_order(0) == :start_child(0)
  schedule.end_child(0)
  expect schedule.next_order(0) is none and schedule.starts.abandoned == [0]
  expect schedule.histories.map(history => history.verdict()) == [:unrun, :flaky]
}

test "a test whose pass is held stays with its child, and is retried if it failed after all" {
  var schedule = schedule_of(2, 2)
  expect schedule.next_order(0) == :start_child(0)
  schedule.begin(0)
  schedule.hold_pass(0)
  expect schedule.next_order(0) == :send(1) and schedule.next_order(1) is none
  expect schedule.open_test(0) == 0 and schedule.histories[0].verdict() == :unrun
  schedule.finish(0, Attempt { outcome: :failed, time: 1s })
  expect schedule.child_of(0) == :offered(1) and schedule.next_order(1) is none
  schedule.play(0, :passed)
  expect schedule.next_order(0) == :dismiss
  schedule.end_child(0)
  expect schedule.next_order(1) == :start_child(0)
}

const db = Resource { id: 0, limit: 1 }
const socket = Resource { id: 1, limit: 1 }

fn needs_of(by_test: [List<Resource>]) -> Needs {
  Needs { by_test: Map.of_pairs(List.filled_by(by_test.size, id => (id, copy by_test[id]))) }
}

fn two_workers_for(by_test: [List<Resource>]) -> Schedule {
  Schedule(by_test.map(_ => Test { name: "", expected_time: 1s }), 2, 1, needs_of(by_test))
}

test "a child goes straight on with what it holds, and keeps that until it has ended" {
  var schedule = two_workers_for([[db], [db]])
  expect schedule.next_order(0) == :start_child(0) and schedule.next_order(1) is none
  schedule.play(0, :passed)
  expect schedule.next_order(1) is none and schedule.next_order(0) == :send(1)
  schedule.play(0, :failed)
  expect schedule.next_order(0) == :dismiss and schedule.next_order(1) is none
  schedule.end_child(0)
  expect schedule.next_order(1) == :start_child(1)
}

test "two children that each hold half of what a test needs are dismissed" {
  var schedule = two_workers_for([[db, socket], [db], [socket]])
  schedule.start_in_vain(1)
  expect schedule.next_order(0) == :start_child(1) and schedule.next_order(1) == :start_child(2)
  for worker in 0..2 {
    schedule.play(worker, :passed)
    expect schedule.next_order(worker) == :dismiss
  }

  schedule.end_child(0)
  expect schedule.next_order(0) is none
  schedule.end_child(1)
  expect schedule.next_order(0) == :start_child(0)
}

// What a child does at its next turn.
type Move = go_on | seem_to_pass | fail_test | die

data FakeChild {
  given: List<TestId>,
  latest_begun: Size = 0,  // It has the resources of the tests in `given` from here on.
  holds_test: Bool = true,
  has_begun: Bool = false,
  unconfirmed: TestId? = none,
  is_retry: Bool,
  is_dismissed: Bool = false,
}

// Plays the children, and keeps its own books, from the schedule's orders and batches alone.
data Referee {
  schedule: Schedule,
  retries: Size,
  times: List<u8>,              // By test.
  needs: List<List<Resource>>,  // By test.
  children: List<FakeChild?>,
  outcomes: List<List<Outcome>>,
  done: List<TestId> = [],
  false_starts: [Size; 3] = [0, 0, 0],  // In a row, by worker.
  lone_false_starts: Size = 0,          // In a row.
  sent: Set<TestId> = Set(),
  not_begun: List<TestId> = [],  // The test of each false start since a test last began.
  missed: List<TestId> = [],     // The test of each child that ended without beginning it.
  abandoned: Set<TestId> = Set(),
  bystanders: Set<TestId> = Set(),
  is_loadable: List<Bool>,  // By test. If it isn't, every child dies before beginning it.
}

fn Referee.have_all_given_up(self) -> Bool { @false_starts.all(count => count == 3) }

// Whatever a child says, any test that it was given may have something running until it ends.
fn Referee.is_waiting(self, id: TestId) -> Bool {
  not @children.any(slot => slot is some(child) and child.given.has(id))
    and not @abandoned.has(id)
    and not @outcomes[id].has(:passed)
    and @outcomes[id].size <= @retries
}

fn Referee.is_any_waiting(self) -> Bool {
  any id in 0..@outcomes.size { @is_waiting(id) }
}

fn Referee.is_set_aside(self, id: TestId) -> Bool { @missed.count(each => each == id) >= 3 }

// Whether there's no child, and each waiting test has been missed three times.
fn Referee.is_time_for_set_aside(self) -> Bool {
  @children.all(child => child is none)
    and every id in 0..@outcomes.size { not @is_waiting(id) or @is_set_aside(id) }
}

fn Referee.holds(self, slot: FakeChild?, resource: Resource) -> Bool {
  slot is some(child) and child.given[child.latest_begun..].any(id => @needs[id].has(resource))
}

// The waiting tests that the worker could be sent without going over a limit.
fn Referee.free_tests(self, worker: Size) -> List<TestId> {
  others = @children[..worker] + @children[worker + 1..]
  ids: List<TestId> = List.filled_by(@needs.size, id => id)
  is_time = @is_time_for_set_aside()
  ids.filter(
    id => @is_waiting(id) and (not @is_set_aside(id) or is_time) and @needs[id].all(resource => {
      others.count(other => @holds(other, resource)) < resource.limit
    })
  )
}

// How many turns the test's resources have had since a test last began, and how many of those went
// to tests with just the same needs.
fn Referee.turns_had(self, id: TestId) -> (Int, Int) {
  same = @not_begun.count(other => @needs[other] == @needs[id])
  sharing = @not_begun.count(other => @needs[other].any(resource => @needs[id].has(resource)))
  (max(same, sharing), same)
}

// No test goes ahead of one whose turn it is. Within that, every second lone child is sent the
// shortest test that no child has been sent, and the last of equals.
fn Referee.check_choice(self, worker: Size, id: TestId) {
  unsent = @free_tests(worker).filter(each => not @sent.has(each))
  shortest = unsent.min_by(each => (@turns_had(each), @times[each], -each)) else return
  expect @turns_had(id) <= @turns_had(shortest)
  if @lone_false_starts % 2 == 1 {
    expect id == shortest or @turns_had(id) < @turns_had(shortest)
  }
}

fn Referee.obey(edit self, worker: Size) {
  expect @schedule.is_between_lone_children()
    == (0 < @lone_false_starts < 10 and @children.all(child => child is none) and @is_any_waiting())

  match @schedule.next_order(worker) {
    some(:start_child(id)) => {
      expect @children[worker] is none and @is_waiting(id) and @lone_false_starts < 10
      expect @false_starts[worker] < 3
        or (@have_all_given_up() and @children.all(child => child is none))
      expect not @is_set_aside(id) or @is_time_for_set_aside()
      @check_choice(worker, id)
      @children[worker] = FakeChild { given: [id], is_retry: not @outcomes[id].is_empty() }
    }
    some(:send(id)) => {
      expect @is_waiting(id) and @outcomes[id].is_empty() and not @is_set_aside(id)
      @check_choice(worker, id)
      edit child = @children[worker] else panic("a test is sent to a child")
      expect not child.holds_test and not child.is_retry and not child.is_dismissed
      child.given.push(id)
      child.holds_test = true
    }
    some(:dismiss) => {
      free = @free_tests(worker)
      edit child = @children[worker] else panic("only a child is dismissed")
      expect not child.holds_test
      child.is_dismissed = true

      // Only a retry, past or to come, ends a child that could be sent a test.
      expect free.is_empty()
        or child.is_retry
        or (free + child.given).any(id => @outcomes[id].any(outcome => outcome is not :passed))
    }
    none => match @children[worker] {
      some(child) => expect child.holds_test or child.is_dismissed
      none => if not @free_tests(worker).is_empty() and @lone_false_starts < 10 {
        expect @false_starts[worker] == 3 and (worker > 0 or not @have_all_given_up())
      }
    }
  }

  if @children[worker] is some(child) {
    @sent.extend(child.given)
    for resource in @needs[child.given[child.given.size - 1]] {
      expect @children.count(slot => @holds(slot, resource)) <= resource.limit
    }
  }
}

fn Referee.move(edit self, worker: Size, move: Move) {
  edit child = @children[worker] else return
  id = child.given[child.given.size - 1]
  dies = move is :die or not @is_loadable[id]
  outcome: Outcome = match move {
    :go_on | :seem_to_pass => :passed
    :fail_test => :failed
    :die => :crashed
  }

  if child.unconfirmed.take() is some(earlier) {
    @outcomes[earlier].push(outcome)
    if outcome is :passed or @outcomes[earlier].size > @retries { @done.push(earlier) }
    @schedule.finish(worker, Attempt { outcome, time: 1s })
  }

  if child.has_begun and move is :seem_to_pass {
    @schedule.hold_pass(worker)
    child.unconfirmed = id
    child.holds_test = false
    child.has_begun = false
  } else if child.has_begun {
    @outcomes[id].push(outcome)
    if outcome is :passed or @outcomes[id].size > @retries { @done.push(id) }
    @schedule.finish(worker, Attempt { outcome, time: 1s })
    child.holds_test = false
    child.has_begun = false
  } else if child.holds_test and not dies {
    @schedule.begin(worker)
    child.has_begun = true
    child.latest_begun = child.given.size - 1
    @abandoned = Set()
    @not_begun = []
    @lone_false_starts = 0
    if @false_starts[worker] == 3 { @false_starts = [0, 0, 0] } else { @false_starts[worker] = 0 }
    if @false_starts.find(3) is some(idle) { @false_starts[idle] = 2 }
  } else if child.holds_test and child.given.size == 1 {
    @not_begun.push(id)
    if @false_starts[worker] == 3 {
      @abandoned.add(id)
      @lone_false_starts += 1
    } else {
      @false_starts[worker] += 1
    }
  }

  if dies or child.is_dismissed {
    if not child.is_dismissed and not child.is_retry {
      if child.holds_test { @bystanders.add(id) }
      for waiting in @schedule.backlog.batch_of(worker) {
        if @outcomes[waiting].is_empty() { @bystanders.add(waiting) }
      }
    }

    if child.holds_test and not child.has_begun { @missed.push(id) }
    @schedule.end_child(worker)
    @children[worker] = none
    if @is_any_waiting() and @is_time_for_set_aside() { @false_starts = [3, 3, 3] }
  }
}

type Few = Int where 0 <= it <= 2

test "the rules hold however three workers' children interleave, fail and die" (
  suite: List<(u8, Bool)>,  // Each test's time, and whether it can be loaded.
  retries: Few,
  moves: List<(Few, Move)>,
) {
  set_time_limit(120s)
  check_rules(suite, suite.map(_ => List<Resource>()), retries, moves)
}

test "the rules hold with resources too, and no limit is passed" (
  suite: List<(u8, Bool, [Bool; 4])>,  // Last comes whether the test needs each resource.
  retries: Few,
  moves: List<(Few, Move)>,
) {
  set_time_limit(120s)
  all = [db, socket, Resource { id: 2, limit: 2 }, Resource { id: 3, limit: 3 }]
  needs = suite.map(((_, _, is_needed)) => all.filter(resource => is_needed[resource.id]))
  check_rules(suite.map(((ms, is_loadable, _)) => (ms, is_loadable)), needs, retries, moves)
}

fn check_rules(suite: [(u8, Bool)], needs: [List<Resource>], retries: Few, moves: [(Few, Move)]) {
  tests = suite.map(((ms, _)) => Test { name: "", expected_time: Duration.from_ms(ms) })
  var referee = Referee {
    schedule: Schedule(tests, 3, retries, needs_of(needs)),
    retries,
    times: suite.map(((ms, _)) => ms),
    needs,
    children: [none, none, none],
    outcomes: tests.map(_ => List<Outcome>()),
    is_loadable: suite.map(((_, is_loadable)) => is_loadable),
  }

  for (worker, move) in moves {
    referee.obey(worker)
    referee.move(worker, move)
  }

  // From here on a child passes all that it can load. No test needs more than four turns, and
  // three more in which the workers give up.
  for _ in 0..7 * (tests.size + 1) {
    for worker in 0..3 {
      referee.obey(worker)
      referee.move(worker, :go_on)
    }
  }

  expect referee.children.all(child => child is none)
  expect referee.schedule.starts.has_stopped() == (referee.lone_false_starts == 10)
  expect not referee.is_any_waiting() or referee.lone_false_starts == 10
  for id, history in referee.schedule.histories {
    expect referee.schedule.starts.abandoned.has(id) == referee.abandoned.has(id)
    expect history.is_bystander == referee.bystanders.has(id)
  }

  recorded = referee.schedule.histories.map(history => history.attempts.map(each => each.outcome))
  expect recorded == referee.outcomes
  expect referee.schedule.done == referee.done
}

type Jobs = Int where 1 <= it <= 8
type Crowd = Int where 0 <= it <= 40

// Takes the worker's next step, with a child that passes whatever isn't broken, and dies on the
// rest.
fn Schedule.step(edit self, worker: Size, is_broken: fn(TestId) -> Bool) {
  _ = @next_order(worker)
  match @child_of(worker) {
    :starting(id) | :offered(id) => if is_broken(id) { @end_child(worker) } else { @begin(worker) }
    :running(_) => @finish(worker, Attempt { outcome: :passed, time: 1s })
    :leaving => @end_child(worker)
    :absent | :ready | :spent => {}
  }
}

// The workers step in the given order, and then in turn until the run is over.
fn Schedule.play_out(edit self, order: [u8], is_broken: fn(TestId) -> Bool) {
  for pick in order { @step(Int(pick) % @worker_count(), is_broken) }
  loop {
    for worker in 0..@worker_count() { _ = @next_order(worker) }
    if not @has_children() { return }
    for worker in 0..@worker_count() { @step(worker, is_broken) }
  }
}

test "however many broken tests have the same time, they leave no test with another time unrun" (
  healthy: List<u8>,  // Each test's time.
  broken: Crowd,
  broken_time: u8,
  jobs: Jobs,
  order: List<u8>,
) {
  times = healthy + List.filled(broken, broken_time)
  tests = times.map(ms => Test { name: "", expected_time: Duration.from_ms(ms) })
  var schedule = Schedule(tests, jobs, 0)
  schedule.play_out(order, id => id >= healthy.size)
  for id, time in healthy {
    expect time == broken_time or schedule.histories[id].has_passed()
  }
}

test "whatever the jobs and the limits are, one broken resource leaves no other test unrun" (
  suite: List<(u8, [Bool; 3])>,  // Each test's time, and whether it needs each resource.
  more_broken: Crowd,
  limits: [Jobs; 3],
  jobs: Jobs,
  order: List<u8>,
) {
  // The broken resource is the first, and has tests at both ends of the line.
  listed = suite
    + List.filled(more_broken, (u8(255), [true, true, false]))
    + List.filled(more_broken, (u8(0), [true, false, true]))
  all = List.filled_by(3, id => Resource { id, limit: limits[id] })
  needs = listed.map(((_, is_needed)) => all.filter(resource => is_needed[resource.id]))
  tests = listed.map(((ms, _)) => Test { name: "", expected_time: Duration.from_ms(ms) })
  var schedule = Schedule(tests, jobs, 0, needs_of(needs))
  schedule.play_out(order, id => needs[id].has(all[0]))
  for id, history in schedule.histories { expect history.has_passed() != needs[id].has(all[0]) }
}

test "however many workers there are, no test that can't begin is tried more than four times" (
  suite: List<(u8, Bool)>,  // Each test's time, and whether it's broken.
  jobs: Jobs,
  order: List<u8>,
) {
  tests = suite.map(((ms, _)) => Test { name: "", expected_time: Duration.from_ms(ms) })
  var schedule = Schedule(tests, jobs, 0), tries = List.filled(suite.size, 0)
  schedule.play_out(order, id => {
    tries[id] += 1
    suite[id].1
  })

  expect tries.all(count => count <= 4)
}
