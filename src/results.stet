// What happened in a run and to each of its tests, and what to call it.
import json { Json }
import time { Milliseconds }

pub type Outcome = passed | failed | crashed | hung

// One run of a test that began.
pub data Attempt {
  outcome: Outcome,
  time: Milliseconds,
  reason: Text? = none,  // How the child ended, if it did so during the test.
  output: Text = "",
}

pub Attempt is Json { time as "milliseconds" }

pub type Verdict = passed | failed | flaky | unrun

pub type History {
  pub readonly name: Text,
  pub readonly attempts: List<Attempt> = [],
  pub readonly is_bystander: Bool = false,  // Its batch lost a child before this test had begun.
}
  // Nothing follows a pass.
  claim every at in 0..@attempts.size - 1 { @attempts[at].outcome is not :passed }

pub fn History.new(name: Str) -> History { History { name } }

pub fn History.has_run(self) -> Bool { not @attempts.is_empty() }

pub fn History.has_passed(self) -> Bool {
  claim result == @attempts.any(attempt => attempt.outcome is :passed)

  @attempts.last() is some(last) and last.outcome is :passed
}

// Whether the test is still owed a run, when each may be retried this many times.
pub fn History.is_due(self, retries: Size) -> Bool {
  claim if @attempts.is_empty() { result }
  claim result
    == (@attempts.size < 1 + retries and @attempts.all(attempt => attempt.outcome is not :passed))

  not @has_passed() and @attempts.size <= retries
}

pub fn History.add(edit self, take attempt: Attempt) {
  require not @has_passed()
  claim @attempts == old @attempts + [old attempt] and @name == old @name

  @attempts.push(attempt)
}

// The child of this test's batch crashed or hung while the test was waiting.
pub fn History.note_lost_child(edit self) {
  if not @has_run() { @is_bystander = true }
}

pub fn History.verdict(self) -> Verdict {
  spec ever_passed = @attempts.any(attempt => attempt.outcome is :passed)
  spec ever_failed = @attempts.any(attempt => attempt.outcome is not :passed)
  claim (result is :passed) == (ever_passed and not ever_failed)
  claim (result is :flaky) == (ever_passed and ever_failed)
  claim (result is :failed) == (ever_failed and not ever_passed)
  claim (result is :unrun) == @attempts.is_empty()

  if @attempts.is_empty() { return :unrun }
  if not @has_passed() { return :failed }
  if @attempts.size == 1 { :passed } else { :flaky }
}

// Whether there's one history for each of the names, in their order.
pub spec fn are_named(histories: [History], names: [Text]) -> Bool {
  histories.size == names.size and every at, history in histories { history.name == names[at] }
}

pub spec fn are_same_tests(after: [History], before: [History]) -> Bool {
  after.size == before.size and every at, history in after { history.name == before[at].name }
}

// A child that passed every test that it began, and ended badly after its input was closed.
pub data FailedTeardown {
  reason: Text,
  output: Text,  // What the child printed after its last result.
}

pub data Run {
  histories: List<History>,  // By test.
  failed_teardowns: List<FailedTeardown> = [],  // In the order in which the children ended.
  abandoned: List<Size> = [],  // The tests that no child would begin, even with no other running.
}

pub fn Run.is_success(self) -> Bool {
  // A run is green exactly when every test has a pass and no teardown failed.
  claim result == (@histories.all(history => history.has_passed()) and @failed_teardowns.size == 0)

  @failed_teardowns.is_empty() and @histories.all(history => history.verdict() is :passed | :flaky)
}
