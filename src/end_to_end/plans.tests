// Suites for fake_child.tests, and what should come of them.
import json
import ./fake_child { Teardown }

pub fn numbered(count: Size, script: Str) -> List<Text> {
  List.filled_by(count, at => "t{at}: {script}")
}

pub table Act        | word: Str   | outcome: Str {
  passing            | "pass"      | "passed"
  failing            | "fail"      | "failed"
  crashing           | "crash"     | "crashed"
  hanging            | "hang"      | "hung"
  lying_and_passing  | "lie-pass"  | "passed"
  lying_and_failing  | "lie-fail"  | "failed"
  lying_and_crashing | "lie-crash" | "crashed"
  lying_and_hanging  | "lie-hang"  | "hung"
}

// How one generated test behaves. Its needs only matter in a run that has a resources file.
pub data Plan { first: Act, second: Act, teardown: Teardown, needs_db: Bool, needs_ui: Bool }

pub type Plans = List<Plan> where 1 <= it.size <= 6
pub type FewJobs = Int where 1 <= it <= 3
pub type Tenths = Int where 1 <= it <= 80

// Each test's name, which is its script, when every attempt takes this long.
pub fn names_for(plans: [Plan], seconds: Size = 1) -> List<Text> {
  List.filled_by(plans.size, at => {
    Plan { first, second, teardown, needs_db, needs_ui } = plans[at]
    tags = "+db".repeat(Int(needs_db)) + "+ui".repeat(Int(needs_ui))
    "t{at}{tags}: {seconds}s {first.word} {second.word} {teardown.word}"
  })
}

// The same tests, in children that all end well.
pub fn with_tidy_teardowns(plans: [Plan]) -> List<Plan> {
  plans.map(plan => Plan { ..plan, teardown: :tidy })
}

// The outcomes that the test's attempts should have.
pub fn Plan.outcomes(self, has_retry: Bool = true) -> List<Text> {
  if @first.outcome == "passed" or not has_retry {
    [@first.outcome]
  } else {
    [@first.outcome, @second.outcome]
  }
}

// The verdict that it should get, if it has one retry.
pub fn Plan.verdict(self) -> Str {
  if @first.outcome == "passed" {
    "passed"
  } else if @second.outcome == "passed" {
    "flaky"
  } else {
    "failed"
  }
}

// The outcomes that a JSON report gives the test at this position.
pub fn reported_outcomes(report_json: Str, at: Size) -> List<Text> {
  printed = json.parse(report_json)
  printed.at("tests")
    .item(at)
    .at("attempts")
    .items()
    .map(attempt => "{attempt.at("outcome").text()}")
}
