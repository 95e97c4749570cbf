// Verdicts, retries and bystanders.
import json
import server/scenarios { CommandResult, run_command }
import /src/main { began, with_suite }
import ./plans { FewJobs, Plans, names_for, reported_outcomes, with_tidy_teardowns }

with scenarios

// The odd milliseconds are what the simulated machine takes for each write, and for an exit.
test "real failures, flaky tests and bystanders are told apart" {
  with_suite(["a 1s pass", "b 1s fail pass", "c 2s crash crash", "d 1s fail pass"], () => {
    expect run_command("-j1 -t list suite") == CommandResult {
      exit_code: 1,
      stdout: """
        passed  a 1s pass  (1.004s)
        flaky   b 1s fail pass
          attempt 1 failed after 1.004s
            | try 1
          attempt 2 passed after 1.004s
            | try 2
        failed  c 2s crash crash
          attempt 1 crashed after 2.008s: the child exited with code 3
            | try 1
          attempt 2 crashed after 2.008s: the child exited with code 3
            | try 2
        flaky   d 1s fail pass  [bystander]
          attempt 1 failed after 1.004s
            | try 1
          attempt 2 passed after 1.004s
            | try 2

        4 tests: 1 passed, 1 failed, 2 flaky, 0 unrun (1 bystander)

        """,
    }

    expect began() == "a1 b2 b1 c1 c1 d1 d1"
  })
}

test "--retries sets how many more attempts a test gets" {
  (retries, exit_code, attempts) = each((0, 1, "a1"), (1, 1, "a1 a1"), (9, 0, "a1 a1 a1"))
  with_suite(["a 1s fail crash pass"], () => {
    expect run_command("--retries {retries} -t list suite").exit_code == exit_code
    expect began() == attempts
  })
}

test "each retry has a new child, and only a test that passes first time has no output kept" {
  run_as_written()
  with_suite(["a 1s pass", "b 1s fail fail pass", "c 1s fail fail fail"], () => {
    ran = run_command("-j1 --retries 2 --json -t list suite")
    expect ran.exit_code == 1 and began() == "a1 b2 b1 b1 c1 c1 c1"
    expect ran.stdout
      == [
        `{"tests":[{"name":"a 1s pass","verdict":"passed","bystander":false,"attempts":[`,
        `{"outcome":"passed","milliseconds":1004,"output":""}]},`,
        `{"name":"b 1s fail fail pass","verdict":"flaky","bystander":false,"attempts":[`,
        `{"outcome":"failed","milliseconds":1004,"output":"try 1\n"},`,
        `{"outcome":"failed","milliseconds":1004,"output":"try 2\n"},`,
        `{"outcome":"passed","milliseconds":1004,"output":"try 3\n"}]},`,
        `{"name":"c 1s fail fail fail","verdict":"failed","bystander":false,"attempts":[`,
        `{"outcome":"failed","milliseconds":1004,"output":"try 1\n"},`,
        `{"outcome":"failed","milliseconds":1004,"output":"try 2\n"},`,
        `{"outcome":"failed","milliseconds":1004,"output":"try 3\n"}]}]}`,
        "\n",
      ].join("")
  })
}

test "a retry waits for the child in which the test failed, even if a worker is idle" {
  with_suite(["a 3s fail-and-linger pass", "b 1s pass"], () => {
    expect run_command("-j2 -t list suite").exit_code == 0
    expect began().ends_with(" (done) a1")
  })
}

test "a crash between tests is blamed on neither" {
  with_suite(["a 1s pass-and-crash", "b 1s pass-and-crash"], () => {
    ran = run_command("-j1 --retries 0 -t list suite")
    expect ran.exit_code == 1 and began() == "a1 b1"

    // Only the second child's input had been closed.
    expect ran.stdout.ends_with(
      "2 passed, 0 failed, 0 flaky, 0 unrun (1 bystander); 1 failed teardown\n"
    )
    expect ran.stderr.lines() == [
      "testdeal: before it began b 1s pass-and-crash, a child exited with code 4",
      "testdeal: after its last test, a child exited with code 4",
    ]
  })
}

test "a test's entry depends on its own behavior alone, whatever runs beside it" (
  plans: Plans,
  jobs: FewJobs,
) {
  names = names_for(with_tidy_teardowns(plans))
  with_suite(names, () => {
    ran = run_command("--json -j{jobs} --timeout 2s -t list suite")
    printed = json.parse(ran.stdout)
    expect printed.at("tests").items().count() == plans.size
    for at, plan in plans {
      entry = printed.at("tests").item(at)
      expect entry.at("name").text() == names[at] and entry.at("verdict").text() == plan.verdict()
      expect reported_outcomes(ran.stdout, at) == plan.outcomes()

      // Only a crash or a hang in another test's first attempt makes a bystander. With one worker,
      // that has to be an earlier test.
      is_bystander = entry.at("bystander").bool() == true
      others = if jobs == 1 { copy plans[..at] } else { plans[..at] + plans[at + 1..] }
      if is_bystander {
        expect others.any(other => other.first.outcome is "crashed" | "hung")
      }

      if jobs == 1 and others.any(other => other.first is :crashing | :hanging) {
        expect is_bystander
      }
    }
  })
}
