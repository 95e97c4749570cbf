// Children that end badly after their last test.
import exec { Exec, Script }
import json
import server/scenarios { CommandResult, read_file, run_command, write_file }
import /src/main { durations_saved, with_script, with_suite }
import ./plans { FewJobs, Plans, names_for, reported_outcomes }

with scenarios

test "a child that won't exit is stopped, and its results stand" {
  with_script(
    Script { steps: [:stdout("##testdeal start a\n##testdeal pass a\n"), :sleep(1h)] },
    ran => {
      expect ran.exit_code == 1 and ran.stdout.starts_with("passed  a  (0s)\n")
      expect ran.stdout.contains("\nteardown failed: the child made no progress for 5s\n")
      expect ran.stderr == "testdeal: after its last test, a child made no progress for 5s\n"
    },
  )
}

test "a child that leaks after its tests have passed fails the run" {
  run_as_written()
  with_suite(["a", "b"], () => {
    Exec.register("scripted", Script {
      steps: [
        :stdout("##testdeal start a\n##testdeal pass a\n"),
        :read_until("b\n"),
        :stdout("##testdeal start b\n##testdeal pass b\n"),
        :read_to_end,
        :stdout("LeakSanitizer: 64 bytes leaked\n"),
      ],
      code: 23,
    })

    expect run_command("-j1 -t list scripted") == CommandResult {
      exit_code: 1,
      stdout: """
        passed  a  (0s)
        passed  b  (0s)
        teardown failed: the child exited with code 23
            | LeakSanitizer: 64 bytes leaked

        2 tests: 2 passed, 0 failed, 0 flaky, 0 unrun; 1 failed teardown

        """,
      stderr: """
        testdeal: after its last test, a child exited with code 23
            | LeakSanitizer: 64 bytes leaked

        """,
    }
  })
}

test "failed teardowns are listed as their children end, and change no saved time" {
  with_suite(["a 1s pass then-hang", "b 2s pass then-leak"], () => {
    ran = run_command("-j2 --timeout 3s -t list suite")
    expect ran.exit_code == 1 and ran.stdout == """
      passed  a 1s pass then-hang  (1.004s)
      passed  b 2s pass then-leak  (2.004s)
      teardown failed: the child exited with code 23
          | closing b 2s pass then-leak
      teardown failed: the child made no progress for 3s
          | closing a 1s pass then-hang

      2 tests: 2 passed, 0 failed, 0 flaky, 0 unrun; 2 failed teardowns

      """
    expect durations_saved().milliseconds.values() == [1004, 2004]
  })
}

test "a retry's child can fail its teardown, but not a child in which a test failed" {
  with_suite(["a 1s fail pass then-leak"], () => {
    ran = run_command("-t list suite")
    expect ran.exit_code == 1 and ran.stderr.count("exited with code 23") == 2
    expect ran.stdout.ends_with("1 flaky, 0 unrun; 1 failed teardown\n")

    write_file("other", "b 1s fail\nc 1s pass then-leak")
    expect run_command("-j1 --retries 0 -t other suite").stdout
      .ends_with("1 passed, 1 failed, 0 flaky, 0 unrun\n")
  })
}

test "every failed teardown is listed and fails the run, and no test pays for it" (
  plans: Plans,
  jobs: FewJobs,
  has_retry: Bool,
) {
  names = names_for(plans)
  with_suite(names, () => {
    ran = run_command("--json -j{jobs} --retries {Int(has_retry)} --timeout 2s -t list suite")
    printed = json.parse(ran.stdout)
    for at, plan in plans {
      expect reported_outcomes(ran.stdout, at) == plan.outcomes(has_retry)
    }

    has_all_passed = plans.all(plan => plan.outcomes(has_retry).has("passed"))
    confessed = read_file("confessed") else ""
    expect ran.exit_code == Int(not has_all_passed or confessed != "")
    expect ran.stdout.contains("failed_teardowns") == (confessed != "")
    if confessed == "" { return }

    // With several workers, a child that hangs may end after one that owned up later.
    listed = printed.at("failed_teardowns")
      .items()
      .map(entry => "{entry.at("reason").text()}: {entry.at("output").text()}")
      .join("")
    expect listed.lines().sorted() == confessed.lines().sorted()
    if jobs == 1 { expect listed == confessed }
  })
}
