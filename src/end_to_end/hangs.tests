// Timeouts.
import exec { Script }
import tasks
import server/scenarios { run_command, start_command }
import /src/main { began, with_script, with_suite }
import ./plans { FewJobs, Tenths }

with scenarios

test "a test that hangs is stopped and retried alone, and each test has its own time" {
  with_suite(["a 4s pass", "b 4s pass", "c 1s hang pass", "d 1s pass"], () => {
    ran = run_command("-j1 --timeout 5s -t list suite")
    expect ran.exit_code == 0 and began() == "a1 b2 c3 c1 d1"
    expect ran.stdout.contains("flaky   c 1s hang pass\n  attempt 1 hung after 5")
    expect ran.stdout.ends_with("3 passed, 0 failed, 1 flaky, 0 unrun (1 bystander)\n")
  })
}

test "chatter doesn't put off a timeout, and a pass that comes after it doesn't count" {
  set_time_limit(120s)
  script = Script {
    steps: [
      :stdout("##testdeal start a\n"),
      :sleep(4s),
      :stdout("busy\n"),
      :sleep(2s),
      :stdout("##testdeal pass a\n"),
      :sleep(1h),
    ],
    ignores_signals: true,
  }

  with_script(script, ran => {
    expect ran.stdout.starts_with("failed  a\n  attempt 1 hung after 7")
    expect ran.stdout.contains("no progress for 5s\n    | busy\n    | ##testdeal pass a\n")
  })
}

test "a child that hangs before its first test leaves it unrun" {
  with_script(Script { steps: [:sleep(1h)] }, ran => {
    expect ran.stdout.starts_with("unrun   a")
    expect ran.stderr == "testdeal: before it began a, a child made no progress for 5s\n".repeat(4)
  })
}

test "whenever the runner is suspended, only a test that hangs is called hung" (
  delay: Tenths,
  pause: Tenths,
  jobs: FewJobs,
) {
  with_suite(["a 1s noisy-pass", "b 1s hang", "c 2s noisy-pass"], () => {
    process = start_command("-j{jobs} --retries 0 --timeout 4s -t list suite")
    _ = tasks.sleep(100ms * delay)
    process.signal(:stop)
    _ = tasks.sleep(1s * pause)
    process.signal(:cont)
    expect process.wait_for_exit(10s) == 1
    expect process.stdout().contains("failed  b 1s hang\n  attempt 1 hung")
    expect process.stdout().contains("2 passed, 1 failed") and process.stderr() == ""
  })
}
