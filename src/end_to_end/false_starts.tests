// Broken commands, and tests that no child will begin.
import exec { Exec, Script }
import server/scenarios { run_command, write_file }
import /src/main { began, saved_names, with_suite }
import ./plans { FewJobs, numbered }

with scenarios

test "a command that never begins a test leaves them all unrun, and shows why" {
  with_suite(["a", "b"], () => {
    ran = run_command("-j2 -t list broken")
    expect ran.exit_code == 1
    expect ran.stdout.starts_with("unrun   a  [bystander]\nunrun   b  [bystander]\n\n2 tests")
    expect ran.stderr.count("a child exited with code 1\n    | no such module\n") == 2 * 3 + 2
  })
}

test "a broken command isn't started once for every test" {
  with_suite(numbered(100, "1s pass"), () => {
    ran = run_command("-j8 -t list broken")
    expect ran.stderr.count("no such module") == 8 * 3 + 10
    expect ran.stderr.ends_with(
      "testdeal: stopped, since 10 lone children in a row began no test\n"
    )
    expect ran.exit_code == 1 and ran.stdout.contains("0 passed, 0 failed, 0 flaky, 100 unrun")
  })
}

test "a command that only works from its sixth start still runs every test" {
  names = numbered(6, "1s pass")
  with_suite(names, () => {
    ran = run_command("-j1 --retries 0 -t list late5")
    expect ran.stdout.contains("6 passed, 0 failed, 0 flaky, 0 unrun") and ran.exit_code == 0
  })
}

test "the tenth lone child is the last chance" {
  (outage, exit_code, counts) = each(
    (12, 0, "12 passed, 0 failed, 0 flaky, 0 unrun"),
    (13, 1, "0 passed, 0 failed, 0 flaky, 12 unrun"),
  )

  with_suite(numbered(12, "0s pass"), () => {
    ran = run_command("-j1 -t list late{outage}")
    expect ran.exit_code == exit_code and ran.stdout.ends_with("{counts} (12 bystanders)\n")
    expect ran.stderr.contains("stopped") == (outage == 13)
  })
}

test "a run that stops fails a test that was owed a retry, and saves its time" {
  with_suite(numbered(12, "1s fail"), () => {
    ran = run_command("-j1 -t list once")
    expect ran.exit_code == 1 and ran.stderr.contains("stopped")
    expect ran.stdout.starts_with("failed  t0: 1s fail\n  attempt 1 failed after 1.004s\n")
    expect ran.stdout.ends_with("0 passed, 1 failed, 0 flaky, 11 unrun (11 bystanders)\n")
    expect saved_names() == ["t0: 1s fail"]
  })
}

test "there's half a second between lone children, and no other pause" {
  (size, pauses) = each((1, 0), (2, 1), (10, 9), (11, 9))
  with_suite(numbered(size, "1s pass"), () => {
    start = Clock.monotonic()
    expect run_command("-j1 -t list broken").exit_code == 1
    expect (Clock.monotonic() - start).round_down(500ms) == 500ms * pauses
  })
}

test "the pause takes nothing from the next child's timeout" {
  with_suite(["a", "b"], () => {
    Exec.register("scripted", Script { steps: [:sleep(9800ms)], code: 7 })
    ran = run_command("-j1 --timeout 10s -t list scripted")
    expect ran.stderr.count("exited with code 7") == 3 + 2
  })
}

type ListSize = Int where 1 <= it <= 30
type Breakage = exiting | exiting_quietly | stalling | misspeaking

test "however a command is broken, it gets a fixed number of tries, and each test is reported" (
  size: ListSize,
  jobs: FewJobs,
  breakage: Breakage,
) {
  script = match breakage {
    :exiting => Script { code: 1 }
    :exiting_quietly => Script {}
    :stalling => Script { steps: [:sleep(1h)] }
    :misspeaking => Script { steps: [:stdout("##testdeal start x\n"), :read_to_end] }
  }

  names = numbered(size, "1s pass")
  with_suite(names, () => {
    Exec.register("scripted", script)
    ran = run_command("-j{jobs} --timeout 1s -t list scripted")
    expect ran.stderr.count("before it began") == 3 * min(jobs, size) + min(size, 10)
    expect ran.stderr.contains("stopped, since") == (size >= 10)
    expect ran.exit_code == 1 and ran.stdout.lines().size == size + 2
    for at, name in names { expect ran.stdout.lines()[at].starts_with("unrun   {name}") }
  })
}

test "tests that no child will begin don't keep the others from running" {
  jobs = each(1, 2)
  bad = List.filled_by(3 * jobs, at => "bad{at}: unloadable")
  with_suite(bad + ["x 1s pass", "y 1s pass", "z 1s pass"], () => {
    ran = run_command("-j{jobs} --retries 0 -t list suite")
    expect ran.exit_code == 1
      and ran.stdout.contains("3 passed, 0 failed, 0 flaky, {bad.size} unrun")
  })
}

test "broken tests with no saved time don't keep shorter ones from running" {
  run_as_written()
  names = ["slow 0s pass"] + numbered(13, "unloadable") + ["middle 0s pass", "quick 0s pass"]
  with_suite(names, () => {
    write_file(
      "test-durations.json",
      `{"milliseconds": {"slow 0s pass": 900, "middle 0s pass": 500, "quick 0s pass": 100}}`,
    )
    ran = run_command("-j1 -t list suite")
    expect ran.stdout.ends_with("3 passed, 0 failed, 0 flaky, 13 unrun (15 bystanders)\n")
    expect began().starts_with("slow1 t0:2 t0:1 t1:1 t2:1 t3:1 quick1 t4:2 ")
  })
}

test "a test that no child begins is tried four times, however many workers there are" {
  jobs = each(1, 4, 16)
  run_as_written()
  names = numbered(20, "0s pass") + ["stuck unloadable"]
  with_suite(names, () => {
    ran = run_command("-j{jobs} -t list suite")
    expect began().count("stuck") == 4 and not ran.stderr.contains("stopped")
    expect ran.exit_code == 1
      and ran.stdout.contains("\nunrun   stuck unloadable  [bystander]\n\n21 tests: 20 passed")
  })
}

test "a worker that gave up comes back while tests are waiting" {
  bad = List.filled_by(5, at => "bad{at}: unloadable")
  good = numbered(10, "10s pass")
  with_suite(bad + good, () => {
    start = Clock.monotonic()
    expect run_command("-j2 -t list suite").stdout.contains("10 passed, 0 failed, 0 flaky, 5 unrun")
    expect Clock.monotonic() - start < 65s
  })
}
