// Signals that end a run early.
import exec { Exec, Script }
import tasks
import server/scenarios { read_file, start_command }
import /src/main { saved_names, with_suite }
import ./plans { FewJobs, Plan, Plans, Tenths, names_for, numbered, with_tidy_teardowns }

with scenarios

test "an interrupted run still reports every test, and saves the times that it has" {
  with_suite(["a 1s pass", "b 1s fail hang", "c 1s pass"], () => {
    process = start_command("-j1 -t list suite")
    _ = tasks.sleep(10s)
    process.signal(each(:int, :term, :hup))
    expect process.wait_for_exit(5s) is some(code) and code > 128
    expect process.stdout() == """
      passed  a 1s pass  (1.004s)
      failed  b 1s fail hang
        attempt 1 failed after 1.004s
          | try 1
      unrun   c 1s pass

      3 tests: 1 passed, 1 failed, 0 flaky, 1 unrun

      """
    expect process.stderr() == "testdeal: interrupted during b 1s fail hang\n    | try 2\n"
    expect saved_names() == ["a 1s pass", "b 1s fail hang"]
  })
}

test "a signal keeps a held pass only if that began its line" {
  (prefix, verdict) = each(("", "passed  a"), ("log: ", "unrun   a"))
  run_as_written()
  with_suite(["a"], () => {
    Exec.register("scripted", Script {
      steps: [:stdout("##testdeal start a\n{prefix}##testdeal pass a\n"), :sleep(1h)],
    })

    process = start_command("-t list scripted")
    _ = tasks.sleep(10s)
    process.signal(:term)
    expect process.wait_for_exit(5s) == 143 and process.stdout().starts_with(verdict)
  })
}

test "an interrupt keeps the failed teardowns so far, and adds none" {
  with_suite(["a 1s pass then-hang", "b 1s pass then-leak"], () => {
    process = start_command("-j2 -t list suite")
    _ = tasks.sleep(10s)
    process.signal(:term)
    expect process.wait_for_exit(5s) == 143
    expect process.stdout().contains("teardown failed: the child exited with code 23\n")
    expect process.stdout().ends_with("2 passed, 0 failed, 0 flaky, 0 unrun; 1 failed teardown\n")
  })
}

test "an interrupt ends the pause at once, and no other child starts" {
  with_suite(numbered(12, "1s pass"), () => {
    process = start_command("-j1 -t list late99")
    _ = tasks.sleep(300ms)
    expect read_file("starts")?.size == 3 + 1
    process.signal(:term)
    expect process.wait_for_exit(100ms) == 143 and process.stdout().contains("12 unrun")
    expect read_file("starts")?.size == 3 + 1 and not process.stderr().contains("stopped")
  })
}

test "a signal that comes as the run is ending doesn't lose the report" {
  run_as_written()
  with_suite(["a 1s pass"], () => {
    process = start_command("-t list suite")
    _ = tasks.sleep(1s + 2ms * each(0..40))
    process.signal(:term)
    expect process.wait_for_exit(5s) is not none
    expect process.stdout().contains("\n1 test: ")
  })
}

test "an interrupted live run ends with the tests that weren't done, in the list's order" {
  with_suite(["a 1s fail hang", "b 1s hang", "c 2s pass then-hang", "d 1s pass"], () => {
    process = start_command("--live -j4 -t list suite")
    _ = tasks.sleep(10s)
    expect process.stdout() == "passed  d 1s pass  (1.004s)\n"  // The pass of c is still held.
    process.signal(:term)
    expect process.wait_for_exit(5s) == 143
    expect process.stdout() == """
      passed  d 1s pass  (1.004s)
      passed  c 2s pass then-hang  (2.004s)
      failed  a 1s fail hang
        attempt 1 failed after 1.004s
          | try 1
      unrun   b 1s hang

      4 tests: 2 passed, 1 failed, 0 flaky, 1 unrun

      """
  })
}

test "whenever a signal comes, each test is printed once, and none passes that wasn't going to" (
  plans: Plans,
  jobs: FewJobs,
  delay: Tenths,
) {
  names = names_for(with_tidy_teardowns(plans))
  with_suite(names, () => {
    process = start_command("-j{jobs} --timeout 2s -t list suite")
    _ = tasks.sleep(100ms * delay)
    process.signal(:term)
    expect process.wait_for_exit(5s) is not none
    printed = process.stdout()
    entries = printed.lines().filter(line => not line.starts_with(" "))
    expect entries.size == plans.size + 2  // A blank line and the summary follow them.
    for at, Plan { first, second, .. } in plans {
      expect entries[at][8..].starts_with(names[at])
      if entries[at].starts_with("passed") { expect first.outcome == "passed" }
      if entries[at].starts_with("flaky") { expect second.outcome == "passed" }
    }
  })
}
