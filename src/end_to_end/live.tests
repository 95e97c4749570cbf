// Seeing the results as they come.
import tasks
import server/scenarios { CommandResult, read_file, run_command, start_command }
import /src/main { began, durations_saved, with_suite }
import ./plans { FewJobs, Plans, names_for, numbered }

with scenarios

test "--live prints each entry when its test is done, and the failed teardowns last" {
  with_suite(["a 9s pass", "b 2s fail fail", "c 1s pass then-leak"], () => {
    process = start_command("--live -j3 -t list suite")
    _ = tasks.sleep(3s)  // By now b has failed once, but it's owed a retry.
    expect process.stdout() == "passed  c 1s pass then-leak  (1.004s)\n"
    _ = tasks.sleep(1.5s)
    so_far = process.stdout()
    expect so_far == """
      passed  c 1s pass then-leak  (1.004s)
      failed  b 2s fail fail
        attempt 1 failed after 2.004s
          | try 1
        attempt 2 failed after 2.004s
          | try 2

      """
    expect process.wait_for_exit(5s) == 1
    expect process.stdout() == so_far + """
      passed  a 9s pass  (9.004s)
      teardown failed: the child exited with code 23
          | closing c 1s pass then-leak

      3 tests: 2 passed, 1 failed, 0 flaky, 0 unrun; 1 failed teardown

      """
    expect process.stderr().lines() == [
      "testdeal: after its last test, a child exited with code 23",
      "    | closing c 1s pass then-leak",
    ]
  })
}

test "a live run whose reader leaves still finishes, and says so once" {
  with_suite(["a 1s pass", "b 1s pass", "c 1s pass"], () => {
    process = start_command("--live -j1 -t list suite")
    _ = tasks.sleep(each(0s, 1.5s, 2.5s))
    process.close_output()
    expect process.wait_for_exit(1m) == 3
    expect durations_saved().milliseconds.values() == [1004, 1004, 1004]
    expect process.stderr().starts_with("testdeal: the report is incomplete: ")
    expect process.stderr().lines().size == 1
  })
}

// All that a run leaves behind, apart from the order of its entries.
data Aftermath { ran: CommandResult, entries: List<Text>, began: Text, saved: Text? }

fn aftermath_of(names: [Text], arguments: Str) -> Aftermath {
  var aftermath: Aftermath? = none
  with_suite(names, () => {
    ran = run_command(arguments)
    parts = ran.stdout.replace("\n ", "\t").lines().map(part => copy part)
    aftermath = Aftermath {
      ran: CommandResult { ..ran, stdout: parts[names.size..].join("\n") },
      entries: parts[..names.size].sorted(),
      began: began(),
      saved: read_file("test-durations.json"),
    }
  })

  aftermath else panic("the scene ran")
}

test "--live changes nothing but the order of the entries" (
  plans: Plans,
  jobs: FewJobs,
  has_retry: Bool,
) {
  set_time_limit(120s)
  run_as_written()
  names = names_for(plans)
  arguments = "-j{jobs} --retries {Int(has_retry)} --timeout 2s -t list suite"
  expect aftermath_of(names, "--live {arguments}") == aftermath_of(names, arguments)
}

test "--live shows an abandoned test once, whether or not it gets to run after all" {
  run_as_written()
  names = numbered(12, "1s fail pass")
  arguments = "-j1 -t list {each("late5", "once", "broken")}"
  expect aftermath_of(names, "--live {arguments}") == aftermath_of(names, arguments)
}
