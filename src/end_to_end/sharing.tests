// Tests that share a resource.
import json
import server/scenarios { read_file, run_command, write_file }
import /src/durations
import /src/main { durations_saved, time_of, with_suite }
import ./plans { Plans, names_for, reported_outcomes }

with scenarios

test "a resource that no listed test needs only gets a warning" {
  with_suite(["a 1s pass"], () => {
    write_file("needs", `{"db": {"tests": ["a*"]}, "gpu": {"tests": ["cuda*"]}}`)
    ran = run_command("--resources needs -t list suite")
    expect ran.exit_code == 0 and ran.stderr == "testdeal: no listed test needs \"gpu\"\n"
  })
}

test "waiting counts in no timeout or time, and makes no bystander" {
  with_suite(["a+db 3s pass", "b+db 3s pass", "c+db 3s pass", "x 1s crash pass"], () => {
    write_file("needs", `{"db": {"tests": ["*+db*"]}}`)
    ran = run_command("-j3 --timeout 4s --resources needs -t list suite")
    expect ran.stdout.ends_with("3 passed, 0 failed, 1 flaky, 0 unrun\n") and ran.stderr == ""
    expect durations_saved().milliseconds.values() == [3004, 3004, 3004, 1004]
  })
}

// With fewer tests, no limit of two could be passed.
type CrowdedPlans = Plans where it.size >= 3

test "whatever fails, crashes or hangs, no limit is passed and no attempt is lost" (
  plans: CrowdedPlans,
) {
  set_time_limit(120s)
  with_suite(names_for(plans, seconds: 0), () => {
    write_file("needs", `{"db": {"tests": ["*+db*"]}, "ui": {"limit": 2, "tests": ["*+ui*"]}}`)
    ran = run_command("--json -j3 --timeout 2s --resources needs -t list holding")
    for at, plan in plans { expect reported_outcomes(ran.stdout, at) == plan.outcomes() }

    var in_use = Map<Text, Text>()  // By worker.
    log = read_file("held") else panic("some test began")
    for line in log.lines() {
      (worker, tests) = line.cut(' ')
      expect worker is "1" | "2" | "3" and in_use.has(worker) == (tests is none)
      if tests is some(held) { in_use[worker] = held } else { in_use.swap_remove(worker) }
      expect in_use.count((_, held) => held.contains("+db")) <= 1
      expect in_use.count((_, held) => held.contains("+ui")) <= 2
    }
  })
}

// Runs groups of tests whose times are saved. Each has a name, a size, and the seconds for a test.
fn time_with_resources(jobs: Size, needs: Str, groups: [(Str, Size, Size)]) -> Duration {
  var past = durations.Durations {}, time = 0s
  for (group, size, seconds) in groups {
    for at in 0..size {
      past.milliseconds["{group}{at}: {seconds}s pass"] = 1000 * seconds
    }
  }

  with_suite(past.milliseconds.keys(), () => {
    write_file("test-durations.json", json.encode(past))
    write_file("needs", needs)
    time = time_of("-j{jobs} --resources needs -t list suite")
  })

  time
}

test "tests that share a resource don't pile up at the end" {
  needs = `{"db": {"tests": ["db*"]}}`
  expect time_with_resources(4, needs, [("plain", 30, 2), ("db", 20, 1)]) == 20s
}

test "tests that share a resource don't make a long test start late" {
  (jobs, long_tests) = each((2, 1), (3, 2))
  needs = `{"ui": {"limit": 2, "tests": ["ui*"]}}`
  expect time_with_resources(jobs, needs, [("ui", 20, 1), ("long", long_tests, 20)]) == 20s
}

test "a long test doesn't wait in the batch of a worker that's busy with a resource" {
  needs = `{"db": {"tests": ["db*"]}}`
  expect time_with_resources(3, needs, [("db", 12, 1), ("long", 1, 10), ("short", 14, 1)]) == 12s
}

test "three resources share two workers evenly" {
  needs = `{"a": {"tests": ["a*"]}, "b": {"tests": ["b*"]}, "c": {"tests": ["c*"]}}`
  expect time_with_resources(2, needs, [("a", 6, 1), ("b", 6, 1), ("c", 6, 1)]) <= 10s
}

test "urgent tests that no child will begin don't stop the run before the others have had a turn" {
  group = each("plain", "ui")
  good = List.filled_by(4, at => "{group}{at}: 1s pass")
  bad = List.filled_by(30, at => "db{at}: unloadable")
  run_as_written()
  with_suite(good + bad, () => {
    write_file(
      "needs",
      `{"db": {"tests": ["db*"]}, "ui": {"tests": ["ui*"]}, "all": {"tests": ["db*", "ui*"]}}`,
    )
    ran = run_command("-j2 --resources needs -t list suite")
    expect ran.stdout.contains("4 passed, 0 failed, 0 flaky, 30 unrun")
  })
}

test "resources take turns even if no test waits for them, and their tests stay in their batch" {
  (jobs, limit) = each((1, 1), (1, 5), (2, 2))
  bad = List.filled_by(24, at => "db{at}: unloadable")
  names = bad[..18] + ["ui1 0s pass", "ui2 0s pass"] + bad[18..]
  run_as_written()
  with_suite(names, () => {
    write_file("needs", "\{\"db\": \{\"limit\": {limit}, \"tests\": [\"db*\"]}}")
    ran = run_command("-j{jobs} --resources needs -t list suite")
    expect ran.stdout.ends_with("2 passed, 0 failed, 0 flaky, 24 unrun (26 bystanders)\n")
  })
}
