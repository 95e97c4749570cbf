// Dealing the tests by their times, and saving those.
import exec { Exec, Script }
import json
import tasks
import server/scenarios { check_all_or_nothing, run_command, start_command, write_file }
import /src/main { began, saved_names, time_of, with_suite }

with scenarios

test "an idle worker takes the tests that wait behind a slow one" {
  with_suite(["a 10s pass", "b 1s pass", "c 1s pass", "d 1s pass", "e 1s pass"], () => {
    expect time_of("-j2 -t list suite") == 10s
    expect began().ends_with("d2 c3 e4")
  })
}

test "the saved durations make the next run start its long test first" {
  with_suite(["a 5s pass pass", "b 5s pass pass", "c 10s pass pass"], () => {
    expect time_of("-j2 -t list suite") == 15s
    expect time_of("-j2 -t list suite") == 10s
  })
}

test "a new test is expected to take the median of the listed tests, and not of all that are saved" {
  with_suite(["short", "new1", "middle", "new2", "long"].map(name => "{name} 0s pass"), () => {
    write_file(
      "times",
      """
        \{"milliseconds": \{"short 0s pass": 100, "long 0s pass": 9000, "middle 0s pass": 400,
          "gone1": 20000, "gone2": 30000, "gone3": 40000}}
        """,
    )
    ran = run_command("-j1 --live --durations times -t list suite")
    expect ran.exit_code == 0
    expect ran.stdout.lines()[..5].map(line => line.words().list()[1]).join(" ")
      == "long new1 middle new2 short"
  })
}

test "two runs at once keep each other's durations, and those of tests that neither lists" {
  with_suite(["a 1s pass"], () => {
    write_file("other", "b 1s pass")
    write_file("test-durations.json", `{"milliseconds": {"old": 7}}`)
    exit_codes = tasks.map(["list", "other"], list => run_command("-t {list} suite").exit_code)
    expect exit_codes == [0, 0]
    expect saved_names() == ["a 1s pass", "b 1s pass", "old"]
  })
}

test "whatever fails, the durations are the old ones or the new ones" {
  with_suite(["a"], () => {
    Exec.register("scripted", Script {
      steps: [:stdout("##testdeal start a\n##testdeal pass a\n")],
    })

    // This is laid out as a save would, so a run whose children all get killed leaves the same
    // bytes.
    write_file("test-durations.json", json.pretty(`{"milliseconds":{"a":5,"old":7}}`) + "\n")
    check_all_or_nothing("-t list scripted")
  })
}

test "the report is printed even if the durations can't be saved" {
  with_suite(["a 1s pass"], () => {
    ran = run_command("--durations no/folder -t list suite")
    expect ran.exit_code == 3 and ran.stdout.starts_with("passed  a")
    expect ran.stdout.ends_with("\n\n1 test: 1 passed, 0 failed, 0 flaky, 0 unrun\n")
    expect ran.stderr.starts_with("testdeal: can't save the durations")
  })
}

test "the durations are saved even if nobody reads the report" {
  with_suite(["a 1s pass"], () => {
    process = start_command("-t list suite")
    process.close_output()
    expect process.wait_for_exit(1m) == 3 and saved_names() == ["a 1s pass"]
  })
}
