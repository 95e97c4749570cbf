// What a child says, and when a pass counts.
import exec { Exec, Script }
import server/scenarios { CommandResult, run_command }
import /src/main { with_script, with_suite }

with scenarios

test "only a test's own start and pass make it passed" {
  (output, verdict, reason) = each(
    ("##testdeal start a\n", "failed", "exited with code 0"),
    (
      "##testdeal start a\nhm\n##testdeal pass b\n",
      "failed",
      "said \"pass b\" out of turn\n    | hm",
    ),
    ("##testdeal start b\n##testdeal pass a\n", "unrun", "said \"start b\" out of turn"),
    ("##testdeal pass a\n", "unrun", "said \"pass a\" out of turn"),
  )

  with_script(Script { steps: [:stdout(output)] }, ran => {
    expect ran.exit_code == 1 and ran.stdout.starts_with(verdict)
    expect (ran.stdout + ran.stderr).contains(reason)
  })
}

test "a pass with no start before it leaves the test an unrun bystander" {
  with_script(Script { steps: [:stdout("##testdeal pass a\n"), :read_to_end] }, ran => {
    expect ran.exit_code == 1 and ran.stderr.contains("out of turn")
    expect ran.stdout
      == "unrun   a  [bystander]\n\n1 test: 0 passed, 0 failed, 0 flaky, 1 unrun (1 bystander)\n"
  })
}

test "a pass doesn't count if the child goes on to say that the test failed" {
  prefix = each("log: ", "")
  steps: List<exec.ScriptStep> = [
    :stdout("##testdeal start a\n{prefix}##testdeal pass a\n"),
    :sleep(each(0s, 1s)),
    :stdout("{prefix}##testdeal pass a\noops\n##testdeal fail a\n"),
  ]

  run_as_written()
  with_script(Script { steps }, ran => {
    expect ran.exit_code == 1 and ran.stderr == ""
    expect ran.stdout.starts_with("failed  a\n  attempt 1 failed after ")
    expect ran.stdout.contains("    | {prefix}##testdeal pass a\n".repeat(2) + "    | oops\n")
  })
}

test "a fail overrules a pass even once the next test has been sent" {
  run_as_written()
  with_suite(["a", "b"], () => {
    Exec.register("scripted", Script {
      steps: [
        :stdout("##testdeal start a\n##testdeal pass a\n"),
        :read_until("b\n"),
        :stdout("oops\n##testdeal fail a\n##testdeal start b\n...##testdeal pass b\n"),
        :read_to_end,
      ],
    })

    expect run_command("-j1 --retries 0 -t list scripted") == CommandResult {
      exit_code: 1,
      stdout: """
        failed  a
          attempt 1 failed after 4ms
            | ##testdeal pass a
            | oops
        passed  b  (0s)

        2 tests: 1 passed, 1 failed, 0 flaky, 0 unrun

        """,
    }
  })
}

test "a pass that follows other text on its line only counts if the child ends well" {
  (code, pause, verdict) = each(
    (0, 0s, "passed  a  ("),
    (3, 0s, "failed  a\n  attempt 1 crashed"),
    (0, 1h, "failed  a\n  attempt 1 hung"),
  )

  run_as_written()
  with_script(
    Script { code, steps: [:stdout("##testdeal start a\ndots##testdeal pass a\n"), :sleep(pause)] },
    ran => expect ran.stdout.starts_with(verdict),
  )
}

test "a result is read even if the test left a marker on its line" {
  (output, verdict) = each(
    ("see ##testdeal docs##testdeal pass a\n", "passed  a  ("),
    ("log: ##testdeal pass a##testdeal pass a\n", "passed  a  ("),
    ("log: ##testdeal pass a\nsee ##testdeal docs##testdeal fail a\n", "failed  a\n"),
  )

  run_as_written()
  with_script(
    Script { steps: [:stdout("##testdeal start a\n{output}"), :read_to_end] },
    ran => expect ran.stdout.starts_with(verdict) and ran.stderr == "",
  )
}

test "messages may come on standard error, and a fail may follow other text on its line" {
  run_as_written()
  said = "##testdeal start a\npassed  x  (0s)\n\tat line 3\ngot 4##testdeal fail a\n"
  with_script(Script { steps: [:stderr(said), :read_to_end] }, ran => {
    expect ran.exit_code == 1 and ran.stdout == """
      failed  a
        attempt 1 failed after 0s
          | passed  x  (0s)
          |     at line 3
          | got 4

      1 test: 0 passed, 1 failed, 0 flaky, 0 unrun

      """
  })
}

test "a test's name may look like a message" {
  name = "reads ##testdeal fail b"
  with_suite([name], () => {
    Exec.register("scripted", Script {
      steps: [:stdout("##testdeal start {name}\n##testdeal pass ##testdeal pass {name}\n")],
    })

    expect run_command("-t list scripted").stdout.starts_with("passed  {name}  (")
  })
}

table Line      | text: Str {
  start_a       | "##testdeal start a"
  pass_a        | "##testdeal pass a"
  logged_pass_a | "log: ##testdeal pass a"
  fail_a        | "##testdeal fail a"
  logged_fail_a | "log: ##testdeal fail a"
  pass_ab       | "##testdeal pass ab"
  noise         | "pass a"
}

type Ending = cleanly | by_crash | never_ending
type Lines = List<Line> where it.size <= 5

// The verdict that NOTES.md gives the test "a", if its child prints these lines after "start".
fn model_verdict(lines: [Line], ending: Ending) -> Str {
  messages = lines.filter(line => line is not :noise)
  passes = messages.find_where(line => line is not :pass_a | :logged_pass_a) else messages.size
  if passes == 0 or messages.get(passes) is some(:fail_a | :logged_fail_a) { return "failed" }
  ends_well = passes == messages.size and ending is :cleanly
  if ends_well or messages[passes - 1] is :pass_a { "passed" } else { "failed" }
}

// Whether that child, once "a" has passed, goes wrong after its input is closed. Unless it pauses,
// the runner hears all that it says, and any exit, before there's a chance to close that.
fn model_fails_teardown(lines: [Line], ending: Ending, pause: Bool) -> Bool {
  is_out_of_turn = lines.any(line => line is not :noise | :pass_a | :logged_pass_a)
  if pause {
    is_out_of_turn or ending is not :cleanly
  } else {
    not is_out_of_turn and ending is :never_ending
  }
}

test "whatever a child says during a test, the verdict is the model's" (
  lines: Lines,
  ending: Ending,
  pause: Bool,
) {
  var steps: List<exec.ScriptStep> = [:stdout("##testdeal start a\n")]
  for line in lines {
    steps.push(:stdout("{line.text}\n"))
    if pause { steps.push(:sleep(100ms)) }
  }

  if ending is :never_ending { steps.push(:sleep(1h)) }
  verdict = model_verdict(lines, ending)
  fails_teardown = verdict == "passed" and model_fails_teardown(lines, ending, pause)
  with_script(Script { steps, code: if ending is :by_crash { 3 } else { 0 } }, ran => {
    expect ran.stdout.starts_with("{verdict}  a")
    expect ran.stdout.contains("\nteardown failed: ") == fails_teardown
    expect ran.exit_code == Int(verdict == "failed" or fails_teardown)
  })
}
