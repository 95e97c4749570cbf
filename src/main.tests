// These tests run the real main on a simulated machine, with simulated children.
import exec { Script }
import json
import server/scenarios {
  CommandResult, check_all_or_nothing, read_file, run_command, start_command, write_file,
}

with scenarios

fn say(line: Str) { io.write_stdout("{line}\n") }

// A test's name is its script. "b 2s crash pass" takes 2 seconds, crashes its child the first time,
// and passes the second. Each attempt is logged in the file "began", with its place in its child.
// A last word such as "then-leak" says how the child ends, if no other test follows in it.
fn serve_tests(logs_holding: Bool) -> u8 {
  var input = io.stdin(), place = 0, latest_name = "", has_failure = false
  while input.read_line() is some(line) {
    name = line.utf8_lossy()
    words = name.words().list()
    place += 1
    io.append_lines("began", "{words[0]}{place}\n")
    attempt = io.read_text("began").count(words[0])
    if logs_holding { hold_for_a_while("{latest_name} {name}") }
    if words.last() == "unloadable" { return 5 }
    say("##testdeal start {name}")
    _ = tasks.sleep(1s * (words[1].trim_suffix("s").to_int() else panic("a number of seconds")))
    say("try {attempt}")
    if logs_holding { hold_for_a_while(name) }

    // An act such as "lie-fail" first logs a line that looks like a pass, and goes on running.
    if words[1 + attempt].starts_with("lie-") {
      say("log: ##testdeal pass {name}")
      _ = tasks.sleep(100ms)
    }

    match words[1 + attempt].trim_prefix("lie-") {
      "crash" => return 3
      "hang" => _ = tasks.sleep(forever)
      "pass-and-crash" => {
        say("##testdeal pass {name}")
        _ = tasks.sleep(1s)
        return 4
      }
      "noisy-pass" => {
        say("x".repeat(200_000))  // This is more than a pipe holds.
        say("##testdeal pass {name}")
      }
      "fail-and-linger" => {
        say("##testdeal fail {name}")
        _ = tasks.sleep(1s)
        io.append_lines("began", "(done)\n")
      }
      word => say("##testdeal {word} {name}")
    }

    latest_name = name
    if words[1 + attempt].contains("fail") { has_failure = true }
  }

  if logs_holding { hold_for_a_while(latest_name) }
  tear_down(latest_name, has_failure)
}

// Logs in the file "held" when the worker begins and stops using what these tests need.
fn hold_for_a_while(names: Str) {
  worker = Env.get("TESTDEAL_WORKER") else panic("each child has a number")
  io.append_lines("held", "{worker} {names}\n")
  _ = tasks.sleep(300ms)
  io.append_lines("held", "{worker}\n")
}

table Teardown | word: Str     | reason: Str {
  tidy         | "then-close"  | ""
  leaking      | "then-leak"   | "exited with code 23"
  stuck        | "then-hang"   | "made no progress for 2s"
  babbling     | "then-babble" | "said \"start x\" out of turn"
}

// A child that's about to end badly, though all its tests passed, owns up in the file "confessed".
fn tear_down(latest_name: Str, has_failure: Bool) -> u8 {
  teardown = Teardown.all.first_where(each => latest_name.ends_with(each.word)) else return 0
  say("closing {latest_name}")
  if teardown is not :tidy and not has_failure {
    io.append_lines("confessed", "{teardown.reason}: closing {latest_name}\n")
  }

  if teardown is :babbling { say("##testdeal start x") }
  if teardown is :stuck { _ = tasks.sleep(forever) }
  if teardown is :leaking { 23 } else { 0 }
}

fn count_start() -> Size {
  io.append_lines("starts", "\n")
  io.read("starts").size
}

fn play_program(program: Str) -> u8 {
  if program == "broken" {
    Console.print("no such module")
    return 1
  }

  if program == "once" and (count_start() catch _ { return 99 }) > 1 { return 1 }

  // "late5" only works after its fifth start.
  if program.strip_prefix("late")?.to_int() is some(outage) {
    if (count_start() catch _ { return 99 }) <= outage { return 1 }
  }

  serve_tests(logs_holding: program == "holding") catch _ { 99 }
}

fn with_suite(tests: [Text], scene: fn()) {
  scenarios.run(main, autostart: false, other_programs: play_program, () => {
    write_file("list", tests.join("\n"))
    scene()
  })
}

fn began() -> Text { (read_file("began") else "").lines().join(" ") }

fn durations_saved() -> durations.Durations {
  saved = read_file("test-durations.json") else return durations.Durations {}
  json.decode_saved<durations.Durations>(saved)
}

fn saved_names() -> List<Text> { durations_saved().milliseconds.keys().sorted() }

fn time_of(arguments: Str) -> Duration {
  start = Clock.monotonic()
  expect run_command(arguments).exit_code == 0
  (Clock.monotonic() - start).round_down(1s)
}

// The odd milliseconds are what the simulated machine takes for each write, and for an exit.
test "real failures, flaky tests and bystanders are told apart" {
  with_suite(["a 1s pass", "b 1s fail pass", "c 2s crash crash", "d 1s fail pass"], () => {
    expect run_command("-j1 -t list suite") == CommandResult {
      exit_code: 1,
      stdout: """
        passed  a 1s pass  (1.004s)
        flaky   b 1s fail pass
          attempt 1 failed after 1.004s
            | try 1
          attempt 2 passed after 1.004s
            | try 2
        failed  c 2s crash crash
          attempt 1 crashed after 2.008s: the child exited with code 3
            | try 1
          attempt 2 crashed after 2.008s: the child exited with code 3
            | try 2
        flaky   d 1s fail pass  [bystander]
          attempt 1 failed after 1.004s
            | try 1
          attempt 2 passed after 1.004s
            | try 2

        4 tests: 1 passed, 1 failed, 2 flaky, 0 unrun (1 bystander)

        """,
    }

    expect began() == "a1 b2 b1 c1 c1 d1 d1"
  })
}

test "--retries sets how many more attempts a test gets" {
  (retries, exit_code, attempts) = each((0, 1, "a1"), (1, 1, "a1 a1"), (9, 0, "a1 a1 a1"))
  with_suite(["a 1s fail crash pass"], () => {
    expect run_command("--retries {retries} -t list suite").exit_code == exit_code
    expect began() == attempts
  })
}

test "a retry waits for the child in which the test failed, even if a worker is idle" {
  with_suite(["a 3s fail-and-linger pass", "b 1s pass"], () => {
    expect run_command("-j2 -t list suite").exit_code == 0
    expect began().ends_with(" (done) a1")
  })
}

test "a crash between tests is blamed on neither" {
  with_suite(["a 1s pass-and-crash", "b 1s pass-and-crash"], () => {
    ran = run_command("-j1 --retries 0 -t list suite")
    expect ran.exit_code == 1 and began() == "a1 b1"

    // Only the second child's input had been closed.
    expect ran.stdout.ends_with(
      "2 passed, 0 failed, 0 flaky, 0 unrun (1 bystander); 1 failed teardown\n"
    )
    expect ran.stderr.lines() == [
      "testdeal: before it began b 1s pass-and-crash, a child exited with code 4",
      "testdeal: after its last test, a child exited with code 4",
    ]
  })
}

test "an idle worker takes the tests that wait behind a slow one" {
  with_suite(["a 10s pass", "b 1s pass", "c 1s pass", "d 1s pass", "e 1s pass"], () => {
    expect time_of("-j2 -t list suite") == 10s
    expect began().ends_with("d2 c3 e4")
  })
}

test "the saved durations make the next run start its long test first" {
  with_suite(["a 5s pass pass", "b 5s pass pass", "c 10s pass pass"], () => {
    expect time_of("-j2 -t list suite") == 15s
    expect time_of("-j2 -t list suite") == 10s
  })
}

test "a command that never begins a test leaves them all unrun, and shows why" {
  with_suite(["a", "b"], () => {
    ran = run_command("-j2 -t list broken")
    expect ran.exit_code == 1
    expect ran.stdout.starts_with("unrun   a  [bystander]\nunrun   b  [bystander]\n\n2 tests")
    expect ran.stderr.count("a child exited with code 1\n    | no such module\n") == 2 * 3 + 2
  })
}

fn numbered(count: Size, script: Str) -> List<Text> {
  List.filled_by(count, at => "t{at}: {script}")
}

test "a broken command isn't started once for every test" {
  with_suite(numbered(100, "1s pass"), () => {
    ran = run_command("-j8 -t list broken")
    expect ran.stderr.count("no such module") == 8 * 3 + 10
    expect ran.stderr.ends_with(
      "testdeal: stopped, since 10 lone children in a row began no test\n"
    )
    expect ran.exit_code == 1 and ran.stdout.contains("0 passed, 0 failed, 0 flaky, 100 unrun")
  })
}

test "tests that no child will begin don't keep the others from running" {
  jobs = each(1, 2)
  bad = List.filled_by(3 * jobs, at => "bad{at}: unloadable")
  with_suite(bad + ["x 1s pass", "y 1s pass", "z 1s pass"], () => {
    ran = run_command("-j{jobs} --retries 0 -t list suite")
    expect ran.exit_code == 1
      and ran.stdout.contains("3 passed, 0 failed, 0 flaky, {bad.size} unrun")
  })
}

test "broken tests with no saved time don't keep shorter ones from running" {
  run_as_written()
  names = ["slow 0s pass"] + numbered(13, "unloadable") + ["middle 0s pass", "quick 0s pass"]
  with_suite(names, () => {
    write_file(
      "test-durations.json",
      `{"milliseconds": {"slow 0s pass": 900, "middle 0s pass": 500, "quick 0s pass": 100}}`,
    )
    ran = run_command("-j1 -t list suite")
    expect ran.stdout.ends_with("3 passed, 0 failed, 0 flaky, 13 unrun (15 bystanders)\n")
    expect began().starts_with("slow1 t0:2 t0:1 t1:1 t2:1 t3:1 quick1 t4:2 ")
  })
}

test "a command that only works from its sixth start still runs every test" {
  names = numbered(6, "1s pass")
  with_suite(names, () => {
    ran = run_command("-j1 --retries 0 -t list late5")
    expect ran.stdout.contains("6 passed, 0 failed, 0 flaky, 0 unrun") and ran.exit_code == 0
  })
}

test "the tenth lone child is the last chance" {
  (outage, exit_code, counts) = each(
    (12, 0, "12 passed, 0 failed, 0 flaky, 0 unrun"),
    (13, 1, "0 passed, 0 failed, 0 flaky, 12 unrun"),
  )

  with_suite(numbered(12, "0s pass"), () => {
    ran = run_command("-j1 -t list late{outage}")
    expect ran.exit_code == exit_code and ran.stdout.ends_with("{counts} (12 bystanders)\n")
    expect ran.stderr.contains("stopped") == (outage == 13)
  })
}

test "a run that stops fails a test that was owed a retry, and saves its time" {
  with_suite(numbered(12, "1s fail"), () => {
    ran = run_command("-j1 -t list once")
    expect ran.exit_code == 1 and ran.stderr.contains("stopped")
    expect ran.stdout.starts_with("failed  t0: 1s fail\n  attempt 1 failed after 1.004s\n")
    expect ran.stdout.ends_with("0 passed, 1 failed, 0 flaky, 11 unrun (11 bystanders)\n")
    expect saved_names() == ["t0: 1s fail"]
  })
}

test "there's half a second between lone children, and no other pause" {
  (size, pauses) = each((1, 0), (2, 1), (10, 9), (11, 9))
  with_suite(numbered(size, "1s pass"), () => {
    start = Clock.monotonic()
    expect run_command("-j1 -t list broken").exit_code == 1
    expect (Clock.monotonic() - start).round_down(500ms) == 500ms * pauses
  })
}

test "an interrupt ends the pause at once, and no other child starts" {
  with_suite(numbered(12, "1s pass"), () => {
    process = start_command("-j1 -t list late99")
    _ = tasks.sleep(300ms)
    expect read_file("starts")?.size == 3 + 1
    process.signal(:term)
    expect process.wait_for_exit(100ms) == 143 and process.stdout().contains("12 unrun")
    expect read_file("starts")?.size == 3 + 1 and not process.stderr().contains("stopped")
  })
}

test "the pause takes nothing from the next child's timeout" {
  with_suite(["a", "b"], () => {
    Exec.register("scripted", Script { steps: [:sleep(9800ms)], code: 7 })
    ran = run_command("-j1 --timeout 10s -t list scripted")
    expect ran.stderr.count("exited with code 7") == 3 + 2
  })
}

type ListSize = Int where 1 <= it <= 30
type Breakage = exiting | exiting_quietly | stalling | misspeaking

test "however a command is broken, it gets a fixed number of tries, and each test is reported" (
  size: ListSize,
  jobs: FewJobs,
  breakage: Breakage,
) {
  script = match breakage {
    :exiting => Script { code: 1 }
    :exiting_quietly => Script {}
    :stalling => Script { steps: [:sleep(1h)] }
    :misspeaking => Script { steps: [:stdout("##testdeal start x\n"), :read_to_end] }
  }

  names = numbered(size, "1s pass")
  with_suite(names, () => {
    Exec.register("scripted", script)
    ran = run_command("-j{jobs} --timeout 1s -t list scripted")
    expect ran.stderr.count("before it began") == 3 * min(jobs, size) + min(size, 10)
    expect ran.stderr.contains("stopped, since") == (size >= 10)
    expect ran.exit_code == 1 and ran.stdout.lines().size == size + 2
    for at, name in names { expect ran.stdout.lines()[at].starts_with("unrun   {name}") }
  })
}

test "a test that no child begins is tried four times, however many workers there are" {
  jobs = each(1, 4, 16)
  run_as_written()
  names = numbered(20, "0s pass") + ["stuck unloadable"]
  with_suite(names, () => {
    ran = run_command("-j{jobs} -t list suite")
    expect began().count("stuck") == 4 and not ran.stderr.contains("stopped")
    expect ran.exit_code == 1
      and ran.stdout.contains("\nunrun   stuck unloadable  [bystander]\n\n21 tests: 20 passed")
  })
}

test "a worker that gave up comes back while tests are waiting" {
  bad = List.filled_by(5, at => "bad{at}: unloadable")
  good = numbered(10, "10s pass")
  with_suite(bad + good, () => {
    start = Clock.monotonic()
    expect run_command("-j2 -t list suite").stdout.contains("10 passed, 0 failed, 0 flaky, 5 unrun")
    expect Clock.monotonic() - start < 65s
  })
}

test "input that can't be used is refused before any test runs" {
  with_suite(["a 1s pass"], () => {
    write_file("damaged", `{"milliseconds": {"a": -1}}`)
    for arguments in [
      "-j0 -t list suite",
      "-t list",
      "--timeout 0s -t list suite",
      "-t gone suite",
      "--durations damaged -t list suite",
    ] {
      expect run_command(arguments).exit_code == 2
    }

    expect run_command("-t - suite", input: "\n")
      == CommandResult { exit_code: 2, stderr: "testdeal: the test list is empty\n" }
    expect run_command("-t - suite", input: [255])
      == CommandResult { exit_code: 2, stderr: "testdeal: the test list isn't UTF-8\n" }
    expect began() == ""
  })
}

test "a second list or resources file is refused before any test runs" {
  (arguments, option) = each(
    ("-t list --tests other", "--tests"),
    ("-t list --resources db --resources port", "--resources"),
  )

  with_suite(["a 1s fail"], () => {
    write_file("other", "b 1s pass")
    write_file("db", `{"db": {"tests": ["*"]}}`)
    write_file("port", `{"port": {"tests": ["a*"]}}`)
    ran = run_command("{arguments} suite")
    expect ran.exit_code == 2 and ran.stdout == "" and began() == ""
    expect ran.stderr.contains(option)
  })
}

table Given    | words: Str          | only_once: Str = "" {
  short_list   | "-t list"           | "--tests"
  long_list    | "--tests=other"     | "--tests"
  joined_list  | "-tother"           | "--tests"
  piped_list   | "-t -"              | "--tests"
  needs        | "--resources needs" | "--resources"
  joined_needs | "--resources=needs" | "--resources"
  jobs         | "-j2"
  retries      | "--retries 3"
  timeout      | "--timeout 1m"
  past_times   | "--durations times"
  odd_times    | "--durations=-t"
  as_json      | "--json"
}

type CommandLine = List<Given> where it.size <= 5

test "no file of tests or resources is ever ignored, and any other option may be repeated" (
  given: CommandLine,
) {
  run_as_written()
  lists = given.count(each => each.only_once == "--tests")
  needs = given.count(each => each.only_once == "--resources")
  with_suite(["a 0s pass"], () => {
    write_file("other", "a 0s pass")
    write_file("needs", `{"db": {"tests": ["*"]}}`)

    // What follows the program is its own.
    arguments = "{given.map(each => each.words).join(" ")} suite -t x --resources y"
    ran = run_command(arguments.trim(), input: "a 0s pass")
    if lists == 1 and needs <= 1 {
      expect ran.exit_code == 0 and began() == "a1"
    } else {
      expect ran.exit_code == 2 and ran.stdout == "" and began() == ""
      expect (lists != 1 and ran.stderr.contains("--tests"))
        or (needs > 1 and ran.stderr.contains("--resources"))
    }
  })
}

test "a test that hangs is stopped and retried alone, and each test has its own time" {
  with_suite(["a 4s pass", "b 4s pass", "c 1s hang pass", "d 1s pass"], () => {
    ran = run_command("-j1 --timeout 5s -t list suite")
    expect ran.exit_code == 0 and began() == "a1 b2 c3 c1 d1"
    expect ran.stdout.contains("flaky   c 1s hang pass\n  attempt 1 hung after 5")
    expect ran.stdout.ends_with("3 passed, 0 failed, 1 flaky, 0 unrun (1 bystander)\n")
  })
}

// Runs the one test "a", with no retries, in a child that follows the script.
fn with_script(script: Script, check: fn(CommandResult)) {
  with_suite(["a"], () => {
    Exec.register("scripted", script)
    check(run_command("--timeout 5s --retries 0 -t list scripted"))
  })
}

test "chatter doesn't put off a timeout, and a pass that comes after it doesn't count" {
  set_time_limit(120s)
  script = Script {
    steps: [
      :stdout("##testdeal start a\n"),
      :sleep(4s),
      :stdout("busy\n"),
      :sleep(2s),
      :stdout("##testdeal pass a\n"),
      :sleep(1h),
    ],
    ignores_signals: true,
  }

  with_script(script, ran => {
    expect ran.stdout.starts_with("failed  a\n  attempt 1 hung after 7")
    expect ran.stdout.contains("no progress for 5s\n    | busy\n    | ##testdeal pass a\n")
  })
}

test "a child that hangs before its first test leaves it unrun" {
  with_script(Script { steps: [:sleep(1h)] }, ran => {
    expect ran.stdout.starts_with("unrun   a")
    expect ran.stderr == "testdeal: before it began a, a child made no progress for 5s\n".repeat(4)
  })
}

test "a child that won't exit is stopped, and its results stand" {
  with_script(
    Script { steps: [:stdout("##testdeal start a\n##testdeal pass a\n"), :sleep(1h)] },
    ran => {
      expect ran.exit_code == 1 and ran.stdout.starts_with("passed  a  (0s)\n")
      expect ran.stdout.contains("\nteardown failed: the child made no progress for 5s\n")
      expect ran.stderr == "testdeal: after its last test, a child made no progress for 5s\n"
    },
  )
}

test "a child that leaks after its tests have passed fails the run" {
  run_as_written()
  with_suite(["a", "b"], () => {
    Exec.register("scripted", Script {
      steps: [
        :stdout("##testdeal start a\n##testdeal pass a\n"),
        :read_until("b\n"),
        :stdout("##testdeal start b\n##testdeal pass b\n"),
        :read_to_end,
        :stdout("LeakSanitizer: 64 bytes leaked\n"),
      ],
      code: 23,
    })

    expect run_command("-j1 -t list scripted") == CommandResult {
      exit_code: 1,
      stdout: """
        passed  a  (0s)
        passed  b  (0s)
        teardown failed: the child exited with code 23
            | LeakSanitizer: 64 bytes leaked

        2 tests: 2 passed, 0 failed, 0 flaky, 0 unrun; 1 failed teardown

        """,
      stderr: """
        testdeal: after its last test, a child exited with code 23
            | LeakSanitizer: 64 bytes leaked

        """,
    }
  })
}

test "failed teardowns are listed as their children end, and change no saved time" {
  with_suite(["a 1s pass then-hang", "b 2s pass then-leak"], () => {
    ran = run_command("-j2 --timeout 3s -t list suite")
    expect ran.exit_code == 1 and ran.stdout == """
      passed  a 1s pass then-hang  (1.004s)
      passed  b 2s pass then-leak  (2.004s)
      teardown failed: the child exited with code 23
          | closing b 2s pass then-leak
      teardown failed: the child made no progress for 3s
          | closing a 1s pass then-hang

      2 tests: 2 passed, 0 failed, 0 flaky, 0 unrun; 2 failed teardowns

      """
    expect durations_saved().milliseconds.values() == [1004, 2004]
  })
}

test "a retry's child can fail its teardown, but not a child in which a test failed" {
  with_suite(["a 1s fail pass then-leak"], () => {
    ran = run_command("-t list suite")
    expect ran.exit_code == 1 and ran.stderr.count("exited with code 23") == 2
    expect ran.stdout.ends_with("1 flaky, 0 unrun; 1 failed teardown\n")

    write_file("other", "b 1s fail\nc 1s pass then-leak")
    expect run_command("-j1 --retries 0 -t other suite").stdout
      .ends_with("1 passed, 1 failed, 0 flaky, 0 unrun\n")
  })
}

test "an interrupt keeps the failed teardowns so far, and adds none" {
  with_suite(["a 1s pass then-hang", "b 1s pass then-leak"], () => {
    process = start_command("-j2 -t list suite")
    _ = tasks.sleep(10s)
    process.signal(:term)
    expect process.wait_for_exit(5s) == 143
    expect process.stdout().contains("teardown failed: the child exited with code 23\n")
    expect process.stdout().ends_with("2 passed, 0 failed, 0 flaky, 0 unrun; 1 failed teardown\n")
  })
}

test "only a test's own start and pass make it passed" {
  (output, verdict, reason) = each(
    ("##testdeal start a\n", "failed", "exited with code 0"),
    (
      "##testdeal start a\nhm\n##testdeal pass b\n",
      "failed",
      "said \"pass b\" out of turn\n    | hm",
    ),
    ("##testdeal start b\n##testdeal pass a\n", "unrun", "said \"start b\" out of turn"),
    ("##testdeal pass a\n", "unrun", "said \"pass a\" out of turn"),
  )

  with_script(Script { steps: [:stdout(output)] }, ran => {
    expect ran.exit_code == 1 and ran.stdout.starts_with(verdict)
    expect (ran.stdout + ran.stderr).contains(reason)
  })
}

test "a pass doesn't count if the child goes on to say that the test failed" {
  prefix = each("log: ", "")
  steps: List<exec.ScriptStep> = [
    :stdout("##testdeal start a\n{prefix}##testdeal pass a\n"),
    :sleep(each(0s, 1s)),
    :stdout("{prefix}##testdeal pass a\noops\n##testdeal fail a\n"),
  ]

  run_as_written()
  with_script(Script { steps }, ran => {
    expect ran.exit_code == 1 and ran.stderr == ""
    expect ran.stdout.starts_with("failed  a\n  attempt 1 failed after ")
    expect ran.stdout.contains("    | {prefix}##testdeal pass a\n".repeat(2) + "    | oops\n")
  })
}

test "a pass that follows other text on its line only counts if the child ends well" {
  (code, pause, verdict) = each(
    (0, 0s, "passed  a  ("),
    (3, 0s, "failed  a\n  attempt 1 crashed"),
    (0, 1h, "failed  a\n  attempt 1 hung"),
  )

  run_as_written()
  with_script(
    Script { code, steps: [:stdout("##testdeal start a\ndots##testdeal pass a\n"), :sleep(pause)] },
    ran => expect ran.stdout.starts_with(verdict),
  )
}

test "a result is read even if the test left a marker on its line" {
  (output, verdict) = each(
    ("see ##testdeal docs##testdeal pass a\n", "passed  a  ("),
    ("log: ##testdeal pass a##testdeal pass a\n", "passed  a  ("),
    ("log: ##testdeal pass a\nsee ##testdeal docs##testdeal fail a\n", "failed  a\n"),
  )

  run_as_written()
  with_script(
    Script { steps: [:stdout("##testdeal start a\n{output}"), :read_to_end] },
    ran => expect ran.stdout.starts_with(verdict) and ran.stderr == "",
  )
}

test "a test's name may look like a message" {
  name = "reads ##testdeal fail b"
  with_suite([name], () => {
    Exec.register("scripted", Script {
      steps: [:stdout("##testdeal start {name}\n##testdeal pass ##testdeal pass {name}\n")],
    })

    expect run_command("-t list scripted").stdout.starts_with("passed  {name}  (")
  })
}

table Line      | text: Str {
  start_a       | "##testdeal start a"
  pass_a        | "##testdeal pass a"
  logged_pass_a | "log: ##testdeal pass a"
  fail_a        | "##testdeal fail a"
  logged_fail_a | "log: ##testdeal fail a"
  pass_ab       | "##testdeal pass ab"
  noise         | "pass a"
}

type Ending = cleanly | by_crash | never_ending
type Lines = List<Line> where it.size <= 5

// The verdict that NOTES.md gives the test "a", if its child prints these lines after "start".
fn model_verdict(lines: [Line], ending: Ending) -> Str {
  messages = lines.filter(line => line is not :noise)
  passes = messages.find_where(line => line is not :pass_a | :logged_pass_a) else messages.size
  if passes == 0 or messages.get(passes) is some(:fail_a | :logged_fail_a) { return "failed" }
  ends_well = passes == messages.size and ending is :cleanly
  if ends_well or messages[passes - 1] is :pass_a { "passed" } else { "failed" }
}

// Whether that child, once "a" has passed, goes wrong after its input is closed. Unless it pauses,
// the runner hears all that it says, and any exit, before there's a chance to close that.
fn model_fails_teardown(lines: [Line], ending: Ending, pause: Bool) -> Bool {
  is_out_of_turn = lines.any(line => line is not :noise | :pass_a | :logged_pass_a)
  if pause {
    is_out_of_turn or ending is not :cleanly
  } else {
    not is_out_of_turn and ending is :never_ending
  }
}

test "whatever a child says during a test, the verdict is the model's" (
  lines: Lines,
  ending: Ending,
  pause: Bool,
) {
  var steps: List<exec.ScriptStep> = [:stdout("##testdeal start a\n")]
  for line in lines {
    steps.push(:stdout("{line.text}\n"))
    if pause { steps.push(:sleep(100ms)) }
  }

  if ending is :never_ending { steps.push(:sleep(1h)) }
  verdict = model_verdict(lines, ending)
  fails_teardown = verdict == "passed" and model_fails_teardown(lines, ending, pause)
  with_script(Script { steps, code: if ending is :by_crash { 3 } else { 0 } }, ran => {
    expect ran.stdout.starts_with("{verdict}  a")
    expect ran.stdout.contains("\nteardown failed: ") == fails_teardown
    expect ran.exit_code == Int(verdict == "failed" or fails_teardown)
  })
}

test "a signal keeps a held pass only if that began its line" {
  (prefix, verdict) = each(("", "passed  a"), ("log: ", "unrun   a"))
  run_as_written()
  with_suite(["a"], () => {
    Exec.register("scripted", Script {
      steps: [:stdout("##testdeal start a\n{prefix}##testdeal pass a\n"), :sleep(1h)],
    })

    process = start_command("-t list scripted")
    _ = tasks.sleep(10s)
    process.signal(:term)
    expect process.wait_for_exit(5s) == 143 and process.stdout().starts_with(verdict)
  })
}

test "an interrupted run still reports every test, and saves the times that it has" {
  with_suite(["a 1s pass", "b 1s fail hang", "c 1s pass"], () => {
    process = start_command("-j1 -t list suite")
    _ = tasks.sleep(10s)
    process.signal(each(:int, :term, :hup))
    expect process.wait_for_exit(5s) is some(code) and code > 128
    expect process.stdout() == """
      passed  a 1s pass  (1.004s)
      failed  b 1s fail hang
        attempt 1 failed after 1.004s
          | try 1
      unrun   c 1s pass

      3 tests: 1 passed, 1 failed, 0 flaky, 1 unrun

      """
    expect process.stderr() == "testdeal: interrupted during b 1s fail hang\n    | try 2\n"
    expect saved_names() == ["a 1s pass", "b 1s fail hang"]
  })
}

table Act            | word: Str   | outcome: Str {
  passing            | "pass"      | "passed"
  failing            | "fail"      | "failed"
  crashing           | "crash"     | "crashed"
  hanging            | "hang"      | "hung"
  lying_and_passing  | "lie-pass"  | "passed"
  lying_and_failing  | "lie-fail"  | "failed"
  lying_and_crashing | "lie-crash" | "crashed"
  lying_and_hanging  | "lie-hang"  | "hung"
}

// How one generated test behaves. Its needs only matter in a run that has a resources file.
data Plan { first: Act, second: Act, teardown: Teardown, needs_db: Bool, needs_ui: Bool }

type Plans = List<Plan> where 1 <= it.size <= 6
type FewJobs = Int where 1 <= it <= 3

// Each test's name, which is its script, when every attempt takes this long.
fn names_for(plans: [Plan], seconds: Size = 1) -> List<Text> {
  List.filled_by(plans.size, at => {
    Plan { first, second, teardown, needs_db, needs_ui } = plans[at]
    tags = "+db".repeat(Int(needs_db)) + "+ui".repeat(Int(needs_ui))
    "t{at}{tags}: {seconds}s {first.word} {second.word} {teardown.word}"
  })
}

// The same tests, in children that all end well.
fn with_tidy_teardowns(plans: [Plan]) -> List<Plan> {
  plans.map(plan => Plan { ..plan, teardown: :tidy })
}

// The outcomes that the test's attempts should have.
fn Plan.outcomes(self, has_retry: Bool = true) -> List<Text> {
  if @first.outcome == "passed" or not has_retry {
    [@first.outcome]
  } else {
    [@first.outcome, @second.outcome]
  }
}

// The verdict that it should get, if it has one retry.
fn Plan.verdict(self) -> Str {
  if @first.outcome == "passed" {
    "passed"
  } else if @second.outcome == "passed" {
    "flaky"
  } else {
    "failed"
  }
}

// The outcomes that a JSON report gives the test at this position.
fn reported_outcomes(report_json: Str, at: Size) -> List<Text> {
  printed = json.parse(report_json)
  printed.at("tests")
    .item(at)
    .at("attempts")
    .items()
    .map(attempt => "{attempt.at("outcome").text()}")
}

test "a test's entry depends on its own behavior alone, whatever runs beside it" (
  plans: Plans,
  jobs: FewJobs,
) {
  names = names_for(with_tidy_teardowns(plans))
  with_suite(names, () => {
    ran = run_command("--json -j{jobs} --timeout 2s -t list suite")
    printed = json.parse(ran.stdout)
    expect printed.at("tests").items().count() == plans.size
    for at, plan in plans {
      entry = printed.at("tests").item(at)
      expect entry.at("name").text() == names[at] and entry.at("verdict").text() == plan.verdict()
      expect reported_outcomes(ran.stdout, at) == plan.outcomes()

      // Only a crash or a hang in another test's first attempt makes a bystander. With one worker,
      // that has to be an earlier test.
      is_bystander = entry.at("bystander").bool() == true
      others = if jobs == 1 { copy plans[..at] } else { plans[..at] + plans[at + 1..] }
      if is_bystander {
        expect others.any(other => other.first.outcome is "crashed" | "hung")
      }

      if jobs == 1 and others.any(other => other.first is :crashing | :hanging) {
        expect is_bystander
      }
    }
  })
}

test "every failed teardown is listed and fails the run, and no test pays for it" (
  plans: Plans,
  jobs: FewJobs,
  has_retry: Bool,
) {
  names = names_for(plans)
  with_suite(names, () => {
    ran = run_command("--json -j{jobs} --retries {Int(has_retry)} --timeout 2s -t list suite")
    printed = json.parse(ran.stdout)
    for at, plan in plans {
      expect reported_outcomes(ran.stdout, at) == plan.outcomes(has_retry)
    }

    has_all_passed = plans.all(plan => plan.outcomes(has_retry).has("passed"))
    confessed = read_file("confessed") else ""
    expect ran.exit_code == Int(not has_all_passed or confessed != "")
    expect ran.stdout.contains("failed_teardowns") == (confessed != "")
    if confessed == "" { return }

    // With several workers, a child that hangs may end after one that owned up later.
    listed = printed.at("failed_teardowns")
      .items()
      .map(entry => "{entry.at("reason").text()}: {entry.at("output").text()}")
      .join("")
    expect listed.lines().sorted() == confessed.lines().sorted()
    if jobs == 1 { expect listed == confessed }
  })
}

test "a signal that comes as the run is ending doesn't lose the report" {
  run_as_written()
  with_suite(["a 1s pass"], () => {
    process = start_command("-t list suite")
    _ = tasks.sleep(1s + 2ms * each(0..40))
    process.signal(:term)
    expect process.wait_for_exit(5s) is not none
    expect process.stdout().contains("\n1 test: ")
  })
}

type Tenths = Int where 1 <= it <= 80

test "whenever a signal comes, each test is printed once, and none passes that wasn't going to" (
  plans: Plans,
  jobs: FewJobs,
  delay: Tenths,
) {
  names = names_for(with_tidy_teardowns(plans))
  with_suite(names, () => {
    process = start_command("-j{jobs} --timeout 2s -t list suite")
    _ = tasks.sleep(100ms * delay)
    process.signal(:term)
    expect process.wait_for_exit(5s) is not none
    printed = process.stdout()
    entries = printed.lines().filter(line => not line.starts_with(" "))
    expect entries.size == plans.size + 2  // A blank line and the summary follow them.
    for at, Plan { first, second, .. } in plans {
      expect entries[at][8..].starts_with(names[at])
      if entries[at].starts_with("passed") { expect first.outcome == "passed" }
      if entries[at].starts_with("flaky") { expect second.outcome == "passed" }
    }
  })
}

test "whenever the runner is suspended, only a test that hangs is called hung" (
  delay: Tenths,
  pause: Tenths,
  jobs: FewJobs,
) {
  with_suite(["a 1s noisy-pass", "b 1s hang", "c 2s noisy-pass"], () => {
    process = start_command("-j{jobs} --retries 0 --timeout 4s -t list suite")
    _ = tasks.sleep(100ms * delay)
    process.signal(:stop)
    _ = tasks.sleep(1s * pause)
    process.signal(:cont)
    expect process.wait_for_exit(10s) == 1
    expect process.stdout().contains("failed  b 1s hang\n  attempt 1 hung")
    expect process.stdout().contains("2 passed, 1 failed") and process.stderr() == ""
  })
}

test "two runs at once keep each other's durations, and those of tests that neither lists" {
  with_suite(["a 1s pass"], () => {
    write_file("other", "b 1s pass")
    write_file("test-durations.json", `{"milliseconds": {"old": 7}}`)
    exit_codes = tasks.map(["list", "other"], list => run_command("-t {list} suite").exit_code)
    expect exit_codes == [0, 0]
    expect saved_names() == ["a 1s pass", "b 1s pass", "old"]
  })
}

test "whatever fails, the durations are the old ones or the new ones" {
  with_suite(["a"], () => {
    Exec.register("scripted", Script {
      steps: [:stdout("##testdeal start a\n##testdeal pass a\n")],
    })

    // This is laid out as a save would, so a run whose children all get killed leaves the same
    // bytes.
    write_file("test-durations.json", json.pretty(`{"milliseconds":{"a":5,"old":7}}`) + "\n")
    check_all_or_nothing("-t list scripted")
  })
}

test "the report is printed even if the durations can't be saved" {
  with_suite(["a 1s pass"], () => {
    ran = run_command("--durations no/folder -t list suite")
    expect ran.exit_code == 3 and ran.stdout.starts_with("passed  a")
    expect ran.stdout.ends_with("\n\n1 test: 1 passed, 0 failed, 0 flaky, 0 unrun\n")
    expect ran.stderr.starts_with("testdeal: can't save the durations")
  })
}

test "the durations are saved even if nobody reads the report" {
  with_suite(["a 1s pass"], () => {
    process = start_command("-t list suite")
    process.close_output()
    expect process.wait_for_exit(1m) == 3 and saved_names() == ["a 1s pass"]
  })
}

test "resources that can't be read are refused before any test runs" {
  with_suite(["a 1s pass"], () => {
    write_file("zero", `{"db": {"limit": 0, "tests": ["*"]}}`)
    write_file("misspelled", `{"db": {"limt": 2, "tests": ["*"]}}`)
    for (file, reason) in [
      ("gone", `"gone": no such file`),
      ("zero", `"db.limit": must be at least 1`),
      ("misspelled", `"db.limt": `),
    ] {
      ran = run_command("--resources {file} -t list suite")
      expect ran.exit_code == 2 and ran.stdout == "" and began() == ""
      expect ran.stderr.starts_with("testdeal: can't read the resources: {reason}")
    }
  })
}

test "a resource that no listed test needs only gets a warning" {
  with_suite(["a 1s pass"], () => {
    write_file("needs", `{"db": {"tests": ["a*"]}, "gpu": {"tests": ["cuda*"]}}`)
    ran = run_command("--resources needs -t list suite")
    expect ran.exit_code == 0 and ran.stderr == "testdeal: no listed test needs \"gpu\"\n"
  })
}

test "waiting counts in no timeout or time, and makes no bystander" {
  with_suite(["a+db 3s pass", "b+db 3s pass", "c+db 3s pass", "x 1s crash pass"], () => {
    write_file("needs", `{"db": {"tests": ["*+db*"]}}`)
    ran = run_command("-j3 --timeout 4s --resources needs -t list suite")
    expect ran.stdout.ends_with("3 passed, 0 failed, 1 flaky, 0 unrun\n") and ran.stderr == ""
    expect durations_saved().milliseconds.values() == [3004, 3004, 3004, 1004]
  })
}

// With fewer tests, no limit of two could be passed.
type CrowdedPlans = Plans where it.size >= 3

test "whatever fails, crashes or hangs, no limit is passed and no attempt is lost" (
  plans: CrowdedPlans,
) {
  set_time_limit(120s)
  with_suite(names_for(plans, seconds: 0), () => {
    write_file("needs", `{"db": {"tests": ["*+db*"]}, "ui": {"limit": 2, "tests": ["*+ui*"]}}`)
    ran = run_command("--json -j3 --timeout 2s --resources needs -t list holding")
    for at, plan in plans { expect reported_outcomes(ran.stdout, at) == plan.outcomes() }

    var in_use = Map<Text, Text>()  // By worker.
    log = read_file("held") else panic("some test began")
    for line in log.lines() {
      (worker, tests) = line.cut(' ')
      expect worker is "1" | "2" | "3" and in_use.has(worker) == (tests is none)
      if tests is some(held) { in_use[worker] = held } else { in_use.swap_remove(worker) }
      expect in_use.count((_, held) => held.contains("+db")) <= 1
      expect in_use.count((_, held) => held.contains("+ui")) <= 2
    }
  })
}

// Runs groups of tests whose times are saved. Each has a name, a size, and the seconds for a test.
fn time_with_resources(jobs: Size, needs: Str, groups: [(Str, Size, Size)]) -> Duration {
  var past = durations.Durations {}, time = 0s
  for (group, size, seconds) in groups {
    for at in 0..size {
      past.milliseconds["{group}{at}: {seconds}s pass"] = 1000 * seconds
    }
  }

  with_suite(past.milliseconds.keys(), () => {
    write_file("test-durations.json", json.encode(past))
    write_file("needs", needs)
    time = time_of("-j{jobs} --resources needs -t list suite")
  })

  time
}

test "tests that share a resource don't pile up at the end" {
  needs = `{"db": {"tests": ["db*"]}}`
  expect time_with_resources(4, needs, [("plain", 30, 2), ("db", 20, 1)]) == 20s
}

test "tests that share a resource don't make a long test start late" {
  (jobs, long_tests) = each((2, 1), (3, 2))
  needs = `{"ui": {"limit": 2, "tests": ["ui*"]}}`
  expect time_with_resources(jobs, needs, [("ui", 20, 1), ("long", long_tests, 20)]) == 20s
}

test "a long test doesn't wait in the batch of a worker that's busy with a resource" {
  needs = `{"db": {"tests": ["db*"]}}`
  expect time_with_resources(3, needs, [("db", 12, 1), ("long", 1, 10), ("short", 14, 1)]) == 12s
}

test "three resources share two workers evenly" {
  needs = `{"a": {"tests": ["a*"]}, "b": {"tests": ["b*"]}, "c": {"tests": ["c*"]}}`
  expect time_with_resources(2, needs, [("a", 6, 1), ("b", 6, 1), ("c", 6, 1)]) <= 10s
}

test "urgent tests that no child will begin don't stop the run before the others have had a turn" {
  group = each("plain", "ui")
  good = List.filled_by(4, at => "{group}{at}: 1s pass")
  bad = List.filled_by(30, at => "db{at}: unloadable")
  run_as_written()
  with_suite(good + bad, () => {
    write_file(
      "needs",
      `{"db": {"tests": ["db*"]}, "ui": {"tests": ["ui*"]}, "all": {"tests": ["db*", "ui*"]}}`,
    )
    ran = run_command("-j2 --resources needs -t list suite")
    expect ran.stdout.contains("4 passed, 0 failed, 0 flaky, 30 unrun")
  })
}

test "resources take turns even if no test waits for them, and their tests stay in their batch" {
  (jobs, limit) = each((1, 1), (1, 5), (2, 2))
  bad = List.filled_by(24, at => "db{at}: unloadable")
  names = bad[..18] + ["ui1 0s pass", "ui2 0s pass"] + bad[18..]
  run_as_written()
  with_suite(names, () => {
    write_file("needs", "\{\"db\": \{\"limit\": {limit}, \"tests\": [\"db*\"]}}")
    ran = run_command("-j{jobs} --resources needs -t list suite")
    expect ran.stdout.ends_with("2 passed, 0 failed, 0 flaky, 24 unrun (26 bystanders)\n")
  })
}

test "--live prints each entry when its test is done, and the failed teardowns last" {
  with_suite(["a 9s pass", "b 2s fail fail", "c 1s pass then-leak"], () => {
    process = start_command("--live -j3 -t list suite")
    _ = tasks.sleep(3s)  // By now b has failed once, but it's owed a retry.
    expect process.stdout() == "passed  c 1s pass then-leak  (1.004s)\n"
    _ = tasks.sleep(1.5s)
    so_far = process.stdout()
    expect so_far == """
      passed  c 1s pass then-leak  (1.004s)
      failed  b 2s fail fail
        attempt 1 failed after 2.004s
          | try 1
        attempt 2 failed after 2.004s
          | try 2

      """
    expect process.wait_for_exit(5s) == 1
    expect process.stdout() == so_far + """
      passed  a 9s pass  (9.004s)
      teardown failed: the child exited with code 23
          | closing c 1s pass then-leak

      3 tests: 2 passed, 1 failed, 0 flaky, 0 unrun; 1 failed teardown

      """
    expect process.stderr().lines() == [
      "testdeal: after its last test, a child exited with code 23",
      "    | closing c 1s pass then-leak",
    ]
  })
}

test "--live with --json is refused before any test runs" {
  with_suite(["a 1s pass"], () => {
    expect run_command("--live --json -t list suite")
      == CommandResult { exit_code: 2, stderr: "testdeal: --live can't be used with --json\n" }
    expect began() == ""
  })
}

test "an interrupted live run ends with the tests that weren't done, in the list's order" {
  with_suite(["a 1s fail hang", "b 1s hang", "c 2s pass then-hang", "d 1s pass"], () => {
    process = start_command("--live -j4 -t list suite")
    _ = tasks.sleep(10s)
    expect process.stdout() == "passed  d 1s pass  (1.004s)\n"  // The pass of c is still held.
    process.signal(:term)
    expect process.wait_for_exit(5s) == 143
    expect process.stdout() == """
      passed  d 1s pass  (1.004s)
      passed  c 2s pass then-hang  (2.004s)
      failed  a 1s fail hang
        attempt 1 failed after 1.004s
          | try 1
      unrun   b 1s hang

      4 tests: 2 passed, 1 failed, 0 flaky, 1 unrun

      """
  })
}

test "a live run whose reader leaves still finishes, and says so once" {
  with_suite(["a 1s pass", "b 1s pass", "c 1s pass"], () => {
    process = start_command("--live -j1 -t list suite")
    _ = tasks.sleep(each(0s, 1.5s, 2.5s))
    process.close_output()
    expect process.wait_for_exit(1m) == 3
    expect durations_saved().milliseconds.values() == [1004, 1004, 1004]
    expect process.stderr().starts_with("testdeal: the report is incomplete: ")
    expect process.stderr().lines().size == 1
  })
}

// All that a run leaves behind, apart from the order of its entries.
data Aftermath { ran: CommandResult, entries: List<Text>, began: Text, saved: Text? }

fn aftermath_of(names: [Text], arguments: Str) -> Aftermath {
  var aftermath: Aftermath? = none
  with_suite(names, () => {
    ran = run_command(arguments)
    parts = ran.stdout.replace("\n ", "\t").lines().map(part => copy part)
    aftermath = Aftermath {
      ran: CommandResult { ..ran, stdout: parts[names.size..].join("\n") },
      entries: parts[..names.size].sorted(),
      began: began(),
      saved: read_file("test-durations.json"),
    }
  })

  aftermath else panic("the scene ran")
}

test "--live changes nothing but the order of the entries" (
  plans: Plans,
  jobs: FewJobs,
  has_retry: Bool,
) {
  set_time_limit(120s)
  run_as_written()
  names = names_for(plans)
  arguments = "-j{jobs} --retries {Int(has_retry)} --timeout 2s -t list suite"
  expect aftermath_of(names, "--live {arguments}") == aftermath_of(names, arguments)
}

test "--live shows an abandoned test once, whether or not it gets to run after all" {
  run_as_written()
  names = numbered(12, "1s fail pass")
  arguments = "-j1 -t list {each("late5", "once", "broken")}"
  expect aftermath_of(names, "--live {arguments}") == aftermath_of(names, arguments)
}

test "names are trimmed, blank lines are skipped, and a repeated name runs once" {
  with_suite([], () => {
    ran = run_command(
      "-j2 -t - suite",
      input: "  b 0s pass \r\n\n\ta 0s pass\nb 0s pass\n \n#c 0s pass",
    )
    expect ran.exit_code == 0 and began().words().count() == 3
    expect ran.stdout.lines().map(line => line.cut_text("  (").0) == [
      "passed  b 0s pass",
      "passed  a 0s pass",
      "passed  #c 0s pass",
      "",
      "3 tests: 3 passed, 0 failed, 0 flaky, 0 unrun",
    ]
  })
}

test "each retry has a new child, and only a test that passes first time has no output kept" {
  run_as_written()
  with_suite(["a 1s pass", "b 1s fail fail pass", "c 1s fail fail fail"], () => {
    ran = run_command("-j1 --retries 2 --json -t list suite")
    expect ran.exit_code == 1 and began() == "a1 b2 b1 b1 c1 c1 c1"
    expect ran.stdout
      == [
        `{"tests":[{"name":"a 1s pass","verdict":"passed","bystander":false,"attempts":[`,
        `{"outcome":"passed","milliseconds":1004,"output":""}]},`,
        `{"name":"b 1s fail fail pass","verdict":"flaky","bystander":false,"attempts":[`,
        `{"outcome":"failed","milliseconds":1004,"output":"try 1\n"},`,
        `{"outcome":"failed","milliseconds":1004,"output":"try 2\n"},`,
        `{"outcome":"passed","milliseconds":1004,"output":"try 3\n"}]},`,
        `{"name":"c 1s fail fail fail","verdict":"failed","bystander":false,"attempts":[`,
        `{"outcome":"failed","milliseconds":1004,"output":"try 1\n"},`,
        `{"outcome":"failed","milliseconds":1004,"output":"try 2\n"},`,
        `{"outcome":"failed","milliseconds":1004,"output":"try 3\n"}]}]}`,
        "\n",
      ].join("")
  })
}

test "a fail overrules a pass even once the next test has been sent" {
  run_as_written()
  with_suite(["a", "b"], () => {
    Exec.register("scripted", Script {
      steps: [
        :stdout("##testdeal start a\n##testdeal pass a\n"),
        :read_until("b\n"),
        :stdout("oops\n##testdeal fail a\n##testdeal start b\n...##testdeal pass b\n"),
        :read_to_end,
      ],
    })

    expect run_command("-j1 --retries 0 -t list scripted") == CommandResult {
      exit_code: 1,
      stdout: """
        failed  a
          attempt 1 failed after 4ms
            | ##testdeal pass a
            | oops
        passed  b  (0s)

        2 tests: 1 passed, 1 failed, 0 flaky, 0 unrun

        """,
    }
  })
}

test "messages may come on standard error, and a fail may follow other text on its line" {
  run_as_written()
  said = "##testdeal start a\npassed  x  (0s)\n\tat line 3\ngot 4##testdeal fail a\n"
  with_script(Script { steps: [:stderr(said), :read_to_end] }, ran => {
    expect ran.exit_code == 1 and ran.stdout == """
      failed  a
        attempt 1 failed after 0s
          | passed  x  (0s)
          |     at line 3
          | got 4

      1 test: 0 passed, 1 failed, 0 flaky, 0 unrun

      """
  })
}

test "a pass with no start before it leaves the test an unrun bystander" {
  with_script(Script { steps: [:stdout("##testdeal pass a\n"), :read_to_end] }, ran => {
    expect ran.exit_code == 1 and ran.stderr.contains("out of turn")
    expect ran.stdout
      == "unrun   a  [bystander]\n\n1 test: 0 passed, 0 failed, 0 flaky, 1 unrun (1 bystander)\n"
  })
}

test "a new test is expected to take the median of the listed tests, and not of all that are saved" {
  with_suite(["short", "new1", "middle", "new2", "long"].map(name => "{name} 0s pass"), () => {
    write_file(
      "times",
      """
        \{"milliseconds": \{"short 0s pass": 100, "long 0s pass": 9000, "middle 0s pass": 400,
          "gone1": 20000, "gone2": 30000, "gone3": 40000}}
        """,
    )
    ran = run_command("-j1 --live --durations times -t list suite")
    expect ran.exit_code == 0
    expect ran.stdout.lines()[..5].map(line => line.words().list()[1]).join(" ")
      == "long new1 middle new2 short"
  })
}

test "a durations file that was cut short is refused before any test runs" {
  with_suite(["a 1s pass"], () => {
    write_file("test-durations.json", `{"milliseconds": {"a": 12`)
    ran = run_command("-t list suite")
    expect ran.exit_code == 2 and ran.stdout == "" and began() == ""
    expect ran.stderr.starts_with("testdeal: can't read the durations")
  })
}
