// Reading the command line and the files, and what's refused.
import server/scenarios { CommandResult, run_command, write_file }
import /src/main { began, with_suite }

with scenarios

test "names are trimmed, blank lines are skipped, and a repeated name runs once" {
  with_suite([], () => {
    ran = run_command(
      "-j2 -t - suite",
      input: "  b 0s pass \r\n\n\ta 0s pass\nb 0s pass\n \n#c 0s pass",
    )
    expect ran.exit_code == 0 and began().words().count() == 3
    expect ran.stdout.lines().map(line => line.cut_text("  (").0) == [
      "passed  b 0s pass",
      "passed  a 0s pass",
      "passed  #c 0s pass",
      "",
      "3 tests: 3 passed, 0 failed, 0 flaky, 0 unrun",
    ]
  })
}

test "input that can't be used is refused before any test runs" {
  with_suite(["a 1s pass"], () => {
    write_file("damaged", `{"milliseconds": {"a": -1}}`)
    for arguments in [
      "-j0 -t list suite",
      "-t list",
      "--timeout 0s -t list suite",
      "-t gone suite",
      "--durations damaged -t list suite",
    ] {
      expect run_command(arguments).exit_code == 2
    }

    expect run_command("-t - suite", input: "\n")
      == CommandResult { exit_code: 2, stderr: "testdeal: the test list is empty\n" }
    expect run_command("-t - suite", input: [255])
      == CommandResult { exit_code: 2, stderr: "testdeal: the test list isn't UTF-8\n" }
    expect began() == ""
  })
}

test "a durations file that was cut short is refused before any test runs" {
  with_suite(["a 1s pass"], () => {
    write_file("test-durations.json", `{"milliseconds": {"a": 12`)
    ran = run_command("-t list suite")
    expect ran.exit_code == 2 and ran.stdout == "" and began() == ""
    expect ran.stderr.starts_with("testdeal: can't read the durations")
  })
}

test "resources that can't be read are refused before any test runs" {
  with_suite(["a 1s pass"], () => {
    write_file("zero", `{"db": {"limit": 0, "tests": ["*"]}}`)
    write_file("misspelled", `{"db": {"limt": 2, "tests": ["*"]}}`)
    for (file, reason) in [
      ("gone", `"gone": no such file`),
      ("zero", `"db.limit": must be at least 1`),
      ("misspelled", `"db.limt": `),
    ] {
      ran = run_command("--resources {file} -t list suite")
      expect ran.exit_code == 2 and ran.stdout == "" and began() == ""
      expect ran.stderr.starts_with("testdeal: can't read the resources: {reason}")
    }
  })
}

test "--live with --json is refused before any test runs" {
  with_suite(["a 1s pass"], () => {
    expect run_command("--live --json -t list suite")
      == CommandResult { exit_code: 2, stderr: "testdeal: --live can't be used with --json\n" }
    expect began() == ""
  })
}

test "a second list or resources file is refused before any test runs" {
  (arguments, option) = each(
    ("-t list --tests other", "--tests"),
    ("-t list --resources db --resources port", "--resources"),
  )

  with_suite(["a 1s fail"], () => {
    write_file("other", "b 1s pass")
    write_file("db", `{"db": {"tests": ["*"]}}`)
    write_file("port", `{"port": {"tests": ["a*"]}}`)
    ran = run_command("{arguments} suite")
    expect ran.exit_code == 2 and ran.stdout == "" and began() == ""
    expect ran.stderr.contains(option)
  })
}

table Given    | words: Str          | only_once: Str = "" {
  short_list   | "-t list"           | "--tests"
  long_list    | "--tests=other"     | "--tests"
  joined_list  | "-tother"           | "--tests"
  piped_list   | "-t -"              | "--tests"
  needs        | "--resources needs" | "--resources"
  joined_needs | "--resources=needs" | "--resources"
  jobs         | "-j2"
  retries      | "--retries 3"
  timeout      | "--timeout 1m"
  past_times   | "--durations times"
  odd_times    | "--durations=-t"
  as_json      | "--json"
}

type CommandLine = List<Given> where it.size <= 5

test "no file of tests or resources is ever ignored, and any other option may be repeated" (
  given: CommandLine,
) {
  run_as_written()
  lists = given.count(each => each.only_once == "--tests")
  needs = given.count(each => each.only_once == "--resources")
  with_suite(["a 0s pass"], () => {
    write_file("other", "a 0s pass")
    write_file("needs", `{"db": {"tests": ["*"]}}`)

    // What follows the program is its own.
    arguments = "{given.map(each => each.words).join(" ")} suite -t x --resources y"
    ran = run_command(arguments.trim(), input: "a 0s pass")
    if lists == 1 and needs <= 1 {
      expect ran.exit_code == 0 and began() == "a1"
    } else {
      expect ran.exit_code == 2 and ran.stdout == "" and began() == ""
      expect (lists != 1 and ran.stderr.contains("--tests"))
        or (needs > 1 and ran.stderr.contains("--resources"))
    }
  })
}
