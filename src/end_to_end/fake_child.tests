// The simulated children, whose tests do what their names say.
//
// A test's name is its script: an id, a time, an act for each attempt, and perhaps a teardown. So
// "b 2s crash pass then-leak" takes 2 seconds each time, crashes its child the first time and
// passes the second, and a child whose last test it is exits with 23. Attempts are counted by
// searching a log for the id, so no id may be a part of another. In an id, "+db" is just text for a
// resource's pattern to match.
//
// An attempt says "start", waits for its time, prints "try N", and then does its act:
//
//   pass, fail       says so
//   crash            exits with 3
//   hang             waits forever
//   pass-and-crash   says "pass", and exits with 4 a second later
//   noisy-pass       prints more than a pipe holds, and says "pass"
//   fail-and-linger  says "fail", and logs "(done)" in "began" a second later
//   lie-ACT          prints a pass after other text on its line, and does ACT 100 ms later
//
// A name that ends with "unloadable" needs no time or act. Its child exits with 5 before "start".
// The table Teardown has the words for teardowns.
//
// The children leave these files:
//
//   began      for each name that a child read, the id and its place in that child, as in "b2"
//   confessed  the reason and the output of each teardown that should be listed as failed
//   held       when each worker used the resources of which tests, if the program is "holding"
//   starts     a byte for each child, if the program is "once" or "lateN"
import io
import tasks

// The program "broken" prints an error and exits with 1. "once" only works at its first start, and
// "late5" only after its fifth. "holding" also logs its use of resources, which takes time. Any
// other, such as "suite", just serves tests.
pub fn play_program(program: Str) -> u8 {
  if program == "broken" {
    Console.print("no such module")
    return 1
  }

  if program == "once" and (count_start() catch _ { return 99 }) > 1 { return 1 }

  if program.strip_prefix("late")?.to_int() is some(outage) {
    if (count_start() catch _ { return 99 }) <= outage { return 1 }
  }

  serve_tests(logs_holding: program == "holding") catch _ { 99 }
}

fn count_start() -> Size {
  io.append_lines("starts", "\n")
  io.read("starts").size
}

fn serve_tests(logs_holding: Bool) -> u8 {
  var input = io.stdin(), place = 0, latest_name = "", has_failure = false
  while input.read_line() is some(line) {
    name = line.utf8_lossy()
    words = name.words().list()
    place += 1
    io.append_lines("began", "{words[0]}{place}\n")
    attempt = io.read_text("began").count(words[0])
    if logs_holding { hold_for_a_while("{latest_name} {name}") }
    if words.last() == "unloadable" { return 5 }
    say("##testdeal start {name}")
    _ = tasks.sleep(1s * (words[1].trim_suffix("s").to_int() else panic("a number of seconds")))
    say("try {attempt}")
    if logs_holding { hold_for_a_while(name) }

    if words[1 + attempt].starts_with("lie-") {
      say("log: ##testdeal pass {name}")
      _ = tasks.sleep(100ms)
    }

    match words[1 + attempt].trim_prefix("lie-") {
      "crash" => return 3
      "hang" => _ = tasks.sleep(forever)
      "pass-and-crash" => {
        say("##testdeal pass {name}")
        _ = tasks.sleep(1s)
        return 4
      }
      "noisy-pass" => {
        say("x".repeat(200_000))
        say("##testdeal pass {name}")
      }
      "fail-and-linger" => {
        say("##testdeal fail {name}")
        _ = tasks.sleep(1s)
        io.append_lines("began", "(done)\n")
      }
      word => say("##testdeal {word} {name}")
    }

    latest_name = name
    if words[1 + attempt].contains("fail") { has_failure = true }
  }

  if logs_holding { hold_for_a_while(latest_name) }
  tear_down(latest_name, has_failure)
}

fn say(line: Str) { io.write_stdout("{line}\n") }

// Logs in the file "held" when the worker begins and stops using what these tests need.
fn hold_for_a_while(names: Str) {
  worker = Env.get("TESTDEAL_WORKER") else panic("each child has a number")
  io.append_lines("held", "{worker} {names}\n")
  _ = tasks.sleep(300ms)
  io.append_lines("held", "{worker}\n")
}

// How a child ends once its input has, by the last word of its last test. Any of these prints
// "closing NAME" first. `reason` is what the report should say, with a timeout of 2s.
pub table Teardown | word: Str     | reason: Str {
  tidy             | "then-close"  | ""
  leaking          | "then-leak"   | "exited with code 23"
  stuck            | "then-hang"   | "made no progress for 2s"
  babbling         | "then-babble" | "said \"start x\" out of turn"
}

// A child that's about to end badly, though all its tests passed, owns up in the file "confessed".
fn tear_down(latest_name: Str, has_failure: Bool) -> u8 {
  teardown = Teardown.all.first_where(each => latest_name.ends_with(each.word)) else return 0
  say("closing {latest_name}")
  if teardown is not :tidy and not has_failure {
    io.append_lines("confessed", "{teardown.reason}: closing {latest_name}\n")
  }

  if teardown is :babbling { say("##testdeal start x") }
  if teardown is :stuck { _ = tasks.sleep(forever) }
  if teardown is :leaking { 23 } else { 0 }
}
