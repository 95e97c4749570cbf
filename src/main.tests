// What the tests in end_to_end/ share. They run the real main on a simulated machine, with
// simulated children.
import exec { Exec, Script }
import json
import server/scenarios { CommandResult, read_file, run_command, write_file }
import ./end_to_end/fake_child { play_program }

with scenarios

// Runs the scene on a machine whose file "list" has these tests.
pub fn with_suite(tests: [Text], scene: fn()) {
  scenarios.run(main, autostart: false, other_programs: play_program, () => {
    write_file("list", tests.join("\n"))
    scene()
  })
}

// Runs the one test "a", with no retries, in a child that follows the script.
pub fn with_script(script: Script, check: fn(CommandResult)) {
  with_suite(["a"], () => {
    Exec.register("scripted", script)
    check(run_command("--timeout 5s --retries 0 -t list scripted"))
  })
}

// What the children have logged, as in "a1 b2 b1".
pub fn began() -> Text { (read_file("began") else "").lines().join(" ") }

pub fn durations_saved() -> durations.Durations {
  saved = read_file("test-durations.json") else return durations.Durations {}
  json.decode_saved<durations.Durations>(saved)
}

pub fn saved_names() -> List<Text> { durations_saved().milliseconds.keys().sorted() }

// How long a run takes, in whole seconds. It has to succeed.
pub fn time_of(arguments: Str) -> Duration {
  start = Clock.monotonic()
  expect run_command(arguments).exit_code == 0
  (Clock.monotonic() - start).round_down(1s)
}
