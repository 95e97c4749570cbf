// Reads the command line and the files, runs the suite, and reports.
import cli
import error
import exec
import io
import printf
import sockets { Signals }
import system
import tasks
import unix { Stderr }
import ./durations
import ./interrupts { Interrupts }
import ./printer
import ./report { Report }
import ./resources { Needs }
import ./results { Run }
import ./runner
import ./schedule { Schedule }
import ./test_list

const exit_tests_failed = 1
const exit_bad_input = 2
const exit_not_written = 3

type JobCount = Int where it >= 1
type Timeout = Duration where it > 0s, "has to be more than 0s"

// Runs a test suite in several copies of PROGRAM at once. For each NAME that PROGRAM reads from its
// input, it prints "##testdeal start NAME", runs that test, and prints "##testdeal pass NAME" or
// "##testdeal fail NAME".
data Options {
  tests: cli.FileOrDash,   // the tests' names, one on each line
  jobs: JobCount?,         // how many children to run at once (default: one for each CPU)
  retries: Size = 1,       // how often to retry a test that fails, crashes or hangs
  timeout: Timeout = 10m,  // how long a test may take before it counts as hung
  durations: cli.File?,    // where running times are kept (default: test-durations.json)
  resources: cli.File?,    // which tests need a database, a port or the like to themselves
  json: Bool,              // print the report as JSON
  live: Bool,              // print each test's entry as soon as that test is done
  program: cli.Setting,
  arguments: cli.Rest,
}

Options is cli.Cli {
  jobs as "-j --jobs"
  tests as "-t --tests FILE"
  program as "PROGRAM"
  arguments as "ARGUMENT"
}

fn Options.durations_path(self) -> Path {
  if @durations is some(file) { file.path() } else { "test-durations.json" }
}

// Of an option that's given twice, cli keeps the last, and it can only refuse that for all options.
// It takes no value that looks like an option, so these words can't be anything else.
fn Options.repeated_file(self) -> Str? {
  words = Env.args()
  before_program = words[..words.size - @arguments.texts().size - 1]
  if before_program.count(word => word.starts_with("-t") or word.starts_with("--tests")) > 1 {
    return "--tests"
  }

  if before_program.count(word => word.starts_with("--resources")) > 1 { return "--resources" }
  none
}

// The report is made of exactly the tests that were read from the list.
claim before report.Report.new(run) {
  any test_list.parse(_) returned names { results.are_named(run.histories, names) }
}

fn plan(options: Options) -> Schedule {
  claim before test_list.parse(text) {
    any io.Reader.read_all(_, _) returned all { text.bytes == all }
  }

  claim if succeeds {
    any test_list.parse(_) returned names { results.are_named(result.histories, names) }
  }

  listing = io.reader_or_stdin(options.tests.path()).read_all()
  names = test_list.parse(listing.utf8() else fail error.other("the test list isn't UTF-8"))

  // An empty list more likely comes from a broken listing step than from a green suite.
  if names.is_empty() { fail error.other("the test list is empty") }

  past = durations.load(options.durations_path()) catch e {
    fail error.other("can't read the durations: {e}")
  }

  needs = read_needs(options, names) catch e { fail error.other("can't read the resources: {e}") }

  jobs = options.jobs else Process.cpus().size
  Schedule(past.estimate(names), min(jobs, names.size), options.retries, needs)
}

fn read_needs(options: Options, names: [Text]) -> Needs {
  file = options.resources else return Needs {}
  (needs, unneeded) = resources.parse(io.reader(file.path()).read_all(), names)
  for name in unneeded {
    io.print_error("testdeal: no listed test needs \"{printf.replace_control_chars(name)}\"")
  }

  needs
}

fn run_suite(
  take schedule: Schedule,
  command: Command,
  options: Options,
  interrupts: Interrupts,
) -> Run {
  if not options.live {
    return runner.run(schedule, command, options.timeout, interrupts, is_live: false)
  }

  with Stderr = printer.SpooledErrors {} {
    runner.run(schedule, command, options.timeout, interrupts, is_live: true)
  }
}

// Saves the durations and prints the report, each even if the other fails. Returns the exit code.
fn conclude(options: Options, run: Run) -> u8 {
  spec is_green =
    run.histories.all(history => history.has_passed()) and run.failed_teardowns.is_empty()
  claim if result == 0 { is_green }
  claim if durations.save returned _ and io.write_stdout returned _ { result == Int(not is_green) }
  claim if printer.flush failed or io.write_stdout failed { result == 3 }

  claim durations.save.calls.size == 1
  claim before durations.save(_, saved) { saved == run.histories }

  // Whatever else fails, the report is printed, and just once. Of a live one only the ending is
  // left, which follows the entries unless they couldn't be written.
  claim io.write_stdout.calls.size == Int(not (options.live and printer.flush failed))
  claim before io.write_stdout(printed) {
    if options.live {
      printed == Report(run).ending().bytes and printer.flush returned _
    } else {
      printed == Report(run).to_text().bytes or printed == Report(run).to_json().bytes
    }
  }

  var exit_code: u8 = if run.is_success() { 0 } else { exit_tests_failed }
  durations.save(options.durations_path(), run.histories) catch e {
    printer.catch_up()  // Or this could land inside an entry.
    exit_code = complain(exit_not_written, "can't save the durations: {e}")
  }

  finish_report(options, Report(run)) catch e {
    exit_code = complain(exit_not_written, "the report is incomplete: {e}")
  }

  exit_code
}

fn finish_report(options: Options, findings: Report) {
  if options.live {
    printer.flush()
    io.write_stdout(findings.ending())
  } else {
    io.write_stdout(if options.json { findings.to_json() } else { findings.to_text() })
  }
}

fn complain(exit_code: u8, message: Str) -> u8 {
  io.report(exit_code, "testdeal: {system.unquoted_line(message)}")
}

fn main() -> u8 {
  claim after runner.run(_, _, _, _, _) returned _ { conclude called }
  claim before conclude(_, reported) {
    any runner.run(_, _, _, _, _) returned ran { reported == ran }
  }

  // Apart from printing its help, it only exits with 0 when the suite is green.
  claim if result == 0 { conclude returned 0 or cli.report called }

  options = cli.read<Options>("testdeal") catch e { return cli.report(e) }
  if options.repeated_file() is some(option) {
    return complain(exit_bad_input, "{option} was given twice")
  }

  if options.live and options.json {
    return complain(exit_bad_input, "--live can't be used with --json")
  }

  var planned: Schedule? = plan(options) catch e { return complain(exit_bad_input, "{e}") }
  command = exec.any_program(options.program.setting(), options.arguments.texts())
  exec.check_exists(command) catch e {
    return complain(exit_bad_input, "can't run {options.program.text()}: {e}")
  }

  // Signals stay caught until the report is out, or one that came during the save would lose it.
  (exit_code, received) = interrupts.catch_during(caught => {
    printer.run_beside(() => {
      schedule = planned.take() else panic("this runs once")  // Taking it saves a copy.
      run = run_suite(schedule, command, options, caught)
      tasks.uncanceled(forever, () => conclude(options, run))
    })
  })

  // Shells expect a program to end by the signal that it received.
  if received is some(signal) { Signals.exit_with_signal(signal) }
  exit_code
}
