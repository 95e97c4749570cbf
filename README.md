# testdeal

Runs a test suite in several child processes at once. It deals the tests into batches by their past running times, and a worker that goes idle takes unstarted tests from the heaviest batch. A test that fails, crashes or hangs is retried alone. Each test is reported as passed, failed, flaky or unrun, and the new times are saved.

## Running it

    stet build
    tmp/main -j 2 --timeout 1s --tests example/tests.txt sh example/worker.sh

Here is part of that report. A *bystander* hadn't begun when its batch's child crashed or hung.

    passed  parses-dates  (101ms)
    flaky   crashes-once
      attempt 1 crashed after 105ms: the child was killed by signal 9
      attempt 2 passed after 102ms
    passed  sends-mail  (101ms)  [bystander]

The options come before the program, which gets all that follows it. `--tests` and `--resources` are refused if they're given twice. Of any other, the last counts.

| Option | Meaning | Default |
|-|-|-|
| `-t`, `--tests FILE` | the tests' names, one on each line, or `-` for standard input | required |
| `-j`, `--jobs N` | how many children run at once | one for each CPU |
| `--retries N` | how many more attempts a test gets | 1 |
| `--timeout TIME` | how long a test may take before it counts as hung | `10m` |
| `--durations FILE` | past times, as `{"milliseconds": {"NAME": 1200}}`, made if it's missing | test-durations.json |
| `--resources FILE` | which tests need a database, a port or the like (see below) | |
| `--json` | print the report as JSON | |
| `--live` | print each test's entry as soon as that test is done (see below) | |

It exits with 0 if every test is passed or flaky and no teardown failed, 1 if any test is failed or unrun or a teardown failed, 2 if it refused its input, and 3 if it couldn't write the report or the durations.

## Seeing results as they come

With `--live`, the entries of the text report come in the order in which the tests are done. Failed teardowns and the summary still come last. It can't be used with `--json`.

- A test is done once it has passed or used its retries. A pass counts when its child begins another test or ends, so its entry waits for any work before the next `start`, or for that child's teardown.
- Tests that were never done, as after an interrupt, follow when the run is over, in the list's order.
- A slow reader, such as a pager, doesn't hold up the tests or the save. What it has yet to read waits in memory. Warnings, on standard error, wait their turn with the entries, so `2>&1` splits no entry.
- If standard output can't be written, as after `| head`, the run finishes, the durations are saved, and the exit code is 3.

## What a child does

It reads one test's name from standard input, prints `##testdeal start NAME`, runs the test, and prints `##testdeal pass NAME` or `##testdeal fail NAME`. It repeats that until its input ends. example/worker.sh is one to copy.

- The next name only comes after a result, so don't read ahead, or let a test read that input.
- End each message with a newline, and flush it.
- Print a newline before `pass`, since the test's output may not have ended its line. A `pass` that follows other text doesn't count if the child crashes, hangs or exits with other than 0 before its next `start`.
- Print `start` before any work for that test, such as loading it, and print its errors before `fail`.

Each child has `TESTDEAL_WORKER` in its environment, which is its worker's number, counting from 1. No two living children have the same number, so a suite can keep a database for each worker.

Messages share the tests' output and carry no secret, so a test can imitate one by printing the same text:

- A test that prints `##testdeal pass NAME` with its own name passes, unless a `fail` follows. At the start of a line, that holds even if the test then crashes or hangs. Elsewhere on a line, it holds if the test then exits with 0. Either way the test gets up to one more timeout, and the next test waits for it.
- A test that prints its own `fail` has failed.
- Any other message is out of turn, and counts as a crash.

## Tests that share a resource

`--resources FILE` keeps apart the tests that can't run at once:

    {"db": {"tests": ["*.test_db_*", "migrate"]},
     "browser": {"limit": 2, "tests": ["ui/*"]}}

A pattern matches a whole name. `*` stands for any run of characters, even none, and every other character for itself. A test needs each resource that has a pattern matching it. `limit`, 1 by default, is how many children may hold the resource at once. A file in any other form is refused, and a resource that no listed test needs gets a warning.

- A child holds a test's resources from when it's sent the name until it begins another test or has ended, so its teardown counts too. It takes all of them or none, and a retry needs the same ones.
- A test that can't have them yet waits, and others go past it. Waiting counts in no timeout or time.
- A child that can be sent nothing is dismissed, and its worker starts a new one once a test is free to go.
- A resource with much work waiting for it is served early, as a long test is.
- A test that may have to wait, since one of its limits is below the number of workers, is in no batch. It's only a bystander if the lost child had been sent its name.

## When a child ends badly

However a child ends by itself, what it started has up to **half a second** to finish, and is then killed. Messages and output that arrive meanwhile count as the child's, so a filter such as `exec > >(tee -a log) 2>&1` can pass on what it holds. That wait alone never counts as a hang or fails a teardown, and a child that leaves nothing running causes none.

A *failed teardown* is a child that passed every test that it began and then, after its input was closed, exits with other than 0, crashes or hangs. It fails the run, but no test is blamed or retried for it. It isn't one if a test failed in that child, or if an interrupt stopped it.

Failed teardowns are listed after the last test, in the order in which the children ended, each with the output since its child's last result. The summary counts them. In JSON they follow `tests`, as `"failed_teardowns":[{"reason":"exited with code 23","output":"…"}]`, which is left out if there are none.

    teardown failed: the child exited with code 23
        | LeakSanitizer: 64 bytes leaked

    2 tests: 2 passed, 0 failed, 0 flaky, 0 unrun; 1 failed teardown

An *interrupt* is SIGINT, SIGTERM or SIGHUP. It stops the children, saves the durations, prints the report, and ends the runner by that signal. A child that ends after the runner was sent one was cut short, even if the signal reached it too, as when a job is canceled. That end is neither an attempt nor a failed teardown. The same goes for a child whose half second an interrupt cuts short. A child that's killed with no interrupt has crashed.

## When the command looks broken

A worker gives up after three children in a row that begin no test. Once all have given up, the remaining tests are sent to *lone children*, one at a time, with no other running. After a lone child begins no test, the next starts half a second later, so that a short outage can pass. An interrupt ends that pause at once.

A child *misses* a test if it's sent the name and ends without beginning it. After three misses, by new children or not, the test is *set aside*. It then goes only to a lone child, after all other tests, and workers may sit idle meanwhile. If that child misses it too, it's abandoned, and only gets another lone child if some test begins afterward. So one stuck test costs four tries, whatever `-j` is. None of this costs a retry.

Broken tests tend to be together in line, since a test that never begins gets no saved time. So the second, fourth and so on of the lone children in a row are sent the shortest test that no child has yet been sent, if there is one, and the last listed among equals.

One broken resource doesn't stop the run either. After a child begins no test, and until some test begins, the tests of each resource take turns with those of the others and those that need none, whatever `-j` and the limits are. That comes first, so an even lone child gets the shortest of the tests whose turn it is.

After ten lone children in a row begin no test, the run stops, and says so on standard error. Any test that begins resets that count. The tests that remain are unrun, or failed if they were owed a retry. The durations are saved, the report is printed, and the exit code is 1.

Tests that die before their `start` look the same as a broken command, so ten of them can stop the run too. **Healthy tests can still be left unrun:**

- If there are broken tests at both ends of the line, so that the next five and the five shortest are all broken. With no saved times, the ends of the line are those of the list. With resources, it's enough that each turn goes to a broken test.
- If some child has already missed the healthy test, as during an outage, and it's waiting behind ten broken ones.

## What's proved, and what's tested

These are proved, unless the runner panics or is killed. Each says where its proof stops. Many are about the *schedule*, which is the runner's record of which child has which test. That the real children are started, sent names and dismissed as the schedule says is only tested.

A child is *dismissed* when its input is closed, and *lost* if it ends before that. A test is *abandoned* when a lone child was sent it and ended without beginning it.

- **Every listed test is reported once.** Reading the list drops, repeats and invents no name. The report's data has one entry for each name, with all its attempts, even if the run is interrupted. Without `--live`, the report is then written once, even if saving fails. Turning that data into text or JSON, the list's order and catching signals are only tested.
- **A live run shows each test once, as soon as it's done.** Just the choice of when to show it is proved. Each test is handed over for printing once: before the runner next waits if it's done, and otherwise when the run is over. Nothing about it changes afterward. But a test that has printed `pass` isn't done until its child prints another `start` or ends, which can take as long as the timeout. The rest is only tested: that `--live` turns this on, that each entry is really written, once, whole, in order and without delay, and that `--live` changes neither which tests run nor their times. NOTES.md has the exceptions to that last rule.
- **Verdicts match the attempts.** A test is flaky exactly when it has both a pass and an attempt that didn't pass, and nothing follows a pass.
- **A run only exits with 0 if every test has a pass,** no failed teardown was recorded, and no write of the report was found to have failed. Which other code it exits with is only tested.
- **A test only passes if a `pass` with its name was read.** A `fail` overrules that pass until the child begins another test, ends, or is being stopped for a hang, a message out of turn or an interrupt. If the child crashes or hangs in that time, the pass counts only if it began its line. Picking the messages out of a child's output, and which passes an interrupt keeps, are only tested. A test can still imitate a message (see above).
- **A crash or a hang costs one attempt of the test that had begun,** and none of any other, so bystanders keep their retries. Each attempt is added to the test that made it, and none is dropped. The half second for what a child started, and the messages that arrive in it, are only tested.
- **A child's end only counts if the runner, having seen it, asks for an interrupt and finds none.** Otherwise it's neither an attempt nor a failed teardown. That asking finds every signal that was sent, and that a `fail` after one is no attempt, are only tested.
- **A failed teardown is recorded** exactly when a dismissed child, in which every test passed, ends badly, and that end counts. So a crash between two tests isn't one, and the run can still exit with 0. A failed teardown adds no attempt to any test, and the report's data has as many as were recorded. Their order and text, and the tests' saved times, are only tested.
- **The bystander mark** goes to exactly the tests that hadn't begun, and that a lost child had been sent or had in its batch. A child that was started for a retry has no batch. The mark reaches the report's data unchanged. Which batch a test is in is only tested.
- **A test that's owed a run is in exactly one place,** in line or with one child. One that has passed, used its retries or been abandoned is in none. A retry is only handed to a new child. That it waits for the old child to end, and that no test follows it in the new one, are only tested.
- **No resource is held by more children than its limit.** A child takes all of a test's resources as it's sent the name, keeps them until it begins another test or ends, and holds no others. Reading the file, finding each test's resources, that waiting counts in no time, and the workers' numbers are only tested.
- **No worker is left idle while a waiting test could be sent to it,** unless it has given up, that test is set aside, or the run has stopped. Each test that begins brings back at least one worker that gave up. A worker whose child has yet to exit counts as busy. When a worker gives up, balance, the turns of resources, which test a lone child gets, and that a child is only dismissed for a retry or when it can be sent nothing, are only tested.
- **No test is left behind.** Unless it's interrupted, or stops after ten lone children in a row began no test, a run only ends when each test has passed, used its retries or been abandoned. So resources can't deadlock it. An abandoned test goes back in line if any test begins afterward.
- **A command that never begins a test gets a fixed number of tries:** at most three children for each worker and ten more, however long the list is. The pause between lone children, and the message when the run stops, are only tested.
- **A test that can't begin isn't passed from worker to worker.** Every miss is counted. After three, the test is only sent to a new child, when there's no other child and no test with fewer misses is waiting. Any further miss abandons it, and it stays abandoned until some test begins. None of that depends on the number of workers.
- **A run takes only so many steps.** It can't start children, send names or record results forever. That each step comes in time, by a timeout if need be, is only tested.
- **Saving keeps the times of tests that didn't run.** If the new file can be read, it has those just as the old one did, and a file that can't be read isn't replaced. That the new one can be read, the new times themselves, two runs at once and failing disks are only tested.

Checked at run time: that the schedule is told of events in a possible order, that a run begins with no attempts, and that a crash or a hang is never recorded as a pass.

The tests use simulated children and disks, with generated suites, transcripts, signal times and suspensions, and real processes with up to 200,000 tests.
