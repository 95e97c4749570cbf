# testdeal

testdeal runs a test suite in several processes at once, so that you don't wait on one of them while the others sit idle. It balances the tests by their past running times, and retries a test that fails, crashes or hangs. Its report tells real failures apart from flaky tests, and from tests that were only waiting when another one crashed.

## Running a suite

You give it a list of the tests' names, and a command that can run tests by name. This builds it, and runs the pretend suite in example/:

    stet build
    tmp/main -j 2 --timeout 1s --tests example/tests.txt sh example/worker.sh

It prints this report, and exits with 1, since two of the tests are meant to fail:

    passed  parses-dates  (101ms)
    flaky   crashes-once
      attempt 1 crashed after 105ms: the child was killed by signal 9
      attempt 2 passed after 102ms
        | 
    passed  sums-totals  (101ms)
    failed  rounds-wrongly  [bystander]
      attempt 1 failed after 101ms
        | expected 3, but got 2
      attempt 2 failed after 101ms
        | expected 3, but got 2
    failed  deadlocks
      attempt 1 hung after 1.001s: the child made no progress for 1s
        | waiting for the lock
      attempt 2 hung after 1.002s: the child made no progress for 1s
        | waiting for the lock
    passed  sends-mail  (101ms)  [bystander]

    6 tests: 3 passed, 2 failed, 1 flaky, 0 unrun (2 bystanders)

Each running copy of your command is a *child*. There are as many *workers* as `-j` says, and each has one child at a time. The tests are dealt into a *batch* for each worker, and a worker that runs out takes tests that haven't begun from the heaviest batch.

Each run of a test is an *attempt*. If one fails, crashes or hangs, the test is retried alone, in a new child. Lines that begin with `|` are what the attempt printed. Each test gets one of four verdicts:

- It's *passed* if its first attempt passed.
- It's *flaky* if a later attempt did.
- It's *failed* if it had attempts, and none passed.
- It's *unrun* if it had none.

A *bystander* is a test that hadn't begun when its batch's child crashed or hung. It goes back in line, and loses no retry.

The run saves the tests' times in test-durations.json, and the next run deals by those. So if you run the example again, other tests may be marked as bystanders.

## What a child has to do

A child reads one test's name from standard input, prints `##testdeal start NAME`, runs the test, and prints `##testdeal pass NAME` or `##testdeal fail NAME`. It repeats that until its input ends, and then exits with 0. example/worker.sh is one to copy.

- The next name only comes after a result, so don't read ahead, or let a test read that input.
- End each message with a newline, and flush it.
- Print `start` before any work for that test, such as loading it, and print its errors before `fail`.
- Print a newline before `pass`, since the test's output may not have ended its line. A `pass` that follows other text doesn't count if the child crashes, hangs or exits with other than 0 before its next `start`.

A child is *dismissed* when testdeal closes its input, and *lost* if it ends before that. Whatever it does after it's dismissed is its *teardown*. A pass only counts once the child begins another test or ends.

Each child has `TESTDEAL_WORKER` in its environment, which is its worker's number, counting from 1. No two living children have the same number, so a suite can keep a database for each worker.

Messages share the tests' output and carry no secret, so a test can imitate one by printing the same text:

- A test that prints `##testdeal pass NAME` with its own name passes, unless a `fail` follows. At the start of a line, that holds even if the test then crashes or hangs. Elsewhere on a line, it holds if the test then exits with 0. Either way the test gets up to one more timeout, and the next test waits for it.
- A test that prints its own `fail` has failed.
- Any other message is out of turn, and counts as a crash.

## Options and exit codes

The options come before the program, which gets all that follows it. `--tests` and `--resources` are refused if they're given twice. For any other option, the last one counts.

| Option | Meaning | Default |
|-|-|-|
| `-t`, `--tests FILE` | the tests' names, one on each line, or `-` for standard input | required |
| `-j`, `--jobs N` | how many children run at once | one for each CPU |
| `--retries N` | how many more attempts a test gets | 1 |
| `--timeout TIME` | how long a test may take before it counts as hung | `10m` |
| `--durations FILE` | past times, as `{"milliseconds": {"NAME": 1200}}`, made if it's missing | test-durations.json |
| `--resources FILE` | which tests need a database, a port or the like (see below) | |
| `--json` | print the report as JSON | |
| `--live` | print each test's entry as soon as that test is done (see below) | |

| Exit code | Meaning |
|-|-|
| 0 | Every test is passed or flaky, and no teardown failed. |
| 1 | A test is failed or unrun, or a teardown failed. |
| 2 | The input was refused, and no test ran. |
| 3 | The report or the durations couldn't be written. |

An *interrupt* is SIGINT, SIGTERM or SIGHUP. On getting one, testdeal stops the children, saves the durations, prints the report, and ends by that signal.

## Seeing results as they come

A test is *done* once it has passed or used its retries. With `--live`, the entries of the text report come in the order in which the tests are done. Failed teardowns and the summary still come last. It can't be used with `--json`.

- A pass is only shown once it counts, so its entry waits for any work before the next `start`, or for that child's teardown.
- Tests that were never done, as after an interrupt, follow when the run is over, in the list's order.
- A slow reader, such as a pager, doesn't hold up the tests or the save. What it has yet to read waits in memory. Warnings, on standard error, wait their turn with the entries, so `2>&1` splits no entry.
- If standard output can't be written, as after `| head`, the run finishes, the durations are saved, and the exit code is 3.

## Tests that share a resource

A *resource* is something that only so many tests can use at once. `--resources FILE` says which tests need which:

    {"db": {"tests": ["*.test_db_*", "migrate"]},
     "browser": {"limit": 2, "tests": ["ui/*"]}}

A pattern matches a whole name. `*` stands for any run of characters, even none, and every other character for itself. A test needs each resource that has a pattern matching it. `limit`, 1 by default, is how many children may hold the resource at once. A file in any other form is refused, and a resource that no listed test needs gets a warning.

- A child holds a test's resources from when it's sent the name until it begins another test or has ended, so its teardown counts too. It takes all of them or none, and a retry needs the same ones.
- A test that can't have them yet waits, and others go past it. Waiting counts in no timeout or time.
- A child that can be sent nothing is dismissed, and its worker starts a new one once a test is free to go.
- A resource with much work waiting for it is served early, as a long test is.
- A test that may have to wait, since one of its limits is below the number of workers, is in no batch. It's only a bystander if the lost child had been sent its name. Any other test is dealt into a batch as usual.

## When a child ends badly

However a child ends by itself, what it started has up to **half a second** to finish, and is then killed. Messages and output that arrive meanwhile count as the child's, so a filter such as `exec > >(tee -a log) 2>&1` can pass on what it holds. That wait alone never counts as a hang or fails a teardown, and a child that leaves nothing running causes none.

A *failed teardown* is a child that passed every test that it began and then, after it's dismissed, exits with other than 0, crashes or hangs. It fails the run, but no test is blamed or retried for it. It isn't one if a test failed in that child.

Failed teardowns are listed after the last test, in the order in which the children ended, each with the output since its child's last result. The summary counts them. In JSON they follow `tests`, as `"failed_teardowns":[{"reason":"exited with code 23","output":"…"}]`, which is left out if there are none.

    teardown failed: the child exited with code 23
        | LeakSanitizer: 64 bytes leaked

    2 tests: 2 passed, 0 failed, 0 flaky, 0 unrun; 1 failed teardown

A child that ends after testdeal was sent an interrupt was cut short, even if the signal reached it too, as when a job is canceled. That end is neither an attempt nor a failed teardown. The same goes for a child whose half second an interrupt cuts short. A child that's killed with no interrupt has crashed.

## When the command looks broken

A *false start* is a child that ends without beginning any test. A worker *gives up* after three in a row, and leaves its tests to the others. Once all have given up, the remaining tests are sent to *lone children*, which run one at a time, with no other child beside them. If a lone child doesn't begin its test, that test is *abandoned*, and only gets another try if some test begins afterward. The next lone child starts half a second later, so that a short outage can pass. An interrupt ends that pause at once.

After ten lone children in a row begin no test, the run stops, and says so on standard error. Any test that begins resets that count. The tests that remain or were abandoned are unrun, or failed if they were owed a retry. The durations are saved, the report is printed, and the exit code is 1.

A child *misses* a test if it's sent the name and ends without beginning it. After three misses, by new children or not, the test is *set aside*. It then goes only to a lone child, after all other tests, and workers may sit idle meanwhile. So one stuck test costs four tries, whatever `-j` is. None of this costs a retry.

Broken tests tend to be together in line, since a test that never begins gets no saved time. So the second, fourth and so on of the lone children in a row are sent the shortest test that no child has yet been sent, if there is one, and the last listed among equals.

One broken resource doesn't stop the run either. After a false start, and until some test begins, the tests of each resource take turns with those of the others and those that need none, whatever `-j` and the limits are. That comes first, so an even lone child gets the shortest of the tests whose turn it is.

## Limits

- **A test can't use the terminal.** One that reads from it crashes.
- **There's no limit on the total output that's kept for the report.** It all stays in memory until the run is over.
- **A short outage can set aside healthy tests,** which then run one at a time. After an outage of 0.3 s, eight 1-second tests at `-j8` took 8.6 s.
- **Healthy tests can be left unrun.** Tests that die before their `start` look the same as a broken command, so ten of them can stop the run. That can cost a healthy test its run in two ways:
  - There are broken tests at both ends of the line, so that the next five and the five shortest are all broken. With no saved times, the ends of the line are those of the list. With resources, it's enough that each turn goes to a broken test.
  - Some child has already missed the healthy test, as during an outage, and it's waiting behind ten broken ones.

## What's proved, and what's only tested

The left column of each table is proved for every run, unless testdeal panics or is killed. The right column says where that proof stops.

Many of the proofs are about the *schedule*, which is testdeal's record of which child has which test. **That the real children are started, sent names and dismissed as the schedule says is only tested.**

### The report

| Proved | Only tested |
|-|-|
| **Every listed test is reported once.** The report's data has one entry for each name, with all its attempts, even after an interrupt. | Turning that data into text or JSON, keeping the list's order, and catching signals. |
| **The report is written once,** even if saving fails. This is without `--live`. | |
| **Verdicts match the attempts.** A test is flaky exactly when it has both a pass and an attempt that didn't pass. Nothing follows a pass. | |
| **A run only exits with 0 if every test has a pass,** no failed teardown was recorded, and no write of the report was found to have failed. | Which other code it exits with. |
| **A live run hands each test over for printing once:** before it next waits if the test is done, and otherwise when the run is over. The test doesn't change afterward. | That `--live` turns this on, and that each entry is really written, once, whole, in order and without delay. That `--live` changes neither which tests run nor their times, apart from the exceptions in NOTES.md. |
| **Saving keeps the times of tests that didn't run,** if the new file can be read. A file that can't be read isn't replaced. | That the new file can be read, the new times themselves, two runs at once, and failing disks. |

### Who is blamed

| Proved | Only tested |
|-|-|
| **A test only passes if a `pass` with its name was read,** though a test can imitate one. A `fail` overrules it until the child begins another test, ends or is being stopped. If the child crashes or hangs in that time, the pass counts only if it began its line. | Picking the messages out of a child's output, and which passes an interrupt keeps. |
| **A crash or a hang costs one attempt of the test that had begun,** and none of any other. Each attempt goes to the test that made it, and none is dropped. | The half second for what a child started, and the messages that arrive in it. |
| **A child's end only counts if testdeal then asks for an interrupt and finds none.** | That asking finds every signal that was sent, and that a `fail` after one is no attempt. |
| **A failed teardown is recorded exactly when** a dismissed child, in which every test passed, ends badly, and that end counts. It adds no attempt, and the report's data has as many as were recorded. So a crash between two tests isn't one, and the run can still exit with 0. | Their order and text, and that they change no saved time. |
| **The bystanders are exactly** the tests that hadn't begun, and that a lost child had been sent or had in its batch. A retry's child has no batch. The mark reaches the report's data. | Which batch a test is in. |

### Sharing out the tests

| Proved | Only tested |
|-|-|
| **A test that isn't done is in exactly one place:** waiting, with one child, or abandoned. One that's done is in none. | |
| **A retry is only handed to a new child.** | That it waits for the old child to end, and that no test follows it in the new one. |
| **No resource is held by more children than its limit.** A child takes all of a test's resources as it's sent the name, keeps them until it begins another test or ends, and holds no others. | Reading the file, finding each test's resources, that waiting counts in no time, and the workers' numbers. |
| **No worker is left idle while a waiting test could be sent to it,** unless it has given up, that test is set aside, or the run has stopped. A worker whose child has yet to exit counts as busy. | Balance, the turns of resources, and that a child is only dismissed for a retry or when it can be sent nothing. |
| **No test is left behind.** Unless it's interrupted, or stops after ten lone children, a run only ends when each test is done or abandoned. So resources can't deadlock it. | |

### Giving up

| Proved | Only tested |
|-|-|
| **A command that never begins a test gets at most three children for each worker, and ten more,** however long the list is. | The pause between lone children, and the message when the run stops. |
| **Each test that begins brings back every abandoned test,** and at least one worker if any has given up. | When a worker gives up, and which test a lone child gets. |
| **A test that's been missed three times only goes to a lone child,** when no test with fewer misses is waiting. Every miss is counted, and any further one abandons the test until some test begins. | |
| **A run takes only so many steps.** It can't start children, send names or record results forever. | That each step comes in time, by a timeout if need be. |

Three things are checked as the program runs: that the schedule is told of events in a possible order, that a run begins with no attempts, and that a crash or a hang is never recorded as a pass.

## Working on it

`stet prove --thorough` checks the proofs, and `stet test --thorough --scripts` runs the tests. NOTES.md has the rules that must always hold, and the finer ones that this page leaves out.

| To change | Start in |
|-|-|
| the options, the input or the exit codes | src/main.stet |
| what a worker does next, or who pays for a lost child | src/schedule.stet |
| which test goes next | src/backlog.stet |
| when workers give up, or the run stops | src/starts.stet |
| how the real children are run and heard | src/runner.stet |

The tests in src/end_to_end/ run the whole program with simulated children and disks, on generated suites, transcripts, signal times and suspensions. The scripts in test/ use real processes, with up to 200,000 tests.
