# testdeal

Runs a test suite in several child processes at once. It deals the tests into batches by their past running times, and a worker that goes idle takes unstarted tests from the heaviest batch. A test that fails, crashes or hangs is retried alone. Each test is reported as passed, failed, flaky or unrun, and the new times are saved.

## Running it

    stet build
    tmp/main -j 2 --timeout 1s --tests example/tests.txt sh example/worker.sh

Here is part of that report. A *bystander* hadn't begun when its batch's child crashed or hung.

    passed  parses-dates  (101ms)
    flaky   crashes-once
      attempt 1 crashed after 105ms: the child was killed by signal 9
      attempt 2 passed after 102ms
    passed  sends-mail  (101ms)  [bystander]

The options come before the program, which gets all that follows it.

| Option | Meaning | Default |
|-|-|-|
| `-t`, `--tests FILE` | the tests' names, one on each line, or `-` for standard input | required |
| `-j`, `--jobs N` | how many children run at once | one for each CPU |
| `--retries N` | how many more attempts a test gets | 1 |
| `--timeout TIME` | how long a test may take before it counts as hung | `10m` |
| `--durations FILE` | past times, as `{"milliseconds": {"NAME": 1200}}`, made if it's missing | test-durations.json |
| `--json` | print the report as JSON | |

It exits with 0 if every test is passed or flaky, 1 if any is failed or unrun, 2 if it refused its input, and 3 if it couldn't write the report or the durations.

## What a child does

It reads one test's name from standard input, prints `##testdeal start NAME`, runs the test, and prints `##testdeal pass NAME` or `##testdeal fail NAME`. It repeats that until its input ends. example/worker.sh is one to copy.

- The next name only comes after a result, so don't read ahead, or let a test read that input.
- End each message with a newline, and flush it. Begin it on a new line if you can: a `pass` that follows other text doesn't count if the child crashes or hangs before its next `start`.
- Print `start` before any work for that test, such as loading it, and print its errors before `fail`.

## What's proved, and what's tested

Proved, for the code that schedules and judges, in every call that returns:

- A test that's owed a run is in exactly one place, in line or with one child. One that has passed or used its retries is in none.
- Each attempt is added to the test that was running, and none is dropped. Losing a child changes no other test's attempts, so bystanders keep their retries.
- A retry is only handed to a new child.
- A worker that asks for work is left without a child only if nothing is waiting, or it has given up on its command.
- A test is flaky exactly when it has both a pass and an attempt that didn't pass, and nothing follows a pass. The other verdicts match the attempts too.
- No name is listed twice, and the report's data has one entry for each scheduled test, with all its attempts.

Only tested: reading the list and the children's messages and passing them to the scheduler, balance, that no test follows a retry in its child, that a run ends, timeouts, signals, the bystander mark, printing the report, and saving durations. The tests use simulated children and disks, and real processes with up to 100,000 tests. That the scheduler is told of events in a possible order is checked at run time.
