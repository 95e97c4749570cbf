# Notes

README.md explains the terms that are used here.

## Open questions
There are none.

## Rules that must always hold
1. Every test that I list appears exactly once in the report, unless the runner is killed outright, as by SIGKILL or SIGQUIT.
2. A test that fails and then passes is called flaky, and both attempts are kept.
3. A test is never called passed or flaky unless its child said that it passed.
4. A crash or a hang costs only the test that had begun, even if its `start` arrives late, within half a second of the child's end. Tests that never began go back in line without losing a retry.
5. A retry runs alone, in a new child, while the other workers carry on. No test runs in two places at once, after it has passed, or beyond its retries.
6. No worker sits idle while a waiting test could be sent to it, unless its children keep ending without beginning one, or that test is set aside for a lone child.
7. Saving durations never loses those of tests that this run didn't time.
8. A run exits with 0 only if every test has a pass and no teardown failed. A failed teardown never changes a test's verdict, attempts or saved time.
9. What can't begin gets only so many tries. However long the list is, a command that never begins a test is started at most three times for each worker and ten times more. Whatever `-j` is, a test that three children have missed goes only to a lone child.
10. No resource is ever held by more children than its limit, whatever fails, crashes, hangs or is retried. A child holds all of a test's resources from when it's sent the name until it begins another test or has ended.
11. Resources never deadlock a run, or cost a test a retry, or its run unless ten lone children stop the run. Waiting for one isn't a hang or a false start, makes no bystander, and counts in no time.
12. No two living children have the same `TESTDEAL_WORKER`.
13. With `--live`, the entry of a test that's done never waits for the rest of the run, even when standard output is a pipe or a file.
14. `--live` never changes which tests run, the saved times or the exit code, which is 3 as usual if the report can't be written. The two known exceptions are under "The report", below.
15. An interrupt never makes a healthy test failed, even if it reaches the children too. So if one comes within a crashed child's half second, that crash doesn't count.

## Other rules

### Input
- Names are trimmed, blank lines are skipped, and a repeated name is one test.
- An empty list, a damaged durations file and a missing program are refused before any test runs.
- In the resources file, `tests` is required but may be empty. A limit has no point or exponent, so `2.0` is refused, and it fits in 63 bits.

### Times and the order of the tests
- A test with no past time is expected to take the median of the listed tests that have one.
- A pass replaces a test's saved time. Any other attempt can only raise it.
- Of the tests that a worker could be sent, the most urgent goes first. That's the longest, where a test that may wait for a resource counts as long as all that wait for it, divided by its limit.
- A test that's owed a retry has its child dismissed. Only when that child has ended does the retry go in line, at the front of the batch, or of the tests that wait for the same resources.

### Messages
- A message may follow other text on its line, and may come on standard output or standard error. If a line seems to hold several, the last one counts, unless it's part of the name of the child's test.
- A message that names another test counts as a crash. So does exiting with 0 during a test.
- Until a pass counts, another `pass` or a `fail` for that test replaces it. A `fail` is final.
- If the child crashes, hangs or is interrupted before then, and the pass didn't begin its line, the test is taken to have still been running. So a bad end is then that test's attempt, and not a failed teardown.

### Timeouts and the end of a child
- The timeout also limits how long a child takes to begin a test, and to exit once it's dismissed. Other output doesn't extend it.
- Each time that the runner is held up, as by Ctrl-Z or a pager, at most a second of that counts toward a timeout, or a tenth of the timeout if that's less. All of it counts in an attempt's time.
- A child is stopped by SIGTERM, and SIGKILL 2 seconds later. A result that it prints meanwhile doesn't count.
- A child keeps its worker and its resources during its half second. That wait only counts in a crashed attempt's time if nothing had to be killed.
- A child's input is closed as soon as its last result is read. So if it exits badly right after that result, without waiting for its input to end, timing decides whether that's a failed teardown.
- A child that's been dismissed, or was started for a retry, has no batch, so its end makes no bystanders. A bystander keeps its mark whatever its verdict.

### False starts and misses
- After a false start, the test that the child was sent goes behind all the others. It's still sent to a worker that could be sent nothing else.
- Each test that begins gives one worker that has given up another try, and a lone child's brings them all back. Time alone brings none back, so one can sit out a long test. Where there's no room for `--jobs` children, each such try costs one more failed start, with its warning.
- When resources take turns, the turn goes to the tests that share a resource with the fewest of the false starts since a test last began, and then to those whose needs were the same as the fewest. A test stays in its batch meanwhile, so it can still be a bystander.
- A test's count of misses is never reset, so once it's set aside, its retries need lone children too. They go ahead of the other tests that are set aside, and so does a test whose third miss came from a child that wasn't new.
- When a test begins, those that were abandoned go behind all the others, or behind those that are set aside if they are too.
- When only tests that are set aside are left, all workers give up. So those tests' lone children have the same pause as any others, count toward the same ten, and have worker number 1.
- After ten lone children in a row, the run says that it stopped, even if the tenth had the last test. With fewer than ten tests left, each gets one lone child, and the run ends without saying so.

### Interrupts
- An interrupt that comes during the save or the report lets those finish. A second Ctrl-C ends the runner at once, and so does still being busy 30 seconds after a signal.
- A test whose attempt is cut short is unrun, or failed if that was a retry. What the children print once the interrupt is noticed isn't shown.
- A child's end or a `fail` that's only read after an interrupt was sent is taken to have come after it, even if the runner was suspended and it really came first. Such a `fail` is no attempt, but still overrules a pass that doesn't count yet.
- An interrupt keeps the failed teardowns that were found, but leaves out a child that was still being stopped for one.

### The report
- Without `--live`, the report keeps the list's order.
- The report keeps the last 64 KiB of an attempt's or a failed teardown's output, and none for a test that passes first time.
- A failed teardown is also warned of on standard error, as is any other bad end outside a test.
- With `--live`, nothing more goes to standard output once a write has failed, so the report has no gap. It says that the report is incomplete when the run is over.
- `--live` takes two more file descriptors at its first warning, so that a stalled reader of warnings can't add to the saved times. If the limit only just fits one child, later tests are then unrun. If it can't have them, a warning waits for its reader as it does without `--live`.
