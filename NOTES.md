# Notes

## Open questions
- If a child crashes and leaves something running, and an interrupt comes within its half second, should the crash count? For now it doesn't, so the test is unrun. The runner only hears of a child's end once its leftovers are gone, and to know sooner it would have to keep polling every child.

## Rules that must always hold
1. Every test that I list appears exactly once in the report, unless the runner is killed outright, as by SIGKILL or SIGQUIT.
2. A test that fails and then passes is called flaky, and both attempts are kept.
3. A test is never called passed or flaky unless its child said that it passed.
4. A crash or a hang costs only the test that had begun. Tests that never began go back in line without losing a retry.
5. A retry runs alone, in a new child. No test runs in two places at once, after it has passed, or beyond its retries.
6. No worker sits idle while a waiting test could be sent to it, unless its children keep ending without beginning one, or that test is set aside for a lone child.
7. Saving durations never loses those of tests that this run didn't time.
8. A run exits with 0 only if every test has a pass and no teardown failed. A failed teardown never changes a test's verdict, attempts or saved time.
9. However long the list is, a command that never begins a test is started at most three times for each worker and ten times more, and every test is still reported once.
10. No resource is ever held by more children than its limit, whatever fails, crashes, hangs or is retried. A child holds all of a test's resources from when it's sent the name until it begins another test or has ended.
11. Resources never deadlock a run, or cost a test a retry, or its run unless ten lone children stop the run. Waiting for one isn't a hang or a false start, makes no bystander, and counts in no time.
12. No two living children have the same `TESTDEAL_WORKER`.
13. With `--live`, the entry of a test that's done never waits for the rest of the run, even when standard output is a pipe or a file.
14. `--live` never changes which tests run, the saved times or the exit code, which is 3 as usual if the report can't be written.
15. A crash counts even if its `start` arrives late, within half a second of the child's end.
16. Raising `-j` never multiplies the tries of a test that can't begin. Once three children have missed it, it goes only to a lone child.
17. An interrupt never makes a healthy test failed, even if it reaches the children too.

## Other rules
The owner has settled these:
- A flaky test doesn't fail the run.
- "Retry alone" means in a child of its own, while the other workers carry on.
- A worker that has given up doesn't come back on a timer, so it can sit out one long test.
- Messages share the tests' output, with no secret. README.md says how a test can imitate one.
- SIGQUIT may end the runner with no report.
- A `pass` that follows other text on its line doesn't outlast a failed teardown. The test is retried, and no failed teardown is listed.
- A short list gets one lone child for each test. With fewer than ten, the run ends without saying that it stopped.
- A test that's only waiting for a resource isn't a bystander.
- The stop after ten lone children still applies with resources. They change the order of the tests, so such a stop may leave other healthy tests unrun than it would without them.
- With `--live`, a pass is shown only once it counts, even if that waits for a teardown or for work before the next `start`.
- `--live` may use two more file descriptors. It takes them at its first warning, so that a stalled reader of warnings can't add to the saved times. If the limit only just fits one child, later tests are then unrun. If it can't have them, a warning waits for its reader as it does without `--live`. Those are the known exceptions to rule 14.
- There's no "skipped", as a message or as a verdict.

And the rest:
- Names are trimmed, blank lines are skipped, and a repeated name is one test. Without `--live`, the report keeps the list's order.
- An empty list, a damaged durations file and a missing program are refused before any test runs.
- A test with no past time is expected to take the median of the listed tests that have one.
- Of the tests that a worker could be sent, the most urgent goes first. That's the longest, where a test that may wait for a resource counts as long as all that wait for it, divided by its limit. A resource whose limit is at least `--jobs` keeps no test waiting, so its tests are dealt into batches as usual.
- In the resources file, `tests` is required but may be empty. A limit has no point or exponent, so `2.0` is refused, and it fits in 63 bits.
- A pass replaces a test's saved time. Any other attempt can only raise it.
- A test that's owed a retry has its child dismissed. Only when that child has ended does the retry go in line, at the front of the batch, or of the tests that wait for the same resources.
- A child that's been dismissed, or was started for a retry, has no batch, so losing it makes no bystanders. A bystander keeps its mark whatever its verdict.
- The timeout also limits how long a child takes to begin a test, and to exit once its input ends. Other output doesn't extend it.
- Each time that the runner is held up, as by Ctrl-Z or a pager, at most a second of that counts toward a timeout, or a tenth of the timeout if that's less. All of it counts in an attempt's time.
- A child is stopped by SIGTERM, and SIGKILL 2 seconds later. A result that it prints meanwhile doesn't count.
- A child that ends by itself only counts as ended once all that it started has finished, or been killed after half a second. Until then it keeps its worker and its resources. That wait only counts in a crashed attempt's time if nothing had to be killed.
- A message that's out of turn, or names another test, counts as a crash. So does exiting with 0 during a test.
- A message may follow other text on its line, and may come on standard output or standard error. If a line seems to hold several, the last one counts, unless it's part of the name of the child's test.
- A pass counts once the child begins its next test or ends. Until then, another `pass` or a `fail` for that test replaces it. A `fail` is final.
- If the child crashes, hangs or is interrupted in that time, the pass counts only if it began its line. Otherwise the test is taken to have still been running.
- A child's input is closed as soon as its last result is read. So if it exits badly right after that result, without waiting for its input to end, timing decides whether that's a failed teardown.
- A failed teardown is also warned of on standard error, as is any other bad end outside a test. An interrupt keeps those that were found, but leaves out a child that was still being stopped for one.
- If a child ends without beginning any test, the test that it was sent goes behind all the others. A worker gives up after three such children in a row, and leaves its tests to the others. Each test that begins gives one such worker another try, so where there's no room for `--jobs` children, each costs one more failed start, with its warning.
- After such a false start, and until a test begins, the tests of each resource take turns with those of the others and those that need none, whatever `--jobs` and the limits are. The turn goes to the tests that share a resource with the fewest of those false starts, and then to those whose needs were the same as the fewest. A test stays in its batch meanwhile, so turns change no rule about bystanders. A test that went behind the others is still sent to a worker that could be sent nothing else.
- Once all workers have given up, each remaining test is sent to a lone child, until ten in a row have begun none. The run then says that it stopped, even if the tenth had the last test. If a lone child doesn't begin its test, that test alone is abandoned, and is unrun, or failed if it was a retry. If it does, all the workers come back, and the tests that were abandoned go behind all the others.
- A test's count of misses is never reset, so once it's set aside, its retries need lone children too. They go ahead of the other tests that are set aside, and so does a test whose third miss came from a child that wasn't new. A test that was abandoned goes behind them.
- When only tests that are set aside are left, all workers give up. So those tests' lone children have the same pause as any others, count toward the same ten, and have worker number 1.
- SIGINT, SIGTERM or SIGHUP stops the children, saves the durations, prints the report, and ends the runner by that signal. One that comes during the save or the report lets those finish. A second Ctrl-C ends it at once, and so does still being busy 30 seconds after a signal. An attempt that's cut short doesn't count, so its test is unrun, or failed if that was a retry. What the children print once it's noticed isn't shown.
- A child's end or a `fail` that's only read after an interrupt was sent is taken to have come after it, even if the runner was suspended and it really came first. Such a `fail` is no attempt, but still overrules a pass that's held.
- The report keeps the last 64 KiB of an attempt's or a failed teardown's output, and none for a test that passes first time.
- With `--live`, a test is done once it has passed or used its retries. Any other, even an abandoned one, may yet run, so its entry comes when the run is over, in the list's order.
- With `--live`, nothing more goes to standard output once a write has failed, so the report has no gap. It says that the report is incomplete when the run is over.
