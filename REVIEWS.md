# Reviews

## 2027-01-06, at 24a8202, after `--live`

One small bug. No test was lost or repeated, and no resource's limit was passed.

### Bug: with `--live`, a pass can wait for another test, and come out of order

w.sh is the worker of the ticket's first case, and there's no durations file. The case has `-j3`, so that no child gets a second test. This has `-j2`, and lists `quick` first.

    while IFS= read -r n; do
      last=$n
      case $n in slow) sleep 1.6;; medium) sleep 0.8;; esac
      printf '##testdeal start %s\n##testdeal pass %s\n' "$n" "$n"
    done

    printf 'quick\nmedium\nslow\n' | tmp/main --live -j2 -t - sh w.sh

- **Right answer:** `quick` at once, `medium` at 0.8 s and `slow` at 1.6 s. The ticket wants the entries "in the order in which the tests finished", with none waiting for the rest of the run. NOTES.md says that a pass may wait for a teardown, "but never for another test".
- **What it did,** three times out of three: `medium` at 0.81 s, and then `quick` and `slow` at 1.61 s, as the run ended.
- It takes a child that spends time on a test before its `start`. README.md advises against that, but six of the ticket's seven workers do it.

### For the owner to decide

README.md or NOTES.md allows each of these, or is silent. Each was seen, and could hurt a user.

1. **Should a crash between two tests leave the run green?** At `-j1`, a child prints `pass a`, and dies by SIGSEGV before `start b`. Both are `passed`, with a warning, and the exit code is 0. If `a` is that child's last test, the same crash is a failed teardown, and the code is 1. So the order of the tests decides.
2. **Should a pass stand when its child goes on to say `fail`?** At `-j1`, with tests `a` and `b`, a child prints `start a`, `pass a`, `start zz` and `fail a`, as it would if a failing test printed two messages. `a` is `passed`, with a warning, and the exit code is 0. Without `start zz`, the `fail` counts.
3. **Should a live pass wait for its child's teardown?** This is open in NOTES.md. With a teardown that hangs and `--timeout 5s`, an instant test was shown after 5 s, behind one that took a second. By default that's ten minutes.
4. **Should unread warnings hold back the entries?** With `--live`, a warning of 20,000 lines, and standard error unread for 5 s, standard output got no more entries for that time, though it was being read and the tests took about 2 s.
5. **Should a hold-up be saved as a test's time?** A test of 0.3 s was saved as 3.1 s when the runner was suspended. One was saved as 4.4 s behind a stalled reader of `2>&1`, without `--live`.
6. **Are thousands of patterns expected?** With 200,000 tests, and one resource with 2,500 patterns such as `tests.integration.test_mod12.*`, the first entry came after 48 s. With the same tests named in full, it came after 0.25 s. 5,000 resources of one pattern each made the run take 70 to 80 s, and 500 made it 7 s.
7. **May `--live` use two more file descriptors?** This is open in NOTES.md. At `ulimit -n 15` it left 3 of 6 tests unrun that ran without it, and at 12 it changed the exit code from 1 to 3. It changed neither at the limits tried from 16 to 1,024, even with more workers than would fit.

### What else was tried, with nothing wrong

- 600 random suites with real children, checked against the children's own log. They mixed failures, crashes, hangs, false starts, retries and overlapping resources, with and without `--live`. About a quarter were sent a signal, and their verdicts weren't checked.
- `--live` into pipes, sockets and terminals that stall or close, a full disk, a file size limit and closed streams, and a signal while the reader is stalled.
- How late the entries come: under 0.1 s, with 200,000 failing tests, or beside tests that print without end.
- 200,000 instant tests with `--live`: 2.3 s at `-j8` (1.9 s without), and under 8 s at `-j1`, at `-j256` or with one resource. With 2,000 of them crashing, 12 s.
- A durations file that's empty, cut short, another program's, linked, replaced during the run, or saved by 20 runs at once.
- Names that repeat, look like messages, hold control characters or are 200 KB long. A broken command, and testdeal run inside one of its own tests.

## 2027-01-07, at 78fedee, where the last review didn't look

One small bug. The code hasn't changed since the last review, so its bug and its questions still stand.

### Bug: an interrupt that also reaches the children can call healthy tests failed

A service manager or a CI runner may cancel a job by sending SIGTERM to all of its processes. Here the runner gets it first. w.sh is:

    while read -r n; do
      echo $$ >> pids
      echo "##testdeal start $n"; sleep 3; echo "##testdeal pass $n"
    done

    rm -f pids; seq 8 > list
    tmp/main -j8 -t list sh w.sh & sleep 0.3; kill $! $(cat pids); wait

- **Right answer:** 8 unrun. NOTES.md says of an interrupt: "An attempt that's cut short doesn't count, so its test is unrun".
- **What it did,** in 2 runs of 20: one to three tests were `failed`, with `attempt 1 crashed after …: the child was killed by signal 15`. With the signal sent to the runner and then to all its descendants, that happened in 8 runs of 20.
- To see it every time, send the runner SIGSTOP before the `kill`, and SIGCONT 0.1 s after it. All 8 tests were `failed`, in 10 runs of 10.
- It didn't happen when the children got the signal a millisecond or more later, or when it went to the runner's process group, as Ctrl-C does. The runner still ends by the signal, so the run isn't green.

### For the owner to decide

README.md or NOTES.md allows each of these, or is silent. Each was seen, and could hurt a user.

1. **Should broken tests that are scattered through the list stop the run?** Of 400 tests, every tenth dies before its `start`, and test n otherwise takes n ms. At `-j2`, the first run passed all 360 healthy tests. The next run, with nothing changed, left 181 of them unrun, and so did the one after, in two tries of three. A test that never begins gets no saved time, so all 40 are expected to take the median, and become "ten in a row". With those times written into the durations file, it happened every time at `-j1` and `-j2`. It wasn't seen at `-j4` or `-j8`.
2. **Should one test that hangs before its `start` be tried three times for each worker?** With 100 tests, `-j16 --retries 0 --timeout 2s`, it was tried 49 times, one after another, and the run took 98 s. At the default timeout that's over eight hours. It's then reported as `unrun` and a bystander. Beside 500 tests that queued for a resource, one that died before its `start` was tried 525 times at `-j8`.
3. **Should a child's output filter be killed before it has passed on what it holds?** A bash worker begins with `exec > >(tee -a log) 2>&1`. Test `b` prints its `start` and a last line, and crashes at once, the first time only. With `--retries 0`, in 23 runs of 100 both lines were lost, `b` was run again and called `passed`, and the exit code was 0. A crash that came 50 ms after the `start` was always reported rightly.
4. **Should a second `-t` or `--resources` silently replace the first?** `-t one -t two` ran only the tests in `two`, and exited with 0. With a second resources file, tests that the first kept apart ran at once, and failed.
5. **Should a test be able to use the terminal?** When the runner has one, a test that runs `stty sane < /dev/tty` or `bash -ic true` is `failed`, with "the child tried to use the terminal". Standard error also gets advice that's meant for the programmer: "use group: :inherit". README.md doesn't mention this.
6. **Should one false start send the longest test to the end?** With one test of 4 s and 120 of 0.1 s, all with saved times, `-j4` took 4.1 s. When worker 1's first child failed to start, it took 7.1 s.
7. **Should a traced worker run?** `sh -x example/worker.sh` leaves every test unrun, since the trace of its `printf` is read as a message out of turn.
8. **Should the output that's kept have an overall limit?** 5,000 tests that each failed twice with 64 KiB of output took 2.6 GB of memory, about four times the size of the report.

### What else was tried, with nothing wrong

- 600 random suites with real children, of which 348 were ended by a signal to the runner. Their verdicts, attempts, output and saved times were checked against the children's own log.
- Balance, on 300 random suites with known times, with and without overlapping resources. The median run took 2% longer than a lower bound, and the worst 15%. Saved times were within 8 ms.
- Children that stop themselves, close their output, signal their own group, ignore SIGTERM or leave daemons. No process was left after a hang, an interrupt or a SIGKILL of the runner.
- A runner under `nohup`, with SIGCHLD ignored or blocked, with non-blocking streams, and with standard error closed by its reader or full.
- Arguments and variables that aren't UTF-8, arguments that look like options, and names with NUL, a carriage return or Unicode spaces.
- The largest numbers in the options and the durations, files given as `<(…)` or through dangling links, repeated keys in JSON, and a pattern with many stars.
- 1,000,000 instant tests (9 s), `-j1000`, a line of 1 GB, 10,000 retries of one test (28 s), and 20,000 tests that all crash (48 s). 200,000 tests took 6 s with one broken worker, and at most 32 s with 1% dying before their `start`.
