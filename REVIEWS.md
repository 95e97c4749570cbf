# Reviews

## 2027-01-06, at 24a8202, after `--live`

One small bug. No test was lost or repeated, and no resource's limit was passed.

### Bug: with `--live`, a pass can wait for another test, and come out of order

w.sh is the worker of the ticket's first case, and there's no durations file. The case has `-j3`, so that no child gets a second test. This has `-j2`, and lists `quick` first.

    while IFS= read -r n; do
      last=$n
      case $n in slow) sleep 1.6;; medium) sleep 0.8;; esac
      printf '##testdeal start %s\n##testdeal pass %s\n' "$n" "$n"
    done

    printf 'quick\nmedium\nslow\n' | tmp/main --live -j2 -t - sh w.sh

- **Right answer:** `quick` at once, `medium` at 0.8 s and `slow` at 1.6 s. The ticket wants the entries "in the order in which the tests finished", with none waiting for the rest of the run. NOTES.md says that a pass may wait for a teardown, "but never for another test".
- **What it did,** three times out of three: `medium` at 0.81 s, and then `quick` and `slow` at 1.61 s, as the run ended.
- It takes a child that spends time on a test before its `start`. README.md advises against that, but six of the ticket's seven workers do it.

### For the owner to decide

README.md or NOTES.md allows each of these, or is silent. Each was seen, and could hurt a user.

1. **Should a crash between two tests leave the run green?** At `-j1`, a child prints `pass a`, and dies by SIGSEGV before `start b`. Both are `passed`, with a warning, and the exit code is 0. If `a` is that child's last test, the same crash is a failed teardown, and the code is 1. So the order of the tests decides.
2. **Should a pass stand when its child goes on to say `fail`?** At `-j1`, with tests `a` and `b`, a child prints `start a`, `pass a`, `start zz` and `fail a`, as it would if a failing test printed two messages. `a` is `passed`, with a warning, and the exit code is 0. Without `start zz`, the `fail` counts.
3. **Should a live pass wait for its child's teardown?** This is open in NOTES.md. With a teardown that hangs and `--timeout 5s`, an instant test was shown after 5 s, behind one that took a second. By default that's ten minutes.
4. **Should unread warnings hold back the entries?** With `--live`, a warning of 20,000 lines, and standard error unread for 5 s, standard output got no more entries for that time, though it was being read and the tests took about 2 s.
5. **Should a hold-up be saved as a test's time?** A test of 0.3 s was saved as 3.1 s when the runner was suspended. One was saved as 4.4 s behind a stalled reader of `2>&1`, without `--live`.
6. **Are thousands of patterns expected?** With 200,000 tests, and one resource with 2,500 patterns such as `tests.integration.test_mod12.*`, the first entry came after 48 s. With the same tests named in full, it came after 0.25 s. 5,000 resources of one pattern each made the run take 70 to 80 s, and 500 made it 7 s.
7. **May `--live` use two more file descriptors?** This is open in NOTES.md. At `ulimit -n 15` it left 3 of 6 tests unrun that ran without it, and at 12 it changed the exit code from 1 to 3. It changed neither at the limits tried from 16 to 1,024, even with more workers than would fit.

### What else was tried, with nothing wrong

- 600 random suites with real children, checked against the children's own log. They mixed failures, crashes, hangs, false starts, retries and overlapping resources, with and without `--live`. About a quarter were sent a signal, and their verdicts weren't checked.
- `--live` into pipes, sockets and terminals that stall or close, a full disk, a file size limit and closed streams, and a signal while the reader is stalled.
- How late the entries come: under 0.1 s, with 200,000 failing tests, or beside tests that print without end.
- 200,000 instant tests with `--live`: 2.3 s at `-j8` (1.9 s without), and under 8 s at `-j1`, at `-j256` or with one resource. With 2,000 of them crashing, 12 s.
- A durations file that's empty, cut short, another program's, linked, replaced during the run, or saved by 20 runs at once.
- Names that repeat, look like messages, hold control characters or are 200 KB long. A broken command, and testdeal run inside one of its own tests.
