#!/bin/sh
# Runs real children that end while something that they started is still running.
set -eu
. "$(dirname "$0")/helpers.sh"

# Code for a worker, which does this during its first test only.
at_first() {
  echo "if mkdir tried 2> /dev/null; then $1; fi"
}

# A crash counts, though the child's output is still on its way through a filter.
write_worker setup='exec > >(tee -a log) 2>&1' during="$(at_first 'kill -KILL $$')"
for _ in $(seq 20); do
  forget_run
  run_tests a -j1 --retries 0 bash worker.sh
  expect_report 1 <<'END'
failed  a
  attempt 1 crashed after 0s: the child was killed by signal 9

1 test: 0 passed, 1 failed, 0 flaky, 0 unrun
END
done

# So does a failure, with its output. This filter is slow to start, and the child doesn't wait.
write_worker setup='mkfifo pipe$$; { sleep .1; cat; } < pipe$$ & exec > pipe$$ 2>&1' \
  during="$(at_first 'echo boom; echo "##testdeal fail $name"; exit 1')"
run_tests a -j1 bash worker.sh
expect_report 0 <<'END'
flaky   a
  attempt 1 failed after 0s
    | boom
  attempt 2 passed after 0s

1 test: 0 passed, 0 failed, 1 flaky, 0 unrun
END

# The wait for a process that won't finish is no hang, even if it's longer than the timeout.
write_worker setup='sleep 100 & echo $! > helpers'
run_tests 'a b' -j1 --timeout 400ms bash worker.sh
expect_report 0 <<'END'
passed  a  (0s)
passed  b  (0s)

2 tests: 2 passed, 0 failed, 0 flaky, 0 unrun
END
expect_no_helpers

# But a child that hasn't ended gets no more time than before.
write_worker setup='sleep 100 &' during="$(at_first 'sleep 1.4')"
run_tests a -j1 --timeout 1s --retries 0 bash worker.sh
expect_report 1 <<'END'
failed  a
  attempt 1 hung after 0s: the child made no progress for 1s

1 test: 0 passed, 1 failed, 0 flaky, 0 unrun
END

# Nor is that wait a part of the time of a test that crashed.
write_worker setup='sleep 100 &' during="$(at_first 'exit 3')"
run_tests a --retries 0 bash worker.sh
expect_code 1
[ "$(tr -cd 0-9 < test-durations.json)" -lt 500 ]

# A child that leaves nothing running causes no wait. Sixty waits would take 30 seconds.
echo a > list
keep_code timeout 20 "$PROGRAM" --retries 59 -t list sh -c 'echo "##testdeal start a"' > report
expect_code 1
expect_line '^  attempt 60 crashed'
