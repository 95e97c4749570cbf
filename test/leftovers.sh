#!/bin/sh
# Runs real children that end while something that they started is still running.
set -eu

# Takes the tests, the exit code and the options. Reads the expected report, whose times are all 0.
check() {
  tests=$1 expected_code=$2 code=0
  shift 2
  printf '%s\n' $tests | "$PROGRAM" -t - -j1 "$@" bash worker.sh > report 2> errors || code=$?
  sed -E 's/(\(|after )[0-9.]+m?s/\10s/' report > untimed
  diff - untimed
  [ "$code" = "$expected_code" ] || { echo "exited with $code"; exit 1; }
  rm -rf tried test-durations.json
}

# Takes what the worker does first, and what its first test does after its "start".
write_worker() {
  cat > worker.sh <<END
$1
while IFS= read -r name; do
  echo "##testdeal start \$name"
  if mkdir tried 2> /dev/null; then $2; fi
  echo "##testdeal pass \$name"
done
END
}

# A crash counts, though the child's output is still on its way through a filter.
write_worker 'exec > >(tee -a log) 2>&1' 'kill -KILL $$'
for _ in $(seq 20); do
  check a 1 --retries 0 <<'END'
failed  a
  attempt 1 crashed after 0s: the child was killed by signal 9

1 test: 0 passed, 1 failed, 0 flaky, 0 unrun
END
done

# So does a failure, with its output. This filter is slow to start, and the child doesn't wait.
write_worker 'mkfifo pipe$$; { sleep .1; cat; } < pipe$$ & exec > pipe$$ 2>&1' \
  'echo boom; echo "##testdeal fail $name"; exit 1'
check a 0 <<'END'
flaky   a
  attempt 1 failed after 0s
    | boom
  attempt 2 passed after 0s

1 test: 0 passed, 0 failed, 1 flaky, 0 unrun
END

# The wait for a process that won't finish is no hang, even if it's longer than the timeout.
write_worker 'sleep 100 & echo $! > helper' :
check 'a b' 0 --timeout 400ms <<'END'
passed  a  (0s)
passed  b  (0s)

2 tests: 2 passed, 0 failed, 0 flaky, 0 unrun
END
if kill -0 "$(cat helper)" 2> /dev/null; then echo "the helper was left running"; exit 1; fi

# But a child that hasn't ended gets no more time than before.
write_worker 'sleep 100 &' 'sleep 1.4'
check a 1 --timeout 1s --retries 0 <<'END'
failed  a
  attempt 1 hung after 0s: the child made no progress for 1s

1 test: 0 passed, 1 failed, 0 flaky, 0 unrun
END

# Nor is that wait a part of the time of a test that crashed.
write_worker 'sleep 100 &' 'exit 3'
echo a | "$PROGRAM" --retries 0 -t - bash worker.sh > report && exit 1
[ "$(tr -cd 0-9 < test-durations.json)" -lt 500 ]

# A child that leaves nothing running causes no wait. Sixty waits would take 30 seconds.
echo a | timeout 20 "$PROGRAM" --retries 59 -t - sh -c 'echo "##testdeal start a"' > report && exit 1
grep -q '^  attempt 60 crashed' report
