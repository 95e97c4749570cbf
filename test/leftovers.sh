#!/bin/sh
# Runs real children that end while something that they started is still running.
set -eu

# Takes the tests, the exit code and the options. Reads the expected report, whose times are all 0.
check() {
  tests=$1 expected_code=$2 code=0
  shift 2
  printf '%s\n' $tests | "$PROGRAM" -t - -j1 "$@" bash worker.sh > report 2> errors || code=$?
  sed -E 's/(\(|after )[0-9.]+m?s/\10s/' report > untimed
  diff - untimed
  [ "$code" = "$expected_code" ] || { echo "exited with $code"; exit 1; }
  rm -rf tried test-durations.json
}

# Takes what the worker does first, and what its first test does after its "start".
write_worker() {
  cat > worker.sh <<END
$1
while IFS= read -r name; do
  echo "##testdeal start \$name"
  if mkdir tried 2> /dev/null; then $2; fi
  echo "##testdeal pass \$name"
done
END
}

# A crash counts, though the child's output is still on its way through a filter.
write_worker 'exec > >(tee -a log) 2>&1' 'kill -KILL $$'
for _ in $(seq 20); do
  check a 1 --retries 0 <<'END'
failed  a
  attempt 1 crashed after 0s: the child was killed by signal 9

1 test: 0 passed, 1 failed, 0 flaky, 0 unrun
END
done

# So does a failure, with its output. This filter is slow to start, and the child doesn't wait.
write_worker 'mkfifo pipe$$; { sleep .1; cat; } < pipe$$ & exec > pipe$$ 2>&1' \
  'echo boom; echo "##testdeal fail $name"; exit 1'
check a 0 <<'END'
flaky   a
  attempt 1 failed after 0s
    | boom
  attempt 2 passed after 0s

1 test: 0 passed, 0 failed, 1 flaky, 0 unrun
END
