#!/bin/sh
# Runs real children that end while something that they started is still running.
set -eu
. "$(dirname "$0")/helpers.sh"

# Code for a worker, which does this during its first test only.
at_first() {
  echo "if mkdir tried 2> /dev/null; then $1; fi"
}

# A crash counts, though the child's output is still on its way through a filter.
write_worker setup='exec > >(tee -a log) 2>&1' during="$(at_first 'kill -KILL $$')"
for _ in $(seq 20); do
  forget_run
  run_tests a -j1 --retries 0 bash worker.sh
  expect_report 1 <<'END'
failed  a
  attempt 1 crashed after 0s: the child was killed by signal 9

1 test: 0 passed, 1 failed, 0 flaky, 0 unrun
END
done

# So does a failure, with its output. This filter is slow to start, and the child doesn't wait.
write_worker setup='mkfifo pipe$$; { sleep .1; cat; } < pipe$$ & exec > pipe$$ 2>&1' \
  during="$(at_first 'echo boom; echo "##testdeal fail $name"; exit 1')"
run_tests a -j1 bash worker.sh
expect_report 0 <<'END'
flaky   a
  attempt 1 failed after 0s
    | boom
  attempt 2 passed after 0s

1 test: 0 passed, 0 failed, 1 flaky, 0 unrun
END

# The wait for a process that won't finish is no hang, even if it's longer than the timeout.
write_worker setup='sleep 100 & echo $! > helpers'
run_tests 'a b' -j1 --timeout 400ms bash worker.sh
expect_report 0 <<'END'
passed  a  (0s)
passed  b  (0s)

2 tests: 2 passed, 0 failed, 0 flaky, 0 unrun
END
expect_no_helpers

# But a child that hasn't ended gets no more time than before.
write_worker setup='sleep 100 &' during="$(at_first 'sleep 1.4')"
run_tests a -j1 --timeout 1s --retries 0 bash worker.sh
expect_report 1 <<'END'
failed  a
  attempt 1 hung after 0s: the child made no progress for 1s

1 test: 0 passed, 1 failed, 0 flaky, 0 unrun
END

# Nor is that wait a part of the time of a test that crashed.
write_worker setup='sleep 100 &' during="$(at_first 'exit 3')"
run_tests a --retries 0 bash worker.sh
expect_code 1
[ "$(tr -cd 0-9 < test-durations.json)" -lt 500 ]

# A child that leaves nothing running causes no wait. Sixty waits would take 30 seconds.
echo a > list
keep_code timeout 20 "$PROGRAM" --retries 59 -t list sh -c 'echo "##testdeal start a"' > report
expect_code 1
expect_line '^  attempt 60 crashed'

# Whatever a child does, the report is the same if all that it says is held up for less than half a
# second, and whether or not it leaves a process behind.
# This worker takes the delay, what it leaves running, and what it does in its first attempt.
cat > worker.sh <<'END'
if [ "$1" != 0 ]; then mkfifo pipe$$; { sleep "$1"; cat; } < pipe$$ & exec > pipe$$ 2>&1; fi
case $2 in
  helper) sleep 100 & ;;
  daemon) setsid sleep 100 & ;;
esac
read -r name
echo "##testdeal start $name"
if mkdir tried 2> /dev/null; then echo "last words"; eval "$3"; fi
echo "##testdeal pass $name"
END

# Takes the timeout, and then the worker's arguments. Prints the report and the exit code.
report_for() (
  cd "$(mktemp -d run.XXXXXX)"
  timeout=$1
  shift
  run_tests a --timeout "$timeout" sh ../worker.sh "$@"
  untimed_report
  cat code
)

while read -r act; do
  report_for 20s 0 nothing "$act" > expected
  for delay in 0 0.02 0.1; do
    for leftover in nothing helper daemon; do
      for timeout in 400ms 20s; do
        report_for "$timeout" "$delay" "$leftover" "$act" > "got-$delay-$leftover-$timeout" &
      done
    done
    wait
  done

  for got in got-*; do diff expected "$got" || fail "$got differs for: $act"; done
done <<'END'
:
exit 0
exit 3
kill -KILL $$
echo "##testdeal fail a"; exit 1
echo "##testdeal pass a"; echo "##testdeal fail a"; exit 0
echo "log: ##testdeal pass a"; exit 3
echo "##testdeal pass a"; read -r _; echo leaked; exit 23
END
