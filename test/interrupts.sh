#!/bin/sh
# Sends signals to a runner with real children.
set -eu
. "$(dirname "$0")/helpers.sh"

# SIGTERM stops the children, and the report still has every test.
write_worker during='sleep 100 & echo $! >> helpers; wait'
printf '%s\n' hangs later > list
start_runner -j1 -t list sh worker.sh
wait_until test -s helpers
kill -TERM "$runner"
wait_for_runner
expect_summary 143 '2 tests: 0 passed, 0 failed, 0 flaky, 2 unrun'
expect_no_helpers

# A signal that reaches the children too, and ends them before the runner wakes, blames no test.
write_worker during='echo $$ >> pids; exec sleep 30'
seq 8 > list
for is_suspended in true false false false false; do
  : > pids
  start_runner -j8 -t list sh worker.sh
  wait_until has_lines pids 8
  if "$is_suspended"; then kill -STOP "$runner"; fi
  kill -TERM "$runner" $(cat pids) 2> /dev/null || true  # The runner may have stopped some by then.
  if "$is_suspended"; then sleep 0.1; kill -CONT "$runner"; fi
  wait_for_runner
  expect_summary 143 '8 tests: 0 passed, 0 failed, 0 flaky, 8 unrun'
done

# However children end once the runner has been sent an interrupt, no test and no teardown fails.
# This worker takes what it says before SIGUSR1, and what it does on getting that.
cat > worker.sh <<'END'
read -r name
trap "$2" USR1
for word in $1; do echo "##testdeal $word $name"; done
case $1 in *pass) read -r _ ;; esac
sleep 100 > /dev/null &
echo $$ $! >> pids
wait
kill $!
exit "${code-0}"
END

# Takes the signal, the exit code, the summary, and then the worker's arguments. The runner is
# suspended, so that it learns of the interrupt and of the children's ends all at once.
interrupt_and_expect() {
  signal=$1 expected_code=$2 summary=$3
  shift 3
  : > pids
  start_runner -j3 -t list sh worker.sh "$@"
  wait_until has_lines pids 3
  kill -STOP "$runner"
  kill "-$signal" "$runner"
  kill -USR1 $(cut -d ' ' -f 1 pids)
  sleep 0.1
  kill -CONT "$runner"
  wait_for_runner
  (expect_summary "$expected_code" "3 tests: $summary") || fail "with SIG$signal and '$*'"
}

seq 3 > list
unrun='0 passed, 0 failed, 0 flaky, 3 unrun'
while read -r reaction; do
  for ending in 'TERM 143' 'HUP 129'; do
    interrupt_and_expect $ending "$unrun" '' "$reaction"
    interrupt_and_expect $ending "$unrun" start "$reaction"
    interrupt_and_expect $ending '3 passed, 0 failed, 0 flaky, 0 unrun' 'start pass' "$reaction"
  done
done <<'END'
:
code=3
kill $!; kill -KILL $$
echo '##testdeal start other'
END

# A worker may outlive its test, and say that it failed. That's no attempt, but overrules a pass.
for said in start 'start pass'; do
  interrupt_and_expect TERM 143 "$unrun" "$said" 'echo "##testdeal fail $name"'
done
