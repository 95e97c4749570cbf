#!/bin/sh
# However real children end once the runner has been sent an interrupt, no test and no teardown
# fails. The runner is suspended, so that it learns of the interrupt and of their ends all at once.
set -eu
. "$(dirname "$0")/helpers.sh"

# Takes what it says before the signal, and what it does on getting that.
cat > worker.sh <<'END'
read -r name
trap "$2" USR1
for word in $1; do echo "##testdeal $word $name"; done
case $1 in *pass) read -r _ ;; esac
sleep 100 > /dev/null &
echo $$ $! >> pids
wait
kill $!
exit "${code-0}"
END

# Takes the signal, the exit code, the summary, and then the worker's arguments.
interrupt_and_expect() {
  signal=$1 expected_code=$2 summary=$3
  shift 3
  : > pids
  start_runner -j3 -t list sh worker.sh "$@"
  wait_until has_lines pids 3
  kill -STOP "$runner"
  kill "-$signal" "$runner"
  kill -USR1 $(cut -d ' ' -f 1 pids)
  sleep 0.1
  kill -CONT "$runner"
  wait_for_runner
  (expect_summary "$expected_code" "3 tests: $summary") || fail "with SIG$signal and '$*'"
}

seq 3 > list
unrun='0 passed, 0 failed, 0 flaky, 3 unrun'
while read -r reaction; do
  for ending in 'TERM 143' 'HUP 129'; do
    interrupt_and_expect $ending "$unrun" '' "$reaction"
    interrupt_and_expect $ending "$unrun" start "$reaction"
    interrupt_and_expect $ending '3 passed, 0 failed, 0 flaky, 0 unrun' 'start pass' "$reaction"
  done
done <<'END'
:
code=3
kill $!; kill -KILL $$
echo '##testdeal start other'
END

# A worker may outlive its test, and say that it failed. That's no attempt, but overrules a pass.
for said in start 'start pass'; do
  interrupt_and_expect TERM 143 "$unrun" "$said" 'echo "##testdeal fail $name"'
done
