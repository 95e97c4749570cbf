#!/bin/sh
# Runs real children that pass, crash, lie and hang.
set -eu
. "$(dirname "$0")/helpers.sh"

write_worker before='case $name in bad*) exit 1 ;; esac' during='case $name in
    dies) echo "last words" >&2; kill -KILL $$ ;;
    hangs) sleep 100 & echo $! >> helpers; wait ;;
    noisy) touch noisy; sleep 0.5; seq 200000 ;;
    floods) yes ;;
    lies) echo "log: ##testdeal pass $name"; sleep 0.1; result=fail ;;
    slow*) sleep 0.2 ;;
    meets-*) touch "$name"; until [ -e meets-a ] && [ -e meets-b ]; do sleep 0.05; done ;;
    numbered*)
      mkdir "db$TESTDEAL_WORKER" || exit 1
      until [ -d db1 ] && [ -d db2 ] && [ -d db3 ]; do sleep 0.05; done ;;
    arguments) [ "$*" = "--jobs two words" ] || exit 1 ;;
  esac'

# A child that's killed fails its own test, and no other.
run_tests 'dies arguments' -j1 sh worker.sh --jobs 'two words'
expect_code 1
expect_line '^failed  dies$'
expect_line 'attempt 2 crashed after .*: the child was killed by signal 9$'
expect_line '| last words$'
expect_line '^passed  arguments .*\[bystander\]$'

# A test can't pass by logging that it did.
run_tests 'lies after' -j1 sh worker.sh
expect_code 1
expect_line '^failed  lies$'
expect_line '^passed  after '

# Tests that end their child before it says "start" don't keep the others from running.
run_tests 'bad1 bad2 bad3 a b c' -j1 sh worker.sh
expect_summary 1 '6 tests: 3 passed, 0 failed, 0 flaky, 3 unrun.*'

# Nor do workers that can't start a child, here for lack of file descriptors.
seq -f 'slow%g' 60 > list
(ulimit -n 64; run -j40 -t list sh worker.sh)
grep -q "couldn't be started" errors
expect_summary 0 '60 tests: 60 passed.*'

# A command that can't start for its first second still runs every test.
(sleep 1; touch up) &
run_tests "$(seq 30)" -j2 sh -c '[ -e up ] && exec sh worker.sh'
expect_summary 0 '30 tests: 30 passed.*'

# Two tests that wait for each other only pass if they run at once.
run_tests 'meets-a meets-b' -j2 --retries 0 --timeout 20s sh worker.sh
expect_code 0

# Each child has its worker's number, in place of the one that it would inherit. So has the next.
export TESTDEAL_WORKER=9
run_tests 'numbered1 numbered2 numbered3' -j3 --retries 0 --timeout 20s sh worker.sh
expect_code 0
run_tests a env
expect_code 1
[ "$(grep TESTDEAL_WORKER errors | uniq -c | tr -d ' ')" = '4|TESTDEAL_WORKER=1' ]
unset TESTDEAL_WORKER

# A hung child is stopped with all that it started, even if it never stops printing.
run_tests 'hangs floods' -j2 --timeout 2s sh worker.sh
expect_code 1
[ "$(grep -c '^  attempt [12] hung' report)" = 4 ]
expect_line 'earlier bytes left out'
expect_no_helpers

# A test isn't hung just because the runner was suspended, and so didn't read its output.
echo noisy > list
start_runner --retries 0 --timeout 3s -t list sh worker.sh
wait_until test -e noisy
kill -STOP "$runner"
sleep 3.5
kill -CONT "$runner"
wait_for_runner
expect_line '^passed  noisy '
expect_code 0

# SIGTERM stops the children, and the report still has every test.
printf '%s\n' hangs later > list
start_runner -j1 -t list sh worker.sh
wait_until test -s helpers
kill -TERM "$runner"
wait_for_runner
expect_summary 143 '2 tests: 0 passed, 0 failed, 0 flaky, 2 unrun'
expect_no_helpers

# A signal that reaches the children too, and ends them before the runner wakes, blames no test.
write_worker during='echo $$ >> pids; exec sleep 30'
seq 8 > list
for is_suspended in true false false false false; do
  : > pids
  start_runner -j8 -t list sh worker.sh
  wait_until has_lines pids 8
  if "$is_suspended"; then kill -STOP "$runner"; fi
  kill -TERM "$runner" $(cat pids) 2> /dev/null || true  # The runner may have stopped some by then.
  if "$is_suspended"; then sleep 0.1; kill -CONT "$runner"; fi
  wait_for_runner
  expect_summary 143 '8 tests: 0 passed, 0 failed, 0 flaky, 8 unrun'
done

# A program that isn't there is refused at once.
run_tests a ./missing
expect_code 2
grep -q "can't run ./missing" errors
