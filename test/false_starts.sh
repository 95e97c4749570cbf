#!/bin/sh
# Runs real children that end without beginning the test that they were sent.
set -eu
. "$(dirname "$0")/helpers.sh"

# Tests that end their child before it says "start" don't keep the others from running.
write_worker before='case $name in bad*) exit 1 ;; esac' \
  during='case $name in slow*) sleep 0.2 ;; esac'
run_tests 'bad1 bad2 bad3 a b c' -j1 sh worker.sh
expect_summary 1 '6 tests: 3 passed, 0 failed, 0 flaky, 3 unrun.*'

# Nor do workers that can't start a child, here for lack of file descriptors.
seq -f 'slow%g' 60 > list
(ulimit -n 64; run -j40 -t list sh worker.sh)
grep -q "couldn't be started" errors
expect_summary 0 '60 tests: 60 passed.*'

# A command that can't start for its first second still runs every test.
(sleep 1; touch up) &
run_tests "$(seq 30)" -j2 sh -c '[ -e up ] && exec sh worker.sh'
expect_summary 0 '30 tests: 30 passed.*'

# Every tenth test is broken and has no saved time, so they're all dealt together, at the median.
write_worker before='case $name in *0 | db*) echo "cannot load $name"; exit 1 ;; esac'
seq 400 > list
for jobs in 1 2; do
  awk 'BEGIN { printf "{\"milliseconds\": {" }
    !/0$/ { printf "%s\"%d\": %d", (NR > 1 ? ", " : ""), $1, $1 }
    END { print "}}" }' list > test-durations.json
  run -j$jobs -t list sh worker.sh
  expect_summary 1 '400 tests: 360 passed, 0 failed, 0 flaky, 40 unrun.*'
done

# The tests of one resource are broken. They don't use up every start, whatever the limits are.
{ seq -f 'db%g' 40; seq -f 'ui%gx' 60; seq -f 'db%g' 41 50; } > list
echo '{"db": {"tests": ["db*"]}}' > needs.json
forget_run
run -j1 --resources needs.json -t list sh worker.sh
expect_summary 1 '110 tests: 60 passed, 0 failed, 0 flaky, 50 unrun (110 bystanders)'

# A test that hangs before its "start" gets four tries, and not three for each worker.
write_worker before='if [ "$name" = 100 ]; then echo >> tries; sleep 100; fi'
seq 100 > list
run -j16 --retries 0 --timeout 2s -t list sh worker.sh
expect_summary 1 '100 tests: 99 passed, 0 failed, 0 flaky, 1 unrun.*'
has_lines tries 4 || fail "it was tried $(wc -l < tries) times"

# The fourth comes after all the other tests, and costs no retry.
write_worker before='case $name in
    slow) sleep 1; touch slow-ran ;;
    stuck) echo >> tries; [ "$(wc -l < tries)" = 4 ] && [ -e slow-ran ] || exit 1 ;;
  esac'
rm tries
run_tests 'a b slow stuck' -j4 --retries 0 sh worker.sh
expect_summary 0 '4 tests: 4 passed, 0 failed, 0 flaky, 0 unrun (1 bystander)'
