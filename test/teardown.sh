#!/bin/sh
# Runs real children that end badly after their tests.
set -eu
. "$(dirname "$0")/helpers.sh"

flaky='if mkdir "tried-$name" 2> /dev/null; then result=fail; fi'

write_worker teardown='echo "LeakSanitizer: 64 bytes leaked"; exit 23'
run_tests 'a b' -j1 sh worker.sh
expect_report 1 <<'END'
passed  a  (0s)
passed  b  (0s)
teardown failed: the child exited with code 23
    | LeakSanitizer: 64 bytes leaked

2 tests: 2 passed, 0 failed, 0 flaky, 0 unrun; 1 failed teardown
END
grep -q 'after its last test, a child exited with code 23' errors

write_worker teardown='echo "closing $last"; [ "$last" = a ] && exec sleep 60; kill -KILL $$'
run_tests 'a b' -j2 --timeout 3s --json sh worker.sh
tr -d '\n' <<'END' | { cat; echo; } | expect_report 1
{"tests":[{"name":"a","verdict":"passed","bystander":false,"attempts":[
{"outcome":"passed","milliseconds":0,"output":""}]},
{"name":"b","verdict":"passed","bystander":false,"attempts":[
{"outcome":"passed","milliseconds":0,"output":""}]}],
"failed_teardowns":[{"reason":"was killed by signal 9","output":"closing b\n"},
{"reason":"made no progress for 3s","output":"closing a\n"}]}
END

# Many frameworks exit with 1 if a test failed.
write_worker before="$flaky" teardown='[ "$result" = pass ]'
run_tests a -j1 sh worker.sh
expect_report 0 <<'END'
flaky   a
  attempt 1 failed after 0s
  attempt 2 passed after 0s

1 test: 0 passed, 0 failed, 1 flaky, 0 unrun
END

write_worker before="$flaky" teardown='exit 3'
run_tests a -j1 sh worker.sh
expect_report 1 <<'END'
flaky   a
  attempt 1 failed after 0s
  attempt 2 passed after 0s
teardown failed: the child exited with code 3

1 test: 0 passed, 0 failed, 1 flaky, 0 unrun; 1 failed teardown
END

# This child ends before its input is closed.
write_worker before='[ "$name" = b ] && mkdir tried-b 2> /dev/null && exit 1'
run_tests 'a b' -j1 sh worker.sh
expect_report 0 <<'END'
passed  a  (0s)
passed  b  (0s)  [bystander]

2 tests: 2 passed, 0 failed, 0 flaky, 0 unrun (1 bystander)
END

# Only the end of a teardown's output is kept.
write_worker teardown='seq 1000000; exit 1'
run_tests a sh worker.sh
expect_code 1
grep -A1 '^teardown failed' report | grep -q '^    | \[6823360 earlier bytes left out\]$'
expect_line '^    | 1000000$'
