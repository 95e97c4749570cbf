#!/bin/sh
# Runs real children that end badly after their tests.
set -eu

# Takes the tests, the exit code and the options. Reads the expected report, whose times are all 0.
check() {
  tests=$1 expected_code=$2 code=0
  shift 2
  printf '%s\n' $tests | "$PROGRAM" -t - "$@" sh worker.sh > report 2> errors || code=$?
  sed -E 's/(\(|after )[0-9.]+m?s/\10s/; s/("milliseconds":)[0-9]+/\10/g' report > untimed
  diff - untimed
  [ "$code" = "$expected_code" ] || { echo "exited with $code"; exit 1; }
  rm -rf tried-* test-durations.json
}

# Takes what the worker does to set $result for $name, and what it does once its input ends.
write_worker() {
  cat > worker.sh <<END
while IFS= read -r name; do
  $1
  printf '##testdeal start %s\n##testdeal %s %s\n' "\$name" "\$result" "\$name"
  last=\$name
done
$2
END
}

flaky='if mkdir "tried-$name" 2> /dev/null; then result=fail; else result=pass; fi'

write_worker result=pass 'echo "LeakSanitizer: 64 bytes leaked"; exit 23'
check 'a b' 1 -j1 <<'END'
passed  a  (0s)
passed  b  (0s)
teardown failed: the child exited with code 23
    | LeakSanitizer: 64 bytes leaked

2 tests: 2 passed, 0 failed, 0 flaky, 0 unrun; 1 failed teardown
END
grep -q 'after its last test, a child exited with code 23' errors

write_worker result=pass 'echo "closing $last"; [ "$last" = a ] && exec sleep 60; kill -KILL $$'
tr -d '\n' <<'END' | { cat; echo; } | check 'a b' 1 -j2 --timeout 3s --json
{"tests":[{"name":"a","verdict":"passed","bystander":false,"attempts":[
{"outcome":"passed","milliseconds":0,"output":""}]},
{"name":"b","verdict":"passed","bystander":false,"attempts":[
{"outcome":"passed","milliseconds":0,"output":""}]}],
"failed_teardowns":[{"reason":"was killed by signal 9","output":"closing b\n"},
{"reason":"made no progress for 3s","output":"closing a\n"}]}
END

# Many frameworks exit with 1 if a test failed.
write_worker "$flaky" '[ "$result" = pass ]'
check a 0 -j1 <<'END'
flaky   a
  attempt 1 failed after 0s
  attempt 2 passed after 0s

1 test: 0 passed, 0 failed, 1 flaky, 0 unrun
END

write_worker "$flaky" 'exit 3'
check a 1 -j1 <<'END'
flaky   a
  attempt 1 failed after 0s
  attempt 2 passed after 0s
teardown failed: the child exited with code 3

1 test: 0 passed, 0 failed, 1 flaky, 0 unrun; 1 failed teardown
END

# This child ends before its input is closed.
write_worker '[ "$name" = b ] && mkdir tried-b 2> /dev/null && exit 1; result=pass' ''
check 'a b' 0 -j1 <<'END'
passed  a  (0s)
passed  b  (0s)  [bystander]

2 tests: 2 passed, 0 failed, 0 flaky, 0 unrun (1 bystander)
END

# Only the end of a teardown's output is kept.
write_worker result=pass 'seq 1000000; exit 1'
echo a | "$PROGRAM" -t - sh worker.sh > report 2> errors && exit 1
grep -A1 '^teardown failed' report | grep -q '^    | \[6823360 earlier bytes left out\]$'
grep -q '^    | 1000000$' report
