#!/bin/sh
# Runs --live into real files and pipes, whose readers may be slow or gone.
set -eu
. "$(dirname "$0")/helpers.sh"

# Takes the tests and the options. The caller says where the output goes.
run_live() {
  tests=$1
  shift
  printf '%s\n' $tests \
    | keep_code "$PROGRAM" --live --retries 0 --timeout 40s -t - "$@" sh worker.sh
}

# The next run's workers and readers wait for these files, so they mustn't be left over.
expect_report_and_clear() {
  expect_report "$1"
  rm report test-durations.json
}

# The test "after-x" only ends once the entry of x is in the report.
write_worker during='case $name in
    after-*) until grep -Eqs "^[a-z]+ +${name#after-}( |$)" report; do sleep 0.05; done ;;
    sums) echo "expected 3"; echo "got 4"; result=fail ;;
    long*) seq -f "$name %g" 5000; result=fail ;;
    slow*) sleep 0.2 ;;
    db*) until grep -qs plain report; do sleep 0.05; done ;;
    leaks) echo "##testdeal pass $name"; read -r _; seq 2000; exit 23 ;;
    hangs) touch hanging; sleep 40 ;;
  esac'

# Each entry reaches a file or a pipe while the run goes on.
for sink in '> report' '| cat > report'; do
  eval "run_live 'after-after-sums after-sums sums' -j3 $sink"
  expect_report_and_clear 1 <<'END'
failed  sums
  attempt 1 failed after 0s
    | expected 3
    | got 4
passed  after-sums  (0s)
passed  after-after-sums  (0s)

3 tests: 2 passed, 1 failed, 0 flaky, 0 unrun
END
done

# Past times and resources decide which test is done first.
echo '{"db": {"tests": ["db*"]}}' > needs.json
echo '{"milliseconds": {"db1": 500, "db2": 900, "plain": 100}}' > test-durations.json
run_live 'db1 db2 plain' -j3 --resources needs.json > report
expect_report_and_clear 0 <<'END'
passed  plain  (0s)
passed  db2  (0s)
passed  db1  (0s)

3 tests: 3 passed, 0 failed, 0 flaky, 0 unrun
END

# If the report can't be written, the run still finishes, and says so once.
for sink in '> /dev/full' '| { exec <&-; touch gone; }'; do
  eval "{ [ -c /dev/stdout ] || wait_until test -e gone; run_live 'a slow1 slow2' -j1 2> errors; } $sink"
  expect_code 3
  [ "$(grep -c '^    "' test-durations.json)" = 3 ]
  [ "$(cut -d: -f1,2 errors)" = 'testdeal: the report is incomplete' ]
  rm test-durations.json
done

# These entries are more than a pipe holds.
long_entries() {
  for name in long1 long2 long3; do
    printf 'failed  %s\n  attempt 1 failed after 0s\n' "$name"
    seq -f "    | $name %g" 5000
  done
}

read_after_the_save() {
  wait_until test -s test-durations.json
  cat > report
}

# A reader that has stalled holds up neither the tests nor the save, and still gets whole entries.
run_live 'long1 long2 long3 slow' -j1 | read_after_the_save
{ long_entries; cat; } <<'END' | expect_report_and_clear 1
passed  slow  (0s)

4 tests: 1 passed, 3 failed, 0 flaky, 0 unrun
END

# Nor does a signal lose the entries that are waiting for it.
printf '%s\n' long1 long2 long3 hangs > list
{
  "$PROGRAM" --live --retries 0 -j1 -t list sh worker.sh 2> errors &
  wait_until test -e hanging
  kill -TERM $!
  keep_code wait $!
} | read_after_the_save
{ long_entries; cat; } <<'END' | expect_report_and_clear 143
unrun   hangs

4 tests: 0 passed, 3 failed, 0 flaky, 1 unrun
END

# Warnings that share its pipe don't hold up the run either, or land inside an entry.
for sink in '2>&1 | read_after_the_save' '> report 2>&1'; do
  eval "run_live 'long1 long2 long3 leaks' -j1 $sink"
  {
    long_entries
    echo 'testdeal: after its last test, a child exited with code 23'
    seq -f '    | %g' 2000
    printf 'passed  leaks  (0s)\n\n4 tests: 1 passed, 3 failed, 0 flaky, 0 unrun\n'
  } | expect_report_and_clear 1
done
