#!/bin/sh
# Runs real children that pass, crash, lie and hang.
set -eu
. "$(dirname "$0")/helpers.sh"

write_worker during='case $name in
    dies) echo "last words" >&2; kill -KILL $$ ;;
    hangs) sleep 100 & echo $! >> helpers; wait ;;
    noisy) touch noisy; sleep 0.5; seq 200000 ;;
    floods) yes ;;
    lies) echo "log: ##testdeal pass $name"; sleep 0.1; result=fail ;;
    meets-*) touch "$name"; until [ -e meets-a ] && [ -e meets-b ]; do sleep 0.05; done ;;
    numbered*)
      mkdir "db$TESTDEAL_WORKER" || exit 1
      until [ -d db1 ] && [ -d db2 ] && [ -d db3 ]; do sleep 0.05; done ;;
    arguments) [ "$*" = "--jobs two words" ] || exit 1 ;;
  esac'

# A child that's killed fails its own test, and no other.
run_tests 'dies arguments' -j1 sh worker.sh --jobs 'two words'
expect_code 1
expect_line '^failed  dies$'
expect_line 'attempt 2 crashed after .*: the child was killed by signal 9$'
expect_line '| last words$'
expect_line '^passed  arguments .*\[bystander\]$'

# A test can't pass by logging that it did.
run_tests 'lies after' -j1 sh worker.sh
expect_code 1
expect_line '^failed  lies$'
expect_line '^passed  after '

# Two tests that wait for each other only pass if they run at once.
run_tests 'meets-a meets-b' -j2 --retries 0 --timeout 20s sh worker.sh
expect_code 0

# Each child has its worker's number, in place of the one that it would inherit. So has the next.
export TESTDEAL_WORKER=9
run_tests 'numbered1 numbered2 numbered3' -j3 --retries 0 --timeout 20s sh worker.sh
expect_code 0
run_tests a env
expect_code 1
[ "$(grep TESTDEAL_WORKER errors | uniq -c | tr -d ' ')" = '4|TESTDEAL_WORKER=1' ]
unset TESTDEAL_WORKER

# A hung child is stopped with all that it started, even if it never stops printing.
run_tests 'hangs floods' -j2 --timeout 2s sh worker.sh
expect_code 1
[ "$(grep -c '^  attempt [12] hung' report)" = 4 ]
expect_line 'earlier bytes left out'
expect_no_helpers

# A test isn't hung just because the runner was suspended, and so didn't read its output.
echo noisy > list
start_runner --retries 0 --timeout 3s -t list sh worker.sh
wait_until test -e noisy
kill -STOP "$runner"
sleep 3.5
kill -CONT "$runner"
wait_for_runner
expect_line '^passed  noisy '
expect_code 0

# A program that isn't there is refused at once.
run_tests a ./missing
expect_code 2
grep -q "can't run ./missing" errors
