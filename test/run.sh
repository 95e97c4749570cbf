#!/bin/sh
# Runs the built program, $PROGRAM, with real children. It starts in an empty folder.
set -eu

expect_line() {
  grep -q -- "$1" report || { echo "expected '$1' in:"; cat report; exit 1; }
}

expect_no_helpers() {
  [ -s helpers ]
  while read -r pid; do
    if kill -0 "$pid" 2> /dev/null; then echo "process $pid was left running"; exit 1; fi
  done < helpers
  rm helpers
}

cat > worker.sh <<'END'
while IFS= read -r name; do
  case $name in bad*) exit 1 ;; esac
  echo "##testdeal start $name"
  case $name in
    dies) echo "last words" >&2; kill -KILL $$ ;;
    hangs) sleep 100 & echo $! >> helpers; wait ;;
    noisy) touch noisy; sleep 0.5; seq 200000 ;;
    floods) yes ;;
    lies) echo "log: ##testdeal pass $name"; sleep 0.1; echo "##testdeal fail $name"; continue ;;
    slow*) sleep 0.2 ;;
    meets-*) touch "$name"; until [ -e meets-a ] && [ -e meets-b ]; do sleep 0.05; done ;;
    numbered*)
      mkdir "db$TESTDEAL_WORKER" || exit 1
      until [ -d db1 ] && [ -d db2 ] && [ -d db3 ]; do sleep 0.05; done ;;
    arguments) [ "$*" = "--jobs two words" ] || exit 1 ;;
  esac
  echo "##testdeal pass $name"
done
END

# A child that's killed fails its own test, and no other.
code=0
printf '%s\n' dies arguments | "$PROGRAM" -j1 -t - sh worker.sh --jobs 'two words' > report || code=$?
[ "$code" = 1 ]
expect_line '^failed  dies$'
expect_line 'attempt 2 crashed after .*: the child was killed by signal 9$'
expect_line '| last words$'
expect_line '^passed  arguments .*\[bystander\]$'

# A test can't pass by logging that it did.
code=0
printf '%s\n' lies after | "$PROGRAM" -j1 -t - sh worker.sh > report || code=$?
[ "$code" = 1 ]
expect_line '^failed  lies$'
expect_line '^passed  after '

# Tests that end their child before it says "start" don't keep the others from running.
code=0
printf '%s\n' bad1 bad2 bad3 a b c | "$PROGRAM" -j1 -t - sh worker.sh > report 2> errors || code=$?
[ "$code" = 1 ]
expect_line '^6 tests: 3 passed, 0 failed, 0 flaky, 3 unrun'

# Nor do workers that can't start a child, here for lack of file descriptors.
seq -f 'slow%g' 60 | (ulimit -n 64; "$PROGRAM" -j40 -t - sh worker.sh > report 2> errors)
grep -q "couldn't be started" errors
expect_line '^60 tests: 60 passed'

# A command that can't start for its first second still runs every test.
(sleep 1; touch up) &
seq 30 | "$PROGRAM" -j2 -t - sh -c '[ -e up ] && exec sh worker.sh' > report 2> errors
expect_line '^30 tests: 30 passed'

# Two tests that wait for each other only pass if they run at once.
printf '%s\n' meets-a meets-b | "$PROGRAM" -j2 --retries 0 --timeout 20s -t - sh worker.sh > report

# Each child has its worker's number, in place of the one that it would inherit. So has the next.
seq -f 'numbered%g' 3 \
  | TESTDEAL_WORKER=9 "$PROGRAM" -j3 --retries 0 --timeout 20s -t - sh worker.sh > report
code=0
echo a | TESTDEAL_WORKER=9 "$PROGRAM" -t - env > report 2> errors || code=$?
[ "$code" = 1 ]
[ "$(grep TESTDEAL_WORKER errors | uniq -c | tr -d ' ')" = '4|TESTDEAL_WORKER=1' ]

# A hung child is stopped with all that it started, even if it never stops printing.
code=0
printf '%s\n' hangs floods | "$PROGRAM" -j2 --timeout 2s -t - sh worker.sh > report || code=$?
[ "$code" = 1 ]
[ "$(grep -c '^  attempt [12] hung' report)" = 4 ]
expect_line 'earlier bytes left out'
expect_no_helpers

# A test isn't hung just because the runner was suspended, and so didn't read its output.
echo noisy > list
"$PROGRAM" --retries 0 --timeout 3s -t list sh worker.sh > report &
runner=$!
for _ in $(seq 400); do [ -e noisy ] && break; sleep 0.05; done
kill -STOP "$runner"
sleep 3.5
kill -CONT "$runner"
code=0
wait "$runner" || code=$?
expect_line '^passed  noisy '
[ "$code" = 0 ]

# SIGTERM stops the children, and the report still has every test.
printf '%s\n' hangs later > list
"$PROGRAM" -j1 -t list sh worker.sh > report 2> errors &
runner=$!
for _ in $(seq 400); do [ -s helpers ] && break; sleep 0.05; done
kill -TERM "$runner"
code=0
wait "$runner" || code=$?
[ "$code" = 143 ]
expect_line '^2 tests: 0 passed, 0 failed, 0 flaky, 2 unrun$'
expect_no_helpers

# A signal that reaches the children too, and ends them before the runner wakes, blames no test.
echo 'while read -r name; do echo "##testdeal start $name"; echo $$ >> pids; exec sleep 30; done' > long.sh
seq 8 > list
for is_suspended in true false false false false; do
  : > pids
  "$PROGRAM" -j8 -t list sh long.sh > report 2> errors &
  runner=$!
  for _ in $(seq 400); do [ "$(wc -l < pids)" = 8 ] && break; sleep 0.05; done
  if "$is_suspended"; then kill -STOP "$runner"; fi
  kill -TERM "$runner" $(cat pids) 2> /dev/null || true  # The runner may have stopped some by then.
  if "$is_suspended"; then sleep 0.1; kill -CONT "$runner"; fi
  code=0
  wait "$runner" || code=$?
  [ "$code" = 143 ]
  expect_line '^8 tests: 0 passed, 0 failed, 0 flaky, 8 unrun$'
done

# A program that isn't there is refused at once.
code=0
"$PROGRAM" -t list ./missing 2> report || code=$?
[ "$code" = 2 ]
expect_line "can't run ./missing"
