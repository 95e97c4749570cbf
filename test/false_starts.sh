#!/bin/sh
# Runs real children that end without beginning the test that they were sent.
set -eu

cat > worker.sh <<'END'
while IFS= read -r name; do
  case $name in *0 | db*) echo "can't load $name"; exit 1 ;; esac
  printf '##testdeal %s %s\n' start "$name" pass "$name"
done
END

# Takes how the summary begins, and the options.
check() {
  summary=$1 code=0
  shift
  "$PROGRAM" -t list "$@" sh worker.sh > report 2> errors || code=$?
  tail -n 1 report | grep -q "^$summary" || { echo "with $*:"; tail -n 1 report; exit 1; }
  [ "$code" = 1 ]
}

# Every tenth test is broken and has no saved time, so they're all dealt together, at the median.
seq 400 > list
for jobs in 1 2; do
  awk 'BEGIN { printf "{\"milliseconds\": {" }
    !/0$/ { printf "%s\"%d\": %d", (NR > 1 ? ", " : ""), $1, $1 }
    END { print "}}" }' list > test-durations.json
  check '400 tests: 360 passed, 0 failed, 0 flaky, 40 unrun' -j$jobs
done

# The tests of one resource are broken. They don't use up every start, whatever the limits are.
{ seq -f 'db%g' 40; seq -f 'ui%gx' 60; seq -f 'db%g' 41 50; } > list
echo '{"db": {"tests": ["db*"]}}' > needs.json
rm test-durations.json
check '110 tests: 60 passed, 0 failed, 0 flaky, 50 unrun (110 bystanders)' -j1 --resources needs.json

# A test that hangs before its "start" gets four tries, and not three for each worker.
cat > worker.sh <<'END'
while IFS= read -r name; do
  if [ "$name" = 100 ]; then echo >> tries; sleep 100; fi
  printf '##testdeal %s %s\n' start "$name" pass "$name"
done
END
seq 100 > list
check '100 tests: 99 passed, 0 failed, 0 flaky, 1 unrun' -j16 --retries 0 --timeout 2s
[ "$(wc -l < tries)" = 4 ] || { echo "it was tried $(wc -l < tries) times"; exit 1; }

# The fourth comes after all the other tests, and costs no retry.
cat > worker.sh <<'END'
while IFS= read -r name; do
  case $name in
    slow) sleep 1; touch slow-ran ;;
    stuck) echo >> tries; [ "$(wc -l < tries)" = 4 ] && [ -e slow-ran ] || exit 1 ;;
  esac
  printf '##testdeal %s %s\n' start "$name" pass "$name"
done
END
rm tries
printf '%s\n' a b slow stuck | "$PROGRAM" -t - -j4 --retries 0 sh worker.sh > report 2> errors
tail -n 1 report | grep -qx '4 tests: 4 passed, 0 failed, 0 flaky, 0 unrun (1 bystander)'
