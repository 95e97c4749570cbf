#!/bin/sh
# Runs 100,000 tests, of which 100 always crash and 100 fail once, and accounts for every attempt.
set -eu

cat > worker.sh <<'END'
while read -r name; do
  echo "##testdeal start $name"
  echo "$name" >&3
  result=pass
  case $name in
    *000) exit 1 ;;
    *777) [ -e "seen-$name" ] || { : > "seen-$name"; result=fail; } ;;
  esac
  echo "##testdeal $result $name"
done 3>> began
END

seq 100000 > list
code=0
"$PROGRAM" -j8 -t list sh worker.sh > report || code=$?
[ "$code" = 1 ]

tail -n 1 report | grep '^100,000 tests: 99,800 passed, 100 failed, 100 flaky, 0 unrun '
awk '/^[a-z]/ { print $2 }' report | cmp - list
{ cat list; grep -E '(000|777)$' list; } | sort > expected
sort began | cmp - expected
[ "$(grep -c '^    "' test-durations.json)" = 100000 ]

# A broken command gets a fixed number of tries, and every test is still reported.
code=0
"$PROGRAM" -j8 -t list sh -c 'echo >> starts; exit 1' > report 2> errors || code=$?
[ "$code" = 1 ]
[ "$(wc -l < starts)" = 34 ]
tail -n 1 errors | grep -x 'testdeal: stopped, since 10 lone children in a row began no test'
awk '/^unrun/ { print $2 }' report | cmp - list

# A run of one new test keeps all of those times.
cp test-durations.json before
echo new | "$PROGRAM" -t - sh worker.sh > report
grep -q '^    "new": ' test-durations.json
tr -d , < before > expected
grep -v '^    "new": ' test-durations.json | tr -d , | cmp - expected

# 200,000 instant tests take seconds, though half need one resource and most workers wait for it.
echo 'while read -r name; do printf "##testdeal %s $name\n" start pass; done' > instant.sh
seq 200000 > list
{ echo '{"db": {"tests": ["*0"'; seq -f ', "%.0f"' 2 2 200000; echo ']}}'; } > needs.json
timeout 60 "$PROGRAM" -j64 --resources needs.json -t list sh instant.sh > report
tail -n 1 report | grep -x '200,000 tests: 200,000 passed, 0 failed, 0 flaky, 0 unrun'

# So they do with --live, which shows each of them once.
timeout 60 "$PROGRAM" -j8 --live -t list sh instant.sh | cat > report
tail -n 1 report | grep -x '200,000 tests: 200,000 passed, 0 failed, 0 flaky, 0 unrun'
awk '/^passed/ { print $2 }' report | sort -n | cmp - list
