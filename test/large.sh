#!/bin/sh
# Runs 100,000 tests, of which 100 always crash and 100 fail once, and accounts for every attempt.
set -eu
. "$(dirname "$0")/helpers.sh"

write_worker setup='exec 3>> began' during='echo "$name" >&3
  case $name in
    *000) exit 1 ;;
    *777) [ -e "seen-$name" ] || { : > "seen-$name"; result=fail; } ;;
  esac'

seq 100000 > list
run -j8 -t list sh worker.sh
expect_summary 1 '100,000 tests: 99,800 passed, 100 failed, 100 flaky, 0 unrun .*'
awk '/^[a-z]/ { print $2 }' report | cmp - list
{ cat list; grep -E '(000|777)$' list; } | sort > expected
sort began | cmp - expected
[ "$(grep -c '^    "' test-durations.json)" = 100000 ]

# A broken command gets a fixed number of tries, and every test is still reported.
run -j8 -t list sh -c 'echo >> starts; exit 1'
expect_code 1
has_lines starts 34
tail -n 1 errors | grep -x 'testdeal: stopped, since 10 lone children in a row began no test'
awk '/^unrun/ { print $2 }' report | cmp - list

# A run of one new test keeps all of those times.
cp test-durations.json before
run_tests new sh worker.sh
expect_code 0
grep -q '^    "new": ' test-durations.json
tr -d , < before > expected
grep -v '^    "new": ' test-durations.json | tr -d , | cmp - expected

# 200,000 instant tests take seconds, though half need one resource and most workers wait for it.
echo 'while read -r name; do printf "##testdeal %s $name\n" start pass; done' > instant.sh
seq 200000 > list
{ echo '{"db": {"tests": ["*0"'; seq -f ', "%.0f"' 2 2 200000; echo ']}}'; } > needs.json
keep_code timeout 60 "$PROGRAM" -j64 --resources needs.json -t list sh instant.sh > report
expect_summary 0 '200,000 tests: 200,000 passed, 0 failed, 0 flaky, 0 unrun'

# So they do with --live, which shows each of them once.
keep_code timeout 60 "$PROGRAM" -j8 --live -t list sh instant.sh | cat > report
expect_summary 0 '200,000 tests: 200,000 passed, 0 failed, 0 flaky, 0 unrun'
awk '/^passed/ { print $2 }' report | sort -n | cmp - list
