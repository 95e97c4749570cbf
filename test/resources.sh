#!/bin/sh
# Runs real children whose tests fail if too many of them use something at once.
set -eu
. "$(dirname "$0")/helpers.sh"

# Each worker here does its work before it says "start", so the resources have to be its own from
# when it's sent the name.

# Takes the resources, the tests with commas between, the verdict for them all, and the options.
expect_all() {
  printf '%s\n' "$1" > needs.json
  printf '%s\n' "$2" | tr , '\n' > list
  verdict=$3
  shift 3
  run -t list --timeout 20s --resources needs.json "$@" sh worker.sh
  expect_code 0
  sed -n -E "s/  \([0-9.]+m?s\)$//; s/^$verdict +//p" report | diff list -
}

# One child at a time has the database.
write_worker before='[ "$name" = plain ] || { mkdir lock && sleep .1 && rmdir lock; } || result=fail'
expect_all '{"db": {"tests": ["db*", "migrate", "*b1"]}}' \
  'db,db1,db2,db/x y,plain,migrate,db3' passed -j4

# Two have the browser, and never more.
write_worker before='touch "in-$name" "seen-$name"
  until [ $(ls | grep -c ^seen-) -ge 2 ]; do sleep .05; done
  sleep .2
  [ $(ls | grep -c ^in-) -le 2 ] || result=fail
  sleep .1
  rm "in-$name"'
expect_all '{"browser": {"limit": 2, "tests": ["ui*"]}}' ui1,ui2,ui3,ui4 passed -j4

# Tests that need several resources get them all, with no deadlock.
write_worker before='for x in $name; do mkdir "lock-$x" || result=fail; done
  sleep .1
  for x in $name; do rmdir "lock-$x"; done'
expect_all '{"a": {"tests": ["*a*"]}, "b": {"tests": ["*b*"]}, "c": {"tests": ["*c*"]}}' \
  'a,b,c,a b,b c,c a,a b c' passed -j3

# Only a star is special, so these four can meet.
write_worker before='touch "seen-$name"; until [ $(ls | grep -c ^seen-) -eq 4 ]; do sleep .05; done'
expect_all '{"db": {"tests": ["t[1]", "t?"]}, "gpu": {"tests": ["cuda*"]}}' \
  't[1],t1,t2,t[1]x' passed -j4
echo 'testdeal: no listed test needs "gpu"' | diff - errors

# After a failure, the teardown hangs, and only lets go some time after it's stopped.
write_worker before='mkdir lock || { sleep .1; touch clash; }
  if mkdir "tried-$name" 2> /dev/null || [ -e clash ]; then result=fail; fi' \
  teardown='if [ "$result" = fail ]; then trap : TERM; sleep 5 & wait; fi; sleep .3; rmdir lock'
expect_all '{"db": {"tests": ["*"]}}' a,b flaky -j2 --timeout 2s
