#!/bin/sh
# Runs the built program, $PROGRAM, with real children. It starts in an empty folder.
set -eu

expect_line() {
  grep -q -- "$1" report || { echo "expected '$1' in:"; cat report; exit 1; }
}

cat > worker.sh <<'END'
while IFS= read -r name; do
  echo "##testdeal start $name"
  case $name in
    dies) echo "last words" >&2; kill -KILL $$ ;;
    arguments) [ "$*" = "--jobs two words" ] || exit 1 ;;
  esac
  echo "##testdeal pass $name"
done
END

# A child that's killed fails its own test, and no other.
code=0
printf '%s\n' dies arguments | "$PROGRAM" -j1 -t - sh worker.sh --jobs 'two words' > report || code=$?
[ "$code" = 1 ]
expect_line '^failed  dies$'
expect_line 'attempt 2 crashed after .*: the child was killed by signal 9$'
expect_line '| last words$'
expect_line '^passed  arguments .*\[bystander\]$'
