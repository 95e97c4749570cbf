# What the scripts share. Each starts in an empty folder, with the built program in $PROGRAM.

fail() {
  echo "$*" >&2
  exit 1
}

# Removes the saved times, and the files by which workers remember an attempt.
forget_run() {
  rm -rf test-durations.json tried* seen-*
}

# Writes worker.sh, for a suite that has yet to run. Each argument is PART=CODE, for one of these:
#   setup     runs before the first name is read
#   before    runs before "start", and may set $result, which is "pass" otherwise
#   during    runs between "start" and the result, and may set it too
#   teardown  runs once the input has ended, when $last is the last test's name
write_worker() (
  forget_run
  export setup= before= during= teardown= "$@"
  cat > worker.sh <<END
$setup
while IFS= read -r name; do
  result=pass
  $before
  echo "##testdeal start \$name"
  $during
  echo "##testdeal \$result \$name"
  last=\$name
done
$teardown
END
)

# Runs a command, and leaves its exit code in the file "code", which works in a pipeline too.
keep_code() {
  if "$@"; then echo 0 > code; else echo $? > code; fi
}

# Runs the program with these arguments, into the files "report", "errors" and "code".
run() {
  keep_code "$PROGRAM" "$@" > report 2> errors
}

# The same, with the words of the first argument as the tests.
run_tests() {
  tests=$1
  shift
  printf '%s\n' $tests | run -t - "$@"
}

# Starts the program in the background, as the process $runner.
start_runner() {
  "$PROGRAM" "$@" > report 2> errors &
  runner=$!
}

wait_for_runner() {
  keep_code wait "$runner" 2> /dev/null
}

# Tries a command until it succeeds, for up to 30 seconds.
wait_until() {
  for _ in $(seq 600); do "$@" 2> /dev/null && return; sleep 0.05; done
  fail "gave up waiting for: $*"
}

# Takes a file and a number.
has_lines() {
  [ "$(wc -l < "$1")" = "$2" ]
}

# Prints the report, which is text or JSON, with all its times set to 0.
untimed_report() {
  sed -E 's/(\(|after )[0-9.]+m?s/\10s/; s/("milliseconds":)[0-9]+/\10/g' report
}

expect_code() {
  [ "$(cat code)" = "$1" ] || fail "exited with $(cat code), and not $1: $(tail report errors)"
}

# Takes the exit code. Reads the whole report that's expected, whose times are all 0.
expect_report() {
  untimed_report > untimed
  diff - untimed
  expect_code "$1"
}

# Takes the exit code, and a pattern for the whole of the report's last line.
expect_summary() {
  tail -n 1 report | grep -qx -- "$2" || fail "expected '$2' at the end of: $(tail report)"
  expect_code "$1"
}

expect_line() {
  grep -q -- "$1" report || fail "expected '$1' in: $(cat report)"
}

# Expects that the processes which the file "helpers" lists are gone.
expect_no_helpers() {
  [ -s helpers ]
  while read -r pid; do
    if kill -0 "$pid" 2> /dev/null; then fail "process $pid was left running"; fi
  done < helpers
  rm helpers
}
