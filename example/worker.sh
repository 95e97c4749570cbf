# A pretend suite. To run a real one, replace run_test.

# The flaky test needs to remember its first attempt.
crashed=${TMPDIR:-/tmp}/testdeal-example-crashed

run_test() {
  sleep 0.1
  case $1 in
    rounds-wrongly) echo "expected 3, but got 2"; return 1 ;;
    deadlocks) echo "waiting for the lock"; sleep 60 ;;
    crashes-once) rmdir "$crashed" 2> /dev/null || { mkdir "$crashed"; kill -KILL $$; } ;;
  esac
}

while IFS= read -r name; do
  printf '##testdeal start %s\n' "$name"
  if run_test "$name" < /dev/null; then
    printf '\n##testdeal pass %s\n' "$name"  # The test's own output may not have ended its line.
  else
    printf '##testdeal fail %s\n' "$name"
  fi
done
