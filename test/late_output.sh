#!/bin/sh
# Whatever a child does, the report is the same if all that it says is held up for less than half a
# second, and whether or not it leaves a process behind.
set -eu
. "$(dirname "$0")/helpers.sh"

# Takes the delay, what it leaves running, and what it does in its first attempt.
cat > worker.sh <<'END'
if [ "$1" != 0 ]; then mkfifo pipe$$; { sleep "$1"; cat; } < pipe$$ & exec > pipe$$ 2>&1; fi
case $2 in
  helper) sleep 100 & ;;
  daemon) setsid sleep 100 & ;;
esac
read -r name
echo "##testdeal start $name"
if mkdir tried 2> /dev/null; then echo "last words"; eval "$3"; fi
echo "##testdeal pass $name"
END

# Takes the timeout, and then the worker's arguments. Prints the report and the exit code.
report_for() (
  cd "$(mktemp -d run.XXXXXX)"
  timeout=$1
  shift
  run_tests a --timeout "$timeout" sh ../worker.sh "$@"
  untimed_report
  cat code
)

while read -r act; do
  report_for 20s 0 nothing "$act" > expected
  for delay in 0 0.02 0.1; do
    for leftover in nothing helper daemon; do
      for timeout in 400ms 20s; do
        report_for "$timeout" "$delay" "$leftover" "$act" > "got-$delay-$leftover-$timeout" &
      done
    done
    wait
  done

  for got in got-*; do diff expected "$got" || fail "$got differs for: $act"; done
done <<'END'
:
exit 0
exit 3
kill -KILL $$
echo "##testdeal fail a"; exit 1
echo "##testdeal pass a"; echo "##testdeal fail a"; exit 0
echo "log: ##testdeal pass a"; exit 3
echo "##testdeal pass a"; read -r _; echo leaked; exit 23
END
