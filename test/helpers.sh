# Helpers for the scripts beside this file. A script names what it's trying in $case, and keeps the
# program's process id in $worker.

# Ends the script.
fail() { echo "$case: $1"; exit 1; }

# Waits for the worker to end with this code.
expect_exit() {
  code=0
  wait "$worker" || code=$?
  [ "$code" = "$1" ] || fail "expected exit code $1, but got $code: $(head -c 500 err 2> /dev/null)"
}
