#!/bin/sh
# Takes standard output away from the built program, and looks for the statement on standard error.
set -eu
. "$(dirname "$0")/helpers.sh"

# The file err has the line about the loss, and then a statement with this many portfolios.
expect_statement() {
  sed -n '/^block-orders: output was lost: /,$p' err > lost
  [ "$(wc -l < lost)" -eq $(($1 + 4)) ] && tail -n 1 lost | grep -q '^broker filled' \
    || fail "there's no whole statement: $(head -c 500 err)"
}

mkfifo out errors

case="a reader that goes, with no signal"
echo 'buy a tan D05 100000 38.50' > in
"$PROGRAM" --life 1h in > out 2> err &
worker=$!
head -n 1 out > /dev/null
expect_exit 3
expect_statement 1

case="a full disk, after a refusal and with a long name"
name=$(printf '%02000d' 7)
printf 'oops\nbuy a %s D05 100 38.50\n' "$name" > in
"$PROGRAM" --gather 1h in > /dev/full 2> err &
worker=$!
expect_exit 3
expect_statement 1
head -n 1 err | grep -q '^block-orders: line 1: ' || fail "the refusal was overwritten"
grep -q "^$name  D05 .* 100\$" err || fail "the row was cut short"

case="both streams gone"
"$PROGRAM" --life 1h in > out 2>&1 &
worker=$!
head -n 1 out > /dev/null
expect_exit 3

# Signals the worker as its reader goes. The statement is far more than standard error's pipe holds.
stop_with_large_statement() {
  seq 10000 | sed 's/.*/buy o& p& D05 100 38.50/' > in
  "$PROGRAM" --gather 1h in > out 2> errors &
  worker=$!
  exec 3< out 4< errors
  head -n 10000 <&3 > /dev/null
  exec 3<&-
  kill -TERM "$worker"
}

# After a signal, the log would give up on this reader in 5 seconds.
case="a slow reader of standard error"
stop_with_large_statement
sleep 7
cat <&4 > err
expect_exit 3
expect_statement 10000

case="a later signal, while nobody reads standard error"
stop_with_large_statement
sleep 3
started=$(date +%s)
kill -TERM "$worker"
expect_exit 143
[ $(($(date +%s) - started)) -le 3 ] || fail "it didn't exit at once"
