#!/bin/sh
# Runs 100,000 orders, 20,000 cancellations and 25,000 raised limits through the built program, and
# adds up its output.
set -eu

awk 'BEGIN {
  for (i = 1; i <= 100000; i++) {
    printf "buy o%d p%d S%d %d 30.%02d\n", i, i % 61, i % 47, (1 + i * 7 % 499) * 100, i * 13 % 59
    if (i % 5 == 0) print "cancel o" (i - i * 31 % 3001 % i)
    if (i % 4 == 0) {
      j = i - i * 17 % 2003 % i
      if (!(j in raised)) raised[j] = j * 13 % 59
      raised[j] += i % 29
      printf "limit o%d p%d %.2f\n", j, j % 61, 30 + raised[j] / 100
    }
    if (i % 1000 == 0) print "wait 5ms"
  }
}' > in

"$PROGRAM" --gather 2ms --pace 1ms --life 10ms --slots 8 --fee 0.275 --min-fee 25 in > out

awk '
  function cents(word) { gsub(/[.,]/, "", word); return word + 0 }
  function check(holds, what) { if (!holds) { print "wrong: " what; failed = 1 } }

  $4 == "accepted:" { ordered += $5; limit[$3] = cents($8) }
  $4 == "changed:" { changed++; limit[$3] = cents($6) }
  $5 == "changed:" { not_changed++ }
  $4 == "sent:" {
    lowest = 0
    for (i = 10; i <= NF; i++) {
      id = $i; sub(/,/, "", id)
      if (!lowest || limit[id] < lowest) lowest = limit[id]
    }
    check(cents($8) == lowest, "the limit of block " $3)
  }
  $4 == "bought:" {
    bought += $5
    paid += $5 * cents($7)
    for (i = 9; i < NF; i += 2) check(cents($7) <= limit[$i], "the price for " $i)
  }
  $NF == "unfilled" {
    finished++; shares += $5; cost += cents($8); fee += cents($10); unfilled += $11
    check(cents($8) <= $5 * limit[$3], "the cost of " $3)
  }
  $1 == "all" {
    total_shares = $3; total_cost = cents($4); total_fee = cents($5); total_unfilled = $6
  }
  $1 == "broker" { charged = cents($5) }

  END {
    check(finished == 100000, "the count of finished orders")
    check(changed > 0 && changed + not_changed == 25000, "the count of answers to new limits")
    check(bought > 0 && shares == bought && total_shares == bought, "the shares")
    check(cost == paid && total_cost == paid, "the cost")
    check(charged > 0 && fee == charged && total_fee == charged, "the fee")
    check(unfilled == ordered - bought && total_unfilled == unfilled, "the remainder")
    exit failed
  }
' out
