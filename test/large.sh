#!/bin/sh
# Folds a journal of 1,000 grants and 600,000 entries, written out of order, and checks the totals.
set -eu

awk 'BEGIN {
  for (n = 0; n < 200000; n++) {
    date = sprintf("2026-%02d-%02d", 1 + n % 12, 1 + n % 28)
    printf "%s expense e%d 10.01 books charge g%d\n", date, n, n % 1000
    printf "%s donation d%d 5 match g%d\n", date, n, n % 1000
    printf "%s receipt g%d 25\n", date, n % 1000
  }
  for (g = 0; g < 1000; g++) {
    printf "2025-12-01 award g%d\n  purpose books\n  period 2026-01-01 2026-12-31\n", g
    for (i = 0; i < 20; i++) print "  installment 300 match 100"
  }
}' > journal

# Each grant has received 5,000, earned 3,000 and spent 2,002.
"$PROGRAM" journal --on 2026-12-31 > out
grep -qE '^  Free to spend +998,000\.00$' out
grep -qE '^  Would go back if all ended today +2,998,000\.00$' out
[ "$(grep -c 'Installment 11 (next)' out)" = 1000 ]
