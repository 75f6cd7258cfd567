#!/bin/sh
# Folds 700,000 entries for 1,000 budgeted grants, and for one with 100,000 requests for rebudgets,
# half of which add a purpose.
set -eu

awk 'BEGIN {
  for (g = 0; g <= 1000; g++) {
    printf "2025-12-01 award g%d\n  purpose books rent\n  period 2026-01-01 2026-12-31\n", g
    print "  budget books 1,000\n  budget rent 5,000\n  leeway 10%\n  installment 6,000"
    printf "2025-12-01 receipt g%d 6,000\n", g
  }
  for (n = 0; n < 100000; n++) {
    date = sprintf("2026-%02d-%02d", 1 + n % 12, 1 + n % 28)
    printf "%s request-rebudget g%d rent travel 9\n", date, n % 1000
    printf "%s approve-rebudget g%d rent travel 5\n", date, n % 1000
    printf "%s expense e%d 7 travel charge g%d max\n", date, n, n % 1000
    printf "2026-12-30 request-rebudget g1000 rent p%d 1\n", n
    if (n % 2 == 1) continue
    printf "2026-12-31 approve-rebudget g1000 rent p%d 0.05\n", n
    printf "2026-12-31 expense f%d 0.05 p%d charge g1000\n", n, n
    printf "2026-12-31 request-rebudget g1000 rent p%d 2\n", n + 1
  }
}' > journal

# Each grant has moved 500 to travel, and spent its limit of 550 there, out of costs of 700.
"$PROGRAM" journal --on 2026-12-31 > out
[ "$(grep -cE '^    travel +500\.00 +550\.00 +550\.00 +0\.00$' out)" = 1000 ]
grep -qE '^  Expenses not charged to a grant +150,000\.00$' out
[ "$(grep -cE '^    p[0-9]+ +0\.05 +0\.05 +0\.05 +0\.00$' out)" = 50000 ]
[ "$(grep -c 'A rebudget of' out)" = 50000 ]
[ "$(grep -c 'A rebudget of 2.00' out)" = 50000 ]
