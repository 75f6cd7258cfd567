#!/bin/sh
# Folds 700,000 entries for 1,000 terminated grants, with requests that replace one another, costs
# that are disallowed and charged again, and shares that wait for a report.
set -eu

awk 'BEGIN {
  for (g = 0; g < 1000; g++) {
    printf "2025-12-01 award g%d\n  purpose books\n  period 2026-01-01 2026-06-30\n", g
    print "  report final 2026-12-31\n  installment 450 after final match 10 pro-rata"
    for (i = 0; i < 20; i++) print "  installment 100 opens 2026-10-01"
    printf "2026-01-01 donation d%d 9 match g%d\n", g, g
    printf "2026-06-01 approve-extension g%d spending 2026-07-31\n", g
    printf "2026-08-01 terminate g%d\n", g
    printf "2026-07-31 expense last%d 500 books\n", g
    printf "2026-09-02 charge last%d g%d max\n", g, g
  }
  for (n = 0; n < 100000; n++) {
    g = n % 1000
    printf "2026-05-01 request-extension g%d spending 2026-%02d-15\n", g, 7 + n % 3
    printf "2026-02-01 expense e%d 7 books charge g%d\n", n, g
    printf "2026-03-01 disallow e%d g%d 3\n", n, g
    printf "2026-04-01 uncharge e%d g%d\n", n, g
    printf "2026-09-01 charge e%d g%d 1\n", n, g
    printf "2026-09-01 charge e%d g%d max\n", n, g
  }
}' > journal

# Each grant pays for 100 costs up to their ceilings of 4, and its last cost gets the other 50.
"$PROGRAM" journal --on 2026-09-01 > out
[ "$(grep -cE '^  Spent +400\.00$' out)" = 1000 ]
"$PROGRAM" journal --on 2026-09-02 > out
[ "$(grep -cE '^  Spent +450\.00$' out)" = 1000 ]
[ "$(grep -cF 'Even so, 405.00 of it can still be earned.' out)" = 1000 ]
[ "$(grep -cF '(lapsed)' out)" = 20000 ]
