#!/bin/sh
# Folds 300,000 corrections of 100,000 costs that are each split between two grants, and 1,001 of a
# cost that 1,000 grants share.
set -eu

awk 'BEGIN {
  print "2026-01-01 expense shared 1,000 books"
  for (g = 0; g < 1000; g++) {
    printf "2025-12-01 award g%d\n  purpose books rent\n  period 2026-01-01 2026-06-30\n", g
    print "  budget books 601\n  budget rent 601\n  installment 1,202"
    printf "2026-01-01 charge shared g%d 1\n", g
  }
  for (n = 0; n < 100000; n++) {
    printf "2026-02-01 expense e%d 7 books\n", n
    printf "2026-02-01 charge e%d g%d 4\n", n, n % 1000
    printf "2026-02-01 charge e%d g%d 2\n", n, (n + 1) % 1000
    printf "2026-07-01 reclassify e%d rent\n", n
    printf "2026-08-01 reclassify e%d books\n", n
    printf "2026-09-01 reclassify e%d rent\n", n
  }
  for (n = 0; n <= 1000; n++) printf "2026-07-01 reclassify shared %s\n", n % 2 ? "books" : "rent"
}' > journal

# Each grant has spent just the limit of one purpose, which is books until the first correction.
expect_all_spent_on() {
  "$PROGRAM" journal --on "$2" > out
  [ "$(grep -cE "^    $1 +601\.00 +601\.00 +601\.00 +0\.00$" out)" = 1000 ]
  [ "$(grep -cE '^    (books|rent) +601\.00 +601\.00 +0\.00 +0\.00$' out)" = 1000 ]
  grep -qE '^  Expenses not charged to a grant +100,000\.00$' out
}

expect_all_spent_on books 2026-06-30
expect_all_spent_on rent 2026-12-31
