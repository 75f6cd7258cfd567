Standing on 2027-03-01

reading, for tutoring, books: ended on 2026-12-31
  Promised                              40,000.00
  Earned                                35,000.00
  Received                              35,000.00
  Spent                                 16,800.00
  Released from restriction             16,800.00
  Free to spend                              0.00
  Due to be returned                    18,200.00
  Raised toward the match               10,000.00
  Installment 3 (next): 5,000.00 is locked, because
    - the report final has been overdue since 2027-01-31

van, for vehicle, books: ended on 2026-08-31
  Promised                              12,000.00
  Earned                                 8,000.00
  Received                              12,000.00
  Spent                                  1,200.00
  Released from restriction              1,200.00
  Free to spend                              0.00
  Due to be returned                    10,800.00
  Raised toward the match                4,000.00
  Installment 1 (lapsed): 4,000.00 is locked, because
    - the match closed on 2026-08-31, 2,000.00 short

In all
  Free to spend                              0.00
  Would go back if all ended today      29,000.00
  Of that, due to be returned now       29,000.00
  Expenses not charged to a grant        2,400.00
  Donations not used for a match           750.00
