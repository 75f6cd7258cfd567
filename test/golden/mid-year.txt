Standing on 2026-08-15

reading, for tutoring, books: open through 2026-12-31
  Promised                              40,000.00
  Earned                                20,000.00
  Received                              35,000.00
  Spent                                 16,800.00
  Released from restriction             16,800.00
  Free to spend                          3,200.00
  Would go back if it ended today       18,200.00
  In hand, but not yet usable           15,000.00
  Raised toward the match                6,500.00
  Installment 2 (next): 15,000.00 is locked, because
    - the report midyear is waiting for the funder
    - the match needs 3,500.00 more by 2026-12-31
  Installment 3: 5,000.00 is locked, because
    - the report final is due on 2027-01-31

van, for vehicle, books: open through 2026-08-31
  Promised                              12,000.00
  Earned                                 8,000.00
  Received                              12,000.00
  Spent                                  1,200.00
  Released from restriction              1,200.00
  Free to spend                          6,800.00
  Would go back if it ended today       10,800.00
  In hand, but not yet usable            4,000.00
  Raised toward the match                4,000.00
  Installment 1 (next): 4,000.00 is locked, because
    - the match needs 2,000.00 more by 2026-08-31
  An extension for spending to 2026-11-30 is requested, but not approved.

In all
  Free to spend                         10,000.00
  Would go back if all ended today      29,000.00
  Of that, due to be returned now            0.00
  Expenses not charged to a grant        2,400.00
  Donations not used for a match           750.00

Entries dated after 2026-08-15 are left out.
