// What locks an installment, and when it has lapsed.
import server/scenarios
import ./helpers { statement_on }

with scenarios

test "only an accepted or waived report unlocks its installment, and each other is listed" {
  journal = """
    2026-01-01 award g
      purpose books
      period 2026-01-01 2026-12-31
      report spring 2026-04-30
      report summer 2026-07-31
      report audit 2026-06-30
      report photos 2026-08-01
      report final 2027-01-31
      installment 1,000 after spring
      installment 500 after audit
      installment 300 after summer
      installment 200 opens 2026-10-01 after final
    2026-01-02 receipt g 1,200
    2026-02-01 expense a 700 books charge g
    2026-05-10 submit-report g spring
    2026-05-20 accept-report g spring
    2026-06-01 waive-report g audit
    2026-07-20 submit-report g summer
    2026-07-25 reject-report g summer
    2026-08-05 submit-report g photos

    """
  expect statement_on("2026-08-15", journal) == """
    Standing on 2026-08-15

    g, for books: open through 2026-12-31
      Promised                               2,000.00
      Earned                                 1,500.00
      Received                               1,200.00
      Spent                                    700.00
      Released from restriction                700.00
      Free to spend                            500.00
      Would go back if it ended today          500.00
      Owed by the funder                       300.00
      Installment 3 (next): 300.00 is locked, because
        - the report summer was rejected, and has been overdue since 2026-07-31
      Installment 4: 200.00 is locked, because
        - it opens on 2026-10-01
        - the report final is due on 2027-01-31
      The report photos is waiting for the funder.

    In all
      Free to spend                            500.00
      Would go back if all ended today         500.00
      Of that, due to be returned now            0.00
      Expenses not charged to a grant            0.00
      Donations not used for a match             0.00

    """
}

test "a pro rata installment that closed short hasn't lapsed while its share waits for a report" {
  journal = """
    2026-01-01 award g
      purpose books tutoring
      period 2026-01-01 2026-06-30
      report final 2026-09-30
      installment 1,000 after final match 500 pro-rata
      installment 600 after final match 300 pro-rata
      installment 400 after final
    2026-01-02 receipt g 1,000
    2026-02-01 expense a 1,000 books charge g
    2026-02-01 donation d 499 match g

    """
  expect statement_on("2026-08-01", journal) == """
    Standing on 2026-08-01

    g, for books, tutoring: ended on 2026-06-30
      Promised                               2,000.00
      Earned                                     0.00
      Received                               1,000.00
      Spent                                  1,000.00
      Released from restriction                  0.00
      Free to spend                              0.00
      Due to be returned                     1,000.00
      Spent beyond what is earned            1,000.00
      Raised toward the match                  499.00
      Installment 1 (next): 1,000.00 is locked, because
        - the report final is due on 2026-09-30
        - the match closed on 2026-06-30, 1.00 short
        Even so, 998.00 of it can still be earned.
      Installment 2 (lapsed): 600.00 is locked, because
        - the report final is due on 2026-09-30
        - the match closed on 2026-06-30, 301.00 short
      Installment 3: 400.00 is locked, because
        - the report final is due on 2026-09-30

    In all
      Free to spend                              0.00
      Would go back if all ended today       1,000.00
      Of that, due to be returned now        1,000.00
      Expenses not charged to a grant            0.00
      Donations not used for a match             0.00

    """
}

test "a waiting share of just one cent has its \"Even so\" line" {
  journal = """
    2026-01-01 award g
      purpose books
      period 2026-01-01 2026-12-31
      gifts 2026-01-01 2026-03-31
      installment 1 opens 2026-07-01 match 500 pro-rata
    2026-02-01 donation d 5 match g

    """
  expect statement_on("2026-04-01", journal) == """
    Standing on 2026-04-01

    g, for books: open through 2026-12-31
      Promised                                   1.00
      Earned                                     0.00
      Received                                   0.00
      Spent                                      0.00
      Released from restriction                  0.00
      Free to spend                              0.00
      Would go back if it ended today            0.00
      Raised toward the match                    5.00
      Installment 1 (next): 1.00 is locked, because
        - it opens on 2026-07-01
        - the match closed on 2026-03-31, 495.00 short
        Even so, 0.01 of it can still be earned.

    In all
      Free to spend                              0.00
      Would go back if all ended today           0.00
      Of that, due to be returned now            0.00
      Expenses not charged to a grant            0.00
      Donations not used for a match             0.00

    """
}
