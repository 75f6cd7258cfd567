// Donations, and the matches that they count toward.
import server/scenarios
import ./helpers { mistake_on, statement_on }

with scenarios

test "a reversed gift locks its installment again, and a waived match needs no gifts" {
  journal = """
    2025-11-01 award g
      purpose books
      period 2026-01-01 2026-12-31
      gifts 2025-11-01 2026-06-30
      installment 600 match 300
      installment 400 match 200
    2025-11-01 award h
      purpose rent
      period 2026-01-01 2026-12-31
      installment 900 match 900
    2026-01-02 receipt g 1,000
    2026-01-02 receipt h 900
    2025-12-01 donation early 350 match g
    2026-02-01 donation cheque 150 match g
    2026-02-10 expense a 800 books charge g
    2026-03-01 reverse cheque
    2026-04-01 waive-match h

    """
  expect statement_on("2026-05-01", journal) == """
    Standing on 2026-05-01

    g, for books: open through 2026-12-31
      Promised                               1,000.00
      Earned                                   600.00
      Received                               1,000.00
      Spent                                    800.00
      Released from restriction                600.00
      Free to spend                              0.00
      Would go back if it ended today          400.00
      In hand, but not yet usable              400.00
      Spent beyond what is earned              200.00
      Raised toward the match                  350.00
      Installment 2 (next): 400.00 is locked, because
        - the match needs 150.00 more by 2026-06-30

    h, for rent: open through 2026-12-31
      Promised                                 900.00
      Earned                                   900.00
      Received                                 900.00
      Spent                                      0.00
      Released from restriction                  0.00
      Free to spend                            900.00
      Would go back if it ended today          900.00

    In all
      Free to spend                            900.00
      Would go back if all ended today       1,300.00
      Of that, due to be returned now            0.00
      Expenses not charged to a grant            0.00
      Donations not used for a match             0.00

    """
}

test "a donation that counts toward one grant can't be matched to another" {
  journal = """
    2026-01-01 award g
      purpose books
      period 2026-01-01 2026-12-31
      installment 1,000 match 500
    2026-01-01 award h
      purpose rent
      period 2026-01-01 2026-12-31
      installment 1,000 match 500
    2026-02-01 donation d 5,000 match g
    2026-02-02 match d h

    """
  expect mistake_on("2026-08-01", journal)
    == "line 10: the donation already counts toward the match for g"
}
