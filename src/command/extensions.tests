// More time to spend, or to raise a match.
import server/scenarios
import ./helpers { mistake_on, statement_on }

with scenarios

// A grant that has been paid, and has until the end of June both to spend and to raise its match.
const reading = """
  2026-01-05 award reading
    purpose books
    period 2026-01-01 2026-06-30
    installment 10,000.00 match 5,000.00
  2026-01-20 receipt reading 10,000.00

  """

const gifts_denied = """
  2026-06-01 request-extension reading spending 2026-12-31
  2026-06-01 request-extension reading gifts 2026-12-31
  2026-06-15 deny-extension reading gifts
  2026-06-15 approve-extension reading spending

  """

test "a late gift can't be matched when the funder gave more time only to spend" {
  late_match = "2026-08-01 donation okafor 5,000 match reading\n"
  expect mistake_on("2026-09-01", reading + gifts_denied + late_match)
    == "line 10: the match counts gifts from 2026-01-01 to 2026-06-30, and not on 2026-08-01"
}

test "a match closes on its own day, though the grant stays open for spending" {
  entries = gifts_denied + "2026-08-01 donation okafor 5,000.00\n"
  expect statement_on("2026-09-01", reading + entries) == """
    Standing on 2026-09-01

    reading, for books: open through 2026-12-31
      Promised                              10,000.00
      Earned                                     0.00
      Received                              10,000.00
      Spent                                      0.00
      Released from restriction                  0.00
      Free to spend                              0.00
      Would go back if it ended today       10,000.00
      In hand, but not yet usable           10,000.00
      Installment 1 (lapsed): 10,000.00 is locked, because
        - the match closed on 2026-06-30, 5,000.00 short

    In all
      Free to spend                              0.00
      Would go back if all ended today      10,000.00
      Of that, due to be returned now            0.00
      Expenses not charged to a grant            0.00
      Donations not used for a match         5,000.00

    """
}

test "gifts may get less time than spending has just been given" {
  entries = """
    2026-06-01 request-extension reading spending 2026-12-31
    2026-06-01 request-extension reading gifts 2026-09-30
    2026-06-15 approve-extension reading spending
    2026-06-15 approve-extension reading gifts
    2026-08-01 donation okafor 2,000.00
    2026-08-01 match okafor reading

    """
  expect statement_on("2026-09-01", reading + entries) == """
    Standing on 2026-09-01

    reading, for books: open through 2026-12-31
      Promised                              10,000.00
      Earned                                     0.00
      Received                              10,000.00
      Spent                                      0.00
      Released from restriction                  0.00
      Free to spend                              0.00
      Would go back if it ended today       10,000.00
      In hand, but not yet usable           10,000.00
      Raised toward the match                2,000.00
      Installment 1 (next): 10,000.00 is locked, because
        - the match needs 3,000.00 more by 2026-09-30

    In all
      Free to spend                              0.00
      Would go back if all ended today      10,000.00
      Of that, due to be returned now            0.00
      Expenses not charged to a grant            0.00
      Donations not used for a match             0.00

    """
}

test "a late gift counts once gifts have an extension of their own" {
  entries = """
    2026-06-01 request-extension reading spending 2026-12-31
    2026-06-15 approve-extension reading spending
    2026-07-10 expense shelves 900.00 books
    2026-07-10 charge shelves reading
    2026-08-01 donation okafor 5,000.00
    2026-08-02 request-extension reading gifts 2026-12-31
    2026-08-20 approve-extension reading gifts
    2026-08-21 match okafor reading

    """
  expect statement_on("2026-09-01", reading + entries) == """
    Standing on 2026-09-01

    reading, for books: open through 2026-12-31
      Promised                              10,000.00
      Earned                                10,000.00
      Received                              10,000.00
      Spent                                    900.00
      Released from restriction                900.00
      Free to spend                          9,100.00
      Would go back if it ended today        9,100.00
      Raised toward the match                5,000.00

    In all
      Free to spend                          9,100.00
      Would go back if all ended today       9,100.00
      Of that, due to be returned now            0.00
      Expenses not charged to a grant            0.00
      Donations not used for a match             0.00

    """
}

test "a termination doesn't reopen a match that has closed" {
  entries = """
    2026-01-05 award reading
      purpose books # never travel
      period 2026-01-01 2026-06-30
      installment 10,000.00 match 5,000.00 pro-rata
    2026-01-20 receipt reading 10,000.00
    2026-03-01 donation cheque#7 2,000.00
    2026-03-01 match cheque#7 reading
    2026-06-01 request-extension reading spending 2026-12-31
    2026-06-15 approve-extension reading spending
    2026-07-10 expense invoice#12 4,500.00 books
    2026-07-10 charge invoice#12 reading
    2026-08-31 terminate reading

    """
  expect statement_on("2026-09-01", entries) == """
    Standing on 2026-09-01

    reading, for books: terminated on 2026-08-31
      Promised                              10,000.00
      Earned                                 4,000.00
      Received                              10,000.00
      Spent                                  4,500.00
      Released from restriction              4,000.00
      Free to spend                              0.00
      Due to be returned                     6,000.00
      Spent beyond what is earned              500.00
      Raised toward the match                2,000.00
      Installment 1 (lapsed): 6,000.00 is locked, because
        - the match closed on 2026-06-30, 3,000.00 short

    In all
      Free to spend                              0.00
      Would go back if all ended today       6,000.00
      Of that, due to be returned now        6,000.00
      Expenses not charged to a grant            0.00
      Donations not used for a match             0.00

    """
}
