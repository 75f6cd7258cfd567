// Charges, `max` and disallowances.
import server/scenarios
import ./helpers { mistake_on, statement_on }
import ./journals { budgeted_award, even_grant }

with scenarios

// The funder has left 400 of each of two costs, whose purposes were swapped. To make room for the
// corrections, 300 of `a` has been uncharged. The last of these is line 14.
const swapped = even_grant() + """
  2026-02-01 expense a 500 books charge g
  2026-02-01 expense b 500 tutoring charge g
  2026-03-01 disallow a g 100
  2026-03-01 disallow b g 100
  2026-04-01 uncharge a g 300
  2026-04-01 reclassify a tutoring
  2026-04-01 reclassify b books

  """

test "a charge beyond its ceiling is told so, though its purpose has less room" {
  journal = """
    2026-01-01 award g
      purpose books rent
      period 2026-01-01 2026-12-31
      budget books 500
      budget rent 500
      installment 1,000
    2026-02-01 expense a 500 books charge g
    2026-03-01 disallow a g 100
    2026-03-02 uncharge a g
    2026-03-03 expense b 450 books charge g
    2026-03-04 charge a g

    """
  expect mistake_on("2026-08-01", journal)
    == "line 11: the funder of g disallowed the rest of this expense, which leaves room for only 400.00 more"
}

test "a charge beyond its purpose's limit is told so, though the award has less room" {
  journal = """
    2026-01-01 award g
      purpose books rent
      period 2026-01-01 2026-12-31
      budget books 400
      budget rent 600
      leeway 10%
      installment 1,000
    2026-02-01 expense a 660 rent charge g
    2026-02-02 expense b 450 books charge g

    """
  expect mistake_on("2026-08-01", journal)
    == "line 9: the budget for books has room for only 440.00 more"
}

test "what's uncharged for a correction can be charged again, up to what the funder left" {
  entries = """
    2026-04-01 charge a g 100
    2026-04-01 charge a g max

    """
  expect statement_on("2026-04-01", swapped + entries) == """
    Standing on 2026-04-01

    g, for books, tutoring: open through 2026-12-31
      Promised                               1,000.00
      Earned                                 1,000.00
      Received                               1,000.00
      Spent                                    800.00
      Released from restriction                800.00
      Free to spend                            200.00
      Would go back if it ended today          200.00
      By purpose                Budget          Limit          Spent  Free to spend
        books                   500.00         500.00         400.00         100.00
        tutoring                500.00         500.00         400.00         100.00

    In all
      Free to spend                            200.00
      Would go back if all ended today         200.00
      Of that, due to be returned now            0.00
      Expenses not charged to a grant          200.00
      Donations not used for a match             0.00

    """
}

test "a charge beyond what the funder left is refused, with the room that there is" {
  entry = "2026-04-01 charge a g 300.01\n"
  expect mistake_on("2026-04-01", swapped + entry)
    == "line 15: the funder of g disallowed the rest of this expense, which leaves room for only 300.00 more"
}

test "max charges what fits, with a budget or without, and later room doesn't enlarge it" {
  award = budgeted_award(budgets: ["tutoring 6,666.61", "books 3,333.39"])
  entries = """
    2026-01-05 award van
      purpose books
      period 2026-01-01 2026-12-31
      installment 1,000.00
    2026-01-20 receipt reading 10,000.00
    2026-01-20 receipt van 1,000.00
    2026-02-01 expense novels 5,000.00 books charge reading max
    2026-02-02 charge novels van max
    2026-03-01 expense pay 7,000.00 tutoring charge reading max
    2026-04-01 disallow novels reading 200.00

    """
  expect statement_on("2026-05-01", award + entries) == """
    Standing on 2026-05-01

    reading, for tutoring, books: open through 2026-12-31
      Promised                              10,000.00
      Earned                                10,000.00
      Received                              10,000.00
      Spent                                  9,800.00
      Released from restriction              9,800.00
      Free to spend                            200.00
      Would go back if it ended today          200.00
      By purpose                Budget          Limit          Spent  Free to spend
        tutoring              6,666.61       7,333.27       6,333.28         200.00
        books                 3,333.39       3,666.72       3,466.72         200.00
      Together, these purposes may spend only 200.00.

    van, for books: open through 2026-12-31
      Promised                               1,000.00
      Earned                                 1,000.00
      Received                               1,000.00
      Spent                                  1,000.00
      Released from restriction              1,000.00
      Free to spend                              0.00
      Would go back if it ended today            0.00

    In all
      Free to spend                            200.00
      Would go back if all ended today         200.00
      Of that, due to be returned now            0.00
      Expenses not charged to a grant        1,200.00
      Donations not used for a match             0.00

    """
}

test "max leaves out a canceled installment, so another grant can pay the rest" {
  journal = """
    2026-01-01 award g
      purpose books tutoring
      period 2026-01-01 2026-06-30
      installment 1,000
      installment 4,000 opens 2026-05-01
    2026-01-02 receipt g 1,000
    2026-01-01 award h
      purpose books
      period 2026-01-01 2026-06-30
      installment 4,000
    2026-01-02 receipt h 4,000
    2026-02-01 expense a 5,000 books
    2026-03-01 terminate g
    2026-03-02 charge a g max
    2026-03-02 charge a h max

    """
  expect statement_on("2026-08-01", journal) == """
    Standing on 2026-08-01

    g, for books, tutoring: terminated on 2026-03-01
      Promised                               5,000.00
      Earned                                 1,000.00
      Received                               1,000.00
      Spent                                  1,000.00
      Released from restriction              1,000.00
      Free to spend                              0.00
      Due to be returned                         0.00
      Installment 2 (lapsed): 4,000.00 is locked, because
        - the grant was terminated before it opened

    h, for books: ended on 2026-06-30
      Promised                               4,000.00
      Earned                                 4,000.00
      Received                               4,000.00
      Spent                                  4,000.00
      Released from restriction              4,000.00
      Free to spend                              0.00
      Due to be returned                         0.00

    In all
      Free to spend                              0.00
      Would go back if all ended today           0.00
      Of that, due to be returned now            0.00
      Expenses not charged to a grant            0.00
      Donations not used for a match             0.00

    """
}

test "max is refused once only canceled installments have room" {
  journal = """
    2026-01-01 award g
      purpose books
      period 2026-01-01 2026-12-31
      installment 1,000
      installment 4,000 opens 2026-05-01
    2026-02-01 expense a 1,200 books
    2026-03-01 terminate g
    2026-03-02 charge a g max
    2026-03-03 charge a g max

    """
  expect mistake_on("2026-08-01", journal)
    == "line 9: the grant has no room left but in installments that its termination canceled"
}
