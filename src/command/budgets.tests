// An award's budgets, and the table by purpose.
import server/scenarios
import ./helpers { mistake_on, statement_on }
import ./journals { budgeted_award }

with scenarios

test "budgets that are a cent short of what's promised are a mistake at the award's line" {
  journal = """
    2026-01-05 award reading
      purpose tutoring books
      period 2026-01-01 2026-12-31
      budget tutoring 6,000.00
      budget books 3,999.99
      installment 10,000.00

    """
  expect mistake_on("2026-05-01", journal)
    == "line 1: the budgets add up to 9999.99, but 10000.00 is promised"
}

test "the table follows a grant's figures, and its pending rebudgets come last" {
  award = budgeted_award(budgets: ["books 4,000.00", "tutoring 6,000.00"], other_terms: [
    "report midyear 2026-07-31",
    "installment 6,000.00",
    "installment 4,000.00 after midyear",
  ])
  entries = """
    2026-01-20 receipt reading 10,000.00
    2026-02-01 expense pay 1,000.00 tutoring charge reading
    2026-03-01 expense novels 1,500.00 books charge reading
    2026-04-01 request-rebudget reading books travel 900.00
    2026-04-02 request-rebudget reading tutoring books 250.00
    2026-04-03 request-rebudget reading books travel 500.00
    2026-04-04 request-extension reading spending 2027-03-31

    """
  expect statement_on("2026-05-01", award + entries) == """
    Standing on 2026-05-01

    reading, for tutoring, books: open through 2026-12-31
      Promised                              10,000.00
      Earned                                 6,000.00
      Received                              10,000.00
      Spent                                  2,500.00
      Released from restriction              2,500.00
      Free to spend                          3,500.00
      Would go back if it ended today        7,500.00
      In hand, but not yet usable            4,000.00
      By purpose                Budget          Limit          Spent  Free to spend
        tutoring              6,000.00       6,600.00       1,000.00       3,500.00
        books                 4,000.00       4,400.00       1,500.00       2,900.00
      Together, these purposes may spend only 3,500.00.
      Installment 2 (next): 4,000.00 is locked, because
        - the report midyear is due on 2026-07-31
      An extension for spending to 2027-03-31 is requested, but not approved.
      A rebudget of 250.00 from tutoring to books is requested, but not approved.
      A rebudget of 500.00 from books to travel is requested, but not approved.

    In all
      Free to spend                          3,500.00
      Would go back if all ended today       7,500.00
      Of that, due to be returned now            0.00
      Expenses not charged to a grant            0.00
      Donations not used for a match             0.00

    """
}
