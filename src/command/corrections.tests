// Correcting a cost's purpose.
import server/scenarios
import ./helpers { mistake_on, statement_on }
import ./journals { budgeted_award }

with scenarios

const large_award = budgeted_award(budgets: ["tutoring 12,000.00", "books 8,000.00"], other_terms: [
  "installment 20,000.00",
])

// A tutor's invoice was entered under books.
const misfiled = large_award + """
  2026-01-20 receipt reading 20,000.00
  2026-03-31 expense pay-q1 3,000.00 tutoring
  2026-03-31 charge pay-q1 reading
  2026-05-02 expense inv-88 4,200.00 books
  2026-05-02 charge inv-88 reading

  """

const correction = "2026-07-10 reclassify inv-88 tutoring\n"

test "a correction moves what's charged to the new purpose's row" {
  expect statement_on("2026-07-10", misfiled + correction) == """
    Standing on 2026-07-10

    reading, for tutoring, books: open through 2026-12-31
      Promised                              20,000.00
      Earned                                20,000.00
      Received                              20,000.00
      Spent                                  7,200.00
      Released from restriction              7,200.00
      Free to spend                         12,800.00
      Would go back if it ended today       12,800.00
      By purpose                Budget          Limit          Spent  Free to spend
        tutoring             12,000.00      13,200.00       7,200.00       6,000.00
        books                 8,000.00       8,800.00           0.00       8,800.00
      Together, these purposes may spend only 12,800.00.

    In all
      Free to spend                         12,800.00
      Would go back if all ended today      12,800.00
      Of that, due to be returned now            0.00
      Expenses not charged to a grant            0.00
      Donations not used for a match             0.00

    """
}

test "a correction leaves the day before it as it was" {
  expect statement_on("2026-07-09", misfiled + correction) == """
    Standing on 2026-07-09

    reading, for tutoring, books: open through 2026-12-31
      Promised                              20,000.00
      Earned                                20,000.00
      Received                              20,000.00
      Spent                                  7,200.00
      Released from restriction              7,200.00
      Free to spend                         12,800.00
      Would go back if it ended today       12,800.00
      By purpose                Budget          Limit          Spent  Free to spend
        tutoring             12,000.00      13,200.00       3,000.00      10,200.00
        books                 8,000.00       8,800.00       4,200.00       4,600.00
      Together, these purposes may spend only 12,800.00.

    In all
      Free to spend                         12,800.00
      Would go back if all ended today      12,800.00
      Of that, due to be returned now            0.00
      Expenses not charged to a grant            0.00
      Donations not used for a match             0.00

    Entries dated after 2026-07-09 are left out.

    """
}

test "a cost can be corrected twice after a grant's end, and then charged by its own date" {
  journal = """
    2026-01-05 award spring
      purpose books
      period 2026-01-01 2026-06-30
      installment 1,000.00
    2026-01-20 receipt spring 1,000.00
    2026-06-15 expense inv-7 300.00 rent
    2026-07-05 reclassify inv-7 travel
    2026-07-10 reclassify inv-7 books
    2026-07-10 charge inv-7 spring

    """
  expect statement_on("2026-07-31", journal) == """
    Standing on 2026-07-31

    spring, for books: ended on 2026-06-30
      Promised                               1,000.00
      Earned                                 1,000.00
      Received                               1,000.00
      Spent                                    300.00
      Released from restriction                300.00
      Free to spend                              0.00
      Due to be returned                       700.00

    In all
      Free to spend                              0.00
      Would go back if all ended today         700.00
      Of that, due to be returned now          700.00
      Expenses not charged to a grant            0.00
      Donations not used for a match             0.00

    """
}

test "a correction moves each grant's share, and a later uncharge comes off the new purpose" {
  entries = """
    2026-01-20 receipt reading 20,000.00
    2026-01-25 award city
      purpose books tutoring
      period 2026-01-01 2026-06-30
      budget books 2,000.00
      budget tutoring 3,000.00
      installment 5,000.00
    2026-02-01 receipt city 5,000.00
    2026-05-02 expense inv-88 4,200.00 books
    2026-05-02 charge inv-88 reading 2,500.00
    2026-05-02 charge inv-88 city 1,200.00
    2026-07-10 reclassify inv-88 tutoring
    2026-07-12 uncharge inv-88 reading 500.50

    """
  expect statement_on("2026-07-31", large_award + entries) == """
    Standing on 2026-07-31

    reading, for tutoring, books: open through 2026-12-31
      Promised                              20,000.00
      Earned                                20,000.00
      Received                              20,000.00
      Spent                                  1,999.50
      Released from restriction              1,999.50
      Free to spend                         18,000.50
      Would go back if it ended today       18,000.50
      By purpose                Budget          Limit          Spent  Free to spend
        tutoring             12,000.00      13,200.00       1,999.50      11,200.50
        books                 8,000.00       8,800.00           0.00       8,800.00
      Together, these purposes may spend only 18,000.50.

    city, for books, tutoring: ended on 2026-06-30
      Promised                               5,000.00
      Earned                                 5,000.00
      Received                               5,000.00
      Spent                                  1,200.00
      Released from restriction              1,200.00
      Free to spend                              0.00
      Due to be returned                     3,800.00
      By purpose                Budget          Limit          Spent  Free to spend
        books                 2,000.00       2,000.00           0.00           0.00
        tutoring              3,000.00       3,000.00       1,200.00           0.00

    In all
      Free to spend                         18,000.50
      Would go back if all ended today      21,800.50
      Of that, due to be returned now        3,800.00
      Expenses not charged to a grant        1,000.50
      Donations not used for a match             0.00

    """
}

test "a mistake in or after a correction prints its line and no figures" {
  (journal, message) = each<(Text, Text)>(
    (
      "{misfiled}{correction}2026-07-11 reclassify inv-89 books\n",
      "line 14: no expense named inv-89 has occurred by this date",
    ),
    (
      "{misfiled}{correction}2026-07-11 reclassify inv-88 tutoring\n",
      "line 14: the expense is already for tutoring",
    ),
    (
      "2026-05-02 expense inv-88 4,200.00 books\n2026-07-10 reclassify inv-88 tutoring,travel\n",
      "line 2: \"tutoring,travel\" can't be a purpose: purposes are parted by spaces",
    ),
    (
      "{misfiled}2026-06-01 disallow inv-88 reading\n{correction}2026-07-11 charge inv-88 reading\n",
      "line 15: the funder of reading disallowed the rest of this expense, which leaves room for only 0.00 more",
    ),
  )
  expect mistake_on("2026-12-31", journal) == message
}
