// Moving budget between purposes.
import server/scenarios
import ./helpers { mistake_on, statement_on }
import ./journals { budgeted_award, budgeted_grant }

with scenarios

test "a requested rebudget raises no limit" {
  entries = """
    2026-02-01 expense novels 4,400.00 books charge reading
    2026-02-10 request-rebudget reading tutoring books 1,000.00
    2026-03-01 expense stamp 0.01 books charge reading

    """
  expect mistake_on("2026-05-01", budgeted_grant() + entries)
    == "line 11: the budget for books has room for only 0.00 more"
}

test "a requested rebudget adds no purpose" {
  entries = """
    2026-02-10 request-rebudget reading books travel 1,000.00
    2026-03-01 expense bus 900.00 travel charge reading max

    """
  expect mistake_on("2026-05-01", budgeted_grant() + entries)
    == "line 10: the grant is for tutoring, books, and not travel"
}

test "a rebudget after the end adds a purpose, whose earlier cost can then be charged" {
  entries = """
    2026-02-01 expense pay 6,000.00 tutoring charge reading
    2026-03-01 expense novels 3,300.00 books charge reading
    2026-04-01 expense bus 900.00 travel
    2026-07-05 request-rebudget reading books travel 1,000.00
    2026-07-05 request-rebudget reading tutoring books 100.00
    2026-07-20 approve-rebudget reading books travel 500.00
    2026-07-20 deny-rebudget reading tutoring books
    2026-07-21 charge bus reading max

    """
  expect statement_on("2026-08-01", budgeted_grant(last_day: "2026-06-30") + entries) == """
    Standing on 2026-08-01

    reading, for tutoring, books, travel: ended on 2026-06-30
      Promised                              10,000.00
      Earned                                10,000.00
      Received                              10,000.00
      Spent                                  9,850.00
      Released from restriction              9,850.00
      Free to spend                              0.00
      Due to be returned                       150.00
      By purpose                Budget          Limit          Spent  Free to spend
        tutoring              6,000.00       6,600.00       6,000.00           0.00
        books                 3,500.00       3,850.00       3,300.00           0.00
        travel                  500.00         550.00         550.00           0.00

    In all
      Free to spend                              0.00
      Would go back if all ended today         150.00
      Of that, due to be returned now          150.00
      Expenses not charged to a grant          350.00
      Donations not used for a match             0.00

    """
}

test "an approval is refused if more was spent since its request" {
  entries = """
    2026-02-10 request-rebudget reading books tutoring 1,000.00
    2026-03-01 expense novels 3,300.01 books charge reading
    2026-04-01 approve-rebudget reading books tutoring

    """
  expect mistake_on("2026-05-01", budgeted_grant() + entries)
    == "line 11: 3300.01 is already spent on books, whose limit would fall to 3300.00"
}

test "a purpose with no budget left stays listed, and a termination drops requests" {
  entries = """
    2026-01-05 award van
      purpose vehicle fuel
      period 2026-01-01 2026-12-31
      budget vehicle 2,500.00
      budget fuel 500.00
      installment 3,000.00
    2026-01-20 receipt reading 10,000.00
    2026-01-20 receipt van 3,000.00
    2026-02-01 request-rebudget reading books tutoring 4,000.00
    2026-02-15 approve-rebudget reading books tutoring
    2026-03-01 expense pay 7,000.00 tutoring charge reading
    2026-03-02 expense diesel 120.00 fuel charge van
    2026-03-10 request-rebudget van vehicle fuel 300.00
    2026-04-01 terminate van

    """
  expect statement_on("2026-05-01", budgeted_award() + entries) == """
    Standing on 2026-05-01

    reading, for tutoring, books: open through 2026-12-31
      Promised                              10,000.00
      Earned                                10,000.00
      Received                              10,000.00
      Spent                                  7,000.00
      Released from restriction              7,000.00
      Free to spend                          3,000.00
      Would go back if it ended today        3,000.00
      By purpose                Budget          Limit          Spent  Free to spend
        tutoring             10,000.00      10,000.00       7,000.00       3,000.00
        books                     0.00           0.00           0.00           0.00

    van, for vehicle, fuel: terminated on 2026-04-01
      Promised                               3,000.00
      Earned                                 3,000.00
      Received                               3,000.00
      Spent                                    120.00
      Released from restriction                120.00
      Free to spend                              0.00
      Due to be returned                     2,880.00
      By purpose                Budget          Limit          Spent  Free to spend
        vehicle               2,500.00       2,500.00           0.00           0.00
        fuel                    500.00         500.00         120.00           0.00

    In all
      Free to spend                          3,000.00
      Would go back if all ended today       5,880.00
      Of that, due to be returned now        2,880.00
      Expenses not charged to a grant            0.00
      Donations not used for a match             0.00

    """
}
