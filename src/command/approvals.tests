// Approvals that give no date or amount, after several requests.
import server/scenarios
import ./helpers { mistake_on, statement_on }
import ./journals { even_grant }

with scenarios

test "after requests for two dates, an approval has to give its date" {
  journal = """
    2026-01-01 award g
      purpose books tutoring
      period 2026-01-01 2026-06-30
      installment 1,000
    2026-01-02 receipt g 1,000
    2026-06-01 request-extension g spending 2026-07-31
    2026-06-10 request-extension g spending 2026-12-31
    2026-06-15 approve-extension g spending
    2026-11-01 expense a 900 books charge g

    """
  expect mistake_on("2026-11-02", journal)
    == "line 8: more than one date was requested, so the approval has to give its date"
}

test "after requests for two amounts, an approval has to give its amount" {
  entries = """
    2026-06-01 request-rebudget g books tutoring 100
    2026-06-10 request-rebudget g books tutoring 400
    2026-06-11 request-rebudget g books tutoring 400
    2026-06-15 approve-rebudget g books tutoring

    """
  expect mistake_on("2026-07-01", even_grant() + entries)
    == "line 11: more than one amount was requested, so the approval has to give its amount"
}

test "a decision ends every request before it, and the next one starts afresh" {
  entries = """
    2026-01-01 award h
      purpose after-school k-12 r&d café शिक्षा
      period 2026-01-01 2026-12-31
      installment 1,000
    2026-01-02 receipt h 1,000
    2026-06-01 request-extension g spending 2026-07-31
    2026-06-10 request-extension g spending 2026-12-31
    2026-06-11 request-rebudget g books tutoring 100
    2026-06-12 request-rebudget g books tutoring 400
    2026-06-15 approve-extension g spending 2026-07-31
    2026-06-15 deny-rebudget g books tutoring
    2026-07-01 request-extension g spending 2026-09-30
    2026-07-02 request-extension g spending 2026-09-30
    2026-07-02 request-rebudget g books tutoring 50
    2026-07-10 approve-extension g spending
    2026-07-10 approve-rebudget g books tutoring
    2026-07-20 expense a 250 शिक्षा charge h

    """
  expect statement_on("2026-08-01", even_grant(last_day: "2026-06-30") + entries) == """
    Standing on 2026-08-01

    g, for books, tutoring: open through 2026-09-30
      Promised                               1,000.00
      Earned                                 1,000.00
      Received                               1,000.00
      Spent                                      0.00
      Released from restriction                  0.00
      Free to spend                          1,000.00
      Would go back if it ended today        1,000.00
      By purpose                Budget          Limit          Spent  Free to spend
        books                   450.00         450.00           0.00         450.00
        tutoring                550.00         550.00           0.00         550.00

    h, for after-school, k-12, r&d, café, शिक्षा: open through 2026-12-31
      Promised                               1,000.00
      Earned                                 1,000.00
      Received                               1,000.00
      Spent                                    250.00
      Released from restriction                250.00
      Free to spend                            750.00
      Would go back if it ended today          750.00

    In all
      Free to spend                          1,750.00
      Would go back if all ended today       1,750.00
      Of that, due to be returned now            0.00
      Expenses not charged to a grant            0.00
      Donations not used for a match             0.00

    """
}
