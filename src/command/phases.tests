// A grant's figures before it starts, while it's open and after it ends.
import server/scenarios
import ./helpers { statement_on }
import ./journals { roof }

with scenarios

fn roof_on(date: Str) -> Text { statement_on(date, roof) }

test "a grant is described from before its start until its termination" {
  expect not roof_on("2026-01-04").contains("roof")
  expect roof_on("2026-01-05").contains("roof, for slates: starts on 2026-02-01\n")
  expect roof_on("2026-01-05")
    .contains("(next): 400.00 is locked, because\n    - it opens on 2026-07-01\n")
  expect roof_on("2026-03-01").contains("  The report photos is waiting for the funder.\n")
  expect roof_on("2026-03-31").contains("photos was rejected, and is due on 2026-03-31.\n")
  ended = roof_on("2026-05-01")
  expect ended.contains("roof, for slates: terminated on 2026-05-01\n")
  expect ended.contains("  Spent beyond what is earned              100.00\n")
  expect ended.contains("  Owed by the funder                       600.00\n")
  expect ended.contains(
    "(lapsed): 400.00 is locked, because\n    - the grant was terminated before it opened\n"
  )
}

test "a refund lowers what an ended grant owes, and a grant that hasn't started frees nothing" {
  journal = """
    2026-01-01 award g
      purpose books
      period 2026-01-01 2026-06-30
      installment 1,000
    2026-01-02 receipt g 1,100
    2026-02-01 expense a 700 books charge g
    2026-07-15 refund g 250
    2026-07-01 award h
      purpose rent
      period 2026-09-01 2027-08-31
      installment 500
    2026-07-20 receipt h 500

    """
  expect statement_on("2026-08-01", journal) == """
    Standing on 2026-08-01

    g, for books: ended on 2026-06-30
      Promised                               1,000.00
      Earned                                 1,000.00
      Received                                 850.00
      Spent                                    700.00
      Released from restriction                700.00
      Free to spend                              0.00
      Due to be returned                       150.00

    h, for rent: starts on 2026-09-01
      Promised                                 500.00
      Earned                                   500.00
      Received                                 500.00
      Spent                                      0.00
      Released from restriction                  0.00
      Free to spend                              0.00
      Would go back if it ended today          500.00
      In hand, but not yet usable              500.00

    In all
      Free to spend                              0.00
      Would go back if all ended today         650.00
      Of that, due to be returned now          150.00
      Expenses not charged to a grant            0.00
      Donations not used for a match             0.00

    """
}
