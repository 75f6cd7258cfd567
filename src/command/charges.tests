// Charges, `max` and disallowances.
import server/scenarios
import ./helpers { mistake_on }

with scenarios

test "a charge beyond its ceiling is told so, though its purpose has less room" {
  journal = """
    2026-01-01 award g
      purpose books rent
      period 2026-01-01 2026-12-31
      budget books 500
      budget rent 500
      installment 1,000
    2026-02-01 expense a 500 books charge g
    2026-03-01 disallow a g 100
    2026-03-02 uncharge a g
    2026-03-03 expense b 450 books charge g
    2026-03-04 charge a g

    """
  expect mistake_on("2026-08-01", journal)
    == "line 11: the funder of g disallowed the rest of this expense, which leaves room for only 400.00 more"
}

test "a charge beyond its purpose's limit is told so, though the award has less room" {
  journal = """
    2026-01-01 award g
      purpose books rent
      period 2026-01-01 2026-12-31
      budget books 400
      budget rent 600
      leeway 10%
      installment 1,000
    2026-02-01 expense a 660 rent charge g
    2026-02-02 expense b 450 books charge g

    """
  expect mistake_on("2026-08-01", journal)
    == "line 9: the budget for books has room for only 440.00 more"
}

test "max is refused once only canceled installments have room" {
  journal = """
    2026-01-01 award g
      purpose books
      period 2026-01-01 2026-12-31
      installment 1,000
      installment 4,000 opens 2026-05-01
    2026-02-01 expense a 1,200 books
    2026-03-01 terminate g
    2026-03-02 charge a g max
    2026-03-03 charge a g max

    """
  expect mistake_on("2026-08-01", journal)
    == "line 9: the grant has no room left but in installments that its termination canceled"
}
