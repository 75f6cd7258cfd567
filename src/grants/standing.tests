import ./book { Book }
import ./samples { book_of, day, plain_book, record, spend, standing_on, terms_of }
import ./terms { Installment }

// Half of the grant opens in July, but the funder pays all of it in advance.
fn prepaid_book() -> Book {
  later = Installment { amount: 500, opens: day("2026-07-01") }
  var book = book_of(terms_of([Installment { amount: 500 }, later]))
  record(edit book, "2025-12-15", :receipt("reading", 1000))
  book
}

test "money in hand can't be spent before the grant starts" {
  standing = standing_on(prepaid_book(), "2025-12-31")
  expect standing.phase == :not_started and standing.spendable == 0 and standing.held_back() == 1000
}

test "money in hand can't be spent before its installment opens" {
  var book = prepaid_book()
  spend(edit book, "2026-02-01", 200)
  before = standing_on(book, "2026-06-30")
  expect (before.promised, before.earned, before.released) == (1000, 500, 200)
  expect (before.spendable, before.held_back(), before.returnable) == (300, 500, 800)
  expect before.next_installment() == 1
  expect before.installments[1].blockers == [:not_open(day("2026-07-01"))]

  after = standing_on(book, "2026-07-01")
  expect after.spendable == 800 and after.next_installment() is none
}

test "costs that run ahead are released when the installment opens" {
  var book = prepaid_book()
  spend(edit book, "2026-02-01", 700)
  before = standing_on(book, "2026-06-30")
  expect (before.released, before.spent_ahead(), before.spendable, before.returnable)
    == (500, 200, 0, 500)
  after = standing_on(book, "2026-07-01")
  expect (after.released, after.spent_ahead(), after.spendable, after.returnable)
    == (700, 0, 300, 300)
}

test "unspent money is due back on the day after the grant ends" {
  var book = prepaid_book()
  spend(edit book, "2026-02-01", 700)
  last_day = standing_on(book, "2026-12-31")
  expect last_day.spendable == 300 and last_day.due_back() == 0
  next_day = standing_on(book, "2027-01-01")
  expect next_day.spendable == 0 and next_day.due_back() == 300

  record(edit book, "2027-01-05", :refund("reading", 300))
  expect standing_on(book, "2027-01-05").due_back() == 0
}

test "the funder owes what's earned, and after the end only what was also spent" {
  var book = plain_book()
  spend(edit book, "2026-02-01", 400)
  open = standing_on(book, "2026-12-31")
  expect (open.receivable, open.spendable, open.returnable) == (1000, 0, 0)
  expect standing_on(book, "9999-12-31").receivable == 400
}

test "an overpayment is never spendable" {
  var book = plain_book()
  record(edit book, "2026-01-10", :receipt("reading", 1200))
  standing = standing_on(book, "2026-01-10")
  expect (standing.spendable, standing.held_back(), standing.returnable) == (1000, 200, 1200)
}

test "a book can't give a standing for a day before its last entry" {
  expect standing_on(prepaid_book(), "2025-12-14") fails :out_of_order(_)
}
