// Whether a charge fits, and how much `max` takes. How a purpose's limit is set is in budget.tests.
import ./book { Book }
import ./samples {
  book_of, book_with_invoice, budget_terms, day, plain_book, record, spend, terms_of,
}
import ./terms { Installment, Match }

fn charge(edit book: Book, expense: Text, amount: Amount?) {
  record(edit book, "2027-02-01", :charge(expense, "reading", amount))
}

fn charge_max(edit book: Book, expense: Text) {
  record(edit book, "2026-03-01", :charge_max(expense, "reading"))
}

// Of 1,000, a termination cancels 400. Another 100 opened on its last day, and 200 missed a match.
fn book_with_canceled_installment() -> Book {
  var book = book_of(terms_of([
    Installment { amount: 300 },
    Installment { amount: 400, opens: day("2026-07-01") },
    Installment { amount: 100, opens: day("2026-06-30") },
    Installment { amount: 200, matching: Match { target: 50 } },
  ]))
  record(edit book, "2026-02-01", :expense("salary", 2000, "tutoring"))
  record(edit book, "2026-06-30", :terminate("reading"))
  book
}

test "a cost on the first or last day can be charged, even after the grant has ended" {
  var book = book_with_invoice(each("2026-01-01", "2026-12-31"))
  record(edit book, "2027-02-01", :charge("invoice", "reading", none))
  expect book.grants["reading"].spent == 300
}

test "a cost outside the grant's dates can't be charged" {
  var book = book_with_invoice(each("2025-12-31", "2027-01-01"))
  expect record(edit book, "2027-02-01", :charge("invoice", "reading", none)) fails :outside_dates(
    _, _,
  )
}

test "a cost outside the grant's purpose can't be charged" {
  var book = plain_book()
  record(edit book, "2026-02-01", :expense("gala", 300, "catering"))
  expect record(edit book, "2026-02-01", :charge("gala", "reading", none)) fails :outside_purpose(
    "catering",
    _,
  )
}

test "a grant takes costs up to its award" {
  var book = plain_book()
  record(edit book, "2026-02-01", :expense("salary", 1000.01, "tutoring"))
  expect record(edit book, "2026-02-01", :charge("salary", "reading", none)) fails :exceeds_grant(
    1000
  )
  record(edit book, "2026-02-01", :charge("salary", "reading", 1000))
  expect book.expenses["salary"].uncharged == 0.01
}

test "a charge that breaks several rules is refused for the first of them" {
  var book = book_of(budget_terms(books: 400, tutoring: 600, leeway: 10))
  record(edit book, "2026-02-01", :expense("salary", 650, "tutoring"))
  record(edit book, "2026-02-01", :charge("salary", "reading", none))
  spend(edit book, "2026-02-01", 50)
  record(edit book, "2026-02-01", :disallow("invoice-1", "reading", none))
  record(edit book, "2026-02-01", :reclassify("invoice-1", "travel"))
  record(edit book, "2026-02-01", :expense("novels", 50, "books"))
  record(edit book, "2027-01-01", :expense("late-bus", 50, "travel"))
  record(edit book, "2027-01-01", :expense("late-novels", 50, "books"))

  // Each of these is also beyond all the amounts that refuse those below it.
  expect charge(edit book, "invoice-1", 500) fails :disallowed("reading", 0)
  expect charge(edit book, "late-bus", 500) fails :outside_purpose("travel", _)
  expect charge(edit book, "late-novels", 500) fails :outside_dates(_, _)
  expect charge(edit book, "novels", 500) fails :exceeds_purpose("books", 440)
  expect charge(edit book, "novels", 440) fails :exceeds_grant(350)
  expect charge(edit book, "novels", 350) fails :exceeds_uncharged(50)
}

test "max stops at the expense, the purpose's limit or the award" {
  (cost, tutoring, fits) =
    each<(Amount, Amount, Money)>((300, 1, 300), (500, 1, 440), (500, 650, 350))
  var book = book_of(budget_terms(books: 400, tutoring: 600, leeway: 10))
  spend(edit book, "2026-02-01", tutoring, "tutoring")
  record(edit book, "2026-02-01", :expense("novels", cost, "books"))
  charge_max(edit book, "novels")
  expect book.expenses["novels"].charged_to("reading") == fits

  record(edit book, "2026-03-01", :uncharge("invoice-0", "reading", none))
  expect book.grants["reading"].spent == fits
}

test "if max finds that nothing fits, the refusal says what's in the way" {
  var book = book_of(budget_terms(books: 400, tutoring: 600, leeway: 10))
  record(edit book, "2025-12-31", :expense("early", 500, "books"))
  spend(edit book, "2026-02-01", 440)
  for purpose in ["books", "tutoring", "travel"] {
    record(edit book, "2026-02-01", :expense(purpose, 900, purpose))
  }

  charge_max(edit book, "tutoring")
  expect charge_max(edit book, "invoice-1") fails :fully_charged
  expect charge_max(edit book, "books") fails :exceeds_purpose("books", 0)
  expect charge_max(edit book, "tutoring") fails :exceeds_grant(0)
  expect charge_max(edit book, "travel") fails :outside_purpose("travel", _)
  expect charge_max(edit book, "early") fails :outside_dates(_, _)
  record(edit book, "2026-03-01", :disallow("tutoring", "reading", 5))
  expect charge_max(edit book, "tutoring") fails :disallowed("reading", 0)
}

test "max leaves out a canceled installment, but not one that missed its match" {
  var book = book_with_canceled_installment()
  record(edit book, "2026-08-01", :charge_max("salary", "reading"))
  expect book.grants["reading"].spent == 600
}

test "a charge with an amount may still reach a canceled installment, and max is then refused" {
  var book = book_with_canceled_installment()
  record(edit book, "2026-08-01", :charge("salary", "reading", each<Amount>(600, 999.99)))
  expect record(edit book, "2026-08-01", :charge_max("salary", "reading")) fails :rest_canceled
}
