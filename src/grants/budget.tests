import ./book { Book }
import ./samples { book_of, budget_terms, record, spend, standing_on }
import ./terms { Amount }

// Records an expense for tutoring, and charges all of it to "reading".
fn pay_tutor(edit book: Book, amount: Amount) {
  name = "payroll-{book.expenses.size}"
  record(edit book, "2026-02-01", :expense(name, amount, "tutoring"))
  record(edit book, "2026-02-01", :charge(name, "reading", none))
}

test "a purpose takes costs up to its budget and leeway, rounded down to a cent" {
  var book = book_of(budget_terms(books: 333.39, tutoring: 666.61, leeway: 10))
  spend(edit book, "2026-02-01", 300)
  expect spend(edit book, "2026-02-01", 66.73) fails :exceeds_purpose("books", 66.72)
  spend(edit book, "2026-02-01", 66.72)
  expect spend(edit book, "2026-02-01", 0.01) fails :exceeds_purpose("books", 0)
}

test "with no leeway, a purpose's limit is its budget" {
  var book = book_of(budget_terms(books: 400, tutoring: 600))
  expect spend(edit book, "2026-02-01", 400.01) fails :exceeds_purpose("books", 400)
  spend(edit book, "2026-02-01", 400)
}

test "leeway doesn't lift the cap on the whole award" {
  var book = book_of(budget_terms(books: 400, tutoring: 600, leeway: 10))
  pay_tutor(edit book, 660)
  expect spend(edit book, "2026-02-01", 340.01) fails :exceeds_grant(340)
  expect spend(edit book, "2026-02-01", 440.01) fails :exceeds_purpose("books", 440)
}

test "a limit is never more than what's promised, even for the largest award" {
  terms = budget_terms(books: 60_000_000_000_000_000, tutoring: 0.01, leeway: 100)
  var book = Book.new()
  record(edit book, "2026-01-01", :award("reading", terms))
  expect standing_on(book, "2026-01-01").by_purpose[0].limit == 60_000_000_000_000_000.01
}

test "a charge that's taken back or disallowed gives its purpose room again" {
  var book = book_of(budget_terms(books: 400, tutoring: 600))
  spend(edit book, "2026-02-01", 400)
  record(edit book, "2026-02-01", :uncharge("invoice-0", "reading", 30))
  record(edit book, "2026-02-01", :disallow("invoice-0", "reading", 20))
  expect spend(edit book, "2026-02-01", 50.01) fails :exceeds_purpose("books", 50)
  expect pay_tutor(edit book, 600.01) fails :exceeds_purpose("tutoring", 600)
}

test "a purpose is free to spend its room, but no more than the grant is" {
  var book = book_of(budget_terms(books: 400, tutoring: 600, leeway: 10))
  record(edit book, "2026-01-10", :receipt("reading", 700))
  spend(edit book, "2026-02-01", 150)
  standing = standing_on(book, "2026-12-31")
  expect standing.do_purposes_compete()
    and standing.by_purpose == [
      Row { purpose: "books", budget: 400, limit: 440, spent: 150, spendable: 290 },
      Row { purpose: "tutoring", budget: 600, limit: 660, spent: 0, spendable: 550 },
    ]
  expect standing_on(book, "2027-01-01").by_purpose.all(row => row.spendable == 0)
}

fn charge_max(edit book: Book, expense: Text) {
  record(edit book, "2026-03-01", :charge_max(expense, "reading"))
}

test "a charge of the most that fits stops at the expense, the purpose's limit or the award" {
  (cost, tutoring, fits) =
    each<(Amount, Amount, Money)>((300, 1, 300), (500, 1, 440), (500, 650, 350))
  var book = book_of(budget_terms(books: 400, tutoring: 600, leeway: 10))
  pay_tutor(edit book, tutoring)
  record(edit book, "2026-02-01", :expense("novels", cost, "books"))
  charge_max(edit book, "novels")
  expect book.expenses["novels"].charged_to("reading") == fits

  record(edit book, "2026-03-01", :uncharge("payroll-0", "reading", none))
  expect book.grants["reading"].spent == fits
}

test "if nothing fits, the refusal says what's in the way" {
  var book = book_of(budget_terms(books: 400, tutoring: 600, leeway: 10))
  record(edit book, "2025-12-31", :expense("early", 500, "books"))
  spend(edit book, "2026-02-01", 440)
  for purpose in ["books", "tutoring", "travel"] {
    record(edit book, "2026-02-01", :expense(purpose, 900, purpose))
  }

  charge_max(edit book, "tutoring")
  expect charge_max(edit book, "invoice-1") fails :fully_charged
  expect charge_max(edit book, "books") fails :exceeds_purpose("books", 0)
  expect charge_max(edit book, "tutoring") fails :exceeds_grant(0)
  expect charge_max(edit book, "travel") fails :outside_purpose("travel", _)
  expect charge_max(edit book, "early") fails :outside_dates(_, _)
  record(edit book, "2026-03-01", :disallow("tutoring", "reading", 5))
  expect charge_max(edit book, "tutoring") fails :disallowed("reading", 0)
}
