import ./book { Book }
import ./samples { book_of, budget_terms, record, spend, standing_on }

test "a purpose takes costs up to its budget and leeway, rounded down to a cent" {
  var book = book_of(budget_terms(books: 333.39, tutoring: 666.61, leeway: 10))
  spend(edit book, "2026-02-01", 300)
  expect spend(edit book, "2026-02-01", 66.73) fails :exceeds_purpose("books", 66.72)
  spend(edit book, "2026-02-01", 66.72)
  expect spend(edit book, "2026-02-01", 0.01) fails :exceeds_purpose("books", 0)
}

test "with no leeway, a purpose's limit is its budget" {
  var book = book_of(budget_terms(books: 400, tutoring: 600))
  expect spend(edit book, "2026-02-01", 400.01) fails :exceeds_purpose("books", 400)
  spend(edit book, "2026-02-01", 400)
}

test "leeway doesn't lift the cap on the whole award" {
  var book = book_of(budget_terms(books: 400, tutoring: 600, leeway: 10))
  spend(edit book, "2026-02-01", 660, "tutoring")
  expect spend(edit book, "2026-02-01", 340.01) fails :exceeds_grant(340)
  expect spend(edit book, "2026-02-01", 440.01) fails :exceeds_purpose("books", 440)
}

test "a limit is never more than what's promised, even for the largest award" {
  terms = budget_terms(books: 60_000_000_000_000_000, tutoring: 0.01, leeway: 100)
  var book = Book.new()
  record(edit book, "2026-01-01", :award("reading", terms))
  expect standing_on(book, "2026-01-01").by_purpose[0].limit == 60_000_000_000_000_000.01
}

test "a charge that's taken back or disallowed gives its purpose room again" {
  var book = book_of(budget_terms(books: 400, tutoring: 600))
  spend(edit book, "2026-02-01", 400)
  record(edit book, "2026-02-01", :uncharge("invoice-0", "reading", 30))
  record(edit book, "2026-02-01", :disallow("invoice-0", "reading", 20))
  expect spend(edit book, "2026-02-01", 50.01) fails :exceeds_purpose("books", 50)
  expect spend(edit book, "2026-02-01", 600.01, "tutoring") fails :exceeds_purpose("tutoring", 600)
}

test "a purpose is free to spend its room, but no more than the grant is" {
  var book = book_of(budget_terms(books: 400, tutoring: 600, leeway: 10))
  record(edit book, "2026-01-10", :receipt("reading", 700))
  spend(edit book, "2026-02-01", 150)
  standing = standing_on(book, "2026-12-31")
  expect standing.do_purposes_compete()
    and standing.by_purpose == [
      Row { purpose: "books", budget: 400, limit: 440, spent: 150, spendable: 290 },
      Row { purpose: "tutoring", budget: 600, limit: 660, spent: 0, spendable: 550 },
    ]
  expect standing_on(book, "2027-01-01").by_purpose.all(row => row.spendable == 0)
}
