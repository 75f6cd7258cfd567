import ./book { Book }
import ./samples { book_of, budget_terms, record, spend }
import ./terms { Amount }

test "a charge that breaks several rules is refused for the first of them" {
  var book = book_of(budget_terms(books: 400, tutoring: 600, leeway: 10))
  record(edit book, "2026-02-01", :expense("salary", 650, "tutoring"))
  record(edit book, "2026-02-01", :charge("salary", "reading", none))
  spend(edit book, "2026-02-01", 50)
  record(edit book, "2026-02-01", :disallow("invoice-1", "reading", none))
  record(edit book, "2026-02-01", :reclassify("invoice-1", "travel"))
  record(edit book, "2026-02-01", :expense("novels", 50, "books"))
  record(edit book, "2027-01-01", :expense("late-bus", 50, "travel"))
  record(edit book, "2027-01-01", :expense("late-novels", 50, "books"))

  // Each of these is also beyond all the amounts that refuse those below it.
  expect charge(edit book, "invoice-1", 500) fails :disallowed("reading", 0)
  expect charge(edit book, "late-bus", 500) fails :outside_purpose("travel", _)
  expect charge(edit book, "late-novels", 500) fails :outside_dates(_, _)
  expect charge(edit book, "novels", 500) fails :exceeds_purpose("books", 440)
  expect charge(edit book, "novels", 440) fails :exceeds_grant(350)
  expect charge(edit book, "novels", 350) fails :exceeds_uncharged(50)
}

fn charge(edit book: Book, expense: Text, amount: Amount?) {
  record(edit book, "2027-02-01", :charge(expense, "reading", amount))
}
