import ./book { Book }
import ./samples { book_of, budget_terms, plain_book, record, spend, standing_on }

fn budgeted_book() -> Book { book_of(budget_terms(books: 400, tutoring: 600, leeway: 10)) }

fn request(edit book: Book, from: Text, to: Text, amount: Amount) {
  record(edit book, "2026-03-01", :request_rebudget("reading", from, to, amount))
}

fn deny(edit book: Book, from: Text, to: Text) {
  record(edit book, "2026-03-01", :deny_rebudget("reading", from, to))
}

test "a request reserves nothing, and changes no standing" {
  var book = budgeted_book()
  before = standing_on(book, "2026-03-01")
  request(edit book, "books", "tutoring", 400)
  request(edit book, "books", "travel", 400)
  expect standing_on(book, "2026-03-01") == before
  expect request(edit book, "travel", "books", 1) fails :exceeds_budget("travel", 0)
  spend(edit book, "2026-03-01", 440)
  expect book.pending_rebudgets("reading").size == 2 and book.pending_rebudgets("library") == []
}

test "a request needs a budget to move, and a limit that would still cover what's spent" {
  var book = budgeted_book()
  expect request(edit book, "books", "books", 1) fails :same_purpose
  expect request(edit book, "books", "travel", 400.01) fails :exceeds_budget("books", 400)
  spend(edit book, "2026-02-01", 330)
  expect request(edit book, "books", "travel", 100.01) fails :already_spent("books", 330, 329.98)
  request(edit book, "books", "travel", 100)

  var plain = plain_book()
  expect request(edit plain, "books", "tutoring", 1) fails :no_budget
}

test "requests are listed oldest first, and a replacement counts as new" {
  var book = budgeted_book()
  for to in ["a", "b", "c", "d", "e"] { request(edit book, "books", to, 1) }
  deny(edit book, "books", "a")
  request(edit book, "books", "c", 2)
  expect book.pending_rebudgets("reading").map(each => "{each.to} {each.amount}")
    == ["b 1.00", "d 1.00", "e 1.00", "c 2.00"]
}

test "a denial needs a request for just that move, and ends it" {
  var book = budgeted_book()
  request(edit book, "books", "tutoring", 1)
  expect deny(edit book, "tutoring", "books") fails :rebudget_not_requested
  deny(edit book, "books", "tutoring")
  expect deny(edit book, "books", "tutoring") fails :rebudget_not_requested
}

test "a termination drops its own grant's requests, and rules out new ones" {
  var book = budgeted_book()
  request(edit book, "books", "tutoring", 1)
  record(edit book, "2026-03-01", :request_rebudget("library", "books", "tutoring", 1))
  record(edit book, "2026-03-01", :terminate("reading"))
  expect book.pending_rebudgets("reading") == [] and book.pending_rebudgets("library").size == 1
  expect request(edit book, "books", "tutoring", 1) fails :terminated(_)
}
