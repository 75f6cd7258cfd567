// Requests to move budget between purposes, and the funder's decisions on them.
import ./book { Book }
import ./samples { book_of, budget_terms, plain_book, record, spend, standing_on }
import ./terms { Amount }

fn budgeted_book() -> Book { book_of(budget_terms(books: 400, tutoring: 600, leeway: 10)) }

fn request(edit book: Book, from: Text, to: Text, amount: Amount) {
  record(edit book, "2026-03-01", :request_rebudget("reading", from, to, amount))
}

fn deny(edit book: Book, from: Text, to: Text) {
  record(edit book, "2026-03-01", :deny_rebudget("reading", from, to))
}

fn approve(edit book: Book, from: Text, to: Text, amount: Amount?) {
  record(edit book, "2026-03-01", :approve_rebudget("reading", from, to, amount))
}

fn budgets(book: Book) -> List<Text> {
  standing_on(book, "2026-03-01").by_purpose.map(row => "{row.purpose} {row.budget}")
}

test "a requested rebudget reserves nothing, and changes no standing" {
  var book = budgeted_book()
  before = standing_on(book, "2026-03-01")
  request(edit book, "books", "tutoring", 400)
  request(edit book, "books", "travel", 400)
  expect standing_on(book, "2026-03-01") == before
  expect request(edit book, "travel", "books", 1) fails :exceeds_budget("travel", 0)
  spend(edit book, "2026-03-01", 440)
  expect book.pending_rebudgets("reading").size == 2 and book.pending_rebudgets("library") == []
}

test "a rebudget needs a budget to move, and a limit that would still cover what's spent" {
  var book = budgeted_book()
  expect request(edit book, "books", "books", 1) fails :same_purpose
  expect request(edit book, "books", "travel", 400.01) fails :exceeds_budget("books", 400)
  spend(edit book, "2026-02-01", 330)
  expect request(edit book, "books", "travel", 100.01) fails :already_spent("books", 330, 329.98)
  request(edit book, "books", "travel", 100)

  var plain = plain_book()
  expect request(edit plain, "books", "tutoring", 1) fails :no_budget
}

test "pending rebudgets are listed oldest first, and a replacement counts as new" {
  var book = budgeted_book()
  for to in ["a", "b", "c", "d", "e"] { request(edit book, "books", to, 1) }
  deny(edit book, "books", "a")
  request(edit book, "books", "c", 2)
  expect book.pending_rebudgets("reading").map(each => "{each.to} {each.amount}")
    == ["b 1.00", "d 1.00", "e 1.00", "c 2.00"]
}

test "a denial needs a request for just that move, and ends it" {
  var book = budgeted_book()
  request(edit book, "books", "tutoring", 1)
  expect deny(edit book, "tutoring", "books") fails :rebudget_not_requested
  deny(edit book, "books", "tutoring")
  expect deny(edit book, "books", "tutoring") fails :rebudget_not_requested
}

test "a termination drops its own grant's pending rebudgets, and rules out new ones" {
  var book = budgeted_book()
  request(edit book, "books", "tutoring", 1)
  record(edit book, "2026-03-01", :request_rebudget("library", "books", "tutoring", 1))
  record(edit book, "2026-03-01", :terminate("reading"))
  expect book.pending_rebudgets("reading") == [] and book.pending_rebudgets("library").size == 1
  expect request(edit book, "books", "tutoring", 1) fails :terminated(_)
}

test "a funder may approve more than was requested, but only once, and only what there is" {
  var book = budgeted_book()
  expect approve(edit book, "books", "tutoring", 5) fails :rebudget_not_requested
  request(edit book, "books", "tutoring", 100)
  expect approve(edit book, "books", "tutoring", 400.01) fails :exceeds_budget("books", 400)
  approve(edit book, "books", "tutoring", 150)
  expect budgets(book) == ["books 250.00", "tutoring 750.00"]
  expect approve(edit book, "books", "tutoring", none) fails :rebudget_not_requested
}

test "requests for two amounts make only their own move ambiguous" {
  var book = budgeted_book()
  request(edit book, "books", "tutoring", 100)
  request(edit book, "books", "travel", 50)
  request(edit book, "books", "tutoring", 100.01)
  expect approve(edit book, "books", "tutoring", none) fails :ambiguous_amount
  approve(edit book, "books", "travel", none)
  approve(edit book, "books", "tutoring", 100)
  expect budgets(book) == ["books 250.00", "tutoring 700.00", "travel 50.00"]
}

test "two requests can't both move the same money, and the one that's refused stays pending" {
  var book = budgeted_book()
  for to in ["rent", "travel"] { request(edit book, "books", to, 400) }
  approve(edit book, "books", "travel", none)
  expect approve(edit book, "books", "rent", none) fails :exceeds_budget("books", 0)
  expect budgets(book) == ["books 0.00", "tutoring 600.00", "travel 400.00"]
  expect spend(edit book, "2026-03-01", 0.01) fails :exceeds_purpose("books", 0)

  request(edit book, "travel", "books", 400)
  approve(edit book, "travel", "books", none)
  approve(edit book, "books", "rent", none)
  expect book.grants["reading"].purposes == ["books", "tutoring", "travel", "rent"]
}

test "a new purpose covers earlier costs, but only those within the grant's dates" {
  var book = budgeted_book()
  for date in ["2025-12-31", "2026-01-01"] { record(edit book, date, :expense(date, 50, "travel")) }
  request(edit book, "books", "travel", 100)
  approve(edit book, "books", "travel", none)
  record(edit book, "2026-03-01", :charge("2026-01-01", "reading", none))
  expect record(edit book, "2026-03-01", :charge_max("2025-12-31", "reading")) fails :outside_dates(
    _, _,
  )
}
