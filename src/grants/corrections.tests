// Correcting a cost's purpose, which changes both the expense and the grants that pay for it.
import ./book { Book }
import ./entry { Event }
import ./samples { book_of, budget_terms, day, plain_book, record, spend }
import ./terms { Money }

fn reclassify(edit book: Book, expense: Text, purpose: Text) {
  record(edit book, "2027-02-01", :reclassify(expense, purpose))
}

// What a budgeted grant has spent on each of its purposes, of which books is the first.
fn spending(book: Book, grant: Str) -> List<Money> {
  book.standing(grant, day("2027-02-01")).by_purpose.map(row => row.spent)
}

// Two grants with limits of 440 for books and 660 for tutoring. Of an "invoice" of 500 for
// tutoring, 300 is charged to "reading" and 150 to "library".
fn book_with_split_invoice() -> Book {
  var book = book_of(budget_terms(books: 400, tutoring: 600, leeway: 10))
  record(edit book, "2026-02-01", :expense("invoice", 500, "tutoring"))
  record(edit book, "2026-02-01", :charge("invoice", "reading", 300))
  record(edit book, "2026-02-01", :charge("invoice", "library", 150))
  book
}

test "a correction moves each grant's share to the new purpose, and can be undone" {
  var book = book_with_split_invoice()
  reclassify(edit book, "invoice", "books")
  expect spending(book, "reading") == [300, 0] and spending(book, "library") == [150, 0]
  expect book.uncharged_expenses() == 50
  reclassify(edit book, "invoice", "tutoring")
  expect spending(book, "reading") == [0, 300] and spending(book, "library") == [0, 150]
}

test "a correction needs a known expense, and a purpose that it doesn't have" {
  var book = book_with_split_invoice()
  expect reclassify(edit book, "bill", "books") fails :unknown_expense("bill")
  expect reclassify(edit book, "invoice", "tutoring") fails :already_classified("tutoring")
}

test "charges after a correction go by the new purpose, and by the expense's own date" {
  var book = plain_book()
  record(edit book, "2026-02-01", :expense("novels", 5, "rent"))
  record(edit book, "2026-02-01", :expense("gala", 7, "books"))
  reclassify(edit book, "novels", "books")
  reclassify(edit book, "gala", "catering")
  record(edit book, "2027-02-01", :charge("novels", "reading", none))
  expect record(edit book, "2027-02-01", :charge("gala", "reading", none)) fails :outside_purpose(
    "catering",
    _,
  )
}

test "a grant that's terminated, and has spent its whole award, keeps a corrected charge" {
  var book = book_of(budget_terms(books: 500, tutoring: 500, leeway: 100))
  spend(edit book, "2026-02-01", 1000)
  record(edit book, "2026-03-01", :terminate("reading"))
  reclassify(edit book, "invoice-0", "tutoring")
  expect spending(book, "reading") == [0, 1000]
}

test "what's left of a disallowed charge moves, and the disallowance stands" {
  var book = book_with_split_invoice()
  record(edit book, "2026-03-01", :disallow("invoice", "reading", 100))
  reclassify(edit book, "invoice", "books")
  expect spending(book, "reading") == [200, 0]
  expect record(edit book, "2027-02-01", :charge("invoice", "reading", 1)) fails :disallowed(
    "reading",
    0,
  )
}

test "a cost can't be corrected to a purpose that a grant isn't for, while that grant pays for it" {
  var book = if each(true, false) { plain_book() } else { book_of(budget_terms(400, 600)) }
  spend(edit book, "2026-02-01", 300)
  expect reclassify(edit book, "invoice-0", "rent") fails :charge_outside_purpose("reading", "rent")
  record(
    edit book,
    "2026-03-01",
    each(
      Event.uncharge("invoice-0", "reading", none),
      Event.disallow("invoice-0", "reading", none),
    ),
  )
  reclassify(edit book, "invoice-0", "rent")
}

test "if one grant's limit is a cent short, no grant's share moves until that cent is uncharged" {
  var book = book_with_split_invoice()
  record(edit book, "2026-03-01", :expense("novels", 290.01, "books"))
  record(edit book, "2026-03-01", :charge("novels", "library", none))
  expect reclassify(edit book, "invoice", "books") fails :charge_exceeds_purpose(
    "library",
    "books",
    0.01,
  )
  expect spending(book, "reading") == [0, 300] and book.expenses["invoice"].purpose == "tutoring"

  record(edit book, "2026-03-01", :uncharge("invoice", "library", 0.01))
  reclassify(edit book, "invoice", "books")
  expect spending(book, "reading") == [300, 0] and spending(book, "library") == [440, 0]
}

test "a charge can move to a purpose that a rebudget adds, but only once that's approved" {
  var book = book_of(budget_terms(books: 400, tutoring: 600))
  spend(edit book, "2026-02-01", 300)
  record(edit book, "2026-03-01", :request_rebudget("reading", "tutoring", "rent", 300))
  expect reclassify(edit book, "invoice-0", "rent") fails :charge_outside_purpose("reading", "rent")
  record(edit book, "2026-04-01", :approve_rebudget("reading", "tutoring", "rent", none))
  reclassify(edit book, "invoice-0", "rent")
  expect spending(book, "reading") == [0, 0, 300]
}
