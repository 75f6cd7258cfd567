// An expense's charges and ceilings. Whether a grant has room for a charge is in charges.tests.
import ./entry { Event }
import ./samples { book_with_invoice, record }

test "an expense is recorded once, before it's charged" {
  var book = book_with_invoice("2026-02-01")
  expect record(
    edit book,
    "2026-02-01",
    :expense("invoice", 300, "books"),
  ) fails :duplicate_expense("invoice")
  expect record(edit book, "2026-02-01", :charge("bill", "reading", none)) fails :unknown_expense(
    "bill"
  )
}

test "an expense can be split between grants, but no cent goes to both" {
  var book = book_with_invoice("2026-02-01")
  record(edit book, "2026-02-01", :charge("invoice", "reading", 200))
  expect record(
    edit book,
    "2026-02-01",
    :charge("invoice", "library", 100.01),
  ) fails :exceeds_uncharged(100)
  record(edit book, "2026-02-01", :charge("invoice", "library", none))
  expect record(edit book, "2026-02-01", :charge("invoice", "reading", none)) fails :fully_charged
  expect book.grants["reading"].spent == 200 and book.grants["library"].spent == 100
}

test "a charge that's taken back can go to another grant" {
  var book = book_with_invoice("2026-02-01")
  record(edit book, "2026-02-01", :charge("invoice", "reading", none))
  expect record(edit book, "2026-03-01", :uncharge("invoice", "library", none)) fails :not_charged(
    "library"
  )
  expect record(
    edit book,
    "2026-03-01",
    :uncharge("invoice", "reading", 300.01),
  ) fails :exceeds_charge(300)
  record(edit book, "2026-03-01", :uncharge("invoice", "reading", none))
  record(edit book, "2026-03-01", :charge("invoice", "library", none))
  expect book.grants["reading"].spent == 0 and book.grants["library"].spent == 300
}

test "taking back part of a charge leaves the rest" {
  var book = book_with_invoice("2026-02-01")
  record(edit book, "2026-02-01", :charge("invoice", "reading", none))
  record(edit book, "2026-03-01", :uncharge("invoice", "reading", 120))
  expect book.expenses["invoice"].charged_to("reading") == 180
  record(edit book, "2026-03-01", :uncharge("invoice", "reading", none))
  expect book.grants["reading"].spent == 0 and book.uncharged_expenses() == 300
}

test "a disallowed cost can go to another grant, but not back to the same one" {
  var book = book_with_invoice("2026-02-01")
  record(edit book, "2026-02-01", :charge("invoice", "reading", none))
  record(edit book, "2026-03-01", :disallow("invoice", "reading", 50))
  expect record(edit book, "2026-03-01", :charge("invoice", "reading", 1)) fails :disallowed(
    "reading",
    0,
  )
  record(edit book, "2026-03-01", :charge("invoice", "library", none))
  expect book.grants["reading"].spent == 250 and book.grants["library"].spent == 50
}

test "a charge can be made again up to the latest ceiling, where max stops" {
  var book = book_with_invoice("2026-02-01")
  record(edit book, "2026-02-01", :charge("invoice", "reading", none))
  record(edit book, "2026-03-01", :disallow("invoice", "reading", 50))
  record(edit book, "2026-03-01", :uncharge("invoice", "reading", none))
  record(edit book, "2026-03-01", :charge("invoice", "reading", 100))
  too_much = Event.charge("invoice", "reading", each<Amount?>(150.01, 1000.01, none))
  expect record(edit book, "2026-03-01", too_much) fails :disallowed("reading", 150)

  record(edit book, "2026-04-01", :disallow("invoice", "reading", 10))
  record(edit book, "2026-04-01", :uncharge("invoice", "reading", 40))
  record(edit book, "2026-04-01", :charge_max("invoice", "reading"))
  expect book.grants["reading"].spent == 90
}
