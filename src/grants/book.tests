import ./samples { book_of, day, plain_book, record, terms_of }
import ./terms { Installment, Match, Period }

test "receipts add up, and refunds come off them" {
  var book = plain_book()
  record(edit book, "2026-01-10", :receipt("reading", 600))
  record(edit book, "2026-01-10", :receipt("reading", 0.01))
  record(edit book, "2026-02-01", :refund("reading", 100))
  expect book.grants["reading"].received == 500.01
  expect book.grants["library"].received == 0
  expect record(edit book, "2026-02-01", :refund("reading", 500.02)) fails :refund_exceeds_received(
    500.01
  )
}

test "a grant is awarded once, before anything else is said of it" {
  var book = plain_book()
  terms = terms_of([Installment { amount: 5 }])
  expect record(edit book, "2026-01-10", :award("reading", terms)) fails :duplicate_grant("reading")
  expect record(edit book, "2026-01-10", :receipt("roof", 5)) fails :unknown_grant("roof")
}

test "terms that no grant could run on are refused" {
  var book = Book.new()
  terms = terms_of([Installment { amount: 5 }])
  backwards = Period { first: day("2026-01-02"), last: day("2026-01-01") }
  expect record(edit book, "2026-01-10", :award("roof", Terms {
    ..terms,
    purposes: [],
  })) fails :flawed_terms(:no_purpose)

  expect record(edit book, "2026-01-10", :award("roof", terms_of([]))) fails :flawed_terms(
    :no_installment
  )
  expect record(edit book, "2026-01-10", :award("roof", Terms {
    ..terms,
    period: backwards,
  })) fails :flawed_terms(:ends_before_start)
}

test "entries come in order of date" {
  var book = plain_book()
  expect record(edit book, "2025-11-30", :receipt("reading", 5)) fails Refusal.out_of_order(
    day("2025-12-01")
  )
}

test "amounts that couldn't be added up are refused" {
  var book = plain_book()
  huge = Installment { amount: 90_000_000_000_000_000 }
  expect record(edit book, "2026-01-10", :award("roof", terms_of([huge, huge]))) fails :too_large
  record(edit book, "2026-01-10", :receipt("reading", huge.amount))
  expect record(edit book, "2026-01-10", :receipt("library", huge.amount)) fails :too_large
}

test "match targets that couldn't be added up are refused" {
  var book = plain_book()
  huge = Installment { amount: 1, matching: Match { target: 90_000_000_000_000_000 } }
  expect record(edit book, "2026-01-10", :award("roof", terms_of([huge, huge]))) fails :too_large
}

test "a book can be filled to the last cent, and still gives its figures" {
  var book = plain_book()
  rest = Money.units(Int.max_value()) - 2000
  record(edit book, "2026-01-10", :receipt("reading", rest))
  more = each(
    Event.receipt("library", 0.01),
    Event.expense("stamp", 0.01, "books"),
    Event.donation("penny", 0.01),
  )
  expect record(edit book, "2026-01-10", more) fails :too_large
  expect book.standing("reading", day("2026-01-10")).held_back() == rest - 1000
}

// A plain book with an expense of 300 for books, named "invoice".
fn book_with_invoice(date: Str) -> Book {
  var book = plain_book()
  record(edit book, date, :expense("invoice", 300, "books"))
  book
}

test "an expense can be split between grants, but no cent goes to both" {
  var book = book_with_invoice("2026-02-01")
  record(edit book, "2026-02-01", :charge("invoice", "reading", 200))
  expect record(
    edit book,
    "2026-02-01",
    :charge("invoice", "library", 100.01),
  ) fails :exceeds_uncharged(100)
  record(edit book, "2026-02-01", :charge("invoice", "library", none))
  expect record(edit book, "2026-02-01", :charge("invoice", "reading", none)) fails :fully_charged
  expect book.grants["reading"].spent == 200 and book.grants["library"].spent == 100
}

test "an expense is recorded once, before it's charged" {
  var book = book_with_invoice("2026-02-01")
  expect record(
    edit book,
    "2026-02-01",
    :expense("invoice", 300, "books"),
  ) fails :duplicate_expense("invoice")
  expect record(edit book, "2026-02-01", :charge("bill", "reading", none)) fails :unknown_expense(
    "bill"
  )
}

test "a cost on the first or last day can be charged, even after the grant has ended" {
  var book = book_with_invoice(each("2026-01-01", "2026-12-31"))
  record(edit book, "2027-02-01", :charge("invoice", "reading", none))
  expect book.grants["reading"].spent == 300
}

test "a cost outside the grant's dates can't be charged" {
  var book = book_with_invoice(each("2025-12-31", "2027-01-01"))
  expect record(edit book, "2027-02-01", :charge("invoice", "reading", none)) fails :outside_dates(
    _, _,
  )
}

test "a cost outside the grant's purpose can't be charged" {
  var book = plain_book()
  record(edit book, "2026-02-01", :expense("gala", 300, "catering"))
  expect record(edit book, "2026-02-01", :charge("gala", "reading", none)) fails :outside_purpose(
    "catering",
    _,
  )
}

test "a grant takes costs up to its award" {
  var book = plain_book()
  record(edit book, "2026-02-01", :expense("salary", 1000.01, "tutoring"))
  expect record(edit book, "2026-02-01", :charge("salary", "reading", none)) fails :exceeds_grant(
    1000
  )
  record(edit book, "2026-02-01", :charge("salary", "reading", 1000))
  expect book.expenses["salary"].uncharged == 0.01
}

test "a charge that's taken back can go to another grant" {
  var book = book_with_invoice("2026-02-01")
  record(edit book, "2026-02-01", :charge("invoice", "reading", none))
  expect record(edit book, "2026-03-01", :uncharge("invoice", "library", none)) fails :not_charged(
    "library"
  )
  expect record(
    edit book,
    "2026-03-01",
    :uncharge("invoice", "reading", 300.01),
  ) fails :exceeds_charge(300)
  record(edit book, "2026-03-01", :uncharge("invoice", "reading", none))
  record(edit book, "2026-03-01", :charge("invoice", "library", none))
  expect book.grants["reading"].spent == 0 and book.grants["library"].spent == 300
}

test "taking back part of a charge leaves the rest" {
  var book = book_with_invoice("2026-02-01")
  record(edit book, "2026-02-01", :charge("invoice", "reading", none))
  record(edit book, "2026-03-01", :uncharge("invoice", "reading", 120))
  expect book.expenses["invoice"].charged_to("reading") == 180
  record(edit book, "2026-03-01", :uncharge("invoice", "reading", none))
  expect book.grants["reading"].spent == 0 and book.uncharged_expenses() == 300
}

test "a disallowed cost can go to another grant, but not back to the same one" {
  var book = book_with_invoice("2026-02-01")
  record(edit book, "2026-02-01", :charge("invoice", "reading", none))
  record(edit book, "2026-03-01", :disallow("invoice", "reading", 50))
  expect record(edit book, "2026-03-01", :charge("invoice", "reading", 1)) fails :disallowed(
    "reading",
    0,
  )
  record(edit book, "2026-03-01", :charge("invoice", "library", none))
  expect book.grants["reading"].spent == 250 and book.grants["library"].spent == 50
}

test "a charge can be made again up to the latest ceiling, where max stops" {
  var book = book_with_invoice("2026-02-01")
  record(edit book, "2026-02-01", :charge("invoice", "reading", none))
  record(edit book, "2026-03-01", :disallow("invoice", "reading", 50))
  record(edit book, "2026-03-01", :uncharge("invoice", "reading", none))
  record(edit book, "2026-03-01", :charge("invoice", "reading", 100))
  too_much = Event.charge("invoice", "reading", each<Amount?>(150.01, 1000.01, none))
  expect record(edit book, "2026-03-01", too_much) fails :disallowed("reading", 150)

  record(edit book, "2026-04-01", :disallow("invoice", "reading", 10))
  record(edit book, "2026-04-01", :uncharge("invoice", "reading", 40))
  record(edit book, "2026-04-01", :charge_max("invoice", "reading"))
  expect book.grants["reading"].spent == 90
}

test "a period for gifts can't end before it starts" {
  backwards = Period { first: day("2026-01-02"), last: day("2026-01-01") }
  terms = Terms { ..terms_of([Installment { amount: 5 }]), gift_period: backwards }
  expect book_of(terms) fails :flawed_terms(:gifts_end_before_start)
}
