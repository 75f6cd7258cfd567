import ./samples { book_of, day, plain_book, record, terms_of }
import ./terms { Installment, Match, Period }

test "receipts add up, and refunds come off them" {
  var book = plain_book()
  record(edit book, "2026-01-10", :receipt("reading", 600))
  record(edit book, "2026-01-10", :receipt("reading", 0.01))
  record(edit book, "2026-02-01", :refund("reading", 100))
  expect book.grants["reading"].received == 500.01
  expect book.grants["library"].received == 0
  expect record(edit book, "2026-02-01", :refund("reading", 500.02)) fails :refund_exceeds_received(
    500.01
  )
}

test "a grant is awarded once, before anything else is said of it" {
  var book = plain_book()
  terms = terms_of([Installment { amount: 5 }])
  expect record(edit book, "2026-01-10", :award("reading", terms)) fails :duplicate_grant("reading")
  expect record(edit book, "2026-01-10", :receipt("roof", 5)) fails :unknown_grant("roof")
}

test "terms that no grant could run on are refused" {
  var book = Book.new()
  terms = terms_of([Installment { amount: 5 }])
  backwards = Period { first: day("2026-01-02"), last: day("2026-01-01") }
  expect record(edit book, "2026-01-10", :award("roof", Terms {
    ..terms,
    purposes: [],
  })) fails :flawed_terms(:no_purpose)

  expect record(edit book, "2026-01-10", :award("roof", terms_of([]))) fails :flawed_terms(
    :no_installment
  )
  expect record(edit book, "2026-01-10", :award("roof", Terms {
    ..terms,
    period: backwards,
  })) fails :flawed_terms(:ends_before_start)
}

test "a period for gifts can't end before it starts" {
  backwards = Period { first: day("2026-01-02"), last: day("2026-01-01") }
  terms = Terms { ..terms_of([Installment { amount: 5 }]), gift_period: backwards }
  expect book_of(terms) fails :flawed_terms(:gifts_end_before_start)
}

test "entries come in order of date" {
  var book = plain_book()
  expect record(edit book, "2025-11-30", :receipt("reading", 5)) fails Refusal.out_of_order(
    day("2025-12-01")
  )
}

test "amounts that couldn't be added up are refused" {
  var book = plain_book()
  huge = Installment { amount: 90_000_000_000_000_000 }
  expect record(edit book, "2026-01-10", :award("roof", terms_of([huge, huge]))) fails :too_large
  record(edit book, "2026-01-10", :receipt("reading", huge.amount))
  expect record(edit book, "2026-01-10", :receipt("library", huge.amount)) fails :too_large
}

test "match targets that couldn't be added up are refused" {
  var book = plain_book()
  huge = Installment { amount: 1, matching: Match { target: 90_000_000_000_000_000 } }
  expect record(edit book, "2026-01-10", :award("roof", terms_of([huge, huge]))) fails :too_large
}

test "a book can be filled to the last cent, and still gives its figures" {
  var book = plain_book()
  rest = Money.units(Int.max_value()) - 2000
  record(edit book, "2026-01-10", :receipt("reading", rest))
  more = each(
    Event.receipt("library", 0.01),
    Event.expense("stamp", 0.01, "books"),
    Event.donation("penny", 0.01),
  )
  expect record(edit book, "2026-01-10", more) fails :too_large
  expect book.standing("reading", day("2026-01-10")).held_back() == rest - 1000
}
