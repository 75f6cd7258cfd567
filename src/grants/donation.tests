import ./book { Book }
import ./samples { book_of, day, plain_book, raise, record, standing_on, terms_of }
import ./terms { Installment, Match, Period, Terms }

// 600 for the first 300 that's raised, and then a dollar for every three, up to 400.
fn matching_terms() -> Terms {
  terms_of([
    Installment { amount: 600, matching: Match { target: 300 } },
    Installment { amount: 400, matching: Match { target: 1200, is_pro_rata: true } },
  ])
}

test "donations fill the installments in order" {
  var book = book_of(matching_terms())
  raise(edit book, "2026-02-01", 299.99)
  short = standing_on(book, "2026-02-01")
  expect short.earned == 0
  expect short.installments.map(each => each.blockers)
    == [[:match_short(0.01, day("2026-12-31"))], [:match_short(1200.01, day("2026-12-31"))]]

  raise(edit book, "2026-02-01", 0.01)
  expect standing_on(book, "2026-02-01").earned == 600
  raise(edit book, "2026-02-01", 200)
  expect standing_on(book, "2026-02-01").earned == 666.66  // A part of a cent isn't earned.
  raise(edit book, "2026-02-01", 5000)
  expect standing_on(book, "2026-02-01").earned == 1000
}

test "a donation counts toward one grant, once" {
  var book = book_of(matching_terms())
  record(edit book, "2026-02-01", :donation("gift", 9000))
  record(edit book, "2026-02-01", :match_gift("gift", "reading"))
  expect record(
    edit book,
    "2026-02-01",
    :match_gift("gift", each("reading", "library")),
  ) fails :already_matched("reading")
  expect record(edit book, "2026-02-01", :donation("gift", 9000)) fails :duplicate_donation("gift")
  expect book.standing("library", day("2026-02-01")).earned == 0
}

test "a reversed donation locks its installment again, and can't be used elsewhere" {
  var book = book_of(matching_terms())
  record(edit book, "2026-02-01", :receipt("reading", 600))
  record(edit book, "2026-02-01", :donation("cheque", 300))
  record(edit book, "2026-02-01", :match_gift("cheque", "reading"))
  expect standing_on(book, "2026-02-01").spendable == 600
  record(edit book, "2026-02-09", :reverse_gift("cheque"))
  expect standing_on(book, "2026-02-09").spendable == 0
  expect record(edit book, "2026-02-09", :match_gift("cheque", "library")) fails :donation_reversed
  expect record(edit book, "2026-02-09", :reverse_gift("cheque")) fails :donation_reversed
}

test "only gifts within the matching period count" {
  period = Period { first: day("2025-12-10"), last: day("2026-03-31") }
  var book = book_of(Terms { ..matching_terms(), gift_period: period })
  expect raise(edit book, "2025-12-09", 100) fails :outside_gift_dates(_, _)
  raise(edit book, "2025-12-10", 100)
  raise(edit book, "2026-03-31", 100)
  expect standing_on(book, "2026-03-31").next_installment() == 0
  expect raise(edit book, "2026-04-01", 100) fails :outside_gift_dates(_, _)

  missed = standing_on(book, "2026-04-01")
  expect missed.installments[0].blockers == [:match_missed(100, period.last)]
  expect missed.next_installment() is none
}

test "a waived match unlocks its installments, and takes no more donations" {
  var book = book_of(matching_terms())
  record(edit book, "2026-02-01", :waive_match("reading"))
  expect standing_on(book, "2026-02-01").earned == 1000
  expect raise(edit book, "2026-02-01", 5) fails :no_match_required
}

test "a donation isn't wasted on a grant that needs no match" {
  var book = plain_book()
  expect raise(edit book, "2026-02-01", 5) fails :no_match_required
  expect record(edit book, "2026-02-01", :match_gift("pledge", "reading")) fails :unknown_donation(
    "pledge"
  )
}

test "a pro rata share earns nothing while another condition blocks it" {
  matching = Match { target: 100, is_pro_rata: true }
  var book = book_of(terms_of([Installment { amount: 200, opens: day("2026-07-01"), matching }]))
  raise(edit book, "2026-02-01", 25)
  expect standing_on(book, "2026-06-30").earned == 0
    and standing_on(book, "2026-07-01").earned == 50
}

// The match closes on 2026-03-31 with this much of its 500 raised. The installment opens in July.
fn book_that_raised(raised: Amount, amount: Amount) -> Book {
  matching = Match { target: 500, is_pro_rata: true }
  terms = terms_of([Installment { amount, opens: day("2026-07-01"), matching }])
  gift_period = Period { first: day("2026-01-01"), last: day("2026-03-31") }
  var book = book_of(Terms { ..terms, gift_period })
  raise(edit book, "2026-02-01", raised)
  book
}

test "a share that waits for its opening date is next, and the rest lapses once it's earned" {
  book = book_that_raised(499, 1000)
  expect standing_on(book, "2026-03-31").installments[0].waiting_share == 0
  waiting = standing_on(book, each("2026-04-01", "2026-06-30"))
  expect waiting.installments[0].waiting_share == 998 and waiting.next_installment() == 0
  opened = standing_on(book, "2026-07-01")
  expect opened.earned == 998 and opened.installments[0].has_lapsed()
}

test "a share has to come to a cent, and not be canceled, to keep its installment from lapsing" {
  expect standing_on(book_that_raised(4.99, 1), "2026-04-01").installments[0].has_lapsed()
  var book = book_that_raised(5, 1)
  expect standing_on(book, "2026-04-01").installments[0].waiting_share == 0.01
  record(edit book, "2026-04-01", :terminate("reading"))
  expect standing_on(book, "2026-04-01").installments[0].has_lapsed()
}
