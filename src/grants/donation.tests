import ./samples { book_of, day, plain_book, raise, record, standing_on, terms_of }
import ./terms { Installment, Match, Period, Terms }

// 600 for the first 300 that's raised, and then a dollar for every three, up to 400.
fn matching_terms() -> Terms {
  terms_of([
    Installment { amount: 600, matching: Match { target: 300 } },
    Installment { amount: 400, matching: Match { target: 1200, is_pro_rata: true } },
  ])
}

test "donations fill the installments in order" {
  var book = book_of(matching_terms())
  raise(edit book, "2026-02-01", 299.99)
  short = standing_on(book, "2026-02-01")
  expect short.earned == 0
  expect short.installments.map(each => each.blockers)
    == [[:match_short(0.01, day("2026-12-31"))], [:match_short(1200.01, day("2026-12-31"))]]

  raise(edit book, "2026-02-01", 0.01)
  expect standing_on(book, "2026-02-01").earned == 600
  raise(edit book, "2026-02-01", 200)
  expect standing_on(book, "2026-02-01").earned == 666.66  // A part of a cent isn't earned.
  raise(edit book, "2026-02-01", 5000)
  expect standing_on(book, "2026-02-01").earned == 1000
}

test "a donation counts toward one grant, once" {
  var book = book_of(matching_terms())
  record(edit book, "2026-02-01", :donation("gift", 9000))
  record(edit book, "2026-02-01", :match_gift("gift", "reading"))
  expect record(
    edit book,
    "2026-02-01",
    :match_gift("gift", each("reading", "library")),
  ) fails :already_matched("reading")
  expect record(edit book, "2026-02-01", :donation("gift", 9000)) fails :duplicate_donation("gift")
  expect book.standing("library", day("2026-02-01")).earned == 0
}

test "a reversed donation locks its installment again, and can't be used elsewhere" {
  var book = book_of(matching_terms())
  record(edit book, "2026-02-01", :receipt("reading", 600))
  record(edit book, "2026-02-01", :donation("cheque", 300))
  record(edit book, "2026-02-01", :match_gift("cheque", "reading"))
  expect standing_on(book, "2026-02-01").spendable == 600
  record(edit book, "2026-02-09", :reverse_gift("cheque"))
  expect standing_on(book, "2026-02-09").spendable == 0
  expect record(edit book, "2026-02-09", :match_gift("cheque", "library")) fails :donation_reversed
  expect record(edit book, "2026-02-09", :reverse_gift("cheque")) fails :donation_reversed
}

test "only gifts within the matching period count" {
  period = Period { first: day("2025-12-10"), last: day("2026-03-31") }
  var book = book_of(Terms { ..matching_terms(), gift_period: period })
  expect raise(edit book, "2025-12-09", 100) fails :outside_gift_dates(_, _)
  raise(edit book, "2025-12-10", 100)
  raise(edit book, "2026-03-31", 100)
  expect standing_on(book, "2026-03-31").next_installment() == 0
  expect raise(edit book, "2026-04-01", 100) fails :outside_gift_dates(_, _)

  missed = standing_on(book, "2026-04-01")
  expect missed.installments[0].blockers == [:match_missed(100, period.last)]
  expect missed.next_installment() is none
}

test "a waived match unlocks its installments, and takes no more donations" {
  var book = book_of(matching_terms())
  record(edit book, "2026-02-01", :waive_match("reading"))
  expect standing_on(book, "2026-02-01").earned == 1000
  expect raise(edit book, "2026-02-01", 5) fails :no_match_required
}

test "a donation isn't wasted on a grant that needs no match" {
  var book = plain_book()
  expect raise(edit book, "2026-02-01", 5) fails :no_match_required
  expect record(edit book, "2026-02-01", :match_gift("pledge", "reading")) fails :unknown_donation(
    "pledge"
  )
}
