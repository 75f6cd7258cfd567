// Pro rata shares, and when an installment has lapsed.
import ./book { Book }
import ./samples { book_of, day, raise, record, standing_on, terms_of }
import ./terms { Period, Terms }

// The match closes on 2026-03-31 with this much of its 500 raised. The installment opens in July.
fn book_that_raised(raised: Amount, amount: Amount) -> Book {
  matching = Match { target: 500, is_pro_rata: true }
  terms = terms_of([Installment { amount, opens: day("2026-07-01"), matching }])
  gift_period = Period { first: day("2026-01-01"), last: day("2026-03-31") }
  var book = book_of(Terms { ..terms, gift_period })
  raise(edit book, "2026-02-01", raised)
  book
}

test "a pro rata share earns nothing while another condition blocks it" {
  matching = Match { target: 100, is_pro_rata: true }
  var book = book_of(terms_of([Installment { amount: 200, opens: day("2026-07-01"), matching }]))
  raise(edit book, "2026-02-01", 25)
  expect standing_on(book, "2026-06-30").earned == 0
    and standing_on(book, "2026-07-01").earned == 50
}

test "a share that waits for its opening date is next, and the rest lapses once it's earned" {
  book = book_that_raised(499, 1000)
  expect standing_on(book, "2026-03-31").installments[0].waiting_share == 0
  waiting = standing_on(book, each("2026-04-01", "2026-06-30"))
  expect waiting.installments[0].waiting_share == 998 and waiting.next_installment() == 0
  opened = standing_on(book, "2026-07-01")
  expect opened.earned == 998 and opened.installments[0].has_lapsed()
}

test "a share has to come to a cent, and not be canceled, to keep its installment from lapsing" {
  expect standing_on(book_that_raised(4.99, 1), "2026-04-01").installments[0].has_lapsed()
  var book = book_that_raised(5, 1)
  expect standing_on(book, "2026-04-01").installments[0].waiting_share == 0.01
  record(edit book, "2026-04-01", :terminate("reading"))
  expect standing_on(book, "2026-04-01").installments[0].has_lapsed()
}
