import ./book { Book }
import ./entry { Event }
import ./samples { book_of, day, plain_book, raise, record, spend, standing_on, terms_of }
import ./terms { Installment, Match, Period, Terms }

fn request(edit book: Book, deadline: Deadline, until: Str) {
  record(edit book, "2026-12-01", :request_extension("reading", deadline, day(until)))
}

// The grant has been paid, and the charity has asked to go on spending until the end of March.
fn waiting_book() -> Book {
  var book = plain_book()
  record(edit book, "2026-01-01", :receipt("reading", 1000))
  request(edit book, :spending, "2027-03-31")
  book
}

fn match_terms() -> Terms {
  terms_of([Installment { amount: 500, matching: Match { target: 500 } }])
}

test "a requested extension changes nothing until it's approved" {
  var book = waiting_book()
  expect book.pending_extensions("reading") == [(:spending, day("2027-03-31"))]
  expect standing_on(book, "2027-01-10").due_back() == 1000
  record(edit book, "2027-01-10", :expense("january", 100, "books"))
  expect record(edit book, "2027-01-10", :charge("january", "reading", none)) fails :outside_dates(
    _, _,
  )

  record(edit book, "2027-01-20", :approve_extension("reading", :spending, none))
  record(edit book, "2027-01-20", :charge("january", "reading", none))
  expect standing_on(book, "2027-03-31").spendable == 900
  expect standing_on(book, "2027-04-01").due_back() == 900
  expect book.pending_extensions("reading").is_empty()
}

test "a denied extension can't be approved without a new request" {
  var book = waiting_book()
  record(edit book, "2026-12-10", :deny_extension("reading", :spending))
  expect standing_on(book, "2027-01-01").due_back() == 1000
  expect record(
    edit book,
    "2026-12-11",
    :approve_extension("reading", :spending, none),
  ) fails :extension_not_requested
  expect record(
    edit book,
    "2026-12-11",
    :deny_extension("reading", :spending),
  ) fails :extension_not_requested
}

test "the funder may approve another date than the one requested" {
  var book = waiting_book()
  expect record(
    edit book,
    "2026-12-10",
    :approve_extension("reading", :spending, day("2026-12-31")),
  ) fails :not_later(_)
  record(edit book, "2026-12-10", :approve_extension("reading", :spending, day("2027-01-31")))
  expect standing_on(book, "2026-12-10").period.last == day("2027-01-31")
}

test "a request for an extension has to be for a later date, and replaces the one before" {
  var book = waiting_book()
  expect request(edit book, :spending, "2026-12-31") fails :not_later(_)
  expect request(edit book, :gifts, "2027-06-30") fails :no_match_required
  request(edit book, :spending, "2027-02-28")
  expect book.pending_extensions("reading") == [(:spending, day("2027-02-28"))]
}

test "going back to the first date doesn't make a bare approval clear, and one with a date is" {
  var book = waiting_book()
  for until in ["2027-06-30", "2027-03-31"] { request(edit book, :spending, until) }
  bare = Event.approve_extension("reading", :spending, none)
  expect record(edit book, "2026-12-10", bare) fails :ambiguous_date
  record(edit book, "2026-12-10", :approve_extension("reading", :spending, day("2027-01-31")))
  expect standing_on(book, "2026-12-10").period.last == day("2027-01-31")
  expect record(edit book, "2026-12-10", bare) fails :extension_not_requested
}

test "more time to spend isn't more time to raise the match" {
  has_own_dates = each(false, true)
  gift_period: Period? = if has_own_dates { match_terms().period } else { none }
  var book = book_of(Terms { ..match_terms(), gift_period })
  request(edit book, :spending, "2027-03-31")
  record(edit book, "2026-12-10", :approve_extension("reading", :spending, none))
  expect standing_on(book, "2027-01-01").installments[0].blockers
    == [:match_missed(500, day("2026-12-31"))]
}

test "more time to raise the match isn't more time to spend" {
  var book = book_of(match_terms())
  request(edit book, :gifts, "2027-03-31")
  expect raise(edit book, "2027-01-05", 500) fails :outside_gift_dates(_, _)
  record(edit book, "2027-01-10", :approve_extension("reading", :gifts, none))
  raise(edit book, "2027-01-10", 500)
  expect standing_on(book, "2027-01-10").earned == 500
  expect spend(edit book, "2027-01-10", 1) fails :outside_dates(_, _)
}

test "a funder may extend both deadlines to one day, with spending first" {
  var book = book_of(match_terms())
  for deadline in [Deadline.spending, :gifts] { request(edit book, deadline, "2027-03-31") }
  record(edit book, "2026-12-10", :approve_extension("reading", :spending, none))
  record(edit book, "2026-12-15", :approve_extension("reading", :gifts, none))
  expect book.pending_extensions("reading").is_empty()
  expect standing_on(book, "2027-03-31").installments[0].blockers
    == [:match_short(500, day("2027-03-31"))]
}

test "an extension has to go beyond its own deadline, wherever the other one is" {
  (first, second) = each((Deadline.spending, Deadline.gifts), (Deadline.gifts, Deadline.spending))
  var book = book_of(match_terms())
  expect request(edit book, second, "2026-12-31") fails :not_later(_)
  for deadline in Deadline.all { request(edit book, deadline, "2027-03-31") }
  record(edit book, "2026-12-01", :approve_extension("reading", first, none))
  expect request(edit book, first, "2027-03-31") fails :not_later(_)

  no_later = Event.approve_extension("reading", second, day("2026-12-31"))
  expect record(edit book, "2026-12-01", no_later) fails Refusal.not_later(day("2026-12-31"))
  record(edit book, "2026-12-01", :approve_extension("reading", second, day("2027-01-01")))
  expect request(edit book, second, "2027-01-01") fails Refusal.not_later(day("2027-01-01"))
}

test "on termination, what would have gone back is due" {
  later = Installment { amount: 400, opens: day("2026-07-01") }
  var book = book_of(terms_of([Installment { amount: 600 }, later]))
  record(edit book, "2026-01-01", :receipt("reading", 1000))
  spend(edit book, "2026-02-01", 700)
  expect standing_on(book, "2026-06-30").returnable == 400

  record(edit book, "2026-06-30", :terminate("reading"))
  standing = standing_on(book, each("2026-06-30", "2026-07-01"))
  expect (standing.due_back(), standing.spendable, standing.earned) == (400, 0, 600)
  expect standing.installments[1].blockers == [:canceled] and standing.next_installment() is none
}

test "costs and gifts count up to the day of termination" {
  var book = book_of(Terms { ..match_terms(), gift_period: match_terms().period })
  record(edit book, "2026-06-30", :terminate("reading"))
  spend(edit book, "2026-06-30", 10)
  raise(edit book, "2026-06-30", 10)
  expect spend(edit book, "2026-07-01", 10) fails :outside_dates(_, _)
  expect raise(edit book, "2026-07-01", 10) fails :outside_gift_dates(_, _)
}

test "a terminated grant can't be extended" {
  var book = waiting_book()
  record(edit book, "2026-12-01", :terminate("reading"))
  expect book.pending_extensions("reading").is_empty()
  expect request(edit book, :spending, "2027-03-31") fails :terminated(_)
  expect record(edit book, "2026-12-01", :terminate("reading")) fails :terminated(_)
}

test "terminating a grant that has ended doesn't lengthen it" {
  var book = plain_book()
  record(edit book, "2027-02-01", :terminate("reading"))
  expect spend(edit book, "2027-02-01", 10) fails :outside_dates(_, _)
}
