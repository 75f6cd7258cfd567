import ./book { Book }
import ./samples { book_of, day, record, spend, standing_on, terms_of }
import ./terms { Installment, Terms }

// The last 400 of the grant waits for a report, though it has been paid.
fn reporting_book() -> Book {
  terms = terms_of([Installment { amount: 600 }, Installment { amount: 400, reports: ["midyear"] }])
  due = Map.of_pairs<Text, Date>([("midyear", day("2026-07-31")), ("final", day("2027-01-31"))])
  var book = book_of(Terms { ..terms, reports: due })
  record(edit book, "2026-01-01", :receipt("reading", 1000))
  book
}

fn take_step(edit book: Book, date: Str, step: Step) {
  record(edit book, date, :report("reading", "midyear", step))
}

test "an installment waits until its report is accepted" {
  var book = reporting_book()
  for (step, status) in [
    (Step.submit, Status.submitted),
    (:reject, :rejected),
    (:submit, :submitted),
  ] {
    take_step(edit book, "2026-08-15", step)
    standing = standing_on(book, "2026-08-15")
    waiting = Outstanding { name: "midyear", due: day("2026-07-31"), status }
    expect standing.spendable == 600 and standing.installments[1].blockers == [:report(waiting)]
  }

  take_step(edit book, "2026-09-01", :accept)
  standing = standing_on(book, "2026-09-01")
  expect standing.spendable == 1000 and standing.reports.map(report => report.name) == ["final"]
  expect book.standing("library", day("2026-09-01")).earned == 600
}

test "a waived report blocks nothing" {
  var book = reporting_book()
  take_step(edit book, "2026-03-01", :waive)
  expect standing_on(book, "2026-03-01").earned == 1000
  expect take_step(edit book, "2026-03-01", each(Step.all)) fails :report_is(:waived)
}

test "a report is decided only after it's submitted" {
  var book = reporting_book()
  expect take_step(edit book, "2026-03-01", each(Step.accept, Step.reject)) fails :report_is(
    :unsent
  )
  expect record(
    edit book,
    "2026-03-01",
    :report("reading", "audit", :submit),
  ) fails :unknown_report("audit")
}

test "a report that's accepted after the end releases the costs that waited for it" {
  var book = reporting_book()
  spend(edit book, "2026-11-01", 900)
  take_step(edit book, "2027-01-10", :submit)
  expect standing_on(book, "2027-01-10").due_back() == 400
  take_step(edit book, "2027-01-20", :accept)
  expect standing_on(book, "2027-01-20").due_back() == 100
}

test "a report is overdue from the day after it's due, unless the funder has it" {
  report = Outstanding {
    name: "midyear",
    due: day("2026-07-31"),
    status: each(Status.unsent, Status.rejected),
  }

  expect not report.is_overdue(day("2026-07-31")) and report.is_overdue(day("2026-08-01"))
  expect not Outstanding { ..report, status: :submitted }.is_overdue(day("2026-08-01"))
}

test "an installment can wait only for a report that the terms list" {
  expect book_of(terms_of([Installment { amount: 1, reports: ["audit"] }])) fails :flawed_terms(
    :unlisted_report("audit")
  )
}
