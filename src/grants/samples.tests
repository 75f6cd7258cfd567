// Helpers that the library's tests share.
import time { Date }
import ./book { Book }
import ./entry { Entry, Event }
import ./standing { Standing }
import ./terms { Amount, Installment, Percent, Period, Terms }

pub fn day(text: Str) -> Date { Date.parse(text) else panic("a test's dates are valid") }

// Terms that pay for books and tutoring throughout 2026.
pub fn terms_of(installments: [Installment]) -> Terms {
  Terms {
    purposes: ["books", "tutoring"],
    period: Period { first: day("2026-01-01"), last: day("2026-12-31") },
    installments: copy installments,
  }
}

// The same, with a budget for each purpose and one installment that pays for both.
pub fn budget_terms(books: Amount, tutoring: Amount, leeway: Percent? = none) -> Terms {
  budgets = Map.of_pairs<Text, Amount>([("tutoring", tutoring), ("books", books)])
  Terms { ..terms_of([Installment { amount: books + tutoring }]), budgets, leeway }
}

pub fn record(edit book: Book, date: Str, event: Event) {
  book.record(Entry { date: day(date), event })
}

// A book in which the grants "reading" and "library" were both awarded on these terms.
pub fn book_of(terms: Terms) -> Book {
  var book = Book.new()
  for name in ["reading", "library"] { record(edit book, "2025-12-01", :award(name, terms)) }
  book
}

// The same, where each grant is for 1,000 with no conditions.
pub fn plain_book() -> Book { book_of(terms_of([Installment { amount: 1000 }])) }

// A plain book with an expense of 300 for books, named "invoice".
pub fn book_with_invoice(date: Str) -> Book {
  var book = plain_book()
  record(edit book, date, :expense("invoice", 300, "books"))
  book
}

// Records an expense, and charges all of it to "reading". The book's first is named "invoice-0".
pub fn spend(edit book: Book, date: Str, amount: Amount, purpose: Str = "books") {
  name = "invoice-{book.expenses.size}"
  record(edit book, date, :expense(name, amount, purpose))
  record(edit book, date, :charge(name, "reading", none))
}

pub fn standing_on(book: Book, date: Str) -> Standing { book.standing("reading", day(date)) }

// Records a donation, and matches it to "reading".
pub fn raise(edit book: Book, date: Str, amount: Amount) {
  name = "gift-{book.donations.size}"
  record(edit book, date, :donation(name, amount))
  record(edit book, date, :match_gift(name, "reading"))
}
