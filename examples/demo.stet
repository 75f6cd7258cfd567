// Uses the library directly: a grant is paid in full, but half of it waits for a match.
import time { Date }
import /src/grants/book { Book }
import /src/grants/entry { Entry }
import /src/grants/terms { Installment, Match, Period, Terms }

fn main() {
  today = Date { year: 2026, month: 3, day: 1 }
  terms = Terms {
    purposes: ["books"],
    period: Period { first: today, last: Date { year: 2026, month: 12, day: 31 } },
    installments: [
      Installment { amount: 500 },
      Installment { amount: 500, matching: Match { target: 250 } },
    ],
  }

  var book = Book.new()
  book.record(Entry { date: today, event: :award("reading", terms) })
  book.record(Entry { date: today, event: :receipt("reading", 1000) })
  book.record(Entry { date: today, event: :expense("invoice-1", 120, "books") })
  book.record(Entry { date: today, event: :charge("invoice-1", "reading", none) })

  standing = book.standing("reading", today)
  Console.print("free to spend: {standing.spendable}")     // 380.00
  Console.print("not yet usable: {standing.held_back()}")  // 500.00
  Console.print("would go back: {standing.returnable}")    // 880.00
}
