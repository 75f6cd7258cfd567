// Rules that compare a grant's standing before and after an entry. Nothing calls this code.
import time { Date }
import ./book { Book }
import ./entry { Entry }
import ./installments { Progress }
import ./standing { Standing }
import ./terms { Amount, Deadline }

// A request for an extension makes no difference to any grant's standing, on any later day.
pub fn a_request_changes_no_standing(
  edit book: Book,
  date: Date,
  asking: Text,
  deadline: Deadline,
  until: Date,
  grant: Text,
  today: Date,
) -> Bool {
  claim if succeeds { result }

  before = book.standing(grant, today)
  book.record(Entry { date, event: :request_extension(asking, deadline, until) })
  book.standing(grant, today) == before
}

// What a standing says would go back is just what falls due if the grant is terminated that day.
pub fn termination_makes_the_returnable_due(edit book: Book, grant: Text, today: Date) -> Bool {
  claim if succeeds { result }

  before = book.standing(grant, today)
  book.record(Entry { date: today, event: :terminate(grant) })
  after = book.standing(grant, today)
  proof installments.termination_keeps_earnings(
    after.installments,
    before.installments,
    book.grants[grant],
    (old book).grants[grant],
    today,
  )
  after.due_back() == before.returnable
}

// A treasurer who spends what she's told is free is never left with the bill. The grant takes the
// charge, and has then spent no more than it had received and earned.
pub fn what_is_free_can_be_spent(
  edit book: Book,
  grant: Text,
  today: Date,
  cost: Text,
  amount: Amount,
  purpose: Text,
) -> Bool {
  claim if succeeds { result }

  before = book.standing(grant, today)
  if amount > before.spendable or not book.grants[grant].terms.purposes.has(purpose) { return true }
  book.record(Entry { date: today, event: :expense(cost, amount, purpose) })
  prove book.expenses[cost].uncharged == amount and not book.expenses[cost].disallowed_by.has(grant)
  book.record(Entry { date: today, event: :charge(cost, grant, none) }) catch _ { return false }
  prove book.grants[grant].spent == before.spent + amount
  book.grants[grant].spent <= min(before.received, before.earned)
}

// A funder who's asked for both extensions may grant both to any later day, in either order.
pub fn both_deadlines_can_be_extended(
  edit book: Book,
  grant: Text,
  today: Date,
  asked: Date,
  until: Date,
  first: Deadline,
  second: Deadline,
) -> Bool {
  claim if succeeds { result }

  book.record(Entry { date: today, event: :request_extension(grant, first, asked) })
  book.record(Entry { date: today, event: :request_extension(grant, second, asked) })
  latest = max(book.grants[grant].period.last, book.grants[grant].gift_period.last)
  if first == second or until <= latest { return true }

  book.record(Entry { date: today, event: :approve_extension(grant, first, until) }) catch _ {
    return false
  }

  prove book.requests.get((grant, second)) == asked
  prove book.grants[grant].terminated_on is none and book.grants[grant].needs_match()
  prove if first is :spending {
    book.grants[grant].period.last == until and book.grants[grant].gift_period.last < until
  } else {
    book.grants[grant].period.last < until and book.grants[grant].gift_period.last == until
  }

  book.record(Entry { date: today, event: :approve_extension(grant, second, until) }) catch _ {
    return false
  }

  book.grants[grant].period.last == until and book.grants[grant].gift_period.last == until
}

// Two approvals of one day are accepted in both orders or in neither, and give the same standing.
pub fn approvals_can_come_in_either_order(
  book: Book,
  grant: Text,
  date: Date,
  spending_until: Date?,
  gifts_until: Date?,
  today: Date,
) -> Bool {
  claim result

  spending = Entry { date, event: :approve_extension(grant, :spending, spending_until) }
  gifts = Entry { date, event: :approve_extension(grant, :gifts, gifts_until) }
  standing_after(book, spending, gifts, grant, today)
    == standing_after(book, gifts, spending, grant, today)
}

// Returns none if the book refuses either entry, or the day.
fn standing_after(
  take book: Book,
  first: Entry,
  second: Entry,
  grant: Text,
  today: Date,
) -> Standing? {
  {
    book.record(first)
    book.record(second)
    book.standing(grant, today)
  } catch _ {
    none
  }
}
