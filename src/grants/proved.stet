// Rules that span several calls of a book. Each function makes those calls and returns whether its
// rule held, and its claim is that it always does. Nothing calls this code.
import time { Date }
import ./allowed { is_allowed }
import ./book { Book }
import ./budget { limit_cents }
import ./effects { cents_charged, pending_extension, pending_rebudget }
import ./entry { Entry }
import ./installments { Progress }
import ./reports { Step }
import ./standing { Standing }
import ./terms { Amount, Deadline, Money }

// A request for an extension makes no difference to any grant's standing, that day or later.
pub fn a_requested_extension_changes_no_standing(
  edit book: Book,
  date: Date,
  asking: Text,
  deadline: Deadline,
  until: Date,
  grant: Text,
  today: Date,
) -> Bool {
  claim if succeeds { result }

  before = book.standing(grant, today)
  book.record(Entry { date, event: :request_extension(asking, deadline, until) })
  book.standing(grant, today) == before
}

// Nor does a request for a rebudget, and it adds no purpose.
pub fn a_requested_rebudget_changes_no_standing(
  edit book: Book,
  date: Date,
  asking: Text,
  from: Text,
  to: Text,
  amount: Amount,
  grant: Text,
  today: Date,
) -> Bool {
  claim if succeeds { result }

  before = book.standing(grant, today)
  purposes = book.grants[grant].purposes
  book.record(Entry { date, event: :request_rebudget(asking, from, to, amount) })
  book.standing(grant, today) == before and book.grants[grant].purposes == purposes
}

// However many requests came before it, an approval that gives no date moves a deadline only to the
// date that every one of them named.
pub fn a_bare_approval_has_one_date(
  edit book: Book,
  date: Date,
  grant: Text,
  deadline: Deadline,
  requested: [Date],
) -> Bool {
  claim if succeeds { result }

  for at, until in requested {
    invariant every earlier in requested[..at] {
      pending_extension(book.pending, grant, deadline) is some(pending)
        and (pending.is_ambiguous or pending.asked == earlier)
    }

    book.record(Entry { date, event: :request_extension(grant, deadline, until) })
  }

  book.record(Entry { date, event: :approve_extension(grant, deadline, none) })
  granted = match deadline {
    :spending => book.grants[grant].period.last
    :gifts => book.grants[grant].gift_period.last
  }

  requested.all(until => until == granted)
}

// And one that gives no amount moves only the amount that every request named.
pub fn a_bare_approval_has_one_amount(
  edit book: Book,
  date: Date,
  grant: Text,
  from: Text,
  to: Text,
  requested: [Amount],
) -> Bool {
  claim if succeeds { result }

  for at, amount in requested {
    invariant every earlier in requested[..at] {
      pending_rebudget(book.pending, grant, from, to) is some(pending)
        and (pending.is_ambiguous or pending.asked == earlier)
    }

    book.record(Entry { date, event: :request_rebudget(grant, from, to, amount) })
  }

  before: Money = book.grants.get(grant)?.budget?.lines.get(from)?.amount else 0
  book.record(Entry { date, event: :approve_rebudget(grant, from, to, none) })
  after: Money = book.grants.get(grant)?.budget?.lines.get(from)?.amount else 0
  requested.all(amount => amount == before - after)
}

// Correcting a cost's purpose changes none of a grant's figures outside its table by purpose.
pub fn a_correction_changes_no_total(
  edit book: Book,
  date: Date,
  cost: Text,
  purpose: Text,
  grant: Text,
  today: Date,
) -> Bool {
  claim if succeeds { result }

  before = book.standing(grant, today)
  book.record(Entry { date, event: :reclassify(cost, purpose) })
  after = book.standing(grant, today)
  (after.promised, after.earned, after.received)
      == (before.promised, before.earned, before.received)
    and (after.spent, after.released, after.spendable)
      == (before.spent, before.released, before.spendable)
    and (after.returnable, after.receivable, after.matched)
      == (before.returnable, before.receivable, before.matched)
}

// A treasurer loses nothing by taking a charge back, whatever the funder has disallowed before: she
// can make it again.
pub fn what_is_uncharged_can_be_charged_again(
  edit book: Book,
  date: Date,
  cost: Text,
  grant: Text,
  amount: Amount,
) -> Bool {
  claim if succeeds { result }

  book.record(Entry { date, event: :uncharge(cost, grant, amount) })
  prove (old book).expenses.has(cost) and (old book).grants.has(grant)
  prove book.expenses.has(cost) and book.grants.has(grant)
  spec was = (old book).expenses[cost]
  spec now = book.expenses[cost]
  prove cents_charged(now, grant) + amount.units == cents_charged(was, grant)
  prove now.uncharged >= amount and now.purpose == was.purpose
  prove now.ceilings.get(grant) == was.ceilings.get(grant)
  prove book.grants[grant].spent + amount == (old book).grants[grant].spent
  prove if book.grants[grant].budget is some(budget) {
    (old book).grants[grant].budget is some(before)
      and before.lines.get(now.purpose) is some(full)
      and budget.lines.get(now.purpose) is some(line)
      and before.leeway == budget.leeway
      and before.promised == budget.promised
      and line.amount == full.amount
      and line.spent + amount == full.spent
  }

  prove is_allowed(book, :charge(cost, grant, amount))
  book.record(Entry { date, event: :charge(cost, grant, amount) }) catch _ { return false }
  true
}

// What a standing says would go back is just what falls due if the grant is terminated that day.
pub fn termination_makes_the_returnable_due(edit book: Book, grant: Text, today: Date) -> Bool {
  claim if succeeds { result }

  before = book.standing(grant, today)
  book.record(Entry { date: today, event: :terminate(grant) })
  after = book.standing(grant, today)
  proof installments.termination_keeps_earnings(
    after.installments,
    before.installments,
    book.grants[grant],
    (old book).grants[grant],
    today,
  )
  after.due_back() == before.returnable
}

// An installment that has lapsed earns no more on any later day, whatever becomes of a report. It
// has then still lapsed, so the same goes for any number of reports.
pub fn what_has_lapsed_earns_no_more(
  edit book: Book,
  grant: Text,
  index: Size,
  today: Date,
  news: (Date, Text, Step)?,
  later: Date,
) -> Bool {
  claim if succeeds { result }

  before = book.standing(grant, today).installments
  if later < today or index >= before.size or not before[index].has_lapsed() { return true }
  if news is some((date, report, step)) {
    book.record(Entry { date, event: :report(grant, report, step) })
  }

  after = book.standing(grant, later).installments
  proof installments.a_lapse_is_final(
    after,
    before,
    index,
    book.grants[grant],
    (old book).grants[grant],
    later,
    today,
  )
  after[index].earned == before[index].earned and after[index].has_lapsed()
}

// A treasurer who spends what she's told is free, on its purpose if there's a budget, is never left
// with the bill. The grant takes the charge, and has then spent no more than it had received and
// earned.
pub fn what_is_free_can_be_spent(
  edit book: Book,
  grant: Text,
  today: Date,
  cost: Text,
  amount: Amount,
  purpose: Text,
) -> Bool {
  claim if succeeds { result }

  before = book.standing(grant, today)
  is_free = if before.by_purpose.is_empty() {
    amount <= before.spendable and book.grants[grant].terms.purposes.has(purpose)
  } else {
    before.by_purpose.any(row => row.purpose == purpose and amount <= row.spendable)
  }

  if not is_free { return true }
  prove amount <= before.spendable and book.grants[grant].purposes.has(purpose)
  prove if book.grants[grant].budget is some(budget) {
    budget.lines.get(purpose) is some(line)
      and line.spent.units + amount.units <= limit_cents(budget, line.amount.units)
  }

  book.record(Entry { date: today, event: :expense(cost, amount, purpose) })
  prove book.expenses[cost].uncharged == amount and not book.expenses[cost].ceilings.has(grant)
  prove identical(book.grants, (old book).grants)
  book.record(Entry { date: today, event: :charge(cost, grant, none) }) catch _ { return false }
  prove book.grants[grant].spent == before.spent + amount
  book.grants[grant].spent <= min(before.received, before.earned)
}

// A funder who's asked for both extensions may grant both to any later day, in either order.
pub fn both_deadlines_can_be_extended(
  edit book: Book,
  grant: Text,
  today: Date,
  asked: Date,
  until: Date,
  first: Deadline,
  second: Deadline,
) -> Bool {
  claim if succeeds { result }

  book.record(Entry { date: today, event: :request_extension(grant, first, asked) })
  book.record(Entry { date: today, event: :request_extension(grant, second, asked) })
  latest = max(book.grants[grant].period.last, book.grants[grant].gift_period.last)
  if first == second or until <= latest { return true }

  book.record(Entry { date: today, event: :approve_extension(grant, first, until) }) catch _ {
    return false
  }

  prove pending_extension(book.pending, grant, second) is not none
  prove book.grants[grant].terminated_on is none and book.grants[grant].needs_match()
  prove if first is :spending {
    book.grants[grant].period.last == until and book.grants[grant].gift_period.last < until
  } else {
    book.grants[grant].period.last < until and book.grants[grant].gift_period.last == until
  }

  book.record(Entry { date: today, event: :approve_extension(grant, second, until) }) catch _ {
    return false
  }

  book.grants[grant].period.last == until and book.grants[grant].gift_period.last == until
}

// Two approvals of one day are accepted in both orders or in neither, and give the same standing.
pub fn approvals_can_come_in_either_order(
  book: Book,
  grant: Text,
  date: Date,
  spending_until: Date?,
  gifts_until: Date?,
  today: Date,
) -> Bool {
  claim result

  spending = Entry { date, event: :approve_extension(grant, :spending, spending_until) }
  gifts = Entry { date, event: :approve_extension(grant, :gifts, gifts_until) }
  standing_after(book, spending, gifts, grant, today)
    == standing_after(book, gifts, spending, grant, today)
}

// The standing after two approvals of one day, one for each deadline. Returns none if the book
// refuses either entry, or the day.
fn standing_after(
  take book: Book,
  first: Entry,
  second: Entry,
  grant: Text,
  today: Date,
) -> Standing? {
  proved require first.date == second.date
    and first.event is :approve_extension(name, deadline, _)
    and second.event is :approve_extension(same_name, other, _)
    and name == grant
    and same_name == grant
    and deadline != other

  // Neither approval has any bearing on whether the other is accepted.
  claim (result is not none)
    == ((old book).latest <= first.date <= today
      and is_allowed(old book, first.event)
      and is_allowed(old book, second.event))

  {
    book.record(first)
    prove is_allowed(book, second.event) == is_allowed(old book, second.event)
    book.record(second)
    book.standing(grant, today)
  } catch _ {
    none
  }
}
