// Which events a book accepts, for the claims on Book.record and the code that it calls. A book
// that refused everything would keep all the other rules. None of this runs, and it calls none of
// the code that it describes.
import time { Date }
import ./book { Book }
import ./budget { limit_cents }
import ./effects { cents_charged, cents_uncanceled, pending_extension, pending_rebudget }
import ./entry { Event }
import ./expense { Expense }
import ./grant { Grant }
import ./reports { Step }
import ./terms { Amount, Deadline, Terms }

// This leaves aside the entry's date, and the limit on a book's volume.
pub spec fn is_allowed(book: Book, event: Event) -> Bool {
  opaque

  match event {
    :award(name, terms) => not book.grants.has(name) and are_sound(terms)
    :receipt(name, _) => book.grants.has(name)
    :refund(name, amount) => book.grants.get(name) is some(grant) and amount <= grant.received
    :expense(name, _, _) => not book.expenses.has(name)
    :reclassify(cost, purpose) => book.expenses.get(cost) is some(expense)
      and purpose != expense.purpose
      and every name, amount in expense.charges {
        book.grants.get(name) is some(grant) and may_keep(grant, purpose, amount)
      }
    :charge(cost, name, part) => book.expenses.get(cost) is some(expense)
      and book.grants.get(name) is some(grant)
      and may_pay(name, grant, expense, part)
    :charge_max(cost, name) => book.expenses.get(cost) is some(expense)
      and book.grants.get(name) is some(grant)
      and may_pay(name, grant, expense, 0.01)
      and grant.spent.units < cents_uncanceled(grant)
    :uncharge(cost, name, part) | :disallow(cost, name, part) => book.expenses.get(cost)
        is some(expense)
      and cents_charged(expense, name) >= if part is some(amount) { amount.units } else { 1 }
    :report(name, report, step) =>
      book.grants.get(name) is some(grant) and may_take(grant, report, step)
    :donation(name, _) => not book.donations.has(name)
    :match_gift(gift, name) => book.donations.get(gift) is some(donation)
      and book.grants.get(name) is some(grant)
      and donation.use is :unmatched
      and has_match(grant)
      and grant.gift_period.first <= donation.date <= grant.gift_period.last
    :reverse_gift(gift) =>
      book.donations.get(gift) is some(donation) and donation.use is not :reversed
    :waive_match(name) => book.grants.get(name) is some(grant) and has_match(grant)
    :request_extension(name, deadline, until) =>
      book.grants.get(name) is some(grant) and may_extend(grant, deadline, until)
    :approve_extension(name, deadline, granted) => book.grants.get(name) is some(grant)
      and pending_extension(book.pending, name, deadline) is some(request)
      and (granted is not none or not request.is_ambiguous)
      and may_extend(grant, deadline, granted else request.asked)
    :deny_extension(name, deadline) =>
      book.grants.has(name) and pending_extension(book.pending, name, deadline) is not none
    :request_rebudget(name, from, to, amount) =>
      book.grants.get(name) is some(grant) and may_rebudget(grant, from, to, amount)
    :approve_rebudget(name, from, to, granted) => book.grants.get(name) is some(grant)
      and pending_rebudget(book.pending, name, from, to) is some(request)
      and (granted is not none or not request.is_ambiguous)
      and may_rebudget(grant, from, to, granted else request.asked)
    :deny_rebudget(name, from, to) =>
      book.grants.has(name) and pending_rebudget(book.pending, name, from, to) is not none
    :terminate(name) => book.grants.get(name) is some(grant) and grant.terminated_on is none
  }
}

pub spec fn are_sound(terms: Terms) -> Bool {
  terms.purposes.size > 0
    and terms.installments.size > 0
    and terms.period.first <= terms.period.last
    and (terms.gift_period is not some(gifts) or gifts.first <= gifts.last)
    and is_budget_sound(terms)
    and every installment in terms.installments {
      every name in installment.reports { terms.reports.has(name) }
    }
}

pub spec fn is_budget_sound(terms: Terms) -> Bool {
  if terms.budgets.is_empty() { return terms.leeway is none }
  (every purpose in terms.purposes { terms.budgets.has(purpose) })
    and (every purpose, _ in terms.budgets { terms.purposes.has(purpose) })
    and terms.budgets.values().sum(each => each.units)
      == terms.installments.sum(each => each.amount.units)
}

pub spec fn may_pay(name: Text, grant: Grant, expense: Expense, part: Amount?) -> Bool {
  cents = if part is some(amount) { amount.units } else { expense.uncharged.units }
  0 < cents <= expense.uncharged.units
    and (expense.ceilings.get(name) is not some(ceiling)
      or cents_charged(expense, name) + cents <= ceiling.units)
    and grant.purposes.has(expense.purpose)
    and grant.period.first <= expense.date <= grant.period.last
    and grant.spent.units + cents <= grant.terms.installments.sum(each => each.amount.units)
    and (grant.budget is not some(budget)
      or (budget.lines.get(expense.purpose) is some(line)
        and line.spent.units + cents <= limit_cents(budget, line.amount.units)))
}

// Whether a grant may keep a charge that moves to this purpose from another.
pub spec fn may_keep(grant: Grant, purpose: Text, amount: Amount) -> Bool {
  grant.purposes.has(purpose)
    and (grant.budget is not some(budget)
      or (budget.lines.get(purpose) is some(line)
        and line.spent.units + amount.units <= limit_cents(budget, line.amount.units)))
}

spec fn may_take(grant: Grant, report: Text, step: Step) -> Bool {
  status = grant.report_statuses.get(report) else :unsent
  grant.terms.reports.has(report)
    and status is not :accepted | :waived
    and (step is :submit | :waive or status is :submitted)
}

spec fn has_match(grant: Grant) -> Bool {
  not grant.is_match_waived and grant.terms.installments.any(each => each.matching is not none)
}

spec fn may_extend(grant: Grant, deadline: Deadline, until: Date) -> Bool {
  grant.terminated_on is none and match deadline {
    :spending => until > grant.period.last
    :gifts => has_match(grant) and until > grant.gift_period.last
  }
}

spec fn may_rebudget(grant: Grant, from: Text, to: Text, amount: Amount) -> Bool {
  grant.terminated_on is none
    and from != to
    and grant.budget is some(budget)
    and budget.lines.get(from) is some(line)
    and amount <= line.amount
    and line.spent.units <= limit_cents(budget, line.amount.units - amount.units)
}
