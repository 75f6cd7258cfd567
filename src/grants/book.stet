// A charity's book of grants. Record entries in order of date, and then ask for a standing.
part changes

import time { Date }
import ./allowed { is_allowed, may_keep }
import ./charges { Portion }
import ./donation { Donation }
import ./effects { cents_charged, cents_charged_for, has_moved_spending }
import ./entry { Entry, Event, Refusal, new_cents }
import ./expense { Expense }
import ./grant { Grant }
import ./pending { Pending, Rebudget }
import ./reports { Step }
import ./standing { Standing }
import ./terms { Amount, Deadline, Money, Period, Terms, cents_named }

pub type Book {
  pub readonly latest: Date = Date { year: 0, month: 1, day: 1 },  // The date of the last entry.
  // All the money that entries have brought in. Since this fits in a Money, so does any total.
  volume: Money = 0,
  pub readonly grants: Map<Text, Grant> = Map(),
  pub readonly expenses: Map<Text, Expense> = Map(),
  pub readonly donations: Map<Text, Donation> = Map(),
  // By grant. Requests are kept out of Grant so that no figure can read them.
  pub readonly pending: Map<Text, Pending> = Map(),
}
  // What a grant has spent is just what's charged to it.
  claim every name, grant in @grants {
    grant.spent.units == @expenses.values().sum(expense => cents_charged(expense, name))
  }
  // So is what it has spent on each purpose, which a Budget keeps within that purpose's limit.
  claim every name, grant in @grants {
    if grant.budget is some(budget) {
      every purpose: Text {
        (budget.lines.get(purpose)?.spent.units else 0)
          == @expenses.values().sum(expense => cents_charged_for(purpose, expense, name))
      }
    }
  }
  // Every charge is to a grant whose purpose and dates cover its expense.
  claim every _, expense in @expenses {
    every name, _ in expense.charges { @grants.get(name) is some(grant) and covers(grant, expense) }
  }
  // A grant's match is credited with just the donations that name it, and each names one at most.
  claim every name, grant in @grants {
    grant.matched.units == @donations.values().sum(donation => cents_matched(donation, name))
  }
  // Those donations were given in its period for gifts.
  claim every _, donation in @donations {
    if donation.use is :matched(name) {
      @grants.get(name) is some(grant) and counts(grant, donation)
    }
  }
  // Nothing is dated after the last entry, so a termination can't leave a cost or a gift uncovered.
  claim every _, expense in @expenses { expense.date <= @latest }
  claim every _, donation in @donations { donation.date <= @latest }
  // The volume covers all the money in the book, which is why no sum overflows.
  claim @volume.units
    >= @grants.values().sum(grant => cents_named(grant.terms))
      + @grants.values().sum(grant => grant.received.units)
      + @expenses.values().sum(expense => expense.amount.units)
      + @donations.values().sum(donation => donation.amount.units)
  // A change that's refused leaves the book as it was.
  claim every method {
    if fails { identical(self, old self) }
  }

spec fn covers(grant: Grant, expense: Expense) -> Bool {
  grant.purposes.has(expense.purpose) and grant.period.first <= expense.date <= grant.period.last
}

spec fn cents_matched(donation: Donation, grant: Text) -> Int {
  if donation.use is :matched(name) and name == grant { donation.amount.units } else { 0 }
}

spec fn counts(grant: Grant, donation: Donation) -> Bool {
  grant.gift_period.first <= donation.date <= grant.gift_period.last
}

pub fn Book.new() -> Book {
  claim result.latest == Date { year: 0, month: 1, day: 1 } and result.volume == 0
  claim result.grants.is_empty() and result.pending.is_empty()
  claim result.expenses.is_empty() and result.donations.is_empty()

  Book {}
}

// Adds an entry to the book, or fails with a Refusal.
pub fn Book.record(edit self, entry: Entry) {
  claim never panics

  // The first group of claims says just what a call does. The second has the owner's rules. Claims
  // that only help to prove these are in changes.stet.

  // An entry is accepted exactly when it's in order, its money can be counted and allowed.stet
  // allows it.
  claim succeeds
    == (entry.date >= old @latest
      and old @volume.units + new_cents(entry.event) <= Int.max_value()
      and is_allowed(old self, entry.event))

  // It then has just the effect that effects.stet describes.
  claim if succeeds { effects.follows(self, old self, entry.event) }
  claim if succeeds { effects.is_dated(self, entry) }

  // The volume grows by just the entry's money, so no entry is refused as too large before its
  // time.
  claim if succeeds { @volume.units == old @volume.units + new_cents(entry.event) }

  // `latest` is the date of the last entry, so Book.standing never counts an entry before its day.
  claim if succeeds { old @latest <= entry.date and @latest == entry.date }

  // The owner's rules follow, by their numbers in NOTES.md. They're stated apart from the effects,
  // so that a slip in those can't excuse a breach. Others are on the types, and in proved.stet.

  // Rule 2: a donation that has been used never goes on to another grant.
  claim effects.moves_no_donation(@donations, old @donations)

  // Rule 4: asking for an extension or a rebudget, or being denied one, leaves every grant as it
  // was.
  claim if entry.event is :request_extension(_, _, _) | :deny_extension(_, _) {
    identical(@grants, old @grants)
  }

  claim if entry.event is :request_rebudget(_, _, _, _) | :deny_rebudget(_, _, _) {
    identical(@grants, old @grants)
  }

  // Rule 8: each deadline gets later only when the funder approves a request for that very
  // deadline.
  claim effects.only_approval_widens(@grants, old @grants, entry.event, old @pending)

  // Rule 11: a correction changes nothing of a grant but its table by purpose.
  claim if entry.event is :reclassify(_, _) { effects.only_budgets_differ(@grants, old @grants) }

  if entry.date < @latest { fail Refusal.out_of_order(@latest) }
  volume = @volume_with(entry.event) else fail Refusal.too_large
  match entry.event {
    :award(grant, terms) => @award(grant, terms, volume)
    :receipt(grant, amount) => @receive(grant, amount, volume)
    :refund(grant, amount) => @refund(grant, amount)
    :expense(name, amount, purpose) => @add_expense(name, entry.date, amount, purpose, volume)
    :reclassify(expense, purpose) => @reclassify(expense, purpose)
    :charge(expense, grant, some(amount)) => @charge(expense, grant, :exactly(amount))
    :charge(expense, grant, none) => @charge(expense, grant, :rest)
    :charge_max(expense, grant) => @charge(expense, grant, :max)
    :uncharge(expense, grant, amount) => @uncharge(expense, grant, amount)
    :disallow(expense, grant, amount) => @disallow(expense, grant, amount)
    :report(grant, report, step) => @advance_report(grant, report, step)
    :donation(name, amount) => @add_donation(name, entry.date, amount, volume)
    :match_gift(donation, grant) => @match_gift(donation, grant)
    :reverse_gift(donation) => @reverse_gift(donation)
    :waive_match(grant) => @waive_match(grant)
    :request_extension(grant, deadline, until) => @request_extension(grant, deadline, until)
    :approve_extension(grant, deadline, until) => @approve_extension(grant, deadline, until)
    :deny_extension(grant, deadline) => @deny_extension(grant, deadline)
    :request_rebudget(grant, from, to, amount) => @request_rebudget(grant, from, to, amount)
    :approve_rebudget(grant, from, to, amount) => @approve_rebudget(grant, from, to, amount)
    :deny_rebudget(grant, from, to) => @deny_rebudget(grant, from, to)
    :terminate(grant) => @terminate(grant, entry.date)
  }

  @latest = entry.date
}

// Returns where a grant stands at the end of a day, which can't be before the last entry.
pub fn Book.standing(self, name: Str, today: Date) -> Standing {
  claim never panics
  claim fails == (today < @latest or not @grants.has(name))
  claim if succeeds { result == Standing.of(@grants[name], today) }

  if today < @latest { fail Refusal.out_of_order(@latest) }
  Standing.of(find_grant(@grants, name), today)
}

// The extensions that a grant's funder has yet to decide on.
pub fn Book.pending_extensions(self, grant: Str) -> List<(Deadline, Date)> {
  @pending.get(grant)?.list_extensions() else []
}

// The rebudgets that a grant's funder has yet to decide on, oldest first.
pub fn Book.pending_rebudgets(self, grant: Str) -> List<Rebudget> {
  @pending.get(grant)?.list_rebudgets() else []
}

// The costs that no grant has been charged for, and that so release nothing.
pub fn Book.uncharged_expenses(self) -> Money {
  claim never panics
  claim result.units == @expenses.values().sum(each => each.uncharged.units)

  parts = @expenses.map((_, each) => each.uncharged)
  prove every part in parts { part >= 0 }
  prove parts.sum(part => part.units) == @expenses.values().sum(each => each.uncharged.units)
  prove parts.sum(part => part.units) <= @expenses.values().sum(each => each.amount.units)
  prove parts.sum(part => part.units) <= @volume.units
  parts.sum(part => part)
}

// The gifts that could still be put toward a match.
pub fn Book.unmatched_donations(self) -> Money {
  claim never panics
  claim result.units
    == @donations.values().sum(each => if each.use is :unmatched { each.amount.units } else { 0 })

  parts = @donations.map((_, each) => if each.use is :unmatched { Money(each.amount) } else { 0 })
  prove every part in parts { part >= 0 }
  prove parts.sum(part => part.units) <= @donations.values().sum(each => each.amount.units)
  prove parts.sum(part => part.units) <= @volume.units
  parts.sum(part => part)
}

fn Book.volume_with(self, event: Event) -> Money? {
  claim (result is none) == (@volume.units + new_cents(event) > Int.max_value())
  claim if result is some(volume) { volume.units == @volume.units + new_cents(event) }

  amounts = event.amounts()
  var volume = @volume
  for amount in amounts { volume = try volume.checked_add(amount) }

  volume
}
