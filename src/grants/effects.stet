// What an accepted entry does to a book, and then what none may do, for the claims on Book.record
// and its changes. None of this runs, and it calls none of the code that it describes.
import time { Date }
import ./book { Book }
import ./budget { is_as_awarded, limit_cents }
import ./donation { Donation, Use }
import ./entry { Entry, Event }
import ./expense { Expense }
import ./grant { Grant, is_same_but_for_budget }
import ./installments { is_canceled }
import ./pending { Pending, Request }
import ./reports { Status }
import ./terms { Amount, Deadline, Period, Terms }

type Requests = Map<Text, Pending>  // By grant.

// Each change in changes.stet claims this for its own event. The six parts are opaque so that the
// proof of Book.record just passes those claims on, and doesn't search through every case again.
pub spec fn follows(now: Book, was: Book, event: Event) -> Bool {
  grants_follow(now.grants, was.grants, event, was.pending)
    and spending_follows(now.grants, was.grants, event, was.expenses)
    and extensions_follow(now.pending, was.pending, event)
    and rebudgets_follow(now.pending, was.pending, event)
    and expenses_follow(now.expenses, was.expenses, event, was.grants)
    and donations_follow(now.donations, was.donations, event)
}

// Whether a new expense, a new donation or a termination has the date of its entry.
pub spec fn is_dated(now: Book, entry: Entry) -> Bool {
  match entry.event {
    :expense(name, _, _) => now.expenses.get(name)?.date == entry.date
    :donation(name, _) => now.donations.get(name)?.date == entry.date
    :terminate(name) => now.grants.get(name) is some(grant) and grant.terminated_on == entry.date
    else => true
  }
}

// What an event does to grants.

spec fn grants_follow(
  now: Map<Text, Grant>,
  was: Map<Text, Grant>,
  event: Event,
  requests: Requests,
) -> Bool {
  opaque

  (every name, before in was {
    now.get(name) is some(after)
      and identical(after.terms, before.terms)
      and after.received.units == before.received.units + cents_received(event, name)
      and has_decisions(after, before, name, event)
      and has_dates(after, before, name, event, requests)
      and has_budget(after, before, name, event, requests)
  })
    and (every name, _ in now {
      was.has(name) or (event is :award(added, _) and added == name)
    })
    and (event is not :award(name, terms)
      or (now.get(name) is some(grant) and is_just_awarded(grant, terms)))
}

spec fn is_just_awarded(grant: Grant, terms: Terms) -> Bool {
  identical(grant.terms, terms)
    and grant.period == terms.period
    and grant.gift_period == (terms.gift_period else terms.period)
    and grant.received == 0
    and grant.spent == 0
    and grant.matched == 0
    and grant.report_statuses.is_empty()
    and not grant.is_match_waived
    and grant.terminated_on is none
    and grant.purposes == grant.terms.purposes
    and (grant.budget is not some(budget) or is_as_awarded(budget, grant.terms))
}

// How many cents an event adds to what a grant has received.
spec fn cents_received(event: Event, name: Text) -> Int {
  match event {
    :receipt(grant, amount) if grant == name => amount.units
    :refund(grant, amount) if grant == name => -amount.units
    else => 0
  }
}

// Whether a grant holds the right decisions of its funder after an event.
spec fn has_decisions(after: Grant, before: Grant, name: Text, event: Event) -> Bool {
  is_waived = event is :waive_match(grant) and grant == name
  is_terminated = event is :terminate(grant) and grant == name
  after.is_match_waived == (before.is_match_waived or is_waived)
    and (is_terminated or after.terminated_on == before.terminated_on)
    and every report: Text {
      after.report_statuses.get(report)
        == status_after(event, name, report, before.report_statuses.get(report))
    }
}

// The status of one of a grant's reports after an event. It's none while the report is unsent.
spec fn status_after(event: Event, name: Text, report: Text, before: Status?) -> Status? {
  match event {
    :report(grant, which, step) if grant == name and which == report => match step {
      :submit => Status.submitted
      :accept => Status.accepted
      :reject => Status.rejected
      :waive => Status.waived
    }
    else => before
  }
}

// Whether a grant has the right dates after an event. `requests` are those from before the event.
spec fn has_dates(
  after: Grant,
  before: Grant,
  name: Text,
  event: Event,
  requests: Requests,
) -> Bool {
  match event {
    :approve_extension(grant, deadline, granted) if grant == name => pending_extension(
      requests, name, deadline,
    ) is some(request) and is_extended(after, before, deadline, granted else request.asked)
    :terminate(grant) if grant == name => after.terminated_on is some(end)
      and after.period == cut_short(before.period, end)
      and after.gift_period == cut_short(before.gift_period, end)
    else => after.period == before.period and after.gift_period == before.gift_period
  }
}

// Whether one deadline of a grant has moved on to `until`, and its other dates have stayed.
spec fn is_extended(after: Grant, before: Grant, deadline: Deadline, until: Date) -> Bool {
  match deadline {
    :spending => until > before.period.last
      and after.period == Period { ..before.period, last: until }
      and after.gift_period == before.gift_period
    :gifts => until > before.gift_period.last
      and after.gift_period == Period { ..before.gift_period, last: until }
      and after.period == before.period
  }
}

spec fn cut_short(period: Period, end: Date) -> Period {
  Period { ..period, last: min(period.last, end) }
}

// Whether a grant has the right purposes and budgets after an event. Only an approval changes them.
spec fn has_budget(
  after: Grant,
  before: Grant,
  name: Text,
  event: Event,
  requests: Requests,
) -> Bool {
  match event {
    :approve_rebudget(grant, from, to, granted) if grant == name => pending_rebudget(
      requests, name, from, to,
    ) is some(request)
      and has_moved_budget(after, before, from, to, (granted else request.asked).units)
    else => after.purposes == before.purposes and every purpose: Text {
      cents_budgeted(after, purpose) == cents_budgeted(before, purpose)
    }
  }
}

// Whether just this many cents of budget have moved, and a purpose that's new has come last.
pub spec fn has_moved_budget(
  after: Grant,
  before: Grant,
  from: Text,
  to: Text,
  cents: Int,
) -> Bool {
  after.purposes == (if before.purposes.has(to) { before.purposes } else { before.purposes + [to] })
    and every purpose: Text {
      cents_budgeted(after, purpose) - cents_budgeted(before, purpose)
        == if purpose == from { -cents } else if purpose == to { cents } else { 0 }
    }
}

spec fn cents_budgeted(grant: Grant, purpose: Text) -> Int {
  grant.budget?.lines.get(purpose)?.amount.units else 0
}

// What it does to their spending by purpose.

// What a budgeted grant has spent on each purpose changes just as the charges for it do.
spec fn spending_follows(
  now: Map<Text, Grant>,
  was: Map<Text, Grant>,
  event: Event,
  expenses: Map<Text, Expense>,
) -> Bool {
  opaque

  every name, before in was {
    now.get(name) is some(after)
      and (before.budget is none or every purpose: Text {
        cents_spent_on(after, purpose)
          == cents_spent_on(before, purpose)
            + cents_newly_spent(event, name, purpose, expenses, was)
      })
  }
}

// How many cents an event adds to a grant's charges for one purpose.
spec fn cents_newly_spent(
  event: Event,
  grant: Text,
  purpose: Text,
  expenses: Map<Text, Expense>,
  grants: Map<Text, Grant>,
) -> Int {
  name = match event {
    :charge(cost, _, _) | :charge_max(cost, _) | :reclassify(cost, _) => cost
    :uncharge(cost, _, _) | :disallow(cost, _, _) => cost
    else => return 0
  }

  before = expenses.get(name) else return 0
  is_for_purpose = purpose_after(event, name, before.purpose) == purpose
  cents = if is_for_purpose { cents_charged_after(event, name, before, grant, grants) } else { 0 }
  cents - cents_charged_for(purpose, before, grant)
}

// Whether this many cents of spending have gone from one purpose to another, and that's all.
pub spec fn has_moved_spending(
  after: Grant,
  before: Grant,
  from: Text,
  to: Text,
  cents: Int,
) -> Bool {
  is_same_but_for_budget(after, before) and every purpose: Text {
    after.budget?.lines.get(purpose)?.amount == before.budget?.lines.get(purpose)?.amount
      and (before.budget is none
        or cents_spent_on(after, purpose) - cents_spent_on(before, purpose)
          == if purpose == from { -cents } else if purpose == to { cents } else { 0 })
  }
}

spec fn cents_spent_on(grant: Grant, purpose: Text) -> Int {
  grant.budget?.lines.get(purpose)?.spent.units else 0
}

// What it does to pending requests.

// Only a request makes an extension pending, and it stays so until a decision or a termination.
spec fn extensions_follow(now: Requests, was: Requests, event: Event) -> Bool {
  opaque

  every name: Text, deadline: Deadline {
    pending_extension(now, name, deadline)
      == extension_after(event, (name, deadline), pending_extension(was, name, deadline))
  }
}

pub spec fn pending_extension(
  requests: Requests,
  grant: Text,
  deadline: Deadline,
) -> Request<Date>? {
  if requests.get(grant) is some(pending) { pending.extensions[Int(deadline)] } else { none }
}

// The request for one deadline of a grant after an event, given the one before it.
spec fn extension_after(
  event: Event,
  key: (Text, Deadline),
  before: Request<Date>?,
) -> Request<Date>? {
  match event {
    :request_extension(grant, deadline, until) if (grant, deadline) == key => Request {
      asked: until,
      is_ambiguous: before is not none and before != Request { asked: until },
    }
    :approve_extension(grant, deadline, _) | :deny_extension(grant, deadline)
      if (grant, deadline) == key => none
    :terminate(grant) if grant == key.0 => none
    else => before
  }
}

// Only a request makes a rebudget pending, and it stays so until a decision or a termination.
spec fn rebudgets_follow(now: Requests, was: Requests, event: Event) -> Bool {
  opaque

  every name: Text, from: Text, to: Text {
    pending_rebudget(now, name, from, to)
      == rebudget_after(event, (name, from, to), pending_rebudget(was, name, from, to))
  }
}

pub spec fn pending_rebudget(
  requests: Requests,
  grant: Text,
  from: Text,
  to: Text,
) -> Request<Amount>? {
  if requests.get(grant) is some(pending) { pending.rebudgets.get((from, to)) } else { none }
}

// The request for one move of budget after an event, given the one before it.
spec fn rebudget_after(
  event: Event,
  key: (Text, Text, Text),
  before: Request<Amount>?,
) -> Request<Amount>? {
  match event {
    :request_rebudget(grant, from, to, amount) if (grant, from, to) == key => Request {
      asked: amount,
      is_ambiguous: before is not none and before != Request { asked: amount },
    }
    :approve_rebudget(grant, from, to, _) | :deny_rebudget(grant, from, to)
      if (grant, from, to) == key => none
    :terminate(grant) if grant == key.0 => none
    else => before
  }
}

// What it does to expenses.

spec fn expenses_follow(
  now: Map<Text, Expense>,
  was: Map<Text, Expense>,
  event: Event,
  grants: Map<Text, Grant>,
) -> Bool {
  opaque

  (every name, before in was {
    now.get(name) is some(after)
      and after.date == before.date
      and after.amount == before.amount
      and after.purpose == purpose_after(event, name, before.purpose)
      and has_charges(after, before, name, event, grants)
  })
    and (every name, _ in now {
      was.has(name) or (event is :expense(added, _, _) and added == name)
    })
    and (event is not :expense(name, amount, purpose)
      or (now.get(name) is some(expense)
        and expense.amount == amount
        and expense.purpose == purpose
        and expense.charges.is_empty()
        and expense.ceilings.is_empty()))
}

spec fn purpose_after(event: Event, name: Text, before: Text) -> Text {
  if event is :reclassify(expense, purpose) and expense == name { purpose } else { before }
}

// Whether an expense has the right charges and ceilings after an event.
spec fn has_charges(
  after: Expense,
  before: Expense,
  name: Text,
  event: Event,
  grants: Map<Text, Grant>,
) -> Bool {
  every grant: Text {
    cents_charged(after, grant) == cents_charged_after(event, name, before, grant, grants)
      and if event is :disallow(expense, funder, _) and expense == name and funder == grant {
        after.ceilings.get(grant)?.units == cents_charged(after, grant)
      } else {
        after.ceilings.get(grant) == before.ceilings.get(grant)
      }
  }
}

// How many cents of an expense are charged to a grant after an event.
spec fn cents_charged_after(
  event: Event,
  name: Text,
  before: Expense,
  grant: Text,
  grants: Map<Text, Grant>,
) -> Int {
  charged = cents_charged(before, grant)
  match event {
    :charge(expense, payer, part) if expense == name and payer == grant => charged
      + if part is some(amount) { amount.units } else { before.uncharged.units }
    :charge_max(expense, payer) if expense == name and payer == grant => charged
      + if grants.get(grant) is some(paying) { cents_that_fit(before, grant, paying) } else { 0 }
    :uncharge(expense, payer, part) | :disallow(expense, payer, part)
      if expense == name and payer == grant => if part is some(amount) {
        charged - amount.units
      } else {
        0
      }
    else => charged
  }
}

// The least of what's uncharged of an expense, and the room in its ceiling, purpose and award.
pub spec fn cents_that_fit(expense: Expense, name: Text, grant: Grant) -> Int {
  room = cents_uncanceled(grant) - grant.spent.units
  ceiling = expense.ceilings.get(name) else expense.amount
  cents = min(min(expense.uncharged.units, ceiling.units - cents_charged(expense, name)), room)
  if grant.budget is some(budget) and budget.lines.get(expense.purpose) is some(line) {
    min(cents, limit_cents(budget, line.amount.units) - line.spent.units)
  } else {
    cents
  }
}

// All of a grant's installments but those that a termination canceled.
pub spec fn cents_uncanceled(grant: Grant) -> Int {
  grant.terms.installments.sum(each => if is_canceled(grant, each) { 0 } else { each.amount.units })
}

pub spec fn cents_charged(expense: Expense, grant: Text) -> Int {
  if expense.charges.get(grant) is some(amount) { amount.units } else { 0 }
}

pub spec fn cents_charged_for(purpose: Text, expense: Expense, grant: Text) -> Int {
  if expense.purpose == purpose { cents_charged(expense, grant) } else { 0 }
}

// What it does to donations.

spec fn donations_follow(now: Map<Text, Donation>, was: Map<Text, Donation>, event: Event) -> Bool {
  opaque

  (every name, before in was {
    now.get(name) is some(after)
      and after.date == before.date
      and after.amount == before.amount
      and after.use == use_after(event, name, before.use)
  })
    and (every name, _ in now {
      was.has(name) or (event is :donation(added, _) and added == name)
    })
    and (event is not :donation(name, amount)
      or (now.get(name) is some(gift) and gift.amount == amount and gift.use is :unmatched))
}

spec fn use_after(event: Event, name: Text, before: Use) -> Use {
  match event {
    :match_gift(donation, grant) if donation == name => :matched(grant)
    :reverse_gift(donation) if donation == name => :reversed
    else => before
  }
}

// What no entry may do, for the owner's rules on Book.record.

pub spec fn moves_no_donation(now: Map<Text, Donation>, was: Map<Text, Donation>) -> Bool {
  every name, before in was {
    now.get(name) is some(after)
      and (before.use is :unmatched or after.use == before.use or after.use is :reversed)
  }
}

pub spec fn only_budgets_differ(now: Map<Text, Grant>, was: Map<Text, Grant>) -> Bool {
  every name, before in was {
    now.get(name) is some(after) and is_same_but_for_budget(after, before)
  }
}

spec fn is_no_wider(after: Period, before: Period) -> Bool {
  after.first == before.first and after.last <= before.last
}

spec fn approves_extension(
  event: Event,
  name: Text,
  deadline: Deadline,
  requests: Requests,
) -> Bool {
  event is :approve_extension(grant, which, _)
    and (grant, which) == (name, deadline)
    and pending_extension(requests, name, deadline) is not none
}

pub spec fn only_approval_widens(
  now: Map<Text, Grant>,
  was: Map<Text, Grant>,
  event: Event,
  requests: Requests,
) -> Bool {
  every name, before in was {
    now.get(name) is some(after)
      and identical(after.terms, before.terms)
      and (is_no_wider(after.period, before.period)
        or approves_extension(event, name, :spending, requests))
      and (is_no_wider(after.gift_period, before.gift_period)
        or approves_extension(event, name, :gifts, requests))
  }
}
