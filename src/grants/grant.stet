// One grant's terms, and what has happened to it since it was awarded.
import time { Date }
import ./allowed { are_sound, may_keep }
import ./budget { Budget, limit_cents }
import ./effects { cents_uncanceled, has_moved_budget, has_moved_spending }
import ./entry { Refusal }
import ./reports { Outstanding, Status, Step }
import ./terms { Amount, Deadline, Installment, Money, Period, Terms, cents_named }

pub type Grant {
  pub readonly terms: Terms,  // As they were awarded.
  pub readonly purposes: List<Text>,  // The award's, and then any that rebudgets have added.
  pub readonly period: Period,  // The dates that are in force for costs.
  pub readonly gift_period: Period,  // The dates that are in force for matching gifts.
  pub readonly budget: Budget? = none,  // The one that's in force, if the award has one.
  pub readonly received: Money = 0,  // Receipts less refunds.
  pub readonly spent: Money = 0,  // The costs that are charged to it.
  pub readonly report_statuses: Map<Text, Status> = Map(),  // An unsent report isn't here.
  pub readonly matched: Money = 0,  // The donations that count toward its match.
  pub readonly is_match_waived: Bool = false,
  pub readonly terminated_on: Date? = none,
}
  claim @received >= 0 and @spent >= 0 and @matched >= 0
  claim @spent.units <= @terms.installments.sum(each => each.amount.units)
  // Nothing after a termination ever counts, whatever is approved later.
  claim if @terminated_on is some(end) { @period.last <= end and @gift_period.last <= end }
  // Only a termination takes away days that were awarded.
  claim if @terminated_on is none { @period.last >= @terms.period.last }
  // A grant has a budget just if its award does. Without one, its purposes never change.
  claim (@budget is none) == @terms.budgets.is_empty()
  claim if @budget is none { @purposes == @terms.purposes }
  // A budget divides what's promised among just the grant's purposes, with the award's leeway.
  claim if @budget is some(budget) {
    budget.promised.units == @terms.installments.sum(each => each.amount.units)
      and budget.leeway == (@terms.leeway else 0)
      and every purpose: Text { budget.lines.has(purpose) == @purposes.has(purpose) }
  }
  claim cents_named(@terms) <= Int.max_value()
  claim every installment in @terms.installments {
    every name in installment.reports { @terms.reports.has(name) }
  }

// This is here, and not in effects.stet, because only this module can build a Grant.
pub spec fn is_same_but_for_budget(after: Grant, before: Grant) -> Bool {
  identical(after, Grant { ..before, budget: after.budget })
}

internal fn Grant.new(take terms: Terms) -> Grant {
  proved require cents_named(terms) <= Int.max_value()
  claim succeeds == are_sound(terms)

  if terms.flaw() is some(flaw) { fail Refusal.flawed_terms(flaw) }
  Grant {
    purposes: terms.purposes,
    period: terms.period,
    gift_period: terms.gift_period else terms.period,
    budget: Budget.of(terms),
    terms,
  }
}

pub fn Grant.promised(self) -> Money { @terms.promised() }

// Whether the grant was terminated before this installment opened.
internal fn Grant.has_canceled(self, installment: Installment) -> Bool {
  installment.opens is some(opens) and @terminated_on is some(ended) and ended < opens
}

// What's promised, less the installments that a termination canceled.
internal fn Grant.uncanceled(self) -> Money {
  claim result.units == cents_uncanceled(self)

  @terms.installments.sum(each => if @has_canceled(each) { 0 } else { Money(each.amount) })
}

// An overpayment is recorded like any other. It's never earned, so it shows as money to return.
internal fn Grant.receive(edit self, amount: Amount) { @received += amount }

internal fn Grant.refund(edit self, amount: Amount) {
  if amount > @received { fail Refusal.refund_exceeds_received(@received) }
  @received -= amount
}

// A budget has a line for each purpose, and is quicker to search once rebudgets have added many.
internal fn Grant.has_purpose(self, purpose: Str) -> Bool {
  @budget?.lines.has(purpose) else @purposes.has(purpose)
}

internal fn Grant.add_spending(edit self, purpose: Str, change: Money) {
  require @spent + change >= 0
  proved require @spent.units + change.units <= @terms.installments.sum(each => each.amount.units)
  proved require if @budget is some(budget) {
    budget.lines.get(purpose) is some(line)
      and 0 <= line.spent.units + change.units <= limit_cents(budget, line.amount.units)
  }

  claim identical(self, Grant { ..old self, spent: old @spent + change, budget: @budget })
  claim every key: Text {
    @budget?.lines.get(key)?.amount == (old @budget)?.lines.get(key)?.amount
      and (@budget?.lines.get(key)?.spent.units else 0)
        == ((old @budget)?.lines.get(key)?.spent.units else 0)
          + if key == purpose and @budget is not none { change.units } else { 0 }
  }

  @spent += change
  if edit @budget is some(budget) { budget.add_spending(purpose, change) }
}

internal fn Grant.move_spending(edit self, from: Str, to: Str, amount: Amount) {
  proved require from != to and may_keep(self, to, amount)
  proved require if @budget is some(budget) {
    budget.lines.get(from) is some(line) and amount <= line.spent
  }

  claim has_moved_spending(self, old self, from, to, amount.units)

  edit budget = @budget else return
  budget.add_spending(from, -amount)
  budget.add_spending(to, amount)
}

pub fn Grant.report_status(self, name: Str) -> Status { @report_statuses.get(name) else :unsent }

internal fn Grant.advance_report(edit self, name: Str, step: Step) {
  if not @terms.reports.has(name) { fail Refusal.unknown_report(name) }
  status = @report_status(name)
  @report_statuses[name] = reports.status_after(status, step) else fail Refusal.report_is(status)
}

// Returns one of the grant's reports, unless the funder has accepted or waived it.
internal fn Grant.outstanding(self, name: Str) -> Outstanding? {
  proved require @terms.reports.has(name)
  claim never panics

  status = @report_status(name)
  if status.is_settled() { return none }
  due = @terms.reports.get(name) else panic("sound terms list every report")
  Outstanding { name, due, status }
}

pub fn Grant.needs_match(self) -> Bool {
  not @is_match_waived and @terms.installments.any(installment => installment.matching is not none)
}

// Fails unless a gift that was given on this date may count toward the match.
internal fn Grant.check_gift(self, date: Date) {
  if not @needs_match() { fail Refusal.no_match_required }
  if not @gift_period.has(date) { fail Refusal.outside_gift_dates(date, @gift_period) }
}

internal fn Grant.add_matched(edit self, change: Money) {
  require @matched + change >= 0

  @matched += change
}

internal fn Grant.waive_match(edit self) {
  if not @needs_match() { fail Refusal.no_match_required }
  @is_match_waived = true
}

// Fails unless the funder could move a deadline to this date.
internal fn Grant.check_extension(self, deadline: Deadline, until: Date) {
  if @terminated_on is some(date) { fail Refusal.terminated(date) }
  if deadline is :gifts and not @needs_match() { fail Refusal.no_match_required }
  current = match deadline {
    :spending => @period.last
    :gifts => @gift_period.last
  }

  if until <= current { fail Refusal.not_later(current) }
}

internal fn Grant.extend(edit self, deadline: Deadline, until: Date) {
  @check_extension(deadline, until)
  match deadline {
    :spending => @period.last = until
    :gifts => @gift_period.last = until
  }
}

// Fails unless the funder could move this much budget from one purpose to another.
internal fn Grant.check_rebudget(self, from: Str, to: Str, amount: Amount) {
  if @terminated_on is some(date) { fail Refusal.terminated(date) }
  budget = @budget else fail Refusal.no_budget
  budget.check_move(from, to, amount)
}

internal fn Grant.rebudget(edit self, from: Str, to: Str, amount: Amount) {
  claim identical(self, Grant { ..old self, purposes: @purposes, budget: @budget })
  claim if succeeds { has_moved_budget(self, old self, from, to, amount.units) }

  @check_rebudget(from, to, amount)
  edit budget = @budget else panic("only a grant with a budget passes the check")
  is_new = not budget.lines.has(to)
  budget.move(from, to, amount)
  if is_new { @purposes.push(to) }
}

internal fn Grant.terminate(edit self, today: Date) {
  if @terminated_on is some(date) { fail Refusal.terminated(date) }
  @terminated_on = today
  @period.last = min(@period.last, today)
  @gift_period.last = min(@gift_period.last, today)
}
