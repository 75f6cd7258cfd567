// Where a grant stands on one day.
import time { Date }
import ./budget { Row, are_rows_right }
import ./grant { Grant }
import ./installments { Progress }
import ./reports { Outstanding }
import ./terms { Money, Period }

pub type Phase = not_started | open | ended

pub data Standing {
  phase: Phase,
  period: Period,
  promised: Money,        // The whole award.
  earned: Money,          // The part of it whose conditions are met.
  received: Money,        // Receipts less refunds.
  spent: Money,           // The eligible costs that are charged to the grant.
  released: Money,        // The earned money whose restriction those costs have lifted.
  spendable: Money,       // What is received, earned and unspent, while the grant is open.
  returnable: Money,      // What would go back if the grant ended today. Once it has, this is due.
  receivable: Money,      // What the funder owes.
  matched: Money,         // The donations that count toward the match.
  by_purpose: List<Row>,  // It's empty if the grant has no budget.
  installments: List<Progress>,
  reports: List<Outstanding>,
}

// A Grant holds only its latest totals, so `today` can't be before its book's last entry. That's
// why callers outside the library have to go through Book.standing.
internal fn Standing.of(grant: Grant, today: Date) -> Standing {
  spec is_open = grant.terminated_on is none and grant.period.first <= today <= grant.period.last

  claim never panics
  claim (result.phase is :ended) == (grant.terminated_on is not none or today > grant.period.last)
  claim (result.phase is :open) == is_open and result.period == grant.period
  claim result.received == grant.received and result.spent == grant.spent
  claim result.matched == grant.matched
  claim installments.are_right(result.installments, grant, today)
  claim result.promised.units == grant.terms.installments.sum(each => each.amount.units)
  claim result.earned <= result.promised
  claim result.earned.units == result.installments.sum(each => each.earned.units)

  claim match grant.budget {
    some(budget) => are_rows_right(result.by_purpose, budget, result.spendable)
    none => result.by_purpose.is_empty()
  }

  // Only costs release money, and only money that's earned.
  claim result.released == min(result.earned, result.spent) and result.released >= 0

  // Spending all that's spendable today would use only money that's both received and earned.
  claim result.spendable >= 0
  claim if result.spendable > 0 {
    is_open and result.spent + result.spendable == min(result.received, result.earned)
  }

  // No such money is withheld while the grant is open.
  claim if is_open {
    result.spent + result.spendable >= min(result.received, result.earned)
  }

  // Each cent that was received is either released or would go back, and never both.
  claim result.returnable + min(result.released, result.received) == result.received

  // The funder owes what's earned and unpaid, but after the end only if it was also spent.
  claim result.receivable
    == max(if result.phase is :ended { result.released } else { result.earned }, result.received)
      - result.received

  // What's held back is never negative, since all that's spendable would also go back.
  claim result.spendable <= result.returnable <= result.received

  // The funder and the charity never both owe once the grant has ended.
  claim if result.phase is :ended { result.returnable == 0 or result.receivable == 0 }

  phase = phase_on(grant, today)
  progress = installments.progress(grant, today)
  prove progress.sum(each => each.earned.units)
    <= grant.terms.installments.sum(each => each.amount.units)
  prove progress.sum(each => each.earned.units) <= Int.max_value()
  earned = progress.sum(each => each.earned)
  released = min(earned, grant.spent)

  // When a grant ends, the charity loses its right to what it earned but didn't spend.
  entitlement = if phase is :ended { released } else { earned }
  spendable = if phase is :open { excess(min(grant.received, earned), grant.spent) } else { 0 }
  Standing {
    phase,
    period: grant.period,
    promised: grant.promised(),
    earned,
    received: grant.received,
    spent: grant.spent,
    released,
    spendable,
    returnable: excess(grant.received, released),
    receivable: excess(entitlement, grant.received),
    matched: grant.matched,
    by_purpose: grant.budget?.rows(spendable) else [],
    installments: progress,
    reports: grant.terms.reports.filter_map((name, _) => grant.outstanding(name)),
  }
}

// Money in hand that may not be spent today.
pub fn Standing.held_back(self) -> Money { @returnable - @spendable }

// Costs that have run ahead of what's earned. The charity bears them unless more is unlocked.
pub fn Standing.spent_ahead(self) -> Money { @spent - @released }

// Money that has to go back now.
pub fn Standing.due_back(self) -> Money {
  if @phase is :ended { @returnable } else { 0 }
}

// Whether the purposes, if each spent all that it's free to, would spend more than the grant may.
pub fn Standing.do_purposes_compete(self) -> Bool {
  // With leeway, this sum can be too large for a Money.
  @by_purpose.sum(row => i128(row.spendable.units)) > @spendable.units
}

// The position of the first installment that's still blocked, and hasn't lapsed.
pub fn Standing.next_installment(self) -> Size? {
  @installments.find_where(each => not each.blockers.is_empty() and not each.has_lapsed())
}

fn phase_on(grant: Grant, today: Date) -> Phase {
  if grant.terminated_on is not none or today > grant.period.last { return :ended }
  if today < grant.period.first { :not_started } else { :open }
}

fn excess(amount: Money, over: Money) -> Money { max(amount - over, 0) }
