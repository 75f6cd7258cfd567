// What a treasurer records, and why a book may refuse it.
import time { Date }
import ./reports
import ./terms { Amount, Deadline, Flaw, Money, Period, Terms, cents_named }

pub data Entry { date: Date, event: Event }

pub type Event =
  | award(grant: Text, terms: Terms)
  | receipt(grant: Text, amount: Amount)  // The funder paid the charity.
  | refund(grant: Text, amount: Amount)   // The charity paid the funder back.
  | expense(expense: Text, amount: Amount, purpose: Text)
  // The whole expense has this purpose from now on, and keeps its charges.
  | reclassify(expense: Text, purpose: Text)
  // With no amount, a charge takes all of the expense that isn't charged yet.
  | charge(expense: Text, grant: Text, amount: Amount?)
  // Charges as much of the expense as its purpose, the grant and any disallowance leave room for
  // now. The grant's room leaves out installments that a termination canceled.
  | charge_max(expense: Text, grant: Text)
  // The treasurer takes a charge back. With no amount, that's all of it.
  | uncharge(expense: Text, grant: Text, amount: Amount?)
  // The funder does so, and what's left of the charge is then the most that its grant may pay.
  | disallow(expense: Text, grant: Text, amount: Amount?)
  | report(grant: Text, report: Text, step: reports.Step)
  | donation(donation: Text, amount: Amount)
  | match_gift(donation: Text, grant: Text)  // The whole donation counts toward this grant's match.
  | reverse_gift(donation: Text)             // It bounced, or was given back.
  | waive_match(grant: Text)
  | request_extension(grant: Text, deadline: Deadline, until: Date)
  // With no date, the funder grants the one that every request since its last decision named.
  | approve_extension(grant: Text, deadline: Deadline, until: Date?)
  | deny_extension(grant: Text, deadline: Deadline)
  // `to` may be a purpose that the grant doesn't have yet.
  | request_rebudget(grant: Text, from: Text, to: Text, amount: Amount)
  // With no amount, the funder grants the one that every request since its last decision named.
  | approve_rebudget(grant: Text, from: Text, to: Text, amount: Amount?)
  | deny_rebudget(grant: Text, from: Text, to: Text)
  | terminate(grant: Text)  // The grant ends for good. Costs and gifts up to this day still count.

pub type Refusal =
  | out_of_order(latest: Date)
  | too_large
  | flawed_terms(Flaw)
  | duplicate_grant(Text)
  | unknown_grant(Text)
  | refund_exceeds_received(received: Money)
  | duplicate_expense(Text)
  | unknown_expense(Text)
  | outside_purpose(purpose: Text, allowed: List<Text>)
  | outside_dates(date: Date, allowed: Period)
  | fully_charged
  | exceeds_uncharged(uncharged: Money)
  | exceeds_grant(room: Money)
  | rest_canceled
  | exceeds_purpose(purpose: Text, room: Money)
  | disallowed(grant: Text, room: Money)
  | not_charged(grant: Text)
  | exceeds_charge(charged: Money)
  | already_classified(purpose: Text)
  // A grant couldn't keep its charge if the expense had this purpose.
  | charge_outside_purpose(grant: Text, purpose: Text)
  | charge_exceeds_purpose(grant: Text, purpose: Text, excess: Money)
  | unknown_report(Text)
  | report_is(reports.Status)
  | duplicate_donation(Text)
  | unknown_donation(Text)
  | already_matched(grant: Text)
  | donation_reversed
  | no_match_required
  | outside_gift_dates(date: Date, allowed: Period)
  | not_later(deadline: Date)
  | extension_not_requested
  | ambiguous_date
  | no_budget
  | same_purpose
  | exceeds_budget(purpose: Text, budget: Money)
  | already_spent(purpose: Text, spent: Money, lowered_limit: Money)
  | rebudget_not_requested
  | ambiguous_amount
  | terminated(Date)

pub Refusal is Shown {
  fn text(self) -> Text {
    match self {
      :out_of_order(latest) => "the book already has an entry for {latest}, which is later"
      :too_large => "the book's amounts add up to more than can be counted"
      :flawed_terms(flaw) => flaw.text()
      :duplicate_grant(grant) => "there's already a grant named {grant}"
      :unknown_grant(grant) => "no grant named {grant} has been awarded by this date"
      :refund_exceeds_received(received) => "only {received} has been received and not refunded"
      :duplicate_expense(expense) => "there's already an expense named {expense}"
      :unknown_expense(expense) => "no expense named {expense} has occurred by this date"
      :outside_purpose(purpose, allowed) =>
        "the grant is for {allowed.join(", ")}, and not {purpose}"
      :outside_dates(date, allowed) => "the grant covers costs from {allowed}, and not on {date}"
      :fully_charged => "all of the expense is already charged"
      :exceeds_uncharged(uncharged) => "only {uncharged} of the expense isn't charged yet"
      :exceeds_grant(room) => "the grant has room for only {room} more in costs"
      :rest_canceled =>
        "the grant has no room left but in installments that its termination canceled"
      :exceeds_purpose(purpose, room) => "the budget for {purpose} has room for only {room} more"
      :disallowed(grant, room) => "the funder of {grant} disallowed the rest of this expense, which leaves room for only {room} more"
      :not_charged(grant) => "none of the expense is charged to {grant}"
      :exceeds_charge(charged) => "only {charged} of the expense is charged to that grant"
      :already_classified(purpose) => "the expense is already for {purpose}"
      :charge_outside_purpose(grant, purpose) =>
        "{grant} isn't for {purpose}, so first uncharge the expense from it"
      :charge_exceeds_purpose(grant, purpose, excess) =>
        "{grant} would go beyond its limit for {purpose}, so first uncharge {excess} from it"
      :unknown_report(report) => "the grant has no report named {report}"
      :report_is(:unsent) => "the report hasn't been submitted"
      :report_is(status) => "the report has already been {status.name}"
      :duplicate_donation(donation) => "there's already a donation named {donation}"
      :unknown_donation(donation) => "no donation named {donation} has been given by this date"
      :already_matched(grant) => "the donation already counts toward the match for {grant}"
      :donation_reversed => "the donation has been reversed"
      :no_match_required => "the grant has no matching requirement, or it has been waived"
      :outside_gift_dates(date, allowed) =>
        "the match counts gifts from {allowed}, and not on {date}"
      :not_later(deadline) => "an extension has to go beyond {deadline}"
      :extension_not_requested => "no such extension is waiting for a decision"
      :ambiguous_date => "more than one date was requested, so the approval has to give its date"
      :no_budget => "the grant has no budget"
      :same_purpose => "a rebudget has to be between two different purposes"
      :exceeds_budget(purpose, budget) => "the budget for {purpose} is only {budget}"
      :already_spent(purpose, spent, limit) =>
        "{spent} is already spent on {purpose}, whose limit would fall to {limit}"
      :rebudget_not_requested => "no such rebudget is waiting for a decision"
      :ambiguous_amount =>
        "more than one amount was requested, so the approval has to give its amount"
      :terminated(date) => "the grant was terminated on {date}"
    }
  }
}

pub spec fn new_cents(event: Event) -> Int {
  match event {
    :award(_, terms) => cents_named(terms)
    :receipt(_, amount) | :expense(_, amount, _) | :donation(_, amount) => amount.units
    else => 0
  }
}

// The new money that an event tells a book about.
pub fn Event.amounts(self) -> List<Money> {
  claim result.sum(amount => amount.units) == new_cents(self)
  claim every amount in result { amount >= 0 }

  match self {
    :award(_, terms) =>
      terms.installments.flat_map(each => [Money(each.amount), each.match_target()])
    :receipt(_, amount) | :expense(_, amount, _) | :donation(_, amount) => [amount]
    // Any amount in the others is money that the book already knows of.
    else => []
  }
}
