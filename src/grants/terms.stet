// What a funder and a charity agreed to when a grant was awarded.
import time { Date }
import ./allowed { are_sound, is_budget_sound }

// An exact sum of money. A book has one currency.
pub type Money = Decimal(2)

// The amount of one payment, cost or gift.
pub type Amount = Money where it > 0

pub type Percent = Int where 0 <= it <= 100

// A span of days that includes both of its ends.
pub data Period { first: Date, last: Date }

pub Period is Shown {
  fn text(self) -> Text { "{@first} to {@last}" }
}

pub fn Period.has(self, day: Date) -> Bool { @first <= day and day <= @last }

// An installment's share of its grant's matching requirement. Donations fill these in order.
pub data Match {
  target: Amount,  // What has to be raised, on top of the targets of earlier installments.
  is_pro_rata: Bool = false,  // Whether part of the target earns that part of the installment.
}

// A portion of a grant, which is earned when all of its conditions are met.
pub data Installment {
  amount: Amount,
  opens: Date? = none,       // It isn't earned before this day.
  reports: List<Text> = [],  // The funder has to accept or waive each of these.
  matching: Match? = none,
}

pub fn Installment.match_target(self) -> Money { @matching?.target else 0 }

pub data Terms {
  purposes: List<Text>,  // The kinds of cost that the grant may pay for.
  period: Period,        // The days on which those costs may occur.
  installments: List<Installment>,
  reports: Map<Text, Date> = Map(),    // When each report is due, by its name.
  gift_period: Period? = none,         // When matching gifts may be given, if that isn't `period`.
  budgets: Map<Text, Amount> = Map(),  // By purpose. It's empty if the grant has no budget.
  leeway: Percent? = none,             // How far beyond its budget a purpose may go.
}

internal fn Terms.promised(self) -> Money { @installments.sum(installment => installment.amount) }

// All the money that a grant's terms name: its installments, and what has to be raised for them.
pub spec fn cents_named(terms: Terms) -> Int {
  terms.installments.sum(each => each.amount.units) + terms.installments.sum(target_cents)
}

pub spec fn target_cents(installment: Installment) -> Int {
  if installment.matching is some(matching) { matching.target.units } else { 0 }
}

// What an extension moves: the last day for costs, or the last day for matching gifts.
pub type Deadline = spending | gifts

pub type Flaw =
  | no_purpose
  | no_installment
  | ends_before_start
  | gifts_end_before_start
  | unlisted_report(Text)
  | leeway_without_budget
  | unbudgeted_purpose(Text)
  | unlisted_purpose(Text)
  | uncountable
  | unbalanced_budget(budgeted: Money, promised: Money)

Flaw is Shown {
  fn text(self) -> Text {
    match self {
      :no_purpose => "a grant needs a purpose"
      :no_installment => "a grant needs an installment"
      :ends_before_start => "the grant ends before it starts"
      :gifts_end_before_start => "the period for gifts ends before it starts"
      :unlisted_report(name) => "an installment waits for the report {name}, which has no due date"
      :leeway_without_budget => "leeway needs a budget"
      :unbudgeted_purpose(purpose) => "the purpose {purpose} has no budget"
      :unlisted_purpose(purpose) => "{purpose} has a budget, but isn't one of the grant's purposes"
      :uncountable => "the grant's amounts add up to more than can be counted"
      :unbalanced_budget(budgeted, promised) =>
        "the budgets add up to {budgeted}, but {promised} is promised"
    }
  }
}

// Returns the first reason why no grant could run on these terms.
pub fn Terms.flaw(self) -> Flaw? {
  claim if cents_named(self) <= Int.max_value() { (result is none) == are_sound(self) }

  if @purposes.is_empty() { return :no_purpose }
  if @installments.is_empty() { return :no_installment }
  if @period.last < @period.first { return :ends_before_start }
  if @gift_period is some(gifts) and gifts.last < gifts.first { return :gifts_end_before_start }
  for installment in @installments {
    for name in installment.reports {
      if not @reports.has(name) { return :unlisted_report(name) }
    }
  }

  @budget_flaw()
}

fn Terms.budget_flaw(self) -> Flaw? {
  claim if cents_named(self) <= Int.max_value() { (result is none) == is_budget_sound(self) }

  if @budgets.is_empty() {
    return if @leeway is none { none } else { :leeway_without_budget }
  }

  for purpose in @purposes {
    if not @budgets.has(purpose) { return :unbudgeted_purpose(purpose) }
  }

  listed = Set.of(@purposes)
  for purpose, _ in @budgets {
    if not listed.has(purpose) { return :unlisted_purpose(purpose) }
  }

  budgeted = checked_sum(@budgets.values()) else return :uncountable
  promised = checked_sum(@installments.map(each => each.amount)) else return :uncountable
  if budgeted == promised { none } else { :unbalanced_budget(budgeted, promised) }
}

fn checked_sum(amounts: [Amount]) -> Money? {
  claim (result is none) == (amounts.sum(each => each.units) > Int.max_value())
  claim if result is some(total) { total.units == amounts.sum(each => each.units) }

  var sum: Money = 0
  for amount in amounts { sum = try sum.checked_add(amount) }

  sum
}
