// What a funder and a charity agreed to when a grant was awarded.
import time { Date }

// An exact sum of money. A book has one currency.
pub type Money = Decimal(2)

// The amount of one payment, cost or gift.
pub type Amount = Money where it > 0

// A span of days that includes both of its ends.
pub data Period { first: Date, last: Date }

pub Period is Shown {
  fn text(self) -> Text { "{@first} to {@last}" }
}

pub fn Period.has(self, day: Date) -> Bool { @first <= day and day <= @last }

// A portion of a grant, which is earned when all of its conditions are met.
pub data Installment {
  amount: Amount,
  opens: Date? = none,  // It isn't earned before this day.
}

pub data Terms {
  purposes: List<Text>,  // The kinds of cost that the grant may pay for.
  period: Period,        // The days on which those costs may occur.
  installments: List<Installment>,
}

pub type Flaw = no_purpose | no_installment | ends_before_start

Flaw is Shown {
  fn text(self) -> Text {
    match self {
      :no_purpose => "a grant needs a purpose"
      :no_installment => "a grant needs an installment"
      :ends_before_start => "the grant ends before it starts"
    }
  }
}

// Returns the first reason why no grant could run on these terms.
pub fn Terms.flaw(self) -> Flaw? {
  if @purposes.is_empty() { return :no_purpose }
  if @installments.is_empty() { return :no_installment }
  if @period.last < @period.first { return :ends_before_start }
  none
}
