// What a treasurer records, and why a book may refuse it.
import time { Date }
import ./terms { Amount, Flaw, Money, Terms }

pub data Entry { date: Date, event: Event }

pub type Event =
  | award(grant: Text, terms: Terms)
  | receipt(grant: Text, amount: Amount)  // The funder paid the charity.
  | refund(grant: Text, amount: Amount)   // The charity paid the funder back.

pub type Refusal =
  | out_of_order(latest: Date)
  | too_large
  | flawed_terms(Flaw)
  | duplicate_grant(Text)
  | unknown_grant(Text)
  | refund_exceeds_received(received: Money)

pub Refusal is Shown {
  fn text(self) -> Text {
    match self {
      :out_of_order(latest) => "the book already has an entry for {latest}, which is later"
      :too_large => "the book's amounts add up to more than can be counted"
      :flawed_terms(flaw) => flaw.text()
      :duplicate_grant(grant) => "there's already a grant named {grant}"
      :unknown_grant(grant) => "no grant named {grant} has been awarded by this date"
      :refund_exceeds_received(received) => "only {received} has been received and not refunded"
    }
  }
}

// The new money that an event tells a book about.
pub fn Event.amounts(self) -> List<Money> {
  match self {
    :award(_, terms) => terms.installments.map(installment => Money(installment.amount))
    :receipt(_, amount) => [amount]
    :refund(_, _) => []
  }
}
