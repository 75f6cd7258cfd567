// One grant's terms, and what has happened to it since it was awarded.
import ./entry { Refusal }
import ./terms { Amount, Money, Terms }

pub type Grant {
  pub readonly terms: Terms,
  pub readonly received: Money = 0,  // Receipts less refunds.
}
  claim @received >= 0

pub fn Grant.new(take terms: Terms) -> Grant {
  if terms.flaw() is some(flaw) { fail Refusal.flawed_terms(flaw) }
  Grant { terms }
}

pub fn Grant.promised(self) -> Money { @terms.installments.sum(installment => installment.amount) }

// An overpayment is recorded like any other. It's never earned, so it shows as money to return.
pub fn Grant.receive(edit self, amount: Amount) { @received += amount }

pub fn Grant.refund(edit self, amount: Amount) {
  if amount > @received { fail Refusal.refund_exceeds_received(@received) }
  @received -= amount
}
