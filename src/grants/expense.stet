// A cost that the charity incurred, and the grants that it's charged to.
import time { Date }
import ./entry { Refusal }
import ./terms { Amount, Money }

pub type Expense {
  pub readonly date: Date,
  pub readonly amount: Amount,
  pub readonly purpose: Text,
  pub readonly charges: Map<Text, Amount> = Map(),  // By grant.
  pub readonly uncharged: Money,
  // By grant: what it still paid just after its funder's latest disallowance, if there was one.
  pub readonly ceilings: Map<Text, Money> = Map(),
}
  // No cent is charged to two grants: each is in one charge, or is still uncharged.
  claim @uncharged >= 0
    and @charges.values().sum(part => part.units) + @uncharged.units == @amount.units
  // A grant never pays more than its funder's latest disallowance left.
  claim every grant, ceiling in @ceilings { (@charges.get(grant)?.units else 0) <= ceiling.units }

internal fn Expense.new(date: Date, amount: Amount, purpose: Str) -> Expense {
  Expense { date, amount, purpose, uncharged: amount }
}

pub fn Expense.charged_to(self, grant: Str) -> Money { @charges.get(grant) else 0 }

// How much more a grant's funder allows it to pay, or none if it has disallowed nothing.
internal fn Expense.room_below_ceiling(self, grant: Str) -> Money? {
  ceiling = try @ceilings.get(grant)
  ceiling - @charged_to(grant)
}

internal fn Expense.charge(edit self, grant: Str, amount: Amount) {
  proved require @room_below_ceiling(grant) is not some(room) or amount <= room
  proved require amount <= @uncharged

  @charges[grant] = @charged_to(grant) + amount
  @uncharged -= amount
}

// Takes back part of a charge, or all of it if there's no amount. Returns how much that was.
internal fn Expense.uncharge(edit self, grant: Str, part: Amount?) -> Amount {
  charged = @charges.get(grant) else fail Refusal.not_charged(grant)
  amount = part else charged
  if amount > charged { fail Refusal.exceeds_charge(charged) }

  if amount == charged {
    _ = @charges.swap_remove(grant)
  } else {
    @charges[grant] = charged - amount
  }

  @uncharged += amount
  amount
}

internal fn Expense.reclassify(edit self, purpose: Str) { @purpose = purpose }

internal fn Expense.set_ceiling(edit self, grant: Str) { @ceilings[grant] = @charged_to(grant) }
