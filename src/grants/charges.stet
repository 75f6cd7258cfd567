// Whether a charge fits, and what a treasurer is told if it doesn't.
import ./allowed { may_keep, may_pay }
import ./effects { cents_that_fit, cents_uncanceled }
import ./entry { Refusal }
import ./expense { Expense }
import ./grant { Grant }
import ./terms { Amount, Money }

// How much of an expense a charge asks a grant to pay.
internal type Portion =
  | exactly(Amount)
  | rest  // All that isn't charged yet.
  | max   // As much of that as fits.

// Returns how much a grant takes of an expense. The money needn't be earned or received yet.
//
// A charge that breaks several rules is refused for the first one here, even if a later one leaves
// less room. So their order decides what a treasurer is told.
internal fn amount_to_charge(
  expense: Expense,
  grant_name: Str,
  grant: Grant,
  portion: Portion,
) -> Amount {
  claim succeeds == match portion {
    :exactly(part) => may_pay(grant_name, grant, expense, part)
    :rest => may_pay(grant_name, grant, expense, none)
    :max =>
      may_pay(grant_name, grant, expense, 0.01) and grant.spent.units < cents_uncanceled(grant)
  }

  claim if succeeds {
    may_pay(grant_name, grant, expense, result)
      and result.units == match portion {
        :exactly(part) => part.units
        :rest => expense.uncharged.units
        :max => cents_that_fit(expense, grant_name, grant)
      }
  }

  var amount = match portion {
    :exactly(part) => part
    :rest | :max => Amount.of(expense.uncharged) else fail Refusal.fully_charged
  }

  if expense.room_below_ceiling(grant_name) is some(room) {
    amount = portion.fit(amount, room) else fail Refusal.disallowed(grant_name, room)
  }

  purpose = expense.purpose
  if not grant.has_purpose(purpose) { fail Refusal.outside_purpose(purpose, grant.purposes) }
  if not grant.period.has(expense.date) { fail Refusal.outside_dates(expense.date, grant.period) }
  if grant.budget?.room(purpose) is some(room) {
    amount = portion.fit(amount, room) else fail Refusal.exceeds_purpose(purpose, room)
  }

  // A charge beyond the award could never release anything, and another grant might have used it.
  unspent = grant.promised() - grant.spent
  amount = portion.fit(amount, unspent) else fail Refusal.exceeds_grant(unspent)

  // Only `max` leaves out canceled installments. Other charges may already have reached into them.
  if portion is :max {
    amount = portion.fit(amount, grant.uncanceled() - grant.spent) else fail Refusal.rest_canceled
  }

  if amount > expense.uncharged { fail Refusal.exceeds_uncharged(expense.uncharged) }
  amount
}

// What's left of an amount that has only this much room, or none if the charge is refused. `max`
// shrinks to fit, and any other charge has to fit whole.
fn Portion.fit(self, amount: Amount, room: Money) -> Amount? {
  if amount <= room { return amount }
  if self is :max { Amount.of(room) } else { none }
}

// Fails unless a grant could keep a charge whose expense changed to this purpose. The charge's date
// and its share of the whole award stay as they are, so those aren't tested again.
internal fn check_reclassified(grant_name: Str, grant: Grant, purpose: Str, charged: Amount) {
  claim succeeds == may_keep(grant, purpose, charged)

  if not grant.has_purpose(purpose) { fail Refusal.charge_outside_purpose(grant_name, purpose) }
  if grant.budget?.room(purpose) is some(room) and charged > room {
    fail Refusal.charge_exceeds_purpose(grant_name, purpose, charged - room)
  }
}
