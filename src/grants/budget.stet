// How a grant's award is divided among its purposes, and what each has spent.
import ./entry { Refusal }
import ./terms { Amount, Money, Percent, Terms }

// One purpose's part of a budget.
pub data Line { amount: Money, spent: Money = 0 }

pub type Budget {
  pub readonly promised: Money,
  pub readonly leeway: Percent,
  pub readonly lines: Map<Text, Line>,  // By purpose, in the order that the grant lists them.
}
  claim @lines.values().sum(line => line.amount.units) == @promised.units
  // No purpose has spent more than its limit.
  claim every _, line in @lines {
    line.amount >= 0 and 0 <= line.spent.units <= limit_cents(self, line.amount.units)
  }

// The most that a purpose with a budget of this many cents may spend.
pub spec fn limit_cents(budget: Budget, cents: Int) -> Int {
  min(cents * (100 + budget.leeway) / 100, budget.promised.units)
}

// Returns none for terms that have no budget. They have to be sound.
internal fn Budget.of(terms: Terms) -> Budget? {
  if terms.budgets.is_empty() { return none }
  var lines = Map<Text, Line>()
  for purpose in terms.purposes { lines[purpose] = Line { amount: terms.budgets[purpose] } }

  Budget { promised: terms.promised(), leeway: terms.leeway else 0, lines }
}

// The most that a purpose with this much budget may spend.
internal fn Budget.limit_for(self, amount: Money) -> Money {
  proved require 0 <= amount <= @promised
  claim result.units == limit_cents(self, amount.units)

  extra = amount.mul_div(@leeway, 100, :floor) else panic("leeway is at most the whole")
  amount + min(extra, @promised - amount)
}

// How much more a purpose may spend before it reaches its limit. One with no budget has no room.
internal fn Budget.room(self, purpose: Str) -> Money {
  line = @lines.get(purpose) else return 0
  @limit_for(line.amount) - line.spent
}

// Where one purpose of a budgeted grant stands.
pub data Row { purpose: Text, budget: Money, limit: Money, spent: Money, spendable: Money }

// `spendable` is what the whole grant is free to spend.
internal fn Budget.rows(self, spendable: Money) -> List<Row> {
  @lines.map((purpose, line) => {
    limit = @limit_for(line.amount)
    Row {
      purpose,
      budget: line.amount,
      limit,
      spent: line.spent,
      spendable: min(limit - line.spent, spendable),
    }
  })
}

internal fn Budget.add_spending(edit self, purpose: Str, change: Money) {
  @lines[purpose].spent += change
}

// Fails unless this much budget could be moved from one purpose to another.
internal fn Budget.check_move(self, from: Str, to: Str, amount: Amount) {
  if from == to { fail Refusal.same_purpose }
  line = @lines.get(from) else fail Refusal.exceeds_budget(from, 0)
  if amount > line.amount { fail Refusal.exceeds_budget(from, line.amount) }
  limit = @limit_for(line.amount - amount)
  if line.spent > limit { fail Refusal.already_spent(from, line.spent, limit) }
}

internal fn Budget.move(edit self, from: Str, to: Str, amount: Amount) {
  @check_move(from, to, amount)
  @lines[from].amount -= amount
  @lines.get_or_insert(to, Line { amount: 0 }).amount += amount
}
