// How a grant's award is divided among its purposes, and what each has spent.
import ./allowed { is_budget_sound }
import ./entry { Refusal }
import ./terms { Amount, Money, Percent, Terms, cents_named }

// One purpose's part of a budget.
pub data Line { amount: Money, spent: Money = 0 }

pub type Budget {
  pub readonly promised: Money,
  pub readonly leeway: Percent,
  pub readonly lines: Map<Text, Line>,  // By purpose, in the order that the grant lists them.
}
  claim @lines.values().sum(line => line.amount.units) == @promised.units
  // No purpose has spent more than its limit.
  claim every _, line in @lines {
    line.amount >= 0 and 0 <= line.spent.units <= limit_cents(self, line.amount.units)
  }

// The most that a purpose with a budget of this many cents may spend.
pub spec fn limit_cents(budget: Budget, cents: Int) -> Int {
  min(cents * (100 + budget.leeway) / 100, budget.promised.units)
}

// Whether a budget is just the one that these terms award, with nothing spent.
pub spec fn is_as_awarded(budget: Budget, terms: Terms) -> Bool {
  every purpose: Text {
    budget.lines.get(purpose)
      == if terms.budgets.get(purpose) is some(amount) { Line { amount } } else { none }
  }
}

// Returns none for terms that have no budget.
internal fn Budget.of(terms: Terms) -> Budget? {
  proved require is_budget_sound(terms) and cents_named(terms) <= Int.max_value()
  claim (result is none) == terms.budgets.is_empty()
  claim if result is some(budget) { is_as_awarded(budget, terms) }

  if terms.budgets.is_empty() { return none }
  var lines = Map<Text, Line>(), unplaced = copy terms.budgets
  for at, purpose in terms.purposes {
    invariant lines.values().sum(line => line.amount.units)
        + unplaced.values().sum(each => each.units)
      == terms.budgets.values().sum(each => each.units)
    invariant every key: Text {
      if terms.purposes[..at].has(key) {
        not unplaced.has(key)
          and terms.budgets.get(key) is some(amount)
          and lines.get(key) == Line { amount }
      } else {
        not lines.has(key) and unplaced.get(key) == terms.budgets.get(key)
      }
    }

    if unplaced.swap_remove(purpose) is some(amount) { lines[purpose] = Line { amount } }
  }

  Budget { promised: terms.promised(), leeway: terms.leeway else 0, lines }
}

// The most that a purpose with this much budget may spend.
internal fn Budget.limit_for(self, amount: Money) -> Money {
  proved require 0 <= amount <= @promised
  claim result.units == limit_cents(self, amount.units)

  extra = amount.mul_div(@leeway, 100, :floor) else panic("leeway is at most the whole")
  amount + min(extra, @promised - amount)
}

// How much more a purpose may spend before it reaches its limit. One with no budget has no room.
internal fn Budget.room(self, purpose: Str) -> Money {
  line = @lines.get(purpose) else return 0
  @limit_for(line.amount) - line.spent
}

// Where one purpose of a budgeted grant stands.
pub data Row { purpose: Text, budget: Money, limit: Money, spent: Money, spendable: Money }

// Whether there's a row with the right figures for each line of a budget.
pub spec fn are_rows_right(rows: [Row], budget: Budget, spendable: Money) -> Bool {
  rows.map(row => row.purpose) == budget.lines.keys() and every row in rows {
    budget.lines.get(row.purpose) is some(line)
      and row.budget == line.amount
      and row.limit.units == limit_cents(budget, line.amount.units)
      and row.spent == line.spent
      and row.spendable.units == min(row.limit.units - row.spent.units, spendable.units)
  }
}

// `spendable` is what the whole grant is free to spend.
internal fn Budget.rows(self, spendable: Money) -> List<Row> {
  claim are_rows_right(result, self, spendable)

  @lines.map((purpose, line) => {
    limit = @limit_for(line.amount)
    Row {
      purpose,
      budget: line.amount,
      limit,
      spent: line.spent,
      spendable: min(limit - line.spent, spendable),
    }
  })
}

internal fn Budget.add_spending(edit self, purpose: Str, change: Money) {
  proved require @lines.get(purpose) is some(line)
    and 0 <= line.spent.units + change.units <= limit_cents(self, line.amount.units)
  claim every key: Text { @lines.get(key)?.amount == (old @lines).get(key)?.amount }

  @lines[purpose].spent += change
}

// Fails unless this much budget could be moved from one purpose to another.
internal fn Budget.check_move(self, from: Str, to: Str, amount: Amount) {
  if from == to { fail Refusal.same_purpose }
  line = @lines.get(from) else fail Refusal.exceeds_budget(from, 0)
  if amount > line.amount { fail Refusal.exceeds_budget(from, line.amount) }
  limit = @limit_for(line.amount - amount)
  if line.spent > limit { fail Refusal.already_spent(from, line.spent, limit) }
}

internal fn Budget.move(edit self, from: Str, to: Str, amount: Amount) {
  // Budget.check_move has passed.
  proved require from != to
    and @lines.get(from) is some(line)
    and amount <= line.amount
    and line.spent.units <= limit_cents(self, line.amount.units - amount.units)

  @lines[from].amount -= amount
  @lines.get_or_insert(to, Line { amount: 0 }).amount += amount
}
