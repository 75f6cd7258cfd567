// The change that each kind of entry makes to a book. Book.record picks the one for its event.
//
// The claims here only help to prove those of Book.record. Each change claims, for its own event,
// when it's accepted and what it does. A few also claim one of the owner's rules.
part of book

// These take one Map, and not the book, so that a change can edit a grant and an expense at once.
fn find_grant(grants: Map<Text, Grant>, name: Str) -> edit Grant fails Refusal {
  grants.get(name) else fail Refusal.unknown_grant(name)
}

fn find_expense(expenses: Map<Text, Expense>, name: Str) -> edit Expense fails Refusal {
  expenses.get(name) else fail Refusal.unknown_expense(name)
}

fn find_donation(donations: Map<Text, Donation>, name: Str) -> edit Donation fails Refusal {
  donations.get(name) else fail Refusal.unknown_donation(name)
}

// Each of the four changes that bring in new money is given the volume that includes it.
fn Book.award(edit self, name: Str, terms: Terms, volume: Money) {
  proved require volume.units == @volume.units + cents_named(terms)
  spec event = Event.award(name, terms)
  claim succeeds == is_allowed(old self, event)
  claim if succeeds { effects.follows(self, old self, event) }

  if @grants.has(name) { fail Refusal.duplicate_grant(name) }
  prove every _, expense in @expenses { cents_charged(expense, name) == 0 }
  prove every purpose: Text {
    @expenses.values().sum(expense => cents_charged_for(purpose, expense, name)) == 0
  }

  @grants[name] = Grant.new(terms)
  @volume = volume
}

fn Book.receive(edit self, grant: Str, amount: Amount, volume: Money) {
  proved require volume.units == @volume.units + amount.units
  spec event = Event.receipt(grant, amount)
  claim succeeds == is_allowed(old self, event)
  claim if succeeds { effects.follows(self, old self, event) }

  find_grant(edit @grants, grant).receive(amount)
  @volume = volume
}

fn Book.refund(edit self, grant: Str, amount: Amount) {
  spec event = Event.refund(grant, amount)
  claim succeeds == is_allowed(old self, event)
  claim if succeeds { effects.follows(self, old self, event) }

  find_grant(edit @grants, grant).refund(amount)
}

fn Book.add_expense(edit self, name: Str, date: Date, amount: Amount, purpose: Str, volume: Money) {
  proved require date >= @latest and volume.units == @volume.units + amount.units
  spec event = Event.expense(name, amount, purpose)
  claim succeeds == is_allowed(old self, event)
  claim if succeeds { effects.follows(self, old self, event) }

  if @expenses.has(name) { fail Refusal.duplicate_expense(name) }
  @expenses[name] = Expense.new(date, amount, purpose)
  @latest = date
  @volume = volume
}

fn Book.reclassify(edit self, name: Str, purpose: Str) {
  spec event = Event.reclassify(name, purpose)
  claim succeeds == is_allowed(old self, event)
  claim if succeeds { effects.follows(self, old self, event) }
  claim effects.only_budgets_differ(@grants, old @grants)

  edit expense = find_expense(edit @expenses, name)
  if expense.purpose == purpose { fail Refusal.already_classified(purpose) }

  // A charge is part of what its grant has spent on the old purpose, so it can come off that.
  prove every key: Text {
    cents_charged_for(expense.purpose, expense, key)
      <= (old @expenses).values().sum(each => cents_charged_for(expense.purpose, each, key))
  }

  // Every grant is asked before any is changed, so that a refusal changes nothing.
  for payer, amount in expense.charges {
    invariant every key, part in expense.charges {
      _rest.has(key) or may_keep(@grants[key], purpose, part)
    }

    charges.check_reclassified(payer, @grants[payer], purpose, amount)
  }

  for payer, amount in expense.charges {
    invariant every key: Text { @grants.has(key) == (old @grants).has(key) }
    invariant every key, before in old @grants {
      @grants.get(key) is some(after)
        and if _rest.has(key) or not expense.charges.has(key) {
          identical(after, before)
        } else {
          has_moved_spending(after, before, expense.purpose, purpose, cents_charged(expense, key))
        }
    }

    invariant @grants.values().sum(grant => cents_named(grant.terms))
      == (old @grants).values().sum(grant => cents_named(grant.terms))
    invariant @grants.values().sum(grant => grant.received.units)
      == (old @grants).values().sum(grant => grant.received.units)

    @grants[payer].move_spending(expense.purpose, purpose, amount)
  }

  expense.reclassify(purpose)
}

fn Book.charge(edit self, expense_name: Str, grant_name: Str, portion: Portion) {
  spec event = match portion {
    :exactly(part) => Event.charge(expense_name, grant_name, part)
    :rest => Event.charge(expense_name, grant_name, none)
    :max => Event.charge_max(expense_name, grant_name)
  }

  claim succeeds == is_allowed(old self, event)
  claim if succeeds { effects.follows(self, old self, event) }

  edit expense = find_expense(edit @expenses, expense_name)
  edit grant = find_grant(edit @grants, grant_name)
  amount = charges.amount_to_charge(expense, grant_name, grant, portion)
  expense.charge(grant_name, amount)
  grant.add_spending(expense.purpose, amount)
}

fn Book.uncharge(edit self, expense_name: Str, grant_name: Str, part: Amount?) {
  spec event = Event.uncharge(expense_name, grant_name, part)
  claim succeeds == is_allowed(old self, event)
  claim if succeeds { effects.follows(self, old self, event) }

  edit expense = find_expense(edit @expenses, expense_name)
  edit grant = find_grant(edit @grants, grant_name)
  amount = expense.uncharge(grant_name, part)
  grant.add_spending(expense.purpose, -amount)
  spec paid_for = expense.purpose
  prove every purpose: Text, name: Text {
    @expenses.values().sum(each => cents_charged_for(purpose, each, name))
      == (old @expenses).values().sum(each => cents_charged_for(purpose, each, name))
        - if purpose == paid_for and name == grant_name { amount.units } else { 0 }
  }
}

fn Book.disallow(edit self, expense: Str, grant: Str, part: Amount?) {
  spec event = Event.disallow(expense, grant, part)
  claim succeeds == is_allowed(old self, event)
  claim if succeeds { effects.follows(self, old self, event) }

  @uncharge(expense, grant, part)
  find_expense(edit @expenses, expense).set_ceiling(grant)
}

fn Book.advance_report(edit self, grant: Str, report: Str, step: Step) {
  spec event = Event.report(grant, report, step)
  claim succeeds == is_allowed(old self, event)
  claim if succeeds { effects.follows(self, old self, event) }

  find_grant(edit @grants, grant).advance_report(report, step)
}

fn Book.add_donation(edit self, name: Str, date: Date, amount: Amount, volume: Money) {
  proved require date >= @latest and volume.units == @volume.units + amount.units
  spec event = Event.donation(name, amount)
  claim succeeds == is_allowed(old self, event)
  claim if succeeds { effects.follows(self, old self, event) }

  if @donations.has(name) { fail Refusal.duplicate_donation(name) }
  @donations[name] = Donation.new(date, amount)
  @latest = date
  @volume = volume
}

fn Book.match_gift(edit self, donation_name: Str, grant_name: Str) {
  spec event = Event.match_gift(donation_name, grant_name)
  claim succeeds == is_allowed(old self, event)
  claim if succeeds { effects.follows(self, old self, event) }
  claim effects.moves_no_donation(@donations, old @donations)

  edit donation = find_donation(edit @donations, donation_name)
  edit grant = find_grant(edit @grants, grant_name)
  grant.check_gift(donation.date)
  donation.match_to(grant_name)
  grant.add_matched(donation.amount)
}

fn Book.reverse_gift(edit self, name: Str) {
  spec event = Event.reverse_gift(name)
  claim succeeds == is_allowed(old self, event)
  claim if succeeds { effects.follows(self, old self, event) }
  claim effects.moves_no_donation(@donations, old @donations)

  edit donation = find_donation(edit @donations, name)
  if donation.reverse() is :matched(grant) { @grants[grant].add_matched(-donation.amount) }
}

fn Book.waive_match(edit self, grant: Str) {
  spec event = Event.waive_match(grant)
  claim succeeds == is_allowed(old self, event)
  claim if succeeds { effects.follows(self, old self, event) }

  find_grant(edit @grants, grant).waive_match()
}

fn Book.request_extension(edit self, grant: Text, deadline: Deadline, until: Date) {
  spec event = Event.request_extension(grant, deadline, until)
  claim succeeds == is_allowed(old self, event)
  claim if succeeds { effects.follows(self, old self, event) }

  find_grant(@grants, grant).check_extension(deadline, until)
  @pending.get_or_insert(grant, Pending.new()).add_extension(deadline, until)
}

fn Book.approve_extension(edit self, name: Text, deadline: Deadline, until: Date?) {
  spec event = Event.approve_extension(name, deadline, until)
  claim succeeds == is_allowed(old self, event)
  claim if succeeds { effects.follows(self, old self, event) }

  edit grant = find_grant(edit @grants, name)
  edit pending = @pending.get(name) else fail Refusal.extension_not_requested
  request = pending.extension(deadline) else fail Refusal.extension_not_requested
  granted = request.granted(until) else fail Refusal.ambiguous_date
  grant.extend(deadline, granted)
  pending.remove_extension(deadline)
}

fn Book.deny_extension(edit self, grant: Text, deadline: Deadline) {
  spec event = Event.deny_extension(grant, deadline)
  claim succeeds == is_allowed(old self, event)
  claim if succeeds { effects.follows(self, old self, event) }

  _ = find_grant(@grants, grant)
  edit pending = @pending.get(grant) else fail Refusal.extension_not_requested
  if pending.extension(deadline) is none { fail Refusal.extension_not_requested }
  pending.remove_extension(deadline)
}

fn Book.request_rebudget(edit self, grant: Text, from: Text, to: Text, amount: Amount) {
  spec event = Event.request_rebudget(grant, from, to, amount)
  claim succeeds == is_allowed(old self, event)
  claim if succeeds { effects.follows(self, old self, event) }

  find_grant(@grants, grant).check_rebudget(from, to, amount)
  @pending.get_or_insert(grant, Pending.new()).add_rebudget(from, to, amount)
}

fn Book.approve_rebudget(edit self, name: Text, from: Text, to: Text, amount: Amount?) {
  spec event = Event.approve_rebudget(name, from, to, amount)
  claim succeeds == is_allowed(old self, event)
  claim if succeeds { effects.follows(self, old self, event) }

  edit grant = find_grant(edit @grants, name)
  edit pending = @pending.get(name) else fail Refusal.rebudget_not_requested
  request = pending.rebudget(from, to) else fail Refusal.rebudget_not_requested
  granted = request.granted(amount) else fail Refusal.ambiguous_amount
  grant.rebudget(from, to, granted)
  pending.remove_rebudget(from, to)
}

fn Book.deny_rebudget(edit self, grant: Text, from: Text, to: Text) {
  spec event = Event.deny_rebudget(grant, from, to)
  claim succeeds == is_allowed(old self, event)
  claim if succeeds { effects.follows(self, old self, event) }

  _ = find_grant(@grants, grant)
  edit pending = @pending.get(grant) else fail Refusal.rebudget_not_requested
  if pending.rebudget(from, to) is none { fail Refusal.rebudget_not_requested }
  pending.remove_rebudget(from, to)
}

fn Book.terminate(edit self, grant: Text, date: Date) {
  proved require date >= @latest
  spec event = Event.terminate(grant)
  claim succeeds == is_allowed(old self, event)
  claim if succeeds { effects.follows(self, old self, event) }
  claim if succeeds {
    @grants.get(grant) is some(ended) and ended.terminated_on == date
  }

  find_grant(edit @grants, grant).terminate(date)
  _ = @pending.swap_remove(grant)
}
