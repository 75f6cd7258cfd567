// Compares a Book with a slow model, which keeps only the accepted entries and works everything out
// from them again each time. It's written from the rules, and calls nothing of the library's.
import random
import time { Date }
import ./book { Book }
import ./budget { Row }
import ./dice { Dice, History }
import ./entry { Entry, Event }
import ./installments { Blocker, Progress }
import ./pending { Rebudget }
import ./reports { Outstanding, Step }
import ./standing { Standing }
import ./terms { Amount, Deadline, Money, Period, Terms }

pub data Model { history: List<Entry> = [] }

// Returns the last value that `pick` finds in the history.
fn Model.last<T: Owned>(self, pick: fn(Entry) -> T?) -> T? {
  var found = @history.filter_map(pick)
  found.pop()
}

fn Model.total(self, amount_of: fn(Event) -> Money) -> Money {
  @history.sum(entry => amount_of(entry.event))
}

fn Model.has(self, event: Event) -> Bool { @history.any(entry => entry.event == event) }

pub fn Model.terms(self, grant: Text) -> Terms? {
  @last<Terms>(entry => if entry.event is :award(g, terms) and g == grant { terms } else { none })
}

fn Model.received(self, grant: Text) -> Money {
  @total(event => match event {
    :receipt(g, amount) if g == grant => amount
    :refund(g, amount) if g == grant => -amount
    else => 0
  })
}

// The history holds each charge and approval with its amount or date filled in.
fn Model.charged(self, matches: fn(Text, Text) -> Bool) -> Money {
  @total(event => match event {
    :charge(e, g, some(amount)) if matches(e, g) => amount
    :uncharge(e, g, some(amount)) | :disallow(e, g, some(amount)) if matches(e, g) => -amount
    else => 0
  })
}

fn Model.matched(self, grant: Text) -> Money {
  @total(event => match event {
    :donation(d, amount) if @has(:match_gift(d, grant)) and not @has(:reverse_gift(d)) => amount
    else => 0
  })
}

pub fn Model.terminated(self, grant: Text) -> Date? {
  @last<Date>(entry => if entry.event == :terminate(grant) { entry.date } else { none })
}

fn Model.approved(self, grant: Text, deadline: Deadline) -> Date? {
  @last<Date>(entry => match entry.event {
    :approve_extension(g, d, until) if g == grant and d == deadline => until
    else => none
  })
}

fn Model.last_day(self, grant: Text, terms: Terms, deadline: Deadline) -> Date {
  agreed = @approved(grant, deadline) else match deadline {
    :spending => terms.period.last
    :gifts => terms.gift_period?.last else terms.period.last
  }

  min(agreed, @terminated(grant) else agreed)
}

// Every date that has been requested since the last decision, oldest first.
fn Model.requested_dates(self, grant: Text, deadline: Deadline) -> List<Date> {
  var dates = List<Date>()
  for entry in @history {
    match entry.event {
      :request_extension(g, d, until) if g == grant and d == deadline => dates.push(until)
      :approve_extension(g, d, _) | :deny_extension(g, d) if g == grant and d == deadline =>
        dates.clear()
      :terminate(g) if g == grant => dates.clear()
      else => {}
    }
  }

  dates
}

pub fn Model.requested(self, grant: Text, deadline: Deadline) -> Date? {
  @requested_dates(grant, deadline).last()
}

// What an approval grants: the value that it gives, or else the one that every request named.
fn approved_value<T: Equal + Copy>(given: T?, requested: [T]) -> T? {
  first = try requested.first()
  if given is not none { return given }
  if requested.all(each => each == first) { first } else { none }
}

fn Model.is_settled(self, grant: Text, report: Text) -> Bool {
  @has(:report(grant, report, :accept)) or @has(:report(grant, report, :waive))
}

fn Model.last_step(self, grant: Text, report: Text) -> Step? {
  @last<Step>(entry => if entry.event is :report(g, r, step) and g == grant and r == report {
    step
  } else {
    none
  })
}

fn Model.is_used(self, donation: Text) -> Bool {
  @history.any(entry => entry.event is :match_gift(d, _) | :reverse_gift(d) and d == donation)
}

fn Model.needs_match(self, grant: Text) -> Bool {
  @terms(grant) is some(terms)
    and terms.installments.any(each => each.matching is not none)
    and not @has(:waive_match(grant))
}

fn Model.may_extend(self, grant: Text, deadline: Deadline, until: Date) -> Bool {
  @terms(grant) is some(terms)
    and @terminated(grant) is none
    and until > @last_day(grant, terms, deadline)
    and (deadline == :spending or @needs_match(grant))
}

// The entry that introduced an expense or a donation. The test never gives those the same name.
fn Model.origin(self, name: Text) -> Entry? {
  @last<Entry>(entry => if entry.event is :expense(n, _, _) | :donation(n, _) and n == name {
    entry
  } else {
    none
  })
}

// What an expense is for, by the last entry that says.
fn Model.purpose_of(self, expense: Text) -> Text? {
  @last<Text>(entry => match entry.event {
    :expense(e, _, purpose) | :reclassify(e, purpose) if e == expense => purpose
    else => none
  })
}

fn promised(terms: Terms) -> Money { terms.installments.sum(each => Money(each.amount)) }

fn is_budget_sound(terms: Terms) -> Bool {
  if terms.budgets.is_empty() { return terms.leeway is none }
  Set.of(terms.budgets.keys()) == Set.of(terms.purposes)
    and terms.budgets.values().sum(each => Money(each)) == promised(terms)
}

fn limit(terms: Terms, budget: Money) -> Money {
  min(budget + Money.units(budget.units * (terms.leeway else 0) / 100), promised(terms))
}

pub fn Model.purposes(self, grant: Text, terms: Terms) -> List<Text> {
  var purposes = copy terms.purposes
  for entry in @history {
    if entry.event is :approve_rebudget(g, _, to, _) and g == grant { purposes.push_unique(to) }
  }

  purposes
}

fn Model.budget(self, grant: Text, terms: Terms, purpose: Text) -> Money {
  Money(terms.budgets.get(purpose) else 0) + @total(event => match event {
    :approve_rebudget(g, from, _, some(amount)) if g == grant and from == purpose => -amount
    :approve_rebudget(g, _, to, some(amount)) if g == grant and to == purpose => amount
    else => 0
  })
}

fn Model.spent_on(self, grant: Text, purpose: Text) -> Money {
  @charged((e, g) => g == grant and @purpose_of(e) == purpose)
}

// Whether a grant could pay this much more for a purpose.
fn Model.has_room(self, grant: Text, terms: Terms, purpose: Text, amount: Money) -> Bool {
  @charged((_, g) => g == grant) + amount <= promised(terms)
    and (terms.budgets.is_empty()
      or @spent_on(grant, purpose) + amount <= limit(terms, @budget(grant, terms, purpose)))
}

pub fn Model.rebudgets(self, grant: Text) -> List<Rebudget> {
  var pending = List<Rebudget>()
  for entry in @history {
    match entry.event {
      :request_rebudget(g, from, to, amount) if g == grant => {
        pending.retain(each => (each.from, each.to) != (from, to))
        pending.push(Rebudget { from, to, amount })
      }
      :approve_rebudget(g, from, to, _) | :deny_rebudget(g, from, to) if g == grant =>
        pending.retain(each => (each.from, each.to) != (from, to))
      :terminate(g) if g == grant => pending.clear()
      else => {}
    }
  }

  pending
}

// Every amount that has been requested for one move since the last decision on it.
fn Model.requested_amounts(self, grant: Text, from: Text, to: Text) -> List<Amount> {
  var amounts = List<Amount>()
  for entry in @history {
    match entry.event {
      :request_rebudget(g, f, t, amount) if (g, f, t) == (grant, from, to) => amounts.push(amount)
      :approve_rebudget(g, f, t, _) | :deny_rebudget(g, f, t) if (g, f, t) == (grant, from, to) =>
        amounts.clear()
      :terminate(g) if g == grant => amounts.clear()
      else => {}
    }
  }

  amounts
}

fn Model.may_move(self, grant: Text, from: Text, to: Text, amount: Amount) -> Bool {
  terms = @terms(grant) else return false
  left = @budget(grant, terms, from) - amount
  @terminated(grant) is none
    and from != to
    and left >= 0
    and @spent_on(grant, from) <= limit(terms, left)
}

// What a grant still paid for an expense just after its funder's latest disallowance.
fn Model.ceiling(self, expense: Text, grant: Text) -> Money? {
  at = try @history.find_last_where(
    entry => entry.event is :disallow(e, g, _) and e == expense and g == grant
  )
  Model { history: copy @history[..at + 1] }.charged((e, g) => e == expense and g == grant)
}

fn Model.allowed_charge(self, expense: Text, grant: Text, part: Amount?) -> Amount? {
  terms = try @terms(grant)
  origin = try @origin(expense)
  :expense(_, cost, _) = origin.event else return none
  purpose = try @purpose_of(expense)
  left = cost - @charged((e, _) => e == expense)
  amount = try Amount.of(part else left)
  is_allowed = amount <= left
    and @purposes(grant, terms).has(purpose)
    and terms.period.first <= origin.date <= @last_day(grant, terms, :spending)
    and @has_room(grant, terms, purpose, amount)
    and (@ceiling(expense, grant) is not some(ceiling)
      or @charged((e, g) => e == expense and g == grant) + amount <= ceiling)
  if is_allowed { amount } else { none }
}

// Tries each amount that the uncanceled installments have room for, from the largest down.
fn Model.largest_charge(self, expense: Text, grant: Text) -> Amount? {
  :expense(_, cost, _) = (try @origin(expense)).event else return none
  terms = try @terms(grant)
  end = @terminated(grant)
  kept = terms.installments.filter(each => end is not some(last) or (each.opens else last) <= last)
  room = kept.sum(each => Money(each.amount)) - @charged((_, g) => g == grant)
  for cents in reverse 1..=min(cost.units, room.units) {
    if @allowed_charge(expense, grant, Money.units(cents)) is some(amount) { return amount }
  }

  none
}

fn Model.allowed_reversal(self, expense: Text, grant: Text, part: Amount?) -> Amount? {
  charged = @charged((e, g) => e == expense and g == grant)
  amount = try Amount.of(part else charged)
  if amount <= charged { amount } else { none }
}

// Tries the correction, and looks for a grant that then pays for a purpose that it mustn't.
fn Model.may_reclassify(self, expense: Text, purpose: Text) -> Bool {
  if @purpose_of(expense) is not some(current) or current == purpose { return false }
  correction = Entry { date: Date.from_day_number(0), event: :reclassify(expense, purpose) }
  after = Model { history: @history + [correction] }
  for entry in @history {
    :award(grant, terms) = entry.event else continue
    if after.spent_on(grant, purpose) == 0 { continue }
    if not after.purposes(grant, terms).has(purpose) { return false }
    if not after.has_room(grant, terms, purpose, 0) { return false }
  }

  true
}

// Returns the event as the history should keep it, or none if it has to be refused.
fn Model.allowed(self, event: Event) -> Event? {
  is_allowed = match event {
    :charge(e, g, part) => return :charge(e, g, try @allowed_charge(e, g, part))
    :charge_max(e, g) => return :charge(e, g, try @largest_charge(e, g))
    :uncharge(e, g, part) => return :uncharge(e, g, try @allowed_reversal(e, g, part))
    :disallow(e, g, part) => return :disallow(e, g, try @allowed_reversal(e, g, part))
    :approve_extension(g, deadline, granted) => {
      until = try approved_value(granted, @requested_dates(g, deadline))
      return if @may_extend(g, deadline, until) {
        :approve_extension(g, deadline, until)
      } else {
        none
      }
    }
    :approve_rebudget(g, from, to, granted) => {
      amount = try approved_value(granted, @requested_amounts(g, from, to))
      return if @may_move(g, from, to, amount) {
        :approve_rebudget(g, from, to, amount)
      } else {
        none
      }
    }
    :award(g, terms) => @terms(g) is none and is_budget_sound(terms)
    :receipt(g, _) => @terms(g) is not none
    :refund(g, amount) => amount <= @received(g)
    :expense(name, _, _) | :donation(name, _) => @origin(name) is none
    :reclassify(e, purpose) => @may_reclassify(e, purpose)
    :report(g, report, step) => (try @terms(g)).reports.has(report)
      and not @is_settled(g, report)
      and (step is :submit | :waive or @last_step(g, report) == :submit)
    :match_gift(d, g) => {
      terms = try @terms(g)
      first = terms.gift_period?.first else terms.period.first
      @needs_match(g)
        and first <= (try @origin(d)).date <= @last_day(g, terms, :gifts)
        and not @is_used(d)
    }
    :reverse_gift(d) => @origin(d) is not none and not @has(event)
    :waive_match(g) => @needs_match(g)
    :request_extension(g, deadline, until) => @may_extend(g, deadline, until)
    :deny_extension(g, deadline) => @requested(g, deadline) is not none
    :request_rebudget(g, from, to, amount) => @may_move(g, from, to, amount)
    :deny_rebudget(g, from, to) => not @requested_amounts(g, from, to).is_empty()
    :terminate(g) => @terms(g) is not none and not @has(event)
  }

  if is_allowed { event } else { none }
}

// Keeps an entry if the rules allow it, and returns whether they do.
pub fn Model.record(edit self, entry: Entry) -> Bool {
  event = @allowed(entry.event) else return false
  @history.push(Entry { date: entry.date, event })
  true
}

fn Model.outstanding(self, grant: Text, terms: Terms, name: Text) -> Outstanding? {
  if @is_settled(grant, name) { return none }
  due = terms.reports[name]
  match @last_step(grant, name) {
    none => Outstanding { name, due, status: :unsent }
    some(:submit) => Outstanding { name, due, status: :submitted }
    else => Outstanding { name, due, status: :rejected }
  }
}

fn Model.installments(self, grant: Text, terms: Terms, today: Date) -> List<Progress> {
  var list = List<Progress>(), gifts = @matched(grant).units, unraised = 0
  for installment in terms.installments {
    var blockers = List<Blocker>()
    for name in installment.reports {
      if @outstanding(grant, terms, name) is some(report) { blockers.push(:report(report)) }
    }

    if installment.opens is some(opens) and opens > (@terminated(grant) else today) {
      blockers = if @terminated(grant) is none {
        [Blocker.not_open(opens)] + blockers
      } else {
        [:canceled]
      }
    }

    var cents = if blockers.is_empty() { installment.amount.units } else { 0 }
    var waiting_share: Money = 0
    if installment.matching is some(matching) and not @has(:waive_match(grant)) {
      target = matching.target.units
      used = min(gifts, target)
      gifts -= used
      unraised += target - used
      if used < target {
        cents = if matching.is_pro_rata { cents * used / target } else { 0 }
        (short, last) = (Money.units(unraised), @last_day(grant, terms, :gifts))
        is_waiting = blockers.any(each => each is :not_open(_) | :report(_))
        if matching.is_pro_rata and today > last and is_waiting {
          waiting_share = Money.units(installment.amount.units * used / target)
        }

        blockers.push(
          if today <= last { :match_short(short, last) } else { :match_missed(short, last) }
        )
      }
    }

    list.push(Progress {
      amount: installment.amount,
      earned: Money.units(cents),
      blockers,
      waiting_share,
    })
  }

  list
}

// What each installment would earn in the end, if every report were waived and nothing else
// changed.
pub fn Model.final_earnings(self, grant: Text, terms: Terms) -> List<Money> {
  date = Date { year: 9999, month: 12, day: 31 }
  waivers = terms.reports.map((name, _) => Entry { date, event: :report(grant, name, :waive) })
  Model { history: @history + waivers }.installments(grant, terms, date).map(each => each.earned)
}

// A standing, and the figures that the library works out from one.
pub data Expected { standing: Standing, held_back: Money, spent_ahead: Money, due_back: Money }

// Counts the cents, from the first up to `limit`, that pass a test.
fn count_cents(limit: Money, passes: fn(Money) -> Bool) -> Money {
  var count = 0
  for n in 1..=limit.units {
    if passes(Money.units(n)) { count += 1 }
  }

  Money.units(count)
}

fn Model.rows(self, grant: Text, terms: Terms, spendable: Money) -> List<Row> {
  if terms.budgets.is_empty() { return [] }
  var rows = List<Row>()
  for purpose in @purposes(grant, terms) {
    budget = @budget(grant, terms, purpose)
    spent = @spent_on(grant, purpose)
    rows.push_unique(Row {
      purpose,
      budget,
      limit: limit(terms, budget),
      spent,
      spendable: count_cents(spendable, n => spent + n <= limit(terms, budget)),
    })
  }

  rows
}

pub fn Model.expected(self, grant: Text, terms: Terms, today: Date) -> Expected {
  installments = @installments(grant, terms, today)
  earned = installments.sum(each => each.earned)
  received = @received(grant)
  spent = @charged((_, g) => g == grant)
  period = Period { first: terms.period.first, last: @last_day(grant, terms, :spending) }
  has_ended = @terminated(grant) is not none or today > period.last
  is_open = not has_ended and today >= period.first

  // Cent number n of a grant is received, earned or spent if that total reaches n.
  released = count_cents(earned, n => n <= spent)
  returnable = count_cents(received, n => n > earned or n > spent)
  spendable = count_cents(received, n => is_open and n <= earned and n > spent)
  Expected {
    standing: Standing {
      phase: if has_ended { :ended } else if is_open { :open } else { :not_started },
      period,
      promised: promised(terms),
      earned,
      received,
      spent,
      released,
      spendable,
      returnable,
      receivable: count_cents(earned, n => n > received and (n <= spent or not has_ended)),
      matched: @matched(grant),
      by_purpose: @rows(grant, terms, spendable),
      installments,
      reports: terms.reports.filter_map((name, _) => @outstanding(grant, terms, name)),
    },
    held_back: count_cents(received, n => n > earned or (n > spent and not is_open)),
    spent_ahead: count_cents(spent, n => n > earned),
    due_back: if has_ended { returnable } else { 0 },
  }
}

pub fn Model.uncharged_expenses(self) -> Money {
  @total(event => if event is :expense(_, amount, _) { amount } else { 0 })
    - @charged((_, _) => true)
}

pub fn Model.unmatched_donations(self) -> Money {
  @total(event => if event is :donation(d, amount) and not @is_used(d) { amount } else { 0 })
}

fn compare(book: Book, model: Model, grant: Text, today: Date) {
  terms = model.terms(grant) else return
  standing = book.standing(grant, today)
  expect model.expected(grant, terms, today) == Expected {
    standing,
    held_back: standing.held_back(),
    spent_ahead: standing.spent_ahead(),
    due_back: standing.due_back(),
  }

  for deadline in Deadline.all {
    expect Map.of_pairs(book.pending_extensions(grant)).get(deadline)
      == model.requested(grant, deadline)
  }

  expect book.grants[grant].purposes == model.purposes(grant, terms)
  expect book.pending_rebudgets(grant) == model.rebudgets(grant)
}

fn is_recorded(edit book: Book, entry: Entry) -> Bool {
  book.record(entry) catch _ { return false }
  true
}

// What a grant would still have spent beyond its earnings, if its funder waived all that it can.
fn never_released(take book: Book, grant: Text) -> Money {
  date = Date { year: 9999, month: 12, day: 31 }
  waivers = book.grants[grant].terms.reports.map((name, _) => Event.report(grant, name, :waive))
  for event in waivers + [:waive_match(grant)] { _ = is_recorded(edit book, Entry { date, event }) }
  book.standing(grant, date).spent_ahead()
}

// A book has to accept the same entries as the model, and give the same figures after each.
fn compare_history(seed: u64, history: History) {
  var dice = Dice { rng: random.new(seed) }, book = Book.new(), model = Model {}
  for step in 0..240 {
    entry = Entry { date: Date.from_day_number(step / 12), event: dice.event(history) }
    is_allowed = model.record(entry)
    is_accepted = is_recorded(edit book, entry)
    if is_accepted and entry.event is :charge_max(_, grant) {
      expect never_released(book, grant) == 0
    }

    expect is_accepted == is_allowed
    if not is_allowed { continue }

    expect book.uncharged_expenses() == model.uncharged_expenses()
    expect book.unmatched_donations() == model.unmatched_donations()
    for grant in ["grant0", "grant1", "grant2"] {
      compare(book, model, grant, max(entry.date, dice.date()))
    }
  }
}

test "a book agrees with the model in a general history" (seed: u64) {
  compare_history(seed, :general)
}

test "a book agrees with the model when grants have budgets" (seed: u64) {
  compare_history(seed, :budgets)
}

test "a book agrees with the model when costs are corrected" (seed: u64) {
  compare_history(seed, :corrections)
}

test "a book agrees with the model when requests replace one another" (seed: u64) {
  compare_history(seed, :requests)
}

test "a book agrees with the model when costs are disallowed and charged again" (seed: u64) {
  compare_history(seed, :disallowances)
}

test "a book agrees with the model when grants are terminated, and then charged" (seed: u64) {
  compare_history(seed, :terminations)
}
