// Compares a Book with a slow model, which keeps only the accepted entries and works everything out
// from them again each time. It's written from the rules, and calls nothing of the library's.
import random
import time { Date }
import ./book { Book }
import ./entry { Entry, Event }
import ./reports { Step }
import ./terms { Amount, Deadline, Installment, Match, Money, Period, Terms }

type Model { history: List<Entry> = [] }

// Returns the last value that `pick` finds in the history.
fn Model.last<T: Owned>(self, pick: fn(Entry) -> T?) -> T? {
  var found = @history.filter_map(pick)
  found.pop()
}

fn Model.total(self, amount_of: fn(Event) -> Money) -> Money {
  @history.sum(entry => amount_of(entry.event))
}

fn Model.has(self, event: Event) -> Bool { @history.any(entry => entry.event == event) }

fn Model.terms(self, grant: Text) -> Terms? {
  @last<Terms>(entry => if entry.event is :award(g, terms) and g == grant { terms } else { none })
}

fn Model.received(self, grant: Text) -> Money {
  @total(event => match event {
    :receipt(g, amount) if g == grant => amount
    :refund(g, amount) if g == grant => -amount
    else => 0
  })
}

// The history holds each charge and approval with its amount or date filled in.
fn Model.charged(self, matches: fn(Text, Text) -> Bool) -> Money {
  @total(event => match event {
    :charge(e, g, some(amount)) if matches(e, g) => amount
    :uncharge(e, g, some(amount)) | :disallow(e, g, some(amount)) if matches(e, g) => -amount
    else => 0
  })
}

fn Model.matched(self, grant: Text) -> Money {
  @total(event => match event {
    :donation(d, amount) if @has(:match_gift(d, grant)) and not @has(:reverse_gift(d)) => amount
    else => 0
  })
}

fn Model.terminated(self, grant: Text) -> Date? {
  @last<Date>(entry => if entry.event == :terminate(grant) { entry.date } else { none })
}

fn Model.last_day(self, grant: Text, terms: Terms, deadline: Deadline) -> Date {
  approved = @last<Date>(entry => match entry.event {
    :approve_extension(g, d, until) if g == grant and d == deadline => until
    else => none
  })

  agreed = approved else match deadline {
    :spending => terms.period.last
    :gifts => terms.gift_period?.last else @last_day(grant, terms, :spending)
  }

  min(agreed, @terminated(grant) else agreed)
}

fn Model.requested(self, grant: Text, deadline: Deadline) -> Date? {
  var pending: Date? = none
  for entry in @history {
    match entry.event {
      :request_extension(g, d, until) if g == grant and d == deadline => pending = until
      :approve_extension(g, d, _) | :deny_extension(g, d) if g == grant and d == deadline =>
        pending = none
      :terminate(g) if g == grant => pending = none
      else => {}
    }
  }

  pending
}

fn Model.is_settled(self, grant: Text, report: Text) -> Bool {
  @has(:report(grant, report, :accept)) or @has(:report(grant, report, :waive))
}

fn Model.needs_match(self, grant: Text) -> Bool {
  @terms(grant) is some(terms)
    and terms.installments.any(each => each.matching is not none)
    and not @has(:waive_match(grant))
}

fn Model.may_extend(self, grant: Text, deadline: Deadline, until: Date) -> Bool {
  @terms(grant) is some(terms)
    and @terminated(grant) is none
    and until > @last_day(grant, terms, deadline)
    and (deadline == :spending or @needs_match(grant))
}

// The entry that introduced an expense or a donation. The test never gives those the same name.
fn Model.origin(self, name: Text) -> Entry? {
  @last<Entry>(entry => if entry.event is :expense(n, _, _) | :donation(n, _) and n == name {
    entry
  } else {
    none
  })
}

fn Model.allowed_charge(self, expense: Text, grant: Text, part: Amount?) -> Amount? {
  terms = try @terms(grant)
  origin = try @origin(expense)
  :expense(_, cost, purpose) = origin.event else return none
  left = cost - @charged((e, _) => e == expense)
  amount = try Amount.of(part else left)
  is_allowed = amount <= left
    and terms.purposes.has(purpose)
    and terms.period.first <= origin.date <= @last_day(grant, terms, :spending)
    and @charged((_, g) => g == grant) + amount
      <= terms.installments.sum(each => Money(each.amount))
    and not @history.any(entry => entry.event is :disallow(e, g, _) and e == expense and g == grant)
  if is_allowed { amount } else { none }
}

fn Model.allowed_reversal(self, expense: Text, grant: Text, part: Amount?) -> Amount? {
  charged = @charged((e, g) => e == expense and g == grant)
  amount = try Amount.of(part else charged)
  if amount <= charged { amount } else { none }
}

// Returns the event as the history should keep it, or none if it has to be refused.
fn Model.allowed(self, event: Event) -> Event? {
  is_allowed = match event {
    :charge(e, g, part) => return :charge(e, g, try @allowed_charge(e, g, part))
    :uncharge(e, g, part) => return :uncharge(e, g, try @allowed_reversal(e, g, part))
    :disallow(e, g, part) => return :disallow(e, g, try @allowed_reversal(e, g, part))
    :approve_extension(g, deadline, granted) => {
      requested = try @requested(g, deadline)
      until = granted else requested
      return if @may_extend(g, deadline, until) {
        :approve_extension(g, deadline, until)
      } else {
        none
      }
    }
    :award(g, _) => @terms(g) is none
    :receipt(g, _) => @terms(g) is not none
    :refund(g, amount) => amount <= @received(g)
    :expense(name, _, _) | :donation(name, _) => @origin(name) is none
    :report(g, report, step) => {
      previous = @last<Step>(
        entry => if entry.event is :report(h, r, s) and h == g and r == report { s } else { none }
      )
      (try @terms(g)).reports.has(report)
        and not @is_settled(g, report)
        and (step is :submit | :waive or previous == :submit)
    }
    :match_gift(d, g) => {
      terms = try @terms(g)
      first = terms.gift_period?.first else terms.period.first
      @needs_match(g)
        and first <= (try @origin(d)).date <= @last_day(g, terms, :gifts)
        and not @history.any(
          entry => entry.event is :match_gift(n, _) | :reverse_gift(n) and n == d
        )
    }
    :reverse_gift(d) => @origin(d) is not none and not @has(event)
    :waive_match(g) => @needs_match(g)
    :request_extension(g, deadline, until) => @may_extend(g, deadline, until)
    :deny_extension(g, deadline) => @requested(g, deadline) is not none
    :terminate(g) => @terms(g) is not none and not @has(event)
  }

  if is_allowed { event } else { none }
}

fn Model.earned(self, grant: Text, terms: Terms, today: Date) -> List<Money> {
  var earned = List<Money>(), gifts = @matched(grant).units
  for installment in terms.installments {
    var cents = installment.amount.units
    if installment.matching is some(matching) and not @has(:waive_match(grant)) {
      target = matching.target.units
      used = min(gifts, target)
      gifts -= used
      cents = if matching.is_pro_rata or used == target { cents * used / target } else { 0 }
    }

    if installment.opens is some(opens) and opens > (@terminated(grant) else today) { cents = 0 }
    if installment.reports.any(report => not @is_settled(grant, report)) { cents = 0 }
    earned.push(Money.units(cents))
  }

  earned
}

fn compare(book: Book, model: Model, grant: Text, today: Date) {
  terms = model.terms(grant) else return
  standing = book.standing(grant, today)
  parts = model.earned(grant, terms, today)
  received = model.received(grant)
  spent = model.charged((_, g) => g == grant)
  has_ended = model.terminated(grant) is not none or today > model.last_day(grant, terms, :spending)
  is_open = not has_ended and today >= terms.period.first
  expect standing.installments.map(each => each.earned) == parts
  expect (standing.received, standing.spent, standing.matched)
    == (received, spent, model.matched(grant))

  // Cent number n of a grant is received, earned or spent if that total reaches n.
  earned = parts.sum(part => part)
  var released = 0, spendable = 0, returnable = 0, receivable = 0
  for n in 1..=max(received, earned).units {
    (is_received, is_earned, is_spent) = (n <= received.units, n <= earned.units, n <= spent.units)
    if is_earned and is_spent { released += 1 }
    if is_open and is_received and is_earned and not is_spent { spendable += 1 }
    if is_received and not (is_earned and is_spent) { returnable += 1 }
    if is_earned and not is_received and (is_spent or not has_ended) { receivable += 1 }
  }

  expect (standing.released.units, standing.spendable.units) == (released, spendable)
  expect (standing.returnable.units, standing.receivable.units) == (returnable, receivable)
  expect standing.due_back().units == if has_ended { returnable } else { 0 }
  for deadline in Deadline.all {
    expect Map.of_pairs(book.pending_extensions(grant)).get(deadline)
      == model.requested(grant, deadline)
  }
}

// Draws from a small world, so that entries often meet: a few names, cents and days.
type Dice { rng: random.Rng }

fn Dice.one_in(edit self, n: Int) -> Bool { @rng.below(n) == 0 }
fn Dice.name(edit self, kind: Str, count: Int) -> Text { "{kind}{@rng.below(count)}" }
fn Dice.amount(edit self) -> Amount { Money.units(1 + @rng.below(12)) }

fn Dice.part(edit self) -> Amount? {
  if @one_in(2) { @amount() } else { none }
}

fn Dice.date(edit self) -> Date { Date.from_day_number(@rng.below(20)) }

fn Dice.maybe_date(edit self) -> Date? {
  if @one_in(3) { @date() } else { none }
}

fn Dice.deadline(edit self) -> Deadline { Deadline.all[@rng.below(2)] }

fn Dice.period(edit self) -> Period {
  first = @rng.below(4)
  Period { first: Date.from_day_number(first), last: Date.from_day_number(first + @rng.below(14)) }
}

fn Dice.installment(edit self) -> Installment {
  Installment {
    amount: @amount(),
    opens: @maybe_date(),
    reports: if @one_in(3) { [@name("report", 2)] } else { [] },
    matching: if @one_in(2) { Match { target: @amount(), is_pro_rata: @one_in(2) } } else { none },
  }
}

fn Dice.terms(edit self) -> Terms {
  var installments = List<Installment>()
  for _ in 0..=@rng.below(4) { installments.push(@installment()) }
  Terms {
    purposes: [@name("purpose", 3), @name("purpose", 3)],
    period: @period(),
    installments,
    reports: Map.of_pairs<Text, Date>([("report0", @date()), ("report1", @date())]),
    gift_period: if @one_in(2) { @period() } else { none },
  }
}

fn Dice.event(edit self) -> Event {
  (grant, expense, gift) = (@name("grant", 3), @name("expense", 8), @name("gift", 8))
  match @rng.below(40) {
    0..=3 => :award(grant, @terms())
    4..=6 => :receipt(grant, @amount())
    7 => :refund(grant, @amount())
    8..=10 => :expense(expense, @amount(), @name("purpose", 3))
    11..=18 => :charge(expense, grant, @part())
    19 | 20 => :uncharge(expense, grant, @part())
    21 | 22 => :disallow(expense, grant, @part())
    23..=26 => :report(grant, @name("report", 3), Step.all[@rng.below(4)])
    27 | 28 => :donation(gift, @amount())
    29..=32 => :match_gift(gift, grant)
    33 | 34 => :request_extension(grant, @deadline(), @date())
    35 | 36 => :approve_extension(grant, @deadline(), @maybe_date())
    37 => :deny_extension(grant, @deadline())
    38 => :reverse_gift(gift)
    else => if @one_in(2) { :waive_match(grant) } else { :terminate(grant) }
  }
}

fn is_recorded(edit book: Book, entry: Entry) -> Bool {
  book.record(entry) catch _ { return false }
  true
}

test "a book accepts the same entries as the model, and gives the same figures" (seed: u64) {
  var dice = Dice { rng: random.new(seed) }, book = Book.new(), model = Model {}
  for step in 0..240 {
    date = Date.from_day_number(step / 12)
    event = dice.event()
    allowed = model.allowed(event)
    expect is_recorded(edit book, Entry { date, event }) == (allowed is not none)
    if allowed is some(kept) {
      model.history.push(Entry { date, event: kept })
      for grant in ["grant0", "grant1", "grant2"] {
        compare(book, model, grant, max(date, dice.date()))
      }
    }
  }
}
