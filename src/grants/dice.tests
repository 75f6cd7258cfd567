// Draws events from a small world, so that they often meet: a few names, cents and days.
import random
import time { Date }
import ./entry { Event }
import ./reports { Step }
import ./terms { Amount, Deadline, Installment, Match, Money, Percent, Period, Terms }

// A subject whose events are too rare to meet one another, unless a history favors them.
pub type Subject = budgets | corrections | requests | disallowances | terminations

// The kinds of history. Each subject that one favors has a chance to give the next event, in this
// order. If none does, the event is a general one.
pub table History | favored: List<Subject> {
  general         | []
  budgets         | [:budgets]
  corrections     | [:corrections, :budgets]
  requests        | [:requests, :budgets]
  disallowances   | [:disallowances, :corrections, :budgets]
  terminations    | [:terminations, :budgets]
}

pub data Dice { rng: random.Rng }

fn Dice.one_in(edit self, n: Int) -> Bool { @rng.below(n) == 0 }
fn Dice.name(edit self, kind: Str, count: Int) -> Text { "{kind}{@rng.below(count)}" }
fn Dice.amount(edit self) -> Amount { Money.units(1 + @rng.below(12)) }

fn Dice.part(edit self) -> Amount? {
  if @one_in(2) { @amount() } else { none }
}

pub fn Dice.date(edit self) -> Date { Date.from_day_number(@rng.below(20)) }

fn Dice.maybe_date(edit self) -> Date? {
  if @one_in(3) { @date() } else { none }
}

fn Dice.deadline(edit self) -> Deadline { Deadline.all[@rng.below(2)] }

fn Dice.period(edit self) -> Period {
  first = @rng.below(4)
  Period { first: Date.from_day_number(first), last: Date.from_day_number(first + @rng.below(14)) }
}

fn Dice.awaited_reports(edit self) -> List<Text> {
  var names = List<Text>()
  while @one_in(3) { names.push_unique(@name("report", 2)) }
  names
}

fn Dice.installment(edit self) -> Installment {
  Installment {
    amount: @amount(),
    opens: @maybe_date(),
    reports: @awaited_reports(),
    matching: if @one_in(2) { Match { target: @amount(), is_pro_rata: @one_in(2) } } else { none },
  }
}

fn Dice.terms(edit self) -> Terms {
  var installments = List<Installment>()
  for _ in 0..=@rng.below(4) { installments.push(@installment()) }
  Terms {
    purposes: [@name("purpose", 3), @name("purpose", 3)],
    period: @period(),
    installments,
    reports: Map.of_pairs<Text, Date>([("report0", @date()), ("report1", @date())]),
    gift_period: if @one_in(2) { @period() } else { none },
  }
}

// Terms whose award is dealt out among their purposes, a cent at a time.
fn Dice.budgeted_terms(edit self) -> Terms {
  var terms = @terms()
  for _ in 0..terms.installments.sum(each => each.amount.units) {
    purpose = terms.purposes[@rng.below(2)]
    terms.budgets[purpose] = Money(terms.budgets.get(purpose) else 0) + 0.01
  }

  if not @one_in(4) { terms.leeway = Percent.of(@rng.below(101)) }

  // Now and then there's a slip.
  if @one_in(8) { terms.budgets[@name("purpose", 3)] = @amount() }
  if @one_in(16) { terms.budgets.clear() }
  terms
}

pub fn Dice.event(edit self, history: History) -> Event {
  for subject in history.favored {
    drawn = match subject {
      :budgets => @budget_event()
      :corrections => @correction_event()
      :requests => @request_event()
      :disallowances => @disallowance_event()
      :terminations => @termination_event()
    }

    if drawn is some(event) { return event }
  }

  @general_event()
}

// One grant's budget is often spent and moved.
fn Dice.budget_event(edit self) -> Event? {
  (grant, expense) = ("grant0", @name("expense", 12))
  (from, to) = (@name("purpose", 3), @name("purpose", 3))
  match @rng.below(32) {
    0..=2 => :award(@name("grant", 2), @budgeted_terms())
    3..=5 => :expense(expense, @amount(), @name("purpose", 3))
    6..=8 => :charge(expense, grant, @part())
    9 | 10 => :charge_max(expense, @name("grant", 2))
    11 | 12 => :uncharge(expense, grant, @part())
    13 => :receipt(grant, @amount())
    14..=18 => :request_rebudget(grant, from, to, Money.units(1 + @rng.below(6)))
    19..=22 => :approve_rebudget(grant, from, to, @part())
    23 => :deny_rebudget(grant, from, to)
    else => none
  }
}

// Costs are often split between grants, and then corrected.
fn Dice.correction_event(edit self) -> Event? {
  (grant, expense) = (@name("grant", 3), @name("expense", 8))
  match @rng.below(12) {
    0..=2 => :reclassify(expense, @name("purpose", 3))
    3..=6 => :charge(expense, grant, Money.units(1 + @rng.below(4)))
    7 => :expense(expense, @amount(), @name("purpose", 3))
    else => none
  }
}

// Requests often repeat or replace others, and approvals are bare.
fn Dice.request_event(edit self) -> Event? {
  (grant, from, to) = (@name("grant", 2), @name("purpose", 2), @name("purpose", 2))
  match @rng.below(12) {
    0..=2 => :request_extension(grant, @deadline(), Date.from_day_number(18 + @rng.below(2)))
    3 => :approve_extension(grant, @deadline(), none)
    4..=6 => :request_rebudget(grant, from, to, Money.units(1 + @rng.below(2)))
    7 => :approve_rebudget(grant, from, to, none)
    else => none
  }
}

// Charges are often disallowed in part, taken back and made again.
fn Dice.disallowance_event(edit self) -> Event? {
  (grant, expense) = (@name("grant", 2), @name("expense", 4))
  match @rng.below(12) {
    0 => :disallow(expense, grant, 0.01)
    1 | 2 => :uncharge(expense, grant, Money.units(1 + @rng.below(3)))
    3 | 4 => :charge(expense, grant, Money.units(1 + @rng.below(3)))
    5 => :charge_max(expense, grant)
    else => none
  }
}

// Grants soon end, and are then charged as much as fits.
fn Dice.termination_event(edit self) -> Event? {
  (grant, expense) = (@name("grant", 3), @name("expense", 8))
  match @rng.below(16) {
    0 => if @one_in(3) { :terminate(grant) } else { :award(grant, @terms()) }
    1..=3 => :expense(expense, @amount(), @name("purpose", 3))
    4..=6 => :charge_max(expense, grant)
    7 | 8 => :uncharge(expense, grant, none)
    else => none
  }
}

// This leaves corrections, rebudgets and `max` to the subjects above.
fn Dice.general_event(edit self) -> Event {
  (grant, expense, gift) = (@name("grant", 3), @name("expense", 8), @name("gift", 8))
  match @rng.below(40) {
    0..=3 => :award(grant, @terms())
    4..=6 => :receipt(grant, @amount())
    7 => :refund(grant, @amount())
    8..=10 => :expense(expense, @amount(), @name("purpose", 3))
    11..=18 => :charge(expense, grant, @part())
    19 | 20 => :uncharge(expense, grant, @part())
    21 | 22 => :disallow(expense, grant, @part())
    23..=26 => :report(grant, @name("report", 3), Step.all[@rng.below(4)])
    27 | 28 => :donation(gift, @amount())
    29..=32 => :match_gift(gift, grant)
    33 | 34 => :request_extension(grant, @deadline(), @date())
    35 | 36 => :approve_extension(grant, @deadline(), @maybe_date())
    37 => :deny_extension(grant, @deadline())
    38 => :reverse_gift(gift)
    else => if @one_in(2) { :waive_match(grant) } else { :terminate(grant) }
  }
}
