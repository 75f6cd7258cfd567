// Writes random histories out as journals, and expects each line of their statements to say what
// the slow model does. It ignores the padding, which the files in test/golden show.
import random
import ./grants/dice { Dice, History }
import ./grants/entry { Entry, Event }
import ./grants/installments { Progress }
import ./grants/model { Expected, Model }
import ./grants/terms { Amount, Deadline, Installment, Terms }
import ./journal { Journal }

fn written_installment(installment: Installment) -> Text {
  var line = "  installment {installment.amount}"
  if installment.opens is some(opens) { line += " opens {opens}" }
  for report in installment.reports { line += " after {report}" }
  if installment.matching is some(matching) {
    line += " match {matching.target}{if matching.is_pro_rata { " pro-rata" } else { "" }}"
  }

  line
}

fn written_terms(terms: Terms) -> Text {
  var lines: List<Text> = [
    "  purpose {terms.purposes.join(" ")}",
    "  period {terms.period.first} {terms.period.last}",
  ]
  if terms.gift_period is some(gifts) { lines.push("  gifts {gifts.first} {gifts.last}") }
  lines += terms.reports.map((name, due) => "  report {name} {due}")
  lines += terms.installments.map(written_installment)
  lines += terms.budgets.map((purpose, amount) => "  budget {purpose} {amount}")
  if terms.leeway is some(leeway) { lines.push("  leeway {leeway}%") }
  lines.join("\n")
}

fn optional<T: Shown>(value: T?) -> Text {
  if value is some(given) { " {given}" } else { "" }
}

fn written(event: Event) -> Text {
  match event {
    :award(g, terms) => "award {g}\n{written_terms(terms)}"
    :receipt(g, amount) => "receipt {g} {amount}"
    :refund(g, amount) => "refund {g} {amount}"
    :expense(e, amount, purpose) => "expense {e} {amount} {purpose}"
    :reclassify(e, purpose) => "reclassify {e} {purpose}"
    :charge(e, g, part) => "charge {e} {g}{optional(part)}"
    :charge_max(e, g) => "charge {e} {g} max"
    :uncharge(e, g, part) => "uncharge {e} {g}{optional(part)}"
    :disallow(e, g, part) => "disallow {e} {g}{optional(part)}"
    :report(g, report, step) => "{step.name}-report {g} {report}"
    :donation(d, amount) => "donation {d} {amount}"
    :match_gift(d, g) => "match {d} {g}"
    :reverse_gift(d) => "reverse {d}"
    :waive_match(g) => "waive-match {g}"
    :request_extension(g, deadline, until) => "request-extension {g} {deadline.name} {until}"
    :approve_extension(g, deadline, until) =>
      "approve-extension {g} {deadline.name}{optional(until)}"
    :deny_extension(g, deadline) => "deny-extension {g} {deadline.name}"
    :request_rebudget(g, from, to, amount) => "request-rebudget {g} {from} {to} {amount}"
    :approve_rebudget(g, from, to, part) => "approve-rebudget {g} {from} {to}{optional(part)}"
    :deny_rebudget(g, from, to) => "deny-rebudget {g} {from} {to}"
    :terminate(g) => "terminate {g}"
  }
}

fn expected_figures(expected: Expected) -> List<Text> {
  standing = expected.standing
  var lines: List<Text> = [
    "Promised {standing.promised}",
    "Earned {standing.earned}",
    "Received {standing.received}",
    "Spent {standing.spent}",
    "Released from restriction {standing.released}",
    "Free to spend {standing.spendable}",
  ]
  if standing.phase is :ended {
    lines.push("Due to be returned {expected.due_back}")
  } else {
    lines.push("Would go back if it ended today {standing.returnable}")
    if expected.held_back != 0 {
      lines.push("In hand, but not yet usable {expected.held_back}")
    }
  }

  if expected.spent_ahead != 0 {
    lines.push("Spent beyond what is earned {expected.spent_ahead}")
  }

  if standing.receivable != 0 { lines.push("Owed by the funder {standing.receivable}") }
  if standing.matched != 0 { lines.push("Raised toward the match {standing.matched}") }
  lines
}

fn expected_table(standing: Standing) -> List<Text> {
  rows = standing.by_purpose
  var lines = rows.map(row => "{row.purpose} {row.budget} {row.limit} {row.spent} {row.spendable}")
  if rows.size > 0 {
    lines.insert(0, "By purpose Budget Limit Spent Free to spend")
  }

  if rows.sum(row => row.spendable) > standing.spendable {
    lines.push("Together, these purposes may spend only {standing.spendable}.")
  }

  lines
}

fn expected_report(report: Outstanding, today: Date) -> Text {
  state = match (report.status, today <= report.due) {
    (:submitted, _) => "is waiting for the funder"
    (:rejected, true) => "was rejected, and is due on {report.due}"
    (:rejected, false) => "was rejected, and has been overdue since {report.due}"
    (_, true) => "is due on {report.due}"
    (_, false) => "has been overdue since {report.due}"
  }

  "report {report.name} {state}"
}

fn expected_installments(
  installments: [Progress],
  final_earnings: [Money],
  today: Date,
) -> List<Text> {
  var lines = List<Text>(), has_next = false
  for index, each in installments {
    if each.earned == each.amount { continue }
    var reasons = List<Text>(), is_too_late = false
    for blocker in each.blockers {
      if blocker is :canceled | :match_missed(_, _) { is_too_late = true }
      reasons.push(match blocker {
        :not_open(opens) => "- it opens on {opens}"
        :canceled => "- the grant was terminated before it opened"
        :report(report) => "- the {expected_report(report, today)}"
        :match_short(amount, last) => "- the match needs {amount} more by {last}"
        :match_missed(amount, last) => "- the match closed on {last}, {amount} short"
      })
    }

    to_come = final_earnings[index] - each.earned
    var note = if is_too_late and to_come == 0 { " (lapsed)" } else { "" }
    if note == "" and not has_next { (note, has_next) = (" (next)", true) }
    lines.push("Installment {index + 1}{note}: {each.amount - each.earned} is locked, because")
    lines += reasons
    if is_too_late and to_come > 0 { lines.push("Even so, {to_come} of it can still be earned.") }
  }

  lines
}

fn expected_grant(model: Model, grant: Text, terms: Terms, today: Date) -> List<Text> {
  expected = model.expected(grant, terms, today)
  period = expected.standing.period
  state = if model.terminated(grant) is some(date) {
    "terminated on {date}"
  } else if today < period.first {
    "starts on {period.first}"
  } else if today <= period.last {
    "open through {period.last}"
  } else {
    "ended on {period.last}"
  }

  var lines: List<Text> = ["", "{grant}, for {model.purposes(grant, terms).join(", ")}: {state}"]
  lines += expected_figures(expected)
  lines += expected_table(expected.standing)
  lines += expected_installments(
    expected.standing.installments,
    model.final_earnings(grant, terms),
    today,
  )
  for report in expected.standing.reports {
    text = expected_report(report, today)
    if not lines.has("- the {text}") { lines.push("The {text}.") }
  }

  for deadline in Deadline.all {
    if model.requested(grant, deadline) is some(until) {
      lines.push("An extension for {deadline.name} to {until} is requested, but not approved.")
    }
  }

  for each in model.rebudgets(grant) {
    lines.push(
      "A rebudget of {each.amount} from {each.from} to {each.to} is requested, but not approved."
    )
  }

  lines
}

fn expected_statement(model: Model, today: Date) -> List<Text> {
  var lines: List<Text> = ["Standing on {today}"], grants = List<Expected>()
  for entry in model.history {
    :award(grant, terms) = entry.event else continue
    lines += expected_grant(model, grant, terms, today)
    grants.push(model.expected(grant, terms, today))
  }

  lines + [
    "",
    "In all",
    "Free to spend {grants.sum(each => each.standing.spendable)}",
    "Would go back if all ended today {grants.sum(each => each.standing.returnable)}",
    "Of that, due to be returned now {grants.sum(each => each.due_back)}",
    "Expenses not charged to a grant {model.uncharged_expenses()}",
    "Donations not used for a match {model.unmatched_donations()}",
  ]
}

// On each day of a journal, the statement has to say what the model does.
fn compare_statements(seed: u64, history: History) {
  var dice = Dice { rng: random.new(seed) }, model = Model {}
  var days = List<Text>(), statements = List<List<Text>>()
  for number in 0..20 {
    date = Date.from_day_number(number)
    var lines = ""
    for _ in 0..12 {
      event = dice.event(history)
      if model.record(Entry { date, event }) { lines += "{date} {written(event)}\n" }
    }

    days.push(lines)
    statements.push(expected_statement(model, date))
  }

  // Each statement was worked out before the later entries were known, so they mustn't show in it.
  dice.rng.shuffle(edit days)
  journal = Journal.parse(days.join(""))
  for number, expected in statements {
    today = Date.from_day_number(number)
    printed = write(journal.book_on(today), today)
    expect printed.lines().map(line => line.words().list().join(" ")) == expected
  }
}

test "statements agree with the model in a general history" (seed: u64) {
  compare_statements(seed, :general)
}

test "statements agree with the model when grants have budgets" (seed: u64) {
  compare_statements(seed, :budgets)
}

test "statements agree with the model when costs are corrected" (seed: u64) {
  compare_statements(seed, :corrections)
}

test "statements agree with the model when requests replace one another" (seed: u64) {
  compare_statements(seed, :requests)
}

test "statements agree with the model when costs are disallowed and charged again" (seed: u64) {
  compare_statements(seed, :disallowances)
}

test "statements agree with the model when grants are terminated, and then charged" (seed: u64) {
  compare_statements(seed, :terminations)
}

test "the table cuts nothing, even where its last column adds up to more than can be counted" {
  text = """
    2026-01-05 award vast
      purpose école community-outreach-events rent école
      period 2026-01-01 2026-12-31
      budget rent 18,000,000,000,000,000
      budget community-outreach-events 18,000,000,000,000,000
      budget école 18,000,000,000,000,000
      leeway 100%
      installment 54,000,000,000,000,000
    2026-01-20 receipt vast 35,000,000,000,000,000
    """
  cells =
    "18,000,000,000,000,000.00 36,000,000,000,000,000.00           0.00 35,000,000,000,000,000.00"
  today = Date { year: 2026, month: 5, day: 1 }
  expect write(Journal.parse(text).book_on(today), today).contains("""
      By purpose                Budget          Limit          Spent  Free to spend
        école           {cells}
        community-outreach-events {cells}
        rent            {cells}
      Together, these purposes may spend only 35,000,000,000,000,000.00.
    """)
}
