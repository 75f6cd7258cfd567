// Writes the standing of every grant in a book, for a treasurer to read.
import printf
import time { Date }
import ./grants/book { Book }
import ./grants/grant { Grant }
import ./grants/installments { Blocker }
import ./grants/pending { Rebudget }
import ./grants/reports { Outstanding }
import ./grants/standing { Standing }
import ./grants/terms { Money }

pub fn write(book: Book, today: Date) -> Text {
  proved require book.latest <= today
  claim never panics

  var lines: List<Text> = ["Standing on {today}"], standings = List<Standing>()
  for name, grant in book.grants {
    invariant standings.sum(each => each.received.units)
        + _rest.entry_list().sum(each => each.value.received.units)
      == book.grants.values().sum(each => each.received.units)
    invariant every each in standings { 0 <= each.spendable <= each.returnable <= each.received }

    standing = book.standing(name, today) catch refusal { panic("{refusal}") }
    lines += ["", "{name}, for {grant.purposes.join(", ")}: {phase_text(grant, standing)}"]
    lines += figures(standing).map(figure => figure.line())
    lines += budget_lines(standing)
    lines += installment_lines(standing, today)
    lines += other_report_lines(standing, today)
    for (deadline, until) in book.pending_extensions(name) {
      lines.push("  An extension for {deadline.name} to {until} is requested, but not approved.")
    }

    lines += book.pending_rebudgets(name).map(rebudget_line)
    standings.push(standing)
  }

  lines += ["", "In all"]
  lines += totals(book, standings).map(figure => figure.line())
  lines.map(line => printf.replace_control_chars(line) + "\n").join("")
}

fn phase_text(grant: Grant, standing: Standing) -> Text {
  match standing.phase {
    :not_started => "starts on {standing.period.first}"
    :open => "open through {standing.period.last}"
    :ended if grant.terminated_on is some(date) => "terminated on {date}"
    :ended => "ended on {standing.period.last}"
  }
}

data Figure { label: Text, amount: Money }

// The amount that belongs beside each of a grant's labels.
spec fn cents_for(label: Text, standing: Standing) -> Int? {
  match label {
    "Promised" => standing.promised.units
    "Earned" => standing.earned.units
    "Received" => standing.received.units
    "Spent" => standing.spent.units
    "Released from restriction" => standing.released.units
    "Free to spend" => standing.spendable.units
    "Due to be returned" if standing.phase is :ended => standing.returnable.units
    "Would go back if it ended today" if standing.phase is not :ended => standing.returnable.units
    "In hand, but not yet usable" if standing.phase is not :ended =>
      standing.returnable.units - standing.spendable.units
    "Spent beyond what is earned" => standing.spent.units - standing.released.units
    "Owed by the funder" => standing.receivable.units
    "Raised toward the match" => standing.matched.units
    else => none
  }
}

fn figures(standing: Standing) -> List<Figure> {
  claim every figure in result { cents_for(figure.label, standing) == figure.amount.units }

  has_ended = standing.phase is :ended
  var list: List<Figure> = [
    Figure { label: "Promised", amount: standing.promised },
    Figure { label: "Earned", amount: standing.earned },
    Figure { label: "Received", amount: standing.received },
    Figure { label: "Spent", amount: standing.spent },
    Figure { label: "Released from restriction", amount: standing.released },
    Figure { label: "Free to spend", amount: standing.spendable },
    Figure {
      label: if has_ended { "Due to be returned" } else { "Would go back if it ended today" },
      amount: standing.returnable,
    },
  ]

  // These are left out when they're zero. After the end, all that's held back is due.
  occasional = [
    Figure {
      label: "In hand, but not yet usable",
      amount: if has_ended { 0 } else { standing.held_back() },
    },
    Figure { label: "Spent beyond what is earned", amount: standing.spent_ahead() },
    Figure { label: "Owed by the funder", amount: standing.receivable },
    Figure { label: "Raised toward the match", amount: standing.matched },
  ]
  list.append(occasional.filter(figure => figure.amount > 0))
  list
}

// The amount that belongs beside each label of the totals.
spec fn total_cents_for(label: Text, book: Book, standings: [Standing]) -> Int? {
  match label {
    "Free to spend" => standings.sum(each => each.spendable.units)
    "Would go back if all ended today" => standings.sum(each => each.returnable.units)
    "Of that, due to be returned now" =>
      standings.sum(each => if each.phase is :ended { each.returnable.units } else { 0 })
    "Expenses not charged to a grant" => book.expenses.values().sum(each => each.uncharged.units)
    "Donations not used for a match" => book.donations.values()
      .sum(each => if each.use is :unmatched { each.amount.units } else { 0 })
    else => none
  }
}

fn totals(book: Book, standings: [Standing]) -> List<Figure> {
  proved require standings.sum(each => each.received.units) <= Int.max_value()
  proved require every each in standings { 0 <= each.spendable <= each.returnable <= each.received }
  claim never panics
  claim every figure in result {
    total_cents_for(figure.label, book, standings) == figure.amount.units
  }

  prove standings.sum(each => each.returnable.units) <= Int.max_value()
  prove standings.sum(each => each.spendable.units) <= Int.max_value()
  prove standings.sum(each => each.due_back().units) <= standings.sum(each => each.returnable.units)
  [
    Figure { label: "Free to spend", amount: standings.sum(each => each.spendable) },
    Figure {
      label: "Would go back if all ended today",
      amount: standings.sum(each => each.returnable),
    },
    Figure {
      label: "Of that, due to be returned now",
      amount: standings.sum(each => each.due_back()),
    },
    Figure { label: "Expenses not charged to a grant", amount: book.uncharged_expenses() },
    Figure { label: "Donations not used for a match", amount: book.unmatched_donations() },
  ]
}

fn Figure.line(self) -> Text { "  {@label.pad_end(32)} {money(@amount).pad_start(14)}" }

fn budget_lines(standing: Standing) -> List<Text> {
  if standing.by_purpose.is_empty() { return [] }
  var lines: List<Text> = [
    table_line("  By purpose", ["Budget", "Limit", "Spent", "Free to spend"]),
  ]
  for row in standing.by_purpose {
    amounts = [row.budget, row.limit, row.spent, row.spendable]
    lines.push(table_line("    {row.purpose}", amounts.map(money)))
  }

  if standing.do_purposes_compete() {
    lines.push("  Together, these purposes may spend only {money(standing.spendable)}.")
  }

  lines
}

fn table_line(first: Str, cells: [Text]) -> Text {
  first.pad_end(19) + cells.map(cell => " {cell.pad_start(14)}").join("")
}

fn rebudget_line(request: Rebudget) -> Text {
  change = "{money(request.amount)} from {request.from} to {request.to}"
  "  A rebudget of {change} is requested, but not approved."
}

fn installment_lines(standing: Standing, today: Date) -> List<Text> {
  next = standing.next_installment()
  var lines = List<Text>()
  for index, each in standing.installments {
    if each.blockers.is_empty() { continue }
    note = if next == index { " (next)" } else if each.has_lapsed() { " (lapsed)" } else { "" }
    lines.push(
      "  Installment {index + 1}{note}: {money(each.amount - each.earned)} is locked, because"
    )
    for blocker in each.blockers { lines.push("    - {blocker_text(blocker, today)}") }
    if each.waiting_share > 0 {
      lines.push("    Even so, {money(each.waiting_share)} of it can still be earned.")
    }
  }

  lines
}

// The outstanding reports that aren't already shown as blocking an installment.
fn other_report_lines(standing: Standing, today: Date) -> List<Text> {
  var shown = Set<Text>()
  for each in standing.installments {
    for blocker in each.blockers {
      if blocker is :report(report) { shown.add(report.name) }
    }
  }

  others = standing.reports.filter(report => not shown.has(report.name))
  others.map(report => "  The {report_text(report, today)}.")
}

fn blocker_text(blocker: Blocker, today: Date) -> Text {
  match blocker {
    :not_open(opens) => "it opens on {opens}"
    :canceled => "the grant was terminated before it opened"
    :report(report) => "the {report_text(report, today)}"
    :match_short(amount, deadline) => "the match needs {money(amount)} more by {deadline}"
    :match_missed(amount, deadline) => "the match closed on {deadline}, {money(amount)} short"
  }
}

fn report_text(report: Outstanding, today: Date) -> Text {
  if report.status is :submitted { return "report {report.name} is waiting for the funder" }
  rejection = if report.status is :rejected { "was rejected, and " } else { "" }
  timing = if report.is_overdue(today) { "has been overdue since" } else { "is due on" }
  "report {report.name} {rejection}{timing} {report.due}"
}

fn money(amount: Money) -> Text { amount.text().with_commas() }
