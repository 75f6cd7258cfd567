// Turns the lines of a journal into events and terms. README.md gives the syntax.
import time { Date }
import unicode
import ./grants/entry { Event }
import ./grants/reports { Step }
import ./grants/terms { Amount, Deadline, Installment, Match, Percent, Period, Terms }
import ./words { Unexpected, Words }

// Reads what follows the date, in any entry but an award. A line that also charges its expense or
// matches its donation gives two events.
pub fn read_events(edit words: Words) -> List<Event> {
  var events: List<Event> = [read_event(edit words)]
  if events[0] is :expense(name, _, _) and words.accept("charge") {
    grant = words.name("a grant")
    events.push(
      if words.accept("max") { :charge_max(name, grant) } else { :charge(name, grant, none) }
    )
  } else if events[0] is :donation(name, _) and words.accept("match") {
    events.push(:match_gift(name, words.name("a grant")))
  }

  words.finish()
  events
}

fn read_event(edit words: Words) -> Event {
  kind = words.name("a kind of entry")
  match kind {
    "receipt" => :receipt(words.name("a grant"), words.amount())
    "refund" => :refund(words.name("a grant"), words.amount())
    "expense" => :expense(words.name("an expense"), words.amount(), read_purpose(edit words))
    "reclassify" => :reclassify(words.name("an expense"), read_purpose(edit words))
    "charge" => read_charge(edit words)
    "uncharge" => :uncharge(words.name("an expense"), words.name("a grant"), read_part(edit words))
    "disallow" => :disallow(words.name("an expense"), words.name("a grant"), read_part(edit words))
    "donation" => :donation(words.name("a donation"), words.amount())
    "match" => :match_gift(words.name("a donation"), words.name("a grant"))
    "reverse" => :reverse_gift(words.name("a donation"))
    "waive-match" => :waive_match(words.name("a grant"))
    "submit-report" => read_report(edit words, :submit)
    "accept-report" => read_report(edit words, :accept)
    "reject-report" => read_report(edit words, :reject)
    "waive-report" => read_report(edit words, :waive)
    "request-extension" =>
      :request_extension(words.name("a grant"), read_deadline(edit words), words.date())
    "approve-extension" =>
      :approve_extension(words.name("a grant"), read_deadline(edit words), read_until(edit words))
    "deny-extension" => :deny_extension(words.name("a grant"), read_deadline(edit words))
    "request-rebudget" => {
      (grant, from, to) = read_move(edit words)
      :request_rebudget(grant, from, to, words.amount())
    }
    "approve-rebudget" => {
      (grant, from, to) = read_move(edit words)
      :approve_rebudget(grant, from, to, read_part(edit words))
    }
    "deny-rebudget" => {
      (grant, from, to) = read_move(edit words)
      :deny_rebudget(grant, from, to)
    }
    "terminate" => :terminate(words.name("a grant"))
    else => fail Unexpected { expected: "a kind of entry, such as receipt or expense", found: kind }
  }
}

// A word that can't be a purpose, and how to mend it.
pub data BadPurpose { word: Text, advice: Text }

// A purpose decides what a grant pays for, so unlike other names it can't hold a comma or a #, or
// begin or end with a sign that could start a remark.
fn read_purpose(edit words: Words) -> Text {
  word = words.name("a purpose")
  var advice = List<Text>()
  if word.has(',') { advice.push("purposes are parted by spaces") }
  if word.has('#') { advice.push("a comment needs a space before its #") }
  if not advice.is_empty() { fail BadPurpose { word, advice: advice.join(", and ") } }
  if not has_plain_ends(word) {
    rule = "begin and end with a letter or digit, or end with a letter's accent or vowel sign"
    fail BadPurpose { word, advice: "it has to {rule}, and comments start with #" }
  }

  word
}

fn has_plain_ends(word: Str) -> Bool {
  (stem, accents) = unicode.split_suffix_where(word, is_accent)
  (some(first), some(last)) = (stem.chars.first(), stem.chars.last()) else return false
  (unicode.is_letter(first) or unicode.is_digit(first))
    and (unicode.is_letter(last) or (unicode.is_digit(last) and accents.is_empty()))
}

// This takes in vowel signs, but not invisible marks, such as the one that makes an emoji.
fn is_accent(char: Char) -> Bool {
  unicode.category(char) is :nonspacing_mark | :spacing_mark
    and not unicode.is_default_ignorable(char)
}

fn read_charge(edit words: Words) -> Event {
  (expense, grant) = (words.name("an expense"), words.name("a grant"))
  if words.accept("max") { return :charge_max(expense, grant) }
  :charge(expense, grant, read_part(edit words))
}

// Reads a rebudget's grant, and the purposes that it's from and to.
fn read_move(edit words: Words) -> (Text, Text, Text) {
  (words.name("a grant"), read_purpose(edit words), read_purpose(edit words))
}

fn read_report(edit words: Words, step: Step) -> Event {
  :report(words.name("a grant"), words.name("a report"), step)
}

fn read_part(edit words: Words) -> Amount? {
  if words.is_done() { none } else { words.amount() }
}

fn read_until(edit words: Words) -> Date? {
  if words.is_done() { none } else { words.date() }
}

fn read_deadline(edit words: Words) -> Deadline {
  words.next<Deadline>("spending or gifts", word => Deadline.from_name(word))
}

// The terms of an award, while its lines are being read.
pub type Draft {
  purposes: List<Text> = [],
  period: Period? = none,
  gift_period: Period? = none,
  installments: List<Installment> = [],
  reports: Map<Text, Date> = Map(),
  budgets: Map<Text, Amount> = Map(),
  leeway: Percent? = none,
}

// A term that was given twice. To let the later one win would hide a mistake.
pub data Repeated { term: Text }

pub fn Draft.new() -> Draft { Draft {} }

pub fn Draft.read_term(edit self, edit words: Words) {
  if words.accept("purpose") {
    @purposes.push(read_purpose(edit words))
    while not words.is_done() { @purposes.push(read_purpose(edit words)) }
  } else if words.accept("period") {
    set_once(edit @period, "period", read_period(edit words))
  } else if words.accept("gifts") {
    set_once(edit @gift_period, "gifts", read_period(edit words))
  } else if words.accept("report") {
    name = words.name("a report")
    if @reports.has(name) { fail Repeated { term: "report {name}" } }
    @reports[name] = words.date()
  } else if words.accept("installment") {
    @installments.push(read_installment(edit words))
  } else if words.accept("budget") {
    purpose = read_purpose(edit words)
    if @budgets.has(purpose) { fail Repeated { term: "budget {purpose}" } }
    @budgets[purpose] = words.amount()
  } else if words.accept("leeway") {
    set_once(edit @leeway, "leeway", words.percent())
  } else {
    fail words.unexpected("purpose, period, gifts, report, installment, budget or leeway")
  }

  words.finish()
}

// Returns none if there was no period.
pub fn Draft.finish(take self) -> Terms? {
  Draft { purposes, period, gift_period, installments, reports, budgets, leeway } = take self
  Terms { purposes, period: try period, gift_period, installments, reports, budgets, leeway }
}

fn read_period(edit words: Words) -> Period { Period { first: words.date(), last: words.date() } }

fn read_installment(edit words: Words) -> Installment {
  var installment = Installment { amount: words.amount() }
  while not words.is_done() {
    if words.accept("opens") {
      set_once(edit installment.opens, "opens", words.date())
    } else if words.accept("after") {
      installment.reports.push_unique(words.name("a report"))
    } else if words.accept("match") {
      matching = Match { target: words.amount(), is_pro_rata: words.accept("pro-rata") }
      set_once(edit installment.matching, "match", matching)
    } else {
      fail words.unexpected("opens, after or match")
    }
  }

  installment
}

fn set_once<T: Owned>(edit slot: T?, term: Str, take value: T) {
  if slot is not none { fail Repeated { term } }
  slot = value
}
