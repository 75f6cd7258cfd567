import random
import ./grants/samples { day }

const example: [u8] = embed "../examples/charity.journal"

const award = """
  2026-01-05 award reading
    purpose books

    # A comment or a blank line doesn't end the terms.
    period 2026-01-01 2026-12-31
    installment 1,000

  """

fn received_on(text: Str, date: Str) -> Text {
  "{Journal.parse(text).book_on(day(date)).grants["reading"].received}"
}

test "entries are folded in order of date, up to the day that's asked about" {
  text = "2026-03-01 refund reading 50\n2026-02-01 receipt reading 400\n{award}"
  expect received_on(text, "2026-01-31") == "0.00"
  expect received_on(text, "2026-02-01") == "400.00"
  expect received_on(text, "2026-03-01") == "350.00"
  expect Journal.parse(text).count_after(day("2026-02-01")) == 1
}

test "entries of one day are folded in the order they're written" {
  (receipt, refund) = ("2026-02-01 receipt reading 400\n", "2026-02-01 refund reading 50\n")
  expect received_on(award + receipt + refund, "2026-02-01") == "350.00"
  expect received_on(award + refund + receipt, "2026-02-01") fails Mistake { line: 7, .. }
}

test "a refused entry is a mistake even if it's after the day that's asked about" {
  expect received_on("{award}2026-09-01 receipt roof 5", "2026-02-01") fails Mistake {
    line: 7,
    message: "no grant named roof has been awarded by this date",
  }
}

test "a file from Windows is read" {
  text = "\u{feff}{award}2026-02-01 receipt reading 5\n".replace("\n", "\r\n")
  expect received_on(text, "2026-02-01") == "5.00"
}

test "a comment ends with its line, in a file whose lines end with a carriage return" {
  text = "# Our grants\n{award}2026-02-01 receipt reading 5\n".replace("\n", "\r")
  expect Journal.parse(text).book_on(day("2026-02-01")).grants.has("reading")
  expect received_on(text, "2026-02-01") == "5.00"
}

// Every way to end a line that Unicode lists.
const line_ends: List<Text> = [
  "\n",
  "\r\n",
  "\r",
  "\u{b}",
  "\u{c}",
  "\u{85}",
  "\u{2028}",
  "\u{2029}",
]

test "a journal has the same entries on the same lines, however each line ends" (seed: u64) {
  var rng = random.new(seed), text = ""
  plain = example.utf8_lossy()
  for line in plain.lines() {
    // Each line gets a tail, or a blank one could turn two line ends into one CR LF.
    tail = if rng.below(2) == 0 { " # a comment" } else { " " }
    text += "{line}{tail}{line_ends[rng.below(line_ends.size)]}"
  }

  expect Journal.parse(text).entries == Journal.parse(plain).entries
}

test "a comment after a no-break space adds no purposes" {
  text = award.replace("purpose books", "purpose books tutoring\u{a0}# never travel")
  book = Journal.parse(text).book_on(day("2026-02-01"))
  expect book.grants["reading"].terms.purposes == ["books", "tutoring"]
}

test "a journal has the same entries, whichever kind of space it's written with" {
  space: Text = each("\t", "\u{a0}", "\u{2003}", "\u{2009}", "\u{202f}", "\u{3000}")
  plain = example.utf8_lossy()
  expect Journal.parse(plain.replace(" ", space)).entries == Journal.parse(plain).entries
}

// The purposes of all of a journal's awards and expenses.
fn purposes_in(journal: Journal) -> List<Text> {
  var purposes = List<Text>()
  for each in journal.entries {
    if each.entry.event is :award(_, terms) { purposes += terms.purposes }
    if each.entry.event is :expense(_, _, purpose) { purposes.push(purpose) }
  }

  purposes
}

test "a comma or a comment, typed anywhere, never gives a journal a purpose that wasn't meant" {
  slip: Text = each(",", ", ", "#", "# never travel\n")
  plain = example.utf8_lossy()
  meant = Set.of(purposes_in(Journal.parse(plain)))
  for at in 0..=plain.size {
    journal = Journal.parse(plain[..at] + slip + plain[at..]) catch _ { continue }
    expect purposes_in(journal).filter(purpose => not meant.has(purpose)) == []
  }
}

// Each place where a journal names a purpose.
const purpose_lines: List<Text> = [
  "  purpose WORD",
  "  purpose tutoring WORD rent # and, perhaps, more",
  "  budget WORD 5",
  "2026-02-01 expense e 5 WORD",
  "2026-02-01 expense e 5 WORD charge reading",
  "2026-02-01 reclassify e WORD",
  "2026-02-01 request-rebudget reading books WORD 5",
  "2026-02-01 approve-rebudget reading books WORD",
  "2026-02-01 deny-rebudget reading WORD books",
]

test "a slip anywhere in a purpose is shown with its line, and how to mend it" {
  line = each(purpose_lines)
  (sign, advice) = each(
    (",", "purposes are parted by spaces"),
    ("#", "a comment needs a space before its #"),
    (",#", "purposes are parted by spaces, and a comment needs a space before its #"),
  )

  // A # at the start of a word is no slip, since it begins a comment.
  first = if sign == "#" { 1 } else { 0 }
  for at in first..=5 {
    word = "{"books"[..at]}{sign}{"books"[at..]}"
    expect Journal.parse(award + line.replace("WORD", word)) fails Mistake {
      line: 7,
      message: "\"{word}\" can't be a purpose: {advice}",
    }
  }
}

fn expect_no_purpose(word: Str) {
  rule = "begin and end with a letter or digit, or end with a letter's accent or vowel sign"
  for line in purpose_lines {
    expect Journal.parse(award + line.replace("WORD", word)) fails Mistake {
      line: 7,
      message: "\"{word}\" can't be a purpose: it has to {rule}, and comments start with #",
    }
  }
}

fn expect_purpose(word: Str) {
  for line in purpose_lines {
    expect Journal.parse(award + line.replace("WORD", word)) succeeds
  }
}

test "a sign can be inside a purpose, but can't be one, begin one or end one" {
  // All of ASCII's but the # and the comma, and then some of every other kind that Unicode has.
  ascii = "!\"$%&'()*+-./:;<=>?@[\\]^_`\{|}~"
  others = "＃，；。—–«»„•…→©€´½‿（）।؛📚\u{1}\u{200b}\u{200f}\u{e000}\u{10ffff}\u{20dd}\u{fe0f}"
  for sign in (ascii + others).chars {
    for word in ["{sign}", "{sign}{sign}", "{sign}never", "books{sign}"] { expect_no_purpose(word) }
    expect_purpose("after{sign}school")
  }
}

test "a purpose may be in any script, and may end with a letter's accents or vowel signs" {
  for word in "a 7 k-12 2026 café книги 图书 コーヒー كتب ٣ १२ 𐐨 शिक्षा किताबें புத்தகம் หนังสือใหม่".words() {
    expect_purpose(word)
  }

  expect_purpose(each("cafe\u{301}", "e\u{323}\u{302}"))
}

test "an accent that isn't on a letter can't begin or end a purpose" {
  expect_no_purpose(each("\u{301}", "\u{93e}", "\u{301}books", "books;\u{301}", "k-12\u{301}"))
}

test "any other name may hold a # or a comma, and so may a comment after a purpose" {
  text = """
    2026-01-05 award fund#1,a
      purpose books #never, travel
      period 2026-01-01 2026-12-31
      report q#1,2 2026-07-31
      installment 1,000 after q#1,2 match 5
    2026-02-01 expense invoice#1,2 7 books charge fund#1,a
    2026-02-01 donation cheque#7,8 5 match fund#1,a
    2026-02-01 waive-report fund#1,a q#1,2
    """
  journal = Journal.parse(text)
  expect purposes_in(journal) == ["books", "books"]
  expect journal.book_on(day("2026-02-01")).standing("fund#1,a", day("2026-02-01")).released == 7
}

test "a mistake gives its line" {
  expect Journal.parse("\n1/2/26 receipt reading 5") fails Mistake {
    line: 2,
    message: "expected a date such as 2026-03-31, but found \"1/2/26\"",
  }

  expect Journal.parse(
    "2026-01-05 award roof\n  purpose slates\n2026-01-06 terminate roof"
  ) fails Mistake { line: 1, message: "a grant needs a period" }
  expect Journal.parse("{award}  period 2026-01-01 2027-12-31") fails Mistake {
    line: 7,
    message: "period is given twice",
  }

  expect Journal.parse("{award}2026-02-01 receipt reading 5\n  installment 5") fails Mistake {
    line: 8,
    message: "only the terms below an award may be indented",
  }
}

// Returns the line and message of a journal's mistake. The terms follow the award's from line 7,
// and the entries follow those, on one day. Each is a list with a semicolon between its lines.
fn mistake_in(entries: Str = "", terms: Str = "") -> Text {
  text = award + lines_of(terms, "  ") + lines_of(entries, "2026-02-01 ")
  _ = Journal.parse(text).book_on(day("2026-02-01")) catch mistake {
    return "{mistake.line}: {mistake.message}"
  }

  "none"
}

fn lines_of(list: Str, prefix: Str) -> Text {
  if list.is_empty() { return "" }
  list.split(';').map(line => "{prefix}{line.trim()}\n").join("")
}

test "a refusal gives the name, date or amount that the treasurer has to act on" {
  expect mistake_in("receipt reading 7; refund reading 9")
    == "8: only 7.00 has been received and not refunded"
  expect mistake_in("receipt reading 92,233,720,368,547,000")
    == "7: the book's amounts add up to more than can be counted"
  expect mistake_in("charge e reading") == "7: no expense named e has occurred by this date"
  expect mistake_in("expense e 7 books; expense e 9 books")
    == "8: there's already an expense named e"
  expect mistake_in("expense e 7 tea charge reading") == "7: the grant is for books, and not tea"
  expect mistake_in("expense e 7 books charge reading; charge e reading")
    == "8: all of the expense is already charged"
  expect mistake_in("expense e 7 books; charge e reading 2; charge e reading 6")
    == "9: only 5.00 of the expense isn't charged yet"
  expect mistake_in("expense e 7 books charge reading; expense f 994 books charge reading")
    == "8: the grant has room for only 993.00 more in costs"
  expect mistake_in("expense e 7 books; uncharge e reading")
    == "8: none of the expense is charged to reading"
  expect mistake_in("expense e 7 books; charge e reading 2; uncharge e reading 3")
    == "9: only 2.00 of the expense is charged to that grant"
  expect mistake_in("expense e 7 books charge reading; disallow e reading; charge e reading")
    == "9: the funder of reading disallowed the rest of this expense, which leaves room for only 0.00 more"
  expect mistake_in("submit-report reading r") == "7: the grant has no report named r"
  expect mistake_in("reverse d") == "7: no donation named d has been given by this date"
  expect mistake_in("donation d 7; donation d 9") == "8: there's already a donation named d"
  expect mistake_in("donation d 7; reverse d; reverse d") == "9: the donation has been reversed"
  expect mistake_in("donation d 7 match reading")
    == "7: the grant has no matching requirement, or it has been waived"
  expect mistake_in("request-extension reading spending 2026-06-30")
    == "7: an extension has to go beyond 2026-12-31"
  expect mistake_in("approve-extension reading spending 2027-06-30")
    == "7: no such extension is waiting for a decision"
  expect mistake_in("deny-extension roof gifts")
    == "7: no grant named roof has been awarded by this date"
  expect mistake_in("terminate reading; terminate reading")
    == "8: the grant was terminated on 2026-02-01"
}

test "max says when only canceled installments have room" {
  entries = "expense e 1,200 books charge reading max; uncharge e reading 200; terminate reading"
  expect mistake_in("{entries}; charge e reading max", terms: "installment 500 opens 2026-07-01")
    == "11: the grant has no room left but in installments that its termination canceled"
}

test "a budget that doesn't fit its award is a mistake at the award's line" {
  expect mistake_in(terms: "leeway {each(0, 10)}%") == "1: leeway needs a budget"
  expect mistake_in(terms: "purpose rent; budget books 1,000")
    == "1: the purpose rent has no budget"
  expect mistake_in(terms: "budget books 900; budget rent 100")
    == "1: rent has a budget, but isn't one of the grant's purposes"
  expect mistake_in(terms: "budget books 1,000.01")
    == "1: the budgets add up to 1000.01, but 1000.00 is promised"
  huge = "90,000,000,000,000,000"
  expect mistake_in(terms: "purpose rent; budget books {huge}; budget rent {huge}")
    == "1: the grant's amounts add up to more than can be counted"
}

test "a budget or a leeway that's repeated or malformed is a mistake at its own line" {
  expect mistake_in(terms: "budget books 500; budget books 500") == "8: budget books is given twice"
  expect mistake_in(terms: "leeway 0%; budget books 1,000; leeway 0%") == "9: leeway is given twice"
  expect mistake_in(terms: "budget books 1,000; leeway 101%")
    == "8: expected a whole percentage from 0% to 100%, but found \"101%\""
  malformed = each("budget books", "budget books 0", "budget books 1 000", "leeway", "leeway 10 %")
  expect mistake_in(terms: malformed).starts_with("7: expected ")
}

test "terms may come in any order, and a purpose that's listed twice has one budget" {
  terms = "leeway 5%; budget rent 500; purpose books rent; budget books 600; installment 100"
  expect mistake_in(terms: terms) == "none"
}

test "a rebudget that's refused says why" {
  expect mistake_in("request-rebudget reading books rent 5") == "7: the grant has no budget"
  expect mistake_in("{each("approve", "deny")}-rebudget reading books rent")
    == "7: no such rebudget is waiting for a decision"
  expect mistake_in("{each("request", "approve")}-rebudget roof books rent 5")
    == "7: no grant named roof has been awarded by this date"

  budget = "budget books 1,000"
  expect mistake_in("request-rebudget reading books books 5", terms: budget)
    == "8: a rebudget has to be between two different purposes"
  expect mistake_in("request-rebudget reading books rent 1,001", terms: budget)
    == "8: the budget for books is only 1000.00"
}

test "a correction that a grant can't bear says what to uncharge" {
  expect mistake_in("expense e 7 books charge reading; reclassify e rent")
    == "8: reading isn't for rent, so first uncharge the expense from it"

  budget = "purpose rent; budget books 995; budget rent 5"
  expect mistake_in("expense e 7 books charge reading; reclassify e rent", terms: budget)
    == "11: reading would go beyond its limit for rent, so first uncharge 2.00 from it"
}
