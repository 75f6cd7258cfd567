// Reads the words of one line of a journal, from left to right.
import time { Date }
import unicode
import ./grants/terms { Amount, Money, Percent }

// `found` is none at the end of the line.
pub data Unexpected { expected: Text, found: Text? }

pub Unexpected is Shown {
  fn text(self) -> Text {
    found = @found else return "expected {@expected}, but the line ends"
    "expected {@expected}, but found \"{found}\""
  }
}

pub type Words { all: List<Text>, at: Size = 0 }

// A word that begins with # starts a comment.
pub fn Words.new(line: Str) -> Words {
  var all = List<Text>()
  for word in unicode.words(line) {
    if word.starts_with("#") { break }
    all.push(word)
  }

  Words { all }
}

pub fn Words.is_done(self) -> Bool { @at == @all.size }

pub fn Words.unexpected(self, expected: Str) -> Unexpected {
  Unexpected { expected, found: @all.get(@at) }
}

// Takes the next word, and fails unless `convert` accepts it.
pub fn Words.next<T: Owned>(edit self, expected: Str, convert: fn(Str) -> T?) -> T {
  word = @all.get(@at) else fail @unexpected(expected)
  value = convert(word) else fail @unexpected(expected)
  @at += 1
  value
}

// Takes the next word if it's this keyword.
pub fn Words.accept(edit self, keyword: Str) -> Bool {
  if @all.get(@at) is not some(word) or word != keyword { return false }
  @at += 1
  true
}

pub fn Words.finish(self) {
  if not @is_done() { fail @unexpected("the end of the line") }
}

pub fn Words.name(edit self, expected: Str) -> Text { @next<Text>(expected, word => word) }

pub fn Words.date(edit self) -> Date {
  @next<Date>("a date such as 2026-03-31", word => Date.parse(word))
}

pub fn Words.amount(edit self) -> Amount {
  @next<Amount>("an amount above 0 such as 1,250.00", parse_amount)
}

pub fn Words.percent(edit self) -> Percent {
  @next<Percent>("a whole percentage from 0% to 100%", parse_percent)
}

fn parse_percent(word: Str) -> Percent? {
  digits = try word.strip_suffix("%")
  if is_digits(digits) { Percent.of(try digits.to_int()) } else { none }
}

// Only one spelling of the separators is accepted, or "1,50" and "1.500" could be misread a
// hundredfold or a thousandfold.
fn parse_amount(word: Str) -> Amount? {
  plain = word.replace(",", "")
  (whole, cents) = plain.cut('.')
  if not is_digits(whole) { return none }
  if cents is some(digits) and not (is_digits(digits) and digits.size <= 2) { return none }
  if word != plain and (word != plain.with_commas() or word.starts_with("0")) { return none }
  Amount.of(try Money.read(plain))
}

fn is_digits(text: Str) -> Bool {
  not text.is_empty() and text.bytes.all(byte => byte.is_digit())
}

test parse_amount {
  "5"            => 5
  "0.01"         => 0.01
  "12.5"         => 12.50
  "1,234,567.89" => 1_234_567.89
}

test "an amount that's unclear, or isn't above zero, is refused" {
  expect parse_amount(each("1,50", "1.500", "0,500", "1.234,50", ",100", "1e3", "5.", ".5", "$5"))
    is none
  expect parse_amount(each("", "0", "0.00", "-5", "+5", "100000000000000000")) is none
}

test "a percentage is a whole number from 0 to 100, with its sign" {
  expect parse_percent("0%") == 0 and parse_percent("10%") == 10 and parse_percent("100%") == 100
  expect parse_percent(
    each("10", "%", "101%", "-0%", "+5%", "2.5%", "5%%", "99999999999999999999%")
  ) is none
}

test "words are read in order, up to a comment" {
  var words = Words.new("  receipt\tcheque#7 # from March")
  expect not words.accept("refund") and words.accept("receipt")
  expect words.finish() fails Unexpected { found: some("cheque#7"), .. }
  expect words.name("a grant") == "cheque#7"
  expect words.amount() fails Unexpected { found: none, .. }
}
