// Which words can be purposes.
import server/scenarios
import ./helpers { mistake_on }

with scenarios

// A grant that has been paid, whose award has these words on its second line.
fn paid_grant(purposes: Str) -> Text {
  """
    2026-01-05 award reading
      purpose {purposes}
      period 2026-01-01 2026-12-31
      installment 10,000
    2026-01-20 receipt reading 10,000

    """
}

const flight = "2026-03-01 expense flight 900 travel charge reading\n"

test "a comment with no space before it doesn't become a grant's purposes" {
  expect mistake_on("2026-09-01", paid_grant("books# never travel") + flight)
    == "line 2: \"books#\" can't be a purpose: a comment needs a space before its #"
}

test "a comment with no space before it doesn't become part of an expense's purpose" {
  shelves = "2026-03-01 expense shelves 900 books#paid\n"
  expect mistake_on("2026-09-01", paid_grant("books") + shelves)
    == "line 6: \"books#paid\" can't be a purpose: a comment needs a space before its #"
}

test "purposes that are parted by a comma are a mistake" {
  expect mistake_on("2026-09-01", paid_grant("books, tutoring"))
    == "line 2: \"books,\" can't be a purpose: purposes are parted by spaces"
}

test "a remark after // doesn't become a grant's purposes" {
  journal = """
    2026-01-01 award g
      purpose books // never travel
      period 2026-01-01 2026-12-31
      installment 1,000
    2026-01-02 receipt g 1,000
    2026-02-01 expense flight 900 travel charge g

    """
  expect mistake_on("2026-04-01", journal)
    == "line 2: \"//\" can't be a purpose: it has to begin and end with a letter or digit, or end with a letter's accent or vowel sign, and comments start with #"
}

test "a remark after a semicolon doesn't become a grant's purposes" {
  expect mistake_on("2026-09-01", paid_grant("books; never travel") + flight)
    == "line 2: \"books;\" can't be a purpose: it has to begin and end with a letter or digit, or end with a letter's accent or vowel sign, and comments start with #"
}
