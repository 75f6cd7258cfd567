import ./grants/samples { day }

const award = """
  2026-01-05 award reading
    purpose books

    # A comment or a blank line doesn't end the terms.
    period 2026-01-01 2026-12-31
    installment 1,000

  """

fn received_on(text: Str, date: Str) -> Text {
  "{Journal.parse(text).book_on(day(date)).grants["reading"].received}"
}

test "entries are folded in order of date, up to the day that's asked about" {
  text = "2026-03-01 refund reading 50\n2026-02-01 receipt reading 400\n{award}"
  expect received_on(text, "2026-01-31") == "0.00"
  expect received_on(text, "2026-02-01") == "400.00"
  expect received_on(text, "2026-03-01") == "350.00"
  expect Journal.parse(text).count_after(day("2026-02-01")) == 1
}

test "entries of one day are folded in the order they're written" {
  (receipt, refund) = ("2026-02-01 receipt reading 400\n", "2026-02-01 refund reading 50\n")
  expect received_on(award + receipt + refund, "2026-02-01") == "350.00"
  expect received_on(award + refund + receipt, "2026-02-01") fails Mistake { line: 7, .. }
}

test "a refused entry is a mistake even if it's after the day that's asked about" {
  expect received_on("{award}2026-09-01 receipt roof 5", "2026-02-01") fails Mistake {
    line: 7,
    message: "no grant named roof has been awarded by this date",
  }
}

test "a file from Windows is read" {
  text = "\u{feff}{award}2026-02-01 receipt reading 5\n".replace("\n", "\r\n")
  expect received_on(text, "2026-02-01") == "5.00"
}

test "a mistake gives its line" {
  expect Journal.parse("\n1/2/26 receipt reading 5") fails Mistake {
    line: 2,
    message: "expected a date such as 2026-03-31, but found \"1/2/26\"",
  }

  expect Journal.parse(
    "2026-01-05 award roof\n  purpose slates\n2026-01-06 terminate roof"
  ) fails Mistake { line: 1, message: "a grant needs a period" }
  expect Journal.parse("{award}  period 2026-01-01 2027-12-31") fails Mistake {
    line: 7,
    message: "period is given twice",
  }

  expect Journal.parse("{award}2026-02-01 receipt reading 5\n  installment 5") fails Mistake {
    line: 8,
    message: "only the terms below an award may be indented",
  }
}
