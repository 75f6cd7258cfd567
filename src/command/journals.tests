// The starts of journals that several subjects share.

// The award "reading", of 10,000 for tutoring and books, with a leeway of 10%. It takes seven
// lines, unless a test gives it more.
pub fn budgeted_award(
  last_day: Str = "2026-12-31",
  budgets: List<Text> = ["tutoring 6,000.00", "books 4,000.00"],
  other_terms: List<Text> = ["installment 10,000.00"],
) -> Text {
  """
    2026-01-05 award reading
      purpose tutoring books
      period 2026-01-01 {last_day}
      budget {budgets.join("\n  budget ")}
      leeway 10%
      {other_terms.join("\n  ")}

    """
}

// That award, and its payment in full on line 8.
pub fn budgeted_grant(last_day: Str = "2026-12-31") -> Text {
  budgeted_award(last_day) + "2026-01-20 receipt reading 10,000.00\n"
}

// The grant "g", with 500 each for books and tutoring and no leeway. It's paid in full on line 7.
pub fn even_grant(last_day: Str = "2026-12-31") -> Text {
  """
    2026-01-01 award g
      purpose books tutoring
      period 2026-01-01 {last_day}
      budget books 500
      budget tutoring 500
      installment 1,000
    2026-01-02 receipt g 1,000

    """
}

// A grant that's awarded before it starts, and is terminated before its second installment opens.
pub const roof = """
  2026-01-05 award roof
    purpose slates
    period 2026-02-01 2026-12-31
    report photos 2026-03-31
    installment 600
    installment 400 opens 2026-07-01
  2026-02-02 expense slates-1 700 slates charge roof
  2026-03-01 submit-report roof photos
  2026-03-15 reject-report roof photos
  2026-05-01 terminate roof

  """
