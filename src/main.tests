// These tests run the real main on a simulated machine, where today is 2027-03-01.
import server/scenarios { CommandResult, run_command }

const example: [u8] = embed "../examples/charity.journal"
const mid_year: [u8] = embed "../test/golden/mid-year.txt"
const after_the_end: [u8] = embed "../test/golden/after-the-end.txt"

with scenarios

fn with_tool(scene: fn()) {
  scenarios.run(main, autostart: false, files: [("charity", example.utf8_lossy())], scene)
}

test "the example's standing, on a given day and today" {
  with_tool(() => {
    expect run_command("charity --on 2026-08-15") == CommandResult { stdout: mid_year.utf8_lossy() }
    expect run_command("charity") == CommandResult { stdout: after_the_end.utf8_lossy() }
  })
}

const roof = """
  2026-01-05 award roof
    purpose slates
    period 2026-02-01 2026-12-31
    report photos 2026-03-31
    installment 600
    installment 400 opens 2026-07-01
  2026-02-02 expense slates-1 700 slates charge roof
  2026-03-01 submit-report roof photos
  2026-03-15 reject-report roof photos
  2026-05-01 terminate roof

  """

fn roof_on(date: Str) -> Text { run_command("--on {date}", input: roof).stdout }

test "a grant is described from before its start until its termination" {
  with_tool(() => {
    expect not roof_on("2026-01-04").contains("roof")
    expect roof_on("2026-01-05").contains("roof, for slates: starts on 2026-02-01\n")
    expect roof_on("2026-01-05")
      .contains("(next): 400.00 is locked, because\n    - it opens on 2026-07-01\n")
    expect roof_on("2026-03-01").contains("  The report photos is waiting for the funder.\n")
    expect roof_on("2026-03-31").contains("photos was rejected, and is due on 2026-03-31.\n")
    ended = roof_on("2026-05-01")
    expect ended.contains("roof, for slates: terminated on 2026-05-01\n")
    expect ended.contains("  Spent beyond what is earned              100.00\n")
    expect ended.contains("  Owed by the funder                       600.00\n")
    expect ended.contains(
      "(lapsed): 400.00 is locked, because\n    - the grant was terminated before it opened\n"
    )
  })
}

test "a refused entry prints its line and no figures" {
  with_tool(() => {
    expect run_command("", input: "{roof}2026-05-02 expense slates-2 5 slates charge roof")
      == CommandResult {
        exit_code: 1,
        stderr: "grant-standing: line 11: the grant covers costs from 2026-02-01 to 2026-05-01, and not on 2026-05-02\n",
      }
  })
}

test "a name can't send control characters to the terminal" {
  with_tool(() => {
    output = run_command("", input: roof.replace("roof", "ro\u{1b}of")).stdout
    expect output.contains("ro\u{fffd}of") and not output.contains("\u{1b}")
  })
}

test "a wrong option, or input that can't be read, exits with 2" {
  with_tool(() => {
    expect run_command("x")
      == CommandResult { exit_code: 2, stderr: "grant-standing: \"x\": no such file or folder\n" }
    expect run_command("charity --on 2026-02-30").exit_code == 2
    scenarios.write_file("latin1", [u8(0xe9), 10])
    expect run_command("latin1")
      == CommandResult { exit_code: 2, stderr: "grant-standing: the journal isn't UTF-8 text\n" }
  })
}

// A tutor's invoice was entered under books.
const misfiled = """
  2026-01-05 award reading
    purpose tutoring books
    period 2026-01-01 2026-12-31
    budget tutoring 12,000.00
    budget books 8,000.00
    leeway 10%
    installment 20,000.00
  2026-01-20 receipt reading 20,000.00
  2026-03-31 expense pay-q1 3,000.00 tutoring
  2026-03-31 charge pay-q1 reading
  2026-05-02 expense inv-88 4,200.00 books
  2026-05-02 charge inv-88 reading

  """

const correction = "2026-07-10 reclassify inv-88 tutoring\n"

test "a correction moves what's charged to the new purpose's row" {
  expected = """
    Standing on 2026-07-10

    reading, for tutoring, books: open through 2026-12-31
      Promised                              20,000.00
      Earned                                20,000.00
      Received                              20,000.00
      Spent                                  7,200.00
      Released from restriction              7,200.00
      Free to spend                         12,800.00
      Would go back if it ended today       12,800.00
      By purpose                Budget          Limit          Spent  Free to spend
        tutoring             12,000.00      13,200.00       7,200.00       6,000.00
        books                 8,000.00       8,800.00           0.00       8,800.00
      Together, these purposes may spend only 12,800.00.

    In all
      Free to spend                         12,800.00
      Would go back if all ended today      12,800.00
      Of that, due to be returned now            0.00
      Expenses not charged to a grant            0.00
      Donations not used for a match             0.00

    """
  with_tool(() => {
    expect run_command("--on 2026-07-10", input: misfiled + correction)
      == CommandResult { stdout: expected }
  })
}

test "a correction leaves the day before it as it was" {
  expected = """
    Standing on 2026-07-09

    reading, for tutoring, books: open through 2026-12-31
      Promised                              20,000.00
      Earned                                20,000.00
      Received                              20,000.00
      Spent                                  7,200.00
      Released from restriction              7,200.00
      Free to spend                         12,800.00
      Would go back if it ended today       12,800.00
      By purpose                Budget          Limit          Spent  Free to spend
        tutoring             12,000.00      13,200.00       3,000.00      10,200.00
        books                 8,000.00       8,800.00       4,200.00       4,600.00
      Together, these purposes may spend only 12,800.00.

    In all
      Free to spend                         12,800.00
      Would go back if all ended today      12,800.00
      Of that, due to be returned now            0.00
      Expenses not charged to a grant            0.00
      Donations not used for a match             0.00

    Entries dated after 2026-07-09 are left out.

    """
  with_tool(() => {
    expect run_command("--on 2026-07-09", input: misfiled + correction)
      == CommandResult { stdout: expected }
  })
}

test "a cost can be corrected twice after a grant's end, and then charged by its own date" {
  text = """
    2026-01-05 award spring
      purpose books
      period 2026-01-01 2026-06-30
      installment 1,000.00
    2026-01-20 receipt spring 1,000.00
    2026-06-15 expense inv-7 300.00 rent
    2026-07-05 reclassify inv-7 travel
    2026-07-10 reclassify inv-7 books
    2026-07-10 charge inv-7 spring

    """
  expected = """
    Standing on 2026-07-31

    spring, for books: ended on 2026-06-30
      Promised                               1,000.00
      Earned                                 1,000.00
      Received                               1,000.00
      Spent                                    300.00
      Released from restriction                300.00
      Free to spend                              0.00
      Due to be returned                       700.00

    In all
      Free to spend                              0.00
      Would go back if all ended today         700.00
      Of that, due to be returned now          700.00
      Expenses not charged to a grant            0.00
      Donations not used for a match             0.00

    """
  with_tool(() => {
    expect run_command("--on 2026-07-31", input: text) == CommandResult { stdout: expected }
  })
}

test "a correction moves each grant's share, and a later uncharge comes off the new purpose" {
  text = """
    2026-01-05 award reading
      purpose tutoring books
      period 2026-01-01 2026-12-31
      budget tutoring 12,000.00
      budget books 8,000.00
      leeway 10%
      installment 20,000.00
    2026-01-20 receipt reading 20,000.00
    2026-01-25 award city
      purpose books tutoring
      period 2026-01-01 2026-06-30
      budget books 2,000.00
      budget tutoring 3,000.00
      installment 5,000.00
    2026-02-01 receipt city 5,000.00
    2026-05-02 expense inv-88 4,200.00 books
    2026-05-02 charge inv-88 reading 2,500.00
    2026-05-02 charge inv-88 city 1,200.00
    2026-07-10 reclassify inv-88 tutoring
    2026-07-12 uncharge inv-88 reading 500.50

    """
  expected = """
    Standing on 2026-07-31

    reading, for tutoring, books: open through 2026-12-31
      Promised                              20,000.00
      Earned                                20,000.00
      Received                              20,000.00
      Spent                                  1,999.50
      Released from restriction              1,999.50
      Free to spend                         18,000.50
      Would go back if it ended today       18,000.50
      By purpose                Budget          Limit          Spent  Free to spend
        tutoring             12,000.00      13,200.00       1,999.50      11,200.50
        books                 8,000.00       8,800.00           0.00       8,800.00
      Together, these purposes may spend only 18,000.50.

    city, for books, tutoring: ended on 2026-06-30
      Promised                               5,000.00
      Earned                                 5,000.00
      Received                               5,000.00
      Spent                                  1,200.00
      Released from restriction              1,200.00
      Free to spend                              0.00
      Due to be returned                     3,800.00
      By purpose                Budget          Limit          Spent  Free to spend
        books                 2,000.00       2,000.00           0.00           0.00
        tutoring              3,000.00       3,000.00       1,200.00           0.00

    In all
      Free to spend                         18,000.50
      Would go back if all ended today      21,800.50
      Of that, due to be returned now        3,800.00
      Expenses not charged to a grant        1,000.50
      Donations not used for a match             0.00

    """
  with_tool(() => {
    expect run_command("--on 2026-07-31", input: text) == CommandResult { stdout: expected }
  })
}

test "a mistake in or after a correction prints its line and no figures" {
  (text, message) = each<(Text, Text)>(
    (
      "{misfiled}{correction}2026-07-11 reclassify inv-89 books\n",
      "line 14: no expense named inv-89 has occurred by this date",
    ),
    (
      "{misfiled}{correction}2026-07-11 reclassify inv-88 tutoring\n",
      "line 14: the expense is already for tutoring",
    ),
    (
      "2026-05-02 expense inv-88 4,200.00 books\n2026-07-10 reclassify inv-88 tutoring,travel\n",
      "line 2: \"tutoring,travel\" can't be a purpose: purposes are parted by spaces",
    ),
    (
      "{misfiled}2026-06-01 disallow inv-88 reading\n{correction}2026-07-11 charge inv-88 reading\n",
      "line 15: the funder of reading disallowed the rest of this expense, which leaves room for only 0.00 more",
    ),
  )
  with_tool(() => {
    expect run_command("--on 2026-12-31", input: text)
      == CommandResult { exit_code: 1, stderr: "grant-standing: {message}\n" }
  })
}
