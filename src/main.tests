// These tests run the real main on a simulated machine, where today is 2027-03-01.
import server/scenarios { CommandResult, run_command }

const example: [u8] = embed "../examples/charity.journal"
const mid_year: [u8] = embed "../test/golden/mid-year.txt"
const after_the_end: [u8] = embed "../test/golden/after-the-end.txt"

with scenarios

fn with_tool(scene: fn()) {
  scenarios.run(main, autostart: false, files: [("charity", example.utf8_lossy())], scene)
}

test "the example's standing, on a given day and today" {
  with_tool(() => {
    expect run_command("charity --on 2026-08-15") == CommandResult { stdout: mid_year.utf8_lossy() }
    expect run_command("charity") == CommandResult { stdout: after_the_end.utf8_lossy() }
  })
}

const roof = """
  2026-01-05 award roof
    purpose slates
    period 2026-02-01 2026-12-31
    report photos 2026-03-31
    installment 600
    installment 400 opens 2026-07-01
  2026-02-02 expense slates-1 700 slates charge roof
  2026-03-01 submit-report roof photos
  2026-03-15 reject-report roof photos
  2026-05-01 terminate roof

  """

fn roof_on(date: Str) -> Text { run_command("--on {date}", input: roof).stdout }

test "a grant is described from before its start until its termination" {
  with_tool(() => {
    expect not roof_on("2026-01-04").contains("roof")
    expect roof_on("2026-01-05").contains("roof, for slates: starts on 2026-02-01\n")
    expect roof_on("2026-01-05")
      .contains("(next): 400.00 is locked, because\n    - it opens on 2026-07-01\n")
    expect roof_on("2026-03-01").contains("  The report photos is waiting for the funder.\n")
    expect roof_on("2026-03-31").contains("photos was rejected, and is due on 2026-03-31.\n")
    ended = roof_on("2026-05-01")
    expect ended.contains("roof, for slates: terminated on 2026-05-01\n")
    expect ended.contains("  Spent beyond what is earned              100.00\n")
    expect ended.contains("  Owed by the funder                       600.00\n")
    expect ended.contains(
      "(lapsed): 400.00 is locked, because\n    - the grant was terminated before it opened\n"
    )
  })
}

test "a refused entry prints its line and no figures" {
  with_tool(() => {
    expect run_command("", input: "{roof}2026-05-02 expense slates-2 5 slates charge roof")
      == CommandResult {
        exit_code: 1,
        stderr: "grant-standing: line 11: the grant covers costs from 2026-02-01 to 2026-05-01, and not on 2026-05-02\n",
      }
  })
}

test "a name can't send control characters to the terminal" {
  with_tool(() => {
    output = run_command("", input: roof.replace("roof", "ro\u{1b}of")).stdout
    expect output.contains("ro\u{fffd}of") and not output.contains("\u{1b}")
  })
}

test "a wrong option, or input that can't be read, exits with 2" {
  with_tool(() => {
    expect run_command("x")
      == CommandResult { exit_code: 2, stderr: "grant-standing: \"x\": no such file or folder\n" }
    expect run_command("charity --on 2026-02-30").exit_code == 2
    scenarios.write_file("latin1", [u8(0xe9), 10])
    expect run_command("latin1")
      == CommandResult { exit_code: 2, stderr: "grant-standing: the journal isn't UTF-8 text\n" }
  })
}
