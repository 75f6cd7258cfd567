// These tests run the real main on a simulated machine, where today is 2027-03-01. They're about
// its options, files and exit codes. What it says of a journal is tested in command/, by subject.
import server/scenarios { CommandResult, run_command }
import ./command/journals { roof }

const readme: [u8] = embed "../README.md"
const first: [u8] = embed "../examples/first.journal"
const example: [u8] = embed "../examples/charity.journal"
const mid_year: [u8] = embed "../test/golden/mid-year.txt"
const after_the_end: [u8] = embed "../test/golden/after-the-end.txt"

with scenarios

fn with_tool(scene: fn()) {
  scenarios.run(main, autostart: false, files: [("charity", example.utf8_lossy())], scene)
}

test "the README's first journal gives the whole statement that's shown there" {
  (page, journal) = (readme.utf8_lossy(), first.utf8_lossy())
  arguments = "examples/first.journal --on 2026-05-01"
  expect page.contains("```\n{journal}```") and page.contains("tmp/main {arguments}\n")
  scenarios.run(main, autostart: false, files: [("examples/first.journal", journal)], () => {
    ended = run_command(arguments)
    expect ended == CommandResult { stdout: ended.stdout }
    expect page.contains("It prints this statement:\n\n```\n{ended.stdout}```")
  })
}

test "the example's standing, on a given day and today" {
  with_tool(() => {
    expect run_command("charity --on 2026-08-15") == CommandResult { stdout: mid_year.utf8_lossy() }
    expect run_command("charity") == CommandResult { stdout: after_the_end.utf8_lossy() }
  })
}

test "a refused entry prints its line and no figures" {
  with_tool(() => {
    expect run_command("", input: "{roof}2026-05-02 expense slates-2 5 slates charge roof")
      == CommandResult {
        exit_code: 1,
        stderr: "grant-standing: line 11: the grant covers costs from 2026-02-01 to 2026-05-01, and not on 2026-05-02\n",
      }
  })
}

test "a name can't send control characters to the terminal" {
  with_tool(() => {
    output = run_command("", input: roof.replace("roof", "ro\u{1b}of")).stdout
    expect output.contains("ro\u{fffd}of") and not output.contains("\u{1b}")
  })
}

test "a wrong option, or input that can't be read, exits with 2" {
  with_tool(() => {
    expect run_command("x")
      == CommandResult { exit_code: 2, stderr: "grant-standing: \"x\": no such file or folder\n" }
    expect run_command("charity --on 2026-02-30").exit_code == 2
    scenarios.write_file("latin1", [u8(0xe9), 10])
    expect run_command("latin1")
      == CommandResult { exit_code: 2, stderr: "grant-standing: the journal isn't UTF-8 text\n" }
  })
}
