// The tests in this folder give journals to the real main, on a simulated machine. Each file has
// one subject.
import server/scenarios { CommandResult, run_command }
import ../main

fn run_on(date: Str, journal: Str) -> CommandResult {
  var ended = CommandResult {}
  scenarios.run(main.main, autostart: false, () => {
    ended = run_command("--on {date}", input: journal)
  })

  ended
}

// Returns what the command prints. It has to exit with 0, and report no error.
pub fn statement_on(date: Str, journal: Str) -> Text {
  ended = run_on(date, journal)
  expect ended == CommandResult { stdout: ended.stdout }
  ended.stdout
}

// Returns the mistake that the command reports. It has to exit with 1, and print no figures.
pub fn mistake_on(date: Str, journal: Str) -> Text {
  ended = run_on(date, journal)
  message = ended.stderr.trim_prefix("grant-standing: ").trim_suffix("\n")
  expect ended == CommandResult { exit_code: 1, stderr: "grant-standing: {message}\n" }
  message
}
