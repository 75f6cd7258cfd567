// grant-standing [JOURNAL] [--on DATE]
//
// Exits with 1 for a mistake in the journal, 2 for a wrong option or input that can't be read, and
// 3 if output was lost.
import cli
import io
import system
import time { Date }
import zone
import ./journal { Journal }
import ./statement

// Shows how much of each grant in a journal is promised, earned, spendable or due to be returned.
data Options {
  journal: cli.File?,  // the journal, or standard input if there's none
  on: Date?,           // show the standing at the end of this day, and not today
}

Options is cli.Cli { journal as "JOURNAL", on as "--on DATE" }

fn read_text(file: cli.File?) -> Text {
  input = io.reader_or_stdin(file?.path())
  input.read_all().into_text() else fail NotText {}
}

data NotText {}

NotText is Shown {
  fn text(self) -> Text { "the journal isn't UTF-8 text" }
}

fn local_date() -> Date { zone.local(system.time_zone()).to_local(Clock.now()).date }

fn statement_of(text: Str, today: Date) -> Text {
  parsed = Journal.parse(text)
  output = statement.write(parsed.book_on(today), today)
  if parsed.count_after(today) == 0 { return output }
  "{output}\nEntries dated after {today} are left out.\n"
}

// Prints the message on standard error, with any control characters escaped, and returns the code.
fn report_error(exit_code: u8, message: Str) -> u8 {
  io.report(exit_code, "grant-standing: {system.unquoted_line(message)}")
}

fn main() -> u8 {
  options = cli.read<Options>("grant-standing") catch e { return cli.report(e) }
  text = read_text(options.journal) catch e { return report_error(2, "{e}") }
  today = options.on else (local_date() catch e { return report_error(2, "{e}") })
  output = statement_of(text, today) catch mistake {
    return report_error(1, "line {mistake.line}: {mistake.message}")
  }

  io.with_stdout(printer => printer(output)) catch e {
    return report_error(3, "the output is incomplete: {e}")
  }

  0
}
