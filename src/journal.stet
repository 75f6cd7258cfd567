// A treasurer's journal: a text file of dated entries, which folds into a Book.
import time { Date }
import unicode
import ./grants/book { Book }
import ./grants/entry { Entry }
import ./syntax { BadPurpose, Draft, Repeated }
import ./words { Unexpected, Words }

pub data Mistake { line: Int, message: Text }

data Numbered { line: Int, entry: Entry }

// The entries are in order of date, and those of one day are in the order they were written.
pub type Journal { entries: List<Numbered> }
  claim every later in 0..@entries.size {
    every earlier in 0..later { @entries[earlier].entry.date <= @entries[later].entry.date }
  }

pub fn Journal.parse(text: Str) -> Journal {
  var reader = Reader {}
  plain = text.trim_prefix("\u{feff}").replace("\r\n", "\n")
  for index, line in unicode.split_where(plain, is_line_end) {
    number = index + 1
    var words = Words.new(line)
    if words.is_done() { continue }

    (indent, _) = unicode.split_prefix_where(line, char => char.is_space())
    is_term = not indent.is_empty()
    if not is_term { reader.finish_award() }
    (if is_term {
      reader.read_term(edit words)
    } else {
      reader.read_entry(edit words, number)
    }) catch problem {
      message = match problem {
        Unexpected(unexpected) => unexpected.text()
        BadPurpose(bad) => "\"{bad.word}\" can't be a purpose: {bad.advice}"
        Repeated(repeated) => "{repeated.term} is given twice"
        StrayTerm(_) => "only the terms below an award may be indented"
      }

      fail Mistake { line: number, message }
    }
  }

  reader.finish_award()
  reader.entries.sort_by(each => each.entry.date)
  Journal { entries: take reader.entries }
}

// An editor may show any of these as a new line. If one were missed, a comment before it would hide
// the entry after it.
fn is_line_end(char: Char) -> Bool {
  char is '\n' | '\r' | '\u{b}' | '\u{c}' | '\u{85}' | '\u{2028}' | '\u{2029}'
}

// Returns the book as it stood at the end of a day. Later entries are checked too, so that a
// journal is either sound or not, whichever day is asked about.
pub fn Journal.book_on(self, today: Date) -> Book {
  // Nothing that happens after that day is in the book.
  claim if succeeds { result.latest <= today }

  known = @entries.size - @count_after(today)

  // The entries that are recorded in it are just those up to that day.
  prove every at, each in @entries { (at < known) == (each.entry.date <= today) }
  var book = Book.new()
  record_all(edit book, @entries[..known])
  if known < @entries.size {
    var later = copy book
    record_all(edit later, @entries[known..])
  }

  book
}

pub fn Journal.count_after(self, today: Date) -> Size {
  @entries.count(each => each.entry.date > today)
}

fn record_all(edit book: Book, entries: [Numbered]) {
  claim if succeeds {
    book.latest == (entries.last()?.entry.date else old book.latest)
  }

  for each in entries {
    book.record(each.entry) catch refusal {
      fail Mistake { line: each.line, message: refusal.text() }
    }
  }
}

type Reader { entries: List<Numbered> = [], award: OpenAward? = none }

// An award whose terms may go on in the next line.
data OpenAward { line: Int, date: Date, grant: Text, draft: Draft }

data StrayTerm {}

fn Reader.read_entry(edit self, edit words: Words, line: Int) {
  date = words.date()
  if words.accept("award") {
    @award = OpenAward { line, date, grant: words.name("a grant"), draft: Draft.new() }
    return words.finish()
  }

  for event in syntax.read_events(edit words) {
    @entries.push(Numbered { line, entry: Entry { date, event } })
  }
}

fn Reader.read_term(edit self, edit words: Words) {
  edit award = @award else fail StrayTerm {}
  award.draft.read_term(edit words)
}

fn Reader.finish_award(edit self) {
  some(OpenAward { line, date, grant, draft }) = @award.take() else return
  terms = draft.finish() else fail Mistake { line, message: "a grant needs a period" }
  @entries.push(Numbered { line, entry: Entry { date, event: :award(grant, terms) } })
}
