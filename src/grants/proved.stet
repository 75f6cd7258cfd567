// Rules that compare a grant's standing before and after an entry. Nothing calls this code.
import time { Date }
import ./book { Book }
import ./entry { Entry }
import ./installments { Progress }
import ./terms { Deadline }

// A request for an extension makes no difference to any grant's standing, on any later day.
pub fn a_request_changes_no_standing(
  edit book: Book,
  date: Date,
  asking: Text,
  deadline: Deadline,
  until: Date,
  grant: Text,
  today: Date,
) -> Bool {
  claim if succeeds { result }

  before = book.standing(grant, today)
  book.record(Entry { date, event: :request_extension(asking, deadline, until) })
  book.standing(grant, today) == before
}

// What a standing says would go back is just what falls due if the grant is terminated that day.
pub fn termination_makes_the_returnable_due(edit book: Book, grant: Text, today: Date) -> Bool {
  claim if succeeds { result }

  before = book.standing(grant, today)
  book.record(Entry { date: today, event: :terminate(grant) })
  after = book.standing(grant, today)
  prove every index, each in after.installments { each.earned == before.installments[index].earned }
  proof same_earnings(after.installments, before.installments)
  after.due_back() == before.returnable
}

proof fn same_earnings(a: [Progress], b: [Progress]) {
  require a.size == b.size, every index, each in a { each.earned == b[index].earned }
  claim a.sum(each => each.earned.units) == b.sum(each => each.earned.units)

  if a.size > 0 { same_earnings(a[..a.size - 1], b[..b.size - 1]) }
}
