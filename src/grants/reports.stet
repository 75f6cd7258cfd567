// The life of a report that a funder requires.
import time { Date }

pub type Status = unsent | submitted | rejected | accepted | waived

// The charity submits a report. The other steps are the funder's decisions.
pub type Step = submit | accept | reject | waive

// Returns a report's status after a step, or none if the step can't follow that status.
pub table status_after(status: Status, step: Step) -> Status? {
  :accepted or :waived | _       => none
  _                    | :submit => :submitted
  _                    | :waive  => :waived
  :submitted           | :accept => :accepted
  :submitted           | :reject => :rejected
  _                    | _       => none
}

// Nothing that the charity does by itself settles a report.
claim every status: Status {
  status_after(status, :submit) is not some(:accepted | :waived)
}

pub fn Status.is_settled(self) -> Bool { self is :accepted | :waived }

// A report that the funder has neither accepted nor waived.
pub data Outstanding { name: Text, due: Date, status: Status }

// A report that's waiting for the funder isn't overdue, however long the funder takes.
pub fn Outstanding.is_overdue(self, today: Date) -> Bool { today > @due and @status != :submitted }
