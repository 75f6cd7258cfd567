// How much of each installment is earned, and what blocks the rest.
import time { Date }
import ./grant { Grant }
import ./reports { Outstanding }
import ./terms { Amount, Installment, Money }

pub type Blocker = not_open(opens: Date) | report(Outstanding)

pub data Progress { amount: Amount, earned: Money, blockers: List<Blocker> }
  where 0 <= earned <= amount

// Whether all the conditions of an installment are met, as the grant's agreement would put it.
pub spec fn is_unlocked(grant: Grant, index: Int, today: Date) -> Bool {
  installment = grant.terms.installments[index]
  (installment.opens is not some(opens) or opens <= today) and every name in installment.reports {
    grant.report_statuses.get(name) is some(:accepted | :waived)
  }
}

// Returns the progress of each of a grant's installments, in order.
pub fn progress(grant: Grant, today: Date) -> List<Progress> {
  claim result.size == grant.terms.installments.size
  claim every index, each in result {
    each.amount == grant.terms.installments[index].amount
      and (each.earned == each.amount) == is_unlocked(grant, index, today)
      and each.blockers.is_empty() == is_unlocked(grant, index, today)
  }

  grant.terms.installments.map(installment => progress_of(grant, installment, today))
}

fn progress_of(grant: Grant, installment: Installment, today: Date) -> Progress {
  var blockers = List<Blocker>()
  if installment.opens is some(opens) and today < opens { blockers.push(:not_open(opens)) }
  for name in installment.reports {
    if grant.outstanding(name) is some(report) { blockers.push(:report(report)) }
  }

  earned: Money = if blockers.is_empty() { installment.amount } else { 0 }
  Progress { amount: installment.amount, earned, blockers }
}
