// How much of each installment is earned, and what blocks the rest.
import time { Date }
import ./grant { Grant }
import ./reports { Outstanding }
import ./terms { Amount, Installment, Money, target_cents }

pub type Blocker =
  | not_open(opens: Date)
  | canceled  // The grant was terminated before the installment opened.
  | report(Outstanding)
  // The amount is what's left to raise, including what earlier installments still need.
  | match_short(amount: Money, deadline: Date)
  | match_missed(amount: Money, deadline: Date)

pub data Progress {
  amount: Amount,
  earned: Money,
  blockers: List<Blocker>,
  // If its match closed short, the pro rata share that only waits for a report or the opening date.
  waiting_share: Money = 0,
} where 0 <= earned <= amount

// Whether it's too late to earn the whole installment, and no share of it is still to come.
pub fn Progress.has_lapsed(self) -> Bool {
  @waiting_share == 0 and @blockers.any(each => each is :canceled | :match_missed(_, _))
}

pub spec fn is_canceled(grant: Grant, installment: Installment) -> Bool {
  installment.opens is some(opens) and grant.terminated_on is some(end) and end < opens
}

// Whether an installment's conditions are met, leaving aside its match.
spec fn is_cleared(grant: Grant, installment: Installment, today: Date) -> Bool {
  (installment.opens is not some(opens) or opens <= min(today, grant.terminated_on else today))
    and every name in installment.reports {
      grant.report_statuses.get(name) is some(:accepted | :waived)
    }
}

// Whether `progress` is right for an installment, when earlier ones take `taken` cents of gifts.
spec fn is_right(
  progress: Progress,
  grant: Grant,
  installment: Installment,
  taken: Int,
  today: Date,
) -> Bool {
  cleared = is_cleared(grant, installment, today)
  target = target_cents(installment)
  raised = max(grant.matched.units - taken, 0)
  matched = grant.is_match_waived or raised >= target
  earned = progress.earned.units
  amount = installment.amount.units
  canceled = is_canceled(grant, installment)
  missed = not matched and today > grant.gift_period.last
  is_pro_rata = installment.matching is some(matching) and matching.is_pro_rata
  waiting = progress.waiting_share.units
  progress.amount == installment.amount
    and (earned == amount) == (cleared and matched)
    and progress.blockers.is_empty() == (cleared and matched)
    and (every blocker in progress.blockers { is_true(blocker, grant, installment, taken, today) })
    and progress.has_lapsed() == (canceled or (missed and waiting == 0))
    and (if is_pro_rata and missed and not cleared and not canceled {
      waiting * target <= amount * raised < (waiting + 1) * target
    } else {
      waiting == 0
    })
    and if is_pro_rata and cleared and not matched {
      earned * target <= amount * raised < (earned + 1) * target
    } else {
      earned == amount or earned == 0
    }
}

// Whether a blocker tells the truth about an installment.
spec fn is_true(
  blocker: Blocker,
  grant: Grant,
  installment: Installment,
  taken: Int,
  today: Date,
) -> Bool {
  match blocker {
    :not_open(opens) => installment.opens == opens and today < opens
    :canceled => is_canceled(grant, installment)
    :report(report) => installment.reports.has(report.name)
      and grant.terms.reports.get(report.name) == report.due
      and report.status == (grant.report_statuses.get(report.name) else :unsent)
      and report.status is not :accepted | :waived
    :match_short(amount, deadline) | :match_missed(amount, deadline) => installment.matching
        is some(matching)
      and not grant.is_match_waived
      and amount > 0
      and grant.matched.units + amount.units == taken + matching.target.units
      and deadline == grant.gift_period.last
      and (blocker is :match_missed(_, _)) == (today > deadline)
  }
}

// Whether a list has the right progress for each of a grant's installments.
pub spec fn are_right(list: [Progress], grant: Grant, today: Date) -> Bool {
  all = grant.terms.installments
  list.size == all.size and every index, each in list {
    is_right(each, grant, all[index], all[..index].sum(target_cents), today)
  }
}

// Ending a grant today changes nothing that it has earned by today.
pub proof fn termination_keeps_earnings(
  after: [Progress],
  before: [Progress],
  ended: Grant,
  grant: Grant,
  today: Date,
) {
  require are_right(after, ended, today) and are_right(before, grant, today)
  require ended.terminated_on == today and grant.terminated_on is none
  require identical(ended.terms, grant.terms)
    and identical(ended.report_statuses, grant.report_statuses)
  require ended.matched == grant.matched and ended.is_match_waived == grant.is_match_waived
  claim every index, each in after { each.earned == before[index].earned }
}

// Time and settled reports change nothing for an installment that has lapsed.
pub proof fn a_lapse_is_final(
  after: [Progress],
  before: [Progress],
  index: Size,
  now: Grant,
  was: Grant,
  later: Date,
  today: Date,
) {
  require are_right(after, now, later) and are_right(before, was, today) and today <= later
  require identical(now.terms, was.terms) and now.terminated_on == was.terminated_on
  require now.matched == was.matched and now.is_match_waived == was.is_match_waived
  require now.gift_period == was.gift_period
  require every name: Text {
    if was.report_statuses.get(name) is some(:accepted | :waived) {
      now.report_statuses.get(name) is some(:accepted | :waived)
    }
  }

  require index < before.size and before[index].has_lapsed()
  claim after[index].earned == before[index].earned and after[index].has_lapsed()
}

// Returns the progress of each of a grant's installments, in order.
internal fn progress(grant: Grant, today: Date) -> List<Progress> {
  claim are_right(result, grant, today)

  all = grant.terms.installments
  var list = List<Progress>(), taken: Money = 0
  for index, installment in all {
    invariant list.size == index and taken.units == all[..index].sum(target_cents)

    list.push(progress_of(grant, installment, taken, today))
    taken += installment.match_target()
  }

  list
}

// `taken` is how much of the grant's donations goes to the installments before this one.
fn progress_of(grant: Grant, installment: Installment, taken: Money, today: Date) -> Progress {
  proved require every name in installment.reports { grant.terms.reports.has(name) }
  claim is_right(result, grant, installment, taken.units, today)

  amount = installment.amount
  var blockers = blockers_besides_match(grant, installment, today)
  var earned: Money = if blockers.is_empty() { amount } else { 0 }
  var waiting_share: Money = 0
  shortfall = taken + installment.match_target() - grant.matched
  if installment.matching is some(matching) and shortfall > 0 and not grant.is_match_waived {
    raised = max(grant.matched - taken, 0)
    part = if matching.is_pro_rata { share(amount, raised, matching.target) } else { 0 }
    blocker = match_blocker(shortfall, grant.gift_period.last, today)
    if blockers.is_empty() {
      earned = part
    } else if blocker is :match_missed(_, _) and not blockers.has(:canceled) {
      waiting_share = part
    }

    blockers.push(blocker)
  }

  Progress { amount, earned, blockers, waiting_share }
}

fn blockers_besides_match(grant: Grant, installment: Installment, today: Date) -> List<Blocker> {
  proved require every name in installment.reports { grant.terms.reports.has(name) }
  claim result.is_empty() == is_cleared(grant, installment, today)
  claim result.has(:canceled) == is_canceled(grant, installment)
  claim every blocker in result {
    blocker is :not_open(_) | :canceled | :report(_)
      and is_true(blocker, grant, installment, 0, today)
  }

  if grant.has_canceled(installment) { return [:canceled] }
  var blockers = List<Blocker>()
  if installment.opens is some(opens) and today < opens { blockers.push(:not_open(opens)) }
  for name in installment.reports {
    if grant.outstanding(name) is some(report) { blockers.push(:report(report)) }
  }

  blockers
}

fn match_blocker(shortfall: Money, deadline: Date, today: Date) -> Blocker {
  if today > deadline {
    :match_missed(shortfall, deadline)
  } else {
    :match_short(shortfall, deadline)
  }
}

// This rounds down, so that the charity never counts on a cent that it hasn't earned.
fn share(amount: Money, raised: Money, target: Amount) -> Money {
  amount.mul_div(raised.units, target.units, :floor) else panic("a share is less than the whole")
}
