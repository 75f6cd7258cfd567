// How much of each installment is earned, and what blocks the rest.
import time { Date }
import ./grant { Grant }
import ./reports { Outstanding }
import ./terms { Amount, Installment, Match, Money, target_cents }

pub type Blocker =
  | not_open(opens: Date)
  | canceled  // The grant was terminated before the installment opened.
  | report(Outstanding)
  // The amount is what's left to raise, including what earlier installments still need.
  | match_short(amount: Money, deadline: Date)
  | match_missed(amount: Money, deadline: Date)

pub data Progress {
  amount: Amount,
  earned: Money,
  blockers: List<Blocker>,
  // If its match closed short, the pro rata share that only waits for a report or the opening date.
  waiting_share: Money = 0,
} where 0 <= earned <= amount

// Whether it's too late to earn the whole installment, and no share of it is still to come.
pub fn Progress.has_lapsed(self) -> Bool {
  @waiting_share == 0 and @blockers.any(each => each is :canceled | :match_missed(_, _))
}

pub spec fn is_canceled(grant: Grant, installment: Installment) -> Bool {
  installment.opens is some(opens) and grant.terminated_on is some(end) and end < opens
}

// Whether an installment's conditions are met, leaving aside its match.
spec fn is_cleared(grant: Grant, installment: Installment, today: Date) -> Bool {
  (installment.opens is not some(opens) or opens <= min(today, grant.terminated_on else today))
    and every name in installment.reports {
      grant.report_statuses.get(name) is some(:accepted | :waived)
    }
}

// In these, `taken` is how many cents of the grant's donations go to earlier installments.
spec fn cents_raised(grant: Grant, taken: Int) -> Int { max(grant.matched.units - taken, 0) }

spec fn is_matched(grant: Grant, installment: Installment, taken: Int) -> Bool {
  grant.is_match_waived or cents_raised(grant, taken) >= target_cents(installment)
}

spec fn has_closed_short(grant: Grant, installment: Installment, taken: Int, today: Date) -> Bool {
  not is_matched(grant, installment, taken) and today > grant.gift_period.last
}

// Whether `part` is what a match that's short is worth: the same part of a pro rata installment,
// rounded down to a cent, and nothing of any other.
spec fn is_share(part: Money, installment: Installment, raised: Int) -> Bool {
  if installment.matching is some(matching) and matching.is_pro_rata {
    target = matching.target.units
    part.units * target <= installment.amount.units * raised < (part.units + 1) * target
  } else {
    part == 0
  }
}

spec fn is_right(
  progress: Progress,
  grant: Grant,
  installment: Installment,
  taken: Int,
  today: Date,
) -> Bool {
  progress.amount == installment.amount
    and is_earned_right(progress.earned, grant, installment, taken, today)
    and are_blockers_right(progress.blockers, grant, installment, taken, today)
    and is_waiting_share_right(progress.waiting_share, grant, installment, taken, today)
    and is_lapse_right(progress, grant, installment, taken, today)
}

// An installment is fully earned just when all its conditions are met. Until then it earns nothing,
// or its share if only the match is lacking.
spec fn is_earned_right(
  earned: Money,
  grant: Grant,
  installment: Installment,
  taken: Int,
  today: Date,
) -> Bool {
  if not is_cleared(grant, installment, today) { return earned == 0 }
  if is_matched(grant, installment, taken) { return earned == installment.amount }
  earned < installment.amount and is_share(earned, installment, cents_raised(grant, taken))
}

// It has a blocker just when it isn't fully earned, and each one is true.
spec fn are_blockers_right(
  blockers: [Blocker],
  grant: Grant,
  installment: Installment,
  taken: Int,
  today: Date,
) -> Bool {
  are_met = is_cleared(grant, installment, today) and is_matched(grant, installment, taken)
  blockers.is_empty() == are_met
    and every blocker in blockers { is_true(blocker, grant, installment, taken, today) }
}

// Its share waits if its match has closed short, and a report or its opening date is still to come.
spec fn is_waiting_share_right(
  share: Money,
  grant: Grant,
  installment: Installment,
  taken: Int,
  today: Date,
) -> Bool {
  is_waiting = not is_cleared(grant, installment, today) and not is_canceled(grant, installment)
  if is_waiting and has_closed_short(grant, installment, taken, today) {
    is_share(share, installment, cents_raised(grant, taken))
  } else {
    share == 0
  }
}

// It has lapsed if it's canceled, or if its match has closed short and no share waits.
spec fn is_lapse_right(
  progress: Progress,
  grant: Grant,
  installment: Installment,
  taken: Int,
  today: Date,
) -> Bool {
  progress.has_lapsed()
    == (is_canceled(grant, installment)
      or (has_closed_short(grant, installment, taken, today) and progress.waiting_share == 0))
}

// Whether a blocker tells the truth about an installment.
spec fn is_true(
  blocker: Blocker,
  grant: Grant,
  installment: Installment,
  taken: Int,
  today: Date,
) -> Bool {
  match blocker {
    :not_open(opens) => installment.opens == opens and today < opens
    :canceled => is_canceled(grant, installment)
    :report(report) => installment.reports.has(report.name)
      and grant.terms.reports.get(report.name) == report.due
      and report.status == (grant.report_statuses.get(report.name) else :unsent)
      and report.status is not :accepted | :waived
    :match_short(amount, deadline) | :match_missed(amount, deadline) => installment.matching
        is some(matching)
      and not grant.is_match_waived
      and amount > 0
      and grant.matched.units + amount.units == taken + matching.target.units
      and deadline == grant.gift_period.last
      and (blocker is :match_missed(_, _)) == (today > deadline)
  }
}

// Whether a list has the right progress for each of a grant's installments.
pub spec fn are_right(list: [Progress], grant: Grant, today: Date) -> Bool {
  all = grant.terms.installments
  list.size == all.size and every index, each in list {
    is_right(each, grant, all[index], all[..index].sum(target_cents), today)
  }
}

// Ending a grant today changes nothing that it has earned by today.
pub proof fn termination_keeps_earnings(
  after: [Progress],
  before: [Progress],
  ended: Grant,
  grant: Grant,
  today: Date,
) {
  require are_right(after, ended, today) and are_right(before, grant, today)
  require ended.terminated_on == today and grant.terminated_on is none
  require identical(ended.terms, grant.terms)
    and identical(ended.report_statuses, grant.report_statuses)
  require ended.matched == grant.matched and ended.is_match_waived == grant.is_match_waived
  claim every index, each in after { each.earned == before[index].earned }
}

// Time and settled reports change nothing for an installment that has lapsed.
pub proof fn a_lapse_is_final(
  after: [Progress],
  before: [Progress],
  index: Size,
  now: Grant,
  was: Grant,
  later: Date,
  today: Date,
) {
  require are_right(after, now, later) and are_right(before, was, today) and today <= later
  require identical(now.terms, was.terms) and now.terminated_on == was.terminated_on
  require now.matched == was.matched and now.is_match_waived == was.is_match_waived
  require now.gift_period == was.gift_period
  require every name: Text {
    if was.report_statuses.get(name) is some(:accepted | :waived) {
      now.report_statuses.get(name) is some(:accepted | :waived)
    }
  }

  require index < before.size and before[index].has_lapsed()
  claim after[index].earned == before[index].earned and after[index].has_lapsed()
}

// Returns the progress of each of a grant's installments, in order.
internal fn progress(grant: Grant, today: Date) -> List<Progress> {
  claim are_right(result, grant, today)

  all = grant.terms.installments
  var list = List<Progress>(), taken: Money = 0
  for index, installment in all {
    invariant list.size == index and taken.units == all[..index].sum(target_cents)

    list.push(progress_of(grant, installment, taken, today))
    taken += installment.match_target()
  }

  list
}

// `taken` is how much of the grant's donations goes to the installments before this one.
fn progress_of(grant: Grant, installment: Installment, taken: Money, today: Date) -> Progress {
  proved require every name in installment.reports { grant.terms.reports.has(name) }
  claim is_right(result, grant, installment, taken.units, today)

  amount = installment.amount
  was_canceled = grant.has_canceled(installment)
  var blockers: List<Blocker> = if was_canceled {
    [:canceled]
  } else {
    still_awaited(grant, installment, today)
  }

  is_clear = blockers.is_empty()
  shortfall = taken + installment.match_target() - grant.matched
  if installment.matching is not some(matching) or shortfall <= 0 or grant.is_match_waived {
    return Progress { amount, earned: if is_clear { amount } else { 0 }, blockers }
  }

  // The match is short, so its share is all that the installment can earn for now.
  share = share_of(amount, matching, max(grant.matched - taken, 0))
  deadline = grant.gift_period.last
  has_closed = today > deadline
  blockers.push(
    if has_closed { :match_missed(shortfall, deadline) } else { :match_short(shortfall, deadline) }
  )
  Progress {
    amount,
    earned: if is_clear { share } else { 0 },
    blockers,
    waiting_share: if has_closed and not is_clear and not was_canceled { share } else { 0 },
  }
}

// The opening date and the reports that an installment is waiting for.
fn still_awaited(grant: Grant, installment: Installment, today: Date) -> List<Blocker> {
  proved require every name in installment.reports { grant.terms.reports.has(name) }
  proved require not is_canceled(grant, installment)
  claim result.is_empty() == is_cleared(grant, installment, today)
  claim every blocker in result {
    blocker is :not_open(_) | :report(_) and is_true(blocker, grant, installment, 0, today)
  }

  var blockers = List<Blocker>()
  if installment.opens is some(opens) and today < opens { blockers.push(:not_open(opens)) }
  for name in installment.reports {
    if grant.outstanding(name) is some(report) { blockers.push(:report(report)) }
  }

  blockers
}

// This rounds down, so that the charity never counts on a cent that it hasn't earned.
fn share_of(amount: Money, matching: Match, raised: Money) -> Money {
  if not matching.is_pro_rata { return 0 }
  target = matching.target
  amount.mul_div(raised.units, target.units, :floor) else panic("a share is less than the whole")
}
