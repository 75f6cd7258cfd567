// What an accepted entry does to a book, for the claims on Book.record. None of this runs, and it
// calls none of the code that it describes.
import time { Date }
import ./entry { Entry }
import ./grant { Grant }
import ./terms { Deadline, Period }

pub spec fn gift_dates(grant: Grant) -> Period { grant.own_gift_period else grant.period }

// The date that's requested for one deadline of a grant after an entry, given the one before it.
pub spec fn pending_after(entry: Entry, key: (Text, Deadline), before: Date?) -> Date? {
  match entry.event {
    :request_extension(grant, deadline, until) if (grant, deadline) == key => until
    :approve_extension(grant, deadline, _) | :deny_extension(grant, deadline)
      if (grant, deadline) == key => none
    :terminate(grant) if grant == key.0 => none
    else => before
  }
}

// Whether one deadline of a grant has moved on to `until`, and its other dates have stayed.
pub spec fn is_extended(after: Grant, before: Grant, deadline: Deadline, until: Date) -> Bool {
  match deadline {
    :spending => until > before.period.last
      and after.period == Period { ..before.period, last: until }
      and after.own_gift_period == before.own_gift_period
    :gifts => until > gift_dates(before).last
      and after.own_gift_period == Period { ..gift_dates(before), last: until }
      and after.period == before.period
  }
}

pub spec fn cut_short(period: Period, end: Date) -> Period {
  Period { ..period, last: min(period.last, end) }
}

// Whether a grant has the right dates after an entry. `requests` are those from before the entry.
pub spec fn has_dates(
  after: Grant,
  before: Grant,
  name: Text,
  entry: Entry,
  requests: Map<(Text, Deadline), Date>,
) -> Bool {
  match entry.event {
    :approve_extension(grant, deadline, granted) if grant == name => requests.get((name, deadline))
        is some(requested)
      and is_extended(after, before, deadline, granted else requested)
    :terminate(grant) if grant == name => after.period == cut_short(before.period, entry.date)
      and gift_dates(after) == cut_short(gift_dates(before), entry.date)
      and (after.own_gift_period is none) == (before.own_gift_period is none)
    else => after.period == before.period and after.own_gift_period == before.own_gift_period
  }
}
