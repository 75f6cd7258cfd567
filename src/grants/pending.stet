// One grant's requests for extensions and rebudgets, while they wait for the funder.
import time { Date }
import ./terms { Amount, Deadline }

// A request for a date or an amount.
pub data Request<T: Plain + Equal> {
  asked: T,
  // Whether the requests since the last decision differ, so that a plain yes has two meanings.
  is_ambiguous: Bool = false,
}

// The request that's pending after a new one, which replaces any earlier one.
fn replacing<T: Plain + Equal>(earlier: Request<T>?, asked: T) -> Request<T> {
  replaced = earlier else return Request { asked }
  Request { asked, is_ambiguous: replaced.is_ambiguous or replaced.asked != asked }
}

// What an approval grants, or none if it has to give a value and doesn't.
internal fn Request.granted(self, given: T?) -> T? {
  if given is not none or @is_ambiguous { given } else { @asked }
}

pub data Rebudget { from: Text, to: Text, amount: Amount }

pub type Pending {
  // By the position of its Deadline. A Map would cost each grant an allocation.
  pub readonly extensions: [Request<Date>?; 2] = [none, none],
  pub readonly rebudgets: Map<(Text, Text), Request<Amount>> = Map(),  // By `from` and `to`.
  // The key of every rebudget that was ever requested, oldest first. `rebudgets` can't give that
  // order, since a Map fills a gap with its last entry. The keys of decided and replaced requests
  // stay here, because removing one would search the whole list. Listing skips them instead.
  rebudget_order: List<(Text, Text)> = [],
}

internal fn Pending.new() -> Pending { Pending {} }

internal fn Pending.extension(self, deadline: Deadline) -> Request<Date>? {
  @extensions[Int(deadline)]
}

internal fn Pending.add_extension(edit self, deadline: Deadline, until: Date) {
  @extensions[Int(deadline)] = replacing(@extension(deadline), until)
}

internal fn Pending.remove_extension(edit self, deadline: Deadline) {
  @extensions[Int(deadline)] = none
}

internal fn Pending.list_extensions(self) -> List<(Deadline, Date)> {
  Deadline.all.filter_map(deadline => (deadline, try @extension(deadline)?.asked))
}

internal fn Pending.rebudget(self, from: Text, to: Text) -> Request<Amount>? {
  @rebudgets.get((from, to))
}

internal fn Pending.add_rebudget(edit self, from: Text, to: Text, amount: Amount) {
  @rebudgets[(from, to)] = replacing(@rebudget(from, to), amount)
  @rebudget_order.push((from, to))
}

internal fn Pending.remove_rebudget(edit self, from: Text, to: Text) {
  _ = @rebudgets.swap_remove((from, to))
}

// Lists the oldest first. A request that replaced another counts as new, so each is placed by the
// last time that its key appears.
internal fn Pending.list_rebudgets(self) -> List<Rebudget> {
  var unlisted = copy @rebudgets, list = List<Rebudget>()
  for (from, to) in reverse @rebudget_order {
    if unlisted.swap_remove((from, to)) is some(request) {
      list.push(Rebudget { from, to, amount: request.asked })
    }
  }

  list.reverse()
  list
}
