// One grant's requests to move budget between purposes, while they wait for the funder.
import ./terms { Amount }

pub data Rebudget { from: Text, to: Text, amount: Amount }

pub type Pending {
  pub readonly amounts: Map<(Text, Text), Amount> = Map(),  // By `from` and `to`.
  // The key of every request that was made, oldest first. A removal reorders a Map.
  history: List<(Text, Text)> = [],
}

internal fn Pending.new() -> Pending { Pending {} }

internal fn Pending.add(edit self, from: Text, to: Text, amount: Amount) {
  @amounts[(from, to)] = amount
  @history.push((from, to))
}

internal fn Pending.remove(edit self, from: Text, to: Text) { _ = @amounts.swap_remove((from, to)) }

// A request that replaced another counts as new.
internal fn Pending.oldest_first(self) -> List<Rebudget> {
  var unlisted = copy @amounts, list = List<Rebudget>()
  for (from, to) in reverse @history {
    if unlisted.swap_remove((from, to)) is some(amount) { list.push(Rebudget { from, to, amount }) }
  }

  list.reverse()
  list
}
