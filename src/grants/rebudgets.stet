// One grant's requests to move budget between purposes, while they wait for the funder.
import ./request { Request, replacing }
import ./terms { Amount }

pub data Rebudget { from: Text, to: Text, amount: Amount }

pub type Pending {
  pub readonly requests: Map<(Text, Text), Request<Amount>> = Map(),  // By `from` and `to`.
  // The key of every request that was made, oldest first. A removal reorders a Map.
  history: List<(Text, Text)> = [],
}

internal fn Pending.new() -> Pending { Pending {} }

internal fn Pending.add(edit self, from: Text, to: Text, amount: Amount) {
  @requests[(from, to)] = replacing(@requests.get((from, to)), amount)
  @history.push((from, to))
}

internal fn Pending.remove(edit self, from: Text, to: Text) {
  _ = @requests.swap_remove((from, to))
}

// A request that replaced another counts as new.
internal fn Pending.oldest_first(self) -> List<Rebudget> {
  var unlisted = copy @requests, list = List<Rebudget>()
  for (from, to) in reverse @history {
    if unlisted.swap_remove((from, to)) is some(request) {
      list.push(Rebudget { from, to, amount: request.asked })
    }
  }

  list.reverse()
  list
}
