// A request for a date or an amount, while it waits for the funder.

pub data Request<T: Plain + Equal> {
  asked: T,
  // Whether the requests since the last decision differ, so that a plain yes has two meanings.
  is_ambiguous: Bool = false,
}

// The request that's pending after a new one, which replaces any earlier one.
internal fn replacing<T: Plain + Equal>(earlier: Request<T>?, asked: T) -> Request<T> {
  replaced = earlier else return Request { asked }
  Request { asked, is_ambiguous: replaced.is_ambiguous or replaced.asked != asked }
}

// What an approval grants, or none if it has to give a value and doesn't.
internal fn Request.granted(self, given: T?) -> T? {
  if given is not none or @is_ambiguous { given } else { @asked }
}
