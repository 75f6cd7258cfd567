// A gift to the charity, which may count toward one grant's matching requirement.
import time { Date }
import ./entry { Refusal }
import ./terms { Amount }

// A match can't be taken back, since the funder may already have paid on the strength of it.
pub type Use = unmatched | matched(grant: Text) | reversed

pub type Donation {
  pub readonly date: Date,
  pub readonly amount: Amount,
  pub readonly use: Use = :unmatched,
}

internal fn Donation.new(date: Date, amount: Amount) -> Donation { Donation { date, amount } }

internal fn Donation.match_to(edit self, grant: Str) {
  match @use {
    :unmatched => @use = :matched(grant)
    :matched(other) => fail Refusal.already_matched(other)
    :reversed => fail Refusal.donation_reversed
  }
}

// Returns what the donation was used for until now.
internal fn Donation.reverse(edit self) -> Use {
  if @use is :reversed { fail Refusal.donation_reversed }
  replace(edit @use, :reversed)
}
