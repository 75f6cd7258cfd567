// A charity's book of grants. Record entries in order of date, and then ask for a standing.
import time { Date }
import ./entry { Entry, Event, Refusal }
import ./grant { Grant }
import ./terms { Money, Terms }

pub type Book {
  latest: Date = Date { year: 0, month: 1, day: 1 },  // The date of the last entry.
  // All the amounts that were ever recorded. Since this fits in a Money, so does any other total.
  volume: Money = 0,
  pub readonly grants: Map<Text, Grant> = Map(),
}

pub fn Book.new() -> Book { Book {} }

// Adds an entry to the book, or fails with a Refusal.
pub fn Book.record(edit self, entry: Entry) {
  claim if fails { identical(self, old self) }

  if entry.date < @latest { fail Refusal.out_of_order(@latest) }
  volume = @volume_with(entry.event) else fail Refusal.too_large
  match entry.event {
    :award(grant, terms) => @award(grant, terms)
    :receipt(grant, amount) => @grant(grant).receive(amount)
    :refund(grant, amount) => @grant(grant).refund(amount)
  }

  @latest = entry.date
  @volume = volume
}

fn Book.volume_with(self, event: Event) -> Money? {
  var volume = @volume
  for amount in event.amounts() { volume = try volume.checked_add(amount) }
  volume
}

fn Book.grant(self, name: Str) -> edit Grant fails Refusal {
  @grants.get(name) else fail Refusal.unknown_grant(name)
}

fn Book.award(edit self, name: Str, terms: Terms) {
  if @grants.has(name) { fail Refusal.duplicate_grant(name) }
  @grants[name] = Grant.new(terms)
}
