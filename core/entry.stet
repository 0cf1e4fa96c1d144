// What the tracker keeps in a slot, and the one place where an attempt is found to be complete.

import ./task { Attempt, Update, total_for }
import ./tally { Tally }

// The serial number is that of the attempt in the slot. It's 0, which no attempt has, if the slot
// is vacant.
pub data Entry { serial: u64, tally: Tally }

pub const vacant = Entry { serial: 0, tally: tally.zero }

// Returns true if the update completes the attempt, and then the entry is vacant.
pub fn Entry.absorb(edit self, update: Update) -> Bool {
  spec is_current = update.attempt.serial == old @serial

  claim result
    == (is_current
      and update.tally.checksum == old @tally.checksum
      and update.tally.balance +% old @tally.balance == 0)

  claim if not is_current { self == old self }
  claim if is_current and not result {
    @serial == old @serial and @tally == (old @tally).merged(update.tally)
  }

  claim if result { self == vacant }

  // No later update, whatever it holds, can complete this attempt again.
  claim if result {
    every later: Update { later.attempt.serial != @serial }
  }

  if update.attempt.serial != @serial { return false }
  @tally = @tally.merged(update.tally)
  if not @tally.is_settled() { return false }
  self = vacant
  true
}

// Whether the updates bring an attempt's checksum and count to zero, at their end or on the way.
pub spec fn settles(start: Tally, updates: [Update], attempt: Attempt) -> Bool {
  start.merged(total_for(updates, attempt)) == tally.zero
    or updates.size > 0 and settles(start, updates[..updates.size - 1], attempt)
}

// The entry in a slot, after absorbing each update for that slot in turn.
pub spec fn Entry.after(self, slot: u32, updates: [Update]) -> Entry {
  last = updates.last() else return self
  before = @after(slot, updates[..updates.size - 1])
  if last.attempt.slot != slot or last.attempt.serial != before.serial { return before }
  sum = before.tally.merged(last.tally)
  if sum == tally.zero { vacant } else { Entry { ..before, tally: sum } }
}

// The same, from the updates' total.
pub spec fn Entry.outcome(self, slot: u32, updates: [Update]) -> Entry {
  if @serial == 0 { return self }
  attempt = Attempt { serial: @serial, slot }
  if settles(@tally, updates, attempt) { return vacant }
  Entry { ..self, tally: @tally.merged(total_for(updates, attempt)) }
}

pub proof fn absorbing_adds_up(start: Entry, slot: u32, updates: [Update]) {
  require start.serial == 0 or start.tally != tally.zero
  claim start.after(slot, updates) == start.outcome(slot, updates)

  if updates.last() is some(last) {
    earlier = updates[..updates.size - 1]
    absorbing_adds_up(start, slot, earlier)
    if start.serial > 0 {
      attempt = Attempt { serial: start.serial, slot }
      tally.order_and_grouping_are_ignored(
        start.tally,
        total_for(earlier, attempt),
        last.share_of(attempt),
      )
      prove start.tally.merged(total_for(updates, attempt))
        == start.tally.merged(total_for(earlier, attempt)).merged(last.share_of(attempt))
      prove if not settles(start.tally, earlier, attempt) {
        start.tally.merged(total_for(earlier, attempt)) != tally.zero
      }
    }
  }
}

// A worker's batch has one update for each attempt, so only its total matters.
pub proof fn one_update_settles_at_the_end(start: Tally, updates: [Update], attempt: Attempt) {
  require start != tally.zero and updates.all_distinct(update => update.attempt)
  claim settles(start, updates, attempt)
    == (start.merged(total_for(updates, attempt)) == tally.zero)

  if updates.last() is some(last) {
    earlier = updates[..updates.size - 1]
    one_update_settles_at_the_end(start, earlier, attempt)
    prove if last.attempt == attempt { total_for(earlier, attempt) == tally.zero }
  }
}
