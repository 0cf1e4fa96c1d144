// What the tracker keeps in a slot, and the one place where an attempt is found to be complete.

import ./task { Update }
import ./tally { Tally }

// The serial number is that of the attempt in the slot. It's 0, which no attempt has, if the slot
// is vacant.
pub data Entry { serial: u64, tally: Tally }

pub const vacant = Entry { serial: 0, tally: tally.zero }

// Returns true if the update completes the attempt, and then the entry is vacant.
pub fn Entry.absorb(edit self, update: Update) -> Bool {
  spec is_current = update.attempt.serial == old @serial

  claim result
    == (is_current
      and update.tally.checksum == old @tally.checksum
      and update.tally.balance +% old @tally.balance == 0)

  claim if not is_current { self == old self }
  claim if is_current and not result {
    @serial == old @serial and @tally == (old @tally).merged(update.tally)
  }

  claim if result { self == vacant }

  // No later update, whatever it holds, can complete this attempt again.
  claim if result {
    every later: Update { later.attempt.serial != @serial }
  }

  if update.attempt.serial != @serial { return false }
  @tally = @tally.merged(update.tally)
  if not @tally.is_settled() { return false }
  self = vacant
  true
}
