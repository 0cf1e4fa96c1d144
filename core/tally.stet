// The two words that stand for any number of tasks.
//
// A task is counted in when it's created and counted out when it finishes. Tallies can be merged in
// any order and any grouping, which is why reports can arrive in any order and any batches.

pub data Tally {
  checksum: u64,  // The XOR of the id of each task that was created, and of each that finished.
  balance: Int,   // Tasks created minus tasks finished. It's negative if a child's report is early.
}

pub const zero = Tally { checksum: 0, balance: 0 }

pub fn created(id: u64) -> Tally { Tally { checksum: id, balance: 1 } }

pub fn finished(id: u64) -> Tally { Tally { checksum: id, balance: -1 } }

// The balance wraps, so that no order of merging can overflow where another wouldn't. Real counts
// never get near 2^63.
pub fn Tally.merged(self, other: Tally) -> Tally {
  Tally { checksum: @checksum ^ other.checksum, balance: @balance +% other.balance }
}

// Neither half is enough alone. The counts balance for a moment whenever a child is reported before
// its parent, and the ids of unfinished tasks could cancel by chance.
pub fn Tally.is_settled(self) -> Bool {
  claim result == (@checksum == 0 and @balance == 0)

  @checksum == 0 and @balance == 0
}

pub proof fn order_and_grouping_are_ignored(a: Tally, b: Tally, c: Tally) {
  claim a.merged(b) == b.merged(a)
  claim a.merged(b).merged(c) == a.merged(b.merged(c))
}

pub proof fn finished_work_cancels_out(rest: Tally, id: u64) {
  claim rest.merged(created(id)).merged(finished(id)) == rest
}

// Whatever the ids are, one report can't stand in for another task's.
pub proof fn only_its_own_report_settles_a_task(id: u64, other: u64) {
  claim not created(id).is_settled()
  claim created(id).merged(finished(other)).is_settled() == (id == other)
}

pub spec fn total(tallies: [Tally]) -> Tally {
  claim if every each in tallies { each == zero } { result == zero }

  last = tallies.last() else return zero
  total(tallies[..tallies.size - 1]).merged(last)
}

// What's added to one tally of a list is added to their total.
pub proof fn total_gains(before: [Tally], after: [Tally], at: Int, gain: Tally) {
  require 0 <= at < before.size and after.size == before.size
  require every i in 0..before.size {
    after[i] == if i == at { before[i].merged(gain) } else { before[i] }
  }

  claim total(after) == total(before).merged(gain)

  last = before.size - 1
  if at < last {
    total_gains(before[..last], after[..last], at, gain)
    order_and_grouping_are_ignored(total(before[..last]), gain, before[last])
    order_and_grouping_are_ignored(total(before[..last]), before[last], gain)
  } else {
    order_and_grouping_are_ignored(total(before[..last]), before[last], gain)
  }
}

// If three parts cancel, then the first two do exactly when the third is nothing.
pub proof fn the_rest_cancels(start: Tally, part: Tally, rest: Tally) {
  require start.merged(rest.merged(part)) == zero
  claim start.merged(part).merged(rest) == zero
  claim (start.merged(part) == zero) == (rest == zero)
}
