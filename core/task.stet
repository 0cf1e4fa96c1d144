// A task, and the report that it leaves when it finishes.

import bytes { Bytes }
import ./ids
import ./tally { Tally }

// The caller's own number for an order. Any value will do.
pub type OrderId = u64

// Tells a tracker from every other. A restored tracker has the id of the one that was saved.
pub type TrackerId = u64

// Tells one reading of a task's bytes from another. Any value will do.
pub type RunNumber = u64

// A tracker numbers its attempts from 1, and never uses a number twice.
pub type Serial = u64 where it > 0

// One try at an order. The slot says where the tracker keeps it, so that a report needs no search.
// Slots are reused, and the serial number says whether the slot still holds this attempt.
pub data Attempt { serial: Serial, slot: u32 }

// What one or more finished tasks add to their attempt's tally.
pub data Update { attempt: Attempt, tally: Tally }

// What a list of updates adds to one attempt's tally.
pub spec fn total_for(updates: [Update], attempt: Attempt) -> Tally {
  claim if every update in updates { update.attempt != attempt } { result == tally.zero }

  last = updates.last() else return tally.zero
  total_for(updates[..updates.size - 1], attempt).merged(last.share_of(attempt))
}

// Merging a report into an earlier update has the same effect as listing it after the others.
pub proof fn merging_keeps_the_total(updates: [Update], at: Int, report: Update, attempt: Attempt) {
  require 0 <= at < updates.size and updates[at].attempt == report.attempt

  spec merged = Update { attempt: report.attempt, tally: updates[at].tally.merged(report.tally) }
  claim total_for(updates.with_item_at(at, merged), attempt)
    == total_for(updates, attempt).merged(report.share_of(attempt))

  earlier = updates[..updates.size - 1]
  if at < earlier.size { merging_keeps_the_total(earlier, at, report, attempt) }
}

pub spec fn Update.share_of(self, attempt: Attempt) -> Tally {
  if @attempt == attempt { @tally } else { tally.zero }
}

// A piece of an order's work that hasn't been reported yet.
//
// A task's children are reported together with its own end, and never apart from it. Otherwise the
// end could arrive first, and the order would look complete. For the same reason a task can't be
// copied, since one copy wouldn't know of the other's children.
pub unique type Task {
  pub readonly order: OrderId,
  pub readonly id: u64,
  internal readonly tracker: TrackerId,
  internal readonly attempt: Attempt,
  internal readonly children: Tally = tally.zero,
  // Its children's ids come from this. It's the task's own id, unless the task was read from bytes.
  internal readonly seed: u64,
}

// The first task of an attempt. Its id, and so its children's, differ from any earlier attempt's.
internal fn root(tracker: TrackerId, order: OrderId, attempt: Attempt) -> Task {
  id = ids.child_id(ids.mix(tracker), attempt.serial)
  Task { order, id, tracker, attempt, seed: id }
}

// Creates another task for the same order. It may be handed on, and even finish, before this one.
pub fn Task.spawn(edit self) -> Task {
  claim result.order == @order and result.tracker == @tracker and result.attempt == @attempt
  claim @attempt == old @attempt and @id == old @id and result.children == tally.zero
  claim @seed == old @seed and result.seed == result.id
  claim @children == (old @children).merged(tally.created(result.id))

  id = ids.child_id(@seed, u64.wrap(@children.balance +% 1))
  @children = @children.merged(tally.created(id))
  Task { order: @order, id, tracker: @tracker, attempt: @attempt, seed: id }
}

internal fn Task.report(take self) -> Update {
  claim result == (old self).owed()

  Update { attempt: @attempt, tally: @children.merged(tally.finished(@id)) }
}

// The report that a task would leave if it finished now.
internal spec fn Task.owed(self) -> Update {
  Update { attempt: @attempt, tally: @children.merged(tally.finished(@id)) }
}

// A task as it's sent, which unlike a Task can be copied.
data SentTask is Bytes {
  order: OrderId,
  id: u64,
  tracker: TrackerId,
  attempt: Attempt,
  children: Tally,
}

// Gives the task up, to go on a queue or to another process.
pub fn Task.into_bytes(take self) -> List<u8> {
  claim every run: RunNumber {
    Task.from_bytes(result, run) is some(received)
      and identical(received, Task { ..old self, seed: received.seed })
  }

  Task { order, id, tracker, attempt, children, .. } = take self
  bytes.encode(SentTask { order, id, tracker, attempt, children })
}

// Returns none if the bytes aren't a task.
//
// Draw the run number at random for each reading. It only affects the ids of the children that the
// task spawns from now on, and keeps a crashed run's child from standing in for one of this run's.
// Two readings with the same number give their nth child the same id, so a fixed number is only
// safe if every run spawns the same children in the same order.
pub fn Task.from_bytes(input: [u8], run: RunNumber) -> Task? {
  SentTask { order, id, tracker, attempt, children } = try bytes.try_decode<SentTask>(input)
  Task { order, id, tracker, attempt, children, seed: ids.run_seed(id, run) }
}
