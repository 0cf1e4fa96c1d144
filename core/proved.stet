// This module is only here for its proofs, and the package's users can't import it.
//
// The spec's promises are about many calls. So a Shop holds a real tracker with all of its tasks,
// workers and batches, and has a method for each thing that can happen to them. A claim on Shop
// then holds after any number of those, in any order.
//
// The two parts prove what needs no Shop: how tasks' ids differ, and what a restore keeps.

part proved/restores, proved/task_ids

import ./directory { Capacity }
import ./entry
import ./flow { Sent, is_awaited, owed }
import ./ids
import ./refusals { BatchRefusal, CapacityRefusal, RestoreRefusal, StartRefusal }
import ./tally { Tally }
import ./task { Attempt, OrderId, RunNumber, Serial, Task, TrackerId, Update, total_for }
import ./tracker { Tracker }
import ./window { Sequence }
import ./worker { Worker, WorkerId }

pub type Shop {
  tracker: Tracker,
  tasks: List<Task?> = [],  // One that has finished is none.
  workers: List<Worker> = [],
  sent: List<Sent> = [],
  started: List<OrderId> = [],  // An order is listed once for each attempt.
  ended: List<OrderId> = [],    // And here, each time that it completes, times out or is abandoned.
  changes: List<Change> = [],
}
  // Each attempt ends once, unless it's still open.
  claim every order: OrderId {
    @started.count_of(order) == @ended.count_of(order) + Int(@tracker.attempt_at(order) is not none)
  }
  // A batch looks like a repeat exactly when that very batch has been applied or skipped.
  claim every sent in @sent {
    if @tracker.knows(sent.batch.worker) {
      @tracker.has_seen(sent.batch.worker, sent.batch.sequence) == (sent.fate != :on_its_way)
    }
  }
  // That's because no two batches have the same worker and number.
  claim @workers.all_distinct(worker => worker.id)
  claim @sent.all_distinct(sent => (sent.batch.worker, sent.batch.sequence))
  claim every sent in @sent {
    sent.sender < @workers.size
      and sent.batch.worker == @workers[sent.sender].id
      and sent.batch.sequence < @workers[sent.sender].next_sequence
  }
  claim every worker in @workers {
    @tracker.has_issued(worker.id) and every sequence: Sequence {
      sequence < worker.next_sequence or not @tracker.has_seen(worker.id, sequence)
    }
  }
  // The reports that an open attempt is still owed are just what would cancel its tally.
  claim every order: OrderId {
    if @tracker.attempt_at(order) is some(open) {
      open.tally.merged(owed(@tasks, @workers, @sent, open.attempt)) == tally.zero
    }
  }
  claim every sent in @sent { sent.batch.updates.all_distinct(update => update.attempt) }
  // Nothing is owed to an attempt that hasn't begun.
  claim every held in @tasks {
    if held is some(task) {
      task.tracker == @tracker.id and task.attempt.serial < @tracker.next_serial
    }
  }
  claim every worker in @workers { are_earlier(worker.updates, @tracker.next_serial) }
  claim every sent in @sent { are_earlier(sent.batch.updates, @tracker.next_serial) }
  // Only an order that was open at a change of capacity can be beyond the highest capacity since.
  claim every change in @changes {
    @tracker.capacity() <= change.highest and every order: OrderId {
      if @tracker.attempt_at(order) is some(open) {
        open.attempt.serial < change.next_serial or open.attempt.slot < change.highest
      }
    }
  }

// A change of capacity, with the first serial number after it, and the highest capacity since.
data Change { next_serial: Serial, highest: Capacity }

// The spec's main promise. An order is never left open once all of its tasks have been reported.
pub proof fn an_open_order_awaits_a_report(shop: Shop, order: OrderId) {
  claim if shop.tracker.attempt_at(order) is some(open) {
    is_awaited(shop.tasks, shop.workers, shop.sent, open.attempt)
  }

  if shop.tracker.attempt_at(order) is some(open)
      and not is_awaited(shop.tasks, shop.workers, shop.sent, open.attempt) {
    flow.only_reports_are_owed(shop.tasks, shop.workers, shop.sent, open.attempt)
  }
}

pub fn Shop.new(capacity: Capacity, id: TrackerId) -> Shop {
  Shop { tracker: Tracker.new(capacity, id) }
}

pub fn Shop.start(edit self, order: OrderId, deadline: MonotonicTime) fails StartRefusal {
  first = @tracker.start(order, deadline)
  proof flow.only_reports_are_owed(@tasks, @workers, @sent, first.attempt)
  prove every other: OrderId {
    if @tracker.attempt_at(other) is some(open) {
      open.tally.merged(owed(@tasks + [some(first)], @workers, @sent, open.attempt)) == tally.zero
    }
  } by {
    if @tracker.attempt_at(other) is some(open) {
      flow.adding_a_task(@tasks, @workers, @sent, first, open.attempt)
      prove other == order or open.attempt.serial < first.attempt.serial
    }
  }

  @tasks.push(first)
  @started.push(order)
}

pub fn Shop.spawn(edit self, parent: Int) {
  edit held = @tasks.get(parent) else return
  edit task = held else return
  child = task.spawn()
  prove every attempt: Attempt {
    owed(@tasks + [some(child)], @workers, @sent, attempt) == (old self).owes(attempt)
  } by {
    gain = Update { attempt: child.attempt, tally: tally.created(child.id) }.share_of(attempt)
    flow.a_task_gains(old @tasks, @tasks, @workers, @sent, parent, gain, attempt)
    flow.adding_a_task(@tasks, @workers, @sent, child, attempt)
  }

  @tasks.push(child)
}

// The task travels as bytes, which are read once.
pub fn Shop.send(edit self, position: Int, run: RunNumber) {
  edit held = @tasks.get(position) else return
  task = held.take() else return
  held = Task.from_bytes(task.into_bytes(), run)
  prove every attempt: Attempt {
    owed(@tasks, @workers, @sent, attempt) == (old self).owes(attempt)
  } by {
    flow.a_task_gains(old @tasks, @tasks, @workers, @sent, position, tally.zero, attempt)
  }
}

pub fn Shop.finish(edit self, position: Int, finisher: Int) {
  claim never fails

  edit worker = @workers.get(finisher) else return
  edit held = @tasks.get(position) else return
  task = held.take() else return
  spec report = task.owed()
  worker.finish(task)
  prove every attempt: Attempt {
    owed(@tasks, @workers, @sent, attempt) == (old self).owes(attempt)
  } by {
    share = report.share_of(attempt)
    flow.a_task_gains(@tasks, old @tasks, old @workers, @sent, position, share, attempt)
    flow.a_worker_gains(@tasks, old @workers, @workers, @sent, finisher, share, attempt)
  }
}

pub fn Shop.flush(edit self, sender: Size) {
  edit worker = @workers.get(sender) else return
  batch = worker.flush() else return
  new = Sent { batch, sender, fate: :on_its_way }
  prove every attempt: Attempt {
    owed(@tasks, @workers, @sent + [new], attempt) == (old self).owes(attempt)
  } by {
    share = total_for(new.batch.updates, attempt)
    flow.a_worker_gains(@tasks, @workers, old @workers, @sent, sender, share, attempt)
    flow.adding_a_batch(@tasks, @workers, @sent, new, attempt)
  }

  @sent.push(new)
}

pub fn Shop.deliver(edit self, position: Size) -> List<OrderId> fails BatchRefusal {
  require position < @sent.size
  spec before = (old @sent)[position]

  // No batch counts twice, and one that's new is never taken for a repeat.
  claim if before.fate != :on_its_way { fails }
  claim if before.fate == :on_its_way { never fails :repeated }

  // An order completes exactly when the reports that it's still owed, if any, cancel each other.
  claim if succeeds {
    every order: OrderId {
      result.has(order)
        == ((old @tracker).attempt_at(order) is some(open) and @owes(open.attempt) == tally.zero)
    }
  }

  claim if succeeds { @has_given_slots_back() }

  completed = @tracker.apply(@sent[position].batch)
  @sent[position].fate = :applied
  @ended.extend(completed)
  prove every order: OrderId {
    if (old @tracker).attempt_at(order) is some(open) {
      rest = owed(@tasks, @workers, @sent, open.attempt)
      open.after(before.batch.updates).tally.merged(rest) == tally.zero
        and completed.has(order) == (rest == tally.zero)
    }
  } by {
    if (old @tracker).attempt_at(order) is some(open) {
      share = total_for(before.batch.updates, open.attempt)
      flow.a_batch_gains(@tasks, @workers, @sent, old @sent, position, share, open.attempt)
      tally.the_rest_cancels(open.tally, share, owed(@tasks, @workers, @sent, open.attempt))
      entry.one_update_settles_at_the_end(open.tally, before.batch.updates, open.attempt)
    }
  }

  completed
}

pub fn Shop.skip(edit self, position: Int) fails BatchRefusal {
  edit sent = @sent.get(position) else return
  @tracker.skip_batch(sent.batch.worker, sent.batch.sequence)
  sent.fate = :skipped
  prove every attempt: Attempt {
    owed(@tasks, @workers, @sent, attempt) == (old self).owes(attempt)
  } by {
    flow.a_batch_gains(@tasks, @workers, old @sent, @sent, position, tally.zero, attempt)
  }
}

pub fn Shop.expire(edit self, now: MonotonicTime) {
  claim @has_given_slots_back()

  @ended.extend(@tracker.expire(now))
}

pub fn Shop.abandon(edit self, order: OrderId) {
  if @tracker.abandon(order) { @ended.push(order) }
}

pub fn Shop.set_capacity(edit self, capacity: Capacity) fails CapacityRefusal {
  claim if succeeds { @has_given_slots_back() }

  @tracker.set_capacity(capacity)
  for edit change in @changes { change.highest = max(change.highest, capacity) }
  @changes.push(Change { next_serial: @tracker.next_serial, highest: capacity })
}

pub fn Shop.add_worker(edit self) {
  new = Worker.new(@tracker.add_worker())
  prove every attempt: Attempt {
    owed(@tasks, @workers + [new], @sent, attempt) == (old self).owes(attempt)
  } by {
    flow.adding_a_worker(@tasks, @workers, @sent, new, attempt)
  }

  @workers.push(new)
}

// The worker isn't told, and may go on finishing tasks and sending batches.
pub fn Shop.remove_worker(edit self, position: Int) {
  if @workers.get(position) is some(worker) { _ = @tracker.remove_worker(worker.id) }
}

// The tracker is saved and restored, with nothing between. The tasks, workers and batches carry on.
pub fn Shop.restart(edit self, then: MonotonicTime, now: MonotonicTime, number: Int)
    fails RestoreRefusal {
  @tracker = restored_with_nothing_lost(@tracker, then, now, number)
}

spec fn Shop.owes(self, attempt: Attempt) -> Tally { owed(@tasks, @workers, @sent, attempt) }

// Once the orders that were open at a change have ended, the slot count is within a quarter of the
// highest capacity since. If that's still the capacity, there are no spare slots at all.
spec fn Shop.has_given_slots_back(self) -> Bool {
  every change in @changes {
    (any order: OrderId {
      @tracker.attempt_at(order) is some(open) and open.attempt.serial < change.next_serial
    })
      or @tracker.slot_count() == @tracker.capacity()
      or @tracker.capacity() < change.highest and 4 * @tracker.slot_count() <= 5 * change.highest
  }
}

spec fn are_earlier(updates: [Update], serial: u64) -> Bool {
  every update in updates { update.attempt.serial < serial }
}
