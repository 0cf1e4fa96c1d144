// Follows the open orders, and says when each one ends.
//
// This file has the calls for orders, then for workers, and then for the capacity. Saving and
// restoring are in tracker/saving.stet, and the other parts define the terms that the claims use.

part tracker/order_specs, tracker/saving, tracker/worker_specs

import ./directory { Capacity }
import ./entry { Entry, settles }
import ./refusals { BatchRefusal, CapacityRefusal, RestoreRefusal, StartRefusal }
import ./restarts { Restart, numbers_before, numbers_through }
import ./save { Save }
import ./slots { Slots, lookahead }
import ./tally { Tally }
import ./task { Attempt, OrderId, Serial, Task, TrackerId, Update, total_for }
import ./window { Sequence, Window }
import ./worker { Batch, WorkerId }

pub unique type Tracker {
  internal readonly id: TrackerId,
  internal readonly restart: Restart,
  slots: Slots,
  internal readonly next_serial: Serial,
  windows: Map<Int, Window>,  // By worker number.
  next_worker: Int,
}
  // Each slot is vacant in all three tables, or else holds an attempt that isn't complete yet.
  claim @slots.have_one_slot_count()
  claim every slot, held in @slots.entries {
    @slots.is_vacant(slot)
      or @slots.directory.order_in(slot) is not none
        and 0 < held.serial < @next_serial
        and not held.tally.is_settled()
  }
  // Together with start's claim, this means that no two attempts have the same serial number.
  claim every pub method { @next_serial >= old @next_serial }
  // An attempt that has ended, or was lost in a crash, never gets a slot again.
  claim every pub method {
    every serial: Serial {
      if (old self).has_retired(serial) { @has_retired(serial) }
    }
  }
  // Its attempts and workers have numbers that are below any later restart's.
  claim @next_serial - 1 <= numbers_through(@restart) and @next_worker <= numbers_through(@restart)
  claim every pub method { @restart == old @restart }
  claim every pub method { @id == old @id }
  // The tracker never grows by itself. Directory claims that its orders are within its capacity.
  claim every pub method except [set_capacity] {
    @capacity() == old @capacity() and @slot_count() <= old @slot_count()
  }
  claim every pub method except [start, expire, abandon, apply] { @next_serial == old @next_serial }
  claim every pub method except [start, expire, abandon, apply, set_capacity] {
    identical(@slots, old @slots)
  }
  // A batch stays seen until its own worker is removed, and a worker that's removed never returns.
  claim every number, _ in @windows { number < @next_worker }
  claim every pub method except [remove_worker] {
    every worker: WorkerId {
      every sequence: Sequence {
        if (old self).has_seen(worker, sequence) { @has_seen(worker, sequence) }
      }
    }
  }
  claim every pub method {
    every worker: WorkerId {
      if (old self).has_issued(worker) {
        @has_issued(worker) and ((old self).knows(worker) or not @knows(worker))
      }
    }
  }
  claim every pub method except [apply, skip_batch, add_worker, remove_worker] {
    identical(@windows, old @windows)
  }

// Makes a tracker with room for this many open orders, and allocates all of that room.
//
// Choose the id at random. It keeps out tasks and batches that are left over from an earlier
// tracker, and it seeds the task ids and the hash tables.
pub fn Tracker.new(capacity: Capacity, id: TrackerId) -> Tracker {
  claim result.id == id and result.capacity() == capacity and result.open_orders() == 0
  claim result.slot_count() == capacity
  claim every order: OrderId { result.attempt_at(order) is none }
  claim every worker: WorkerId { not result.knows(worker) }

  slots = Slots.new(capacity, id)
  Tracker { id, restart: 0, slots, next_serial: 1, windows: Map(), next_worker: 0 }
}

// Opens a new attempt at an order, and returns its first task. The deadline is the last moment at
// which it's still on time.
pub fn Tracker.start(edit self, order: OrderId, deadline: MonotonicTime) -> Task
    fails StartRefusal {
  claim (fails :already_open) == ((old self).attempt_at(order) is not none)
  claim (fails :full)
    == ((old self).attempt_at(order) is none and old @open_orders() == @capacity())
  claim if fails { identical(self, old self) }
  claim if succeeds { old @next_serial <= result.attempt.serial < @next_serial }
  claim if succeeds { result.attempt.slot < @capacity() }  // So it holds up no spare memory.
  claim if succeeds {
    result.order == order and result.tracker == @id and result.children == tally.zero
  }

  claim if succeeds {
    @attempt_at(order)
        == OpenAttempt { attempt: result.attempt, tally: tally.created(result.id), deadline }
      and @open_orders() == old @open_orders() + 1
  }

  claim every other: OrderId {
    other == order or @attempt_at(other) == (old self).attempt_at(other)
  }

  claim never allocates

  if @is_open(order) { fail :already_open }
  slot = @slots.directory.add(order) else fail :full
  if @next_serial > u64(numbers_through(@restart)) {
    panic("a tracker is restarted before it runs out of numbers for attempts")
  }

  first = task.root(@id, order, Attempt { serial: @next_serial, slot })
  @slots.entries[slot] = Entry { serial: @next_serial, tally: tally.created(first.id) }
  @slots.deadlines.set(slot, deadline)
  @next_serial += 1
  first
}

// Counts a batch's reports, and returns the orders that they complete. Reports from attempts that
// have ended are ignored. A batch that's refused changes nothing.
pub fn Tracker.apply(edit self, batch: Batch) -> List<OrderId> fails BatchRefusal {
  // Each batch counts once, and counting it makes no other batch look like a repeat.
  claim if fails refusal {
    identical(self, old self) and @explains(refusal, batch.worker, batch.sequence)
  }

  claim succeeds == (old self).awaits(batch.worker, batch.sequence)
  claim if succeeds { @has_admitted(old self, batch.worker, batch.sequence) }
  claim if (old self).has_seen(batch.worker, batch.sequence) { fails }

  // Every update counts toward its own attempt, and the orders that they settle are returned.
  claim if succeeds { @has_ended(old self, result) }
  claim if succeeds {
    every order: OrderId {
      if (old self).attempt_at(order) is some(open) {
        result.has(order) == settles(open.tally, batch.updates, open.attempt)
          and (result.has(order) or @attempt_at(order) == open.after(batch.updates))
      } else {
        @attempt_at(order) is none
      }
    }
  }

  // An attempt's entry is only changed by reports that have its own serial number.
  claim every slot, before in old @slots.entries {
    (@slots.entries.get(slot) else entry.vacant) == before
      or has_update_for(batch.updates, before.serial)
  }

  claim if succeeds { @slots.is_trimmed() }

  @admit(batch.worker, batch.sequence)

  var completed = List<u32>()
  for position, update in batch.updates {
    invariant every slot, before in old @slots.entries {
      @slots.entries[slot] == before.after(u32(slot), batch.updates[..position])
    }

    invariant every slot, before in old @slots.entries {
      @slots.entries[slot] == before or has_update_for(batch.updates, before.serial)
    }

    // Completing an attempt empties its entry, so no later update can list its slot again.
    invariant completed.all_distinct(slot => slot)
    invariant every slot in completed {
      @slots.directory.order_in(slot) is not none and @slots.entries.get(slot) == entry.vacant
    }

    invariant every slot, before in old @slots.entries {
      before.serial == @slots.entries[slot].serial or completed.has(u32(slot))
    }

    if batch.updates.get(position + lookahead) is some(later) {
      @slots.entries.prefetch(later.attempt.slot)
    }

    // A batch may have come from bytes, and so may name a slot that no attempt ever had.
    slot = update.attempt.slot
    if slot < @slots.slot_count() and @slots.entries[slot].absorb(update) {
      @slots.directory.prefetch_slot(slot)
      completed.push(slot)
    }
  }

  prove every slot, before in old @slots.entries {
    @slots.entries[slot] == before.outcome(u32(slot), batch.updates)
  } by {
    entry.absorbing_adds_up(before, u32(slot), batch.updates)
  }

  orders = @slots.release_all(completed)
  @slots.trim(@id)
  orders
}

// Ends the attempts whose deadlines are earlier than now, and returns their orders, in no
// particular order. To retry one, start it again.
pub fn Tracker.expire(edit self, now: MonotonicTime) -> List<OrderId> {
  claim @has_ended(old self, result)
  claim every order: OrderId {
    result.has(order) == ((old self).attempt_at(order) is some(open) and open.deadline < now)
  }

  claim every order: OrderId {
    result.has(order) or @attempt_at(order) == (old self).attempt_at(order)
  }

  claim @slots.is_trimmed()

  timed_out = @slots.release_all(@slots.deadlines.take_passed(now))
  @slots.trim(@id)
  timed_out
}

// Ends an order's attempt, whose reports are ignored from then on. Returns false if it wasn't open,
// as when it has just completed. So to retry an order, start it again only if this returns true.
pub fn Tracker.abandon(edit self, order: OrderId) -> Bool {
  claim result == ((old self).attempt_at(order) is not none)
  claim if result { @has_ended(old self, [order]) } else { identical(self, old self) }
  claim every other: OrderId {
    other == order or @attempt_at(other) == (old self).attempt_at(other)
  }

  claim never allocates

  slot = @slots.directory.find(order) else return false
  _ = @slots.release(slot)
  true
}

pub fn Tracker.is_open(self, order: OrderId) -> Bool {
  claim result == (@attempt_at(order) is not none)

  @slots.directory.find(order) is not none
}

pub fn Tracker.open_orders(self) -> Size { @slots.directory.open_orders }

// Returns the id for a new Worker. A worker that restarts needs a new one.
pub fn Tracker.add_worker(edit self) -> WorkerId {
  claim not (old self).has_issued(result) and @has_issued(result) and @knows(result)
  claim every sequence: Sequence { not @has_seen(result, sequence) }
  claim every other: WorkerId {
    other == result or @window_of(other) == (old self).window_of(other)
  }

  if @next_worker >= numbers_through(@restart) {
    panic("a tracker is restarted before it runs out of numbers for workers")
  }

  worker = WorkerId.new(@id, @next_worker)
  @windows[worker.number] = Window.new()
  @next_worker += 1
  worker
}

// Forgets a worker, and refuses any of its batches that arrive later. Returns false if the worker
// was unknown.
pub fn Tracker.remove_worker(edit self, worker: WorkerId) -> Bool {
  claim result == (old self).knows(worker) and not @knows(worker)
  claim every other: WorkerId {
    other == worker or @window_of(other) == (old self).window_of(other)
  }

  worker.tracker == @id and @windows.swap_remove(worker.number) is not none
}

// A worker, and its oldest batch that's neither applied nor skipped.
pub data KnownWorker { id: WorkerId, oldest_missing: Sequence }

// Lists the workers that the tracker knows, in the order they were added. At a save, it says which
// batches can be thrown away once the save is stored. After a restore, it says where to resend
// from.
pub fn Tracker.workers(self) -> List<KnownWorker> {
  claim every worker: WorkerId { @knows(worker) == result.any(known => known.id == worker) }
  claim every known in result { @is_oldest_missing(known.id, known.oldest_missing) }
  claim every at in 1..result.size { result[at - 1].id.number < result[at].id.number }

  // A removal reorders the map, but a later worker always has a higher number.
  var listed = @windows.map((number, seen) => {
    KnownWorker { id: WorkerId.new(@id, number), oldest_missing: seen.oldest_missing }
  })

  listed.sort_by_int(known => known.id.number)
  listed
}

// Gives up on a batch that's lost for good, so that its worker's later ones aren't held up. The
// attempts that it reported on can't complete now. If it does turn up, it's refused as a repeat.
pub fn Tracker.skip_batch(edit self, worker: WorkerId, sequence: Sequence) fails BatchRefusal {
  claim succeeds == (old self).awaits(worker, sequence)
  claim if fails refusal {
    identical(self, old self) and @explains(refusal, worker, sequence)
  } else {
    @has_admitted(old self, worker, sequence)
  }

  @admit(worker, sequence)
}

fn Tracker.admit(edit self, worker: WorkerId, sequence: Sequence) fails BatchRefusal {
  if worker.tracker != @id { fail :unknown_worker }
  edit seen = @windows.get(worker.number) else fail :unknown_worker
  match seen.admit(sequence) {
    :fresh => {}
    :repeated => fail :repeated
    :too_early => fail :too_early(seen.oldest_missing)
  }
}

// How many orders may be open at once.
pub fn Tracker.capacity(self) -> Capacity { @slots.directory.capacity }

// Raises or lowers the capacity, which counts from the next start. A change takes time in
// proportion to the memory that the tracker holds, before or after it. While an open order holds
// some up, that can be far more than either capacity needs.
//
// A lower capacity gives the spare memory back, though an open order may hold some of it up. That's
// given back by the first `apply` or `expire` to finish once the orders that are open now have
// ended, if not sooner. While a later lowering waits for its own orders, the tracker may keep up to
// a quarter more room than this capacity.
pub fn Tracker.set_capacity(edit self, capacity: Capacity) fails CapacityRefusal {
  claim fails == (capacity < old @open_orders())
  claim if fails { identical(self, old self) } else { @capacity() == capacity }
  claim @open_orders() == old @open_orders()
  claim every order: OrderId { @attempt_at(order) == (old self).attempt_at(order) }
  claim if succeeds { @slots.is_trimmed() }
  claim if succeeds and @open_orders() == 0 { @slot_count() == capacity }

  if capacity < @open_orders() { fail :below_open_orders }
  @slots.set_capacity(capacity, @id)
}
