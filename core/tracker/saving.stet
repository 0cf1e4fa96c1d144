// Saves a tracker and restores it, and has the spec functions that say what those keep.

part of tracker

// Returns the tracker as bytes, for `restore`. Storing them is up to the caller.
pub fn Tracker.save(self, now: MonotonicTime) -> List<u8> {
  claim Save.from_bytes(result) is some(saved) and @is_saved_as(saved, now)

  @snapshot(now).to_bytes()
}

// Makes a tracker that carries on from a save, and allocates all of its room. Each order has the
// time left that it had at the save, counted from now.
//
// Stop the old tracker first. The restart number is from 1 to 1,000,000, and has to be higher at
// every restore, even of the same save or an older one. Otherwise an attempt that was lost in the
// crash can be taken for a new one, and complete the wrong order.
pub fn Tracker.restore(input: [u8], now: MonotonicTime, restart_number: Int) -> Tracker
    fails RestoreRefusal {
  claim (fails :not_a_save) == (Save.from_bytes(input) is none)
  claim if Save.from_bytes(input) is some(saved) {
    succeeds == (saved.restart < restart_number <= 1_000_000)
  }

  claim if succeeds {
    result.restart == restart_number
      and Save.from_bytes(input) is some(saved)
      and result.id == saved.id
      and result.slots.hold(saved, now)
      and result.windows == saved.windows
  }

  // Its new attempts and workers are numbered above all that a lower restart could have reached.
  claim if succeeds {
    every lower in 0..restart_number {
      numbers_through(lower) < result.next_serial and numbers_through(lower) <= result.next_worker
    }
  }

  claim never panics

  saved = Save.from_bytes(input) else fail :not_a_save
  restart = Restart.of(restart_number) else fail :bad_restart_number
  if restart <= saved.restart { fail :bad_restart_number }

  Tracker {
    id: saved.id,
    restart,
    slots: Slots.restore(saved, now),
    next_serial: u64(numbers_before(restart)) + 1,
    windows: saved.windows,
    next_worker: numbers_before(restart),
  }
}

fn Tracker.snapshot(self, now: MonotonicTime) -> Save {
  claim result.is_valid() and @is_saved_as(result, now)

  orders = @slots.saved_orders(now)
  Save { id: @id, capacity: @capacity(), restart: @restart, orders, windows: copy @windows }
}

spec fn Tracker.is_saved_as(self, saved: Save, now: MonotonicTime) -> Bool {
  saved.id == @id
    and saved.capacity == @capacity()
    and saved.restart == @restart
    and saved.windows == @windows
    and saved.orders.size == @open_orders()
    and @slots.are_listed_in(saved.orders, @slot_count(), now)
}

// It has the other tracker's orders, progress, workers and batches. Each order has the time left at
// `now` that it had at `then`.
internal spec fn Tracker.carries_on_from(
  self,
  before: Tracker,
  then: MonotonicTime,
  now: MonotonicTime,
) -> Bool {
  @id == before.id
    and @capacity() == before.capacity()
    and @open_orders() == before.open_orders()
    and @windows == before.windows
    and every order: OrderId {
      if before.attempt_at(order) is some(open) {
        @attempt_at(order) == OpenAttempt { ..open, deadline: shifted(open.deadline, then, now) }
      } else {
        @attempt_at(order) is none
      }
    }
}

spec fn shifted(deadline: MonotonicTime, then: MonotonicTime, now: MonotonicTime) -> MonotonicTime {
  if deadline == MonotonicTime.distant_future() { deadline } else { deadline + (now - then) }
}

// None of the other tracker's serial numbers or worker ids is one that this one has yet to issue.
internal spec fn Tracker.is_ahead_of(self, other: Tracker) -> Bool {
  @next_serial >= other.next_serial and @next_worker >= other.next_worker
}
