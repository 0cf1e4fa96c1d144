// The spec functions that the tracker's claims use for its orders, their attempts and their slots.

part of tracker

// All that the tracker knows of an order that's open.
internal data OpenAttempt { attempt: Attempt, tally: Tally, deadline: MonotonicTime }

internal spec fn OpenAttempt.after(self, updates: [Update]) -> OpenAttempt {
  OpenAttempt { ..self, tally: @tally.merged(total_for(updates, @attempt)) }
}

internal spec fn Tracker.attempt_at(self, order: OrderId) -> OpenAttempt? {
  slot = try @slots.directory.slot_of(order)
  held = @slots.entries[slot]
  OpenAttempt {
    attempt: Attempt { serial: held.serial, slot },
    tally: held.tally,
    deadline: @slots.deadlines.slots[slot],
  }
}

internal spec fn Tracker.has_open(self, serial: Serial) -> Bool {
  any held in @slots.entries { held.serial == serial }
}

// No open attempt has this serial number, and no later one will.
internal spec fn Tracker.has_retired(self, serial: Serial) -> Bool {
  serial < @next_serial and not @has_open(serial)
}

// Each of these orders is listed once, was open before, and isn't now.
spec fn Tracker.has_ended(self, before: Tracker, orders: [OrderId]) -> Bool {
  orders.all_distinct(order => order)
    and @open_orders() == before.open_orders() - orders.size
    and every order in orders {
      before.attempt_at(order) is not none and @attempt_at(order) is none
    }
}

spec fn has_update_for(updates: [Update], serial: u64) -> Bool {
  any update in updates { update.attempt.serial == serial }
}

// How many orders the tracker has memory for, which may be more than its capacity.
internal spec fn Tracker.slot_count(self) -> Int { @slots.slot_count() }
