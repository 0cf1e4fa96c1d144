// The three tables that the tracker keeps by slot, and the one way to empty a slot in all of them.
//
// They're out of step partway through a call of the tracker's, so the claim that they agree is on
// Tracker and not here.

import ./deadlines { Deadlines, no_deadline }
import ./directory { Capacity, Directory }
import ./entry { Entry }
import ./lists
import ./save { Save, SavedOrder }
import ./task { OrderId }

// With a million orders, most of the time goes to cache misses. So a loop asks for memory this many
// items before it needs it.
pub const lookahead = 16

pub data Slots { directory: Directory, entries: List<Entry>, deadlines: Deadlines }

pub fn Slots.new(capacity: Capacity, salt: u64) -> Slots {
  claim result.have_one_slot_count() and result.slot_count() == capacity
  claim result.directory.capacity == capacity and result.directory.open_orders == 0
  claim every slot in 0..capacity { result.is_vacant(slot) }

  Slots {
    directory: Directory.new(capacity, salt),
    entries: List.filled(capacity, entry.vacant),
    deadlines: Deadlines.new(capacity),
  }
}

// Lists the orders from the lowest slot to the highest, each with the time that it has left now.
pub fn Slots.saved_orders(self, now: MonotonicTime) -> List<SavedOrder> {
  proved require @are_in_step()
  proved require every held in @entries { held == entry.vacant or held.serial > 0 }
  claim @are_listed_in(result, @slot_count(), now) and result.size == @directory.open_orders
  claim every at, saved in result {
    every earlier in result[..at] { earlier.slot < saved.slot }
  }

  var orders = List<SavedOrder>()
  orders.reserve(@directory.open_orders)
  for slot, held in @entries {
    invariant @are_listed_in(orders, slot, now)
    invariant orders.size == @directory.used_before(slot)

    if held != entry.vacant {
      order = @directory.order_at(u32(slot))
      orders.push(SavedOrder.new(order, u32(slot), held, @deadlines.slots[slot], now))
    }
  }

  orders
}

// Puts each saved order back in its slot, with the time that it had left counted from now.
pub fn Slots.restore(save: Save, now: MonotonicTime) -> Slots {
  proved require save.is_valid()
  claim result.hold(save, now)

  slot_count = save.slot_count()
  var held: List<OrderId?> = List.filled(slot_count, none)
  var entries = List.filled(slot_count, entry.vacant), deadlines = Deadlines.new(slot_count)
  for at, saved in save.orders {
    invariant deadlines.slots.size == slot_count and held.count(order => order is not none) == at
    invariant every done in save.orders[..at] {
      held[done.slot] == done.order
        and entries[done.slot] == done.entry()
        and deadlines.slots[done.slot] == done.deadline(now)
    }

    invariant every slot in 0..slot_count {
      held[slot] is none and entries[slot] == entry.vacant and deadlines.slots[slot] == no_deadline
        or any done in save.orders[..at] { done.slot == slot }
    }

    held[saved.slot] = saved.order
    entries[saved.slot] = saved.entry()
    deadlines.set(saved.slot, saved.deadline(now))
  }

  Slots { directory: Directory.holding(held, save.capacity, save.id), entries, deadlines }
}

pub fn Slots.slot_count(self) -> Size { @entries.size }

// Leaves each order in its slot, and keeps only the slots that those and the capacity need.
pub fn Slots.set_capacity(edit self, capacity: Capacity, salt: u64) {
  proved require @are_in_step() and @directory.open_orders <= capacity
  claim @directory.capacity == capacity and @hold_the_same_as(old self)
  claim @slot_count() == capacity or not @is_vacant(@slot_count() - 1)

  has_spare_top = @slot_count() > capacity and @entries.last() == entry.vacant
  if capacity != @directory.capacity or has_spare_top { @rebuild(capacity, salt) }
}

// Gives back the spare slots above the last order, once no high straggler is left.
pub fn Slots.trim(edit self, salt: u64) {
  proved require @are_in_step()
  claim @directory.capacity == old @directory.capacity and @hold_the_same_as(old self)
  claim @is_trimmed()

  if @slot_count() > @directory.capacity and @directory.high_stragglers == 0 {
    @rebuild(@directory.capacity, salt)
  }
}

// Gives all three tables the fewest slots that cover both the capacity and the last order's slot.
fn Slots.rebuild(edit self, capacity: Capacity, salt: u64) {
  proved require @are_in_step() and @directory.open_orders <= capacity
  claim @directory.capacity == capacity and @hold_the_same_as(old self)
  claim @slot_count() == capacity or not @is_vacant(@slot_count() - 1)

  last_used = @entries.find_last_where(held => held != entry.vacant) else 0
  slot_count = max(capacity, last_used + 1)
  lists.resize(edit @entries, slot_count, entry.vacant)
  @deadlines.resize(slot_count)
  held: List<OrderId?> = List.filled_by(slot_count, slot => {
    if @entries[slot] == entry.vacant { none } else { some(@directory.order_at(u32(slot))) }
  })

  proof directory.listing_keeps_the_orders(@directory, held)
  @directory = Directory.holding(held, capacity, salt)
}

// Returns the orders that had these slots.
pub fn Slots.release_all(edit self, slots: [u32]) -> List<OrderId> {
  proved require @have_one_slot_count() and slots.all_distinct(slot => slot)
  proved require every slot in slots { @directory.order_in(slot) is not none }
  claim @has_released(old self, slots, result)

  var orders = List<OrderId>()
  orders.reserve(slots.size)
  for slot in slots.first_items(lookahead) { @directory.prefetch_bucket(slot) }
  for position, slot in slots {
    invariant @has_released(old self, slots[..position], orders)

    if slots.get(position + lookahead) is some(later) { @directory.prefetch_bucket(later) }
    orders.push(@release(slot))
  }

  orders
}

// Every attempt ends here, whatever the reason.
pub fn Slots.release(edit self, slot: u32) -> OrderId {
  proved require @have_one_slot_count() and @directory.order_in(slot) is not none
  claim @has_released(old self, [slot], [result])

  @entries[slot] = entry.vacant
  @deadlines.clear(slot)
  @directory.remove(slot)
}

pub spec fn Slots.have_one_slot_count(self) -> Bool {
  @directory.slot_count() == @slot_count() and @deadlines.slots.size == @slot_count()
}

pub spec fn Slots.is_vacant(self, slot: Int) -> Bool {
  @directory.order_in(slot) is none
    and @entries.get(slot) == entry.vacant
    and @deadlines.slots.get(slot) == no_deadline
}

// Each slot is vacant in all three tables, or else has both an order and an entry.
pub spec fn Slots.are_in_step(self) -> Bool {
  @have_one_slot_count() and every slot, held in @entries {
    @is_vacant(slot) or @directory.order_in(slot) is not none and held != entry.vacant
  }
}

// There are only more slots than the capacity if one of the extra ones is in use, and then at most
// a quarter more than it needs.
pub spec fn Slots.is_trimmed(self) -> Bool {
  @slot_count() == @directory.capacity or any slot in @directory.capacity..@slot_count() {
    not @is_vacant(slot) and 4 * @slot_count() <= 5 * (slot + 1)
  }
}

// Both have the same orders in the same slots. A slot that only one of them has is vacant.
pub spec fn Slots.hold_the_same_as(self, before: Slots) -> Bool {
  @have_one_slot_count()
    and @directory.open_orders == before.directory.open_orders
    and (every slot in @slot_count()..before.slot_count() { before.is_vacant(slot) })
    and every slot, held in @entries {
      if slot < before.slot_count() {
        @directory.order_in(slot) == before.directory.order_in(slot)
          and held == before.entries[slot]
          and @deadlines.slots.get(slot) == before.deadlines.slots.get(slot)
      } else {
        @is_vacant(slot)
      }
    }
}

// These are just the orders in the slots before `end`.
pub spec fn Slots.are_listed_in(self, orders: [SavedOrder], end: Int, now: MonotonicTime) -> Bool {
  (every saved in orders {
    saved.slot < end
      and @directory.order_in(saved.slot) == saved.order
      and @entries.get(saved.slot) == saved.entry()
      and @deadlines.slots.get(saved.slot) is some(deadline)
      and saved.time_left == if deadline == no_deadline { none } else { some(deadline - now) }
  })
    and every slot in 0..end {
      @is_vacant(slot) or any saved in orders { saved.slot == slot }
    }
}

// Each saved order is in its own slot, and the other slots are vacant.
pub spec fn Slots.hold(self, save: Save, now: MonotonicTime) -> Bool {
  @have_one_slot_count()
    and @directory.capacity == save.capacity
    and @is_trimmed()
    and @directory.open_orders == save.orders.size
    and (every saved in save.orders {
      @directory.order_in(saved.slot) == saved.order
        and @entries.get(saved.slot) == saved.entry()
        and @deadlines.slots.get(saved.slot) == saved.deadline(now)
    })
    and every slot in 0..@slot_count() {
      @is_vacant(slot) or any saved in save.orders { saved.slot == slot }
    }
}

// These slots had these orders, and are now vacant. The other slots are as they were.
pub spec fn Slots.has_released(self, before: Slots, slots: [u32], orders: [OrderId]) -> Bool {
  @have_one_slot_count()
    and @slot_count() == before.slot_count()
    and @directory.capacity == before.directory.capacity
    and @directory.open_orders == before.directory.open_orders - slots.size
    and orders.size == slots.size
    and (every at, slot in slots { before.directory.order_in(slot) == orders[at] })
    and (every slot in slots { @is_vacant(slot) })
    and every slot in 0..@slot_count() {
      (any released in slots { released == slot })
        or @directory.order_in(slot) == before.directory.order_in(slot)
          and @entries[slot] == before.entries[slot]
          and @deadlines.slots.get(slot) == before.deadlines.slots.get(slot)
    }
}
