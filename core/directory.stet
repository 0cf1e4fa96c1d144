// Gives each open order a slot of its own, and finds the slot from the order's id.
//
// It's a hash table whose chains run through the slots, so an order never moves and nothing is
// allocated after the start. It takes two words for each slot.

import ./ids
import ./task { OrderId }

const end_of_chain: u32 = 0xffff_ffff

// Slots are numbered in 32 bits.
pub type Capacity = Int where 1 <= it <= 0xffff_ffff

pub type Directory {
  salt: u64,  // Keeps anyone who chooses order ids from crowding them into one chain.
  heads: List<u32>,
  orders: List<OrderId>,
  next: List<u32>,  // Links an open slot into its bucket's chain, and a vacant one to the others.
  first_vacant: u32,
  pub readonly size: Size,
}

pub fn Directory.new(capacity: Capacity, salt: u64) -> Directory {
  Directory {
    salt,
    heads: List.filled(capacity, end_of_chain),
    orders: List.filled(capacity, u64(0)),
    next: List.filled_by(capacity, slot => {
      if slot + 1 == capacity { end_of_chain } else { u32(slot + 1) }
    }),
    first_vacant: 0,
    size: 0,
  }
}

pub fn Directory.find(self, order: OrderId) -> u32? {
  var slot = @heads[@bucket(order)]
  while slot != end_of_chain {
    if @orders[slot] == order { return slot }
    slot = @next[slot]
  }

  none
}

// Adds an order that isn't there yet. Returns its slot, or none if they're all taken.
pub fn Directory.add(edit self, order: OrderId) -> u32? {
  slot = @first_vacant
  if slot == end_of_chain { return none }

  bucket = @bucket(order)
  @first_vacant = @next[slot]
  @orders[slot] = order
  @next[slot] = @heads[bucket]
  @heads[bucket] = slot
  @size += 1
  slot
}

// Vacates a slot that's in use, and returns the order that had it. That slot is the next to be
// reused, while it's still in the cache.
pub fn Directory.remove(edit self, slot: u32) -> OrderId {
  order = @orders[slot]
  bucket = @bucket(order)
  if @heads[bucket] == slot {
    @heads[bucket] = @next[slot]
  } else {
    var before = @heads[bucket]
    while @next[before] != slot { before = @next[before] }
    @next[before] = @next[slot]
  }

  @next[slot] = @first_vacant
  @first_vacant = slot
  @size -= 1
  order
}

// A removal reads the slot, and then the bucket that it leads to. These fetch each ahead of time.
pub fn Directory.prefetch_slot(self, slot: u32) {
  @orders.prefetch(slot)
  @next.prefetch(slot)
}

pub fn Directory.prefetch_bucket(self, slot: u32) { @heads.prefetch(@bucket(@orders[slot])) }

fn Directory.bucket(self, order: OrderId) -> Int {
  Int(ids.mix(order ^ @salt).mul_high(u64(@heads.size)))
}
