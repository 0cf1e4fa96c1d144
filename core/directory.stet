// Gives each open order a slot of its own, and finds the slot from the order's id.
//
// It's a hash table whose chains run through the slots, so an order never moves and nothing is
// allocated after the start. It takes two words for each slot.
//
// An order can't move when the capacity is lowered either, since its tasks name its slot. So there
// may be more slots than the capacity. An order in one of those is a *straggler*, and its slot
// isn't used again. A *high* straggler is one that's in or above `first_high_slot`.

import ./ids
import ./task { OrderId }

const end_of_chain: u32 = 0xffff_ffff
const vacant_chain = -1  // In proofs, a chain of slots that are in use has its bucket's number.

pub const max_capacity = 0xffff_ffff  // Slots are numbered in 32 bits.

// How many orders may be open at once.
pub type Capacity = Int where 1 <= it <= max_capacity

// How many slots there's memory for. It's the capacity, or more while stragglers hold some up.
pub type SlotCount = Int where 1 <= it <= max_capacity

pub type Directory {
  salt: u64,  // Keeps anyone who chooses order ids from crowding them into one chain.
  heads: List<u32>,
  orders: List<OrderId>,
  next: List<u32>,  // Links an open slot into its bucket's chain, and a vacant one to the others.
  first_vacant: u32,
  pub readonly capacity: Capacity,
  pub readonly open_orders: u32,
  pub readonly high_stragglers: u32,
  by_order: ProofOnly<SpecMap<OrderId, u32>>,  // What the table stands for.
  places: ProofOnly<List<Place>>,              // By slot.
}
  claim @open_orders <= @capacity <= @orders.size <= end_of_chain
  claim @heads.size == @orders.size and @next.size == @orders.size and @places.size == @orders.size
  claim @open_orders == @by_order.size() and @open_orders == @places.count(place => place.is_used())
  claim @high_stragglers
    == @places[first_high_slot(@capacity, @orders.size)..].count(place => place.is_used())
  // Each order has a slot of its own, in its bucket's chain. The other slots are vacant.
  claim every order: OrderId {
    if @by_order.get(order) is some(slot) {
      slot < @orders.size and @orders[slot] == order and @places[slot].is_used()
    }
  }
  claim every slot, place in @places {
    place.chain == chain_when_vacant(slot, @capacity)
      or place.chain == bucket_of(@orders[slot], @salt, @heads.size)
        and @by_order.get(@orders[slot]) is some(own)
        and own == slot
  }
  // Following a chain's links visits each of its slots once, from the highest to the lowest.
  claim @places.all_distinct(place => place)
  claim every place in @places { place.height >= 0 and place.chain < @heads.size }
  claim is_top(@places, @first_vacant, vacant_chain)
  claim every chain, head in @heads { is_top(@places, head, chain) }
  claim every slot, place in @places { is_just_below(@places, @next[slot], place) }

pub fn Directory.new(capacity: Capacity, salt: u64) -> Directory {
  claim result.capacity == capacity and result.slot_count() == capacity and result.open_orders == 0
  claim every order: OrderId { result.slot_of(order) is none }

  Directory {
    salt,
    heads: List.filled(capacity, end_of_chain),
    orders: List.filled(capacity, u64(0)),
    next: List.filled_by(capacity, slot => {
      if slot + 1 == capacity { end_of_chain } else { u32(slot + 1) }
    }),
    first_vacant: 0,
    capacity,
    open_orders: 0,
    high_stragglers: 0,
    by_order: proof_only(SpecMap<OrderId, u32>()),
    places: proof_only(
      range_list(0, capacity).map(slot => Place { chain: vacant_chain, height: capacity - slot })
    ),
  }
}

// Makes a directory in which each slot has the order that's given for it, if any. As in a new one,
// the lowest vacant slot is used first.
pub fn Directory.holding(held: [OrderId?], capacity: Capacity, salt: u64) -> Directory {
  require capacity <= held.size <= end_of_chain
  proved require held.count(order => order is not none) <= capacity
  proved require every slot, order in held { order is none or not held[..slot].has(order) }
  claim result.capacity == capacity and result.slot_count() == held.size
  claim result.open_orders == held.count(order => order is not none)
  claim every slot, order in held { result.order_in(slot) == order }

  var heads = List.filled(held.size, end_of_chain), next = List.filled(held.size, end_of_chain)
  var first_vacant = end_of_chain, open_orders: u32 = 0, high_stragglers: u32 = 0
  first_high = first_high_slot(capacity, held.size)
  spec var by_order = SpecMap<OrderId, u32>()
  spec places = range_list(0, held.size).map(slot => Place {
    chain: if held[slot] is some(order) {
      bucket_of(order, salt, held.size)
    } else {
      chain_when_vacant(slot, capacity)
    },
    height: held.size - slot,
  })

  for slot in reverse 0..held.size {
    invariant open_orders == by_order.size()
    invariant open_orders == held[slot..].count(order => order is not none)
    invariant open_orders == places[slot..].count(place => place.is_used())
    invariant high_stragglers == places[max(slot, first_high)..].count(place => place.is_used())
    invariant every order: OrderId {
      if by_order.get(order) is some(own) { slot <= own < held.size and held[own] == order }
    }

    invariant every done in slot..held.size {
      if held[done] is some(order) { by_order.get(order) is some(own) and own == done }
    }

    // Each chain runs through its slots that are done, and any slot that's left is above them.
    invariant is_just_below(places, first_vacant, Place {
      chain: vacant_chain,
      height: held.size - slot + 1,
    })

    invariant every chain, head in heads {
      is_just_below(places, head, Place { chain, height: held.size - slot + 1 })
    }

    invariant every done in slot..held.size { is_just_below(places, next[done], places[done]) }

    if held[slot] is some(order) {
      next[slot] = replace(edit heads[bucket_of(order, salt, held.size)], u32(slot))
      open_orders += 1
      if slot >= first_high { high_stragglers += 1 }
      spec by_order = by_order.with_entry(order, u32(slot))
    } else if slot < capacity {
      next[slot] = replace(edit first_vacant, u32(slot))
    }
  }

  Directory {
    salt,
    heads,
    orders: held.map(order => order else 0),
    next,
    first_vacant,
    capacity,
    open_orders,
    high_stragglers,
    by_order: proof_only(by_order),
    places: proof_only(places),
  }
}

pub fn Directory.find(self, order: OrderId) -> u32? {
  claim result == @slot_of(order)

  var slot = @heads[@bucket(order)]
  while slot != end_of_chain {
    invariant slot == end_of_chain or slot < @places.size and @places[slot].chain == @bucket(order)
    invariant if @slot_of(order) is some(own) {
      slot != end_of_chain and @places[own].height <= @places[slot].height
    }

    decreases if slot == end_of_chain { 0 } else { @places[slot].height + 1 }

    if @orders[slot] == order { return slot }
    slot = @next[slot]
  }

  none
}

// Returns the order in a slot that's in use.
pub fn Directory.order_at(self, slot: u32) -> OrderId {
  proved require @order_in(slot) is not none
  claim result == @order_in(slot)

  @orders[slot]
}

// Adds an order that isn't there yet. Returns its slot, or none if the directory is full.
pub fn Directory.add(edit self, order: OrderId) -> u32? {
  proved require @slot_of(order) is none
  claim @capacity == old @capacity and @slot_count() == old @slot_count()
  claim @high_stragglers == old @high_stragglers
  claim (result is none) == (old @open_orders == @capacity)
  claim if result is some(slot) {
    slot < @capacity and (old self).order_in(slot) is none and @open_orders == old @open_orders + 1
  } else {
    identical(self, old self)
  }

  claim every other: OrderId {
    @slot_of(other) == if other == order { result } else { (old self).slot_of(other) }
  }

  claim every slot in 0..@slot_count() {
    @order_in(slot)
      == if result is some(new) and new == slot { some(order) } else { (old self).order_in(slot) }
  }

  if @open_orders == @capacity { return none }

  prove @places[..@capacity].count(place => place.is_used()) < @capacity  // So one is vacant.
  slot = @first_vacant
  bucket = @bucket(order)
  @by_order = proof_only(@by_order.with_entry(order, slot))
  @places = proof_only(@places.with_item_at(slot, above(@places, @heads[bucket], bucket)))
  @first_vacant = @next[slot]
  @orders[slot] = order
  @next[slot] = @heads[bucket]
  @heads[bucket] = slot
  @open_orders += 1
  slot
}

// Vacates a slot that's in use, and returns the order that had it. Unless it was a straggler's,
// that slot is the next to be reused, while it's still in the cache.
pub fn Directory.remove(edit self, slot: u32) -> OrderId {
  proved require @order_in(slot) is not none
  claim @capacity == old @capacity and @slot_count() == old @slot_count()
  claim @open_orders == old @open_orders - 1
  claim (old self).order_in(slot) == result
  claim every other: OrderId {
    @slot_of(other) == if other == result { none } else { (old self).slot_of(other) }
  }

  claim every other in 0..@slot_count() {
    @order_in(other) == if other == slot { none } else { (old self).order_in(other) }
  }

  order = @orders[slot]
  bucket = @bucket(order)
  if @heads[bucket] == slot {
    @heads[bucket] = @next[slot]
  } else {
    var before = @heads[bucket]
    while @next[before] != slot {
      invariant before < @places.size and @places[before].chain == bucket
      invariant @places[before].height > @places[slot].height
      decreases @places[before].height

      before = @next[before]
    }

    @next[before] = @next[slot]
  }

  @by_order = proof_only(@by_order.without(order))
  if slot < @capacity {
    @places = proof_only(@places.with_item_at(slot, above(@places, @first_vacant, vacant_chain)))
    @next[slot] = @first_vacant
    @first_vacant = slot
  } else {
    spec alone = Place { chain: chain_when_vacant(slot, @capacity), height: 0 }
    @places = proof_only(@places.with_item_at(slot, alone))
    @next[slot] = end_of_chain
    if slot >= first_high_slot(@capacity, @orders.size) { @high_stragglers -= 1 }
  }

  @open_orders -= 1
  order
}

// A removal reads the slot, and then the bucket that it leads to. These fetch each ahead of time.
pub fn Directory.prefetch_slot(self, slot: u32) {
  @orders.prefetch(slot)
  @next.prefetch(slot)
}

pub fn Directory.prefetch_bucket(self, slot: u32) {
  proved require slot < @slot_count()

  @heads.prefetch(@bucket(@orders[slot]))
}

fn Directory.bucket(self, order: OrderId) -> Size { bucket_of(order, @salt, @heads.size) }

fn bucket_of(order: OrderId, salt: u64, buckets: Size) -> Size {
  claim if buckets > 0 { result < buckets }

  Int(ids.mix(order ^ salt).mul_high(u64(buckets)))
}

// Giving slots back rebuilds the tables, so it waits until it would keep at most this share of
// them, or would free all that are spare. However the stragglers end, the rebuilds then cost about
// five of the first in all. A lower share would mean fewer rebuilds, but could hold up more than
// the extra quarter that Tracker.set_capacity allows.
const kept_percent = 80

fn first_high_slot(capacity: Capacity, slot_count: Size) -> Size {
  max(capacity, slot_count * kept_percent / 100)
}

pub spec fn Directory.slot_count(self) -> Int { @orders.size }

pub spec fn Directory.slot_of(self, order: OrderId) -> u32? { @by_order.get(order) }

pub spec fn Directory.order_in(self, slot: Int) -> OrderId? {
  if 0 <= slot < @places.size and @places[slot].is_used() { @orders[slot] } else { none }
}

// How many of the slots before `end` are in use.
pub spec fn Directory.used_before(self, end: Int) -> Int {
  require 0 <= end <= @slot_count()

  @places[..end].count(place => place.is_used())
}

// A list of each slot's order has as many orders as the directory, if it stops after the last one.
pub proof fn listing_keeps_the_orders(directory: Directory, held: [OrderId?]) {
  require every slot, order in held { order == directory.order_in(slot) }
  require every slot in held.size..directory.slot_count() { directory.order_in(slot) is none }
  claim held.count(order => order is not none) == directory.open_orders

  end = min(held.size, directory.slot_count())
  prove held[..end].count(order => order is not none) == directory.used_before(end)
  prove held[end..].count(order => order is not none) == 0
}

// Which chain a slot is in, and where. A slot that's nearer the chain's head is higher.
spec data Place { chain: Int, height: Int }

spec fn Place.is_used(self) -> Bool { @chain >= 0 }

// A vacant slot beyond the capacity is in a chain by itself, which nothing leads to.
spec fn chain_when_vacant(slot: Int, capacity: Int) -> Int {
  if slot < capacity { vacant_chain } else { vacant_chain - slot }
}

// The link leads to the chain's highest slot, or nowhere if the chain is empty.
spec fn is_top(places: [Place], link: u32, chain: Int) -> Bool {
  (link == end_of_chain or link < places.size and places[link].chain == chain)
    and every place in places {
      if place.chain == chain { link != end_of_chain and place.height <= places[link].height }
    }
}

// The link leads to the highest slot below `from` in its chain, or nowhere if there's none.
spec fn is_just_below(places: [Place], link: u32, from: Place) -> Bool {
  (link == end_of_chain or link < places.size and is_below(places[link], from))
    and every place in places {
      if is_below(place, from) { link != end_of_chain and place.height <= places[link].height }
    }
}

spec fn is_below(place: Place, other: Place) -> Bool {
  place.chain == other.chain and place.height < other.height
}

// The place for a new head of a chain.
spec fn above(places: [Place], head: u32, chain: Int) -> Place {
  Place { chain, height: if head < places.size { places[head].height + 1 } else { 0 } }
}
