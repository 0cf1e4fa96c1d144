// What's kept of a tracker across a restart, and its form as bytes.

import bytes { Bytes }
import ./deadlines { no_deadline }
import ./directory { Capacity, SlotCount, max_capacity }
import ./entry { Entry }
import ./envelope
import ./restarts { Restart, numbers_through }
import ./tally { Tally }
import ./task { OrderId, Serial, TrackerId }
import ./window { Window }

pub data Save is Bytes {
  id: TrackerId,
  capacity: Capacity,
  restart: Restart,
  orders: List<SavedOrder>,   // From the lowest slot to the highest.
  windows: Map<Int, Window>,  // By worker number.
}

// An order has to get its own slot back, since its tasks and batches name that. It may be beyond
// the capacity, if that was lowered. The fields are flat, because a record inside this one would
// repeat its fields' names for every order.
pub data SavedOrder {
  order: OrderId,
  slot: u32,
  serial: Serial,
  checksum: u64,
  balance: Int,
  time_left: Duration?,  // It's negative if the order is overdue, and none if it never times out.
}

pub fn SavedOrder.new(
  order: OrderId,
  slot: u32,
  held: Entry,
  deadline: MonotonicTime,
  now: MonotonicTime,
) -> SavedOrder {
  proved require held.serial > 0

  SavedOrder {
    order,
    slot,
    serial: held.serial,
    checksum: held.tally.checksum,
    balance: held.tally.balance,
    time_left: if deadline == no_deadline { none } else { deadline - now },
  }
}

pub fn SavedOrder.entry(self) -> Entry {
  Entry { serial: @serial, tally: Tally { checksum: @checksum, balance: @balance } }
}

// Adding to a time stops at either end of the clock's range.
pub fn SavedOrder.deadline(self, now: MonotonicTime) -> MonotonicTime {
  if @time_left is some(left) { now + left } else { no_deadline }
}

// How many slots a tracker needs for this capacity and these orders.
pub fn Save.slot_count(self) -> SlotCount {
  proved require @is_valid()
  claim result >= @capacity and every saved in @orders { saved.slot < result }
  claim result == @capacity or any saved in @orders { saved.slot == result - 1 }

  last = @orders.last() else return @capacity
  max(@capacity, Int(last.slot) + 1)
}

pub fn Save.to_bytes(self) -> List<u8> {
  claim if @is_valid() { Save.from_bytes(result) == self }

  envelope.wrap(bytes.encode(self))
}

// Returns none unless the bytes are a whole, undamaged save.
pub fn Save.from_bytes(input: [u8]) -> Save? {
  claim if result is some(save) { save.is_valid() }

  save = try bytes.try_decode<Save>(try envelope.unwrap(input))
  if save.is_possible() { save } else { none }
}

// Whether a tracker could have had these orders and workers. A checksum can't say that, since
// anyone can work one out.
fn Save.is_possible(self) -> Bool {
  claim result == @is_valid()

  if @orders.size > @capacity { return false }

  var seen = Set<OrderId>(), lowest_slot = 0
  for at, saved in @orders {
    invariant @could_hold(@orders[..at])
    invariant lowest_slot == if at == 0 { 0 } else { @orders[at - 1].slot + 1 }
    invariant every order: OrderId {
      seen.has(order) == any earlier in @orders[..at] { earlier.order == order }
    }

    if not (lowest_slot <= saved.slot < max_capacity) or seen.has(saved.order) { return false }
    if saved.serial > u64(numbers_through(@restart)) { return false }
    if saved.entry().tally.is_settled() { return false }
    seen.add(saved.order)
    lowest_slot = Int(saved.slot) + 1
  }

  @windows.all((number, _) => number < numbers_through(@restart))
}

pub spec fn Save.is_valid(self) -> Bool {
  @orders.size <= @capacity
    and @could_hold(@orders)
    and every number, _ in @windows { number < numbers_through(@restart) }
}

spec fn Save.could_hold(self, orders: [SavedOrder]) -> Bool {
  every at, saved in orders {
    saved.slot < max_capacity
      and saved.serial <= numbers_through(@restart)
      and not saved.entry().tally.is_settled()
      and every earlier in orders[..at] {
        earlier.slot < saved.slot and earlier.order != saved.order
      }
  }
}
