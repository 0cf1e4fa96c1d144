// What's kept of a tracker across a restart, and its form as bytes.

import bytes { Bytes }
import ./deadlines { no_deadline }
import ./directory { Capacity }
import ./entry { Entry }
import ./envelope
import ./restarts { Restart }
import ./task { OrderId, Serial, TrackerId }
import ./window { Window }

pub data Save is Bytes {
  id: TrackerId,
  capacity: Capacity,
  restart: Restart,
  orders: List<SavedOrder>,   // From the lowest slot to the highest.
  windows: Map<Int, Window>,  // By worker number.
}

// An order has to get its own slot back, since its tasks and batches name that. The fields are
// flat, because a record inside this one would repeat its fields' names for every order.
pub data SavedOrder {
  order: OrderId,
  slot: u32,
  serial: Serial,
  checksum: u64,
  balance: Int,
  time_left: Duration?,  // It's negative if the order is overdue, and none if it never times out.
}

pub fn SavedOrder.new(
  order: OrderId,
  slot: u32,
  held: Entry,
  deadline: MonotonicTime,
  now: MonotonicTime,
) -> SavedOrder {
  proved require held.serial > 0

  SavedOrder {
    order,
    slot,
    serial: held.serial,
    checksum: held.tally.checksum,
    balance: held.tally.balance,
    time_left: if deadline == no_deadline { none } else { deadline - now },
  }
}

pub fn Save.to_bytes(self) -> List<u8> { envelope.wrap(bytes.encode(self)) }
