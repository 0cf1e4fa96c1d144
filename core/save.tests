import ./slots { Slots }

// Each number is one that takes the most bytes.
test "a save takes at most 64 bytes for each order and each worker, and 256 more" {
  (order_count, worker_count) = (each(0, 1, 1000), each(0, 1, 1000))
  most = u64.max_value()
  largest = SavedOrder {
    order: most,
    slot: u32.max_value(),
    serial: most,
    checksum: most,
    balance: Int.min_value(),
    time_left: MonotonicTime.distant_past() - no_deadline,
  }

  var windows = Map<Int, Window>()
  for worker in 0..worker_count { windows[Int.max_value() - worker] = fullest_window() }
  orders = List.filled(order_count, largest)
  save = Save { id: most, capacity: 0xffff_ffff, restart: 1_000_000, orders, windows }
  expect save.to_bytes().size <= 64 * (order_count + worker_count) + 256
}

data WindowFields is Bytes { oldest_missing: Int, arrived: u64 }

fn fullest_window() -> Window {
  fields = WindowFields { oldest_missing: Int.max_value(), arrived: u64.max_value() - 1 }
  bytes.try_decode<Window>(bytes.encode(fields)) else panic("those are a window's fields")
}

type Fault =
  | slot_twice
  | slot_too_high
  | over_capacity
  | order_twice
  | complete
  | later_attempt
  | later_worker

test "a save that no tracker could have written is refused, though its checksum is right" {
  end = numbers_through(1)
  first = SavedOrder { order: 100, slot: 0, serial: 1, checksum: 0, balance: 1, time_left: 5s }
  second = SavedOrder { ..first, order: 101, slot: 2, serial: u64(end) }
  windows = Map.of_pairs([(end - 1, Window.new())])
  var save = Save { id: 7, capacity: 3, restart: 1, orders: [first, second], windows }
  expect Save.from_bytes(save.to_bytes()) == save

  match each(Fault.all) {
    :slot_twice => save.orders[1].slot = 0
    :slot_too_high => save.orders[1].slot = u32.max_value()
    :over_capacity => save.capacity = 1
    :order_twice => save.orders[1].order = 100
    :complete => save.orders[1].balance = 0
    :later_attempt => save.orders[1].serial += 1
    :later_worker => save.windows[end] = Window.new()
  }

  expect Save.from_bytes(save.to_bytes()) is none
}

test "an order that's beyond the capacity is restored to its own slot" {
  slot: u32 = each(1, 2, 5000)
  straggler = SavedOrder { order: 100, slot, serial: 1, checksum: 0, balance: 1, time_left: 5s }
  save = Save { id: 7, capacity: 1, restart: 0, orders: [straggler], windows: Map() }
  expect Save.from_bytes(save.to_bytes()) == save

  restored = Slots.restore(save, MonotonicTime.distant_past())
  expect restored.directory.capacity == 1 and restored.slot_count() == slot + 1
  expect restored.directory.find(100) == slot and restored.entries[slot] == straggler.entry()
}
