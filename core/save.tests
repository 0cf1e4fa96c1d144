// Each number is one that takes the most bytes.
test "a save takes at most 64 bytes for each order and each worker, and 256 more" {
  (order_count, worker_count) = (each(0, 1, 1000), each(0, 1, 1000))
  most = u64.max_value()
  largest = SavedOrder {
    order: most,
    slot: u32.max_value(),
    serial: most,
    checksum: most,
    balance: Int.min_value(),
    time_left: MonotonicTime.distant_past() - no_deadline,
  }

  var windows = Map<Int, Window>()
  for worker in 0..worker_count { windows[Int.max_value() - worker] = fullest_window() }
  orders = List.filled(order_count, largest)
  save = Save { id: most, capacity: 0xffff_ffff, restart: 1_000_000, orders, windows }
  expect save.to_bytes().size <= 64 * (order_count + worker_count) + 256
}

data WindowFields is Bytes { oldest_missing: Int, arrived: u64 }

fn fullest_window() -> Window {
  fields = WindowFields { oldest_missing: Int.max_value(), arrived: u64.max_value() - 1 }
  bytes.try_decode<Window>(bytes.encode(fields)) else panic("those are a window's fields")
}
