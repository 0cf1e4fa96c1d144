// Deals 500,000 orders to 16 workers, in turn and then by a common hash of the order id. It prints
// how long each way took, and fails if one took a second.

import orderxor { OrderId, Tracker, Worker }
import ./helpers { check_time, far_off }

const order_count = 500_000

// SplitMix64's finalizer.
fn hash(order: OrderId) -> u64 {
  a = (order ^ (order >> 30)) *% 0xbf58_476d_1ce4_e5b9
  b = (a ^ (a >> 27)) *% 0x94d0_49bb_1331_11eb
  b ^ (b >> 31)
}

fn deal(how: Str, choose: fn(OrderId) -> u64) {
  since = Clock.monotonic()
  var tracker = Tracker.new(order_count, u64(Random.below(Int.max_value())))
  var workers = List.filled_by(16, _ => Worker.new(tracker.add_worker())), completed = 0
  for order in 1..=u64(order_count) {
    workers[Int(choose(order))].finish(tracker.start(order, far_off))
  }

  for edit worker in workers {
    completed += tracker.apply(worker.flush() else panic("each worker had orders")).size
  }

  check_time("dealing {how}", since)
  if completed != order_count { panic("an order didn't complete") }
}

fn main() {
  deal("in turn", order => order % 16)
  deal("by a hash", order => hash(order) >> 60)
}
