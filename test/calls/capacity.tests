import orderxor { Tracker }
import ../helpers { at, far_off, report, tracker_and_worker }

fn start_all(edit tracker: Tracker, first: u64, last: u64) {
  for order in first..=last { _ = tracker.start(order, far_off) }
}

test "a higher capacity counts from the next start" {
  var (tracker, _) = tracker_and_worker()
  expect tracker.capacity() == 3
  start_all(edit tracker, 1, 3)
  expect tracker.start(4, far_off) fails :full

  tracker.set_capacity(5)
  expect tracker.capacity() == 5
  start_all(edit tracker, 4, 5)
  expect tracker.start(6, far_off) fails :full
  expect tracker.start(1, far_off) fails :already_open
}

test "a change of capacity keeps each order's progress and deadline, and the batches seen" {
  var (tracker, worker) = tracker_and_worker()
  var first = tracker.start(100, at(30))
  _ = tracker.start(101, at(8))
  a = first.spawn()
  batch_0 = report(edit worker, first)
  expect tracker.apply(batch_0).is_empty()

  tracker.set_capacity(each(1000, 2))
  expect tracker.apply(batch_0) fails :repeated
  expect tracker.apply(report(edit worker, a)) == [100]
  expect tracker.expire(at(8)).is_empty()
  expect tracker.expire(at(8) + 1us) == [101]
}

test "a capacity below the number of open orders is refused, and that very number isn't" {
  var (tracker, _) = tracker_and_worker()
  start_all(edit tracker, 1, 3)
  before = tracker.save(at(0))
  expect tracker.set_capacity(2) fails :below_open_orders
  expect tracker.capacity() == 3 and tracker.save(at(0)) == before
  for order in 1..=3 { expect tracker.is_open(u64(order)) }

  tracker.set_capacity(3)
  expect tracker.start(4, far_off) fails :full
}

test "a capacity can be lowered, and then raised" {
  var (tracker, worker) = tracker_and_worker()
  tracker.set_capacity(1)
  task = tracker.start(1, far_off)
  expect tracker.start(2, far_off) fails :full
  expect tracker.apply(report(edit worker, task)) == [1]
  _ = tracker.start(2, far_off)

  tracker.set_capacity(2)
  _ = tracker.start(3, far_off)
  expect tracker.start(4, far_off) fails :full
}

test "a save keeps the capacity that the tracker had then" {
  var (tracker, _) = tracker_and_worker()
  _ = tracker.start(1, far_off)
  first = tracker.save(at(0))
  tracker.set_capacity(10)
  second = tracker.save(at(0))

  tracker = Tracker.restore(second, at(0), 1)
  expect tracker.capacity() == 10
  start_all(edit tracker, 2, 10)
  expect tracker.start(11, far_off) fails :full

  tracker = Tracker.restore(first, at(0), 2)
  expect tracker.capacity() == 3 and tracker.open_orders() == 1 and tracker.is_open(1)
}

test "an order from a busier time counts toward a lower capacity, and ends like any other" {
  var (tracker, worker) = tracker_and_worker()
  start_all(edit tracker, 1, 2)
  task = tracker.start(3, at(8))
  expect tracker.abandon(1) and tracker.abandon(2)
  tracker.set_capacity(1)
  if each(false, true) { tracker = Tracker.restore(tracker.save(at(0)), at(0), 1) }
  expect tracker.capacity() == 1
  expect tracker.start(4, far_off) fails :full

  match each(0..3) {
    0 => expect tracker.apply(report(edit worker, task)) == [3]
    1 => expect tracker.expire(at(9)) == [3]
    else => expect tracker.abandon(3)
  }

  _ = tracker.start(4, far_off)
  expect tracker.start(5, far_off) fails :full
}

test "a late report is ignored when its room has been given back, and when it's been added again" {
  var (tracker, worker) = tracker_and_worker()
  start_all(edit tracker, 1, 2)
  var late = tracker.start(3, far_off)
  child = late.spawn()
  expect tracker.abandon(3)
  tracker.set_capacity(2)
  expect tracker.apply(report(edit worker, child)).is_empty()

  tracker.set_capacity(3)
  retry = tracker.start(3, far_off)
  expect tracker.apply(report(edit worker, late)).is_empty()
  expect tracker.apply(report(edit worker, retry)) == [3]
}
